// Decides whether, and how surely, a name in the records stands for a party to a new instruction.
//
// A link may pass through any number of ties and namesakes, and through two likenesses if they
// aren't in a row.
part leads, proofs/leads

import ./kinship { Edge, are_family, are_same_party, is_like, is_look_alike }
import ./names { Name }
import ./paths { Route, Step, Stop, path_to, route_along }
import ./register { Id, Register, Relation }
import ./routes { Finder }

pub type Certainty = same_party | same_family | uncertain

// `steps` lead from the party's name to the one in the records, and are empty if they're the same.
// An uncertain link has another route for each other likeness that would be enough by itself.
pub data Link { certainty: Certainty, steps: Route, other_routes: List<Route> = [] }

// The names under which one party may appear.
pub type Search {
  pub readonly party: Name,
  // A name matches if it is, or looks like, one of these. The party's family comes first, then what
  // notes lead to, and then the relatives of each registered name that looks like any of those.
  // Without the last, one misspelling would hide a whole family.
  leads: Leads,
  // A name matches if it looks like one of these, which second names join to such a look-alike.
  second_names: Leads,
  // A name matches if it is one of these, notes aside. No further likeness may follow them.
  ends: Leads,
  finder: Finder,
  // What the register was made from.
  pub readonly recorded: ProofOnly<List<Edge>>,
}
  claim has_whole_family(@leads, @recorded, @party)
  claim have_spellings(@leads, @recorded)
  claim every edge in @recorded {
    if is_look_alike(@recorded, @party, edge.to) { has_relatives(@leads, @recorded, edge.to.key) }
  }
  claim @leads.get(@party.key) is some(lead)
    and lead.spellings.has(@party)
    and lead.certainty == :same_party

pub fn Search.new(book: Register, party: Name) -> Search {
  claim result.party == party and result.recorded == book.recorded

  // These need no likeness.
  var leads = family_leads(book, party)
  add_leads_behind_notes(edit leads, book, party)

  // These need one.
  second_names = second_name_leads(book, leads)
  first_alike = look_alikes(book, leads, Leads())
  _ = follow(edit leads, book, first_alike)

  // These may need two.
  ends = ends_from(book, leads, look_alikes(book, leads, second_names))

  finder = Finder.new(book, party)
  Search { party, leads, second_names, ends, finder, recorded: proof_only(book.recorded) }
}

// Returns the surest link from the party to `name`, or none if they seem unrelated.
pub fn Search.link_to(self, name: Name) -> Link? {
  claim if name.key == @party.key { result is some(link) and link.certainty == :same_party }
  claim if @party.resembles(name) { result is not none }

  // A link is certain just when the clerk recorded it, however long the chain is.
  claim (result?.certainty == :same_party) == are_same_party(@recorded, @party.key, name.key)
  claim (result?.certainty is some(:same_party | :same_family))
    == are_family(@recorded, @party.key, name.key)

  // A misspelling at either end, or at both, doesn't lose the link.
  claim if kinship.is_like_family(@recorded, @party, name) { result is not none }
  claim if kinship.is_behind_look_alike(@recorded, @party, name) { result is not none }

  proof kinship.same_party_is_family(@recorded, @party.key)
  if @leads.get(name.key) is some(lead) and lead.certainty != :uncertain {
    return Link { certainty: lead.certainty, steps: lead.route }
  }

  var shown = @finder.routes_to_show(name, try @uncertain_route_to(name))
  steps = shown.remove(0)
  Link { certainty: :uncertain, steps, other_routes: shown }
}

// This alone decides whether a name outside the party's family is a match. A sheet may list the
// route, so trying these in another order could make an answer lapse.
fn Search.uncertain_route_to(self, name: Name) -> Route? {
  claim if @leads.has(name.key) or has_like(@leads, name) { result is not none }

  if @leads.get(name.key) is some(own) {
    return route_by_likeness(@leads, name, only_family: true) else own.route
  }

  route_by_likeness(@leads, name)
    else route_by_key(@ends, name)
    else route_by_likeness(@second_names, name)
}
