// Finds whether, and how surely, a name in the records stands for a party to a new instruction.
import ./names { Name }
import ./register { Register, Step }

pub type Certainty = same_party | same_family | uncertain

// `steps` lead from the party's name to the one in the records, and are empty if they're the same.
pub data Link { certainty: Certainty, steps: List<Step> }

type Lead { name: Name, link: Link }

// The names under which one party may appear. Both maps go by a name's key.
pub type Search {
  pub readonly party: Name,
  // The party's own names and its family's.
  certain: Map<Text, Lead>,
  // The other names and the family of each registered name that looks like one of those. Without
  // these, one misspelling would hide a whole family.
  doubtful: Map<Text, Lead>,
}
  claim @certain.get(@party.key) is some(lead)
    and lead.name == @party
    and lead.link.certainty == :same_party

pub fn Search.new(book: Register, party: Name) -> Search {
  claim result.party == party

  certain = certain_leads(book, party)
  Search { party, doubtful: doubtful_leads(book, certain), certain }
}

fn certain_leads(book: Register, party: Name) -> Map<Text, Lead> {
  var leads = Map<Text, Lead>()
  leads[party.key] = Lead { name: party, link: Link { certainty: :same_party, steps: [] } }
  start = book.find(party) else return leads
  relatives = book.relatives(start)
  for relative in relatives[1..] {
    name = book.entries[relative.id].name
    certainty: Certainty = if relative.is_same_party { :same_party } else { :same_family }
    link = Link { certainty, steps: book.route(relatives, relative) }
    _ = leads.get_or_insert(name.key, Lead { name, link })
  }

  leads
}

fn doubtful_leads(book: Register, certain: Map<Text, Lead>) -> Map<Text, Lead> {
  var leads = Map<Text, Lead>()
  for id: register.Id, entry in book.entries {
    if certain.has(entry.name.key) { continue }
    first = link_by_likeness(certain, entry.name) else continue
    relatives = book.relatives(id)

    // The entry itself is left out, since a look-alike of a look-alike needn't be like the party.
    for relative in relatives[1..] {
      name = book.entries[relative.id].name
      if leads.has(name.key) or certain.has(name.key) { continue }
      steps = first.steps + book.route(relatives, relative)
      leads[name.key] = Lead { name, link: Link { certainty: :uncertain, steps } }
    }
  }

  leads
}

fn link_by_likeness(leads: Map<Text, Lead>, name: Name) -> Link? {
  for _, lead in leads {
    if lead.name.resembles(name) {
      last = Step { relation: :similar_name, to: name.written }
      return Link { certainty: :uncertain, steps: lead.link.steps + [last] }
    }
  }

  none
}

// Returns the surest link from the party to `name`, or none if they seem unrelated.
pub fn Search.link_to(self, name: Name) -> Link? {
  claim if name.key == @party.key { result is some(link) and link.certainty == :same_party }
  claim if @party.resembles(name) { result is not none }

  if @certain.get(name.key) is some(lead) { return lead.link }
  if link_by_likeness(@certain, name) is some(link) { return link }
  if @doubtful.get(name.key) is some(lead) { return lead.link }
  link_by_likeness(@doubtful, name)
}
