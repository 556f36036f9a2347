// Finds whether, and how surely, a name in the records stands for a party to a new instruction.
import ./kinship { Edge, are_family, are_same_party }
import ./names { Name }
import ./register { Register, Step }

pub type Certainty = same_party | same_family | uncertain

// `steps` lead from the party's name to the one in the records, and are empty if they're the same.
pub data Link { certainty: Certainty, steps: List<Step> }

type Lead { spellings: List<Name>, link: Link }

// The names under which one party may appear. Both maps go by a name's key.
pub type Search {
  pub readonly party: Name,
  // The party's own names and its family's.
  certain: Map<Text, Lead>,
  // The other names and the family of each registered name that looks like one of those. Without
  // these, one misspelling would hide a whole family.
  doubtful: Map<Text, Lead>,
  pub readonly recorded: ProofOnly<List<Edge>>,
}
  claim is_whole_family(@certain, @recorded, @party)
  claim are_doubtful(@doubtful)
  claim @certain.get(@party.key) is some(lead)
    and lead.spellings.has(@party)
    and lead.link.certainty == :same_party

spec fn is_whole_family(leads: Map<Text, Lead>, edges: [Edge], party: Name) -> Bool {
  (every key: Text { leads.has(key) == are_family(edges, party.key, key) })
    and every key, lead in leads { is_as_recorded(lead.link, edges, party, key) }
}

spec fn are_doubtful(leads: Map<Text, Lead>) -> Bool {
  every _, lead in leads { lead.link.certainty == :uncertain }
}

spec fn is_as_recorded(link: Link, edges: [Edge], party: Name, key: Str) -> Bool {
  link.certainty
    == if are_same_party(edges, party.key, key) {
      Certainty.same_party
    } else {
      Certainty.same_family
    }
}

pub fn Search.new(book: Register, party: Name) -> Search {
  claim result.party == party and result.recorded == book.recorded

  certain = certain_leads(book, party)
  Search {
    party,
    doubtful: doubtful_leads(book, party, certain),
    certain,
    recorded: proof_only(book.recorded),
  }
}

fn certain_leads(book: Register, party: Name) -> Map<Text, Lead> {
  claim is_whole_family(result, book.recorded, party)
  claim result.get(party.key) is some(lead) and lead.spellings.has(party)

  start = book.find(party)
  proof kinship.reaches_itself(book.recorded, none, party.key)
  proof kinship.same_party_is_family(book.recorded, party.key)
  prove if start is none {
    every key: Text {
      if are_family(book.recorded, party.key, key) { key == party.key }
    }
  } by {
    kinship.stays_inside(book.recorded, :parent, [party.key])
    kinship.stays_inside(book.recorded, :subsidiary, [party.key])
  }

  registered: List<Name> = if start is some(id) { book.entries[id].spellings } else { [] }
  spellings = [party] + registered.filter(name => name != party)
  var leads = Map<Text, Lead>()
  leads[party.key] = Lead { spellings, link: Link { certainty: :same_party, steps: [] } }
  relatives = book.relatives(start else return leads)
  for at, relative in relatives[1..] {
    invariant leads.get(party.key) is some(lead) and lead.spellings.has(party)
    invariant every done in relatives[..at + 1] { leads.has(book.key_of(done)) }
    invariant every key, lead in leads {
      are_family(book.recorded, party.key, key)
        and is_as_recorded(lead.link, book.recorded, party, key)
    }

    entry = book.entries[relative.id]
    certainty: Certainty = if relative.is_same_party { :same_party } else { :same_family }
    link = Link { certainty, steps: book.route(relatives, relative) }
    _ = leads.get_or_insert(entry.name.key, Lead { spellings: entry.spellings, link })
  }

  leads
}

fn doubtful_leads(book: Register, party: Name, certain: Map<Text, Lead>) -> Map<Text, Lead> {
  claim are_doubtful(result)

  // These would be certain if no name had a note, so their look-alikes are followed too.
  var behind_notes = Map<Text, Lead>(), walked = Set<register.Id>()
  follow_namesakes(edit behind_notes, edit walked, book, party, [], certain)

  var leads = behind_notes
  for entry in book.entries {
    if certain.has(entry.name.key) { continue }
    for name in entry.spellings {
      first =
        link_by_likeness(certain, name) else link_by_likeness(behind_notes, name) else continue
      follow_namesakes(edit leads, edit walked, book, name, first.steps, certain)
      break
    }
  }

  leads
}

// Adds the relatives of `name` and of each of its namesakes. `steps` lead to `name`.
fn follow_namesakes(
  edit leads: Map<Text, Lead>,
  edit walked: Set<register.Id>,
  book: Register,
  name: Name,
  steps: [Step],
  certain: Map<Text, Lead>,
) {
  proved require are_doubtful(leads)
  claim are_doubtful(leads)

  for start in book.find_namesakes(name) {
    if not walked.add(start) { continue }
    namesake = book.entries[start].name
    last: List<Step> = if namesake.key == name.key { [] } else { [looks_like(namesake)] }
    add_relatives(edit leads, book, start, steps + last, certain)
  }
}

// Adds a doubtful lead for each relative of `start` that has no lead yet. `steps` lead to `start`.
fn add_relatives(
  edit leads: Map<Text, Lead>,
  book: Register,
  start: register.Id,
  steps: [Step],
  certain: Map<Text, Lead>,
) {
  proved require Int(start) < book.entries.size, are_doubtful(leads)
  claim are_doubtful(leads)

  // The plain walk goes first, so that the officer is shown recorded ties wherever they're enough.
  for past_notes in [false, true] {
    relatives = book.relatives(start, past_notes)

    // The start is left out, since a look-alike of a look-alike needn't be like the party.
    for relative in relatives[1..] {
      entry = book.entries[relative.id]
      key = entry.name.key
      if leads.has(key) or certain.has(key) { continue }
      link = Link { certainty: :uncertain, steps: steps + book.route(relatives, relative) }
      leads[key] = Lead { spellings: entry.spellings, link }
    }
  }
}

// A name doesn't count as a look-alike of its own lead.
fn link_by_likeness(leads: Map<Text, Lead>, name: Name) -> Link? {
  for key, lead in leads {
    if lead.spellings.any(spelling => spelling.resembles(name)) and key != name.key {
      return Link { certainty: :uncertain, steps: lead.link.steps + [looks_like(name)] }
    }
  }

  none
}

fn looks_like(name: Name) -> Step { Step { relation: :similar_name, to: name.written } }

// Returns the surest link from the party to `name`, or none if they seem unrelated.
pub fn Search.link_to(self, name: Name) -> Link? {
  claim if name.key == @party.key { result is some(link) and link.certainty == :same_party }
  claim if @party.resembles(name) { result is not none }

  // A link is certain just when the clerk recorded it, however long the chain is.
  claim (result?.certainty == :same_party) == are_same_party(@recorded, @party.key, name.key)
  claim (result?.certainty is some(:same_party | :same_family))
    == are_family(@recorded, @party.key, name.key)

  proof kinship.same_party_is_family(@recorded, @party.key)
  if @certain.get(name.key) is some(lead) { return lead.link }
  if link_by_likeness(@certain, name) is some(link) { return link }
  if @doubtful.get(name.key) is some(lead) { return lead.link }
  link_by_likeness(@doubtful, name)
}
