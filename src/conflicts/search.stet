// Finds whether, and how surely, a name in the records stands for a party to a new instruction.
part proofs/leads

import ./kinship { Edge, are_family, are_same_party, is_like, is_look_alike }
import ./names { Name }
import ./paths { Route, Step, Stop, path_to, route_along }
import ./register { Register }
import ./routes { Finder }

pub type Certainty = same_party | same_family | uncertain

// `steps` lead from the party's name to the one in the records, and are empty if they're the same.
// An uncertain link has another route for each other likeness that would be enough by itself.
pub data Link { certainty: Certainty, steps: Route, other_routes: List<Route> = [] }

type Lead { spellings: List<Name>, link: Link }

// The way to the registered name that has `key`.
type Trail { key: Text, steps: Route }

// The names under which one party may appear. The maps go by a name's key.
pub type Search {
  pub readonly party: Name,
  // The party's own names and its family's.
  certain: Map<Text, Lead>,
  // The other names and the family of each registered name that looks like one of those. Without
  // these, one misspelling would hide a whole family.
  doubtful: Map<Text, Lead>,
  // The rest of the names that second names join to such a look-alike. These go by the key of the
  // whole name that has them.
  second_names: Map<Text, Lead>,
  // The names that a link can end at, but can't leave by a likeness. Each is here under its key
  // both with and without its notes, and under those of its second names.
  distant: Map<Text, Trail>,
  finder: Finder,
  // What the register was made from.
  pub readonly recorded: ProofOnly<List<Edge>>,
}
  claim is_whole_family(@certain, @recorded, @party)
  claim are_doubtful(@doubtful, @recorded)
  claim have_spellings(@certain, @recorded)
  claim every edge in @recorded {
    if is_look_alike(@recorded, @party, edge.to) {
      has_relatives(@doubtful, @certain, @recorded, edge.to.key)
    }
  }
  claim @certain.get(@party.key) is some(lead)
    and lead.spellings.has(@party)
    and lead.link.certainty == :same_party

pub fn Search.new(book: Register, party: Name) -> Search {
  claim result.party == party and result.recorded == book.recorded

  certain = certain_leads(book, party)
  behind_notes = leads_behind_notes(book, party, certain)
  doubtful = doubtful_leads(book, certain, behind_notes)
  second_names = second_name_leads(book, certain, behind_notes)
  distant = distant_trails(book, certain, doubtful, second_names)
  finder = Finder.new(book, party)
  Search {
    party,
    certain,
    doubtful,
    second_names,
    distant,
    finder,
    recorded: proof_only(book.recorded),
  }
}

fn certain_leads(book: Register, party: Name) -> Map<Text, Lead> {
  claim is_whole_family(result, book.recorded, party) and have_spellings(result, book.recorded)
  claim result.get(party.key) is some(lead) and lead.spellings.has(party)

  start = book.find(party)
  proof kinship.reaches_itself(book.recorded, none, party.key)
  proof kinship.same_party_is_family(book.recorded, party.key)
  prove if start is none {
    every key: Text {
      if are_family(book.recorded, party.key, key) { key == party.key }
    }
  } by {
    kinship.stays_inside(book.recorded, :parent, [party.key])
    kinship.stays_inside(book.recorded, :subsidiary, [party.key])
  }

  registered: List<Name> = if start is some(id) { book.entries[id].spellings } else { [] }
  spellings = [party] + registered.filter(name => name != party)
  var leads = Map<Text, Lead>()
  leads[party.key] = Lead { spellings, link: Link { certainty: :same_party, steps: [] } }
  relatives = book.relatives(start else return leads)
  for at, relative in relatives[1..] {
    invariant leads.get(party.key) is some(lead) and lead.spellings.has(party)
    invariant have_spellings(leads, book.recorded)
    invariant every done in relatives[..at + 1] { leads.has(book.key_of(done)) }
    invariant every key, lead in leads {
      are_family(book.recorded, party.key, key)
        and is_as_recorded(lead.link, book.recorded, party, key)
    }

    entry = book.entries[relative.id]
    certainty: Certainty = if relative.is_same_party { :same_party } else { :same_family }
    link = Link { certainty, steps: route_along(path_to(book, party, relatives, relative)) }
    _ = leads.get_or_insert(entry.name.key, Lead { spellings: entry.spellings, link })
  }

  leads
}

fn doubtful_leads(
  book: Register,
  certain: Map<Text, Lead>,
  behind_notes: Map<Text, Lead>,
) -> Map<Text, Lead> {
  proved require are_doubtful(behind_notes, book.recorded)
  claim are_doubtful(result, book.recorded)
  claim every edge in book.recorded {
    if not certain.has(edge.to.key) and has_like(certain, edge.to) {
      has_relatives(result, certain, book.recorded, edge.to.key)
    }
  }

  var leads = behind_notes, walked = Map<register.Id, Route>()
  for at, entry in book.entries {
    invariant every done in book.entries[..at] {
      certain.has(done.name.key)
        or (every name in done.spellings { not has_like(certain, name) })
        or has_relatives(leads, certain, book.recorded, done.name.key)
    }

    if certain.has(entry.name.key) { continue }
    for name in entry.spellings {
      first =
        link_by_likeness(certain, name) else link_by_likeness(behind_notes, name) else continue
      follow_namesakes(edit leads, edit walked, book, name, first.steps, certain)
      break
    }
  }

  leads
}

// These would be certain if no name had a note and second names were former names, so their
// look-alikes are followed too.
fn leads_behind_notes(book: Register, party: Name, certain: Map<Text, Lead>) -> Map<Text, Lead> {
  claim are_doubtful(result, book.recorded)

  // The register may give the party a trading name that the instruction leaves out.
  var leads = Map<Text, Lead>(), walked = Map<register.Id, Route>()
  namesakes = book.find_namesakes(party)
  for namesake in namesakes {
    entry = book.entries[namesake.id]
    if certain.has(entry.name.key) { continue }
    link = Link {
      certainty: :uncertain,
      steps: route_to_namesake(path_to(book, party, namesakes, namesake)),
    }

    leads[entry.name.key] = Lead { spellings: entry.spellings, link }
  }

  follow_namesakes(edit leads, edit walked, book, party, [], certain)
  leads
}

fn second_name_leads(
  book: Register,
  certain: Map<Text, Lead>,
  behind_notes: Map<Text, Lead>,
) -> Map<Text, Lead> {
  var leads = Map<Text, Lead>(), seen = Set<Text>()
  for entry in book.entries {
    key = entry.name.key
    if entry.parts.is_empty() or seen.has(key) or certain.has(key) or behind_notes.has(key) {
      continue
    }

    // Each name that looks alike leads to all of the others, so two of them are enough.
    var alike = List<Name>()
    for namesake in book.find_namesakes(entry.name) {
      whole = book.entries[namesake.id]
      _ = seen.add(whole.name.key)
      for name in whole.single_names() {
        if alike.size == 2 or alike.any(other => other.is_namesake_of(name)) { continue }
        lead = lead_like(certain, name) else lead_like(behind_notes, name) else continue
        add_other_names(
          edit leads,
          book,
          whole.name,
          name,
          lead.link.steps + [looks_like(whole.name)],
        )
        alike.push(name)
      }
    }
  }

  leads
}

// `steps` lead to `whole`, which is `alike` or has it as a part. That name is left out, since a
// look-alike of a look-alike needn't be like the party.
fn add_other_names(
  edit leads: Map<Text, Lead>,
  book: Register,
  whole: Name,
  alike: Name,
  steps: [Step],
) {
  namesakes = book.find_namesakes(whole)
  for namesake in namesakes {
    entry = book.entries[namesake.id]
    onward = route_to_namesake(path_to(book, whole, namesakes, namesake))
    link = Link { certainty: :uncertain, steps: steps + onward }
    edit lead = leads.get_or_insert(entry.name.key, Lead { spellings: [], link })
    for name in entry.single_names() {
      if not name.is_namesake_of(alike) { _ = lead.spellings.push_unique(name) }
    }
  }
}

// Finds each registered name that looks like a lead, and its relatives. These aren't leads, since
// a link can't have two likenesses in a row, or more than two in all.
fn distant_trails(
  book: Register,
  certain: Map<Text, Lead>,
  doubtful: Map<Text, Lead>,
  second_names: Map<Text, Lead>,
) -> Map<Text, Trail> {
  var trails = Map<Text, Trail>(), relatives = Map<Text, Lead>()
  var walked = Map<register.Id, Route>()
  for entry in book.entries {
    if certain.has(entry.name.key) { continue }
    for name in entry.spellings {
      link = link_by_likeness(certain, name)
        else link_by_likeness(doubtful, name)
        else link_by_likeness(second_names, name)
        else continue
      add_trails(edit trails, entry.spellings, link.steps)
      follow_namesakes(edit relatives, edit walked, book, name, link.steps, certain)
      break
    }
  }

  for _, lead in relatives { add_trails(edit trails, lead.spellings, lead.link.steps) }
  for at, entry in book.entries {
    if entry.parts.is_empty() { continue }
    steps = walked.get(register.Id.at(book.entries, at))
      else relatives.get(entry.name.key)?.link.steps
      else continue
    for key in entry.parts.flat_map(one => one.keys()) {
      _ = trails.get_or_insert(key, Trail { key: entry.name.key, steps })
    }
  }

  trails
}

fn add_trails(edit trails: Map<Text, Trail>, spellings: [Name], steps: [Step]) {
  for name in spellings {
    trail = Trail { key: name.key, steps: copy steps }
    for key in name.bare_keys { _ = trails.get_or_insert(key, trail) }
    trails[name.key] = trail
  }
}

// Adds the relatives of `name` and of each of its namesakes. `steps` lead to `name`, and `walked`
// keeps those to each name whose relatives have been added.
fn follow_namesakes(
  edit leads: Map<Text, Lead>,
  edit walked: Map<register.Id, Route>,
  book: Register,
  name: Name,
  steps: [Step],
  certain: Map<Text, Lead>,
) {
  proved require are_doubtful(leads, book.recorded), have_been_walked(walked, leads, certain, book)
  claim are_doubtful(leads, book.recorded) and keeps_keys(leads, old leads)
  claim have_been_walked(walked, leads, certain, book)
  claim if book.find(name) is not none { has_relatives(leads, certain, book.recorded, name.key) }

  starts = book.find_namesakes(name)
  for at, start in starts {
    invariant every done in starts[..at] { walked.has(done.id) }

    if walked.has(start.id) { continue }
    route = steps + route_to_namesake(path_to(book, name, starts, start))
    add_relatives(edit leads, book, start.id, route, certain)
    walked[start.id] = route
  }
}

// Adds a doubtful lead for each relative of `start` that has no lead yet. `steps` lead to `start`.
fn add_relatives(
  edit leads: Map<Text, Lead>,
  book: Register,
  start: register.Id,
  steps: [Step],
  certain: Map<Text, Lead>,
) {
  proved require Int(start) < book.entries.size, are_doubtful(leads, book.recorded)
  spec start_key = book.entries[start].name.key
  claim are_doubtful(leads, book.recorded) and keeps_keys(leads, old leads)
  claim has_relatives(leads, certain, book.recorded, start_key)

  // The plain walk goes first, so that the officer is shown recorded ties wherever they're enough.
  for round, past_notes in [false, true] {
    invariant round == 0 or has_relatives(leads, certain, book.recorded, start_key)

    relatives = book.relatives(start, past_notes)

    // The start is left out, since a look-alike of a look-alike needn't be like the party.
    for at, relative in relatives[1..] {
      invariant every done in relatives[1..at + 1] {
        leads.has(book.key_of(done)) or certain.has(book.key_of(done))
      }

      entry = book.entries[relative.id]
      key = entry.name.key
      if leads.has(key) or certain.has(key) { continue }
      path = path_to(book, book.entries[start].name, relatives, relative)
      link = Link { certainty: :uncertain, steps: steps + route_along(path) }
      leads[key] = Lead { spellings: entry.spellings, link }
    }
  }
}

// The path is through namesakes alone. Its route goes straight to the last that's like the first.
fn route_to_namesake(path: [Stop]) -> Route {
  name = path[0].name
  start = path.find_last_where(stop => stop.spellings.any(one => one.resembles(name))) else 0
  route_along(path[start..])
}

fn link_by_likeness(leads: Map<Text, Lead>, name: Name) -> Link? {
  claim if has_like(leads, name) { result is not none }

  lead = try lead_like(leads, name)
  Link { certainty: :uncertain, steps: lead.link.steps + [looks_like(name)] }
}

// A name doesn't count as a look-alike of its own lead.
fn lead_like(leads: Map<Text, Lead>, name: Name) -> read Lead? {
  claim if has_like(leads, name) { result is not none }

  for key, lead in leads {
    if lead.spellings.any(spelling => spelling.resembles(name)) and key != name.key { return lead }
  }

  none
}

fn looks_like(name: Name) -> Step { Step { relation: :likeness, to: name.written } }

// Returns the surest link from the party to `name`, or none if they seem unrelated.
pub fn Search.link_to(self, name: Name) -> Link? {
  claim if name.key == @party.key { result is some(link) and link.certainty == :same_party }
  claim if @party.resembles(name) { result is not none }

  // A link is certain just when the clerk recorded it, however long the chain is.
  claim (result?.certainty == :same_party) == are_same_party(@recorded, @party.key, name.key)
  claim (result?.certainty is some(:same_party | :same_family))
    == are_family(@recorded, @party.key, name.key)

  // A misspelling at either end, or at both, doesn't lose the link.
  claim if kinship.is_like_family(@recorded, @party, name) { result is not none }
  claim if kinship.is_behind_look_alike(@recorded, @party, name) { result is not none }

  proof kinship.same_party_is_family(@recorded, @party.key)
  if @certain.get(name.key) is some(lead) { return lead.link }
  found = try @uncertain_link_to(name)
  shown = @finder.routes_to_show(name, found.steps)
  Link { certainty: :uncertain, steps: shown[0], other_routes: copy shown[1..] }
}

// This alone decides whether a name outside the party's family is a match.
fn Search.uncertain_link_to(self, name: Name) -> Link? {
  claim if result is some(link) { link.certainty == :uncertain }
  claim if has_like(@certain, name) or @doubtful.has(name.key) or has_like(@doubtful, name) {
    result is not none
  }

  if link_by_likeness(@certain, name) is some(link) { return link }
  if @doubtful.get(name.key) is some(lead) { return lead.link }
  if link_by_likeness(@doubtful, name) is some(link) { return link }
  link_by_trail(@distant, name) else link_by_likeness(@second_names, name)
}

fn link_by_trail(trails: Map<Text, Trail>, name: Name) -> Link? {
  trail = try (trails.get(name.key)
    else trails.get(try name.bare_keys.first_where(key => trails.has(key))))
  to_namesake = Step { relation: :namesake, to: name.written }
  last: Route = if trail.key == name.key { [] } else { [to_namesake] }
  Link { certainty: :uncertain, steps: trail.steps + last }
}
