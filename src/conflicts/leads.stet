// Gathers the registered names that a search leads to, and looks other names up among them.
part of search

// A name that the party may go by or be related to, and the route to it.
type Lead {
  key: Text,
  route: Route,
  certainty: Certainty = :uncertain,
  // A link can go on to any name that's like one of these. It has to end here if there are none.
  spellings: List<Name> = [],
}

// Each is filed under its key. An end is also under its keys without notes and its second names'.
type Leads = Map<Text, Lead>

// A registered name, in the first of its `spellings` that's like a lead, and the route to it.
type LookAlike { name: read Name, spellings: [Name], route: Route }

// Returns the party's own names and its family's. No other lead is certain.
fn family_leads(book: Register, party: Name) -> Leads {
  claim has_whole_family(result, book.recorded, party) and have_spellings(result, book.recorded)
  claim result.get(party.key) is some(lead) and lead.spellings.has(party)

  start = book.find(party)
  proof kinship.reaches_itself(book.recorded, none, party.key)
  proof kinship.same_party_is_family(book.recorded, party.key)
  prove if start is none {
    every key: Text {
      if are_family(book.recorded, party.key, key) { key == party.key }
    }
  } by {
    kinship.stays_inside(book.recorded, :parent, [party.key])
    kinship.stays_inside(book.recorded, :subsidiary, [party.key])
  }

  registered: List<Name> = if start is some(id) { book.entries[id].spellings } else { [] }
  spellings = [party] + registered.filter(name => name != party)
  var leads = Leads()
  leads[party.key] = Lead { key: party.key, route: [], certainty: :same_party, spellings }
  relatives = book.relatives(start else return leads)
  for at, relative in relatives[1..] {
    invariant leads.get(party.key) is some(lead) and lead.spellings.has(party)
    invariant have_spellings(leads, book.recorded)
    invariant every done in relatives[..at + 1] { leads.has(book.key_of(done)) }
    invariant every key, lead in leads {
      are_family(book.recorded, party.key, key)
        and is_as_recorded(lead.certainty, book.recorded, party, key)
    }

    entry = book.entries[relative.id]
    _ = leads.get_or_insert(entry.name.key, Lead {
      key: entry.name.key,
      route: route_along(path_to(book, party, relatives, relative)),
      certainty: if relative.is_same_party { :same_party } else { :same_family },
      spellings: entry.spellings,
    })
  }

  leads
}

fn is_family(leads: Leads, key: Str) -> Bool {
  leads.get(key) is some(lead) and lead.certainty != :uncertain
}

// These would be certain if no name had a note and second names were former names.
fn add_leads_behind_notes(edit leads: Leads, book: Register, party: Name) {
  proved require have_spellings(leads, book.recorded)
  claim have_spellings(leads, book.recorded) and adds_only_doubts(leads, old leads)

  // The register may give the party a trading name that the instruction leaves out.
  namesakes = book.find_namesakes(party)
  for namesake in namesakes {
    entry = book.entries[namesake.id]
    key = entry.name.key
    if leads.has(key) { continue }
    route = route_to_namesake(path_to(book, party, namesakes, namesake))
    leads[key] = Lead { key, route, spellings: entry.spellings }
  }

  var walked = Map<Id, Route>()
  follow_namesakes(edit leads, edit walked, book, party, [])
}

// Returns each registered name outside the party's family that looks like one of `leads`, or else
// like one of `others`. These don't become leads, since a look-alike of a look-alike needn't be
// like the party.
fn look_alikes(book: Register, leads: Leads, others: Leads) -> List<LookAlike> {
  from book
  claim every edge in book.recorded {
    if not is_family(leads, edge.to.key) and has_like(leads, edge.to) {
      any one in result { one.name.key == edge.to.key }
    }
  }

  var found = List<LookAlike>()
  for at, entry in book.entries {
    invariant every done in book.entries[..at] {
      is_family(leads, done.name.key)
        or (every name in done.spellings { not has_like(leads, name) })
        or any one in found { one.name.key == done.name.key }
    }

    if is_family(leads, entry.name.key) { continue }
    for name in entry.spellings {
      route = route_by_likeness(leads, name) else route_by_likeness(others, name) else continue
      found.push(LookAlike { name, spellings: entry.spellings, route })
      break
    }
  }

  found
}

// Adds the relatives of each look-alike and of its namesakes, and returns the route to each name
// whose relatives those are.
fn follow(edit leads: Leads, book: Register, alike: [LookAlike]) -> Map<Id, Route> {
  proved require have_spellings(leads, book.recorded)
  claim have_spellings(leads, book.recorded) and adds_only_doubts(leads, old leads)
  claim every one in alike { is_followed(leads, book, one.name) }

  var walked = Map<Id, Route>()
  for at, one in alike {
    invariant every done in alike[..at] { is_followed(leads, book, done.name) }

    follow_namesakes(edit leads, edit walked, book, one.name, one.route)
  }

  walked
}

// Adds the relatives of `name` and of each of its namesakes. `route` leads to `name`, and `walked`
// keeps the route to each name whose relatives have been added.
fn follow_namesakes(
  edit leads: Leads,
  edit walked: Map<Id, Route>,
  book: Register,
  name: Name,
  route: [Step],
) {
  proved require have_spellings(leads, book.recorded), have_been_walked(walked, leads, book)
  claim have_spellings(leads, book.recorded) and adds_only_doubts(leads, old leads)
  claim have_been_walked(walked, leads, book)
  claim is_followed(leads, book, name)

  starts = book.find_namesakes(name)
  for at, start in starts {
    invariant every done in starts[..at] { walked.has(done.id) }

    if walked.has(start.id) { continue }
    to_start = route + route_to_namesake(path_to(book, name, starts, start))
    add_relatives(edit leads, book, start.id, to_start)
    walked[start.id] = to_start
  }
}

// Adds an uncertain lead for each relative of `start` that has no lead yet, but not for `start`
// itself. `route` leads to `start`.
fn add_relatives(edit leads: Leads, book: Register, start: Id, route: [Step]) {
  proved require Int(start) < book.entries.size, have_spellings(leads, book.recorded)
  spec start_key = book.entries[start].name.key
  claim have_spellings(leads, book.recorded) and adds_only_doubts(leads, old leads)
  claim has_relatives(leads, book.recorded, start_key)

  // The plain walk goes first, so that the officer is shown recorded ties wherever they're enough.
  for round, past_notes in [false, true] {
    invariant round == 0 or has_relatives(leads, book.recorded, start_key)

    relatives = book.relatives(start, past_notes)
    for at, relative in relatives[1..] {
      invariant every done in relatives[1..at + 1] { leads.has(book.key_of(done)) }

      entry = book.entries[relative.id]
      key = entry.name.key
      if leads.has(key) { continue }
      onward = route_along(path_to(book, book.entries[start].name, relatives, relative))
      leads[key] = Lead { key, route: route + onward, spellings: entry.spellings }
    }
  }
}

// Returns the other names that second names join to each registered name that looks like one of
// `near`. Each lead has the key of the whole name that has them.
fn second_name_leads(book: Register, near: Leads) -> Leads {
  var leads = Leads(), seen = Set<Text>()
  for entry in book.entries {
    if entry.parts.is_empty() or seen.has(entry.name.key) or near.has(entry.name.key) { continue }

    // Each name that looks alike leads to all of the others, so two of them are enough.
    var alike = List<Name>()
    for namesake in book.find_namesakes(entry.name) {
      whole = book.entries[namesake.id]
      _ = seen.add(whole.name.key)
      for name in whole.single_names() {
        if alike.size == 2 or alike.any(other => other.is_namesake_of(name)) { continue }
        lead = lead_like(near, name) else continue
        add_other_names(edit leads, book, whole.name, name, lead.on_to(:likeness, whole.name))
        alike.push(name)
      }
    }
  }

  leads
}

// `to_whole` leads to `whole`, which is `alike` or has it as a part. That name is left out, as any
// look-alike is.
fn add_other_names(edit leads: Leads, book: Register, whole: Name, alike: Name, to_whole: [Step]) {
  namesakes = book.find_namesakes(whole)
  for namesake in namesakes {
    entry = book.entries[namesake.id]
    route = to_whole + route_to_namesake(path_to(book, whole, namesakes, namesake))
    edit lead = leads.get_or_insert(entry.name.key, Lead { key: entry.name.key, route })
    for name in entry.single_names() {
      if not name.is_namesake_of(alike) { _ = lead.spellings.push_unique(name) }
    }
  }
}

// Returns an end for each look-alike, for its relatives outside the party's family, and for their
// second names.
fn ends_from(book: Register, leads: Leads, alike: [LookAlike]) -> Leads {
  var ends = Leads(), relatives = Leads()
  walked = follow(edit relatives, book, alike)
  relatives.retain((key, _) => not is_family(leads, key))

  for one in alike { add_end(edit ends, one.spellings, one.route) }
  for _, one in relatives { add_end(edit ends, one.spellings, one.route) }
  for at, entry in book.entries {
    if entry.parts.is_empty() { continue }
    route =
      walked.get(Id.at(book.entries, at)) else relatives.get(entry.name.key)?.route else continue
    for key in entry.parts.flat_map(one => one.keys()) {
      _ = ends.get_or_insert(key, Lead { key: entry.name.key, route })
    }
  }

  ends
}

fn add_end(edit ends: Leads, spellings: [Name], route: [Step]) {
  for name in spellings {
    end = Lead { key: name.key, route: copy route }
    for key in name.bare_keys { _ = ends.get_or_insert(key, end) }
    ends[name.key] = end
  }
}

// The path is through namesakes alone. Its route goes straight to the last that's like the first.
fn route_to_namesake(path: [Stop]) -> Route {
  name = path[0].name
  onward = path[1..]
  start = onward.find_last_where(stop => stop.spellings.any(one => one.resembles(name))) else 0
  route_along(onward[start..])
}

// Finds `name` by its key, or else by a key that it has without its notes.
fn route_by_key(ends: Leads, name: Name) -> Route? {
  end = try (ends.get(name.key) else ends.get(try name.bare_keys.first_where(key => ends.has(key))))
  if end.key == name.key { end.route } else { end.on_to(:namesake, name) }
}

fn route_by_likeness(leads: Leads, name: Name, only_family: Bool = false) -> Route? {
  claim if has_like(leads, name) and not only_family { result is not none }

  lead = try lead_like(leads, name, only_family)
  lead.on_to(:likeness, name)
}

// A name doesn't count as a look-alike of its own lead.
fn lead_like(leads: Leads, name: Name, only_family: Bool = false) -> read Lead? {
  claim if has_like(leads, name) and not only_family { result is not none }

  for key, lead in leads {
    if only_family and lead.certainty == :uncertain { break }  // The family's leads come first.
    if lead.spellings.any(spelling => spelling.resembles(name)) and key != name.key { return lead }
  }

  none
}

// Returns the lead's route, with one more step.
fn Lead.on_to(self, relation: Relation, name: Name) -> Route {
  @route + [Step { relation, to: name.written }]
}
