// What the clerk has recorded about how names belong together: former names and company families.
part proofs/walk

import ./kinship { Edge, are_family, are_same_party, edges_of, goes, reaches }
import ./names { Name }

pub data Renaming { name: Name, formerly: List<Name> }
pub data Family { parent: Name, subsidiaries: List<Name> }

// How one name leads to the next. `phrase` goes between them. The first four are ties, which the
// clerk recorded. The last two read the same, but only a likeness counts toward a link's two.
pub table Relation | phrase: Str {
  former_name      | "was formerly"
  later_name       | "was later"
  parent           | "is a subsidiary of"
  subsidiary       | "is a parent of"
  namesake         | "looks like"
  likeness         | "looks like"
}

pub fn Relation.is_tie(self) -> Bool { self is not :namesake | :likeness }

pub fn Relation.reversed(self) -> Relation {
  match self {
    :former_name => :later_name
    :later_name => :former_name
    :parent => :subsidiary
    :subsidiary => :parent
    :namesake | :likeness => self
  }
}

pub type Id = index of Register.entries

pub type Entry {
  pub readonly name: Name,
  // Each way that it was written. They share a key, but brackets and dots give them other readings.
  pub readonly spellings: List<Name> = [],
  // The first name and the second names of each spelling that has both.
  pub readonly parts: List<Name> = [],
  edges: List<(Relation, Id)> = [],
}

// Returns the names that the entry gives, none of which has a second name.
pub fn Entry.single_names(self) -> [Name] {
  if @parts.is_empty() { @spellings } else { @parts }
}

// Namesakes are names that are the same once their notes are set aside, or of which one is, or has,
// a second name of the other. Each has a :namesake edge to and from the first of them.
pub type Register {
  pub readonly entries: List<Entry> = [],
  id_by_key: Map<Text, Id> = Map(),
  first_by_bare_key: Map<Text, Id> = Map(),
  // What it was made from, so that claims can go back to the clerk's records.
  pub readonly recorded: ProofOnly<List<Edge>> = proof_only([]),
}
  // Each key has one entry.
  claim every key, id in @id_by_key { Int(id) < @entries.size and @entries[id].name.key == key }
  claim every at, entry in @entries { @id_by_key.get(entry.name.key) is some(id) and Int(id) == at }
  claim every entry in @entries {
    every name in entry.spellings { name.key == entry.name.key }
  }
  claim every _, id in @first_by_bare_key { Int(id) < @entries.size }
  // All that was recorded is here, and nothing else is, apart from the edges between namesakes.
  claim every edge in @recorded {
    edge.relation.is_tie()
      and @id_by_key.get(edge.from.key) is some(from)
      and @id_by_key.get(edge.to.key) is some(to)
      and @entries[from].edges.has((edge.relation, to))
      and @entries[from].spellings.has(edge.from)
      and @entries[to].spellings.has(edge.to)
  }
  claim every entry in @entries {
    every (relation, to) in entry.edges {
      Int(to) < @entries.size
        and (relation == :namesake or any edge in @recorded {
          edge.from.key == entry.name.key
            and edge.relation == relation
            and edge.to.key == @entries[to].name.key
        })
    }
  }

pub fn Register.new(renamings: [Renaming], families: [Family]) -> Register {
  claim result.recorded == edges_of(renamings, families)

  var register = Register {}
  for at, renaming in renamings {
    invariant register.recorded == edges_of(renamings[..at], [])

    register.add_renaming(renaming)
  }

  for at, family in families {
    invariant register.recorded == edges_of(renamings, families[..at])

    register.add_family(family)
  }

  // Second names are linked even if nothing is listed under them.
  alone = renamings.filter(one => one.formerly.is_empty()).map(one => one.name)
    + families.filter(one => one.subsidiaries.is_empty()).map(one => one.parent)
  for name in alone {
    if not name.parts().is_empty() { _ = register.enter(name) }
  }

  register
}

fn Register.add_renaming(edit self, renaming: Renaming) {
  claim @recorded == old @recorded + kinship.renamed(renaming.name, renaming.formerly)

  for former in renaming.formerly {
    @add_edge(renaming.name, :former_name, former)
    @add_edge(former, :later_name, renaming.name)
  }
}

fn Register.add_family(edit self, family: Family) {
  claim @recorded == old @recorded + kinship.owned(family.parent, family.subsidiaries)

  for subsidiary in family.subsidiaries {
    @add_edge(family.parent, :subsidiary, subsidiary)
    @add_edge(subsidiary, :parent, family.parent)
  }
}

fn Register.add_edge(edit self, from: Name, relation: Relation, to: Name) {
  proved require relation.is_tie()
  claim @recorded == old @recorded + [Edge { from, relation, to }]

  from_id = @enter(from)
  to_id = @enter(to)
  @entries[from_id].edges.push((relation, to_id))
  @recorded = proof_only(@recorded + [Edge { from, relation, to }])
}

fn Register.enter(edit self, name: Name) -> Id {
  claim @id_by_key.get(name.key) == result and @entries[result].spellings.has(name)
  claim @extends(old self)

  id = @find(name) else @add_entry(name)
  if not @entries[id].spellings.has(name) {
    @entries[id].spellings.push(name)
    parts = name.parts()
    for key in Set.of(name.keys() + parts.flat_map(one => one.keys())) { @add_namesake(id, key) }
    @entries[id].parts += parts
  }

  id
}

fn Register.add_namesake(edit self, id: Id, bare_key: Str) {
  proved require Int(id) < @entries.size
  claim @extends(old self) and @id_by_key == old @id_by_key

  first: Id = @first_by_bare_key.get_or_insert(bare_key, id)
  if first != id {
    @entries[id].edges.push((:namesake, first))
    @entries[first].edges.push((:namesake, id))
  }
}

fn Register.add_entry(edit self, name: Name) -> Id {
  proved require not @id_by_key.has(name.key)
  claim @id_by_key.get(name.key) == result and @extends(old self)

  @entries.push(Entry { name })
  id = Id.at(@entries, @entries.size - 1)
  @id_by_key[name.key] = id
  id
}

pub fn Register.find(self, name: Name) -> Id? { @id_by_key.get(name.key) }

// Returns the name's own entry, if it has one, and then its namesakes and theirs.
pub fn Register.find_namesakes(self, name: Name) -> List<Relative> {
  claim @has_entries(result)
  claim if @find(name) is some(id) {
    any one in result { one.id == id }
  }

  var found = List<Relative>(), seen = Set<Id>(), at: Size = 0, keys = copy name.bare_keys
  if @find(name) is some(id) {
    found.push(Relative { id })
    _ = seen.add(id)

    // A search follows only one of an entry's spellings, so each has to find the same namesakes.
    for spelling in @entries[id].spellings { keys.extend(spelling.bare_keys) }
  }

  keys.push(name.key)
  known = keys.flat_map(key => [@id_by_key.get(key), @first_by_bare_key.get(key)])
  for one in known {
    if one is some(id) and seen.add(id) { found.push(Relative { id }) }
  }

  while at < found.size {
    for (relation, id) in @entries[found[at].id].edges {
      if relation == :namesake and seen.add(id) {
        found.push(Relative { id, came_from: (at, relation) })
      }
    }

    at += 1
  }

  found
}

// An entry that a walk has reached. `paths.path_to` finds the way to it.
pub type Relative {
  pub readonly id: Id,
  pub readonly is_same_party: Bool = true,
  // The position of the relative that led to this one. It's none where the walk started.
  pub readonly came_from: (Size, Relation)? = none,
}

// Returns `start`, then its other names, and then the rest of its family under all of their names.
//
// With `past_notes`, it also steps from a relative to its namesakes, and so nothing that it finds
// is certain. It doesn't step to the start's own namesakes, since no tie would be on the way.
pub fn Register.relatives(self, start: Id, past_notes: Bool = false) -> List<Relative> {
  proved require Int(start) < @entries.size
  claim result.size > 0 and result[0].id == start and @has_entries(result)
  claim @is_family_of(result, @entries[start].name.key, past_notes)

  @with_families([Relative { id: start }], past_notes)
}

// Returns `starts`, then their other names, and then the rest of their families.
//
// Two companies are family if one owns the other or they share an owner, at any depth. So the walk
// goes up and then down, and never up again: a joint venture doesn't unite its owners' families.
fn Register.with_families(self, starts: [Relative], past_notes: Bool) -> List<Relative> {
  proved require @has_entries(starts)

  claim starts.is_prefix_of(result) and @has_entries(result)
  claim if starts is [start] and start.is_same_party {
    @is_family_of(result, @key_of(start), past_notes)
  }

  spec key: Text = if starts is [start] { @key_of(start) } else { "" }
  spec is_plain = not past_notes and starts is [start] and start.is_same_party

  var found = copy starts
  proof kinship.reaches_itself(@recorded, none, key)
  @spread(edit found, none, past_notes)
  spec own = found
  prove not is_plain or every relative in own {
    relative.is_same_party and are_same_party(@recorded, key, @key_of(relative))
  }

  prove not is_plain or every other: Text {
    if are_same_party(@recorded, key, other) { @keys(own).has(other) }
  }

  @spread(edit found, :parent, past_notes)
  spec owners = found
  proof kinship.same_party_is_family(@recorded, key)
  proof kinship.reaching_is_transitive(@recorded, :parent, key)

  prove not is_plain
    or every relative in owners { reaches(@recorded, :parent, key, @key_of(relative)) }
  @spread(edit found, :subsidiary, past_notes)
  found
}

// Returns all that ties, notes and second names lead to from `name`. An entry may come up more than
// once, and the way that has only ties comes first.
pub fn Register.surroundings(self, name: Name) -> List<Relative> {
  var all: List<Relative> = if @find(name) is some(id) { @relatives(id) } else { [] }
  namesakes = @find_namesakes(name)
  for past_notes in [false, true] {
    found = @with_families(namesakes, past_notes)
    offset = all.size
    all += found.map(one => Relative {
      ..one,
      came_from: one.came_from.map(((at, relation)) => (Size(offset + at), relation)),
    })
  }

  all
}

// Returns the key of each name that the party has had, including this one.
pub fn Register.keys_of_party(self, name: Name) -> List<Text> {
  claim every key: Text { result.has(key) == are_same_party(@recorded, name.key, key) }

  proof kinship.same_party_is_family(@recorded, name.key)
  start = @find(name) else {
    proof kinship.stays_inside(@recorded, none, [name.key])
    return [name.key]
  }

  relatives = @relatives(start)
  var keys = List<Text>()
  for at, relative in relatives {
    invariant every done in relatives[..at] { not done.is_same_party or keys.has(@key_of(done)) }

    if relative.is_same_party { keys.push(@entries[relative.id].name.key) }
  }

  keys
}

// Nobody in the family is missed, and the plain walk finds nobody else.
pub spec fn Register.is_family_of(self, found: [Relative], key: Str, past_notes: Bool) -> Bool {
  (every other: Text {
    if are_family(@recorded, key, other) { @keys(found).has(other) }
  })
    and (past_notes or every relative in found {
      are_family(@recorded, key, @key_of(relative))
        and relative.is_same_party == are_same_party(@recorded, key, @key_of(relative))
    })
}

pub spec fn Register.has_entries(self, found: [Relative]) -> Bool {
  every relative in found { Int(relative.id) < @entries.size }
}

pub spec fn Register.key_of(self, relative: Relative) -> Text {
  @entries.get(Int(relative.id))?.name.key else ""
}

pub spec fn Register.keys(self, found: [Relative]) -> [Text] {
  found.map(relative => @key_of(relative))
}

// Adds all that can be reached from `found` by changes of name and by steps in `direction`.
fn Register.spread(self, edit found: List<Relative>, direction: Relation?, past_notes: Bool) {
  proved require @has_entries(found) and direction is none | :parent | :subsidiary
  spec before = old found

  claim @is_spread_from(found, before, direction, past_notes)
  claim every from in @keys(before) {
    every to: Text {
      if reaches(@recorded, direction, from, to) { @keys(found).has(to) }
    }
  }

  prove every from in @keys(before) { reaches(@recorded, direction, from, from) } by {
    kinship.reaches_itself(@recorded, direction, from)
  }

  var seen = Set.of(found.map(relative => relative.id)), at: Size = 0
  while at < found.size {
    invariant at <= found.size and @is_spread_from(found, before, direction, past_notes)
    invariant every id: Id {
      seen.has(id) == any relative in found { relative.id == id }
    }

    invariant every done in found[..at] { has_followed(@entries[done.id].edges, direction, seen) }

    edges = @entries[found[at].id].edges
    spec current = found[at]
    for step, (relation, id) in edges {
      invariant at < found.size
        and found[at] == current
        and @is_spread_from(found, before, direction, past_notes)
      invariant every other: Id {
        seen.has(other) == any relative in found { relative.id == other }
      }

      invariant every done in found[..at] { has_followed(@entries[done.id].edges, direction, seen) }
      invariant has_followed(edges[..step], direction, seen)

      is_followed = match relation {
        :former_name | :later_name => true
        :parent | :subsidiary => direction == relation
        :namesake => past_notes and at > 0
        :likeness => false
      }

      if is_followed and seen.add(id) {
        prove past_notes
          or kinship.is_step(@recorded, direction, @key_of(current), @entries[id].name.key)
        prove every from in @keys(before) {
          if not past_notes and reaches(@recorded, direction, from, @key_of(current)) {
            reaches(@recorded, direction, from, @entries[id].name.key)
          }
        } by {
          kinship.reaches_one_more(
            @recorded,
            direction,
            from,
            @key_of(current),
            @entries[id].name.key,
          )
        }

        found.push(Relative { id, is_same_party: direction is none, came_from: (at, relation) })
      }
    }

    at += 1
  }

  proof kinship.stays_inside(@recorded, direction, @keys(found))
}
