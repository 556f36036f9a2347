// What the clerk has recorded about how names belong together: former names and company families.
import ./names { Name }

pub data Renaming { name: Name, formerly: List<Name> }
pub data Family { parent: Name, subsidiaries: List<Name> }

// How one name leads to the next. `phrase` goes between them.
pub table Relation | phrase: Str {
  former_name      | "was formerly"
  later_name       | "was later"
  parent           | "is a subsidiary of"
  subsidiary       | "is a parent of"
  similar_name     | "looks like"
}

pub data Step { relation: Relation, to: Text }

pub type Id = index of Register.entries

pub type Entry {
  pub readonly name: Name,
  // Each way that it was written. They share a key, but brackets and dots give them other readings.
  pub readonly spellings: List<Name> = [],
  edges: List<(Relation, Id)> = [],
}

// Namesakes are names that are the same once their notes are set aside. Each has a :similar_name
// edge to and from the first of them.
pub type Register {
  pub readonly entries: List<Entry> = [],
  id_by_key: Map<Text, Id> = Map(),
  first_by_bare_key: Map<Text, Id> = Map(),
}

pub fn Register.new(renamings: [Renaming], families: [Family]) -> Register {
  var register = Register {}
  for renaming in renamings {
    for former in renaming.formerly {
      register.add_edge(renaming.name, :former_name, former)
      register.add_edge(former, :later_name, renaming.name)
    }
  }

  for family in families {
    for subsidiary in family.subsidiaries {
      register.add_edge(family.parent, :subsidiary, subsidiary)
      register.add_edge(subsidiary, :parent, family.parent)
    }
  }

  register
}

fn Register.add_edge(edit self, from: Name, relation: Relation, to: Name) {
  from_id = @enter(from)
  to_id = @enter(to)
  @entries[from_id].edges.push((relation, to_id))
}

fn Register.enter(edit self, name: Name) -> Id {
  id = @find(name) else @add_entry(name)
  if not @entries[id].spellings.has(name) {
    @entries[id].spellings.push(name)
    first: Id = @first_by_bare_key.get_or_insert(name.bare_key, id)
    if first != id {
      @entries[id].edges.push((:similar_name, first))
      @entries[first].edges.push((:similar_name, id))
    }
  }

  id
}

fn Register.add_entry(edit self, name: Name) -> Id {
  @entries.push(Entry { name })
  id = Id.at(@entries, @entries.size - 1)
  @id_by_key[name.key] = id
  id
}

pub fn Register.find(self, name: Name) -> Id? { @id_by_key.get(name.key) }

// Returns the name's own entry, if it has one, and then its namesakes.
pub fn Register.find_namesakes(self, name: Name) -> List<Id> {
  known = [@find(name), @id_by_key.get(name.bare_key), @first_by_bare_key.get(name.bare_key)]
  var found = List<Id>(), seen = Set<Id>(), at: Size = 0
  for one in known {
    if one is some(id) and seen.add(id) { found.push(id) }
  }

  while at < found.size {
    for (relation, id) in @entries[found[at]].edges {
      if relation == :similar_name and seen.add(id) { found.push(id) }
    }

    at += 1
  }

  found
}

pub type Relative {
  pub readonly id: Id,
  pub readonly is_same_party: Bool,
  // The position of the relative that led to this one. It's none for the start.
  came_from: (Size, Relation)?,
}

// Returns `start`, then its other names, and then the rest of its family under all of their names.
//
// Two companies are family if one owns the other or they share an owner, at any depth. So the walk
// goes up and then down, and never up again: a joint venture doesn't unite its owners' families.
//
// With `past_notes`, it also steps from a relative to its namesakes, and so nothing that it finds
// is certain. It doesn't step to the start's own namesakes, since no tie would be on the way.
pub fn Register.relatives(self, start: Id, past_notes: Bool = false) -> List<Relative> {
  var found: List<Relative> = [Relative { id: start, is_same_party: true, came_from: none }]
  @spread(edit found, none, past_notes)
  @spread(edit found, :parent, past_notes)
  @spread(edit found, :subsidiary, past_notes)
  found
}

// Adds all that can be reached from `found` by changes of name and by steps in `direction`.
fn Register.spread(self, edit found: List<Relative>, direction: Relation?, past_notes: Bool) {
  var seen = Set.of(found.map(relative => relative.id)), at: Size = 0
  while at < found.size {
    for (relation, id) in @entries[found[at].id].edges {
      is_followed = match relation {
        :former_name | :later_name => true
        :parent | :subsidiary => direction == relation
        :similar_name => past_notes and at > 0
      }

      if is_followed and seen.add(id) {
        found.push(Relative { id, is_same_party: direction is none, came_from: (at, relation) })
      }
    }

    at += 1
  }
}

// Returns the steps from the first of `relatives` to one of the others.
pub fn Register.route(self, relatives: [Relative], to: Relative) -> List<Step> {
  var steps = List<Step>(), last = to
  while last.came_from is some((previous, relation)) {
    steps.push(Step { relation, to: @entries[last.id].name.written })
    last = relatives[previous]
  }

  steps.reversed()
}
