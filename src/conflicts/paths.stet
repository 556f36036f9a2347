// The way from one name to another through the register.
//
// A path borrows from the register, so that its names can be compared. A route is the same way as
// the officer reads it, and is what a match keeps.
import ./names { Name }
import ./register { Id, Register, Relation, Relative }

// A name on a path, with what the register knows of it. `relation` leads to it from the one before.
pub data Stop {
  relation: Relation?,
  name: read Name,
  id: Id?,
  spellings: [Name] = [],
  parts: [Name] = [],
}

pub type Stops = List<Stop> where it.size > 0

pub data Step { relation: Relation, to: Text }

// It leaves out the name that it starts from.
pub type Route = List<Step>

pub fn route_along(path: [Stop]) -> Route {
  path.filter_map(stop => Step { relation: try stop.relation, to: stop.name.written })
}

// Returns the path from `name` to one of the entries that a walk from it `reached`.
pub fn path_to(book: Register, name: Name, reached: [Relative], to: Relative) -> Stops {
  from book, name

  var path = List<Stop>(), last = to
  while last.came_from is some((previous, relation)) {
    path.push(Stop.at(book, last.id, relation))
    last = reached[previous]
  }

  // A walk starts from the name's own entry, or from a namesake's.
  first = Stop.first(book, name)
  if last.id != first.id { path.push(Stop.at(book, last.id, :namesake)) }
  path.push(first)
  path.reverse()
  path
}

pub fn Stop.first(book: Register, name: Name) -> Stop {
  id = book.find(name) else return Stop { relation: none, name, id: none }
  Stop { ..Stop.at(book, id, none), name }
}

pub fn Stop.at(book: Register, id: Id, relation: Relation?) -> Stop {
  entry = book.entries[id]
  Stop { relation, name: entry.name, id, spellings: entry.spellings, parts: entry.parts }
}

pub fn Stop.looks_like(self, other: Stop) -> Bool {
  other.spelling_like(self) is not none and @name.key != other.name.key
}

pub fn Stop.spelling_like(self, other: Stop) -> Str? {
  if other.resembles(@name) { return @name.written }
  @spellings.first_where(one => one.written != @name.written and other.resembles(one))?.written
}

pub fn Stop.resembles(self, name: Name) -> Bool {
  @name.resembles(name)
    or @spellings.any(one => one.written != @name.written and one.resembles(name))
}

pub fn Stop.has_namesake(self, name: Name) -> Bool { @any_name(one => one.is_namesake_of(name)) }

pub fn Stop.any_name(self, holds: fn(Name) -> Bool) -> Bool {
  holds(@name) or @spellings.any(holds) or @parts.any(holds)
}
