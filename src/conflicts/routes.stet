// Chooses the routes that the officer is shown for an uncertain match. It has no say in whether
// there is a match, which search.stet decides.
//
// A search stops at the first link that it finds, but the officer has to see every link of one
// likeness. Such a link is a path from the party and a path from the recorded name, whose ends look
// alike. A path follows ties, notes and second names, none of which uses up a likeness.
import ./names { Name }
import ./paths { Route, Step, Stop, Stops, path_to, route_along }
import ./register { Id, Register, Relation, Relative }

pub type Finder {
  book: read Register,
  // The path to each name that the party reaches, starting with its own.
  onward: List<Stops>,
  // Whether ties alone lead there, for each of those that's registered.
  is_certain: Map<Id, Bool>,
  // For each entry of the register, the positions of the paths whose ends look like it.
  approaches: List<List<Size>> = [],
}

pub fn Finder.new(book: Register, party: Name) -> Finder {
  var onward: List<Stops> = [[Stop.first(book, party)]], is_certain = Map<Id, Bool>()
  if book.find(party) is some(id) { is_certain[id] = true }

  reached = book.surroundings(party)
  for relative in reached {
    if is_certain.has(relative.id) { continue }
    path = short_path_to(book, party, reached, relative)
    is_certain[relative.id] = path.all(stop => stop.relation != :namesake)
    onward.push(path)
  }

  var finder = Finder { book, onward, is_certain }
  finder.approaches = List.filled_by(book.entries.size, at => {
    finder.approaches_to(Stop.at(book, Id.at(book.entries, at), none))
  })

  finder
}

fn Finder.approaches_to(self, far: Stop) -> List<Size> {
  // A recorded link wins over a likeness, even if the party only reaches the two past a note.
  var family = Set<Id>(), namesakes = Set<Id>()
  if @book.find(far.name) is some(id) and @is_certain.get(id) is some(is_certain) {
    if is_certain { return [] }
    family = Set.of(@book.relatives(id).map(one => one.id))
    namesakes = Set.of(@book.find_namesakes(far.name).map(one => one.id))
  }

  var found = List<Size>()
  for at, path in @onward {
    near = path[path.size - 1]
    is_recorded = near.id is some(id)
      and (family.has(id) or (near.relation == :namesake and namesakes.has(id)))
      and @is_certain.get(id) == false
    if not is_recorded and near.looks_like(far) and not is_detour(path, far) { found.push(at) }
  }

  found
}

// Returns each link of one likeness, unless those add nothing to `found`, the route by which the
// search reached `name`.
//
// That's so if there are none, or if they only go by other ties between the same doubts. A sheet
// lists routes word for word, so showing other ties would make its answer lapse.
pub fn Finder.routes_to_show(self, name: Name, take found: Route) -> List<Route> {
  all = @routes_of_one_likeness(name)
  doubts = doubts_on(found)
  if all.all(route => doubts_on(route) == doubts) { [found] } else { all }
}

// Returns the two sides of each "looks like" on the route. The first is none if it's the party.
fn doubts_on(route: [Step]) -> List<(Text?, Text)> {
  var found = List<(Text?, Text)>()
  for at, step in route {
    if not step.relation.is_tie() { found.push((route[..at].last()?.to, step.to)) }
  }

  found
}

// Returns a route for each likeness, with the shortest first.
fn Finder.routes_of_one_likeness(self, name: Name) -> List<Route> {
  start = Stop.first(@book, name)
  var routes = @routes_by(@approaches_to(start), [start]), seen = Set<Id>()
  reached = @book.surroundings(name)
  for relative in reached {
    approaches = @approaches[Int(relative.id)]
    if approaches.is_empty() or relative.id == start.id or not seen.add(relative.id) { continue }
    routes += @routes_by(approaches, short_path_to(@book, name, reached, relative))
  }

  // In the records' order, moving an entry would make an answer lapse.
  routes.sort_by(route => (route.size, as_read(route)))
  routes.dedup_by(route => as_read(route))
  routes
}

// A reader can't tell a step to a namesake from a likeness, so they sort and repeat as one.
fn as_read(route: [Step]) -> List<(Str, Int)> {
  route.map(step => {
    (step.to[..], Int(if step.relation.is_tie() { step.relation } else { Relation.likeness }))
  })
}

// `back` leads from the recorded name to the one that the `approaches` look like.
fn Finder.routes_by(self, approaches: [Size], back: Stops) -> List<Route> {
  keys = Set.of(back.map(stop => stop.name.key))
  approaches.filter_map(at => {
    path = @onward[at]
    near = path[path.size - 1]
    if path.any(stop => keys.has(stop.name.key)) or is_detour(back, near) { return none }

    var steps = route_along(path)
    twin = try back[back.size - 1].spelling_like(near)
    steps.push(Step { relation: :likeness, to: twin })
    for position, stop in reverse back {
      relation = stop.relation else continue
      steps.push(Step { relation: relation.reversed(), to: back[position - 1].name.written })
    }

    steps
  })
}

// The register joins namesakes through the first of them, which needn't be shown.
fn short_path_to(book: Register, name: Name, reached: [Relative], to: Relative) -> Stops {
  from book, name

  whole = path_to(book, name, reached, to)
  var path: Stops = [whole[0]]
  for stop in whole[1..] {
    is_past_first = path.size > 1
      and stop.relation == :namesake
      and path[path.size - 1].relation == :namesake
      and stop.any_name(one => path[path.size - 2].has_namesake(one))
    if is_past_first { path[path.size - 1] = stop } else { path.push(stop) }
  }

  path
}

// True if the path's last step is only to a namesake, and the name before looks like `other` too.
// It's no detour if it goes in by one of a name's parts and out by another, since those are tied.
fn is_detour(path: [Stop], other: Stop) -> Bool {
  [before, last] = path.last_items(2) else return false
  last.relation == :namesake
    and before.looks_like(other)
    and last.parts.all(one => before.has_namesake(one) or not other.resembles(one))
}
