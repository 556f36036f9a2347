// Lemmas about `reaches`.
part of kinship

proof fn route_reaches(edges: [Edge], direction: Relation?, from: Str, chain: Chain, to: Str) {
  require is_route(edges, direction, from, chain.keys, to)
  claim reaches(edges, direction, from, to)
}

pub proof fn reaches_itself(edges: [Edge], direction: Relation?, key: Str) {
  claim reaches(edges, direction, key, key)
}

pub proof fn reaches_one_more(edges: [Edge], direction: Relation?, from: Str, last: Text, to: Str) {
  require reaches(edges, direction, from, last), is_step(edges, direction, last, to)
  claim reaches(edges, direction, from, to)

  prove every chain: Chain {
    if is_route(edges, direction, from, chain.keys, last) { reaches(edges, direction, from, to) }
  } by {
    route_reaches(edges, direction, from, Chain { keys: chain.keys + [last] }, to)
  }
}

proof fn one_step(edges: [Edge], direction: Relation?, edge: Edge) {
  require edges.has(edge), goes(edge.relation, direction)
  claim reaches(edges, direction, edge.from.key, edge.to.key)

  reaches_one_more(edges, direction, edge.from.key, edge.from.key, edge.to.key)
}

// No step leads out of `keys`.
pub spec fn is_closed(edges: [Edge], direction: Relation?, keys: [Text]) -> Bool {
  every edge in edges {
    if keys.has(edge.from.key) and goes(edge.relation, direction) { keys.has(edge.to.key) }
  }
}

proof fn route_stays_inside(
  edges: [Edge],
  direction: Relation?,
  keys: [Text],
  from: Text,
  via: [Text],
  to: Text,
) {
  require is_closed(edges, direction, keys),
    keys.has(from),
    is_route(edges, direction, from, via, to)
  claim keys.has(to)

  if via.last() is some(last) {
    route_stays_inside(edges, direction, keys, from, via[..via.size - 1], last)
  }
}

pub proof fn stays_inside(edges: [Edge], direction: Relation?, keys: [Text]) {
  require is_closed(edges, direction, keys)
  claim every from in keys {
    every to: Text {
      if reaches(edges, direction, from, to) { keys.has(to) }
    }
  }

  prove every from in keys {
    every to: Text {
      every chain: Chain {
        if is_route(edges, direction, from, chain.keys, to) { keys.has(to) }
      }
    }
  } by {
    route_stays_inside(edges, direction, keys, from, chain.keys, to)
  }
}

// A change of name is a step in any direction.
proof fn renaming_is_route(edges: [Edge], direction: Relation?, from: Str, via: [Text], to: Str) {
  require is_route(edges, none, from, via, to)
  claim is_route(edges, direction, from, via, to)

  if via.last() is some(last) {
    renaming_is_route(edges, direction, from, via[..via.size - 1], last)
  }
}

pub proof fn same_party_is_family(edges: [Edge], a: Text) {
  claim every b: Text {
    if are_same_party(edges, a, b) { reaches(edges, :parent, a, b) and are_family(edges, a, b) }
  }

  prove every b: Text {
    every chain: Chain {
      if is_route(edges, none, a, chain.keys, b) {
        reaches(edges, :parent, a, b) and are_family(edges, a, b)
      }
    }
  } by {
    renaming_is_route(edges, :parent, a, chain.keys, b)
  }
}

proof fn route_joins(edges: [Edge], direction: Relation?, a: Str, b: Text, via: [Text], c: Text) {
  require reaches(edges, direction, a, b), is_route(edges, direction, b, via, c)
  claim reaches(edges, direction, a, c)

  if via.last() is some(last) {
    route_joins(edges, direction, a, b, via[..via.size - 1], last)
    reaches_one_more(edges, direction, a, last, c)
  }
}

pub proof fn reaching_is_transitive(edges: [Edge], direction: Relation?, a: Str) {
  claim every b: Text {
    every c: Text {
      if reaches(edges, direction, a, b) and reaches(edges, direction, b, c) {
        reaches(edges, direction, a, c)
      }
    }
  }

  prove every b: Text {
    every c: Text {
      every chain: Chain {
        if reaches(edges, direction, a, b) and is_route(edges, direction, b, chain.keys, c) {
          reaches(edges, direction, a, c)
        }
      }
    }
  } by {
    route_joins(edges, direction, a, b, chain.keys, c)
  }
}
