// What the clerk's former names and families mean, for claims to use. None of this runs.
part proofs/chains

import ./names { Name }
import ./register { Family, Relation, Renaming }

// One recorded fact, read in one direction.
pub spec data Edge { from: Name, relation: Relation, to: Name }

pub spec fn edges_of(renamings: [Renaming], families: [Family]) -> [Edge] {
  renamings.flat_map(one => renamed(one.name, one.formerly))
    + families.flat_map(one => owned(one.parent, one.subsidiaries))
}

pub spec fn renamed(name: Name, formerly: [Name]) -> [Edge] {
  formerly.flat_map(former => [
    Edge { from: name, relation: :former_name, to: former },
    Edge { from: former, relation: :later_name, to: name },
  ])
}

pub spec fn owned(parent: Name, subsidiaries: [Name]) -> [Edge] {
  subsidiaries.flat_map(subsidiary => [
    Edge { from: parent, relation: :subsidiary, to: subsidiary },
    Edge { from: subsidiary, relation: :parent, to: parent },
  ])
}

// One party has had both names, with any number of others between. `a` and `b` are their keys.
pub spec fn are_same_party(edges: [Edge], a: Str, b: Str) -> Bool { reaches(edges, none, a, b) }

// They're one party, or one owns the other or they share an owner, at any depth and under any
// names.
pub spec fn are_family(edges: [Edge], a: Str, b: Str) -> Bool {
  any top: Text {
    reaches(edges, :parent, a, top) and reaches(edges, :subsidiary, top, b)
  }
}

pub spec fn is_like(a: Name, b: Name) -> Bool { a.resembles(b) returns _ and a.resembles(b) }

// The name looks like the party, or like any spelling of a name in the party's family.
pub spec fn is_like_family(edges: [Edge], party: Name, name: Name) -> Bool {
  is_like(party, name) or any near in edges {
    are_family(edges, party.key, near.to.key) and is_like(near.to, name)
  }
}

// A stranger who looks like one of the party's family has a relative that is, or looks like, the
// name.
pub spec fn is_behind_look_alike(edges: [Edge], party: Name, name: Name) -> Bool {
  any twin in edges {
    is_look_alike(edges, party, twin.to) and any far in edges {
      far.to.key != twin.to.key
        and are_family(edges, twin.to.key, far.to.key)
        and (far.to.key == name.key or is_like(far.to, name))
    }
  }
}

pub spec fn is_look_alike(edges: [Edge], party: Name, name: Name) -> Bool {
  is_like_family(edges, party, name) and not are_family(edges, party.key, name.key)
}

spec data Chain { keys: List<Text> }

// True if changes of name, and steps in `direction`, lead from one key to the other.
pub spec fn reaches(edges: [Edge], direction: Relation?, from: Str, to: Str) -> Bool {
  opaque
  any chain: Chain { is_route(edges, direction, from, chain.keys, to) }
}

// `via` has each key on the way, from the first to the one before `to`.
spec fn is_route(edges: [Edge], direction: Relation?, from: Str, via: [Text], to: Str) -> Bool {
  last = via.last() else return from == to
  is_route(edges, direction, from, via[..via.size - 1], last)
    and is_step(edges, direction, last, to)
}

pub spec fn is_step(edges: [Edge], direction: Relation?, from: Str, to: Str) -> Bool {
  any edge in edges {
    edge.from.key == from and edge.to.key == to and goes(edge.relation, direction)
  }
}

pub spec fn goes(relation: Relation, direction: Relation?) -> Bool {
  relation is :former_name | :later_name or direction == relation
}

// The plainest cases, straight from the records, in case the definitions above say too little.
pub proof fn recorded_names_are_related(renamings: [Renaming], families: [Family]) {
  spec edges = edges_of(renamings, families)

  claim every renaming in renamings {
    every former in renaming.formerly {
      are_same_party(edges, renaming.name.key, former.key)
        and are_same_party(edges, former.key, renaming.name.key)
    }
  }

  claim every family in families {
    every subsidiary in family.subsidiaries {
      are_family(edges, family.parent.key, subsidiary.key)
        and are_family(edges, subsidiary.key, family.parent.key)
        and every sister in family.subsidiaries { are_family(edges, subsidiary.key, sister.key) }
    }
  }

  prove every renaming in renamings {
    every former in renaming.formerly {
      are_same_party(edges, renaming.name.key, former.key)
        and are_same_party(edges, former.key, renaming.name.key)
    }
  } by {
    one_step(edges, none, Edge { from: renaming.name, relation: :former_name, to: former })
    one_step(edges, none, Edge { from: former, relation: :later_name, to: renaming.name })
  }

  prove every family in families {
    every subsidiary in family.subsidiaries {
      reaches(edges, :subsidiary, family.parent.key, subsidiary.key)
        and reaches(edges, :parent, subsidiary.key, family.parent.key)
        and reaches(edges, :parent, family.parent.key, family.parent.key)
        and reaches(edges, :subsidiary, family.parent.key, family.parent.key)
    }
  } by {
    one_step(edges, :subsidiary, Edge {
      from: family.parent,
      relation: :subsidiary,
      to: subsidiary,
    })

    one_step(edges, :parent, Edge { from: subsidiary, relation: :parent, to: family.parent })
    reaches_itself(edges, :parent, family.parent.key)
    reaches_itself(edges, :subsidiary, family.parent.key)
  }
}
