// What the clerk's former names and families mean, for claims to use. None of this runs.
import ./names { Name }
import ./register { Family, Relation, Renaming }

// One recorded fact, read in one direction.
pub data Edge { from: Name, relation: Relation, to: Name }

pub spec fn edges_of(renamings: [Renaming], families: [Family]) -> [Edge] {
  renamings.flat_map(one => renamed(one.name, one.formerly))
    + families.flat_map(one => owned(one.parent, one.subsidiaries))
}

pub spec fn renamed(name: Name, formerly: [Name]) -> [Edge] {
  formerly.flat_map(former => [
    Edge { from: name, relation: :former_name, to: former },
    Edge { from: former, relation: :later_name, to: name },
  ])
}

pub spec fn owned(parent: Name, subsidiaries: [Name]) -> [Edge] {
  subsidiaries.flat_map(subsidiary => [
    Edge { from: parent, relation: :subsidiary, to: subsidiary },
    Edge { from: subsidiary, relation: :parent, to: parent },
  ])
}
