// The terms in which a register's claims describe its growth and its walks.
part of register

// No entry or spelling has been lost, and nothing more has been recorded.
spec fn Register.extends(self, before: Register) -> Bool {
  @recorded == before.recorded
    and @entries.size >= before.entries.size
    and every at, entry in before.entries {
      @entries[at].name == entry.name
        and every name in entry.spellings { @entries[at].spellings.has(name) }
    }
}

spec fn has_followed(edges: [(Relation, Id)], direction: Relation?, seen: Set<Id>) -> Bool {
  every (relation, id) in edges {
    if goes(relation, direction) { seen.has(id) }
  }
}

// `found` begins with `before`, and the rest are new.
spec fn Register.is_spread_from(
  self,
  found: [Relative],
  before: [Relative],
  direction: Relation?,
  past_notes: Bool,
) -> Bool {
  before.is_prefix_of(found)
    and @has_entries(found)
    and (every at in before.size..found.size {
      found[at].is_same_party == (direction is none)
        and every earlier in before { earlier.id != found[at].id }
    })
    and (past_notes or every relative in found {
      any from in @keys(before) { reaches(@recorded, direction, from, @key_of(relative)) }
    })
}
