// The promises that `screening.screen` is proved to keep, under any policy. None of this runs.
//
// Most are in terms of the clerk's records, so they'd catch a search that missed a link. But those
// terms leave out some uncertain links, such as those through notes and second names. The last four
// promises cover every link, by taking the search's word for which there are.
part proofs/marks

import time
import ./chambers { Chambers, Records }
import ./fairness { is_among, is_fair, is_held_back }
import ./kinship { are_family, are_same_party }
import ./matches { Match }
import ./names { Name }
import ./policy
import ./records { Barrister, Instruction, Matter, Party }
import ./screening { Screening, Verdict, screen }
import ./search { Certainty, Link, Search }

// A current client's barristers can't oppose them under any name, or oppose their family without a
// review, whoever is walled off. Nor can a colleague without a barrier.
pub proof fn current_clients_are_protected(chambers: Chambers, instruction: Instruction) {
  spec held = chambers.records
  claim if screen(chambers, instruction) returns screened {
    every verdict in screened.verdicts {
      every party in instruction.parties {
        every matter in held.matters {
          every earlier in matter.parties {
            protects_current_client(held, verdict, party, earlier, matter, instruction.date)
          }
        }
      }
    }
  }

  if screen(chambers, instruction) returns screened { every_matter_is_heeded(chambers, screened) }
}

spec fn protects_current_client(
  held: Records,
  verdict: Verdict,
  party: Party,
  earlier: Party,
  matter: Matter,
  today: time.Date,
) -> Bool {
  is_open = policy.is_open(matter.closed, today)
  if not (is_open and party.role == :opponent and earlier.role == :client) { return true }

  is_kept_apart = verdict.status != :clear or is_among(verdict, matter.walled_off)
  if earlier.name.key == party.name.key or is_same_party(held, party, earlier.name) {
    if works_on(verdict, matter) { verdict.status == :barred } else { is_kept_apart }
  } else if is_in_family(held, party, earlier.name) {
    if works_on(verdict, matter) { is_held_back(verdict) } else { is_kept_apart }
  } else {
    true
  }
}

// Under any name, or as any company in its family, a party is shown to the officer in each matter
// that it's in. If the roles clash, the matter's barristers are held back.
pub proof fn nobody_escapes(chambers: Chambers, instruction: Instruction) {
  spec held = chambers.records
  claim if screen(chambers, instruction) returns screened {
    every party in instruction.parties {
      every matter in held.matters {
        every earlier in matter.parties {
          sees_through_names(held, screened, party, earlier, matter)
        }
      }
    }
  }
}

spec fn sees_through_names(
  held: Records,
  screened: Screening,
  party: Party,
  earlier: Party,
  matter: Matter,
) -> Bool {
  age = held.policy.age(matter.closed, screened.instruction.date)
  not is_in_family(held, party, earlier.name) or any one in screened.matches {
    one.party == party
      and one.is_of_matter(matter, earlier, age)
      and one.link.certainty
        == (if is_same_party(held, party, earlier.name) {
          Certainty.same_party
        } else {
          Certainty.same_family
        })
      and every verdict in screened.verdicts {
        one.concern is none or not works_on(verdict, matter) or is_held_back(verdict)
      }
  }
}

// A likeness holds back each of the matter's barristers, whatever its roles and its age, even if
// it's to a former name or to a company in the family. A tie that the clerk recorded wins over it.
pub proof fn no_likeness_is_cleared(chambers: Chambers, instruction: Instruction) {
  spec held = chambers.records
  claim if screen(chambers, instruction) returns screened {
    every verdict in screened.verdicts {
      every party in instruction.parties {
        every matter in held.matters {
          every earlier in matter.parties {
            reviews_likeness(held, verdict, party, earlier, matter)
          }
        }
      }
    }
  }
}

spec fn reviews_likeness(
  held: Records,
  verdict: Verdict,
  party: Party,
  earlier: Party,
  matter: Matter,
) -> Bool {
  is_doubtful =
    may_be_party(held, party, earlier.name) and not is_in_family(held, party, earlier.name)
  is_held_back(verdict) or not works_on(verdict, matter) or not is_doubtful
}

// A barrister is held back if a party may be them or one of their connections, or is in the same
// family as one.
pub proof fn nobody_close_is_cleared(chambers: Chambers, instruction: Instruction) {
  spec held = chambers.records
  claim if screen(chambers, instruction) returns screened {
    every at, verdict in screened.verdicts {
      every party in instruction.parties {
        if is_close_to(held, party, held.barristers[at]) { is_held_back(verdict) }
      }
    }
  }
}

spec fn is_close_to(held: Records, party: Party, barrister: Barrister) -> Bool {
  is_in_family(held, party, barrister.name)
    or may_be_party(held, party, barrister.name)
    or any connection in barrister.connections {
      is_in_family(held, party, connection.name) or may_be_party(held, party, connection.name)
    }
}

// A barrister is held back from an instruction that may involve anyone in a current or recent
// lawsuit of theirs, whatever the roles, and whoever is walled off.
pub proof fn no_litigant_is_cleared(chambers: Chambers, instruction: Instruction) {
  spec held = chambers.records
  claim if screen(chambers, instruction) returns screened {
    every verdict in screened.verdicts {
      every party in instruction.parties {
        every matter in held.matters {
          every earlier in matter.parties {
            reviews_own_lawsuit(held, verdict, party, earlier, matter, instruction.date)
          }
        }
      }
    }
  }

  if screen(chambers, instruction) returns screened { every_litigant_is_listed(chambers, screened) }
}

spec fn reviews_own_lawsuit(
  held: Records,
  verdict: Verdict,
  party: Party,
  earlier: Party,
  matter: Matter,
  today: time.Date,
) -> Bool {
  is_held_back(verdict)
    or held.policy.age(matter.closed, today) == :past
    or not is_party_to(held, verdict.barrister, matter)
    or not (is_in_family(held, party, earlier.name) or may_be_party(held, party, earlier.name))
}

// True if a party to the matter has, or looks like, the barrister's name, or has a former one.
spec fn is_party_to(held: Records, barrister: Name, matter: Matter) -> Bool {
  edges = kinship.edges_of(held.former_names, held.families)
  any party in matter.parties {
    party.name.key == barrister.key
      or are_same_party(edges, barrister.key, party.name.key)
      or kinship.is_like(barrister, party.name)
  }
}

// A bar always rests on the barrister's own records, and never on a colleague's or on a likeness.
pub proof fn bars_have_own_grounds(chambers: Chambers, instruction: Instruction) {
  spec held = chambers.records
  claim if screen(chambers, instruction) returns screened {
    every at, verdict in screened.verdicts {
      verdict.status != :barred or any party in instruction.parties {
        has_own_ground(held, verdict, held.barristers[at], party)
      }
    }
  }

  if screen(chambers, instruction) returns screened { matches_are_own_grounds(chambers, screened) }
}

spec fn can_bar(held: Records, party: Party, name: Name) -> Bool {
  is_same_party(held, party, name)
    or (held.policy.family_can_bar and is_in_family(held, party, name))
}

// True if the party certainly is the barrister, one of their connections or in one of their
// matters.
spec fn has_own_ground(
  held: Records,
  verdict: Verdict,
  barrister: Barrister,
  party: Party,
) -> Bool {
  can_bar(held, party, barrister.name)
    or (any connection in barrister.connections { can_bar(held, party, connection.name) })
    or any matter in held.matters {
      works_on(verdict, matter)
        and any earlier in matter.parties { can_bar(held, party, earlier.name) }
    }
}

// Any uncertain link holds back each of the matter's barristers. This covers more kinds of link
// than `no_likeness_is_cleared`, but only that one says that the search finds any.
pub proof fn no_doubt_is_cleared(chambers: Chambers, instruction: Instruction) {
  spec held = chambers.records
  claim if screen(chambers, instruction) returns screened {
    every verdict in screened.verdicts {
      every party in instruction.parties {
        every matter in held.matters {
          every earlier in matter.parties {
            if Search.new(chambers.register, party.name) returns search
                and search.link_to(earlier.name) returns link {
              reviews_doubt(verdict, link, matter)
            }
          }
        }
      }
    }
  }

  if screen(chambers, instruction) returns screened { every_matter_is_heeded(chambers, screened) }
}

spec fn reviews_doubt(verdict: Verdict, link: Link?, matter: Matter) -> Bool {
  is_held_back(verdict) or not works_on(verdict, matter) or link?.certainty != :uncertain
}

// Any link to a barrister's connection holds them back. This covers more kinds of link than
// `nobody_close_is_cleared`, but only that one says that the search finds any, or covers the
// barrister in person.
pub proof fn no_linked_connection_is_cleared(chambers: Chambers, instruction: Instruction) {
  spec held = chambers.records
  claim if screen(chambers, instruction) returns screened {
    every at, verdict in screened.verdicts {
      every party in instruction.parties {
        every connection in held.barristers[at].connections {
          link = Search.new(chambers.register, party.name).link_to(connection.name)
          if link is not none { is_held_back(verdict) }
        }
      }
    }
  }
}

// Every match is of a real record, which the search links to one of the instruction's parties.
pub proof fn nothing_is_made_up(chambers: Chambers, instruction: Instruction) {
  claim if screen(chambers, instruction) returns screened {
    every one in screened.matches {
      instruction.parties.has(one.party)
        and one.is_real(chambers, instruction.date, Search.new(chambers.register, one.party.name))
    }
  }
}

// If no party has a link to the records, everyone is clear.
pub proof fn strangers_are_clear(chambers: Chambers, instruction: Instruction) {
  claim if screen(chambers, instruction) returns screened {
    if every party in instruction.parties {
      finds_nothing(Search.new(chambers.register, party.name), chambers.records)
    } {
      screened.matches.is_empty()
        and every verdict in screened.verdicts { verdict.status == :clear }
    }
  }

  if screen(chambers, instruction) returns screened {
    prove every one in screened.matches {
      not finds_nothing(Search.new(chambers.register, one.party.name), chambers.records)
    }

    prove if every party in instruction.parties {
      finds_nothing(Search.new(chambers.register, party.name), chambers.records)
    } {
      screened.matches.is_empty()
    }
  }
}

// True if the search links its party to no name in any matter, to no connection and to no
// barrister.
spec fn finds_nothing(search: Search, held: Records) -> Bool {
  (every matter in held.matters {
    every earlier in matter.parties { search.link_to(earlier.name) is none }
  })
    and every barrister in held.barristers {
      search.link_to(barrister.name) is none
        and every connection in barrister.connections { search.link_to(connection.name) is none }
    }
}

spec fn works_on(verdict: Verdict, matter: Matter) -> Bool {
  any name in matter.barristers { name.key == verdict.barrister.key }
}

spec fn is_same_party(held: Records, party: Party, name: Name) -> Bool {
  are_same_party(kinship.edges_of(held.former_names, held.families), party.name.key, name.key)
}

// This is also true of the party itself, under any of its names.
spec fn is_in_family(held: Records, party: Party, name: Name) -> Bool {
  are_family(kinship.edges_of(held.former_names, held.families), party.name.key, name.key)
}

// True if the name looks like the party or one of its family, or is tied to a company that does.
spec fn may_be_party(held: Records, party: Party, name: Name) -> Bool {
  edges = kinship.edges_of(held.former_names, held.families)
  kinship.is_like_family(edges, party.name, name)
    or kinship.is_behind_look_alike(edges, party.name, name)
}
