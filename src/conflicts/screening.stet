// Screens an instruction, and marks each barrister.
part proofs/marks

import time
import ./answers { Ground }
import ./chambers { Chambers, Records }
import ./fairness { is_fair, is_held_back, mark_follows_reasons, reasons_follow_matches }
import ./guarantees {
  finds_nothing, has_own_ground, is_close_to, protects_current_client, reviews_doubt,
  reviews_likeness, reviews_own_lawsuit, sees_through_names,
}
import ./kinship
import ./litigants
import ./matches { Match }
import ./names { Name }
import ./policy { Policy, Status }
import ./records { Instruction, Matter, Party }
import ./search { Search }
import ./sheets { Reply, Sheet }

// What one match means for one barrister. `match_index` is a position in the screening's matches.
pub data Reason { match_index: Size, status: Status, ground: Ground }

// `status` is that of the most serious reason.
pub data Verdict { barrister: Name, status: Status, reasons: List<Reason> }

// This is confidential, and is for the conflicts officer.
pub type Screening {
  pub readonly instruction: Instruction,
  pub readonly rules: Policy,
  pub readonly matches: List<Match>,
  pub readonly verdicts: List<Verdict>,
  // Every answer on the sheet, if there was one.
  pub readonly replies: List<Reply> = [],
}

pub fn screen(chambers: Chambers, instruction: Instruction) -> Screening {
  spec held = chambers.records
  spec members = chambers.records.barristers
  spec rules = chambers.records.policy

  claim result.instruction == instruction and result.verdicts.size == members.size
  claim every at, verdict in result.verdicts { verdict.barrister == members[at].name }
  claim result.matches == matches.find(chambers, instruction)
  claim every one in result.matches { one.is_unanswered() }
  claim every verdict in result.verdicts { is_fair(rules, verdict, result.matches) }

  // The officer acts on the reasons, so they have to say what the mark does.
  claim every verdict in result.verdicts {
    mark_follows_reasons(verdict) and reasons_follow_matches(rules, verdict, result.matches)
  }

  // These two go back to the records, so they also say that nothing in them is overlooked.
  claim every verdict in result.verdicts {
    every party in instruction.parties {
      every matter in chambers.records.matters {
        every earlier in matter.parties {
          if Search.new(chambers.register, party.name) returns search
              and search.link_to(earlier.name) returns link {
            protects_current_client(held, verdict, party, earlier, matter, instruction.date)
              and reviews_doubt(verdict, link, matter)
          }
        }
      }
    }
  } by {
    no_matter_is_overlooked(chambers, result)
  }

  claim every at, verdict in result.verdicts {
    every party in instruction.parties {
      every connection in members[at].connections {
        link = Search.new(chambers.register, party.name).link_to(connection.name)
        if link is not none { is_held_back(verdict) }
      }
    }
  } by {
    no_connection_is_overlooked(chambers, result)
  }

  // Nobody escapes behind a former name or another company in their family.
  claim every party in instruction.parties {
    every matter in held.matters {
      every earlier in matter.parties { sees_through_names(held, result, party, earlier, matter) }
    }
  } by {
    nobody_escapes(chambers, result)
  }

  claim every at, verdict in result.verdicts {
    every party in instruction.parties {
      if is_close_to(held, party, members[at]) { is_held_back(verdict) }
    }
  } by {
    nobody_close_is_cleared(chambers, result)
  }

  // A likeness is never cleared, even if it's to a former name or to a company in the family.
  claim every verdict in result.verdicts {
    every party in instruction.parties {
      every matter in held.matters {
        every earlier in matter.parties { reviews_likeness(held, verdict, party, earlier, matter) }
      }
    }
  } by {
    no_likeness_is_cleared(chambers, result)
  }

  // No barrier spares a barrister the review for their own lawsuit.
  claim every verdict in result.verdicts {
    every party in instruction.parties {
      every matter in held.matters {
        every earlier in matter.parties {
          reviews_own_lawsuit(held, verdict, party, earlier, matter, instruction.date)
        }
      }
    }
  } by {
    no_litigant_is_cleared(chambers, result)
  }

  // A bar always rests on the barrister's own records, and never on a colleague's or on a likeness.
  claim every at, verdict in result.verdicts {
    verdict.status != :barred
      or any party in instruction.parties { has_own_ground(held, verdict, members[at], party) }
  } by {
    bars_have_own_grounds(chambers, result)
  }

  // Every match comes from the records, so without a link to them, everyone is clear.
  claim every one in result.matches {
    instruction.parties.has(one.party)
      and one.is_real(chambers, instruction.date, Search.new(chambers.register, one.party.name))
  }

  claim if every party in instruction.parties {
    finds_nothing(Search.new(chambers.register, party.name), chambers.records)
  } {
    result.matches.is_empty() and every verdict in result.verdicts { verdict.status == :clear }
  } by {
    nothing_is_made_up(chambers, result)
  }

  found = matches.find(chambers, instruction)
  verdicts = chambers.records.barristers.map(barrister => {
    judge(chambers.records.policy, barrister.name, found)
  })

  Screening { instruction, rules: chambers.records.policy, matches: found, verdicts }
}

// Screens the instruction with the officer's answers. Fails if the sheet was made for another.
pub fn review(chambers: Chambers, instruction: Instruction, sheet: Sheet) -> Screening {
  spec members = chambers.records.barristers
  spec before = matches.find(chambers, instruction)

  claim succeeds == sheet.is_for(instruction)

  // It has the matches that it would without the sheet, each with only the answers that list it.
  claim if succeeds {
    result.matches.size == before.size
      and every at, one in result.matches { sheet.accounts_for(one, before[at]) }
  }

  claim if succeeds {
    result.verdicts.size == members.size and every at, verdict in result.verdicts {
      verdict.barrister == members[at].name
        and mark_follows_reasons(verdict)
        and reasons_follow_matches(chambers.records.policy, verdict, result.matches)
    }
  }

  sheet.check_is_for(instruction)
  held = chambers.records
  found = matches.find(chambers, instruction).map(one => sheet.with_answers(one, held.barristers))
  verdicts = held.barristers.map(barrister => judge(held.policy, barrister.name, found))
  Screening { instruction, rules: held.policy, matches: found, verdicts, replies: sheet.replies }
}

fn judge(rules: Policy, barrister: Name, found: [Match]) -> Verdict {
  // The mark is the most serious that any match calls for.
  claim result.barrister == barrister
  claim every one in found {
    every ground: Ground {
      Int(status_from(rules, barrister, one, ground)) <= Int(result.status)
    }
  }

  claim result.status == :clear or any one in found {
    any ground: Ground { status_from(rules, barrister, one, ground) == result.status }
  }

  claim if every one in found { one.is_unanswered() } { is_fair(rules, result, found) }
  claim mark_follows_reasons(result) and reasons_follow_matches(rules, result, found)

  reasons =
    reasons_on(:policy, rules, barrister, found) + reasons_on(:lawsuit, rules, barrister, found)
  worst: Status = reasons.max_by(reason => Int(reason.status))?.status else :clear
  Verdict { barrister, status: worst, reasons }
}

fn reasons_on(ground: Ground, rules: Policy, barrister: Name, found: [Match]) -> List<Reason> {
  claim every reason in result {
    reason.ground == ground
      and reason.status != :clear
      and found.get(reason.match_index) is some(one)
      and reason.status == status_from(rules, barrister, one, ground)
  }

  claim every at, one in found {
    status_from(rules, barrister, one, ground) == :clear
      or any reason in result { reason.match_index == at }
  }

  claim every at in 1..result.size { result[at - 1].match_index < result[at].match_index }

  var reasons = List<Reason>()
  for match_index, one in found {
    status = status_from(rules, barrister, one, ground)
    if status != :clear { reasons.push(Reason { match_index, status, ground }) }
  }

  reasons
}

fn status_from(rules: Policy, barrister: Name, found: Match, ground: Ground) -> Status {
  if found.ruling_for(barrister, ground) is some(decision)
      and takes_ruling(rules, barrister, found, ground) {
    match decision {
      :may_act => :clear
      :needs_barrier => :needs_barrier
      :barred => :barred
      :different | :same_party | :same_family => panic("a ruling doesn't say who someone is")
    }
  } else {
    status_before_ruling(rules, barrister, found, ground)
  }
}

// A ruling only replaces a review, and never one that comes from doubt about who this is.
pub fn takes_ruling(rules: Policy, barrister: Name, found: Match, ground: Ground) -> Bool {
  found.certainty() != :uncertain
    and status_before_ruling(rules, barrister, found, ground) == :needs_review
}

fn status_before_ruling(rules: Policy, barrister: Name, found: Match, ground: Ground) -> Status {
  certainty = found.certainty() else return :clear
  if ground == :lawsuit {
    if found.is_in_lawsuit_of(barrister) { :needs_review } else { :clear }
  } else if found.is_held_by(barrister) {
    // No barrier cures a conflict of their own, even if the records wall them off from it.
    rules.own_status(found.concern, certainty)
  } else if found.is_walled_off_from(barrister) {
    :clear
  } else {
    rules.colleague_status(found.concern, certainty)
  }
}
