// Screens an instruction, and marks each barrister.
import ./answers { Ground }
import ./chambers { Chambers }
import ./fairness { is_fair, mark_follows_reasons, reasons_follow_matches }
import ./matches { Match }
import ./names { Name }
import ./policy { Policy, Status }
import ./records { Instruction }
import ./sheets { Reply, Sheet }

// What one match means for one barrister. `match_index` is a position in the screening's matches.
pub data Reason { match_index: Size, status: Status, ground: Ground }

// `status` is that of the most serious reason.
pub data Verdict { barrister: Name, status: Status, reasons: List<Reason> }

// This is confidential, and is for the conflicts officer.
pub type Screening {
  pub readonly instruction: Instruction,
  pub readonly rules: Policy,
  pub readonly matches: List<Match>,
  pub readonly verdicts: List<Verdict>,
  // Every answer on the sheet, if there was one.
  pub readonly replies: List<Reply> = [],
}

// These claims tie each mark to the matches. guarantees.stet goes on from them to the records.
pub fn screen(chambers: Chambers, instruction: Instruction) -> Screening {
  spec members = chambers.records.barristers
  spec rules = chambers.records.policy

  claim result.instruction == instruction and result.verdicts.size == members.size
  claim every at, verdict in result.verdicts { verdict.barrister == members[at].name }
  claim result.matches == matches.find(chambers, instruction)
  claim every one in result.matches { one.is_unanswered() }
  claim every verdict in result.verdicts { is_fair(rules, verdict, result.matches) }

  // The officer acts on the reasons, so they have to say what the mark does.
  claim every verdict in result.verdicts {
    mark_follows_reasons(verdict) and reasons_follow_matches(rules, verdict, result.matches)
  }

  found = matches.find(chambers, instruction)
  verdicts = chambers.records.barristers.map(barrister => {
    judge(chambers.records.policy, barrister.name, found)
  })

  Screening { instruction, rules: chambers.records.policy, matches: found, verdicts }
}

// Screens the instruction with the officer's answers. Fails if the sheet was made for another.
pub fn review(chambers: Chambers, instruction: Instruction, sheet: Sheet) -> Screening {
  spec members = chambers.records.barristers
  spec before = matches.find(chambers, instruction)

  claim succeeds == sheet.is_for(instruction)

  // It has the matches that it would without the sheet, each with only the answers that list it.
  claim if succeeds {
    result.matches.size == before.size
      and every at, one in result.matches { sheet.accounts_for(one, before[at]) }
  }

  claim if succeeds {
    result.verdicts.size == members.size and every at, verdict in result.verdicts {
      verdict.barrister == members[at].name
        and mark_follows_reasons(verdict)
        and reasons_follow_matches(chambers.records.policy, verdict, result.matches)
    }
  }

  sheet.check_is_for(instruction)
  held = chambers.records
  found = matches.find(chambers, instruction).map(one => sheet.with_answers(one, held.barristers))
  verdicts = held.barristers.map(barrister => judge(held.policy, barrister.name, found))
  Screening { instruction, rules: held.policy, matches: found, verdicts, replies: sheet.replies }
}

fn judge(rules: Policy, barrister: Name, found: [Match]) -> Verdict {
  // The mark is the most serious that any match calls for.
  claim result.barrister == barrister
  claim every one in found {
    every ground: Ground {
      Int(status_from(rules, barrister, one, ground)) <= Int(result.status)
    }
  }

  claim result.status == :clear or any one in found {
    any ground: Ground { status_from(rules, barrister, one, ground) == result.status }
  }

  claim if every one in found { one.is_unanswered() } { is_fair(rules, result, found) }
  claim mark_follows_reasons(result) and reasons_follow_matches(rules, result, found)

  reasons =
    reasons_on(:policy, rules, barrister, found) + reasons_on(:lawsuit, rules, barrister, found)
  worst: Status = reasons.max_by(reason => Int(reason.status))?.status else :clear
  Verdict { barrister, status: worst, reasons }
}

fn reasons_on(ground: Ground, rules: Policy, barrister: Name, found: [Match]) -> List<Reason> {
  claim every reason in result {
    reason.ground == ground
      and reason.status != :clear
      and found.get(reason.match_index) is some(one)
      and reason.status == status_from(rules, barrister, one, ground)
  }

  claim every at, one in found {
    status_from(rules, barrister, one, ground) == :clear
      or any reason in result { reason.match_index == at }
  }

  claim every at in 1..result.size { result[at - 1].match_index < result[at].match_index }

  var reasons = List<Reason>()
  for match_index, one in found {
    status = status_from(rules, barrister, one, ground)
    if status != :clear { reasons.push(Reason { match_index, status, ground }) }
  }

  reasons
}

fn status_from(rules: Policy, barrister: Name, found: Match, ground: Ground) -> Status {
  if found.ruling_for(barrister, ground) is some(decision)
      and takes_ruling(rules, barrister, found, ground) {
    match decision {
      :may_act => :clear
      :needs_barrier => :needs_barrier
      :barred => :barred
      :different | :same_party | :same_family => panic("a ruling doesn't say who someone is")
    }
  } else {
    status_before_ruling(rules, barrister, found, ground)
  }
}

// A ruling only replaces a review, and never one that comes from doubt about who this is.
pub fn takes_ruling(rules: Policy, barrister: Name, found: Match, ground: Ground) -> Bool {
  found.certainty() != :uncertain
    and status_before_ruling(rules, barrister, found, ground) == :needs_review
}

fn status_before_ruling(rules: Policy, barrister: Name, found: Match, ground: Ground) -> Status {
  certainty = found.certainty() else return :clear
  if ground == :lawsuit {
    if found.is_in_lawsuit_of(barrister) { :needs_review } else { :clear }
  } else if found.is_held_by(barrister) {
    // No barrier cures a conflict of their own, even if the records wall them off from it.
    rules.own_status(found.concern, certainty)
  } else if found.is_walled_off_from(barrister) {
    :clear
  } else {
    rules.colleague_status(found.concern, certainty)
  }
}
