// Screens an instruction, and marks each barrister.
import ./chambers { Chambers }
import ./matches { Match }
import ./names { Name }
import ./policy { Policy, Status }
import ./records { Instruction }

// What one match means for one barrister. `match_index` is a position in the screening's matches.
pub data Reason { match_index: Size, status: Status }

// `status` is that of the most serious reason.
pub data Verdict { barrister: Name, status: Status, reasons: List<Reason> }

// This is confidential, and is for the conflicts officer.
pub type Screening {
  pub readonly instruction: Instruction,
  pub readonly matches: List<Match>,
  pub readonly verdicts: List<Verdict>,
}

pub fn screen(chambers: Chambers, instruction: Instruction) -> Screening {
  spec members = chambers.records.barristers
  spec rules = chambers.records.policy

  claim result.verdicts.size == members.size
  claim every at, verdict in result.verdicts { verdict.barrister == members[at].name }
  claim every verdict in result.verdicts { is_fair(rules, verdict, result.matches) }

  found = matches.find(chambers, instruction)
  verdicts = chambers.records.barristers.map(barrister => {
    judge(chambers.records.policy, barrister.name, found)
  })

  Screening { instruction, matches: found, verdicts }
}

// The rules that tie a barrister's mark to the matches that were found.
spec fn is_fair(rules: Policy, verdict: Verdict, found: [Match]) -> Bool {
  doubt_is_reviewed(rules, verdict, found)
    and bars_stand(rules, verdict, found)
    and barrier_is_only_for_colleagues(verdict, found)
    and bar_is_personal(verdict, found)
}

spec fn doubt_is_reviewed(rules: Policy, verdict: Verdict, found: [Match]) -> Bool {
  every one in found {
    if one.link.certainty == :uncertain
        and (one.is_held_by(verdict.barrister)
          or rules.colleague_status(one.concern, :same_party) != :clear) {
      verdict.status is :needs_review | :barred
    }
  }
}

spec fn bars_stand(rules: Policy, verdict: Verdict, found: [Match]) -> Bool {
  every one in found {
    if one.is_held_by(verdict.barrister)
        and rules.own_status(one.concern, one.link.certainty) == :barred {
      verdict.status == :barred
    }
  }
}

spec fn barrier_is_only_for_colleagues(verdict: Verdict, found: [Match]) -> Bool {
  every one in found {
    if one.is_held_by(verdict.barrister) and one.concern is not none {
      verdict.status is :needs_review | :barred
    }
  }
}

spec fn bar_is_personal(verdict: Verdict, found: [Match]) -> Bool {
  verdict.status != :barred or any one in found {
    one.is_held_by(verdict.barrister)
      and one.link.certainty != :uncertain
      and one.concern is not none
  }
}

fn judge(rules: Policy, barrister: Name, found: [Match]) -> Verdict {
  // The mark is the most serious that any match calls for.
  claim result.barrister == barrister
  claim every one in found {
    Int(status_from(rules, barrister, one)) <= Int(result.status)
  }

  claim result.status == :clear
    or any one in found { status_from(rules, barrister, one) == result.status }
  claim is_fair(rules, result, found)

  var worst: Status = :clear, reasons = List<Reason>()
  for match_index, one in found {
    status = status_from(rules, barrister, one)
    if status != :clear { reasons.push(Reason { match_index, status }) }
    if Int(status) > Int(worst) { worst = status }
  }

  Verdict { barrister, status: worst, reasons }
}

fn status_from(rules: Policy, barrister: Name, found: Match) -> Status {
  if found.is_held_by(barrister) {
    rules.own_status(found.concern, found.link.certainty)
  } else {
    rules.colleague_status(found.concern, found.link.certainty)
  }
}
