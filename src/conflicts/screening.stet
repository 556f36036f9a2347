// Screens an instruction, and marks each barrister.
import ./chambers { Chambers }
import ./matches { Match }
import ./names { Name }
import ./policy { Policy, Status }
import ./records { Instruction }

// What one match means for one barrister. `match_index` is a position in the screening's matches.
pub data Reason { match_index: Size, status: Status }

// `status` is that of the most serious reason.
pub data Verdict { barrister: Name, status: Status, reasons: List<Reason> }

// This is confidential, and is for the conflicts officer.
pub type Screening {
  pub readonly instruction: Instruction,
  pub readonly matches: List<Match>,
  pub readonly verdicts: List<Verdict>,
}

pub fn screen(chambers: Chambers, instruction: Instruction) -> Screening {
  found = matches.find(chambers, instruction)
  verdicts = chambers.records.barristers.map(barrister => {
    judge(chambers.records.policy, barrister.name, found)
  })

  Screening { instruction, matches: found, verdicts }
}

fn judge(rules: Policy, barrister: Name, found: [Match]) -> Verdict {
  var worst: Status = :clear, reasons = List<Reason>()
  for match_index, one in found {
    status = status_from(rules, barrister, one)
    if status != :clear { reasons.push(Reason { match_index, status }) }
    if Int(status) > Int(worst) { worst = status }
  }

  Verdict { barrister, status: worst, reasons }
}

fn status_from(rules: Policy, barrister: Name, found: Match) -> Status {
  if found.is_held_by(barrister) {
    rules.own_status(found.concern, found.link.certainty)
  } else {
    rules.colleague_status(found.concern, found.link.certainty)
  }
}
