// What no barrier can do. This holds one screening against another, whose records differ only in
// who is walled off. They can be swapped, so it also says that no reason is gained.
part proofs/recurrence

import time
import ./chambers { Chambers, Records }
import ./fairness { is_among, mark_follows_reasons, reasons_follow_matches }
import ./matches { Match }
import ./policy { Age }
import ./records { Barrister, Instruction, Matter }
import ./screening { Reason, Screening, Verdict, screen }
import ./search { Search }

spec fn differ_only_in_barriers(held: Records, changed: Records) -> Bool {
  changed == Records { ..held, matters: changed.matters }
    and changed.matters.size == held.matters.size
    and every at, matter in changed.matters {
      matter == Matter { ..held.matters[at], walled_off: matter.walled_off }
    }
}

spec fn has_same_barriers(verdict: Verdict, held: Records, changed: Records) -> Bool {
  every at, matter in changed.matters {
    held.matters.get(at) is some(earlier)
      and is_among(verdict, matter.walled_off) == is_among(verdict, earlier.walled_off)
  }
}

// True if the change walls the barrister off from this match's matter.
spec fn is_newly_walled_off(verdict: Verdict, one: Match, held: Records, changed: Records) -> Bool {
  one.source is :matter(shown) and any at, matter in changed.matters {
    matter.reference == shown.reference
      and is_among(verdict, matter.walled_off)
      and held.matters.get(at) is some(earlier)
      and not is_among(verdict, earlier.walled_off)
  }
}

spec fn are_alike(one: Match, other: Match) -> Bool {
  one.party == other.party
    and one.recorded_name == other.recorded_name
    and one.link == other.link
    and one.source == other.source
    and one.holders == other.holders
    and one.concern == other.concern
}

spec fn has_reason(verdict: Verdict, found: [Match], one: Match, wanted: Reason) -> Bool {
  any reason in verdict.reasons {
    reason.status == wanted.status
      and reason.ground == wanted.ground
      and found.get(reason.match_index) is some(again)
      and are_alike(one, again)
  }
}

// A reason only goes if it's a colleague's matter that the change walls this barrister off from,
// and never if it's that they're a party.
spec fn reasons_stand(
  was: Verdict,
  before: [Match],
  now: Verdict,
  after: [Match],
  held: Records,
  changed: Records,
) -> Bool {
  every reason in was.reasons {
    before.get(reason.match_index) is some(one)
      and (has_reason(now, after, one, reason)
        or (reason.ground == :policy
          and is_newly_walled_off(was, one, held, changed)
          and not one.is_held_by(was.barrister)))
  }
}

pub proof fn barriers_change_nothing_else(
  held: Records,
  changed: Records,
  instruction: Instruction,
) {
  require differ_only_in_barriers(held, changed)
  claim if Chambers.new(held) returns one
      and Chambers.new(changed) returns other
      and screen(one, instruction) returns before
      and screen(other, instruction) returns after {
    every at, was in before.verdicts {
      now = after.verdicts[at]
      reasons_stand(was, before.matches, now, after.matches, held, changed)
        and (now.status == was.status or not has_same_barriers(was, held, changed))
    }
  }

  if Chambers.new(held) returns one
      and Chambers.new(changed) returns other
      and screen(one, instruction) returns before
      and screen(other, instruction) returns after {
    reasons_recur(one, other, instruction)
    reasons_recur(other, one, instruction)
    prove every at, was in before.verdicts {
      if has_same_barriers(was, held, changed) { after.verdicts[at].status == was.status }
    } by {
      mark_stands(was, before.matches, after.verdicts[at], after.matches, held, changed)
      mark_stands(after.verdicts[at], after.matches, was, before.matches, changed, held)
    }
  }
}
