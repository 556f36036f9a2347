// What no sheet can do. Each of these holds a review against the screening that had no sheet.
import ./answers { Ground }
import ./chambers { Chambers }
import ./fairness { effect, mark_follows_reasons, reasons_follow_matches }
import ./matches { Match }
import ./policy { Policy }
import ./records { Instruction }
import ./screening { Screening, Verdict, review, screen }
import ./sheets { Sheet }

// Every bar and barrier is still a reason, and the mark is at least as serious.
spec fn bars_and_barriers_stand(was: Verdict, now: Verdict) -> Bool {
  every reason in was.reasons {
    if reason.status is :barred | :needs_barrier {
      now.reasons.has(reason) and Int(now.status) >= Int(reason.status)
    }
  }
}

// A match that no answer lists as it now stands means just what it did.
spec fn unlisted_matches_stand(was: Verdict, now: Verdict, found: [Match], sheet: Sheet) -> Bool {
  (every reason in was.reasons {
    is_listed(found, reason.match_index, sheet) or now.reasons.has(reason)
  })
    and every reason in now.reasons {
      is_listed(found, reason.match_index, sheet) or was.reasons.has(reason)
    }
}

spec fn is_listed(found: [Match], at: Size, sheet: Sheet) -> Bool {
  found.get(at) is some(one) and any reply in sheet.replies {
    any listed in reply.matches { listed.is_of(one, one.link.certainty) }
  }
}

spec fn is_safeguarded(was: Verdict, now: Verdict, found: [Match], sheet: Sheet) -> Bool {
  bars_and_barriers_stand(was, now)
    and unlisted_matches_stand(was, now, found, sheet)
    and (sheet.replies.size > 0 or now.status == was.status)
}

pub proof fn answers_only_settle_reviews(
  chambers: Chambers,
  instruction: Instruction,
  sheet: Sheet,
) {
  claim if screen(chambers, instruction) returns before
      and review(chambers, instruction, sheet) returns after {
    every at, was in before.verdicts {
      is_safeguarded(was, after.verdicts[at], before.matches, sheet)
    }
  }

  if screen(chambers, instruction) returns before
      and review(chambers, instruction, sheet) returns after {
    prove every at, was in before.verdicts {
      is_safeguarded(was, after.verdicts[at], before.matches, sheet)
    } by {
      for_one_barrister(
        chambers.records.policy,
        was,
        before.matches,
        after.verdicts[at],
        after.matches,
        sheet,
      )
    }
  }
}

// Nobody is barred by a colleague's match, or given a barrier for their own. Being a party to its
// matter counts as their own.
pub proof fn bars_stay_personal(chambers: Chambers, instruction: Instruction, sheet: Sheet) {
  claim if review(chambers, instruction, sheet) returns after {
    every verdict in after.verdicts {
      every reason in verdict.reasons {
        one = after.matches[reason.match_index]
        is_own = one.is_held_by(verdict.barrister)
          or (reason.ground == :lawsuit and one.is_in_lawsuit_of(verdict.barrister))
        if is_own { reason.status != :needs_barrier } else { reason.status != :barred }
      }
    }
  }
}

proof fn for_one_barrister(
  rules: Policy,
  was: Verdict,
  before: [Match],
  now: Verdict,
  after: [Match],
  sheet: Sheet,
) {
  require was.barrister == now.barrister and before.size == after.size
  require every at, one in after {
    before[at].is_unanswered() and sheet.accounts_for(one, before[at])
  }

  require mark_follows_reasons(was) and reasons_follow_matches(rules, was, before)
  require mark_follows_reasons(now) and reasons_follow_matches(rules, now, after)
  claim is_safeguarded(was, now, before, sheet)

  prove every at, one in before {
    every ground: Ground {
      if effect(rules, was, one, ground) is :barred | :needs_barrier
          or not is_listed(before, at, sheet) {
        effect(rules, now, after[at], ground) == effect(rules, was, one, ground)
      }
    }
  }

  reasons_carry_over(rules, was, before, now, after)
  reasons_carry_over(rules, now, after, was, before)
}

proof fn reasons_carry_over(
  rules: Policy,
  one: Verdict,
  found: [Match],
  other: Verdict,
  others: [Match],
) {
  require found.size == others.size and mark_follows_reasons(one)
  require reasons_follow_matches(rules, one, found) and reasons_follow_matches(rules, other, others)
  claim every reason in one.reasons {
    if effect(rules, other, others[reason.match_index], reason.ground) == reason.status {
      other.reasons.has(reason)
    }
  }
}
