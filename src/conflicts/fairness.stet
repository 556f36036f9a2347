// How a barrister's mark and reasons have to follow from the matches, for claims to use. None of
// this runs, and it's written apart from `screening.judge` so that one slip can't change both.
import ./answers { Ground }
import ./matches { Match }
import ./names { Name }
import ./policy { Policy, Status }
import ./screening { Reason, Verdict }
import ./search { Link }

pub spec fn is_held_back(verdict: Verdict) -> Bool { verdict.status is :needs_review | :barred }

pub spec fn is_among(verdict: Verdict, walled_off: [Name]) -> Bool {
  any name in walled_off { name.key == verdict.barrister.key }
}

// The rules that tie a barrister's mark to the matches that were found.
pub spec fn is_fair(rules: Policy, verdict: Verdict, found: [Match]) -> Bool {
  doubt_is_reviewed(rules, verdict, found)
    and bars_stand(rules, verdict, found)
    and own_concern_outranks_barrier(verdict, found)
    and bar_is_personal(rules, verdict, found)
    and current_client_is_never_ignored(verdict, found)
    and lawsuit_is_reviewed(verdict, found)
}

spec fn lawsuit_is_reviewed(verdict: Verdict, found: [Match]) -> Bool {
  every one in found {
    if one.is_in_lawsuit_of(verdict.barrister) { is_held_back(verdict) }
  }
}

spec fn doubt_is_reviewed(rules: Policy, verdict: Verdict, found: [Match]) -> Bool {
  every one in found {
    if one.link.certainty == :uncertain
        and (one.is_held_by(verdict.barrister)
          or (rules.colleague_status(one.concern, :same_party) != :clear
            and not is_among(verdict, one.walled_off))) {
      is_held_back(verdict)
    }
  }
}

spec fn bars_stand(rules: Policy, verdict: Verdict, found: [Match]) -> Bool {
  every one in found {
    if one.is_held_by(verdict.barrister)
        and rules.own_status(one.concern, one.link.certainty) == :barred {
      verdict.status == :barred
    }
  }
}

spec fn own_concern_outranks_barrier(verdict: Verdict, found: [Match]) -> Bool {
  every one in found {
    if one.is_held_by(verdict.barrister) and one.concern is not none { is_held_back(verdict) }
  }
}

spec fn bar_is_personal(rules: Policy, verdict: Verdict, found: [Match]) -> Bool {
  verdict.status != :barred or any one in found {
    one.is_held_by(verdict.barrister) and may_bar(rules, one.link) and one.concern is not none
  }
}

pub spec fn may_bar(rules: Policy, link: Link) -> Bool {
  link.certainty == :same_party or (link.certainty == :same_family and rules.family_can_bar)
}

spec fn current_client_is_never_ignored(verdict: Verdict, found: [Match]) -> Bool {
  every one in found {
    if one.concern == :against_current_client {
      verdict.status != :clear
        or (is_among(verdict, one.walled_off) and not one.is_held_by(verdict.barrister))
    }
  }
}

// The mark is that of the most serious reason. It's clear if there's no reason, and only then.
pub spec fn mark_follows_reasons(verdict: Verdict) -> Bool {
  (every reason in verdict.reasons { 0 < Int(reason.status) <= Int(verdict.status) })
    and (verdict.status == :clear
      or any reason in verdict.reasons { reason.status == verdict.status })
}

// Each match is a reason just once for each ground on which it affects the barrister, and there are
// no other reasons.
pub spec fn reasons_follow_matches(rules: Policy, verdict: Verdict, found: [Match]) -> Bool {
  reasons = verdict.reasons
  (every reason in reasons {
    found.get(reason.match_index) is some(one)
      and reason.status == effect(rules, verdict, one, reason.ground)
  })
    and has_reasons_on(:policy, rules, verdict, found)
    and has_reasons_on(:lawsuit, rules, verdict, found)
    and every at in 1..reasons.size { comes_before(reasons[at - 1], reasons[at]) }
}

spec fn has_reasons_on(ground: Ground, rules: Policy, verdict: Verdict, found: [Match]) -> Bool {
  every at, one in found {
    effect(rules, verdict, one, ground) == :clear
      or any reason in verdict.reasons { reason.match_index == at and reason.ground == ground }
  }
}

spec fn comes_before(one: Reason, other: Reason) -> Bool {
  if one.ground == other.ground {
    one.match_index < other.match_index
  } else {
    one.ground == :policy
  }
}

// What a match means for a barrister on one ground, with whatever answers it has.
pub spec fn effect(rules: Policy, verdict: Verdict, one: Match, ground: Ground) -> Status {
  if ground == :lawsuit {
    effect_of_lawsuit(verdict, one)
  } else {
    effect_by_policy(rules, verdict, one)
  }
}

// Neither the roles, the policy nor a barrier comes into it.
spec fn effect_of_lawsuit(verdict: Verdict, one: Match) -> Status {
  certainty = one.certainty() else return :clear
  if not one.is_in_lawsuit_of(verdict.barrister) { return :clear }

  ruling = one.ruling_for(verdict.barrister, :lawsuit)
  if ruling is none or certainty == :uncertain { return :needs_review }
  if ruling == :may_act { :clear } else { :barred }
}

spec fn effect_by_policy(rules: Policy, verdict: Verdict, one: Match) -> Status {
  certainty = one.certainty() else return :clear
  is_own = any holder in one.holders { holder.key == verdict.barrister.key }
  if not is_own and is_among(verdict, one.walled_off) { return :clear }

  usual = if is_own {
    rules.own_status(one.concern, certainty)
  } else {
    rules.colleague_status(one.concern, certainty)
  }

  ruling = one.ruling_for(verdict.barrister, :policy)
  if ruling is none or certainty == :uncertain or usual != :needs_review { return usual }
  if ruling == :may_act { :clear } else if is_own { :barred } else { :needs_barrier }
}
