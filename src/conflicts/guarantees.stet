// The promises that `screening.screen` is proved to keep, under any policy.
import time
import ./chambers { Records }
import ./matches { Match }
import ./policy { Policy, Status }
import ./records { Matter, Party }
import ./screening { Verdict }
import ./search { Link, Search }

pub spec fn is_held_back(verdict: Verdict) -> Bool { verdict.status is :needs_review | :barred }

spec fn works_on(verdict: Verdict, matter: Matter) -> Bool {
  any name in matter.barristers { name.key == verdict.barrister.key }
}

// A current client's barristers can't oppose them, and nor can a colleague without a barrier.
pub spec fn protects_current_client(
  verdict: Verdict,
  party: Party,
  earlier: Party,
  matter: Matter,
  today: time.Date,
) -> Bool {
  is_open = policy.is_open(matter.closed, today)
  is_against_client = party.role == :opponent and earlier.role == :client
  if is_open and is_against_client and earlier.name.key == party.name.key {
    if works_on(verdict, matter) { verdict.status == :barred } else { verdict.status != :clear }
  } else {
    true
  }
}

// An uncertain match holds back each of the matter's barristers, whatever its roles and its age.
pub spec fn reviews_doubt(verdict: Verdict, link: Link?, matter: Matter) -> Bool {
  is_held_back(verdict) or not works_on(verdict, matter) or link?.certainty != :uncertain
}

// True if the search links its party to no name in any matter, to no connection and to no
// barrister.
pub spec fn finds_nothing(search: Search, held: Records) -> Bool {
  (every matter in held.matters {
    every earlier in matter.parties { search.link_to(earlier.name) is none }
  })
    and every barrister in held.barristers {
      search.link_to(barrister.name) is none
        and every connection in barrister.connections { search.link_to(connection.name) is none }
    }
}

// The rules that tie a barrister's mark to the matches that were found.
pub spec fn is_fair(rules: Policy, verdict: Verdict, found: [Match]) -> Bool {
  doubt_is_reviewed(rules, verdict, found)
    and bars_stand(rules, verdict, found)
    and own_concern_outranks_barrier(verdict, found)
    and bar_is_personal(verdict, found)
    and current_client_is_never_ignored(verdict, found)
}

spec fn doubt_is_reviewed(rules: Policy, verdict: Verdict, found: [Match]) -> Bool {
  every one in found {
    if one.link.certainty == :uncertain
        and (one.is_held_by(verdict.barrister)
          or rules.colleague_status(one.concern, :same_party) != :clear) {
      is_held_back(verdict)
    }
  }
}

spec fn bars_stand(rules: Policy, verdict: Verdict, found: [Match]) -> Bool {
  every one in found {
    if one.is_held_by(verdict.barrister)
        and rules.own_status(one.concern, one.link.certainty) == :barred {
      verdict.status == :barred
    }
  }
}

spec fn own_concern_outranks_barrier(verdict: Verdict, found: [Match]) -> Bool {
  every one in found {
    if one.is_held_by(verdict.barrister) and one.concern is not none { is_held_back(verdict) }
  }
}

spec fn bar_is_personal(verdict: Verdict, found: [Match]) -> Bool {
  verdict.status != :barred or any one in found {
    one.is_held_by(verdict.barrister)
      and one.link.certainty != :uncertain
      and one.concern is not none
  }
}

spec fn current_client_is_never_ignored(verdict: Verdict, found: [Match]) -> Bool {
  every one in found {
    if one.concern == :against_current_client { verdict.status != :clear }
  }
}

// The mark is that of the most serious reason. It's clear if there's no reason, and only then.
pub spec fn mark_follows_reasons(verdict: Verdict) -> Bool {
  (every reason in verdict.reasons { 0 < Int(reason.status) <= Int(verdict.status) })
    and (verdict.status == :clear
      or any reason in verdict.reasons { reason.status == verdict.status })
}

// Each match that affects the barrister is a reason, just once, and there are no other reasons.
pub spec fn reasons_follow_matches(rules: Policy, verdict: Verdict, found: [Match]) -> Bool {
  reasons = verdict.reasons
  (every reason in reasons {
    found.get(reason.match_index) is some(one) and reason.status == effect(rules, verdict, one)
  })
    and (every at, one in found {
      effect(rules, verdict, one) == :clear or any reason in reasons { reason.match_index == at }
    })
    and every at in 1..reasons.size { reasons[at - 1].match_index < reasons[at].match_index }
}

spec fn effect(rules: Policy, verdict: Verdict, one: Match) -> Status {
  if any holder in one.holders { holder.key == verdict.barrister.key } {
    rules.own_status(one.concern, one.link.certainty)
  } else {
    rules.colleague_status(one.concern, one.link.certainty)
  }
}
