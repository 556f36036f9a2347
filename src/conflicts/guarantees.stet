// The promises that `screening.screen` is proved to keep, under any policy.
import time
import ./answers { Ground }
import ./chambers { Records }
import ./kinship { are_family, are_same_party }
import ./matches { Match }
import ./names { Name }
import ./policy { Policy, Status }
import ./records { Barrister, Matter, Party }
import ./screening { Reason, Screening, Verdict }
import ./search { Certainty, Link, Search }

pub spec fn is_held_back(verdict: Verdict) -> Bool { verdict.status is :needs_review | :barred }

spec fn works_on(verdict: Verdict, matter: Matter) -> Bool {
  any name in matter.barristers { name.key == verdict.barrister.key }
}

pub spec fn is_among(verdict: Verdict, walled_off: [Name]) -> Bool {
  any name in walled_off { name.key == verdict.barrister.key }
}

pub spec fn is_same_party(held: Records, party: Party, name: Name) -> Bool {
  are_same_party(kinship.edges_of(held.former_names, held.families), party.name.key, name.key)
}

// This is also true of the party itself, under any of its names.
pub spec fn is_in_family(held: Records, party: Party, name: Name) -> Bool {
  are_family(kinship.edges_of(held.former_names, held.families), party.name.key, name.key)
}

// True if the name looks like the party or one of its family, or is tied to a company that does.
pub spec fn may_be_party(held: Records, party: Party, name: Name) -> Bool {
  edges = kinship.edges_of(held.former_names, held.families)
  kinship.is_like_family(edges, party.name, name)
    or kinship.is_behind_look_alike(edges, party.name, name)
}

// A current client's barristers can't oppose them under any name, or oppose their family without a
// review, whoever is walled off. Nor can a colleague without a barrier.
pub spec fn protects_current_client(
  held: Records,
  verdict: Verdict,
  party: Party,
  earlier: Party,
  matter: Matter,
  today: time.Date,
) -> Bool {
  is_open = policy.is_open(matter.closed, today)
  if not (is_open and party.role == :opponent and earlier.role == :client) { return true }

  is_kept_apart = verdict.status != :clear or is_among(verdict, matter.walled_off)
  if earlier.name.key == party.name.key or is_same_party(held, party, earlier.name) {
    if works_on(verdict, matter) { verdict.status == :barred } else { is_kept_apart }
  } else if is_in_family(held, party, earlier.name) {
    if works_on(verdict, matter) { is_held_back(verdict) } else { is_kept_apart }
  } else {
    true
  }
}

// Under any name, or as any company in its family, a party is shown to the officer in each matter
// that it's in. If the roles clash, the matter's barristers are held back.
pub spec fn sees_through_names(
  held: Records,
  screened: Screening,
  party: Party,
  earlier: Party,
  matter: Matter,
) -> Bool {
  age = held.policy.age(matter.closed, screened.instruction.date)
  not is_in_family(held, party, earlier.name) or any one in screened.matches {
    one.party == party
      and one.is_of_matter(matter, earlier, age)
      and one.link.certainty
        == (if is_same_party(held, party, earlier.name) {
          Certainty.same_party
        } else {
          Certainty.same_family
        })
      and every verdict in screened.verdicts {
        one.concern is none or not works_on(verdict, matter) or is_held_back(verdict)
      }
  }
}

// True if the party may be the barrister or one of their connections, or in the same family as one.
pub spec fn is_close_to(held: Records, party: Party, barrister: Barrister) -> Bool {
  is_in_family(held, party, barrister.name)
    or may_be_party(held, party, barrister.name)
    or any connection in barrister.connections {
      is_in_family(held, party, connection.name) or may_be_party(held, party, connection.name)
    }
}

spec fn can_bar(held: Records, party: Party, name: Name) -> Bool {
  is_same_party(held, party, name)
    or (held.policy.family_can_bar and is_in_family(held, party, name))
}

// True if the party certainly is the barrister, one of their connections or in one of their
// matters.
pub spec fn has_own_ground(
  held: Records,
  verdict: Verdict,
  barrister: Barrister,
  party: Party,
) -> Bool {
  can_bar(held, party, barrister.name)
    or (any connection in barrister.connections { can_bar(held, party, connection.name) })
    or any matter in held.matters {
      works_on(verdict, matter)
        and any earlier in matter.parties { can_bar(held, party, earlier.name) }
    }
}

// An uncertain match holds back each of the matter's barristers, whatever its roles and its age.
pub spec fn reviews_doubt(verdict: Verdict, link: Link?, matter: Matter) -> Bool {
  is_held_back(verdict) or not works_on(verdict, matter) or link?.certainty != :uncertain
}

// The same, of the records themselves. A tie that the clerk recorded wins over a likeness.
pub spec fn reviews_likeness(
  held: Records,
  verdict: Verdict,
  party: Party,
  earlier: Party,
  matter: Matter,
) -> Bool {
  is_doubtful =
    may_be_party(held, party, earlier.name) and not is_in_family(held, party, earlier.name)
  is_held_back(verdict) or not works_on(verdict, matter) or not is_doubtful
}

// True if a party to the matter has, or looks like, the barrister's name, or has a former one.
pub spec fn is_party_to(held: Records, barrister: Name, matter: Matter) -> Bool {
  edges = kinship.edges_of(held.former_names, held.families)
  any party in matter.parties {
    party.name.key == barrister.key
      or are_same_party(edges, barrister.key, party.name.key)
      or kinship.is_like(barrister, party.name)
  }
}

// A barrister is held back from an instruction that may involve anyone in a current or recent
// lawsuit of theirs, whatever the roles, and whoever is walled off.
pub spec fn reviews_own_lawsuit(
  held: Records,
  verdict: Verdict,
  party: Party,
  earlier: Party,
  matter: Matter,
  today: time.Date,
) -> Bool {
  is_held_back(verdict)
    or held.policy.age(matter.closed, today) == :past
    or not is_party_to(held, verdict.barrister, matter)
    or not (is_in_family(held, party, earlier.name) or may_be_party(held, party, earlier.name))
}

// True if the search links its party to no name in any matter, to no connection and to no
// barrister.
pub spec fn finds_nothing(search: Search, held: Records) -> Bool {
  (every matter in held.matters {
    every earlier in matter.parties { search.link_to(earlier.name) is none }
  })
    and every barrister in held.barristers {
      search.link_to(barrister.name) is none
        and every connection in barrister.connections { search.link_to(connection.name) is none }
    }
}

// The rules that tie a barrister's mark to the matches that were found.
pub spec fn is_fair(rules: Policy, verdict: Verdict, found: [Match]) -> Bool {
  doubt_is_reviewed(rules, verdict, found)
    and bars_stand(rules, verdict, found)
    and own_concern_outranks_barrier(verdict, found)
    and bar_is_personal(rules, verdict, found)
    and current_client_is_never_ignored(verdict, found)
    and lawsuit_is_reviewed(verdict, found)
}

spec fn lawsuit_is_reviewed(verdict: Verdict, found: [Match]) -> Bool {
  every one in found {
    if one.is_in_lawsuit_of(verdict.barrister) { is_held_back(verdict) }
  }
}

spec fn doubt_is_reviewed(rules: Policy, verdict: Verdict, found: [Match]) -> Bool {
  every one in found {
    if one.link.certainty == :uncertain
        and (one.is_held_by(verdict.barrister)
          or (rules.colleague_status(one.concern, :same_party) != :clear
            and not is_among(verdict, one.walled_off))) {
      is_held_back(verdict)
    }
  }
}

spec fn bars_stand(rules: Policy, verdict: Verdict, found: [Match]) -> Bool {
  every one in found {
    if one.is_held_by(verdict.barrister)
        and rules.own_status(one.concern, one.link.certainty) == :barred {
      verdict.status == :barred
    }
  }
}

spec fn own_concern_outranks_barrier(verdict: Verdict, found: [Match]) -> Bool {
  every one in found {
    if one.is_held_by(verdict.barrister) and one.concern is not none { is_held_back(verdict) }
  }
}

spec fn bar_is_personal(rules: Policy, verdict: Verdict, found: [Match]) -> Bool {
  verdict.status != :barred or any one in found {
    one.is_held_by(verdict.barrister) and may_bar(rules, one.link) and one.concern is not none
  }
}

pub spec fn may_bar(rules: Policy, link: Link) -> Bool {
  link.certainty == :same_party or (link.certainty == :same_family and rules.family_can_bar)
}

spec fn current_client_is_never_ignored(verdict: Verdict, found: [Match]) -> Bool {
  every one in found {
    if one.concern == :against_current_client {
      verdict.status != :clear
        or (is_among(verdict, one.walled_off) and not one.is_held_by(verdict.barrister))
    }
  }
}

// The mark is that of the most serious reason. It's clear if there's no reason, and only then.
pub spec fn mark_follows_reasons(verdict: Verdict) -> Bool {
  (every reason in verdict.reasons { 0 < Int(reason.status) <= Int(verdict.status) })
    and (verdict.status == :clear
      or any reason in verdict.reasons { reason.status == verdict.status })
}

// Each match is a reason just once for each ground on which it affects the barrister, and there are
// no other reasons.
pub spec fn reasons_follow_matches(rules: Policy, verdict: Verdict, found: [Match]) -> Bool {
  reasons = verdict.reasons
  (every reason in reasons {
    found.get(reason.match_index) is some(one)
      and reason.status == effect(rules, verdict, one, reason.ground)
  })
    and has_reasons_on(:policy, rules, verdict, found)
    and has_reasons_on(:lawsuit, rules, verdict, found)
    and every at in 1..reasons.size { comes_before(reasons[at - 1], reasons[at]) }
}

spec fn has_reasons_on(ground: Ground, rules: Policy, verdict: Verdict, found: [Match]) -> Bool {
  every at, one in found {
    effect(rules, verdict, one, ground) == :clear
      or any reason in verdict.reasons { reason.match_index == at and reason.ground == ground }
  }
}

spec fn comes_before(one: Reason, other: Reason) -> Bool {
  if one.ground == other.ground {
    one.match_index < other.match_index
  } else {
    one.ground == :policy
  }
}

// What a match means for a barrister on one ground, with whatever answers it has.
pub spec fn effect(rules: Policy, verdict: Verdict, one: Match, ground: Ground) -> Status {
  if ground == :lawsuit {
    effect_of_lawsuit(verdict, one)
  } else {
    effect_by_policy(rules, verdict, one)
  }
}

// Neither the roles, the policy nor a barrier comes into it.
spec fn effect_of_lawsuit(verdict: Verdict, one: Match) -> Status {
  certainty = one.certainty() else return :clear
  if not one.is_in_lawsuit_of(verdict.barrister) { return :clear }

  ruling = one.ruling_for(verdict.barrister, :lawsuit)
  if ruling is none or certainty == :uncertain { return :needs_review }
  if ruling == :may_act { :clear } else { :barred }
}

spec fn effect_by_policy(rules: Policy, verdict: Verdict, one: Match) -> Status {
  certainty = one.certainty() else return :clear
  is_own = any holder in one.holders { holder.key == verdict.barrister.key }
  if not is_own and is_among(verdict, one.walled_off) { return :clear }

  usual = if is_own {
    rules.own_status(one.concern, certainty)
  } else {
    rules.colleague_status(one.concern, certainty)
  }

  ruling = one.ruling_for(verdict.barrister, :policy)
  if ruling is none or certainty == :uncertain or usual != :needs_review { return usual }
  if ruling == :may_act { :clear } else if is_own { :barred } else { :needs_barrier }
}
