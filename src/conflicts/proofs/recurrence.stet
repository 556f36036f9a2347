// Each match is of a real record, and no record is skipped. So it's found again whoever is walled
// off.
part of barriers

spec fn recurs(
  one: Match,
  found: [Match],
  verdict: Verdict,
  held: Records,
  changed: Records,
) -> Bool {
  any again in found {
    are_alike(one, again)
      and one.litigants == again.litigants
      and (is_among(verdict, one.walled_off)
        or not is_among(verdict, again.walled_off)
        or is_newly_walled_off(verdict, one, held, changed))
  }
}

proof fn matter_recurs(
  one: Match,
  found: [Match],
  search: Search,
  was: Matter,
  now: Matter,
  age: Age,
) {
  require now == Matter { ..was, walled_off: now.walled_off }
  require one.is_from_matter(search, was, age)
  require matches.covers_matter(found, search, one.party, now, age)
  claim one.walled_off == was.walled_off
    and one.source is :matter(shown)
    and shown.reference == now.reference
  claim any again in found { are_alike(one, again) and again.walled_off == now.walled_off }
}

proof fn private_life_recurs(one: Match, found: [Match], search: Search, barrister: Barrister) {
  require one.is_from_private_life(search, barrister)
  require matches.covers_private_life(found, search, one.party, barrister)
  claim any again in found { are_alike(one, again) and again.walled_off.is_empty() }
}

proof fn match_recurs(
  one: Match,
  found: [Match],
  search: Search,
  today: time.Date,
  verdict: Verdict,
  was: Chambers,
  now: Chambers,
) {
  spec held = was.records
  spec changed = now.records

  require differ_only_in_barriers(held, changed)
  require one.is_real(was, today, search), matches.covers(found, now, today, one.party, search)
  require identical(was.register, now.register), one.has_its_litigants(was, today)
  require every again in found { again.has_its_litigants(now, today) }

  claim recurs(one, found, verdict, held, changed)

  prove every at, matter in held.matters {
    if one.is_from_matter(search, matter, held.policy.age(matter.closed, today)) {
      recurs(one, found, verdict, held, changed)
    }
  } by {
    matter_recurs(
      one,
      found,
      search,
      matter,
      changed.matters[at],
      held.policy.age(matter.closed, today),
    )
  }

  prove every barrister in held.barristers {
    if one.is_from_private_life(search, barrister) { recurs(one, found, verdict, held, changed) }
  } by {
    private_life_recurs(one, found, search, barrister)
  }
}

proof fn for_one_barrister(
  was: Verdict,
  before: [Match],
  now: Verdict,
  after: [Match],
  held: Records,
  changed: Records,
) {
  require was.barrister == now.barrister
  require every one in before {
    one.is_unanswered() and recurs(one, after, was, held, changed)
  }

  require every one in after { one.is_unanswered() }
  require mark_follows_reasons(was) and reasons_follow_matches(held.policy, was, before)
  require reasons_follow_matches(held.policy, now, after)
  claim reasons_stand(was, before, now, after, held, changed)
}

proof fn reasons_recur(one: Chambers, other: Chambers, instruction: Instruction) {
  spec held = one.records
  spec changed = other.records

  require differ_only_in_barriers(held, changed), identical(one.register, other.register)

  claim if screen(one, instruction) returns before and screen(other, instruction) returns after {
    every at, was in before.verdicts {
      reasons_stand(was, before.matches, after.verdicts[at], after.matches, held, changed)
    }
  }

  if screen(one, instruction) returns before and screen(other, instruction) returns after {
    prove every at, was in before.verdicts {
      reasons_stand(was, before.matches, after.verdicts[at], after.matches, held, changed)
    } by {
      prove every found in before.matches { recurs(found, after.matches, was, held, changed) } by {
        match_recurs(
          found,
          after.matches,
          Search.new(one.register, found.party.name),
          instruction.date,
          was,
          one,
          other,
        )
      }

      for_one_barrister(was, before.matches, after.verdicts[at], after.matches, held, changed)
    }
  }
}

proof fn mark_stands(
  was: Verdict,
  before: [Match],
  now: Verdict,
  after: [Match],
  held: Records,
  changed: Records,
) {
  require mark_follows_reasons(was), mark_follows_reasons(now)
  require reasons_stand(was, before, now, after, held, changed),
    has_same_barriers(was, held, changed)
  claim Int(was.status) <= Int(now.status)
}
