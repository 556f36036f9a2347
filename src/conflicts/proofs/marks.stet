// Lemmas for the promises in guarantees.stet.
part of guarantees

spec fn is_judged(chambers: Chambers, screened: Screening) -> Bool {
  matches.find(chambers, screened.instruction) returns _
    and screened.matches == matches.find(chambers, screened.instruction)
    and every verdict in screened.verdicts {
      is_fair(chambers.records.policy, verdict, screened.matches)
    }
}

spec fn marks_everyone(held: Records, screened: Screening) -> Bool {
  screened.verdicts.size == held.barristers.size
    and every at, verdict in screened.verdicts { verdict.barrister == held.barristers[at].name }
}

proof fn every_matter_is_heeded(chambers: Chambers, screened: Screening) {
  spec held = chambers.records

  require is_judged(chambers, screened)

  claim every verdict in screened.verdicts {
    every party in screened.instruction.parties {
      every matter in held.matters {
        heeds_matter(
          held,
          verdict,
          Search.new(chambers.register, party.name),
          party,
          matter,
          screened.instruction.date,
        )
      }
    }
  } by {
    matter_is_heeded(
      held,
      screened,
      verdict,
      Search.new(chambers.register, party.name),
      party,
      matter,
    )
  }
}

spec fn heeds_matter(
  held: Records,
  verdict: Verdict,
  search: Search,
  party: Party,
  matter: Matter,
  today: time.Date,
) -> Bool {
  every earlier in matter.parties {
    protects_current_client(held, verdict, party, earlier, matter, today)
      and reviews_doubt(verdict, search.link_to(earlier.name), matter)
  }
}

spec fn is_search_for(search: Search, held: Records, party: Party) -> Bool {
  search.party == party.name
    and search.recorded == kinship.edges_of(held.former_names, held.families)
}

proof fn matter_is_heeded(
  held: Records,
  screened: Screening,
  verdict: Verdict,
  search: Search,
  party: Party,
  matter: Matter,
) {
  spec today = screened.instruction.date
  spec age = held.policy.age(matter.closed, today)

  require is_search_for(search, held, party), is_fair(held.policy, verdict, screened.matches)
  require matches.covers_matter(screened.matches, search, party, matter, age)

  claim heeds_matter(held, verdict, search, party, matter, today)
}

proof fn matches_are_own_grounds(chambers: Chambers, screened: Screening) {
  spec held = chambers.records

  require is_judged(chambers, screened), marks_everyone(held, screened)

  claim every at, verdict in screened.verdicts {
    every one in screened.matches {
      if one.is_held_by(verdict.barrister) and fairness.may_bar(held.policy, one.link) {
        has_own_ground(held, verdict, held.barristers[at], one.party)
      }
    }
  } by {
    match_is_own_ground(
      chambers,
      screened.instruction.date,
      Search.new(chambers.register, one.party.name),
      one,
      verdict,
      at,
    )
  }
}

proof fn match_is_own_ground(
  chambers: Chambers,
  today: time.Date,
  search: Search,
  one: Match,
  verdict: Verdict,
  at: Size,
) {
  spec held = chambers.records

  require at < held.barristers.size, verdict.barrister == held.barristers[at].name
  require is_search_for(search, held, one.party), one.is_real(chambers, today, search)
  require one.is_held_by(verdict.barrister), fairness.may_bar(held.policy, one.link)

  claim has_own_ground(held, verdict, held.barristers[at], one.party)
}

proof fn every_litigant_is_listed(chambers: Chambers, screened: Screening) {
  spec held = chambers.records
  spec today = screened.instruction.date

  require is_judged(chambers, screened), marks_everyone(held, screened)

  claim every at, verdict in screened.verdicts {
    every matter in held.matters {
      every one in screened.matches {
        knows_of_lawsuit(held, verdict.barrister, one, matter, today)
      }
    }
  } by {
    litigant_is_listed(chambers, at, one, matter, today)
  }
}

spec fn knows_of_lawsuit(
  held: Records,
  barrister: Name,
  one: Match,
  matter: Matter,
  today: time.Date,
) -> Bool {
  one.is_in_lawsuit_of(barrister)
    or not (one.source is :matter(shown) and shown.reference == matter.reference)
    or held.policy.age(matter.closed, today) == :past
    or not is_party_to(held, barrister, matter)
}

proof fn litigant_is_listed(
  chambers: Chambers,
  at: Size,
  one: Match,
  matter: Matter,
  today: time.Date,
) {
  spec held = chambers.records

  require at < held.barristers.size,
    held.matters.has(matter),
    one.has_its_litigants(chambers, today)

  claim knows_of_lawsuit(held, held.barristers[at].name, one, matter, today)
}
