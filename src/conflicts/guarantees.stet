// The promises that `screening.screen` is proved to keep, under any policy.
import time
import ./chambers { Records }
import ./fairness { is_among, is_held_back }
import ./kinship { are_family, are_same_party }
import ./names { Name }
import ./policy
import ./records { Barrister, Matter, Party }
import ./screening { Screening, Verdict }
import ./search { Certainty, Link, Search }

spec fn works_on(verdict: Verdict, matter: Matter) -> Bool {
  any name in matter.barristers { name.key == verdict.barrister.key }
}

pub spec fn is_same_party(held: Records, party: Party, name: Name) -> Bool {
  are_same_party(kinship.edges_of(held.former_names, held.families), party.name.key, name.key)
}

// This is also true of the party itself, under any of its names.
pub spec fn is_in_family(held: Records, party: Party, name: Name) -> Bool {
  are_family(kinship.edges_of(held.former_names, held.families), party.name.key, name.key)
}

// True if the name looks like the party or one of its family, or is tied to a company that does.
pub spec fn may_be_party(held: Records, party: Party, name: Name) -> Bool {
  edges = kinship.edges_of(held.former_names, held.families)
  kinship.is_like_family(edges, party.name, name)
    or kinship.is_behind_look_alike(edges, party.name, name)
}

// A current client's barristers can't oppose them under any name, or oppose their family without a
// review, whoever is walled off. Nor can a colleague without a barrier.
pub spec fn protects_current_client(
  held: Records,
  verdict: Verdict,
  party: Party,
  earlier: Party,
  matter: Matter,
  today: time.Date,
) -> Bool {
  is_open = policy.is_open(matter.closed, today)
  if not (is_open and party.role == :opponent and earlier.role == :client) { return true }

  is_kept_apart = verdict.status != :clear or is_among(verdict, matter.walled_off)
  if earlier.name.key == party.name.key or is_same_party(held, party, earlier.name) {
    if works_on(verdict, matter) { verdict.status == :barred } else { is_kept_apart }
  } else if is_in_family(held, party, earlier.name) {
    if works_on(verdict, matter) { is_held_back(verdict) } else { is_kept_apart }
  } else {
    true
  }
}

// Under any name, or as any company in its family, a party is shown to the officer in each matter
// that it's in. If the roles clash, the matter's barristers are held back.
pub spec fn sees_through_names(
  held: Records,
  screened: Screening,
  party: Party,
  earlier: Party,
  matter: Matter,
) -> Bool {
  age = held.policy.age(matter.closed, screened.instruction.date)
  not is_in_family(held, party, earlier.name) or any one in screened.matches {
    one.party == party
      and one.is_of_matter(matter, earlier, age)
      and one.link.certainty
        == (if is_same_party(held, party, earlier.name) {
          Certainty.same_party
        } else {
          Certainty.same_family
        })
      and every verdict in screened.verdicts {
        one.concern is none or not works_on(verdict, matter) or is_held_back(verdict)
      }
  }
}

// True if the party may be the barrister or one of their connections, or in the same family as one.
pub spec fn is_close_to(held: Records, party: Party, barrister: Barrister) -> Bool {
  is_in_family(held, party, barrister.name)
    or may_be_party(held, party, barrister.name)
    or any connection in barrister.connections {
      is_in_family(held, party, connection.name) or may_be_party(held, party, connection.name)
    }
}

spec fn can_bar(held: Records, party: Party, name: Name) -> Bool {
  is_same_party(held, party, name)
    or (held.policy.family_can_bar and is_in_family(held, party, name))
}

// True if the party certainly is the barrister, one of their connections or in one of their
// matters.
pub spec fn has_own_ground(
  held: Records,
  verdict: Verdict,
  barrister: Barrister,
  party: Party,
) -> Bool {
  can_bar(held, party, barrister.name)
    or (any connection in barrister.connections { can_bar(held, party, connection.name) })
    or any matter in held.matters {
      works_on(verdict, matter)
        and any earlier in matter.parties { can_bar(held, party, earlier.name) }
    }
}

// An uncertain match holds back each of the matter's barristers, whatever its roles and its age.
pub spec fn reviews_doubt(verdict: Verdict, link: Link?, matter: Matter) -> Bool {
  is_held_back(verdict) or not works_on(verdict, matter) or link?.certainty != :uncertain
}

// The same, of the records themselves. A tie that the clerk recorded wins over a likeness.
pub spec fn reviews_likeness(
  held: Records,
  verdict: Verdict,
  party: Party,
  earlier: Party,
  matter: Matter,
) -> Bool {
  is_doubtful =
    may_be_party(held, party, earlier.name) and not is_in_family(held, party, earlier.name)
  is_held_back(verdict) or not works_on(verdict, matter) or not is_doubtful
}

// True if a party to the matter has, or looks like, the barrister's name, or has a former one.
pub spec fn is_party_to(held: Records, barrister: Name, matter: Matter) -> Bool {
  edges = kinship.edges_of(held.former_names, held.families)
  any party in matter.parties {
    party.name.key == barrister.key
      or are_same_party(edges, barrister.key, party.name.key)
      or kinship.is_like(barrister, party.name)
  }
}

// A barrister is held back from an instruction that may involve anyone in a current or recent
// lawsuit of theirs, whatever the roles, and whoever is walled off.
pub spec fn reviews_own_lawsuit(
  held: Records,
  verdict: Verdict,
  party: Party,
  earlier: Party,
  matter: Matter,
  today: time.Date,
) -> Bool {
  is_held_back(verdict)
    or held.policy.age(matter.closed, today) == :past
    or not is_party_to(held, verdict.barrister, matter)
    or not (is_in_family(held, party, earlier.name) or may_be_party(held, party, earlier.name))
}

// True if the search links its party to no name in any matter, to no connection and to no
// barrister.
pub spec fn finds_nothing(search: Search, held: Records) -> Bool {
  (every matter in held.matters {
    every earlier in matter.parties { search.link_to(earlier.name) is none }
  })
    and every barrister in held.barristers {
      search.link_to(barrister.name) is none
        and every connection in barrister.connections { search.link_to(connection.name) is none }
    }
}
