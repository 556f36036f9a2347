// Finds each place in the records where a party to a new instruction appears, or may appear.
part proofs/lawsuits

import json { Json }
import time
import ./answers { Answer, Decision, Ground, Topic }
import ./chambers { Chambers, Records }
import ./litigants { Litigant, Member }
import ./names { Name }
import ./policy { Concern }
import ./records { Barrister, Connection, Instruction, Matter, Party, Role, Tie }
import ./search { Certainty, Link, Search }

pub data Appearance { reference: Text, matter_name: Text, closed: time.Date?, role: Role }

// A sheet says that a matter is open by a null, and not by a gap.
pub Appearance is Json { writes_null = true }

pub type Source = matter(Appearance) | connection(Tie) | in_person

pub data Match {
  party: Party,
  recorded_name: Text,
  recorded_key: Text,
  link: Link,
  source: Source,
  // The barristers whose matter or connection it is.
  holders: List<Name>,
  // Those who are walled off from its matter. It's no part of a snapshot, so no answer rests on it.
  walled_off: List<Name> = [],
  // Those who are, or may be, parties to its matter, if that's current or recent.
  litigants: List<Litigant> = [],
  // This is none if the roles don't clash, as when a client comes back.
  concern: Concern?,
  // The officer's answers that count for it: to "Who is this?", and to "May this barrister act?".
  identity: Frozen<Answer>? = none,
  rulings: List<Frozen<Answer>> = [],
}

pub fn Match.is_held_by(self, barrister: Name) -> Bool {
  @holders.any(holder => holder.key == barrister.key)
}

pub fn Match.is_walled_off_from(self, barrister: Name) -> Bool {
  @walled_off.any(name => name.key == barrister.key)
}

pub fn Match.is_in_lawsuit_of(self, barrister: Name) -> Bool {
  @litigants.any(one => one.barrister.key == barrister.key)
}

// Says that the barrister is or may be a party, and under what name, for each name that they have.
pub fn Match.lawsuit_phrases(self, barrister: Name) -> List<Text> {
  @litigants.filter_map(one => {
    if one.barrister.key != barrister.key { return none }
    verb = if one.is_certain { "is" } else { "may be" }
    "{one.barrister} {verb} a party, as {one.party.name} ({one.party.role.phrase})"
  })
}

// Takes the officer's answer into account. Returns none if they found it to be someone else.
pub fn Match.certainty(self) -> Certainty? {
  if @link.certainty != :uncertain { return @link.certainty }
  match @identity?.decision {
    some(:different) => none
    some(:same_party) => :same_party
    some(:same_family) => :same_family
    else => :uncertain
  }
}

// True if `topic` is a "May this barrister act?" that could list this match.
pub fn Match.comes_under(self, topic: Topic) -> Bool {
  match topic {
    :identity => false
    :own_matches_of(barrister) => @is_held_by(barrister)
    :colleagues_matches_for(barrister) => not @is_held_by(barrister)
    :lawsuits_of(barrister) => @is_in_lawsuit_of(barrister)
  }
}

pub fn Match.ruling_for(self, barrister: Name, ground: Ground) -> Decision? {
  @rulings.first_where(ruling => {
    ruling.topic.is_about(barrister, ground) and @comes_under(ruling.topic)
  })?.decision
}

pub spec fn Match.is_unanswered(self) -> Bool { @identity is none and @rulings.is_empty() }

pub fn Match.concern_phrase(self) -> Text { @concern?.phrase else "the roles wouldn't clash" }

// Each of these three says that a match is a true account of one place in the records.
pub spec fn Match.is_of_matter(self, matter: Matter, earlier: Party, age: policy.Age) -> Bool {
  @source is :matter(shown)
    and shown.reference == matter.reference
    and shown.matter_name == matter.name
    and shown.closed == matter.closed
    and shown.role == earlier.role
    and @recorded_name == earlier.name.written
    and @holders == matter.barristers
    and @walled_off == matter.walled_off
    and @concern == policy.concern_of_roles(@party.role, earlier.role, age)
}

spec fn Match.is_of_connection(self, barrister: Barrister, connection: Connection) -> Bool {
  @source == :connection(connection.tie)
    and @recorded_name == connection.name.written
    and @holders == [barrister.name]
    and @walled_off.is_empty()
    and @concern == policy.concern_of_tie(connection.tie)
}

spec fn Match.is_of_person(self, barrister: Barrister) -> Bool {
  @source == :in_person
    and @recorded_name == barrister.name.written
    and @holders == [barrister.name]
    and @walled_off.is_empty()
    and @concern == :involved_in_person
}

// A proof only knows what a search promises once its call has returned, so these say that it did.
spec fn is_unlinked(search: Search, name: Name) -> Bool {
  search.link_to(name) returns _ and search.link_to(name) is none
}

spec fn Match.is_linked_to(self, search: Search, name: Name) -> Bool {
  search.link_to(name) returns _ and search.link_to(name) == @link
}

pub spec fn covers_matter(
  found: [Match],
  search: Search,
  party: Party,
  matter: Matter,
  age: policy.Age,
) -> Bool {
  every earlier in matter.parties {
    is_unlinked(search, earlier.name) or any one in found {
      one.party == party
        and one.is_linked_to(search, earlier.name)
        and one.is_of_matter(matter, earlier, age)
    }
  }
}

pub spec fn covers_private_life(
  found: [Match],
  search: Search,
  party: Party,
  barrister: Barrister,
) -> Bool {
  (is_unlinked(search, barrister.name) or any one in found {
    one.party == party and one.is_linked_to(search, barrister.name) and one.is_of_person(barrister)
  })
    and every connection in barrister.connections {
      is_unlinked(search, connection.name) or any one in found {
        one.party == party
          and one.is_linked_to(search, connection.name)
          and one.is_of_connection(barrister, connection)
      }
    }
}

// True if `found` has a match for each name in the records that the search links to the party.
pub spec fn covers(
  found: [Match],
  chambers: Chambers,
  today: time.Date,
  party: Party,
  search: Search,
) -> Bool {
  (every matter in chambers.records.matters {
    covers_matter(found, search, party, matter, chambers.records.policy.age(matter.closed, today))
  })
    and every barrister in chambers.records.barristers {
      covers_private_life(found, search, party, barrister)
    }
}

pub spec fn Match.is_from_matter(self, search: Search, matter: Matter, age: policy.Age) -> Bool {
  any earlier in matter.parties {
    @is_linked_to(search, earlier.name) and @is_of_matter(matter, earlier, age)
  }
}

pub spec fn Match.is_from_private_life(self, search: Search, barrister: Barrister) -> Bool {
  (@is_linked_to(search, barrister.name) and @is_of_person(barrister))
    or any connection in barrister.connections {
      @is_linked_to(search, connection.name) and @is_of_connection(barrister, connection)
    }
}

// True if the match is of a real record, which the search links to the party, and lists that
// record's own barristers.
pub spec fn Match.is_real(self, chambers: Chambers, today: time.Date, search: Search) -> Bool {
  (any matter in chambers.records.matters {
    @is_from_matter(search, matter, chambers.records.policy.age(matter.closed, today))
  }) or any barrister in chambers.records.barristers { @is_from_private_life(search, barrister) }
}

pub fn find(chambers: Chambers, instruction: Instruction) -> List<Match> {
  // No party, matter or connection is skipped.
  claim every party in instruction.parties {
    Search.new(chambers.register, party.name) returns _
      and covers(
        result,
        chambers,
        instruction.date,
        party,
        Search.new(chambers.register, party.name),
      )
  }

  // No match is made up.
  claim every one in result {
    instruction.parties.has(one.party)
      and one.is_real(chambers, instruction.date, Search.new(chambers.register, one.party.name))
  }

  claim every one in result { one.is_unanswered() }
  claim every one in result { one.has_its_litigants(chambers, instruction.date) }

  var found = List<Match>()
  for at, party in instruction.parties {
    invariant every done in instruction.parties[..at] {
      Search.new(chambers.register, done.name) returns _
        and covers(
          found,
          chambers,
          instruction.date,
          done,
          Search.new(chambers.register, done.name),
        )
    }

    search = Search.new(chambers.register, party.name)
    found.append(of_party(chambers, instruction.date, party, search))
  }

  whole = with_litigants(chambers, instruction.date, found)
  prove every party in instruction.parties {
    covers(whole, chambers, instruction.date, party, Search.new(chambers.register, party.name))
  } by {
    still_covers(
      whole,
      found,
      chambers,
      instruction.date,
      party,
      Search.new(chambers.register, party.name),
    )
  }

  whole
}

// Each matter that has a match is looked through once, however many it has.
fn with_litigants(chambers: Chambers, today: time.Date, found: [Match]) -> List<Match> {
  claim differ_only_in_litigants(result, found)
  claim every one in result { one.has_its_litigants(chambers, today) }

  held = chambers.records
  members = litigants.members_of(chambers.register, held.barristers)
  matched = Set.of(found.map(one => one.reference()))
  var by_reference = Map<Text?, List<Litigant>>()
  for at, matter in held.matters {
    invariant not by_reference.has(none)
    invariant every done in held.matters[..at] {
      not matched.has(done.reference)
        or (by_reference.get(done.reference) is some(listed)
          and are_litigants(listed, members, done.parties, held.policy.age(done.closed, today)))
    }

    if not matched.has(matter.reference) { continue }
    is_past = held.policy.age(matter.closed, today) == :past
    by_reference[matter.reference] = if is_past {
      []
    } else {
      litigants.among(members, matter.parties)
    }
  }

  found.map(one => Match { ..one, litigants: by_reference.get(one.reference()) else [] })
}

fn Match.reference(self) -> Text? {
  if @source is :matter(shown) { shown.reference } else { none }
}

fn of_party(chambers: Chambers, today: time.Date, party: Party, search: Search) -> List<Match> {
  claim covers(result, chambers, today, party, search)
  claim every one in result { one.is_unanswered() }
  claim every one in result { one.party == party and one.is_real(chambers, today, search) }

  held = chambers.records
  professional = held.matters.flat_map(matter => {
    in_matter(search, party, matter, held.policy.age(matter.closed, today))
  })

  professional + held.barristers.flat_map(barrister => in_private_life(search, party, barrister))
}

fn in_matter(search: Search, party: Party, matter: Matter, age: policy.Age) -> List<Match> {
  claim covers_matter(result, search, party, matter, age)
  claim every one in result { one.is_unanswered() }
  claim every one in result {
    one.party == party and one.is_from_matter(search, matter, age)
  }

  matter.parties.filter_map(earlier => {
    Match {
      link: try search.link_to(earlier.name),
      party,
      recorded_name: earlier.name.written,
      recorded_key: earlier.name.key,
      source: :matter(Appearance {
        reference: matter.reference,
        matter_name: matter.name,
        closed: matter.closed,
        role: earlier.role,
      }),
      holders: matter.barristers,
      walled_off: matter.walled_off,
      concern: policy.concern_of_roles(party.role, earlier.role, age),
    }
  })
}

fn in_private_life(search: Search, party: Party, barrister: Barrister) -> List<Match> {
  claim covers_private_life(result, search, party, barrister)
  claim every one in result { one.is_unanswered() }
  claim every one in result {
    one.party == party and one.is_from_private_life(search, barrister)
  }

  var found = barrister.connections.filter_map(connection => {
    Match {
      link: try search.link_to(connection.name),
      party,
      recorded_name: connection.name.written,
      recorded_key: connection.name.key,
      source: :connection(connection.tie),
      holders: [barrister.name],
      concern: policy.concern_of_tie(connection.tie),
    }
  })

  if search.link_to(barrister.name) is some(link) {
    found.push(Match {
      link,
      party,
      recorded_name: barrister.name.written,
      recorded_key: barrister.name.key,
      source: :in_person,
      holders: [barrister.name],
      concern: :involved_in_person,
    })
  }

  found
}
