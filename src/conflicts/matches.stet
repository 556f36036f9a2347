// Finds each place in the records where a party to a new instruction appears, or may appear.
import time
import ./chambers { Chambers, Records }
import ./names { Name }
import ./policy { Concern }
import ./records { Barrister, Instruction, Matter, Party, Role, Tie }
import ./search { Link, Search }

pub data Appearance { reference: Text, matter_name: Text, closed: time.Date?, role: Role }
pub type Source = matter(Appearance) | connection(Tie) | in_person

pub data Match {
  party: Party,
  recorded_name: Text,
  link: Link,
  source: Source,
  // The barristers whose matter or connection it is.
  holders: List<Name>,
  // This is none if the roles don't clash, as when a client comes back.
  concern: Concern?,
}

pub fn Match.is_held_by(self, barrister: Name) -> Bool {
  @holders.any(holder => holder.key == barrister.key)
}

// True if there's no link, or `found` has a match for it.
spec fn includes(found: [Match], link: Link?, holders: [Name], concern: Concern?) -> Bool {
  if link is some(linked) {
    any one in found {
      one.link == linked and one.holders == holders and one.concern == concern
    }
  } else {
    true
  }
}

spec fn covers_matter(
  found: [Match],
  search: Search,
  party: Party,
  matter: Matter,
  age: policy.Age,
) -> Bool {
  every earlier in matter.parties {
    includes(
      found,
      search.link_to(earlier.name),
      matter.barristers,
      policy.concern_of_roles(party.role, earlier.role, age),
    )
  }
}

spec fn covers_private_life(found: [Match], search: Search, barrister: Barrister) -> Bool {
  includes(found, search.link_to(barrister.name), [barrister.name], :involved_in_person)
    and every connection in barrister.connections {
      includes(
        found,
        search.link_to(connection.name),
        [barrister.name],
        policy.concern_of_tie(connection.tie),
      )
    }
}

// True if `found` has a match for each name in the records that the search links to the party.
spec fn covers(
  found: [Match],
  chambers: Chambers,
  today: time.Date,
  party: Party,
  search: Search,
) -> Bool {
  (every matter in chambers.records.matters {
    covers_matter(found, search, party, matter, chambers.records.policy.age(matter.closed, today))
  })
    and every barrister in chambers.records.barristers {
      covers_private_life(found, search, barrister)
    }
}

pub fn find(chambers: Chambers, instruction: Instruction) -> List<Match> {
  // No party, matter or connection is skipped.
  claim every party in instruction.parties {
    covers(result, chambers, instruction.date, party, Search.new(chambers.register, party.name))
  }

  var found = List<Match>()
  for at, party in instruction.parties {
    invariant every done in instruction.parties[..at] {
      covers(found, chambers, instruction.date, done, Search.new(chambers.register, done.name))
    }

    search = Search.new(chambers.register, party.name)
    found.append(of_party(chambers, instruction.date, party, search))
  }

  found
}

fn of_party(chambers: Chambers, today: time.Date, party: Party, search: Search) -> List<Match> {
  claim covers(result, chambers, today, party, search)

  held = chambers.records
  professional = held.matters.flat_map(matter => {
    in_matter(search, party, matter, held.policy.age(matter.closed, today))
  })

  professional + held.barristers.flat_map(barrister => in_private_life(search, party, barrister))
}

fn in_matter(search: Search, party: Party, matter: Matter, age: policy.Age) -> List<Match> {
  claim covers_matter(result, search, party, matter, age)

  matter.parties.filter_map(earlier => {
    Match {
      link: try search.link_to(earlier.name),
      party,
      recorded_name: earlier.name.written,
      source: :matter(Appearance {
        reference: matter.reference,
        matter_name: matter.name,
        closed: matter.closed,
        role: earlier.role,
      }),
      holders: matter.barristers,
      concern: policy.concern_of_roles(party.role, earlier.role, age),
    }
  })
}

fn in_private_life(search: Search, party: Party, barrister: Barrister) -> List<Match> {
  claim covers_private_life(result, search, barrister)

  var found = barrister.connections.filter_map(connection => {
    Match {
      link: try search.link_to(connection.name),
      party,
      recorded_name: connection.name.written,
      source: :connection(connection.tie),
      holders: [barrister.name],
      concern: policy.concern_of_tie(connection.tie),
    }
  })

  if search.link_to(barrister.name) is some(link) {
    found.push(Match {
      link,
      party,
      recorded_name: barrister.name.written,
      source: :in_person,
      holders: [barrister.name],
      concern: :involved_in_person,
    })
  }

  found
}
