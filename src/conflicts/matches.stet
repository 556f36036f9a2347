// Finds each place in the records where a party to a new instruction appears, or may appear.
import time
import ./chambers { Chambers, Records }
import ./names { Name }
import ./policy { Concern }
import ./records { Barrister, Instruction, Matter, Party, Role, Tie }
import ./search { Link, Search }

pub data Appearance { reference: Text, matter_name: Text, closed: time.Date?, role: Role }
pub type Source = matter(Appearance) | connection(Tie) | in_person

pub data Match {
  party: Party,
  recorded_name: Text,
  link: Link,
  source: Source,
  // The barristers whose matter or connection it is.
  holders: List<Name>,
  // This is none if the roles don't clash, as when a client comes back.
  concern: Concern?,
}

pub fn Match.is_held_by(self, barrister: Name) -> Bool {
  @holders.any(holder => holder.key == barrister.key)
}

pub fn find(chambers: Chambers, instruction: Instruction) -> List<Match> {
  var found = List<Match>()
  for party in instruction.parties {
    search = Search.new(chambers.register, party.name)
    for matter in chambers.records.matters {
      age = chambers.records.policy.age(matter.closed, instruction.date)
      found.append(in_matter(search, party, matter, age))
    }

    for barrister in chambers.records.barristers {
      found.append(in_private_life(search, party, barrister))
    }
  }

  found
}

fn in_matter(search: Search, party: Party, matter: Matter, age: policy.Age) -> List<Match> {
  matter.parties.filter_map(earlier => {
    Match {
      link: try search.link_to(earlier.name),
      party,
      recorded_name: earlier.name.written,
      source: :matter(Appearance {
        reference: matter.reference,
        matter_name: matter.name,
        closed: matter.closed,
        role: earlier.role,
      }),
      holders: matter.barristers,
      concern: policy.concern_of_roles(party.role, earlier.role, age),
    }
  })
}

fn in_private_life(search: Search, party: Party, barrister: Barrister) -> List<Match> {
  var found = barrister.connections.filter_map(connection => {
    Match {
      link: try search.link_to(connection.name),
      party,
      recorded_name: connection.name.written,
      source: :connection(connection.tie),
      holders: [barrister.name],
      concern: policy.concern_of_tie(connection.tie),
    }
  })

  if search.link_to(barrister.name) is some(link) {
    found.push(Match {
      link,
      party,
      recorded_name: barrister.name.written,
      source: :in_person,
      holders: [barrister.name],
      concern: :involved_in_person,
    })
  }

  found
}
