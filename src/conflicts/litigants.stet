// Finds the barristers who are, or may be, parties to a matter.
import ./kinship { Edge, are_same_party, is_like }
import ./names { Name }
import ./records { Barrister, Party }
import ./register { Register }

pub data Litigant { barrister: Name, party: Party, is_certain: Bool }

pub type Member {
  pub readonly name: Name,
  // The key of each name that the barrister has had.
  keys: List<Text>,
  // Those names, and any that the records join to them by a note or a second name.
  other_names: List<Name>,
}

pub fn members_of(book: Register, barristers: [Barrister]) -> List<Member> {
  claim result.size == barristers.size
  claim every at, member in result { member.stands_for(book.recorded, barristers[at].name) }

  barristers.map(barrister => Member.of(book, barrister.name))
}

fn Member.of(book: Register, name: Name) -> Member {
  claim result.stands_for(book.recorded, name)

  own = book.surroundings(name).filter(one => one.is_same_party).map(one => one.id)
  Member {
    name,
    keys: book.keys_of_party(name),
    other_names: Set.of(own).keys().flat_map(id => book.entries[id].spellings),
  }
}

pub spec fn Member.stands_for(self, edges: [Edge], name: Name) -> Bool {
  @name == name and every key: Text { @keys.has(key) == are_same_party(edges, name.key, key) }
}

pub spec fn Member.answers_to(self, name: Name) -> Bool {
  name.key == @name.key or @keys.has(name.key) or is_like(@name, name)
}

pub fn among(members: [Member], parties: [Party]) -> List<Litigant> {
  claim every member in members {
    every party in parties {
      not member.answers_to(party.name) or any one in result { one.barrister == member.name }
    }
  }

  members.flat_map(member => parties.filter_map(party => member.as_litigant(party)))
}

fn Member.as_litigant(self, party: Party) -> Litigant? {
  claim if @answers_to(party.name) { result?.barrister == @name }

  is_certain = party.name.key == @name.key or @keys.has(party.name.key)
  may_be = is_certain
    or @name.resembles(party.name)
    or @other_names.any(other => other.resembles(party.name))
  if may_be { Litigant { barrister: @name, party, is_certain } } else { none }
}
