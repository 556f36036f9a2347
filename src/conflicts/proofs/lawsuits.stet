// What it is for a match to list its litigants, and why adding them changes nothing else.
part of matches

pub spec fn Match.has_its_litigants(self, chambers: Chambers, today: time.Date) -> Bool {
  held = chambers.records
  litigants.members_of(chambers.register, held.barristers) returns _
    and (@source is :matter(_) or @litigants.is_empty())
    and every matter in held.matters {
      @reference() != matter.reference
        or are_litigants(
          @litigants,
          litigants.members_of(chambers.register, held.barristers),
          matter.parties,
          held.policy.age(matter.closed, today),
        )
    }
}

pub spec fn are_litigants(
  listed: [Litigant],
  members: [Member],
  parties: [Party],
  age: policy.Age,
) -> Bool {
  if age == :past { return listed.is_empty() }
  litigants.among(members, parties) returns _ and listed == litigants.among(members, parties)
}

spec fn differ_only_in_litigants(whole: [Match], found: [Match]) -> Bool {
  whole.size == found.size
    and every at, one in whole { one == Match { ..found[at], litigants: one.litigants } }
}

proof fn still_covers(
  whole: [Match],
  found: [Match],
  chambers: Chambers,
  today: time.Date,
  party: Party,
  search: Search,
) {
  require differ_only_in_litigants(whole, found), covers(found, chambers, today, party, search)
  claim covers(whole, chambers, today, party, search)
}
