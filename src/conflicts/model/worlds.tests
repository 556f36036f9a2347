// Small drawn worlds, and a slow, plain model of what screening one should find.
//
// It calls no function of the library's, and shares only its lists of roles and ties.
import random
import ../helpers { pick }
import ../records { Role, Tie }

// A name is a position in this list. Two names are similar if they share a stem.
// No company begins with A, S or T, since as written, "t/a" and "as" could be its initials.
pub const entities: List<(Text, List<Text>)> = [
  ("Asha Rao", ["rao"]),
  ("Ben Cole", ["cole"]),
  ("Clara Okafor", ["okafor"]),
  ("Dr Asha Rao", ["rao"]),
  ("Kestrel Ltd", ["kestrel"]),
  ("Kestrel plc", ["kestrel"]),
  ("Bolt Ltd", ["bolt"]),
  ("Bolt plc", ["bolt"]),
  ("Quill Ltd", ["quill"]),
  ("Quill plc", ["quill"]),
  ("Vale Ltd", ["vale"]),
  ("Vale plc", ["vale"]),
  ("Zenith Ltd", ["zenith"]),
  ("Zenith plc", ["zenith"]),
  ("Orbit Ltd", ["orbit"]),
  ("Orbit plc", ["orbit"]),
  ("Vale Ltd t/a Bolt", ["vale", "bolt"]),
  ("Peter Marsh", ["marsh"]),
  ("Peter Marsh t/a Kestrel", ["marsh", "kestrel"]),
  ("Benjamin Cole trading as Quill", ["cole", "quill"]),
]

pub const everyone = List.filled_by(entities.size, at => Int(at))

pub const members: List<Text> = entities[..3].map(entity => entity.0)

// Looks past any note that `spelled` added.
pub fn entity_of(written: Str) -> Int {
  entities.find_last_where(entity => written.starts_with(entity.0)) else panic("the model wrote it")
}

// These differ only in their notes.
const namesakes: List<(Int, Int)> = [
  (entity_of("Vale Ltd"), entity_of("Vale Ltd t/a Bolt")),
  (entity_of("Peter Marsh"), entity_of("Peter Marsh t/a Kestrel")),
]

pub fn are_namesakes(a: Int, b: Int) -> Bool { namesakes.has((min(a, b), max(a, b))) }

pub fn are_similar(a: Int, b: Int) -> Bool { entities[a].1.any(stem => entities[b].1.has(stem)) }

// Marks are 0 for clear, 1 for a barrier, 2 for review and 3 for a bar.
pub const mark_names: List<Text> = ["clear", "needs_barrier", "needs_review", "barred"]

// README.md's table, with the barrister's own mark and a colleague's.
pub table Row             | own: Int | colleague: Int | is_fixed: Bool {
  harmless                | 0        | 0              | true
  against_current_client  | 3        | 1              | true
  in_person               | 3        | 1              | true
  against_recent_client   | 3        | 1              | false
  against_past_client     | 2        | 0              | false
  for_current_opponent    | 2        | 1              | false
  current_client_involved | 2        | 1              | false
  former_client_involved  | 2        | 0              | false
  other_involvement       | 2        | 0              | false
  office_held             | 3        | 1              | false
  financial_interest      | 3        | 0              | false
  relative                | 3        | 0              | false
  social_tie              | 2        | 0              | false
}

pub data Mention { entity: Int, role: Role }

// A day is a number such as 20270107.
pub data Case { holders: List<Int>, walled_off: List<Int>, parties: List<Mention>, closed: Int? }

pub data Interest { holder: Int, entity: Int, tie: Tie }

pub data ChangedRow { row: Row, own: Int, colleague: Int }

pub data World {
  today: Int,
  parties: List<Mention>,
  cases: List<Case>,
  interests: List<Interest>,
  renamed: List<(Int, Int)>,
  owns: List<(Int, Int)>,
  family_can_bar: Bool,
  lookback_years: Int?,
  changed_rows: List<ChangedRow>,
}

fn draw_mentions(edit rng: random.Rng, cast: [Int], count: Int) -> List<Mention> {
  List.filled_by(count, _ => Mention {
    entity: pick(edit rng, cast),
    role: pick(edit rng, Role.all),
  })
}

// The days fall on and around the ends of each lookback period that's drawn.
fn draw_day(edit rng: random.Rng, years_ago: [Int]) -> Int {
  (2027 - pick(edit rng, years_ago)) * 10000 + pick(edit rng, [106, 107, 108, 1201])
}

fn draw_policy_changes(edit rng: random.Rng) -> List<ChangedRow> {
  rows = rng.sample(Row.all.filter(row => not row.is_fixed), pick(edit rng, [0, 0, 3, 10]))
  rows.map(row => ChangedRow { row, own: 2 + rng.below(2), colleague: rng.below(3) })
}

// A name may be repeated, and may be one of the matter's own barristers.
fn draw_walls(edit rng: random.Rng) -> List<Int> {
  List.filled_by(pick(edit rng, [0, 0, 0, 1, 2, 3]), _ => rng.below(members.size))
}

pub fn World.draw_any(edit rng: random.Rng) -> World {
  // With fewer names to go round, more of them are linked.
  cast = rng.sample(everyone, 4 + rng.below(entities.size - 3))
  var parties = draw_mentions(edit rng, cast, 1 + rng.below(4))
  parties[rng.below(parties.size)].role = :client
  World {
    today: draw_day(edit rng, [0]),
    parties,
    cases: List.filled_by(rng.below(4), _ => Case {
      holders: rng.sample([0, 1, 2], pick(edit rng, [1, 1, 2, 3])),
      walled_off: draw_walls(edit rng),
      parties: draw_mentions(edit rng, cast, 1 + rng.below(3)),
      closed: if rng.below(4) == 0 { none } else { draw_day(edit rng, [-1, 0, 1, 6, 10, 30]) },
    }),
    interests: List.filled_by(rng.below(3), _ => Interest {
      holder: rng.below(3),
      entity: pick(edit rng, cast),
      tie: pick(edit rng, Tie.all),
    }),
    renamed: List.filled_by(rng.below(4), _ => (pick(edit rng, cast), pick(edit rng, cast))),
    owns: List.filled_by(rng.below(5), _ => (pick(edit rng, cast), pick(edit rng, cast))),
    family_can_bar: rng.below(2) == 0,
    lookback_years: if rng.below(2) == 0 { none } else { pick(edit rng, [0, 1, 10]) },
    changed_rows: draw_policy_changes(edit rng),
  }
}

pub fn World.lists_someone_twice(self) -> Bool {
  // A title doesn't make another person of a barrister, even in the former names.
  untitled = World {
    ..self,
    renamed: @renamed + [(entity_of("Dr Asha Rao"), entity_of("Asha Rao"))],
  }

  everyone[..members.size].any(member => {
    untitled.closure(member, false).count(other => other < members.size) > 1
  })
}

pub fn Case.lacks_client(self) -> Bool {
  roles = @parties.map(party => party.role)
  roles.has(:opponent) and not roles.has(:client)
}

pub fn World.opposes_own_client(self) -> Bool {
  @parties.any(
    party => party.role == :client and @parties.has(Mention { ..party, role: :opponent })
  )
}

// Draws records and an instruction that are accepted.
pub fn World.draw(edit rng: random.Rng) -> World {
  loop {
    var world = World.draw_any(edit rng)
    for edit case in world.cases {
      if case.lacks_client() {
        case.parties.push(Mention { entity: pick(edit rng, everyone), role: :client })
      }
    }

    if not world.lists_someone_twice() and not world.opposes_own_client() { return world }
  }
}

// Changes the date, the policy or some of the records, but not the parties.
pub fn World.changed(self, edit rng: random.Rng) -> World {
  other = World.draw(edit rng)
  match rng.below(7) {
    0 => World { ..self, today: other.today, lookback_years: other.lookback_years }
    1 => World { ..self, family_can_bar: not @family_can_bar, changed_rows: other.changed_rows }
    2 => World { ..self, renamed: other.renamed }
    3 => World { ..self, owns: @owns + other.owns }
    4 => World { ..self, cases: @cases + other.cases, interests: other.interests }
    5 => World {
      ..self,
      cases: @cases.map(case => Case { ..case, walled_off: draw_walls(edit rng) }),
    }
    else => World { ..self, cases: @cases.map(case => Case { ..case, holders: [rng.below(3)] }) }
  }
}

// The entity's names, and with `upward`, those of all that own it.
fn World.closure(self, entity: Int, upward: Bool) -> List<Int> {
  var found: List<Int> = [entity]
  for _ in 0..@renamed.size + @owns.size {
    for (a, b) in @renamed {
      if found.has(a) or found.has(b) {
        _ = found.push_unique(a)
        _ = found.push_unique(b)
      }
    }

    for (owner, owned) in @owns {
      if upward and found.has(owned) { _ = found.push_unique(owner) }
    }
  }

  found
}

fn World.are_family(self, a: Int, b: Int) -> Bool {
  owners = @closure(b, true)
  @closure(a, true).any(owner => owners.has(owner))
}

fn World.family_of(self, entity: Int) -> List<Int> {
  everyone.filter(other => @are_family(entity, other))
}

fn World.is_registered(self, entity: Int) -> Bool {
  (@renamed + @owns).any(((a, b)) => a == entity or b == entity)
}

// The names that at least one tie leads to, if names that differ only in their notes are one.
pub fn World.kin_past_notes(self, entity: Int) -> List<Int> {
  var kin = List<Int>()
  for start in everyone {
    if start != entity and not are_namesakes(start, entity) { continue }
    bridges = namesakes.filter(((a, b)) => {
      a != start and b != start and @is_registered(a) and @is_registered(b)
    })

    bridged = World { ..self, renamed: @renamed + bridges }
    kin += bridged.family_of(start).filter(far => far != start)
  }

  kin
}

// The registered names outside the party's family that are similar to one of `near`.
fn World.look_alikes(self, near: [Int], certain: [Int]) -> List<Int> {
  everyone.filter(twin => {
    @is_registered(twin)
      and not certain.has(twin)
      and near.any(one => one != twin and are_similar(one, twin))
  })
}

// The names that family ties and up to two likenesses lead to, but never two likenesses in a row.
fn World.possible_links(self, party: Int) -> List<Int> {
  certain = @family_of(party)
  near = certain
    + @kin_past_notes(party)
    + everyone.filter(one => @is_registered(one) and are_namesakes(one, party))
  past_one = near + @look_alikes(near, certain).flat_map(twin => @kin_past_notes(twin))

  // A look-alike's two names are tied, so a likeness to either leads on to the other.
  near_stems = near.flat_map(one => entities[one].1)
  other_names = @look_alikes(near, certain).flat_map(twin => {
    stems = entities[twin].1
    stems.filter(stem => stems.any(alike => alike != stem and near_stems.has(alike)))
  })

  by_other_name = everyone.filter(entity => entities[entity].1.any(stem => other_names.has(stem)))
  twins = @look_alikes(past_one, certain)
    + by_other_name.filter(twin => @is_registered(twin) and not certain.has(twin))
  past_two = twins + twins.flat_map(twin => @kin_past_notes(twin))
  everyone.filter(entity => {
    past_one.any(one => are_similar(one, entity))
      or by_other_name.has(entity)
      or past_two.any(one => one == entity or are_namesakes(one, entity))
  })
}

// True if any chain of ties and likenesses, however long, joins the entity to a party.
pub fn World.is_near_a_party(self, entity: Int) -> Bool {
  var near = @parties.map(party => party.entity), at = 0
  ties = @renamed + @owns
  while at < near.size {
    for other in everyone {
      is_tied = ties.has((near[at], other)) or ties.has((other, near[at]))
      if is_tied or are_similar(near[at], other) { _ = near.push_unique(other) }
    }

    at += 1
  }

  near.has(entity)
}

// Each pair of similar names which, if they were one, would join the two families.
pub fn World.likenesses(self, party: Int, entity: Int) -> List<(Int, Int)> {
  certain = @family_of(party)
  others = @family_of(entity).filter(far => not certain.has(far))
  certain.flat_map(near => others.filter(far => are_similar(near, far)).map(far => (near, far)))
}

fn World.is_past(self, case: Case) -> Bool {
  (case.closed else @today) + (@lookback_years else 6) * 10000 < @today
}

fn World.row_of_case(self, now: Role, earlier: Role, case: Case) -> Row {
  closed = case.closed else @today
  is_current = closed >= @today
  is_past = @is_past(case)
  if now == earlier and now is :client | :opponent { return :harmless }
  if now == :opponent and earlier == :client {
    if is_current { return :against_current_client }
    return if is_past { :against_past_client } else { :against_recent_client }
  }

  if earlier == :client {
    return if is_current { :current_client_involved } else { :former_client_involved }
  }

  if now == :client and earlier == :opponent and is_current { return :for_current_opponent }
  if is_past { :harmless } else { :other_involvement }
}

table row_of_tie(tie: Tie) -> Row {
  :financial => :financial_interest
  :office    => :office_held
  :relative  => :relative
  :social    => :social_tie
}

// A place in the records, and what it would mean if a party were found there.
pub data Place {
  entity: Int,
  label: Text,
  holders: List<Int>,
  walled_off: List<Int> = [],
  row: Row,
  // All of the matter's parties, if it's current or recent.
  live_parties: List<Mention> = [],
}

// Returns each of the place's parties who may be the member, and whether they certainly are.
pub fn World.appearances(self, member: Int, place: Place) -> List<(Mention, Bool)> {
  bridges = namesakes.filter(((a, b)) => @is_registered(a) and @is_registered(b))
  names = World { ..self, renamed: @renamed + bridges }.closure(member, false)
  place.live_parties
    .filter(party => names.any(one => are_similar(one, party.entity)))
    .map(party => (party, @closure(member, false).has(party.entity)))
}

// Nobody can be shielded from their own matter.
pub fn Place.shields(self, member: Int) -> Bool {
  @walled_off.has(member) and not @holders.has(member)
}

fn World.places(self, role: Role) -> List<Place> {
  var places = List<Place>()
  for at, case in @cases {
    for earlier in case.parties {
      places.push(Place {
        entity: earlier.entity,
        label: "{earlier.role.name} in M-{at}",
        holders: case.holders,
        walled_off: case.walled_off,
        row: @row_of_case(role, earlier.role, case),
        live_parties: if @is_past(case) { [] } else { case.parties },
      })
    }
  }

  for interest in @interests {
    places.push(Place {
      entity: interest.entity,
      label: interest.tie.name,
      holders: [interest.holder],
      row: row_of_tie(interest.tie),
    })
  }

  for member in 0..members.size {
    places.push(Place { entity: member, label: "in person", holders: [member], row: :in_person })
  }

  places
}

// A match, in a form that both the model and a screening can give. `marks` has one for each member.
pub data Finding {
  party: Mention,
  entity: Int,
  label: Text,
  holders: List<Int>,
  certainty: Text,
  marks: List<Int>,
  // The members whom it also sends to review, as parties to its matter.
  litigants: List<Int> = [],
}

fn World.certainty(self, party: Int, entity: Int) -> Str {
  if @closure(party, false).has(entity) { return "same_party" }
  if @are_family(party, entity) { "same_family" } else { "uncertain" }
}

pub fn World.mark(self, certainty: Str, row: Row, is_own: Bool) -> Int {
  marks = @changed_rows.first_where(changed => changed.row == row)
    else ChangedRow { row, own: row.own, colleague: row.colleague }
  if_same = if is_own { marks.own } else { marks.colleague }
  match certainty {
    "same_party" => if_same
    "same_family" => if @family_can_bar { if_same } else { min(if_same, 2) }
    else => if is_own or if_same > 0 { 2 } else { 0 }
  }
}

pub fn World.findings(self) -> List<Finding> {
  var found = List<Finding>()
  for party in @parties {
    linked = @possible_links(party.entity)
    for place in @places(party.role).filter(one => linked.has(one.entity)) {
      certainty = @certainty(party.entity, place.entity)
      marks = List.filled_by(members.size, at => {
        if place.shields(at) { 0 } else { @mark(certainty, place.row, place.holders.has(at)) }
      })

      Place { entity, label, holders, .. } = place
      litigants = everyone[..members.size].filter(at => not @appearances(at, place).is_empty())
      found.push(Finding { party, entity, label, holders, certainty, marks, litigants })
    }
  }

  found
}

pub fn World.place_of(self, finding: Finding) -> Place {
  @places(finding.party.role).first_where(one => one.label == finding.label)
    else panic("every match is of a place")
}

pub fn worst_mark(found: [Finding], member: Int) -> Int {
  as_party = if found.any(finding => finding.litigants.has(member)) { 2 } else { 0 }
  max(found.map(finding => finding.marks[member]).max() else 0, as_party)
}
