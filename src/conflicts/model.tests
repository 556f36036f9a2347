// Compares whole screenings with a slow, plain model that calls nothing of the library's.
import json
import random
import ./answers { Topic }
import ./chambers { Chambers, Records }
import ./forms { Form, Question }
import ./helpers { answered, barrister, date, family, matter, name, pick, renaming }
import ./matches { Match }
import ./officer
import ./policy { Status }
import ./records { Connection, Instruction, Offer, Party, Role, Tie }
import ./screening { Screening }
import ./search { Certainty }
import ./sheets { Sheet }
import ./snapshots { Snapshot }
import ./worksheet

// A name is a position in this list. Two names are similar if they share a stem.
// No company begins with A, S or T, since as written, "t/a" and "as" could be its initials.
const entities: List<(Text, List<Text>)> = [
  ("Asha Rao", ["rao"]),
  ("Ben Cole", ["cole"]),
  ("Clara Okafor", ["okafor"]),
  ("Dr Asha Rao", ["rao"]),
  ("Kestrel Ltd", ["kestrel"]),
  ("Kestrel plc", ["kestrel"]),
  ("Bolt Ltd", ["bolt"]),
  ("Bolt plc", ["bolt"]),
  ("Quill Ltd", ["quill"]),
  ("Quill plc", ["quill"]),
  ("Vale Ltd", ["vale"]),
  ("Vale plc", ["vale"]),
  ("Zenith Ltd", ["zenith"]),
  ("Zenith plc", ["zenith"]),
  ("Orbit Ltd", ["orbit"]),
  ("Orbit plc", ["orbit"]),
  ("Vale Ltd t/a Bolt", ["vale", "bolt"]),
  ("Peter Marsh", ["marsh"]),
  ("Peter Marsh t/a Kestrel", ["marsh", "kestrel"]),
  ("Benjamin Cole trading as Quill", ["cole", "quill"]),
]

const everyone = List.filled_by(entities.size, at => Int(at))
const members: List<Text> = entities[..3].map(entity => entity.0)

// These differ only in their notes.
const namesakes: List<(Int, Int)> = [
  (entity_of("Vale Ltd"), entity_of("Vale Ltd t/a Bolt")),
  (entity_of("Peter Marsh"), entity_of("Peter Marsh t/a Kestrel")),
]

fn are_namesakes(a: Int, b: Int) -> Bool { namesakes.has((min(a, b), max(a, b))) }

fn are_similar(a: Int, b: Int) -> Bool { entities[a].1.any(stem => entities[b].1.has(stem)) }

// Marks are 0 for clear, 1 for a barrier, 2 for review and 3 for a bar.
const mark_names: List<Text> = ["clear", "needs_barrier", "needs_review", "barred"]

// README.md's table, with the barrister's own mark and a colleague's.
table Row                 | own: Int | colleague: Int | is_fixed: Bool {
  harmless                | 0        | 0              | true
  against_current_client  | 3        | 1              | true
  in_person               | 3        | 1              | true
  against_recent_client   | 3        | 1              | false
  against_past_client     | 2        | 0              | false
  for_current_opponent    | 2        | 1              | false
  current_client_involved | 2        | 1              | false
  former_client_involved  | 2        | 0              | false
  other_involvement       | 2        | 0              | false
  office_held             | 3        | 1              | false
  financial_interest      | 3        | 0              | false
  relative                | 3        | 0              | false
  social_tie              | 2        | 0              | false
}

data Mention { entity: Int, role: Role }

// A day is a number such as 20270107.
data Case { holders: List<Int>, walled_off: List<Int>, parties: List<Mention>, closed: Int? }
data Interest { holder: Int, entity: Int, tie: Tie }
data ChangedRow { row: Row, own: Int, colleague: Int }

data World {
  today: Int,
  parties: List<Mention>,
  cases: List<Case>,
  interests: List<Interest>,
  renamed: List<(Int, Int)>,
  owns: List<(Int, Int)>,
  family_can_bar: Bool,
  lookback_years: Int?,
  changed_rows: List<ChangedRow>,
}

fn draw_mentions(edit rng: random.Rng, cast: [Int], count: Int) -> List<Mention> {
  List.filled_by(count, _ => Mention {
    entity: pick(edit rng, cast),
    role: pick(edit rng, Role.all),
  })
}

// The days fall on and around the ends of each lookback period that's drawn.
fn draw_day(edit rng: random.Rng, years_ago: [Int]) -> Int {
  (2027 - pick(edit rng, years_ago)) * 10000 + pick(edit rng, [106, 107, 108, 1201])
}

fn draw_policy_changes(edit rng: random.Rng) -> List<ChangedRow> {
  rows = rng.sample(Row.all.filter(row => not row.is_fixed), pick(edit rng, [0, 0, 3, 10]))
  rows.map(row => ChangedRow { row, own: 2 + rng.below(2), colleague: rng.below(3) })
}

// A name may be repeated, and may be one of the matter's own barristers.
fn draw_walls(edit rng: random.Rng) -> List<Int> {
  List.filled_by(pick(edit rng, [0, 0, 0, 1, 2, 3]), _ => rng.below(members.size))
}

fn World.draw_any(edit rng: random.Rng) -> World {
  // With fewer names to go round, more of them are linked.
  cast = rng.sample(everyone, 4 + rng.below(entities.size - 3))
  var parties = draw_mentions(edit rng, cast, 1 + rng.below(4))
  parties[rng.below(parties.size)].role = :client
  World {
    today: draw_day(edit rng, [0]),
    parties,
    cases: List.filled_by(rng.below(4), _ => Case {
      holders: rng.sample([0, 1, 2], pick(edit rng, [1, 1, 2, 3])),
      walled_off: draw_walls(edit rng),
      parties: draw_mentions(edit rng, cast, 1 + rng.below(3)),
      closed: if rng.below(4) == 0 { none } else { draw_day(edit rng, [-1, 0, 1, 6, 10, 30]) },
    }),
    interests: List.filled_by(rng.below(3), _ => Interest {
      holder: rng.below(3),
      entity: pick(edit rng, cast),
      tie: pick(edit rng, Tie.all),
    }),
    renamed: List.filled_by(rng.below(4), _ => (pick(edit rng, cast), pick(edit rng, cast))),
    owns: List.filled_by(rng.below(5), _ => (pick(edit rng, cast), pick(edit rng, cast))),
    family_can_bar: rng.below(2) == 0,
    lookback_years: if rng.below(2) == 0 { none } else { pick(edit rng, [0, 1, 10]) },
    changed_rows: draw_policy_changes(edit rng),
  }
}

fn World.lists_someone_twice(self) -> Bool {
  // A title doesn't make another person of a barrister, even in the former names.
  untitled = World {
    ..self,
    renamed: @renamed + [(entity_of("Dr Asha Rao"), entity_of("Asha Rao"))],
  }

  everyone[..members.size].any(member => {
    untitled.closure(member, false).count(other => other < members.size) > 1
  })
}

fn Case.lacks_client(self) -> Bool {
  roles = @parties.map(party => party.role)
  roles.has(:opponent) and not roles.has(:client)
}

fn World.opposes_own_client(self) -> Bool {
  @parties.any(
    party => party.role == :client and @parties.has(Mention { ..party, role: :opponent })
  )
}

// Draws records and an instruction that are accepted.
fn World.draw(edit rng: random.Rng) -> World {
  loop {
    var world = World.draw_any(edit rng)
    for edit case in world.cases {
      if case.lacks_client() {
        case.parties.push(Mention { entity: pick(edit rng, everyone), role: :client })
      }
    }

    if not world.lists_someone_twice() and not world.opposes_own_client() { return world }
  }
}

// The entity's names, and with `upward`, those of all that own it.
fn World.closure(self, entity: Int, upward: Bool) -> List<Int> {
  var found: List<Int> = [entity]
  for _ in 0..@renamed.size + @owns.size {
    for (a, b) in @renamed {
      if found.has(a) or found.has(b) {
        _ = found.push_unique(a)
        _ = found.push_unique(b)
      }
    }

    for (owner, owned) in @owns {
      if upward and found.has(owned) { _ = found.push_unique(owner) }
    }
  }

  found
}

fn World.are_family(self, a: Int, b: Int) -> Bool {
  owners = @closure(b, true)
  @closure(a, true).any(owner => owners.has(owner))
}

fn World.family_of(self, entity: Int) -> List<Int> {
  everyone.filter(other => @are_family(entity, other))
}

fn World.is_registered(self, entity: Int) -> Bool {
  (@renamed + @owns).any(((a, b)) => a == entity or b == entity)
}

// The names that at least one tie leads to, if names that differ only in their notes are one.
fn World.kin_past_notes(self, entity: Int) -> List<Int> {
  var kin = List<Int>()
  for start in everyone {
    if start != entity and not are_namesakes(start, entity) { continue }
    bridges = namesakes.filter(((a, b)) => {
      a != start and b != start and @is_registered(a) and @is_registered(b)
    })

    bridged = World { ..self, renamed: @renamed + bridges }
    kin += bridged.family_of(start).filter(far => far != start)
  }

  kin
}

// The registered names outside the party's family that are similar to one of `near`.
fn World.look_alikes(self, near: [Int], certain: [Int]) -> List<Int> {
  everyone.filter(twin => {
    @is_registered(twin)
      and not certain.has(twin)
      and near.any(one => one != twin and are_similar(one, twin))
  })
}

// The names that family ties and up to two likenesses lead to, but never two likenesses in a row.
fn World.possible_links(self, party: Int) -> List<Int> {
  certain = @family_of(party)
  near = certain
    + @kin_past_notes(party)
    + everyone.filter(one => @is_registered(one) and are_namesakes(one, party))
  past_one = near + @look_alikes(near, certain).flat_map(twin => @kin_past_notes(twin))

  // A look-alike's two names are tied, so a likeness to either leads on to the other.
  near_stems = near.flat_map(one => entities[one].1)
  other_names = @look_alikes(near, certain).flat_map(twin => {
    stems = entities[twin].1
    stems.filter(stem => stems.any(alike => alike != stem and near_stems.has(alike)))
  })

  by_other_name = everyone.filter(entity => entities[entity].1.any(stem => other_names.has(stem)))
  twins = @look_alikes(past_one, certain)
    + by_other_name.filter(twin => @is_registered(twin) and not certain.has(twin))
  past_two = twins + twins.flat_map(twin => @kin_past_notes(twin))
  everyone.filter(entity => {
    past_one.any(one => are_similar(one, entity))
      or by_other_name.has(entity)
      or past_two.any(one => one == entity or are_namesakes(one, entity))
  })
}

fn World.is_past(self, case: Case) -> Bool {
  (case.closed else @today) + (@lookback_years else 6) * 10000 < @today
}

fn World.row_of_case(self, now: Role, earlier: Role, case: Case) -> Row {
  closed = case.closed else @today
  is_current = closed >= @today
  is_past = @is_past(case)
  if now == earlier and now is :client | :opponent { return :harmless }
  if now == :opponent and earlier == :client {
    if is_current { return :against_current_client }
    return if is_past { :against_past_client } else { :against_recent_client }
  }

  if earlier == :client {
    return if is_current { :current_client_involved } else { :former_client_involved }
  }

  if now == :client and earlier == :opponent and is_current { return :for_current_opponent }
  if is_past { :harmless } else { :other_involvement }
}

table row_of_tie(tie: Tie) -> Row {
  :financial => :financial_interest
  :office    => :office_held
  :relative  => :relative
  :social    => :social_tie
}

// A place in the records, and what it would mean if a party were found there.
data Place {
  entity: Int,
  label: Text,
  holders: List<Int>,
  walled_off: List<Int> = [],
  row: Row,
  // All of the matter's parties, if it's current or recent.
  live_parties: List<Mention> = [],
}

// Returns each of the place's parties who may be the member, and whether they certainly are.
fn World.appearances(self, member: Int, place: Place) -> List<(Mention, Bool)> {
  bridges = namesakes.filter(((a, b)) => @is_registered(a) and @is_registered(b))
  names = World { ..self, renamed: @renamed + bridges }.closure(member, false)
  place.live_parties
    .filter(party => names.any(one => are_similar(one, party.entity)))
    .map(party => (party, @closure(member, false).has(party.entity)))
}

// Nobody can be shielded from their own matter.
fn Place.shields(self, member: Int) -> Bool { @walled_off.has(member) and not @holders.has(member) }

fn World.places(self, role: Role) -> List<Place> {
  var places = List<Place>()
  for at, case in @cases {
    for earlier in case.parties {
      places.push(Place {
        entity: earlier.entity,
        label: "{earlier.role.name} in M-{at}",
        holders: case.holders,
        walled_off: case.walled_off,
        row: @row_of_case(role, earlier.role, case),
        live_parties: if @is_past(case) { [] } else { case.parties },
      })
    }
  }

  for interest in @interests {
    places.push(Place {
      entity: interest.entity,
      label: interest.tie.name,
      holders: [interest.holder],
      row: row_of_tie(interest.tie),
    })
  }

  for member in 0..members.size {
    places.push(Place { entity: member, label: "in person", holders: [member], row: :in_person })
  }

  places
}

// A match, in a form that both the model and a screening can give. `marks` has one for each member.
data Finding {
  party: Mention,
  entity: Int,
  label: Text,
  holders: List<Int>,
  certainty: Text,
  marks: List<Int>,
  // The members whom it also sends to review, as parties to its matter.
  litigants: List<Int> = [],
}

fn World.certainty(self, party: Int, entity: Int) -> Str {
  if @closure(party, false).has(entity) { return "same_party" }
  if @are_family(party, entity) { "same_family" } else { "uncertain" }
}

fn World.mark(self, certainty: Str, row: Row, is_own: Bool) -> Int {
  marks = @changed_rows.first_where(changed => changed.row == row)
    else ChangedRow { row, own: row.own, colleague: row.colleague }
  if_same = if is_own { marks.own } else { marks.colleague }
  match certainty {
    "same_party" => if_same
    "same_family" => if @family_can_bar { if_same } else { min(if_same, 2) }
    else => if is_own or if_same > 0 { 2 } else { 0 }
  }
}

fn World.findings(self) -> List<Finding> {
  var found = List<Finding>()
  for party in @parties {
    linked = @possible_links(party.entity)
    for place in @places(party.role).filter(one => linked.has(one.entity)) {
      certainty = @certainty(party.entity, place.entity)
      marks = List.filled_by(members.size, at => {
        if place.shields(at) { 0 } else { @mark(certainty, place.row, place.holders.has(at)) }
      })

      Place { entity, label, holders, .. } = place
      litigants = everyone[..members.size].filter(at => not @appearances(at, place).is_empty())
      found.push(Finding { party, entity, label, holders, certainty, marks, litigants })
    }
  }

  found
}

fn worst_mark(found: [Finding], member: Int) -> Int {
  as_party = if found.any(finding => finding.litigants.has(member)) { 2 } else { 0 }
  max(found.map(finding => finding.marks[member]).max() else 0, as_party)
}

// Looks past any note that `spelled` added.
fn entity_of(written: Str) -> Int {
  entities.find_last_where(entity => written.starts_with(entity.0)) else panic("the model wrote it")
}

// The marks come from the barristers' reasons, which are what the officer acts on.
fn findings_of(screened: Screening) -> List<Finding> {
  var found = screened.matches.map(one => Finding {
    party: Mention { entity: entity_of(one.party.name.written), role: one.party.role },
    entity: entity_of(one.recorded_name),
    label: match one.source {
      :matter(earlier) => "{earlier.role.name} in {earlier.reference}"
      :connection(tie) => tie.name
      :in_person => "in person"
    },
    holders: one.holders.map(holder => members.find(holder.written) else panic("it's a member")),
    certainty: one.link.certainty.name,
    marks: List.filled(members.size, 0),
  })

  for member, verdict in screened.verdicts {
    for reason in verdict.reasons {
      edit finding = found[reason.match_index]
      match reason.ground {
        :policy => finding.marks[member] += Int(reason.status)
        :lawsuit => finding.litigants.push(member)
      }
    }
  }

  found
}

fn in_order(found: [Finding]) -> List<Text> { found.map(finding => "{finding}").sorted() }

fn written_day(day: Int) -> Text {
  "{day / 10000}-{(day / 100 % 100).zero_pad(2)}-{(day % 100).zero_pad(2)}"
}

// The policy goes through JSON, so that its rows have to have the names that README.md gives them.
fn World.bare_records(self) -> Records {
  var fields = "\"family_can_bar\": {@family_can_bar}"
  if @lookback_years is some(years) { fields.add(", \"lookback_years\": {years}") }
  for changed in @changed_rows {
    rule = json.object()
      .put("own", mark_names[changed.own])
      .put("colleague", mark_names[changed.colleague])
    fields.add(", \"{changed.row.name}\": {rule.finish()}")
  }

  json.decode_strict<Records>(`{"barristers": [], "matters": [], "policy": {` + fields + "}}")
}

const sample_notes: List<Text> = ["[First Defendant]", "(Jersey)", "(in receivership"]

// Half of the time, adds one of `notes`. Each mention of an entity gets its own.
fn spelled(entity: Int, notes: [Text], edit rng: random.Rng) -> Text {
  if rng.below(2) == 0 and rng.choice(notes) is some(note) {
    "{entities[entity].0} {note}"
  } else {
    entities[entity].0
  }
}

fn spelled_parties(mentions: [Mention], notes: [Text], edit rng: random.Rng) -> List<Party> {
  mentions.map(one => Party { name: name(spelled(one.entity, notes, edit rng)), role: one.role })
}

fn World.screen(self, notes: [Text], edit rng: random.Rng, sheet: Form? = none) -> Screening {
  var supplied = Records { ..@bare_records(), barristers: members.map(member => barrister(member)) }
  for interest in @interests {
    entity = name(spelled(interest.entity, notes, edit rng))
    supplied.barristers[interest.holder].connections.push(Connection {
      name: entity,
      tie: interest.tie,
    })
  }

  for at, case in @cases {
    counsel = case.holders.map(holder => members[holder][..])
    var one = matter("M-{at}", counsel, [], case.closed.map(day => written_day(day)) else "")
    one.parties = spelled_parties(case.parties, notes, edit rng)
    one.walled_off = case.walled_off.map(member => name(members[member]))
    supplied.matters.push(one)
  }

  for (a, b) in @renamed {
    (now, former) = (spelled(a, notes, edit rng), spelled(b, notes, edit rng))
    supplied.former_names.push(renaming(now, [former]))
  }

  for (a, b) in @owns {
    (parent, subsidiary) = (spelled(a, notes, edit rng), spelled(b, notes, edit rng))
    supplied.families.push(family(parent, [subsidiary]))
  }

  parties = spelled_parties(@parties, notes, edit rng)
  offered = Instruction.new(Offer { name: "New", date: date(written_day(@today)), parties })
  form = sheet else return screening.screen(Chambers.new(supplied), offered)
  screening.review(Chambers.new(supplied), offered, Sheet.from_json(form.to_json()))
}

test "matches, reasons and marks agree with a plain model" (seed: u64) {
  var rng = random.new(seed)
  for _ in 0..20 {
    world = World.draw(edit rng)
    expected = world.findings()
    screened = world.screen([], edit rng)
    expect in_order(findings_of(screened)) == in_order(expected)
    expect screened.verdicts.map(verdict => Int(verdict.status))
      == List.filled_by(members.size, member => worst_mark(expected, member))
  }
}

test "only a barrister who is listed twice or a slip in the roles is refused" (seed: u64) {
  var rng = random.new(seed)
  for _ in 0..20 {
    world = World.draw_any(edit rng)
    if world.opposes_own_client() {
      expect world.screen([], edit rng) fails records.OpposesOwnClient { .. }
    } else if world.lists_someone_twice() {
      expect world.screen([], edit rng) fails chambers.Mistake.renamed_barrister(..)
    } else if world.cases.find_where(case => case.lacks_client()) is some(at) {
      expect world.screen([], edit rng) fails chambers.Mistake.no_client("M-{at}")
    } else {
      expect world.screen([], edit rng) succeeds
    }
  }
}

test "the officer is shown each reason once, with the one that sets the mark first" (seed: u64) {
  var rng = random.new(seed)
  world = World.draw(edit rng)
  screened = world.screen([], edit rng)
  found = findings_of(screened)
  var expected = List<Text>()
  for member, written in members {
    expected.push("{written}: {Status.all[worst_mark(found, member)].phrase}")
    if worst_mark(found, member) == 0 { expected.push("  no match affects this barrister") }
    for mark in reverse 1..=3 {
      for is_as_party in [false, true] {
        for at, finding in found {
          as_party = if finding.litigants.has(member) { 2 } else { 0 }
          if mark != (if is_as_party { as_party } else { finding.marks[member] }) { continue }
          whose = if finding.holders.has(member) { "own" } else { "colleague's" }
          expected.push("  [{at + 1}] {Status.all[mark].phrase}: {whose} ")
        }
      }
    }

    walled = found.filter(finding => world.place_of(finding).walled_off.has(member))
    for reference in Set.of(walled.filter_map(finding => finding.label.words().last())) {
      expected.push("  walled off from {reference}")
    }
  }

  report = officer.report(screened)
  lines = (report.cut_text("\nBarristers\n").1 else "").lines()
  expect lines.size == expected.size
  for at, line in lines { expect line.starts_with(expected[at]) }
}

// True if any chain of ties and likenesses, however long, joins the entity to a party.
fn World.is_near_a_party(self, entity: Int) -> Bool {
  var near = @parties.map(party => party.entity), at = 0
  ties = @renamed + @owns
  while at < near.size {
    for other in everyone {
      is_tied = ties.has((near[at], other)) or ties.has((other, near[at]))
      if is_tied or are_similar(near[at], other) { _ = near.push_unique(other) }
    }

    at += 1
  }

  near.has(entity)
}

// Says what was matched to what, but not how surely.
fn pairing(finding: Finding) -> Text {
  "{finding.party} with {finding.entity}, {finding.label} of {finding.holders}"
}

test "notes anywhere in the records hide no match, bar nobody and join no strangers" (seed: u64) {
  var rng = random.new(seed)
  for _ in 0..20 {
    world = World.draw(edit rng)
    expected = world.findings()
    screened = world.screen(sample_notes, edit rng)
    for member, verdict in screened.verdicts {
      // A note makes a match uncertain, which turns a barrier or a bar into a review.
      without_notes = worst_mark(expected, member)
      expect min(without_notes, 2) <= Int(verdict.status) <= max(without_notes, 2)
    }

    found = findings_of(screened)
    expect expected.map(pairing).filter(one => not found.map(pairing).has(one)) == []
    expect found.all(finding => world.is_near_a_party(finding.entity))
  }
}

test "the model's names are similar just when it says so, whatever their notes" {
  (a, b) = (each(everyone), each(everyone))
  for first in [Text("")] + sample_notes {
    for second in [Text("")] + sample_notes {
      (one, other) = ("{entities[a].0} {first}", "{entities[b].0} {second}")
      expect (one, other, name(one).resembles(name(other))) == (one, other, are_similar(a, b))
    }
  }
}

// A match as it stands: its entry in a report that had no sheet, less the number, and its concern.
data Stood { entry: Text, row: Row, holders: List<Int> }

fn World.place_of(self, finding: Finding) -> Place {
  @places(finding.party.role).first_where(one => one.label == finding.label)
    else panic("every match is of a place")
}

fn World.standing(self, screened: Screening) -> List<Stood> {
  listed = officer.report(screened).cut_text("\n\nBarristers\n").0
  entries = listed.split_text("\n[").map(entry => Text(entry.cut(']').1 else ""))
  found = findings_of(screened)
  List.filled_by(found.size, at => {
    Stood { entry: entries[at + 1], row: @place_of(found[at]).row, holders: found[at].holders }
  })
}

// A question on one match. `member` is none for "Who is this?".
data Asked {
  member: Int?,
  is_own: Bool,
  stood: Stood,
  certainty: Certainty,
  // How the member appears in the matter, if that's what the question is about.
  as_party: List<(Mention, Bool)>? = none,
}

fn who_is(stood: Stood) -> Asked {
  Asked { member: none, is_own: false, stood, certainty: :uncertain }
}

fn may_act(member: Int, stood: Stood, certainty: Certainty) -> Asked {
  Asked { member, is_own: stood.holders.has(member), stood, certainty }
}

fn Asked.question(self, found: Match) -> Question {
  about: Topic = match @member {
    none => :identity
    some(at) if @as_party is not none => :lawsuits_of(name(members[at]))
    some(at) if @is_own => :own_matches_of(name(members[at]))
    some(at) => :colleagues_matches_for(name(members[at]))
  }

  lawsuit = @as_party.map(all => all.map(((party, is_certain)) => {
    (who, verb) = (members[@member else 0], if is_certain { "is" } else { "may be" })
    "{who} {verb} a party, as {entities[party.entity].0} ({party.role.phrase})"
  }))

  Question { about, matches: [Snapshot { ..Snapshot.of(found, @certainty), lawsuit }] }
}

// The marks, the answers that haven't lapsed, and the open questions with their matches' positions.
data Outcome { marks: List<Int>, standing: List<Asked> = [], open: List<(Asked, Int)> = [] }

// `usual` is the mark if there's no answer.
fn Outcome.add(edit self, asked: Asked, at: Int, usual: Int, said: Map<Asked, Text>) {
  var mark = usual
  if asked.certainty != :uncertain { @standing.push(asked) }
  if asked.certainty != :uncertain and mark == 2 {
    if said.get(asked) is some(word) {
      mark = mark_names.find(word.replace("may_act", "clear")) else panic("it's a mark")
    } else {
      @open.push((asked, at))
    }
  }

  member = asked.member else panic("it's about a barrister")
  @marks[member] = max(@marks[member], mark)
}

fn World.outcome(self, screened: Screening, said: Map<Asked, Text>) -> Outcome {
  places = findings_of(screened).map(finding => @place_of(finding))
  var outcome = Outcome { marks: List.filled(members.size, 0) }
  for at, stood in @standing(screened) {
    var certainty = screened.matches[at].link.certainty
    if certainty == :uncertain {
      outcome.standing.push(who_is(stood))
      word = said.get(who_is(stood)) else "uncertain"
      if word == "uncertain" { outcome.open.push((who_is(stood), at)) }
      certainty = Certainty.from_name(word) else continue  // It's different.
    }

    for member in 0..members.size {
      usual = may_act(member, stood, certainty)
      by_policy = if places[at].shields(member) {
        0
      } else {
        @mark(certainty.name, stood.row, usual.is_own)
      }

      outcome.add(usual, at, by_policy, said)

      as_party = @appearances(member, places[at])
      if not as_party.is_empty() {
        outcome.add(Asked { ..usual, is_own: true, as_party }, at, 2, said)
      }
    }
  }

  open = outcome.open.filter(((asked, _)) => asked.member.map(at => outcome.marks[at]) != 3)
  Outcome { ..outcome, open }
}

// Answers some questions that a sheet would ask, and more that it wouldn't.
fn World.draw_answers(self, edit rng: random.Rng, edit said: Map<Asked, Text>, edit form: Form) {
  screened = @screen([], edit rng)
  places = findings_of(screened).map(finding => @place_of(finding))
  for at, stood in @standing(screened) {
    for _ in 0..11 {
      (member, certainty) = (rng.below(members.size), pick(edit rng, Certainty.all))
      as_party = @appearances(member, places[at])
      asked = match rng.below(11) {
        0 => who_is(stood)
        1 => Asked { ..who_is(stood), certainty }
        2 => Asked { member, is_own: not stood.holders.has(member), stood, certainty }
        3..=5 => Asked { member, is_own: true, stood, certainty, as_party }
        else => may_act(member, stood, certainty)
      }

      if said.has(asked) { continue }
      ruling = pick(edit rng, ["may_act", if asked.is_own { "barred" } else { "needs_barrier" }])
      identity = pick(edit rng, ["different", "same_party", "same_family"])
      word = if asked.member is none { identity } else { ruling }
      said[asked] = word
      form.questions.push(answered(asked.question(screened.matches[at]), word))
    }
  }
}

// Changes the date, the policy or some of the records, but not the parties.
fn World.changed(self, edit rng: random.Rng) -> World {
  other = World.draw(edit rng)
  match rng.below(7) {
    0 => World { ..self, today: other.today, lookback_years: other.lookback_years }
    1 => World { ..self, family_can_bar: not @family_can_bar, changed_rows: other.changed_rows }
    2 => World { ..self, renamed: other.renamed }
    3 => World { ..self, owns: @owns + other.owns }
    4 => World { ..self, cases: @cases + other.cases, interests: other.interests }
    5 => World {
      ..self,
      cases: @cases.map(case => Case { ..case, walled_off: draw_walls(edit rng) }),
    }
    else => World { ..self, cases: @cases.map(case => Case { ..case, holders: [rng.below(3)] }) }
  }
}

fn listings(questions: [Question]) -> List<Text> {
  questions.flat_map(one => one.matches.map(listed => "{one.about} {listed}")).sorted()
}

test "marks, lapses and open questions agree with a plain model as the facts change" (seed: u64) {
  var rng = random.new(seed)
  var world = World.draw(edit rng), said = Map<Asked, Text>()
  var form = worksheet.form(world.screen([], edit rng))
  for _ in 0..4 {
    unreviewed = world.screen([], edit rng)
    expected = world.outcome(unreviewed, said)
    reviewed = world.screen([], edit rng, form)
    expect reviewed.verdicts.map(verdict => Int(verdict.status)) == expected.marks

    form = worksheet.form(reviewed)
    kept = form.questions[..said.size]
    expect kept.map(one => one.answer) == said.values()
    expect kept.map(one => one.lapsed is none) == said.keys().map(one => expected.standing.has(one))

    var open = listings(expected.open.map(((asked, at)) => asked.question(unreviewed.matches[at])))
    open.dedup()
    expect listings(form.questions[said.size..]) == open

    world.draw_answers(edit rng, edit said, edit form)
    world = world.changed(edit rng)
  }
}

test "two rounds of answers finish any review, and lift no bar or barrier" (seed: u64) {
  var rng = random.new(seed)
  for _ in 0..5 {
    world = World.draw(edit rng)
    unreviewed = world.screen([], edit rng)
    var reviewed = unreviewed
    for _ in 0..2 {
      var form = worksheet.form(reviewed)
      for edit one in form.questions {
        if one.answer == "" { one = answered(one, pick(edit rng, one.choices).cut(':').0) }
      }

      reviewed = world.screen([], edit rng, form)
    }

    expect worksheet.form(reviewed).questions.all(one => one.answer != "" and one.lapsed is none)
    for at, verdict in reviewed.verdicts {
      expect verdict.status != :needs_review
      expect unreviewed.verdicts[at].reasons.all(reason => {
        reason.status == :needs_review or verdict.reasons.has(reason)
      })
    }
  }
}

test "a barrier only drops that barrister's reasons from a colleague's matter" (seed: u64) {
  var rng = random.new(seed)
  var world = World.draw(edit rng), said = Map<Asked, Text>()
  var form = worksheet.form(world.screen([], edit rng))
  world.draw_answers(edit rng, edit said, edit form)
  sheet: Form? = if rng.below(2) == 0 { none } else { form }
  before = world.screen([], edit rng, sheet)
  found = findings_of(before)

  for at, case in world.cases {
    member = rng.below(members.size)
    var walled = copy world
    walled.cases[at].walled_off.push(member)
    after = walled.screen([], edit rng, sheet)
    for other, was in before.verdicts {
      if other != member or case.holders.has(member) {
        expect after.verdicts[other] == was
      } else {
        expect after.verdicts[other].reasons == was.reasons.filter(
          reason => reason.ground == :lawsuit
            or not found[reason.match_index].label.ends_with(" M-{at}")
        )
      }
    }

    // The list of matches, and what has lapsed, stay as they were.
    expect officer.report(after).cut_text("\nBarristers\n").0.lines().filter(is_not_caveat)
      == officer.report(before).cut_text("\nBarristers\n").0.lines().filter(is_not_caveat)
  }
}

fn is_not_caveat(line: Str) -> Bool { not line.starts_with("    This has no effect") }

// One step of a route in the officer's report.
data Leg { from: Int, phrase: Text, to: Int }

const phrases: List<Text> = [
  "looks like", "was formerly", "was later", "is a parent of", "is a subsidiary of",
]

fn routes_in(stood: Stood, party: Str) -> List<List<Leg>> {
  lines = stood.entry.lines()
  lines[1..lines.size - 1].map(line => {
    var legs = List<Leg>()
    for words in line.trim_prefix("  {party} ").split_text(", which ") {
      phrase = phrases.first_where(one => words.starts_with(one)) else panic("it's a step")
      from = legs.last()?.to else entity_of(party)
      legs.push(Leg { from, phrase, to: entity_of(words[phrase.size + 1..]) })
    }

    legs
  })
}

fn World.bears_out(self, leg: Leg) -> Bool {
  match leg.phrase {
    "was formerly" => @renamed.has((leg.from, leg.to))
    "was later" => @renamed.has((leg.to, leg.from))
    "is a parent of" => @owns.has((leg.from, leg.to))
    "is a subsidiary of" => @owns.has((leg.to, leg.from))
    else => are_similar(leg.from, leg.to)
  }
}

// Each pair of similar names which, if they were one, would join the two families.
fn World.likenesses(self, party: Int, entity: Int) -> List<(Int, Int)> {
  certain = @family_of(party)
  others = @family_of(entity).filter(far => not certain.has(far))
  certain.flat_map(near => others.filter(far => are_similar(near, far)).map(far => (near, far)))
}

fn likenesses_on(route: [Leg]) -> List<(Int, Int)> {
  route.filter(leg => leg.phrase == "looks like").map(leg => (leg.from, leg.to))
}

test "an uncertain match shows each link of one likeness once, by a true route" (seed: u64) {
  var rng = random.new(seed)
  for _ in 0..20 {
    world = World.draw(edit rng)
    screened = world.screen([], edit rng)
    for at, stood in world.standing(screened) {
      one = screened.matches[at]
      if one.link.certainty != :uncertain { continue }
      (party, entity) = (one.party.name.written, entity_of(one.recorded_name))
      routes = routes_in(stood, party)
      expect not routes.is_empty()
      for route in routes {
        expect route.filter(leg => not world.bears_out(leg)) == [] and route.last()?.to == entity
      }

      shown = routes.map(route => likenesses_on(route))
      expect world.likenesses(entity_of(party), entity)
          .filter(pair => shown.count(pairs => pairs == [pair]) != 1)
        == []
    }
  }
}

// True if nothing but likenesses lead from the one entity to the other, or between namesakes.
fn compares(route: [Leg], near: Int, far: Int) -> Bool {
  var has_begun = false
  for leg in route {
    is_start = leg.from == near or are_namesakes(leg.from, near)
    has_begun = leg.phrase == "looks like" and (has_begun or is_start)
    if has_begun and (leg.to == far or are_namesakes(leg.to, far)) { return true }
  }

  false
}

test "notes anywhere in the records hide no link of one likeness from the officer" (seed: u64) {
  var rng = random.new(seed)
  for _ in 0..20 {
    world = World.draw(edit rng)
    screened = world.screen(sample_notes, edit rng)
    for at, stood in world.standing(screened) {
      one = screened.matches[at]
      (party, entity) = (entity_of(one.party.name.written), entity_of(one.recorded_name))

      // Where notes and ties already join two names, a second way past several notes needn't be
      // shown.
      joined = world.kin_past_notes(party)
        + everyone.filter(other => other == party or are_namesakes(other, party))
      if joined.has(entity) { continue }
      routes = routes_in(stood, one.party.name.written)
      hidden = world.likenesses(party, entity).filter(
        ((near, far)) => not joined.has(far) and not routes.any(route => compares(route, near, far))
      )
      expect hidden.map(((near, far)) => (entities[near].0, entities[far].0, stood.entry)) == []
    }
  }
}
