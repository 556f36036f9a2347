// Compares whole screenings with a slow, plain model that calls nothing of the library's.
import random
import ./chambers { Chambers, Records }
import ./helpers { barrister, family, instruction, matter, name, renaming }
import ./policy { Policy }
import ./records { Connection, Role, Tie }
import ./screening

// A name is a position in this list. Each resembles its neighbor with the same stem, and no other.
const companies: List<Text> = [
  "Acme Ltd", "Acme plc", "Bolt Ltd", "Bolt plc", "Quill Ltd", "Quill plc",
  "Vale Ltd", "Vale plc", "Zenith Ltd", "Zenith plc", "Orbit Ltd", "Orbit plc",
]

const members: List<Text> = ["Asha Rao", "Ben Cole", "Clara Okafor"]

table Closing | date: Str {
  open        | ""
  recent      | "2021-01-07"
  old         | "2021-01-06"
}

data Case { holder: Int, company: Int, role: Role, closing: Closing }
data Interest { holder: Int, company: Int, tie: Tie }

data World {
  client: Int,
  opponent: Int,
  cases: List<Case>,
  interests: List<Interest>,
  renamed: List<(Int, Int)>,
  owns: List<(Int, Int)>,
  family_can_bar: Bool,
}

fn World.draw(edit rng: random.Rng) -> World {
  n = companies.size
  World {
    client: rng.below(n),
    opponent: rng.below(n),
    cases: List.filled_by(rng.below(4), _ => Case {
      holder: rng.below(3),
      company: rng.below(n),
      role: Role.all[rng.below(4)],
      closing: Closing.all[rng.below(3)],
    }),
    interests: List.filled_by(rng.below(2), _ => Interest {
      holder: rng.below(3),
      company: rng.below(n),
      tie: Tie.all[rng.below(4)],
    }),
    renamed: List.filled_by(rng.below(4), _ => (Int(rng.below(n)), Int(rng.below(n)))),
    owns: List.filled_by(rng.below(5), _ => (Int(rng.below(n)), Int(rng.below(n)))),
    family_can_bar: rng.below(2) == 0,
  }
}

// The company's names, and with `upward`, those of all that own it.
fn World.closure(self, company: Int, upward: Bool) -> List<Int> {
  var found: List<Int> = [company]
  for _ in 0..companies.size {
    for (a, b) in @renamed {
      if found.has(a) or found.has(b) {
        _ = found.push_unique(a)
        _ = found.push_unique(b)
      }
    }

    for (owner, owned) in @owns {
      if upward and found.has(owned) { _ = found.push_unique(owner) }
    }
  }

  found
}

fn World.are_family(self, a: Int, b: Int) -> Bool {
  owners = @closure(b, true)
  @closure(a, true).any(owner => owners.has(owner))
}

// True if family ties and likenesses lead from one to the other, but never two likenesses in a row.
fn World.may_be_linked(self, from: Int, to: Int) -> Bool {
  for near in 0..companies.size {
    if not @are_family(from, near) { continue }
    twin = near ^ 1
    if twin == to { return true }
    if @are_family(from, twin) { continue }
    for far in 0..companies.size {
      if far != twin and far / 2 == to / 2 and @are_family(twin, far) { return true }
    }
  }

  false
}

// Marks are 0 for clear, 1 for a barrier, 2 for review and 3 for a bar. Each pair is the
// barrister's own mark and a colleague's, from README.md's table.
fn case_marks(is_opponent: Bool, case: Case) -> (Int, Int) {
  if case.role == (if is_opponent { Role.opponent } else { Role.client }) { return (0, 0) }
  if case.role == :client {
    return if case.closing == :old { (2, 0) } else { (3, 1) }
  }

  if case.role == :opponent and case.closing == :open { return (2, 1) }
  if case.closing == :old { (0, 0) } else { (2, 0) }
}

table tie_marks(tie: Tie) -> (Int, Int) {
  :financial or :relative => (3, 0)
  :office                 => (3, 1)
  :social                 => (2, 0)
}

fn World.mark(self, party: Int, company: Int, marks: (Int, Int), is_own: Bool) -> Int {
  if_same = if is_own { marks.0 } else { marks.1 }
  if @closure(party, false).has(company) { return if_same }
  if @are_family(party, company) {
    return if @family_can_bar { if_same } else { min(if_same, 2) }
  }

  if @may_be_linked(party, company) and (is_own or if_same > 0) { 2 } else { 0 }
}

fn World.expected(self, member: Int) -> Int {
  var worst = 0
  for (party, is_opponent) in [(@client, false), (@opponent, true)] {
    for case in @cases {
      marks = case_marks(is_opponent, case)
      worst = max(worst, @mark(party, case.company, marks, case.holder == member))
    }

    for interest in @interests {
      marks = tie_marks(interest.tie)
      worst = max(worst, @mark(party, interest.company, marks, interest.holder == member))
    }
  }

  worst
}

// Half of the time, adds one of `notes`. Each mention of a company gets its own.
fn spelled(company: Int, notes: [Text], edit rng: random.Rng) -> Text {
  if rng.below(2) == 0 and rng.choice(notes) is some(note) {
    "{companies[company]} {note}"
  } else {
    companies[company]
  }
}

fn World.screen(self, notes: [Text], edit rng: random.Rng) -> screening.Screening {
  var supplied = Records {
    barristers: members.map(member => barrister(member)),
    matters: [],
    policy: Policy { family_can_bar: @family_can_bar },
  }

  for interest in @interests {
    company = name(spelled(interest.company, notes, edit rng))
    supplied.barristers[interest.holder].connections.push(Connection {
      name: company,
      tie: interest.tie,
    })
  }

  for at, case in @cases {
    company = spelled(case.company, notes, edit rng)
    supplied.matters.push(
      matter("M-{at}", [members[case.holder]], [(company, case.role)], case.closing.date)
    )
  }

  for (a, b) in @renamed {
    (now, former) = (spelled(a, notes, edit rng), spelled(b, notes, edit rng))
    supplied.former_names.push(renaming(now, [former]))
  }

  for (a, b) in @owns {
    (parent, subsidiary) = (spelled(a, notes, edit rng), spelled(b, notes, edit rng))
    supplied.families.push(family(parent, [subsidiary]))
  }

  (client, opponent) = (spelled(@client, notes, edit rng), spelled(@opponent, notes, edit rng))
  screening.screen(Chambers.new(supplied), instruction(client, opponent))
}

test "screening agrees with a plain model" (seed: u64) {
  var rng = random.new(seed)
  for _ in 0..20 {
    world = World.draw(edit rng)
    expect world.screen([], edit rng).verdicts.map(verdict => Int(verdict.status))
      == List.filled_by(members.size, member => world.expected(member))
  }
}

// True if any chain of ties and likenesses, however long, joins the company to either party.
fn World.is_near_a_party(self, company: Int) -> Bool {
  var stems: List<Int> = [@client / 2, @opponent / 2]
  for _ in 0..companies.size {
    for (a, b) in @renamed + @owns {
      if stems.has(a / 2) or stems.has(b / 2) {
        _ = stems.push_unique(a / 2)
        _ = stems.push_unique(b / 2)
      }
    }
  }

  stems.has(company / 2)
}

test "notes anywhere in the records clear nobody, bar nobody and join no strangers" (seed: u64) {
  notes: List<Text> = ["[First Defendant]", "(Jersey)", "(in receivership"]
  var rng = random.new(seed)
  for _ in 0..20 {
    world = World.draw(edit rng)
    screened = world.screen(notes, edit rng)
    for member, verdict in screened.verdicts {
      // A note makes a match uncertain, which turns a barrier or a bar into a review.
      without_notes = world.expected(member)
      expect min(without_notes, 2) <= Int(verdict.status) <= max(without_notes, 2)
    }

    for found in screened.matches {
      company = companies.find_where(plain => found.recorded_name.starts_with(plain))
      expect company is some(at) and world.is_near_a_party(at)
    }
  }
}
