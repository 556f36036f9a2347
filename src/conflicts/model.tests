// Compares whole screenings with a slow, plain model that calls nothing of the library's.
import random
import ./chambers { Chambers, Records }
import ./helpers { barrister, family, instruction, matter, renaming }
import ./policy { Policy }
import ./records { Role, Tie }
import ./screening

// A name is a position in this list. Each resembles its neighbor with the same stem, and no other.
const companies: List<Text> = [
  "Acme Ltd", "Acme plc", "Bolt Ltd", "Bolt plc", "Quill Ltd", "Quill plc",
  "Vale Ltd", "Vale plc", "Zenith Ltd", "Zenith plc", "Orbit Ltd", "Orbit plc",
]

const members: List<Text> = ["Asha Rao", "Ben Cole", "Clara Okafor"]

table Closing | date: Str {
  open        | ""
  recent      | "2021-01-07"
  old         | "2021-01-06"
}

data Case { holder: Int, company: Int, role: Role, closing: Closing }
data Interest { holder: Int, company: Int, tie: Tie }

data World {
  client: Int,
  opponent: Int,
  cases: List<Case>,
  interests: List<Interest>,
  renamed: List<(Int, Int)>,
  owns: List<(Int, Int)>,
  family_can_bar: Bool,
}

fn World.draw(edit rng: random.Rng) -> World {
  n = companies.size
  World {
    client: rng.below(n),
    opponent: rng.below(n),
    cases: List.filled_by(rng.below(4), _ => Case {
      holder: rng.below(3),
      company: rng.below(n),
      role: Role.all[rng.below(4)],
      closing: Closing.all[rng.below(3)],
    }),
    interests: List.filled_by(rng.below(2), _ => Interest {
      holder: rng.below(3),
      company: rng.below(n),
      tie: Tie.all[rng.below(4)],
    }),
    renamed: List.filled_by(rng.below(4), _ => (Int(rng.below(n)), Int(rng.below(n)))),
    owns: List.filled_by(rng.below(5), _ => (Int(rng.below(n)), Int(rng.below(n)))),
    family_can_bar: rng.below(2) == 0,
  }
}

// The company's names, and with `upward`, those of all that own it.
fn World.closure(self, company: Int, upward: Bool) -> List<Int> {
  var found: List<Int> = [company]
  for _ in 0..companies.size {
    for (a, b) in @renamed {
      if found.has(a) or found.has(b) {
        _ = found.push_unique(a)
        _ = found.push_unique(b)
      }
    }

    for (owner, owned) in @owns {
      if upward and found.has(owned) { _ = found.push_unique(owner) }
    }
  }

  found
}

fn World.are_family(self, a: Int, b: Int) -> Bool {
  owners = @closure(b, true)
  @closure(a, true).any(owner => owners.has(owner))
}

// True if family ties and likenesses lead from one to the other, but never two likenesses in a row.
fn World.may_be_linked(self, from: Int, to: Int) -> Bool {
  for near in 0..companies.size {
    if not @are_family(from, near) { continue }
    twin = near ^ 1
    if twin == to { return true }
    if @are_family(from, twin) { continue }
    for far in 0..companies.size {
      if far != twin and far / 2 == to / 2 and @are_family(twin, far) { return true }
    }
  }

  false
}

// Marks are 0 for clear, 1 for a barrier, 2 for review and 3 for a bar. Each pair is the
// barrister's own mark and a colleague's, from README.md's table.
fn case_marks(is_opponent: Bool, case: Case) -> (Int, Int) {
  if case.role == (if is_opponent { Role.opponent } else { Role.client }) { return (0, 0) }
  if case.role == :client {
    return if case.closing == :old { (2, 0) } else { (3, 1) }
  }

  if case.role == :opponent and case.closing == :open { return (2, 1) }
  if case.closing == :old { (0, 0) } else { (2, 0) }
}

table tie_marks(tie: Tie) -> (Int, Int) {
  :financial or :relative => (3, 0)
  :office                 => (3, 1)
  :social                 => (2, 0)
}

fn World.mark(self, party: Int, company: Int, marks: (Int, Int), is_own: Bool) -> Int {
  if_same = if is_own { marks.0 } else { marks.1 }
  if @closure(party, false).has(company) { return if_same }
  if @are_family(party, company) {
    return if @family_can_bar { if_same } else { min(if_same, 2) }
  }

  if @may_be_linked(party, company) and (is_own or if_same > 0) { 2 } else { 0 }
}

fn World.expected(self, member: Int) -> Int {
  var worst = 0
  for (party, is_opponent) in [(@client, false), (@opponent, true)] {
    for case in @cases {
      marks = case_marks(is_opponent, case)
      worst = max(worst, @mark(party, case.company, marks, case.holder == member))
    }

    for interest in @interests {
      marks = tie_marks(interest.tie)
      worst = max(worst, @mark(party, interest.company, marks, interest.holder == member))
    }
  }

  worst
}

fn World.records(self) -> Records {
  Records {
    barristers: List.filled_by(members.size, member => {
      own = @interests.filter(interest => interest.holder == member)
      barrister(
        members[member],
        own.map(interest => (companies[interest.company][..], interest.tie)),
      )
    }),
    matters: List.filled_by(@cases.size, at => {
      case = @cases[at]
      matter(
        "M-{at}",
        [members[case.holder]],
        [(companies[case.company], case.role)],
        case.closing.date,
      )
    }),
    former_names: @renamed.map(((a, b)) => renaming(companies[a], [companies[b]])),
    families: @owns.map(((a, b)) => family(companies[a], [companies[b]])),
    policy: Policy { family_can_bar: @family_can_bar },
  }
}

test "screening agrees with a plain model" (seed: u64) {
  var rng = random.new(seed)
  for _ in 0..20 {
    world = World.draw(edit rng)
    offered = instruction(companies[world.client], companies[world.opponent])
    verdicts = screening.screen(Chambers.new(world.records()), offered).verdicts
    expect verdicts.map(verdict => Int(verdict.status))
      == List.filled_by(members.size, member => world.expected(member))
  }
}
