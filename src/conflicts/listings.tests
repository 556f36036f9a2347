// However a barrister is styled, they mustn't become their own colleague.
import random
import ./chambers { Chambers, Records }
import ./helpers { barrister, draw_honour, instruction, matter, pick, renaming, second_name_marks }
import ./register { Renaming }
import ./screening

// This list is README.md's, and not the code's.
const titles = "Mr Mrs Ms Miss Mx Dr Doctor Prof Professor Sir Dame Lord Lady Baron Baroness Rev"
  + " Hon Messrs Captain Major Colonel Sergeant Inspector PC DC Councillor Cllr Judge"

// Each is a different person, with the note that's beside their name. Many have a word that could
// be taken for a title, an honour, a legal form or filler.
const people: List<(Text, Text)> = [
  ("Asha Rao", ""),
  ("Asha Rao", " (2019 call)"),
  ("Asha Rao", " [2004 call]"),
  ("Asha Meena Rao", ""),
  ("Asha J.P. Rao", ""),
  ("K.C. Rao", ""),
  ("Rao", ""),
  ("Rao, A.", ""),
  ("Rao, A.J.P.", ""),
  ("Ben Cole", ""),
  ("Ben Cole Jr", ""),
  ("Ben Cole Sr", ""),
  ("Ben Major Cole", ""),
  ("Ben Lord", ""),
  ("Ben Judge", ""),
  ("Ben Holding", ""),
  ("Lord", ""),
  ("Judge", ""),
  ("Pedro Sá", ""),
  ("A.G. Smith", ""),
  ("The Anh Nguyen", ""),
]

// Adds up to two titles, and up to two honours on each side of the note.
fn styled(edit rng: random.Rng, person: (Text, Text)) -> Text {
  var text = person.0
  for _ in 0..rng.below(3) {
    title = pick(edit rng, titles.words().list())
    text = "{pick(edit rng, ["", "", "The "])}{title}{pick(edit rng, ["", "."])} {text}"
  }

  for after in [person.1, ""] {
    for _ in 0..rng.below(3) {
      text.add(pick(edit rng, [" ", ", "]) + draw_honour(edit rng))
    }

    text.add(after)
  }

  text
}

// Returns the second barrister's mark against the first one's client, unless the list is refused.
fn outcome(first: Str, second: Str, former_names: [Renaming] = []) -> Text {
  supplied = Records {
    barristers: [barrister(first), barrister(second)],
    matters: [matter("M-1", [first], [("Zenith Ltd", :client)])],
    former_names: copy former_names,
  }

  checked = Chambers.new(supplied) catch _ { return "refused" }
  screening.screen(checked, instruction("Quill Ltd", "Zenith Ltd")).verdicts[1].status.name
}

test "titles and honours never split one barrister, and never join two" (seed: u64) {
  var rng = random.new(seed)
  for person in people {
    (first, again) = (styled(edit rng, person), styled(edit rng, person))
    expect (first, again, outcome(first, again)) == (first, again, "refused")

    for colleague in rng.sample(people.filter(other => other != person), 3) {
      second = styled(edit rng, colleague)
      expect (first, second, outcome(first, second)) == (first, second, "needs_barrier")
    }
  }
}

test "nor do they split a barrister who has changed their name" (seed: u64) {
  var rng = random.new(seed)
  for _ in 0..10 {
    // Each of the names is written twice, in two styles.
    written = rng.sample(people, 2 + rng.below(2))
      .flat_map(person => { List.filled_by(2, _ => styled(edit rng, person)) })

    changes = written[1..written.size - 1].chunks(2).map(pair => renaming(pair[1], [pair[0]]))
    expect (written, outcome(written[0], written[written.size - 1], changes))
      == (written, "refused")
  }
}

test "a barrister's second name can't be another's name" {
  expect outcome("Asha Rao", "Asha Cole (formerly Asha Rao)") == "refused"
  expect outcome("Asha Rao", "Asha Cole KC (aka Dr Asha Rao)") == "refused"
  expect outcome("Asha Rao (aka Asha Mehta)", "Asha Cole (formerly Asha Rao)") == "refused"
  expect outcome("Asha Rao", "Asha Cole (formerly Asha Mehta)") == "needs_barrier"
  expect outcome("Asha Rao (2019 call)", "Asha Cole (formerly Asha Rao)") == "needs_barrier"
  expect outcome("Asha Rao KC (formerly Asha Rao QC)", "Ben Cole") == "needs_barrier"
}

test "second names that are only indirectly linked are accepted" {
  renamed = "Asha Cole (formerly Asha Mehta)"
  expect outcome("Asha Rao", "Asha Cole (formerly Rao)") == "needs_barrier"
  expect outcome("Asha Rao (formerly Asha Mehta)", renamed) == "needs_barrier"
  expect outcome("Asha Rao", renamed, [renaming("Asha Rao", ["Asha Mehta"])]) == "needs_barrier"
}

test "no mark, title or honour hides that a second name is listed" (seed: u64) {
  var rng = random.new(seed)
  for person in people {
    (open, close) = pick(edit rng, [("(", ")"), ("[", "] KC"), ("", ""), ("(", "")])
    start = "{styled(edit rng, ("Clara Okafor", ""))} {open}{pick(edit rng, second_name_marks)}"
    (listed, renamed) = (styled(edit rng, person), "{start} {styled(edit rng, person)}{close}")
    orders = [(listed, renamed), (renamed, listed)]
    expect orders.filter(((first, second)) => outcome(first, second) != "refused") == []
    expect outcome(listed, "{start} {styled(edit rng, ("Olga Petrov", ""))}{close}")
      == "needs_barrier"
  }
}
