// Helpers that the library's tests share.
import random
import time
import ./chambers { Chambers, Records }
import ./forms { Form, Question }
import ./names { Name }
import ./policy { Policy, Rule, Status }
import ./records { Barrister, Connection, Instruction, Matter, Offer, Party, Role, Tie }
import ./register { Family, Renaming }
import ./screening { Screening }
import ./worksheet

pub fn name(written: Str) -> Name { Name.of(written) else panic("a test's name has a letter") }

// README.md's list of the words that work as "t/a" does.
pub const second_name_marks: List<Text> = [
  "t/a",
  "trading as",
  "t/as",
  "aka",
  "a.k.a.",
  "also known as",
  "formerly",
  "formerly known as",
  "on the application of",
  "oao",
]

// Draws one of README.md's honours, with or without dots.
pub fn draw_honour(edit rng: random.Rng) -> Text {
  honour = pick(edit rng, "KC QC MBE OBE CBE DBE KBE MP JP PhD FRCS".words().list())
  honour.chars.map(c => "{c}").join(pick(edit rng, ["", "", ".", ". "])) + pick(edit rng, ["", "."])
}

pub fn renaming(now: Str, formerly: [Str]) -> Renaming {
  Renaming { name: name(now), formerly: formerly.map(written => name(written)) }
}

pub fn family(parent: Str, subsidiaries: [Str]) -> Family {
  Family { parent: name(parent), subsidiaries: subsidiaries.map(written => name(written)) }
}

pub fn date(text: Str) -> time.Date { time.Date.read(text) else panic("a test's date is valid") }

pub fn barrister(written: Str, ties: [(Str, Tie)] = []) -> Barrister {
  connections = ties.map(((other, tie)) => Connection { name: name(other), tie })
  Barrister { name: name(written), connections }
}

fn parties(roles: [(Str, Role)]) -> List<Party> {
  roles.map(((written, role)) => Party { name: name(written), role })
}

// Makes an open matter, unless `closed` is given.
pub fn matter(reference: Str, counsel: [Str], roles: [(Str, Role)], closed: Str = "") -> Matter {
  Matter {
    reference,
    name: "Case {reference}",
    barristers: counsel.map(written => name(written)),
    parties: parties(roles),
    closed: if closed.is_empty() { none } else { date(closed) },
  }
}

pub fn instruction(client: Str, opponent: Str) -> Instruction {
  Instruction.new(Offer {
    name: "{client} v {opponent}",
    date: date("2027-01-07"),
    parties: parties([(client, :client), (opponent, :opponent)]),
  })
}

pub fn pick<T: Copy>(edit rng: random.Rng, choices: [T]) -> T { choices[rng.below(choices.size)] }

// Asha Rao has one open matter, for Zenith Marine Ltd, and Ben Cole has none.
pub fn zenith_records() -> Records {
  Records {
    barristers: [barrister("Asha Rao"), barrister("Ben Cole")],
    matters: [matter("2026/1", ["Asha Rao"], [("Zenith Marine Ltd", :client)])],
  }
}

// The same, with Clara Okafor as a third barrister.
pub fn with_clara() -> Records {
  Records {
    ..zenith_records(),
    barristers: zenith_records().barristers + [barrister("Clara Okafor")],
  }
}

// Peter Marsh is Asha Rao's relative, which bars her and sends Ben Cole to review.
pub fn relative_records() -> Records {
  Records {
    barristers: [barrister("Asha Rao", [("Peter Marsh", :relative)]), barrister("Ben Cole")],
    matters: [],
    policy: Policy { relative: Rule { own: :barred, colleague: :needs_review } },
  }
}

pub fn answered(question: Question, answer: Str) -> Question {
  Question { ..question, answer, author: "Jo Hart", date: "2027-01-08", reason: "I checked." }
}

pub fn screen_for(held: Records, client: Str, opponent: Str) -> Screening {
  screening.screen(Chambers.new(held), instruction(client, opponent))
}

// Screens an instruction from Quill Foods Ltd.
pub fn against(held: Records, opponent: Str = "Zenith Marine Ltd") -> Screening {
  screen_for(held, "Quill Foods Ltd", opponent)
}

// Returns the first sheet for such an instruction.
pub fn asked(held: Records, opponent: Str) -> Form { worksheet.form(against(held, opponent)) }

// Returns each barrister's mark, in the order in which they're listed.
pub fn marks(screened: Screening) -> List<Status> {
  screened.verdicts.map(verdict => verdict.status)
}
