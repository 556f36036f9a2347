import ./chambers { Records }
import ./helpers { answered, asked, family, name, relative_records, zenith_records }
import ./records { Offer, Party }

fn zenith_form() -> Form { asked(zenith_records(), "Zenith Marine plc") }

// Returns what's wrong with a sheet that has these questions, or else how many answers it has.
fn outcome(questions: [Question]) -> Text {
  sheet = Sheet.new(Form { ..zenith_form(), questions: copy questions }) catch e {
    :in_question(number, _, slip) = e else panic("only a question is at fault")
    return "{number} {slip}"
  }

  "{sheet.replies.size} answered"
}

test "each question takes just the answers that it offers" {
  owned = Records { ..zenith_records(), families: [family("Orbit", ["Zenith Marine Ltd"])] }
  (form, offered) = each(
    (zenith_form(), "different, same_party, same_family"),
    (asked(owned, "Orbit"), "may_act, barred"),
    (asked(relative_records(), "Peter Marsh"), "may_act, needs_barrier"),
  )

  word = each(Decision.all.map(one => Text(one.name)) + ["", "clear", "Different", "uncertain"])
  is_offered = offered.split_text(", ").has(word)
  expect outcome([answered(form.questions[0], word)])
    == if is_offered { "1 answered" } else { "1 needs one of these answers: {offered}" }
}

test "an answer needs an author, a date, a reason and a match" {
  good = answered(zenith_form().questions[0], "different")
  blank = each("", "   ", "\t\n", "\u{a0}\u{200b}\u{ad}")
  expect outcome([Question { ..good, author: blank }]) == "1 needs an author"
  expect outcome([Question { ..good, reason: blank }]) == "1 needs a reason"
  expect outcome([Question { ..good, date: each(blank, "2027-02-30", "today") }])
    == "1 needs a date, such as 2026-01-02"
  expect outcome([Question { ..good, matches: [] }]) == "1 lists no match"
  expect outcome([Question { ..good, answer: blank, reason: blank }]) == "0 answered"
}

test "a question can't be answered twice for one match, even the same way" {
  open = zenith_form().questions[0]
  good = answered(open, "different")
  expect outcome([good, open, answered(open, each("different", "same_party"))])
    == "3 has already been answered for a match of Zenith Marine plc to Zenith Marine Ltd"
  expect outcome([open, Question { ..good, matches: good.matches + good.matches }]) == "1 answered"
}

test "another spelling of a barrister's name doesn't make another question" {
  first = answered(asked(relative_records(), "Peter Marsh").questions[0], "may_act")
  again = Question { ..first, about: :colleagues_matches_for(name("BEN COLE")) }
  other = Question { ..first, about: :colleagues_matches_for(name("Clara Okafor")) }
  expect outcome([first, again]).starts_with("2 has already been answered")
  expect outcome([first, other]) == "2 answered"
}

test "a sheet is for one name and one set of clients, in any order and spelling" {
  sheet = Sheet.new(Form {
    instruction: "New",
    clients: [name("Quill Ltd"), name("Vale")],
    questions: [],
  })

  (title, clients, is_accepted) = each(
    ("New", "VALE,Quill Limited,Vale", true),
    ("Newer", "Quill Ltd,Vale", false),
    ("New", "Quill Ltd", false),
    ("New", "Quill plc,Vale", false),
    ("New", "Quill Ltd,Vale,Orbit", false),
  )

  parties = clients.split(',').map(client => Party { name: name(client), role: :client })
  offered = Instruction.new(Offer { name: title, date: helpers.date("2027-01-07"), parties })
  if is_accepted {
    expect sheet.check_is_for(offered) succeeds
  } else {
    expect sheet.check_is_for(offered) fails _
  }
}
