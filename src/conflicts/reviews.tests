// Whole reviews: what each answer does, and when it lapses.
import ./chambers { Records }
import ./desks { Desk, signed }
import ./forms { Question }
import ./helpers {
  answered, barrister, date, family, matter, name, relative_records, renaming, with_clara,
  zenith_records,
}
import ./inquirer
import ./officer
import ./records { Party, Role }
import ./sheets

fn zenith_desk(word: Str) -> Desk {
  var desk = Desk.new(zenith_records())
  desk.answer(0, word)
  desk
}

test "an uncertain match stays in review until it's answered" {
  var desk = Desk.new(zenith_records())
  expect desk.marks() == [:needs_review, :needs_review] and desk.reprint().size == 1

  desk.answer(0, "different")
  no_matters = Desk.new(Records { ..zenith_records(), matters: [] })
  expect desk.marks() == [:clear, :clear] and desk.reprint() == ["different"]
  expect inquirer.report(desk.reviewed()) == inquirer.report(no_matters.reviewed())

  desk.answer(0, "same_party")
  expect desk.marks() == [:barred, :needs_barrier] and desk.reprint() == ["same_party"]
}

test "a confirmed family raises a second question, whose answer can't lift a bar" {
  var desk = zenith_desk("same_family")
  expect desk.marks() == [:needs_review, :needs_barrier]
  expect desk.reprint() == ["same_family", "May Asha Rao act, given these matches of their own?"]

  desk.answer(1, "needs_barrier")
  expect desk.marks() fails sheets.Mistake.in_question(2, _, :not_offered(_))
  desk.answer(1, "barred")
  expect desk.marks() == [:barred, :needs_barrier]
  expect officer.report(desk.reviewed()).contains("[1] barred by the officer's answer: own matter")
  desk.answer(1, "may_act")
  expect desk.marks() == [:clear, :needs_barrier] and desk.reprint() == ["same_family", "may_act"]

  has_new_policy = each(true, false)
  if has_new_policy { desk.held.policy.family_can_bar = true } else { desk.answer(0, "same_party") }
  expect desk.marks() == [:barred, :needs_barrier]
  expect desk.lapsed() == if has_new_policy { [] } else { ["May Asha Rao act? may_act"] }
  expect officer.report(desk.reviewed()).contains("may_act{signed}\n    This has no effect")
    == has_new_policy
}

fn with_bens_matter() -> Records {
  var held = with_clara()
  held.matters.push(matter("2026/2", ["Ben Cole"], [("Zenith Marine Ltd", :client)]))
  held
}

test "a question can be split" {
  var desk = Desk.new(with_bens_matter())
  [both] = desk.form.questions else panic("there's one question")
  [first, second] = both.matches else panic("it lists two matches")
  desk.form.questions = [
    answered(Question { ..both, matches: [first] }, "different"),
    answered(Question { ..both, matches: [second] }, "same_party"),
  ]

  expect desk.marks() == [:needs_barrier, :barred, :needs_barrier]
  expect desk.reprint() == ["different", "same_party"]
}

test "an answer doesn't cover a matter that's entered later" {
  var desk = Desk.new(with_clara())
  desk.answer(0, "different")
  desk.held = with_bens_matter()
  expect desk.marks() == [:needs_review, :needs_review, :needs_review]
  expect desk.reprint().size == 2
  expect desk.form.questions[1].matches is [one]
    and one.source is :matter(earlier)
    and earlier.reference == "2026/2"
}

test "an answer outlasts changes that leave its match alone" {
  var desk = zenith_desk("different")
  match each(0..3) {
    0 => desk.offer.date = date("2027-02-01")
    1 => desk.offer.parties.push(Party { name: name("Olga Petrov"), role: :witness })
    else =>
      desk.held.matters.insert(0, matter("2025/9", ["Ben Cole"], [("Baltic Grain GmbH", :client)]))
  }

  expect desk.marks() == [:clear, :clear] and desk.reprint() == ["different"]
  expect desk.lapsed() == []
}

test "an answer lapses with any change to its match" {
  var desk = zenith_desk("different")
  match each(0..8) {
    0 => desk.held.matters[0].barristers.push(name("Ben Cole"))
    1 => desk.held.matters[0].reference = "2026/01"
    2 => desk.held.matters[0].name = "Re Zenith"
    3 => desk.held.matters[0].closed = date("2028-01-01")
    4 => desk.held.matters[0].parties[0].name = name("Zenith Marine Limited")
    5 => desk.offer.parties[1].name = name("ZENITH MARINE PLC")
    6 => desk.offer.parties[1].role = :witness
    else => desk.held.matters[0].barristers = [name("ASHA RAO")]
  }

  expect desk.marks() == [:needs_review, :needs_review] and desk.reprint().size == 2
  expect desk.lapsed() == ["Who is this? different"]

  // It counts again if the change is undone.
  expect Desk { ..Desk.new(zenith_records()), form: desk.form }.marks() == [:clear, :clear]
}

test "an answer lapses if only the concern changes" {
  var held = zenith_records()
  held.matters[0].closed = date("2027-01-31")
  var desk = Desk.new(held)
  desk.answer(0, "different")
  desk.offer.date = date("2027-02-01")
  expect desk.marks() == [:needs_review, :needs_review]
}

test "the officer's bar lapses into clear once its matter is past" {
  roles: List<(Str, Role)> = [("Vale Bakery Ltd", :client), ("Zenith Marine Ltd", :witness)]
  held = Records { ..with_clara(), matters: [matter("2026/1", ["Asha Rao"], roles, "2021-01-07")] }
  var desk = Desk.new(held, "Zenith Marine Ltd")
  desk.answer(0, "barred")
  expect desk.marks() == [:barred, :clear, :clear]
  desk.offer.date = date("2027-01-08")
  expect desk.marks() == [:clear, :clear, :clear] and desk.lapsed() == ["May Asha Rao act? barred"]
}

test "an answer lapses once the records make its match certain" {
  var desk = zenith_desk("different")
  desk.held.former_names = [renaming("Zenith Marine plc", ["Zenith Marine Ltd"])]
  expect desk.marks() == [:barred, :needs_barrier] and desk.reprint() == ["different"]
  expect desk.lapsed() == ["Who is this? different"]
}

test "a ruling lapses when its barrister is listed by another name" {
  var desk = Desk.new(relative_records(), "Peter Marsh")
  desk.answer(0, "may_act")
  desk.held.barristers[1] = barrister("Ben Cole KC")
  expect desk.marks() == [:barred, :needs_review] and desk.lapsed() == ["May Ben Cole act? may_act"]
}

test "an answer says nothing of a look-alike's relatives" {
  var held = Records { ..zenith_records(), families: [family("Orbit", ["Zenith Marine Ltd"])] }
  held.barristers[1] = barrister("Ben Cole", [("Orbit", :financial)])
  var desk = Desk.new(held)
  desk.answer(0, each("different", "same_party"))
  expect desk.marks()[1] == :needs_review and desk.reprint()[1].ends_with("have Orbit.")
}

test "a colleague can be cleared or given a barrier, but not barred" {
  var desk = Desk.new(relative_records(), "Peter Marsh")
  expect desk.reprint() == ["May Ben Cole act, given these matches of colleagues?"]
  desk.answer(0, "may_act")
  expect desk.marks() == [:barred, :clear]
  desk.answer(0, "needs_barrier")
  expect desk.marks() == [:barred, :needs_barrier]
  desk.answer(0, "barred")
  expect desk.marks() fails sheets.Mistake.in_question(1, _, :not_offered(_))

  // Calling it his own match doesn't make it so.
  desk.form.questions[0].about = :own_matches_of(name("Ben Cole"))
  expect desk.marks() == [:barred, :needs_review]
}

test "a namesake is told apart by a note, and then an answer" {
  var held = zenith_records()
  held.matters[0].parties[0].name = name("John Smith")
  same = Desk.new(held, "John Smith")
  expect same.marks() == [:barred, :needs_barrier] and same.form.questions == []

  var desk = Desk.new(held, "John Smith (born 1961)")
  desk.answer(0, "different")
  expect desk.marks() == [:clear, :clear] and desk.reprint() == ["different"]
}

test "the officer sees each answer beside its match, and what has lapsed" {
  var held = zenith_records()
  held.matters += ["2026/2", "2026/3"].map(reference => {
    matter(reference, ["Ben Cole"], [("Zenith Marine", :client)])
  })

  var desk = Desk.new(held)
  desk.answer(0, "same_family")
  desk.answer(1, "different")
  expect desk.reprint().size == 3
  desk.answer(2, "may_act")
  desk.form.questions[2].reason = "Both consent.\nBen Cole: clear"
  _ = desk.held.matters.pop()

  expect desk.reprint() == ["same_family", "different", "may_act"]
  expect desk.form.questions.filter_map(one => one.lapsed)
    == ["This answer has lapsed for these of the matches below, counting from 1: 2"]
  expect officer.report(desk.reviewed()) == """
    CONFIDENTIAL: for the conflicts officer only
    Instruction: Quill v Zenith, screened as of 2027-01-07

    Matches
    [1] Zenith Marine plc (opponent): same company family
      Zenith Marine plc looks like Zenith Marine Ltd
      Zenith Marine Ltd: client in 2026/1, Case 2026/1 (Asha Rao; open)
      Who is this? same_family (Jo Hart, 2027-01-08): I checked.
      May Asha Rao act? may_act (Jo Hart, 2027-01-08): Both consent.\u{fffd}Ben Cole: clear
    [2] Zenith Marine plc (opponent): found to be different
      Zenith Marine plc looks like Zenith Marine
      Zenith Marine: client in 2026/2, Case 2026/2 (Ben Cole; open)
      Who is this? different (Jo Hart, 2027-01-08): I checked.

    Lapsed answers, with their matches as they stood
    Who is this? different (Jo Hart, 2027-01-08): I checked.
    - Zenith Marine plc (opponent): uncertain match
      Zenith Marine plc looks like Zenith Marine
      Zenith Marine: client in 2026/3, Case 2026/3 (Ben Cole; open)
      concern: acting against a current client

    Barristers
    Asha Rao: clear
      no match affects this barrister
    Ben Cole: needs a barrier
      [1] needs a barrier: colleague's matter 2026/1: acting against a current client (same company family)

    """
}
