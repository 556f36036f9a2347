// Barristers who are walled off from a matter.
import ./chambers { Records }
import ./desks { Desk, signed }
import ./helpers {
  against, barrister, date, family, marks, matter, name, with_clara, zenith_records,
}
import ./inquirer
import ./officer
import ./policy { Rule, Status }
import ./worksheet

// Ben Cole is walled off from Asha Rao's matter, and Clara Okafor isn't.
fn walled_records() -> Records {
  var held = with_clara()
  held.matters[0].walled_off = [name("Ben Cole")]
  held
}

test "a barrister who's walled off is clear, as if there were no such matter" {
  screened = against(walled_records())
  expect marks(screened) == [:barred, :clear, :needs_barrier]

  no_matters = against(Records { ..walled_records(), matters: [] })
  expect inquirer.report(screened).lines()[2..4] == inquirer.report(no_matters).lines()[2..4]
}

test "each matter needs its own barrier" {
  var held = walled_records()
  held.matters.push(matter("2026/2", ["Clara Okafor"], [("Zenith Marine Ltd", :client)]))
  expect marks(against(held)) == [:barred, :needs_barrier, :barred]
  expect against(held).verdicts[1].reasons.map(reason => reason.match_index) == [1]

  held.matters[1].walled_off = [name("Ben Cole")]
  expect marks(against(held)) == [:barred, :clear, :barred]
}

test "a barrier leaves anyone's connections counting" {
  var social = walled_records(), office = walled_records()
  social.barristers[1] = barrister("Ben Cole", [("Zenith Marine Ltd", :social)])
  expect marks(against(social)) == [:barred, :needs_review, :needs_barrier]

  office.barristers[2] = barrister("Clara Okafor", [("Zenith Marine Ltd", :office)])
  expect marks(against(office)) == [:barred, :needs_barrier, :barred]
}

test "a barrister who's a party is barred, though they're walled off from that party's matter" {
  var held = walled_records()
  held.matters[0].parties[0].name = name("Ben Cole")
  expect marks(against(held, "Ben Cole")) == [:barred, :barred, :needs_barrier]
}

test "an uncertain match still goes to review, but not for whoever is walled off" {
  expect marks(against(walled_records(), "Zenith Marine plc"))
    == [:needs_review, :clear, :needs_review]
}

test "no barrier lifts a bar or a review that comes from one's own matter" {
  (opponent, closed, expected) = each(
    ("Zenith Marine Ltd", "2027-01-07", Status.barred),
    ("Zenith Marine Ltd", "2025-06-30", Status.barred),
    ("Zenith Marine Ltd", "2010-06-30", Status.needs_review),
    ("Zenith Marine plc", "2027-01-07", Status.needs_review),
    ("Orbit plc", "2027-01-07", Status.needs_review),
  )

  var held = Records { ..walled_records(), families: [family("Orbit plc", ["Zenith Marine Ltd"])] }
  held.matters[0].closed = date(closed)
  held.matters[0].walled_off = held.barristers.map(member => member.name)
  expect marks(against(held, opponent)) == [expected, :clear, :clear]
}

test "the officer sees the match, and who is walled off from it" {
  expect officer.report(against(walled_records())) == """
    CONFIDENTIAL: for the conflicts officer only
    Instruction: Quill Foods Ltd v Zenith Marine Ltd, screened as of 2027-01-07

    Matches
    [1] Zenith Marine Ltd (opponent): same party
      Zenith Marine Ltd: client in 2026/1, Case 2026/1 (Asha Rao; open)

    Barristers
    Asha Rao: barred
      [1] barred: own matter 2026/1: acting against a current client
    Ben Cole: clear
      no match affects this barrister
      walled off from 2026/1
    Clara Okafor: needs a barrier
      [1] needs a barrier: colleague's matter 2026/1: acting against a current client

    """
}

test "a barrier is shown once if its matter has any match, and can't forge a line" {
  var held = walled_records()
  held.matters += [
    matter("twice", ["Asha Rao"], [("Zenith Marine Ltd", :client), ("Quill Foods Ltd", :opponent)]),
    matter("unmatched", ["Asha Rao"], [("Baltic Grain GmbH", :client)]),
    matter("harmless\nForged: clear", ["Asha Rao"], [("Quill Foods Ltd", :client)]),
  ]

  for edit one in held.matters { one.walled_off = [name("Ben Cole"), name("BEN COLE")] }
  screened = against(held)
  expect officer.explanation(screened, screened.verdicts[1]).lines() == [
    "  no match affects this barrister",
    "  walled off from twice",
    "  walled off from harmless\u{fffd}Forged: clear",
    "  walled off from 2026/1",
  ]
}

test "the officer is told that a barrier from one's own matter has no effect" {
  var held = walled_records()
  held.matters[0].walled_off = [name("Asha Rao")]
  screened = against(held)
  expect officer.explanation(screened, screened.verdicts[0]).lines() == [
    "  [1] barred: own matter 2026/1: acting against a current client",
    "  walled off from 2026/1, which has no effect on their own matter",
  ]
}

test "a barrier takes the place of a question or its answer, which doesn't lapse" {
  var held = with_clara()
  held.matters[0].closed = date("2025-06-30")
  held.matters[0].walled_off = [name("Ben Cole")]
  held.policy.against_recent_client = Rule { own: :barred, colleague: :needs_review }

  var desk = Desk.new(held, "Zenith Marine Ltd")
  expect desk.marks() == [:barred, :clear, :needs_review]
  expect desk.reprint() == ["May Clara Okafor act, given these matches of colleagues?"]
  desk.answer(0, "needs_barrier")
  expect desk.marks() == [:barred, :clear, :needs_barrier]

  desk.held.matters[0].walled_off.push(name("Clara Okafor"))
  expect desk.marks() == [:barred, :clear, :clear] and desk.lapsed() == []
  expect officer.report(desk.reviewed()).contains("needs_barrier{signed}\n    This has no effect")
  expect worksheet.form(desk.reviewed()) == desk.form

  // With the barriers down, her answer has its effect again, and Ben has to be asked.
  desk.held.matters[0].walled_off = []
  expect desk.marks() == [:barred, :needs_review, :needs_barrier]
  expect desk.reprint() == ["needs_barrier", "May Ben Cole act, given these matches of colleagues?"]
}

test "who a party is stays answered when a barrier goes up" {
  var desk = Desk.new(with_clara())
  desk.answer(0, "same_party")
  desk.held.matters[0].walled_off = [name("Ben Cole")]
  expect desk.marks() == [:barred, :clear, :needs_barrier]
  expect desk.lapsed() == [] and desk.reprint() == ["same_party"]
}

test "with everyone walled off, a matter's own barrister is still asked about, and can be barred" {
  var held = zenith_records()
  held.matters[0].walled_off = [name("Asha Rao"), name("Ben Cole")]
  var desk = Desk.new(held)
  desk.answer(0, "same_family")
  expect desk.reprint() == ["same_family", "May Asha Rao act, given these matches of their own?"]
  desk.answer(1, "barred")
  expect desk.marks() == [:barred, :clear]
}
