// Barristers who are, or may be, parties to a matter.
import ./chambers { Records }
import ./desks { Desk, all_in_review, signed }
import ./helpers { against, family, marks, matter, name, renaming, with_clara }
import ./officer
import ./policy { Rule, Status }
import ./records
import ./register
import ./sheets

// Asha acts for `litigant` against Zenith Marine Ltd.
fn lawsuit(litigant: Str = "Ben Cole", closed: Str = "") -> Records {
  roles: List<(Str, records.Role)> = [(litigant, :client), ("Zenith Marine Ltd", :opponent)]
  Records { ..with_clara(), matters: [matter("2026/1", ["Asha Rao"], roles, closed)] }
}

fn for_zenith(held: Records) -> Desk {
  var desk = Desk.new(held, "Vale Bakery Ltd")
  desk.offer.parties[0].name = name("Zenith Marine Ltd")
  desk.form.clients = [name("Zenith Marine Ltd")]
  _ = desk.reprint()
  desk
}

const as_party = "May Ben Cole act, given that they are or may be a party to these matters?"

test "a barrister is asked about their own lawsuit, even if they're walled off from it" {
  is_walled_off = each(false, true)
  var held = lawsuit()
  if is_walled_off { held.matters[0].walled_off = [name("Ben Cole")] }

  var desk = for_zenith(held)
  expect desk.marks() == [:needs_review, :needs_review, :needs_barrier]
  expect desk.reprint() == ["May Asha Rao act, given these matches of their own?", as_party]

  desk.answer(1, "needs_barrier")
  expect desk.marks() fails sheets.Mistake.in_question(2, _, :not_offered([:may_act, :barred]))
  desk.answer(1, "barred")
  expect desk.marks() == [:needs_review, :barred, :needs_barrier]
  desk.answer(1, "may_act")
  left: Status = if is_walled_off { :clear } else { :needs_barrier }
  expect desk.marks() == [:needs_review, left, :needs_barrier] and desk.lapsed() == []
}

test "a barrister's lawsuit counts though the roles don't clash, until it's past" {
  litigant = each("Ben Cole", "Mr Benjamin Cole")
  for closed in ["", "2021-01-07"] {
    expect Desk.new(lawsuit(litigant, closed), "Zenith Marine Ltd").marks()
      == [:clear, :needs_review, :clear]
  }

  for closed in ["2021-01-06", "2010-01-01"] {
    expect Desk.new(lawsuit(litigant, closed), "Zenith Marine Ltd").marks()
      == [:clear, :clear, :clear]
  }

  expect Desk.new(lawsuit(litigant), "Vale Bakery Ltd").marks() == [:clear, :clear, :clear]
}

test "the officer is told under what name a barrister is, or may be, a party" {
  (litigant, verb) = each(
    ("BEN COLE", "is"),
    ("Ben Marsh", "is"),
    ("Mr Benjamin Cole", "may be"),
    ("Mr Benjamin Marsh", "may be"),
    ("Kestrel Mediation", "may be"),
  )

  former_names: List<register.Renaming> = [
    renaming("Ben Cole", ["Ben Marsh"]),
    renaming("Ben Cole t/a Kestrel Mediation", []),
  ]
  var desk = for_zenith(Records { ..lawsuit(litigant), former_names })
  told = "Ben Cole {verb} a party, as {litigant} (client)"
  reviewed = desk.reviewed()
  expect officer.explanation(reviewed, reviewed.verdicts[1]).lines() == [
    "  [1] needs review: colleague's matter 2026/1: {told}",
    "  [1] needs a barrier: colleague's matter 2026/1: acting for a current opponent",
  ]

  expect desk.form.questions[1].matches[0].lawsuit == [told]
  desk.answer(1, "barred")
  report = officer.report(desk.reviewed())
  expect report.contains("  May Ben Cole act? barred{signed}\n    {told}\n")
  expect report.contains("[1] barred by the officer's answer: colleague's matter 2026/1: {told}\n")
}

test "a barrister's recorded second name counts, but a company that they own doesn't" {
  owner = Records { ..lawsuit("Kestrel Ltd"), families: [family("Ben Cole", ["Kestrel Ltd"])] }
  expect marks(against(owner)) == [:clear, :clear, :clear]

  trader = Records {
    ..lawsuit("Kestrel Ltd"),
    former_names: [renaming("Ben Cole t/a Kestrel", [])],
  }

  expect marks(against(trader)) == [:clear, :needs_review, :clear]
}

test "two barristers in one lawsuit have a question each" {
  var held = lawsuit()
  held.matters[0].parties.push(records.Party { name: name("Dr Clara Okafor"), role: :witness })
  var desk = Desk.new(held, "Zenith Marine Ltd")
  expect desk.marks() == [:clear, :needs_review, :needs_review]
  expect desk.reprint() == [as_party, as_party.replace("Ben Cole", "Clara Okafor")]

  desk.answer(0, "may_act")
  expect desk.marks() == [:clear, :clear, :needs_review]
  desk.answer(1, "barred")
  expect desk.marks() == [:clear, :clear, :barred]
}

test "who a party is has to be settled before a barrister's lawsuit is asked about" {
  var desk = Desk.new(lawsuit())
  expect desk.marks() == [:needs_review, :needs_review, :clear] and desk.reprint().size == 1
  desk.answer(0, "different")
  expect desk.marks() == [:clear, :clear, :clear]
  word = each("same_party", "same_family")
  desk.answer(0, word)
  expect desk.marks() == [:clear, :needs_review, :clear] and desk.reprint() == [word, as_party]
}

test "an answer on a lawsuit replaces no other review, and no other answer replaces it" {
  var held = lawsuit()
  held.matters[0].barristers = [name(each("Ben Cole", "Asha Rao"))]
  held.policy.for_current_opponent = Rule { own: :needs_review, colleague: :needs_review }
  var desk = for_zenith(held)
  expect desk.reprint()[2] == as_party

  first = each(1, 2)
  desk.answer(first, "may_act")
  expect desk.marks() == all_in_review
  desk.answer(3 - first, "may_act")
  expect desk.marks() == [:needs_review, :clear, :needs_review] and desk.lapsed() == []
}

test "only the answer on a lawsuit lapses if the barrister is named in it another way" {
  var desk = for_zenith(lawsuit("B. Cole"))
  for at in 0..2 { desk.answer(at, "may_act") }
  expect desk.marks() == [:clear, :needs_barrier, :needs_barrier]

  desk.held = lawsuit()
  expect desk.marks() == [:clear, :needs_review, :needs_barrier]
  expect desk.lapsed() == ["May Ben Cole act? may_act"]
}
