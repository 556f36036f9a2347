// Whole reviews. Each sheet goes through JSON, as the officer's would.
import json
import ./chambers { Chambers, Records }
import ./forms { Form, Question }
import ./helpers {
  answered, barrister, date, family, matter, name, relative_records, renaming, zenith_records,
}
import ./inquirer
import ./officer
import ./policy { Rule, Status }
import ./records { Instruction, Offer, Party }
import ./register
import ./screening { Screening }
import ./sheets { Sheet }
import ./worksheet

// The three files that the officer works with.
data Desk { held: Records, offer: Offer, form: Form }

fn Desk.new(held: Records, opponent: Str = "Zenith Marine plc") -> Desk {
  parties = helpers.instruction("Quill Foods Ltd", opponent).parties
  offer = Offer { name: "Quill v Zenith", date: date("2027-01-07"), parties }
  screened = screening.screen(Chambers.new(held), Instruction.new(offer))
  Desk { held, offer, form: worksheet.form(screened) }
}

fn Desk.reviewed(self) -> Screening {
  screening.review(Chambers.new(@held), Instruction.new(@offer), Sheet.from_json(@form.to_json()))
}

fn Desk.marks(self) -> List<Status> { @reviewed().verdicts.map(verdict => verdict.status) }

// Returns the first line of each answer that the officer's report lists as lapsed.
fn Desk.lapsed(self) -> List<Text> {
  report = officer.report(@reviewed())
  rest = report.cut_text("\nLapsed answers, with their matches as they stood\n").1 else return []
  rest.lines().filter_map(line => Text(try line.strip_suffix(signed)))
}

const signed = " (Jo Hart, 2027-01-08): I checked."

fn Desk.answer(edit self, at: Size, word: Str) {
  @form.questions[at] = answered(@form.questions[at], word)
}

// Prints the sheet again. Returns each question's answer, or its words if it's open.
fn Desk.reprint(edit self) -> List<Text> {
  @form = worksheet.form(@reviewed())
  @form.questions.map(one => if one.answer.is_empty() { one.question } else { one.answer })
}

fn zenith_desk(word: Str) -> Desk {
  var desk = Desk.new(zenith_records())
  desk.answer(0, word)
  desk
}

test "an uncertain match stays in review until it's answered" {
  var desk = Desk.new(zenith_records())
  expect desk.marks() == [:needs_review, :needs_review] and desk.reprint().size == 1

  desk.answer(0, "different")
  no_matters = Desk.new(Records { ..zenith_records(), matters: [] })
  expect desk.marks() == [:clear, :clear] and desk.reprint() == ["different"]
  expect inquirer.report(desk.reviewed()) == inquirer.report(no_matters.reviewed())

  desk.answer(0, "same_party")
  expect desk.marks() == [:barred, :needs_barrier] and desk.reprint() == ["same_party"]
}

test "a confirmed family raises a second question, whose answer can't lift a bar" {
  var desk = zenith_desk("same_family")
  expect desk.marks() == [:needs_review, :needs_barrier]
  expect desk.reprint() == ["same_family", "May Asha Rao act, given these matches of their own?"]

  desk.answer(1, "needs_barrier")
  expect desk.marks() fails sheets.Mistake.in_question(2, _, :not_offered(_))
  desk.answer(1, "barred")
  expect desk.marks() == [:barred, :needs_barrier]
  expect officer.report(desk.reviewed()).contains("[1] barred by the officer's answer: own matter")
  desk.answer(1, "may_act")
  expect desk.marks() == [:clear, :needs_barrier] and desk.reprint() == ["same_family", "may_act"]

  has_new_policy = each(true, false)
  if has_new_policy { desk.held.policy.family_can_bar = true } else { desk.answer(0, "same_party") }
  expect desk.marks() == [:barred, :needs_barrier]
  expect desk.lapsed() == if has_new_policy { [] } else { ["May Asha Rao act? may_act"] }
  expect officer.report(desk.reviewed()).contains("may_act{signed}\n    This has no effect")
    == has_new_policy
}

fn with_clara() -> Records {
  Records {
    ..zenith_records(),
    barristers: zenith_records().barristers + [barrister("Clara Okafor")],
  }
}

fn with_bens_matter() -> Records {
  var held = with_clara()
  held.matters.push(matter("2026/2", ["Ben Cole"], [("Zenith Marine Ltd", :client)]))
  held
}

test "a question can be split" {
  var desk = Desk.new(with_bens_matter())
  [both] = desk.form.questions else panic("there's one question")
  [first, second] = both.matches else panic("it lists two matches")
  desk.form.questions = [
    answered(Question { ..both, matches: [first] }, "different"),
    answered(Question { ..both, matches: [second] }, "same_party"),
  ]

  expect desk.marks() == [:needs_barrier, :barred, :needs_barrier]
  expect desk.reprint() == ["different", "same_party"]
}

test "an answer doesn't cover a matter that's entered later" {
  var desk = Desk.new(with_clara())
  desk.answer(0, "different")
  desk.held = with_bens_matter()
  expect desk.marks() == [:needs_review, :needs_review, :needs_review]
  expect desk.reprint().size == 2
  expect desk.form.questions[1].matches is [one]
    and one.source is :matter(earlier)
    and earlier.reference == "2026/2"
}

test "an answer outlasts changes that leave its match alone" {
  var desk = zenith_desk("different")
  match each(0..3) {
    0 => desk.offer.date = date("2027-02-01")
    1 => desk.offer.parties.push(Party { name: name("Olga Petrov"), role: :witness })
    else =>
      desk.held.matters.insert(0, matter("2025/9", ["Ben Cole"], [("Baltic Grain GmbH", :client)]))
  }

  expect desk.marks() == [:clear, :clear] and desk.reprint() == ["different"]
  expect desk.lapsed() == []
}

test "an answer lapses with any change to its match" {
  var desk = zenith_desk("different")
  match each(0..8) {
    0 => desk.held.matters[0].barristers.push(name("Ben Cole"))
    1 => desk.held.matters[0].reference = "2026/01"
    2 => desk.held.matters[0].name = "Re Zenith"
    3 => desk.held.matters[0].closed = date("2028-01-01")
    4 => desk.held.matters[0].parties[0].name = name("Zenith Marine Limited")
    5 => desk.offer.parties[1].name = name("ZENITH MARINE PLC")
    6 => desk.offer.parties[1].role = :witness
    else => desk.held.matters[0].barristers = [name("ASHA RAO")]
  }

  expect desk.marks() == [:needs_review, :needs_review] and desk.reprint().size == 2
  expect desk.lapsed() == ["Who is this? different"]

  // It counts again if the change is undone.
  expect Desk { ..Desk.new(zenith_records()), form: desk.form }.marks() == [:clear, :clear]
}

test "an answer lapses if only the concern changes" {
  var held = zenith_records()
  held.matters[0].closed = date("2027-01-31")
  var desk = Desk.new(held)
  desk.answer(0, "different")
  desk.offer.date = date("2027-02-01")
  expect desk.marks() == [:needs_review, :needs_review]
}

test "an answer lapses once the records make its match certain" {
  var desk = zenith_desk("different")
  desk.held.former_names = [renaming("Zenith Marine plc", ["Zenith Marine Ltd"])]
  expect desk.marks() == [:barred, :needs_barrier] and desk.reprint() == ["different"]
  expect desk.lapsed() == ["Who is this? different"]
}

test "a ruling lapses when its barrister is listed by another name" {
  var desk = Desk.new(relative_records(), "Peter Marsh")
  desk.answer(0, "may_act")
  desk.held.barristers[1] = barrister("Ben Cole KC")
  expect desk.marks() == [:barred, :needs_review] and desk.lapsed() == ["May Ben Cole act? may_act"]
}

test "an answer says nothing of a look-alike's relatives" {
  var held = Records { ..zenith_records(), families: [family("Orbit", ["Zenith Marine Ltd"])] }
  held.barristers[1] = barrister("Ben Cole", [("Orbit", :financial)])
  var desk = Desk.new(held)
  desk.answer(0, each("different", "same_party"))
  expect desk.marks()[1] == :needs_review and desk.reprint()[1].ends_with("have Orbit.")
}

test "a colleague can be cleared or given a barrier, but not barred" {
  var desk = Desk.new(relative_records(), "Peter Marsh")
  expect desk.reprint() == ["May Ben Cole act, given these matches of colleagues?"]
  desk.answer(0, "may_act")
  expect desk.marks() == [:barred, :clear]
  desk.answer(0, "needs_barrier")
  expect desk.marks() == [:barred, :needs_barrier]
  desk.answer(0, "barred")
  expect desk.marks() fails sheets.Mistake.in_question(1, _, :not_offered(_))

  // Calling it his own match doesn't make it so.
  desk.form.questions[0].about = :own_matches_of(name("Ben Cole"))
  expect desk.marks() == [:barred, :needs_review]
}

test "a namesake is told apart by a note, and then an answer" {
  var held = zenith_records()
  held.matters[0].parties[0].name = name("John Smith")
  same = Desk.new(held, "John Smith")
  expect same.marks() == [:barred, :needs_barrier] and same.form.questions == []

  var desk = Desk.new(held, "John Smith (born 1961)")
  desk.answer(0, "different")
  expect desk.marks() == [:clear, :clear] and desk.reprint() == ["different"]
}

test "the officer sees each answer beside its match, and what has lapsed" {
  var held = zenith_records()
  held.matters += ["2026/2", "2026/3"].map(reference => {
    matter(reference, ["Ben Cole"], [("Zenith Marine", :client)])
  })

  var desk = Desk.new(held)
  desk.answer(0, "same_family")
  desk.answer(1, "different")
  expect desk.reprint().size == 3
  desk.answer(2, "may_act")
  desk.form.questions[2].reason = "Both consent.\nBen Cole: clear"
  _ = desk.held.matters.pop()

  expect desk.reprint() == ["same_family", "different", "may_act"]
  expect desk.form.questions.filter_map(one => one.lapsed)
    == ["This answer has lapsed for these of the matches below, counting from 1: 2"]
  expect officer.report(desk.reviewed()) == """
    CONFIDENTIAL: for the conflicts officer only
    Instruction: Quill v Zenith, screened as of 2027-01-07

    Matches
    [1] Zenith Marine plc (opponent): same company family
      Zenith Marine plc looks like Zenith Marine Ltd
      Zenith Marine Ltd: client in 2026/1, Case 2026/1 (Asha Rao; open)
      Who is this? same_family (Jo Hart, 2027-01-08): I checked.
      May Asha Rao act? may_act (Jo Hart, 2027-01-08): Both consent.\u{fffd}Ben Cole: clear
    [2] Zenith Marine plc (opponent): found to be different
      Zenith Marine plc looks like Zenith Marine
      Zenith Marine: client in 2026/2, Case 2026/2 (Ben Cole; open)
      Who is this? different (Jo Hart, 2027-01-08): I checked.

    Lapsed answers, with their matches as they stood
    Who is this? different (Jo Hart, 2027-01-08): I checked.
    - Zenith Marine plc (opponent): uncertain match
      Zenith Marine plc looks like Zenith Marine
      Zenith Marine: client in 2026/3, Case 2026/3 (Ben Cole; open)
      concern: acting against a current client

    Barristers
    Asha Rao: clear
      no match affects this barrister
    Ben Cole: needs a barrier
      [1] needs a barrier: colleague's matter 2026/1: acting against a current client (same company family)

    """
}

test "a barrier takes the place of a question or its answer, which doesn't lapse" {
  var held = with_clara()
  held.matters[0].closed = date("2025-06-30")
  held.matters[0].walled_off = [name("Ben Cole")]
  held.policy.against_recent_client = Rule { own: :barred, colleague: :needs_review }

  var desk = Desk.new(held, "Zenith Marine Ltd")
  expect desk.marks() == [:barred, :clear, :needs_review]
  expect desk.reprint() == ["May Clara Okafor act, given these matches of colleagues?"]
  desk.answer(0, "needs_barrier")
  expect desk.marks() == [:barred, :clear, :needs_barrier]

  desk.held.matters[0].walled_off.push(name("Clara Okafor"))
  expect desk.marks() == [:barred, :clear, :clear] and desk.lapsed() == []
  expect officer.report(desk.reviewed()).contains("needs_barrier{signed}\n    This has no effect")
  expect worksheet.form(desk.reviewed()) == desk.form

  // With the barriers down, her answer has its effect again, and Ben has to be asked.
  desk.held.matters[0].walled_off = []
  expect desk.marks() == [:barred, :needs_review, :needs_barrier]
  expect desk.reprint() == ["needs_barrier", "May Ben Cole act, given these matches of colleagues?"]
}

test "who a party is stays answered when a barrier goes up" {
  var desk = Desk.new(with_clara())
  desk.answer(0, "same_party")
  desk.held.matters[0].walled_off = [name("Ben Cole")]
  expect desk.marks() == [:barred, :clear, :needs_barrier]
  expect desk.lapsed() == [] and desk.reprint() == ["same_party"]
}

test "with everyone walled off, a matter's own barrister is still asked about, and can be barred" {
  var held = zenith_records()
  held.matters[0].walled_off = [name("Asha Rao"), name("Ben Cole")]
  var desk = Desk.new(held)
  desk.answer(0, "same_family")
  expect desk.reprint() == ["same_family", "May Asha Rao act, given these matches of their own?"]
  desk.answer(1, "barred")
  expect desk.marks() == [:barred, :clear]
}

fn for_client(client: Str) -> Records {
  Records { ..with_clara(), matters: [matter("2026/1", ["Asha Rao"], [(client, :client)])] }
}

const all_in_review: List<Status> = [:needs_review, :needs_review, :needs_review]

// Returns the routes in the officer's report, which has to have one match.
fn Desk.routes(self) -> List<Text> {
  lines = officer.report(@reviewed()).split_text("\n\n").list()[1].lines()
  lines[2..].filter(line => not line.contains(": ")).map(line => Text(line.trim()))
}

test "the officer is shown both of two look-alikes, in one question" {
  subsidiaries = ["Zenith Marina Ltd", "Zenith Marine Ltd"]
  families: List<register.Family> = [
    family("Orbit plc", each(copy subsidiaries[..], subsidiaries.reversed())),
  ]
  (client, opponent) = each(("Orbit plc", "Zenith Marine"), ("Zenith Marine", "Orbit plc"))
  var desk = Desk.new(Records { ..for_client(client), families }, opponent)
  expect desk.marks() == all_in_review and desk.form.questions.size == 1
  for shown in [desk.form.to_json(), officer.report(desk.reviewed())] {
    expect subsidiaries.filter(one => not shown.contains(one)) == []
  }

  desk.answer(0, "different")
  expect desk.marks() == [:clear, :clear, :clear]
  desk.answer(0, "same_family")
  desk.held.families[0].subsidiaries.reverse()
  expect desk.marks() == [:needs_review, :needs_barrier, :needs_barrier]
}

test "an answer lapses when its match gains a route" {
  var desk = Desk.new(for_client("Zenith Tankers Ltd"), "Zenith Ltd (in liquidation)")
  desk.answer(0, "different")
  expect desk.marks() == [:clear, :clear, :clear]

  tie = each("was formerly", "is a parent of")
  if tie == "was formerly" {
    desk.held.former_names = [renaming("Zenith Ltd", ["Zenith Tankers Ltd"])]
  } else {
    desk.held.families = [family("Zenith Ltd", ["Zenith Tankers Ltd"])]
  }

  expect desk.marks() == all_in_review and desk.lapsed() == ["Who is this? different"]
  expect desk.routes() == [
    "Zenith Ltd (in liquidation) looks like Zenith Tankers Ltd",
    "Zenith Ltd (in liquidation) looks like Zenith Ltd, which {tie} Zenith Tankers Ltd",
  ]
}

test "a recorded second name is a route too, but the others who use it aren't" {
  var desk = Desk.new(for_client("Acme Sparks"), each("Acme", "Acme Ltd"))
  desk.answer(0, "different")
  desk.held.former_names =
    ["Vale Ltd", "Acme Ltd", "Bolt Ltd"].map(trader => { renaming("{trader} t/a Acme Sparks", []) })

  party = desk.offer.parties[1].name
  expect desk.marks() == all_in_review
  expect desk.routes() == [
    "{party} looks like Acme Sparks",
    "{party} looks like Acme Ltd t/a Acme Sparks, which looks like Acme Sparks",
  ]
}

test "a note on the party makes no route of a likeness between sisters" {
  var held = for_client("Zenith Marine Ltd")
  held.families = [family("Orbit plc", ["Zenith Marina Ltd", "Zenith Marine Ltd"])]
  expect Desk.new(held, "Orbit plc (Jersey)").routes()
    == ["Orbit plc (Jersey) looks like Orbit plc, which is a parent of Zenith Marine Ltd"]
}

test "a sheet from when a match had just one route still counts" {
  var desk = Desk.new(for_client("Orbit plc"), "Zenith Marine")
  desk.held.families = [family("Orbit plc", ["Zenith Marina Ltd"])]
  desk.form = json.decode_strict<Form>(
    `{"instruction": "Quill v Zenith", "clients": ["Quill Foods Ltd"], "questions": [{`
      + `"about": "identity", "matches": [{"party": "Zenith Marine", "role": "opponent", `
      + `"certainty": "uncertain", `
      + `"route": ["looks like Zenith Marina Ltd", "is a subsidiary of Orbit plc"], `
      + `"recorded_name": "Orbit plc", "source": {"matter": {"reference": "2026/1", `
      + `"matter_name": "Case 2026/1", "closed": null, "role": "client"}}, `
      + `"barristers": ["Asha Rao"], "concern": "acting against a current client"}], `
      + `"answer": "different", "author": "Jo Hart", "date": "2027-01-08", "reason": "I checked."}]}`
  )

  expect desk.marks() == [:clear, :clear, :clear]
  desk.held.families[0].subsidiaries.push(name("Zenith Marine Ltd"))
  expect desk.marks() == all_in_review
}

// Asha acts for `litigant` against Zenith Marine Ltd.
fn lawsuit(litigant: Str = "Ben Cole", closed: Str = "") -> Records {
  roles: List<(Str, records.Role)> = [(litigant, :client), ("Zenith Marine Ltd", :opponent)]
  Records { ..with_clara(), matters: [matter("2026/1", ["Asha Rao"], roles, closed)] }
}

fn for_zenith(held: Records) -> Desk {
  var desk = Desk.new(held, "Vale Bakery Ltd")
  desk.offer.parties[0].name = name("Zenith Marine Ltd")
  desk.form.clients = [name("Zenith Marine Ltd")]
  _ = desk.reprint()
  desk
}

const as_party = "May Ben Cole act, given that they are or may be a party to these matters?"

test "a barrister is asked about their own lawsuit, even if they're walled off from it" {
  is_walled_off = each(false, true)
  var held = lawsuit()
  if is_walled_off { held.matters[0].walled_off = [name("Ben Cole")] }

  var desk = for_zenith(held)
  expect desk.marks() == [:needs_review, :needs_review, :needs_barrier]
  expect desk.reprint() == ["May Asha Rao act, given these matches of their own?", as_party]

  desk.answer(1, "needs_barrier")
  expect desk.marks() fails sheets.Mistake.in_question(2, _, :not_offered([:may_act, :barred]))
  desk.answer(1, "barred")
  expect desk.marks() == [:needs_review, :barred, :needs_barrier]
  desk.answer(1, "may_act")
  left: Status = if is_walled_off { :clear } else { :needs_barrier }
  expect desk.marks() == [:needs_review, left, :needs_barrier] and desk.lapsed() == []
}

test "a barrister's lawsuit counts though the roles don't clash, until it's past" {
  litigant = each("Ben Cole", "Mr Benjamin Cole")
  for closed in ["", "2021-01-07"] {
    expect Desk.new(lawsuit(litigant, closed), "Zenith Marine Ltd").marks()
      == [:clear, :needs_review, :clear]
  }

  for closed in ["2021-01-06", "2010-01-01"] {
    expect Desk.new(lawsuit(litigant, closed), "Zenith Marine Ltd").marks()
      == [:clear, :clear, :clear]
  }

  expect Desk.new(lawsuit(litigant), "Vale Bakery Ltd").marks() == [:clear, :clear, :clear]
}

test "the officer is told under what name a barrister is, or may be, a party" {
  (litigant, verb) = each(
    ("BEN COLE", "is"),
    ("Ben Marsh", "is"),
    ("Mr Benjamin Cole", "may be"),
    ("Mr Benjamin Marsh", "may be"),
    ("Kestrel Mediation", "may be"),
  )

  former_names: List<register.Renaming> = [
    renaming("Ben Cole", ["Ben Marsh"]),
    renaming("Ben Cole t/a Kestrel Mediation", []),
  ]
  var desk = for_zenith(Records { ..lawsuit(litigant), former_names })
  told = "Ben Cole {verb} a party, as {litigant} (client)"
  reviewed = desk.reviewed()
  expect officer.explanation(reviewed, reviewed.verdicts[1]).lines() == [
    "  [1] needs review: colleague's matter 2026/1: {told}",
    "  [1] needs a barrier: colleague's matter 2026/1: acting for a current opponent",
  ]

  expect desk.form.questions[1].matches[0].lawsuit == [told]
  desk.answer(1, "barred")
  report = officer.report(desk.reviewed())
  expect report.contains("  May Ben Cole act? barred{signed}\n    {told}\n")
  expect report.contains("[1] barred by the officer's answer: colleague's matter 2026/1: {told}\n")
}

test "who a party is has to be settled before a barrister's lawsuit is asked about" {
  var desk = Desk.new(lawsuit())
  expect desk.marks() == [:needs_review, :needs_review, :clear] and desk.reprint().size == 1
  desk.answer(0, "different")
  expect desk.marks() == [:clear, :clear, :clear]
  word = each("same_party", "same_family")
  desk.answer(0, word)
  expect desk.marks() == [:clear, :needs_review, :clear] and desk.reprint() == [word, as_party]
}

test "an answer on a lawsuit replaces no other review, and no other answer replaces it" {
  var held = lawsuit()
  held.matters[0].barristers = [name(each("Ben Cole", "Asha Rao"))]
  held.policy.for_current_opponent = Rule { own: :needs_review, colleague: :needs_review }
  var desk = for_zenith(held)
  expect desk.reprint()[2] == as_party

  first = each(1, 2)
  desk.answer(first, "may_act")
  expect desk.marks() == all_in_review
  desk.answer(3 - first, "may_act")
  expect desk.marks() == [:needs_review, :clear, :needs_review] and desk.lapsed() == []
}

test "only the answer on a lawsuit lapses if the barrister is named in it another way" {
  var desk = for_zenith(lawsuit("B. Cole"))
  for at in 0..2 { desk.answer(at, "may_act") }
  expect desk.marks() == [:clear, :needs_barrier, :needs_barrier]

  desk.held = lawsuit()
  expect desk.marks() == [:clear, :needs_review, :needs_barrier]
  expect desk.lapsed() == ["May Ben Cole act? may_act"]
}
