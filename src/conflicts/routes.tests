// The routes that the officer is shown for an uncertain match.
import json
import ./chambers { Records }
import ./desks { Desk, all_in_review }
import ./forms { Form }
import ./helpers { family, matter, name, renaming, with_clara }
import ./officer

fn for_client(client: Str) -> Records {
  Records { ..with_clara(), matters: [matter("2026/1", ["Asha Rao"], [(client, :client)])] }
}

// Returns the routes in the officer's report, which has to have one match.
fn Desk.routes(self) -> List<Text> {
  lines = officer.report(@reviewed()).split_text("\n\n").list()[1].lines()
  lines[2..].filter(line => not line.contains(": ")).map(line => Text(line.trim()))
}

test "the officer is shown both of two look-alikes, in one question" {
  subsidiaries = ["Zenith Marina Ltd", "Zenith Marine Ltd"]
  families: List<register.Family> = [
    family("Orbit plc", each(copy subsidiaries[..], subsidiaries.reversed())),
  ]
  (client, opponent) = each(("Orbit plc", "Zenith Marine"), ("Zenith Marine", "Orbit plc"))
  var desk = Desk.new(Records { ..for_client(client), families }, opponent)
  expect desk.marks() == all_in_review and desk.form.questions.size == 1
  for shown in [desk.form.to_json(), officer.report(desk.reviewed())] {
    expect subsidiaries.filter(one => not shown.contains(one)) == []
  }

  desk.answer(0, "different")
  expect desk.marks() == [:clear, :clear, :clear]
  desk.answer(0, "same_family")
  desk.held.families[0].subsidiaries.reverse()
  expect desk.marks() == [:needs_review, :needs_barrier, :needs_barrier]
}

test "an answer outlasts a change in the order of its routes, but not the loss of one" {
  subsidiaries = ["Zenith Marina Ltd", "Zenith Marine Ltd", "Zenith Marine plc"]
  held = Records { ..for_client("Orbit plc"), families: [family("Orbit plc", subsidiaries)] }
  var desk = Desk.new(held, "Zenith Marine")
  expect desk.form.questions is [question]
    and question.matches is [listed]
    and not listed.route.is_empty()
    and listed.other_routes?.size == 2

  desk.answer(0, "different")
  expect desk.marks() == [:clear, :clear, :clear]
  desk.held.families[0].subsidiaries.reverse()
  expect desk.marks() == [:clear, :clear, :clear]
  desk.held.families[0].subsidiaries.retain(one => one.written != "Zenith Marina Ltd")
  expect desk.marks() == all_in_review and desk.lapsed() == ["Who is this? different"]
}

test "a link of one likeness takes the place of a link of two" {
  held = Records {
    ..for_client("Orbit plc"),
    former_names: [renaming("Zenith Ltd", ["Harcourt Ltd"])],
    families: [family("Orbit plc", ["Harcourt plc"])],
  }

  var desk = Desk.new(held, "Zenith")
  roundabout = "Zenith looks like Zenith Ltd, which was formerly Harcourt Ltd, "
    + "which looks like Harcourt plc, which is a subsidiary of Orbit plc"
  expect desk.routes() == [roundabout]
  desk.answer(0, "different")
  expect desk.marks() == [:clear, :clear, :clear]

  desk.held.families[0].subsidiaries.push(name("Zenith plc"))
  expect desk.marks() == all_in_review and desk.lapsed() == ["Who is this? different"]
  expect desk.routes() == ["Zenith looks like Zenith plc, which is a subsidiary of Orbit plc"]
}

test "an answer lapses when its match gains a route" {
  var desk = Desk.new(for_client("Zenith Tankers Ltd"), "Zenith Ltd (in liquidation)")
  desk.answer(0, "different")
  expect desk.marks() == [:clear, :clear, :clear]

  tie = each("was formerly", "is a parent of")
  if tie == "was formerly" {
    desk.held.former_names = [renaming("Zenith Ltd", ["Zenith Tankers Ltd"])]
  } else {
    desk.held.families = [family("Zenith Ltd", ["Zenith Tankers Ltd"])]
  }

  expect desk.marks() == all_in_review and desk.lapsed() == ["Who is this? different"]
  expect desk.routes() == [
    "Zenith Ltd (in liquidation) looks like Zenith Tankers Ltd",
    "Zenith Ltd (in liquidation) looks like Zenith Ltd, which {tie} Zenith Tankers Ltd",
  ]
}

test "a recorded second name is a route too, but the others who use it aren't" {
  var desk = Desk.new(for_client("Acme Sparks"), each("Acme", "Acme Ltd"))
  desk.answer(0, "different")
  desk.held.former_names =
    ["Vale Ltd", "Acme Ltd", "Bolt Ltd"].map(trader => { renaming("{trader} t/a Acme Sparks", []) })

  party = desk.offer.parties[1].name
  expect desk.marks() == all_in_review
  expect desk.routes() == [
    "{party} looks like Acme Sparks",
    "{party} looks like Acme Ltd t/a Acme Sparks, which looks like Acme Sparks",
  ]
}

test "a note on the party makes no route of a likeness between sisters" {
  var held = for_client("Zenith Marine Ltd")
  held.families = [family("Orbit plc", ["Zenith Marina Ltd", "Zenith Marine Ltd"])]
  expect Desk.new(held, "Orbit plc (Jersey)").routes()
    == ["Orbit plc (Jersey) looks like Orbit plc, which is a parent of Zenith Marine Ltd"]
}

test "a sheet from when a match had just one route still counts" {
  var desk = Desk.new(for_client("Orbit plc"), "Zenith Marine")
  desk.held.families = [family("Orbit plc", ["Zenith Marina Ltd"])]
  desk.form = json.decode_strict<Form>(
    `{"instruction": "Quill v Zenith", "clients": ["Quill Foods Ltd"], "questions": [{`
      + `"about": "identity", "matches": [{"party": "Zenith Marine", "role": "opponent", `
      + `"certainty": "uncertain", `
      + `"route": ["looks like Zenith Marina Ltd", "is a subsidiary of Orbit plc"], `
      + `"recorded_name": "Orbit plc", "source": {"matter": {"reference": "2026/1", `
      + `"matter_name": "Case 2026/1", "closed": null, "role": "client"}}, `
      + `"barristers": ["Asha Rao"], "concern": "acting against a current client"}], `
      + `"answer": "different", "author": "Jo Hart", "date": "2027-01-08", "reason": "I checked."}]}`
  )

  expect desk.marks() == [:clear, :clear, :clear]
  desk.held.families[0].subsidiaries.push(name("Zenith Marine Ltd"))
  expect desk.marks() == all_in_review
}
