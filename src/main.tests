// These tests run the real main on a simulated machine.
import json
import server/scenarios { CommandResult, run_command, write_file }
import ./conflicts/forms { Form }

const demo_records: [u8] = embed "../demo/records.json"
const demo_instruction: [u8] = embed "../demo/instruction.json"

fn with_demo(scene: fn()) {
  scenarios.run(main, autostart: false, () => {
    write_file("records", demo_records)
    write_file("new", demo_instruction)
    scene()
  })
}

test "the inquirer is told each mark, and nothing else" with scenarios {
  expected = """
    Asha Rao KC: barred
      This barrister is unable to act. We can't give the reason.
    Ben Cole: needs review
      Our conflicts officer must look further before we can answer.
    Clara Okafor: needs review
      Our conflicts officer must look further before we can answer.
    Dafydd Pryce: needs a barrier
      This barrister can act once an information barrier is in place.

    """

  with_demo(() => {
    expect run_command("inquirer records new") == CommandResult { stdout: expected }
  })
}

test "an instruction between strangers leaves everyone clear" with scenarios {
  strangers =
    `{"name": "New", "date": "2027-01-07", "parties": [{"name": "Vale", "role": "client"}]}`
  expected = ["Asha Rao KC", "Ben Cole", "Clara Okafor", "Dafydd Pryce"].map(member => {
    "{member}: clear\n  Our check found nothing to prevent this barrister from acting.\n"
  })

  with_demo(() => {
    write_file("new", strangers)
    expect run_command("inquirer records new") == CommandResult { stdout: expected.join("") }
  })
}

test "the officer is told why" with scenarios {
  with_demo(() => {
    run = run_command("officer records new")
    expect run.exit_code == 0 and run.stderr == ""
    expect run.stdout.contains("barred: own matter 2026/114: acting against a current client\n")
  })
}

test "the worksheet asks what the officer has to decide" with scenarios {
  with_demo(() => {
    run = run_command("worksheet records new")
    expect run.exit_code == 0 and run.stderr == ""
    expect json.decode_strict<Form>(run.stdout).questions.map(one => one.question) == [
      "Who is this? The instruction has Catherine McDonald, and the records have Kathryn MacDonald.",
      "May Clara Okafor act, given these matches of their own?",
    ]
  })
}

test "only the officer hears what's wrong with the records" with scenarios {
  with_demo(() => {
    write_file("records", demo_records.replace(`["Ben Cole"]`, `["B Cole"]`))
    start = "conflicts: a mistake in the records:"
    expect run_command("officer records new") == CommandResult {
      exit_code: 1,
      stderr: "{start} matter 2023/052 names B Cole, who isn't in the list of barristers\n",
    }

    expect run_command("inquirer records new")
      == CommandResult { exit_code: 1, stderr: "{start} the officer command gives the details\n" }
  })
}

test "a bad instruction, a missing file and a missing command are refused" with scenarios {
  with_demo(() => {
    write_file("new", demo_instruction.replace("client", "interested"))
    expect run_command("officer records new") == CommandResult {
      exit_code: 1,
      stderr: "conflicts: a mistake in the instruction: needs a party whose role is client\n",
    }

    expect run_command("officer records x")
      == CommandResult { exit_code: 2, stderr: "conflicts: \"x\": no such file or folder\n" }
    expect run_command("records new").exit_code == 2
  })
}

fn parties_json(roles: [(Str, Str)]) -> Text {
  objects = roles.map(((name, role)) => json.object().put("name", name).put("role", role).finish())
  "[{objects.join(", ")}]"
}

// Chambers is Asha Rao, Ben Cole and `others`. Its one matter is hers, and is open.
fn write_records(others: [Str], roles: [(Str, Str)], walled_off: Str? = none) {
  listed = (["Asha Rao", "Ben Cole"] + others).map(name => json.object().put("name", name).finish())
  matter = `{"reference": "2026/1", "name": "Re Zenith", "barristers": ["Asha Rao"], "parties": `
    + parties_json(roles)
    + if walled_off is some(list) { ", \"walled_off\": {list}" } else { "" }
  write_file("records", `{"barristers": [` + listed.join(", ") + `], "matters": [` + matter + "}]}")
}

fn write_instruction(roles: [(Str, Str)], name: Str = "New") {
  start = `{"name": ` + json.quote(name) + `, "date": "2027-01-07", "parties": `
  write_file("new", start + parties_json(roles) + "}")
}

fn expect_refusal(file: Str, details: Str, files: Str = "records new") {
  start = "conflicts: a mistake in {file}:"
  for command in ["officer", "worksheet"] {
    expect run_command("{command} {files}")
      == CommandResult { exit_code: 1, stderr: "{start} {details}\n" }
  }

  expect run_command("inquirer {files}")
    == CommandResult { exit_code: 1, stderr: "{start} the officer command gives the details\n" }
}

test "a barrister who is listed again after taking silk is refused" with scenarios {
  (first, second) = each(
    ("Asha Rao", "Asha Rao KC"),
    ("Asha Rao", "Dr Asha Rao"),
    ("Asha Rao", "Asha Rao K.C."),
    ("Clara Okafor QC", "Dame Clara Okafor DBE KC"),
  )

  with_demo(() => {
    write_records([first, second].filter(name => name != "Asha Rao"), [("Zenith Ltd", "client")])
    expect_refusal(
      "the records",
      "the barrister {first} is listed twice, since {second} is the same but for titles or honours",
    )
  })
}

test "a barrister who is listed again as a second name is refused" with scenarios {
  again = each("Asha Cole (formerly Asha Rao)", "Asha Cole KC (aka Dr Asha Rao)")
  with_demo(() => {
    write_records([again], [("Zenith Ltd", "client")])
    expect_refusal(
      "the records",
      "the barrister Asha Rao is listed twice, since that's the second name of {again}",
    )
  })
}

test "a matter whose client was entered as an opponent is refused" with scenarios {
  with_demo(() => {
    write_records([], [("Zenith Ltd", "opponent"), ("Baltic Grain GmbH", "opponent")])
    expect_refusal("the records", "matter 2026/1 has an opponent but no client")
  })
}

test "an instruction against its own client is refused" with scenarios {
  with_demo(() => {
    write_instruction([("Quill Foods Ltd", "client"), ("QUILL FOODS LIMITED", "opponent")])
    expect_refusal(
      "the instruction",
      "the client Quill Foods Ltd is also entered as the opponent QUILL FOODS LIMITED",
    )
  })
}

test "a client may oppose a similar name, or be a witness too" with scenarios {
  other = each(("Quill Foods plc", "opponent"), ("Quill Foods Ltd", "witness"))
  with_demo(() => {
    write_records([], [("Zenith Ltd", "client")])
    write_instruction([("Quill Foods Ltd", "client"), other])
    clear = "clear\n  Our check found nothing to prevent this barrister from acting.\n"
    expect run_command("inquirer records new")
      == CommandResult { stdout: "Asha Rao: {clear}Ben Cole: {clear}" }
  })
}

test "a misspelled field is refused, wherever it is in either file" with scenarios {
  (file, valid) = each(("records", demo_records), ("new", demo_instruction))
  with_demo(() => {
    for at in 0..valid.size {
      if not valid[at..].starts_with(`":`) { continue }
      write_file(file, concat([valid[..at], "x", valid[at..]]))
      run = run_command("inquirer records new")
      expect run.exit_code == 1 and run.stdout == ""
    }
  })
}

test "damaged records never cause a panic" (position: u16, new_byte: u8?) {
  var damaged = copy demo_records
  at = Int(position) % damaged.size
  if new_byte is some(byte) { damaged[at] = byte } else { damaged.truncate(at) }
  checked = Chambers.from_json(damaged) catch _ { return }
  screened = screening.screen(checked, Instruction.from_json(demo_instruction))
  expect officer.report(screened).contains("\nBarristers\n")
}

// Fills in every open question, as the officer would in an editor.
fn filled_in(sheet: Str, answer: Str) -> Text {
  sheet
    .replace(`"answer": ""`, `"answer": ` + json.quote(answer))
    .replace(`"author": ""`, `"author": "Jo Hart"`)
    .replace(`"date": ""`, `"date": "2027-01-08"`)
    .replace(`"reason": ""`, `"reason": "I checked."`)
}

fn write_quill_v_zenith(client: Str = "Quill Foods Ltd", name: Str = "Quill v Zenith") {
  write_records([], [("Zenith Marine Ltd", "client")])
  write_instruction([(client, "client"), ("Zenith Marine plc", "opponent")], name)
}

test "a review goes from the first sheet to a final answer" with scenarios {
  with_demo(() => {
    write_quill_v_zenith()
    blank = run_command("worksheet records new").stdout
    write_file("sheet", blank)
    for command in ["officer", "inquirer", "worksheet"] {
      expect run_command("{command} records new sheet") == run_command("{command} records new")
    }

    write_file("sheet", filled_in(blank, "same_family"))
    finished = filled_in(run_command("worksheet records new sheet").stdout, "may_act")
    write_file("sheet", finished)
    expect run_command("worksheet records new sheet") == CommandResult { stdout: finished }
    expect run_command("officer records new sheet").stdout.contains("act? may_act (Jo Hart, ")
    expect run_command("inquirer records new sheet") == CommandResult {
      stdout: """
        Asha Rao: clear
          Our check found nothing to prevent this barrister from acting.
        Ben Cole: needs a barrier
          This barrister can act once an information barrier is in place.

        """,
    }
  })
}

test "README.md's review ends as it says" with scenarios {
  with_demo(() => {
    var form = json.decode_strict<Form>(run_command("worksheet records new").stdout)
    form.questions[0].answer = "same_party"
    write_file("sheet", filled_in(form.to_json(), "may_act"))
    second = run_command("worksheet records new sheet").stdout
    expect second.count(`"answer": ""`) == 1 and second.contains("May Ben Cole act")

    write_file("sheet", filled_in(second, "may_act"))
    told = run_command("inquirer records new sheet").stdout
    expect told.starts_with("Asha Rao KC: barred\n") and told.count(": needs a barrier\n") == 3
  })
}

test "only the officer hears what's wrong with a sheet" with scenarios {
  with_demo(() => {
    files = "records new sheet"
    write_quill_v_zenith()
    good = filled_in(run_command("worksheet records new").stdout, "different")
    expect run_command("officer {files}").exit_code == 2

    write_file("sheet", good.replace("I checked.", "   "))
    asked = "The instruction has Zenith Marine plc, and the records have Zenith Marine Ltd."
    expect_refusal("the sheet", "question 1 (Who is this? {asked}) needs a reason", files)

    write_file("sheet", good)
    write_quill_v_zenith(name: "Quill v Orbit")
    expect_refusal("the sheet", "it was made for another instruction, Quill v Zenith", files)
    write_quill_v_zenith(client: "Vale Bakery Ltd")
    expect_refusal("the sheet", "it was made for other clients: Quill Foods Ltd", files)
  })
}

test "an unknown field is refused, wherever it is in a sheet" with scenarios {
  with_demo(() => {
    valid = run_command("worksheet records new").stdout
    for at in 0..valid.size {
      if valid[at] != '{' { continue }
      write_file("sheet", concat([valid[..at + 1], `"remark": "Zenith",`, valid[at + 1..]]))
      expect run_command("inquirer records new sheet") == CommandResult {
        exit_code: 1,
        stderr: "conflicts: a mistake in the sheet: the officer command gives the details\n",
      }
    }
  })
}

test "a damaged sheet never causes a panic, or lifts a bar" (position: u16, new_byte: u8?) {
  (checked, offered) = (Chambers.from_json(demo_records), Instruction.from_json(demo_instruction))
  var form = worksheet.form(screening.screen(checked, offered))
  form.questions[0].answer = "different"

  var damaged = filled_in(form.to_json(), "may_act").into_bytes()
  at = Int(position) % damaged.size
  if new_byte is some(byte) { damaged[at] = byte } else { damaged.truncate(at) }
  reviewed = screening.review(checked, offered, Sheet.from_json(damaged)) catch _ { return }
  expect officer.report(reviewed).contains("\nAsha Rao KC: barred\n")
  expect Sheet.from_json(worksheet.form(reviewed).to_json()) succeeds
}

fn write_barriers(walled_off: Str?) {
  write_records(["Clara Okafor"], [("Zenith Marine Ltd", "client")], walled_off)
  write_instruction([("Quill Foods Ltd", "client"), ("Zenith Marine Ltd", "opponent")])
}

test "a barrier for someone who isn't listed is refused" with scenarios {
  with_demo(() => {
    write_barriers(`["Ben Coal"]`)
    expect_refusal(
      "the records",
      "matter 2026/1 names Ben Coal, who isn't in the list of barristers",
    )
  })
}

test "a repeated barrier counts once, and an empty list is the same as none" with scenarios {
  command = each("officer", "inquirer", "worksheet") + " records new"
  (written, plain, mark) = each(
    (`["BEN COLE", "Ben Cole"]`, some(`["Ben Cole"]`), "clear"),
    ("[]", none, "needs a barrier"),
  )

  with_demo(() => {
    write_barriers(plain)
    expected = run_command(command)
    write_barriers(written)
    expect run_command(command) == expected
    expect run_command("inquirer records new").stdout.contains("\nBen Cole: {mark}\n")
  })
}

test "README.md's barrier ends as it says" with scenarios {
  with_demo(() => {
    counsel = `"barristers": ["Asha Rao KC"],`
    write_file(
      "records",
      demo_records.replace(counsel, counsel + `"walled_off": ["Dafydd Pryce"],`),
    )
    expect run_command("officer records new").stdout
      .ends_with("Pryce: clear\n  no match affects this barrister\n  walled off from 2026/114\n")
    expect run_command("inquirer records new").stdout
      .ends_with("Pryce: clear\n  Our check found nothing to prevent this barrister from acting.\n")
  })
}
