import ./chambers { Chambers, Records }
import ./helpers { barrister, family, instruction, matter, renaming }

fn report_on(client: Str, opponent: Str) -> Text {
  supplied = Records {
    barristers: [barrister("Asha Rao"), barrister("Ben Cole", [("Orbit plc", :financial)])],
    matters: [
      matter("M-1", ["Ben Cole"], [("Quill Ltd", :client)], "2010-05-01"),
      matter("M-2", ["Asha Rao"], [("Acme Ltd", :client)]),
    ],
    former_names: [renaming("Zenith Ltd", ["Acme Ltd"])],
    families: [family("Orbit plc", ["Acme Ltd"])],
  }

  report(screening.screen(Chambers.new(supplied), instruction(client, opponent)))
}

test "the officer sees each match, how it was found, and what it means for whom" {
  expect report_on("Quil Ltd", "Zenith Ltd") == """
    CONFIDENTIAL: for the conflicts officer only
    Instruction: Quil Ltd v Zenith Ltd, screened as of 2027-01-07

    Matches
    [1] Quil Ltd (client): uncertain match
      Quil Ltd looks like Quill Ltd
      Quill Ltd: client in M-1, Case M-1 (Ben Cole; closed 2010-05-01)
    [2] Zenith Ltd (opponent): same party
      Zenith Ltd was formerly Acme Ltd
      Acme Ltd: client in M-2, Case M-2 (Asha Rao; open)
    [3] Zenith Ltd (opponent): same company family
      Zenith Ltd was formerly Acme Ltd, which is a subsidiary of Orbit plc
      Orbit plc: connection of Ben Cole (financial interest)

    Barristers
    Asha Rao: barred
      [2] barred: own matter M-2: acting against a current client
    Ben Cole: needs review
      [1] needs review: own matter M-1: the roles wouldn't clash (uncertain match)
      [3] needs review: own connection: a financial interest in a party (same company family)
      [2] needs a barrier: colleague's matter M-2: acting against a current client

    """
}

test "a harmless match is still listed" {
  text = report_on("Quill Ltd", "Vale")
  expect text.contains("[1] Quill Ltd (client): same party\n")
  expect text.ends_with("Ben Cole: clear\n  no match affects this barrister\n")
}

test "a barrister who is a party is named as one" {
  text = report_on("Vale", "Asha Rao")
  expect text.contains("  Asha Rao: member of chambers\n")
  expect text.contains("  [1] barred: own name: a member of chambers is involved in person\n")
}

test "a name can't forge a line" {
  text = report_on("Vale", "Other\nForged: clear")
  expect text.contains("\nNo matches\n") and not text.contains("\nForged")
}
