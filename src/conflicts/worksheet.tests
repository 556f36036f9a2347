import json
import ./chambers { Records }
import ./helpers { asked, barrister, family, matter, name, relative_records, zenith_records }

// Returns each question's words, and how many matches it lists.
fn outline(supplied: Records, opponent: Str) -> List<Text> {
  asked(supplied, opponent).questions.map(one => "{one.question} {one.matches.size}")
}

test "a question can be read without the report" {
  printed = asked(zenith_records(), "Zenith Marine plc").to_json()
  expect printed.starts_with("\{\n  \"notice\": \"CONFIDENTIAL: for the conflicts officer only\",")
  expect json.pretty(json.parse(printed).at("questions").item(0).json()) == """
    \{
      "question": "Who is this? The instruction has Zenith Marine plc, and the records have Zenith Marine Ltd.",
      "about": "identity",
      "matches": [
        \{
          "party": "Zenith Marine plc",
          "role": "opponent",
          "certainty": "uncertain",
          "route": [
            "looks like Zenith Marine Ltd"
          ],
          "recorded_name": "Zenith Marine Ltd",
          "source": \{
            "matter": \{
              "reference": "2026/1",
              "matter_name": "Case 2026/1",
              "closed": null,
              "role": "client"
            }
          },
          "barristers": [
            "Asha Rao"
          ],
          "concern": "acting against a current client"
        }
      ],
      "choices": [
        "different: someone else, so the match affects nobody",
        "same_party: the same party, and the policy applies as usual",
        "same_family: in the same company family, and the policy applies as usual"
      ],
      "answer": "",
      "author": "",
      "date": "",
      "reason": ""
    }
    """
}

test "one recorded name has one question, and a look-alike's relative has its own" {
  var supplied = Records { ..zenith_records(), families: [family("Orbit", ["Zenith Marine Ltd"])] }
  supplied.matters += [
    matter("2026/2", ["Ben Cole"], [("Orbit", :client), ("Orbit", :client)]),
    matter("2026/3", ["Ben Cole"], [("ZENITH MARINE LIMITED", :witness)]),
  ]

  start = "Who is this? The instruction has Zenith Marine plc, and the records have"
  expect outline(supplied, "Zenith Marine plc")
    == ["{start} Zenith Marine Ltd. 2", "{start} Orbit. 1"]
}

test "a bar or a barrier leaves nothing to ask" {
  expect outline(zenith_records(), "Zenith Marine Ltd") == []
}

test "own and colleagues' matches are asked about separately, but not of someone who's barred" {
  var supplied = relative_records()
  colleagues = "May Ben Cole act, given these matches of colleagues? 1"
  expect outline(supplied, "Peter Marsh") == [colleagues]

  supplied.matters.push(matter("M-1", ["Asha Rao", "Ben Cole"], [("Peter Marsh", :witness)]))
  expect outline(supplied, "Peter Marsh")
    == ["May Ben Cole act, given these matches of their own? 1", colleagues]
}

test "any text is safe to print, and reads back unchanged" (text: Text) {
  var supplied = zenith_records()
  supplied.matters[0].name = "{text}\n\u{1b}\u{9b}\u{202e}\u{10fe80}"
  made = asked(supplied, "Zenith Marine plc")
  expect made.to_json().chars.all(c => c == '\n' or not c.is_unsafe_to_print())
  expect json.decode_strict<Form>(made.to_json()) == made
}
