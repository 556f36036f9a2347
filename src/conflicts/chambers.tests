import ./records { Instruction }

const asha = `{"name": "Asha Rao", "connections": [{"name": "Bolt plc", "tie": "office"}]}`
const party = `{"name": "Acme Ltd", "role": "client"}`

const matter = `{"reference": "M-1", "name": "Re Acme", "closed": "2020-01-31",`
  + ` "barristers": ["ASHA RAO"], "parties": [`
  + party
  + "]}"

const valid = `{"barristers": [` + asha + `], "matters": [` + matter + `], "policy": {}}`

// Returns what's said of the valid records once one piece has been replaced.
fn complaint(piece: Str, replacement: Str) -> Text {
  _ = Chambers.from_json(valid.replace(piece, replacement)) catch e { return "{e}" }
  "accepted"
}

test "records are read, and a policy keeps the defaults that it doesn't change" {
  changes = `{"lookback_years": 10, "relative": {"own": "needs_review", "colleague": "clear"}}`
  read = Chambers.from_json(valid.replace(`{}`, changes)).records
  expect read.matters[0].parties[0].name.key == "acme ltd"
  expect read.barristers[0].connections[0].tie == :office
  expect read.policy == Policy {
    lookback_years: 10,
    relative: policy.Rule { own: :needs_review, colleague: :clear },
  }
}

test "records that don't hang together are refused" {
  expect complaint(asha, "") == "no barristers are listed"
  expect complaint(asha, asha + `, {"name": "asha rao"}`)
    == "the barrister asha rao is listed twice"
  expect complaint(matter, "{matter}, {matter}") == "two matters have the reference M-1"
  expect complaint(party, "") == "matter M-1 has no parties"
  expect complaint(`"ASHA RAO"`, "") == "matter M-1 has no barristers"
  expect complaint("ASHA RAO", "A Rao")
    == "matter M-1 names A Rao, who isn't in the list of barristers"
}

test "a matter can wall off listed barristers, and a connection can't" {
  walled = `"walled_off": ["asha rao", "Asha Rao"], `
  expect complaint(`"closed"`, walled + `"closed"`) == "accepted"
  expect complaint(`"closed"`, walled.replace("Rao", "Rao KC") + `"closed"`)
    == "matter M-1 names Asha Rao KC, who isn't in the list of barristers"
  expect complaint(`"tie"`, walled + `"tie"`)
    == `"barristers[0].connections[0]": line 1: the name at column 75 isn't allowed here`
}

test "a barrister who is also listed under a former name is refused" {
  renamed = `, {"name": "Asha Cole"}],`
    + ` "former_names": [{"name": "Asha Cole", "formerly": ["Asha Rao"]}`
  expect complaint(asha, asha + renamed)
    == "the barrister Asha Rao is listed twice, since the former names make them Asha Cole"
  expect complaint(asha, asha + renamed.replace(`Cole"}]`, `Cole KC"}]`))
    == "the barrister Asha Rao is listed twice, since the former names make them Asha Cole KC"
}

test "a slip of the keyboard is refused" {
  expect complaint("connections", "conections")
    == `"barristers[0]": line 1: conections isn't allowed here. Did you mean connections?`
  expect complaint("Acme Ltd", "?")
    == `"matters[0].parties[0].name": must be a name, with at least one letter or digit`
  expect complaint("client", "claimant")
    == `"matters[0].parties[0].role": must be client, opponent, witness or interested`
  expect complaint("01-31", "02-31") == `"matters[0].closed": must be a date, such as 2026-01-02`
  expect complaint(`"matters": [` + matter + "],", "") == `"matters": is needed`
  expect complaint(`"policy": {}`, `"matters": []`) == `"matters": appears twice`
  expect complaint(`{}`, `{"lookback_years": -1}`)
    == `"policy.lookback_years": must be at least 0, and not too large`
}

test "no policy can put a barrier in place of a personal bar, or bar a colleague" {
  expect complaint(`{}`, `{"relative": {"own": "needs_barrier", "colleague": "clear"}}`)
    == `"policy.relative.own": must be needs_review or barred`
  expect complaint(`{}`, `{"relative": {"own": "barred", "colleague": "barred"}}`)
    == `"policy.relative.colleague": must be clear, needs_barrier or needs_review`
  expect complaint(`{}`, `{"against_current_client": {}}`)
    == `"policy": line 1: the name at column 266 isn't allowed here`
}

test "an instruction needs a client" {
  text = `{"name": "New", "date": "2027-01-07", "parties": [` + party + "]}"
  expect Instruction.from_json(text).parties.size == 1
  expect Instruction.from_json(text.replace("client", "opponent")) fails json.Error { .. }
}
