// The full explanation, for the conflicts officer. It names other matters and their parties.
import printf
import ./answers { Answer }
import ./lapses { Standing }
import ./matches { Match }
import ./names { Name }
import ./policy { Policy }
import ./screening { Reason, Screening, Verdict }
import ./search { Certainty }
import ./snapshots { Snapshot }

// Lists every match, even a harmless one, with its answers. Then come any answers that have lapsed,
// and each barrister's mark and its reasons.
pub fn report(screened: Screening) -> Text {
  instruction = screened.instruction
  var text = line("CONFIDENTIAL: for the conflicts officer only")
  text.add(line("Instruction: {instruction.name}, screened as of {instruction.date}"))

  text.add(if screened.matches.is_empty() { "\nNo matches\n" } else { "\nMatches\n" })
  for index, found in screened.matches {
    text.add(describe_match(screened.rules, index + 1, found))
  }

  lapsed = lapses.standings(screened).map(standing => describe_lapses(standing)).join("")
  if not lapsed.is_empty() {
    text.add("\nLapsed answers, with their matches as they stood\n{lapsed}")
  }

  text.add("\nBarristers\n")
  for verdict in screened.verdicts {
    text.add(line("{verdict.barrister}: {verdict.status.phrase}"))
    text.add(explanation(screened, verdict))
  }

  text
}

// Gives a line for each reason, with the most serious first, and then for each barrier that's in
// place. `verdict` is one of `screened`'s.
pub fn explanation(screened: Screening, verdict: Verdict) -> Text {
  describe_reasons(screened, verdict) + describe_barriers(screened.matches, verdict.barrister)
}

fn describe_reasons(screened: Screening, verdict: Verdict) -> Text {
  if verdict.reasons.is_empty() { return line("  no match affects this barrister") }
  verdict.reasons
    .sorted_by(reason => -Int(reason.status))
    .map(reason => describe_reason(screened, verdict, reason))
    .join("")
}

fn describe_barriers(found: [Match], barrister: Name) -> Text {
  var text = "", references = Set<Text>()
  for one in found {
    :matter(earlier) = one.source else continue
    if not one.is_walled_off_from(barrister) or not references.add(earlier.reference) { continue }
    caveat = if one.is_held_by(barrister) {
      ", which has no effect on their own matter"
    } else {
      ""
    }

    text.add(line("  walled off from {earlier.reference}{caveat}"))
  }

  text
}

fn describe_match(rules: Policy, number: Int, found: Match) -> Text {
  var text = "[{number}] " + entry(Snapshot.of(found, :identity), found.certainty())
  if found.identity is some(answer) { text.add("  " + describe_answer(answer.value)) }
  for ruling in found.rulings {
    text.add("  " + describe_answer(ruling.value))
    (barrister, ground) = ruling.topic.subject() else panic("a ruling is on a barrister")
    if not screening.takes_ruling(rules, barrister, found, ground) {
      text.add(line("    This has no effect, since the match doesn't send them to review"))
    }

    phrases = snapshots.lawsuit_under(ruling.topic, found) else []
    for phrase in phrases { text.add(line("    {phrase}")) }
  }

  text
}

fn describe_answer(answer: Answer) -> Text {
  question = match answer.topic {
    :identity => Text("Who is this?")
    :own_matches_of(barrister) | :colleagues_matches_for(barrister) | :lawsuits_of(barrister) =>
      "May {barrister} act?"
  }

  line("{question} {answer.decision.name} ({answer.author}, {answer.date}): {answer.reason}")
}

fn describe_lapses(standing: Standing) -> Text {
  if standing.lapsed.is_empty() { return "" }

  var text = describe_answer(standing.reply.answer.value)
  for at in standing.lapsed {
    listed = standing.reply.matches[at]
    text.add("- " + entry(listed, listed.certainty) + line("  concern: {listed.concern}"))
    for phrase in (listed.lawsuit else []) { text.add(line("  {phrase}")) }
  }

  text
}

// The facts come from a snapshot alone, so they can't change while an answer still counts.
fn entry(found: Snapshot, certainty: Certainty?) -> Text {
  holders = found.barristers.join(", ")
  place = match found.source {
    :matter(earlier) => {
      state = if earlier.closed is some(day) { "closed {day}" } else { "open" }
      "{earlier.role.phrase} in {earlier.reference}, {earlier.matter_name} ({holders}; {state})"
    }
    :connection(tie) => "connection of {holders} ({tie.phrase})"
    :in_person => "member of chambers"
  }

  var text = line("{found.party} ({found.role.phrase}): {certainty_phrase(certainty)}")
  for route in [found.route] + (found.other_routes else []) {
    if not route.is_empty() { text.add(line("  {found.party} {route.join(", which ")}")) }
  }

  text + line("  {found.recorded_name}: {place}")
}

fn describe_reason(screened: Screening, verdict: Verdict, reason: Reason) -> Text {
  found = screened.matches[reason.match_index]
  whose = if found.is_held_by(verdict.barrister) { "own" } else { "colleague's" }
  record = match found.source {
    :matter(earlier) => "matter {earlier.reference}"
    :connection(_) => "connection"
    :in_person => "name"
  }

  certainty = found.certainty()
  doubt = if certainty == :same_party { "" } else { " ({certainty_phrase(certainty)})" }
  concern = match reason.ground {
    :policy => found.concern_phrase()
    :lawsuit => found.lawsuit_phrases(verdict.barrister).join("; ")
  }

  is_ruled = reason.status != :needs_review
    and screening.takes_ruling(screened.rules, verdict.barrister, found, reason.ground)
  mark = reason.status.phrase + if is_ruled { " by the officer's answer" } else { "" }
  line("  [{reason.match_index + 1}] {mark}: {whose} {record}: {concern}{doubt}")
}

table certainty_phrase(certainty: Certainty?) -> Str {
  some(:same_party)  => "same party"
  some(:same_family) => "same company family"
  some(:uncertain)   => "uncertain match"
  none               => "found to be different"
}

// A line break or an escape in a name mustn't be able to forge a line of the report.
fn line(text: Str) -> Text { printf.replace_control_chars(text) + "\n" }
