// The full explanation, for the conflicts officer. It names other matters and their parties.
import printf
import ./matches { Match }
import ./screening { Reason, Screening, Verdict }
import ./search { Certainty }
import ./snapshots { Snapshot }

// Lists every match, even a harmless one, and then each barrister's mark and its reasons.
pub fn report(screened: Screening) -> Text {
  instruction = screened.instruction
  var text = line("CONFIDENTIAL: for the conflicts officer only")
  text.add(line("Instruction: {instruction.name}, screened as of {instruction.date}"))

  text.add(if screened.matches.is_empty() { "\nNo matches\n" } else { "\nMatches\n" })
  for index, found in screened.matches { text.add(describe_match(index + 1, found)) }

  text.add("\nBarristers\n")
  for verdict in screened.verdicts {
    text.add(line("{verdict.barrister}: {verdict.status.phrase}"))
    text.add(explanation(screened, verdict))
  }

  text
}

// Gives a line for each reason, with the most serious first. `verdict` is one of `screened`'s.
pub fn explanation(screened: Screening, verdict: Verdict) -> Text {
  if verdict.reasons.is_empty() { return line("  no match affects this barrister") }
  verdict.reasons
    .sorted_by(reason => -Int(reason.status))
    .map(reason => describe_reason(verdict, reason, screened.matches[reason.match_index]))
    .join("")
}

fn describe_match(number: Int, found: Match) -> Text {
  "[{number}] " + entry(Snapshot.of(found, found.link.certainty))
}

// This is made from a snapshot alone, so an entry can't change while an answer still counts for it.
fn entry(found: Snapshot) -> Text {
  route = found.route.join(", which ")
  holders = found.barristers.join(", ")
  place = match found.source {
    :matter(earlier) => {
      state = if earlier.closed is some(day) { "closed {day}" } else { "open" }
      "{earlier.role.phrase} in {earlier.reference}, {earlier.matter_name} ({holders}; {state})"
    }
    :connection(tie) => "connection of {holders} ({tie.phrase})"
    :in_person => "member of chambers"
  }

  var text = line("{found.party} ({found.role.phrase}): {certainty_phrase(found.certainty)}")
  if not route.is_empty() { text.add(line("  {found.party} {route}")) }
  text + line("  {found.recorded_name}: {place}")
}

fn describe_reason(verdict: Verdict, reason: Reason, found: Match) -> Text {
  whose = if found.is_held_by(verdict.barrister) { "own" } else { "colleague's" }
  record = match found.source {
    :matter(earlier) => "matter {earlier.reference}"
    :connection(_) => "connection"
    :in_person => "name"
  }

  (concern, certainty) = (found.concern_phrase(), found.link.certainty)
  doubt = if certainty == :same_party { "" } else { " ({certainty_phrase(certainty)})" }
  line("  [{reason.match_index + 1}] {reason.status.phrase}: {whose} {record}: {concern}{doubt}")
}

table certainty_phrase(certainty: Certainty) -> Str {
  :same_party  => "same party"
  :same_family => "same company family"
  :uncertain   => "uncertain match"
}

// A line break or an escape in a name mustn't be able to forge a line of the report.
fn line(text: Str) -> Text { printf.replace_control_chars(text) + "\n" }
