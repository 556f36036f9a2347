// The full explanation, for the conflicts officer. It names other matters and their parties.
import printf
import ./matches { Match }
import ./screening { Reason, Screening, Verdict }

// Lists every match, even a harmless one, and then each barrister's mark and its reasons.
pub fn report(screened: Screening) -> Text {
  instruction = screened.instruction
  var text = line("CONFIDENTIAL: for the conflicts officer only")
  text.add(line("Instruction: {instruction.name}, screened as of {instruction.date}"))

  text.add(if screened.matches.is_empty() { "\nNo matches\n" } else { "\nMatches\n" })
  for index, found in screened.matches { text.add(describe_match(index + 1, found)) }

  text.add("\nBarristers\n")
  for verdict in screened.verdicts {
    text.add(line("{verdict.barrister}: {verdict.status.phrase}"))
    text.add(explanation(screened, verdict))
  }

  text
}

// Gives a line for each reason, with the most serious first. `verdict` is one of `screened`'s.
pub fn explanation(screened: Screening, verdict: Verdict) -> Text {
  if verdict.reasons.is_empty() { return line("  no match affects this barrister") }
  verdict.reasons
    .sorted_by(reason => -Int(reason.status))
    .map(reason => describe_reason(verdict, reason, screened.matches[reason.match_index]))
    .join("")
}

fn describe_match(number: Int, found: Match) -> Text {
  party = found.party
  route = found.link.steps.map(step => "{step.relation.phrase} {step.to}").join(", which ")
  holders = holder_names(found)
  place = match found.source {
    :matter(earlier) => {
      state = if earlier.closed is some(day) { "closed {day}" } else { "open" }
      "{earlier.role.phrase} in {earlier.reference}, {earlier.matter_name} ({holders}; {state})"
    }
    :connection(tie) => "connection of {holders} ({tie.phrase})"
    :in_person => "member of chambers"
  }

  var text = line("[{number}] {party.name} ({party.role.phrase}): {certainty_phrase(found)}")
  if not route.is_empty() { text.add(line("  {party.name} {route}")) }
  text + line("  {found.recorded_name}: {place}")
}

fn describe_reason(verdict: Verdict, reason: Reason, found: Match) -> Text {
  whose = if found.is_held_by(verdict.barrister) { "own" } else { "colleague's" }
  record = match found.source {
    :matter(earlier) => "matter {earlier.reference}"
    :connection(_) => "connection"
    :in_person => "name"
  }

  concern = found.concern?.phrase else "the roles wouldn't clash"
  doubt = if found.link.certainty == :same_party { "" } else { " ({certainty_phrase(found)})" }
  line("  [{reason.match_index + 1}] {reason.status.phrase}: {whose} {record}: {concern}{doubt}")
}

fn certainty_phrase(found: Match) -> Str {
  match found.link.certainty {
    :same_party => "same party"
    :same_family => "same company family"
    :uncertain => "uncertain match"
  }
}

fn holder_names(found: Match) -> Text { found.holders.map(holder => holder.written).join(", ") }

// A line break or an escape in a name mustn't be able to forge a line of the report.
fn line(text: Str) -> Text { printf.replace_control_chars(text) + "\n" }
