// The questions that a screening leaves for the conflicts officer. They're confidential.
import ./answers { Topic }
import ./forms { Form, Question }
import ./lapses { Standing }
import ./matches { Match }
import ./screening { Screening, Verdict }
import ./snapshots { Snapshot }

const how_to_answer: List<Text> = [
  "Put the first word of one of a question's choices in its answer.",
  "Fill in author, date (YYYY-MM-DD) and reason for each answer.",
  "A question that's left blank changes nothing.",
  "To answer a question's matches differently, copy it, and keep each match in just one copy.",
  "Don't edit a match. An answer only counts while its match is just as it's listed here.",
  "Then give this sheet to the worksheet command, since an answer can raise another question.",
]

// Keeps every answer that has been given, and then asks whatever is still open.
pub fn form(screened: Screening) -> Form {
  Form {
    notice: "CONFIDENTIAL: for the conflicts officer only",
    how_to_answer,
    instruction: screened.instruction.name,
    clients: screened.instruction.clients(),
    questions: lapses.standings(screened).map(standing => kept(standing))
      + who_is_this(screened.matches)
      + screened.verdicts.flat_map(verdict => may_they_act(verdict, screened.matches)),
  }
}

fn kept(standing: Standing) -> Question {
  given = standing.reply.answer
  asked = ask(given.topic, standing.reply.matches) else panic("an answer lists a match")
  Question {
    ..asked,
    lapsed: lapse_notice(standing.lapsed),
    answer: given.decision.name,
    author: given.author,
    date: "{given.date}",
    reason: given.reason,
  }
}

fn lapse_notice(lapsed: [Size]) -> Text? {
  if lapsed.is_empty() { return none }
  numbers = lapsed.map(at => "{at + 1}").join(", ")
  "This answer has lapsed for these of the matches below, counting from 1: {numbers}"
}

fn who_is_this(found: [Match]) -> List<Question> {
  found
    .filter(one => one.certainty() == :uncertain)
    .group_by(one => (one.party.name.key, one.recorded_key))
    .filter_map((_, group) => ask(:identity, group.map(one => Snapshot.of(one, :identity))))
}

fn may_they_act(verdict: Verdict, found: [Match]) -> List<Question> {
  if verdict.status == :barred { return [] }

  in_review = verdict.reasons.filter(reason => reason.status == :needs_review)
  answers.topics_on(verdict.barrister).filter_map(topic => {
    ask(topic, in_review.filter_map(reason => {
      one = found[reason.match_index]
      is_asked = one.certainty() != :uncertain
        and topic.is_about(verdict.barrister, reason.ground)
        and one.comes_under(topic)
      if is_asked { Snapshot.of(one, topic) } else { none }
    }))
  })
}

// Returns none if there's nothing to ask about.
fn ask(topic: Topic, listed: [Snapshot]) -> Question? {
  Question {
    question: wording(topic, try listed.first()),
    about: topic,
    // A party that's entered twice gives matches that no answer could tell apart.
    matches: Set.of(listed).keys(),
    choices: topic.choices().map(choice => "{choice.name}: {choice.meaning}"),
  }
}

fn wording(topic: Topic, first: Snapshot) -> Text {
  match topic {
    :identity =>
      "Who is this? The instruction has {first.party}, and the records have {first.recorded_name}."
    :own_matches_of(barrister) => "May {barrister} act, given these matches of their own?"
    :colleagues_matches_for(barrister) => "May {barrister} act, given these matches of colleagues?"
    :lawsuits_of(barrister) =>
      "May {barrister} act, given that they are or may be a party to these matters?"
  }
}
