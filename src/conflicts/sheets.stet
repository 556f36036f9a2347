// The answers on a sheet, once they're known to be in order.
import json
import time
import unicode
import ./answers { Answer, Decision }
import ./forms { Form, Question }
import ./matches { Match }
import ./names { Name }
import ./records { Barrister, Instruction }
import ./snapshots { Snapshot }

// These can name a party, so they aren't for an inquirer's eyes. Questions are numbered from 1.
pub type Mistake =
  | other_instruction(name: Text)
  | other_clients(names: List<Text>)
  | in_question(number: Int, wording: Text, slip: Slip)

pub type Slip =
  | not_offered(choices: List<Decision>)
  | no_author
  | no_date
  | no_reason
  | no_matches
  | answered_twice(party: Text, recorded_name: Text)

pub Mistake is Shown {
  fn text(self) -> Text {
    match self {
      :other_instruction(name) => "it was made for another instruction, {name}"
      :other_clients(clients) => "it was made for other clients: {clients.join(", ")}"
      :in_question(number, wording, slip) => "question {number} ({wording}) {slip}"
    }
  }
}

pub Slip is Shown {
  fn text(self) -> Text {
    match self {
      :not_offered(choices) =>
        "needs one of these answers: {choices.map(choice => choice.name).join(", ")}"
      :no_author => "needs an author"
      :no_date => "needs a date, such as 2026-01-02"
      :no_reason => "needs a reason"
      :no_matches => "lists no match"
      :answered_twice(party, recorded_name) =>
        "has already been answered for a match of {party} to {recorded_name}"
    }
  }
}

// An answer, and the matches that it was given for.
pub data Reply { answer: Frozen<Answer>, matches: List<Snapshot> }

pub type Sheet {
  pub readonly instruction: Text,
  pub readonly clients: List<Name>,
  pub readonly replies: List<Reply> = [],
  answers_by_match: Map<Snapshot, List<Frozen<Answer>>> = Map(),
}

pub fn Sheet.new(form: Form) -> Sheet {
  var sheet = Sheet { instruction: form.instruction, clients: form.clients }
  for at, question in form.questions {
    if not is_answered(question) { continue }
    sheet.add(reply_to(question)) catch slip {
      fail Mistake.in_question(at + 1, question.question, slip)
    }
  }

  sheet
}

pub fn Sheet.from_json(text: [u8]) -> Sheet { Sheet.new(json.decode_strict<Form>(text)) }

// An author and a date may be filled in ahead, but a reason without its answer would be lost.
fn is_answered(question: Question) -> Bool {
  not is_blank(question.answer) or not is_blank(question.reason)
}

fn is_blank(text: Str) -> Bool {
  text.chars.all(c => c.is_space() or c.is_unsafe_to_print() or unicode.is_default_ignorable(c))
}

fn reply_to(question: Question) -> Reply {
  Question { about: topic, matches, author, reason, .. } = question
  decision = topic.choices().first_where(choice => choice.name == question.answer)
    else fail Slip.not_offered(topic.choices())
  if is_blank(author) { fail Slip.no_author }
  date = time.Date.read(question.date) else fail Slip.no_date
  if is_blank(reason) { fail Slip.no_reason }
  if matches.is_empty() { fail Slip.no_matches }

  answer = Answer { topic, decision, author, date, reason }
  Reply { answer: Frozen.of(answer), matches: Set.of(matches).keys() }
}

fn Sheet.add(edit self, take reply: Reply) {
  for listed in reply.matches {
    edit given = @answers_by_match.get_or_insert(listed, [])
    if given.any(other => other.topic.is_same_as(reply.answer.topic)) {
      fail Slip.answered_twice(listed.party, listed.recorded_name)
    }

    given.push(reply.answer)
  }

  @replies.push(reply)
}

// Returns the match with each answer that lists it just as it stands.
pub fn Sheet.with_answers(self, found: Match, members: [Barrister]) -> Match {
  var one = found
  if one.link.certainty == :uncertain {
    given = @answers_by_match.get(Snapshot.of(one, :uncertain)) else return one
    one.identity = given.first_where(answer => answer.topic is :identity)
  }

  // Whether a barrister may act is asked of a match as it was confirmed.
  certainty = one.certainty() else return one
  if certainty != :uncertain and @answers_by_match.get(Snapshot.of(one, certainty)) is some(given) {
    one.rulings =
      given.filter(answer => members.any(member => found.comes_under(answer.topic, member.name)))
  }

  one
}

// Fails unless the sheet was made for an instruction with this name and these clients.
pub fn Sheet.check_is_for(self, instruction: Instruction) {
  if @instruction != instruction.name { fail Mistake.other_instruction(@instruction) }
  clients = instruction.clients()
  if not are_among(@clients, clients) or not are_among(clients, @clients) {
    fail Mistake.other_clients(@clients.map(client => client.written))
  }
}

fn are_among(clients: [Name], others: [Name]) -> Bool {
  keys = Set.of(others.map(other => other.key))
  clients.all(client => keys.has(client.key))
}
