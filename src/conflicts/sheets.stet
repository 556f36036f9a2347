// The answers on a sheet, once they're known to be in order.
import json
import time
import unicode
import ./answers { Answer, Decision, Topic }
import ./forms { Form, Question }
import ./matches { Match }
import ./names { Name }
import ./records { Barrister, Instruction }
import ./search { Certainty }
import ./snapshots { Snapshot }

// These can name a party, so they aren't for an inquirer's eyes. Questions are numbered from 1.
pub type Mistake =
  | other_instruction(name: Text)
  | other_clients(names: List<Text>)
  | in_question(number: Int, wording: Text, slip: Slip)

pub type Slip =
  | not_offered(choices: List<Decision>)
  | no_author
  | no_date
  | no_reason
  | no_matches
  | answered_twice(party: Text, recorded_name: Text)

pub Mistake is Shown {
  fn text(self) -> Text {
    match self {
      :other_instruction(name) => "it was made for another instruction, {name}"
      :other_clients(clients) => "it was made for other clients: {clients.join(", ")}"
      :in_question(number, wording, slip) => "question {number} ({wording}) {slip}"
    }
  }
}

pub Slip is Shown {
  fn text(self) -> Text {
    match self {
      :not_offered(choices) =>
        "needs one of these answers: {choices.map(choice => choice.name).join(", ")}"
      :no_author => "needs an author"
      :no_date => "needs a date, such as 2026-01-02"
      :no_reason => "needs a reason"
      :no_matches => "lists no match"
      :answered_twice(party, recorded_name) =>
        "has already been answered for a match of {party} to {recorded_name}"
    }
  }
}

// An answer, and the matches that it was given for.
pub data Reply { answer: Frozen<Answer>, matches: List<Snapshot> }

spec fn Reply.is_from(self, question: Question) -> Bool {
  @answer.topic == question.about
    and @answer.decision.name == question.answer
    and @answer.author == question.author
    and @answer.reason == question.reason
    and every listed: Snapshot { @matches.has(listed) == question.matches.has(listed) }
}

pub type Sheet {
  pub readonly instruction: Text,
  pub readonly clients: List<Name>,
  pub readonly replies: List<Reply> = [],
  answers_by_match: Map<Snapshot, List<Frozen<Answer>>> = Map(),
}
  // An answer is only filed under the matches that it lists.
  claim every listed, given in @answers_by_match {
    every answer in given { was_given_for(@replies, answer, listed) }
  }

spec fn was_given_for(replies: [Reply], answer: Frozen<Answer>, listed: Snapshot) -> Bool {
  any reply in replies { reply.answer == answer and reply.matches.has(listed) }
}

// True if `one` is `before` but for its answers, each of which lists the match just as it stands.
pub spec fn Sheet.accounts_for(self, one: Match, before: Match) -> Bool {
  one == Match { ..before, identity: one.identity, rulings: one.rulings }
    and (one.identity is not some(answer)
      or (answer.topic is :identity and @lists(answer, before, :uncertain)))
    and every ruling in one.rulings {
      one.certainty() is some(certainty) and @lists(ruling, before, certainty)
    }
}

spec fn Sheet.lists(self, answer: Frozen<Answer>, found: Match, certainty: Certainty) -> Bool {
  any reply in @replies {
    reply.answer == answer and any listed in reply.matches { listed.is_of(found, certainty) }
  }
}

pub spec fn Sheet.is_for(self, instruction: Instruction) -> Bool {
  @instruction == instruction.name
    and (every party in instruction.parties {
      party.role != :client or any client in @clients { client.key == party.name.key }
    })
    and every client in @clients {
      any party in instruction.parties { party.role == :client and party.name.key == client.key }
    }
}

pub fn Sheet.new(form: Form) -> Sheet {
  // No answer is made up, and none is dropped.
  claim if succeeds {
    result.instruction == form.instruction
      and result.clients == form.clients
      and (every reply in result.replies {
        any question in form.questions { is_answered(question) and reply.is_from(question) }
      })
      and every question in form.questions {
        not is_answered(question) or any reply in result.replies { reply.is_from(question) }
      }
  }

  var sheet = Sheet { instruction: form.instruction, clients: form.clients }
  for at, question in form.questions {
    if not is_answered(question) { continue }
    sheet.add(reply_to(question)) catch slip {
      fail Mistake.in_question(at + 1, question.question, slip)
    }
  }

  sheet
}

pub fn Sheet.from_json(text: [u8]) -> Sheet { Sheet.new(json.decode_strict<Form>(text)) }

// An author and a date may be filled in ahead, but a reason without its answer would be lost.
fn is_answered(question: Question) -> Bool {
  not is_blank(question.answer) or not is_blank(question.reason)
}

fn is_blank(text: Str) -> Bool {
  text.chars.all(c => c.is_space() or c.is_unsafe_to_print() or unicode.is_default_ignorable(c))
}

fn reply_to(question: Question) -> Reply {
  claim if succeeds { result.is_from(question) }

  Question { about: topic, matches, author, reason, .. } = question
  decision = topic.choices().first_where(choice => choice.name == question.answer)
    else fail Slip.not_offered(topic.choices())
  if is_blank(author) { fail Slip.no_author }
  date = time.Date.read(question.date) else fail Slip.no_date
  if is_blank(reason) { fail Slip.no_reason }
  if matches.is_empty() { fail Slip.no_matches }

  answer = Answer { topic, decision, author, date, reason }
  Reply { answer: Frozen.of(answer), matches: Set.of(matches).keys() }
}

fn Sheet.add(edit self, reply: Reply) {
  @replies.push(reply)
  for listed in reply.matches {
    edit given = @answers_by_match.get_or_insert(listed, [])
    if given.any(other => other.topic.is_same_as(reply.answer.topic)) {
      fail Slip.answered_twice(listed.party, listed.recorded_name)
    }

    given.push(reply.answer)
  }
}

// Returns the match with each answer that lists it just as it stands.
pub fn Sheet.with_answers(self, found: Match, members: [Barrister]) -> Match {
  claim if found.is_unanswered() { @accounts_for(result, found) }

  var one = found
  if one.link.certainty == :uncertain {
    given = @answers_by_match.get(Snapshot.of(found, :identity)) else return one
    one.identity = given.first_where(answer => answer.topic is :identity)
  }

  one.rulings = snapshots.for_rulings(one).flat_map(listed => @rulings_on(listed, found, members))
  one
}

// Returns the answers to "May this barrister act?" that count for `found`, and list it as `listed`.
fn Sheet.rulings_on(
  self,
  listed: Snapshot,
  found: Match,
  members: [Barrister],
) -> List<Frozen<Answer>> {
  claim every answer in result { was_given_for(@replies, answer, listed) }

  given = @answers_by_match.get(listed) else return []
  given.filter(answer => {
    found.comes_under(answer.topic)
      and listed.suits(answer.topic, found)
      and answer.topic.subject() is some((barrister, _))
      and members.any(member => member.name.key == barrister.key)
  })
}

// Fails unless the sheet was made for an instruction with this name and these clients.
pub fn Sheet.check_is_for(self, instruction: Instruction) {
  claim succeeds == @is_for(instruction)

  if @instruction != instruction.name { fail Mistake.other_instruction(@instruction) }
  clients = instruction.clients()
  if not are_among(@clients, clients) or not are_among(clients, @clients) {
    fail Mistake.other_clients(@clients.map(client => client.written))
  }
}

fn are_among(clients: [Name], others: [Name]) -> Bool {
  keys = Set.of(others.map(other => other.key))
  clients.all(client => keys.has(client.key))
}
