// A plain model of what the officer's answers should do to a world's matches.
//
// It calls no function of the library's, and shares only its list of certainties. The matches that
// it's given are the library's, which screenings.tests checks.
import ../search { Certainty }
import ./worlds { Finding, Mention, Row, World, mark_names, members }

// A match as it stands: its entry in a report that had no sheet, less the number, and its concern.
pub data Stood { entry: Text, row: Row, holders: List<Int> }

// A question on one match. `member` is none for "Who is this?".
pub data Asked {
  member: Int?,
  is_own: Bool,
  stood: Stood,
  certainty: Certainty,
  // How the member appears in the matter, if that's what the question is about.
  as_party: List<(Mention, Bool)>? = none,
}

pub fn who_is(stood: Stood) -> Asked {
  Asked { member: none, is_own: false, stood, certainty: :uncertain }
}

pub fn may_act(member: Int, stood: Stood, certainty: Certainty) -> Asked {
  Asked { member, is_own: stood.holders.has(member), stood, certainty }
}

// The marks, the answers that haven't lapsed, and the open questions with their matches' positions.
pub data Outcome { marks: List<Int>, standing: List<Asked> = [], open: List<(Asked, Int)> = [] }

// `usual` is the mark if there's no answer.
fn Outcome.add(edit self, asked: Asked, at: Int, usual: Int, said: Map<Asked, Text>) {
  var mark = usual
  if asked.certainty != :uncertain { @standing.push(asked) }
  if asked.certainty != :uncertain and mark == 2 {
    if said.get(asked) is some(word) {
      mark = mark_names.find(word.replace("may_act", "clear")) else panic("it's a mark")
    } else {
      @open.push((asked, at))
    }
  }

  member = asked.member else panic("it's about a barrister")
  @marks[member] = max(@marks[member], mark)
}

// `found` and `entries` each have an item for each match, in the same order.
pub fn outcome_of(
  world: World,
  found: [Finding],
  entries: [Stood],
  said: Map<Asked, Text>,
) -> Outcome {
  places = found.map(finding => world.place_of(finding))
  var outcome = Outcome { marks: List.filled(members.size, 0) }
  for at, stood in entries {
    var certainty = Certainty.from_name(found[at].certainty) else panic("it's a certainty")
    if certainty == :uncertain {
      outcome.standing.push(who_is(stood))
      word = said.get(who_is(stood)) else "uncertain"
      if word == "uncertain" { outcome.open.push((who_is(stood), at)) }
      certainty = Certainty.from_name(word) else continue  // It's different.
    }

    for member in 0..members.size {
      usual = may_act(member, stood, certainty)
      by_policy = if places[at].shields(member) {
        0
      } else {
        world.mark(certainty.name, stood.row, usual.is_own)
      }

      outcome.add(usual, at, by_policy, said)

      as_party = world.appearances(member, places[at])
      if not as_party.is_empty() {
        outcome.add(Asked { ..usual, is_own: true, as_party }, at, 2, said)
      }
    }
  }

  open = outcome.open.filter(((asked, _)) => asked.member.map(at => outcome.marks[at]) != 3)
  Outcome { ..outcome, open }
}
