// Compares whole reviews with the plain model.
import random
import ../forms { Form, Question }
import ../helpers { answered, pick }
import ../officer
import ../search { Certainty }
import ../worksheet
import ./bridge { entries_of, findings_of, question_for, screen_world }
import ./outcomes { Asked, may_act, outcome_of, who_is }
import ./worlds { World, members }

// Answers some questions that a sheet would ask, and more that it wouldn't.
fn draw_answers(world: World, edit rng: random.Rng, edit said: Map<Asked, Text>, edit form: Form) {
  screened = screen_world(world, [], edit rng)
  places = findings_of(screened).map(finding => world.place_of(finding))
  for at, stood in entries_of(world, screened) {
    for _ in 0..11 {
      (member, certainty) = (rng.below(members.size), pick(edit rng, Certainty.all))
      as_party = world.appearances(member, places[at])
      asked = match rng.below(11) {
        0 => who_is(stood)
        1 => Asked { ..who_is(stood), certainty }
        2 => Asked { member, is_own: not stood.holders.has(member), stood, certainty }
        3..=5 => Asked { member, is_own: true, stood, certainty, as_party }
        else => may_act(member, stood, certainty)
      }

      if said.has(asked) { continue }
      ruling = pick(edit rng, ["may_act", if asked.is_own { "barred" } else { "needs_barrier" }])
      identity = pick(edit rng, ["different", "same_party", "same_family"])
      word = if asked.member is none { identity } else { ruling }
      said[asked] = word
      form.questions.push(answered(question_for(asked, screened.matches[at]), word))
    }
  }
}

fn listings(questions: [Question]) -> List<Text> {
  questions.flat_map(one => one.matches.map(listed => "{one.about} {listed}")).sorted()
}

test "marks, lapses and open questions agree with a plain model as the facts change" (seed: u64) {
  var rng = random.new(seed)
  var world = World.draw(edit rng), said = Map<Asked, Text>()
  var form = worksheet.form(screen_world(world, [], edit rng))
  for _ in 0..4 {
    unreviewed = screen_world(world, [], edit rng)
    expected = outcome_of(world, findings_of(unreviewed), entries_of(world, unreviewed), said)
    reviewed = screen_world(world, [], edit rng, form)
    expect reviewed.verdicts.map(verdict => Int(verdict.status)) == expected.marks

    form = worksheet.form(reviewed)
    kept = form.questions[..said.size]
    expect kept.map(one => one.answer) == said.values()
    expect kept.map(one => one.lapsed is none) == said.keys().map(one => expected.standing.has(one))

    var open =
      listings(expected.open.map(((asked, at)) => question_for(asked, unreviewed.matches[at])))
    open.dedup()
    expect listings(form.questions[said.size..]) == open

    draw_answers(world, edit rng, edit said, edit form)
    world = world.changed(edit rng)
  }
}

test "two rounds of answers finish any review, and lift no bar or barrier" (seed: u64) {
  var rng = random.new(seed)
  for _ in 0..5 {
    world = World.draw(edit rng)
    unreviewed = screen_world(world, [], edit rng)
    var reviewed = unreviewed
    for _ in 0..2 {
      var form = worksheet.form(reviewed)
      for edit one in form.questions {
        if one.answer == "" { one = answered(one, pick(edit rng, one.choices).cut(':').0) }
      }

      reviewed = screen_world(world, [], edit rng, form)
    }

    expect worksheet.form(reviewed).questions.all(one => one.answer != "" and one.lapsed is none)
    for at, verdict in reviewed.verdicts {
      expect verdict.status != :needs_review
      expect unreviewed.verdicts[at].reasons.all(reason => {
        reason.status == :needs_review or verdict.reasons.has(reason)
      })
    }
  }
}

test "a barrier only drops that barrister's reasons from a colleague's matter" (seed: u64) {
  var rng = random.new(seed)
  var world = World.draw(edit rng), said = Map<Asked, Text>()
  var form = worksheet.form(screen_world(world, [], edit rng))
  draw_answers(world, edit rng, edit said, edit form)
  sheet: Form? = if rng.below(2) == 0 { none } else { form }
  before = screen_world(world, [], edit rng, sheet)
  found = findings_of(before)

  for at, case in world.cases {
    member = rng.below(members.size)
    var walled = copy world
    walled.cases[at].walled_off.push(member)
    after = screen_world(walled, [], edit rng, sheet)
    for other, was in before.verdicts {
      if other != member or case.holders.has(member) {
        expect after.verdicts[other] == was
      } else {
        expect after.verdicts[other].reasons == was.reasons.filter(
          reason => reason.ground == :lawsuit
            or not found[reason.match_index].label.ends_with(" M-{at}")
        )
      }
    }

    // The list of matches, and what has lapsed, stay as they were.
    expect officer.report(after).cut_text("\nBarristers\n").0.lines().filter(is_not_caveat)
      == officer.report(before).cut_text("\nBarristers\n").0.lines().filter(is_not_caveat)
  }
}

fn is_not_caveat(line: Str) -> Bool { not line.starts_with("    This has no effect") }
