// Compares whole screenings with the plain model.
import random
import ../chambers
import ../helpers { name }
import ../officer
import ../policy { Status }
import ../records
import ./bridge { findings_of, sample_notes, screen_world }
import ./worlds { Finding, World, are_similar, entities, everyone, members, worst_mark }

test "the model's names are similar just when it says so, whatever their notes" {
  (a, b) = (each(everyone), each(everyone))
  for first in [Text("")] + sample_notes {
    for second in [Text("")] + sample_notes {
      (one, other) = ("{entities[a].0} {first}", "{entities[b].0} {second}")
      expect (one, other, name(one).resembles(name(other))) == (one, other, are_similar(a, b))
    }
  }
}

fn in_order(found: [Finding]) -> List<Text> { found.map(finding => "{finding}").sorted() }

test "matches, reasons and marks agree with a plain model" (seed: u64) {
  var rng = random.new(seed)
  for _ in 0..20 {
    world = World.draw(edit rng)
    expected = world.findings()
    screened = screen_world(world, [], edit rng)
    expect in_order(findings_of(screened)) == in_order(expected)
    expect screened.verdicts.map(verdict => Int(verdict.status))
      == List.filled_by(members.size, member => worst_mark(expected, member))
  }
}

test "only a barrister who is listed twice or a slip in the roles is refused" (seed: u64) {
  var rng = random.new(seed)
  for _ in 0..20 {
    world = World.draw_any(edit rng)
    if world.opposes_own_client() {
      expect screen_world(world, [], edit rng) fails records.OpposesOwnClient { .. }
    } else if world.lists_someone_twice() {
      expect screen_world(world, [], edit rng) fails chambers.Mistake.renamed_barrister(..)
    } else if world.cases.find_where(case => case.lacks_client()) is some(at) {
      expect screen_world(world, [], edit rng) fails chambers.Mistake.no_client("M-{at}")
    } else {
      expect screen_world(world, [], edit rng) succeeds
    }
  }
}

test "the officer is shown each reason once, with the one that sets the mark first" (seed: u64) {
  var rng = random.new(seed)
  world = World.draw(edit rng)
  screened = screen_world(world, [], edit rng)
  found = findings_of(screened)
  var expected = List<Text>()
  for member, written in members {
    expected.push("{written}: {Status.all[worst_mark(found, member)].phrase}")
    if worst_mark(found, member) == 0 { expected.push("  no match affects this barrister") }
    for mark in reverse 1..=3 {
      for is_as_party in [false, true] {
        for at, finding in found {
          as_party = if finding.litigants.has(member) { 2 } else { 0 }
          if mark != (if is_as_party { as_party } else { finding.marks[member] }) { continue }
          whose = if finding.holders.has(member) { "own" } else { "colleague's" }
          expected.push("  [{at + 1}] {Status.all[mark].phrase}: {whose} ")
        }
      }
    }

    walled = found.filter(finding => world.place_of(finding).walled_off.has(member))
    for reference in Set.of(walled.filter_map(finding => finding.label.words().last())) {
      expected.push("  walled off from {reference}")
    }
  }

  report = officer.report(screened)
  lines = (report.cut_text("\nBarristers\n").1 else "").lines()
  expect lines.size == expected.size
  for at, line in lines { expect line.starts_with(expected[at]) }
}

// Says what was matched to what, but not how surely.
fn pairing(finding: Finding) -> Text {
  "{finding.party} with {finding.entity}, {finding.label} of {finding.holders}"
}

test "notes anywhere in the records hide no match, bar nobody and join no strangers" (seed: u64) {
  var rng = random.new(seed)
  for _ in 0..20 {
    world = World.draw(edit rng)
    expected = world.findings()
    screened = screen_world(world, sample_notes, edit rng)
    for member, verdict in screened.verdicts {
      // A note makes a match uncertain, which turns a barrier or a bar into a review.
      without_notes = worst_mark(expected, member)
      expect min(without_notes, 2) <= Int(verdict.status) <= max(without_notes, 2)
    }

    found = findings_of(screened)
    expect expected.map(pairing).filter(one => not found.map(pairing).has(one)) == []
    expect found.all(finding => world.is_near_a_party(finding.entity))
  }
}
