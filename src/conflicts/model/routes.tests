// Compares the routes in the officer's report with the plain model.
import random
import ./bridge { entries_of, sample_notes, screen_world }
import ./outcomes { Stood }
import ./worlds { World, are_namesakes, are_similar, entities, entity_of, everyone }

// One step of a route in the officer's report.
data Leg { from: Int, phrase: Text, to: Int }

const phrases: List<Text> = [
  "looks like", "was formerly", "was later", "is a parent of", "is a subsidiary of",
]

fn routes_in(stood: Stood, party: Str) -> List<List<Leg>> {
  lines = stood.entry.lines()
  lines[1..lines.size - 1].map(line => {
    var legs = List<Leg>()
    for words in line.trim_prefix("  {party} ").split_text(", which ") {
      phrase = phrases.first_where(one => words.starts_with(one)) else panic("it's a step")
      from = legs.last()?.to else entity_of(party)
      legs.push(Leg { from, phrase, to: entity_of(words[phrase.size + 1..]) })
    }

    legs
  })
}

fn bears_out(world: World, leg: Leg) -> Bool {
  match leg.phrase {
    "was formerly" => world.renamed.has((leg.from, leg.to))
    "was later" => world.renamed.has((leg.to, leg.from))
    "is a parent of" => world.owns.has((leg.from, leg.to))
    "is a subsidiary of" => world.owns.has((leg.to, leg.from))
    else => are_similar(leg.from, leg.to)
  }
}

fn likenesses_on(route: [Leg]) -> List<(Int, Int)> {
  route.filter(leg => leg.phrase == "looks like").map(leg => (leg.from, leg.to))
}

test "an uncertain match shows each link of one likeness once, by a true route" (seed: u64) {
  var rng = random.new(seed)
  for _ in 0..20 {
    world = World.draw(edit rng)
    screened = screen_world(world, [], edit rng)
    for at, stood in entries_of(world, screened) {
      one = screened.matches[at]
      if one.link.certainty != :uncertain { continue }
      (party, entity) = (one.party.name.written, entity_of(one.recorded_name))
      routes = routes_in(stood, party)
      expect not routes.is_empty()
      for route in routes {
        expect route.filter(leg => not bears_out(world, leg)) == [] and route.last()?.to == entity
      }

      shown = routes.map(route => likenesses_on(route))
      expect world.likenesses(entity_of(party), entity)
          .filter(pair => shown.count(pairs => pairs == [pair]) != 1)
        == []
    }
  }
}

// True if nothing but likenesses lead from the one entity to the other, or between namesakes.
fn compares(route: [Leg], near: Int, far: Int) -> Bool {
  var has_begun = false
  for leg in route {
    is_start = leg.from == near or are_namesakes(leg.from, near)
    has_begun = leg.phrase == "looks like" and (has_begun or is_start)
    if has_begun and (leg.to == far or are_namesakes(leg.to, far)) { return true }
  }

  false
}

test "notes anywhere in the records hide no link of one likeness from the officer" (seed: u64) {
  var rng = random.new(seed)
  for _ in 0..20 {
    world = World.draw(edit rng)
    screened = screen_world(world, sample_notes, edit rng)
    for at, stood in entries_of(world, screened) {
      one = screened.matches[at]
      (party, entity) = (entity_of(one.party.name.written), entity_of(one.recorded_name))

      // Where notes and ties already join two names, a second way past several notes needn't be
      // shown.
      joined = world.kin_past_notes(party)
        + everyone.filter(other => other == party or are_namesakes(other, party))
      if joined.has(entity) { continue }
      routes = routes_in(stood, one.party.name.written)
      hidden = world.likenesses(party, entity).filter(
        ((near, far)) => not joined.has(far) and not routes.any(route => compares(route, near, far))
      )
      expect hidden.map(((near, far)) => (entities[near].0, entities[far].0, stood.entry)) == []
    }
  }
}
