// Runs the library on a world, and puts what it says in the model's terms. This is no part of the
// model.
import json
import random
import ../answers { Topic }
import ../chambers { Chambers, Records }
import ../forms { Form, Question }
import ../helpers { barrister, date, family, matter, name, renaming }
import ../matches { Match }
import ../officer
import ../records { Connection, Instruction, Offer, Party }
import ../screening { Screening }
import ../sheets { Sheet }
import ../snapshots { Snapshot }
import ./outcomes { Asked, Stood }
import ./worlds { Finding, Mention, World, entities, entity_of, mark_names, members }

fn written_day(day: Int) -> Text {
  "{day / 10000}-{(day / 100 % 100).zero_pad(2)}-{(day % 100).zero_pad(2)}"
}

// The policy goes through JSON, so that its rows have to have the names that README.md gives them.
fn bare_records(world: World) -> Records {
  var fields = "\"family_can_bar\": {world.family_can_bar}"
  if world.lookback_years is some(years) { fields.add(", \"lookback_years\": {years}") }
  for changed in world.changed_rows {
    rule = json.object()
      .put("own", mark_names[changed.own])
      .put("colleague", mark_names[changed.colleague])
    fields.add(", \"{changed.row.name}\": {rule.finish()}")
  }

  json.decode_strict<Records>(`{"barristers": [], "matters": [], "policy": {` + fields + "}}")
}

pub const sample_notes: List<Text> = ["[First Defendant]", "(Jersey)", "(in receivership"]

// Half of the time, adds one of `notes`. Each mention of an entity gets its own.
fn spelled(entity: Int, notes: [Text], edit rng: random.Rng) -> Text {
  if rng.below(2) == 0 and rng.choice(notes) is some(note) {
    "{entities[entity].0} {note}"
  } else {
    entities[entity].0
  }
}

fn spelled_parties(mentions: [Mention], notes: [Text], edit rng: random.Rng) -> List<Party> {
  mentions.map(one => Party { name: name(spelled(one.entity, notes, edit rng)), role: one.role })
}

// Screens the world, or reviews it if there's a sheet.
pub fn screen_world(
  world: World,
  notes: [Text],
  edit rng: random.Rng,
  sheet: Form? = none,
) -> Screening {
  var supplied = Records {
    ..bare_records(world),
    barristers: members.map(member => barrister(member)),
  }

  for interest in world.interests {
    entity = name(spelled(interest.entity, notes, edit rng))
    supplied.barristers[interest.holder].connections.push(Connection {
      name: entity,
      tie: interest.tie,
    })
  }

  for at, case in world.cases {
    counsel = case.holders.map(holder => members[holder][..])
    var one = matter("M-{at}", counsel, [], case.closed.map(day => written_day(day)) else "")
    one.parties = spelled_parties(case.parties, notes, edit rng)
    one.walled_off = case.walled_off.map(member => name(members[member]))
    supplied.matters.push(one)
  }

  for (a, b) in world.renamed {
    (now, former) = (spelled(a, notes, edit rng), spelled(b, notes, edit rng))
    supplied.former_names.push(renaming(now, [former]))
  }

  for (a, b) in world.owns {
    (parent, subsidiary) = (spelled(a, notes, edit rng), spelled(b, notes, edit rng))
    supplied.families.push(family(parent, [subsidiary]))
  }

  parties = spelled_parties(world.parties, notes, edit rng)
  offered = Instruction.new(Offer { name: "New", date: date(written_day(world.today)), parties })
  form = sheet else return screening.screen(Chambers.new(supplied), offered)
  screening.review(Chambers.new(supplied), offered, Sheet.from_json(form.to_json()))
}

// The marks come from the barristers' reasons, which are what the officer acts on.
pub fn findings_of(screened: Screening) -> List<Finding> {
  var found = screened.matches.map(one => Finding {
    party: Mention { entity: entity_of(one.party.name.written), role: one.party.role },
    entity: entity_of(one.recorded_name),
    label: match one.source {
      :matter(earlier) => "{earlier.role.name} in {earlier.reference}"
      :connection(tie) => tie.name
      :in_person => "in person"
    },
    holders: one.holders.map(holder => members.find(holder.written) else panic("it's a member")),
    certainty: one.link.certainty.name,
    marks: List.filled(members.size, 0),
  })

  for member, verdict in screened.verdicts {
    for reason in verdict.reasons {
      edit finding = found[reason.match_index]
      match reason.ground {
        :policy => finding.marks[member] += Int(reason.status)
        :lawsuit => finding.litigants.push(member)
      }
    }
  }

  found
}

// Reads each match back from the officer's report.
pub fn entries_of(world: World, screened: Screening) -> List<Stood> {
  listed = officer.report(screened).cut_text("\n\nBarristers\n").0
  entries = listed.split_text("\n[").map(entry => Text(entry.cut(']').1 else ""))
  found = findings_of(screened)
  List.filled_by(found.size, at => {
    Stood { entry: entries[at + 1], row: world.place_of(found[at]).row, holders: found[at].holders }
  })
}

// Writes a question as a sheet would have it. The library lists the match, apart from its certainty
// and how the barrister appears in it.
pub fn question_for(asked: Asked, found: Match) -> Question {
  about: Topic = match asked.member {
    none => :identity
    some(at) if asked.as_party is not none => :lawsuits_of(name(members[at]))
    some(at) if asked.is_own => :own_matches_of(name(members[at]))
    some(at) => :colleagues_matches_for(name(members[at]))
  }

  lawsuit = asked.as_party.map(all => all.map(((party, is_certain)) => {
    (who, verb) = (members[asked.member else 0], if is_certain { "is" } else { "may be" })
    "{who} {verb} a party, as {entities[party.entity].0} ({party.role.phrase})"
  }))

  Question {
    about,
    matches: [Snapshot { ..Snapshot.of(found, :identity), certainty: asked.certainty, lawsuit }],
  }
}
