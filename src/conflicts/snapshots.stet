// A match as it stands: its concern, and all that its entry in the officer's report is made from.
//
// A sheet lists these, and an answer only counts for a match whose snapshot is still equal.
import ./answers { Topic }
import ./matches { Match, Source }
import ./paths { Step }
import ./records { Role }
import ./search { Certainty, Link }

pub data Snapshot {
  party: Text,
  role: Role,
  certainty: Certainty,
  route: List<Text>,
  // This is none if there's just one, so that a sheet leaves it out.
  other_routes: List<List<Text>>? = none,
  recorded_name: Text,
  source: Source,
  barristers: List<Text>,
  concern: Text,
  // How the barrister appears in the matter. Only a question on their lawsuits has this.
  lawsuit: List<Text>? = none,
}

pub spec fn Snapshot.is_of(self, found: Match, certainty: Certainty) -> Bool {
  @party == found.party.name.written
    and @role == found.party.role
    and @certainty == certainty
    and @route == in_words(found.link.steps)
    and @other_routes == other_routes_of(found.link)
    and @recorded_name == found.recorded_name
    and @source == found.source
    and @barristers == found.holders.map(holder => holder.written)
    and @concern == found.concern_phrase()
}

// Returns the match as a question on `topic` lists it. "Who is this?" lists it as it was found, and
// "May this barrister act?" as it was confirmed.
pub fn Snapshot.of(found: Match, topic: Topic) -> Snapshot {
  claim if topic is :identity {
    result.is_of(found, found.link.certainty)
  } else {
    found.certainty() is some(confirmed) and result.is_of(found, confirmed)
  }

  claim result.suits(topic, found)

  certainty = if topic is :identity {
    found.link.certainty
  } else {
    found.certainty() else panic("nobody is asked about a match that's someone else")
  }

  snapshot(found, certainty, lawsuit_under(topic, found))
}

// Returns each way in which "May this barrister act?" can list the match, or nothing if it isn't
// certain or confirmed. One does for everyone on the policy's ground, and each party has their own.
pub fn for_rulings(found: Match) -> List<Snapshot> {
  claim every listed in result {
    found.certainty() is some(confirmed) and listed.is_of(found, confirmed)
  }

  certainty = found.certainty() else return []
  if certainty == :uncertain { return [] }

  var lawsuits: List<List<Text>?> = [none], seen = Set<Text>()
  for one in found.litigants {
    if seen.add(one.barrister.key) { lawsuits.push(found.lawsuit_phrases(one.barrister)) }
  }

  lawsuits.map(lawsuit => snapshot(found, certainty, lawsuit))
}

// True if, of the match's snapshots for rulings, this is the one that a question on `topic` lists.
pub fn Snapshot.suits(self, topic: Topic, found: Match) -> Bool {
  @lawsuit == lawsuit_under(topic, found)
}

fn snapshot(found: Match, certainty: Certainty, take lawsuit: List<Text>?) -> Snapshot {
  claim result.is_of(found, certainty) and result.lawsuit == old lawsuit

  Snapshot {
    party: found.party.name.written,
    role: found.party.role,
    certainty,
    route: in_words(found.link.steps),
    other_routes: other_routes_of(found.link),
    recorded_name: found.recorded_name,
    source: found.source,
    barristers: found.holders.map(holder => holder.written),
    concern: found.concern_phrase(),
    lawsuit,
  }
}

// Returns how the barrister appears in the match's matter, if that's what `topic` asks about.
pub fn lawsuit_under(topic: Topic, found: Match) -> List<Text>? {
  if topic is :lawsuits_of(barrister) { found.lawsuit_phrases(barrister) } else { none }
}

fn in_words(route: [Step]) -> List<Text> { route.map(step => "{step.relation.phrase} {step.to}") }

fn other_routes_of(link: Link) -> List<List<Text>>? {
  if link.other_routes.is_empty() { none } else { link.other_routes.map(route => in_words(route)) }
}
