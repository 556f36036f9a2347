// A match as it stands: its concern, and all that its entry in the officer's report is made from.
//
// A sheet lists these, and an answer only counts for a match whose snapshot is still equal.
import ./answers { Topic }
import ./matches { Match, Source }
import ./paths { Step }
import ./records { Role }
import ./search { Certainty, Link }

pub data Snapshot {
  party: Text,
  role: Role,
  certainty: Certainty,
  route: List<Text>,
  // This is none if there's just one, so that a sheet leaves it out.
  other_routes: List<List<Text>>? = none,
  recorded_name: Text,
  source: Source,
  barristers: List<Text>,
  concern: Text,
  // How the barrister appears in the matter. Only a question on their lawsuits has this.
  lawsuit: List<Text>? = none,
}

pub spec fn Snapshot.is_of(self, found: Match, certainty: Certainty) -> Bool {
  @party == found.party.name.written
    and @role == found.party.role
    and @certainty == certainty
    and @route == in_words(found.link.steps)
    and @other_routes == other_routes_of(found.link)
    and @recorded_name == found.recorded_name
    and @source == found.source
    and @barristers == found.holders.map(holder => holder.written)
    and @concern == found.concern_phrase()
}

pub fn Snapshot.of(found: Match, certainty: Certainty) -> Snapshot {
  claim result.is_of(found, certainty)

  Snapshot {
    party: found.party.name.written,
    role: found.party.role,
    certainty,
    route: in_words(found.link.steps),
    other_routes: other_routes_of(found.link),
    recorded_name: found.recorded_name,
    source: found.source,
    barristers: found.holders.map(holder => holder.written),
    concern: found.concern_phrase(),
  }
}

// Returns the match as a question on `topic` lists it.
pub fn Snapshot.under(topic: Topic, found: Match, certainty: Certainty) -> Snapshot {
  claim result.is_of(found, certainty) and result.lawsuit == lawsuit_under(topic, found)

  Snapshot { ..Snapshot.of(found, certainty), lawsuit: lawsuit_under(topic, found) }
}

pub fn lawsuit_under(topic: Topic, found: Match) -> List<Text>? {
  if topic is :lawsuits_of(barrister) { found.lawsuit_phrases(barrister) } else { none }
}

fn in_words(route: [Step]) -> List<Text> { route.map(step => "{step.relation.phrase} {step.to}") }

fn other_routes_of(link: Link) -> List<List<Text>>? {
  if link.other_routes.is_empty() { none } else { link.other_routes.map(route => in_words(route)) }
}
