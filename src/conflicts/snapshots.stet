// A match as it stands: its concern, and all that its entry in the officer's report is made from.
//
// A sheet lists these, and an answer only counts for a match whose snapshot is still equal.
import ./matches { Match, Source }
import ./records { Role }
import ./search { Certainty }

pub data Snapshot {
  party: Text,
  role: Role,
  certainty: Certainty,
  route: List<Text>,
  recorded_name: Text,
  source: Source,
  barristers: List<Text>,
  concern: Text,
}

pub fn Snapshot.of(found: Match, certainty: Certainty) -> Snapshot {
  Snapshot {
    party: found.party.name.written,
    role: found.party.role,
    certainty,
    route: found.link.steps.map(step => "{step.relation.phrase} {step.to}"),
    recorded_name: found.recorded_name,
    source: found.source,
    barristers: found.holders.map(holder => holder.written),
    concern: found.concern_phrase(),
  }
}
