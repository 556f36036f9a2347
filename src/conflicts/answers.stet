// What the conflicts officer is asked, and what they may answer.
import time
import ./names { Name }

// A match can count against a barrister twice: as the policy says, and as a party to its matter.
pub type Ground = policy | lawsuit

// "Who is this?", or "May this barrister act?" on one ground. The policy has a question for their
// own matches and one for their colleagues', since those offer different answers.
pub type Topic = identity | own_matches_of(Name) | colleagues_matches_for(Name) | lawsuits_of(Name)

// Returns the barrister whom "May this barrister act?" is asked of, and on what ground.
pub fn Topic.subject(self) -> (read Name, Ground)? {
  match self {
    :identity => none
    :own_matches_of(barrister) | :colleagues_matches_for(barrister) => (barrister, :policy)
    :lawsuits_of(barrister) => (barrister, :lawsuit)
  }
}

pub fn Topic.is_about(self, barrister: Name, ground: Ground) -> Bool {
  @subject() is some((name, asked_on)) and asked_on == ground and name.key == barrister.key
}

// Returns each "May this barrister act?", in the order in which a sheet asks them.
pub fn topics_on(barrister: Name) -> List<Topic> {
  [:own_matches_of(barrister), :colleagues_matches_for(barrister), :lawsuits_of(barrister)]
}

pub table Decision | meaning: Str {
  different        | "someone else, so the match affects nobody"
  same_party       | "the same party, and the policy applies as usual"
  same_family      | "in the same company family, and the policy applies as usual"
  may_act          | "clear of these matches"
  barred           | "can't act"
  needs_barrier    | "can act behind an information barrier"
}

// No answer can meet a barrister's own conflict with a barrier, or bar them for a colleague's.
pub fn Topic.offers(self, decision: Decision) -> Bool {
  match self {
    :identity => decision is :different | :same_party | :same_family
    :own_matches_of(_) | :lawsuits_of(_) => decision is :may_act | :barred
    :colleagues_matches_for(_) => decision is :may_act | :needs_barrier
  }
}

pub fn Topic.choices(self) -> List<Decision> { Decision.all.filter(decision => @offers(decision)) }

pub fn Topic.is_same_as(self, other: Topic) -> Bool {
  match self {
    :identity => other is :identity
    :own_matches_of(one) => other is :own_matches_of(two) and one.key == two.key
    :colleagues_matches_for(one) => other is :colleagues_matches_for(two) and one.key == two.key
    :lawsuits_of(one) => other is :lawsuits_of(two) and one.key == two.key
  }
}

pub data Answer { topic: Topic, decision: Decision, author: Text, date: time.Date, reason: Text }
  where topic.offers(decision)
