// What the conflicts officer is asked, and what they may answer.
import time
import ./names { Name }

// "Who is this?", or "May this barrister act?" of their own matches, of their colleagues', or of
// those in matters to which they may be a party.
pub type Topic = identity | own_matches_of(Name) | colleagues_matches_for(Name) | lawsuits_of(Name)

pub table Decision | meaning: Str {
  different        | "someone else, so the match affects nobody"
  same_party       | "the same party, and the policy applies as usual"
  same_family      | "in the same company family, and the policy applies as usual"
  may_act          | "clear of these matches"
  barred           | "can't act"
  needs_barrier    | "can act behind an information barrier"
}

// No answer can meet a barrister's own conflict with a barrier, or bar them for a colleague's.
pub fn Topic.offers(self, decision: Decision) -> Bool {
  match self {
    :identity => decision is :different | :same_party | :same_family
    :own_matches_of(_) | :lawsuits_of(_) => decision is :may_act | :barred
    :colleagues_matches_for(_) => decision is :may_act | :needs_barrier
  }
}

pub fn Topic.choices(self) -> List<Decision> { Decision.all.filter(decision => @offers(decision)) }

pub fn Topic.is_same_as(self, other: Topic) -> Bool {
  match self {
    :identity => other is :identity
    :own_matches_of(one) => other is :own_matches_of(two) and one.key == two.key
    :colleagues_matches_for(one) => other is :colleagues_matches_for(two) and one.key == two.key
    :lawsuits_of(one) => other is :lawsuits_of(two) and one.key == two.key
  }
}

pub data Answer { topic: Topic, decision: Decision, author: Text, date: time.Date, reason: Text }
  where topic.offers(decision)
