// What a match means for a barrister: the concern that it raises, and what chambers does about it.
import time
import ./records { Role, Tie }
import ./search { Certainty }

// From least to most serious. Review outranks a barrier, since it may end in a bar.
pub table Status | phrase: Str {
  clear          | "clear"
  needs_barrier  | "needs a barrier"
  needs_review   | "needs review"
  barred         | "barred"
}

pub table Concern         | phrase: Str {
  against_current_client  | "acting against a current client"
  against_recent_client   | "acting against a recent client"
  against_past_client     | "acting against a client from before the lookback period"
  for_current_opponent    | "acting for a current opponent"
  current_client_involved | "a current client is involved"
  former_client_involved  | "a former client is involved"
  other_involvement       | "a party to a current or recent matter is involved"
  involved_in_person      | "a member of chambers is involved in person"
  financial_interest      | "a financial interest in a party"
  office_held             | "an office held with a party"
  relative                | "a relative is involved"
  social_tie              | "a social tie to a party"
}

// No policy can answer a barrister's own conflict with a barrier, or bar them for a colleague's.
pub type OwnOutcome = needs_review | barred
pub type ColleagueOutcome = clear | needs_barrier | needs_review
pub data Rule { own: OwnOutcome, colleague: ColleagueOutcome }

const bar_and_barrier = Rule { own: :barred, colleague: :needs_barrier }
const bar_only = Rule { own: :barred, colleague: :clear }
const review_and_barrier = Rule { own: :needs_review, colleague: :needs_barrier }
const review_only = Rule { own: :needs_review, colleague: :clear }

// The two concerns that have no field here can't be relaxed.
pub data Policy {
  lookback_years: Size = 6,
  // Whether a conflict with another company in a party's family can bar, or just goes to review.
  family_can_bar: Bool = false,
  against_recent_client: Rule = bar_and_barrier,
  against_past_client: Rule = review_only,
  for_current_opponent: Rule = review_and_barrier,
  current_client_involved: Rule = review_and_barrier,
  former_client_involved: Rule = review_only,
  other_involvement: Rule = review_only,
  financial_interest: Rule = bar_only,
  office_held: Rule = bar_and_barrier,
  relative: Rule = bar_only,
  social_tie: Rule = review_only,
}

fn Policy.rule(self, concern: Concern) -> Rule {
  match concern {
    :against_current_client | :involved_in_person => bar_and_barrier
    :against_recent_client => @against_recent_client
    :against_past_client => @against_past_client
    :for_current_opponent => @for_current_opponent
    :current_client_involved => @current_client_involved
    :former_client_involved => @former_client_involved
    :other_involvement => @other_involvement
    :financial_interest => @financial_interest
    :office_held => @office_held
    :relative => @relative
    :social_tie => @social_tie
  }
}

pub type Age = current | recent | past

pub spec fn is_open(closed: time.Date?, today: time.Date) -> Bool {
  if closed is some(last_day) { last_day >= today } else { true }
}

// A day on a boundary counts toward the more cautious side.
pub fn Policy.age(self, closed: time.Date?, today: time.Date) -> Age {
  claim (result == :current) == is_open(closed, today)

  last_day = closed else return :current
  if last_day >= today { return :current }
  anniversary = (Int(last_day.year) + @lookback_years, last_day.month, last_day.day)
  if (Int(today.year), today.month, today.day) <= anniversary { :recent } else { :past }
}

// `now` is a party's role in the new instruction, and `earlier` its role in a matter of that age.
pub table concern_of_roles(now: Role, earlier: Role, age: Age) -> Concern? {
  :client   | :client   | _        => none
  :opponent | :opponent | _        => none
  :opponent | :client   | :current => :against_current_client
  :opponent | :client   | :recent  => :against_recent_client
  :opponent | :client   | :past    => :against_past_client
  _         | :client   | :current => :current_client_involved
  _         | :client   | _        => :former_client_involved
  :client   | :opponent | :current => :for_current_opponent
  _         | _         | :past    => none
  _         | _         | _        => :other_involvement
}

pub table concern_of_tie(tie: Tie) -> Concern {
  :financial => :financial_interest
  :office    => :office_held
  :relative  => :relative
  :social    => :social_tie
}

// Returns what a match means for a barrister whose matter or connection it is.
pub fn Policy.own_status(self, concern: Concern?, certainty: Certainty) -> Status {
  // A barrier is never the answer to one's own conflict, and nor is doing nothing.
  claim result != :needs_barrier
  claim (result == :clear) == (concern is none and certainty != :uncertain)
  claim if certainty == :uncertain { result == :needs_review }
  claim if concern == :against_current_client and certainty == :same_party { result == :barred }

  if certainty == :uncertain { return :needs_review }
  raised = concern else return :clear
  can_bar = certainty == :same_party or @family_can_bar
  if can_bar and @rule(raised).own == :barred { :barred } else { :needs_review }
}

// Returns what a match means for everyone else in chambers.
pub fn Policy.colleague_status(self, concern: Concern?, certainty: Certainty) -> Status {
  claim result != :barred
  claim if concern == :against_current_client { result != :clear }

  raised = concern else return :clear
  match @rule(raised).colleague {
    :clear => :clear
    :needs_barrier => if certainty == :uncertain { :needs_review } else { :needs_barrier }
    :needs_review => :needs_review
  }
}

// Doubt never works in anyone's favor: a match that would affect a colleague if it were confirmed
// sends them to review until it is.
pub proof fn doubt_goes_to_review(rules: Policy, concern: Concern?, confirmed: Certainty) {
  claim if rules.colleague_status(concern, confirmed) != :clear {
    rules.colleague_status(concern, :uncertain) == :needs_review
  }
}
