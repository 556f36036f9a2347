import ./helpers { date }

fn age_on(closed: Str, today: Str, lookback_years: Size) -> Age {
  Policy { lookback_years }.age(date(closed), date(today))
}

test age_on {
  "2027-01-07", "2027-01-07", 6       => :current
  "9999-12-31", "2027-01-07", 6       => :current
  "2027-01-06", "2027-01-07", 6       => :recent
  "2021-01-07", "2027-01-07", 6       => :recent
  "2021-01-06", "2027-01-07", 6       => :past
  "2020-02-29", "2026-02-28", 6       => :recent
  "2020-02-29", "2026-03-01", 6       => :past
  "2027-01-06", "2027-01-07", 0       => :past
  "0001-01-01", "9999-12-31", 1 << 56 => :recent
}

expect Policy {}.age(none, date("9999-12-31")) == :current

// Returns the default outcomes of a certain match, for the barrister and for a colleague.
fn outcomes(now: Role, earlier: Role, age: Age) -> (Status, Status) {
  concern = concern_of_roles(now, earlier, age)
  (Policy {}.own_status(concern, :same_party), Policy {}.colleague_status(concern, :same_party))
}

test outcomes {
  :opponent, :client, :current   => (:barred, :needs_barrier)
  :opponent, :client, :recent    => (:barred, :needs_barrier)
  :opponent, :client, :past      => (:needs_review, :clear)
  :client, :opponent, :current   => (:needs_review, :needs_barrier)
  :client, :opponent, :recent    => (:needs_review, :clear)
  :client, :opponent, :past      => (:clear, :clear)
  :witness, :client, :current    => (:needs_review, :needs_barrier)
  :interested, :client, :past    => (:needs_review, :clear)
  :opponent, :witness, :current  => (:needs_review, :clear)
  :opponent, :witness, :past     => (:clear, :clear)
  :client, :client, :current     => (:clear, :clear)
  :opponent, :opponent, :current => (:clear, :clear)
}

test "a conflict within a family bars only if the policy says so" {
  expect Policy {}.own_status(:against_current_client, :same_family) == :needs_review
  expect Policy {}.colleague_status(:against_current_client, :same_family) == :needs_barrier
  expect Policy { family_can_bar: true }.own_status(:against_current_client, :same_family)
    == :barred
}

test "an uncertain match goes to review for everyone whom it could affect" (
  policy: Policy,
  concern: Concern?,
) {
  expect policy.own_status(concern, :uncertain) == :needs_review
  matters = policy.colleague_status(concern, :same_party) != :clear
  expect policy.colleague_status(concern, :uncertain)
    == if matters { :needs_review } else { :clear }
}
