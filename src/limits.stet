// What a caller asks of a plan, and the terms in which claims say whether a plan delivers it. The
// rules are stated for a job that's under way, and a new job's are those at time zero.

must not panic

// A time since a job's start, in microseconds. It has the range of a Duration that isn't negative.
pub type Micros = Int where 0 <= it <= 1 << 60

pub data Limits {
  budget: Int,        // The most checks that one job may get, in its whole life.
  min_gap: Duration,  // The gaps also apply between the job's start and its first check.
  max_gap: Duration,
  deadline: Duration,  // When to make the last check, counted from the job's start.
}

// Why no plan can meet some limits, or none that's small enough to make.
pub type Impossible =
  | no_gap_allowed
  | deadline_too_soon
  | deadline_between_checks
  | budget_too_small(needed: Int)         // This counts the checks that have been made.
  | deadline_too_far(furthest: Duration)  // The furthest deadline that the maximum gap allows.
  | now_too_early

pub Impossible is Shown {
  fn text(self) -> Text {
    match self {
      :no_gap_allowed => "the maximum gap must be positive, and at least the minimum gap"
      :deadline_too_soon => "the deadline must be positive, and at least the minimum gap after the "
        + "latest check or the start, and not before now"
      :deadline_between_checks => "no run of allowed gaps ends on the deadline"
      :budget_too_small(needed) => "it takes a budget of at least {needed} to reach the deadline"
      :deadline_too_far(furthest) =>
        "the deadline is too far away: bring it in to {furthest}, or raise the maximum gap"
      :now_too_early => "the time now can't be before the job's start or its latest check"
    }
  }
}

// How far a job has got when its checks are planned. The defaults are for a job that's just
// starting.
pub data Progress {
  now: Duration = 0s,
  checked_at: Micros = 0,  // The latest check, whether or not it was answered, or else the start.
  checks_made: Size = 0,
}

// Says what it means for the checks that are still to come to meet the limits.
pub spec fn Progress.meets(self, limits: Limits, checks: [Duration]) -> Bool {
  1 <= checks.size <= limits.budget - @checks_made
    and checks[checks.size - 1] == limits.deadline
    and @allows_first(limits, checks[0])
    and every i in 1..checks.size { limits.allow_gap(gap_before(checks, i)) }
}

// Only a check that's due right now may be more than the maximum gap after the latest.
spec fn Progress.allows_first(self, limits: Limits, due: Duration) -> Bool {
  gap = due.micros() - @checked_at
  if due == @now { return limits.allow_gap(min(gap, limits.max_gap.micros())) }
  due > @now and limits.allow_gap(gap)
}

pub spec fn Limits.allow_gap(self, micros: Int) -> Bool {
  micros > 0 and @min_gap.micros() <= micros <= @max_gap.micros()
}

// The microseconds between a check and the one before it, or the job's start.
pub spec fn gap_before(checks: [Duration], i: Int) -> Int {
  if i < 0 or i >= checks.size { return 0 }
  checks[i].micros() - if i == 0 { 0 } else { checks[i - 1].micros() }
}

// The arithmetic behind a refusal. The lemma below shows that, given a valid time, it turns away no
// limits that 200,000 further checks or fewer could meet.
pub spec fn Progress.can_meet(self, limits: Limits) -> Bool {
  min_gap = max(limits.min_gap.micros(), 1)
  if @now.micros() < @checked_at or limits.max_gap.micros() < min_gap { return false }
  beyond_first = max(0, limits.deadline.micros() - @latest_first(limits))
  fewest = 1 + beyond_first.ceil_div(limits.max_gap.micros())
  fewest <= min(limits.budget - @checks_made, 200_000)
    and @earliest_first(limits) + (fewest - 1) * min_gap <= limits.deadline.micros()
}

spec fn Progress.earliest_first(self, limits: Limits) -> Int {
  max(@now.micros(), @checked_at + max(limits.min_gap.micros(), 1))
}

pub spec fn Progress.latest_first(self, limits: Limits) -> Int {
  max(@now.micros(), @checked_at + limits.max_gap.micros())
}

// Says that a deadline is as far as 200,000 more checks can reach, and that a caller who takes it
// gets a plan.
pub spec fn Progress.reaches_just_to(self, limits: Limits, furthest: Duration) -> Bool {
  furthest.micros() == @latest_first(limits) + 199_999 * limits.max_gap.micros()
    and @can_meet(Limits { ..limits, deadline: furthest })
}

pub proof fn limits_with_further_checks_can_be_met(
  from: Progress,
  limits: Limits,
  checks: [Duration],
) {
  require from.now.micros() >= from.checked_at, from.meets(limits, checks), checks.size <= 200_000
  claim from.can_meet(limits)

  gaps_add_up(from, limits, checks, checks.size - 1)
}

proof fn gaps_add_up(from: Progress, limits: Limits, checks: [Duration], i: Int) {
  require from.meets(limits, checks), 0 <= i < checks.size
  claim from.earliest_first(limits) + i * max(limits.min_gap.micros(), 1) <= checks[i].micros()
  claim checks[i].micros() <= from.latest_first(limits) + i * limits.max_gap.micros()

  if i > 0 { gaps_add_up(from, limits, checks, i - 1) }
}

// The same rules for a new job, which has made no progress. Callers can use these in their claims.
pub spec fn Limits.are_met_by(self, checks: [Duration]) -> Bool {
  // At time zero, the first gap is no exception.
  claim result
    == (1 <= checks.size <= @budget
      and checks[checks.size - 1] == @deadline
      and every i in 0..checks.size { @allow_gap(gap_before(checks, i)) })

  Progress {}.meets(self, checks)
}

pub spec fn Limits.are_possible(self) -> Bool { Progress {}.can_meet(self) }

pub spec fn Limits.reach_just_to(self, furthest: Duration) -> Bool {
  Progress {}.reaches_just_to(self, furthest)
}

pub proof fn limits_with_a_plan_are_possible(limits: Limits, checks: [Duration]) {
  require limits.are_met_by(checks), checks.size <= 200_000
  claim limits.are_possible()

  limits_with_further_checks_can_be_met(Progress {}, limits, checks)
}
