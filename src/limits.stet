// What a caller asks of a plan, and whether any plan can deliver it.

must not panic

import ./progress { Progress, limits_with_further_checks_can_be_met }

// A time since a job's start, in microseconds. It has the range of a Duration that isn't negative.
pub type Micros = Int where 0 <= it <= 1 << 60

pub data Limits {
  budget: Int,        // The most checks that one job may get, in its whole life.
  min_gap: Duration,  // The gaps also apply between the job's start and its first check.
  max_gap: Duration,
  deadline: Duration,  // When to make the last check, counted from the job's start.
}

// Planning takes time and memory for each check, so the maximum gap may force no more than this.
const most_forced_checks = 200_000

// Why no plan can meet some limits, or none that's small enough to make.
pub type Impossible =
  | no_gap_allowed
  | deadline_too_soon
  | deadline_between_checks
  | budget_too_small(needed: Int)         // This counts the checks that have been made.
  | deadline_too_far(furthest: Duration)  // The furthest deadline that the maximum gap allows.
  | now_too_early

pub Impossible is Shown {
  fn text(self) -> Text {
    match self {
      :no_gap_allowed => "the maximum gap must be positive, and at least the minimum gap"
      :deadline_too_soon => "the deadline must be positive, and at least the minimum gap after the "
        + "latest check or the start, and not before now"
      :deadline_between_checks => "no run of allowed gaps ends on the deadline"
      :budget_too_small(needed) => "it takes a budget of at least {needed} to reach the deadline"
      :deadline_too_far(furthest) =>
        "the deadline is too far away: bring it in to {furthest}, or raise the maximum gap"
      :now_too_early => "the time now can't be before the job's start or its latest check"
    }
  }
}

// Says what it means for a plan to meet the limits. Only claims use it.
pub spec fn Limits.are_met_by(self, checks: [Duration]) -> Bool {
  1 <= checks.size <= @budget
    and checks[checks.size - 1] == @deadline
    and every i in 0..checks.size { @allow_gap(gap_before(checks, i)) }
}

pub spec fn Limits.allow_gap(self, micros: Int) -> Bool {
  micros > 0 and @min_gap.micros() <= micros <= @max_gap.micros()
}

// The microseconds between a check and the one before it, or the job's start.
pub spec fn gap_before(checks: [Duration], i: Int) -> Int {
  if i < 0 or i >= checks.size { return 0 }
  checks[i].micros() - if i == 0 { 0 } else { checks[i - 1].micros() }
}

// Limits that some plan can meet, in microseconds. Any number of checks from `fewest` to `most` can
// reach the deadline, and is within the budget.
pub data Bounds {
  start: Micros = 0,  // The first gap is measured from here.
  now: Micros = 0,    // No check may come before this.
  min_gap: Micros,
  max_gap: Micros,
  deadline: Micros,
  fewest: Micros,
  most: Micros,
}
  where 1 <= min_gap <= max_gap
    and 1 <= fewest <= most
    and start <= now <= start + max_gap
    and (most - 1) * min_gap <= deadline - max(now, start + min_gap)
    and deadline - start <= fewest * max_gap

internal fn Limits.bounds(self, from: Progress = Progress {}) -> Bounds fails Impossible {
  claim fails == not from.can_meet(self)
  claim if succeeds {
    result.min_gap == max(@min_gap.micros(), 1)
      and result.max_gap == @max_gap.micros()
      and result.deadline == @deadline.micros()
      and result.most <= @budget - from.checks_made
      and result.now == from.now.micros()
      and result.start == from.latest_first(self) - @max_gap.micros()
  }

  claim if fails :deadline_too_far(furthest) { from.reaches_just_to(self, furthest) }

  now = from.now.micros()
  if now < from.checked_at { fail :now_too_early }

  // Checks strictly increase, so there's a smallest gap even if the caller wants none.
  min_gap = max(@min_gap.micros(), 1)
  max_gap = @max_gap.micros()
  deadline = @deadline.micros()
  if max_gap < min_gap { fail :no_gap_allowed }

  // If the maximum gap has passed, the first gap is taken to be one that runs out just now. That
  // leaves the first check no other time, so it doesn't matter that none was made at `start`.
  start = max(from.checked_at, now - max_gap)
  earliest = max(now, start + min_gap)
  if deadline < earliest { fail :deadline_too_soon }

  fewest = (deadline - start).ceil_div(max_gap)
  room = 1 + (deadline - earliest) / min_gap
  if fewest > room { fail :deadline_between_checks }
  if from.checks_made + fewest > @budget { fail :budget_too_small(from.checks_made + fewest) }
  if fewest > most_forced_checks {
    fail :deadline_too_far(start * 1us + @max_gap * most_forced_checks)
  }

  most = min(room, @budget - from.checks_made)
  Bounds { start, now, min_gap, max_gap, deadline, fewest, most }
}

// The arithmetic behind a refusal. The lemma below shows that it turns away no valid plan of
// 200,000 checks or fewer.
pub spec fn Limits.are_possible(self) -> Bool {
  min_gap = max(@min_gap.micros(), 1)
  if @max_gap.micros() < min_gap or @deadline.micros() < min_gap { return false }
  fewest = @deadline.micros().ceil_div(@max_gap.micros())
  fewest <= min(@budget, 200_000) and fewest * min_gap <= @deadline.micros()
}

// Says that a deadline is 200,000 maximum gaps away, and that a caller who takes it gets a plan.
pub spec fn Limits.reach_just_to(self, furthest: Duration) -> Bool {
  furthest.micros() == 200_000 * @max_gap.micros()
    and Limits { ..self, deadline: furthest }.are_possible()
}

pub proof fn limits_with_a_plan_are_possible(limits: Limits, checks: [Duration]) {
  require limits.are_met_by(checks), checks.size <= 200_000
  claim limits.are_possible()

  limits_with_further_checks_can_be_met(Progress {}, limits, checks)
}
