// How far a job has got when its checks are planned, and what the limits ask of those still to
// come.

must not panic

import ./limits { Limits, Micros, gap_before }

// The defaults are for a job that's just starting.
pub data Progress {
  now: Duration = 0s,
  checked_at: Micros = 0,  // The latest check, whether or not it was answered, or else the start.
  checks_made: Size = 0,
}

// Says what it means for the checks that are still to come to meet the limits.
pub spec fn Progress.meets(self, limits: Limits, checks: [Duration]) -> Bool {
  1 <= checks.size <= limits.budget - @checks_made
    and checks[checks.size - 1] == limits.deadline
    and @allows_first(limits, checks[0])
    and every i in 1..checks.size { limits.allow_gap(gap_before(checks, i)) }
}

// Only a check that's due right now may be more than the maximum gap after the latest.
spec fn Progress.allows_first(self, limits: Limits, due: Duration) -> Bool {
  gap = due.micros() - @checked_at
  if due == @now { return limits.allow_gap(min(gap, limits.max_gap.micros())) }
  due > @now and limits.allow_gap(gap)
}

// The arithmetic behind a refusal. The lemma below shows that, given a valid time, it turns away no
// limits that 200,000 further checks or fewer could meet.
pub spec fn Progress.can_meet(self, limits: Limits) -> Bool {
  min_gap = max(limits.min_gap.micros(), 1)
  if @now.micros() < @checked_at or limits.max_gap.micros() < min_gap { return false }
  beyond_first = max(0, limits.deadline.micros() - @latest_first(limits))
  fewest = 1 + beyond_first.ceil_div(limits.max_gap.micros())
  fewest <= min(limits.budget - @checks_made, 200_000)
    and @earliest_first(limits) + (fewest - 1) * min_gap <= limits.deadline.micros()
}

spec fn Progress.earliest_first(self, limits: Limits) -> Int {
  max(@now.micros(), @checked_at + max(limits.min_gap.micros(), 1))
}

pub spec fn Progress.latest_first(self, limits: Limits) -> Int {
  max(@now.micros(), @checked_at + limits.max_gap.micros())
}

// Says that a deadline is as far as 200,000 more checks can reach, and that a caller who takes it
// gets a plan.
pub spec fn Progress.reaches_just_to(self, limits: Limits, furthest: Duration) -> Bool {
  furthest.micros() == @latest_first(limits) + 199_999 * limits.max_gap.micros()
    and @can_meet(Limits { ..limits, deadline: furthest })
}

pub proof fn limits_with_further_checks_can_be_met(
  from: Progress,
  limits: Limits,
  checks: [Duration],
) {
  require from.now.micros() >= from.checked_at, from.meets(limits, checks), checks.size <= 200_000
  claim from.can_meet(limits)

  gaps_add_up(from, limits, checks, checks.size - 1)
}

proof fn gaps_add_up(from: Progress, limits: Limits, checks: [Duration], i: Int) {
  require from.meets(limits, checks), 0 <= i < checks.size
  claim from.earliest_first(limits) + i * max(limits.min_gap.micros(), 1) <= checks[i].micros()
  claim checks[i].micros() <= from.latest_first(limits) + i * limits.max_gap.micros()

  if i > 0 { gaps_add_up(from, limits, checks, i - 1) }
}
