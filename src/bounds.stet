// Turns a caller's limits into the bounds that the search keeps to, or refuses them.

must not panic

import ./limits { Impossible, Limits, Micros, Progress }

// Planning takes time and memory for each check, so the maximum gap may force no more than this.
const most_forced_checks = 200_000

// Limits that some plan can meet, in microseconds. Any number of checks from `fewest` to `most` can
// reach the deadline, and is within the budget.
pub data Bounds {
  // The first gap is measured from here. It's the latest check, or the job's start if there's none.
  // But if the maximum gap has passed since then, it's one maximum gap before now. That leaves the
  // first check no time but now, so it doesn't matter that no check was made at the origin.
  origin: Micros = 0,

  now: Micros = 0,  // No check may come before this.
  min_gap: Micros,
  max_gap: Micros,
  deadline: Micros,
  fewest: Micros,
  most: Micros,
}
  where 1 <= min_gap <= max_gap
    and 1 <= fewest <= most
    and origin <= now <= origin + max_gap
    and (most - 1) * min_gap <= deadline - max(now, origin + min_gap)
    and deadline - origin <= fewest * max_gap

pub fn Bounds.new(limits: Limits, from: Progress = Progress {}) -> Bounds fails Impossible {
  claim fails == not from.can_meet(limits)
  claim if succeeds {
    result.min_gap == max(limits.min_gap.micros(), 1)
      and result.max_gap == limits.max_gap.micros()
      and result.deadline == limits.deadline.micros()
      and result.most <= limits.budget - from.checks_made
      and result.now == from.now.micros()
      and result.origin == from.latest_first(limits) - limits.max_gap.micros()
  }

  claim if fails :deadline_too_far(furthest) { from.reaches_just_to(limits, furthest) }

  now = from.now.micros()
  if now < from.checked_at { fail :now_too_early }

  // Checks strictly increase, so there's a smallest gap even if the caller wants none.
  min_gap = max(limits.min_gap.micros(), 1)
  max_gap = limits.max_gap.micros()
  deadline = limits.deadline.micros()
  if max_gap < min_gap { fail :no_gap_allowed }

  origin = max(from.checked_at, now - max_gap)
  earliest = max(now, origin + min_gap)
  if deadline < earliest { fail :deadline_too_soon }

  fewest = (deadline - origin).ceil_div(max_gap)
  room = 1 + (deadline - earliest) / min_gap
  if fewest > room { fail :deadline_between_checks }
  if from.checks_made + fewest > limits.budget { fail :budget_too_small(from.checks_made + fewest) }
  if fewest > most_forced_checks {
    fail :deadline_too_far(origin * 1us + limits.max_gap * most_forced_checks)
  }

  most = min(room, limits.budget - from.checks_made)
  Bounds { origin, now, min_gap, max_gap, deadline, fewest, most }
}
