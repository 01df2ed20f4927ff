fn limits(budget: Int, min_gap: Duration, max_gap: Duration, deadline: Duration) -> Limits {
  Limits { budget, min_gap, max_gap, deadline }
}

test "bounds say how many checks can reach the deadline" {
  bounds = Bounds(limits(10, 2s, 25s, 1m))
  expect (bounds.fewest, bounds.most) == (3, 10)
  expect Bounds(limits(Int.max_value(), 2s, 25s, 1m)).most == 30
}

test "a refusal says what's wrong" {
  expect Bounds(limits(10, 5s, 4s, 1m)) fails :no_gap_allowed
  expect Bounds(limits(10, 0s, 0s, 1m)) fails :no_gap_allowed
  expect Bounds(limits(10, 5s, 9s, 4s)) fails :deadline_too_soon
  expect Bounds(limits(10, 0s, 9s, 0s)) fails :deadline_too_soon
  expect Bounds(limits(10, 9s, 10s, 25s)) fails :deadline_between_checks
  expect Bounds(limits(each(-1, 0, 5), 1s, 10s, 1m)) fails :budget_too_small(6)
}

expect "{Impossible.budget_too_small(6)}" == "it takes a budget of at least 6 to reach the deadline"

expect "{Impossible.deadline_too_far(200_000s)}"
  == "the deadline is too far away: bring it in to 200000s, or raise the maximum gap"

test "a far deadline is the reason only if nothing else is wrong" {
  far = 200_000 * 1m + 1us
  expect Bounds(limits(each(200_001, Int.max_value()), 1s, 1m, far)) fails :deadline_too_far(_)
  expect Bounds(limits(each(1000, 200_000), 1s, 1m, far)) fails :budget_too_small(200_001)
  expect Bounds(limits(Int.max_value(), 10s, 10s, 2_000_005s)) fails :deadline_between_checks
  expect Bounds(limits(Int.max_value(), 2m, 1m, far)) fails :no_gap_allowed
}

// Tries every run of gaps.
fn can_reach(left: Int, checks: Int, min_gap: Int, max_gap: Int) -> Bool {
  if checks <= 0 { return false }
  for gap in 1..=left {
    if gap < min_gap or gap > max_gap { continue }
    if gap == left or can_reach(left - gap, checks - 1, min_gap, max_gap) { return true }
  }

  false
}

test "small limits are refused exactly when a full search finds no plan" {
  for budget in -1..=4 {
    for min_gap in -1..=5 {
      for max_gap in -1..=5 {
        for deadline in -1..=13 {
          asked = limits(budget, min_gap * 1us, max_gap * 1us, deadline * 1us)
          is_accepted = {
            _ = Bounds(asked)
            true
          } catch _ {
            false
          }

          expect is_accepted == can_reach(deadline, budget, min_gap, max_gap)
        }
      }
    }
  }
}

test "a time before the latest check is refused before anything else" {
  from = each(Progress { now: -1us }, Progress { now: 9us, checked_at: 10, checks_made: 1 })
  expect Bounds(limits(each(0, 10), each(1s, 1h), 25s, 1m), from) fails :now_too_early
}

test "a count of checks doesn't overflow the smallest or the largest budget" {
  from = Progress { now: 1s, checked_at: 1_000_000, checks_made: 1 << 56 }
  expect Bounds(limits(Int.min_value(), 1s, 1m, 1m), from) fails :budget_too_small(needed)
    and needed == (1 << 56) + 1
  expect Bounds(limits(Int.max_value(), 1s, 1m, 1m), from).most == 59
}

// Tries every first check, and every run of gaps after it. Times are in microseconds.
fn fewest_to_come(asked: Limits, checked_at: Int, now: Int) -> Int? {
  (min_gap, max_gap) = (asked.min_gap.micros(), asked.max_gap.micros())
  deadline = asked.deadline.micros()
  for checks in 1..=deadline {
    for first in now..=deadline {
      gap = first - checked_at
      is_allowed = if now - checked_at > max_gap {
        first == now
      } else {
        max(min_gap, 1) <= gap <= max_gap
      }

      if not is_allowed { continue }
      if first == deadline or can_reach(deadline - first, checks - 1, min_gap, max_gap) {
        return checks
      }
    }
  }

  none
}

fn expected_refusal(asked: Limits, from: Progress) -> Impossible? {
  latest = from.checked_at * 1us
  min_gap = max(asked.min_gap, 1us)
  if from.now < latest { return :now_too_early }
  if asked.max_gap < min_gap { return :no_gap_allowed }
  if asked.deadline < from.now or asked.deadline - latest < min_gap { return :deadline_too_soon }
  to_come =
    fewest_to_come(asked, from.checked_at, from.now.micros()) else return :deadline_between_checks
  if from.checks_made + to_come > asked.budget {
    return :budget_too_small(from.checks_made + to_come)
  }

  none
}

test "a job that's under way is refused just when a full search says, and for its reason" {
  from = Progress { now: each(-1..=9) * 1us, checked_at: each(0, 3), checks_made: 2 }
  for budget in 1..=6 {
    for min_gap in -1..=4 {
      for max_gap in -1..=4 {
        for deadline in -1..=13 {
          asked = limits(budget, min_gap * 1us, max_gap * 1us, deadline * 1us)
          refusal: Impossible? = {
            _ = Bounds(asked, from)
            none
          } catch reason {
            reason
          }

          expect refusal == expected_refusal(asked, from)
        }
      }
    }
  }
}
