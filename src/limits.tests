fn limits(budget: Int, min_gap: Duration, max_gap: Duration, deadline: Duration) -> Limits {
  Limits { budget, min_gap, max_gap, deadline }
}

test "bounds say how many checks can reach the deadline" {
  bounds = limits(10, 2s, 25s, 1m).bounds()
  expect (bounds.fewest, bounds.most) == (3, 10)
  expect limits(Int.max_value(), 2s, 25s, 1m).bounds().most == 30
}

test "a refusal says what's wrong" {
  expect limits(10, 5s, 4s, 1m).bounds() fails :no_gap_allowed
  expect limits(10, 0s, 0s, 1m).bounds() fails :no_gap_allowed
  expect limits(10, 5s, 9s, 4s).bounds() fails :deadline_too_soon
  expect limits(10, 0s, 9s, 0s).bounds() fails :deadline_too_soon
  expect limits(10, 9s, 10s, 25s).bounds() fails :deadline_between_checks
  expect limits(each(-1, 0, 5), 1s, 10s, 1m).bounds() fails :budget_too_small(6)
}

expect "{Impossible.budget_too_small(6)}" == "it takes a budget of at least 6 to reach the deadline"

expect "{Impossible.deadline_too_far(200_000s)}"
  == "the deadline is too far away: bring it in to 200000s, or raise the maximum gap"

test "a far deadline is the reason only if nothing else is wrong" {
  far = 200_000 * 1m + 1us
  expect limits(each(200_001, Int.max_value()), 1s, 1m, far).bounds() fails :deadline_too_far(_)
  expect limits(each(1000, 200_000), 1s, 1m, far).bounds() fails :budget_too_small(200_001)
  expect limits(Int.max_value(), 10s, 10s, 2_000_005s).bounds() fails :deadline_between_checks
  expect limits(Int.max_value(), 2m, 1m, far).bounds() fails :no_gap_allowed
}

// Tries every run of gaps.
fn can_reach(left: Int, checks: Int, min_gap: Int, max_gap: Int) -> Bool {
  if checks <= 0 { return false }
  for gap in 1..=left {
    if gap < min_gap or gap > max_gap { continue }
    if gap == left or can_reach(left - gap, checks - 1, min_gap, max_gap) { return true }
  }

  false
}

test "small limits are refused exactly when a full search finds no plan" {
  for budget in -1..=4 {
    for min_gap in -1..=5 {
      for max_gap in -1..=5 {
        for deadline in -1..=13 {
          asked = limits(budget, min_gap * 1us, max_gap * 1us, deadline * 1us)
          is_accepted = {
            _ = asked.bounds()
            true
          } catch _ {
            false
          }

          expect is_accepted == can_reach(deadline, budget, min_gap, max_gap)
        }
      }
    }
  }
}
