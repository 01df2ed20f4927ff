// Plans with the largest budgets, and checks that the limits still hold.

import pollplan { Evidence, Limits, Planner }

fn try_limits(planner: Planner, limits: Limits, at_least: Int) {
  started = Clock.monotonic()
  checks = planner.plan("export", limits)
  Console.print("{checks.size} checks in {(Clock.monotonic() - started).ms()} ms")

  if not (at_least <= checks.size <= limits.budget) { panic("the wrong number of checks") }

  var last = 0s
  for due in checks {
    if due <= last or not (limits.min_gap <= due - last <= limits.max_gap) { panic("a bad gap") }
    last = due
  }

  if last != limits.deadline { panic("the last check isn't at the deadline") }
}

// The maximum gap forces 200,000 checks, and a plan may spend 100,000 more.
fn try_largest_plan() {
  limits = Limits { budget: Int.max_value(), min_gap: 1s, max_gap: 1m, deadline: 200_000m }
  checks = Planner().plan("export", limits)
  if checks.size != 300_000 { panic("the wrong number of checks") }
  if checks.last() != limits.deadline { panic("the last check isn't at the deadline") }
}

fn main() {
  var planner = Planner()
  for seconds in 1..=10_000 {
    var evidence = Evidence()
    evidence.report(seconds * 1s, :running)
    evidence.report(seconds * 2s, :done)
    planner.record("export", evidence)
  }

  unlimited = Limits { budget: Int.max_value(), min_gap: 0s, max_gap: 24h, deadline: 24h }
  try_limits(planner, Limits { ..unlimited, budget: 1000 }, 1000)
  try_limits(planner, unlimited, 100_000)
  try_limits(planner, Limits { ..unlimited, min_gap: 1s, max_gap: 1m }, 86_400)
  try_limits(planner, Limits { ..unlimited, max_gap: 500ms }, 172_800)
  try_largest_plan()
}
