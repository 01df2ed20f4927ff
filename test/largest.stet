// Plans with the largest budgets, and checks that the limits still hold.

import pollplan { Evidence, Limits, Planner }

fn try_limits(planner: Planner, limits: Limits, at_least: Int) {
  started = Clock.monotonic()
  checks = planner.plan("export", limits)
  Console.print("{checks.size} checks in {(Clock.monotonic() - started).ms()} ms")

  if not (at_least <= checks.size <= limits.budget) { panic("the wrong number of checks") }

  var last = 0s
  for due in checks {
    if due <= last or not (limits.min_gap <= due - last <= limits.max_gap) { panic("a bad gap") }
    last = due
  }

  if last != limits.deadline { panic("the last check isn't at the deadline") }
}

// The maximum gap alone needs 100,800 checks to reach this deadline.
fn try_far_deadline() {
  var planner = Planner(), evidence = Evidence()
  evidence.report(4s, :running)
  evidence.report(6s, :done)
  planner.record("export", evidence)

  limits = Limits { budget: Int.max_value(), min_gap: 1s, max_gap: 1m, deadline: 70 * 24h }
  noticed = planner.plan("export", limits).first_where(due => due >= 5s) else panic("no check")
  if noticed > 7s {
    panic("a job of 5 seconds is noticed late, with checks to spare")
  }
}

// The fourth check can come before 400 seconds only if a check is added on the way to the deadline.
fn try_tight_gaps() {
  var planner = Planner(), evidence = Evidence()
  evidence.report(370s, :running)
  evidence.report(390s, :done)
  for _ in 0..100 { planner.record("export", evidence) }

  limits = Limits { budget: Int.max_value(), min_gap: 98s, max_gap: 100s, deadline: 200_000 * 100s }
  noticed = planner.plan("export", limits).first_where(due => due >= 390s) else panic("no check")
  if noticed > 395s {
    panic("a job is noticed late, with tight gaps and the furthest deadline")
  }
}

fn main() {
  var planner = Planner()
  for seconds in 1..=10_000 {
    var evidence = Evidence()
    evidence.report(seconds * 1s, :running)
    evidence.report(seconds * 2s, :done)
    planner.record("export", evidence)
  }

  unlimited = Limits { budget: Int.max_value(), min_gap: 0s, max_gap: 24h, deadline: 24h }
  try_limits(planner, Limits { ..unlimited, budget: 1000 }, 1000)
  try_limits(planner, unlimited, 100_000)
  try_limits(planner, Limits { ..unlimited, min_gap: 1s, max_gap: 1m }, 86_400)
  try_limits(planner, Limits { ..unlimited, max_gap: 500ms }, 172_800)
  try_far_deadline()
  try_tight_gaps()
}
