// Plans for deadlines up to the furthest that's accepted, and looks at where the checks fall.

import pollplan { Evidence, Limits, Planner }

const furthest = Limits { budget: 200_000, min_gap: 1s, max_gap: 1m, deadline: 200_000m }

fn try_forced_checks() {
  if Planner().plan("export", furthest) != List.filled_by(200_000, i => (i + 1) * 1m) {
    panic("the checks aren't on each minute")
  }
}

// A planner that has seen this many jobs, each running at one time and done at another.
fn knowing(count: Int, running_at: Duration, done_at: Duration) -> Planner {
  var planner = Planner(), evidence = Evidence()
  evidence.report(running_at, :running)
  evidence.report(done_at, :done)
  for _ in 0..count { planner.record("export", evidence) }
  planner
}

// The maximum gap alone needs 100,800 checks to reach this deadline.
fn try_far_deadline() {
  planner = knowing(1, 4s, 6s)
  limits = Limits { budget: Int.max_value(), min_gap: 1s, max_gap: 1m, deadline: 70 * 24h }
  noticed = planner.plan("export", limits).first_where(due => due >= 5s) else panic("no check")
  if noticed > 7s {
    panic("a job of 5 seconds is noticed late, with checks to spare")
  }
}

// The fourth check can come before 400 seconds only if a check is added on the way to the deadline.
fn try_tight_gaps() {
  planner = knowing(100, 370s, 390s)
  limits = Limits { budget: Int.max_value(), min_gap: 98s, max_gap: 100s, deadline: 200_000 * 100s }
  noticed = planner.plan("export", limits).first_where(due => due >= 390s) else panic("no check")
  if noticed > 395s {
    panic("a job is noticed late, with tight gaps and the furthest deadline")
  }
}

fn main() {
  try_forced_checks()
  try_far_deadline()
  try_tight_gaps()
}
