// What the tests of jobs that are under way have in common.

import pollplan { Evidence, Job, Limits, Planner }

pub const usual = Limits { budget: 12, min_gap: 1s, max_gap: 1h, deadline: 1h }

// A planner that has learned 100 builds, each of which took from 5 to 10 minutes.
pub fn knowing_builds() -> Planner {
  var planner = Planner(), seen = Evidence()
  seen.report(300s, :running)
  seen.report(600s, :done)
  for _ in 0..100 { planner.record("build", seen) }
  planner
}

// The checks that a job asks for, if each is made on time and finds it running.
pub fn checks_to_come(take job: Job) -> List<Duration> {
  var checks = List<Duration>()
  while job.next_check() is some(due) {
    checks.push(due)
    job.report(due, :running)
  }

  checks
}

pub fn gaps_between(checks: [Duration]) -> List<Duration> {
  List.filled_by(checks.size - 1, i => checks[i + 1] - checks[i])
}
