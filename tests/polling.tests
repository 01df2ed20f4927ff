// What the tests of whole runs have in common. Each check is made on time.

import pollplan { Job, Limits, Planner }

// Starts an export that takes this long, and checks on it until it's done or out of checks.
pub fn polled(planner: Planner, limits: Limits, duration: Duration) -> Job {
  var job = planner.start("export", limits)
  while job.next_check() is some(due) {
    job.report(due, if due >= duration { :done } else { :running })
  }

  job
}

// How late these checks notice these jobs, on average.
pub fn lateness_of(checks: [Duration], durations: [Duration]) -> Duration {
  var total = 0s
  for duration in durations {
    total += (checks.first_where(due => due >= duration) else panic("it's in time")) - duration
  }

  total / durations.size
}
