// A job that has all but faded hardly changes how late the others are noticed.

import pollplan { Evidence, Limits, Planner }
import /src/helpers { abandoned, finished }
import ./builds { checks_to_come }
import ./polling { lateness_of, polled }

const hasty = Limits { budget: 12, min_gap: 1s, max_gap: 24h, deadline: 10m }
const patient = Limits { ..hasty, deadline: 24h }
const slow = List.filled_by(50, i => (11 + i) * 1m)

// A planner that has learned one old job, and then these over and over, with a short deadline.
fn taught(old_job: Evidence, count: Int, durations: [Duration]) -> Planner {
  var planner = Planner()
  planner.record("export", old_job)
  for i in 0..count {
    planner.finish(polled(planner, hasty, durations[i % durations.size]))
  }

  planner
}

test "a long job that has faded doesn't put off the checks for those that timed out since" {
  (count, limit) = each((300, 20m), (500, 12m), (1000, 12m), (1300, 12m))
  checks = taught(finished(19h, 20h), count, slow).plan("export", patient)
  expect lateness_of(checks, slow) < limit
}

test "nor does one that was given up on" {
  checks = taught(abandoned(20h), 1000, slow).plan("export", patient)
  expect lateness_of(checks, slow) < 12m
}

test "a faded job doesn't put off the checks of a job that's extended" {
  planner = taught(finished(19h, 20h), 1000, slow)
  var job = polled(planner, hasty, 1h)
  expect job.checks_made == 12

  planner.replan(edit job, 10m, Limits { ..patient, budget: 24 })
  expect lateness_of(checks_to_come(job), slow) < 12m
}

test "a faded job doesn't put off the checks if only half of the others timed out" {
  mixed = List.filled_by(100, i => if i % 2 == 0 { slow[i / 2] } else { 1m })
  checks = taught(finished(19h, 20h), 1000, mixed).plan("export", patient)
  expect lateness_of(checks, slow) < 12m
  expect lateness_of(checks, [1m]) < 2s
}
