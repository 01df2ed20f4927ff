// The checks go where they shorten the wait the most, however close the two limits on gaps are.

import pollplan { Evidence, Limits, Planner }
import /src/helpers { finished }
import ./polling { lateness_of }

fn taught_in_turn(jobs: [Evidence]) -> Planner {
  var planner = Planner()
  for i in 0..100 { planner.record("export", jobs[i % jobs.size]) }
  planner
}

// Durations that are spread evenly over each job's span.
fn spread_over(jobs: [Evidence]) -> List<Duration> {
  jobs.flat_map(seen => {
    span = (seen.first_done() else panic("it was seen done")) - seen.last_running()
    List.filled_by(200, i => seen.last_running() + span * (2 * i + 1) / 400)
  })
}

const tight = Limits { budget: 13, min_gap: 90s, max_gap: 100s, deadline: 1200s }

test "a spare check is spent if minimum gaps can then reach the deadline" {
  jobs = [finished(370s, 390s)]
  checks = taught_in_turn(jobs).plan("export", Limits { ..tight, budget: each(13, 100) })
  expect lateness_of(checks, spread_over(jobs)) < 15s
}

test "with no check to spare, every gap is the maximum" {
  checks = taught_in_turn([finished(370s, 390s)]).plan("export", Limits { ..tight, budget: 12 })
  expect checks == List.filled_by(12, i => (i + 1) * 100s)
}

test "tight gaps are mixed so that a check follows each of three clusters" {
  jobs = [finished(255s, 276s), finished(371s, 384s), finished(476s, 482s)]
  limits = Limits { budget: 13, min_gap: 85s, max_gap: 103s, deadline: 826s }
  expect lateness_of(taught_in_turn(jobs).plan("export", limits), spread_over(jobs)) < 15s
}
