// The checks go where they shorten the wait the most, however close the two limits on gaps are.

import pollplan { Evidence, Limits }
import random
import ./helpers { finished, knowing, lateness_of }
import ./model { next_edge }

// Durations that are spread evenly over each job's span.
fn spread_over(jobs: [Evidence]) -> List<Duration> {
  jobs.flat_map(seen => {
    span = (seen.first_done() else panic("it was seen done")) - seen.last_running()
    List.filled_by(200, i => seen.last_running() + span * (2 * i + 1) / 400)
  })
}

const tight = Limits { budget: 13, min_gap: 90s, max_gap: 100s, deadline: 1200s }

test "a spare check is spent if minimum gaps can then reach the deadline" {
  jobs = [finished(370s, 390s)]
  checks = knowing("export", jobs).plan("export", Limits { ..tight, budget: each(13, 100) })
  expect lateness_of(checks, spread_over(jobs)) < 15s
}

test "with no check to spare, every gap is the maximum" {
  checks = knowing("export", [finished(370s, 390s)]).plan("export", Limits { ..tight, budget: 12 })
  expect checks == List.filled_by(12, i => (i + 1) * 100s)
}

test "tight gaps are mixed so that a check follows each of three clusters" {
  jobs = [finished(255s, 276s), finished(371s, 384s), finished(476s, 482s)]
  limits = Limits { budget: 13, min_gap: 85s, max_gap: 103s, deadline: 826s }
  expect lateness_of(knowing("export", jobs).plan("export", limits), spread_over(jobs)) < 15s
}

test "gaps count as tight up to a maximum of exactly three times the minimum" {
  (min_gap, expected) = each(
    (40s, [40, 87, 142, 204, 276, 370, 480, 600]),
    (40s - 1us, [40, 87, 142, 205, 276, 371, 480, 600]),
  )

  limits = Limits { budget: 8, min_gap, max_gap: 120s, deadline: 600s }
  checks = knowing("export", [finished(255s, 276s)]).plan("export", limits)
  expect checks.map(at => at.seconds()) == expected
}

// Checks whose gaps come in runs: of the minimum, of the maximum, or of something between.
fn random_checks(edit rng: random.Rng, min_gap: Duration, max_gap: Duration) -> List<Duration> {
  var checks = List<Duration>()
  for _ in 0..rng.between(1, 6) {
    between = min_gap + (max_gap - min_gap) * rng.below(1000) / 1000
    gap = [min_gap, max_gap, between][rng.below(3)]
    for _ in 0..rng.between(1, 4.pow(rng.below(5))) { checks.push((checks.last() else 0s) + gap) }
  }

  checks
}

// A job that fills the last whole bin up to this time, so that the planner knows it with no blur.
fn just_before(due: Duration) -> Evidence {
  var start = 0
  while next_edge(next_edge(start)) <= due.micros() { start = next_edge(start) }
  finished(start * 1us, next_edge(start) * 1us)
}

// The rival is drawn first, and the limits and the jobs are made to suit it. So this needs neither
// a forecast nor a search.
test "with any tight gaps, a plan is about as good as a rival that the jobs were made for" (
  seed: u32,
) {
  var rng = random.new(seed)
  max_gap = rng.between(1000, 10.pow(rng.between(4, 8))) * 1ms
  min_gap = max_gap - max_gap / rng.between(2, 10.pow(rng.between(1, 3)))
  rival = random_checks(edit rng, min_gap, max_gap)
  jobs = List.filled_by(rng.between(1, 4), _ => just_before(rival[rng.below(min(rival.size, 20))]))

  budget = rival.size + [0, 1, 100][rng.below(3)]
  limits = Limits { budget, min_gap, max_gap, deadline: rival[rival.size - 1] }
  durations = spread_over(jobs)
  expect lateness_of(knowing("export", jobs).plan("export", limits), durations)
    <= lateness_of(rival, durations) + max_gap / 20
}
