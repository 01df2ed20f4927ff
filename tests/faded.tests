// Old jobs fade, and a faded job or a part of one has only that much say. One that has all but
// faded hardly changes how late the others are noticed.

import pollplan { Evidence, Limits, Planner }
import random
import ./helpers { abandoned, checks_to_come, finished, lateness_of, polled, run_in_turn }

const hasty = Limits { budget: 12, min_gap: 1s, max_gap: 24h, deadline: 10m }
const patient = Limits { ..hasty, deadline: 24h }
const slow = List.filled_by(50, i => (11 + i) * 1m)

// A planner that has learned one old job, and then these over and over, with a short deadline.
fn after_timeouts(old_job: Evidence, count: Int, durations: [Duration]) -> Planner {
  var planner = Planner()
  planner.record("export", old_job)
  _ = run_in_turn(edit planner, hasty, List.filled_by(count, i => durations[i % durations.size]))
  planner
}

test "with a memory of 1, each job replaces the one before" {
  var planner = Planner(1), only_second = Planner(1)
  planner.record("export", finished(40s, 60s))
  planner.record("export", finished(10s, 20s))
  only_second.record("export", finished(10s, 20s))
  expect planner.share_done_by("export", 15s)?.to_fixed(3) == "0.500"
  expect planner.share_done_by("export", 30s)?.to_fixed(3) == "1.000"

  limits = Limits { budget: 6, min_gap: 1s, max_gap: 1h, deadline: 1h }
  expect planner.plan("export", limits) == only_second.plan("export", limits)
}

test "one late answer doesn't make the jobs that were given up on look done" {
  var planner = Planner()
  for _ in 0..99 { planner.record("export", abandoned(30m)) }
  planner.record("export", finished(12m, 31m))
  expect planner.share_done_by("export", 32m) is some(share) and share < 0.1
}

test "a slow job that has faded doesn't speak for the jobs given up on since" {
  var planner = Planner()
  planner.record("export", finished(50m, 51m))
  for _ in 0..1000 { planner.record("export", abandoned(30m)) }
  expect planner.share_done_by("export", 1h) is some(share) and share < 0.001

  limits = Limits { budget: 8, min_gap: 1s, max_gap: 4h, deadline: 4h }
  expect planner.plan("export", limits).count(at => 49m < at < 52m) <= 1
}

test "a job that's partly faded speaks for what's left of it, in the shares and in a plan" {
  var planner = Planner()
  planner.record("export", finished(50m, 51m))
  for _ in 0..100 { planner.record("export", abandoned(10m)) }
  expect planner.share_done_by("export", 48m)?.to_fixed(3) == "0.000"
  expect planner.share_done_by("export", 1h)?.to_fixed(3) == "0.366"
  expect planner.share_done_by("export", 4h)?.to_fixed(3) == "0.366"

  checks = planner.plan("export", Limits { budget: 6, min_gap: 1s, max_gap: 4h, deadline: 4h })
  expect checks.map(at => at.seconds()) == [1026, 1778, 3059, 5065, 8513, 14_400]
}

test "a long job that has faded doesn't put off the checks for those that timed out since" {
  (count, limit) = each((300, 20m), (500, 12m), (1000, 12m), (1300, 12m))
  checks = after_timeouts(finished(19h, 20h), count, slow).plan("export", patient)
  expect lateness_of(checks, slow) < limit
}

test "a faded job that was given up on doesn't put off the checks for those that timed out since" {
  checks = after_timeouts(abandoned(20h), 1000, slow).plan("export", patient)
  expect lateness_of(checks, slow) < 12m
}

test "a faded job doesn't put off the checks of a job that's extended" {
  planner = after_timeouts(finished(19h, 20h), 1000, slow)
  var job = polled(planner, hasty, 1h)
  expect job.checks_made == 12

  planner.replan(edit job, 10m, Limits { ..patient, budget: 24 })
  expect lateness_of(checks_to_come(job), slow) < 12m
}

test "a faded job doesn't put off the checks if only half of the others timed out" {
  mixed = List.filled_by(100, i => if i % 2 == 0 { slow[i / 2] } else { 1m })
  checks = after_timeouts(finished(19h, 20h), 1000, mixed).plan("export", patient)
  expect lateness_of(checks, slow) < 12m
  expect lateness_of(checks, [1m]) < 2s
}

// How many seconds late these checks notice jobs like this one, on average. If it was given up on,
// then half of them take over twice as long as it was watched, a tenth over ten times, and so on up
// to the deadline.
fn lateness_like(seen: Evidence, checks: [Duration]) -> F64 {
  from = seen.last_running().float_seconds()
  var total = 0.0, start = from
  for due in checks.map(due => due.float_seconds()).filter(due => due > from) {
    if seen.first_done()?.float_seconds() is some(to) {
      end = min(due, to)
      if start < end {
        total += (end - start) / (to - from) * (due - (start + end) / 2.0)
      }
    } else {
      total += from * (due / start - 1.0 - (due / start).ln())
    }

    start = due
  }

  total
}

// This uses no forecast, so it would also notice a mistake that the model shares.
test "any job that has all but faded hardly changes how late the others are noticed" (seed: u32) {
  var rng = random.new(seed), others = List<Evidence>()
  timeout = rng.between(1, 10.pow(rng.between(1, 5))) * 1s
  others.grow_by(rng.between(1, 3), abandoned(timeout))
  for _ in 0..rng.below(3) {
    others.push(finished(timeout / rng.between(4, 20), timeout / rng.between(1, 3)))
  }

  memory = rng.between(20, 50)
  var with_old = Planner(memory), without = Planner(memory)
  long = timeout * rng.between(1, 10.pow(rng.between(1, 3))) / 10
  old_jobs = [abandoned(long), finished(long / 2, long), finished(0s, long * 2, long)]
  with_old.record("export", old_jobs[rng.below(3)])

  // These fade the old job to between a ten-thousandth and a millionth.
  for i in 0..memory * rng.between(10, 13) {
    with_old.record("export", others[i % others.size])
    without.record("export", others[i % others.size])
  }

  deadline = timeout * rng.between(2, 150)
  limits = Limits { budget: rng.between(4, 30), min_gap: 0s, max_gap: deadline, deadline }
  (checks, expected) = (with_old.plan("export", limits), without.plan("export", limits))
  expect others.sum(seen => lateness_like(seen, checks))
    <= 1.05 * others.sum(seen => lateness_like(seen, expected))
}
