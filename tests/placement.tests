// Judges plans without the package's forecast, search or scoring, so that a slip in one of those
// moves only the plan. Times are in microseconds.

import pollplan { Limits, Planner }
import random
import ./helpers { checks_to_come, finished }
import ./model { Model, random_planner_and_model }

// The least mean time at which jobs are noticed, or given up on, by checks at some of these times.
// It's the textbook table, with a row for each check. The times run from the latest check, or the
// job's start, to the deadline.
fn soonest_notice(times: [Int], running: [F64], limits: Limits, now: Int = 0) -> F64 {
  var row = times.map(at => if at == times[0] { 0.0 } else { F64.infinity() })
  for _ in 0..limits.budget {
    var next = copy row
    for to, at in times {
      if at < now { continue }
      for from in reverse 0..to {
        gap = at - times[from]
        if gap > limits.max_gap.micros() and at != now { break }
        if gap < limits.min_gap.micros() { continue }
        next[to] = min(next[to], row[from] + F64(at) * (running[from] - running[to]))
      }
    }

    row = next
  }

  last = times.size - 1
  row[last] + F64(times[last]) * running[last]
}

// The mean time at which jobs are noticed, or given up on, by checks at all of these times.
fn mean_notice(times: [Int], running: [F64]) -> F64 {
  last = times.size - 1
  var total = F64(times[last]) * running[last]
  for i in 1..=last { total += F64(times[i]) * (running[i - 1] - running[i]) }
  total
}

// The mean duration, with the jobs that pass the last of these closely spaced times cut off there.
fn mean_duration(times: [Int], running: [F64]) -> F64 {
  var total = 0.0
  for i in 1..times.size {
    total += F64(times[i] - times[i - 1]) * (running[i - 1] + running[i]) / 2.0
  }

  total
}

// Limits that a fixed interval can meet, with every 120th of the deadline as a possible check.
fn random_limits(edit rng: random.Rng) -> Limits {
  deadline = rng.between(1, 10.pow(rng.between(1, 5))) * 1200ms
  checks = rng.between(1, 6)
  Limits {
    budget: checks + rng.below(8),
    min_gap: deadline / checks / rng.between(1, 10.pow(rng.between(1, 3))),
    max_gap: deadline / checks * rng.between(10, 60) / 10,
    deadline,
  }
}

// These times and every 120th of the deadline, in order, and up to the deadline.
fn grid(times: [Int], limits: Limits) -> List<Int> {
  deadline = limits.deadline.micros()
  var all =
    (times.filter(at => at < deadline) + List.filled_by(121, i => deadline * i / 120)).sorted()
  all.dedup()
  all
}

fn planned_times(planner: Planner, limits: Limits) -> List<Int> {
  [0] + planner.plan("export", limits).map(at => at.micros())
}

// The times that a table may use, which are closest where the model's jobs finish. It may also use
// the plan's own, so it's never the worse of the two.
fn table_times(model: Model, planned: [Int], limits: Limits) -> List<Int> {
  var corners = model.corners()
  corners.dedup()
  var times = planned + List.filled_by(60, i => limits.deadline.micros() * i.pow(3) / 60.pow(3))
  for i in 1..corners.size {
    times += List.filled_by(13, part => corners[i - 1] + (corners[i] - corners[i - 1]) * part / 12)
  }

  grid(times + corners, limits)
}

test "a plan is close to the best that a textbook table finds for the model" (seed: u32) {
  var rng = random.new(seed)
  limits = random_limits(edit rng)
  (planner, model) = random_planner_and_model(edit rng, limits.deadline.micros() * 6 / 5)
  planned = planned_times(planner, limits)
  times = table_times(model, planned, limits)
  running = model.chances_of_running(times)
  duration = mean_duration(times, running)
  lateness = mean_notice(planned, model.chances_of_running(planned)) - duration
  expect lateness <= 1.1 * (soonest_notice(times, running, limits) - duration)
}

// The chances for a job that was running at the first of these times.
fn chances_since(model: Model, times: [Int]) -> List<F64> {
  chances = model.chances_of_running(times)
  chances.map(chance => chance / chances[0])
}

fn expect_replanned_near_best(seed: u32) {
  var rng = random.new(seed)
  limits = random_limits(edit rng)
  deadline = limits.deadline.micros()
  (planner, model) = random_planner_and_model(edit rng, deadline * 6 / 5)
  latest = deadline * rng.below(90) / 100 / 10.pow(rng.below(2))
  now = latest + (deadline - latest) * rng.below(90) / 100 / 10.pow(rng.below(3))

  var job = Planner().start("export", limits)
  job.report_no_answer(latest * 1us)
  planner.replan(edit job, now * 1us, Limits { ..limits, budget: limits.budget + 1 }) catch reason {
    expect reason is :deadline_too_soon | :deadline_between_checks
    return
  }

  planned = [latest] + checks_to_come(job).map(at => at.micros())
  earliest = max(now, latest + limits.min_gap.micros())
  spread = List.filled_by(60, i => earliest + (deadline - earliest) * i / 60)
  times = [latest] + table_times(model, planned + spread, limits).filter(at => at >= earliest)
  running = chances_since(model, times)

  // No plan can notice a job before the earliest check, so that wait isn't counted as lateness.
  unavoidable = F64(earliest) + mean_duration(times[1..], running[1..])
  lateness = mean_notice(planned, chances_since(model, planned)) - unavoidable
  expect lateness <= 1.1 * (soonest_notice(times, running, limits, now) - unavoidable)
}

test "replanned checks are close to the best that a textbook table finds for the model" (
  seed: u32,
) {
  expect_replanned_near_best(seed)
}

fn shares_running(durations: [Int], times: [Int]) -> List<F64> {
  times.map(at => F64(durations.count(duration => duration > at)) / F64(durations.size))
}

// This needs no forecast at all, so it would also notice a mistake that the model shares.
test "jobs like the earlier ones are noticed almost as soon as by a plan that knew them" (
  seed: u32,
) {
  var rng = random.new(seed), durations = List<Int>(), planner = Planner(1_000_000)
  limits = random_limits(edit rng)
  for _ in 0..rng.between(1, 3) {
    shortest = limits.deadline.micros() * rng.between(5, 65) / 100
    longest = shortest * rng.between(130, 150) / 100
    durations += List.filled_by(40, i => shortest + (longest - shortest) * i / 40)
  }

  for duration in durations {
    seen = finished((duration - 1) * 1us, duration * 1us)
    for _ in 0..5 { planner.record("export", seen) }
  }

  planned = planned_times(planner, limits)
  times = grid(durations + planned, limits)
  duration = F64(durations.sum()) / F64(durations.size)
  lateness = mean_notice(planned, shares_running(durations, planned)) - duration
  least = soonest_notice(times, shares_running(durations, times), limits) - duration

  // A bin is 1.6% wide, and the planner can't tell where in it a job ended.
  expect lateness <= 1.1 * least + 0.016 * duration
}
