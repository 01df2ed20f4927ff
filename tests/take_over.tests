// Picking up a job that began before the program did.

import json
import pollplan { Job, Limits, Planner }
import random
import ./helpers { checks_to_come, finished, forever, gaps_between, knowing, knowing_builds, usual }
import ./model { random_planner_and_model }

test "a build that's probably done is checked at once, and then ever less often" {
  job = knowing_builds().take_over("build", 700s, usual)
  checks = checks_to_come(job)
  expect job.kind == "build" and job.checks_made == 0 and job.evidence.is_empty()
  expect 700s <= checks[0] <= 701s and gaps_between(checks).is_sorted()
}

test "a job that's taken over teaches just what its reports show" {
  var job = knowing_builds().take_over("build", 700s, usual)
  due = job.next_check() else panic("it has a plan")
  job.report(due, :done)
  expect (job.evidence.last_running(), job.evidence.first_done()) == (0s, some(due))
}

test "a build that's taken over at time zero is the same as one that's started" {
  planner = knowing_builds()
  expect planner.take_over("build", 0s, usual) == planner.start("build", usual)
}

test "any job that's taken over at time zero is the same as one that's started" (seed: u32) {
  var rng = random.new(seed)
  (planner, _) = random_planner_and_model(edit rng, 1h.micros())
  limits = Limits { ..usual, budget: rng.between(6, 40), max_gap: rng.between(10, 90) * 1m }
  kind = if rng.chance(0.5) { "export" } else { "new" }
  expect planner.take_over(kind, 0s, limits) == planner.start(kind, limits)
}

test "a job can't be taken over before its start" {
  expect knowing_builds().take_over("build", -1s, usual) fails :now_too_early
}

const nearly_over = Limits { ..usual, budget: 3, max_gap: 1m, deadline: 62m }

test "a job that's past its maximum gap is checked now, even after it's saved" {
  job = Planner().take_over("export", 60m, nearly_over)
  expect checks_to_come(job) == [60m, 61m, 62m]
  expect checks_to_come(json.decode<Job>(json.encode(job))) == [60m, 61m, 62m]
}

test "the budget only has to cover the checks from now on" {
  expect Planner().start("export", nearly_over) fails :budget_too_small(62)
  expect Planner()
    .take_over("export", 60m, Limits { ..nearly_over, budget: 2 }) fails :budget_too_small(3)
}

test "a job that's taken over on its deadline gets that one check" {
  expect checks_to_come(Planner().take_over("export", 62m, nearly_over)) == [62m]
  expect Planner().take_over("export", 62m + 1us, nearly_over) fails :deadline_too_soon
}

test "an older check that's reported afterward doesn't bring the next one before now" {
  var job = Planner().take_over("export", 60m, nearly_over)
  job.report(30m, :running)
  expect job.next_check() == 60m
}

test "the furthest deadline counts from the check that's due now" {
  limits = Limits { ..usual, budget: Int.max_value(), max_gap: 1m, deadline: 365 * 24h }
  expect Planner().take_over("export", 60m, limits) fails :deadline_too_far(200_059m)
}

test "a job can be taken over at the end of time, however short its gaps" {
  limits = Limits { budget: 9, min_gap: 0s, max_gap: 1us, deadline: forever }
  job = knowing_builds().take_over("build", forever - 2us, limits)
  expect checks_to_come(job) == [forever - 2us, forever - 1us, forever]
}

test "a job that's long overdue doesn't spend its checks in a burst" {
  planner = knowing("export", [finished(500ms, 1s)])

  // By now the chance of finishing hardly changes in a minute, so the best gaps are even.
  (now, budget) = (each(24h, 720h), each(12, 100))
  limits = Limits { budget, min_gap: 0s, max_gap: 1000h, deadline: now + 1m }
  gaps = gaps_between(checks_to_come(planner.take_over("export", now, limits)))
  even = 1m / (budget - 1)
  expect gaps.all(gap => even * 8 / 10 < gap < even * 12 / 10)
}
