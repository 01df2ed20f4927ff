// Planning again for a job that's under way.

import json
import pollplan { Job, Limits, Planner }
import ./helpers { checks_to_come, gaps_between, knowing_builds, lateness_of, usual }

// Builds that take each whole number of seconds up to 10 minutes, from 301 or from 501.
const builds = List.filled_by(300, i => (301 + i) * 1s)
const slow_builds = List.filled_by(100, i => (501 + i) * 1s)

expect lateness_of(knowing_builds().plan("build", usual), builds).float_seconds().to_fixed(1)
  == "14.9"

test "the checks that refreshing has left go where they're useful" {
  planner = knowing_builds()
  var job = planner.start("build", usual)
  for at in 10..=80 by 10 { job.report(at * 1s, :running) }
  expect lateness_of(checks_to_come(job), builds).float_seconds().round() == 123.0

  planner.replan(edit job, 80s, usual)
  checks = checks_to_come(job)
  expect checks.size <= 4 and checks.last() == 1h and lateness_of(checks, builds) < 55s
  expect job.checks_made == 8 and job.kind == "build" and job.evidence.last_running() == 80s
}

test "a job gains from what's been learned since it started" {
  var job = Planner().start("build", usual)
  expect lateness_of(checks_to_come(job), builds).float_seconds().round() == 133.0
  knowing_builds().replan(edit job, 1s, usual)
  expect lateness_of(checks_to_come(job), builds) < 17s
}

test "replanning every second doesn't keep putting the checks off" {
  planner = knowing_builds()
  var job = Planner().start("build", usual), checks = List<Duration>()
  for seconds in 1..=3600 {
    now = seconds * 1s
    planner.replan(edit job, now, usual)
    if job.next_check() is some(due) and due <= now {
      job.report(now, :running)
      checks.push(now)
      if now >= 600s { break }
    }
  }

  expect lateness_of(checks, builds) < 20s
}

test "the checks that were slept through are spent on the time that's left" {
  planner = knowing_builds()
  var job = planner.start("build", usual)
  job.report(500s, :running)
  expect lateness_of(checks_to_come(job), slow_builds).float_seconds().to_fixed(1) == "14.4"
  planner.replan(edit job, 500s, usual)
  expect lateness_of(checks_to_come(job), slow_builds) < 8s
}

test "a check with no answer places the new ones as an answered one does, and teaches nothing" {
  planner = knowing_builds()
  var answered = planner.start("build", usual), unanswered = planner.start("build", usual)
  answered.report(500s, :running)
  unanswered.report_no_answer(500s)
  planner.replan(edit answered, 500s, usual)
  planner.replan(edit unanswered, 500s, usual)
  expect checks_to_come(unanswered) == checks_to_come(answered)
  expect unanswered.evidence.last_running() == 0s
}

test "a job that has run out of checks needs both more time and more budget" {
  planner = knowing_builds()
  var job = planner.start("build", usual)
  while job.next_check() is some(due) { job.report(due, :running) }
  expect job.checks_made == 12

  expect planner.replan(edit job, 1h, Limits { ..usual, budget: 16 }) fails :deadline_too_soon
  expect planner.replan(edit job, 1h, Limits { ..usual, deadline: 2h }) fails :budget_too_small(13)
  planner.replan(edit job, 1h, Limits { ..usual, budget: 16, deadline: 2h })
  checks = checks_to_come(job)
  expect checks.size <= 4 and checks[0] > 65m and checks.last() == 2h
  expect gaps_between(checks).is_sorted()
}

const rigid = Limits { budget: 10, min_gap: 10s, max_gap: 10s, deadline: 100s }

fn checked_twice() -> Job {
  var job = Planner().start("export", rigid)
  job.report(10s, :running)
  job.report(20s, :running)
  job
}

test "the first new check keeps the gaps, or is due now if the maximum has passed" {
  (now, first) = each((20s, 3), (25s, 3), (30s, 3), (40s, 4))
  var job = checked_twice()
  Planner().replan(edit job, now, rigid)
  expected = List.filled_by(11 - first, i => (first + i) * 10s)
  expect checks_to_come(job) == expected
  expect checks_to_come(json.decode<Job>(json.encode(job))) == expected
}

test "a refusal leaves the job as it was" {
  var job = checked_twice()
  expect Planner().replan(edit job, 45s, rigid) fails :deadline_between_checks
  expect job.next_check() == 30s
  expect Planner().replan(edit job, each(19s, -1s), rigid) fails :now_too_early
  expect job.next_check() == 30s and job == checked_twice()
}

test "with equal gaps, a check that's a millisecond late rules out a replan, and delays the rest" {
  limits = Limits { ..rigid, budget: 100 }
  var job = Planner().start("export", limits)
  job.report(10_001ms, :running)
  expect Planner().replan(edit job, 10_001ms, limits) fails :deadline_between_checks
  expect checks_to_come(job) == List.filled_by(9, i => 20_001ms + i * 10s)
}

test "a job that's been seen done is left as it is, whatever the time and the limits" {
  var job = checked_twice()
  job.report(30s, :done)
  before = job
  Planner().replan(edit job, each(30s, 0s, -1s), Limits { ..rigid, budget: 0 })
  expect job == before
}

test "the time of the last replan is the one that counts" {
  var job = checked_twice()
  Planner().replan(edit job, 40s, rigid)
  Planner().replan(edit job, 25s, rigid)
  expect job.next_check() == 30s
}

test "the new limits govern the checks that are late or extra" {
  var job = checked_twice()
  Planner().replan(edit job, 20s, Limits { budget: 4, min_gap: 40s, max_gap: 40s, deadline: 100s })
  job.report(65s, :running)
  expect job.next_check() == 105s
  job.report(70s, :running)
  expect job.next_check() is none
}

test "the furthest deadline counts from the latest check" {
  planner = knowing_builds()
  var job = planner.start("build", usual)
  job.report(30s, :running)
  limits = Limits { ..usual, budget: Int.max_value(), max_gap: 1m, deadline: 365 * 24h }
  expect planner.replan(edit job, 40s, limits) fails :deadline_too_far(furthest)
    and furthest == 200_000m + 30s
}

test "a job that was saved before there was replanning can be replanned" {
  var job = json.decode<Job>(
    `{"kind":"export","evidence":{"running_at":20000000},"checks_made":2,"budget":3,`
      + `"min_gap":10000000,"max_gap":10000000,"checked_at":20000000,"planned":[30000000]}`
  )

  Planner().replan(edit job, 80s, rigid)
  expect checks_to_come(job) == [80s, 90s, 100s] and job.evidence.last_running() == 20s
}
