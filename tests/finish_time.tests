// Passing on the finish time that a server gives with its "done".

import json
import pollplan { Evidence, Job, Limits, Planner, Status }
import ./helpers { finished, forever, run_in_turn, usual }

data Check { at: Duration, status: Status, finished_at: Duration? = none }

fn running(at: Duration) -> Check { Check { at, status: :running } }

fn done(at: Duration, finished_at: Duration? = none) -> Check {
  Check { at, status: :done, finished_at }
}

fn job_after(checks: [Check]) -> Job {
  var job = Planner().start("export", usual)
  for check in checks { job.report(check.at, check.status, check.finished_at) }
  job
}

fn taught_by(jobs: [Job]) -> Planner {
  var planner = Planner()
  for job in jobs { planner.finish(job) }
  planner
}

fn expect_share(planner: Planner, by: Duration, expected: F64) {
  expect planner.share_done_by("export", by) is some(share) and (share - expected).abs() < 0.01
}

test "a report with a finish time is still one check" {
  job = job_after([running(100s), done(500s, 200s)])
  expect job.checks_made == 2 and job.next_check() is none
  expect job.evidence.last_running() == 100s and job.evidence.first_done() == 500s
  expect job.evidence.finish_time() == 200s
}

test "a job is learned from its finish time, in place of the time between two checks" {
  timed = taught_by([job_after([running(100s), done(500s, 200s)])])
  expect_share(timed, 190s, 0.0)
  expect_share(timed, 210s, 1.0)

  plain = taught_by([job_after([running(100s), done(500s)])])
  expect_share(plain, 190s, 0.225)
  expect_share(plain, 210s, 0.275)
}

test "a job with a finish time counts as one job, and fades like any other" {
  timed = job_after([running(100s), done(500s, 200s)])
  planner = taught_by([timed, job_after([running(100s), done(500s)])])
  expect_share(planner, 150s, 0.06)
  expect_share(planner, 300s, 0.75)

  var forgetful = Planner(2)
  forgetful.finish(timed)
  forgetful.finish(job_after([done(500s, 400s)]))
  expect_share(forgetful, 300s, 1.0 / 3.0)
}

// How late the last 100 of these exports are noticed, with three checks each.
fn settled_lateness(durations: [Duration], finish_time: fn(Duration) -> Duration?) -> Duration {
  var planner = Planner()
  limits = Limits { ..usual, budget: 3 }
  _ = run_in_turn(edit planner, limits, durations[..durations.size - 100], finish_time)
  run_in_turn(edit planner, limits, durations.last_items(100), finish_time)
}

test "with finish times, three checks are enough to notice a job soon" {
  durations = List.filled_by(200, i => (296 + i % 10) * 1s)
  expect settled_lateness(durations, duration => duration) < 10s
  expect settled_lateness(durations, _ => none).float_seconds().round() == 42.0
}

test "finish times in whole seconds are worse than none, until a second is added" {
  durations = List.filled_by(400, i => 60_050ms + i % 10 * 100ms)
  expect settled_lateness(durations, _ => 60s).float_seconds().round() == 216.0
  expect settled_lateness(durations, _ => none).float_seconds().round() == 25.0
  expect settled_lateness(durations, _ => 61s) < 1.5s
}

test "a finish time at or before the last running check is set aside" {
  job = job_after([running(100s), done(500s, each(100s, 90s, 0s, -5s))])
  expect job.checks_made == 2 and job.evidence.finish_time() is none
  expect taught_by([job]) == taught_by([job_after([running(100s), done(500s)])])
  expect_share(taught_by([job]), 300s, 0.5)
}

test "a finish time at or after the first done check is set aside" {
  job = job_after([running(100s), done(500s, each(500s, 500s + 1us, 1000h))])
  expect job.checks_made == 2 and job.evidence.finish_time() is none
  expect taught_by([job]) == taught_by([job_after([running(100s), done(500s)])])
}

test "a finish time just inside the two checks is trusted" {
  finish = each(100s + 1us, 500s - 1us)
  expect job_after([running(100s), done(500s, finish)]).evidence.finish_time() == finish
}

test "a running check that's reported later sets a finish time aside" {
  job = job_after([done(500s, 200s), running(300s)])
  expect job.evidence.finish_time() is none
  expect job == job_after([running(300s), done(500s, 200s)])
  expect_share(taught_by([job]), 210s, 0.0)
  expect_share(taught_by([job]), 400s, 0.5)
}

test "an earlier done check that's reported later sets a finish time aside" {
  plain = done(each(200s, 150s))
  job = job_after([done(500s, 200s), plain])
  expect job.evidence.finish_time() is none
  expect job == job_after([plain, done(500s, 200s)])
}

test "the earliest finish time is kept, in any order of reports" {
  checks = [done(500s, 220s), done(520s, 200s), done(510s)]
  order = each([0, 1, 2], [0, 2, 1], [1, 0, 2], [1, 2, 0], [2, 0, 1], [2, 1, 0])
  job = job_after(order.map(i => checks[i]))
  expect job == job_after(checks) and job.checks_made == 3
  expect job.evidence.first_done() == 500s and job.evidence.finish_time() == 200s
}

test "a later finish time doesn't stand in for an earliest that's set aside" {
  untrusted = done(520s, each(90s, 0s, -5s))
  job = job_after([running(100s), untrusted, done(500s, 200s)])
  expect job.evidence.finish_time() is none
  expect job == job_after([done(500s, 200s), untrusted, running(100s)])
}

test "any reports teach just what plain ones do, unless a finish time reads back" (
  reports: List<(u8, Status, i8?)>,
) {
  var timed = Evidence(), plain = Evidence()
  for (seconds, status, finish) in reports {
    at = Int(seconds) * 1s
    timed.report(at, status, finish.map(given => Int(given) * 2s)) catch _ { continue }
    plain.report(at, status)
  }

  var with_times = Planner(), without = Planner()
  with_times.record("export", timed)
  without.record("export", plain)
  expect with_times == without or timed.finish_time() is not none
}

test "a refused report leaves no finish time behind" {
  var job = job_after([running(100s)])
  expect job.report(80s, :done) fails :done_too_early
  expect job.report(80s, :done, finished_at: 70s) fails :done_too_early
  expect job == job_after([running(100s)])

  job.report(500s, :done, finished_at: 200s)
  expect job.evidence.finish_time() == 200s
}

test "a finish time that comes with a running check is ignored" {
  guess = Check { ..running(100s), finished_at: 200s }
  expect job_after([guess, done(500s)]) == job_after([running(100s), done(500s)])
}

test "a finish time survives saving, even one that's set aside" {
  job = job_after([running(100s), done(500s, each(200s, 90s, -5s, 600s, forever, -forever))])
  expect json.decode<Job>(json.encode(job)) == job
  expect json.decode<Evidence>(json.encode(job.evidence)) == job.evidence
}

test "a saved job, and evidence from a log, teach the same as the job" {
  job = job_after([running(100s), done(500s, 200s)])
  expect taught_by([json.decode<Job>(json.encode(job))]) == taught_by([job])

  var planner = Planner()
  seen = finished(100s, 500s, finished_at: 200s)
  planner.record("export", seen)
  expect seen == job.evidence and planner == taught_by([job])
}

const old_evidence = `{"running_at":100000000,"done_at":500000000}`

const old_job = `{"kind":"export","evidence":`
  + old_evidence
  + `,"checks_made":2,"budget":12,"min_gap":1000000,"max_gap":3600000000,"checked_at":500000000,`
  + `"planned":[639149748,1134325700,2014135123,3600000000],"planned_at":0}`

test "what was saved before there were finish times opens with none, and saves as it was" {
  job = json.decode<Job>(old_job)
  expect job.evidence.finish_time() is none and json.encode(job) == old_job
  expect json.decode<Evidence>(old_evidence) == job.evidence
  expect_share(taught_by([job]), 300s, 0.5)
}

test "saved evidence is refused if it has a finish time, but was never seen done" {
  saved = `{"running_at":5,"done_at":9,"earliest_finish":7}`
  expect json.decode<Evidence>(saved).finish_time() == 7us
  expect json.try_decode<Evidence>(saved.replace(`"done_at":9,`, "")) is none
}
