// Reports, replans and saves a job in any order, and judges it only by what its caller was told.

import json
import pollplan { Job, Limits, Planner }
import random
import ./helpers { checks_to_come, gaps_between, knowing_builds, usual }

// What a caller remembers: the last time and limits that were accepted, and the checks so far.
data Told { now: Duration = 0s, limits: Limits, latest: Duration = 0s, made: Int = 0 }

fn Told.expect_kept_by(self, job: Job) {
  due = job.next_check() else {
    expect job.is_done() or @latest >= @limits.deadline or @made >= @limits.budget
    return
  }

  expect due >= @now and due > @latest and due - @latest >= @limits.min_gap
  expect due - @latest <= @limits.max_gap or due == @now
  expect @made < @limits.budget
}

fn Told.expect_planned(self, checks: [Duration]) {
  expect checks.last() == @limits.deadline and @made + checks.size <= @limits.budget
  if @now - @latest > @limits.max_gap { expect checks[0] == @now }
  expect gaps_between(checks).all(gap => gap > 0s and @limits.min_gap <= gap <= @limits.max_gap)

  // The last bin that holds a build ends before 610 seconds.
  beyond = checks.filter(at => at >= 610s)
  expect beyond.is_empty() or gaps_between(beyond).is_sorted()
}

fn replan(edit rng: random.Rng, planner: Planner, edit job: Job, edit told: Told) {
  now = told.latest + rng.between(-1, 10.pow(rng.below(4))) * 1s
  limits = Limits {
    budget: told.made + rng.below(15),
    min_gap: rng.between(-1, 30) * 1s,
    max_gap: rng.between(0, 600) * 1s,
    deadline: now + rng.between(-5, 10.pow(rng.between(1, 3))) * 1s,
  }

  before = job
  planner.replan(edit job, now, limits) catch _ {
    expect job == before and not job.is_done()
    return
  }

  expect (job.kind, job.evidence, job.checks_made) == ("build", before.evidence, told.made)
  if job.is_done() {
    expect job == before
    return
  }

  told = Told { ..told, now, limits }
  told.expect_planned(checks_to_come(job))
}

// The check may be on time, early, late, or older than the latest.
fn check(edit rng: random.Rng, duration: Duration, edit job: Job, edit told: Told) {
  at = max(0s, (job.next_check() else told.latest) + rng.between(-3, 3).pow(5) * 1s)
  if rng.chance(0.3) {
    job.report_no_answer(at)
  } else {
    job.report(at, if at >= duration { :done } else { :running })
  }

  told = Told { ..told, latest: max(told.latest, at), made: told.made + 1 }
}

test "however often a job is replanned, it keeps to the last time and limits given" (seed: u32) {
  var rng = random.new(seed), told = Told { limits: usual }
  planner = knowing_builds()
  duration = rng.between(1, 5000) * 1s
  var job = planner.start("build", usual)
  for _ in 0..30 {
    match rng.below(5) {
      0 | 1 => replan(edit rng, planner, edit job, edit told)
      2 | 3 => check(edit rng, duration, edit job, edit told)
      else => job = json.decode<Job>(json.encode(job))
    }

    told.expect_kept_by(job)
  }
}
