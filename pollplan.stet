// Learns how long each kind of job takes, and places a limited number of status checks where they
// shorten the wait the most.
//
// The package reads no clock and never sleeps. Every time is a Duration since the job's start.

pub module

must not panic
must terminate

import json { Json }
import ./src/evidence
import ./src/forecast { share_not_done }
import ./src/histogram { Histogram }
import ./src/job as jobs
import ./src/limits { Micros, Progress }
import ./src/plan as planning

pub type Limits = limits.Limits
pub type Impossible = limits.Impossible
pub type Job = jobs.Job
pub type Evidence = evidence.Evidence
pub type Status = evidence.Status
pub type BadReport = evidence.BadReport
pub type Memory = histogram.Memory

// What has been learned about each kind of job.
pub type Planner { memory: Memory, histograms: Map<Text, Histogram> }
  claim every method { @memory == old @memory }

pub Planner is Json { is_saved = true }

// Each new job of a kind takes one part in `memory` from the weight of the earlier ones. A short
// memory follows changes quickly, and a long one knows more about rare durations.
pub fn Planner.new(memory: Memory = 100) -> Planner {
  claim result.memory == memory and result.histograms.is_empty()

  Planner { memory, histograms: Map() }
}

// Returns when to check on the next job of this kind. The last check is at the deadline, which
// can be at most 200,000 maximum gaps away.
pub fn Planner.plan(self, kind: Str, within: Limits) -> List<Duration> fails Impossible {
  claim fails == not within.are_possible()
  claim if fails :deadline_too_far(furthest) { within.reach_just_to(furthest) }
  claim if succeeds { within.are_met_by(result) and result.size <= 300_000 }
  claim if succeeds { planning.widens_after(result, @histogram(kind).experience()) }

  planning.plan(@histogram(kind), within)
}

// Plans a job's checks, and returns a Job that says when each is due. Pass it to `finish`
// afterward.
pub fn Planner.start(self, kind: Str, within: Limits) -> Job fails Impossible {
  claim fails == not within.are_possible()
  claim if fails :deadline_too_far(furthest) { within.reach_just_to(furthest) }
  claim if succeeds { result.is_new(kind, within, @plan(kind, within)) }

  jobs.start(kind, within, @plan(kind, within))
}

// Like `start`, for a job that began `now` ago and that you haven't checked yet. If the maximum gap
// has already passed, its first check is due now.
pub fn Planner.take_over(self, kind: Str, now: Duration, within: Limits) -> Job fails Impossible {
  claim fails == not Progress { now }.can_meet(within)
  claim if fails :deadline_too_far(furthest) { Progress { now }.reaches_just_to(within, furthest) }
  claim if succeeds {
    checks = planning.plan(@histogram(kind), within, Progress { now })
    jobs.has_plan(result, now, within, checks) and jobs.has_no_past(result, kind)
  }

  jobs.start(kind, within, planning.plan(@histogram(kind), within, Progress { now }), now)
}

// Replaces a job's limits, and its remaining checks with the best ones by what's known today. The
// budget is for the job's whole life. A job that's been seen done is left as it is.
pub fn Planner.replan(self, edit job: Job, now: Duration, within: Limits) fails Impossible {
  spec from = jobs.progress_of(old job, now)

  claim fails == not ((old job).is_done() or from.can_meet(within))
  claim if fails :deadline_too_far(furthest) { from.reaches_just_to(within, furthest) }
  claim jobs.has_same_past(job, old job)
  claim if fails or (old job).is_done() {
    identical(job, old job)
  } else {
    jobs.has_plan(job, now, within, planning.plan(@histogram(job.kind), within, from))
  }

  if job.is_done() { return }
  checks = planning.plan(@histogram(job.kind), within, jobs.progress_of(job, now))
  jobs.replan(edit job, now, within, checks)
}

// Learns from a job that's done, or that you've given up on. Finish each job once.
pub fn Planner.finish(edit self, job: Job) {
  claim @has_learned(old self, job.kind, job.evidence)

  @record(job.kind, job.evidence)
}

// Learns from a job whose checks you scheduled yourself, or read from a log. Record each job once.
pub fn Planner.record(edit self, kind: Str, seen: Evidence) {
  claim @has_learned(old self, kind, seen)

  // A job that was never checked says nothing, so it shouldn't fade those that were.
  if seen.is_empty() { return }
  @histograms.get_or_insert(kind, Histogram()).record(seen, @memory)
}

// Says that this is `before` with one more job of this kind, and all else as it was.
spec fn Planner.has_learned(self, before: Planner, kind: Str, seen: Evidence) -> Bool {
  if seen.is_empty() { return identical(self, before) }

  @histogram(kind).follows(before.histogram(kind), seen, before.memory)
    and @keeps_all_but(kind, before)
}

spec fn Planner.keeps_all_but(self, kind: Str, before: Planner) -> Bool {
  @memory == before.memory and every other: Text {
    other == kind or identical(@histograms.get(other), before.histograms.get(other))
  }
}

// Estimates the share of this kind's jobs that are done by this time, from 0 to 1. Returns none if
// no job of this kind has been recorded.
pub fn Planner.share_done_by(self, kind: Str, elapsed: Duration) -> F64? {
  claim (result is not none) == @histograms.has(kind)

  curve = share_not_done(try @histograms.get(kind))
  at = Micros.of(elapsed.micros()) else return 0.0
  1.0 - curve.running_at(at)
}

pub fn Planner.kinds(self) -> List<Text> {
  claim every kind: Text { result.has(kind) == @histograms.has(kind) }

  @histograms.keys()
}

pub fn Planner.forget(edit self, kind: Str) {
  claim not @histograms.has(kind) and @keeps_all_but(kind, old self)

  _ = @histograms.swap_remove(kind)
}

const no_jobs = Histogram()

fn Planner.histogram(self, kind: Str) -> read Histogram {
  claim if @histograms.get(kind) is some(known) { result == known } else { result.bins.is_empty() }

  @histograms.get(kind) else no_jobs
}
