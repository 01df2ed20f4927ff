// What the tests have in common, both here and in src/.

import pollplan { Evidence, Job, Limits, Planner }
import /src/histogram { Histogram }

// The longest Duration.
pub const forever = (1 << 60) * 1us

pub const usual = Limits { budget: 12, min_gap: 1s, max_gap: 1h, deadline: 1h }

// A job that was seen running at one time, and done at a later one.
pub fn finished(
  running_at: Duration,
  done_at: Duration,
  finished_at: Duration? = none,
) -> Evidence {
  var evidence = abandoned(running_at)
  evidence.report(done_at, :done, finished_at)
  evidence
}

// A job that was never seen done.
pub fn abandoned(running_at: Duration) -> Evidence {
  var evidence = Evidence()
  evidence.report(running_at, :running)
  evidence
}

// A histogram of these jobs, with so long a memory that they hardly fade.
pub fn histogram_of(jobs: [Evidence]) -> Histogram {
  var histogram = Histogram()
  for job in jobs { histogram.record(job, 1_000_000) }
  histogram
}

// A planner that has learned 100 jobs of one kind, which are these over and over.
pub fn knowing(kind: Str, jobs: [Evidence]) -> Planner {
  var planner = Planner()
  for i in 0..100 { planner.record(kind, jobs[i % jobs.size]) }
  planner
}

pub fn knowing_builds() -> Planner { knowing("build", [finished(5m, 10m)]) }

// The checks that a job asks for, if each is made on time and finds it running.
pub fn checks_to_come(take job: Job) -> List<Duration> {
  var checks = List<Duration>()
  while job.next_check() is some(due) {
    checks.push(due)
    job.report(due, :running)
  }

  checks
}

// Starts an export that takes this long, and checks on it on time until it's done or out of checks.
pub fn polled(
  planner: Planner,
  limits: Limits,
  duration: Duration,
  finished_at: Duration? = none,
) -> Job {
  var job = planner.start("export", limits)
  while job.next_check() is some(due) {
    job.report(due, if due >= duration { :done } else { :running }, finished_at)
  }

  job
}

// Polls and finishes each of these exports in turn, and returns how late they were noticed on
// average. `finish_time` says what the server gives for a job of each duration.
pub fn run_in_turn(
  edit planner: Planner,
  limits: Limits,
  durations: [Duration],
  finish_time: fn(Duration) -> Duration? = no_finish_time,
) -> Duration {
  var total = 0s
  for duration in durations {
    job = polled(planner, limits, duration, finish_time(duration))
    expect job.is_done() == (duration <= limits.deadline)
    if job.evidence.first_done() is some(noticed) { total += noticed - duration }
    planner.finish(job)
  }

  total / durations.size
}

pub fn no_finish_time(_duration: Duration) -> Duration? { none }

// How late these checks notice these jobs, on average.
pub fn lateness_of(checks: [Duration], durations: [Duration]) -> Duration {
  var total = 0s
  for duration in durations {
    total += (checks.first_where(due => due >= duration) else panic("it's in time")) - duration
  }

  total / durations.size
}

pub fn gaps_between(times: [Duration]) -> List<Duration> {
  List.filled_by(times.size - 1, i => times[i + 1] - times[i])
}
