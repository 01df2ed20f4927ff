// Follows one job through its plan. Real checks are made late, or get no answer, and the limits
// have to hold all the same.

must not panic

import json { Json }
import ./evidence { BadReport, Evidence, Status }
import ./limits { Limits, Micros, Progress }

pub type Job {
  pub readonly kind: Text,
  pub readonly evidence: Evidence,
  pub readonly checks_made: Size,
  internal readonly budget: Int,
  internal readonly min_gap: Micros,
  internal readonly max_gap: Micros,
  internal readonly checked_at: Micros,      // The latest check, whether or not it was answered.
  internal readonly planned: List<Micros>,   // The checks that are still to come.
  internal readonly planned_at: Micros = 0,  // When they were planned. None is due before then.
}
  claim 1 <= @min_gap <= @max_gap
  claim @planned.is_empty() or @checks_made + @planned.size <= @budget
  claim every i, due in @planned {
    due > if i == 0 { @checked_at } else { @planned[i - 1] }
  }
  claim every due in @planned { due >= @planned_at }

pub Job is Json { is_saved = true }

// A job's count of checks is a Size, and this is the largest.
pub const most_checks_counted = 1 << 56

pub fn start(kind: Str, limits: Limits, checks: [Duration], now: Duration = 0s) -> Job {
  proved require Progress { now }.can_meet(limits), Progress { now }.meets(limits, checks)
  claim has_plan(result, now, limits, checks) and has_no_past(result, kind)

  planned_job(kind, Evidence(), Progress { now }, limits, checks)
}

pub fn progress_of(job: Job, now: Duration) -> Progress {
  claim result.now == now
  claim result.checked_at == job.checked_at and result.checks_made == job.checks_made

  Progress { now, checked_at: job.checked_at, checks_made: job.checks_made }
}

// Replaces a job's limits, and the checks that are still to come.
pub fn replan(edit job: Job, now: Duration, limits: Limits, checks: [Duration]) {
  proved require progress_of(job, now).can_meet(limits), progress_of(job, now).meets(limits, checks)
  claim has_plan(job, now, limits, checks) and has_same_past(job, old job)

  job = planned_job(job.kind, job.evidence, progress_of(job, now), limits, checks)
}

// A job that has got this far, and has these checks still to come.
fn planned_job(
  kind: Str,
  evidence: Evidence,
  from: Progress,
  limits: Limits,
  checks: [Duration],
) -> Job {
  proved require from.can_meet(limits), from.meets(limits, checks)

  Job {
    kind,
    evidence,
    checks_made: from.checks_made,
    budget: limits.budget,
    min_gap: max(limits.min_gap.micros(), 1),
    max_gap: limits.max_gap.micros(),
    checked_at: from.checked_at,
    planned: checks.map(at => Micros(at.micros())),
    planned_at: from.now.micros(),
  }
}

// Says that this job has just these checks ahead of it, planned at its start, and none behind it.
pub spec fn Job.is_new(self, kind: Str, limits: Limits, checks: [Duration]) -> Bool {
  has_plan(self, 0s, limits, checks) and has_no_past(self, kind)
}

pub spec fn has_no_past(job: Job, kind: Str) -> Bool {
  job.kind == kind and job.evidence.is_empty() and job.checks_made == 0 and job.checked_at == 0
}

pub spec fn has_same_past(job: Job, before: Job) -> Bool {
  job.kind == before.kind
    and job.evidence == before.evidence
    and job.checks_made == before.checks_made
    and job.checked_at == before.checked_at
}

// Says that these limits govern the job, and that just these checks, planned now, are ahead of it.
pub spec fn has_plan(job: Job, now: Duration, limits: Limits, checks: [Duration]) -> Bool {
  job.budget == limits.budget
    and job.min_gap == max(limits.min_gap.micros(), 1)
    and job.max_gap == limits.max_gap.micros()
    and job.planned == checks.map(at => at.micros())
    and job.planned_at == now.micros()
}

// When to check next, counted from the job's start. Returns none once the job has been seen done,
// or its plan has run out. If the last check wasn't on time, this one moves to keep the gaps,
// though never to before the time at which it was planned.
pub fn Job.next_check(self) -> Duration? {
  claim if result is some(due) {
    @checks_made < @budget
      and due.micros() >= max(@checked_at + @min_gap, @planned_at)
      and (due.micros() - @checked_at <= @max_gap or due.micros() == @planned_at)
  }

  claim if @is_done() or @planned.is_empty() {
    result is none
  } else if @min_gap <= @planned[0] - @checked_at <= @max_gap {
    result is some(due) and due.micros() == @planned[0]
  } else {
    result is not none or @checked_at + @min_gap > 1 << 60
  }

  if @is_done() { return none }
  due: Int = try @planned.first()
  latest = max(@checked_at + @max_gap, @planned_at)
  Duration.checked_from_micros(due.clamp(@checked_at + @min_gap, latest))
}

pub fn Job.is_done(self) -> Bool {
  claim result == (@evidence.first_done() is not none)

  @evidence.done_at is not none
}

// Reports a check that was made `elapsed` after the job's start. With `:done`, `finished_at` is
// when the server says that the job finished. With `:running`, it's ignored.
pub fn Job.report(edit self, elapsed: Duration, status: Status, finished_at: Duration? = none)
    fails BadReport {
  claim if succeeds { @counts_check(old self, elapsed.micros()) } else { identical(self, old self) }
  claim succeeds
    == ((old @evidence).allows(elapsed, status) and old @checks_made < most_checks_counted)
  claim if succeeds { @evidence.follows(old @evidence, elapsed, status) }
  claim if succeeds {
    @evidence.keeps_earliest_finish(old @evidence, status, finished_at)
  }

  at = Micros.of(elapsed.micros()) else fail :before_start
  if not @can_count_check() { fail :too_many_checks }
  @evidence.report(elapsed, status, finished_at)
  @spend_check(at)
}

// Reports a check that failed to get a status. It uses up a check, and teaches nothing.
pub fn Job.report_no_answer(edit self, elapsed: Duration) fails BadReport {
  claim succeeds == (elapsed >= 0s and old @checks_made < most_checks_counted)
  claim if succeeds { @counts_check(old self, elapsed.micros()) } else { identical(self, old self) }
  claim @evidence == old @evidence

  at = Micros.of(elapsed.micros()) else fail :before_start
  if not @can_count_check() { fail :too_many_checks }
  @spend_check(at)
}

// No job lives long enough to fill its count, but saved data can say that it has.
fn Job.can_count_check(self) -> Bool { Size.of(@checks_made + 1) is not none }

// Says that this is `before` with one more check made. It loses only its earliest planned checks,
// and only if they were due by then or the budget has no room for them.
spec fn Job.counts_check(self, before: Job, at: Int) -> Bool {
  lost = before.planned.size - @planned.size
  lost >= 0
    and @planned == before.planned[lost..]
    and (lost == 0 or before.planned[lost - 1] <= at or @checks_made + @planned.size >= @budget)
    and @checks_made == before.checks_made + 1
    and @checked_at == max(before.checked_at, at)
    and @kind == before.kind
    and @planned_at == before.planned_at
    and (@budget, @min_gap, @max_gap) == (before.budget, before.min_gap, before.max_gap)
}

// A check stands for the planned ones that are due. If none is, it takes the place of the next only
// when the budget has no room for both.
fn Job.spend_check(edit self, at: Micros) {
  require @can_count_check()
  claim @counts_check(old self, at)
  claim @evidence == old @evidence

  overdue = @planned.partition_point(due => due <= at)
  @planned.remove_range(0, overdue)
  @checks_made += 1
  @checked_at = max(@checked_at, at)
  if not @planned.is_empty() and @checks_made + @planned.size > @budget { _ = @planned.remove(0) }
}
