// Rules that take several calls to state, such as those about a job's whole run.
//
// The package never calls these functions, which exist only to carry claims. Each makes the calls
// that a caller would, and is named for what its claims establish. The rules come in this order:
// taking over, checks that are on time, checks that are late, any reports at all, and finish times.

must terminate

import ../pollplan { BadReport, Job, Limits, Planner, Status }
import ./job as jobs { has_plan, most_checks_counted, progress_of }
import ./limits { Progress }

// Half of the longest Duration, which is 18,000 years. With a later deadline, the minimum gap could
// push a check beyond the longest Duration.
const furthest_safe_deadline = 1 << 59

// Half of what a job can count, which leaves it room for all of its new checks.
const most_checks_before_replan = 1 << 55

pub proof fn taking_over_at_zero_is_starting(planner: Planner, kind: Str, limits: Limits) {
  claim Progress {}.can_meet(limits) == limits.are_possible()
  claim if planner.start(kind, limits) returns started {
    if planner.take_over(kind, 0s, limits) returns taken { taken == started }
  }
}

// A caller who's always on time is asked for exactly the plan's checks, while the job runs.
pub fn on_time_checks_follow_a_new_plan(
  planner: Planner,
  kind: Str,
  limits: Limits,
) -> List<Duration> {
  claim if limits.are_possible() { succeeds and result == planner.plan(kind, limits) }

  on_time_checks_follow_any_plan(
    planner.start(kind, limits),
    limits,
    planner.plan(kind, limits),
    0s,
  )
}

// The same caller is asked for checks that meet the new limits, once any job has been replanned.
pub fn on_time_checks_meet_new_limits(
  planner: Planner,
  take job: Job,
  now: Duration,
  limits: Limits,
) -> List<Duration> {
  proved require not job.is_done(), job.checks_made <= most_checks_before_replan
  spec from = progress_of(old job, now)

  claim if from.can_meet(limits) {
    succeeds and from.meets(limits, result) and result.size <= 300_000
  }

  planner.replan(edit job, now, limits)
  on_time_checks_follow_any_plan(job, limits, job.planned.map(at => at * 1us), now)
}

// Both of those rest on this, which returns the checks that were asked for.
fn on_time_checks_follow_any_plan(
  take job: Job,
  limits: Limits,
  checks: [Duration],
  now: Duration,
) -> List<Duration> {
  spec from = progress_of(old job, now)

  proved require has_plan(job, now, limits, checks), progress_of(job, now).meets(limits, checks)
  proved require not job.is_done(), job.checks_made + checks.size <= most_checks_counted
  claim succeeds and result == checks

  var asked = List<Duration>()
  while job.next_check() is some(due) {
    invariant has_gaps_of(job, limits)
      and job.budget == limits.budget
      and job.planned_at == now.micros()
    invariant job.checks_made == from.checks_made + asked.size
    invariant asked.size <= checks.size and asked == checks[..asked.size]
    invariant job.planned == checks[asked.size..].map(at => at.micros())
    invariant job.checked_at
      == if asked.size == 0 { from.checked_at } else { checks[asked.size - 1].micros() }
    invariant not job.is_done()
    decreases job.planned.size

    job.report(due, :running)
    asked.push(due)
  }

  asked
}

spec fn has_gaps_of(job: Job, limits: Limits) -> Bool {
  job.min_gap == max(limits.min_gap.micros(), 1) and job.max_gap == limits.max_gap.micros()
}

// However late each check is made, a job that ends by the deadline is seen done, within the budget.
// Its true duration is inside the span that's recorded.
pub fn late_checks_see_a_new_job_done(
  planner: Planner,
  kind: Str,
  limits: Limits,
  duration: Duration,
  delays: [Duration],
) -> Job {
  proved require limits.are_possible(), 0s < duration <= limits.deadline
  proved require every delay in delays { delay >= 0s }
  proved require limits.deadline.micros() <= furthest_safe_deadline
  claim succeeds and result.checks_made <= limits.budget
  claim succeeds and was_noticed(result, duration)

  late_checks_see_any_job_done(planner.start(kind, limits), limits, duration, delays)
}

// The same goes for any job that's been replanned, if what's known of it so far is true.
pub fn late_checks_see_a_replanned_job_done(
  planner: Planner,
  take job: Job,
  now: Duration,
  limits: Limits,
  duration: Duration,
  delays: [Duration],
) -> Job {
  proved require not job.is_done(), job.checks_made <= most_checks_before_replan
  proved require progress_of(job, now).can_meet(limits),
    limits.deadline.micros() <= furthest_safe_deadline
  proved require job.evidence.last_running() < duration <= limits.deadline
  proved require every delay in delays { delay >= 0s }
  claim succeeds and result.checks_made <= limits.budget
  claim succeeds and was_noticed(result, duration)

  planner.replan(edit job, now, limits)
  late_checks_see_any_job_done(job, limits, duration, delays)
}

// Both of those rest on this, which makes each check late by its delay.
fn late_checks_see_any_job_done(
  take job: Job,
  limits: Limits,
  duration: Duration,
  delays: [Duration],
) -> Job {
  proved require not job.is_done(), leads_to(job, limits.deadline)
  proved require job.checks_made + job.planned.size <= min(limits.budget, most_checks_counted)
  proved require job.evidence.last_running() < duration <= limits.deadline
  proved require job.min_gap <= limits.deadline.micros() <= furthest_safe_deadline
  proved require every delay in delays { delay >= 0s }
  claim succeeds and result.checks_made <= limits.budget and was_noticed(result, duration)

  while job.next_check() is some(due) {
    invariant job.checks_made + job.planned.size <= min(limits.budget, most_checks_counted)
    invariant job.evidence.running_at < duration.micros()
    invariant if job.evidence.done_at is some(noticed) {
      duration.micros() <= noticed
    } else {
      leads_to(job, limits.deadline)
    }

    decreases job.planned.size

    at = due + (delays.get(job.checks_made) else 0s)
    job.report(at, if at >= duration { :done } else { :running })
  }

  job
}

spec fn was_noticed(job: Job, duration: Duration) -> Bool {
  job.evidence.first_done() is some(noticed) and job.evidence.last_running() < duration <= noticed
}

// Says that the planned checks end on the deadline, and that the maximum gap brings none forward.
spec fn leads_to(job: Job, deadline: Duration) -> Bool {
  job.planned.last() == deadline.micros() and every i, due in job.planned {
    due - (if i == 0 { job.checked_at } else { job.planned[i - 1] }) <= job.max_gap
      or due == job.planned_at
  }
}

// A check at any time at all. It has no status if it wasn't answered.
pub data Report { at: Duration, status: Status?, finished_at: Duration? = none }

fn apply_report(edit job: Job, report: Report) {
  status = report.status else return job.report_no_answer(report.at)
  job.report(report.at, status, report.finished_at)
}

// Whatever is reported, in whatever order, a job is only given up on once it has been checked at or
// after its deadline, or its budget is spent.
pub fn no_reports_end_a_new_job_early(
  planner: Planner,
  kind: Str,
  limits: Limits,
  reports: [Report],
) -> Job {
  proved require limits.are_possible(), limits.deadline.micros() <= furthest_safe_deadline
  claim succeeds
    and if result.next_check() is none and not result.is_done() {
      result.checked_at >= limits.deadline.micros() or result.checks_made >= limits.budget
    }

  var job = planner.start(kind, limits)
  for report in reports {
    invariant if job.checked_at < limits.deadline.micros() and job.checks_made < limits.budget {
      job.planned.last() == limits.deadline.micros()
    }

    apply_report(edit job, report) catch _ { continue }
  }

  job
}

// Whatever a job has been through, and whatever is reported after it's replanned, it keeps to the
// time and the limits that were given, and isn't given up on early.
pub fn no_reports_undo_a_replan(
  planner: Planner,
  take job: Job,
  now: Duration,
  limits: Limits,
  reports: [Report],
) -> Job {
  claim if succeeds and result.next_check() is some(due) {
    gap = due.micros() - result.checked_at
    due >= now
      and gap >= max(limits.min_gap.micros(), 1)
      and (gap <= limits.max_gap.micros() or due == now)
      and result.checks_made < limits.budget
  }

  claim if succeeds
      and result.next_check() is none
      and not result.is_done()
      and limits.deadline.micros() <= furthest_safe_deadline {
    result.checked_at >= limits.deadline.micros() or result.checks_made >= limits.budget
  }

  planner.replan(edit job, now, limits)
  for report in reports {
    invariant if (old job).is_done() { job.is_done() }
    invariant if not job.is_done()
        and job.checked_at < limits.deadline.micros()
        and job.checks_made < limits.budget {
      job.planned.last() == limits.deadline.micros()
    }

    apply_report(edit job, report) catch _ { continue }
  }

  job
}

// Two reports leave a job the same, whichever of them arrives first.
pub fn order_of_reports_is_ignored(job: Job, first: Report, second: Report) -> Bool {
  claim if succeeds { result }

  var forward = job, backward = job
  apply_report(edit forward, first)
  apply_report(edit forward, second)
  apply_report(edit backward, second)
  apply_report(edit backward, first)

  // The count and the latest check are the same either way, and they decide what's still planned.
  prove forward.checked_at == backward.checked_at and forward.checks_made == backward.checks_made
  prove keeps_all_it_can(forward, job)
  prove keeps_all_it_can(backward, job)
  prove forward.planned.size == backward.planned.size
  forward == backward
}

// Says that a job has all the checks that it had before, but for those that are past or over
// budget.
spec fn keeps_all_it_can(job: Job, before: Job) -> Bool {
  lost = before.planned.size - job.planned.size
  is_full = job.checks_made + job.planned.size >= job.budget
  lost >= 0
    and job.planned == before.planned[lost..]
    and (lost == 0 or before.planned[lost - 1] <= job.checked_at or is_full)
}

// A report is accepted or refused as it would be without its finish time, and for the same reason.
// It leaves the same checks made, and the same still to come.
pub fn finish_time_changes_no_check(job: Job, report: Report) -> Bool {
  claim result

  var timed = job, plain = job
  refusal_of(edit timed, report) == refusal_of(edit plain, Report { ..report, finished_at: none })
    and timed.checks_made == plain.checks_made
    and timed.planned == plain.planned
    and timed.next_check() == plain.next_check()
    and timed.evidence.last_running() == plain.evidence.last_running()
    and timed.evidence.first_done() == plain.evidence.first_done()
}

fn refusal_of(edit job: Job, report: Report) -> BadReport? {
  apply_report(edit job, report) catch reason { return reason }
  none
}
