// Rules about a job's whole run, from `Planner.start` until `next_check` has no more to ask for.

must terminate

import ../pollplan { Job, Limits, Planner }

// A caller who's always on time is asked for exactly the plan's checks, while the job runs.
pub fn checks_asked_for(planner: Planner, kind: Str, limits: Limits) -> List<Duration> {
  claim if limits.are_possible() { succeeds and result == planner.plan(kind, limits) }

  var job = planner.start(kind, limits), asked = List<Duration>()
  spec checks = planner.plan(kind, limits)
  while job.next_check() is some(due) {
    invariant limits.are_met_by(checks) and has_gaps_of(job, limits)
    invariant job.checks_made == asked.size <= checks.size and asked == checks[..asked.size]
    invariant job.planned == checks[asked.size..].map(at => at.micros())
    invariant job.checked_at == if asked.size == 0 { 0 } else { checks[asked.size - 1].micros() }
    invariant not job.is_done()
    decreases job.planned.size

    job.report(due, :running)
    asked.push(due)
  }

  asked
}

// However late each check is made, a job that ends by the deadline is seen done, within the budget.
// Its true duration is inside the span that's recorded.
pub fn polled(
  planner: Planner,
  kind: Str,
  limits: Limits,
  duration: Duration,
  delays: [Duration],
) -> Job {
  proved require limits.are_possible(), 0s < duration <= limits.deadline
  proved require every delay in delays { delay >= 0s }

  // That's 18,000 years. Past it, the minimum gap could push a check beyond the longest Duration.
  proved require limits.deadline.micros() <= 1 << 59
  claim succeeds and result.checks_made <= limits.budget
  claim succeeds
    and result.evidence.first_done() is some(noticed)
    and result.evidence.last_running() < duration <= noticed

  var job = planner.start(kind, limits)
  while job.next_check() is some(due) {
    invariant has_gaps_of(job, limits)
    invariant job.checks_made + job.planned.size <= min(limits.budget, 1 << 56)
    invariant job.evidence.running_at < duration.micros()
    invariant if job.evidence.done_at is some(noticed) {
      duration.micros() <= noticed
    } else {
      leads_to(job, limits.deadline)
    }

    decreases job.planned.size

    at = due + (delays.get(job.checks_made) else 0s)
    job.report(at, if at >= duration { :done } else { :running })
  }

  job
}

spec fn has_gaps_of(job: Job, limits: Limits) -> Bool {
  job.min_gap == max(limits.min_gap.micros(), 1) and job.max_gap == limits.max_gap.micros()
}

// Says that the planned checks end on the deadline, and that the maximum gap brings none forward.
spec fn leads_to(job: Job, deadline: Duration) -> Bool {
  job.planned.last() == deadline.micros() and every i, due in job.planned {
    due - (if i == 0 { job.checked_at } else { job.planned[i - 1] }) <= job.max_gap
  }
}
