// Picks up a build that began before the program did, and replans it when things change.

import pollplan { Limits, Planner }

fn main() {
  var limits = Limits { budget: 6, min_gap: 1s, max_gap: 30m, deadline: 1h }
  var planner = Planner()
  duration = 70m

  // The build began 5 minutes ago.
  var job = planner.take_over("build", 5m, limits)

  // The user presses refresh, which spends a check.
  job.report(6m, :running)
  planner.replan(edit job, 6m, limits)

  while job.next_check() is some(due) {
    job.report(due, if due >= duration { :done } else { :running })

    // The build is slow, so it gets another hour and four more checks, once.
    if job.next_check() is none and not job.is_done() and limits.deadline == 1h {
      limits = Limits { ..limits, budget: 10, deadline: 2h }
      planner.replan(edit job, due, limits)
    }
  }

  planner.finish(job)  // Only now is it over.
  if job.evidence.first_done() is some(at) {
    Console.print("noticed {(at - duration).seconds()}s late, by check {job.checks_made}")
  }
}
