// Passes on the finish times that a server gives.

import pollplan { Limits, Planner }

fn main() {
  limits = Limits { budget: 3, min_gap: 1s, max_gap: 1h, deadline: 1h }
  var planner = Planner()
  for duration in [298s, 303s, 300s] {
    var job = planner.start("export", limits)
    while job.next_check() is some(due) {
      if due < duration {
        job.report(due, :running)
      } else {
        // A real client takes this from its server, and adds the most that it can be early by.
        job.report(due, :done, finished_at: duration)
      }
    }

    planner.finish(job)
    if job.evidence.finish_time() is some(at) { Console.print("learned that it took {at}") }
  }
}
