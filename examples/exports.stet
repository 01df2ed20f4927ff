// Polls five exports of about a minute each, and notices the later ones sooner.

import pollplan { Limits, Planner }

fn main() {
  limits = Limits { budget: 8, min_gap: 1s, max_gap: 10m, deadline: 30m }
  var planner = Planner()
  for duration in [62s, 58s, 65s, 61s, 59s] {
    var job = planner.start("export", limits)
    while job.next_check() is some(due) {
      // A real client sleeps until `due`, asks its server, and reports the time that it did.
      job.report(due, if due >= duration { :done } else { :running })
    }

    planner.finish(job)
    if job.evidence.first_done() is some(at) {
      Console.print("noticed {(at - duration).seconds()}s late")
    }
  }
}
