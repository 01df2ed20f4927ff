// Waits for some exports in real time. The pretend server takes 700 ms over each.

import pollplan { Limits, Planner }
import tasks

const limits = Limits { budget: 8, min_gap: 20ms, max_gap: 5s, deadline: 10s }

// Returns when the export was seen done, or none if it missed the deadline.
fn wait_for_export(edit planner: Planner, is_done: fn() -> Bool) -> Duration? {
  started = Clock.monotonic()
  var job = planner.start("export", limits)
  while job.next_check() is some(due) {
    if tasks.sleep(due - (Clock.monotonic() - started)) is not :woke { break }

    // The job was running when you asked, or done by the time that you were answered.
    asked = Clock.monotonic() - started
    if is_done() {
      job.report(Clock.monotonic() - started, :done)
    } else {
      job.report(asked, :running)
    }
  }

  planner.finish(job)
  job.evidence.first_done()
}

fn main() {
  var planner = Planner()
  for number in 1..=6 {
    ready = Clock.monotonic() + 700ms
    noticed = wait_for_export(edit planner, () => Clock.monotonic() >= ready)
    Console.print("export {number}: {noticed.map(at => "noticed at {at.ms()} ms") else "gave up"}")
  }
}
