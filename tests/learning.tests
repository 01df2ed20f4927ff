// Whole runs of jobs, in which the planner only ever hears "running" or "done".

import pollplan { Limits, Planner }
import random
import ./polling { lateness_of, polled }

const limits = Limits { budget: 8, min_gap: 1s, max_gap: 30m, deadline: 30m }

// Polls each job in turn, and returns how late they were noticed on average.
fn mean_lateness(edit planner: Planner, durations: [Duration]) -> Duration {
  var total = 0s
  for duration in durations {
    job = polled(planner, limits, duration)
    if job.evidence.first_done() is some(noticed) { total += noticed - duration }
    planner.finish(job)
  }

  total / durations.size
}

fn between(seed: Int, count: Size, shortest: Duration, longest: Duration) -> List<Duration> {
  var rng = random.new(seed)
  List.filled_by(count, _ => rng.between(shortest.ms(), longest.ms()) * 1ms)
}

test "learning cuts the lateness to a fraction of what plain backoff gives" {
  durations = between(each(1, 2, 3), 100, 50s, 70s)
  var planner = Planner()
  backoff = lateness_of(planner.plan("export", limits), durations[20..])
  _ = mean_lateness(edit planner, durations[..20])
  expect mean_lateness(edit planner, durations[20..]) < backoff / 10
}

// Recording the moment of noticing would keep this estimate at the first plan's check, at 133 s.
// The first few dozen spans are wide, so this runs until they have faded.
test "the estimate closes in on the true duration, and not on when it was noticed" {
  var planner = Planner()
  _ = mean_lateness(edit planner, List.filled(300, 60s))
  expect planner.share_done_by("export", 58s) is some(before) and before < 0.05
  expect planner.share_done_by("export", 62s) is some(after) and after > 0.95
}

test "the plan follows jobs that get much quicker or much slower" {
  var planner = Planner()
  _ = mean_lateness(edit planner, between(1, 200, 115s, 125s))

  usual = each(15s, 10m)
  durations = between(2, 100, usual - 5s, usual + 5s)
  stale = lateness_of(planner.plan("export", limits), durations[50..])
  _ = mean_lateness(edit planner, durations[..50])
  expect mean_lateness(edit planner, durations[50..]) < stale / 10
}

test "jobs that hang don't draw checks away from those that finish" {
  var durations = between(1, 200, 50s, 70s), planner = Planner()
  for i in 0..200 by 4 { durations[i] = 100h }
  _ = mean_lateness(edit planner, durations)
  expect planner.plan("export", limits).count(due => due < 80s) >= 4
  expect planner.share_done_by("export", 30m) is some(share) and 0.7 < share < 0.8
}
