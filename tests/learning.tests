// Whole runs of jobs, in which the planner only ever hears "running" or "done".

import pollplan { Limits, Planner }
import random
import ./helpers { lateness_of, run_in_turn }

const limits = Limits { budget: 8, min_gap: 1s, max_gap: 30m, deadline: 30m }

fn between(seed: Int, count: Size, shortest: Duration, longest: Duration) -> List<Duration> {
  var rng = random.new(seed)
  List.filled_by(count, _ => rng.between(shortest.ms(), longest.ms()) * 1ms)
}

test "learning cuts the lateness to a fraction of what plain backoff gives" {
  durations = between(each(1, 2, 3), 100, 50s, 70s)
  var planner = Planner()
  backoff = lateness_of(planner.plan("export", limits), durations[20..])
  _ = run_in_turn(edit planner, limits, durations[..20])
  expect run_in_turn(edit planner, limits, durations[20..]) < backoff / 10
}

// Recording the moment of noticing would keep this estimate at the first plan's check, at 133 s.
// The first few dozen spans are wide, so this runs until they have faded.
test "the estimate closes in on the true duration, and not on when it was noticed" {
  var planner = Planner()
  _ = run_in_turn(edit planner, limits, List.filled(300, 60s))
  expect planner.share_done_by("export", 58s) is some(before) and before < 0.05
  expect planner.share_done_by("export", 62s) is some(after) and after > 0.95
}

test "the plan follows jobs that get much quicker or much slower" {
  var planner = Planner()
  _ = run_in_turn(edit planner, limits, between(1, 200, 115s, 125s))

  usual = each(15s, 10m)
  durations = between(2, 100, usual - 5s, usual + 5s)
  stale = lateness_of(planner.plan("export", limits), durations[50..])
  _ = run_in_turn(edit planner, limits, durations[..50])
  expect run_in_turn(edit planner, limits, durations[50..]) < stale / 10
}

test "jobs that hang don't draw checks away from those that finish" {
  var durations = between(1, 200, 50s, 70s), planner = Planner()
  for i in 0..200 by 4 { durations[i] = 100h }
  _ = run_in_turn(edit planner, limits, durations)
  expect planner.plan("export", limits).count(due => due < 80s) >= 4
  expect planner.share_done_by("export", 30m) is some(share) and 0.7 < share < 0.8
}
