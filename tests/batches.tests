// What the README says of jobs that start together.

import pollplan { Job, Planner }
import ./helpers { usual }

data Pending { job: Job, duration: Duration }

// Starts these jobs together, and finishes each as it's seen done. Returns how late they were
// noticed on average. With `replans`, the rest are replanned whenever some are finished.
fn run_batch(edit planner: Planner, durations: [Duration], replans: Bool = false) -> Duration {
  new_job = planner.start("export", usual)
  var batch = durations.map(duration => Pending { job: new_job, duration }), total = 0s
  while batch.filter_map(pending => pending.job.next_check()).min() is some(now) {
    for edit pending in batch {
      if pending.job.next_check() != now { continue }
      pending.job.report(now, if now >= pending.duration { :done } else { :running })
      if pending.job.is_done() {
        planner.finish(pending.job)
        total += now - pending.duration
      }
    }

    if replans and batch.any(pending => pending.job.is_done()) {
      for edit pending in batch { planner.replan(edit pending.job, now, usual) }
    }

    batch.retain(pending => not pending.job.is_done())
  }

  total / durations.size
}

const large_batch = List.filled_by(1000, i => 10s + 590s * i / 999)

test "with a memory of three batches, each batch after the first is noticed soon" {
  var planner = Planner(3000)
  _ = run_batch(edit planner, large_batch)
  for _ in 0..5 { expect run_batch(edit planner, large_batch) < 35s }
  expect planner.share_done_by("export", 300s) is some(share) and 0.42 <= share <= 0.5
}

test "a batch that's much larger than the memory teaches only its slowest jobs" {
  var planner = Planner(), lateness = List<Duration>()
  for _ in 0..6 { lateness.push(run_batch(edit planner, large_batch)) }
  expect lateness[..2].map(late => late.float_seconds().round()) == [96.0, 123.0]
  expect planner.share_done_by("export", 300s)?.to_fixed(3) == "0.009"
}

test "a new kind's batch is noticed later if it's replanned from its first jobs to finish" {
  durations = List.filled_by(100, i => 303s + i * 3s)
  var left_alone = Planner(), replanned = Planner()
  expect run_batch(edit left_alone, durations).float_seconds().round() == 132.0
  expect run_batch(edit replanned, durations, replans: true).float_seconds().round() == 199.0
}
