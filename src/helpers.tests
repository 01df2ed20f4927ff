import ./evidence { Evidence }
import ./histogram { Histogram }

// A job that was seen running at one time, and done at a later one.
pub fn finished(
  running_at: Duration,
  done_at: Duration,
  finished_at: Duration? = none,
) -> Evidence {
  var evidence = abandoned(running_at)
  evidence.report(done_at, :done, finished_at)
  evidence
}

// A job that was never seen done.
pub fn abandoned(running_at: Duration) -> Evidence {
  var evidence = Evidence()
  evidence.report(running_at, :running)
  evidence
}

// A histogram of these jobs, with so long a memory that they hardly fade.
pub fn histogram_of(jobs: [Evidence]) -> Histogram {
  var histogram = Histogram()
  for job in jobs { histogram.record(job, 1_000_000) }
  histogram
}
