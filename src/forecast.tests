import ./evidence { Evidence }
import /tests/helpers { abandoned, finished, histogram_of }
import ./limits { Limits }

fn Curve.is_near(self, at: Duration, chance: F64) -> Bool {
  (@running_at(Micros(at.micros())) - chance).abs() < 0.001
}

fn an_hour() -> Bounds {
  Bounds(Limits { budget: 10, min_gap: 10s, max_gap: 1h, deadline: 1h })
}

test "the chance falls evenly over each job's span" {
  curve = share_not_done(histogram_of([finished(10s, 20s), finished(40s, 60s)]))
  expect curve.is_near(9s, 1.0) and curve.is_near(15s, 0.75) and curve.is_near(30s, 0.5)
  expect curve.is_near(50s, 0.25) and curve.is_near(61s, 0.0) and curve.is_near(9h, 0.0)
}

test "a job that was abandoned early is taken to be like those that ran longer" {
  curve = share_not_done(histogram_of([finished(1s, 2s), abandoned(5s), finished(40s, 60s)]))
  expect curve.is_near(3s, 2.0 / 3.0) and curve.is_near(39s, 2.0 / 3.0)
  expect curve.is_near(50s, 1.0 / 3.0) and curve.is_near(61s, 0.0)
}

test "jobs that timed out aren't taken to have finished at the deadline" {
  curve = share_not_done(histogram_of([finished(0s, 60s), abandoned(60s)]))
  expect curve.is_near(30s, 0.75) and curve.is_near(61s, 0.5) and curve.is_near(9h, 0.5)
}

test "with no experience, the forecast takes its scale from the limits" {
  curve = forecast(Histogram(), an_hour())
  expect curve.is_near(0s, 1.0) and curve.is_near(10s, 0.5) and curve.is_near(90s, 0.1)
}

test "a surprise gets less likely with experience" {
  after_one = forecast(histogram_of([finished(59s, 60s)]), an_hour())
  after_nine = forecast(histogram_of(List.filled(9, finished(59s, 60s))), an_hour())
  expect after_one.is_near(19m, 0.5 / 20.0) and after_nine.is_near(19m, 0.1 / 20.0)
}

test "abandoned jobs are expected to finish some time after all experience" {
  curve = forecast(histogram_of(List.filled(999, abandoned(60ms))), an_hour())
  expect curve.is_near(60ms, 1.0) and curve.is_near(120ms, 0.5) and curve.is_near(600ms, 0.1)
}

test "the abandoned jobs that a faded job doesn't speak for thin out from when they were abandoned" {
  var histogram = histogram_of([finished(900ms, 901ms)])
  histogram.record(abandoned(60ms), 2)  // This fades the long job to a half.
  for _ in 0..999 { histogram.record(abandoned(60ms), 1_000_000) }

  curve = forecast(histogram, an_hour())
  expect curve.is_near(60ms, 1.0) and curve.is_near(120ms, 0.75) and curve.is_near(600ms, 0.55)
  expect curve.is_near(1s, 0.03)
}

test "a faded job doesn't set the timescale of a surprise" {
  var histogram = histogram_of([finished(19h, 20h)])
  for _ in 0..1000 { histogram.record(abandoned(60ms), 100) }
  expect typical_duration(expected_running(histogram).median, an_hour()) == 60_000
}

test "the estimate for plans follows from the shares done, so each job has the same say in both" (
  jobs: List<Evidence>,
  extra_memory: u8,
) {
  var histogram = Histogram()
  for job in jobs.filter(job => not job.is_empty()) { histogram.record(job, 1 + Int(extra_memory)) }
  (shares, expected) = (share_not_done(histogram).points, expected_running(histogram))
  expect expected.points.size == shares.size
  expect (expected.median is none) == histogram.bins.is_empty()

  // `unspoken` is what the shares leave running for good, and `left` is what a plan leaves of it.
  var watched = total_weight(histogram), unspoken = 0.0, left = 0.0
  for i, bin in histogram.bins[..shares.size - 1] {
    watched -= bin.finished + bin.abandoned
    spoken = spoken_for(shares[i + 1].running, watched)
    left = left * F64(bin.start) / F64(bin.end) + (shares[i + 1].running - spoken - unspoken)
    unspoken = shares[i + 1].running - spoken
    expect (expected.points[i + 1].running - (spoken + left)).abs() < 1e-7
  }
}

test "any forecast falls from 1, never reaches 0, and covers the deadline" (jobs: List<Evidence>) {
  histogram = histogram_of(jobs)
  points = forecast(histogram, an_hour()).points
  expect points[0] == Point { at: 0, running: 1.0 }
  expect points[points.size - 1].at >= max(an_hour().deadline, histogram.experience())

  for i in 1..points.size {
    expect points[i - 1].at < points[i].at and points[i - 1].running >= points[i].running > 0.0
  }
}

test "rounding doesn't keep a forecast from starting at exactly 1" {
  jobs = [finished(0s, 1152484733186457033 * 1us), finished(0s, 3572798409us)]
  expect forecast(histogram_of(jobs), an_hour()).running_at(0) == 1.0
}
