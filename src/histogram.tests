import /tests/helpers { abandoned, finished, forever }

fn Histogram.finished_between(self, from: Duration, to: Duration) -> Int {
  @bins.filter(bin => bin.end > from.micros() and bin.start < to.micros()).sum(bin => bin.finished)
}

test "a job is spread evenly between its two checks" {
  var histogram = Histogram()
  histogram.record(finished(2ms, 6ms), 100)
  quarter = one_job / 4
  expect histogram.bins.map(bin => bin.finished) == [0, 0, quarter, quarter, quarter, quarter]
}

test "a job that was noticed late isn't piled up at that moment" {
  var histogram = Histogram()
  histogram.record(finished(10s, 110s), 100)
  expect histogram.finished_between(10s, 110s) == one_job
  expect histogram.finished_between(109s, 111s) < one_job / 30
  expect one_job / 2 <= histogram.finished_between(10s, 60s) < one_job * 52 / 100
}

test "a job with a finish time goes whole into the bin that holds it" {
  var histogram = Histogram()
  histogram.record(finished(1ms, 9ms, each(3001us, 3500us, 4ms)), 100)
  expect histogram.bins.map(bin => bin.finished) == [0, 0, 0, one_job]
}

test "an abandoned job isn't counted as finished" {
  var histogram = Histogram()
  histogram.record(abandoned(3ms), 100)
  expect histogram.bins.map(bin => (bin.finished, bin.abandoned)) == [(0, 0), (0, 0), (0, one_job)]
}

test "any job adds exactly one job's weight" (evidence: Evidence) {
  var histogram = Histogram()
  histogram.record(evidence, 100)
  was_checked = evidence.running_at > 0 or evidence.done_at is not none
  total = histogram.bins.sum(bin => bin.finished + bin.abandoned)
  expect total == if was_checked { one_job } else { 0 }
}

test "old jobs fade, and in the end disappear" {
  var histogram = Histogram()
  histogram.record(finished(50ms, 60ms), 10)
  histogram.record(finished(1ms, 2ms), 10)
  expect histogram.finished_between(50ms, 60ms) == one_job * 9 / 10

  for _ in 0..200 { histogram.record(finished(1ms, 2ms), 10) }

  expect histogram.finished_between(50ms, 60ms) == 0
  expect 9 * one_job < histogram.finished_between(1ms, 2ms) <= 10 * one_job
}

test "the longest duration needs only a few thousand bins" {
  var histogram = Histogram()
  histogram.record(finished(0s, forever), 1_000_000)
  expect histogram.bins.size < 2100
  expect histogram.bins.sum(bin => bin.finished) == one_job
}

test "bins are 1 ms wide until 64 ms, and then about 1.6%" {
  var histogram = Histogram()
  histogram.record(finished(0s, 1h), 100)
  widths = histogram.bins.map(bin => bin.end - bin.start)
  expect widths[..65] == List.filled(65, 1000) and widths[65..67] == [1015, 1031]
  expect histogram.bins[65..].all(bin => 0.0156 < F64(bin.end) / F64(bin.start) - 1.0 < 0.0157)
}
