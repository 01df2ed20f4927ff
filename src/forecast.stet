// The chance that the next job will still be running at each time.

must not panic

import ./bounds { Bounds }
import ./histogram { Bin, Edge, Histogram, Weight, next_edge, one_job }
import ./limits { Micros }

pub data Point { at: Edge, running: F64 }

// Starts at time 0 with a chance of 1, and is a straight line from each point to the next.
pub type Curve { pub readonly points: List<Point> } where points.size >= 1

// The chance is level after the last point.
pub fn Curve.running_at(self, at: Micros) -> F64 {
  next = @points.partition_point(point => point.at <= at)
  if next == 0 { return 1.0 }
  before = @points[next - 1]
  after = @points.get(next) else return before.running
  progress = F64(at - before.at) / F64(after.at - before.at)
  before.running + (after.running - before.running) * progress
}

// Walks the bins, for a Kaplan-Meier estimate. An abandoned job counts as running for as long as it
// was watched, and after that the jobs that were watched longer speak for it. `running_after` is
// given each bin, and the weight of the jobs that were still being watched at its start.
//
// Both estimates below are made this way, and give each job the same say. They differ only over the
// abandoned jobs that nobody is left to speak for.
fn estimate(histogram: Histogram, running_after: fn(Bin, i128) -> F64) -> List<Point> {
  claim result.size >= 1

  var points: List<Point> = [Point { at: 0, running: 1.0 }], watched = total_weight(histogram)
  for bin in histogram.bins {
    if watched <= 0 { break }
    running = running_after(bin, watched)
    watched -= bin.finished + bin.abandoned
    points.push(Point { at: bin.end, running })
  }

  points
}

// How much of this share of all the jobs the watched ones speak for. A tenth of a job speaks for at
// most a tenth of them. Otherwise a sliver of a span, or a job that has all but faded, would settle
// when every abandoned job finished.
fn spoken_for(share: F64, watched: i128) -> F64 { min(share, F64(watched) / F64(one_job)) }

// The part of this share that finishes in a bin, which is `finished / watched` of the part that's
// `spoken_for`. It's worked out in whole weights, so that a share that's all spoken for ends at
// exactly zero.
fn part_finishing(share: F64, finished: Weight, watched: i128) -> F64 {
  F64(finished) / max(F64(watched), (share * F64(one_job)).floor())
}

// The estimate for `share_done_by`, in which the jobs that nobody speaks for are never done.
pub fn share_not_done(histogram: Histogram) -> Curve {
  var share = 1.0
  points = estimate(histogram, (bin, watched) => {
    share *= 1.0 - part_finishing(share, bin.finished, watched)
    share
  })

  Curve { points }
}

// `median` is where half of the jobs have either finished or been left with nobody to speak for
// them. After the last job that's all of them, so it's none only if nothing has been learned.
data Expected { points: List<Point>, median: Edge? } where points.size >= 1

// The estimate for plans, in which the jobs that nobody speaks for finish too. They thin out as
// 1 / time from when they were abandoned, however long some faded job ran.
fn expected_running(histogram: Histogram) -> Expected {
  var spoken = 1.0, unspoken = 0.0, median: Edge? = none
  points = estimate(histogram, (bin, watched) => {
    spoken *= 1.0 - F64(bin.finished) / F64(watched)
    unspoken *= F64(bin.start) / F64(bin.end)
    running = spoken + unspoken

    still_spoken = spoken_for(spoken, watched - (bin.finished + bin.abandoned))
    unspoken += spoken - still_spoken
    spoken = still_spoken
    if median is none and spoken <= 0.5 { median = bin.end }
    running
  })

  Expected { points, median }
}

// What a plan should expect up to its deadline. After n jobs, the next has one chance in n + 1 of
// being unlike them all. Without that, a plan would leave no checks for a slow or a quick surprise.
pub fn forecast(histogram: Histogram, bounds: Bounds) -> Curve {
  expected = expected_running(histogram)
  surprise = 1.0 / (F64(total_weight(histogram)) / F64(one_job) + 1.0)
  scale = F64(typical_duration(expected.median, bounds))
  var points = take expected.points

  // Both the abandoned jobs here and the surprise below thin out as 1 / time. The best gaps for
  // that grow by a constant factor, which is the usual exponential backoff.
  last = points[points.size - 1]
  var edge = last.at
  while edge < bounds.deadline {
    decreases bounds.deadline - edge

    edge = next_edge(edge)
    points.push(Point { at: edge, running: last.running * F64(last.at) / F64(edge) })
  }

  for edit point in points {
    running_if_surprise = scale / (scale + F64(point.at))
    point.running = (1.0 - surprise) * point.running + surprise * running_if_surprise
  }

  Curve { points }
}

fn total_weight(histogram: Histogram) -> i128 {
  var total: i128 = 0
  for bin in histogram.bins { total += bin.finished + bin.abandoned }
  total
}

const furthest_hint = 7 * 24h

// With nothing learned there's no median, and the limits are the only hint of what timescale the
// caller has in mind. A deadline counts only up to `furthest_hint`.
fn typical_duration(median: Edge?, bounds: Bounds) -> Edge {
  median else max(bounds.min_gap, min(bounds.deadline, furthest_hint.micros()) / 1000)
}

// A far deadline says that the caller is patient, and not that the job is slow.
pub proof fn patience_suggests_no_slower_a_job(median: Edge?, far: Bounds, week: Bounds) {
  require far.min_gap == week.min_gap, far.deadline > week.deadline
  require week.deadline == (7 * 24h).micros()
  claim typical_duration(median, far) == typical_duration(median, week)
}
