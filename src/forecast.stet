// The chance that the next job will still be running at each time.

must not panic

import ./histogram { Edge, Histogram, next_edge, one_job }
import ./limits { Bounds, Micros }

pub data Point { at: Edge, running: F64 }

// Starts at time 0 with a chance of 1, and is a straight line from each point to the next.
pub type Curve { pub readonly points: List<Point> } where points.size >= 1

// The chance is level after the last point.
pub fn Curve.running_at(self, at: Micros) -> F64 {
  next = @points.partition_point(point => point.at <= at)
  if next == 0 { return 1.0 }
  before = @points[next - 1]
  after = @points.get(next) else return before.running
  progress = F64(at - before.at) / F64(after.at - before.at)
  before.running + (after.running - before.running) * progress
}

// What experience alone says, by the Kaplan-Meier estimate. An abandoned job counts as running for
// as long as it was watched, and after that as behaving like the jobs that ran longer.
pub fn learned(histogram: Histogram) -> Curve {
  var points: List<Point> = [Point { at: 0, running: 1.0 }], running = 1.0
  var unaccounted = total_weight(histogram)
  for bin in histogram.bins {
    if unaccounted <= 0 { break }

    // It takes a whole job to speak for all the others. Otherwise a sliver of a span, or a job that
    // has all but faded, would settle when every abandoned job finished.
    witnesses = max(F64(unaccounted), (running * F64(one_job)).floor())
    running *= 1.0 - F64(bin.finished) / witnesses
    unaccounted -= bin.finished + bin.abandoned
    points.push(Point { at: bin.end, running })
  }

  Curve { points }
}

// The chance that a job like the earlier ones is running at the end of a bin. `witnessed` is the
// part of that chance that the jobs in the later bins speak for.
data Outlook { at: Edge, running: F64, witnessed: F64 }

// Like `learned`, but the abandoned jobs that no later job speaks for are expected to finish too.
// They thin out as 1 / time from when they were abandoned, however long some faded job ran.
fn outlooks(histogram: Histogram) -> List<Outlook> {
  var found = List<Outlook>(), witnessed = 1.0, unwitnessed = 0.0
  var unaccounted = total_weight(histogram)
  for bin in histogram.bins {
    if unaccounted <= 0 { break }

    witnessed *= 1.0 - F64(bin.finished) / F64(unaccounted)
    unwitnessed *= F64(bin.start) / F64(bin.end)
    running = witnessed + unwitnessed

    // If only a tenth of a job is left, it speaks for at most a tenth of all the jobs.
    unaccounted -= bin.finished + bin.abandoned
    spoken_for = min(witnessed, F64(unaccounted) / F64(one_job))
    unwitnessed += witnessed - spoken_for
    witnessed = spoken_for
    found.push(Outlook { at: bin.end, running, witnessed })
  }

  found
}

// What a plan should expect up to its deadline. After n jobs, the next has one chance in n + 1 of
// being unlike them all. Without that, a plan would leave no checks for a slow or a quick surprise.
pub fn forecast(histogram: Histogram, bounds: Bounds) -> Curve {
  known = outlooks(histogram)
  surprise = 1.0 / (F64(total_weight(histogram)) / F64(one_job) + 1.0)
  scale = F64(typical_duration(known, bounds))

  var points: List<Point> = [Point { at: 0, running: 1.0 }]
  for outlook in known {
    points.push(Point { at: outlook.at, running: outlook.running })
  }

  // Both the abandoned jobs here and the surprise below thin out as 1 / time. The best gaps for
  // that grow by a constant factor, which is the usual exponential backoff.
  last = points[points.size - 1]
  var edge = last.at
  while edge < bounds.deadline {
    decreases bounds.deadline - edge

    edge = next_edge(edge)
    points.push(Point { at: edge, running: last.running * F64(last.at) / F64(edge) })
  }

  for edit point in points {
    running_if_surprise = scale / (scale + F64(point.at))
    point.running = (1.0 - surprise) * point.running + surprise * running_if_surprise
  }

  Curve { points }
}

fn total_weight(histogram: Histogram) -> i128 {
  var total: i128 = 0
  for bin in histogram.bins { total += bin.finished + bin.abandoned }
  total
}

const furthest_hint = 7 * 24h

// The median, if the jobs that no later one speaks for are cut off where they were abandoned. With
// no experience, the limits are the only hint of what timescale the caller has in mind, and a
// deadline counts only up to `furthest_hint`.
fn typical_duration(known: [Outlook], bounds: Bounds) -> Edge {
  known.first_where(outlook => outlook.witnessed <= 0.5)?.at
    else max(bounds.min_gap, min(bounds.deadline, furthest_hint.micros()) / 1000)
}

// A far deadline says that the caller is patient, and not that the job is slow.
pub proof fn patience_suggests_no_slower_a_job(known: [Outlook], far: Bounds, week: Bounds) {
  require far.min_gap == week.min_gap, far.deadline > week.deadline
  require week.deadline == (7 * 24h).micros()
  claim typical_duration(known, far) == typical_duration(known, week)
}
