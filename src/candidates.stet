// Chooses the times among which the search looks for checks.

must not panic

import ./forecast { Curve }
import ./limits { Bounds, Micros }
import ./route { even_route }
import ./search { are_candidates, is_route_among }

// With these, a check can go within about a sixteenth of a gap of its ideal place.
const candidates_per_check = 8
const extra_candidates = 256
const max_gap_runs = 16

// Tight gaps are tried in steps of this part of the maximum, which is about half of a bin at first.
const steps_per_gap = 128

// After this many gaps a bin is two gaps wide, so it matters little just where the checks fall.
const mixed_gaps = 128

pub fn candidates(curve: Curve, bounds: Bounds) -> List<Micros> {
  claim are_candidates(result, bounds)

  // The even routes make sure that some route exists, and that none is worse than a fixed interval.
  var times = even_route(bounds, bounds.fewest)
  spec sparsest = times
  times += even_route(bounds, bounds.most)

  // Runs of maximum gaps cross a quiet stretch with the fewest checks. One leads back from the
  // deadline, and the others start at various offsets, to suit a stretch between two busy ones.
  for back in 0..bounds.deadline - bounds.start by bounds.max_gap {
    times.push(Micros(bounds.deadline - back))
  }

  for run in 0..max_gap_runs {
    offset = bounds.max_gap / max_gap_runs * run
    for at in bounds.start + offset..bounds.deadline by bounds.max_gap { times.push(Micros(at)) }
  }

  // The minimum gap can push a check out of a busy bin, into a quiet one with few times of its own.
  times.push(bounds.start + bounds.min_gap)
  for at in where_jobs_finish(curve, bounds) {
    times.push(at)
    if at + bounds.min_gap < bounds.deadline { times.push(at + bounds.min_gap) }
  }

  // If the gaps are loose, each of those times has many others at an allowed gap from it.
  if bounds.min_gap < bounds.max_gap <= 3 * bounds.min_gap { times += for_tight_gaps(bounds) }

  ordered = in_order(times, bounds)
  prove is_route_among(sparsest, ordered, bounds)
  ordered
}

// The start, the deadline and each of these times that's between them and not past, once each.
fn in_order(take times: List<Micros>, bounds: Bounds) -> List<Micros> {
  claim result.size >= 2 and result[0] == bounds.start and result[1] >= bounds.now
  claim result[result.size - 1] == bounds.deadline
  claim every j in 0..result.size {
    every i in 0..j { result[i] < result[j] }
  }

  claim every at in old times { at < bounds.now or at > bounds.deadline or result.has(at) }

  times.retain(at => bounds.start < at and bounds.now <= at < bounds.deadline)
  times.sort()
  times.dedup()
  [bounds.start] + times + [bounds.deadline]
}

// Times that are made of allowed gaps, so that they link up however tight those are. Any route can
// be followed along them for `mixed_gaps` checks, with each a little later at worst, and then
// brought to the deadline with no extra check.
fn for_tight_gaps(bounds: Bounds) -> List<Micros> {
  require bounds.min_gap < bounds.max_gap

  // A route that has put its checks as late as it can ends with a run of minimum gaps.
  var times = List.filled_by(bounds.most, i => Micros(bounds.deadline - i * bounds.min_gap))

  // In any order, gaps add up to some minimum ones, some maximum ones and one that's between. Each
  // minimum gap shifts the later times by the slack, until they've come round by a whole gap.
  slack = bounds.max_gap - bounds.min_gap
  step = bounds.max_gap.ceil_div(steps_per_gap)
  shifts = min(bounds.max_gap.ceil_div(slack), mixed_gaps)
  earliest = run_of(bounds.start + bounds.min_gap, bounds.min_gap, shifts, bounds)
  for from in earliest {
    for first in from..from + slack by step {
      times += run_of(first, bounds.max_gap, mixed_gaps, bounds)
    }
  }

  // All of those runs can join the last one, so no other has to go on toward the deadline.
  if earliest.last() is some(from) { times += run_of(from, bounds.max_gap, bounds.most, bounds) }
  times
}

// Up to this many times, each a gap after the last, and all before the deadline.
fn run_of(first: Int, gap: Micros, count: Int, bounds: Bounds) -> List<Micros> {
  require first >= 0, gap >= 1

  var times = List<Micros>()
  for at in first..bounds.deadline by gap {
    if times.size >= count { break }
    times.push(Micros(at))
  }

  times
}

// A part of the curve, and how many checks it deserves compared with the others.
type Stretch { start: Micros, end: Micros, demand: F64 } where start < end

// Now, the edges of the later bins, and more times inside the busy ones. Without limits on the
// gaps, the ideal rate of checks goes as the square root of the rate at which jobs finish.
fn where_jobs_finish(curve: Curve, bounds: Bounds) -> List<Micros> {
  var stretches = List<Stretch>(), total_demand = 0.0
  for i in 1..curve.points.size {
    if curve.points[i].at <= bounds.now { continue }
    start = max(curve.points[i - 1].at, bounds.now)
    end = min(curve.points[i].at, bounds.deadline)
    if start >= end { break }

    // Rounding can make a level stretch rise a little.
    finishing = max(curve.running_at(start) - curve.running_at(end), 0.0)
    demand = (finishing * F64(end - start)).sqrt()
    stretches.push(Stretch { start, end, demand })
    total_demand += demand
  }

  wanted = F64(bounds.most) * F64(candidates_per_check) + F64(extra_candidates)
  var times = List<Micros>()
  for stretch in stretches {
    share = if total_demand > 0.0 { stretch.demand / total_demand } else { 0.0 }

    // A stretch gets its start, and at most one time for each microsecond.
    width = stretch.end - stretch.start
    count = (wanted * share).ceil().to_int_clamped(1, width)
    for i in 0..count {
      offset = width.mul_div(i, count, :floor) else never
      times.push(Micros(stretch.start + offset))
    }
  }

  times
}
