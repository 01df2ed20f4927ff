// Chooses the times among which the search looks for checks.

must not panic

import ./bounds { Bounds }
import ./forecast { Curve }
import ./limits { Micros }
import ./route { even_route }
import ./search { are_candidates, is_route_among }

pub fn candidates(curve: Curve, bounds: Bounds) -> List<Micros> {
  claim are_candidates(result, bounds)

  var times = List<Micros>()
  add_for_quiet_stretches(edit times, bounds)
  add_for_busy_stretches(edit times, curve, bounds)
  if has_tight_gaps(bounds) { add_for_tight_gaps(edit times, bounds) }

  // The even routes make sure that some route exists, and that none is worse than a fixed interval.
  sparsest = even_route(bounds, bounds.fewest)
  times += sparsest
  times += even_route(bounds, bounds.most)

  ordered = in_order(times, bounds)
  prove is_route_among(sparsest, ordered, bounds)
  ordered
}

// The origin, the deadline and each of these times that's between them and not past, once each.
fn in_order(take times: List<Micros>, bounds: Bounds) -> List<Micros> {
  claim result.size >= 2 and result[0] == bounds.origin and result[1] >= bounds.now
  claim result[result.size - 1] == bounds.deadline
  claim every j in 0..result.size {
    every i in 0..j { result[i] < result[j] }
  }

  claim every at in old times { at < bounds.now or at > bounds.deadline or result.has(at) }

  times.retain(at => bounds.origin < at and bounds.now <= at < bounds.deadline)
  times.sort()
  times.dedup()
  [bounds.origin] + times + [bounds.deadline]
}

// Adds up to `count` times, each a gap after the last, and all before the deadline.
fn add_run(
  edit times: List<Micros>,
  first: Int,
  gap: Micros,
  bounds: Bounds,
  count: Int = Int.max_value(),
) {
  require first >= 0, gap >= 1

  room = max(bounds.deadline - first, 0).ceil_div(gap)
  for i in 0..min(count, room) { times.push(Micros(first + i * gap)) }
}

// Runs of maximum gaps start at this many offsets, so that one is within a sixteenth of a gap of
// any time.
const quiet_run_offsets = 16

// Runs of maximum gaps cross a quiet stretch with the fewest checks. One leads to the deadline, and
// the others suit a stretch between two busy ones.
fn add_for_quiet_stretches(edit times: List<Micros>, bounds: Bounds) {
  to_deadline = (bounds.deadline - bounds.origin) % bounds.max_gap
  add_run(edit times, bounds.origin + to_deadline, bounds.max_gap, bounds)
  for i in 0..quiet_run_offsets {
    offset = bounds.max_gap / quiet_run_offsets * i
    add_run(edit times, bounds.origin + offset, bounds.max_gap, bounds)
  }
}

// The times where jobs finish, and each of those a minimum gap later. That gap can push a check out
// of a busy bin, into a quiet one with few times of its own.
fn add_for_busy_stretches(edit times: List<Micros>, curve: Curve, bounds: Bounds) {
  times.push(bounds.origin + bounds.min_gap)
  for at in where_jobs_finish(curve, bounds) {
    times.push(at)
    if at + bounds.min_gap < bounds.deadline { times.push(at + bounds.min_gap) }
  }
}

// With these, a check can go within about a sixteenth of a gap of its ideal place.
const candidates_per_check = 8
const extra_candidates = 256

// A part of the curve, and how many checks it deserves compared with the others.
type Stretch { start: Micros, end: Micros, demand: F64 } where start < end

// Now, the edges of the later bins, and more times inside the busy ones. Without limits on the
// gaps, the ideal rate of checks goes as the square root of the rate at which jobs finish.
fn where_jobs_finish(curve: Curve, bounds: Bounds) -> List<Micros> {
  var stretches = List<Stretch>(), total_demand = 0.0
  for i in 1..curve.points.size {
    if curve.points[i].at <= bounds.now { continue }
    start = max(curve.points[i - 1].at, bounds.now)
    end = min(curve.points[i].at, bounds.deadline)
    if start >= end { break }

    // Rounding can make a level stretch rise a little.
    finishing = max(curve.running_at(start) - curve.running_at(end), 0.0)
    demand = (finishing * F64(end - start)).sqrt()
    stretches.push(Stretch { start, end, demand })
    total_demand += demand
  }

  wanted = F64(bounds.most) * F64(candidates_per_check) + F64(extra_candidates)
  var times = List<Micros>()
  for stretch in stretches {
    share = if total_demand > 0.0 { stretch.demand / total_demand } else { 0.0 }

    // A stretch gets its start, and at most one time for each microsecond.
    width = stretch.end - stretch.start
    count = (wanted * share).ceil().to_int_clamped(1, width)
    for i in 0..count {
      offset = width.mul_div(i, count, :floor) else never
      times.push(Micros(stretch.start + offset))
    }
  }

  times
}

// Gaps are tight if the maximum is at most this many times the minimum. With looser ones, each of
// the times above has many others at an allowed gap from it, so more would only slow the search.
// There's no sharp edge. The tests of tight gaps go up to twice the minimum, and this is a margin
// beyond that.
const loosest_tight_ratio = 3

// Equal gaps allow only one route, which is already among the candidates.
fn has_tight_gaps(bounds: Bounds) -> Bool {
  bounds.min_gap < bounds.max_gap <= loosest_tight_ratio * bounds.min_gap
}

// Tight gaps are tried in steps of this part of the maximum, which is about half of a bin at first.
const steps_per_gap = 128

// A time is made of at most this many gaps of each kind. After 128 gaps a bin is two gaps wide, so
// it matters little just where the checks fall.
const most_min_gaps = 128
const most_max_gaps = 128

// Times that are made of allowed gaps, so that they link up however tight those are. This is why
// they're enough, though that's tested and not proved:
//
// 1. Whatever a route's gaps are, the time of each check is also the sum of some minimum gaps, one
//    gap that's in between, and some maximum gaps. The loops below make those sums, with the gap
//    that's in between rounded to a step.
// 2. Rounding that gap up for every check of a route keeps its gaps allowed. So as far as the sums
//    go, any route has a twin among these times, whose checks are each less than a step later.
// 3. The twin may then be too late to fit its last checks before the deadline. It can switch to the
//    run of minimum gaps that ends there, which is as late as each check can be.
// 4. Where the sums stop, a long route still has to go on by maximum gaps. It can take minimum gaps
//    until it joins the last run, so only that one goes all the way.
fn add_for_tight_gaps(edit times: List<Micros>, bounds: Bounds) {
  require has_tight_gaps(bounds)

  add_run(edit times, bounds.deadline - (bounds.most - 1) * bounds.min_gap, bounds.min_gap, bounds)

  // Each minimum gap shifts the later times by the slack. Once they've come round by a whole
  // maximum gap, more would only cover the same ground again.
  slack = bounds.max_gap - bounds.min_gap
  min_gaps = min(bounds.max_gap.ceil_div(slack), most_min_gaps)
  var earliest = List<Micros>()
  add_run(edit earliest, bounds.origin + bounds.min_gap, bounds.min_gap, bounds, min_gaps)

  step = bounds.max_gap.ceil_div(steps_per_gap)
  for from in earliest {
    for first in from..from + slack by step {
      add_run(edit times, first, bounds.max_gap, bounds, most_max_gaps)
    }
  }

  if earliest.last() is some(from) {
    add_run(edit times, from, bounds.max_gap, bounds, bounds.most)
  }
}
