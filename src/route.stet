// A route is the origin of its first gap, followed by the times of a job's checks.

must not panic

import ./bounds { Bounds }
import ./forecast { Curve }
import ./limits { Micros }

// Says that the times lead from the origin to the deadline by allowed gaps, however many there are.
pub spec fn is_route(times: [Micros], bounds: Bounds) -> Bool {
  times.size >= 2
    and times[0] == bounds.origin
    and times[1] >= bounds.now
    and times[times.size - 1] == bounds.deadline
    and (every time in times { time <= bounds.deadline })
    and every i in 1..times.size { bounds.min_gap <= times[i] - times[i - 1] <= bounds.max_gap }
}

// The expected time from now until a job is noticed, or given up on. Each gap is waited out by the
// jobs that are running at its start. A job's own duration is the same whatever the route, so the
// route with the least wait is also the one that notices it least late.
pub fn expected_wait(times: [Micros], curve: Curve, now: Micros = 0) -> F64 {
  var wait = 0.0
  for i in 1..times.size {
    wait += F64(times[i] - max(times[i - 1], now)) * curve.running_at(times[i - 1])
  }

  wait
}

// Checks at a fixed interval, to within a microsecond. If the first would be before now, it's made
// now, and the interval runs from there.
pub fn even_route(bounds: Bounds, checks: Int) -> List<Micros> {
  require bounds.fewest <= checks <= bounds.most
  claim is_route(result, bounds) and result.size == checks + 1

  if bounds.origin + (bounds.deadline - bounds.origin) / checks >= bounds.now {
    return evenly_from(bounds.origin, checks, bounds)
  }

  [bounds.origin] + evenly_from(bounds.now, checks - 1, bounds)
}

// Divides the time from `from` to the deadline into this many gaps.
fn evenly_from(from: Micros, gaps: Int, bounds: Bounds) -> List<Micros> {
  proved require gaps >= 1, gaps * bounds.min_gap <= bounds.deadline - from <= gaps * bounds.max_gap
  claim result.size == gaps + 1 and result[0] == from and result[gaps] == bounds.deadline
  claim result[1] == from + (bounds.deadline - from) / gaps
  claim every time in result { time <= bounds.deadline }
  claim every i in 1..result.size {
    bounds.min_gap <= result[i] - result[i - 1] <= bounds.max_gap
  }

  gap = (bounds.deadline - from) / gaps
  short_gaps = gaps - (bounds.deadline - from) % gaps
  List.filled_by(gaps + 1, i => Micros(from + i * gap + max(0, i - short_gaps)))
}

// Follows `many` and then crosses over to `few`, so as to make exactly this many checks. It crosses
// where a gap of `many` lies inside a gap of `few`, so the new gap's length is between theirs.
pub fn splice(few: [Micros], many: [Micros], checks: Int, bounds: Bounds) -> List<Micros> {
  proved require is_route(few, bounds), is_route(many, bounds), few.size <= checks + 1 < many.size
  claim is_route(result, bounds) and result.size == checks + 1

  extra = checks + 1 - few.size
  var cross = 1
  while many[cross + extra] > few[cross] {
    // The gap of `many` never starts before the gap of `few`, so it's inside once it ends in time.
    invariant 1 <= cross < few.size and few[cross - 1] <= many[cross - 1 + extra]
    decreases few.size - cross

    cross += 1
  }

  many[..cross + extra] + few[cross..]
}

// Puts the gaps that start at or after `from` in increasing order. Where jobs finish at a falling
// rate, moving a shorter gap ahead of a longer one never adds to the expected wait.
pub fn widened(route: [Micros], from: Int, bounds: Bounds) -> List<Micros> {
  proved require is_route(route, bounds)

  // To shorten a gap that's already under way could put its check before now.
  proved require from >= bounds.now
  claim is_route(result, bounds) and result.size == route.size
  claim every i in 2..result.size {
    if result[i - 2] >= from { result[i - 1] - result[i - 2] <= result[i] - result[i - 1] }
  }

  // The gaps are only reordered, and never evened out, and the earlier checks stay where they were.
  claim is_permutation(gaps_of(result), gaps_of(route))
  claim every i in 1..route.size {
    if route[i - 1] < from { result[i] == route[i] }
  }

  first = route.find_where(at => at >= from) else return copy route
  var gaps = List<Int>()
  for i in first + 1..route.size {
    invariant gaps.size == i - first - 1 and gaps.sum() == route[i - 1] - route[first]
    invariant every k, gap in gaps { gap == route[first + k + 1] - route[first + k] }
    invariant every gap in gaps { bounds.min_gap <= gap <= bounds.max_gap }

    gaps.push(route[i] - route[i - 1])
  }

  spec unsorted = gaps
  gaps.sort()

  var times = copy route[..first + 1]
  for done, gap in gaps {
    invariant times.size == first + 1 + done
    invariant times[times.size - 1] + gaps[done..].sum() == bounds.deadline
    invariant every i in first + 1..times.size { times[i] - times[i - 1] == gaps[i - first - 1] }

    times.push(Micros(times[times.size - 1] + gap))
  }

  prove gaps_of(route) == gaps_of(route)[..first] + unsorted
  prove gaps_of(times) == gaps_of(route)[..first] + gaps
  times
}

spec fn gaps_of(route: [Micros]) -> [Int] {
  range_list(1, route.size).map(i => (route.get(i) else 0) - (route.get(i - 1) else 0))
}
