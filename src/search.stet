// Finds the route with the least expected wait, among some candidate times.
//
// Dynamic programming finds the best route when each check has a price and there's no budget. The
// price is then adjusted until the budget is just spent. That gives the same answer as a table with
// a row for each check, because every extra check saves no more than the one before it, and it
// takes a dozen or so linear passes however large the budget is.

must not panic

part proofs/search

import ./bounds { Bounds }
import ./forecast { Curve, Point }
import ./limits { Micros }
import ./route { even_route, expected_wait, is_route, splice }

// A time at which a check could be made, and the chance that the job is running then.
type Stop { at: Micros, running: F64 }

pub fn best_route(candidates: [Micros], curve: Curve, bounds: Bounds) -> List<Micros> {
  proved require are_candidates(candidates, bounds)
  claim is_route(result, bounds) and result.size <= bounds.most + 1

  stops = candidates.map(at => Stop { at, running: curve.running_at(at) })
  var many = cheapest_route(stops, bounds, 0.0)
  if many.size <= bounds.most + 1 { return many }

  // `few` is within the budget and `many` is over it. `few` is only a guess until `settled`, the
  // most checks within the budget for which the best route is known, catches up with it.
  var few = even_route(bounds, bounds.fewest), settled = bounds.fewest - 1
  while settled < bounds.most {
    decreases many.size + bounds.most - settled

    // At this price the two cost the same, so any route that's cheaper lies between them.
    saving = expected_wait(few, curve, bounds.now) - expected_wait(many, curve, bounds.now)
    found = cheapest_route(stops, bounds, saving / F64(many.size - few.size))
    checks = found.size - 1
    if checks <= settled or found.size >= many.size { break }

    if checks <= bounds.most {
      few = found
      settled = checks
    } else {
      many = found
    }
  }

  // If the two are tied at that price, then so is any splice of them.
  splice(few, many, bounds.most, bounds)
}

// Says that the times are the origin and then increase from now to the deadline, and that some of
// them make a route.
pub spec fn are_candidates(times: [Micros], bounds: Bounds) -> Bool {
  times.size >= 2
    and times[0] == bounds.origin
    and times[1] >= bounds.now
    and times[times.size - 1] == bounds.deadline
    and (every j in 0..times.size {
      every i in 0..j { times[i] < times[j] }
    })
    and any route: List<Micros> { is_route_among(route, times, bounds) }
}

pub spec fn is_route_among(route: [Micros], times: [Micros], bounds: Bounds) -> Bool {
  is_route(route, bounds) and every at in route { times.has(at) }
}

spec fn times_of(stops: [Stop]) -> [Micros] { stops.map(stop => stop.at) }

// The best route to one stop, as a way of going on to later ones. What that costs is a straight
// line in the time of the next check. `best_from` is when it overtakes the departure before it.
type Departure { index: Size, stop: Stop, cost: F64, best_from: Int }

fn Departure.cost_to(self, at: Micros) -> F64 { @cost + F64(at - @stop.at) * @stop.running }

// The route for which the expected wait, plus the price of its checks, is least.
fn cheapest_route(stops: [Stop], bounds: Bounds, price: F64) -> List<Micros> {
  proved require are_candidates(times_of(stops), bounds)
  claim is_route(result, bounds)

  prove stops.size >= 2 and stops[0].at == bounds.origin and stops[1].at >= bounds.now

  // The stops are in order, so the latest one that's been reached is also the nearest.
  prove every j in 0..stops.size {
    every i in 0..j { stops[i].at < stops[j].at }
  }

  var costs = List<F64?>.filled(stops.size, none), previous = List<Size?>.filled(stops.size, none)

  // The wait up to now is the same for every route, and is left out. For a job that's long overdue,
  // it's so much larger than the rest that rounding would hide the difference between routes.
  costs[0] = F64(bounds.origin - bounds.now) * stops[0].running

  var departures = Deque<Departure>(), offered = 0
  for index, stop in stops {
    // Every link so far is allowed, and none is missed. proofs/search.stet says why.
    invariant are_links(previous, stops, bounds) and misses_no_link(previous, stops, bounds, index)
    invariant every i in 0..stops.size { (costs[i] is not none) == is_reached(previous, i) }

    // No departure is still the best when the maximum gap rules it out.
    invariant are_replaced_in_time(departures.items(), bounds)

    // Nothing ahead has been reached yet.
    invariant every i in index..stops.size { previous[i] is none }

    // Each stop that's been offered is at least the minimum gap behind.
    invariant offered == 0 or stops[index - 1].at - stops[offered - 1].at >= bounds.min_gap

    // The last departure is the latest of those stops to have been reached.
    invariant offered <= index and are_departures(departures.items(), previous, stops, offered)

    while offered < index and stop.at - stops[offered].at >= bounds.min_gap {
      invariant offered == 0 or stop.at - stops[offered - 1].at >= bounds.min_gap
      invariant are_departures(departures.items(), previous, stops, offered)
      decreases index - offered

      if costs[offered] is some(cost) {
        departure = Departure { index: offered, stop: stops[offered], cost, best_from: 0 }
        offer(edit departures, departure, bounds)
      }

      offered += 1
    }

    while departures.size >= 2 and departures[1].best_from <= stop.at {
      invariant are_departures(departures.items(), previous, stops, offered)
      decreases departures.size

      departures.pop_front()
    }

    best = departures.first() else continue

    // If the best departure is out of range, then it's the last one, and so every stop is.
    prove stop.at - stops[best.index].at <= bounds.max_gap or departures.size == 1
    if bounds.min_gap <= stop.at - stops[best.index].at <= bounds.max_gap {
      costs[index] = best.cost_to(stop.at) + price
      previous[index] = best.index
    }
  }

  proof deadline_is_reached(previous, stops, bounds)
  trace_back(previous, stops, bounds)
}

// Adds the latest departure, and drops those that would now never be the best.
fn offer(edit departures: Deque<Departure>, take departure: Departure, bounds: Bounds) {
  proved require are_replaced_in_time(departures.items(), bounds)
  claim are_replaced_in_time(departures.items(), bounds)
  claim 1 <= departures.size <= old departures.size + 1
  claim departures[departures.size - 1].index == (old departure).index
  claim departures[departures.size - 1].stop.at == (old departure).stop.at
  claim every i in 0..departures.size - 1 { identical(departures[i], (old departures)[i]) }

  while departures.last() is some(last) {
    decreases departures.size

    departure.best_from = overtaking_time(last, departure, bounds)
    if departure.best_from > last.best_from { break }
    departures.pop_back()
  }

  departures.push_back(departure)
}

// When the later departure becomes the better one. It stays so, since fewer jobs wait for its next
// check. At the latest, that's when the maximum gap rules the earlier one out.
fn overtaking_time(earlier: Departure, later: Departure, bounds: Bounds) -> Int {
  claim result <= earlier.stop.at + bounds.max_gap + 1

  expiry = earlier.stop.at + bounds.max_gap + 1
  lag = later.cost - earlier.cost_to(later.stop.at)
  if lag <= 0.0 { return min(later.stop.at, expiry) }

  gain = earlier.stop.running - later.stop.running
  if gain <= 0.0 { return expiry }
  delay = (lag / gain).ceil().to_int(0, bounds.max_gap) else return expiry
  min(later.stop.at + delay, expiry)
}

fn trace_back(previous: [Size?], stops: [Stop], bounds: Bounds) -> List<Micros> {
  proved require are_links(previous, stops, bounds), is_reached(previous, stops.size - 1)
  proved require stops.size >= 2, stops[stops.size - 1].at == bounds.deadline
  proved require stops[0].at == bounds.origin,
    every i in 1..stops.size { stops[i].at >= bounds.now }
  claim is_route(result, bounds)

  var index = stops.size - 1, times: List<Micros> = [bounds.deadline]
  for earlier in reverse 0..stops.size - 1 {
    invariant index == 0 or (previous[index] is some(from) and from < earlier)
    invariant times[0] == bounds.deadline and times[times.size - 1] == stops[index].at
    invariant every i in 0..times.size - 1 { times[i] >= bounds.now }
    invariant every i in 1..times.size {
      bounds.min_gap <= times[i - 1] - times[i] <= bounds.max_gap
    }

    if previous[index] == earlier {
      index = earlier
      times.push(stops[index].at)
    }
  }

  times.reversed()
}
