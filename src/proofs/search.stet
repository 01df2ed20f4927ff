// Why the search always reaches the deadline, whatever the forecast and however its floats round.
//
// The last departure is the latest stop that's been reached and offered, and each of the others is
// overtaken before the maximum gap rules it out. So the first is in range whenever any stop is, no
// link is missed, and the search reaches each stop of any route among the candidates.

part of search

// Says that each departure is overtaken by the next before the maximum gap rules it out.
spec fn are_replaced_in_time(departures: [Departure], bounds: Bounds) -> Bool {
  every i in 1..departures.size {
    departures[i].best_from <= departures[i - 1].stop.at + bounds.max_gap + 1
  }
}

// Says that the departures are from reached stops among those offered, and end with the latest one.
spec fn are_departures(
  departures: [Departure],
  previous: [Size?],
  stops: [Stop],
  offered: Int,
) -> Bool {
  offered <= stops.size
    and (every departure in departures {
      departure.index < offered
        and departure.stop.at == stops[departure.index].at
        and is_reached(previous, departure.index)
    })
    and every i in 0..offered {
      if is_reached(previous, i) {
        departures.size > 0 and i <= departures[departures.size - 1].index
      }
    }
}

spec fn is_reached(previous: [Size?], index: Int) -> Bool {
  index == 0 or (0 < index < previous.size and previous[index] is not none)
}

// Says that each of the first `count` stops is reached if it's an allowed gap after one that is.
spec fn misses_no_link(previous: [Size?], stops: [Stop], bounds: Bounds, count: Int) -> Bool {
  count <= stops.size and every to in 0..count {
    every from in 0..to {
      if is_reached(previous, from)
          and bounds.min_gap <= stops[to].at - stops[from].at <= bounds.max_gap {
        is_reached(previous, to)
      }
    }
  }
}

proof fn deadline_is_reached(previous: [Size?], stops: [Stop], bounds: Bounds) {
  require are_candidates(times_of(stops), bounds),
    misses_no_link(previous, stops, bounds, stops.size)
  claim is_reached(previous, stops.size - 1)

  prove every route: List<Micros> {
    if is_route_among(route, times_of(stops), bounds) { is_reached(previous, stops.size - 1) }
  } by {
    route_is_reached(route, route.size - 1, stops.size - 1, previous, stops, bounds)
  }
}

proof fn route_is_reached(
  route: [Micros],
  step: Int,
  index: Int,
  previous: [Size?],
  stops: [Stop],
  bounds: Bounds,
) {
  require are_candidates(times_of(stops), bounds),
    misses_no_link(previous, stops, bounds, stops.size)
  require is_route_among(route, times_of(stops), bounds)
  require 0 <= step < route.size, 0 <= index < stops.size, stops[index].at == route[step]
  claim is_reached(previous, index)
  decreases step

  times = times_of(stops)
  if step > 0 and times.find(route[step - 1]) is some(from) {
    route_is_reached(route, step - 1, from, previous, stops, bounds)
  }
}

// Says that each stop that can be reached is an allowed gap after the stop that it's linked to.
spec fn are_links(previous: [Size?], stops: [Stop], bounds: Bounds) -> Bool {
  previous.size == stops.size and every index, link in previous {
    if link is some(from) {
      from < index
        and is_reached(previous, from)
        and bounds.min_gap <= stops[index].at - stops[from].at <= bounds.max_gap
    }
  }
}
