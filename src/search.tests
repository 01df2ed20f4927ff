import random
import ./evidence { Evidence }
import ./forecast { forecast, share_not_done }
import /tests/helpers { abandoned, finished, histogram_of }
import ./limits { Limits }

fn every_ms(deadline: Int) -> List<Micros> { List.filled_by(deadline + 1, ms => Micros(ms * 1000)) }

fn route_in_ms(jobs: [Evidence], budget: Int, min_gap: Duration, max_gap: Duration) -> List<Int> {
  bounds = Bounds(Limits { budget, min_gap, max_gap, deadline: 60ms })
  best_route(every_ms(60), share_not_done(histogram_of(jobs)), bounds).map(at => at / 1000)
}

test "a check follows each cluster of jobs" {
  jobs = [finished(9ms, 10ms), finished(29ms, 30ms)]
  expect route_in_ms(jobs, 3, 1ms, 60ms) == [0, 10, 30, 60]
}

test "evenly spread jobs get evenly spread checks" {
  expect route_in_ms([finished(20ms, 40ms)], 5, 1ms, 60ms) == [0, 25, 30, 35, 40, 60]
}

test "the gaps overrule the best places" {
  jobs = [finished(9ms, 10ms), finished(9ms, 10ms), finished(11ms, 12ms)]
  expect route_in_ms(jobs, 3, 4ms, 60ms) == [0, 10, 14, 60]
  expect route_in_ms(jobs, 3, 1ms, 22ms) == [0, 16, 38, 60]
}

test "a route from a later origin looks first for the jobs that have finished since" {
  curve =
    share_not_done(histogram_of([finished(9ms, 10ms), finished(19ms, 20ms), finished(39ms, 40ms)]))
  bounds = Bounds {
    origin: 15_000,
    now: 25_000,
    min_gap: 1000,
    max_gap: 60_000,
    deadline: 60_000,
    fewest: 1,
    most: 3,
  }

  candidates = [bounds.origin] + every_ms(60)[25..]
  expect best_route(candidates, curve, bounds) == [15_000, 25_000, 40_000, 60_000]
}

// The textbook table, with a row for each check. It adds up when each job is noticed, and tries
// every whole millisecond.
fn least_wait(curve: Curve, budget: Int, min_gap: Int, max_gap: Int, deadline: Int) -> F64 {
  running = every_ms(deadline).map(at => curve.running_at(at))
  var row = List.filled_by(deadline + 1, ms => if ms == 0 { 0.0 } else { F64.infinity() })
  for _ in 0..budget {
    var next = copy row
    for to in 1..=deadline {
      for from in max(0, to - max_gap)..=to - min_gap {
        next[to] = min(next[to], row[from] + F64(to) * (running[from] - running[to]))
      }
    }

    row = next
  }

  1000.0 * (row[deadline] + F64(deadline) * running[deadline])
}

test "no route waits less than the one that's found" (seed: u32, has_surprises: Bool) {
  var rng = random.new(seed), jobs = List<Evidence>()
  for _ in 0..rng.below(5) {
    from = rng.between(1, 50) * 1ms
    to = from + rng.between(1, 20) * 1ms
    jobs.push(if rng.chance(0.2) { abandoned(from) } else { finished(from, to) })
  }

  // These limits can be met by whole milliseconds, with `checks` gaps of `gap`.
  checks = rng.between(1, 8)
  gap = rng.between(1, 7)
  (min_gap, max_gap) = (rng.between(1, gap), gap + rng.below(30))
  (budget, deadline) = (checks + rng.below(10), checks * gap)
  bounds = Bounds(Limits {
    budget,
    min_gap: min_gap * 1ms,
    max_gap: max_gap * 1ms,
    deadline: deadline * 1ms,
  })

  // Without surprises the curve has level stretches, and so there are many ties.
  histogram = histogram_of(jobs)
  curve = if has_surprises { forecast(histogram, bounds) } else { share_not_done(histogram) }
  var candidates = (every_ms(deadline) + even_route(bounds, bounds.fewest)).sorted()
  candidates.dedup()
  route = best_route(candidates, curve, bounds)
  expect route.size - 1 <= budget
  expect expected_wait(route, curve) <= least_wait(curve, budget, min_gap, max_gap, deadline) + 1e-6
}
