import ./forecast { share_not_done }
import /tests/helpers { finished, histogram_of }

const roomy = Bounds { min_gap: 1, max_gap: 10, deadline: 20, fewest: 2, most: 20 }

expect even_route(roomy, 2) == [0, 10, 20]
expect even_route(roomy, 6) == [0, 3, 6, 9, 12, 16, 20]

test "an even route from a later origin has no check before now" {
  later = Bounds { ..roomy, origin: 4, now: 8, most: 13 }
  expect even_route(later, 2) == [4, 12, 20]
  expect even_route(later, 4) == [4, 8, 12, 16, 20]
  expect even_route(later, 6) == [4, 8, 10, 12, 14, 17, 20]
  expect even_route(Bounds { ..roomy, origin: 10, now: 20, fewest: 1, most: 1 }, 1) == [10, 20]
}

test "a splice has any number of checks between its two routes" {
  few: List<Micros> = [0, 10, 12, 20]
  many: List<Micros> = [0, 8, 11, 14, 15, 17, 20]
  expect splice(few, many, 3, roomy) == few
  expect splice(few, many, 4, roomy) == [0, 8, 11, 14, 20]
  expect splice(few, many, 5, roomy) == [0, 8, 11, 14, 15, 20]
}

test "the expected wait is the mean time of the check that notices the job" {
  // Half of the jobs are noticed at 2 ms, a quarter at 5 ms and a quarter at 9 ms.
  curve = share_not_done(histogram_of([finished(1ms, 2ms), finished(4ms, 6ms)]))
  expect (expected_wait([0, 2000, 5000, 9000], curve) - 4500.0).abs() < 0.01
}

test "widening sorts the gaps from a given time on" {
  route: List<Micros> = [0, 5, 7, 14, 15, 20]
  expect widened(route, 0, roomy) == [0, 1, 3, 8, 13, 20]
  expect widened(route, each(6, 7), roomy) == [0, 5, 7, 8, 13, 20]
  expect widened(route, each(15, 21), roomy) == route
}
