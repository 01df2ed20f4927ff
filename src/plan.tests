import random
import ./evidence { Evidence }
import /tests/helpers { abandoned, finished, forever, gaps_between, histogram_of }
import ./route { even_route, expected_wait }

fn expect_within(limits: Limits, checks: [Duration]) {
  expect checks.size <= limits.budget and checks.last() == limits.deadline
  expect gaps_between([0s] + checks)
    .all(gap => gap > 0s and limits.min_gap <= gap <= limits.max_gap)
}

test "checks gather where jobs finish" {
  histogram = histogram_of(List.filled(200, finished(55s, 65s)))
  checks = plan(histogram, Limits { budget: 10, min_gap: 1s, max_gap: 10m, deadline: 5m })
  expect checks.size == 10
  expect checks.count(at => 55s < at < 66s) >= 7
}

test "with no experience, the gaps grow by a steady factor" {
  limits = Limits { budget: 10, min_gap: 1s, max_gap: 1h, deadline: 1023s }
  widths = gaps_between([0s] + plan(Histogram(), limits))
  expect widths.size == 10 and 1s <= widths[0] < 1.1s
  for i in 1..10 {
    expect widths[i - 1] * 19 / 10 < widths[i] < widths[i - 1] * 21 / 10
  }
}

test "a job that outlasts all experience gets widening gaps, up to the maximum" {
  histogram = histogram_of(List.filled(20, finished(8s, 12s)))
  checks = plan(histogram, Limits { budget: 20, min_gap: 1s, max_gap: 10m, deadline: 1h })
  widths = copy gaps_between([0s] + checks)[checks.count(at => at < 12.5s) + 1..]
  expect widths[0] < 1m and widths.last() == 10m and widths.is_sorted()
  expect widths[0] < widths[1] < widths[2] < widths[3]
}

test "a long quiet start takes no more checks than the maximum gap needs" {
  histogram = histogram_of(List.filled(1000, finished(59m, 60m)))
  checks = plan(histogram, Limits { budget: 80, min_gap: 1s, max_gap: 1m, deadline: 70m })

  // These jobs fall in two bins, which run from 3518 s to 3629 s.
  expect checks.count(at => at < 3518s) == 58
  expect checks.count(at => 3518s < at < 3629s) == 12
}

test "limits that leave one plan get that plan" {
  histogram = histogram_of([finished(1s, 2s)])
  limits = each(
    Limits { budget: 9, min_gap: 7s, max_gap: 7s, deadline: 21s },
    Limits { budget: 3, min_gap: 0s, max_gap: 7s, deadline: 21s },
    Limits { budget: 9, min_gap: 7s, max_gap: 8s, deadline: 21s },
  )

  expect plan(histogram, limits) == [7s, 14s, 21s]
}

test "an unlimited budget checks as often as the minimum gap allows" {
  limits = Limits { budget: Int.max_value(), min_gap: 1s, max_gap: 1m, deadline: 10m }
  expect gaps_between([0s] + plan(histogram_of([finished(0s, 10m)]), limits))
    == List.filled(600, 1s)
}

test "impossible limits are refused" {
  limits = Limits { budget: 5, min_gap: 1s, max_gap: 10s, deadline: 1m }
  expect plan(Histogram(), limits) fails :budget_too_small(6)
}

test "the shortest and the longest deadlines get plans" {
  histogram = histogram_of([each(finished(0s, 1us), finished(1s, forever), abandoned(forever))])
  limits = Limits { budget: 20, min_gap: 0s, max_gap: forever, deadline: each(1us, 2us, forever) }
  expect_within(limits, plan(histogram, limits))
}

test "any limits get a valid plan or a refusal" (
  jobs: List<Evidence>,
  budget: i8,
  min_gap: Duration,
  max_gap: Duration,
  deadline: Duration,
) {
  limits = Limits { budget, min_gap, max_gap, deadline }
  checks = plan(histogram_of(jobs), limits) catch _ { return }
  expect_within(limits, checks)
}

// A few clusters of jobs, and limits that can be met. Both range over several orders of magnitude.
fn random_case(seed: u32) -> (Histogram, Limits) {
  var rng = random.new(seed), jobs = List<Evidence>()
  checks = rng.between(1, 20)
  gap = rng.between(1, 10.pow(rng.between(1, 5))) * 1ms
  deadline = gap * checks
  for _ in 0..rng.below(4) {
    from = deadline * rng.between(1, 1200) / 1000 / 10.pow(rng.below(2))
    to = from + deadline / rng.between(2, 200)
    jobs.grow_by(
      rng.between(1, 20),
      if rng.chance(0.2) { abandoned(from) } else { finished(from, to) },
    )
  }

  limits = Limits {
    budget: checks + rng.below(12),
    min_gap: gap / rng.between(1, 50),
    max_gap: gap * rng.between(10, 100) / 10,
    deadline,
  }

  (histogram_of(jobs), limits)
}

fn expect_near_best(seed: u32, factor: F64 = 1.1) {
  (histogram, limits) = random_case(seed)
  expect_within(limits, plan(histogram, limits))

  bounds = Bounds(limits)
  curve = forecast(histogram, bounds)
  wait = expected_wait(plan_route(histogram, bounds), curve)
  expect wait <= expected_wait(even_route(bounds, bounds.most), curve) * (1.0 + 1e-9)

  var grid = List.filled_by(4001, i => Micros(bounds.deadline * i / 4000))
  unavoidable = expected_wait(grid, curve)
  grid = (grid + even_route(bounds, bounds.fewest)).sorted()
  grid.dedup()
  best = expected_wait(best_route(grid, curve, bounds), curve)
  expect wait - unavoidable <= factor * (best - unavoidable)
}

test "a plan beats a fixed interval, and is close to the best on a fine grid" (seed: u32) {
  expect_near_best(seed)
}

test "a check that the minimum gap pushes out of a busy bin stays close to it" {
  expect_near_best(3958557879)
}

test "a quiet stretch between two clusters is crossed by maximum gaps" {
  expect_near_best(3389063232, 1.03)
}

// The origin, and each later multiple of `unit` that some run of allowed gaps ends on.
fn reachable_times(bounds: Bounds, unit: Int) -> List<Micros> {
  var times: List<Micros> = [bounds.origin]
  for gaps in 1..=bounds.most {
    first =
      max(bounds.origin + gaps * bounds.min_gap, max(bounds.now, times[times.size - 1] + unit))
    last = min(bounds.origin + gaps * bounds.max_gap, bounds.deadline)
    for at in first..last + 1 by unit { times.push(Micros(at)) }
  }

  times
}

test "with tight gaps, a plan or a replan is close to the best among all reachable times" (
  seed: u32,
) {
  // Each time is a whole number of units. The gaps differ by from half of the maximum to a
  // 100,000th.
  var rng = random.new(seed), jobs = List<Evidence>()
  unit = rng.between(1000, 1_000_000) * 1us
  slack = rng.between(1, 10.pow(rng.between(1, 2)))
  min_gap = rng.between(100, 10.pow(rng.between(2, 5))) * unit
  later_checks = rng.between(1, 5.pow(rng.between(1, 3)))

  // Half of the jobs have been checked, and half are planned once the minimum gap has passed.
  checked_at = rng.below(2) * rng.below(1000) * unit
  first = checked_at + min_gap + rng.between(0, slack) * unit
  now = if rng.chance(0.5) { first } else { checked_at }
  limits = Limits {
    budget: 1 + later_checks + [0, 1, 100][rng.below(3)],
    min_gap,
    max_gap: min_gap + slack * unit,
    deadline: first + later_checks * min_gap + rng.between(0, later_checks * slack) * unit,
  }

  for _ in 0..rng.between(1, 5) {
    running_at = limits.deadline * rng.between(1, 1000) / 1000
    jobs.grow_by(
      rng.between(5, 20),
      finished(running_at, running_at + min_gap / rng.between(1, 50)),
    )
  }

  bounds = Bounds(limits, Progress { now, checked_at: Micros(checked_at.micros()) })
  histogram = histogram_of(jobs)
  curve = forecast(histogram, bounds)
  best = best_route(reachable_times(bounds, unit.micros()), curve, bounds)
  expect expected_wait(plan_route(histogram, bounds), curve)
    <= expected_wait(best, curve) + F64(bounds.max_gap) / 100.0
}

test "widening leaves a plan's wait no worse" (seed: u32) {
  (histogram, limits) = random_case(seed)
  curve = forecast(histogram, Bounds(limits))
  route = [Micros(0)] + plan(histogram, limits).map(at => Micros(at.micros()))
  unsorted = plan_route(histogram, Bounds(limits))
  expect expected_wait(route, curve) <= expected_wait(unsorted, curve) * (1.0 + 1e-9)
}
