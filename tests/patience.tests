// A distant deadline says that the caller is patient, and not that the job is slow. It's refused
// only if it takes too many checks to reach.

import pollplan { Limits, Planner }
import random
import ./helpers { abandoned, forever, gaps_between }

const patient = Limits { budget: 12, min_gap: 1s, max_gap: forever, deadline: forever }

test "with forever to wait, a new kind is first checked within an hour, and the gaps widen" {
  checks = Planner().plan("export", patient)
  expect checks[0] <= 1h and checks.last() == forever
  expect gaps_between([0s] + checks).is_sorted()
}

test "with forever to wait and no budget, a new kind is first checked within 10 seconds" {
  expect Planner().plan("export", Limits { ..patient, budget: Int.max_value() })[0] <= 10s
}

test "with a year to wait, a new kind is first checked within 20 minutes" {
  expect Planner().plan("export", Limits { ..patient, deadline: 365 * 24h })[0] <= 20m
}

test "a deadline of 7 days still suggests how slow a new kind is" {
  checks = Planner().plan("export", Limits { ..patient, deadline: 7 * 24h })
  expect checks[..3].map(at => at.seconds()) == [476, 1324, 2831]
}

test "a kind with any experience takes its timescale from that, even if it's over 7 days" {
  var planner = Planner()
  planner.record("export", abandoned(365 * 8h))
  checks = planner.plan("export", Limits { ..patient, deadline: 365 * 24h })
  expect checks[..3].map(at => at.seconds()) == [1_709_600, 3_711_620, 6_002_033]
}

fn first_check_of_a_week(budget: Int, min_gap: Duration) -> Duration {
  Planner().plan("export", Limits { ..patient, budget, min_gap, deadline: 7 * 24h })[0]
}

test "a new kind's first 7 days start as if they were all, given the checks that fall in them" (
  seed: u32,
) {
  var rng = random.new(seed)
  limits = Limits {
    ..patient,
    budget: rng.between(5, 200),
    min_gap: rng.between(0, 10.pow(rng.between(1, 6))) * 1ms,
    deadline: 7 * 24h + rng.between(1, 1 << rng.between(30, 60)) * 1us,
  }

  checks = Planner().plan("export", limits)
  early = checks.count(at => at <= 7 * 24h)
  expect early >= 1

  // The seventh day ends between two checks, and the search is only good to a part of a gap.
  expect checks[0] <= first_check_of_a_week(early, limits.min_gap) * 11 / 10
  expect checks[0] >= first_check_of_a_week(early + 1, limits.min_gap) * 9 / 10
}

const no_budget = Limits { budget: Int.max_value(), min_gap: 1s, max_gap: 1m, deadline: forever }

test "a deadline that takes too many checks to reach is refused" {
  limits = Limits { ..no_budget, deadline: each(forever, 365 * 24h, 200_000 * 1m + 1us) }
  expect Planner().plan("export", limits) fails :deadline_too_far(200_000m)
  expect Planner().start("export", limits) fails :deadline_too_far(200_000m)
}
