// The claims only say that gaps never shrink beyond all experience. These tests say that they grow.

import pollplan { Limits, Planner }
import random
import ./helpers { abandoned, checks_to_come, finished, gaps_between }

data Gap { start: Duration, length: Duration }

// A planner that has seen up to three clusters of jobs, none of which was watched past `longest`.
fn random_planner(edit rng: random.Rng, longest: Duration) -> Planner {
  var planner = Planner(10.pow(rng.between(0, 6)))
  for _ in 0..rng.below(4) {
    to = longest * rng.between(1, 100) / 100
    from = to * rng.between(1, 99) / 100
    finished_at: Duration? = if rng.chance(0.3) { to * rng.between(1, 99) / 100 } else { none }
    seen = if rng.chance(0.7) { finished(from, to, finished_at) } else { abandoned(from) }
    for _ in 0..4.pow(rng.below(5)) { planner.record("export", seen) }
  }

  planner
}

// Experience ends with the bin that holds the longest job, which is at most 2% later.
fn gaps_beyond(longest: Duration, checks: [Duration]) -> List<Gap> {
  lengths = gaps_between(checks)
  gaps = List.filled_by(lengths.size, i => Gap { start: checks[i], length: lengths[i] })
  gaps.filter(gap => gap.start >= longest * 102 / 100)
}

// In backoff, a gap grows by the same factor as the time waited. This asks for a quarter of that.
fn expect_growing(gaps: [Gap]) {
  for i in 1..gaps.size {
    waited_growth = gaps[i - 1].length.float_seconds() / gaps[i - 1].start.float_seconds()
    gap_growth = gaps[i].length.float_seconds() / gaps[i - 1].length.float_seconds() - 1.0
    expect gap_growth >= waited_growth / 4.0
  }
}

test "with loose limits, each gap beyond experience is longer than the one before" (seed: u32) {
  var rng = random.new(seed)
  longest = rng.between(1, 10.pow(rng.between(1, 5))) * 100ms
  deadline = longest * rng.between(100, 1000)
  limits = Limits { budget: rng.between(3, 40), min_gap: 0s, max_gap: deadline, deadline }
  expect_growing(gaps_beyond(longest, random_planner(edit rng, longest).plan("export", limits)))
}

test "with loose limits, each gap beyond experience grows for a job that's taken over" (seed: u32) {
  var rng = random.new(seed)
  longest = rng.between(1, 10.pow(rng.between(1, 5))) * 100ms
  now = longest * rng.between(2, 10.pow(rng.between(1, 4)))
  deadline = now * rng.between(100, 1000)
  limits = Limits { budget: rng.between(3, 40), min_gap: 0s, max_gap: deadline, deadline }
  job = random_planner(edit rng, longest).take_over("export", now, limits)
  expect_growing(gaps_beyond(longest, checks_to_come(job)))
}

test "with any limits, a gap doubles as the wait grows fivefold, unless a limit holds it" (
  seed: u32,
) {
  var rng = random.new(seed)
  longest = rng.between(1, 10.pow(rng.between(1, 5))) * 100ms
  deadline = longest * rng.between(10, 1000)
  budget = rng.between(3, 3.pow(rng.between(2, 6)))
  even = deadline / budget
  limits = Limits {
    budget,
    min_gap: even / rng.between(2, 10.pow(rng.between(1, 4))),
    max_gap: even * rng.between(11, 10.pow(rng.between(2, 3))) / 10,
    deadline,
  }

  gaps = gaps_beyond(longest, random_planner(edit rng, longest).plan("export", limits))
  for gap in gaps {
    if gap.length < limits.min_gap * 5 / 4 { continue }
    later = gaps.first_where(later => later.start >= gap.start * 5) else break
    expect later.length >= min(gap.length * 2, limits.max_gap * 9 / 10)
  }
}
