// Plans one job's checks from a histogram and some limits.

must not panic

import ./bounds { Bounds }
import ./candidates { candidates }
import ./forecast { forecast }
import ./histogram { Histogram }
import ./limits { Impossible, Limits, Micros, Progress, gap_before }
import ./route { is_route, widened }
import ./search { best_route }

// Planning takes time and memory for each check. So that a budget of Int.max_value() can mean "no
// limit", a plan spends no more than this, beyond those that the maximum gap needs.
const most_optional_checks = 100_000

// Returns the times of the checks that are still to come, counted from the job's start.
//
// They suit a job that was running at its latest check. That scales all of the later chances alike,
// which changes no route's rank, so the forecast is the same as for a new job.
pub fn plan(histogram: Histogram, limits: Limits, from: Progress = Progress {}) -> List<Duration>
    fails Impossible {
  claim fails == not from.can_meet(limits)
  claim if fails :deadline_too_far(furthest) { from.reaches_just_to(limits, furthest) }
  claim if succeeds { result.size <= 300_000 }
  claim if succeeds {
    from.meets(limits, result)
      and widens_after(result, max(histogram.experience(), from.now.micros()))
  }

  // The forecast already makes the best gaps grow beyond all experience. But the search has only so
  // many candidates, and its gaps can wobble.
  bounds = Bounds(limits, from)
  route = widened(plan_route(histogram, bounds), max(histogram.experience(), bounds.now), bounds)
  route[1..].map(at => at * 1us)
}

// Says that no gap that starts at or after this time is longer than the next.
pub spec fn widens_after(checks: [Duration], micros: Int) -> Bool {
  every i in 0..checks.size - 1 {
    start = checks[i].micros() - gap_before(checks, i)
    if start >= micros { gap_before(checks, i) <= gap_before(checks, i + 1) }
  }
}

fn plan_route(histogram: Histogram, allowed: Bounds) -> List<Micros> {
  claim is_route(result, allowed) and result.size <= allowed.most + 1
  claim result.size <= allowed.fewest + 100_000 + 1

  bounds = capped(allowed)
  curve = forecast(histogram, bounds)
  best_route(candidates(curve, bounds), curve, bounds)
}

fn capped(allowed: Bounds) -> Bounds {
  claim result.most <= allowed.most and result == Bounds { ..allowed, most: result.most }

  // However many checks the maximum gap forces, they take none from those that can be placed.
  claim result.most == allowed.most or result.most - allowed.fewest >= 100_000

  Bounds { ..allowed, most: min(allowed.most, allowed.fewest + most_optional_checks) }
}
