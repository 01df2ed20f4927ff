// Plans one job's checks from a histogram and some limits.

must only panic explicitly

import ./candidates { candidates }
import ./forecast { forecast }
import ./histogram { Histogram }
import ./limits { Bounds, Impossible, Limits, Micros }
import ./route { is_route }
import ./search { best_route }

// Planning takes time and memory for each check. So that a budget of Int.max_value() can mean "no
// limit", a plan spends no more than this, unless the maximum gap needs more.
const most_optional_checks = 100_000

// Returns the times of the checks, counted from the job's start.
pub fn plan(histogram: Histogram, limits: Limits) -> List<Duration> fails Impossible {
  claim fails == not limits.are_possible()
  claim if succeeds { limits.are_met_by(result) }

  route = plan_route(histogram, limits.bounds())
  route[1..].map(at => at * 1us)
}

fn plan_route(histogram: Histogram, allowed: Bounds) -> List<Micros> {
  claim is_route(result, allowed) and result.size <= allowed.most + 1

  bounds = Bounds { ..allowed, most: min(allowed.most, max(allowed.fewest, most_optional_checks)) }
  curve = forecast(histogram, bounds)
  best_route(candidates(curve, bounds), curve, bounds)
}
