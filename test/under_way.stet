// Takes over a job and then replans it, each time up to the furthest deadline that's accepted.

import json
import pollplan { Limits, Planner }

const furthest = Limits { budget: 200_000, min_gap: 1s, max_gap: 1m, deadline: 200_059m }

fn main() {
  var job = Planner().take_over("export", 60m, furthest)
  if job.next_check() != 60m { panic("the first check isn't due now") }
  job.report(60m, :running)

  limits = Limits { ..furthest, budget: Int.max_value(), deadline: 200_060m }
  Planner().replan(edit job, 60m + 10s, limits)
  planned = json.parse(json.encode(job)).at("planned").decode<List<Int>>()
  if planned.size != 300_000 { panic("the wrong number of new checks") }
  if planned.last() != limits.deadline.micros() { panic("the last check isn't at the deadline") }
}
