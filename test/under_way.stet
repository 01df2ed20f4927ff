// Follows the largest jobs: one that's taken over and replanned, and one that's read from saved
// data.

import json
import pollplan { Job, Limits, Planner }

const furthest = Limits { budget: 200_000, min_gap: 1s, max_gap: 1m, deadline: 200_059m }

// Each plan goes up to the furthest deadline that's accepted.
fn try_take_over_and_replan() {
  var job = Planner().take_over("export", 60m, furthest)
  if job.next_check() != 60m { panic("the first check isn't due now") }
  job.report(60m, :running)

  limits = Limits { ..furthest, budget: Int.max_value(), deadline: 200_060m }
  Planner().replan(edit job, 60m + 10s, limits)
  planned = json.parse(json.encode(job)).at("planned").decode<List<Int>>()
  if planned.size != 300_000 { panic("the wrong number of new checks") }
  if planned.last() != limits.deadline.micros() { panic("the last check isn't at the deadline") }
}

// Saved data can hold a longer plan, such as this one with a check on each minute of a year.
fn try_long_saved_job() {
  planned = json.encode(List.filled_by(525_600, i => (i + 1) * 60_000_000))
  saved = `{"kind":"export","evidence":{"running_at":0},"checks_made":0,"budget":525600,`
    + `"min_gap":1000000,"max_gap":60000000,"checked_at":0,"planned":[]}`

  var job = json.decode<Job>(saved.replace("[]", planned))
  job.report(525_599m, :running)
  if job.next_check() != 525_600m { panic("a long saved job has lost its last check") }
}

fn main() {
  try_take_over_and_replan()
  try_long_saved_job()
}
