// Plans up to the furthest deadline that's accepted, and opens a saved job that goes beyond it.

import json
import pollplan { Job, Limits, Planner }

const furthest = Limits { budget: 200_000, min_gap: 1s, max_gap: 1m, deadline: 200_000m }

fn try_forced_checks() {
  if Planner().plan("export", furthest) != List.filled_by(200_000, i => (i + 1) * 1m) {
    panic("the checks aren't on each minute")
  }
}

fn try_largest_plan() {
  checks = Planner().plan("export", Limits { ..furthest, budget: Int.max_value() })
  if checks.size != 300_000 { panic("the wrong number of checks") }
  if checks.last() != furthest.deadline { panic("the last check isn't at the deadline") }
}

// Saved data can hold a longer plan, such as this one with a check on each minute of a year.
fn try_long_saved_job() {
  planned = json.encode(List.filled_by(525_600, i => (i + 1) * 60_000_000))
  saved = `{"kind":"export","evidence":{"running_at":0},"checks_made":0,"budget":525600,`
    + `"min_gap":1000000,"max_gap":60000000,"checked_at":0,"planned":[]}`

  var job = json.decode<Job>(saved.replace("[]", planned))
  job.report(525_599m, :running)
  if job.next_check() != 525_600m { panic("a long saved job has lost its last check") }
}

fn main() {
  try_forced_checks()
  try_largest_plan()
  try_long_saved_job()
}
