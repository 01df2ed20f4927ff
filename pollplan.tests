import ./tests/helpers { abandoned, finished }

const usual = Limits { budget: 8, min_gap: 1s, max_gap: 10m, deadline: 20m }
const three_checks = Limits { budget: 3, min_gap: 10s, max_gap: 20s, deadline: 60s }

test "each kind is planned from its own jobs" {
  var planner = Planner()
  untaught = planner.plan("delivery", usual)
  for _ in 0..100 {
    planner.record("export", finished(20s, 30s))
    planner.record("build", finished(5m, 6m))
  }

  expect planner.plan("export", usual).count(at => 20s < at < 31s) >= 3
  expect planner.plan("build", usual).count(at => 5m < at < 366s) >= 4
  expect planner.plan("delivery", usual) == untaught
  expect planner.kinds() == ["export", "build"]
}

test "kinds are compared by their exact text, even after saving" {
  var planner = Planner()
  planner.record("export", finished(10s, 20s))
  planner.record("Export", finished(40s, 60s))

  restored = json.decode<Planner>(json.encode(planner))
  expect restored.share_done_by("export", 30s)?.to_fixed(3) == "1.000"
  expect restored.share_done_by("Export", 30s)?.to_fixed(3) == "0.000"
  expect restored.share_done_by("EXPORT", 30s) is none
}

test "a kind that's forgotten starts over" {
  var planner = Planner()
  planner.record("export", finished(20s, 30s))
  planner.record("build", finished(5m, 6m))
  planner.forget("export")
  expect planner.kinds() == ["build"]
  expect planner.plan("export", usual) == Planner().plan("export", usual)
}

test "forgetting one kind leaves the others, and the memory, as they were" {
  var planner = Planner(2), expected = Planner(2)
  forgotten = each("export", "build", "delivery", "unknown")
  for i, kind in ["export", "build", "delivery"] {
    planner.record(kind, finished(i * 1m, 5m))
    if kind != forgotten { expected.record(kind, finished(i * 1m, 5m)) }
  }

  planner.forget(forgotten)
  expect planner == expected
}

test "a job that was never checked teaches nothing" {
  var planner = Planner()
  planner.record("export", Evidence())
  expect planner.share_done_by("export", 1m) is none
}

test "a job that got no answers fades nothing" {
  var planner = Planner(2)
  planner.record("export", finished(10s, 20s))
  saved = json.encode(planner)

  var job = planner.start("export", three_checks)
  for at in [20s, 40s, 60s] { job.report_no_answer(at) }
  planner.finish(job)
  expect json.encode(planner) == saved
}

test "a job that's finished twice counts twice" {
  var planner = Planner()
  var job = planner.start("export", usual)
  job.report(10s, :running)
  job.report(20s, :done)
  planner.finish(job)
  planner.finish(job)
  planner.record("export", finished(40s, 60s))
  expect planner.share_done_by("export", 30s)?.to_fixed(3) == "0.663"
}

test "a check that's reported twice spends two, and the budget outranks the deadline's check" {
  var job = Planner().start("export", three_checks)
  job.report(20s, :running)
  job.report(20s, :running)
  expect job.checks_made == 2 and job.next_check() == 40s
  job.report(40s, :running)
  expect not job.is_done() and job.next_check() is none
}

test "the share that's done rises over the span, and leaves abandoned jobs out" {
  var planner = Planner(1_000_000)
  planner.record("export", finished(20s, 40s))
  planner.record("export", abandoned(1m))
  shares =
    [-1s, 19s, 30s, 41s, 1h].map(at => planner.share_done_by("export", at)?.to_fixed(2) else "")
  expect shares == ["0.00", "0.00", "0.25", "0.50", "0.50"]
}

test "a slow job never gets later plans refused" {
  var planner = Planner()
  planner.record("export", finished(1000h, 2000h))
  expect planner.plan("export", usual).last() == 20m
}

test "jobs that overlap keep their own plans, and all get learned" {
  var planner = Planner(1_000_000)
  checks = planner.plan("export", usual)
  var quick = planner.start("export", usual), slow = planner.start("export", usual)

  quick.report(checks[0], :done)
  planner.finish(quick)
  for due in checks {
    expect slow.next_check() == due
    slow.report(due, :running)
  }

  planner.finish(slow)
  expect planner.share_done_by("export", 1h)?.to_fixed(2) == "0.50"
}

test "a job can't start under impossible limits" {
  expect Planner().start("export", Limits { ..usual, budget: 1 }) fails :budget_too_small(2)
}

test "a planner that's saved and read back makes the same plans" {
  var planner = Planner(7)
  planner.record("export", finished(20s, 30s))
  planner.record("export", abandoned(1m))

  var restored = json.decode<Planner>(json.encode(planner))
  planner.record("export", finished(5s, 8s))
  restored.record("export", finished(5s, 8s))
  expect restored.plan("export", usual) == planner.plan("export", usual)
}

test "a job that's saved and read back carries on" {
  var job = Planner().start("delivery", usual)
  job.report(3s, :running)

  var restored = json.decode<Job>(json.encode(job))
  expect restored.next_check() == job.next_check() and restored.checks_made == 1
  restored.report(9s, :done)
  expect (restored.kind, restored.evidence.last_running()) == ("delivery", 3s)
}

const saved_planner = `{"memory":100,"histograms":{"export":{"bins":[`
  + `{"start":0,"end":1000,"finished":0,"abandoned":0},`
  + `{"start":1000,"end":2000,"finished":1000000000,"abandoned":0}]}}}`

test "the saved form stays the same" {
  var planner = Planner()
  planner.record("export", finished(1ms, 2ms))
  expect json.encode(planner) == saved_planner
}

test "saved data that breaks a rule is refused" {
  (from, to) = each(
    (`"memory":100`, `"memory":0`),
    (`"start":1000`, `"start":999`),
    (`"end":2000`, `"end":1000`),
    (`"end":2000`, `"end":2001`),
    (`"finished":0`, `"finished":-1`),
  )

  expect json.try_decode<Planner>(saved_planner.replace(from, to)) is none
  expect json.try_decode<Evidence>(`{"running_at":5,"done_at":5}`) is none

  saved_job = json.encode(Planner().start("export", usual))
  expect json.try_decode<Job>(saved_job.replace(`"budget":8`, `"budget":7`)) is none
}

test "any planner that can be read back can plan and learn" (saved: Histogram, seen: Evidence) {
  var planner = Planner { memory: 100, histograms: Map.of_pairs([("export", saved)]) }
  expect planner.plan("export", usual).last() == usual.deadline
  planner.record("export", seen)
  expect planner.share_done_by("export", 1m) is some(share) and 0.0 <= share <= 1.0
}

test "a saved job whose planned checks are out of order, or in its past, is refused" {
  saved = `{"kind":"export","evidence":{"running_at":0},"checks_made":1,"budget":3,`
    + `"min_gap":1,"max_gap":50,"checked_at":10,"planned":[20,30]}`
  expect json.decode<Job>(saved).next_check() == 20us
  expect json.try_decode<Job>(saved.replace("[20,30]", each("[30,20]", "[20,20]", "[10,30]")))
    is none
}

test "a saved job with a check before the time that it was planned at is refused" {
  saved = `{"kind":"export","evidence":{"running_at":0},"checks_made":1,"budget":3,`
    + `"min_gap":1,"max_gap":5,"checked_at":10,"planned":[20,25],"planned_at":20}`
  expect json.decode<Job>(saved).next_check() == 20us
  expect json.try_decode<Job>(saved.replace("[20,25]", "[19,24]")) is none

  // A job from before there was any replanning still keeps to its maximum gap.
  expect json.decode<Job>(saved.replace(`,"planned_at":20`, "")).next_check() == 15us
}

// A generated Histogram seldom has many bins, since each has to start where the last one ends.
test "a saved planner with any weights in its bins can plan and learn" (
  weights: List<(histogram.Weight, histogram.Weight)>,
  seen: Evidence,
) {
  var bins = List<Text>()
  for i, weight in weights {
    edges = "\"start\":{i * 1000},\"end\":{(i + 1) * 1000}"
    bins.push("\{{edges},\"finished\":{weight.0},\"abandoned\":{weight.1}}")
  }

  var planner =
    json.decode<Planner>(`{"memory":100,"histograms":{"export":{"bins":[` + bins.join(",") + "]}}}")
  limits = Limits { budget: 8, min_gap: 0s, max_gap: 50ms, deadline: 100ms }
  expect planner.plan("export", limits).last() == limits.deadline

  planner.record("export", seen)
  shares =
    List.filled_by(100, ms => planner.share_done_by("export", ms * 1ms) else panic("it's known"))
  expect shares[0] == 0.0 and shares.is_sorted() and shares[99] <= 1.0
}
