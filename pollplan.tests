import ./src/helpers { abandoned, finished }

const usual = Limits { budget: 8, min_gap: 1s, max_gap: 10m, deadline: 20m }

test "each kind is planned from its own jobs" {
  var planner = Planner()
  untaught = planner.plan("delivery", usual)
  for _ in 0..100 {
    planner.record("export", finished(20s, 30s))
    planner.record("build", finished(5m, 6m))
  }

  expect planner.plan("export", usual).count(at => 20s < at < 31s) >= 3
  expect planner.plan("build", usual).count(at => 5m < at < 366s) >= 4
  expect planner.plan("delivery", usual) == untaught
  expect planner.kinds() == ["export", "build"]
}

test "a kind that's forgotten starts over" {
  var planner = Planner()
  planner.record("export", finished(20s, 30s))
  planner.record("build", finished(5m, 6m))
  planner.forget("export")
  expect planner.kinds() == ["build"]
  expect planner.plan("export", usual) == Planner().plan("export", usual)
}

test "a job that was never checked teaches nothing" {
  var planner = Planner()
  planner.record("export", Evidence())
  expect planner.share_done_by("export", 1m) is none
}

test "the share that's done rises over the span, and leaves abandoned jobs out" {
  var planner = Planner(1_000_000)
  planner.record("export", finished(20s, 40s))
  planner.record("export", abandoned(1m))
  shares =
    [-1s, 19s, 30s, 41s, 1h].map(at => planner.share_done_by("export", at)?.to_fixed(2) else "")
  expect shares == ["0.00", "0.00", "0.25", "0.50", "0.50"]
}

test "a slow job never gets later plans refused" {
  var planner = Planner()
  planner.record("export", finished(1000h, 2000h))
  expect planner.plan("export", usual).last() == 20m
}

test "jobs that overlap keep their own plans, and all get learned" {
  var planner = Planner(1_000_000)
  checks = planner.plan("export", usual)
  var quick = planner.start("export", usual), slow = planner.start("export", usual)

  quick.report(checks[0], :done)
  planner.finish(quick)
  for due in checks {
    expect slow.next_check() == due
    slow.report(due, :running)
  }

  planner.finish(slow)
  expect planner.share_done_by("export", 1h)?.to_fixed(2) == "0.50"
}

test "a job can't start under impossible limits" {
  expect Planner().start("export", Limits { ..usual, budget: 1 }) fails :budget_too_small(2)
}
