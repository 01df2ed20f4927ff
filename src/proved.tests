const usual = Limits { budget: 3, min_gap: 10s, max_gap: 20s, deadline: 1m }

expect on_time_checks_follow_a_new_plan(Planner(), "export", usual) == [20s, 40s, 1m]

test "a job that ends on the deadline is seen done after a check that's just short of it" {
  job = late_checks_see_a_new_job_done(Planner(), "export", usual, 1m, [0s, 19s])
  expect (job.evidence.last_running(), job.evidence.first_done()) == (59s, some(69s))
}

test "a job with checks to spare is kept until its deadline, whatever is reported" (
  seconds: List<(i8, Status?)>,
) {
  reports = seconds.map(((at, status)) => Report { at: Int(at) * 1s, status })
  job = no_reports_end_a_new_job_early(Planner(), "export", Limits { ..usual, budget: 10 }, reports)
  is_over = job.is_done() or job.checks_made >= 10 or reports.any(report => report.at >= 1m)
  expect is_over or job.next_check() is not none
}

expect order_of_reports_is_ignored(
  Planner().start("export", usual),
  Report { at: 20s, status: :running },
  Report { at: 40s, status: none },
)

expect finish_time_changes_no_check(Planner().start("export", usual), Report {
  at: 20s,
  status: :done,
  finished_at: 15s,
})

test "a job that's replanned after its maximum gap is asked for a check then, and not before" {
  job = Planner().start("export", usual)
  expect on_time_checks_meet_new_limits(Planner(), job, 50s, usual) == [50s, 1m]
  older = Report { at: 5s, status: none }
  expect no_reports_undo_a_replan(Planner(), job, 50s, usual, [older]).next_check() == 50s
}

test "a job that ended before it was replanned is seen done at the first new check" {
  started = Planner().start("export", usual)
  job = late_checks_see_a_replanned_job_done(Planner(), started, 50s, usual, 30s, [1s])
  expect (job.evidence.last_running(), job.evidence.first_done()) == (0s, some(51s))
}
