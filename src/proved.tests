const usual = Limits { budget: 3, min_gap: 10s, max_gap: 20s, deadline: 1m }

expect checks_asked_for(Planner(), "export", usual) == [20s, 40s, 1m]

test "a job that ends on the deadline is seen done after a check that's just short of it" {
  job = polled(Planner(), "export", usual, 1m, [0s, 19s])
  expect (job.evidence.last_running(), job.evidence.first_done()) == (59s, some(69s))
}
