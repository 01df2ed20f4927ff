const usual = Limits { budget: 4, min_gap: 5s, max_gap: 30s, deadline: 60s }

fn export_job() -> Job { start("export", usual, [10s, 15s, 30s, 60s]) }

test "a job follows its plan until it's done" {
  var job = export_job()
  expect job.next_check() == 10s
  job.report(10s, :running)
  expect job.next_check() == 15s and not job.is_done()
  job.report(15s, :done)
  expect job.next_check() is none and job.is_done()
  expect (job.evidence.last_running(), job.evidence.first_done()) == (10s, some(15s))
}

test "a job that never finishes runs out of checks at the deadline" {
  var job = export_job()
  while job.next_check() is some(due) { job.report(due, :running) }
  expect job.checks_made == 4 and job.evidence.last_running() == 60s and not job.is_done()
}

test "a late check pushes the next one back, and missed ones are dropped" {
  var job = export_job()
  job.report(12s, :running)
  expect job.next_check() == 17s
  job.report(31s, :running)
  expect job.next_check() == 60s
  job.report(61s, :running)
  expect job.next_check() is none
}

test "an early check isn't repeated, and the maximum gap still holds" {
  var job = export_job()
  for at in [9s, 15s, 29s] { job.report(at, :running) }
  expect job.next_check() == 59s
}

test "answers that arrive out of order don't cost a job its last check" {
  var job = export_job()
  for at in [10s, 30s, 15s] { job.report(at, :running) }
  expect job.checks_made == 3 and job.next_check() == 60s
}

test "an extra check takes no planned one's place while the budget has room for both" {
  var job = export_job()
  job.report(31s, :running)
  job.report(40s, :running)
  expect job.checks_made == 2 and job.next_check() == 60s
}

test "a check with no answer is spent, and isn't taken as running" {
  var job = export_job()
  job.report(10s, :running)
  job.report_no_answer(15s)
  expect job.next_check() == 30s and job.checks_made == 2
  job.report(30s, :done)
  expect (job.evidence.last_running(), job.evidence.first_done()) == (10s, some(30s))
}

test "a refused report spends no check" {
  var job = export_job()
  job.report(10s, :running)
  expect job.report(10s, :done) fails :done_too_early
  expect job.report(-1s, :running) fails :before_start
  expect job.report_no_answer(-1s) fails :before_start
  expect job.checks_made == 1 and job.next_check() == 15s
}

test "however late the checks are, they keep the limits and reach the deadline" (delays: [u8]) {
  var job = export_job(), last = 0s
  while job.next_check() is some(due) {
    expect usual.min_gap <= due - last <= usual.max_gap and job.checks_made < usual.budget
    last = due + Int(delays.get(job.checks_made) else 0) * 100ms
    job.report(last, :running)
  }

  expect last >= usual.deadline
}

test "a saved job whose count is full refuses a report, and doesn't panic" {
  var job = json.decode<Job>(
    `{"kind":"export","evidence":{"running_at":0},"checks_made":72057594037927935,"budget":1,`
      + `"min_gap":1,"max_gap":1,"checked_at":0,"planned":[]}`
  )

  job.report(1s, :running)
  expect job.report(2s, each(Status.all)) fails :too_many_checks
  expect job.report_no_answer(2s) fails :too_many_checks
  expect job.checks_made == 1 << 56 and job.evidence.last_running() == 1s and not job.is_done()
}
