test "the duration lies between the last running check and the first done one" {
  var evidence = Evidence()
  expect (evidence.last_running(), evidence.first_done()) == (0s, none)
  evidence.report(5s, :running)
  evidence.report(20s, :running)
  evidence.report(45s, :done)
  expect (evidence.last_running(), evidence.first_done()) == (20s, some(45s))
}

test "answers that arrive out of order only narrow the span" {
  var evidence = Evidence()
  evidence.report(50s, :done)
  evidence.report(20s, :running)
  evidence.report(45s, :done)
  evidence.report(5s, :running)
  evidence.report(60s, :done)
  expect (evidence.last_running(), evidence.first_done()) == (20s, some(45s))
}

test "a report that can't be true is refused, and changes nothing" {
  var evidence = Evidence()
  expect evidence.report(0s, :done) fails :done_too_early
  evidence.report(20s, :running)
  evidence.report(45s, :done)

  expect evidence.report(-1us, each(Status.all)) fails :before_start
  expect evidence.report(each(19s, 20s), :done) fails :done_too_early
  expect evidence.report(each(45s, 46s), :running) fails :running_after_done
  expect (evidence.last_running(), evidence.first_done()) == (20s, some(45s))
}

expect "{BadReport.before_start}" == "a check can't come before the job's start"
