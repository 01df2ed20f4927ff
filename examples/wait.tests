test "later exports are noticed sooner" {
  var planner = Planner(), noticed = List<Duration>()
  for _ in 0..6 {
    ready = Clock.monotonic() + 700ms
    noticed.push(
      wait_for_export(edit planner, () => Clock.monotonic() >= ready) else panic("gave up")
    )
  }

  expect noticed[0] > 900ms and 700ms <= noticed[5] < 750ms
}

test "an export that never finishes is given up on at the deadline" {
  var planner = Planner()
  started = Clock.monotonic()
  expect wait_for_export(edit planner, () => false) is none
  expect Clock.monotonic() - started == limits.deadline
}
