test "the exports are noticed as late as the README shows" {
  expect main() == 0
  expect Console.print.calls.map(call => call.args.t)
    == [23, 27, 0, 4, 6].map(seconds => "noticed {seconds}s late")
}
