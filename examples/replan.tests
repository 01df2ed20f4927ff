test "the slow build is noticed by one of its extra checks" {
  expect main() == 0
  expect Console.print.calls.map(call => call.args.t) == ["noticed 84s late, by check 7"]
}
