test "each export is learned from its finish time" {
  expect main() == 0
  expect Console.print.calls.map(call => call.args.t)
    == ["learned that it took 298s", "learned that it took 303s", "learned that it took 300s"]
}
