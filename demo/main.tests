import system { FakeLog, FakeStdout }

test "the demo corrects, moves and flags rows" {
  var stdout = FakeStdout.new()
  code = with Console = edit stdout, Log = FakeLog.new() { main() }
  expect code == 0
  printed = stdout.out.utf8_lossy()
  expect printed.contains("\n?     Redcliff  South   N-2   nut\n")
  expect printed.contains(`row 2, town: "Ashbey" -> "Ashby"`)
  expect printed.ends_with("(a tie)\ntotal cost: 5\n")
}
