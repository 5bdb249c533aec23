import system { FakeLog, FakeStdout }

test "the demo corrects, moves and flags rows, and then fills a blank and lists the gaps" {
  var stdout = FakeStdout.new()
  code = with Console = edit stdout, Log = FakeLog.new() { main() }
  expect code == 0
  printed = stdout.out.utf8_lossy()
  expect printed.contains("\n?     Redcliff  South   N-2   nut\n")
  expect printed.contains(`row 2, town: "Ashbey" -> "Ashby"`)
  expect printed.contains("\n4101  Ashby     North   S-4   screw\n")
  expect printed.contains("\n6303  Elmstead  N/A     S-4   screw\n")
  expect printed.ends_with(
    [
      "(a tie)",
      "total cost: 5",
      `row 8, town: unknown -> "Ashby", since zip "4101" has town "Ashby" in row 0 and 2 others`,
      "row 3, zip: still unknown, since nothing offers a value",
      "row 6, code: still unknown, since nothing offers a value",
      "row 7, county: still unknown, since nothing offers a value\n",
    ].join("\n")
  )
}
