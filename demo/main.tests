import system { FakeLog, FakeStdout }

test "the agency's mean wait is under half of round-robin's, and no report is left for long" {
  results = gittins.compare(draw_jobs(), waiting_limit)
  expect 2 * results.gittins.overall.total < results.round_robin.overall.total
  expect results.gittins.overall.longest_pause == waiting_limit + 1
}

test "the demo prints the waits and the indexes" {
  var stdout = FakeStdout.new()
  code = with Console = edit stdout, Log = FakeLog.new() { main() }
  expect code == 0
  printed = stdout.out.utf8_lossy()
  expect printed.contains(
    "all            50,000       36.8         85.6            501           30"
  )
  expect printed.contains("     39       231/231 = 1.000  2682/431986 = 0.006")
}
