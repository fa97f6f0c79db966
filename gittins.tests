// The first two teach the scheduler. Then a check arrives behind two reports.
fn five_jobs() -> List<Job<Text>> {
  [
    Job { kind: "check", arrival: 0, size: 2 },
    Job { kind: "report", arrival: 2, size: 6 },
    Job { kind: "report", arrival: 10, size: 6 },
    Job { kind: "report", arrival: 10, size: 6 },
    Job { kind: "check", arrival: 11, size: 2 },
  ]
}

test "a comparison that was worked out by hand" {
  results = compare(five_jobs(), waiting_limit: 100)
  expect results.gittins.delays.map(delay => delay.wait) == [0, 0, 2, 8, 0]
  expect results.round_robin.delays.map(delay => delay.wait) == [0, 0, 7, 8, 3]
  expect results.gittins.overall.mean() == 2.0 and results.round_robin.overall.mean() == 3.6
  expect results.gittins.by_kind["report"] == Waits { job_count: 3, total: 10, longest_pause: 8 }
  expect results.learned.histogram("report").bins() == [Bin { size: 6, count: 3 }]
}

test "the report has a row for each kind" {
  expect compare(five_jobs(), waiting_limit: 100).report(kind => kind).lines() == [
    "              mean wait               longest pause",
    "kind    jobs    Gittins  round-robin        Gittins  round-robin",
    "check      2        0.0          1.5              0            2",
    "report     3        3.3          5.0              8            2",
    "all        5        2.0          3.6              8            2",
  ]
}

test "both policies get the caller's turn, and the scheduler gets the limit" {
  results = compare(five_jobs(), waiting_limit: 0, turn: 4)
  expect results.round_robin.delays.map(delay => delay.wait) == [0, 0, 6, 8, 7]
  expect results.gittins.delays == results.round_robin.delays
}

test "with no jobs there's no mean" {
  results = compare(List<Job<Text>>(), waiting_limit: 5)
  expect results.gittins.overall.mean() is none
  expect results.report(kind => kind).lines()[2].words().list() == ["all", "0", "-", "-", "0", "0"]
}

test "waits can add up to more than an Int holds" {
  size = 1 << 58
  jobs = List.filled(15, Job { kind: 0, arrival: 0, size })
  results = compare(jobs, waiting_limit: max_ticks, turn: size)
  expect results.gittins.overall.total == i128(size) * 105
  expect results.round_robin.overall.mean() == F64(7 * size)
}

test "each failure says what went wrong" {
  expect "{Misuse.clock_went_back}" == "the time is earlier than in an earlier call"
  expect "{Misuse.already_running}" == "the running task has to be preempted or finished first"
  expect "{Misuse.nothing_running}" == "no task is running"
  expect "{TooMuchWork {}}" == "the histogram's sizes would add up to more than an Int holds"
  expect "{ClockOverflow {}}" == "the jobs wouldn't all be done by tick 4611686018427387903"
}
