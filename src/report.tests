// Tests of `Comparison.report`.

import /gittins { Job, Waits, compare, max_ticks }
import ./helpers { SmallLimit, draw_jobs, five_jobs }

test "the report has a row for each kind" {
  expect compare(five_jobs(), waiting_limit: 100).report(kind => kind).lines() == [
    "              mean wait               longest pause",
    "kind    jobs    Gittins  round-robin        Gittins  round-robin",
    "check      2        0.0          1.5              0            2",
    "report     3        3.3          5.0              8            2",
    "all        5        2.0          3.6              8            2",
  ]
}

test "the report's kinds are in the order that the jobs were listed, and not that they arrived" {
  jobs: List<Job<Text>> = [
    Job { kind: "report", arrival: 5, size: 3 },
    Job { kind: "check", arrival: 0, size: 2 },
    Job { kind: "check", arrival: 5, size: 1 },
  ]

  lines = compare(jobs, waiting_limit: 100, turn: 1).report(kind => kind).lines()
  expect lines[2..].map(line => line.words().list().join(" "))
    == ["report 1 1.0 1.0 1 1", "check 2 0.5 0.5 1 1", "all 3 0.7 0.7 1 1"]
}

test "the report's mean is right even where a float can't hold it" {
  size = each((1 << 53) + 1, max_ticks - 1)
  jobs: List<Job<Text>> = [
    Job { kind: "report", arrival: 0, size },
    Job { kind: "check", arrival: 0, size: 1 },
  ]

  check_row = compare(jobs, max_ticks, turn: size).report(kind => kind).lines()[3].words().list()
  expect check_row[..4].join(" ") == "check 1 {size}.0 {size}.0"
}

test "a mean that's halfway between two tenths is rounded up" {
  (wait, expected) = each((1, "0.1"), (3, "0.2"), (5, "0.3"), (19, "1.0"))

  // Of twenty jobs, only the second has to wait.
  var jobs = List.filled_by(20, at => Job<Int> { kind: 0, arrival: 100 * at, size: wait })
  jobs[1].arrival = 0
  last_row = compare(jobs, max_ticks, turn: wait).report(_ => "job").lines()[3].words().list()
  expect last_row[..4].join(" ") == "all 20 {expected} {expected}"
}

test "with no jobs, the report has no mean" {
  report = compare(List<Job<Text>>(), waiting_limit: 5).report(kind => kind)
  expect report.lines()[2].words().list() == ["all", "0", "-", "-", "0", "0"]
}

// The cell is `total / job_count` to the nearest tenth.
fn expect_mean(cell: Str, waits: Waits) {
  (whole, tenth) = cell.cut('.')
  expect tenth?.size == 1
  tenths = i128.parse("{whole}{tenth else ""}")
  expect 2 * (tenths * waits.job_count - 10 * waits.total).abs() <= waits.job_count
}

fn expect_row(line: Str, name: Str, gittins: Waits, round_robin: Waits) {
  cells = line.words().list()
  expect cells.size == 6 and cells[0] == name and cells[1] == gittins.job_count.with_commas()
  expect_mean(cells[2], gittins)
  expect_mean(cells[3], round_robin)
  expect cells[4] == gittins.longest_pause.with_commas()
  expect cells[5] == round_robin.longest_pause.with_commas()
}

test "every number in the report is true, on a clock of any scale" (seed: u32, limit: SmallLimit) {
  unit = each(1, 1 << 31, 1 << 51)
  jobs = draw_jobs(seed, unit)
  if jobs.is_empty() { return }  // There's no mean, and that has its own test.

  results = compare(jobs, limit * unit, turn: unit)
  kinds = results.gittins.by_kind.keys()
  lines = results.report(kind => "{kind}").lines()
  expect lines.size == kinds.size + 3
  for at, kind in kinds {
    expect_row(
      lines[2 + at],
      "{kind}",
      results.gittins.by_kind[kind],
      results.round_robin.by_kind[kind],
    )
  }

  expect_row(lines[2 + kinds.size], "all", results.gittins.overall, results.round_robin.overall)
}
