import random
import ./src/helpers { SmallMemory, SmallTurn }
import ./src/plain { PlainScheduler, plain_delays, plain_delays_by_turn, plain_round_robin }

// The first two teach the scheduler. Then a check arrives behind two reports.
fn five_jobs() -> List<Job<Text>> {
  [
    Job { kind: "check", arrival: 0, size: 2 },
    Job { kind: "report", arrival: 2, size: 6 },
    Job { kind: "report", arrival: 10, size: 6 },
    Job { kind: "report", arrival: 10, size: 6 },
    Job { kind: "check", arrival: 11, size: 2 },
  ]
}

test "a comparison that was worked out by hand" {
  results = compare(five_jobs(), waiting_limit: 100)
  expect results.gittins.delays.map(delay => delay.wait) == [0, 0, 2, 8, 0]
  expect results.round_robin.delays.map(delay => delay.wait) == [0, 0, 7, 8, 3]
  expect results.gittins.overall.mean() == 2.0 and results.round_robin.overall.mean() == 3.6
  expect results.gittins.by_kind["report"] == Waits { job_count: 3, total: 10, longest_pause: 8 }
  expect results.learned.histogram("report").bins() == [Bin { size: 6, count: 3 }]
}

test "the report has a row for each kind" {
  expect compare(five_jobs(), waiting_limit: 100).report(kind => kind).lines() == [
    "              mean wait               longest pause",
    "kind    jobs    Gittins  round-robin        Gittins  round-robin",
    "check      2        0.0          1.5              0            2",
    "report     3        3.3          5.0              8            2",
    "all        5        2.0          3.6              8            2",
  ]
}

test "the report's kinds are in the order that the jobs were listed, and not that they arrived" {
  jobs: List<Job<Text>> = [
    Job { kind: "report", arrival: 5, size: 3 },
    Job { kind: "check", arrival: 0, size: 2 },
    Job { kind: "check", arrival: 5, size: 1 },
  ]

  lines = compare(jobs, waiting_limit: 100, turn: 1).report(kind => kind).lines()
  expect lines[2..].map(line => line.words().list().join(" "))
    == ["report 1 1.0 1.0 1 1", "check 2 0.5 0.5 1 1", "all 3 0.7 0.7 1 1"]
}

test "the report's mean is right even where a float can't hold it" {
  size = each((1 << 53) + 1, max_ticks - 1)
  jobs: List<Job<Text>> = [
    Job { kind: "report", arrival: 0, size },
    Job { kind: "check", arrival: 0, size: 1 },
  ]

  check_row = compare(jobs, max_ticks, turn: size).report(kind => kind).lines()[3].words().list()
  expect check_row[..4].join(" ") == "check 1 {size}.0 {size}.0"
}

test "a mean that's halfway between two tenths is rounded up" {
  (wait, expected) = each((1, "0.1"), (3, "0.2"), (5, "0.3"), (19, "1.0"))

  // Of twenty jobs, only the second has to wait.
  var jobs = List.filled_by(20, at => Job<Int> { kind: 0, arrival: 100 * at, size: wait })
  jobs[1].arrival = 0
  last_row = compare(jobs, max_ticks, turn: wait).report(_ => "job").lines()[3].words().list()
  expect last_row[..4].join(" ") == "all 20 {expected} {expected}"
}

test "both policies get the caller's turn, and the scheduler gets the limit" {
  results = compare(five_jobs(), waiting_limit: 0, turn: 4)
  expect results.round_robin.delays.map(delay => delay.wait) == [0, 0, 6, 8, 7]
  expect results.gittins.delays == results.round_robin.delays
}

test "with no jobs there's no mean" {
  results = compare(List<Job<Text>>(), waiting_limit: 5)
  expect results.gittins.overall.mean() is none
  expect results.report(kind => kind).lines()[2].words().list() == ["all", "0", "-", "-", "0", "0"]
}

test "waits can add up to more than an Int holds" {
  size = 1 << 58
  jobs = List.filled(15, Job { kind: 0, arrival: 0, size })
  results = compare(jobs, waiting_limit: max_ticks, turn: size)
  expect results.gittins.overall.total == i128(size) * 105
  expect results.round_robin.overall.mean() == F64(7 * size)
}

fn plain_waits(delays: [Delay]) -> Waits {
  Waits {
    job_count: delays.size,
    total: delays.sum(delay => i128(delay.wait)),
    longest_pause: delays.map(delay => delay.longest_pause).max() else 0,
  }
}

fn expect_totals(jobs: [Job<Int>], outcome: Outcome<Int>) {
  expect outcome.overall == plain_waits(outcome.delays)
  expect Set.of(outcome.by_kind.keys()) == Set.of(jobs.map(job => job.kind))
  for kind, waits in outcome.by_kind {
    var of_kind = List<Delay>()
    for at, job in jobs {
      if job.kind == kind { of_kind.push(outcome.delays[at]) }
    }

    expect waits == plain_waits(of_kind)
    expect waits.mean() == F64(of_kind.sum(delay => i128(delay.wait))) / F64(of_kind.size)
  }
}

// The jobs are in no order. The server is sometimes idle, and sometimes far behind.
fn draw_jobs(seed: u32, unit: Int) -> List<Job<Int>> {
  var rng = random.new(seed)
  kind_count = 1 + rng.below(12)
  span = 1 + rng.below(400)
  List.filled_by(rng.below(60), _ => Job<Int> {
    kind: rng.below(kind_count) - 3,
    arrival: rng.below(span * unit),
    size: 1 + rng.below(12 * unit),
  })
}

type SmallLimit = Int where 0 <= it <= 200

test "a comparison agrees with a plain simulation, by job, by kind and overall" (
  seed: u32,
  turn: SmallTurn,
  limit: SmallLimit,
) {
  jobs = draw_jobs(seed, 1)
  results = compare(jobs, limit, turn)
  expect results.gittins.delays == plain_delays(PlainScheduler { waiting_limit: limit }, jobs, turn)
  expect results.round_robin.delays == plain_delays(plain_round_robin(), jobs, turn)
  expect_totals(jobs, results.gittins)
  expect_totals(jobs, results.round_robin)
  for job in jobs {
    expect results.learned.histogram(job.kind).task_count
      == results.gittins.by_kind[job.kind].job_count
    expect results.learned.histogram(job.kind).count(job.size)
      == jobs.count(other => other.kind == job.kind and other.size == job.size)
  }
}

test "a memory applies to the Gittins side, and round-robin's results don't change" (
  seed: u32,
  turn: SmallTurn,
  limit: SmallLimit,
  memory: SmallMemory,
) {
  jobs = draw_jobs(seed, 1)
  results = compare(jobs, limit, turn, memory)
  expect results.gittins.delays
    == plain_delays(PlainScheduler { waiting_limit: limit, memory }, jobs, turn)
  expect results.round_robin == compare(jobs, limit, turn).round_robin
}

test "when two kinds trade sizes, a memory keeps the waits below round-robin's" {
  var jobs = List<Job<Text>>()
  for i in 0..3000 {
    jobs.push(Job { kind: "a", arrival: 20 * i, size: if i < 2000 { 2 } else { 10 } })
    jobs.push(Job { kind: "b", arrival: 20 * i, size: if i < 2000 { 10 } else { 2 } })
  }

  stale = compare(jobs, waiting_limit: 100)
  current = compare(jobs, waiting_limit: 100, memory: 50)
  expect stale.gittins.overall.total == 12_189 and current.gittins.overall.total == 6148
  expect stale.round_robin.overall.total == 10_000 and current.round_robin == stale.round_robin
}

test "a comparison can start from the scheduler that another returned" {
  jobs: List<Job<Text>> = [
    Job { kind: "report", arrival: 0, size: 6 },
    Job { kind: "check", arrival: 0, size: 2 },
  ]

  first = compare(jobs, waiting_limit: 100)
  expect first.gittins.delays.map(delay => delay.wait) == [2, 2]
  expect first.round_robin.delays.map(delay => delay.wait) == [2, 2]

  second = compare_from_saved(first.learned.save(), jobs, waiting_limit: 100)
  expect second.gittins.delays.map(delay => delay.wait) == [2, 0]
  expect second.round_robin == first.round_robin
  expect jobs.all(job => second.learned.histogram(job.kind).task_count == 2)
}

test "a comparison scales what was saved, and not its jobs or turns" {
  saved = compare(five_jobs()[..2], 100).learned.save()
  jobs: List<Job<Text>> = [
    Job { kind: "report", arrival: 0, size: 6000 },
    Job { kind: "check", arrival: 0, size: 2000 },
  ]

  as_saved = compare_from_saved(saved, jobs, waiting_limit: 100_000, turn: 1000)
  expect as_saved.gittins.delays.map(delay => delay.wait) == [2000, 1000]
  expect as_saved.round_robin.delays.map(delay => delay.wait) == [2000, 2000]

  scale = Scale { new_ticks: 1000, saved_ticks: 1 }
  scaled = compare_from_saved(saved, jobs, waiting_limit: 100_000, turn: 1000, scale: scale)
  expect scaled.gittins.delays.map(delay => delay.wait) == [2000, 0]
  expect scaled.round_robin == as_saved.round_robin and scaled.learned.waiting_limit == 100_000
  expect scaled.learned.histogram("report").bins() == [Bin { size: 6000, count: 2 }]
  expect scaled.learned.histogram("check").bins() == [Bin { size: 2000, count: 2 }]
}

test "a comparison refuses the learning that a scheduler would, and jobs that outlast the clock" {
  saved = compare(five_jobs(), 100).learned.save()
  expect compare_from_saved(saved, five_jobs(), 100, memory: 3) fails BadLearning.no_order
  expect compare_from_saved(saved[..saved.size - 1], five_jobs(), 100) fails BadLearning.malformed(
    _
  )
  huge = Scale { new_ticks: max_ticks, saved_ticks: 1 }
  expect compare_from_saved(saved, five_jobs(), 100, scale: huge) fails BadLearning.too_much_work
  late: List<Job<Text>> = [Job { kind: "check", arrival: max_ticks, size: 1 }]
  expect compare_from_saved(saved, late, 100) fails ClockOverflow {}
}

test "a comparison from saved learning agrees with a plain simulation, with a scale or without" (
  seeds: (u32, u32),
  turn: SmallTurn,
  limit: SmallLimit,
  memories: (SmallMemory, SmallMemory?),
  ticks: (SmallTurn, SmallTurn),
) {
  // Each earlier job ends before the next arrives, so the order that they finish in is known.
  var earlier = draw_jobs(seeds.0, 1)
  var model = PlainScheduler { waiting_limit: 0, memory: memories.0 }
  for at, edit job in earlier {
    job.arrival = 12 * at
    model.learn(job.kind, job.size)
  }

  saved = compare(earlier, 0, memory: memories.0).learned.save()
  jobs = draw_jobs(seeds.1, 1)
  results = compare_from_saved(saved, jobs, limit, turn, memories.1)
  expect results.gittins.delays == plain_delays(model.restarted(limit, memories.1), jobs, turn)
  expect results.round_robin == compare(jobs, limit, turn).round_robin

  scale = Scale { new_ticks: ticks.0, saved_ticks: ticks.1 }
  scaled = compare_from_saved(saved, jobs, limit, turn, memories.1, scale)
  model = model.restarted(limit, memories.1).scaled(ticks.0, ticks.1)
  expect scaled.gittins.delays == plain_delays(model, jobs, turn)
  expect scaled.round_robin == results.round_robin
}

test "each delay agrees with a plain simulation on a clock of any scale" (
  seed: u32,
  turns: SmallTurn,
  limit: SmallLimit,
) {
  unit = each(1000, 1 << 31, 1 << 51)
  jobs = draw_jobs(seed, unit)
  results = compare(jobs, limit * unit, turns * unit)
  expect results.gittins.delays
    == plain_delays_by_turn(PlainScheduler { waiting_limit: limit * unit }, jobs, turns * unit)
  expect results.round_robin.delays == plain_delays_by_turn(plain_round_robin(), jobs, turns * unit)
}

// The cell is `total / job_count` to the nearest tenth.
fn expect_mean(cell: Str, waits: Waits) {
  (whole, tenth) = cell.cut('.')
  expect tenth?.size == 1
  tenths = i128.parse("{whole}{tenth else ""}")
  expect 2 * (tenths * waits.job_count - 10 * waits.total).abs() <= waits.job_count
}

fn expect_row(line: Str, name: Str, gittins: Waits, round_robin: Waits) {
  cells = line.words().list()
  expect cells.size == 6 and cells[0] == name and cells[1] == gittins.job_count.with_commas()
  expect_mean(cells[2], gittins)
  expect_mean(cells[3], round_robin)
  expect cells[4] == gittins.longest_pause.with_commas()
  expect cells[5] == round_robin.longest_pause.with_commas()
}

test "every number in the report is true, on a clock of any scale" (seed: u32, limit: SmallLimit) {
  unit = each(1, 1 << 31, 1 << 51)
  jobs = draw_jobs(seed, unit)
  if jobs.is_empty() { return }  // There's no mean, and that has its own test.

  results = compare(jobs, limit * unit, turn: unit)
  kinds = results.gittins.by_kind.keys()
  lines = results.report(kind => "{kind}").lines()
  expect lines.size == kinds.size + 3
  for at, kind in kinds {
    expect_row(
      lines[2 + at],
      "{kind}",
      results.gittins.by_kind[kind],
      results.round_robin.by_kind[kind],
    )
  }

  expect_row(lines[2 + kinds.size], "all", results.gittins.overall, results.round_robin.overall)
}

// Returns the times at which a server that never idles with work to do has just caught up.
fn catch_up_times(jobs: [Job<Int>]) -> List<Int> {
  var times = List<Int>()
  for job in jobs.sorted_by(job => job.arrival) {
    if times.last() is some(last) and job.arrival < last {
      times[times.size - 1] += job.size
    } else {
      times.push(job.arrival + job.size)
    }
  }

  times
}

test "on a huge clock, the totals are right and the server catches up when it should" (
  seed: u32,
  turns: SmallTurn,
  limit: SmallLimit,
) {
  unit = 1 << 51
  jobs = draw_jobs(seed, unit)
  results = compare(jobs, limit * unit, turns * unit)
  for outcome in [results.gittins, results.round_robin] {
    expect_totals(jobs, outcome)
    ends = List.filled_by(jobs.size, at => {
      jobs[at].arrival + jobs[at].size + outcome.delays[at].wait
    })

    for time in catch_up_times(jobs) {
      expect ends.has(time)
      for at, job in jobs { expect (ends[at] <= time) == (job.arrival < time) }
    }
  }
}

test "on a huge clock, no pause outlasts the limit by more than a turn for each other job" (
  seed: u32,
  turns: SmallTurn,
  limit: SmallLimit,
) {
  unit = 1 << 51
  jobs = draw_jobs(seed, unit)
  for delay in compare(jobs, limit * unit, turns * unit).gittins.delays {
    expect delay.longest_pause <= (limit + (jobs.size - 1) * turns) * unit
  }
}

test "each failure says what went wrong" {
  expect "{Misuse.clock_went_back}" == "the time is earlier than in an earlier call"
  expect "{Misuse.already_running}" == "the running task has to be preempted or finished first"
  expect "{Misuse.nothing_running}" == "no task is running"
  expect "{TooMuchWork {}}" == "the histogram's sizes would add up to more than an Int holds"
  expect "{ClockOverflow {}}" == "the jobs wouldn't all be done by tick 4611686018427387903"
}

test "each refusal of saved learning says why" {
  expect "{BadLearning.size_below_one}" == "the saved learning has a size below 1"
  expect "{BadLearning.count_below_one}" == "the saved learning has a count below 1"
  expect "{BadLearning.kind_twice}" == "the saved learning has a kind twice"
  expect "{BadLearning.too_much_work}"
    == "a kind's sizes add up to more than 2^61, either as saved or once scaled"
      + " (if you gave a scale, check it, since it applies again at each start that gives it)"
  expect "{BadLearning.no_order}"
    == "the learning was saved without a memory, so it has no order to forget tasks in"

  var message = ""
  _ = Scheduler<Int>.from_saved(`{"in_order":[{"kind":1}]}`, 0) catch e { message = "{e}" }
  expect message == `the saved learning is cut short or malformed: "in_order[0].tasks": is needed`
}

test "a start that a scale makes too much work is told of the scale" {
  jobs: List<Job<Text>> = [Job { kind: "check", arrival: 0, size: 2_000_000_000_000_000_000 }]
  saved = compare(jobs, 100, turn: max_ticks).learned.save()
  expect Scheduler<Text>.from_saved(saved, 100) succeeds

  scale = Scale { new_ticks: 1000, saved_ticks: 1 }
  expect Scheduler<Text>.from_saved(saved, 100, scale: scale) fails :too_much_work
  expect compare_from_saved(saved, five_jobs(), 100, scale: scale) fails BadLearning.too_much_work
  expect "{BadLearning.too_much_work}".contains("scale")
}

test "a refusal to save says why" {
  expect "{CannotSave.kind_not_read_back(`{"name":"check"}`)}"
    == `a kind's JSON doesn't read back as the same kind: {"name":"check"}`
  expect "{CannotSave.too_much_held}"
    == "a kind's tasks add up to more than 2^61 ticks, which is too much to save"
}
