// Tests of `compare` and `compare_from_saved`.

import ./src/helpers { SmallLimit, SmallMemory, SmallTurn, draw_jobs, five_jobs }
import ./src/plain { PlainScheduler, plain_delays, plain_delays_by_turn, plain_round_robin }

test "a comparison that was worked out by hand" {
  results = compare(five_jobs(), waiting_limit: 100)
  expect results.gittins.delays.map(delay => delay.wait) == [0, 0, 2, 8, 0]
  expect results.round_robin.delays.map(delay => delay.wait) == [0, 0, 7, 8, 3]
  expect results.gittins.overall.mean() == 2.0 and results.round_robin.overall.mean() == 3.6
  expect results.gittins.by_kind["report"] == Waits { job_count: 3, total: 10, longest_pause: 8 }
  expect results.learned.histogram("report").bins() == [Bin { size: 6, count: 3 }]
}

test "both policies get the caller's turn, and the scheduler gets the limit" {
  results = compare(five_jobs(), waiting_limit: 0, turn: 4)
  expect results.round_robin.delays.map(delay => delay.wait) == [0, 0, 6, 8, 7]
  expect results.gittins.delays == results.round_robin.delays
}

test "with no jobs there's no mean" {
  expect compare(List<Job<Text>>(), waiting_limit: 5).gittins.overall.mean() is none
}

test "waits can add up to more than an Int holds" {
  size = 1 << 58
  jobs = List.filled(15, Job { kind: 0, arrival: 0, size })
  results = compare(jobs, waiting_limit: max_ticks, turn: size)
  expect results.gittins.overall.total == i128(size) * 105
  expect results.round_robin.overall.mean() == F64(7 * size)
}

fn plain_waits(delays: [Delay]) -> Waits {
  Waits {
    job_count: delays.size,
    total: delays.sum(delay => i128(delay.wait)),
    longest_pause: delays.map(delay => delay.longest_pause).max() else 0,
  }
}

fn expect_totals(jobs: [Job<Int>], outcome: Outcome<Int>) {
  expect outcome.overall == plain_waits(outcome.delays)
  expect Set.of(outcome.by_kind.keys()) == Set.of(jobs.map(job => job.kind))
  for kind, waits in outcome.by_kind {
    var of_kind = List<Delay>()
    for at, job in jobs {
      if job.kind == kind { of_kind.push(outcome.delays[at]) }
    }

    expect waits == plain_waits(of_kind)
    expect waits.mean() == F64(of_kind.sum(delay => i128(delay.wait))) / F64(of_kind.size)
  }
}

test "a comparison agrees with a plain simulation, by job, by kind and overall" (
  seed: u32,
  turn: SmallTurn,
  limit: SmallLimit,
) {
  jobs = draw_jobs(seed, 1)
  results = compare(jobs, limit, turn)
  expect results.gittins.delays == plain_delays(PlainScheduler { waiting_limit: limit }, jobs, turn)
  expect results.round_robin.delays == plain_delays(plain_round_robin(), jobs, turn)
  expect_totals(jobs, results.gittins)
  expect_totals(jobs, results.round_robin)
  for job in jobs {
    expect results.learned.histogram(job.kind).task_count
      == results.gittins.by_kind[job.kind].job_count
    expect results.learned.histogram(job.kind).count(job.size)
      == jobs.count(other => other.kind == job.kind and other.size == job.size)
  }
}

test "a memory applies to the Gittins side, and round-robin's results don't change" (
  seed: u32,
  turn: SmallTurn,
  limit: SmallLimit,
  memory: SmallMemory,
) {
  jobs = draw_jobs(seed, 1)
  results = compare(jobs, limit, turn, memory)
  expect results.gittins.delays
    == plain_delays(PlainScheduler { waiting_limit: limit, memory }, jobs, turn)
  expect results.round_robin == compare(jobs, limit, turn).round_robin
}

test "when two kinds trade sizes, a memory keeps the waits below round-robin's" {
  var jobs = List<Job<Text>>()
  for i in 0..3000 {
    jobs.push(Job { kind: "a", arrival: 20 * i, size: if i < 2000 { 2 } else { 10 } })
    jobs.push(Job { kind: "b", arrival: 20 * i, size: if i < 2000 { 10 } else { 2 } })
  }

  stale = compare(jobs, waiting_limit: 100)
  current = compare(jobs, waiting_limit: 100, memory: 50)
  expect stale.gittins.overall.total == 12_189 and current.gittins.overall.total == 6148
  expect stale.round_robin.overall.total == 10_000 and current.round_robin == stale.round_robin
}

test "a comparison can start from the scheduler that another returned" {
  jobs: List<Job<Text>> = [
    Job { kind: "report", arrival: 0, size: 6 },
    Job { kind: "check", arrival: 0, size: 2 },
  ]

  first = compare(jobs, waiting_limit: 100)
  expect first.gittins.delays.map(delay => delay.wait) == [2, 2]
  expect first.round_robin.delays.map(delay => delay.wait) == [2, 2]

  second = compare_from_saved(first.learned.save(), jobs, waiting_limit: 100)
  expect second.gittins.delays.map(delay => delay.wait) == [2, 0]
  expect second.round_robin == first.round_robin
  expect jobs.all(job => second.learned.histogram(job.kind).task_count == 2)
}

test "a comparison scales what was saved, and not its jobs or turns" {
  saved = compare(five_jobs()[..2], 100).learned.save()
  jobs: List<Job<Text>> = [
    Job { kind: "report", arrival: 0, size: 6000 },
    Job { kind: "check", arrival: 0, size: 2000 },
  ]

  as_saved = compare_from_saved(saved, jobs, waiting_limit: 100_000, turn: 1000)
  expect as_saved.gittins.delays.map(delay => delay.wait) == [2000, 1000]
  expect as_saved.round_robin.delays.map(delay => delay.wait) == [2000, 2000]

  scale = Scale { new_ticks: 1000, saved_ticks: 1 }
  scaled = compare_from_saved(saved, jobs, waiting_limit: 100_000, turn: 1000, scale: scale)
  expect scaled.gittins.delays.map(delay => delay.wait) == [2000, 0]
  expect scaled.round_robin == as_saved.round_robin and scaled.learned.waiting_limit == 100_000
  expect scaled.learned.histogram("report").bins() == [Bin { size: 6000, count: 2 }]
  expect scaled.learned.histogram("check").bins() == [Bin { size: 2000, count: 2 }]
}

test "a comparison refuses the learning that a scheduler would, and jobs that outlast the clock" {
  saved = compare(five_jobs(), 100).learned.save()
  expect compare_from_saved(saved, five_jobs(), 100, memory: 3) fails BadLearning.no_order
  expect compare_from_saved(saved[..saved.size - 1], five_jobs(), 100) fails BadLearning.malformed(
    _
  )
  huge = Scale { new_ticks: max_ticks, saved_ticks: 1 }
  expect compare_from_saved(saved, five_jobs(), 100, scale: huge) fails BadLearning.too_much_work
  late: List<Job<Text>> = [Job { kind: "check", arrival: max_ticks, size: 1 }]
  expect compare_from_saved(saved, late, 100) fails ClockOverflow {}
}

test "a comparison from saved learning agrees with a plain simulation, with a scale or without" (
  seeds: (u32, u32),
  turn: SmallTurn,
  limit: SmallLimit,
  memories: (SmallMemory, SmallMemory?),
  ticks: (SmallTurn, SmallTurn),
) {
  // Each earlier job ends before the next arrives, so the order that they finish in is known.
  var earlier = draw_jobs(seeds.0, 1)
  var model = PlainScheduler { waiting_limit: 0, memory: memories.0 }
  for at, edit job in earlier {
    job.arrival = 12 * at
    model.learn(job.kind, job.size)
  }

  saved = compare(earlier, 0, memory: memories.0).learned.save()
  jobs = draw_jobs(seeds.1, 1)
  results = compare_from_saved(saved, jobs, limit, turn, memories.1)
  expect results.gittins.delays == plain_delays(model.restarted(limit, memories.1), jobs, turn)
  expect results.round_robin == compare(jobs, limit, turn).round_robin

  scale = Scale { new_ticks: ticks.0, saved_ticks: ticks.1 }
  scaled = compare_from_saved(saved, jobs, limit, turn, memories.1, scale)
  model = model.restarted(limit, memories.1).scaled(ticks.0, ticks.1)
  expect scaled.gittins.delays == plain_delays(model, jobs, turn)
  expect scaled.round_robin == results.round_robin
}

test "each delay agrees with a plain simulation on a clock of any scale" (
  seed: u32,
  turns: SmallTurn,
  limit: SmallLimit,
) {
  unit = each(1000, 1 << 31, 1 << 51)
  jobs = draw_jobs(seed, unit)
  results = compare(jobs, limit * unit, turns * unit)
  expect results.gittins.delays
    == plain_delays_by_turn(PlainScheduler { waiting_limit: limit * unit }, jobs, turns * unit)
  expect results.round_robin.delays == plain_delays_by_turn(plain_round_robin(), jobs, turns * unit)
}

// Returns the times at which a server that never idles with work to do has just caught up.
fn catch_up_times(jobs: [Job<Int>]) -> List<Int> {
  var times = List<Int>()
  for job in jobs.sorted_by(job => job.arrival) {
    if times.last() is some(last) and job.arrival < last {
      times[times.size - 1] += job.size
    } else {
      times.push(job.arrival + job.size)
    }
  }

  times
}

test "on a huge clock, the totals are right and the server catches up when it should" (
  seed: u32,
  turns: SmallTurn,
  limit: SmallLimit,
) {
  unit = 1 << 51
  jobs = draw_jobs(seed, unit)
  results = compare(jobs, limit * unit, turns * unit)
  for outcome in [results.gittins, results.round_robin] {
    expect_totals(jobs, outcome)
    ends = List.filled_by(jobs.size, at => {
      jobs[at].arrival + jobs[at].size + outcome.delays[at].wait
    })

    for time in catch_up_times(jobs) {
      expect ends.has(time)
      for at, job in jobs { expect (ends[at] <= time) == (job.arrival < time) }
    }
  }
}

test "on a huge clock, no pause outlasts the limit by more than a turn for each other job" (
  seed: u32,
  turns: SmallTurn,
  limit: SmallLimit,
) {
  unit = 1 << 51
  jobs = draw_jobs(seed, unit)
  for delay in compare(jobs, limit * unit, turns * unit).gittins.delays {
    expect delay.longest_pause <= (limit + (jobs.size - 1) * turns) * unit
  }
}

test "a start that a scale makes too much work is told of the scale" {
  jobs: List<Job<Text>> = [Job { kind: "check", arrival: 0, size: 2_000_000_000_000_000_000 }]
  saved = compare(jobs, 100, turn: max_ticks).learned.save()
  expect Scheduler<Text>.from_saved(saved, 100) succeeds

  scale = Scale { new_ticks: 1000, saved_ticks: 1 }
  expect Scheduler<Text>.from_saved(saved, 100, scale: scale) fails :too_much_work
  expect compare_from_saved(saved, five_jobs(), 100, scale: scale) fails BadLearning.too_much_work
  expect "{BadLearning.too_much_work}".contains("scale")
}
