// Times quick checks while a backlog of reports waits. No report runs, so the reports shouldn't
// slow the rebuilds of the checks' table.

import gittins { Memory, Scheduler, max_ticks }
import random
import ./verdict { insist }

const report_count = 100_000
const time_allowed = 10s

// Returns what's saved after a report has taken 200 ticks and a check 2.
fn taught() -> Text {
  var scheduler = Scheduler<Text>.new(max_ticks, memory: 16), now = 0
  for (kind, size) in [("report", 200), ("check", 2)] {
    _ = scheduler.submit(kind, now)
    _ = scheduler.dispatch(now)
    now += size
    scheduler.finish(now)
  }

  scheduler.save()
}

// Runs a million pairs of checks, which take each of the sizes in turn and have to be done at
// `end`.
fn time_pairs(memory: Memory, sizes: [Int], end: Int) {
  var scheduler = Scheduler<Text>.from_saved(taught(), max_ticks, memory), now = 0
  start = Clock.monotonic()
  for _ in 0..report_count { _ = scheduler.submit("report", now) }
  for check in 0..2_000_000 {
    if check % 2 == 0 {
      for _ in 0..2 { _ = scheduler.submit("check", now) }
    }

    insist(scheduler.dispatch(now) == report_count + check, "the checks should run in order")
    now += sizes[check % sizes.size]
    scheduler.finish(now)
    if check % 1000 == 999 {
      insist(Clock.monotonic() - start < time_allowed, "time ran out after {check + 1} checks")
    }
  }

  insist(now == end, "the last check should end at {end}")
  insist(scheduler.ready_count() == report_count, "every report should still be waiting")
  insist(scheduler.dispatch(now) == 0, "the first report should run next")
  Console.print("{Clock.monotonic() - start} for sizes of {sizes} and a memory of {memory}")
}

// Draws a mix of quick tasks, and times 200,000 of their turns. They come in bursts, are of up to
// three kinds and may be preempted, and more reports may arrive among them.
fn time_mix(seed: Int, backlog: Int) -> Duration {
  var rng = random.new(seed), now = 0
  memory = 1 + rng.below(40)
  kinds = ["check", "lookup", "ping"][..1 + rng.below(3)]
  burst = 2 + rng.below(8)
  most_preemptions = rng.below(3) * burst
  has_more_reports = rng.below(2) == 0 and backlog > 0

  var scheduler = Scheduler<Text>.from_saved(taught(), max_ticks, memory)
  for _ in 0..backlog { _ = scheduler.submit("report", now) }
  start = Clock.monotonic()
  while now < 200_000 {
    if has_more_reports { _ = scheduler.submit("report", now) }
    ids = List.filled_by(burst, _ => scheduler.submit(kinds[rng.below(kinds.size)], now))
    preemptions = rng.below(most_preemptions + 1)
    for turn in 0..preemptions + burst {
      insist(scheduler.dispatch(now) is some(id) and ids.has(id), "no report should run")
      now += 1
      if turn < preemptions { scheduler.preempt(now) } else { scheduler.finish(now) }
    }
  }

  Clock.monotonic() - start
}

fn main() {
  // A backlog deepens the line's tree, which costs a little. The rest allows for a busy machine.
  for seed in 0..20 {
    alone = time_mix(seed, backlog: 0)
    behind = time_mix(seed, backlog: report_count)
    times = "mix {seed} took {behind} behind the reports, and {alone} with none"
    insist(behind < 10 * alone + 500ms, times)
    Console.print(times)
  }

  for memory in [16, 1, 100, 1000] {
    time_pairs(memory, [2], end: 4_000_000)
    time_pairs(memory, [1, 2, 3], end: 3_999_999)
  }
}
