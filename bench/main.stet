// Times the scheduler on large loads. Each line gives the time for one turn, which is a dispatch
// and the preempt or finish that ends it, along with its share of submitting and learning.

import gittins { Job, Memory, Scheduler, Ticks, max_ticks }
import random

// `backlog` tasks are always ready, since each one that finishes is replaced. A task needs up to
// `max_turns` turns, and a turn takes up to `max_turn` ticks.
data Load {
  name: Str,
  backlog: Int,
  kind_count: Int = 2,
  max_turns: Int = 20,
  max_turn: Int = 1,
  waiting_limit: Ticks = max_ticks,
}

const turn_count = 5_000_000

fn time_load(load: Load) {
  var rng = random.new(1), scheduler = Scheduler<Int>.new(load.waiting_limit)
  var turns_left = List<Int>(), now = 0
  start = Clock.monotonic()
  for _ in 0..turn_count {
    while scheduler.ready_count() < load.backlog {
      kind = rng.below(load.kind_count)
      _ = scheduler.submit(kind, now)
      turns_left.push(1 + rng.below(load.max_turns * (kind + 1) / load.kind_count + 1))
    }

    id = scheduler.dispatch(now) else panic("the backlog is never empty")
    now += 1 + rng.below(load.max_turn)
    turns_left[id] -= 1
    if turns_left[id] == 0 { scheduler.finish(now) } else { scheduler.preempt(now) }
  }

  nanoseconds = 1e9 * (Clock.monotonic() - start).float_seconds() / F64(turn_count)
  tasks = turns_left.size.with_commas()
  Console.print("{nanoseconds.to_fixed(0).pad_start(5)} ns a turn: {load.name} ({tasks} tasks)")
}

// The server is overloaded by a twentieth, so the backlog grows all the way through.
fn time_comparison(job_count: Size) {
  var rng = random.new(1)
  jobs = List.filled_by(job_count, at => {
    kind = Int(rng.below(10) == 0)
    Job { kind, arrival: 10 * at, size: 1 + rng.below(if kind == 0 { 10 } else { 110 }) }
  })

  start = Clock.monotonic()
  results = gittins.compare(jobs, waiting_limit: 1_000_000)
  seconds = (Clock.monotonic() - start).float_seconds()
  Console.print("\n{seconds.to_fixed(1)} s to compare the policies on an overloaded server:")
  Console.print(results.report(kind => "{kind}").trim_end())
}

// The jobs all arrive together, so each rebuild of the table ranks a long queue again.
fn time_long_queue(memory: Memory?) {
  var rng = random.new(1)
  jobs = List.filled_by(100_000, _ => Job { kind: 0, arrival: 0, size: 1 + rng.below(20) })
  start = Clock.monotonic()
  _ = gittins.compare(jobs, waiting_limit: max_ticks, turn: 20, memory)
  seconds = (Clock.monotonic() - start).float_seconds().to_fixed(2)
  name = if memory is some(count) { "a memory of {count.with_commas()}" } else { "no memory" }
  Console.print("{seconds.pad_start(5)} s to compare 100,000 jobs at once, with {name}")
}

fn main() {
  time_load(Load { name: "10 ready", backlog: 10 })
  time_load(Load { name: "1,000 ready", backlog: 1000 })
  time_load(Load { name: "1,000,000 ready", backlog: 1_000_000 })
  time_load(Load { name: "1,000 ready, all overdue", backlog: 1000, waiting_limit: 0 })
  time_load(Load { name: "10 ready, long tasks", backlog: 10, max_turns: 1000 })
  time_load(Load { name: "10 ready, nearly all sizes differ", backlog: 10, max_turn: 1 << 30 })
  time_load(Load { name: "100,000 ready, 1,000 kinds", backlog: 100_000, kind_count: 1000 })
  time_comparison(10_000_000)
  Console.print("")
  time_long_queue(none)
  for memory in [10_000, 1000, 100] { time_long_queue(memory) }
}
