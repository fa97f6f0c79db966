// Drains a backlog of 200,000 tasks of a thousand kinds, which is too large for the other tests.
// Each kind always takes the same time, so the order has to be shortest first, and then oldest.

import gittins { Scheduler, max_ticks }
import random

const kind_count = 1000
const task_count = 200_000

// Pairs of kinds share a size, so that there are ties between kinds too.
fn size_of(kind: Int) -> Int { 1_000_000_000 + kind * 7 % kind_count / 2 }

fn main() -> u8 {
  var scheduler = Scheduler<Int>.new(waiting_limit: max_ticks), now = 0
  for kind in 0..kind_count {
    _ = scheduler.submit(kind, now)
    _ = scheduler.dispatch(now)
    now += size_of(kind)
    scheduler.finish(now)
  }

  var rng = random.new(1), tasks = List<(Int, Int)>()
  for _ in 0..task_count {
    kind = rng.below(kind_count)
    tasks.push((size_of(kind), scheduler.submit(kind, now)))
  }

  for (size, id) in tasks.sorted() {
    if scheduler.dispatch(now) != id {
      Log.line("task {id} should have run at {now}")
      return 1
    }

    now += size
    scheduler.finish(now)
  }

  if scheduler.dispatch(now) is not none {
    Log.line("a task was left over")
    return 1
  }

  0
}
