// Drains a backlog of 200,000 tasks of a thousand kinds. Each kind always takes the same time, so
// the order has to be shortest first, and then oldest.

import gittins { Scheduler, max_ticks }
import random
import ./verdict { insist }

const kind_count = 1000
const task_count = 200_000

// Pairs of kinds share a size, so that there are ties between kinds too.
fn size_of(kind: Int) -> Int { 1_000_000_000 + kind * 7 % kind_count / 2 }

fn main() {
  var scheduler = Scheduler<Int>.new(waiting_limit: max_ticks), now = 0
  for kind in 0..kind_count {
    _ = scheduler.submit(kind, now)
    _ = scheduler.dispatch(now)
    now += size_of(kind)
    scheduler.finish(now)
  }

  var rng = random.new(1), tasks = List<(Int, Int)>()
  for _ in 0..task_count {
    kind = rng.below(kind_count)
    tasks.push((size_of(kind), scheduler.submit(kind, now)))
  }

  for (size, id) in tasks.sorted() {
    insist(scheduler.dispatch(now) == id, "task {id} should have run at {now}")
    now += size
    scheduler.finish(now)
  }

  insist(scheduler.dispatch(now) is none, "a task was left over")
}
