// Tests of what a scheduler with a memory holds and forgets.

import ./helpers { finishes, held }
import ./histogram { Bin }
import ./index { Index }
import ./limits { Memory, max_ticks }
import ./scheduler { Scheduler }

test "a memory holds each kind's last tasks, and a size with none left has no bin" {
  var scheduler = Scheduler<Text>.new(max_ticks, memory: 3), now = 0
  finishes(edit scheduler, edit now, "b", [7])
  finishes(edit scheduler, edit now, "a", [10, 10, 10, 2])
  expect held(scheduler, "a") == [2, 10, 10]
  expect scheduler.index("a", 0).ties(Index(1, 6))

  finishes(edit scheduler, edit now, "a", [2, 2])
  histogram = scheduler.histogram("a")
  expect histogram.bins() == [Bin { size: 2, count: 3 }]
  expect histogram.task_count == 3 and histogram.total_work == 6
  expect scheduler.index("a", 0).ties(Index(1, 2)) and scheduler.index("a", 5).ties(Index(1, 6))
  expect held(scheduler, "b") == [7]
}

test "with no memory, or the largest, nothing is forgotten" {
  var scheduler = Scheduler<Text>.new(max_ticks, memory: each(none, max_ticks)), now = 0
  finishes(edit scheduler, edit now, "a", [10, 10, 10, 2, 2, 2])
  expect scheduler.index("a", 0).ties(Index(1, 4)) and scheduler.index("a", 5).ties(Index(1, 5))
}

test "once a memory is full, its table is still rebuilt at each sixteenth" {
  var scheduler = Scheduler<Text>.new(max_ticks, memory: 32), now = 0
  finishes(edit scheduler, edit now, "a", List.filled(33, 20) + [1])
  expect scheduler.histogram("a").bins() == [Bin { size: 1, count: 1 }, Bin { size: 20, count: 31 }]
  expect scheduler.index("a", 0).ties(Index(1, 20))
  finishes(edit scheduler, edit now, "a", [1])
  expect scheduler.index("a", 0).ties(Index(1, 16))
}

test "what's forgotten applies to tasks that are already waiting" {
  memory: Memory? = each(1, none)
  var scheduler = Scheduler<Text>.new(max_ticks, memory), now = 0
  finishes(edit scheduler, edit now, "a", [2])
  finishes(edit scheduler, edit now, "b", [5])
  for kind in ["a", "a", "b"] { _ = scheduler.submit(kind, now) }
  expect scheduler.dispatch(now) == 2
  scheduler.finish(now + 9)
  expect scheduler.dispatch(now + 9) == if memory is none { 3 } else { 4 }
}
