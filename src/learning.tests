import ./helpers { finishes }
import ./scheduler { Memory, Scheduler, max_ticks }

// Files in these forms have to stay readable.
const with_order = `{"in_order":[{"kind":"a","tasks":[4,9,4]},{"kind":"b","tasks":[7]}]}`

const without_order = `{"counted":[{"kind":"a","tasks":[{"size":4,"count":2},{"size":6,"count":1},`
  + `{"size":9,"count":1}]},{"kind":"b","tasks":[{"size":7,"count":1}]}]}`

test "saved learning has the tasks held, and their order if there's a memory" {
  memory: Memory? = each(3, none)
  var scheduler = Scheduler<Text>.new(max_ticks, memory), now = 0
  finishes(edit scheduler, edit now, "a", [6, 4, 9, 4])
  finishes(edit scheduler, edit now, "b", [7])
  expect scheduler.save() == if memory is none { without_order } else { with_order }
}

test "a save during a turn has nothing of unfinished tasks, and the turn goes on" {
  var scheduler = Scheduler<Text>.new(max_ticks, memory: each(3, none)), now = 0
  finishes(edit scheduler, edit now, "a", [6])
  before = scheduler.save()
  _ = scheduler.submit("new", now)
  _ = scheduler.submit("a", now)
  expect scheduler.dispatch(now) == 1
  expect scheduler.save() == before
  scheduler.finish(now + 2)
  expect scheduler.histogram("new").count(2) == 1 and scheduler.dispatch(now + 2) == 2
}
