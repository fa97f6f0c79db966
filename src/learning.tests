import ./helpers { finishes, held }
import ./index { Index }
import ./scheduler { Memory, Scheduler, max_ticks }

// Files in these forms have to stay readable.
const with_order = `{"in_order":[{"kind":"a","tasks":[4,9,4]},{"kind":"b","tasks":[7]}]}`

const without_order = `{"counted":[{"kind":"a","tasks":[{"size":4,"count":2},{"size":6,"count":1},`
  + `{"size":9,"count":1}]},{"kind":"b","tasks":[{"size":7,"count":1}]}]}`

test "saved learning has the tasks held, and their order if there's a memory" {
  memory: Memory? = each(3, none)
  var scheduler = Scheduler<Text>.new(max_ticks, memory), now = 0
  finishes(edit scheduler, edit now, "a", [6, 4, 9, 4])
  finishes(edit scheduler, edit now, "b", [7])
  expect scheduler.save() == if memory is none { without_order } else { with_order }
}

test "a save during a turn has nothing of unfinished tasks, and the turn goes on" {
  var scheduler = Scheduler<Text>.new(max_ticks, memory: each(3, none)), now = 0
  finishes(edit scheduler, edit now, "a", [6])
  before = scheduler.save()
  _ = scheduler.submit("new", now)
  _ = scheduler.submit("a", now)
  expect scheduler.dispatch(now) == 1
  expect scheduler.save() == before
  scheduler.finish(now + 2)
  expect scheduler.histogram("new").count(2) == 1 and scheduler.dispatch(now + 2) == 2
}

fn saved_after(sizes: [Int], memory: Memory?) -> Text {
  var scheduler = Scheduler<Text>.new(max_ticks, memory), now = 0
  finishes(edit scheduler, edit now, "a", sizes)
  scheduler.save()
}

fn start(saved: [u8], memory: Memory? = none) -> Scheduler<Text> {
  Scheduler<Text>.from_saved(saved, max_ticks, memory)
}

test "files in both forms are read" {
  expect held(start(with_order, 3), "a") == [4, 4, 9] and held(start(with_order), "b") == [7]
  expect held(start(without_order), "a") == [4, 4, 6, 9] and held(start(without_order), "b") == [7]
}

test "a scheduler that starts from saved learning builds its tables afresh" {
  var scheduler = start(saved_after(List.filled(33, 20) + [1], 32), 32), now = 0
  expect scheduler.index("a", 0).ties(Index(32, 621))
  finishes(edit scheduler, edit now, "a", [1])
  expect scheduler.index("a", 0).ties(Index(32, 621))
  finishes(edit scheduler, edit now, "a", [1])
  expect scheduler.index("a", 0).ties(Index(3, 32))
}

test "learning with no order is refused by a scheduler with a memory" {
  expect start(saved_after([4], none), 3) fails :no_order
  expect held(start(saved_after([4], none)), "a") == [4]
  expect start(saved_after([], none), 3) fails :no_order

  // The order is lost on the way through a scheduler that has no memory.
  expect start(start(with_order).save(), 3) fails :no_order
}

test "learning that was saved before anything finished starts a scheduler that knows nothing" {
  scheduler = start(saved_after([], 3), each(3, none))
  expect scheduler.histogram("a").task_count == 0 and scheduler.index("a", 4).ties(Index(1, 5))
}

test "a kind's saved sizes can add up to 2^61 and no more, and a whole clock still fits after" {
  memory: Memory? = each(none, 1, 3)
  expect start(saved_after([(1 << 61) + 1], memory), memory) fails :too_much_work

  var scheduler = start(saved_after([1 << 61], memory), memory), now = 0
  finishes(edit scheduler, edit now, "a", [max_ticks])
  expect held(scheduler, "a") == [1 << 61, max_ticks].last_items(memory else 2)
  expect scheduler.index("a", max_ticks - 1).ties(Index(1, 1))
}

test "a huge count starts at once, and the scheduler goes on learning" {
  count = 1 << 61
  saved = `{"counted":[{"kind":"a","tasks":[{"size":1,"count":` + "{count}" + `}]}]}`
  var scheduler = start(saved), now = 0
  finishes(edit scheduler, edit now, "a", [max_ticks, 0])
  expect scheduler.histogram("a").task_count == count + 2
  expect scheduler.histogram("a").total_work == count + max_ticks + 1
  expect scheduler.index("a", 0).ties(Index(1, 1))
}

test "bad sizes are refused, even those that the memory would drop" {
  (sizes, reason) = each(
    ("0,5", BadLearning.size_below_one),
    ("5,-1", BadLearning.size_below_one),
    ("{1 << 61},1", BadLearning.too_much_work),
    ("1,{Int.max_value()}", BadLearning.too_much_work),
  )

  saved = with_order.replace("[7]", "[{sizes}]")
  expect refusal(saved, each(1, none)) == reason
}

test "bad bins are refused" {
  most = Int.max_value()
  out_of_order = BadLearning.malformed("a kind's bins aren't in rising order of size")
  (size, count, reason) = each(
    (0, 1, BadLearning.size_below_one),
    (-9, -1, BadLearning.size_below_one),
    (9, 0, BadLearning.count_below_one),
    (9, Int.min_value(), BadLearning.count_below_one),
    ((1 << 61) - 13, 1, BadLearning.too_much_work),
    (1 << 32, 1 << 32, BadLearning.too_much_work),
    (most, most, BadLearning.too_much_work),
    (6, 1, out_of_order),
    (5, 1, out_of_order),
  )

  saved = without_order.replace(`9,"count":1`, "{size},\"count\":{count}")
  expect refusal(saved, none) == reason
}

fn refusal(saved: Str, memory: Memory?) -> BadLearning? {
  _ = start(saved, memory) catch reason { return reason }
  none
}

test "a kind can't be there twice, however it's spelled" {
  saved = each(with_order, without_order).replace(`"b"`, each(`"a"`, `"\u0061"`))
  expect start(saved) fails :kind_twice
}

test "learning that's cut short or malformed is refused" {
  for saved in [with_order, without_order] {
    for end in 0..saved.size { expect start(saved[..end]) fails :malformed(_) }
    expect start(saved + saved) fails :malformed(_)
    expect Scheduler<Int>.from_saved(saved, 0) fails :malformed(_)
    for size in ["7.5", "null", `"7"`, "9223372036854775808"] {
      expect start(saved.replace("7", size)) fails :malformed(_)
    }
  }

  expect start(
    each(`{}`, `{"in_order":[],"counted":[]}`, `{"in_order":[{"kind":"a"}]}`)
  ) fails :malformed(_)
}
