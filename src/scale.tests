import random
import ./helpers { finishes, held, refusal, saved_after, start }
import ./histogram { Bin }
import ./index { Index }
import ./limits { Memory, max_ticks }
import ./plain { plain_scaled }
import ./scheduler { Scheduler }

fn scale_of(new_ticks: Length, saved_ticks: Length) -> Scale { Scale { new_ticks, saved_ticks } }

test "a scaled size is exact, and is rounded up" {
  expect [1, 3, 4, 6, 7].filter_map(size => scale_of(1, 3).apply(size)) == [1, 1, 2, 2, 3]
  expect scale_of(1, max_ticks).apply(1) == 1
  expect scale_of(max_ticks, max_ticks - 1).apply(1 << 60) == (1 << 60) + 1
  expect scale_of(max_ticks - 1, max_ticks).apply(1 << 60) == 1 << 60
  expect scale_of(max_ticks, 1).apply(3) is none
}

fn two_kinds(memory: Memory?) -> Text {
  var scheduler = Scheduler<Text>.new(max_ticks, memory), now = 0
  finishes(edit scheduler, edit now, "a", [2, 10, 10])
  finishes(edit scheduler, edit now, "b", [7])
  scheduler.save()
}

test "every kind's sizes and table are scaled, and the limit and the memory aren't" {
  memory: Memory? = each(none, 3)
  scheduler = Scheduler<Text>.from_saved(two_kinds(memory), 8, memory, scale_of(1000, 1))
  expect held(scheduler, "a") == [2000, 10_000, 10_000] and held(scheduler, "b") == [7000]
  for (service, work) in [(0, 6000), (1999, 3), (2000, 8000), (10_000, 10_001)] {
    expect scheduler.index("a", service).ties(Index(1, work))
  }

  expect scheduler.waiting_limit == 8 and scheduler.memory == memory
}

test "sizes that become equal share a bin, and a later save has nothing of the scale" {
  scheduler = start(saved_after([1, 3, 4, 5, 6, 7], each(none, 6)), scale: scale_of(1, 3))
  histogram = scheduler.histogram("a")
  expect histogram.bins()
    == [Bin { size: 1, count: 2 }, Bin { size: 2, count: 3 }, Bin { size: 3, count: 1 }]
  expect histogram.task_count == 6 and histogram.total_work == 11
  expect scheduler.index("a", 0).ties(Index(6, 11))
  expect start(scheduler.save()).histogram("a").bins() == histogram.bins()
  expect scheduler.save() == saved_after([1, 1, 2, 2, 2, 3], none)
}

test "scaled tasks are forgotten in their order, and later tasks aren't scaled" {
  saved = saved_after([6, 4, 9, 1], 3)
  var scheduler = start(saved, 3, scale_of(3, 2)), now = 0
  expect held(scheduler, "a") == [2, 6, 14]
  finishes(edit scheduler, edit now, "a", [7])
  expect held(scheduler, "a") == [2, 7, 14]

  scheduler = start(scheduler.save(), 3)
  finishes(edit scheduler, edit now, "a", [5])
  expect held(scheduler, "a") == [2, 5, 7]

  scheduler = start(saved, 2, scale_of(3, 2))
  expect held(scheduler, "a") == [2, 14]
  finishes(edit scheduler, edit now, "a", [7])
  expect held(scheduler, "a") == [2, 7]
}

test "each start scales the sizes as they were last saved, with their rounding" {
  var scheduler = start(saved_after([4, 1], 3), 3, scale_of(1, 3))
  expect held(scheduler, "a") == [1, 2]
  scheduler = start(scheduler.save(), 3, scale_of(3, 1))
  expect held(scheduler, "a") == [3, 6]
  scheduler = start(scheduler.save(), 3, scale_of(3, 1))
  expect scheduler.save() == `{"in_order":[{"kind":"a","tasks":[18,9]}]}`
}

test "a huge size is scaled exactly, though its product is more than an Int holds" {
  memory: Memory? = each(none, 1)
  saved = saved_after([(1 << 60) + 1], memory)
  expect held(start(saved, memory, scale_of(2000, 3000)), "a") == [768_614_336_404_564_652]
  expect held(start(saved, memory, scale_of(max_ticks, max_ticks)), "a") == [(1 << 60) + 1]
}

test "a scale whose two numbers are equal changes nothing" (ticks: Length) {
  memory: Memory? = each(none, 3)
  expect start(two_kinds(memory), memory, scale_of(ticks, ticks)).save() == two_kinds(memory)
}

test "learning that's refused with no scale is refused with one, for the same reason" {
  saved = two_kinds(none)
  cases: List<(Text, Memory?)> = [
    (saved[..saved.size - 1], none),
    (saved.replace("7", "0"), none),
    (saved, 3),
    (saved.replace(`"b"`, `"a"`), none),
    // Scaling these down first would hide what's wrong with them.
    (saved.replace("10", "1"), none),
    (saved.replace(`"count":2`, `"count":0`), none),
    (saved.replace("7", "{(1 << 61) + 1}"), none),
    (saved_after([7, 1], 2).replace("7", "{1 << 61}"), 1),
  ]

  scale = each(scale_of(1000, 1), scale_of(1, 1000))
  for (bad, memory) in cases {
    expect refusal(bad, memory) is some(reason) and refusal(bad, memory, scale) == reason
  }
}

test "a kind's scaled sizes can add up to 2^61 and no more, and a whole clock still fits after" {
  memory: Memory? = each(none, 3)
  saved = saved_after([1, 3], memory)
  for ticks in [(1 << 59) + 1, max_ticks] {
    expect start(saved, memory, scale_of(ticks, 1)) fails :too_much_work
  }

  // The total would scale to just 2^61, but each size is rounded up.
  expect start(saved_after([1, 2], memory), memory, scale_of(1 << 61, 3)) fails :too_much_work

  var scheduler = start(saved, memory, scale_of(1 << 59, 1)), now = 0
  finishes(edit scheduler, edit now, "a", [max_ticks])
  expect held(scheduler, "a") == [1 << 59, 3 << 59, max_ticks]
}

test "a task that the memory drops can't make a scale too large" {
  saved = saved_after([1 << 60, 1], each(2, 3))
  ticks = each(4, 1000)
  expect held(start(saved, 1, scale_of(ticks, 1)), "a") == [ticks]
  expect start(saved, 2, scale_of(ticks, 1)) fails :too_much_work
}

test "a huge count is scaled at once" {
  saved = saved_after([1, 3], none).replace(`"count":1`, "\"count\":{1 << 59}")
  expect start(saved, scale: scale_of(1, 3)).histogram("a").count(1) == 1 << 60
  expect start(saved, scale: scale_of(max_ticks, max_ticks - 1)) fails :too_much_work
}

// Small numbers are as likely as huge ones.
fn draw_ticks(edit rng: random.Rng, most_bits: Int) -> Int {
  1 + rng.below((2 << rng.below(most_bits)) - 1)
}

test "at any scale, the tasks are held exactly and safely, or are too much work" (seed: u32) {
  var rng = random.new(seed)
  sizes = List.filled_by(rng.below(5), _ => draw_ticks(edit rng, 59))
  new_ticks = draw_ticks(edit rng, 62)
  scale = scale_of(new_ticks, draw_ticks(edit rng, 62))
  memories: List<(Memory?, Memory?)> = [(none, none), (4, none), (4, 2)]
  for (saved_memory, memory) in memories {
    saved = saved_after(sizes, saved_memory)
    kept = sizes.last_items(memory else sizes.size)
    expected = kept.map(size => plain_scaled(size, scale.new_ticks, scale.saved_ticks))
    if expected.sum() > 1 << 61 {
      expect start(saved, memory, scale) fails :too_much_work

      // Only the scale is at fault, so the message has to point to it.
      expect refusal(saved, memory) is none
      expect refusal(saved, memory, scale) is some(reason) and "{reason}".contains("scale")
      continue
    }

    var scheduler = start(saved, memory, scale), now = 0
    expect held(scheduler, "a") == expected.map(size => Int(size)).sorted()
    finishes(edit scheduler, edit now, "a", [max_ticks, 0, 0])
  }
}
