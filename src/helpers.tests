// What the tests of a memory, of saving and of scales share.

import ./limits { Memory, max_ticks }
import ./refusals { BadLearning }
import ./scale { Scale, unscaled }
import ./scheduler { Scheduler }

// Submits, runs and finishes a task of each size, one after another.
pub fn finishes<Kind: Key + Copy + Owned>(
  edit scheduler: Scheduler<Kind>,
  edit now: Int,
  kind: Kind,
  sizes: [Int],
) {
  for size in sizes {
    id = scheduler.submit(kind, now)
    expect scheduler.dispatch(now) == id
    now += size
    scheduler.finish(now)
  }
}

// Returns the size of each task in the kind's histogram, from the smallest to the largest.
pub fn held<Kind: Key + Copy + Owned>(scheduler: Scheduler<Kind>, kind: Kind) -> List<Int> {
  scheduler.histogram(kind).bins().flat_map(bin => List.filled(bin.count, bin.size))
}

// Returns what's saved after kind "a" has finished these sizes.
pub fn saved_after(sizes: [Int], memory: Memory?) -> Text {
  var scheduler = Scheduler<Text>.new(max_ticks, memory), now = 0
  finishes(edit scheduler, edit now, "a", sizes)
  scheduler.save()
}

pub fn start(saved: [u8], memory: Memory? = none, scale: Scale = unscaled) -> Scheduler<Text> {
  Scheduler<Text>.from_saved(saved, max_ticks, memory, scale)
}

pub fn refusal(saved: Str, memory: Memory?, scale: Scale = unscaled) -> BadLearning? {
  _ = start(saved, memory, scale) catch reason { return reason }
  none
}
