// What several files of tests share.

import random
import ./histogram { Histogram }
import ./limits { Memory, max_ticks }
import ./refusals { BadLearning }
import ./scale { Scale, unscaled }
import ./scheduler { Scheduler }
import ./simulation { Job }

pub type SmallSize = Int where 1 <= it <= 12
pub type SmallTurn = Int where 1 <= it <= 4
pub type SmallLimit = Int where 0 <= it <= 200

// A few dozen tasks can fill it.
pub type SmallMemory = Int where 1 <= it <= 20

// This is for longer runs. Past 16 and again past 32, a table is rebuilt less often.
pub type MediumMemory = Int where 1 <= it <= 50

// Submits, runs and finishes a task of each size, one after another.
pub fn finishes<Kind: Key + Copy + Owned>(
  edit scheduler: Scheduler<Kind>,
  edit now: Int,
  kind: Kind,
  sizes: [Int],
) {
  for size in sizes {
    id = scheduler.submit(kind, now)
    expect scheduler.dispatch(now) == id
    now += size
    scheduler.finish(now)
  }
}

// Returns the size of each task, from the smallest to the largest.
pub fn sizes_in(histogram: Histogram) -> List<Int> {
  histogram.bins().flat_map(bin => List.filled(bin.count, bin.size))
}

pub fn held<Kind: Key + Copy + Owned>(scheduler: Scheduler<Kind>, kind: Kind) -> List<Int> {
  sizes_in(scheduler.histogram(kind))
}

// Returns what's saved after kind "a" has finished these sizes.
pub fn saved_after(sizes: [Int], memory: Memory?) -> Text {
  var scheduler = Scheduler<Text>.new(max_ticks, memory), now = 0
  finishes(edit scheduler, edit now, "a", sizes)
  scheduler.save()
}

pub fn start(saved: [u8], memory: Memory? = none, scale: Scale = unscaled) -> Scheduler<Text> {
  Scheduler<Text>.from_saved(saved, max_ticks, memory, scale)
}

pub fn refusal(saved: Str, memory: Memory?, scale: Scale = unscaled) -> BadLearning? {
  _ = start(saved, memory, scale) catch reason { return reason }
  none
}

// The first two teach the scheduler. Then a check arrives behind two reports.
pub fn five_jobs() -> List<Job<Text>> {
  [
    Job { kind: "check", arrival: 0, size: 2 },
    Job { kind: "report", arrival: 2, size: 6 },
    Job { kind: "report", arrival: 10, size: 6 },
    Job { kind: "report", arrival: 10, size: 6 },
    Job { kind: "check", arrival: 11, size: 2 },
  ]
}

// The jobs are in no order. The server is sometimes idle, and sometimes far behind.
pub fn draw_jobs(seed: u32, unit: Int) -> List<Job<Int>> {
  var rng = random.new(seed)
  kind_count = 1 + rng.below(12)
  span = 1 + rng.below(400)
  List.filled_by(rng.below(60), _ => Job<Int> {
    kind: rng.below(kind_count) - 3,
    arrival: rng.below(span * unit),
    size: 1 + rng.below(12 * unit),
  })
}
