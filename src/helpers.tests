// What the tests of a memory and of saving share.

import ./scheduler { Scheduler }

// Submits, runs and finishes a task of each size, one after another.
pub fn finishes<Kind: Key + Copy + Owned>(
  edit scheduler: Scheduler<Kind>,
  edit now: Int,
  kind: Kind,
  sizes: [Int],
) {
  for size in sizes {
    id = scheduler.submit(kind, now)
    expect scheduler.dispatch(now) == id
    now += size
    scheduler.finish(now)
  }
}

// Returns the size of each task in the kind's histogram, from the smallest to the largest.
pub fn held<Kind: Key + Copy + Owned>(scheduler: Scheduler<Kind>, kind: Kind) -> List<Int> {
  scheduler.histogram(kind).bins().flat_map(bin => List.filled(bin.count, bin.size))
}
