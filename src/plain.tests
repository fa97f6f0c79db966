// Slow, obvious versions for the tests to compare against. They call none of the package's code.

pub data Ratio { finishes: Int, work: Int }

pub fn Ratio.exceeds(self, other: Ratio) -> Bool {
  i128(@finishes) * other.work > i128(other.finishes) * @work
}

pub fn Ratio.equals(self, finishes: Int, work: Int) -> Bool {
  i128(@finishes) * work == i128(finishes) * @work
}

// The Gittins index by its definition: the best chance of finishing for each tick of further work,
// over the given points at which one could stop.
pub fn best_ratio(sizes: [Int], service: Int, stops: [Int]) -> Ratio {
  survivors = sizes.filter(size => size > service)
  if survivors.is_empty() { return Ratio { finishes: 1, work: service + 1 } }

  var best = Ratio { finishes: 0, work: 1 }
  for stop in stops.filter(point => point > service) {
    ratio = Ratio {
      finishes: survivors.count(size => size <= stop),
      work: survivors.sum(size => min(size, stop) - service),
    }

    if ratio.exceeds(best) { best = ratio }
  }

  best
}

// Tries stopping at every tick.
pub fn plain_index(sizes: [Int], service: Int) -> Ratio {
  best_ratio(sizes, service, List.filled_by(sizes.max() else 0, tick => tick + 1))
}
