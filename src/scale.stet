// Converts saved sizes to the ticks of another clock or server.

import ./histogram { Bin, count_in }
import ./limits { Length, claimed_work_limit }

// What took `saved_ticks` in the run that saved it takes `new_ticks` now.
pub data Scale { new_ticks: Length, saved_ticks: Length }

pub const unscaled = Scale { new_ticks: 1, saved_ticks: 1 }

// Returns the size in new ticks, rounded up, or none if that's more than an Int holds.
internal fn Scale.apply(self, size: Int) -> Int? {
  proved require size >= 1
  claim if result is some(scaled) {
    scaled == @size(size)
  } else {
    @size(size) > claimed_work_limit()
  }

  claim never panics

  size.mul_div(@new_ticks, @saved_ticks, :ceiling)
}

internal fn Scale.is_one(self) -> Bool { @new_ticks == @saved_ticks }

// The fewest whole ticks that are at least size × new_ticks / saved_ticks.
internal spec fn Scale.size(self, size: Int) -> Int {
  opaque

  claim if size >= 1 { result >= 1 }
  claim if @new_ticks == @saved_ticks { result == size }

  (size * @new_ticks).ceil_div(@saved_ticks)
}

internal spec fn Scale.sizes(self, sizes: [Int]) -> [Int] {
  claim if @new_ticks == @saved_ticks { result == sizes }

  sizes.map(size => @size(size))
}

// How many of the bins' tasks have this size once they're scaled.
internal spec fn Scale.count(self, bins: [Bin], size: Int) -> Int {
  claim if @new_ticks == @saved_ticks { result == count_in(bins, size) }

  bins.sum(bin => if @size(bin.size) == size { bin.count } else { 0 })
}

// The total work of the bins' tasks once they're scaled.
internal spec fn Scale.work(self, bins: [Bin]) -> Int {
  bins.sum(bin => @size(bin.size) * bin.count)
}

// A scale never makes a shorter task look longer than a longer one.
internal proof fn keeps_order(scale: Scale, shorter: Int, longer: Int) {
  claim if shorter <= longer { scale.size(shorter) <= scale.size(longer) }
}
