// Converts saved sizes to the ticks of another clock or server.

import ./simulation { Length }

// What took `saved_ticks` in the run that saved it takes `new_ticks` now.
pub data Scale { new_ticks: Length, saved_ticks: Length }

pub const unscaled = Scale { new_ticks: 1, saved_ticks: 1 }

// Returns the size in new ticks, rounded up, or none if that's more than an Int holds.
internal fn Scale.apply(self, size: Int) -> Int? {
  size.mul_div(@new_ticks, @saved_ticks, :ceiling)
}

internal fn Scale.is_one(self) -> Bool { @new_ticks == @saved_ticks }
