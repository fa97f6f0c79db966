// The ranges of the package's numbers.

// This is half of what an Int holds, so two times can always be added. In nanoseconds it's 146
// years.
pub const max_ticks = (1 << 62) - 1

// A time or a length of time, in whatever unit the caller's clock counts.
pub type Ticks = Int where 0 <= it <= max_ticks

// A length of time that can't be zero, such as a job's size or a turn.
pub type Length = Int where 1 <= it <= max_ticks

// How many of each kind's finished tasks a scheduler holds.
pub type Memory = Int where 1 <= it <= max_ticks
