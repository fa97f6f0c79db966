// The ranges of the package's numbers.

// This is half of what an Int holds, so two times can always be added. In nanoseconds it's 146
// years.
pub const max_ticks = (1 << 62) - 1

// A time or a length of time, in whatever unit the caller's clock counts.
pub type Ticks = Int where 0 <= it <= max_ticks

// A length of time that can't be zero, such as a job's size or a turn.
pub type Length = Int where 1 <= it <= max_ticks

// How many of each kind's finished tasks a scheduler holds.
pub type Memory = Int where 1 <= it <= max_ticks

// The most that one kind's saved sizes can add up to, before or after they're scaled. A whole clock
// of new work then still fits in an Int, with room for the tasks that were too quick for the clock.
pub const max_saved_work = 1 << 61

// The same limit, as the claims state it. Its figure is written out again so that a slip in either
// one fails a proof.
pub spec fn claimed_work_limit() -> Int { 1 << 61 }

// A kind's total work can't overflow until a scheduler has had more tasks than this. Saved work and
// a whole clock of new work leave room for a tick from each.
pub spec fn claimed_task_limit() -> Int { 1 << 61 }
