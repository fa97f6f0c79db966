// A preemptive scheduler that learns how long each kind of task tends to run, and favors the tasks
// that are most likely to finish soon.

pub module

import json { Json }
import ./src/comparison
import ./src/histogram
import ./src/index
import ./src/index_table
import ./src/limits
import ./src/refusals
import ./src/scale { unscaled }
import ./src/scheduler
import ./src/simulation

pub type Scheduler<Kind: Key + Copy + Owned> = scheduler.Scheduler<Kind>
pub type Misuse = refusals.Misuse
pub type BadLearning = refusals.BadLearning
pub type CannotSave = refusals.CannotSave
pub type Scale = scale.Scale

pub type Ticks = limits.Ticks
pub type Length = limits.Length
pub type Memory = limits.Memory
pub const max_ticks = limits.max_ticks

pub type Index = index.Index
pub type IndexTable = index_table.IndexTable

pub type Histogram = histogram.Histogram
pub type Bin = histogram.Bin
pub type TooMuchWork = histogram.TooMuchWork

pub type Job<Kind: Key + Copy + Owned> = simulation.Job<Kind>
pub type Delay = simulation.Delay
pub type ClockOverflow = simulation.ClockOverflow
pub type Comparison<Kind: Key + Copy + Owned> = comparison.Comparison<Kind>
pub type Outcome<Kind: Key + Copy + Owned> = comparison.Outcome<Kind>
pub type Waits = comparison.Waits

// Plays the jobs on one simulated server, once under a scheduler that starts out knowing nothing
// and once under round-robin. In both, a task keeps the server for `turn` ticks or until it's done.
// The jobs can be in any order. `memory` is the scheduler's.
pub fn compare<Kind: Key + Copy + Owned>(
  jobs: [Job<Kind>],
  waiting_limit: Ticks,
  turn: Length = 1,
  memory: Memory? = none,
) -> Comparison<Kind> fails ClockOverflow {
  claim fails == simulation.outlast_the_clock(jobs)

  // The totals, overall and by kind, are those of the jobs' delays. The delays are only tested.
  claim if succeeds {
    result.gittins.sums_up(jobs) and result.round_robin.sums_up(jobs)
  }

  comparison.compare(jobs, Scheduler<Kind>.new(waiting_limit, memory), turn)
}

// Does the same under a scheduler that starts from what `Scheduler.save` returned. The scale
// applies to the saved sizes, and not to the jobs, the limit or the turn.
pub fn compare_from_saved<Kind: Json + Key + Copy + Owned>(
  saved: [u8],
  jobs: [Job<Kind>],
  waiting_limit: Ticks,
  turn: Length = 1,
  memory: Memory? = none,
  scale: Scale = unscaled,
) -> Comparison<Kind> fails BadLearning | ClockOverflow {
  claim if succeeds {
    result.gittins.sums_up(jobs) and result.round_robin.sums_up(jobs)
  }

  comparison.compare(jobs, Scheduler<Kind>.from_saved(saved, waiting_limit, memory, scale), turn)
}
