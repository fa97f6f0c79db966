// A preemptive scheduler that learns how long each kind of task tends to run, and favors the tasks
// that are most likely to finish soon.

pub module

import ./src/histogram
import ./src/index
import ./src/index_table
import ./src/scheduler

pub type Scheduler<Kind: Key + Copy + Owned> = scheduler.Scheduler<Kind>
pub type Misuse = scheduler.Misuse
pub type Ticks = scheduler.Ticks
pub const max_ticks = scheduler.max_ticks

pub type Index = index.Index
pub type IndexTable = index_table.IndexTable

pub type Histogram = histogram.Histogram
pub type Bin = histogram.Bin
pub type TooMuchWork = histogram.TooMuchWork
