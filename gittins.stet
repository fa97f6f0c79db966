// A preemptive scheduler that learns how long each kind of task tends to run, and favors the tasks
// that are most likely to finish soon.

pub module

import ./src/histogram
import ./src/index
import ./src/index_table

pub type Index = index.Index
pub type IndexTable = index_table.IndexTable

pub type Histogram = histogram.Histogram
pub type Bin = histogram.Bin
pub type TooMuchWork = histogram.TooMuchWork
