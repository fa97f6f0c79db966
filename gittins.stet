// A preemptive scheduler that learns how long each kind of task tends to run, and favors the tasks
// that are most likely to finish soon.

pub module

import ./src/histogram
import ./src/index

pub type Index = index.Index

pub type Histogram = histogram.Histogram
pub type Bin = histogram.Bin
pub type TooMuchWork = histogram.TooMuchWork
