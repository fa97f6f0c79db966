// What's been learned about one kind of task.

import ./histogram { Histogram, TooMuchWork }
import ./index_table { IndexTable }

// A kind's table is rebuilt when its histogram has grown by one part in this many.
const relearn_share = 16

// The table was built from the first `learned_count` tasks.
pub type Record {
  pub readonly histogram: Histogram,
  pub readonly table: IndexTable,
  pub readonly learned_count: Int,
}
  // The table is built from some of the kind's own tasks, and the rest are under a sixteenth as
  // many.
  claim @table.bins.sum(bin => bin.count) == @learned_count
  claim every bin in @table.bins { bin.count <= @histogram.count(bin.size) }
  claim @learned_count <= @histogram.task_count
  claim @histogram.task_count == 0 or 16 * @histogram.task_count < 17 * @learned_count

pub fn Record.new() -> Record {
  histogram = Histogram.new()
  Record { table: IndexTable(histogram), histogram, learned_count: 0 }
}

// Counts a task that finished after `size` ticks. Returns true if that rebuilt the table.
pub fn Record.learn(edit self, size: Int) -> Bool fails TooMuchWork {
  require size >= 1

  @histogram.add(size)
  if @histogram.task_count - @learned_count < @learned_count.ceil_div(relearn_share) {
    return false
  }

  @table = IndexTable(@histogram)
  @learned_count = @histogram.task_count
  true
}
