// What's been learned about one kind of task.

import ./histogram { Histogram, TooMuchWork }
import ./index_table { IndexTable }
import ./limits { Memory, claimed_work_limit }
import ./refusals { BadLearning }
import ./saved_tasks { SavedTasks, newest }
import ./scale { Scale, unscaled }

// A table is rebuilt when the new tasks number one for every this many that it was built from.
const relearn_share = 16

// With a memory, `order` has the histogram's sizes, oldest first. The table was built from
// `table_task_count` tasks, and `new_count` have finished since. Only proofs see the last two
// fields, which are the sizes that it started with, if those had an order, and every size since.
pub type Record {
  pub readonly memory: Memory?,
  pub readonly histogram: Histogram,
  pub readonly order: Deque<Int>,
  pub readonly table: IndexTable,
  pub readonly table_task_count: Int,
  pub readonly new_count: Int,
  pub readonly inherited: ProofOnly<List<Int>>,
  pub readonly finished: ProofOnly<List<Int>>,
}
  // With a memory, the histogram is exactly the newest tasks.
  claim if @memory is some(memory) {
    @order.items() == newest(@inherited + @finished, memory) and @histogram.holds(@order.items())
  } else {
    @order.size == 0
  }
  claim every size in @order.items() { size >= 1 }
  // The table is built from the kind's own tasks, and those since are under a sixteenth as many.
  claim @table.bins.sum(bin => bin.count) == @table_task_count
  claim 0 <= @new_count <= @finished.size
  claim @histogram.task_count == 0 or 16 * @new_count < @table_task_count
  claim if @memory is some(memory) {
    then = newest(@inherited + @finished[..@finished.size - @new_count], memory)
    @table_task_count == then.size
      and every bin in @table.bins { bin.count == then.count_of(bin.size) }
  } else {
    @table_task_count + @new_count == @histogram.task_count
      and every bin in @table.bins { bin.count <= @histogram.count(bin.size) }
  }
  // Its work from earlier runs is within the limit on saved work.
  claim @histogram.total_work <= claimed_work_limit() + @finished.sum()
  claim every size in @finished { size >= 1 }

// Starts with no tasks.
pub fn Record.new(memory: Memory?) -> Record {
  claim result.is_new(memory) and result.inherited.size == 0 and result.histogram.holds([])

  histogram = Histogram.new()
  Record {
    memory,
    table: IndexTable(histogram),
    table_task_count: 0,
    histogram,
    order: Deque(),
    new_count: 0,
    inherited: proof_only([]),
    finished: proof_only([]),
  }
}

// Starts from tasks that were read from a file, and so have to be checked. Bins have no order to
// forget tasks in, so with those there can't be a memory.
pub fn Record.from_saved(tasks: SavedTasks, memory: Memory?, scale: Scale) -> Record
    fails BadLearning {
  require memory is none or tasks is :sizes(_)
  claim succeeds == (tasks.are_valid() and tasks.scaled_work(memory, scale) <= claimed_work_limit())
  claim if succeeds { result.is_new(memory) and result.starts_from(tasks, scale) }
  claim never panics

  tasks.check()
  if scale.is_one() { return Record.holding(tasks, memory) }  // This only saves time.
  Record.holding(tasks.scaled(memory, scale), memory)
}

// Builds a record of tasks that are known to be valid, or of the newest that the memory allows.
fn Record.holding(tasks: SavedTasks, memory: Memory?) -> Record {
  proved require tasks.are_valid() and (memory is none or tasks is :sizes(_))
  claim result.is_new(memory) and result.starts_from(tasks, unscaled)
  claim never panics

  in_order = if tasks is :sizes(sizes) { sizes.last_items(memory else sizes.size) } else { [] }
  histogram = match tasks {
    :sizes(_) => Histogram.from_sizes(in_order)
    :bins(bins) => Histogram.from_bins(bins)
  }

  Record {
    memory,
    table: IndexTable(histogram),
    table_task_count: histogram.task_count,
    histogram,
    order: if memory is none { Deque() } else { Deque.of(copy in_order) },
    new_count: 0,
    inherited: proof_only(in_order),
    finished: proof_only([]),
  }
}

pub fn Record.to_saved(self) -> SavedTasks {
  claim @is_saved_as(result)

  if @memory is none { :bins(@histogram.bins()) } else { :sizes(@order.map(size => size)) }
}

// Counts a task that finished after `size` ticks. Returns true if that rebuilt the table.
pub fn Record.learn(edit self, size: Int) -> Bool fails TooMuchWork {
  require size >= 1
  claim fails == (old @histogram.total_work + size > Int.max_value())
  claim @memory == old @memory and @inherited == old @inherited
  claim if succeeds { @finished == old @finished + [size] }
  claim if succeeds {
    every other: Int {
      @histogram.count(other)
        == (old @histogram).count(other) + Int(other == size) - Int((old self).forgets_next(other))
    }
  }

  claim if succeeds {
    result == (16 * (old @new_count + 1) >= old @table_task_count)
  }

  claim if succeeds and result { @is_fresh() }
  claim if succeeds and not result {
    identical(@table, old @table)
      and @table_task_count == old @table_task_count
      and @new_count == old @new_count + 1
  }

  claim never panics
  claim terminates

  @histogram.add(size)
  @finished = proof_only(@finished + [size])
  if @memory is some(memory) {
    spec held = @order.items()
    if @order.size == memory and @order.pop_front() is some(oldest) {
      prove held.sum() == oldest + @order.items().sum()
      @histogram.remove(oldest)
    }

    prove @histogram.total_work == @order.items().sum() + size
    @order.push_back(size)
    prove @histogram.holds(@order.items())
  }

  @new_count += 1
  if @new_count < @table_task_count.ceil_div(relearn_share) { return false }

  @table = IndexTable(@histogram)
  @table_task_count = @histogram.task_count
  @new_count = 0
  true
}

// Returns true if the next task to be learned will push this size out.
pub spec fn Record.forgets_next(self, size: Int) -> Bool {
  @order.size == @memory and @order.items().first() == size
}

// The table is built from the whole histogram, as it is now.
pub spec fn Record.is_fresh(self) -> Bool {
  @histogram.has_bins(@table.bins)
    and @table_task_count == @histogram.task_count
    and @new_count == 0
}

// It has this memory and a fresh table, and none of its tasks are from this run.
pub spec fn Record.is_new(self, memory: Memory?) -> Bool {
  @memory == memory and @is_fresh() and @finished.size == 0
}

// It holds these saved tasks, or the newest that its memory allows, each at its scaled size.
pub spec fn Record.starts_from(self, tasks: SavedTasks, scale: Scale) -> Bool {
  match tasks {
    :sizes(sizes) => @inherited == scale.sizes(newest(sizes, @memory else sizes.size))
      and @histogram.holds(@inherited)
    :bins(bins) => every size: Int { @histogram.count(size) == scale.count(bins, size) }
  }
}

// These are just the tasks that it holds, and they're in order if it has a memory.
pub spec fn Record.is_saved_as(self, tasks: SavedTasks) -> Bool {
  match tasks {
    :sizes(sizes) => @memory is not none and sizes == @order.items()
    :bins(bins) => @memory is none
      and @histogram.has_bins(bins)
      and bins.sum(bin => bin.size * bin.count) == @histogram.total_work
  }
}
