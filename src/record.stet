// What's been learned about one kind of task.

import ./histogram { Bin, Histogram, TooMuchWork }
import ./index_table { IndexTable }
import ./learning { BadLearning, check_bins, check_sizes }
import ./scheduler { Memory }

// A table is rebuilt when the new tasks number one for every this many that it was built from.
const relearn_share = 16

// With a memory, `order` has the histogram's sizes, oldest first. The table was built from
// `learned_count` tasks, and `new_count` have finished since. Only proofs see the last two fields,
// which are the saved sizes that it started from, if those had an order, and every size since.
pub type Record {
  pub readonly memory: Memory?,
  pub readonly histogram: Histogram,
  pub readonly order: Deque<Int>,
  pub readonly table: IndexTable,
  pub readonly learned_count: Int,
  pub readonly new_count: Int,
  pub readonly inherited: ProofOnly<List<Int>>,
  pub readonly finished: ProofOnly<List<Int>>,
}
  // With a memory, the histogram is exactly the newest tasks.
  claim if @memory is some(memory) {
    @order.items() == newest(@inherited + @finished, memory) and @histogram.holds(@order.items())
  } else {
    @order.size == 0
  }
  // The table is built from the kind's own tasks, and those since are under a sixteenth as many.
  claim @table.bins.sum(bin => bin.count) == @learned_count
  claim 0 <= @new_count <= @finished.size
  claim @histogram.task_count == 0 or 16 * @new_count < @learned_count
  claim if @memory is some(memory) {
    then = newest(@inherited + @finished[..@finished.size - @new_count], memory)
    @learned_count == then.size
      and every bin in @table.bins { bin.count == then.count_of(bin.size) }
  } else {
    @learned_count + @new_count == @histogram.task_count
      and every bin in @table.bins { bin.count <= @histogram.count(bin.size) }
  }

// The last `count` sizes, or all of them if there are fewer.
pub spec fn newest(sizes: [Int], count: Int) -> [Int] {
  if 0 <= count < sizes.size { sizes[sizes.size - count..] } else { sizes }
}

pub fn Record.new(memory: Memory?) -> Record {
  Record.start(memory, Histogram.new(), Deque(), proof_only([]))
}

// Starts from saved sizes, oldest first, and keeps as many of the newest as the memory allows.
pub fn Record.from_sizes(sizes: [Int], memory: Memory?) -> Record fails BadLearning {
  check_sizes(sizes)
  kept = sizes.last_items(memory else sizes.size)
  var histogram = Histogram.new()
  for size in kept {
    histogram.add(size) catch _ { panic("the sizes' total was checked") }
  }

  order = if memory is none { Deque<Int>() } else { Deque.of(copy kept) }
  Record.start(memory, histogram, order, proof_only(sizes))
}

// Starts from saved bins. They have no order, so there can't be a memory.
pub fn Record.from_bins(bins: [Bin]) -> Record fails BadLearning {
  check_bins(bins)
  Record.start(none, Histogram.from_bins(bins), Deque(), proof_only([]))
}

fn Record.start(
  memory: Memory?,
  take histogram: Histogram,
  take order: Deque<Int>,
  inherited: ProofOnly<List<Int>>,
) -> Record {
  Record {
    memory,
    table: IndexTable(histogram),
    learned_count: histogram.task_count,
    histogram,
    order,
    new_count: 0,
    inherited,
    finished: proof_only([]),
  }
}

// Counts a task that finished after `size` ticks. Returns true if that rebuilt the table.
pub fn Record.learn(edit self, size: Int) -> Bool fails TooMuchWork {
  require size >= 1

  @histogram.add(size)
  @finished = proof_only(@finished + [size])
  if @memory is some(memory) {
    if @order.size == memory and @order.pop_front() is some(oldest) { @histogram.remove(oldest) }
    @order.push_back(size)
  }

  @new_count += 1
  if @new_count < @learned_count.ceil_div(relearn_share) { return false }

  @table = IndexTable(@histogram)
  @learned_count = @histogram.task_count
  @new_count = 0
  true
}

// Returns true if the next task to be learned will push this size out.
pub spec fn Record.forgets_next(self, size: Int) -> Bool {
  @order.size == @memory and @order.items().first() == size
}

// The table is built from the whole histogram, as it is now.
pub spec fn Record.is_fresh(self) -> Bool {
  @histogram.has_bins(@table.bins) and @learned_count == @histogram.task_count and @new_count == 0
}
