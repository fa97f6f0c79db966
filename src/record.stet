// What's been learned about one kind of task.

import ./histogram { Bin, Histogram, TooMuchWork, count_in }
import ./index_table { IndexTable }
import ./learning {
  are_sound_bins, are_sound_sizes, bins_suit, check_bins, check_sizes, scale_bins, scale_sizes,
  sizes_suit,
}
import ./limits { Memory, claimed_work_limit }
import ./refusals { BadLearning }
import ./scale { Scale }

// A table is rebuilt when the new tasks number one for every this many that it was built from.
const relearn_share = 16

// With a memory, `order` has the histogram's sizes, oldest first. The table was built from
// `table_task_count` tasks, and `new_count` have finished since. Only proofs see the last two
// fields, which are the sizes that it started with, if those had an order, and every size since.
pub type Record {
  pub readonly memory: Memory?,
  pub readonly histogram: Histogram,
  pub readonly order: Deque<Int>,
  pub readonly table: IndexTable,
  pub readonly table_task_count: Int,
  pub readonly new_count: Int,
  pub readonly inherited: ProofOnly<List<Int>>,
  pub readonly finished: ProofOnly<List<Int>>,
}
  // With a memory, the histogram is exactly the newest tasks.
  claim if @memory is some(memory) {
    @order.items() == newest(@inherited + @finished, memory) and @histogram.holds(@order.items())
  } else {
    @order.size == 0
  }
  claim every size in @order.items() { size >= 1 }
  // The table is built from the kind's own tasks, and those since are under a sixteenth as many.
  claim @table.bins.sum(bin => bin.count) == @table_task_count
  claim 0 <= @new_count <= @finished.size
  claim @histogram.task_count == 0 or 16 * @new_count < @table_task_count
  claim if @memory is some(memory) {
    then = newest(@inherited + @finished[..@finished.size - @new_count], memory)
    @table_task_count == then.size
      and every bin in @table.bins { bin.count == then.count_of(bin.size) }
  } else {
    @table_task_count + @new_count == @histogram.task_count
      and every bin in @table.bins { bin.count <= @histogram.count(bin.size) }
  }
  // Its work from earlier runs is within the limit on saved work.
  claim @histogram.total_work <= claimed_work_limit() + @finished.sum()
  claim every size in @finished { size >= 1 }

// The last `count` sizes, or all of them if there are fewer.
pub spec fn newest(sizes: [Int], count: Int) -> [Int] {
  if 0 <= count < sizes.size { sizes[sizes.size - count..] } else { sizes }
}

pub fn Record.new(memory: Memory?) -> Record {
  claim result.is_new(memory) and result.inherited.size == 0 and result.histogram.holds([])

  Record.start(memory, Histogram.new(), Deque(), proof_only([]))
}

// Starts from saved sizes, oldest first, and keeps as many of the newest as the memory allows. Only
// those are scaled, so one that's dropped can't make a scale too large.
pub fn Record.from_sizes(sizes: [Int], memory: Memory?, scale: Scale) -> Record fails BadLearning {
  claim succeeds == sizes_suit(sizes, memory, scale)
  claim if succeeds { result.is_new(memory) and result.starts_from(sizes, scale) }
  claim never panics

  check_sizes(sizes)
  kept = sizes.last_items(memory else sizes.size)
  if scale.is_one() { return Record.from_kept(kept, memory) }  // This only saves time.
  Record.from_kept(scale_sizes(kept, scale), memory)
}

fn Record.from_kept(kept: [Int], memory: Memory?) -> Record {
  proved require are_sound_sizes(kept) and kept.size <= (memory else kept.size)
  claim result.is_new(memory) and result.inherited == kept and result.histogram.holds(kept)
  claim never panics

  var histogram = Histogram.new()
  for at, size in kept {
    invariant histogram.holds(kept[..at])

    histogram.add(size) catch _ { panic("the sizes' total was checked") }
  }

  order = if memory is none { Deque<Int>() } else { Deque.of(copy kept) }
  Record.start(memory, histogram, order, proof_only(kept))
}

// Starts from saved bins. They have no order, so there can't be a memory.
pub fn Record.from_bins(bins: [Bin], scale: Scale) -> Record fails BadLearning {
  claim succeeds == bins_suit(bins, scale)
  claim if succeeds { result.is_new(none) and result.starts_from_bins(bins, scale) }
  claim never panics

  check_bins(bins)
  if scale.is_one() { return Record.from_sound_bins(bins) }  // This only saves time.
  Record.from_sound_bins(scale_bins(bins, scale))
}

fn Record.from_sound_bins(bins: [Bin]) -> Record {
  proved require are_sound_bins(bins)
  claim result.is_new(none)
  claim every size: Int { result.histogram.count(size) == count_in(bins, size) }
  claim never panics

  Record.start(none, Histogram.from_bins(bins), Deque(), proof_only([]))
}

fn Record.start(
  memory: Memory?,
  take histogram: Histogram,
  take order: Deque<Int>,
  inherited: ProofOnly<List<Int>>,
) -> Record {
  proved require histogram.total_work <= claimed_work_limit()
  proved require every size in order.items() { size >= 1 }
  proved require if memory is some(most) {
    order.items() == newest(inherited, most) and histogram.holds(order.items())
  } else {
    order.size == 0
  }

  Record {
    memory,
    table: IndexTable(histogram),
    table_task_count: histogram.task_count,
    histogram,
    order,
    new_count: 0,
    inherited,
    finished: proof_only([]),
  }
}

// Counts a task that finished after `size` ticks. Returns true if that rebuilt the table.
pub fn Record.learn(edit self, size: Int) -> Bool fails TooMuchWork {
  require size >= 1
  claim fails == (old @histogram.total_work + size > Int.max_value())
  claim @memory == old @memory and @inherited == old @inherited
  claim if succeeds { @finished == old @finished + [size] }
  claim if succeeds {
    every other: Int {
      @histogram.count(other)
        == (old @histogram).count(other) + Int(other == size) - Int((old self).forgets_next(other))
    }
  }

  claim if succeeds {
    result == (16 * (old @new_count + 1) >= old @table_task_count)
  }

  claim if succeeds and result { @is_fresh() }
  claim if succeeds and not result {
    identical(@table, old @table)
      and @table_task_count == old @table_task_count
      and @new_count == old @new_count + 1
  }

  claim never panics
  claim terminates

  @histogram.add(size)
  @finished = proof_only(@finished + [size])
  if @memory is some(memory) {
    spec held = @order.items()
    if @order.size == memory and @order.pop_front() is some(oldest) {
      prove held.sum() == oldest + @order.items().sum()
      @histogram.remove(oldest)
    }

    prove @histogram.total_work == @order.items().sum() + size
    @order.push_back(size)
    prove @histogram.holds(@order.items())
  }

  @new_count += 1
  if @new_count < @table_task_count.ceil_div(relearn_share) { return false }

  @table = IndexTable(@histogram)
  @table_task_count = @histogram.task_count
  @new_count = 0
  true
}

// Returns true if the next task to be learned will push this size out.
pub spec fn Record.forgets_next(self, size: Int) -> Bool {
  @order.size == @memory and @order.items().first() == size
}

// The table is built from the whole histogram, as it is now.
pub spec fn Record.is_fresh(self) -> Bool {
  @histogram.has_bins(@table.bins)
    and @table_task_count == @histogram.task_count
    and @new_count == 0
}

// It has this memory and a fresh table, and none of its tasks are from this run.
pub spec fn Record.is_new(self, memory: Memory?) -> Bool {
  @memory == memory and @is_fresh() and @finished.size == 0
}

// It holds the newest of these saved sizes that its memory allows, each at its scaled size.
pub spec fn Record.starts_from(self, sizes: [Int], scale: Scale) -> Bool {
  @inherited == scale.sizes(newest(sizes, @memory else sizes.size)) and @histogram.holds(@inherited)
}

// It holds the tasks in these saved bins, each at its scaled size.
pub spec fn Record.starts_from_bins(self, bins: [Bin], scale: Scale) -> Bool {
  every size: Int { @histogram.count(size) == scale.count(bins, size) }
}

pub spec fn Record.is_counted_by(self, bins: [Bin]) -> Bool {
  @histogram.has_bins(bins) and bins.sum(bin => bin.size * bin.count) == @histogram.total_work
}
