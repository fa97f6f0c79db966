// One kind's tasks as they're saved, and how a start checks and scales them.

import ./histogram { Bin, are_in_order, count_in }
import ./limits { Memory, claimed_work_limit, max_saved_work }
import ./refusals { BadLearning }
import ./scale { Scale, keeps_order }

// A scheduler with a memory saves each task's size, oldest first. Those are never run together into
// counts, so a small file can't ask for a huge amount of memory. One without a memory saves its
// bins, smallest first.
pub type SavedTasks = sizes(List<Int>) | bins(List<Bin>)

// A save could have written them. This doesn't depend on the new scheduler's memory or scale.
pub spec fn SavedTasks.are_valid(self) -> Bool {
  match self {
    :sizes(sizes) => are_valid_sizes(sizes)
    :bins(bins) => are_valid_bins(bins)
  }
}

spec fn are_valid_sizes(sizes: [Int]) -> Bool {
  (every size in sizes { size >= 1 }) and sizes.sum() <= claimed_work_limit()
}

spec fn are_valid_bins(bins: [Bin]) -> Bool {
  are_in_order(bins) and bins.sum(bin => bin.size * bin.count) <= claimed_work_limit()
}

// The total work of the tasks that this memory keeps, once they're scaled.
pub spec fn SavedTasks.scaled_work(self, memory: Int?, scale: Scale) -> Int {
  claim if @are_valid() and scale.new_ticks == scale.saved_ticks { result <= claimed_work_limit() }

  match self {
    :sizes(sizes) => scale.sizes(newest(sizes, memory else sizes.size)).sum()
    :bins(bins) => scale.work(bins)
  }
}

// The last `count` sizes, or all of them if there are fewer.
pub spec fn newest(sizes: [Int], count: Int) -> [Int] {
  if 0 <= count < sizes.size { sizes[sizes.size - count..] } else { sizes }
}

pub fn SavedTasks.check(self) fails BadLearning {
  claim succeeds == @are_valid()

  match self {
    :sizes(sizes) => check_sizes(sizes)
    :bins(bins) => check_bins(bins)
  }
}

fn check_sizes(sizes: [Int]) fails BadLearning {
  claim succeeds == are_valid_sizes(sizes)

  var work = 0
  for size in sizes { work = work_with(work, size, 1) }
}

fn check_bins(bins: [Bin]) fails BadLearning {
  claim succeeds == are_valid_bins(bins)

  var work = 0
  for at, bin in bins {
    invariant are_valid_bins(bins[..at]) and work == bins[..at].sum(done => done.size * done.count)

    work = work_with(work, bin.size, bin.count)
    if at > 0 and bin.size <= bins[at - 1].size {
      fail BadLearning.malformed("a kind's bins aren't in rising order of size")
    }
  }
}

// Adds `count` tasks of one size to a kind's total work.
fn work_with(work: Int, size: Int, count: Int) -> Int fails BadLearning {
  if size < 1 { fail :size_below_one }
  if count < 1 { fail :count_below_one }
  total = work + i128(size) * count
  if total > max_saved_work { fail :too_much_work }
  Int(total)
}

// Returns the tasks that this memory keeps, at their scaled sizes, or fails if they're too much
// work. The rest aren't scaled, so one that's dropped can't make a scale too large.
pub fn SavedTasks.scaled(self, memory: Memory?, scale: Scale) -> SavedTasks fails BadLearning {
  proved require @are_valid()
  claim succeeds == (@scaled_work(memory, scale) <= claimed_work_limit())
  claim if succeeds { result.are_valid() }
  claim never panics

  match self {
    :sizes(sizes) => :sizes(scale_sizes(sizes.last_items(memory else sizes.size), scale))
    :bins(bins) => :bins(scale_bins(bins, scale))
  }
}

fn scale_sizes(sizes: [Int], scale: Scale) -> List<Int> fails BadLearning {
  proved require every size in sizes { size >= 1 }
  claim succeeds == (scale.sizes(sizes).sum() <= claimed_work_limit())
  claim if succeeds { result == scale.sizes(sizes) and are_valid_sizes(result) }
  claim never panics

  // So a size that an Int can't hold is too much work by itself.
  prove every size in scale.sizes(sizes) { 1 <= size }
  scaled = sizes.map(size => scale.apply(size) else fail BadLearning.too_much_work)
  prove scaled == scale.sizes(sizes)
  check_sizes(scaled)
  scaled
}

// Scaling keeps the bins in order, so sizes that become equal are neighbors.
fn scale_bins(bins: [Bin], scale: Scale) -> List<Bin> fails BadLearning {
  proved require are_valid_bins(bins)
  claim succeeds == (scale.work(bins) <= claimed_work_limit())
  claim if succeeds {
    are_valid_bins(result) and every size: Int { count_in(result, size) == scale.count(bins, size) }
  }

  claim never panics

  var scaled = List<Bin>()
  for at, bin in bins {
    invariant are_in_order(scaled)
    invariant if scaled.last() is some(top) { at > 0 and top.size == scale.size(bins[at - 1].size) }
    invariant scaled.sum(done => done.count) <= bins[..at].sum(done => done.size * done.count)
    invariant scaled.sum(done => done.size * done.count) == scale.work(bins[..at])
    invariant every other: Int { count_in(scaled, other) == scale.count(bins[..at], other) }

    proof keeps_order(scale, bins[max(at - 1, 0)].size, bin.size)
    size = scale.apply(bin.size) else fail :too_much_work
    if edit scaled.last() is some(last) and last.size == size {
      last.count += bin.count
    } else {
      scaled.push(Bin { size, count: bin.count })
    }
  }

  check_bins(scaled)
  scaled
}
