// The sizes of one kind's finished tasks.

// `count` tasks each took `size` ticks.
pub data Bin { size: Int, count: Int }

// Each size has its own bin, so nothing is rounded, and a huge size costs no more than a small one.
pub type Histogram {
  counts: Map<Int, Int>,
  pub readonly task_count: Int,
  pub readonly total_work: Int,
}
  claim every size, count in @counts { size >= 1 and count >= 1 }
  claim @task_count == @counts.values().sum()
  claim @total_work == @counts.entry_list().sum(entry => entry.key * entry.value)

// A histogram's sizes have to add up to an Int, since an index's work can be their whole sum.
pub data TooMuchWork {}

TooMuchWork is Shown {
  fn text(self) -> Text {
    "the histogram's sizes would add up to more than an Int holds"
  }
}

pub fn Histogram.new() -> Histogram {
  claim every size: Int { result.count(size) == 0 }
  claim result.task_count == 0 and result.total_work == 0

  Histogram { counts: Map(), task_count: 0, total_work: 0 }
}

internal fn Histogram.from_sizes(sizes: [Int]) -> Histogram {
  proved require (every size in sizes { size >= 1 }) and sizes.sum() <= Int.max_value()
  claim result.holds(sizes)
  claim never panics

  var histogram = Histogram.new()
  for at, size in sizes {
    invariant histogram.holds(sizes[..at])

    histogram.add(size) catch _ { panic("the sizes' total was checked") }
  }

  histogram
}

internal fn Histogram.from_bins(bins: [Bin]) -> Histogram {
  proved require are_in_order(bins) and bins.sum(bin => bin.size * bin.count) <= Int.max_value()
  claim result.has_bins(bins) and result.total_work == bins.sum(bin => bin.size * bin.count)
  claim never panics

  var histogram = Histogram.new()
  for at, bin in bins {
    invariant histogram.has_bins(bins[..at])
    invariant histogram.total_work == bins[..at].sum(done => done.size * done.count)

    histogram.add_bin(bin)
  }

  histogram
}

fn Histogram.add_bin(edit self, bin: Bin) {
  proved require bin.size >= 1 and bin.count >= 1 and @count(bin.size) == 0
  proved require @total_work + bin.size * bin.count <= Int.max_value()
  claim @count(bin.size) == bin.count and @total_work == old @total_work + bin.size * bin.count
  claim every other: Int {
    other == bin.size or @count(other) == (old self).count(other)
  }

  claim never panics

  proof work_bounds_count(self)
  @total_work += bin.size * bin.count
  @task_count += bin.count
  @counts[bin.size] = bin.count
}

// Counts a task that finished after `size` ticks of service.
pub fn Histogram.add(edit self, size: Int) fails TooMuchWork {
  require size >= 1
  claim fails == (old @total_work + size > Int.max_value())
  claim if fails { identical(self, old self) }
  claim if succeeds { @count(size) == (old self).count(size) + 1 }
  claim every other: Int { other == size or @count(other) == (old self).count(other) }

  proof work_bounds_count(self)
  @total_work = @total_work.checked_add(size) else fail TooMuchWork {}
  @task_count += 1
  @counts.get_or_insert(size, 0) += 1
}

// Forgets one task of this size.
internal fn Histogram.remove(edit self, size: Int) {
  proved require @count(size) >= 1
  claim @count(size) == (old self).count(size) - 1
  claim @task_count == old @task_count - 1 and @total_work == old @total_work - size
  claim every other: Int { other == size or @count(other) == (old self).count(other) }

  @total_work -= size
  @task_count -= 1
  edit count = @counts[size]
  if count > 1 { count -= 1 } else { _ = @counts.swap_remove(size) }
}

// Returns how many tasks took exactly `size` ticks.
pub fn Histogram.count(self, size: Int) -> Int { @counts.get(size) else 0 }

// Returns the bins that aren't empty, from the smallest size to the largest.
pub fn Histogram.bins(self) -> List<Bin> {
  claim @has_bins(result)
  claim result.sum(bin => bin.count) == @task_count
  claim result.sum(bin => bin.size * bin.count) == @total_work

  var bins = @counts.map((size, count) => Bin { size, count })
  bins.sort_by_int(bin => bin.size)
  bins
}

// The histogram has a task for each size in the list, and no others.
pub spec fn Histogram.holds(self, sizes: [Int]) -> Bool {
  @task_count == sizes.size
    and @total_work == sizes.sum()
    and every size: Int { @count(size) == sizes.count_of(size) }
}

// The list has each of the histogram's sizes once, in order, with its count.
pub spec fn Histogram.has_bins(self, bins: [Bin]) -> Bool {
  are_in_order(bins) and (every bin in bins { bin.count == @count(bin.size) }) and every size: Int {
    if @count(size) > 0 {
      any bin in bins { bin.size == size }
    }
  }
}

pub spec fn are_in_order(bins: [Bin]) -> Bool {
  every at, bin in bins {
    bin.size >= 1 and bin.count >= 1 and every earlier in 0..at { bins[earlier].size < bin.size }
  }
}

// How many of the bins' tasks have this size.
pub spec fn count_in(bins: [Bin], size: Int) -> Int {
  bins.sum(bin => if bin.size == size { bin.count } else { 0 })
}

pub proof fn bins_give_counts(histogram: Histogram, bins: [Bin]) {
  require histogram.has_bins(bins)
  claim every size: Int { histogram.count(size) == count_in(bins, size) }
}

// So the count can't overflow before the total work does.
proof fn work_bounds_count(histogram: Histogram) {
  claim histogram.task_count <= histogram.total_work
}
