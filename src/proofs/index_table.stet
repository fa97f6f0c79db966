// Why a table's rows hold the Gittins index.
//
// Plot the finishes against the work, with a point for each tick at which one could stop. The index
// at some service is the slope of the steepest line from its point to a later one. The stretches
// are the edges of the upper hull of the points that have been passed so far.

part of index_table

spec fn size_before(bins: [Bin], at: Int) -> Int {
  if 0 < at <= bins.size { bins[at - 1].size } else { 0 }
}

spec fn largest_size(bins: [Bin]) -> Int { size_before(bins, bins.size) }

spec fn survivors_at(bins: [Bin], at: Int) -> Int {
  if 0 <= at <= bins.size { bins[at..].sum(later => later.count) } else { 0 }
}

// No stopping point up to `last` gives a higher ratio than `finishes / work`.
spec fn is_unbeaten(bins: [Bin], service: Int, last: Int, finishes: Int, work: Int) -> Bool {
  opaque

  every stop in service..=last {
    finishes_between(bins, service, stop) * work <= finishes * work_between(bins, service, stop)
  }
}

// Stopping at `stop` gives `finishes / work`, and stopping sooner is no better.
spec fn is_best_so_far(bins: [Bin], service: Int, stop: Int, finishes: Int, work: Int) -> Bool {
  0 <= service < stop <= largest_size(bins)
    and finishes >= 1
    and work >= 1
    and finishes == finishes_between(bins, service, stop)
    and work == work_between(bins, service, stop)
    and is_unbeaten(bins, service, stop, finishes, work)
}

// Nor is stopping later.
spec fn is_best(bins: [Bin], service: Int, stop: Int, finishes: Int, work: Int) -> Bool {
  is_best_so_far(bins, service, stop, finishes, work)
    and is_unbeaten(bins, service, largest_size(bins), finishes, work)
}

spec fn are_best_stretches(bins: [Bin], stretches: [Index], stops: [Int]) -> Bool {
  stops.size == stretches.size + 1
    and stops[0] == largest_size(bins)
    and every at, stretch in stretches {
      is_best(bins, stops[at + 1], stops[at], stretch.finishes(), stretch.work())
    }
}

// The row gives the index at each service from its start up to `end`.
spec fn is_true_row(bins: [Bin], row: Row, end: Int) -> Bool {
  row.start >= 0
    and row.survivors >= 0
    and row.finishes >= 1
    and has_true_indexes(bins, row.start, end, row.finishes, row.work, row.survivors)
}

spec fn has_true_indexes(
  bins: [Bin],
  start: Int,
  end: Int,
  finishes: Int,
  work: Int,
  survivors: Int,
) -> Bool {
  opaque

  every service in start..end {
    work - (service - start) * survivors >= 1
      and is_gittins_index(bins, service, finishes, work - (service - start) * survivors)
  }
}

// The rows go backward from the largest size, and have reached `start`.
spec fn are_true_rows(bins: [Bin], rows: [Row], start: Int) -> Bool {
  start == (rows.last()?.start else largest_size(bins)) and every at, row in rows {
    is_true_row(bins, row, if at == 0 { largest_size(bins) } else { rows[at - 1].start })
  }
}

// The finishes and the work can both be split at any tick on the way.
proof fn stretches_add_up(bins: [Bin], service: Int, middle: Int, stop: Int) {
  require service <= middle <= stop
  claim finishes_between(bins, service, stop)
    == finishes_between(bins, service, middle) + finishes_between(bins, middle, stop)
  claim work_between(bins, service, stop)
    == work_between(bins, service, middle) + work_between(bins, middle, stop)
}

proof fn are_not_negative(bins: [Bin], service: Int, stop: Int) {
  require are_in_order(bins), service <= stop
  claim finishes_between(bins, service, stop) >= 0 and work_between(bins, service, stop) >= 0
}

// So nothing overflows, since a histogram's total work fits in an Int.
proof fn fits_in_total(bins: [Bin], service: Int, stop: Int) {
  require are_in_order(bins), 0 <= service <= stop
  claim finishes_between(bins, service, stop) <= bins.sum(bin => bin.count)
  claim work_between(bins, service, stop) <= bins.sum(bin => bin.size * bin.count)
}

proof fn nothing_past_largest(bins: [Bin], stop: Int) {
  require are_in_order(bins)
  claim finishes_between(bins, largest_size(bins), stop) == 0
  claim work_between(bins, largest_size(bins), stop) == 0
}

// Between two sizes, every survivor works at each tick, and none finishes until the last.
proof fn within_bin(bins: [Bin], at: Int, service: Int, stop: Int) {
  require are_in_order(bins), 0 <= at < bins.size
  require size_before(bins, at) <= service < bins[at].size, service <= stop <= bins[at].size
  claim finishes_between(bins, service, stop)
    == if stop == bins[at].size { bins[at].count } else { 0 }
  claim work_between(bins, service, stop) == (stop - service) * survivors_at(bins, at)
  claim survivors_at(bins, at) >= 1

  sum_scaled(
    bins[at..],
    stop - service,
    bin => bin.count,
    bin => if bin.size > service { bin.count * (min(bin.size, stop) - service) } else { 0 },
  )
}

proof fn last_tick_of_bin(bins: [Bin], at: Int) {
  require are_in_order(bins), 0 <= at < bins.size

  spec bin = bins[at]
  claim is_best_so_far(bins, bin.size - 1, bin.size, bin.count, survivors_at(bins, at))

  within_bin(bins, at, bin.size - 1, bin.size - 1)
  within_bin(bins, at, bin.size - 1, bin.size)
}

// Starting sooner in the same bin adds the same work to every stopping point that finishes a task.
proof fn reach_back(
  bins: [Bin],
  at: Int,
  service: Int,
  stop: Int,
  finishes: Int,
  work: Int,
  reach: Int,
) {
  require are_in_order(bins), 0 <= at < bins.size, reach >= 0
  require size_before(bins, at) <= service - reach, service < bins[at].size
  require is_best_so_far(bins, service, stop, finishes, work)

  spec start = service - reach
  spec extra = reach * survivors_at(bins, at)
  claim is_best_so_far(bins, start, stop, finishes, work + extra)

  within_bin(bins, at, start, service)
  stretches_add_up(bins, start, service, stop)
  prove every sooner in start..=stop {
    finishes_between(bins, start, sooner) * (work + extra)
      <= finishes * work_between(bins, start, sooner)
  } by {
    if sooner < service {
      within_bin(bins, at, start, sooner)
    } else {
      stretches_add_up(bins, start, service, sooner)
      stretches_add_up(bins, service, sooner, stop)
      are_not_negative(bins, sooner, stop)
      prove finishes_between(bins, service, sooner) * work
        <= finishes * work_between(bins, service, sooner)
    }
  }
}

// a/b <= c/d <= e/f, where b may be 0.
proof fn ratios_chain(a: Int, b: Int, c: Int, d: Int, e: Int, f: Int) {
  require b >= 0, d >= 1, f >= 1, a * d <= c * b, c * f <= e * d
  claim a * f <= e * b
}

// If the next stretch has a higher ratio, the two together beat every stopping point in either.
proof fn run_on(
  bins: [Bin],
  service: Int,
  stop: Int,
  finishes: Int,
  work: Int,
  next_stop: Int,
  next: Index,
) {
  require are_in_order(bins), is_best_so_far(bins, service, stop, finishes, work)
  require is_best_so_far(bins, stop, next_stop, next.finishes(), next.work())
  require next.finishes() * work > finishes * next.work()

  spec all_finishes = finishes + next.finishes()
  spec all_work = work + next.work()
  claim is_best_so_far(bins, service, next_stop, all_finishes, all_work)

  stretches_add_up(bins, service, stop, next_stop)
  prove every sooner in service..=next_stop {
    finishes_between(bins, service, sooner) * all_work
      <= all_finishes * work_between(bins, service, sooner)
  } by {
    if sooner <= stop {
      are_not_negative(bins, service, sooner)
      ratios_chain(
        finishes_between(bins, service, sooner),
        work_between(bins, service, sooner),
        finishes,
        work,
        all_finishes,
        all_work,
      )
    } else {
      // What's left after `sooner` has a ratio at least as high as the next stretch's.
      spec finishes_left = finishes_between(bins, sooner, next_stop)
      spec work_left = work_between(bins, sooner, next_stop)
      stretches_add_up(bins, stop, sooner, next_stop)
      stretches_add_up(bins, service, sooner, next_stop)
      prove finishes_between(bins, stop, sooner) * next.work()
        <= next.finishes() * work_between(bins, stop, sooner)
      ratios_chain(work_left, finishes_left, next.work(), next.finishes(), all_work, all_finishes)
    }
  }
}

// If it doesn't, no later stopping point is any better.
proof fn stop_here(bins: [Bin], service: Int, stop: Int, finishes: Int, work: Int, next: Index) {
  require are_in_order(bins), is_best_so_far(bins, service, stop, finishes, work)
  require is_unbeaten(bins, stop, largest_size(bins), next.finishes(), next.work())
  require next.finishes() * work <= finishes * next.work()
  claim is_best(bins, service, stop, finishes, work)

  prove every later in service..=largest_size(bins) {
    finishes_between(bins, service, later) * work <= finishes * work_between(bins, service, later)
  } by {
    if later > stop { stretches_add_up(bins, service, stop, later) }
  }
}

proof fn best_is_gittins(bins: [Bin], service: Int, stop: Int, finishes: Int, work: Int) {
  require are_in_order(bins), is_best(bins, service, stop, finishes, work)
  claim is_gittins_index(bins, service, finishes, work)

  prove every later: Int {
    if later > service {
      finishes_between(bins, service, later) * work <= finishes * work_between(bins, service, later)
    }
  } by {
    if later > largest_size(bins) {
      stretches_add_up(bins, service, largest_size(bins), later)
      nothing_past_largest(bins, later)
    }
  }
}

// The next stretch doesn't win within the reach that's worked out, and wins one tick beyond it.
proof fn break_even(finishes: Int, work: Int, survivors: Int, next: Index, reach: Int) {
  require finishes >= 1, survivors >= 1, next.finishes() >= 1
  require next.finishes() * work <= finishes * next.work()

  spec most = (finishes * next.work() / next.finishes() - work) / survivors
  claim most >= 0
  claim if reach <= most {
    next.finishes() * (work + reach * survivors) <= finishes * next.work()
  }

  claim if reach == most {
    next.finishes() * (work + reach * survivors + survivors) > finishes * next.work()
  }
}

// The same stopping point is the best at `service`, and at each of the `reach` ticks before it.
proof fn row_is_true(
  bins: [Bin],
  at: Int,
  stretches: [Index],
  stops: [Int],
  service: Int,
  finishes: Int,
  work: Int,
  reach: Int,
) {
  require are_in_order(bins), 0 <= at < bins.size, reach >= 0
  require size_before(bins, at) <= service - reach, service < bins[at].size
  require are_best_stretches(bins, stretches, stops)

  spec stop = stops[stretches.size]
  spec survivors = survivors_at(bins, at)
  spec start_work = work + reach * survivors

  require is_best_so_far(bins, service, stop, finishes, work)
  require if stretches.last() is some(next) {
    next.finishes() * start_work <= finishes * next.work()
  }

  claim is_best(bins, service - reach, stop, finishes, start_work)
  claim has_true_indexes(bins, service - reach, service + 1, finishes, start_work, survivors)

  prove every start in service - reach..=service {
    is_best(bins, start, stop, finishes, work + (service - start) * survivors)
  } by {
    reach_back(bins, at, service, stop, finishes, work, service - start)
    if stretches.last() is some(next) {
      stop_here(bins, start, stop, finishes, work + (service - start) * survivors, next)
    }
  }

  prove every start in service - reach..=service {
    start_work - (start - (service - reach)) * survivors >= 1
      and is_gittins_index(
        bins,
        start,
        finishes,
        start_work - (start - (service - reach)) * survivors,
      )
  } by {
    best_is_gittins(bins, start, stop, finishes, work + (service - start) * survivors)
  }
}
