// The Gittins index of one kind of task, at every amount of service.
//
// Take the finished tasks that needed more than `service` ticks, and imagine running each of them
// until it finishes or reaches some stopping point. That finishes some number of them, for some
// total of further work. The index is the best such ratio, over all stopping points.

part proofs/index_table

import ./histogram { Bin, Histogram, are_in_order }
import ./index { Index }

// How many of the tasks that needed more than `service` ticks are done by `stop`.
pub spec fn finishes_between(bins: [Bin], service: Int, stop: Int) -> Int {
  opaque

  bins.sum(bin => if service < bin.size <= stop { bin.count } else { 0 })
}

// The further work that it takes to run each of those tasks until it's done or reaches `stop`.
pub spec fn work_between(bins: [Bin], service: Int, stop: Int) -> Int {
  opaque

  bins.sum(bin => if bin.size > service { bin.count * (min(bin.size, stop) - service) } else { 0 })
}

// Some stopping point gives `finishes / work`, and none gives a higher ratio.
pub spec fn is_gittins_index(bins: [Bin], service: Int, finishes: Int, work: Int) -> Bool {
  opaque

  (any stop: Int {
    stop > service
      and finishes == finishes_between(bins, service, stop)
      and work == work_between(bins, service, stop)
  })
    and every stop: Int {
      if stop > service {
        finishes_between(bins, service, stop) * work <= finishes * work_between(bins, service, stop)
      }
    }
}

// A stretch of service in which the best stopping point and the number of `survivors` (the tasks
// that needed more than that service) stay the same. The index is `finishes / work` at `start`, and
// each later tick takes `survivors` off the work.
type Row { start: Int, finishes: Int, work: Int, survivors: Int }

// The rows are in order of `start`, and cover the service from 0 up to the largest size, `end`.
// Only proofs see `bins`, which is what the table was built from.
pub type IndexTable { rows: List<Row>, end: Int, pub readonly bins: ProofOnly<List<Bin>> }
  claim are_in_order(@bins) and @end == largest_size(@bins)
  claim (@rows.first()?.start else @end) == 0
  claim every at, row in @rows { is_true_row(@bins, row, @rows.get(at + 1)?.start else @end) }

// Builds the table in one pass over the bins, from the largest size down. There are at most two
// rows for each bin, however large the sizes are.
pub fn IndexTable.new(histogram: Histogram) -> IndexTable {
  claim histogram.has_bins(result.bins)
  claim result.bins.sum(bin => bin.count) == histogram.task_count
  claim result.row_count() <= 2 * result.bins.size
  claim never panics
  claim terminates

  bins = histogram.bins()
  var rows = List<Row>(), survivors = 0

  // The service after the current bin, cut at its best stopping points. The nearest stretch is
  // last, and each has a ratio at least as high as those beyond it.
  var stretches = List<Index>()

  // Stretch n runs from `stops[n + 1]` to `stops[n]`.
  spec var stops: List<Int> = [largest_size(bins)]

  for at, bin in reverse bins {
    invariant survivors == bins[at..].sum(later => later.count)
    invariant are_best_stretches(bins, stretches, stops)
      and stops[stretches.size] == size_before(bins, at)
    invariant are_true_rows(bins, rows, size_before(bins, at))
    invariant rows.size + stretches.size <= 2 * (bins.size - at)

    previous_size = if at == 0 { 0 } else { bins[at - 1].size }
    proof within_bin(bins, at, bin.size - 1, bin.size)
    proof fits_in_total(bins, bin.size - 1, bin.size)
    survivors += bin.count
    var service = bin.size, finishes = bin.count, work = 0
    while service > previous_size {
      invariant previous_size <= service <= bin.size
      invariant are_best_stretches(bins, stretches, stops) and stops[stretches.size] >= bin.size
      invariant are_true_rows(bins, rows, service)
      invariant if service == bin.size {
        finishes == bin.count and work == 0 and stops[stretches.size] == bin.size
      } else {
        is_best(bins, service, stops[stretches.size], finishes, work)
      }

      invariant rows.size + stretches.size
        <= 2 * (bins.size - at) - if service == bin.size { 2 } else { 1 }
      invariant if previous_size < service < bin.size {
        stretches.last() is some(next)
          and next.finishes() * (work + survivors) > finishes * next.work()
      }

      proof if service == bin.size {
        last_tick_of_bin(bins, at)
      } else {
        reach_back(bins, at, service, stops[stretches.size], finishes, work, 1)
      }

      proof fits_in_total(bins, service - 1, stops[stretches.size])
      spec is_first_row = service == bin.size
      spec stretch_count = stretches.size
      service -= 1
      work += survivors

      // The ratio has dropped, so it may now pay to run on through the next stretch.
      while stretches.last() is some(next) and next.beats(Index(finishes, work)) {
        invariant are_best_stretches(bins, stretches, stops) and stops[stretches.size] >= bin.size
        invariant is_best_so_far(bins, service, stops[stretches.size], finishes, work)
        invariant stretches.size <= stretch_count
        invariant if stretches.size == stretch_count and not is_first_row {
          stretches.last() is some(last) and last.finishes() * work > finishes * last.work()
        }

        proof run_on(
          bins,
          service,
          stops[stretches.size],
          finishes,
          work,
          stops[stretches.size - 1],
          next,
        )
        proof fits_in_total(bins, service, stops[stretches.size - 1])
        finishes += next.finishes()
        work += next.work()
        _ = stretches.pop()
        spec stops = stops[..stops.size - 1]
      }

      // The row reaches back until the next stretch would win, or another size begins.
      var reach = service - previous_size
      if stretches.last() is some(next) {
        break_even_work = i128(finishes) * next.work() / next.finishes()
        proof break_even(
          finishes,
          work,
          survivors,
          next,
          min(reach, (break_even_work - work) / survivors),
        )
        reach = Int(min(i128(reach), (break_even_work - work) / survivors))
      }

      proof row_is_true(bins, at, stretches, stops, service, finishes, work, reach)
      proof fits_in_total(bins, service - reach, stops[stretches.size])
      service -= reach
      work += reach * survivors
      rows.push(Row { start: service, finishes, work, survivors })
    }

    stretches.push(Index(finishes, work))
    spec stops = stops + [previous_size]
  }

  rows.reverse()
  IndexTable { rows, end: bins.last()?.size else 0, bins: proof_only(bins) }
}

// Returns the index of a task that has had `service` ticks and hasn't finished.
pub fn IndexTable.at(self, service: Int) -> Index {
  require 0 <= service < Int.max_value()
  claim if @bins.any(bin => bin.size > service) {
    is_gittins_index(@bins, service, result.finishes(), result.work())
  } else {
    result.finishes() == 1 and result.work() == service + 1
  }

  claim result.finishes() > 0
  claim never panics
  claim terminates

  // No finished task ran longer, so guess that this one needs about as much again as it has had.
  if service >= @end { return Index(1, service + 1) }

  row = @rows[@rows.partition_point(later => later.start <= service) - 1]
  Index(row.finishes, row.work - (service - row.start) * row.survivors)
}

pub fn IndexTable.row_count(self) -> Size { @rows.size }
