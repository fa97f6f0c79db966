// The Gittins index of one kind of task, at every amount of service.
//
// Take the finished tasks that needed more than `service` ticks, and imagine running each of them
// until it finishes or reaches some stopping point. That finishes some number of them, for some
// total of further work. The index is the best such ratio, over all stopping points.

import ./histogram { Histogram }
import ./index { Index }

// A stretch of service in which the best stopping point and the number of `survivors` (the tasks
// that needed more than that service) stay the same. The index is `finishes / work` at `start`, and
// each later tick takes `survivors` off the work.
type Row { start: Int, finishes: Int, work: Int, survivors: Int }

// The rows are in order of `start`, and cover the service from 0 up to the largest size, `end`.
pub type IndexTable { rows: List<Row>, end: Int }

// Builds the table in one pass over the bins, from the largest size down. There are at most two
// rows for each bin, however large the sizes are.
pub fn IndexTable.new(histogram: Histogram) -> IndexTable {
  bins = histogram.bins()
  var rows = List<Row>(), survivors = 0

  // The service after the current bin, cut at its best stopping points. The nearest stretch is
  // last, and each has a ratio at least as high as those beyond it.
  var stretches = List<Index>()

  for at, bin in reverse bins {
    previous_size = if at == 0 { 0 } else { bins[at - 1].size }
    survivors += bin.count
    var service = bin.size, finishes = bin.count, work = 0
    while service > previous_size {
      service -= 1
      work += survivors

      // The ratio has dropped, so it may now pay to run on through the next stretch.
      while stretches.last() is some(next) and next.beats(Index(finishes, work)) {
        finishes += next.finishes()
        work += next.work()
        _ = stretches.pop()
      }

      // The row reaches back until the next stretch would win, or another size begins.
      var reach = service - previous_size
      if stretches.last() is some(next) {
        break_even_work = i128(finishes) * next.work() / next.finishes()
        reach = Int(min(i128(reach), (break_even_work - work) / survivors))
      }

      service -= reach
      work += reach * survivors
      rows.push(Row { start: service, finishes, work, survivors })
    }

    stretches.push(Index(finishes, work))
  }

  rows.reverse()
  IndexTable { rows, end: bins.last()?.size else 0 }
}

// Returns the index of a task that has had `service` ticks and hasn't finished.
pub fn IndexTable.at(self, service: Int) -> Index {
  require 0 <= service < Int.max_value()

  // No finished task ran longer, so guess that this one needs about as much again as it has had.
  if service >= @end { return Index(1, service + 1) }

  row = @rows[@rows.partition_point(later => later.start <= service) - 1]
  Index(row.finishes, row.work - (service - row.start) * row.survivors)
}

pub fn IndexTable.row_count(self) -> Size { @rows.size }
