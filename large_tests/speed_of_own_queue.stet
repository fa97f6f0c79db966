// Compares 100,000 jobs that arrive together, with a memory of 1,000. Each rebuild of the table
// ranks the whole queue again, so this is slow unless rebuilds are rare and cheap.

import gittins { Bin, Job, max_ticks }
import ./verdict { insist }

const total_wait = 52_496_150_000
const time_allowed = 10s

fn main() {
  jobs = List.filled_by(100_000, i => Job { kind: 0, arrival: 0, size: 1 + i % 20 })
  start = Clock.monotonic()
  results = gittins.compare(jobs, waiting_limit: max_ticks, turn: 20, memory: 1000)
  elapsed = Clock.monotonic() - start

  for outcome in [results.gittins, results.round_robin] {
    insist(outcome.overall.total == total_wait, "each policy's total wait should be {total_wait}")
  }

  bins = List.filled_by(20, at => Bin { size: at + 1, count: 50 })
  insist(results.learned.histogram(0).bins() == bins, "each size should have 50 tasks")
  insist(elapsed < time_allowed, "the comparison took {elapsed}")
}
