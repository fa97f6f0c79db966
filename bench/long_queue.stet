// Compares 100,000 jobs that arrive together, with a memory of 1,000. Each rebuild of the table
// ranks the whole queue again, so this is slow unless rebuilds are rare and cheap.

import gittins { Bin, Job, max_ticks }

const total_wait = 52_496_150_000
const time_allowed = 10s

fn main() -> u8 {
  jobs = List.filled_by(100_000, i => Job { kind: 0, arrival: 0, size: 1 + i % 20 })
  start = Clock.monotonic()
  results = gittins.compare(jobs, waiting_limit: max_ticks, turn: 20, memory: 1000)
  elapsed = Clock.monotonic() - start

  if results.gittins.overall.total != total_wait
      or results.round_robin.overall.total != total_wait {
    Log.line("the total wait should be {total_wait} under both policies")
    return 1
  }

  if results.learned.histogram(0).bins()
      != List.filled_by(20, at => Bin { size: at + 1, count: 50 }) {
    Log.line("the histogram should have 50 tasks of each size")
    return 1
  }

  if elapsed >= time_allowed {
    Log.line("the comparison took {elapsed}")
    return 1
  }

  0
}
