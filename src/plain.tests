// Slow, obvious versions for the tests to compare against. They call none of the package's code.

import ./simulation { Delay, Job }

pub data Ratio { finishes: Int, work: Int }

pub fn Ratio.exceeds(self, other: Ratio) -> Bool {
  i128(@finishes) * other.work > i128(other.finishes) * @work
}

pub fn Ratio.equals(self, finishes: Int, work: Int) -> Bool {
  i128(@finishes) * work == i128(finishes) * @work
}

// The Gittins index by its definition: the best chance of finishing for each tick of further work,
// over the given points at which one could stop.
pub fn best_ratio(sizes: [Int], service: Int, stops: [Int]) -> Ratio {
  survivors = sizes.filter(size => size > service)
  if survivors.is_empty() { return Ratio { finishes: 1, work: service + 1 } }

  var best = Ratio { finishes: 0, work: 1 }
  for stop in stops.filter(point => point > service) {
    ratio = Ratio {
      finishes: survivors.count(size => size <= stop),
      work: survivors.sum(size => min(size, stop) - service),
    }

    if ratio.exceeds(best) { best = ratio }
  }

  best
}

// Tries stopping at every tick.
pub fn plain_index(sizes: [Int], service: Int) -> Ratio {
  best_ratio(sizes, service, List.filled_by(sizes.max() else 0, tick => tick + 1))
}

pub data PlainTask { id: Int, kind: Int, service: Int, ready_since: Int }

// The scheduler's rules, from SPEC.md and NOTES.md. `ready` is in the order that the tasks began to
// wait. For each kind, `finished` has the sizes that are held, oldest first, `learned` has those
// that the indexes use, and `since` counts the tasks that have finished since those were taken.
pub data PlainScheduler {
  waiting_limit: Int,
  is_round_robin: Bool = false,
  memory: Int? = none,
  ready: List<PlainTask> = [],
  finished: Map<Int, List<Int>> = Map(),
  learned: Map<Int, List<Int>> = Map(),
  since: Map<Int, Int> = Map(),
}

// It always takes the front of the line, so it pays no attention to the limit or to what it learns.
pub fn plain_round_robin() -> PlainScheduler {
  PlainScheduler { waiting_limit: 0, is_round_robin: true }
}

pub fn PlainScheduler.take_next(edit self, now: Int) -> PlainTask? {
  if @ready.is_empty() { return none }
  if @is_round_robin { return @ready.remove(0) }
  if @ready.any(task => now - task.ready_since > @waiting_limit) {
    return @ready.remove(try @ready.find_min_by(task => task.ready_since))
  }

  ratios = @ready.map(task => @index(task.kind, task.service))
  @ready.remove(try ratios.find_where(ratio => not ratios.any(other => other.exceeds(ratio))))
}

pub fn PlainScheduler.index(self, kind: Int, service: Int) -> Ratio {
  sizes = @learned.get(kind) else return best_ratio([], service, [])
  best_ratio(sizes, service, sizes)
}

pub fn PlainScheduler.learn(edit self, kind: Int, size: Int) {
  edit finished = @finished.get_or_insert(kind, [])
  edit learned = @learned.get_or_insert(kind, [])
  finished.push(max(size, 1))
  if @memory is some(memory) and finished.size > memory { _ = finished.remove(0) }
  @since.increment(kind)
  if 16 * @since[kind] >= learned.size {
    learned = copy finished
    @since[kind] = 0
  }
}

// Returns a new scheduler that starts from the tasks that this one holds.
pub fn PlainScheduler.restarted(self, waiting_limit: Int, memory: Int?) -> PlainScheduler {
  var kept = Map<Int, List<Int>>()
  for kind, sizes in @finished { kept[kind] = copy sizes.last_items(memory else sizes.size) }
  PlainScheduler { waiting_limit, memory, finished: kept, learned: kept }
}

// Changes the sizes of a scheduler that has just restarted.
pub fn PlainScheduler.scaled(self, new_ticks: Int, saved_ticks: Int) -> PlainScheduler {
  var scaled = Map<Int, List<Int>>()
  for kind, sizes in @finished {
    scaled[kind] = sizes.map(size => Int(plain_scaled(size, new_ticks, saved_ticks)))
  }

  PlainScheduler { ..self, finished: scaled, learned: scaled }
}

pub fn plain_scaled(size: Int, new_ticks: Int, saved_ticks: Int) -> i128 {
  product = i128(size) * new_ticks
  if product % saved_ticks == 0 { product / saved_ticks } else { product / saved_ticks + 1 }
}

// Goes one tick at a time, and has every ready task count that tick.
pub fn plain_delays(take start: PlainScheduler, jobs: [Job<Int>], turn: Int) -> List<Delay> {
  var model = start, running: PlainTask? = none, used = 0
  var delays = List.filled(jobs.size, Delay { wait: 0, longest_pause: 0 })
  last_arrival = jobs.map(job => Int(job.arrival)).max() else 0
  for now in 0..=last_arrival + jobs.sum(job => job.size) {
    for id, new_job in jobs {
      if new_job.arrival != now { continue }
      model.ready.push(PlainTask { id, kind: new_job.kind, service: 0, ready_since: now })
    }

    if running is some(task) {
      used += 1
      if task.service + used == jobs[task.id].size {
        model.learn(task.kind, task.service + used)
        running = none
      } else if used == turn {
        model.ready.push(PlainTask { ..task, service: task.service + used, ready_since: now })
        running = none
      }
    }

    if running is none {
      running = model.take_next(now)
      used = 0
    }

    for task in model.ready {
      edit delay = delays[task.id]
      delay.wait += 1
      delay.longest_pause = max(delay.longest_pause, now + 1 - task.ready_since)
    }
  }

  delays
}

// Goes one turn at a time, so it suits a clock with too many ticks to count. A wait is worked out
// from when the job ends.
pub fn plain_delays_by_turn(
  take start: PlainScheduler,
  jobs: [Job<Int>],
  turn: Int,
) -> List<Delay> {
  var model = start, unfinished: PlainTask? = none, now = 0
  var delays = List.filled(jobs.size, Delay { wait: 0, longest_pause: 0 })
  var to_come = List.filled_by(jobs.size, id => (Int(jobs[id].arrival), id)).sorted()
  loop {
    while to_come.first() is some((arrival, id)) and arrival <= now {
      model.ready.push(PlainTask { id, kind: jobs[id].kind, service: 0, ready_since: arrival })
      _ = to_come.remove(0)
    }

    if unfinished.take() is some(task) { model.ready.push(task) }
    task = model.take_next(now) else {
      now = to_come.first()?.0 else return delays
      continue
    }

    job = jobs[task.id]
    edit delay = delays[task.id]
    delay.longest_pause = max(delay.longest_pause, now - task.ready_since)
    service = min(task.service + turn, job.size)
    now += service - task.service
    if service < job.size {
      unfinished = PlainTask { ..task, service, ready_since: now }
    } else {
      delay.wait = now - job.arrival - job.size
      model.learn(job.kind, job.size)
    }
  }
}
