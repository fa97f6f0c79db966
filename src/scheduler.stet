// Decides which task runs next on one server, and learns from the tasks that finish. The main rule
// is `is_next`, which follows the type. This file takes turns, and its parts save and start again.

part scheduler/saving, scheduler/starting, proofs/scheduler, proofs/restarts

import json { Json }
import ./histogram { Histogram, bins_give_counts }
import ./index { Index }
import ./learning { Learning }
import ./limits { Memory, Ticks, claimed_task_limit, claimed_work_limit, max_saved_work, max_ticks }
import ./line { Line, Task, Waiter, is_first_highest }
import ./record { Record }
import ./refusals { BadLearning, CannotSave, Misuse }
import ./saved_tasks { SavedTasks }
import ./scale { Scale, unscaled }

type Turn { task: Task, start: Ticks }

// A kind can be any value that can be a Map's key, such as a case, a number or a Text.
pub type Scheduler<Kind: Key + Copy + Owned> {
  pub readonly waiting_limit: Ticks,
  pub readonly memory: Memory?,
  kind_numbers: Map<Kind, Size>,
  records: List<Record>,
  line: Line,
  running: Turn?,
  latest: Ticks,
  next_id: Int,
}
  // Each kind has a record of its own.
  claim @kind_numbers.size == @records.size
  claim every at, entry in @kind_numbers.entry_list() { entry.value == at }
  claim every record in @records { record.memory == @memory }
  // A waiting task is ranked by its kind's table as it is now, at the service that it has had.
  claim every waiter in @line.waiters() {
    is_known(waiter.task, @records.size, @next_id, @latest)
      and waiter.index == @records[waiter.task.kind_number].table.at(waiter.task.service)
  }
  // The line is in the order that the tasks began to wait, and has no task twice.
  claim every at, waiter in @line.waiters() {
    every ahead in 0..at {
      @line.waiters()[ahead].task.ready_since <= waiter.task.ready_since
        and @line.waiters()[ahead].task.id != waiter.task.id
    }
  }
  claim if @running is some(turn) {
    is_known(turn.task, @records.size, @next_id, @latest)
      and turn.task.ready_since <= turn.start <= @latest
      and every waiter in @line.waiters() { waiter.task.id != turn.task.id }
  }
  // Every task that was submitted is waiting, running or has been learned from.
  claim @next_id
    == @line.waiters().size
      + Int(@running is not none)
      + @records.sum(record => record.finished.size)
  // Turns don't overlap, so this run's work fits in the clock, with a tick for each finished task.
  claim @records.sum(record => record.finished.sum()) + @ready().sum(task => task.service)
    <= @records.sum(record => record.finished.size)
      + if @running is some(turn) { turn.start - turn.task.service } else { @latest }
  claim every method {
    @waiting_limit == old @waiting_limit and @memory == old @memory
  }

// The main rule, that the task at this place in the line is the one to run. Ties go to the front.
spec fn Scheduler.is_next(self, at: Int, now: Int) -> Bool {
  opaque

  ready = @ready()
  if not 0 <= at < ready.size { return false }
  if any task in ready { now - task.ready_since > @waiting_limit } {
    return at == 0 and every task in ready { ready[at].ready_since <= task.ready_since }
  }

  every place, task in ready {
    @index_of(ready[at]) is some(chosen)
      and @index_of(task) is some(other)
      and not other.beats(chosen)
      and if place < at { chosen.beats(other) }
  }
}

spec fn Scheduler.index_of(self, task: Task) -> Index? {
  if task.kind_number < @records.size and 0 <= task.service <= max_ticks {
    @records[task.kind_number].table.at(task.service)
  } else {
    none
  }
}

// The waiting tasks, from the front of the line to the back.
spec fn Scheduler.ready(self) -> List<Task> { tasks_of(@line.waiters()) }

spec fn tasks_of(waiters: [Waiter]) -> List<Task> {
  opaque

  claim result.size == waiters.size and every at, task in result { task == waiters[at].task }

  waiters.map(waiter => waiter.task)
}

spec fn is_known(task: Task, kind_count: Int, next_id: Int, latest: Int) -> Bool {
  0 <= task.id < next_id
    and task.kind_number < kind_count
    and 0 <= task.service <= task.ready_since <= latest
}

// A task that has gone more than `waiting_limit` ticks without a turn goes ahead of the indexes.
// With a memory, a kind's histogram holds only that many of its tasks, the last to finish.
pub fn Scheduler.new(waiting_limit: Ticks, memory: Memory? = none) -> Scheduler<Kind> {
  claim result.waiting_limit == waiting_limit and result.memory == memory and result.latest == 0
  claim result.next_id == 0 and result.records.size == 0

  Scheduler {
    waiting_limit,
    memory,
    kind_numbers: Map(),
    records: [],
    line: Line.new(),
    running: none,
    latest: 0,
    next_id: 0,
  }
}

// Adds a ready task, and returns its id. Ids count up from 0.
pub fn Scheduler.submit(edit self, kind: Kind, now: Ticks) -> Int fails Misuse {
  claim fails == (now < old @latest)
  claim if fails { identical(self, old self) }

  // The task joins the back of the line under its own kind, with a new id and no service.
  claim if succeeds {
    @kind_numbers.get(kind) is some(kind_number)
      and @ready()
        == (old self).ready() + [Task { id: result, kind_number, service: 0, ready_since: now }]
  }

  claim if succeeds {
    result == old @next_id and @latest == now and @running == old @running
  }

  // Nothing is learned or forgotten, and a new kind starts with an empty record.
  claim every known, number in old @kind_numbers { @kind_numbers.get(known) == number }
  claim every number, record in @records {
    if number < old @records.size {
      identical(record, (old @records)[number])
    } else {
      record.histogram.task_count == 0 and record.inherited.size == 0 and record.is_new(@memory)
    }
  }

  claim never panics except [Scheduler.submit]
  claim terminates

  @move_clock(now)
  kind_number = @kind_numbers.get_or_insert(kind, @records.size)
  if kind_number == @records.size { @records.push(Record.new(@memory)) }
  prove kind_number < @records.size
  id = @next_id
  @next_id += 1
  make_ready(edit @line, @records, Task { id, kind_number, service: 0, ready_since: now })
  id
}

// Starts a turn, and returns the id of the task that should run, or none if no task is ready. End
// the turn with `preempt` or `finish`.
pub fn Scheduler.dispatch(edit self, now: Ticks) -> Int? fails Misuse {
  claim fails == (old @running is not none or now < old @latest)
  claim if fails { identical(self, old self) }

  claim if succeeds and result is some(id) {
    @running is some(turn) and turn.task.id == id and turn.start == now
  }

  // The server doesn't idle while a task is ready. The one that the main rule picks leaves the line
  // to run, and the rest stay as they were.
  spec before = (old self).ready()
  claim if succeeds { (result is none) == (before.size == 0) and @latest == now }
  claim if succeeds and result is none { @ready() == before and @running is none }
  claim if succeeds and @running is some(turn) {
    any at in 0..before.size {
      (old self).is_next(at, now) and turn.task == before[at] and @ready() == before.without(at)
    }
  }

  // A task that has passed the limit is never overtaken by one that began to wait after it.
  claim if succeeds and @running is some(turn) {
    every task in @ready() {
      if task.ready_since < turn.task.ready_since { now - task.ready_since <= @waiting_limit }
    }
  }

  claim identical(@records, old @records) and identical(@kind_numbers, old @kind_numbers)

  claim never panics
  claim terminates

  if @running is not none { fail Misuse.already_running }
  @move_clock(now)
  longest_waiter = try @line.longest_waiter()
  proof front_decides(old self, now)
  proof tasks_without((old @line).waiters())
  task = if now - longest_waiter.ready_since > @waiting_limit {
    @line.take_longest_waiter()
  } else {
    @line.take_highest()
  }

  @running = Turn { task, start: now }
  task.id
}

// Ends the turn of a task that has more to do, which makes it ready again.
pub fn Scheduler.preempt(edit self, now: Ticks) fails Misuse {
  claim fails == (old @running is none or now < old @latest)
  claim if fails { identical(self, old self) }

  // Only finished tasks are learned from.
  claim identical(@records, old @records) and identical(@kind_numbers, old @kind_numbers)

  // The task joins the back of the line with the same id and kind, and the turn added to its
  // service.
  claim if succeeds and old @running is some(turn) {
    @running is none
      and @latest == now
      and @ready().last() is some(task)
      and @ready() == (old self).ready() + [task]
      and task.id == turn.task.id
      and task.kind_number == turn.task.kind_number
      and task.service == turn.task.service + now - turn.start
      and task.ready_since == now
  }

  claim never panics
  claim terminates

  task = @task_after_turn(now)
  @running = none
  make_ready(edit @line, @records, task)
}

// Ends the turn of a task that's done, and learns its size from the service that it had.
pub fn Scheduler.finish(edit self, now: Ticks) fails Misuse {
  claim fails == (old @running is none or now < old @latest)
  claim if fails { identical(self, old self) }

  // The task is counted once, at the service that it had. If its kind's memory was full, the oldest
  // task leaves. No other count of any kind changes.
  claim if succeeds and old @running is some(turn) {
    @running is none
      and @records.size == old @records.size
      and every number, before in old @records {
        is_own = number == turn.task.kind_number
        @records[number].inherited == before.inherited
          and @records[number].finished
            == (if is_own { before.finished + [size_at_end(turn, now)] } else { before.finished })
          and every size: Int {
            @records[number].histogram.count(size)
              == before.histogram.count(size)
                + Int(is_own and size == size_at_end(turn, now))
                - Int(is_own and before.forgets_next(size))
          }
      }
  }

  // The waiting tasks stay as they were.
  claim @ready() == (old self).ready() and identical(@kind_numbers, old @kind_numbers)
  claim if succeeds { @latest == now }

  // The kind's table is rebuilt from its whole histogram if the tasks since its last build number a
  // sixteenth of those that it was built from. No other table changes.
  claim if succeeds and old @running is some(turn) {
    every number, before in old @records {
      record = @records[number]
      if number != turn.task.kind_number {
        identical(record, before)
      } else if 16 * (before.new_count + 1) >= before.table_task_count {
        record.is_fresh()
      } else {
        identical(record.table, before.table)
          and record.table_task_count == before.table_task_count
          and record.new_count == before.new_count + 1
      }
    }
  }

  claim never panics except [too_many_tasks]
  claim terminates

  task = @task_after_turn(now)
  proof work_fits(old self)
  @running = none
  edit record = @records[task.kind_number]

  // A task that was too quick for the clock still took some work, so it counts as one tick.
  is_rebuilt = record.learn(max(task.service, 1)) catch _ { too_many_tasks(@next_id) }
  if is_rebuilt {
    @line.reindex_and_unlink_gaps(task.kind_number, service => record.table.at(service))
  }
}

spec fn size_at_end(turn: Turn, now: Int) -> Int { max(turn.task.service + now - turn.start, 1) }

fn too_many_tasks(task_count: Int) -> never {
  proved require task_count > claimed_task_limit()

  panic("a kind's total work overflowed after {task_count} tasks")
}

// Returns the index that `dispatch` would now use for a task of this kind with this much service.
pub fn Scheduler.index(self, kind: Kind, service: Ticks) -> Index {
  claim if @kind_numbers.get(kind) is some(number) {
    result == @records[number].table.at(service)
  } else {
    result.finishes() == 1 and result.work() == service + 1
  }

  claim never panics

  match @kind_numbers.get(kind) {
    some(number) => @records[number].table.at(service)
    none => Record.new(@memory).table.at(service)
  }
}

// Returns a copy of the sizes of this kind's finished tasks, as far back as the memory goes.
pub fn Scheduler.histogram(self, kind: Kind) -> Histogram {
  claim if @kind_numbers.get(kind) is some(number) {
    identical(result, @records[number].histogram)
  } else {
    result.task_count == 0
  }

  claim never panics

  number = @kind_numbers.get(kind) else return Histogram.new()
  @records[number].histogram
}

// Returns how many tasks are waiting, which leaves out one that's running.
pub fn Scheduler.ready_count(self) -> Size {
  claim result == @ready().size

  @line.size
}

fn Scheduler.move_clock(edit self, now: Ticks) {
  if now < @latest { fail Misuse.clock_went_back }
  @latest = now
}

// Returns the running task with the turn added to its service, and moves the clock to the turn's
// end.
fn Scheduler.task_after_turn(edit self, now: Ticks) -> Task {
  turn = @running else fail Misuse.nothing_running
  @move_clock(now)
  Task { ..turn.task, service: turn.task.service + (now - turn.start), ready_since: now }
}

fn make_ready(edit line: Line, records: [Record], task: Task) {
  line.join(task, records[task.kind_number].table.at(task.service))
}

spec fn Scheduler.record_of(self, kind: Kind) -> Record? {
  @records.get(try @kind_numbers.get(kind))
}
