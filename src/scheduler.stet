// Decides which task runs next on one server, and learns from the tasks that finish.

import ./histogram { Histogram }
import ./index { Index }
import ./index_table { IndexTable }
import ./line { Line, Task }

// This is half of what an Int holds, so two times can always be added. In nanoseconds it's 146
// years.
pub const max_ticks = (1 << 62) - 1

// A time or a length of time, in whatever unit the caller's clock counts.
pub type Ticks = Int where 0 <= it <= max_ticks

// A kind's table is rebuilt when its histogram has grown by one part in this many.
const relearn_share = 16

// Why a call was refused. A refused call changes nothing.
pub type Misuse = clock_went_back | already_running | nothing_running

Misuse is Shown {
  fn text(self) -> Text {
    match self {
      :clock_went_back => "the time is earlier than in an earlier call"
      :already_running => "the running task has to be preempted or finished first"
      :nothing_running => "no task is running"
    }
  }
}

// What's been learned about one kind. The table was built from its first `learned_count` tasks.
type Record { histogram: Histogram, table: IndexTable, learned_count: Int }

type Turn { task: Task, start: Ticks }

// A kind can be any value that can be a Map's key, such as a case, a number or a Text.
pub type Scheduler<Kind: Key + Copy + Owned> {
  pub readonly waiting_limit: Ticks,
  kind_numbers: Map<Kind, Int>,
  records: List<Record>,
  line: Line,
  running: Turn?,
  latest: Ticks,
  next_id: Int,
}

// A task that has gone more than `waiting_limit` ticks without service goes ahead of the indexes.
pub fn Scheduler.new(waiting_limit: Ticks) -> Scheduler<Kind> {
  Scheduler {
    waiting_limit,
    kind_numbers: Map(),
    records: [],
    line: Line.new(),
    running: none,
    latest: 0,
    next_id: 0,
  }
}

// Adds a ready task, and returns its id. Ids count up from 0.
pub fn Scheduler.submit(edit self, kind: Kind, now: Ticks) -> Int fails Misuse {
  claim fails == (now < old @latest)
  claim if fails { identical(self, old self) }

  @move_clock(now)
  kind_number = @kind_numbers.get_or_insert(kind, @records.size)
  if kind_number == @records.size { @records.push(Record.new()) }
  id = @next_id
  @next_id += 1
  @make_ready(Task { id, kind_number, service: 0, ready_since: now })
  id
}

// Starts a turn, and returns the id of the task that should run, or none if no task is ready. End
// the turn with `preempt` or `finish`.
pub fn Scheduler.dispatch(edit self, now: Ticks) -> Int? fails Misuse {
  claim fails == (old @running is not none or now < old @latest)
  claim if fails { identical(self, old self) }

  // The server doesn't idle while there's a task at the front of the line, and that task runs if
  // it has passed the limit.
  claim if succeeds and (old @line).longest_waiter() is some(first) {
    result is some(id) and if now > first.ready_since + @waiting_limit { id == first.id }
  }

  claim if succeeds and result is some(id) {
    @running is some(turn) and turn.task.id == id and turn.start == now
  }

  if @running is not none { fail Misuse.already_running }
  @move_clock(now)
  longest_waiter = try @line.longest_waiter()
  task = if now - longest_waiter.ready_since > @waiting_limit {
    @line.take_longest_waiter()
  } else {
    @line.take_highest()
  }

  @running = Turn { task, start: now }
  task.id
}

// Ends the turn of a task that has more to do, which makes it ready again.
pub fn Scheduler.preempt(edit self, now: Ticks) fails Misuse {
  claim fails == (old @running is none or now < old @latest)
  claim if fails { identical(self, old self) }

  // Only finished tasks are learned from.
  claim identical(@records, old @records)

  @make_ready(@end_turn(now))
}

// Ends the turn of a task that's done, and learns its size from the service that it had.
pub fn Scheduler.finish(edit self, now: Ticks) fails Misuse {
  claim fails == (old @running is none or now < old @latest)
  claim if fails { identical(self, old self) }

  // The task is counted once, at the service that it had, and no other count of any kind changes.
  claim if succeeds and old @running is some(turn) {
    @running is none
      and @records.size == old @records.size
      and every number, before in old @records {
        every size: Int {
          @records[number].histogram.count(size)
            == before.histogram.count(size)
              + Int(number == turn.task.kind_number and size == size_at_end(turn, now))
        }
      }
  }

  task = @end_turn(now)
  edit record = @records[task.kind_number]

  // A task that was too quick for the clock still took some work, so it counts as one tick.
  record.histogram.add(max(task.service, 1)) catch _ {
    panic("turns don't overlap, so their total is at most the clock plus a tick for each task")
  }

  if record.is_stale() {
    record.table = IndexTable(record.histogram)
    record.learned_count = record.histogram.task_count
    @line.reindex(task.kind_number, service => record.table.at(service))
  }
}

// Returns the index that `dispatch` would now use for a task of this kind with this much service.
pub fn Scheduler.index(self, kind: Kind, service: Ticks) -> Index {
  match @kind_numbers.get(kind) {
    some(number) => @records[number].table.at(service)
    none => Record.new().table.at(service)
  }
}

// Returns a copy of the sizes of this kind's finished tasks.
pub fn Scheduler.histogram(self, kind: Kind) -> Histogram {
  number = @kind_numbers.get(kind) else return Histogram.new()
  @records[number].histogram
}

// Returns how many tasks are waiting, which leaves out one that's running.
pub fn Scheduler.ready_count(self) -> Size { @line.size }

fn Scheduler.move_clock(edit self, now: Ticks) {
  if now < @latest { fail Misuse.clock_went_back }
  @latest = now
}

fn Scheduler.make_ready(edit self, task: Task) {
  @line.join(task, @records[task.kind_number].table.at(task.service))
}

// Returns the task that was running, with the turn added to its service.
fn Scheduler.end_turn(edit self, now: Ticks) -> Task {
  turn = @running else fail Misuse.nothing_running
  @move_clock(now)
  @running = none
  Task { ..turn.task, service: turn.task.service + (now - turn.start), ready_since: now }
}

fn Record.new() -> Record {
  histogram = Histogram.new()
  Record { table: IndexTable(histogram), histogram, learned_count: 0 }
}

fn Record.is_stale(self) -> Bool {
  @histogram.task_count - @learned_count >= @learned_count.ceil_div(relearn_share)
}

spec fn size_at_end(turn: Turn, now: Int) -> Int { max(turn.task.service + now - turn.start, 1) }
