import random
import ./helpers { MediumMemory, finishes }
import ./plain { PlainScheduler, PlainTask }

type Request = check | report

// By time 100, it has seen a check take 2 ticks and a report take 50.
fn taught(waiting_limit: Ticks) -> Scheduler<Request> {
  var scheduler = Scheduler<Request>.new(waiting_limit), now = 0
  finishes(edit scheduler, edit now, :check, [2])
  finishes(edit scheduler, edit now, :report, [50])
  scheduler
}

test "a new check preempts a report, unless the report is nearly done" {
  var scheduler = taught(1000)
  report = scheduler.submit(:report, 100)
  expect scheduler.dispatch(100) == report
  first_check = scheduler.submit(:check, 105)
  scheduler.preempt(110)
  expect scheduler.dispatch(110) == first_check
  scheduler.finish(112)
  expect scheduler.dispatch(112) == report
  scheduler.preempt(151)
  _ = scheduler.submit(:check, 151)
  expect scheduler.dispatch(151) == report
}

test "a task goes first once it has passed the limit, and not when it has only reached it" {
  var scheduler = taught(10)
  report = scheduler.submit(:report, 100)
  check = scheduler.submit(:check, 110)
  expect scheduler.dispatch(110) == check
  scheduler.preempt(111)
  expect scheduler.dispatch(111) == report

  // Its turn starts its wait over.
  scheduler.preempt(112)
  expect scheduler.dispatch(112) == check
}

test "a turn of no ticks also starts a task's wait over" {
  var scheduler = taught(10)
  report = scheduler.submit(:report, 100)
  expect scheduler.dispatch(111) == report
  check = scheduler.submit(:check, 111)
  scheduler.preempt(111)
  expect scheduler.dispatch(111) == check
}

test "of several that have passed the limit, the longest waiter goes first" {
  var scheduler = taught(10)
  report = scheduler.submit(:report, 100)
  _ = scheduler.submit(:check, 101)
  expect scheduler.dispatch(200) == report
}

test "what's learned applies to tasks that are already waiting" {
  var scheduler = Scheduler<Request>.new(1000)
  first_report = scheduler.submit(:report, 0)
  _ = scheduler.submit(:report, 0)
  check = scheduler.submit(:check, 0)
  expect scheduler.dispatch(0) == first_report
  scheduler.finish(50)
  expect scheduler.dispatch(50) == check
}

test "a table is rebuilt after each of the first 17 tasks, and then at each sixteenth more" {
  var scheduler = Scheduler<Request>.new(1000), now = 0, rebuilt_at = List<Int>()
  for count in 1..=40 {
    finishes(edit scheduler, edit now, :check, [2])
    expect scheduler.histogram(:check).count(2) == count
    if scheduler.index(:check, 0).finishes() == count { rebuilt_at.push(count) }
  }

  expect rebuilt_at == List.filled_by(17, at => at + 1) + [19, 21, 23, 25, 27, 29, 31, 33, 36, 39]
}

test "a kind that hasn't been seen has an empty histogram and the guessed index" {
  scheduler = Scheduler<Text>.new(10)
  expect scheduler.histogram("audit").task_count == 0
  expect scheduler.index("audit", 4).ties(Index(1, 5))
}

test "a task that finishes within a tick counts as one tick" {
  var scheduler = Scheduler<Request>.new(10), now = 5
  finishes(edit scheduler, edit now, :check, [0])
  expect scheduler.histogram(:check).count(1) == 1
}

test "a task can take the whole clock" {
  var scheduler = Scheduler<Request>.new(max_ticks), now = 0
  finishes(edit scheduler, edit now, :report, [max_ticks, 0])
  expect scheduler.index(:report, 1).ties(Index(1, max_ticks - 1))
  expect scheduler.index(:report, max_ticks).ties(Index(1, max_ticks + 1))
}

test "calls out of order are refused, and the scheduler carries on" {
  var scheduler = Scheduler<Request>.new(10)
  expect scheduler.dispatch(5) is none
  expect scheduler.preempt(9) fails :nothing_running
  expect scheduler.finish(9) fails :nothing_running
  expect scheduler.submit(:check, 4) fails :clock_went_back
  expect scheduler.submit(:check, 5) == 0
  expect scheduler.dispatch(4) fails :clock_went_back
  expect scheduler.dispatch(5) == 0
  expect scheduler.dispatch(9) fails :already_running
  expect scheduler.preempt(4) fails :clock_went_back
  expect scheduler.finish(4) fails :clock_went_back
  scheduler.finish(8)
  expect scheduler.histogram(:check).count(3) == 1 and scheduler.ready_count() == 0
}

test "of two indexes that are the same as floats, the higher runs" {
  size = 1 << 59
  var scheduler = Scheduler<Request>.new(max_ticks), now = 0
  finishes(edit scheduler, edit now, :report, [size + 1])
  finishes(edit scheduler, edit now, :check, [size])

  // The line treats its newest task apart from the rest, so the check is tried in every place.
  ahead = each(0..5)
  for _ in 0..ahead { _ = scheduler.submit(:report, now) }
  check = scheduler.submit(:check, now)
  for _ in ahead..4 { _ = scheduler.submit(:report, now) }
  expect scheduler.dispatch(now) == check
}

// Tasks arrive while fewer than `backlog` are ready, up to `burst` in a turn. The clock moves by a
// few of `unit`, and by a tick or two more if that's large, so that indexes nearly tie.
data Load {
  turns: Int,
  kind_count: Int = 3,
  backlog: Int = 10,
  burst: Int = 2,
  unit: Int = 1,
  memory: Memory? = none,
}

fn Load.draw_time(self, edit rng: random.Rng, most_units: Int) -> Int {
  rng.below(most_units + 1) * @unit + if @unit > 1 { rng.below(3) } else { 0 }
}

fn expect_plain_decisions(load: Load, seed: u32, waiting_limit: Ticks) {
  var rng = random.new(seed), now = 0, submitted = 0
  var scheduler = Scheduler<Int>.new(waiting_limit, load.memory)
  var model = PlainScheduler { waiting_limit, memory: load.memory }
  for _ in 0..load.turns {
    chosen = model.take_next(now)
    expect scheduler.dispatch(now) == chosen?.id
    start = now

    // Tasks arrive during the turn, and the clock often stands still so that there are ties.
    for _ in 0..rng.below(if model.ready.size < load.backlog { load.burst + 1 } else { 1 }) {
      now += load.draw_time(edit rng, 1)
      kind = rng.below(load.kind_count)
      expect scheduler.submit(kind, now) == submitted
      model.ready.push(PlainTask { id: submitted, kind, service: 0, ready_since: now })
      submitted += 1
    }

    now += load.draw_time(edit rng, 2)
    task = chosen else continue
    service = task.service + now - start
    if rng.below(task.kind % 3 + 2) == 0 {
      scheduler.finish(now)
      model.learn(task.kind, service)
    } else {
      scheduler.preempt(now)
      model.ready.push(PlainTask { ..task, service, ready_since: now })
    }

    index = scheduler.index(task.kind, service)
    expect model.index(task.kind, service).equals(index.finishes(), index.work())
    expect scheduler.ready_count() == model.ready.size
  }

  for kind in 0..load.kind_count {
    sizes = model.finished.get_or_insert(kind, [])
    histogram = scheduler.histogram(kind)
    expect histogram.task_count == sizes.size and histogram.total_work == sizes.sum()
    expect histogram.bins().size == Set.of(sizes).size
    expect sizes.all(size => histogram.count(size) == sizes.count(other => other == size))
  }
}

type Limit = Int where 0 <= it <= 60

test "every decision agrees with the plain rules" (seed: u32, waiting_limit: Limit) {
  expect_plain_decisions(Load { turns: 150 }, seed, waiting_limit)
}

test "decisions agree with the plain rules on a clock of any scale" (seed: u32, limit: Limit) {
  unit = each(1000, 1 << 31, 1 << 53)
  expect_plain_decisions(Load { turns: 100, unit }, seed, limit * unit)
}

test "decisions agree with the plain rules for many kinds and a long queue" {
  load = Load { turns: 700, kind_count: each(40, 300), backlog: 300, burst: 8 }
  expect_plain_decisions(load, 1, each(500, max_ticks))
}

test "with a memory, every decision agrees with the plain rules" (
  seed: u32,
  limit: Limit,
  memory: MediumMemory,
) {
  unit = each(1, 1 << 51)
  expect_plain_decisions(Load { turns: 300, kind_count: 2, unit, memory }, seed, limit * unit)
}

test "with a memory, decisions agree with the plain rules on a long queue" {
  load = Load { turns: 700, backlog: 300, burst: 8, memory: each(1, 17, 40, max_ticks) }
  expect_plain_decisions(load, 1, max_ticks)
}
