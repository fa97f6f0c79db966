# gittins

This package decides which task one server should run next, when nobody knows in advance how long a
task will take. It learns the sizes of each kind of task from those that finish, and favors the
tasks that are most likely to finish soon. So quick stock checks don't wait behind long supply
reports. It can also simulate a list of jobs, and compare its waits with round-robin's.

## Scheduling your own tasks
Make a project and add the package to it, where DIR is this folder.

```sh
stet new server tool empty
cd server
stet add DIR relief/gittins
```

Put this program in src/main.stet. It runs the tasks and keeps the clock, and asks the scheduler
whose turn it is.

```stet
import relief/gittins { Scheduler }

type Request = stock_check | supply_report

fn main() {
  var scheduler = Scheduler<Request>.new(waiting_limit: 500), now = 0

  // Only the caller knows how much work is left. The scheduler never sees it.
  var work_left = Map<Int, Int>()
  work_left[scheduler.submit(:supply_report, now)] = 40
  work_left[scheduler.submit(:stock_check, now)] = 2

  while scheduler.dispatch(now) is some(id) {
    now += 1
    work_left[id] -= 1
    if work_left[id] > 0 {
      scheduler.preempt(now)
    } else {
      scheduler.finish(now)
      Console.print("task {id} finished at {now}")
    }
  }
}
```

`stet run` then prints this.

```text
task 1 finished at 4
task 0 finished at 42
```

A kind is any value that can be a Map's key. Times are in ticks of any length that you like, and run
from 0 to `max_ticks`, which is 2^62 - 1.

| Call | What it does |
|-|-|
| `submit(kind, now)` | Adds a ready task, even during a turn, and returns its id. |
| `dispatch(now)` | Starts a turn and returns the task's id, or none if nothing is ready. |
| `preempt(now)` | Ends the turn, and makes the task ready again. |
| `finish(now)` | Ends the turn, and learns the task's size. |
| `index(kind, service)` | Returns the index in use, as `finishes() / work()`. Compare two with `beats` and `ties`. |
| `histogram(kind)`, `ready_count()` | Return the sizes held, and how many tasks are waiting. |

The first four fail with a `Misuse`, and change nothing, if they're out of order or the clock goes
back. **Let a task do some work before you `preempt` it,** or it can starve, since even a turn of no
ticks starts its wait over.

## How it chooses
- A task's *service* is the length of its turns so far. When it finishes, its kind's histogram
  counts that as its size, or one tick if it had none.
- A table that's built from the histogram gives the *Gittins index* for each amount of service,
  which is the best chance of finishing for each tick of further work. For a new kind, or from the
  table's largest size on, the index is 1 / (service + 1).
- A table that was built from N tasks is rebuilt once N / 16 more of its kind have finished, and the
  kind's waiting tasks get their new indexes at once.
- The ready task with the highest index runs, and ties go to the one that began to wait first.
- But if any task has passed the waiting limit, the longest waiter gets the turn. The limit is on
  the time since a task arrived or last had a turn, so `max_ticks` turns it off.

NOTES.md has the finer rules. To get indexes without a scheduler, `add` sizes to a
`Histogram.new()`, and read `IndexTable.new(histogram).at(service)`.

## Comparing with round-robin
```stet
import relief/gittins { Job }

fn main() {
  jobs: List<Job<Text>> = [
    Job { kind: "check", arrival: 0, size: 2 },
    Job { kind: "report", arrival: 2, size: 6 },
    Job { kind: "report", arrival: 10, size: 6 },
    Job { kind: "report", arrival: 10, size: 6 },
    Job { kind: "check", arrival: 11, size: 2 },
  ]

  results = gittins.compare(jobs, waiting_limit: 100, turn: 1)
  Console.print(results.report(kind => kind))
}
```

It prints this report.

```text
              mean wait               longest pause
kind    jobs    Gittins  round-robin        Gittins  round-robin
check      2        0.0          1.5              0            2
report     3        3.3          5.0              8            2
all        5        2.0          3.6              8            2
```

A job's *wait* is all the time between its arrival and its end in which it isn't running, and a
*pause* is one unbroken part of that. `results.gittins` and `results.round_robin` have them for each
job, for each kind and overall. A simulation plays every turn, so give large sizes a large `turn`.

`compare` also takes a memory, and `compare_from_saved` takes saved learning and a scale as well.
These work as the sections below describe, and apply only to the Gittins side. `results.learned` is
that side's scheduler, so a live server can start from what it saves.

For a larger example, run `stet run demo/main.stet` in this folder. It simulates 50,000 of a relief
agency's jobs, whose mean wait is 36.8 ticks, against 85.6 under round-robin.

## Choosing a memory
`Scheduler<Kind>.new(waiting_limit, memory: 1000)` holds only the last 1,000 finished tasks of each
kind, so its indexes follow a change in their sizes. With no memory, nothing is forgotten.

Choose about as many tasks as your busiest kinds finish in the time that you can accept being out of
date. Start with 1,000, and try others on your own jobs with `compare`. Too small a memory has two
costs.
- **Its indexes are noisy,** and it forgets rare sizes. The demo's mean wait is no worse with a
  memory of 1,000, but it's 37.3 with 100, 60.4 with 10 and 120.5 with 1.
- **It's slow on a long queue,** since it rebuilds its tables often. The time to drain one kind's
  queue goes with the square of its length, divided by the memory. That hardly shows while the
  memory is at least a tenth of the queue. Comparing 100,000 jobs that arrive together takes under
  1 s with no memory or one of 10,000, but 4 s with 1,000 and 32 s with 100.

## Saving and starting again
`save()` returns the finished tasks that a scheduler holds as JSON, and can be called during a turn.
Each run of this program starts from what the last one learned.

```stet
import io
import json { Json }
import relief/gittins { Scheduler }

type Request = stock_check | supply_report

// A type of your own needs this line to be saved, though a number or a Text doesn't. `is_saved`
// stops a release that would misread the kinds in an old file.
Request is Json { is_saved = true }

const waiting_limit = 500
const memory = 1000

fn start(file: Path) -> Scheduler<Request> {
  saved = io.read(file) catch io.Error { reason: :missing, .. } {
    return Scheduler<Request>.new(waiting_limit, memory)
  }

  Scheduler<Request>.from_saved(saved, waiting_limit, memory)
}

fn main() {
  file: Path = "learned.json"
  var scheduler = start(file)
  known = scheduler.histogram(:stock_check).task_count
  Console.print("checks known: {known}")  // 0 in the first run, 1 in the second, and so on.

  _ = scheduler.submit(:stock_check, 0)
  _ = scheduler.dispatch(0)
  scheduler.finish(2)
  io.save(file, scheduler.save())
}
```

A new project isn't allowed to touch any file, so this won't build until you let it edit that one.
Run `stet needs --fix`, or add this line under `limits src/main.stet` in your package.stet.

```text
  may edit learned.json
```

The new scheduler has its own limit and memory, nothing is waiting or running, and its clock and ids
start at 0. It keeps as many of each kind's newest tasks as its memory allows, and builds its tables
from them.

`save` can fail with a `CannotSave`, and `from_saved` with a `BadLearning`. A failed save ends the
example before it writes, so the last good file stays. A server should catch that and carry on. The
*work limit* is 2^61 ticks, and is on the total size of one kind's tasks.

| Call | Failure | Why |
|-|-|-|
| `save` | `kind_not_read_back(json)` | A kind doesn't read back from its JSON as itself, as when a field that's skipped isn't at its default. |
| `save` | `too_much_held` | A kind is over the work limit. Saving works again once a memory has forgotten enough. |
| `from_saved` | `malformed(reason)` | The text is cut short, isn't in the saved form, or has a kind that isn't of your type. |
| `from_saved` | `size_below_one`, `count_below_one`, `kind_twice` | The text has such a size or count, or has a kind twice. |
| `from_saved` | `too_much_work` | A kind is over the work limit as it was saved, or the tasks that it keeps are once they're scaled. |
| `from_saved` | `no_order` | It was saved without a memory, and the new scheduler has one. |

**If you may want a memory later, run with `memory: max_ticks` now,** which keeps the order and
forgets nothing. **There's no checksum,** so damage that leaves a valid file isn't noticed.

**Cases are saved by name, and a case's values are saved by position.** So a file is refused once
you rename or drop a case that it has. And if you swap the values of
`transfer(source: Int, target: Int)`, a transfer from 1 to 2 is read as one from 2 to 1. Before you
release, run `stet accept` to record your saved types, and commit saved/. Such a change then stops
the release, but only if your type says `is_saved = true`. Give a case's values names, since Stet
can't see that two unnamed ones of the same type have changed places.

## Moving to another clock or server
Saved sizes are in the ticks of the run that saved them, and learning in the wrong ticks can do
worse than round-robin. A `Scale` converts them: what took `saved_ticks` then takes `new_ticks` now.

```stet
import relief/gittins { Job, Scale, Scheduler }

fn main() {
  // The simulation counts milliseconds.
  jobs: List<Job<Text>> = [Job { kind: "check", arrival: 0, size: 2 }]
  saved = gittins.compare(jobs, waiting_limit: 500).learned.save()

  // The live server counts microseconds, and so does its limit.
  scale = Scale { new_ticks: 1000, saved_ticks: 1 }
  live = Scheduler<Text>.from_saved(saved, waiting_limit: 500_000, scale: scale)
  Console.print("{live.index("check", 0)}")  // 1/2000
}
```

For a server that's three times as slow, use `Scale { new_ticks: 3, saved_ticks: 1 }`. Each saved
size becomes exactly size × `new_ticks` / `saved_ticks`, rounded up to a whole tick. Nothing else is
scaled, so give the limit, and a comparison's jobs and turns, in the new ticks. No scale lets in
learning that's refused without one.

**Give a scale only for the start that makes the move.** A later save is already in the new ticks,
and doesn't record the scale, so giving it again would scale those sizes twice.

## Size and speed
A kind's table has at most two rows for each different size, however large the sizes are. A memory
adds an Int for each task held, however large the memory is. These mean times are from
bench/main.stet, and include learning.

| Load | Time for a turn |
|-|-:|
| 10 or 1,000 ready tasks | 30 ns |
| 1,000 ready tasks, all past the limit | 95 ns |
| 100,000 ready tasks of 1,000 kinds | 230 ns |
| 10 ready tasks, with about 600,000 different sizes | 450 ns |
| 1,000,000 ready tasks, submitted before anything is learned | 1,250 ns |

A `finish` that rebuilds a table takes time for each size and each waiting task of its own kind, and
other kinds' tasks hardly add to that. So two million checks that arrive in pairs take 0.3 s behind
100,000 reports. But a million jobs of one kind that arrive together, all of different sizes, take
about 20 s to compare.

Ten million tasks of different sizes take 0.3 s to save, and under 3 s to start from. Comparing ten
million jobs, at 105 million turns for each policy, takes 12 s and 800 MB.

## What's proved
`stet prove` checks all of these.
- **Choosing.** The scheduler follows every rule under "How it chooses", so no decision depends on
  how much work a task has left. `dispatch` returns none only if nothing is ready, and a task that
  has passed the limit is never overtaken by one that began to wait after it.
- **Tasks.** No task is lost or repeated, and each keeps its id and kind. A histogram is exactly its
  kind's finished tasks, counting those that it started with, or the last of them that the memory
  allows. Only `finish` changes a histogram or a table.
- **Calls.** `submit`, `dispatch`, `preempt` and `finish` always end, and are refused only as
  described above. `dispatch`, `preempt`, `index` and `histogram` never panic. Nor does `finish`
  until more than 2^61 tasks have been submitted, whatever learning the scheduler started from.
- **Indexes.** Comparing two is exact for any integers, and they can't beat each other in a circle.
  A table gives the true Gittins index, and building one ends without overflow, within its two rows
  for each size. Adding a size to a histogram changes no other count, and is refused, with no
  change, exactly when the total would overflow.
- **Saving.** What's saved is exactly the tasks held, in order if there's a memory, and it's refused
  as too much exactly when a kind is over the work limit. So long as the JSON reads back, a start
  with the same memory and no scale succeeds, and holds the same tasks in the same order.
- **Starting.** Once the JSON is read, a start never panics. It's refused exactly for a size or a
  count below 1, counts that aren't in rising order of size, too much work or no order. Otherwise
  the new scheduler is as described above. A scale changes the tasks' sizes by its formula, and not
  which are held or their order, and one whose two numbers are equal changes nothing.
- **Comparisons.** The number of jobs, the total wait and the longest pause add up from each job's
  own, overall and for each kind. `compare` fails with `ClockOverflow` exactly when the jobs
  couldn't all be done by `max_ticks`.

The proofs about a scheduler or a comparison are checked for kinds that are Ints. Those about
`submit`, `finish` and comparisons cover the calls that don't panic. All of them assume that Stet's
standard library keeps its claims, and that RAM doesn't run out.

These rules are checked at run time, and breaking one would panic and not give a wrong answer.
- Arguments have to be in range, so a negative time or limit isn't a `Misuse`. A memory, a job's
  size, a turn and each number of a scale run from 1 to `max_ticks`. A histogram's size or an
  index's work is at least 1, an index's finishes aren't negative, and a table's service runs from 0
  to 2^63 - 2.
- The sums and lookups in `submit` itself, in a simulation and in its totals have to be in range,
  and a simulation has to call the scheduler in order.

## What's only tested
`stet test --scripts` runs the tests. They cover these things, which aren't proved.
- Each job's wait and longest pause agree with a plain simulation's, for up to 59 jobs of 12 kinds,
  so both policies get the same jobs and turns. No pause outlasts the limit by more than one turn
  for each other job, and making a job longer changes no job that ended before it.
- The scheduler that a comparison returns has counted every job. A memory, saved learning and a
  scale reach only the Gittins side, and `compare_from_saved` refuses what it should.
- `save` and `from_saved` pass the learning and the scale on to their proved steps unchanged. The
  JSON reads back as it was written, for numbers, cases and any text, and is refused if it's cut
  short, is malformed or has a kind twice.
- Saving is refused for a kind that doesn't read back as itself, which `save` checks on every call.
- Each refusal gives the right reason, `mean` and `report` are right, and a drained line gives back
  its space.
- 200,000 tasks drain in the right order, a long queue isn't too slow under a memory of 1,000, and
  one kind's backlog doesn't slow another's rebuilds. These are in large_tests/.
- This page's examples run as shown, and seven harmful changes to the kinds' type each stop a
  release. These are in test/readme.sh.

Tests also compare tables with the definition, and every decision with a plain scheduler's, for up
to 300 kinds, queues of 300 and clocks near 2^60. The space that a memory takes, a scale that's out
of range and one on ten million tasks were only tried by hand.

## Where the code is
gittins.stet lists the public names, and the rest is in src/, with its lemmas in src/proofs/.

| Job | Files in src/ | The definitions that its claims use |
|-|-|-|
| Taking turns | scheduler.stet, line.stet, tournament.stet | `is_next` |
| Learning | record.stet, histogram.stet, index_table.stet, index.stet | `Record`, `is_gittins_index` |
| Saving and starting | scheduler/, learning.stet, saved_tasks.stet, scale.stet | `is_saved_as`, `suits`, `starts_from`, `Scale.size` |
| Comparing | comparison.stet, simulation.stet, policy.stet | `sums_up`, `outlast_the_clock` |
| Ranges and failures | limits.stet, refusals.stet | `claimed_work_limit`, `claimed_task_limit` |
