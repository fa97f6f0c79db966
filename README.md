# gittins

A preemptive scheduler for one server, for when a task's size isn't known in advance. It keeps a
histogram of each kind's finished tasks, and from that computes a *Gittins index* for each amount of
service: the best chance of finishing for each tick of further work. The ready task with the highest
index runs, unless some task has passed the waiting limit, and then the longest waiter does. The
scheduler can learn from just its recent tasks, and keep what it has learned across restarts, even
on another clock or server. The package also simulates a list of jobs, to compare its mean waits
with round-robin's.

To use it, run `stet add DIR relief/gittins` in your project, where DIR is this folder.

## Scheduling your own tasks
You run the tasks and keep the clock, in ticks of any length. A kind is any value that can be a
Map's key.

```stet
import relief/gittins { Scheduler }

type Request = stock_check | supply_report

fn main() {
  var scheduler = Scheduler<Request>.new(waiting_limit: 500), now = 0

  // Only the caller knows how much work is left. The scheduler never sees it.
  var work_left = Map<Int, Int>()
  work_left[scheduler.submit(:supply_report, now)] = 40
  work_left[scheduler.submit(:stock_check, now)] = 2

  while scheduler.dispatch(now) is some(id) {
    now += 1
    work_left[id] -= 1
    if work_left[id] > 0 {
      scheduler.preempt(now)
    } else {
      scheduler.finish(now)
      Console.print("task {id} finished at {now}")  // Task 1 at 4, and then task 0 at 42.
    }
  }
}
```

| Call | What it does |
|-|-|
| `submit(kind, now)` | Adds a ready task, and returns its id. It can be called during a turn. |
| `dispatch(now)` | Starts a turn and returns the task's id, or none if nothing is ready. |
| `preempt(now)` | Ends the turn, and makes the task ready again. |
| `finish(now)` | Ends the turn, and learns the task's size from the length of all its turns. |
| `index(kind, service)` | Returns the index in use, as `finishes() / work()`. Compare two with `beats` and `ties`. |
| `histogram(kind)`, `ready_count()` | Return the sizes held, and how many tasks are waiting. |
| `save()` | Returns what's been learned, as JSON, or fails with a `CannotSave`. It can be called during a turn. |

The first four fail with a `Misuse` if they're out of order, or if the clock goes back. Times run
from 0 to `max_ticks`, which is 2^62 - 1. The waiting limit is on the time since a task arrived or
last had a turn, and `max_ticks` turns it off. Even a turn of no ticks counts, so let a task do some
work before you `preempt` it, or it can starve.

To get indexes without a scheduler, `add` sizes to a `Histogram.new()`, and read
`IndexTable.new(histogram).at(service)`. NOTES.md has the finer rules.

## Choosing a memory
`Scheduler<Kind>.new(waiting_limit, memory: 1000)` holds only the last 1,000 finished tasks of each
kind, so its indexes follow a change in their sizes. With no memory, nothing is forgotten.

Choose about as many tasks as your busiest kinds finish in the time that you can accept being out of
date. A change has fully reached a kind's table after M more of its tasks, and up to a sixteenth
more. Start with 1,000, and try others on your own jobs with `compare`. Too small a memory has two
costs.
- **Its indexes are noisy,** and it forgets rare sizes. The demo's sizes never change, and its mean
  wait is 36.8 with a memory of 1,000 or none, 37.3 with 100, 60.4 with 10 and 120.5 with 1.
- **It's slow on a long queue.** A full memory's table is rebuilt every M / 16 finishes, or at each
  one if M is 16 or less, and a rebuild ranks all of that kind's waiting tasks again, at about 50 ns
  each. So the time to drain a queue goes with the square of its length, divided by M. That hardly
  shows while M is at least a tenth of the queue.

| Memory | Time to compare 100,000 jobs of one kind that arrive together |
|-|-:|
| none | 0.6 s |
| 10,000 | 0.8 s |
| 1,000 | 4 s |
| 100 | 32 s |

## Saving and starting again
Each run of this program starts from what the last one learned.

```stet
import io
import json { Json }
import relief/gittins { Scheduler }

type Request = stock_check | supply_report

// A type of your own needs this line to be saved, though a number or a Text doesn't. `is_saved`
// stops a release that would misread the kinds in an old file.
Request is Json { is_saved = true }

const waiting_limit = 500
const memory = 1000

fn start(file: Path) -> Scheduler<Request> {
  saved = io.read(file) catch io.Error { reason: :missing, .. } {
    return Scheduler<Request>.new(waiting_limit, memory)
  }

  Scheduler<Request>.from_saved(saved, waiting_limit, memory)
}

fn main() {
  file: Path = "learned.json"
  var scheduler = start(file)
  known = scheduler.histogram(:stock_check).task_count
  Console.print("checks known: {known}")  // 0 in the first run, 1 in the second, and so on.

  _ = scheduler.submit(:stock_check, 0)
  _ = scheduler.dispatch(0)
  scheduler.finish(2)
  io.save(file, scheduler.save())
}
```

A new project isn't allowed to touch any file, so this won't build until you let it edit that one.
Run `stet needs --fix`, or add this line under `limits src/main.stet` in your package.stet:

```text
  may edit learned.json
```

`save` fails with a `CannotSave` that says why, and changes nothing. The example then ends before it
writes, so the last good file stays. A server should catch the failure, and carry on.

| `CannotSave` | Some kind that has finished a task |
|-|-|
| `kind_not_read_back(json)` | doesn't read back from its JSON as that same kind, as when a field that's skipped isn't at its default |
| `too_much_held` | holds tasks that add up to more than 2^61. Saving works again once a memory has forgotten enough of them |

The new scheduler has its own limit and memory and no tasks, and its clock and ids start at 0. A
smaller memory keeps each kind's newest tasks. `from_saved` fails with a `BadLearning` that says
why:

| `BadLearning` | The saved learning |
|-|-|
| `malformed(reason)` | is cut short, isn't in the saved form, or has a kind that isn't of your type |
| `size_below_one`, `count_below_one` | has such a size or count |
| `kind_twice` | has a kind twice |
| `too_much_work` | has a kind whose sizes add up to more than 2^61, as saved or once scaled |
| `no_order` | was saved without a memory, and the new scheduler has one |

So if you may want a memory later, run with `memory: max_ticks` now, which keeps the order and
forgets nothing. There's no checksum, so damage that leaves a valid file isn't noticed.

**Cases are saved by name, and a case's values are saved by position.** So a file is refused once
you rename or drop a case that it has. And if you swap the values of
`transfer(source: Int, target: Int)`, a transfer from 1 to 2 is read as one from 2 to 1. Before you
release, run `stet accept` to record your saved types, and commit saved/. Such a change then stops
the release, but only if your type says `is_saved = true`. Give a case's values names, since Stet
can't see that two unnamed ones of the same type have changed places.

## Moving to another clock or server
Saved sizes are in the ticks of the run that saved them, and learning in the wrong ticks can do
worse than round-robin. A `Scale` converts them: what took `saved_ticks` then takes `new_ticks` now.

```stet
import relief/gittins { Job, Scale, Scheduler }

fn main() {
  // The simulation counts milliseconds.
  jobs: List<Job<Text>> = [Job { kind: "check", arrival: 0, size: 2 }]
  saved = gittins.compare(jobs, waiting_limit: 500).learned.save()

  // The live server counts microseconds, and so does its limit.
  scale = Scale { new_ticks: 1000, saved_ticks: 1 }
  live = Scheduler<Text>.from_saved(saved, waiting_limit: 500_000, scale: scale)
  Console.print("{live.index("check", 0)}")  // 1/2000
}
```

For a server that's three times as slow, use `Scale { new_ticks: 3, saved_ticks: 1 }`. Each saved
size becomes size × `new_ticks` / `saved_ticks`, rounded up to a whole tick. Nothing else is scaled,
so give the limit, and a comparison's jobs and turns, in the new ticks.

**Give a scale only for the start that makes the move.** A later save is already in the new ticks,
and doesn't record the scale, so giving it again would scale those sizes twice.

Learning that's refused with no scale is refused at every scale. It's also `too_much_work` if the
tasks that a kind would hold add up to more than 2^61 once they're scaled.

## Comparing with round-robin
```stet
import relief/gittins { Job }

fn main() {
  jobs: List<Job<Text>> = [
    Job { kind: "check", arrival: 0, size: 2 },
    Job { kind: "report", arrival: 2, size: 6 },
    Job { kind: "report", arrival: 10, size: 6 },
    Job { kind: "report", arrival: 10, size: 6 },
    Job { kind: "check", arrival: 11, size: 2 },
  ]

  results = gittins.compare(jobs, waiting_limit: 100, turn: 1)
  Console.print(results.report(kind => kind))  // The mean wait is 2.0, against 3.6.
}
```

A job's *wait* is all the time between its arrival and its end in which it isn't running, and a
*pause* is one unbroken part of that. `results.gittins` and `results.round_robin` have them for each
job, for each kind and overall.

`compare` also takes a `memory`.
`compare_from_saved(saved, jobs, waiting_limit, turn, memory, scale)` starts from saved learning,
which it scales or refuses as `from_saved` does. These apply only to the Gittins side.
`results.learned.save()` lets a live server start from a simulation.

demo/main.stet simulates a relief agency's server. Build it with
`stet build demo/main.stet -o tmp/demo`, and `tmp/demo` prints the indexes that it learned, after
this:

```text
                       mean wait               longest pause
kind             jobs    Gittins  round-robin        Gittins  round-robin
stock_check    45,985        1.1         27.4             96           30
supply_report   4,015      445.6        752.3            501           30
all            50,000       36.8         85.6            501           30
```

## Size and speed
Only a scale rounds a size. A kind's table has at most two rows for each different size that it was
built from, however large the sizes are. A memory adds an Int for each task held, however large M
is. Ten million tasks, all of different sizes, take 0.3 s to save and under 3 s to start from, with
a scale or without. These times are from bench/main.stet, and include learning.

| Load | Time for a turn |
|-|-:|
| 10 or 1,000 ready tasks | 30 ns |
| 1,000 ready tasks, all past the limit | 95 ns |
| 100,000 ready tasks of 1,000 kinds | 230 ns |
| 10 ready tasks, with about 600,000 different sizes | 450 ns |
| 1,000,000 ready tasks, submitted before anything is learned | 1,250 ns |

These are means. Averaged over a run, a `finish` that rebuilds a table takes time for each size and
each waiting task of its own kind, however many other tasks wait or have come and gone. Those that
wait only deepen the tree that ranks every task, by a level each time that they double. So two
million checks that arrive in pairs take 0.3 s behind 100,000 reports, even with a memory of 1. But
a million jobs of one kind that arrive together, all of different sizes, take about 20 s to compare.

A simulation plays every turn, so give large sizes a large `turn`. Comparing ten million jobs, at
105 million turns for each policy, takes 12 s and 800 MB.

## What's proved
**The scheduler**
- `dispatch` starts the ready task with the highest index, or the longest waiter if any task has
  passed the limit. Ties go to the task that began to wait first, and a task begins to wait again
  after each turn. The index comes from the kind's table as it was last built, at the service that
  the task has had. So no decision depends on how much work a task has left.
- `dispatch` returns none only if nothing is ready, and a task that has passed the limit is never
  overtaken by one that began to wait after it.
- No task is lost or repeated. `submit` and `preempt` put their task at the back of the line, and
  `dispatch` takes out just the one that runs. A task keeps its id and kind, and its service is the
  length of its turns.
- `finish` counts the task once, under its own kind, at its service or one tick, whichever is more.
  A table that was built from N tasks is rebuilt from the whole histogram once N / 16 more of its
  kind have finished. Nothing else changes a histogram or a table.
- With a memory of M, a kind's histogram is always exactly its last M tasks, or all of them if there
  are fewer, counting those that it started with. With no memory, no task leaves it.
- `submit`, `dispatch`, `preempt` and `finish` always end. Each is refused exactly when it's out of
  order or the clock went back, and then nothing changes.
- `dispatch`, `preempt`, `index` and `histogram` never panic. Nor does `finish` until more than 2^61
  tasks have been submitted, whatever learning the scheduler started from.

**Saving and scaling.** These are proved of the steps inside `save` and `from_saved`. Writing and
reading the JSON is only tested, and so is that those two calls pass the learning and the scale on
unchanged.
- What's saved is exactly the tasks held, in order if there's a memory.
- Once it's been read, learning is refused exactly when:
  - a size or a count is below 1, or the bins aren't in rising order of size;
  - a kind's sizes add up to more than 2^61, either all of them as saved or those kept once scaled;
  - or it was saved without a memory, and the new scheduler has one.
- Checking it, scaling it and starting from it never panic.
- The new scheduler has just the saved tasks, or the newest that its memory allows, and tables that
  are built from all of those. Nothing is waiting or running, and its clock and ids are at 0.
- With a scale it holds the same tasks, each at its size × `new_ticks` / `saved_ticks`, exact and
  rounded up, and forgets them in the same order. A scale whose two numbers are equal accepts the
  same learning as no scale, and gives the same sizes in the same order.
- Saving is refused as too much work exactly when a kind holds more than 2^61. Refusing a kind that
  doesn't read back is only tested.
- So long as its JSON reads back as it was written, whatever is saved can be started from with the
  same memory and no scale. That loses no task, invents none and keeps their order.

**Indexes and tables**
- Comparing two indexes gives the exact answer for any integers, and never overflows. Indexes can't
  beat each other in a circle.
- A table gives the true Gittins index of its histogram at every amount of service below the largest
  size: some stopping point gives that ratio, and none gives a higher one. From there on it gives
  1 / (service + 1).
- Building a table ends without overflow for any histogram, with at most two rows for each size.
- Adding a size to a histogram raises that size's count by one and no other, and its totals stay
  right. It's refused, with no change, exactly when the total work would overflow.

**Comparisons**
- Under each policy, the number of jobs, the total wait and the longest pause are those of the jobs'
  delays, overall and for each kind. The delays themselves are only tested.
- `compare` is refused exactly when the jobs couldn't all be done by `max_ticks`.

The proofs about a scheduler or a comparison are checked for kinds that are Ints. Those about
`submit`, `finish` and comparisons cover the calls that don't panic. All of them assume that Stet's
standard library keeps its claims, and that RAM doesn't run out. The definitions to read are
`is_next`, `is_saved_as` and `starts_from` in src/scheduler.stet, `Record` in src/record.stet,
`Scale.size` in src/scale.stet, `is_gittins_index` in src/index_table.stet and `sums_up` in
src/comparison.stet. The lemmas are in src/proofs/.

## What's checked at run time
These would panic, and not give a wrong answer.
- That arguments are in range, which the proofs take as given. A time or a limit runs from 0 to
  `max_ticks`, so a negative time isn't a `Misuse`. A memory, and each number of a scale, runs from
  1 to `max_ticks`. A size, a turn or an index's work is at least 1, an index's finishes aren't
  negative, and a table's service runs from 0 to 2^63 - 2.
- The sums and lookups that are written in `submit` itself, such as the next id, and a histogram's
  total work in `finish`. Those two can't overflow in fewer than 2^61 tasks.
- The sums and lookups in a simulation and its totals, and that it calls the scheduler in order.

## What's only tested
- Each job's delay, and so that both policies get the same jobs and turns. Delays agree with a plain
  simulation for up to 59 jobs of 12 kinds. It goes a tick at a time for small times, and a turn at
  a time for those up to about 2^60.
- No simulated pause outlasts the limit by more than one turn for each other job.
- In a simulation, making a job longer changes no job that ended before it.
- The scheduler that a comparison returns has counted every job. A comparison's memory, saved
  learning and scale reach the Gittins side and no other, and `compare_from_saved` refuses what it
  should.
- That saved JSON reads back as it was written, for numbers, cases and any text, and that it's
  refused if it's cut short, is malformed or has a kind twice.
- That saving is refused for a kind that doesn't read back as itself, and not for one that does.
  `save` reads back each kind that it writes, on every call.
- That one kind's backlog doesn't make another kind's rebuilds slow, which test/large.sh
  times behind 100,000 reports.
- `mean`, the text and numbers of `report`, which `Misuse`, `CannotSave` or `BadLearning` a refusal
  gives, and that a drained line shrinks its tree. That space goes with the tasks held was only
  measured by hand.

Tests also compare tables with the definition, and every decision with a plain scheduler's, for up
to 300 kinds, queues of 300 and clocks near 2^60. They do so with memories, restarts and scales too.
test/large.sh also drains 200,000 tasks, and times 100,000 jobs under a memory.
test/readme.sh runs this page's examples of saving and of a scale in a new project, and checks that
seven harmful changes to the kinds' type each stop a release. A scale that's out of range, and one
on ten million tasks, were only tried by hand.
