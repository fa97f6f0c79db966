# gittins

A preemptive scheduler for one server, for when a task's size isn't known in advance. It keeps a
histogram of each kind's finished tasks, and from that computes a *Gittins index* for each amount of
service: the best chance of finishing for each tick of further work. The ready task with the highest
index runs, unless some task has passed the waiting limit, and then the longest waiter does. The
package also simulates a list of jobs, to compare its mean waits with round-robin's.

To use it, run `stet add DIR relief/gittins` in your project, where DIR is this folder.

## Scheduling your own tasks
You run the tasks and keep the clock, in ticks of any length. A kind is any value that can be a
Map's key.

```stet
import relief/gittins { Scheduler }

type Request = stock_check | supply_report

fn main() {
  var scheduler = Scheduler<Request>.new(waiting_limit: 500), now = 0

  // Only the caller knows how much work is left. The scheduler never sees it.
  var work_left = Map<Int, Int>()
  work_left[scheduler.submit(:supply_report, now)] = 40
  work_left[scheduler.submit(:stock_check, now)] = 2

  while scheduler.dispatch(now) is some(id) {
    now += 1
    work_left[id] -= 1
    if work_left[id] > 0 {
      scheduler.preempt(now)
    } else {
      scheduler.finish(now)
      Console.print("task {id} finished at {now}")  // Task 1 at 4, and then task 0 at 42.
    }
  }
}
```

| Call | What it does |
|-|-|
| `submit(kind, now)` | Adds a ready task, and returns its id. It can be called during a turn. |
| `dispatch(now)` | Starts a turn and returns the task's id, or none if nothing is ready. |
| `preempt(now)` | Ends the turn, and makes the task ready again. |
| `finish(now)` | Ends the turn, and learns the task's size from the length of all its turns. |
| `index(kind, service)` | Returns the index in use, as `finishes() / work()`. Compare two with `beats` and `ties`. |
| `histogram(kind)`, `ready_count()` | Return the sizes so far, and how many tasks are waiting. |

The first four fail with a `Misuse` if they're out of order, or if the clock goes back. Times run
from 0 to `max_ticks`, which is 2^62 - 1. The waiting limit is on the time since a task arrived or
last had a turn, and `max_ticks` turns it off. Even a turn of no ticks counts, so let a task do some
work before you `preempt` it, or it can starve.

To get indexes without a scheduler, `add` sizes to a `Histogram.new()`, and read
`IndexTable.new(histogram).at(service)`. NOTES.md has the finer rules.

## Comparing with round-robin
```stet
import relief/gittins { Job }

fn main() {
  jobs: List<Job<Text>> = [
    Job { kind: "check", arrival: 0, size: 2 },
    Job { kind: "report", arrival: 2, size: 6 },
    Job { kind: "report", arrival: 10, size: 6 },
    Job { kind: "report", arrival: 10, size: 6 },
    Job { kind: "check", arrival: 11, size: 2 },
  ]

  results = gittins.compare(jobs, waiting_limit: 100, turn: 1)
  Console.print(results.report(kind => kind))  // The mean wait is 2.0, against 3.6.
}
```

A job's *wait* is all the time between its arrival and its end in which it isn't running, and a
*pause* is one unbroken part of that. `results.gittins` and `results.round_robin` have them for each
job, for each kind and overall.

demo/main.stet simulates a relief agency's server. Build it with
`stet build demo/main.stet -o tmp/demo`, and `tmp/demo` prints the indexes that it learned, after this:

```text
                       mean wait               longest pause
kind             jobs    Gittins  round-robin        Gittins  round-robin
stock_check    45,985        1.1         27.4             96           30
supply_report   4,015      445.6        752.3            501           30
all            50,000       36.8         85.6            501           30
```

## Size and speed
No size is rounded. A kind's table has at most two rows for each different size that it has seen,
however large the sizes are. These times are from bench/main.stet, and include learning.

| Load | Time for a turn |
|-|-:|
| 10 or 1,000 ready tasks | 30 ns |
| 1,000 ready tasks, all past the limit | 95 ns |
| 100,000 ready tasks of 1,000 kinds | 230 ns |
| 10 ready tasks, with about 600,000 different sizes | 450 ns |
| 1,000,000 ready tasks, submitted before anything is learned | 1,250 ns |

These are means. A `finish` that rebuilds a table takes time for each size and each waiting task of
its kind, so a million jobs of one kind that arrive together, all of different sizes, take about
20 s to compare. A simulation plays every turn, so give large sizes a large `turn`. Comparing ten
million jobs, at 105 million turns for each policy, takes 12 s and 800 MB.

## What's proved
**The scheduler**
- `dispatch` starts the ready task with the highest index, or the longest waiter if any task has
  passed the limit. Ties go to the task that became ready first. The index is the one in the kind's
  current table, at the service that the task has had. So a decision depends on nothing else, and no
  call can tell the scheduler an unfinished task's size.
- `dispatch` returns none only if nothing is ready, and a task that has passed the limit is never
  overtaken by one that began to wait after it.
- No task is lost or repeated. `submit` and `preempt` put their task at the back of the line, and
  `dispatch` takes out just the one that runs. A task keeps its id and kind, and its service is the
  length of its turns.
- `finish` counts the task once, under its own kind, at its service or one tick, whichever is more.
  It rebuilds that kind's table from the whole histogram if that has grown by a sixteenth. Nothing
  else changes a histogram or a table.
- A call is refused exactly when it's out of order or the clock went back, and then nothing changes.
- Those four calls always end, and `dispatch` and `preempt` never panic.

**Indexes and tables**
- Comparing two indexes gives the exact answer for any integers, and never overflows. Indexes can't
  beat each other in a circle.
- A table gives the true Gittins index of its histogram at every amount of service below the largest
  size: some stopping point gives that ratio, and none gives a higher one. From there on it gives
  1 / (service + 1).
- Building a table ends without overflow for any histogram, with at most two rows for each size.
- Adding a size to a histogram raises that size's count by one and no other, and its totals stay
  right. It's refused, with no change, exactly when the total work would overflow.

**Comparisons**
- Under each policy, the number of jobs, the total wait and the longest pause are those of the jobs'
  delays, overall and for each kind. The delays themselves are only tested.
- `compare` is refused exactly when the jobs couldn't all be done by `max_ticks`.

The proofs about a scheduler or a comparison are checked for kinds that are Ints. Those about
`submit`, `finish` and `compare` cover the calls that don't panic. All of them assume that Stet's
standard library keeps its claims, and that memory doesn't run out. The definitions to read are
`is_next` in src/scheduler.stet, `is_gittins_index` in src/index_table.stet and `sums_up` in
src/comparison.stet. The lemmas are in src/proofs/.

## What's checked at run time
These would panic, and not give a wrong answer.
- That arguments are in range, which the proofs take as given. A time or a limit runs from 0 to
  `max_ticks`, so a negative time isn't a `Misuse`. A size, a turn or an index's work is at least 1,
  an index's finishes aren't negative, and a table's service runs from 0 to 2^63 - 2.
- The sums and lookups that are written in `submit` and `finish` themselves, such as the next id and
  a histogram's total work. Those two can't overflow in fewer than 2^62 tasks.
- The sums and lookups in a simulation and its totals, and that it calls the scheduler in order.

## What's only tested
- Each job's delay, and so that both policies get the same jobs and turns. Delays agree with a plain
  simulation for up to 59 jobs of 12 kinds. It goes a tick at a time for small times, and a turn at
  a time for those up to about 2^60.
- No simulated pause outlasts the limit by more than one turn for each other job.
- In a simulation, making a job longer changes no job that ended before it.
- The scheduler that a comparison returns has counted every job.
- `mean`, the text and numbers of `report`, which `Misuse` a refusal gives, and that a drained line
  shrinks its tree.

Tests also compare tables with the definition, and every decision with a plain scheduler's, for up
to 300 kinds, queues of 300 and clocks near 2^60. test/backlog.stet drains 200,000 tasks.
