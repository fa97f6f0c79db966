# Reviews

## 2027-01-07, at 1bdf9c4
I found one bug, which is about speed and needs no scale. I found no wrong answer or lost data.

### Bug: with a memory, one kind's backlog makes another kind's tasks slow to schedule
**Input.** Start a `Scheduler<Text>` with a limit of `max_ticks`, a memory of 16 and no scale, from
`{"in_order":[{"kind":"report","tasks":[200]},{"kind":"check","tasks":[2]}]}`. Submit 100,000
reports at 0. Then, a million times, submit two checks, and dispatch and finish each in 2 ticks. No
report runs, and no more than two checks ever wait.

**The right answer** is a second or so. README.md says that a rebuild "takes time for each size and
each waiting task of its kind". Only the checks' table is rebuilt, and it has one size and at most
one waiting task. The warning about long queues is also about "that kind's waiting tasks".

**What it did.** It was still running when I stopped it at 250 s. With `stet build`:

| Reports waiting | Memory | Checks submitted together | Time for 2,000,000 checks |
|-:|-:|-:|-:|
| 100,000 | 16 | 2 | over 250 s |
| 100,000 | 100 | 2 | 50 s |
| 100,000 | 1,000 | 2 | 5.9 s |
| 100,000 | none | 2 | 0.24 s |
| 10,000 | 16 | 2 | 47 s |
| 0 | 16 | 2 | 0.13 s |
| 100,000 | 16 | 1 | 0.10 s |

### Known gaps, for the owner to decide
README.md or NOTES.md names each of these. I tried them, and they could hurt a user.
- **A scale that's given at every restart compounds, with no warning.** Adding one to the README's
  example of saving would do that. At 1,000 for 1, a size of 2 is 2,000,000 after two starts. The
  seventh is refused as `too_much_work`, whose message blames the saved sizes and not the scale.
- **A small memory is slow on its own kind's queue.** 100,000 jobs that arrive together take 38 s to
  compare with a memory of 100, and 1 s with none. With a memory of 16, 30,000 take 17 s.
- **Turns of no ticks can starve a task.** Under a limit of 5, a report that's preempted as soon as
  it's dispatched got no work in 1,000 ticks, since each of those turns started its wait over.
- **`save` can return learning that nothing can start from.** After one task of 2^61 + 1 ticks, the
  save is refused, even at 1 for 1,000. That takes 73 years of work in nanoseconds.
- **There's no checksum.** A file in which the sizes `12,13` have become `1213` is accepted.

### What I tried, and found right
All of it was from a new project that imports the package.
- 12,000 runs against a model of my own in exact fractions, in chains of five restarts. They had
  scales up to 2^62 - 1, changing memories, many ties, calls out of order and odd text for kinds.
  Every decision, index, save, refusal, job's delay and overall mean agreed.
- The ticket's story. From learning in milliseconds, 1,000 jobs in microseconds waited a mean of
  126 ms with no scale and 39 ms at 1,000 for 1, against 87 ms under round-robin.
- Scaled work of just 2^61 is accepted, and a scale's number of 0, -1 or 2^62 panics, as documented.
- Restarts at a scale with kinds that are records, cases, tuples, lists, optionals, u64s and i128s.
- Saves that were cut at every byte, doubled, nested 200,000 deep, or used as a kind's name.
- Ten million sizes start at a scale in 2 s, and a million kinds save and restart in 1 s.
- The README's four examples build and run, and the demo prints the README's table.

## 2027-01-07, second review, at 2f91810
I looked where the review above didn't, and found one narrow bug, in saving. The code hasn't changed
since that review, so its bug and gaps are still open.

### Bug: if a kind's JSON leaves out a field, a restart misfiles its learning or refuses all of it
**Input.** The kind is a record that keeps one field out of its JSON, as a program might for its own
API. The package accepts the type with no warning.

```stet
data Request { name: Text, depot: Int = 0 }

Request is Json { skip depot }
```

With a limit of 500 and a memory of 1,000, finish a "check" of 2 ticks for depot 1. Save, and start
from that with the same memory. Then do the same with a check for each of depots 1 and 2.

**The right answer** is that each depot still has its one task, or else that the program is told
that such a kind can't be saved. Rule 9 of NOTES.md says that a restart "loses no task held, invents
none". README.md says that a kind is any value that can be a Map's key, and that such a restart is
"only refused if a kind has more than 2^61 of work".

**What it did.**
- With one depot, the start succeeded, but depot 1 had no tasks, and its index at service 0 went
  from 1/2 to 1/1. Depot 0, which had never finished a task, had one.
- With two, `save` gave no warning and returned the text below. `from_saved` refused it as
  `kind_twice`, so all of the learning was lost.

```text
{"in_order":[{"kind":{"name":"check"},"tasks":[2]},{"kind":{"name":"check"},"tasks":[2]}]}
```

### A known gap, for the owner to decide
**In the README's example of saving, `stet accept` doesn't protect the kinds' type.** README.md
warns about renaming a case, but it then mentions `stet accept`, so a user may expect a release to
catch that. After accepting and releasing the example, each of these changes passed `stet release`:
- I renamed `stock_check`. The new program couldn't start from the old file, as documented.
- I turned a case `transfer(source: Int, target: Int)` into `transfer(target: Int, source: Int)`.
  The old file was accepted, and three transfers from 1 to 2 were counted as from 2 to 1. README.md
  says only that cases are saved by name, but their values are saved by position.

With `Request is Json { is_saved = true }` in the user's program, a release refused both kinds of
change. README.md doesn't mention that.

### What I tried, and found right
All but the benchmark ran in a new project that imports the package.
- 2,165 comparisons of 300 to 5,000 shuffled jobs, against a model of my own in exact fractions.
  They had bursts of 200 tied arrivals, up to 200 kinds, memories, scaled starts and clocks past
  2^61. Every delay and save agreed, as did sampled indexes of tables with up to 3,000 sizes.
- Five mixes of sizes, with from 10 to a million ticks in a millisecond. The Gittins side always
  beat round-robin, and a finer clock raised its mean wait by about 5% at most.
- Restarts with kinds that are bytes, Chars, Bools, Moments, Decimals, tables, renamed or tagged
  cases, and records with optional fields. Recursive kinds and `Int??` can't be saved, and the build
  says so.
- 38 files written by hand, with repeated or missing fields, fractions, huge numbers, a byte-order
  mark and so on. Each was read rightly or refused.
- 110 million tasks under `memory: max_ticks`. Their 1.1 GB save starts a memory of 1,000 in 1 s.
- Times for 29 memories from 1 to a million, and for sizes and kinds that are all multiples of one
  number. None was slow. The benchmark's times were at most about 1.6 times the README's.
- Fifty tasks sharing one scheduler, reports whose kinds have control or wide characters, and use
  from `stet test`, `stet run` and `stet release`.
