# Reviews

## 2027-01-07, at 1bdf9c4
I found one bug, which is about speed and needs no scale. I found no wrong answer or lost data.

### Bug: with a memory, one kind's backlog makes another kind's tasks slow to schedule
**Input.** Start a `Scheduler<Text>` with a limit of `max_ticks`, a memory of 16 and no scale, from
`{"in_order":[{"kind":"report","tasks":[200]},{"kind":"check","tasks":[2]}]}`. Submit 100,000
reports at 0. Then, a million times, submit two checks, and dispatch and finish each in 2 ticks. No
report runs, and no more than two checks ever wait.

**The right answer** is a second or so. README.md says that a rebuild "takes time for each size and
each waiting task of its kind". Only the checks' table is rebuilt, and it has one size and at most
one waiting task. The warning about long queues is also about "that kind's waiting tasks".

**What it did.** It was still running when I stopped it at 250 s. With `stet build`:

| Reports waiting | Memory | Checks submitted together | Time for 2,000,000 checks |
|-:|-:|-:|-:|
| 100,000 | 16 | 2 | over 250 s |
| 100,000 | 100 | 2 | 50 s |
| 100,000 | 1,000 | 2 | 5.9 s |
| 100,000 | none | 2 | 0.24 s |
| 10,000 | 16 | 2 | 47 s |
| 0 | 16 | 2 | 0.13 s |
| 100,000 | 16 | 1 | 0.10 s |

### Known gaps, for the owner to decide
README.md or NOTES.md names each of these. I tried them, and they could hurt a user.
- **A scale that's given at every restart compounds, with no warning.** Adding one to the README's
  example of saving would do that. At 1,000 for 1, a size of 2 is 2,000,000 after two starts. The
  seventh is refused as `too_much_work`, whose message blames the saved sizes and not the scale.
- **A small memory is slow on its own kind's queue.** 100,000 jobs that arrive together take 38 s to
  compare with a memory of 100, and 1 s with none. With a memory of 16, 30,000 take 17 s.
- **Turns of no ticks can starve a task.** Under a limit of 5, a report that's preempted as soon as
  it's dispatched got no work in 1,000 ticks, since each of those turns started its wait over.
- **`save` can return learning that nothing can start from.** After one task of 2^61 + 1 ticks, the
  save is refused, even at 1 for 1,000. That takes 73 years of work in nanoseconds.
- **There's no checksum.** A file in which the sizes `12,13` have become `1213` is accepted.

### What I tried, and found right
All of it was from a new project that imports the package.
- 12,000 runs against a model of my own in exact fractions, in chains of five restarts. They had
  scales up to 2^62 - 1, changing memories, many ties, calls out of order and odd text for kinds.
  Every decision, index, save, refusal, job's delay and overall mean agreed.
- The ticket's story. From learning in milliseconds, 1,000 jobs in microseconds waited a mean of
  126 ms with no scale and 39 ms at 1,000 for 1, against 87 ms under round-robin.
- Scaled work of just 2^61 is accepted, and a scale's number of 0, -1 or 2^62 panics, as documented.
- Restarts at a scale with kinds that are records, cases, tuples, lists, optionals, u64s and i128s.
- Saves that were cut at every byte, doubled, nested 200,000 deep, or used as a kind's name.
- Ten million sizes start at a scale in 2 s, and a million kinds save and restart in 1 s.
- The README's four examples build and run, and the demo prints the README's table.
