# Notes

## Open questions about the spec
None.

## Rules that must always hold
1. The ready task with the highest index runs, unless some task has passed the waiting limit. Then
   the one that has waited longest runs.
2. No decision depends on how much work a task really has left.
3. Indexes are compared exactly, however large their integers are.
4. A table gives the true Gittins index of its histogram, at every amount of service.
5. Every finished task is counted once, under its own kind, at the size that it had. Only a memory
   makes a histogram forget one, and only a scale changes its size.
6. No task is lost or kept from having turns, and the server never idles while one is ready.
7. The comparison is fair: both policies get the same jobs and turns, and waits are measured alike.
8. With a memory of M, a kind's histogram is exactly its last M finished tasks, or all of them if
   there are fewer, counting those that it started with.
9. Saving and starting again with the same memory loses no task held, invents none, and keeps the
   order in which they'll be forgotten.
10. No saved learning that's accepted can make a later call overflow or panic, at any scale.
11. A scheduler that starts with a scale holds the same tasks as it would without one, each at its
    scaled size, and forgets them in the same order.
12. A scale whose two numbers are equal changes nothing.
13. Whatever saving returns, the same program can start from it with the same memory and no scale,
    and then holds the same tasks under the same kinds.
14. Saving is refused only for the two reasons below, and never changes the scheduler.
15. One kind's backlog doesn't make another kind's rebuilds slow.

## Other rules
- The waiting limit measures the time since a task arrived or last ran, and a task that has passed
  it gets one turn. So it limits each pause, and not a job's whole wait.
- A turn of no ticks starts a task's wait over, like any other turn.
- A task has passed the limit when its current pause is longer than that, and not when it's equal.
- If indexes tie, the longer waiter runs. If their pauses tie too, it's the one that became ready in
  the earlier call.
- The scheduler never cuts a turn short, for an arrival or for the limit. Both take effect at the
  next dispatch.
- A task that finishes with no service on the clock counts as one tick.
- A task of a new kind, or one whose service has reached the largest size in its kind's table, has
  the index 1 / (service + 1). That's so even if larger sizes were once known.
- A finished task is in its kind's histogram at once. The kind's table is rebuilt when the tasks
  that have finished since its last build number at least a sixteenth of those it was built from.
- When a table is rebuilt, the waiting tasks of its kind get their new indexes at once.
- A memory runs from 1 to `max_ticks`, and each kind has that many places of its own. Every task
  that's held counts the same, however old. With no memory, nothing is forgotten.
- Space goes with the tasks held, and not with the memory or with all that ever finished.
- Saving is allowed during a turn. It holds nothing of unfinished tasks, so it leaves out a kind of
  which none has finished.
- Saving is refused if a kind that it would write doesn't read back as that same kind, or if the
  tasks that any one kind holds add up to more than 2^61. If both apply, it gives the second reason.
- A scheduler that starts from saved learning has its own limit and memory, and no tasks. Its clock
  and ids start at 0, and every table is built afresh. It keeps each kind's newest tasks, as many as
  its memory allows.
- A scheduler with a memory refuses learning that was saved without one, even if that's empty. A
  scheduler with no memory keeps no order, even if it started from learning that had one.
- Saved learning is refused whole if it's cut short or malformed, has a size or a count below 1, has
  a kind twice, or has a kind whose sizes add up to more than 2^61. That goes for the tasks that a
  smaller memory would drop too. Bins that aren't in rising order of size are malformed.
- A scale is "N for D", each from 1 to `max_ticks`. A saved size becomes size × N / D, worked out
  exactly and rounded up. Sizes that become equal share a bin, and tables are built from the new
  sizes.
- A scale applies once, to the saved sizes of every kind. The waiting limit, the memory, a
  comparison's jobs and turns, and tasks that finish later aren't scaled. A later save holds the
  sizes as they then are, with nothing of the scale.
- A start is refused as too much work if the tasks that a kind would hold add up to more than 2^61
  once they're scaled. Those that the memory drops don't count toward that.
- Learning that's refused with no scale is refused at every scale, even one that would bring its
  sizes under 2^61. If several kinds have bad sizes or too much work, the reason is the first one's.
- In a comparison, a memory, saved learning and its scale apply only to the Gittins side.
- In a simulation, jobs that arrive together get in line in the order that they were listed, and
  ahead of a task whose turn ends at that tick. Switching tasks takes no time.
- A simulation whose jobs wouldn't all be done by `max_ticks` fails before it starts.
- A report gives each mean wait to the nearest tenth of a tick, and rounds a half up.
