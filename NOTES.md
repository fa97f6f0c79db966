# Notes

## Open questions about the spec
- **What does the waiting limit measure?** Here it's the time since a task arrived or last ran, and
  a task that has passed it gets one turn. So it limits each pause, and not a job's whole wait: with
  a limit of 500 and turns of a tick, a 200-tick report behind a steady stream of checks waits about
  100,000 ticks. If it were the time since arrival, every old report would run to its end, and a
  busy server would become first come, first served.
- **Should a turn of no ticks start a task's wait over?** Here it does, since on a coarse clock the
  task may have done real work. But a caller that preempts on every arrival, even in the tick of the
  dispatch, can then keep a task from ever being served. The alternative is for such a task to keep
  its place and its wait, which would let it hold the server until the clock next moves.
- **What's the index of a task that's longer than any of its kind so far, or of a new kind?** The
  histogram says nothing about it. Here it's 1 / (service + 1), which guesses that the task needs
  about as much again as it has had. An index of 0 would keep a new kind from being tried.
- **How soon must a finished task count?** Here it's in the histogram at once, and a kind's table
  is rebuilt whenever its histogram has grown by a sixteenth. That's after each of its first 17
  tasks, and less often later, so that a dispatch stays cheap on a long queue.

## Rules that must always hold
1. The ready task with the highest index runs, unless some task has passed the waiting limit. Then
   the one that has waited longest runs.
2. No decision depends on how much work a task really has left.
3. Indexes are compared exactly, however large their integers are.
4. A table gives the true Gittins index of its histogram, at every amount of service.
5. Every finished task is counted once, under its own kind, at the size that it had.
6. No task is lost or kept from having turns, and the server never idles while one is ready.
7. The comparison is fair: both policies get the same jobs and turns, and waits are measured alike.

## Other rules
- A task has passed the limit when its current pause is longer than that, and not when it's equal.
- If indexes tie, the longer waiter runs. If their pauses tie too, it's the one that became ready in
  the earlier call.
- The scheduler never cuts a turn short, for an arrival or for the limit. Both take effect at the
  next dispatch.
- A task that finishes with no service on the clock counts as one tick.
- When a table is rebuilt, the waiting tasks of its kind get their new indexes at once.
- Histograms never forget, so an old task counts as much as a recent one.
- In a simulation, jobs that arrive together get in line in the order that they were listed, and
  ahead of a task whose turn ends at that tick. Switching tasks takes no time.
- A simulation whose jobs wouldn't all be done by `max_ticks` fails before it starts.
- A report gives each mean wait to the nearest tenth of a tick, and rounds a half up.
