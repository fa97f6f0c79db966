# Notes

## Open questions about the spec
None.

## Rules that must always hold
1. The ready task with the highest index runs, unless some task has passed the waiting limit. Then
   the one that has waited longest runs.
2. No decision depends on how much work a task really has left.
3. Indexes are compared exactly, however large their integers are.
4. A table gives the true Gittins index of its histogram, at every amount of service.
5. A kind's histogram counts each of its finished tasks once, along with those that it started with,
   and only a scale changes a size. With a memory of M, it's exactly the last M of them, or all of
   them if there are fewer.
6. No task is lost or kept from having turns, and the server never idles while one is ready.
7. The comparison is fair: both policies get the same jobs and turns, and waits are measured alike.
8. Whatever saving returns, the same program can start from it with the same memory and no scale. It
   then holds the same tasks under the same kinds, and forgets them in the same order.
9. Saving never changes the scheduler. It's refused only if a kind that it would write doesn't read
   back as itself, or if one kind's tasks add up to more than 2^61.
10. No saved learning that's accepted can make a later call overflow or panic, at any scale.
11. A scale changes only the saved sizes, and not even those if its two numbers are equal. The
    scheduler holds the same tasks as it would without one, and forgets them in the same order.
12. One kind's backlog doesn't make another kind's rebuilds slow.

## Other rules
- A task has passed the limit when its current pause is longer than that, and not when it's equal.
- Of two tasks that became ready at the same tick, the one from the earlier call has waited longer.
- The scheduler never cuts a turn short, for an arrival or for the limit. Both take effect at the
  next dispatch.
- Every task that's held counts the same, however old, and one that's forgotten counts for nothing.
  So a kind's index past its largest size is that of a new kind, even if it once had larger sizes.
- A save leaves out a kind that holds no tasks, though a start accepts one. It lists the rest in the
  order that the scheduler first met them.
- If both reasons to refuse a save apply, it gives `too_much_held`.
- A scheduler with a memory refuses learning that was saved without one, even if that's empty. A
  scheduler with no memory keeps no order, even if it started from learning that had one.
- Saved learning is refused whole, even for a task that a smaller memory would drop. If several
  kinds have bad sizes or too much work, the reason is the first one's.
- Saved bins that aren't in rising order of size are `malformed`.
- In a simulation, jobs that arrive together get in line in the order that they were listed, and
  ahead of a task whose turn ends at that tick. Switching tasks takes no time.
- A report has the kinds in the order that the jobs were listed. It gives each mean wait to the
  nearest tenth of a tick, and rounds a half up.
