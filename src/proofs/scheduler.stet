// How the line's claims give the scheduler's main rule, and why its totals fit.

part of scheduler

// The front has waited longest, so if it hasn't passed the limit, nobody has.
proof fn front_decides<Kind: Key + Copy + Owned>(scheduler: Scheduler<Kind>, now: Int) {
  spec waiters = scheduler.line.waiters()

  require waiters.size > 0

  claim if now - waiters[0].task.ready_since > scheduler.waiting_limit {
    scheduler.is_next(0, now)
  } else {
    every at in 0..waiters.size {
      if is_first_highest(waiters, at) { scheduler.is_next(at, now) }
    }
  }

  // The line ranks by the indexes that it has stored, and those are the tables' own.
  prove every at, task in scheduler.ready() { scheduler.index_of(task) == waiters[at].index }
}

proof fn tasks_without(waiters: [Waiter]) {
  claim every at in 0..waiters.size {
    tasks_of(waiters.without(at)) == tasks_of(waiters).without(at)
  }
}

// The running task's kind has room for it, whatever that kind started from.
proof fn work_fits<Kind: Key + Copy + Owned>(scheduler: Scheduler<Kind>) {
  claim if scheduler.running is some(turn) {
    scheduler.records[turn.task.kind_number].histogram.total_work + turn.task.service
      < claimed_work_limit() + turn.start + scheduler.next_id
  }

  prove every record in scheduler.records { record.finished.sum() >= 0 }
}
