// What holds across a save and a start, and between two starts. Only proofs use these functions.

part of scheduler

// Saves and starts again with the same memory, by the real calls but without the JSON between them.
pub fn restart<Kind: Key + Copy + Owned>(
  before: Scheduler<Kind>,
  waiting_limit: Ticks,
) -> Scheduler<Kind> fails CannotSave | BadLearning {
  // Whatever is saved can be started from.
  claim never fails BadLearning(_)

  // Only a kind that holds more than 2^61 of work stops it from being saved.
  claim succeeds == every kind: Kind { before.work_held(kind) <= claimed_work_limit() }

  // No task is lost or invented, and they'll be forgotten in the same order.
  claim if succeeds {
    every kind: Kind {
      order_of(result, kind) == order_of(before, kind)
        and every size: Int { count_of(result, kind, size) == count_of(before, kind, size) }
    }
  }

  learning = before.to_learning()
  after = Scheduler.from_learning(learning, waiting_limit, before.memory, unscaled)
  prove every kind: Kind {
    every size: Int { count_of(after, kind, size) == count_of(before, kind, size) }
  } by {
    same_counts(before, learning, after, kind)
  }

  after
}

proof fn same_counts<Kind: Key + Copy + Owned>(
  before: Scheduler<Kind>,
  learning: Learning<Kind>,
  after: Scheduler<Kind>,
  kind: Kind,
) {
  require before.is_saved_as(learning),
    after.starts_from(learning, unscaled),
    after.memory == before.memory
  claim every size: Int { count_of(after, kind, size) == count_of(before, kind, size) }

  if before.record_of(kind) is some(record) {
    if record.histogram.task_count == 0 {
      prove every size: Int { record.histogram.count(size) == 0 }
    } else if after.record_of(kind) is some(restarted) {
      if learning.kinds.get(kind) is some(:bins(bins)) { bins_give_counts(record.histogram, bins) }

      prove every size: Int {
        record.histogram.count(size) == restarted.histogram.count(size)
      }
    }
  }
}

// Starts from the same learning with no scale and then with one.
pub fn start_both_ways<Kind: Key + Copy + Owned>(
  learning: Learning<Kind>,
  waiting_limit: Ticks,
  memory: Memory?,
  scale: Scale,
) -> (Scheduler<Kind>, Scheduler<Kind>) fails BadLearning {
  spec are_equal = scale.new_ticks == scale.saved_ticks

  // No scale lets in what's refused without one, and equal numbers refuse nothing more.
  claim succeeds == learning.suits(memory, scale)
  claim if are_equal { succeeds == learning.suits(memory, unscaled) }

  // The same tasks will be forgotten in the same order, each at its scaled size.
  claim if succeeds {
    every kind: Kind {
      order_of(result.1, kind) == scale.sizes(order_of(result.0, kind))
    }
  }

  claim if succeeds and are_equal {
    every kind: Kind {
      order_of(result.1, kind) == order_of(result.0, kind) and every size: Int {
        count_of(result.1, kind, size) == count_of(result.0, kind, size)
      }
    }
  }

  as_saved = Scheduler.from_learning(learning, waiting_limit, memory, unscaled)
  scaled = Scheduler.from_learning(learning, waiting_limit, memory, scale)
  prove every kind: Kind {
    if are_equal {
      every size: Int {
        count_of(scaled, kind, size) == count_of(as_saved, kind, size)
      }
    }
  } by {
    if are_equal { counts_at_one(learning, scale, as_saved, scaled, kind) }
  }

  (as_saved, scaled)
}

proof fn counts_at_one<Kind: Key + Copy + Owned>(
  learning: Learning<Kind>,
  scale: Scale,
  as_saved: Scheduler<Kind>,
  scaled: Scheduler<Kind>,
  kind: Kind,
) {
  require as_saved.starts_from(learning, unscaled), scaled.starts_from(learning, scale)
  require scaled.memory == as_saved.memory, scale.new_ticks == scale.saved_ticks
  claim every size: Int {
    count_of(scaled, kind, size) == count_of(as_saved, kind, size)
  }

  if as_saved.record_of(kind) is some(record) and scaled.record_of(kind) is some(other) {
    prove every size: Int { record.histogram.count(size) == other.histogram.count(size) }
  }
}

spec fn order_of<Kind: Key + Copy + Owned>(scheduler: Scheduler<Kind>, kind: Kind) -> List<Int> {
  if scheduler.record_of(kind) is some(record) { record.order.items() } else { [] }
}

spec fn count_of<Kind: Key + Copy + Owned>(
  scheduler: Scheduler<Kind>,
  kind: Kind,
  size: Int,
) -> Int {
  if scheduler.record_of(kind) is some(record) { record.histogram.count(size) } else { 0 }
}
