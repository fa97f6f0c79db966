// Starts a scheduler from saved learning. `Learning.decode` reads the JSON, and then
// `Record.from_saved` makes each kind's record.

part of scheduler

// Starts a new scheduler from what `save` returned, in this run or an earlier one. With a memory,
// it keeps that many of each kind's newest tasks. The scale applies to the saved sizes alone.
pub fn Scheduler.from_saved<Kind: Json + Key + Copy + Owned>(
  saved: [u8],
  waiting_limit: Ticks,
  memory: Memory? = none,
  scale: Scale = unscaled,
) -> Scheduler<Kind> fails BadLearning {
  claim if succeeds { result.is_new(waiting_limit, memory) }

  Scheduler.from_learning(Learning<Kind>.decode(saved), waiting_limit, memory, scale)
}

// It has these settings and no tasks, its clock and ids are at 0, and every table is fresh.
spec fn Scheduler.is_new(self, waiting_limit: Int, memory: Memory?) -> Bool {
  @waiting_limit == waiting_limit
    and @memory == memory
    and @latest == 0
    and @next_id == 0
    and @ready().size == 0
    and @running is none
    and every record in @records { record.is_new(memory) }
}

// It has just the saved kinds, and each one's record starts from its saved tasks.
spec fn Scheduler.starts_from(self, learning: Learning<Kind>, scale: Scale) -> Bool {
  every kind: Kind {
    if learning.kinds.get(kind) is some(tasks) {
      @record_of(kind) is some(record) and record.starts_from(tasks, scale)
    } else {
      @record_of(kind) is none
    }
  }
}

fn Scheduler.from_learning(
  learning: Learning<Kind>,
  waiting_limit: Ticks,
  memory: Memory?,
  scale: Scale,
) -> Scheduler<Kind> fails BadLearning {
  claim succeeds == learning.suits(memory, scale)
  claim if succeeds {
    result.is_new(waiting_limit, memory) and result.starts_from(learning, scale)
  }

  claim never panics

  if memory is not none and not learning.has_order { fail :no_order }

  var scheduler = Scheduler<Kind>.new(waiting_limit, memory)
  for kind, tasks in learning.kinds {
    invariant scheduler.is_new(waiting_limit, memory)
    invariant every done: Kind {
      if learning.kinds.get(done) is some(saved) and not _rest.has(done) {
        saved.are_valid()
          and saved.scaled_work(memory, scale) <= claimed_work_limit()
          and scheduler.record_of(done) is some(record)
          and record.starts_from(saved, scale)
      } else {
        scheduler.record_of(done) is none
      }
    }

    scheduler.add_kind(kind, Record.from_saved(tasks, memory, scale))
  }

  scheduler
}

fn Scheduler.add_kind(edit self, kind: Kind, take record: Record) {
  proved require @is_new(@waiting_limit, @memory) and record.is_new(@memory)
  proved require @record_of(kind) is none
  claim @is_new(@waiting_limit, @memory) and identical(@record_of(kind), some(old record))
  claim every other: Kind {
    other == kind or identical(@record_of(other), (old self).record_of(other))
  }

  @kind_numbers[kind] = @records.size
  @records.push(record)
}
