// Saves what a scheduler has learned.

part of scheduler

// Returns what's been learned, as JSON for a file. It has nothing of unfinished tasks. It fails if
// `from_saved` couldn't get the same tasks back from that, under the same kinds.
pub fn Scheduler.save<Kind: Json + Key + Copy + Owned>(self) -> Text fails CannotSave {
  @to_learning().encode()
}

// The learning has just the kinds that have tasks held, with those tasks, in order if there's a
// memory.
spec fn Scheduler.is_saved_as(self, learning: Learning<Kind>) -> Bool {
  learning.has_order == (@memory is not none) and every kind: Kind {
    if @record_of(kind) is some(record) and record.histogram.task_count > 0 {
      learning.kinds.get(kind) is some(tasks) and record.is_saved_as(tasks)
    } else {
      not learning.kinds.has(kind)
    }
  }
}

spec fn Scheduler.work_held(self, kind: Kind) -> Int {
  if @record_of(kind) is some(record) { record.histogram.total_work } else { 0 }
}

fn Scheduler.to_learning(self) -> Learning<Kind> fails CannotSave {
  claim succeeds == every kind: Kind { @work_held(kind) <= claimed_work_limit() }
  claim if succeeds { @is_saved_as(result) }
  claim never panics

  var kinds = Map<Kind, SavedTasks>()
  for kind, number in @kind_numbers {
    invariant every done: Kind {
      if @record_of(done) is some(record)
          and record.histogram.task_count > 0
          and not _rest.has(done) {
        kinds.get(done) is some(tasks) and record.is_saved_as(tasks)
      } else {
        not kinds.has(done)
      }
    }

    invariant every done: Kind { _rest.has(done) or @work_held(done) <= claimed_work_limit() }

    record = @records[number]
    if record.histogram.total_work > max_saved_work { fail :too_much_held }

    // A kind is left out until one of its tasks has finished.
    if record.histogram.task_count > 0 { kinds[kind] = record.to_saved() }
  }

  Learning.new(has_order: @memory is not none, kinds)
}
