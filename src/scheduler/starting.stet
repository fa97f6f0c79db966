// Starts a scheduler from saved learning.

part of scheduler

// Starts a new scheduler from what `save` returned, in this run or an earlier one. With a memory,
// it keeps that many of each kind's newest tasks. The scale applies to the saved sizes alone.
pub fn Scheduler.from_saved<Kind: Json + Key + Copy + Owned>(
  saved: [u8],
  waiting_limit: Ticks,
  memory: Memory? = none,
  scale: Scale = unscaled,
) -> Scheduler<Kind> fails BadLearning {
  claim if succeeds { result.is_new(waiting_limit, memory) }

  Scheduler.from_learning(learning.decode<Kind>(saved), waiting_limit, memory, scale)
}

// It has these settings and no tasks, its clock and ids are at 0, and every table is fresh.
spec fn Scheduler.is_new(self, waiting_limit: Int, memory: Memory?) -> Bool {
  @waiting_limit == waiting_limit
    and @memory == memory
    and @latest == 0
    and @next_id == 0
    and @ready().size == 0
    and @running is none
    and every record in @records { record.is_new(memory) }
}

// It has just the saved kinds, each with its saved tasks, or the newest that its memory allows, at
// their scaled sizes.
spec fn Scheduler.starts_from(self, learned: Learning<Kind>, scale: Scale) -> Bool {
  every kind: Kind {
    record = @record_of(kind)
    match learned {
      :in_order(kinds) => if kinds.get(kind) is some(sizes) {
        record is some(found) and found.starts_from(sizes, scale)
      } else {
        record is none
      }
      :counted(kinds) => if kinds.get(kind) is some(bins) {
        record is some(found) and found.starts_from_bins(bins, scale)
      } else {
        record is none
      }
    }
  }
}

fn Scheduler.from_learning(
  learned: Learning<Kind>,
  waiting_limit: Ticks,
  memory: Memory?,
  scale: Scale,
) -> Scheduler<Kind> fails BadLearning {
  claim succeeds == learned.suits(memory, scale)
  claim if succeeds {
    result.is_new(waiting_limit, memory) and result.starts_from(learned, scale)
  }

  claim never panics

  var scheduler = Scheduler<Kind>.new(waiting_limit, memory)
  match learned {
    :in_order(kinds) => for kind, sizes in kinds {
      invariant scheduler.is_new(waiting_limit, memory)
      invariant every done: Kind {
        if kinds.get(done) is some(saved) and not _rest.has(done) {
          sizes_suit(saved, memory, scale)
            and scheduler.record_of(done) is some(record)
            and record.starts_from(saved, scale)
        } else {
          scheduler.record_of(done) is none
        }
      }

      scheduler.add_kind(kind, Record.from_sizes(sizes, memory, scale))
    }
    :counted(_) if memory is not none => fail :no_order
    :counted(kinds) => for kind, bins in kinds {
      invariant scheduler.is_new(waiting_limit, memory)
      invariant every done: Kind {
        if kinds.get(done) is some(saved) and not _rest.has(done) {
          bins_suit(saved, scale)
            and scheduler.record_of(done) is some(record)
            and record.starts_from_bins(saved, scale)
        } else {
          scheduler.record_of(done) is none
        }
      }

      scheduler.add_kind(kind, Record.from_bins(bins, scale))
    }
  }

  scheduler
}

fn Scheduler.add_kind(edit self, kind: Kind, take record: Record) {
  proved require @is_new(@waiting_limit, @memory) and record.is_new(@memory)
  proved require @record_of(kind) is none
  claim @is_new(@waiting_limit, @memory) and identical(@record_of(kind), some(old record))
  claim every other: Kind {
    other == kind or identical(@record_of(other), (old self).record_of(other))
  }

  @kind_numbers[kind] = @records.size
  @records.push(record)
}
