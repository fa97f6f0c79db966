import random
import ./plain { Ratio }

data PlainWaiter { task: Task, ratio: Ratio }

// With a base of 1 there are many ties, including ones such as 1/2 and 2/4. With a huge base, the
// ratios are all the same as floats, and their cross products overflow an Int.
fn ratio_for(base: Int, service: Int, salt: Int) -> Ratio {
  Ratio { finishes: base + (service + salt) % 3, work: base + (service * 7 + salt) % 5 }
}

fn index_of(ratio: Ratio) -> Index { Index(ratio.finishes, ratio.work) }

fn first_highest(waiters: [PlainWaiter]) -> Int {
  var best = 0
  for at, waiter in waiters {
    if waiter.ratio.exceeds(waiters[best].ratio) { best = at }
  }

  best
}

test "a line agrees with a plain list, as it grows and drains" (seed: u32) {
  base = each(1, 1 << 62)
  kind_count = each(3, 20)
  var rng = random.new(seed), line = Line.new(), model = List<PlainWaiter>()
  for step in 0..600 {
    is_growing = step % 200 < 100
    if model.is_empty() or rng.below(10) < if is_growing { 7 } else { 2 } {
      kind_number = rng.below(kind_count)
      task = Task { id: step, kind_number, service: rng.below(15), ready_since: step }
      ratio = ratio_for(base, task.service, 0)
      line.join(task, index_of(ratio))
      model.push(PlainWaiter { task, ratio })
    } else {
      match rng.below(6) {
        0 => {
          kind_number = rng.below(kind_count)
          line.reindex_and_unlink_gaps(
            kind_number,
            service => index_of(ratio_for(base, service, step)),
          )
          for edit waiter in model {
            if waiter.task.kind_number != kind_number { continue }
            waiter.ratio = ratio_for(base, waiter.task.service, step)
          }
        }
        1 | 2 => expect line.take_longest_waiter() == model.remove(0).task
        else => expect line.take_highest() == model.remove(first_highest(model)).task
      }
    }

    expect line.size == model.size
    expect line.longest_waiter() == model.first()?.task
  }
}

test "a line gives back its memory after a backlog, even if one task never leaves" {
  var line = Line.new()
  task = Task { id: 0, kind_number: 0, service: 0, ready_since: 0 }
  line.join(task, Index(1, 9))
  for _ in 0..1000 { line.join(task, Index(1, 1)) }
  for _ in 0..1000 { _ = line.take_highest() }
  for _ in 0..1000 {
    line.join(task, Index(1, 1))
    _ = line.take_highest()
  }

  expect line.size == 1 and line.tree.capacity() == min_capacity
}
