// The ways to share a server that a simulation can play.

import ./limits { Ticks }
import ./scheduler { Scheduler }

// A policy is told each task's kind and the time, and never a size. It numbers the tasks from 0, in
// the order that they arrive.
pub trait Policy<Kind> {
  arrive(edit self, kind: Kind, now: Ticks)
  start_turn(edit self, now: Ticks) -> Int?
  end_turn(edit self, now: Ticks, is_done: Bool)
}

// Each task takes one turn, and goes to the back of the queue. The running task is at the front.
pub data RoundRobin<Kind> { queue: Deque<Int> = Deque(), next_id: Int = 0 }

pub RoundRobin<Kind> is Policy<Kind> {
  fn arrive(edit self, _kind: Kind, _now: Ticks) {
    @queue.push_back(@next_id)
    @next_id += 1
  }

  fn start_turn(edit self, _now: Ticks) -> Int? { @queue.first() }

  fn end_turn(edit self, _now: Ticks, is_done: Bool) {
    id = @queue.pop_front() else panic("a turn was started")
    if not is_done { @queue.push_back(id) }
  }
}

pub data Gittins<Kind: Key + Copy + Owned> { scheduler: Scheduler<Kind> }

pub Gittins<Kind> is Policy<Kind> {
  fn arrive(edit self, kind: Kind, now: Ticks) {
    _ = @scheduler.submit(kind, now) catch _ { panic("a simulation's calls are in order") }
  }

  fn start_turn(edit self, now: Ticks) -> Int? {
    @scheduler.dispatch(now) catch _ { panic("a simulation's calls are in order") }
  }

  fn end_turn(edit self, now: Ticks, is_done: Bool) {
    (if is_done { @scheduler.finish(now) } else { @scheduler.preempt(now) }) catch _ {
      panic("a simulation's calls are in order")
    }
  }
}
