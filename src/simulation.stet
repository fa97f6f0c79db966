// Plays a list of jobs on one simulated server. Only this module knows their true sizes.

part proofs/simulation

import ./limits { Length, Ticks, max_ticks }
import ./policy { Policy }

pub data Job<Kind: Key + Copy + Owned> { kind: Kind, arrival: Ticks, size: Length }

// What one job went through. `wait` is all the time between its arrival and its end in which it
// wasn't running, and `longest_pause` is the longest unbroken part of that.
pub data Delay { wait: Int, longest_pause: Int }

pub data ClockOverflow {}

ClockOverflow is Shown {
  fn text(self) -> Text { "the jobs wouldn't all be done by tick {max_ticks}" }
}

// Some job arrives too late for the server to do it and all the others that arrive from then on.
pub spec fn outlast_the_clock<Kind: Key + Copy + Owned>(jobs: [Job<Kind>]) -> Bool {
  any job in jobs { job.arrival + work_from(jobs, job.arrival) > max_ticks }
}

spec fn work_from<Kind: Key + Copy + Owned>(jobs: [Job<Kind>], time: Int) -> Int {
  jobs.sum(job => if job.arrival >= time { job.size } else { 0 })
}

// `job` is a position in the caller's list.
type Progress { job: Int, remaining: Int, ready_since: Int }

// Returns each job's delay, in the order of `jobs`, which needn't be the order that they arrive in.
// A task keeps the server for `turn` ticks, or until it's done.
pub fn play<Kind: Key + Copy + Owned, P: Policy<Kind>>(
  edit policy: P,
  jobs: [Job<Kind>],
  turn: Length,
) -> List<Delay> fails ClockOverflow {
  claim fails == outlast_the_clock(jobs)
  claim if succeeds { result.size == jobs.size }

  var tasks = in_arrival_order(jobs)
  proof order_is_ignored(jobs, tasks)
  if not ends_in_time(tasks) { fail ClockOverflow {} }

  var delays = List.filled(jobs.size, Delay { wait: 0, longest_pause: 0 }), arrived = 0, now = 0
  loop {
    id = policy.start_turn(now) else {
      now = tasks.get(arrived)?.ready_since else return delays
      admit(edit policy, jobs, tasks, edit arrived, now)
      continue
    }

    edit task = tasks[id]
    edit delay = delays[task.job]
    pause = now - task.ready_since
    delay.wait += pause
    delay.longest_pause = max(delay.longest_pause, pause)

    served = min(turn, task.remaining)
    now += served
    task.remaining -= served
    task.ready_since = now
    is_done = task.remaining == 0

    // A job that arrives as a turn ends gets in line ahead of the task that had the turn.
    admit(edit policy, jobs, tasks, edit arrived, now)
    policy.end_turn(now, is_done)
  }
}

// Jobs that arrive together stay in the order that they were listed.
fn in_arrival_order<Kind: Key + Copy + Owned>(jobs: [Job<Kind>]) -> List<Progress> {
  claim are_arrivals(result, jobs)

  var tasks = List.filled_by(jobs.size, job => {
    Progress { job, remaining: jobs[job].size, ready_since: jobs[job].arrival }
  })

  tasks.sort_by_int(task => task.ready_since)
  tasks
}

// The server never idles while there's work, so it's done at the same time under any policy.
fn ends_in_time(tasks: [Progress]) -> Bool {
  proved require every task in tasks { task.ready_since >= 0 and task.remaining >= 1 }
  claim result == every first in 0..tasks.size { end_from(tasks, first, tasks.size) <= max_ticks }

  var end = 0
  for at, task in tasks {
    invariant 0 <= end <= max_ticks and end == end_of_first(tasks, at)

    proof latest_end(tasks, at + 1)
    end = max(end, task.ready_since) + task.remaining
    if end > max_ticks { return false }
  }

  proof latest_end(tasks, tasks.size)
  true
}

// Tells the policy of each job that has arrived by `now` and that it doesn't know of yet.
fn admit<Kind: Key + Copy + Owned, P: Policy<Kind>>(
  edit policy: P,
  jobs: [Job<Kind>],
  tasks: [Progress],
  edit arrived: Int,
  now: Int,
) {
  while tasks.get(arrived) is some(task) and task.ready_since <= now {
    policy.arrive(jobs[task.job].kind, task.ready_since)
    arrived += 1
  }
}
