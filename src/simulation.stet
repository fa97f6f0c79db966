// Plays a list of jobs on one simulated server. Only this module knows their true sizes.

import ./policy { Policy }
import ./scheduler { Ticks, max_ticks }

pub type Length = Int where 1 <= it <= max_ticks

pub data Job<Kind: Key + Copy + Owned> { kind: Kind, arrival: Ticks, size: Length }

// What one job went through. `wait` is all the time between its arrival and its end in which it
// wasn't running, and `longest_pause` is the longest unbroken part of that.
pub data Delay { wait: Int, longest_pause: Int }

pub data ClockOverflow {}

ClockOverflow is Shown {
  fn text(self) -> Text { "the jobs wouldn't all be done by tick {max_ticks}" }
}

// `job` is a position in the caller's list.
type Progress { job: Int, remaining: Int, ready_since: Int }

// Returns each job's delay, in the order of `jobs`, which needn't be the order that they arrive in.
// A task keeps the server for `turn` ticks, or until it's done.
pub fn play<Kind: Key + Copy + Owned, P: Policy<Kind>>(
  edit policy: P,
  jobs: [Job<Kind>],
  turn: Length,
) -> List<Delay> fails ClockOverflow {
  claim if succeeds { result.size == jobs.size }

  var tasks = in_arrival_order(jobs)
  if not ends_in_time(tasks) { fail ClockOverflow {} }

  var delays = List.filled(jobs.size, Delay { wait: 0, longest_pause: 0 }), arrived = 0, now = 0
  loop {
    id = policy.start_turn(now) else {
      now = tasks.get(arrived)?.ready_since else return delays
      admit(edit policy, jobs, tasks, edit arrived, now)
      continue
    }

    edit task = tasks[id]
    edit delay = delays[task.job]
    pause = now - task.ready_since
    delay.wait += pause
    delay.longest_pause = max(delay.longest_pause, pause)

    served = min(turn, task.remaining)
    now += served
    task.remaining -= served
    task.ready_since = now
    is_done = task.remaining == 0

    // A job that arrives as a turn ends gets in line ahead of the task that had the turn.
    admit(edit policy, jobs, tasks, edit arrived, now)
    policy.end_turn(now, is_done)
  }
}

// Jobs that arrive together stay in the order that they were listed.
fn in_arrival_order<Kind: Key + Copy + Owned>(jobs: [Job<Kind>]) -> List<Progress> {
  var tasks = List.filled_by(jobs.size, job => {
    Progress { job, remaining: jobs[job].size, ready_since: jobs[job].arrival }
  })

  tasks.sort_by_int(task => task.ready_since)
  tasks
}

// The server never idles while there's work, so it's done at the same time under any policy.
fn ends_in_time(tasks: [Progress]) -> Bool {
  var end = 0
  for task in tasks {
    end = max(end, task.ready_since) + task.remaining
    if end > max_ticks { return false }
  }

  true
}

// Tells the policy of each job that has arrived by `now` and that it doesn't know of yet.
fn admit<Kind: Key + Copy + Owned, P: Policy<Kind>>(
  edit policy: P,
  jobs: [Job<Kind>],
  tasks: [Progress],
  edit arrived: Int,
  now: Int,
) {
  while tasks.get(arrived) is some(task) and task.ready_since <= now {
    policy.arrive(jobs[task.job].kind, task.ready_since)
    arrived += 1
  }
}
