// Why one pass over the jobs in order of arrival tells whether they outlast the clock.

part of simulation

spec fn remaining_from(tasks: [Progress], time: Int) -> Int {
  tasks.sum(task => if task.ready_since >= time { task.remaining } else { 0 })
}

// The tasks are in order, and bring the same work at the same times as the jobs do.
spec fn are_arrivals<Kind: Key + Copy + Owned>(tasks: [Progress], jobs: [Job<Kind>]) -> Bool {
  tasks.sorted((a, b) => a.ready_since < b.ready_since)
    and (every task in tasks { task.ready_since >= 0 and task.remaining >= 1 })
    and (every task in tasks {
      any job in jobs { job.arrival == task.ready_since }
    })
    and (every job in jobs {
      any task in tasks { job.arrival == task.ready_since }
    })
    and every time: Int { remaining_from(tasks, time) == work_from(jobs, time) }
}

// When the tasks from `first` up to `count` would end, if the server did just those with no break.
spec fn end_from(tasks: [Progress], first: Int, count: Int) -> Int {
  if not 0 <= first < count <= tasks.size { return 0 }
  tasks[first].ready_since + tasks[first..count].sum(task => task.remaining)
}

spec fn end_of_first(tasks: [Progress], count: Int) -> Int {
  if not 0 < count <= tasks.size { return 0 }
  max(end_of_first(tasks, count - 1), tasks[count - 1].ready_since) + tasks[count - 1].remaining
}

// The first task after the server's last break.
spec fn last_restart(tasks: [Progress], count: Int) -> Int {
  if not 1 < count <= tasks.size { return 0 }
  if tasks[count - 1].ready_since >= end_of_first(tasks, count - 1) {
    count - 1
  } else {
    last_restart(tasks, count - 1)
  }
}

proof fn latest_end(tasks: [Progress], count: Int) {
  require 0 <= count <= tasks.size, every task in tasks { task.ready_since >= 0 }
  claim every first in 0..count { end_from(tasks, first, count) <= end_of_first(tasks, count) }
  claim if count > 0 {
    0 <= last_restart(tasks, count) < count
      and end_from(tasks, last_restart(tasks, count), count) == end_of_first(tasks, count)
  }

  if count > 0 { latest_end(tasks, count - 1) }
}

// The first of the tasks that arrive at the same time as this one.
spec fn first_together(tasks: [Progress], at: Int) -> Int {
  claim if 0 <= at < tasks.size {
    0 <= result <= at
      and tasks[result].ready_since == tasks[at].ready_since
      and (result == 0 or tasks[result - 1].ready_since != tasks[at].ready_since)
  }

  if 0 < at < tasks.size and tasks[at - 1].ready_since == tasks[at].ready_since {
    first_together(tasks, at - 1)
  } else {
    at
  }
}

proof fn work_from_arrival(tasks: [Progress], at: Int) {
  require 0 <= at < tasks.size, tasks.sorted((a, b) => a.ready_since < b.ready_since)
  require every task in tasks { task.remaining >= 1 }

  spec time = tasks[at].ready_since
  spec first = first_together(tasks, at)
  claim end_from(tasks, first, tasks.size) == time + remaining_from(tasks, time)
  claim end_from(tasks, at, tasks.size) <= end_from(tasks, first, tasks.size)

  prove remaining_from(tasks[first..], time) == tasks[first..].sum(task => task.remaining)
}

proof fn order_is_ignored<Kind: Key + Copy + Owned>(jobs: [Job<Kind>], tasks: [Progress]) {
  require are_arrivals(tasks, jobs)
  claim outlast_the_clock(jobs)
    == any first in 0..tasks.size { end_from(tasks, first, tasks.size) > max_ticks }

  prove every at, task in tasks {
    end = task.ready_since + work_from(jobs, task.ready_since)
    end_from(tasks, at, tasks.size) <= end
      and end_from(tasks, first_together(tasks, at), tasks.size) == end
  } by {
    work_from_arrival(tasks, at)
  }
}
