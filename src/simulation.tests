import ./helpers { SmallSize, SmallTurn }
import ./plain { PlainScheduler, plain_delays, plain_round_robin }
import ./policy { Gittins, RoundRobin }
import ./scheduler { Scheduler }

fn by_round_robin(jobs: [Job<Int>], turn: Length) -> List<Delay> {
  var policy = RoundRobin<Int> {}
  play(edit policy, jobs, turn)
}

fn by_gittins(jobs: [Job<Int>], turn: Length, waiting_limit: Ticks) -> List<Delay> {
  var policy = Gittins { scheduler: Scheduler<Int>.new(waiting_limit) }
  play(edit policy, jobs, turn)
}

fn job(arrival: Ticks, size: Length) -> Job<Int> { Job { kind: 0, arrival, size } }

test "round-robin gives the textbook's waits" {
  delays = by_round_robin([job(0, 24), job(0, 3), job(0, 3)], 4)
  expect delays.map(delay => delay.wait) == [6, 4, 7]
}

test "no jobs give no delays" { expect by_gittins([], 1, 5).is_empty() }

test "jobs may use the clock's last tick, and no more" {
  last = [job(max_ticks - 2, 1), job(0, max_ticks - 1)]
  expect by_gittins(last, max_ticks, 0).map(delay => delay.wait) == [1, 0]
  expect by_gittins(last + [job(5, 1)], 1, 0) fails ClockOverflow {}
  expect by_round_robin([job(max_ticks, max_ticks)], 1) fails ClockOverflow {}
}

type SmallKind = Int where 0 <= it <= 2
type SmallTime = Int where 0 <= it <= 80
type Drawn = List<(SmallKind, SmallTime, SmallSize)> where it.size <= 24

fn jobs_of(drawn: Drawn) -> List<Job<Int>> {
  drawn.map(((kind, arrival, size)) => Job<Int> { kind, arrival, size })
}

test "both policies agree with a plain simulation" (
  drawn: Drawn,
  turn: SmallTurn,
  limit: SmallTime,
) {
  jobs = jobs_of(drawn)
  expect by_round_robin(jobs, turn) == plain_delays(plain_round_robin(), jobs, turn)
  expect by_gittins(jobs, turn, limit)
    == plain_delays(PlainScheduler { waiting_limit: limit }, jobs, turn)
}

test "making a job longer changes nothing before it would have ended" (
  drawn: Drawn,
  turn: SmallTurn,
  limit: SmallTime,
  extra: SmallSize,
) {
  jobs = jobs_of(drawn)
  delays = by_gittins(jobs, turn, limit)
  ends = List.filled_by(jobs.size, at => jobs[at].arrival + jobs[at].size + delays[at].wait)
  for changed in 0..jobs.size {
    var longer = copy jobs
    longer[changed].size += extra
    new_delays = by_gittins(longer, turn, limit)
    for at, end in ends {
      if end < ends[changed] { expect new_delays[at] == delays[at] }
    }
  }
}

test "no pause outlasts the limit by more than a turn for each other job" (
  drawn: Drawn,
  turn: SmallTurn,
  limit: SmallTime,
) {
  for delay in by_gittins(jobs_of(drawn), turn, limit) {
    expect delay.longest_pause <= limit + (drawn.size - 1) * turn
  }
}

test "an endless stream of quick jobs doesn't starve a long one" {
  var jobs: List<Job<Int>> = [Job { kind: 1, arrival: 0, size: 5 }]
  for arrival in 0..1000 { jobs.push(job(arrival, 1)) }
  expect by_gittins(jobs, 1, max_ticks)[0].wait == 1000
  expect by_gittins(jobs, 1, 20)[0] == Delay { wait: 4 * 21, longest_pause: 21 }
}
