// Plays the same jobs under the scheduler and under round-robin, and sums up their waits.

import unicode
import ./limits { Length }
import ./policy { Gittins, RoundRobin }
import ./scheduler { Scheduler }
import ./simulation { ClockOverflow, Delay, Job, outlast_the_clock, play }

// The delays of a group of jobs. Many waits overlap, so their total may not fit in an Int.
pub data Waits { job_count: Int = 0, total: i128 = 0, longest_pause: Int = 0 }

// `delays` is in the order of the jobs.
pub data Outcome<Kind: Key + Copy + Owned> {
  delays: List<Delay>,
  overall: Waits,
  by_kind: Map<Kind, Waits>,
}

// `learned` is the scheduler as the last job left it, with its histograms and indexes.
pub data Comparison<Kind: Key + Copy + Owned> {
  gittins: Outcome<Kind>,
  round_robin: Outcome<Kind>,
  learned: Scheduler<Kind>,
}

// The scheduler has to be one that hasn't had any calls yet.
pub fn compare<Kind: Key + Copy + Owned>(
  jobs: [Job<Kind>],
  take scheduler: Scheduler<Kind>,
  turn: Length,
) -> Comparison<Kind> fails ClockOverflow {
  claim fails == outlast_the_clock(jobs)
  claim if succeeds {
    result.gittins.sums_up(jobs) and result.round_robin.sums_up(jobs)
  }

  var gittins = Gittins { scheduler }
  var round_robin = RoundRobin<Kind> {}
  gittins_delays = play(edit gittins, jobs, turn)
  round_robin_delays = play(edit round_robin, jobs, turn)
  Comparison {
    gittins: outcome_of(jobs, gittins_delays),
    round_robin: outcome_of(jobs, round_robin_delays),
    learned: take gittins.scheduler,
  }
}

// Returns the mean wait in ticks, or none if there are no jobs. For an exact ratio, use the fields.
pub fn Waits.mean(self) -> F64? {
  if @job_count == 0 { none } else { F64(@total) / F64(@job_count) }
}

// Returns a table for people to read, with a row for each kind and one for all the jobs.
pub fn Comparison.report<Kind: Key + Copy + Owned>(self, name_of: fn(Kind) -> Text) -> Text {
  var rows: List<List<Text>> = [
    ["", "", "mean wait", "", "longest pause"],
    ["kind", "jobs", "Gittins", "round-robin", "Gittins", "round-robin"],
  ]

  for kind, waits in @gittins.by_kind {
    rows.push(row(name_of(kind), waits, @round_robin.by_kind[kind]))
  }

  rows.push(row("all", @gittins.overall, @round_robin.overall))
  unicode.format_table(rows, [:left, :right, :right, :right, :right, :right])
}

fn row(name: Str, gittins: Waits, round_robin: Waits) -> List<Text> {
  [
    name,
    gittins.job_count.with_commas(),
    mean_text(gittins),
    mean_text(round_robin),
    gittins.longest_pause.with_commas(),
    round_robin.longest_pause.with_commas(),
  ]
}

// Rounds to the nearest tenth in integers, since a float doesn't have all of a long wait's digits.
fn mean_text(waits: Waits) -> Text {
  if waits.job_count == 0 { return "-" }
  tenths = waits.total.mul_div(10, waits.job_count, :half_up) else panic("a mean fits the clock")
  "{tenths / 10}.{tenths % 10}"
}

fn outcome_of<Kind: Key + Copy + Owned>(
  jobs: [Job<Kind>],
  take delays: List<Delay>,
) -> Outcome<Kind> {
  proved require delays.size == jobs.size
  claim result.delays == old delays and result.sums_up(jobs)

  var overall = Waits {}, by_kind = Map<Kind, Waits>()
  for at, delay in delays {
    invariant overall.sums_up(delays[..at])
    invariant every kind: Kind {
      if by_kind.get(kind) is some(waits) {
        waits.job_count > 0 and waits.sums_up(delays_of_kind(jobs, delays, kind, at))
      } else {
        delays_of_kind(jobs, delays, kind, at).size == 0
      }
    }

    overall.add(delay)
    by_kind.get_or_insert(jobs[at].kind, Waits {}).add(delay)
  }

  Outcome { delays, overall, by_kind }
}

fn Waits.add(edit self, delay: Delay) {
  @job_count += 1
  @total += delay.wait
  @longest_pause = max(@longest_pause, delay.longest_pause)
}

// Each job has a delay, which counts once overall and once under the job's own kind. A kind is
// listed only if it has jobs.
pub spec fn Outcome.sums_up(self, jobs: [Job<Kind>]) -> Bool {
  @delays.size == jobs.size and @overall.sums_up(@delays) and every kind: Kind {
    of_kind = delays_of_kind(jobs, @delays, kind, jobs.size)
    if @by_kind.get(kind) is some(waits) {
      waits.job_count > 0 and waits.sums_up(of_kind)
    } else {
      of_kind.size == 0
    }
  }
}

pub spec fn Waits.sums_up(self, delays: [Delay]) -> Bool {
  @job_count == delays.size
    and @total == delays.sum(delay => delay.wait)
    and @longest_pause == longest_pause_in(delays)
}

spec fn longest_pause_in(delays: [Delay]) -> Int {
  claim every delay in delays { delay.longest_pause <= result }
  claim result == 0 or any delay in delays { delay.longest_pause == result }

  last = delays.last() else return 0
  max(longest_pause_in(delays[..delays.size - 1]), last.longest_pause)
}

// The delays of the jobs of this kind, among the first `count` jobs.
spec fn delays_of_kind<Kind: Key + Copy + Owned>(
  jobs: [Job<Kind>],
  delays: [Delay],
  kind: Kind,
  count: Int,
) -> List<Delay> {
  if count <= 0 or count > jobs.size or count > delays.size { return [] }
  earlier = delays_of_kind(jobs, delays, kind, count - 1)
  if jobs[count - 1].kind == kind { earlier + [delays[count - 1]] } else { earlier }
}
