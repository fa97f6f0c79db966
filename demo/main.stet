// A relief agency's one server, which handles quick stock checks and long supply reports. It's busy
// about 85% of the time.

import gittins { Job, Scheduler }
import random
import unicode

type Request = stock_check | supply_report

const job_count = 50_000
const waiting_limit = 500

// Most checks are quick, but some need a recount. Most reports are long, but some are cached.
fn draw_size(edit rng: random.Rng, kind: Request) -> Int {
  match kind {
    :stock_check => if rng.chance(0.9) { rng.between(1, 4) } else { rng.between(20, 40) }
    :supply_report => if rng.chance(0.7) { rng.between(150, 250) } else { rng.between(5, 10) }
  }
}

fn draw_jobs() -> List<Job<Request>> {
  var rng = random.new(1), jobs = List<Job<Request>>(), now = 0
  while jobs.size < job_count {
    now += 1
    if rng.below(19) != 0 { continue }
    kind: Request = if rng.chance(0.92) { :stock_check } else { :supply_report }
    jobs.push(Job { kind, arrival: now, size: draw_size(edit rng, kind) })
  }

  jobs
}

fn index_text(learned: Scheduler<Request>) -> Text {
  var rows: List<List<Text>> = [["service"]]
  for kind in Request.all { rows[0].push(kind.name) }
  for service in [0, 3, 4, 9, 10, 30, 39, 100, 200, 249] {
    var row: List<Text> = ["{service}"]
    for kind in Request.all {
      index = learned.index(kind, service)
      row.push("{index} = {(F64(index.finishes()) / F64(index.work())).to_fixed(3)}")
    }

    rows.push(row)
  }

  unicode.format_table(rows, [:right, :right, :right])
}

fn main() {
  results = gittins.compare(draw_jobs(), waiting_limit)
  Console.print("Waits in ticks, with a waiting limit of {waiting_limit}:\n")
  Console.print(results.report(kind => kind.name))
  Console.print("The indexes that it learned, in finishes for each tick of further work:\n")
  Console.print(index_text(results.learned).trim_end())
}
