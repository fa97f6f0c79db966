import io
import random
import system { FakeDisk }
import ./helpers { MediumMemory, finishes, held, refusal, saved_after, start }
import ./index { Index }
import ./limits { Memory, max_ticks }
import ./plain { PlainScheduler }
import ./scale { Scale }
import ./scheduler { Scheduler }

// Files in these forms have to stay readable.
const with_order = `{"in_order":[{"kind":"a","tasks":[4,9,4]},{"kind":"b","tasks":[7]}]}`

const without_order = `{"counted":[{"kind":"a","tasks":[{"size":4,"count":2},{"size":6,"count":1},`
  + `{"size":9,"count":1}]},{"kind":"b","tasks":[{"size":7,"count":1}]}]}`

test "saved learning has the tasks held, and their order if there's a memory" {
  memory: Memory? = each(3, none)
  var scheduler = Scheduler<Text>.new(max_ticks, memory), now = 0
  finishes(edit scheduler, edit now, "a", [6, 4, 9, 4])
  finishes(edit scheduler, edit now, "b", [7])
  expect scheduler.save() == if memory is none { without_order } else { with_order }
}

test "kinds are saved in the order that they were first submitted, and not that they finished" {
  var scheduler = Scheduler<Text>.new(max_ticks, memory: 3)
  for kind in ["b", "a"] { _ = scheduler.submit(kind, 0) }
  expect scheduler.dispatch(0) == 0
  scheduler.preempt(1)
  expect scheduler.dispatch(1) == 1
  scheduler.finish(3)
  expect scheduler.dispatch(3) == 0
  scheduler.finish(7)
  expect scheduler.save() == `{"in_order":[{"kind":"b","tasks":[5]},{"kind":"a","tasks":[2]}]}`
}

test "a save during a turn has nothing of unfinished tasks, and the turn goes on" {
  var scheduler = Scheduler<Text>.new(max_ticks, memory: each(3, none)), now = 0
  finishes(edit scheduler, edit now, "a", [6])
  before = scheduler.save()
  _ = scheduler.submit("new", now)
  _ = scheduler.submit("a", now)
  expect scheduler.dispatch(now) == 1
  expect scheduler.save() == before
  scheduler.finish(now + 2)
  expect scheduler.histogram("new").count(2) == 1 and scheduler.dispatch(now + 2) == 2
}

test "files in both forms are read" {
  expect held(start(with_order, 3), "a") == [4, 4, 9] and held(start(with_order), "b") == [7]
  expect held(start(without_order), "a") == [4, 4, 6, 9] and held(start(without_order), "b") == [7]
}

test "a scheduler that starts from saved learning builds its tables afresh" {
  var scheduler = start(saved_after(List.filled(33, 20) + [1], 32), 32), now = 0
  expect scheduler.index("a", 0).ties(Index(32, 621))
  finishes(edit scheduler, edit now, "a", [1])
  expect scheduler.index("a", 0).ties(Index(32, 621))
  finishes(edit scheduler, edit now, "a", [1])
  expect scheduler.index("a", 0).ties(Index(3, 32))
}

test "learning with no order is refused by a scheduler with a memory" {
  expect start(saved_after([4], none), 3) fails :no_order
  expect held(start(saved_after([4], none)), "a") == [4]
  expect start(saved_after([], none), 3) fails :no_order

  // The order is lost on the way through a scheduler that has no memory.
  expect start(start(with_order).save(), 3) fails :no_order
}

test "learning that was saved before anything finished starts a scheduler that knows nothing" {
  scheduler = start(saved_after([], 3), each(3, none))
  expect scheduler.histogram("a").task_count == 0 and scheduler.index("a", 4).ties(Index(1, 5))
}

test "a saved kind with no tasks is accepted, and is left out of the next save" {
  scheduler = start(`{"in_order":[{"kind":"a","tasks":[]},{"kind":"b","tasks":[7]}]}`, 3)
  expect held(scheduler, "a") == [] and scheduler.index("a", 4).ties(Index(1, 5))
  expect scheduler.save() == `{"in_order":[{"kind":"b","tasks":[7]}]}`
}

test "a kind's saved sizes can add up to 2^61 and no more, and a whole clock still fits after" {
  memory: Memory? = each(none, 1, 3)
  saved = saved_after([1 << 61], memory)
  expect start(saved.replace("{1 << 61}", "{(1 << 61) + 1}"), memory) fails :too_much_work

  var scheduler = start(saved, memory), now = 0
  finishes(edit scheduler, edit now, "a", [max_ticks])
  expect held(scheduler, "a") == [1 << 61, max_ticks].last_items(memory else 2)
  expect scheduler.index("a", max_ticks - 1).ties(Index(1, 1))
}

test "saving is refused for as long as a kind holds more than 2^61" {
  memory: Memory? = each(1, none)
  var scheduler = Scheduler<Text>.new(max_ticks, memory), now = 0
  finishes(edit scheduler, edit now, "a", [(1 << 61) + 1])
  expect scheduler.save() fails :too_much_held
  expect held(scheduler, "a") == [(1 << 61) + 1]

  finishes(edit scheduler, edit now, "a", [5])
  if memory is none {
    expect scheduler.save() fails :too_much_held
  } else {
    expect held(start(scheduler.save(), memory), "a") == [5]
  }
}

test "a running task only makes room for a save once it has finished" {
  var scheduler = Scheduler<Text>.new(max_ticks, memory: 1), now = 0
  finishes(edit scheduler, edit now, "a", [(1 << 61) + 1])
  id = scheduler.submit("a", now)
  expect scheduler.dispatch(now) == id
  expect scheduler.save() fails :too_much_held
  scheduler.finish(now + 3)
  expect scheduler.save() == `{"in_order":[{"kind":"a","tasks":[3]}]}`
}

test "two kinds can be saved with more than 2^61 between them" {
  memory: Memory? = each(1, none)
  size = (1 << 60) + 1
  var scheduler = Scheduler<Text>.new(max_ticks, memory), now = 0
  for kind in ["a", "b"] { finishes(edit scheduler, edit now, kind, [size]) }
  restarted = start(scheduler.save(), memory)
  expect held(restarted, "a") == [size] and held(restarted, "b") == [size]
}

test "a huge count starts at once, and the scheduler goes on learning" {
  count = 1 << 61
  saved = `{"counted":[{"kind":"a","tasks":[{"size":1,"count":` + "{count}" + `}]}]}`
  var scheduler = start(saved), now = 0
  finishes(edit scheduler, edit now, "a", [max_ticks, 0])
  expect scheduler.histogram("a").task_count == count + 2
  expect scheduler.histogram("a").total_work == count + max_ticks + 1
  expect scheduler.index("a", 0).ties(Index(1, 1))
}

test "bad sizes are refused, even those that the memory would drop" {
  (sizes, reason) = each(
    ("0,5", BadLearning.size_below_one),
    ("5,-1", BadLearning.size_below_one),
    ("{1 << 61},1", BadLearning.too_much_work),
    ("1,{Int.max_value()}", BadLearning.too_much_work),
  )

  saved = with_order.replace("[7]", "[{sizes}]")
  expect refusal(saved, each(1, none)) == reason
}

test "of two bad kinds, the first gives the reason" {
  too_small = `{"kind":"a","tasks":[0]}`
  too_large = `{"kind":"b","tasks":[2305843009213693953]}`
  expect start("\{\"in_order\":[{too_small},{too_large}]}", 3) fails :size_below_one
  expect start("\{\"in_order\":[{too_large},{too_small}]}", 3) fails :too_much_work
}

test "bad bins are refused" {
  most = Int.max_value()
  out_of_order = BadLearning.malformed("a kind's bins aren't in rising order of size")
  (size, count, reason) = each(
    (0, 1, BadLearning.size_below_one),
    (-9, -1, BadLearning.size_below_one),
    (9, 0, BadLearning.count_below_one),
    (9, Int.min_value(), BadLearning.count_below_one),
    ((1 << 61) - 13, 1, BadLearning.too_much_work),
    (1 << 32, 1 << 32, BadLearning.too_much_work),
    (most, most, BadLearning.too_much_work),
    (6, 1, out_of_order),
    (5, 1, out_of_order),
  )

  saved = without_order.replace(`9,"count":1`, "{size},\"count\":{count}")
  expect refusal(saved, none) == reason
}

test "a kind can't be there twice, however it's spelled" {
  saved = each(with_order, without_order).replace(`"b"`, each(`"a"`, `"\u0061"`))
  expect start(saved) fails :kind_twice
}

test "learning that's cut short or malformed is refused" {
  for saved in [with_order, without_order] {
    for end in 0..saved.size { expect start(saved[..end]) fails :malformed(_) }
    expect start(saved + saved) fails :malformed(_)
    expect Scheduler<Int>.from_saved(saved, 0) fails :malformed(_)
    for size in ["7.5", "null", `"7"`, "9223372036854775808"] {
      expect start(saved.replace("7", size)) fails :malformed(_)
    }
  }

  expect start(
    each(`{}`, `{"in_order":[],"counted":[]}`, `{"in_order":[{"kind":"a"}]}`)
  ) fails :malformed(_)
}

with Fs, Disk, FileInfo, FileControl = FakeDisk.new()

fn expect_restart_from_file<Kind: Json + Key + Copy + Owned>(kind: Kind) {
  var first = Scheduler<Kind>.new(max_ticks, memory: 3), now = 0
  finishes(edit first, edit now, kind, [6, 4, 9, 1])
  for _ in 0..2 { _ = first.submit(kind, now) }
  expect first.dispatch(now) == 4
  io.save("learned.json", first.save())

  saved = io.read("learned.json")
  outcomes: List<(Memory?, List<Int>)> = [
    (3, [1, 7, 9]),
    (2, [1, 7]),
    (5, [1, 4, 7, 9]),
    (none, [1, 4, 7, 9]),
  ]
  for (memory, sizes) in outcomes {
    var second = Scheduler<Kind>.from_saved(saved, waiting_limit: 8, memory)
    expect second.waiting_limit == 8 and second.memory == memory
    expect second.ready_count() == 0 and second.dispatch(0) is none
    expect second.submit(kind, 0) == 0 and second.dispatch(0) == 0
    second.finish(7)
    expect held(second, kind) == sizes
  }

  for end in 0..saved.size {
    expect Scheduler<Kind>.from_saved(saved[..end], max_ticks, memory: 3) fails :malformed(_)
  }
}

type Request = check | report(Int)

Request is Json

test "another run starts from a file, for kinds that are numbers, cases or text" {
  for number in [0, Int.min_value(), Int.max_value()] { expect_restart_from_file(number) }
  for request in [Request.check, Request.report(2)] { expect_restart_from_file(request) }
  for text in ["a", "", "a \"b\"\nc"] { expect_restart_from_file(Text(text)) }
}

test "any text can be a saved kind" (kind: Text) { expect_restart_from_file(kind) }

// Its depot always reads back as 0.
data Errand { name: Text = "check", depot: Int = 0 }

Errand is Json { skip depot }

test "saving is refused if a kind's JSON leaves out what tells it from another" {
  depots: List<Int> = each([1], [1, 2], [0, 1])
  var scheduler = Scheduler<Errand>.new(max_ticks, memory: each(1000, none)), now = 0
  for depot in depots { finishes(edit scheduler, edit now, Errand { depot }, [2]) }
  expect scheduler.save() fails :kind_not_read_back(`{"name":"check"}`)
  expect held(scheduler, Errand { depot: 1 }) == [2]
  expect scheduler.index(Errand { depot: 1 }, 0).ties(Index(1, 2))
  expect scheduler.submit(Errand { depot: 1 }, now) == depots.size
}

test "too much work is the reason, even if an earlier kind doesn't read back" {
  var scheduler = Scheduler<Errand>.new(max_ticks, memory: each(1000, none)), now = 0
  finishes(edit scheduler, edit now, Errand { depot: 1 }, [2])
  finishes(edit scheduler, edit now, Errand { depot: 0 }, [(1 << 61) + 1])
  expect scheduler.save() fails :too_much_held
}

test "a kind with no finished task can't make saving be refused" {
  memory: Memory? = each(1000, none)
  var scheduler = Scheduler<Errand>.new(max_ticks, memory), now = 0
  finishes(edit scheduler, edit now, Errand { depot: 0 }, [2])
  id = scheduler.submit(Errand { depot: 1 }, now)
  expect scheduler.dispatch(now) == id
  restarted = Scheduler<Errand>.from_saved(scheduler.save(), max_ticks, memory)
  expect held(restarted, Errand { depot: 0 }) == [2] and held(restarted, Errand { depot: 1 }) == []
}

// Each way that a kind can come back from its JSON. `left` and `right` change places, so a file
// that has both reads back with the right kinds and the wrong tasks.
type Quirk = faithful | also_faithful | merged | left | right | unreadable

Quirk is StandIn {
  fn stand_in(self) -> Text { @name }

  fn from_stand_in(take name: Text) -> Quirk? {
    match try Quirk.from_name(name) {
      :faithful | :merged => :faithful
      :also_faithful => :also_faithful
      :left => :right
      :right => :left
      :unreadable => none
    }
  }
}

Quirk is Json

test "a save starts again with the same tasks under the same kinds, or is rightly refused" (
  seed: u32,
) {
  memory: Memory? = each(none, 1, 2)
  var rng = random.new(seed), scheduler = Scheduler<Quirk>.new(max_ticks, memory), now = 0
  var kept = Map<Quirk, List<Int>>()
  for kind in Quirk.all {
    if rng.below(if kind is :faithful | :also_faithful { 1 } else { 4 }) > 0 { continue }

    // Two huge sizes add up to 2^61, give or take a tick or two. The clock has room for three.
    sizes = List.filled_by(1 + rng.below(3), _ => {
      if now < 1 << 59 and rng.below(2) == 0 {
        (1 << 60) - 1 + rng.below(3)
      } else {
        1 + rng.below(9)
      }
    })

    finishes(edit scheduler, edit now, kind, sizes)
    kept[kind] = sizes.last_items(memory else sizes.size).sorted()
  }

  for kind in Quirk.all { _ = scheduler.submit(kind, now) }
  _ = scheduler.dispatch(now)

  saved = scheduler.save() catch reason {
    expect kept.any((kind, sizes) => match reason {
      :kind_not_read_back(written) =>
        written == "\"{kind.name}\"" and kind is not :faithful | :also_faithful
      :too_much_held => sizes.sum() > 1 << 61
    })

    return
  }

  restarted = Scheduler<Quirk>.from_saved(saved, max_ticks, memory)
  for kind in Quirk.all { expect held(restarted, kind) == (kept.get(kind) else []) }
  expect restarted.save() == saved
}

type Memories = List<MediumMemory> where it.size <= 6

test "over many restarts, histograms and indexes agree with the plain rules" (
  seed: u32,
  memories: Memories,
) {
  expect_plain_restarts(seed, memories, largest_scale: 1, service_below: 13)
  expect_plain_restarts(seed, memories, largest_scale: 6, service_below: 30)
}

// Each of a scale's two numbers is drawn up to `largest_scale`, so 1 leaves the sizes as they are.
fn expect_plain_restarts(seed: u32, memories: Memories, largest_scale: Int, service_below: Int) {
  var rng = random.new(seed), scheduler = Scheduler<Int>.new(0, memory: 20)
  var model = PlainScheduler { waiting_limit: 0, memory: 20 }

  // The last three starts have no memory, so two are from learning that has no order.
  for run in 0..memories.size + 3 {
    var now = 0
    for _ in 0..rng.below(80) {
      kind = rng.below(2)
      size = 1 + rng.below(12)
      finishes(edit scheduler, edit now, kind, [size])
      model.learn(kind, size)
      expect_agreement(scheduler, model, kind, rng.below(service_below))
    }

    memory: Memory? = if run < memories.size { memories[run] } else { none }
    new_ticks = 1 + rng.below(largest_scale)
    scale = Scale { new_ticks, saved_ticks: 1 + rng.below(largest_scale) }
    scheduler = Scheduler<Int>.from_saved(scheduler.save(), 0, memory, scale)
    model = model.restarted(0, memory).scaled(scale.new_ticks, scale.saved_ticks)
    for kind in 0..2 {
      expect_agreement(scheduler, model, kind, rng.below(service_below))
    }
  }
}

fn expect_agreement(scheduler: Scheduler<Int>, model: PlainScheduler, kind: Int, service: Int) {
  expect held(scheduler, kind) == (model.finished.get(kind)?.sorted() else [])
  index = scheduler.index(kind, service)
  expect model.index(kind, service).equals(index.finishes(), index.work())
}

// Whatever is accepted has to take a whole clock of new work, and then tasks of no ticks.
fn expect_refused_or_safe(saved: [u8], memory: Memory?) {
  var scheduler = start(saved, memory) catch _ { return }, now = 0
  expect scheduler.histogram("a").total_work <= 1 << 61
  finishes(edit scheduler, edit now, "a", [max_ticks, 0, 0])
  for service in [0, 1, 1 << 61, max_ticks] { expect scheduler.index("a", service).finishes() > 0 }
}

test "any sizes and counts are refused or safe" (sizes: List<Int>, bins: List<Bin>) {
  in_order = Learning<Text>.new(has_order: true, Map.of_pairs([("a", SavedTasks.sizes(sizes))]))
  for memory in [1, 2, max_ticks] { expect_refused_or_safe(in_order.encode(), memory) }
  counted = Learning<Text>.new(has_order: false, Map.of_pairs([("a", SavedTasks.bins(bins))]))
  expect_refused_or_safe(counted.encode(), none)
}

test "a file with any one byte changed is refused or safe" {
  var saved = copy each(with_order, without_order).bytes
  for at in 0..saved.size {
    original = saved[at]
    for byte in 0..256 {
      saved[at] = u8(byte)
      expect_refused_or_safe(saved, none)
    }

    saved[at] = original
  }
}
