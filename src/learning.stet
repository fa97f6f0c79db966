// What a scheduler has learned, in the form that's saved, and the checks on reading it back.

import json { Json, RawJson }
import ./histogram { Bin, are_in_order, count_in }
import ./limits { claimed_work_limit, max_saved_work }
import ./record { newest }
import ./refusals { BadLearning, CannotSave }
import ./scale { Scale, keeps_order }

// A scheduler with a memory saves each task's size, oldest first. Those are never run together into
// counts, so a small file can't ask for a huge amount of memory. One without a memory saves its
// bins, smallest first.
pub type Learning<Kind: Key + Copy + Owned> =
  | in_order(Map<Kind, List<Int>>)
  | counted(Map<Kind, List<Bin>>)

// The same as JSON. Each kind is encoded by itself, because `stet add` reports unproved guards in
// any package that encodes a type with a generic field.
type File = in_order(List<Entry<Int>>) | counted(List<Entry<Bin>>)
data Entry<Item: Owned> { kind: RawJson, tasks: List<Item> }

File is Json { is_saved = true }

pub fn encode<Kind: Json + Key + Copy + Owned>(learned: Learning<Kind>) -> Text fails CannotSave {
  json.encode(match learned {
    :in_order(kinds) => File.in_order(entries_of(kinds))
    :counted(kinds) => File.counted(entries_of(kinds))
  })
}

pub fn decode<Kind: Json + Key + Copy + Owned>(saved: [u8]) -> Learning<Kind> fails BadLearning {
  match decode_part<File>(saved) {
    :in_order(entries) => :in_order(by_kind<Kind, Int>(entries))
    :counted(entries) => :counted(by_kind<Kind, Bin>(entries))
  }
}

fn entries_of<Kind: Json + Key + Owned, Item: Copy + Owned>(
  kinds: Map<Kind, List<Item>>,
) -> List<Entry<Item>> {
  kinds.map((kind, tasks) => Entry { kind: encode_kind(kind), tasks })
}

// A kind's JSON is up to the caller, and may lose something. So it's read back as a start would.
fn encode_kind<Kind: Json + Key + Owned>(kind: Kind) -> RawJson fails CannotSave {
  written = json.encode_raw(kind)
  is_same = (decode_part<Kind>(written.text()) == kind) catch _ { false }
  if not is_same { fail :kind_not_read_back(written.text()) }
  written
}

fn by_kind<Kind: Json + Key + Owned, Item: Owned>(
  take entries: List<Entry<Item>>,
) -> Map<Kind, List<Item>> {
  var kinds = Map<Kind, List<Item>>()
  for entry in take entries {
    kind = decode_part<Kind>(entry.kind.text())
    if kinds.put(kind, entry.tasks) is not none { fail BadLearning.kind_twice }
  }

  kinds
}

fn decode_part<T: Json + Owned>(text: [u8]) -> T fails BadLearning {
  json.decode_strict<T>(text) catch e { fail BadLearning.malformed("{e}") }
}

pub fn check_sizes(sizes: [Int]) fails BadLearning {
  claim succeeds == are_sound_sizes(sizes)

  var work = 0
  for size in sizes { work = work_with(work, size, 1) }
}

pub fn check_bins(bins: [Bin]) fails BadLearning {
  claim succeeds == are_sound_bins(bins)

  var work = 0
  for at, bin in bins {
    invariant are_sound_bins(bins[..at]) and work == bins[..at].sum(done => done.size * done.count)

    work = work_with(work, bin.size, bin.count)
    if at > 0 and bin.size <= bins[at - 1].size {
      fail BadLearning.malformed("a kind's bins aren't in rising order of size")
    }
  }
}

// Scales sizes that have been checked, and fails if that makes them too much work.
pub fn scale_sizes(sizes: [Int], scale: Scale) -> List<Int> fails BadLearning {
  proved require every size in sizes { size >= 1 }
  claim succeeds == (scale.sizes(sizes).sum() <= claimed_work_limit())
  claim if succeeds { result == scale.sizes(sizes) and are_sound_sizes(result) }
  claim never panics

  // So a size that an Int can't hold is too much work by itself.
  prove every size in scale.sizes(sizes) { 1 <= size }
  scaled = sizes.map(size => scale.apply(size) else fail BadLearning.too_much_work)
  prove scaled == scale.sizes(sizes)
  check_sizes(scaled)
  scaled
}

// Does the same for bins. Scaling keeps them in order, so sizes that become equal are neighbors.
pub fn scale_bins(bins: [Bin], scale: Scale) -> List<Bin> fails BadLearning {
  proved require are_sound_bins(bins)
  claim succeeds == (scale.work(bins) <= claimed_work_limit())
  claim if succeeds {
    are_sound_bins(result) and every size: Int { count_in(result, size) == scale.count(bins, size) }
  }

  claim never panics

  var scaled = List<Bin>()
  for at, bin in bins {
    invariant are_in_order(scaled)
    invariant if scaled.last() is some(top) { at > 0 and top.size == scale.size(bins[at - 1].size) }
    invariant scaled.sum(done => done.count) <= bins[..at].sum(done => done.size * done.count)
    invariant scaled.sum(done => done.size * done.count) == scale.work(bins[..at])
    invariant every other: Int { count_in(scaled, other) == scale.count(bins[..at], other) }

    proof keeps_order(scale, bins[max(at - 1, 0)].size, bin.size)
    size = scale.apply(bin.size) else fail :too_much_work
    if edit scaled.last() is some(last) and last.size == size {
      last.count += bin.count
    } else {
      scaled.push(Bin { size, count: bin.count })
    }
  }

  check_bins(scaled)
  scaled
}

// Adds `count` tasks of one size to a kind's total work.
fn work_with(work: Int, size: Int, count: Int) -> Int fails BadLearning {
  if size < 1 { fail :size_below_one }
  if count < 1 { fail :count_below_one }
  total = work + i128(size) * count
  if total > max_saved_work { fail :too_much_work }
  Int(total)
}

// A scheduler with this memory and scale can start from it.
pub spec fn Learning.suits(self, memory: Int?, scale: Scale) -> Bool {
  match self {
    :in_order(kinds) => every _, sizes in kinds { sizes_suit(sizes, memory, scale) }
    :counted(kinds) => memory is none and every _, bins in kinds { bins_suit(bins, scale) }
  }
}

pub spec fn sizes_suit(sizes: [Int], memory: Int?, scale: Scale) -> Bool {
  claim if scale.new_ticks == scale.saved_ticks { result == are_sound_sizes(sizes) }

  are_sound_sizes(sizes)
    and scale.sizes(newest(sizes, memory else sizes.size)).sum() <= claimed_work_limit()
}

pub spec fn bins_suit(bins: [Bin], scale: Scale) -> Bool {
  claim if scale.new_ticks == scale.saved_ticks { result == are_sound_bins(bins) }

  are_sound_bins(bins) and scale.work(bins) <= claimed_work_limit()
}

pub spec fn are_sound_sizes(sizes: [Int]) -> Bool {
  (every size in sizes { size >= 1 }) and sizes.sum() <= claimed_work_limit()
}

pub spec fn are_sound_bins(bins: [Bin]) -> Bool {
  are_in_order(bins) and bins.sum(bin => bin.size * bin.count) <= claimed_work_limit()
}
