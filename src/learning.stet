// What a scheduler has learned, and its JSON.

import json { Json, RawJson }
import ./histogram { Bin }
import ./limits { claimed_work_limit }
import ./refusals { BadLearning, CannotSave }
import ./saved_tasks { SavedTasks }
import ./scale { Scale }

// `has_order` says that it was saved with a memory, which matters even if there are no kinds.
pub type Learning<Kind: Key + Copy + Owned> {
  pub readonly has_order: Bool,
  pub readonly kinds: Map<Kind, SavedTasks>,
}
  claim every _, tasks in @kinds { (tasks is :sizes(_)) == @has_order }

// A scheduler with this memory and scale can start from it.
pub spec fn Learning.suits(self, memory: Int?, scale: Scale) -> Bool {
  (@has_order or memory is none) and every _, tasks in @kinds {
    tasks.are_valid() and tasks.scaled_work(memory, scale) <= claimed_work_limit()
  }
}

pub fn Learning.new(has_order: Bool, take kinds: Map<Kind, SavedTasks>) -> Learning<Kind> {
  proved require every _, tasks in kinds { (tasks is :sizes(_)) == has_order }

  Learning { has_order, kinds }
}

// The learning as JSON. Each kind is encoded by itself, because `stet add` reports unproved guards
// in any package that encodes a type with a generic field.
type File = in_order(List<Entry<Int>>) | counted(List<Entry<Bin>>)
data Entry<Item: Owned> { kind: RawJson, tasks: List<Item> }

File is Json { is_saved = true }

pub fn Learning.encode<Kind: Json + Key + Copy + Owned>(self) -> Text fails CannotSave {
  var in_order = List<Entry<Int>>(), counted = List<Entry<Bin>>()
  for kind, tasks in @kinds {
    match tasks {
      :sizes(sizes) => in_order.push(Entry { kind: encode_kind(kind), tasks: sizes })
      :bins(bins) => counted.push(Entry { kind: encode_kind(kind), tasks: bins })
    }
  }

  json.encode(if @has_order { File.in_order(in_order) } else { File.counted(counted) })
}

// A kind's JSON is up to the caller, and may lose something. So it's read back as a start would.
fn encode_kind<Kind: Json + Key + Owned>(kind: Kind) -> RawJson fails CannotSave {
  written = json.encode_raw(kind)
  is_same = (decode_part<Kind>(written.text()) == kind) catch _ { false }
  if not is_same { fail :kind_not_read_back(written.text()) }
  written
}

// This only checks the form. The sizes and counts are checked as a scheduler starts from them.
pub fn Learning.decode<Kind: Json + Key + Copy + Owned>(saved: [u8]) -> Learning<Kind>
    fails BadLearning {
  file = decode_part<File>(saved)
  var learning = Learning<Kind>.new(file is :in_order(_), Map())
  match take file {
    :in_order(entries) => for entry in take entries {
      learning.add_entry(entry.kind, :sizes(entry.tasks))
    }
    :counted(entries) => for entry in take entries {
      learning.add_entry(entry.kind, :bins(entry.tasks))
    }
  }

  learning
}

fn Learning.add_entry<Kind: Json + Key + Copy + Owned>(
  edit self,
  written: RawJson,
  take tasks: SavedTasks,
) fails BadLearning {
  proved require (tasks is :sizes(_)) == @has_order

  if @kinds.put(decode_part<Kind>(written.text()), tasks) is not none { fail :kind_twice }
}

fn decode_part<T: Json + Owned>(text: [u8]) -> T fails BadLearning {
  json.decode_strict<T>(text) catch e { fail BadLearning.malformed("{e}") }
}
