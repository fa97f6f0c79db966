// How a line's places, leaves and links make a plain list of waiters.

part of line

// The waiters in the positions before `end`.
spec fn listed(places: [Place], leaves: [Index?], end: Int) -> List<Waiter> {
  claim result.size <= max(end, 0)

  if end <= 0 or end > places.size or end > leaves.size { return [] }
  ahead = listed(places, leaves, end - 1)
  if leaves[end - 1] is some(index) {
    ahead + [Waiter { task: places[end - 1].task, index }]
  } else {
    ahead
  }
}

// `link` is a position before `end` that has this kind, or no position. Any places of the kind that
// it skips are gaps.
spec fn is_link(places: [Place], leaves: [Index?], kind_number: Int, end: Int, link: Int) -> Bool {
  no_position <= link < end <= places.size
    and (link == no_position or places[link].task.kind_number == kind_number)
    and every between in link + 1..end {
      if places[between].task.kind_number == kind_number {
        between < leaves.size and leaves[between] is none
      }
    }
}

// Each kind's chain has all of its waiters before `end`, and no place of another kind.
spec fn are_linked(places: [Place], leaves: [Index?], last_of_kind: [Int], end: Int) -> Bool {
  0 <= end <= places.size
    and (every kind_number, last in last_of_kind {
      is_link(places, leaves, kind_number, end, last)
    })
    and every at in 0..end {
      places[at].task.kind_number < last_of_kind.size
        and is_link(places, leaves, places[at].task.kind_number, at, places[at].previous_of_kind)
    }
}

// A chain that leads to `link` could lead to `shortcut` instead, and miss no waiter.
spec fn is_shortcut(places: [Place], leaves: [Index?], link: Int, shortcut: Int) -> Bool {
  if not 0 <= link < places.size { return shortcut == link }
  is_link(places, leaves, places[link].task.kind_number, link + 1, shortcut)
}

spec fn have_same_tasks(places: [Place], others: [Place]) -> Bool {
  others.size == places.size and every at, place in places { others[at].task == place.task }
}

proof fn gaps_add_nothing(places: [Place], leaves: [Index?], from: Int, end: Int) {
  require 0 <= from <= end <= places.size <= leaves.size
  require every at in from..end { leaves[at] is none }
  claim listed(places, leaves, end) == listed(places, leaves, from)
}

proof fn without_gaps(places: [Place], leaves: [Index?], end: Int) {
  require 0 <= end <= places.size <= leaves.size
  require every at in 0..end { leaves[at] is not none }
  claim listed(places, leaves, end).size == end
  claim every at, waiter in listed(places, leaves, end) {
    waiter.task == places[at].task and leaves[at] == waiter.index
  }
}

// A position's waiter comes straight after those of the earlier positions.
proof fn is_listed(places: [Place], leaves: [Index?], position: Int, end: Int) {
  require 0 <= position < end <= places.size <= leaves.size, leaves[position] is not none
  decreases end

  spec ahead = listed(places, leaves, position)
  spec all = listed(places, leaves, end)
  claim ahead.size < all.size and every at, waiter in ahead { all[at] == waiter }
  claim all[ahead.size].task == places[position].task and leaves[position] == all[ahead.size].index

  if end > position + 1 { is_listed(places, leaves, position, end - 1) }
}

proof fn front_is_first(line: Line) {
  claim listed(line.places, line.tree.leaves(), line.front).size == 0
  claim line.waiters().first()?.task == (line.places.get(line.front)?.task else line.newest?.task)

  if line.front < line.places.size {
    is_listed(line.places, line.tree.leaves(), line.front, line.places.size)
  }
}

proof fn clearing_removes(places: [Place], leaves: [Index?], position: Int, end: Int) {
  require 0 <= position < end <= places.size <= leaves.size, leaves[position] is not none
  decreases end

  spec cleared = leaves.with_item_at(position, none)
  spec rank = listed(places, leaves, position).size
  claim rank < listed(places, leaves, end).size
  claim listed(places, cleared, end) == listed(places, leaves, end).without(rank)

  if end > position + 1 { clearing_removes(places, leaves, position, end - 1) }
}

proof fn none_beats(places: [Place], leaves: [Index?], end: Int, best: Index) {
  require 0 <= end <= places.size <= leaves.size
  require every at in 0..end {
    if leaves[at] is some(index) { not index.beats(best) }
  }

  claim every waiter in listed(places, leaves, end) { not waiter.index.beats(best) }
}

proof fn beats_all(places: [Place], leaves: [Index?], end: Int, best: Index) {
  require 0 <= end <= places.size <= leaves.size
  require every at in 0..end {
    if leaves[at] is some(index) { best.beats(index) }
  }

  claim every waiter in listed(places, leaves, end) { best.beats(waiter.index) }
}

proof fn reindexing_keeps_order(
  places: [Place],
  leaves: [Index?],
  new_places: [Place],
  new_leaves: [Index?],
  end: Int,
  kind_number: Int,
  index_at: fn(Int) -> Index,
) {
  require 0 <= end <= places.size <= leaves.size, new_leaves.size == leaves.size
  require have_same_tasks(places, new_places)
  require every at in 0..end {
    if leaves[at] is not none and places[at].task.kind_number == kind_number {
      new_leaves[at] == index_at(places[at].task.service)
    } else {
      new_leaves[at] == leaves[at]
    }
  }

  spec after = listed(new_places, new_leaves, end)
  claim after.size == listed(places, leaves, end).size
  claim every at, before in listed(places, leaves, end) {
    after[at].task == before.task
      and after[at].index
        == if before.task.kind_number == kind_number {
          index_at(before.task.service)
        } else {
          before.index
        }
  }
}
