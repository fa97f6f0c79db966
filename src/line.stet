// The ready tasks, in the order that they began to wait.
//
// A task joins at the back, and leaves a gap when it's taken. A tournament tree over the positions
// holds the highest index. Its ties go to the left, and so to the longer waiter.
//
// The task that joined last stays outside the tree until another joins. It's usually the one that
// just had a turn, and often still the highest, so it can go again for the cost of one comparison.

part proofs/line

import ./index { Index }
import ./limits { Ticks }
import ./tournament { Tournament, is_power_of_two }

const min_capacity = 8

// This is all that's known about a task. Its size isn't, so no decision can depend on that.
pub data Task { id: Int, kind_number: Size, service: Ticks, ready_since: Int }

pub data Waiter { task: Task, index: Index }

// The places of one kind are linked from back to front, so that reindexing it can skip the other
// kinds. A link can lead to a gap until the kind is next reindexed. One that's before the line's
// front ends the chain.
type Place { task: Task, previous_of_kind: Int }

const no_position = -1

// `front` is the first position that isn't a gap.
pub type Line {
  places: List<Place>,
  last_of_kind: List<Int>,
  tree: Tournament,
  front: Int,
  newest: Waiter?,
  pub readonly size: Size,
}
  claim 0 <= @front <= @places.size <= @tree.leaves().size
  claim every position, leaf in @tree.leaves() {
    if position < @front or position >= @places.size { leaf is none }
  }
  claim @front == @places.size or @tree.leaves()[@front] is not none
  claim if @newest is some(newest) { newest.index.finishes() > 0 }
  claim @size == listed(@places, @tree.leaves(), @places.size).size + Int(@newest is not none)
  claim are_linked(@places, @tree.leaves(), @last_of_kind, @places.size)

// The line as a plain list, from front to back. The claims on its methods are about this.
pub spec fn Line.waiters(self) -> List<Waiter> {
  opaque

  in_tree = listed(@places, @tree.leaves(), @places.size)
  if @newest is some(newest) { in_tree + [newest] } else { in_tree }
}

// Nobody has a higher index than the waiter at this position, and all those ahead have lower ones.
pub spec fn is_first_highest(waiters: [Waiter], at: Int) -> Bool {
  0 <= at < waiters.size
    and (every other in waiters { not other.index.beats(waiters[at].index) })
    and (every ahead in 0..at { waiters[at].index.beats(waiters[ahead].index) })
}

pub fn Line.new() -> Line {
  claim result.waiters().size == 0

  Line {
    places: [],
    last_of_kind: [],
    tree: Tournament(min_capacity, []),
    front: 0,
    newest: none,
    size: 0,
  }
}

pub fn Line.join(edit self, task: Task, index: Index) {
  require index.finishes() > 0
  claim @waiters() == (old self).waiters() + [Waiter { task, index }]
  claim never panics
  claim terminates

  if @newest is not none { @enter_newest() }
  @newest = Waiter { task, index }
  @size += 1
}

pub fn Line.longest_waiter(self) -> Task? {
  claim result == @waiters().first()?.task

  proof front_is_first(self)
  @places.get(@front)?.task else @newest?.task
}

pub fn Line.take_longest_waiter(edit self) -> Task {
  require @size > 0
  claim (old self).waiters().first()?.task == result
  claim @waiters() == (old self).waiters().without(0)

  proof front_is_first(self)
  if @front < @places.size { @take_at(@front) } else { @take_newest() }
}

pub fn Line.take_highest(edit self) -> Task {
  require @size > 0
  spec before = (old self).waiters()
  claim any at in 0..before.size {
    is_first_highest(before, at) and result == before[at].task and @waiters() == before.without(at)
  }

  root = @tree.highest()
  proof none_beats(@places, @tree.leaves(), @places.size, root.index)
  if @newest is some(newest) and newest.index.beats(root.index) {
    prove every at in 0..before.size - 1 { newest.index.beats(before[at].index) }
    return @take_newest()
  }

  proof if root.position < 0 { gaps_add_nothing(@places, @tree.leaves(), 0, @places.size) }
  proof beats_all(@places, @tree.leaves(), root.position, root.index)
  proof is_listed(@places, @tree.leaves(), root.position, @places.size)

  // The root's place in the plain list is the number of waiters in the positions before it.
  prove is_first_highest(before, listed(@places, @tree.leaves(), root.position).size)
  @take_at(root.position)
}

// Gives each task of one kind the index for its service. Nobody's place in the line changes.
//
// It also takes the gaps out of the kind's chain, so that only one call pays for each. That keeps
// another kind's backlog from slowing this one, since a long line puts off `close_gaps`.
pub fn Line.reindex_and_unlink_gaps(edit self, kind_number: Int, index_at: fn(Int) -> Index) {
  claim @waiters().size == (old self).waiters().size
  claim every at, before in (old self).waiters() {
    @waiters()[at].task == before.task
      and @waiters()[at].index
        == if before.task.kind_number == kind_number {
          index_at(before.task.service)
        } else {
          before.index
        }
  }

  if edit @newest is some(newest) and newest.task.kind_number == kind_number {
    newest.index = index_at(newest.task.service)
    if newest.index.finishes() == 0 { panic("a task's new index gives it no chance of finishing") }
  }

  spec places = @places
  spec leaves = @tree.leaves()
  last = @last_of_kind.get(kind_number) else return
  var position = past_gaps(@places, @tree, @front, last)
  @last_of_kind[kind_number] = position
  while position >= @front {
    // Each pass is at one of the kind's waiters, and only the places' links change.
    invariant have_same_tasks(places, @places)
    invariant are_linked(@places, leaves, @last_of_kind, @places.size)
    invariant if position >= @front {
      position < @places.size
        and leaves[position] is not none
        and @places[position].task.kind_number == kind_number
    }

    invariant every at, leaf in leaves {
      if leaf is not none and at > position and @places[at].task.kind_number == kind_number {
        @tree.leaves()[at] == index_at(@places[at].task.service)
      } else {
        @tree.leaves()[at] == leaf
      }
    }

    place = @places[position]
    @tree.set(position, index_at(place.task.service))

    // Most links already lead to a waiter, and testing for that here only saves time.
    var previous = place.previous_of_kind
    if previous >= @front and @tree.at(previous) is none {
      previous = past_gaps(@places, @tree, @front, previous)
      @places[position].previous_of_kind = previous
    }

    position = previous
  }

  proof reindexing_keeps_order(
    places,
    leaves,
    @places,
    @tree.leaves(),
    @places.size,
    kind_number,
    index_at,
  )
}

// Follows a chain from `link` to its first waiter, or else to its end.
fn past_gaps(places: [Place], tree: Tournament, front: Int, link: Int) -> Int {
  proved require front >= 0 and no_position <= link < places.size <= tree.leaves().size
  proved require every at, place in places {
    is_link(places, tree.leaves(), place.task.kind_number, at, place.previous_of_kind)
  }

  claim result < front or tree.leaves().get(result) is some(some(_))
  claim is_shortcut(places, tree.leaves(), link, result)

  var position = link
  while position >= front and tree.at(position) is none {
    decreases position - no_position

    position = places[position].previous_of_kind
  }

  position
}

// Gives the newest task the next position, and a leaf in the tree.
fn Line.enter_newest(edit self) {
  proved require @newest is not none
  claim @waiters() == (old self).waiters() and @newest is none

  if @places.size == @tree.capacity() { @close_gaps() }
  newest = @newest.take() else panic("there's a newest task")
  position = @places.size
  @last_of_kind.grow_to(newest.task.kind_number + 1, no_position)
  @places.push(linked(edit @last_of_kind, newest.task, position))
  @tree.enter(position, newest.index)
}

// Makes `position` the last of the task's kind, and returns the place to put there.
fn linked(edit last_of_kind: List<Int>, task: Task, position: Int) -> Place {
  Place { task, previous_of_kind: replace(edit last_of_kind[task.kind_number], position) }
}

fn Line.take_newest(edit self) -> Task {
  proved require @newest is not none
  spec before = (old self).waiters()
  claim before.last()?.task == result and @waiters() == before.without(before.size - 1)

  newest = @newest.take() else panic("a task that isn't in the tree is the newest")
  @size -= 1
  newest.task
}

fn Line.take_at(edit self, position: Int) -> Task {
  proved require 0 <= position < @places.size and @tree.leaves()[position] is not none
  spec rank = (old listed(@places, @tree.leaves(), position)).size
  claim (old self).waiters().get(rank)?.task == result
  claim @waiters() == (old self).waiters().without(rank)

  proof is_listed(@places, @tree.leaves(), position, @places.size)
  proof clearing_removes(@places, @tree.leaves(), position, @places.size)
  task = @places[position].task
  @tree.clear(position)
  @size -= 1
  while @front < @places.size and @tree.at(@front) is none {
    invariant 0 <= @front <= @places.size

    @front += 1
  }

  // A backlog has drained, so give back its memory.
  if @tree.capacity() > min_capacity and @size < @tree.capacity() / 8 { @close_gaps() }
  task
}

// Moves the tasks up to the front, and resizes the tree so that at least half of it is free. The
// joins that fill that half pay for the next call.
fn Line.close_gaps(edit self) {
  claim @waiters() == (old self).waiters() and @newest == old @newest
  claim @places.size < @tree.leaves().size

  var capacity = min_capacity
  while capacity < 2 * @size {
    invariant is_power_of_two(capacity) and capacity >= min_capacity

    capacity *= 2
  }

  spec places = @places
  spec leaves = @tree.leaves()
  spec lasts = @last_of_kind
  for at, place in @places {
    invariant @last_of_kind.size == lasts.size
    invariant every kind, last in @last_of_kind {
      last == no_position or (last == lasts[kind] and last >= at)
    }

    @last_of_kind[place.task.kind_number] = no_position
  }

  var indexes = List<Index>()
  indexes.reserve(@size)
  proof gaps_add_nothing(places, leaves, 0, @front)
  for position in @front..@places.size {
    invariant @places.size == places.size and @last_of_kind.size == lasts.size
    invariant indexes.size == listed(places, leaves, position).size
    invariant every later in position..places.size { @places[later] == places[later] }
    invariant every at, index in indexes {
      index.finishes() > 0
        and listed(places, leaves, position)[at] == Waiter { task: @places[at].task, index }
    }

    // With no leaves to count as gaps, the new chains skip nothing.
    invariant are_linked(@places, [], @last_of_kind, indexes.size)

    index = @tree.at(position) else continue
    @places[indexes.size] = linked(edit @last_of_kind, @places[position].task, indexes.size)
    indexes.push(index)
  }

  @places.truncate(indexes.size)
  if capacity < @tree.capacity() { @places.shrink_to_fit() }
  @tree = Tournament(capacity, indexes)
  @front = 0
  proof without_gaps(@places, @tree.leaves(), @places.size)
  prove listed(@places, @tree.leaves(), @places.size) == listed(places, leaves, places.size)
}
