// The ready tasks, in the order that they began to wait.
//
// A task joins at the back, and leaves a gap when it's taken. A tournament tree over the positions
// holds the highest index. Its ties go to the left, and so to the longer waiter.
//
// The task that joined last stays outside the tree until another joins. It's usually the one that
// just had a turn, and often still the highest, so it can go again for the cost of one comparison.

import ./index { Index }
import ./tournament { Tournament }

const min_capacity = 8

// This is all that's known about a task. Its size isn't, so no decision can depend on that.
pub data Task { id: Int, kind_number: Int, service: Int, ready_since: Int }

pub data Waiter { task: Task, index: Index }

// The places of one kind are linked from back to front, so that `reindex` can skip the other kinds.
// A link can lead to a gap, and one that's before the line's front ends the chain.
type Place { task: Task, previous_of_kind: Int }

const no_position = -1

// `front` is the first position that isn't a gap.
pub type Line {
  places: List<Place>,
  last_of_kind: List<Int>,
  tree: Tournament,
  front: Int,
  newest: Waiter?,
  pub readonly size: Size,
}

pub fn Line.new() -> Line {
  Line {
    places: [],
    last_of_kind: [],
    tree: Tournament(min_capacity, []),
    front: 0,
    newest: none,
    size: 0,
  }
}

pub fn Line.join(edit self, task: Task, index: Index) {
  require index.finishes() > 0

  if @newest is not none { @enter_newest() }
  @newest = Waiter { task, index }
  @size += 1
}

pub fn Line.longest_waiter(self) -> Task? { @places.get(@front)?.task else @newest?.task }

pub fn Line.take_longest_waiter(edit self) -> Task {
  require @size > 0

  if @front < @places.size { @take_at(@front) } else { @take_newest() }
}

pub fn Line.take_highest(edit self) -> Task {
  require @size > 0

  root = @tree.highest()
  if @newest is some(newest) and newest.index.beats(root.index) { return @take_newest() }
  @take_at(root.position)
}

// Gives each task of one kind the index for its service. Nobody's place in the line changes.
pub fn Line.reindex(edit self, kind_number: Int, index_at: fn(Int) -> Index) {
  if edit @newest is some(newest) and newest.task.kind_number == kind_number {
    newest.index = index_at(newest.task.service)
  }

  var position = @last_of_kind.get(kind_number) else return
  while position >= @front {
    place = @places[position]
    if @tree.at(position) is not none { @tree.set(position, index_at(place.task.service)) }
    position = place.previous_of_kind
  }
}

// Gives the newest task the next position, and a leaf in the tree.
fn Line.enter_newest(edit self) {
  if @places.size == @tree.capacity() { @close_gaps() }
  newest = @newest.take() else panic("there's a newest task")
  position = @places.size
  @last_of_kind.grow_to(newest.task.kind_number + 1, no_position)
  @places.push(linked(edit @last_of_kind, newest.task, position))
  @tree.enter(position, newest.index)
}

// Makes `position` the last of the task's kind, and returns the place to put there.
fn linked(edit last_of_kind: List<Int>, task: Task, position: Int) -> Place {
  Place { task, previous_of_kind: replace(edit last_of_kind[task.kind_number], position) }
}

fn Line.take_newest(edit self) -> Task {
  newest = @newest.take() else panic("a task that isn't in the tree is the newest")
  @size -= 1
  newest.task
}

fn Line.take_at(edit self, position: Int) -> Task {
  task = @places[position].task
  @tree.clear(position)
  @size -= 1
  while @front < @places.size and @tree.at(@front) is none { @front += 1 }

  // A backlog has drained, so give back its memory.
  if @tree.capacity() > min_capacity and @size < @tree.capacity() / 8 { @close_gaps() }
  task
}

// Moves the tasks up to the front, and resizes the tree so that at least half of it is free. The
// joins that fill that half pay for the next call.
fn Line.close_gaps(edit self) {
  var capacity = min_capacity
  while capacity < 2 * @size { capacity *= 2 }

  for place in @places { @last_of_kind[place.task.kind_number] = no_position }
  var indexes = List<Index>()
  indexes.reserve(@size)
  for position in @front..@places.size {
    index = @tree.at(position) else continue
    @places[indexes.size] = linked(edit @last_of_kind, @places[position].task, indexes.size)
    indexes.push(index)
  }

  @places.truncate(indexes.size)
  if capacity < @tree.capacity() { @places.shrink_to_fit() }
  @tree = Tournament(capacity, indexes)
  @front = 0
}
