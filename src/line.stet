// The ready tasks, in the order that they began to wait.
//
// A task joins at the back, and leaves a gap when it's taken. A tournament tree over the positions
// holds the highest index. Its ties go to the left, and so to the longer waiter.
//
// The task that joined last stays outside the tree until another joins. It's usually the one that
// just had a turn, and often still the highest, so it can go again for the cost of one comparison.

import ./index { Index }

const min_capacity = 8

// This is all that's known about a task. Its size isn't, so no decision can depend on that.
pub data Task { id: Int, kind_number: Int, service: Int, ready_since: Int }

// The places of one kind are linked from back to front, so that `reindex` can skip the other kinds.
// A link can lead to a gap, and one that's before the line's front ends the chain.
type Place { task: Task, previous_of_kind: Int }

const no_position = -1

type Newest { task: Task, index: Index }

// The winner of a part of the tree.
type Node { index: Index, position: Int }

// It loses to every task, since a task always has some chance of finishing.
const gap = Node { index: Index(0, 1), position: no_position }

// The root is `tree[1]`, node n has the children 2n and 2n + 1, and the second half of the tree has
// a leaf for each position. `front` is the first position that isn't a gap.
pub type Line {
  places: List<Place>,
  last_of_kind: List<Int>,
  tree: List<Node>,
  front: Int,
  newest: Newest?,
  pub readonly size: Size,
}

pub fn Line.new() -> Line {
  Line {
    places: [],
    last_of_kind: [],
    tree: List.filled(2 * min_capacity, gap),
    front: 0,
    newest: none,
    size: 0,
  }
}

pub fn Line.join(edit self, task: Task, index: Index) {
  require index.finishes() > 0

  if @newest is some(displaced) { @enter(displaced.task, displaced.index) }
  @newest = Newest { task, index }
  @size += 1
}

pub fn Line.longest_waiter(self) -> Task? { @places.get(@front)?.task else @newest?.task }

pub fn Line.take_longest_waiter(edit self) -> Task {
  require @size > 0

  if @front < @places.size { @take_at(@front) } else { @take_newest() }
}

pub fn Line.take_highest(edit self) -> Task {
  require @size > 0

  root = @tree[1]
  if @newest is some(newest) and newest.index.beats(root.index) { return @take_newest() }
  @take_at(root.position)
}

// Gives each task of one kind the index for its service. Nobody's place in the line changes.
pub fn Line.reindex(edit self, kind_number: Int, index_at: fn(Int) -> Index) {
  if edit @newest is some(newest) and newest.task.kind_number == kind_number {
    newest.index = index_at(newest.task.service)
  }

  var position = @last_of_kind.get(kind_number) else return
  while position >= @front {
    place = @places[position]
    if not @is_gap(position) {
      @set_leaf(position, Node { index: index_at(place.task.service), position })
    }

    position = place.previous_of_kind
  }
}

fn Line.capacity(self) -> Int { @tree.size / 2 }

fn Line.is_gap(self, position: Int) -> Bool { @tree[@capacity() + position].position < 0 }

// Gives a task the next position, and a leaf in the tree.
fn Line.enter(edit self, task: Task, index: Index) {
  if @places.size == @capacity() { @close_gaps() }
  newcomer = Node { index, position: @places.size }
  @last_of_kind.grow_to(task.kind_number + 1, no_position)
  @places.push(@linked(task, newcomer.position))

  // It's behind everyone, so it only climbs past those that it beats outright.
  var node = @capacity() + newcomer.position
  while node >= 1 and index.beats(@tree[node].index) {
    @tree[node] = newcomer
    node /= 2
  }
}

// Makes `position` the last of the task's kind, and returns the place to put there.
fn Line.linked(edit self, task: Task, position: Int) -> Place {
  Place { task, previous_of_kind: replace(edit @last_of_kind[task.kind_number], position) }
}

fn Line.take_newest(edit self) -> Task {
  newest = @newest.take() else panic("a task that isn't in the tree is the newest")
  @size -= 1
  newest.task
}

fn Line.take_at(edit self, position: Int) -> Task {
  task = @places[position].task
  @set_leaf(position, gap)
  @size -= 1
  while @front < @places.size and @is_gap(@front) { @front += 1 }

  // A backlog has drained, so give back its memory.
  if @capacity() > min_capacity and @size < @capacity() / 8 { @close_gaps() }
  task
}

// Changes a leaf, and replays its matches up to one that another task wins both before and after.
fn Line.set_leaf(edit self, position: Int, leaf: Node) {
  var node = @capacity() + position
  @tree[node] = leaf
  while node > 1 {
    node /= 2
    won = winner(@tree[2 * node], @tree[2 * node + 1])
    if won.position != position and won.position == @tree[node].position { break }
    @tree[node] = won
  }
}

fn winner(left: Node, right: Node) -> Node {
  if right.index.beats(left.index) { right } else { left }
}

// Moves the tasks up to the front, and resizes the tree so that at least half of it is free. The
// joins that fill that half pay for the next call.
fn Line.close_gaps(edit self) {
  var capacity = min_capacity
  while capacity < 2 * @size { capacity *= 2 }

  for place in @places { @last_of_kind[place.task.kind_number] = no_position }
  var tree = List.filled(2 * capacity, gap), kept = 0
  for position in @front..@places.size {
    if @is_gap(position) { continue }
    tree[capacity + kept] = Node { index: @tree[@capacity() + position].index, position: kept }
    @places[kept] = @linked(@places[position].task, kept)
    kept += 1
  }

  for node in reverse 1..capacity { tree[node] = winner(tree[2 * node], tree[2 * node + 1]) }
  @places.truncate(kept)
  if capacity < @capacity() { @places.shrink_to_fit() }
  @tree = tree
  @front = 0
}
