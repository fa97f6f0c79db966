// A row of positions, each with an index or a gap, that knows where its highest index is. Ties go
// to the left.

import ./index { Index }

// The winner of a part of the tree.
pub data Node { index: Index, position: Int }

// It loses to every task, since a task always has some chance of finishing.
const gap = Node { index: Index(0, 1), position: -1 }

// The root is `nodes[1]`, node n has the children 2n and 2n + 1, and the second half of the list
// has a leaf for each position.
pub type Tournament { nodes: List<Node> }

// The indexes take the first positions, and the rest are gaps. `capacity` is a power of two.
pub fn Tournament.new(capacity: Int, indexes: [Index]) -> Tournament {
  var nodes = List.filled(2 * capacity, gap)
  for position, index in indexes { nodes[capacity + position] = Node { index, position } }
  for node in reverse 1..capacity { nodes[node] = winner(nodes[2 * node], nodes[2 * node + 1]) }
  Tournament { nodes }
}

pub fn Tournament.capacity(self) -> Int { @nodes.size / 2 }

// Returns none for a gap.
pub fn Tournament.at(self, position: Int) -> Index? {
  leaf = @nodes[@capacity() + position]
  if leaf.position < 0 { none } else { leaf.index }
}

// If there are only gaps, this has an index of 0 and no position.
pub fn Tournament.highest(self) -> Node { @nodes[1] }

// Fills a gap that has only gaps after it.
pub fn Tournament.enter(edit self, position: Int, index: Index) {
  // It's behind everyone, so it only climbs past those that it beats outright.
  var node = @capacity() + position
  while node >= 1 and index.beats(@nodes[node].index) {
    @nodes[node] = Node { index, position }
    node /= 2
  }
}

pub fn Tournament.set(edit self, position: Int, index: Index) {
  require index.finishes() > 0

  @set_leaf(position, Node { index, position })
}

pub fn Tournament.clear(edit self, position: Int) { @set_leaf(position, gap) }

// Changes a leaf, and replays its matches up to one that another task wins both before and after.
fn Tournament.set_leaf(edit self, position: Int, leaf: Node) {
  var node = @capacity() + position
  @nodes[node] = leaf
  while node > 1 {
    node /= 2
    won = winner(@nodes[2 * node], @nodes[2 * node + 1])
    if won.position != position and won.position == @nodes[node].position { break }
    @nodes[node] = won
  }
}

fn winner(left: Node, right: Node) -> Node {
  if right.index.beats(left.index) { right } else { left }
}
