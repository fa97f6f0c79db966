// A row of positions, each with an index or a gap, that knows where its highest index is. Ties go
// to the left.

part proofs/tournament

import ./index { Index, indexes_are_ordered }

// The winner of a part of the tree.
pub data Node { index: Index, position: Int }

// It loses to every task, since a task always has some chance of finishing.
const gap = Node { index: Index(0, 1), position: -1 }

// The root is `nodes[1]`, node n has the children 2n and 2n + 1, and the second half of the list
// has a leaf for each position.
pub type Tournament { nodes: List<Node> }
  claim @nodes.size % 2 == 0 and is_power_of_two(@nodes.size / 2)
  claim has_leaves(@nodes)
  claim every node in 1..@nodes.size / 2 { is_played(@nodes, node) }

// What's at each position, where none is a gap.
pub spec fn Tournament.leaves(self) -> List<Index?> {
  opaque

  claim result.size == @nodes.size / 2
  claim every position in 0..result.size {
    result[position] == index_in(@nodes[@nodes.size / 2 + position])
  }

  @nodes[@nodes.size / 2..].map(leaf => index_in(leaf))
}

pub spec fn is_power_of_two(number: Int) -> Bool {
  claim if result { number >= 1 }

  if number <= 1 { number == 1 } else { number % 2 == 0 and is_power_of_two(number / 2) }
}

// The indexes take the first positions, and the rest are gaps.
pub fn Tournament.new(capacity: Int, indexes: [Index]) -> Tournament {
  proved require is_power_of_two(capacity) and indexes.size <= capacity
  proved require every index in indexes { index.finishes() > 0 }
  claim result.leaves().size == capacity
  claim every position, leaf in result.leaves() { leaf == indexes.get(position) }

  var nodes = List.filled(2 * capacity, gap)
  for position, index in indexes {
    invariant nodes.size == 2 * capacity
    invariant every at in capacity..2 * capacity {
      nodes[at]
        == if at < capacity + position {
          Node { index: indexes[at - capacity], position: at - capacity }
        } else {
          gap
        }
    }

    nodes[capacity + position] = Node { index, position }
  }

  spec unplayed = nodes
  for node in reverse 1..capacity {
    invariant nodes.size == 2 * capacity
    invariant every at in capacity..2 * capacity { nodes[at] == unplayed[at] }
    invariant every later in node..capacity { is_played(nodes, later) }

    nodes[node] = winner(nodes[2 * node], nodes[2 * node + 1])
  }

  Tournament { nodes }
}

pub fn Tournament.capacity(self) -> Int {
  claim result == @leaves().size and result >= 1

  @nodes.size / 2
}

// Returns none for a gap.
pub fn Tournament.at(self, position: Int) -> Index? {
  proved require 0 <= position < @leaves().size
  claim result == @leaves()[position]
  claim if result is some(index) { index.finishes() > 0 }

  leaf = @nodes[@capacity() + position]
  if leaf.position < 0 { none } else { leaf.index }
}

// If there are only gaps, this has an index of 0 and no position.
pub fn Tournament.highest(self) -> Node {
  claim if result.position < 0 {
    result.index.finishes() == 0 and every leaf in @leaves() { leaf is none }
  } else {
    result.position < @leaves().size and @leaves()[result.position] == result.index
  }

  claim every position, leaf in @leaves() {
    if leaf is some(other) {
      not other.beats(result.index) and if position < result.position { result.index.beats(other) }
    }
  }

  proof root_leads_level(@nodes, @nodes.size / 2)
  @nodes[1]
}

// Fills a gap that has only gaps after it.
pub fn Tournament.enter(edit self, position: Int, index: Index) {
  proved require 0 <= position < @leaves().size and index.finishes() > 0
  proved require every later in position..@leaves().size { @leaves()[later] is none }
  claim @leaves() == (old self).leaves().with_item_at(position, index)

  // It's behind everyone, so it only climbs past those that it beats outright.
  var node = @capacity() + position
  spec before = @nodes
  spec newcomer = Node { index, position }
  spec capacity = before.size / 2
  spec var level = capacity

  while node >= 1 and index.beats(@nodes[node].index) {
    invariant if node >= 1 {
      is_power_of_two(level) and level <= node < 2 * level and level <= capacity
    }

    invariant if node >= 1 {
      every at in node + 1..2 * level { before[at] == gap }
    }

    // The nodes that it has yet to reach are as they were.
    invariant every at in 1..=node { @nodes[at] == before[at] }
    invariant node == capacity + position or node < capacity
    invariant every at in capacity..before.size {
      @nodes[at]
        == if at == capacity + position and node < capacity { newcomer } else { before[at] }
    }

    // Only the match that it has climbed to can be out of date.
    invariant every at in 1..capacity { at == node or is_played(@nodes, at) }
    invariant if 1 <= node < capacity {
      winner(@nodes[2 * node], @nodes[2 * node + 1])
        == if index.beats(before[node].index) { newcomer } else { before[node] }
    }

    @nodes[node] = Node { index, position }
    proof if node > 1 {
      indexes_are_ordered(index, before[node].index, before[node - 1].index)

      // Everything to the right is a gap in the level above too, so a tie can't go the wrong way.
      prove every at in node / 2 + 1..level { before[at] == gap }
    }

    node /= 2
    spec level /= 2
  }
}

pub fn Tournament.set(edit self, position: Int, index: Index) {
  require index.finishes() > 0
  proved require 0 <= position < @leaves().size
  claim @leaves() == (old self).leaves().with_item_at(position, index)

  @set_leaf(position, Node { index, position })
}

pub fn Tournament.clear(edit self, position: Int) {
  proved require 0 <= position < @leaves().size
  claim @leaves() == (old self).leaves().with_item_at(position, none)

  @set_leaf(position, gap)
}

// Changes a leaf, and replays its matches up to one that another task wins both before and after.
fn Tournament.set_leaf(edit self, position: Int, leaf: Node) {
  proved require 0 <= position < @leaves().size and is_leaf(leaf, position)
  claim @leaves() == (old self).leaves().with_item_at(position, index_in(leaf))

  spec before = @nodes
  spec capacity = before.size / 2
  prove every at in 1..before.size { is_from_leaf(before, before[at]) } by {
    winner_is_from_leaf(before, at)
  }

  var node = @capacity() + position
  @nodes[node] = leaf
  while node > 1 {
    invariant every at in capacity..before.size {
      @nodes[at] == if at == capacity + position { leaf } else { before[at] }
    }

    invariant every at in 1..capacity { at == node / 2 or is_played(@nodes, at) }
    invariant every at in 1..before.size {
      @nodes[at].position == position or is_from_leaf(before, @nodes[at])
    }

    node /= 2
    won = winner(@nodes[2 * node], @nodes[2 * node + 1])
    if won.position != position and won.position == @nodes[node].position { break }
    @nodes[node] = won
  }
}

fn winner(left: Node, right: Node) -> Node {
  if right.index.beats(left.index) { right } else { left }
}
