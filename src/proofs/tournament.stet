// Why the root of a tournament is its first highest leaf.

part of tournament

spec fn index_in(leaf: Node) -> Index? {
  if leaf.position < 0 { none } else { leaf.index }
}

spec fn is_leaf(leaf: Node, position: Int) -> Bool {
  leaf == gap or (leaf.position == position and leaf.index.finishes() > 0)
}

spec fn has_leaves(nodes: [Node]) -> Bool {
  every at in nodes.size / 2..nodes.size { is_leaf(nodes[at], at - nodes.size / 2) }
}

// The node holds the winner of its two children.
spec fn is_played(nodes: [Node], node: Int) -> Bool {
  1 <= node
    and 2 * node + 1 < nodes.size
    and nodes[node] == winner(nodes[2 * node], nodes[2 * node + 1])
}

spec fn is_from_leaf(nodes: [Node], node: Node) -> Bool {
  node == gap
    or (0 <= node.position < nodes.size / 2 and node == nodes[nodes.size / 2 + node.position])
}

// So two nodes with the same position have the same index.
proof fn winner_is_from_leaf(nodes: [Node], node: Int) {
  require nodes.size % 2 == 0, has_leaves(nodes), 1 <= node < nodes.size
  require every at in 1..nodes.size / 2 { is_played(nodes, at) }
  decreases nodes.size - node
  claim is_from_leaf(nodes, nodes[node])

  if node < nodes.size / 2 {
    winner_is_from_leaf(nodes, 2 * node)
    winner_is_from_leaf(nodes, 2 * node + 1)
  }
}

// Follows the root's winner down to the level of the nodes from `level` up to `2 * level`.
spec fn root_in_level(nodes: [Node], level: Int) -> Int {
  if level <= 1 { return 1 }
  parent = root_in_level(nodes, level / 2)
  if nodes.get(2 * parent) == nodes.get(1) { 2 * parent } else { 2 * parent + 1 }
}

// At every level, nothing beats the root's winner, and it beats all that's to its left.
proof fn root_leads_level(nodes: [Node], level: Int) {
  require is_power_of_two(level), 2 * level <= nodes.size
  require every at in 1..nodes.size / 2 { is_played(nodes, at) }
  decreases level

  spec leader = root_in_level(nodes, level)
  claim level <= leader < 2 * level and nodes[leader] == nodes[1]
  claim every at in level..2 * level { not nodes[at].index.beats(nodes[1].index) }
  claim every at in level..leader { nodes[1].index.beats(nodes[at].index) }

  if level > 1 {
    root_leads_level(nodes, level / 2)
    prove every at in level..2 * level {
      not nodes[at].index.beats(nodes[1].index)
        and if at < leader { nodes[1].index.beats(nodes[at].index) }
    } by {
      prove not nodes[at].index.beats(nodes[at / 2].index)
    }
  }
}
