// Shows that every tree is nested.

part of tree

proof fn trees_are_nested(nodes: [Node]) {
  require is_tree(nodes)
  claim is_nested(nodes)

  prove every id in 0..nodes.size { encloses(nodes, id) } by {
    children_cover(nodes, id, nodes[id].children.size)
  }

  prove every id in 0..nodes.size { is_in_order(nodes, id) } by {
    children_in_order(nodes, id, nodes[id].children.size)
  }
}

proof fn children_in_order(nodes: [Node], id: Int, count: Int) {
  require is_branch(nodes, id), 0 <= count <= nodes[id].children.size
  require every each in 0..nodes.size { is_branch(nodes, each) }
  claim every later_at in 0..count {
    every at in 0..later_at {
      nodes[nodes[id].children[at]].end <= nodes[id].children[later_at]
    }
  }

  if count > 0 { children_in_order(nodes, id, count - 1) }
}

// The first `count` children of a node cover all the ids up to the next one.
proof fn children_cover(nodes: [Node], id: Int, count: Int) {
  require 0 <= id < nodes.size, 0 <= count <= nodes[id].children.size
  require every each in 0..nodes.size { is_branch(nodes, each) }
  claim every below in id + 1..(nodes[id].children.get(count) else nodes[id].end) {
    is_below(nodes, below, id)
  }

  decreases (nodes.size - id, count)

  if count > 0 {
    child = nodes[id].children[count - 1]
    children_cover(nodes, id, count - 1)
    children_cover(nodes, child, nodes[child].children.size)
  }
}
