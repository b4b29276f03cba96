// A behavior tree, as villagers run it. It holds no progress, and never changes once it's read.

part proofs/tree

import bitset { BitSet }

// Conditions are numbered, so that one that's on several lines can be asked just once.
pub data Test { condition: Size, expected: Bool }

// A job is a sequence that keeps its place.
pub type Group = sequence | job | fallback | parallel_all | parallel_race

pub type Kind = action | test(Test) | group(Group)

// A node's id is its position in the tree, which lists the nodes in the order they were written.
// So the root is 0, and the ids of a branch run from its own up to its `end`.
pub data Node {
  kind: Kind,
  // The action, the condition, or the group's label, which may be empty.
  name: Text,
  line: Int,
  parent: Size?,
  children: List<Size>,
  end: Size,
  // Whether it's looked at again after it has succeeded. That's so of a `while`, and of a group
  // that has a `while` and no action. Any other node stays done.
  is_watched: Bool,
  // Whether it's a `keep trying` line, whose action starts again when it fails.
  keeps_trying: Bool,
}

// Children come after their parent, so every walk up or down the tree ends.
pub type Nodes = List<Node>
  where every id, node in it {
    node.children.all(child => id < child < it.size) and (node.parent else -1) < id
  }

// A behavior tree, which any number of villagers can share.
pub type Tree {
  pub readonly nodes: Frozen<Nodes>,
  pub readonly action_ids: Frozen<BitSet>,
  pub readonly condition_count: Size,
}
  claim is_tree(@nodes) and is_nested(@nodes) and numbers_name_conditions(@nodes)

pub const root = 0

pub fn Tree.new(take nodes: Nodes, condition_count: Size) -> Tree {
  proved require is_tree(nodes) and numbers_name_conditions(nodes)

  var action_ids = BitSet.new()
  for id, node in nodes {
    if node.kind is :action { action_ids.add(id) }
  }

  proof trees_are_nested(nodes)
  Tree { nodes: Frozen.of(nodes), action_ids: Frozen.of(action_ids), condition_count }
}

pub spec fn is_tree(nodes: [Node]) -> Bool {
  opaque

  nodes.size > 0
    and nodes[root].parent is none
    and nodes[root].end == nodes.size
    and every id in 0..nodes.size { is_branch(nodes, id) and is_watched_rightly(nodes, id) }
}

// Whether just a group has children, and their branches follow it one after another, up to its end.
pub spec fn is_branch(nodes: [Node], id: Int) -> Bool {
  node = nodes.get(id) else return false
  id < node.end <= nodes.size
    and node.children.is_empty() == (node.kind is not :group(_))
    and (node.children.get(0) else node.end) == id + 1
    and every at, child in node.children {
      id < child < node.end
        and nodes[child].parent == id
        and nodes[child].end == (node.children.get(at + 1) else node.end)
    }
}

// Whether a node is watched just if its branch has a `while` and no action.
pub spec fn is_watched_rightly(nodes: [Node], id: Int) -> Bool {
  node = nodes.get(id) else return false
  has_while = any each in id..min(node.end, nodes.size) { is_while(nodes[each]) }
  has_action = any each in id..min(node.end, nodes.size) { nodes[each].kind is :action }
  node.is_watched == (has_while and not has_action)
}

pub spec fn is_while(node: Node) -> Bool { node.kind is :test(_) and node.is_watched }

// Whether lines that share a condition's number, and so its answer, are about the same condition.
pub spec fn numbers_name_conditions(nodes: [Node]) -> Bool {
  opaque

  every one in nodes {
    every other in nodes {
      if one.kind is :test(a) and other.kind is :test(b) and a.condition == b.condition {
        one.name == other.name
      }
    }
  }
}

pub spec fn is_in_branch(nodes: [Node], id: Int, branch: Int) -> Bool {
  nodes.get(branch) is some(node) and branch <= id < node.end
}

// Whether it's one of a fallback's branches.
pub spec fn is_alternative(nodes: [Node], id: Int) -> Bool {
  nodes.get(id) is some(node)
    and node.parent is some(parent)
    and nodes.get(parent) is some(group)
    and group.kind is :group(:fallback)
}

pub spec fn is_in_job(nodes: [Node], id: Int) -> Bool {
  opaque

  any job, node in nodes { node.kind is :group(:job) and job < id < node.end }
}

// Whether the paths to two nodes part only at a parallel group, if they part at all.
pub spec fn may_run_together(nodes: [Node], a: Int, b: Int) -> Bool {
  opaque

  every group in nodes {
    group.kind is :group(:parallel_all | :parallel_race) or every one in group.children {
      every other in group.children {
        if is_in_branch(nodes, a, one) and is_in_branch(nodes, b, other) { one == other }
      }
    }
  }
}

// What proofs about a walk need to know of a tree. It all follows from `is_tree`.
pub spec fn is_nested(nodes: [Node]) -> Bool {
  nodes.size > 0
    and nodes[root].parent is none
    and nodes[root].end == nodes.size
    and every id in 0..nodes.size {
      is_branch(nodes, id) and encloses(nodes, id) and is_in_order(nodes, id)
    }
}

// Whether the ids up to a node's end are those of its descendants.
pub spec fn encloses(nodes: [Node], id: Int) -> Bool {
  node = nodes.get(id) else return false
  every below in id + 1..node.end { is_below(nodes, below, id) }
}

pub spec fn is_below(nodes: [Node], below: Int, id: Int) -> Bool {
  0 <= id < below < nodes.size
    and nodes[below].end <= nodes[id].end
    and nodes[below].parent is some(parent)
    and id <= parent < below
    and nodes[parent].children.has(below)
}

pub spec fn is_in_order(nodes: [Node], id: Int) -> Bool {
  node = nodes.get(id) else return false
  every later_at, later in node.children {
    every at in 0..later_at {
      nodes.get(node.children[at]) is some(earlier) and earlier.end <= later
    }
  }
}
