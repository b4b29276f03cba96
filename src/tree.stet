// A behavior tree, as villagers run it. It holds no progress, and never changes once it's read.

// Conditions are numbered, so that one that's on several lines can be asked just once.
pub data Test { condition: Size, expected: Bool }

pub type Group = sequence | fallback | parallel_all | parallel_race

pub type Kind = action | test(Test) | group(Group)

// A node's id is its position in the tree, which lists the nodes in the order they were written.
// So the root is 0, and the ids of a branch run from its own up to its `end`.
pub data Node {
  kind: Kind,
  // The action, the condition, or the group's label, which may be empty.
  name: Text,
  line: Int,
  parent: Size?,
  children: List<Size>,
  end: Size,
  // Whether it's looked at again after it has succeeded. That's so of a `while`, and of a group
  // that has a `while` and no action. Any other node stays done.
  is_watched: Bool,
}

// Children come after their parent, so every walk up or down the tree ends.
pub type Nodes = List<Node>
  where every id, node in it {
    node.children.all(child => id < child < it.size) and (node.parent else -1) < id
  }

// A behavior tree, which any number of villagers can share.
pub type Tree { pub readonly nodes: Frozen<Nodes>, pub readonly condition_count: Size }

pub const root = 0

pub fn Tree.new(take nodes: Nodes, condition_count: Size) -> Tree {
  Tree { nodes: Frozen.of(nodes), condition_count }
}
