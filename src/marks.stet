// Says what the marks of a villager's progress have to be like, for claims. It follows the table of
// groups in README.md, and calls none of the code that makes a decision.

part proofs/marks

import ./tree { Group, Node, is_below, is_in_branch, is_nested, may_run_together, root }
import ./world { Status }

// Whether a group's children give it this status.
pub spec fn stands_as(status: Status, group: Group, children: [Size], marks: [Status?]) -> Bool {
  is_any = any child in children { mark_of(marks, child) == status }
  is_each = every child in children { mark_of(marks, child) == status }
  is_idle = every child in children { mark_of(marks, child) != :running }

  match (status, group) {
    (:running, :sequence | :job) => runs_one(children, marks, :succeeded)
    (:running, :fallback) => runs_one(children, marks, :failed)
    (:running, :parallel_all) => {
      is_any and every child in children { mark_of(marks, child) is some(:running | :succeeded) }
    }
    (:running, :parallel_race) => is_any and is_each
    (:succeeded, :sequence | :job | :parallel_all) | (:failed, :fallback) => is_each
    else => is_any and is_idle
  }
}

// Whether one child is running, each before it has this mark, and none after it has been reached.
pub spec fn runs_one(children: [Size], marks: [Status?], earlier: Status) -> Bool {
  any current in children {
    mark_of(marks, current) == :running and every other in children {
      (if other < current { mark_of(marks, other) == earlier })
        and (if other > current { mark_of(marks, other) is none })
    }
  }
}

pub spec fn mark_of(marks: [Status?], id: Int) -> Status? {
  if 0 <= id < marks.size { marks[id] } else { none }
}

// Whether a node's mark is the one that its children give it. A condition never runs.
pub spec fn is_settled(nodes: [Node], marks: [Status?], id: Int) -> Bool {
  node = nodes.get(id) else return false
  status = mark_of(marks, id)
    else return every child in node.children { mark_of(marks, child) is none }
  match node.kind {
    :action => true
    :test(_) => status != :running
    :group(group) => stands_as(status, group, node.children, marks)
  }
}

// What a decision leaves, in the nodes from `start` up to `end`.
pub spec fn are_settled(nodes: [Node], marks: [Status?], start: Int, end: Int) -> Bool {
  every id in start..end { is_settled(nodes, marks, id) }
}

// What a decision starts from. A running group may not have heard yet that an action in it ended.
pub spec fn are_sound(nodes: [Node], marks: [Status?], start: Int, end: Int) -> Bool {
  every id in start..end {
    mark_of(marks, id) == :running or is_settled(nodes, marks, id)
  }
}

pub spec fn is_wanted(nodes: [Node], marks: [Status?], id: Int) -> Bool {
  nodes.get(id) is some(node) and node.kind is :action and mark_of(marks, id) == :running
}

// Whether it's a running group that needs all of its children, and one of them hasn't succeeded.
pub spec fn has_more_to_do(nodes: [Node], marks: [Status?], id: Int) -> Bool {
  node = nodes.get(id) else return false
  mark_of(marks, id) == :running
    and node.kind is :group(:sequence | :job | :parallel_all)
    and any child in node.children { mark_of(marks, child) != :succeeded }
}

pub spec fn differ_only_in(before: [Status?], after: [Status?], start: Int, end: Int) -> Bool {
  before.size == after.size
    and every id in 0..after.size { start <= id < end or after[id] == before[id] }
}

pub spec fn agree_in(one: [Status?], other: [Status?], start: Int, end: Int) -> Bool {
  every id in start..end { mark_of(one, id) == mark_of(other, id) }
}
