// Lemmas about marks.

part of marks

// Nothing runs in a branch that isn't running, and nothing is marked in one that has no mark.
pub proof fn nothing_below(nodes: [Node], marks: [Status?], branch: Int, id: Int) {
  require is_nested(nodes),
    marks.size == nodes.size,
    0 <= branch < nodes.size,
    branch <= id < nodes[branch].end
  require are_sound(nodes, marks, branch, nodes[branch].end)
  claim if marks[id] == :running { marks[branch] == :running }
  claim if marks[branch] is none { marks[id] is none }
  decreases id

  if id > branch and nodes[id].parent is some(parent) {
    nothing_below(nodes, marks, branch, parent)
  }
}

// The same, for every node in the branch.
pub proof fn nothing_in(nodes: [Node], marks: [Status?], branch: Int) {
  require is_nested(nodes), marks.size == nodes.size, 0 <= branch < nodes.size
  require are_sound(nodes, marks, branch, nodes[branch].end)
  claim every id in branch..nodes[branch].end {
    (if marks[id] == :running { marks[branch] == :running })
      and if marks[branch] is none { marks[id] is none }
  } by {
    nothing_below(nodes, marks, branch, id)
  }
}

pub proof fn parent_runs(nodes: [Node], marks: [Status?], id: Int) {
  require is_nested(nodes), 0 <= id < nodes.size, mark_of(marks, id) == :running
  require if nodes[id].parent is some(parent) { is_settled(nodes, marks, parent) }
  claim if nodes[id].parent is some(parent) { parent < id and mark_of(marks, parent) == :running }

  prove id == root or is_below(nodes, id, root)
}

// A change to one branch can unsettle only that branch and its parent.
pub proof fn others_are_unaffected(
  nodes: [Node],
  before: [Status?],
  after: [Status?],
  branch: Int,
) {
  require is_nested(nodes),
    0 <= branch < nodes.size,
    differ_only_in(before, after, branch, nodes[branch].end)
  claim every id in 0..nodes.size {
    branch <= id < nodes[branch].end
      or nodes[branch].parent == id
      or is_settled(nodes, after, id) == is_settled(nodes, before, id)
  } by {
    prove if not (branch <= id < nodes[branch].end or nodes[branch].parent == id) {
      every child in nodes[id].children { mark_of(after, child) == mark_of(before, child) }
    }
  }
}

pub proof fn one_mark_changes(nodes: [Node], before: [Status?], after: [Status?], changed: Int) {
  require is_nested(nodes),
    0 <= changed < nodes.size,
    differ_only_in(before, after, changed, changed + 1)
  claim every id in 0..nodes.size {
    id == changed
      or nodes[changed].parent == id
      or is_settled(nodes, after, id) == is_settled(nodes, before, id)
  } by {
    prove if not (id == changed or nodes[changed].parent == id) {
      every child in nodes[id].children { mark_of(after, child) == mark_of(before, child) }
    }
  }
}

// A branch that has ended is settled, and so is a copy of it.
pub proof fn copy_is_settled(nodes: [Node], ended: [Status?], copied: [Status?], branch: Int) {
  require is_nested(nodes), copied.size == nodes.size, 0 <= branch < nodes.size
  require mark_of(ended, branch) != :running, are_sound(nodes, ended, branch, nodes[branch].end)
  require agree_in(ended, copied, branch, nodes[branch].end)
  claim are_settled(nodes, copied, branch, nodes[branch].end)
  claim every id in branch..nodes[branch].end { copied[id] != :running }

  copy_is_sound(nodes, ended, copied, branch)
  prove every id in branch..nodes[branch].end { copied[id] != :running } by {
    nothing_below(nodes, copied, branch, id)
  }
}

pub proof fn copy_is_sound(nodes: [Node], marks: [Status?], copied: [Status?], branch: Int) {
  require is_nested(nodes), 0 <= branch < nodes.size
  require are_sound(nodes, marks, branch, nodes[branch].end)
  require agree_in(marks, copied, branch, nodes[branch].end)
  claim are_sound(nodes, copied, branch, nodes[branch].end)

  prove every id in branch..nodes[branch].end {
    is_settled(nodes, copied, id) == is_settled(nodes, marks, id)
  } by {
    prove every child in nodes[id].children { mark_of(copied, child) == mark_of(marks, child) }
  }
}

// A running branch can be given the marks of one that has ended, since its groups are running too.
pub proof fn ending_is_sound(
  nodes: [Node],
  before: [Status?],
  after: [Status?],
  ended: [Status?],
  branch: Int,
) {
  require is_nested(nodes), before.size == nodes.size, ended.size == nodes.size
  require 0 <= branch < nodes.size, before[branch] == :running, ended[branch] != :running
  require are_sound(nodes, before, root, nodes.size),
    are_sound(nodes, ended, branch, nodes[branch].end)
  require differ_only_in(before, after, branch, nodes[branch].end)
  require agree_in(ended, after, branch, nodes[branch].end)
  claim are_sound(nodes, after, root, nodes.size)
  claim every id in branch..nodes[branch].end { after[id] != :running } by {
    nothing_below(nodes, ended, branch, id)
  }

  prove branch == root or is_below(nodes, branch, root)
  prove if nodes[branch].parent is some(parent) { before[parent] == :running }
  prove every id in branch..nodes[branch].end { is_settled(nodes, after, id) } by {
    nothing_below(nodes, ended, branch, id)
    prove is_settled(nodes, ended, id)
    prove every child in nodes[id].children { mark_of(after, child) == mark_of(ended, child) }
  }

  others_are_unaffected(nodes, before, after, branch)
}

// Returns an action that's wanted in a running branch, which shows that there is one.
pub spec fn a_wanted_action(nodes: [Node], marks: [Status?], branch: Int) -> Int {
  claim if is_nested(nodes)
      and are_settled(nodes, marks, root, nodes.size)
      and 0 <= branch < nodes.size
      and mark_of(marks, branch) == :running {
    is_wanted(nodes, marks, result)
  }

  decreases max(nodes.size - branch, 0)

  node = nodes.get(branch) else return branch
  child = node.children.first_where(each => mark_of(marks, each) == :running) else return branch
  if child > branch { a_wanted_action(nodes, marks, child) } else { branch }
}

pub proof fn runs_if_it_wants(nodes: [Node], marks: [Status?]) {
  require is_nested(nodes), marks.size == nodes.size, are_settled(nodes, marks, root, nodes.size)
  claim (marks[root] == :running) == any id in 0..nodes.size { is_wanted(nodes, marks, id) }

  prove if marks[root] == :running { is_wanted(nodes, marks, a_wanted_action(nodes, marks, root)) }
  prove every id in 0..nodes.size {
    if marks[id] == :running { marks[root] == :running }
  } by {
    nothing_below(nodes, marks, root, id)
  }
}

pub proof fn wanted_may_run_together(nodes: [Node], marks: [Status?], a: Int, b: Int) {
  require is_nested(nodes), marks.size == nodes.size, are_settled(nodes, marks, root, nodes.size)
  claim if is_wanted(nodes, marks, a) and is_wanted(nodes, marks, b) {
    may_run_together(nodes, a, b)
  }

  prove every branch in 0..nodes.size {
    if is_wanted(nodes, marks, a) and is_in_branch(nodes, a, branch) { marks[branch] == :running }
  } by {
    nothing_below(nodes, marks, branch, a)
  }

  prove every branch in 0..nodes.size {
    if is_wanted(nodes, marks, b) and is_in_branch(nodes, b, branch) { marks[branch] == :running }
  } by {
    nothing_below(nodes, marks, branch, b)
  }
}
