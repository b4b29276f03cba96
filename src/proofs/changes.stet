// Lemmas about changes to marks.

part of changes

// A child's earlier siblings aren't around it, so only the marks in its own branch matter.
pub proof fn siblings_are_beside(
  nodes: [Node],
  marks: [Status?],
  others: [Status?],
  group: Int,
  child: Int,
) {
  require is_nested(nodes), 0 <= group < nodes.size, nodes[group].children.has(child)
  require every id in child..nodes[child].end { mark_of(marks, id) == mark_of(others, id) }
  claim every id in child..nodes[child].end {
    is_in_failure(nodes, marks, group + 1, id) == is_in_failure(nodes, others, child, id)
      and is_done(nodes, marks, group + 1, id) == is_done(nodes, others, child, id)
      and is_in_done_step(nodes, marks, group + 1, id) == is_in_done_step(nodes, others, child, id)
  }

  prove every earlier in group + 1..child { nodes[earlier].end <= child }

  prove every id in child..nodes[child].end {
    is_in_failure(nodes, marks, group + 1, id) == is_in_failure(nodes, others, child, id)
  }
}

// Nor is a child, or any before it, around the nodes that come after it.
pub proof fn later_siblings_are_beside(
  nodes: [Node],
  marks: [Status?],
  others: [Status?],
  group: Int,
  at: Int,
) {
  require is_nested(nodes), 0 <= group < nodes.size, 0 <= at < nodes[group].children.size

  spec top = nodes[nodes[group].children[at]].end

  require agree_in(marks, others, top, nodes[group].end)

  claim every id in top..nodes[group].end {
    is_in_done_step(nodes, marks, group + 1, id) == is_in_done_step(nodes, others, top, id)
  }

  prove every earlier in group + 1..top { nodes[earlier].end <= top }
  prove every id in top..nodes[group].end {
    is_in_failure(nodes, marks, group + 1, id) == is_in_failure(nodes, others, top, id)
  }
}

pub proof fn done_steps_are_the_same(
  nodes: [Node],
  marks: [Status?],
  others: [Status?],
  top: Int,
  branch: Int,
) {
  require is_nested(nodes), 0 <= top <= branch < nodes.size
  require every earlier in top..branch { nodes[earlier].end <= branch }
  require agree_in(marks, others, branch, nodes[branch].end)
  claim every id in branch..nodes[branch].end {
    is_in_done_step(nodes, marks, top, id) == is_in_done_step(nodes, others, branch, id)
  }

  prove every id in branch..nodes[branch].end {
    is_in_failure(nodes, marks, top, id) == is_in_failure(nodes, others, branch, id)
  }
}

// A change to one branch takes nothing outside it out of a failure.
pub proof fn other_failures_stay(
  nodes: [Node],
  before: [Status?],
  after: [Status?],
  top: Int,
  branch: Int,
) {
  require is_nested(nodes), 0 <= branch < nodes.size
  require differ_only_in(before, after, branch, nodes[branch].end)
  claim every id in 0..nodes.size {
    if is_in_failure(nodes, before, top, id) {
      branch <= id < nodes[branch].end or is_in_failure(nodes, after, top, id)
    }
  }
}

// A decision's interim position begins this way.
pub proof fn no_change_adds_nothing(nodes: [Node], marks: [Status?]) {
  require are_sound(nodes, marks, root, nodes.size)
  claim adds_only_endings(nodes, marks, marks)
}

// Marks that only add endings still do once a running branch has been given one.
pub proof fn one_more_ending(
  nodes: [Node],
  entry: [Status?],
  before: [Status?],
  after: [Status?],
  ended: [Status?],
  branch: Int,
) {
  require is_nested(nodes), before.size == nodes.size, 0 <= branch < nodes.size
  require adds_only_endings(nodes, entry, before), before[branch] == :running
  require is_ending(nodes, entry, ended, branch), are_sound(nodes, after, root, nodes.size)
  require differ_only_in(before, after, branch, nodes[branch].end)
  require agree_in(ended, after, branch, nodes[branch].end)
  require every id in branch..nodes[branch].end { after[id] != :running }
  claim adds_only_endings(nodes, entry, after)

  end = nodes[branch].end
  prove every id in root..nodes.size {
    if not (branch <= id < end) and is_in_new_ending(nodes, entry, before, id) {
      is_in_new_ending(nodes, entry, after, id)
    }
  }

  prove every id in root..nodes.size {
    if not (branch <= id < end) and is_in_failure(nodes, before, root, id) {
      is_in_failure(nodes, after, root, id)
    }
  }

  // The groups around the branch are running, so any failure that matters is inside it.
  prove every above in root..branch {
    if is_in_branch(nodes, branch, above) { before[above] == :running }
  } by {
    nothing_below(nodes, before, above, branch)
  }

  prove every id in branch..end {
    if is_in_failure(nodes, entry, root, id) { is_in_failure(nodes, entry, branch, id) }
  }

  prove every id in branch..end {
    if is_in_failure(nodes, ended, branch, id) { is_in_failure(nodes, after, root, id) }
  }
}
