// Lemmas about changes to marks.

part of changes

// A child's earlier siblings aren't around it, so only the marks in its own branch matter.
pub proof fn siblings_are_beside(
  nodes: [Node],
  marks: [Status?],
  others: [Status?],
  group: Int,
  child: Int,
) {
  require is_nested(nodes), 0 <= group < nodes.size, nodes[group].children.has(child)
  require every id in child..nodes[child].end { mark_of(marks, id) == mark_of(others, id) }
  claim every id in child..nodes[child].end {
    is_in_failure(nodes, marks, group + 1, id) == is_in_failure(nodes, others, child, id)
      and is_done(nodes, marks, group + 1, id) == is_done(nodes, others, child, id)
      and is_in_done_step(nodes, marks, group + 1, id) == is_in_done_step(nodes, others, child, id)
  }

  prove every earlier in group + 1..child { nodes[earlier].end <= child }

  prove every id in child..nodes[child].end {
    is_in_failure(nodes, marks, group + 1, id) == is_in_failure(nodes, others, child, id)
  }
}
