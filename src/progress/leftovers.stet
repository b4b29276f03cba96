// Finds the actions that still run in work that has ended, and holds the walk back until they've
// been canceled.

part of progress

// Whether an action is in a step or a parallel branch that has succeeded.
fn Progress.is_in_succeeded_work(self, tree: Tree, action: Size) -> Bool {
  var id = action
  while tree.nodes[id].parent is some(parent) {
    decreases id

    if @position.marks[id] == :succeeded and is_step_or_parallel_branch(tree.nodes, id) {
      return true
    }

    id = parent
  }

  false
}

// These let go as soon as they succeed. A fallback's branch succeeds with its fallback.
fn is_step_or_parallel_branch(nodes: [Node], id: Size) -> Bool {
  nodes[id].parent is some(parent) and nodes[parent].kind is not :group(:fallback)
}

fn Decision.is_waiting(self) -> Bool { not @leftovers.is_empty() }

// Whether an action is running in a branch. What a new try leaves over is judged when it's
// complete.
fn Decision.is_at_work(self, branch: Size, walk: Walk) -> Bool {
  walk is :onward and @running.count_in(branch, @nodes[branch].end) > 0
}

// Has a node that has just succeeded let go of what still runs in it. A step or a parallel branch
// is done whatever its cancels change, and so is each group that it completes. `has_waited` says
// that it's such a group, with leftovers already found inside it.
fn Decision.let_go(edit self, id: Size, walk: Walk, has_waited: Bool) {
  proved require id < @nodes.size and are_sound(@nodes, @now.marks, id, @nodes[id].end)
  proved require if walk is :onward { is_ending(@nodes, @entry.marks, @now.marks, id) }
  claim @may_wait(old self, walk)

  has_just_succeeded = @interim.marks[id] == :running
  if has_just_succeeded
      and (is_step_or_parallel_branch(@nodes, id) or has_waited)
      and @is_at_work(id, walk) {
    @keep_ending(id)
    @collect_leftovers(id)
  }
}

// Copies a branch that has ended into the interim position, so that the cancels can't undo it.
fn Decision.keep_ending(edit self, branch: Size) {
  proved require branch < @nodes.size and are_sound(@nodes, @now.marks, branch, @nodes[branch].end)
  proved require @interim.marks[branch] == :running
    and is_ending(@nodes, @entry.marks, @now.marks, branch)
  claim @interim.marks[branch] != :running

  for id in branch..@nodes[branch].end {
    invariant differ_only_in(old @interim.marks, @interim.marks, branch, id)
      and agree_in(@now.marks, @interim.marks, branch, id)

    @interim.marks[id] = @now.marks[id]
  }

  proof ending_is_sound(@nodes, old @interim.marks, @interim.marks, @now.marks, branch)
  proof one_more_ending(
    @nodes,
    @entry.marks,
    old @interim.marks,
    @interim.marks,
    @now.marks,
    branch,
  )

  @interim.jobs.update_branch(@nodes, branch, @now.jobs)
  if @nodes[branch].parent is some(group) and @nodes[group].kind is :group(:job) {
    @interim.jobs.advance(@nodes, @interim.marks, group)
  }
}

// Adds the actions that are running in a branch that no longer wants them.
fn Decision.collect_leftovers(edit self, branch: Size) {
  proved require branch < @nodes.size and @interim.marks[branch] != :running
  claim @waits >= old @waits

  prove every id in branch..@nodes[branch].end { @interim.marks[id] != :running } by {
    nothing_below(@nodes, @interim.marks, branch, id)
  }

  for id in branch..@nodes[branch].end {
    invariant (@waits == 0) == @leftovers.is_empty() and @waits >= old @waits
    invariant are_left_over(@leftovers, @running, @interim.marks)

    if @running.has(id) and @now.marks[id] != :running {
      @leftovers.push(id)
      @waits += 1
    }
  }
}

// Leaves a branch undecided, so that its group neither goes on nor ends.
fn Decision.wait_at(edit self, branch: Size) -> Status {
  proved require branch < @nodes.size
    and @is_open(branch)
    and are_sound(@nodes, @now.marks, branch, @nodes[branch].end)
  proved require @is_waiting()
  claim @waits > old @waits
  claim differ_only_in(old @now.marks, @now.marks, branch, @nodes[branch].end)
  claim result is :running and @now.marks[branch] == result
  claim every id in branch + 1..@nodes[branch].end { @now.marks[id] is none }
  claim are_sound(@nodes, @now.marks, branch, @nodes[branch].end)

  forget(edit @now.marks, @nodes, branch)
  @now.marks[branch] = :running
  @waits += 1
  :running
}
