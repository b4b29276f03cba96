// Walks down the tree, and gives each node that it reaches a mark.
//
// `visit`, `evaluate` and `visit_children` recurse on the game's stack, once for each level of the
// tree, and so may `reconsider`. A helper that's inlined in them adds to the stack at every level.
// hosts/rust/tests/deepest.rs fails if that comes within a tenth of README.md's figure.

part of progress

// A rehearsal asks whether a branch that failed could go differently now. It checks each condition
// afresh, and supposes that each action would end as it did before, unless that ending has lapsed.
// Simply running the branch again would cancel the villager's other work on every tick. The other
// two walks are real: one goes onward from where the villager is, and one begins a new try.
table Walk  | is_real: Bool {
  onward    | true
  new_try   | true
  rehearsal | false
}

// What a walk does at a node that it has reached.
type Move =
  // It stands as it did, and nothing in it is looked at.
  | pass(Status)
  // It's taken from what its job has kept.
  | recall
  // It's left undecided until the leftovers have been canceled.
  | wait
  // It has failed, and is tried again only if it could go differently.
  | revisit_failure
  // It's looked at just to see how it would go.
  | rehearse
  // It's begun or carried on, and may end.
  | pursue

// A real walk goes by the node's mark, and a rehearsal doesn't. Either way, a step that its job has
// kept comes from the job, unless a real walk finds it in the marks already.
inline fn Decision.move_at(self, id: Size, walk: Walk) -> Move {
  if walk is :rehearsal {
    return if @now.jobs.is_kept(id) { :recall } else { :rehearse }
  }

  match @now.marks[id] {
    some(:running) => :pursue
    some(:succeeded) => if @nodes[id].is_watched { :pursue } else { :pass(:succeeded) }
    some(:failed) => {
      // An action's failure fails its group even if it has lapsed. Only a fallback tries again.
      is_final = @nodes[id].kind is :action and not is_fallback_branch(@nodes, id)
      if @now.jobs.is_kept(id) {
        :recall
      } else if is_final {
        :pass(:failed)
      } else {
        :revisit_failure
      }
    }
    none => {
      // A kept step that isn't a guard asks nothing, so no leftover can change how it goes.
      must_wait = walk is :onward and @is_waiting() and @is_open(id)
      if must_wait { :wait } else if @now.jobs.is_kept(id) { :recall } else { :pursue }
    }
  }
}

// Gives a node its mark, and returns that.
fn Decision.visit(edit self, id: Size, walk: Walk) -> Status {
  proved require id < @nodes.size and @may_walk(id, @nodes[id].end, walk)
  claim @now.marks[id] == result
  claim @has_walked(old self, id, @nodes[id].end, walk)
  claim @keeps_done_steps(old self, id, @nodes[id].end, walk)
  claim @has_fresh_obstacles(old self, id, @nodes[id].end, walk)
  decreases (@nodes.size - id, 6)

  proof nothing_in(@nodes, @now.marks, id)
  match @move_at(id, walk) {
    :pass(status) => status
    :recall => @recall(id)
    :wait => @wait_at(id)
    :revisit_failure => @revisit_failure(id, walk)
    :rehearse => @evaluate(id, walk)
    :pursue => @pursue(id, walk)
  }
}

// Evaluates a node in a real walk, and deals with its ending if it has one.
inline fn Decision.pursue(edit self, id: Size, walk: Walk) -> Status {
  proved require walk.is_real and @may_evaluate(id, walk)
  claim @now.marks[id] == result
  claim @has_walked(old self, id, @nodes[id].end, walk)
  claim @keeps_done_steps(old self, id, @nodes[id].end, walk)
  claim @has_fresh_obstacles(old self, id, @nodes[id].end, walk)
  decreases (@nodes.size - id, 5)

  proof nothing_in(@nodes, @now.marks, id)
  was_under_way = @now.marks[id] is not none
  waits = @waits
  resets = @reset_jobs.size
  status = @evaluate(id, walk)

  // This comes first, since the rehearsal below goes by what has lapsed.
  if walk is :onward { @lapse_if_ruled_out(id, status) }

  match status {
    :running => {}
    :succeeded => @let_go(id, walk, has_waited: @waits > waits)
    :failed => {
      // A branch that was under way has failed with its done steps taken as read, and so has one
      // whose job has just forgotten its place. Before a fallback passes it over, it's looked at
      // afresh.
      was_partway = was_under_way or @reset_jobs.size > resets
      if was_partway and is_fallback_branch(@nodes, id) { return @revisit_failure(id, walk) }
    }
  }

  status
}

// Works out a node's mark from its action's ending, its condition or its children.
fn Decision.evaluate(edit self, id: Size, walk: Walk) -> Status {
  proved require @may_evaluate(id, walk)
  claim @now.marks[id] == result
  claim @has_walked(old self, id, @nodes[id].end, walk)
  claim @keeps_done_steps(old self, id, @nodes[id].end, walk)
  claim @has_fresh_obstacles(old self, id + 1, @nodes[id].end, walk)
  decreases (@nodes.size - id, 2)

  node = @nodes[id]
  status = match node.kind {
    :action if walk is :rehearsal and @lapses.has(id) => Status.running
    :action => @now.marks[id] else :running
    :test(test) => if @passes(test, node.name) { :succeeded } else { :failed }
    :group(group) if walk is :rehearsal and group is :parallel_all | :parallel_race => {
      @rehearse_parallel(id, group)
    }
    :group(group) => @visit_children(id, group, walk)
  }

  spec unmarked = @now.marks
  @now.marks[id] = status
  prove every child in node.children { mark_of(@now.marks, child) == mark_of(unmarked, child) }
  prove if @has_not_waited(old self) { is_settled(@nodes, @now.marks, id) }
  proof one_mark_changes(@nodes, unmarked, @now.marks, id)
  prove if @has_not_waited(old self) { @is_fresh(old self, id, @nodes[id].end, walk.is_real) }
  prove if walk.is_real {
    retries_start_over(@nodes, old @now.marks, @now.marks, id, @nodes[id].end)
  }

  if node.kind is :group(:job) { @update_job(id, walk) }
  status
}

// Visits a group's children in order until it stops at one, and returns how the group stands.
fn Decision.visit_children(edit self, id: Size, group: Group, walk: Walk) -> Status {
  proved require id < @nodes.size and @nodes[id].kind == :group(group)
  proved require @may_walk(id + 1, @nodes[id].end, walk)
  claim @has_walked(old self, id + 1, @nodes[id].end, walk)
  claim @keeps_done_steps(old self, id + 1, @nodes[id].end, walk)
  claim @has_fresh_obstacles(old self, id + 1, @nodes[id].end, walk)
  claim if @has_not_waited(old self) or result is not :running {
    stands_as(result, group, @nodes[id].children, @now.marks)
  }

  decreases (@nodes.size - id, 0)

  children = @nodes[id].children
  waits = @waits
  var status: Status = if group is :fallback { :failed } else { :succeeded }

  for at, child in children {
    spec next = children.get(at) else @nodes[id].end

    invariant @has_walked(old self, id + 1, next, walk)
    invariant @was_answered(old self)
    invariant @keeps_done_steps(old self, id + 1, next, walk)
    invariant @has_fresh_obstacles(old self, id + 1, next, walk)
    invariant @may_walk(next, @nodes[id].end, walk)
    invariant has_gone_past(group, children, at, status, @now.marks)

    spec before = self
    follows_a_wait = @waits > waits
    child_status = @visit(child, walk)
    proof one_more_child(old self, before, self, id, child, walk)

    if goes_on(group, child_status) {
      if child_status is :running { status = :running }
      continue
    }

    // This child speaks for the group, so nothing else in it may run.
    is_in_doubt = walk is :onward and may_be_overturned(group, child_status, follows_a_wait)
    spec visited = @now.marks
    if status is :running { @drop_earlier_children(id, at) }
    prove @has_walked(old self, id + 1, @nodes[child].end, walk)
    proof later_siblings_are_beside(@nodes, old @now.marks, @now.marks, id, at)
    @drop_later_children(id, at, is_in_doubt)
    proof child_speaks_for_group(group, children, at, child_status, visited, @now.marks)
    return if is_in_doubt and @waits > waits { :running } else { child_status }
  }

  status
}

// Whether leftovers in a group could overturn the ending that this child gives it. One in any
// branch of a parallel group may be why this one fails. And a race isn't won while an earlier
// branch is undecided.
fn may_be_overturned(group: Group, child: Status, follows_a_wait: Bool) -> Bool {
  group is :parallel_all | :parallel_race and (child is :failed or follows_a_wait)
}

// Forgets the children before this one that are still running.
fn Decision.drop_earlier_children(edit self, id: Size, at: Size) {
  proved require id < @nodes.size and at < @nodes[id].children.size
  proved require are_sound(@nodes, @now.marks, id + 1, @nodes[id].end)
  claim drops_earlier(@nodes, old @now.marks, @now.marks, id, at)

  for other_at, other in @nodes[id].children[..at] {
    invariant drops_earlier(@nodes, old @now.marks, @now.marks, id, other_at)

    spec before = @now.marks
    if @now.marks[other] == :running { forget(edit @now.marks, @nodes, other) }
    proof others_are_unaffected(@nodes, before, @now.marks, other)
    proof other_failures_stay(@nodes, before, @now.marks, id + 1, other)
  }
}

// Forgets all the children after this one.
fn Decision.drop_later_children(edit self, id: Size, at: Size, is_in_doubt: Bool) {
  proved require id < @nodes.size and at < @nodes[id].children.size

  spec top = (old @nodes)[(old @nodes)[id].children[at]].end

  proved require are_sound(@nodes, @now.marks, top, @nodes[id].end)
  proved require if is_in_doubt { agree_in(@now.marks, @entry.marks, top, @nodes[id].end) }
  claim @has_dropped(old self, top, @nodes[id].end, is_in_doubt)
  claim every each in id + 1..top {
    is_settled(@nodes, @now.marks, each) == is_settled(@nodes, old @now.marks, each)
  }

  decreases (@nodes.size - id - 1, 8)

  children = @nodes[id].children
  for other_at in at + 1..children.size {
    spec next = children.get(other_at) else @nodes[id].end

    invariant @has_dropped(old self, top, next, is_in_doubt)
    invariant are_sound(@nodes, @now.marks, next, @nodes[id].end)

    other = children[other_at]
    spec before = @now.marks
    proof done_steps_are_the_same(@nodes, old @now.marks, before, top, other)
    @drop_branch(other, is_in_doubt)
    proof others_are_unaffected(@nodes, before, @now.marks, other)
  }
}

// Forgets a branch that its group no longer wants. If that's in doubt, it first looks there for
// leftovers.
fn Decision.drop_branch(edit self, id: Size, is_in_doubt: Bool) {
  proved require id < @nodes.size and are_sound(@nodes, @now.marks, id, @nodes[id].end)
  proved require if is_in_doubt { agree_in(@now.marks, @entry.marks, id, @nodes[id].end) }
  claim @has_dropped(old self, id, @nodes[id].end, is_in_doubt)
  decreases (@nodes.size - id, 7)

  if is_in_doubt and @now.marks[id] == :running { _ = @visit(id, :onward) }
  forget(edit @now.marks, @nodes, id)
}

// Whether a group goes on to its next child. If it doesn't, it takes this child's status.
table goes_on(group: Group, child: Status) -> Bool {
  :sequence or :job | :succeeded             => true
  :fallback         | :failed                => true
  :parallel_all     | :succeeded or :running => true
  :parallel_race    | :running               => true
  _                 | _                      => false
}

fn is_fallback_branch(nodes: [Node], id: Size) -> Bool {
  nodes[id].parent is some(parent) and nodes[parent].kind is :group(:fallback)
}
