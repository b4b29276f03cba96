// A rehearsal supposes that each action would end as it did before, unless that ending has lapsed.
// This works out which have, in the decision that follows an action's ending.

part of progress

// A success may have made an earlier branch pass, in a fallback that it completed. What ended after
// that branch lapses, so a bucket that she fetched is replaced like one that she began with.
fn Decision.follow_success(edit self, action: Size) {
  proved require action < @nodes.size
  claim @only_asks(old self)

  var done = action
  while @nodes[done].parent is some(group) and @now.marks[group] == :succeeded {
    decreases done

    if @nodes[group].kind is :group(:fallback) and @first_to_pass(group, done) is some(earlier) {
      _ = @lapsed.add_range(@nodes[earlier].end, @nodes[done].end)
    }

    done = group
  }
}

// Returns the first of a fallback's branches before `done` that has no action and would pass.
fn Decision.first_to_pass(edit self, fallback: Size, done: Size) -> Size? {
  proved require fallback < @nodes.size
  claim if result is some(branch) { branch < @nodes.size }
  claim @only_asks(old self)

  for branch in @nodes[fallback].children {
    if branch == done { break }
    if @nodes[branch..@nodes[branch].end].any(node => node.kind is :action) { continue }
    if @look_afresh(branch) is :succeeded { return branch }
  }

  none
}

// A parallel group around a failure, and the branch in which a `while` would end it.
type RuledOut { group: Size, branch: Size, failure: Size }

// Finds the parallel groups around a failure that a `while` would end, if they were begun afresh.
// The walk may stop before it gets to that line, and the cancels may mend it before a rehearsal.
fn Decision.follow_failure(edit self, failure: Size) {
  proved require failure < @nodes.size
  claim @only_asks(old self)

  var id = failure, inner: (Size, Status?) = (failure, none)
  while @nodes[id].parent is some(group) {
    decreases id

    id = group
    :group(kind) = @nodes[group].kind else continue
    if kind is not :parallel_all | :parallel_race { continue }

    var ending: Status? = none
    for branch in @nodes[group].children {
      if @ending_by_while(branch, inner) is some(status) and not goes_on(kind, status) {
        @ruled_out.push(RuledOut { group, branch, failure })
        ending = status
        break
      }
    }

    inner = (group, ending)
  }
}

// Says how a `while` that had passed, and that this decision would find false, would end a branch
// that was begun afresh. An `if` that has passed never does so, since what makes it false may be a
// bucket that she's holding in that very group. `known` has a node whose answer is already known.
fn Decision.ending_by_while(edit self, id: Size, known: (Size, Status?)) -> Status? {
  proved require id < @nodes.size
  claim @only_asks(old self)
  decreases @nodes.size - id

  if id == known.0 { return known.1 }

  node = @nodes[id]
  is_asked = @now.marks[id] == :running or (@now.marks[id] == :succeeded and node.is_watched)
  if not is_asked { return none }

  group = match node.kind {
    :action => return none
    :test(test) => return if @passes(test, node.name) { none } else { :failed }
    :group(group) => group
  }

  is_parallel = group is :parallel_all | :parallel_race
  var ending: Status? = none
  for child in node.children {
    invariant @only_asks(old self) and @was_answered(old self)

    if @ending_by_while(child, known) is some(status) and @now.marks[child] != status {
      if not goes_on(group, status) { return status }
      if not is_parallel { ending = status }
    } else if not is_parallel {
      // It has to get to the `while`, and on from there to its end, without starting an action.
      if @now.marks[child] == :running { return none }
      if @now.marks[child] == :succeeded and @nodes[child].is_watched { continue }

      status = @look_afresh(child)
      if status is :running { return none }
      if not goes_on(group, status) and @now.marks[child] != :succeeded {
        return if ending is none { none } else { status }
      }
    }
  }

  ending
}

// Lets the endings in a group that's ruled out lapse, as the walk leaves it. That matches what she
// would forget if the `while` came first: all in the other branches, but for what jobs have kept.
fn Decision.leave(edit self, id: Size, status: Status) {
  found = @ruled_out.first_where(each => each.group == id) else return

  // A group that's undecided may yet carry on, so it forgets no more than the failure.
  if status is :running and @leftovers.is_empty() { return }
  @lapsed.add(found.failure)
  if status is :running { return }

  @lapse_beside(id, found.branch)
}

// Lets all the endings in a group lapse, but for those in this branch or in a job's kept steps.
fn Decision.lapse_beside(edit self, id: Size, branch: Size) {
  hint.no_inline()

  var skip_to = 0
  for below in id..@nodes[id].end {
    if below == branch or @now.jobs.is_kept(below) { skip_to = max(skip_to, @nodes[below].end) }

    if below >= skip_to { @lapsed.add(below) }
  }
}
