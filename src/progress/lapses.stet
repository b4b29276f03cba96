// A rehearsal supposes that each action would end as it did before, unless that ending has lapsed.
// This works out which have, in the decision that follows an action's ending.

part of progress

type Lapses {
  // The actions whose latest ending still counts, but is no longer supposed to happen again.
  actions: BitSet = BitSet.new(),
  // An action whose ending the next decision has to follow up.
  just_ended: Size? = none,
}

fn Lapses.has(self, action: Size) -> Bool { @actions.has(action) }

// An action's new ending hasn't lapsed, whatever became of its last.
fn Lapses.note_ending(edit self, action: Size) {
  @actions.remove(action)
  @just_ended = action
}

fn Lapses.add(edit self, action: Size) { @actions.add(action) }

// Lets the endings of the actions from `start` up to `end` lapse. That's much quicker by sets than
// a line at a time.
fn Lapses.add_between(edit self, tree: Tree, start: Size, end: Size) {
  _ = @actions.add_range(start, end)
  @actions.retain_all(tree.action_ids)
}

// Lets all the endings in a node lapse, but for those in this branch or in a job's kept steps.
fn Lapses.add_beside(edit self, nodes: Nodes, jobs: Jobs, id: Size, branch: Size) {
  decreases nodes.size - id

  if id == branch or jobs.is_kept(id) { return }
  if nodes[id].kind is :action { @add(id) }
  for child in nodes[id].children { @add_beside(nodes, jobs, child, branch) }
}

// Follows up the action that has just ended, before the walk can change the marks around it.
fn Decision.follow_ending(edit self, tree: Tree) {
  claim @only_asks(old self)

  action = @lapses.just_ended else return
  if @now.marks[root] != :running { return }

  match @now.marks[action] {
    some(:succeeded) => @follow_success(tree, action)
    some(:failed) => @follow_failure(action)
    some(:running) | none => {}
  }
}

// Returns the lapses for the next decision. One that waits may not have got as far as a failure, so
// that's followed up again until a decision stands.
fn Decision.take_lapses(edit self) -> Lapses {
  Lapses {
    actions: replace(edit @lapses.actions, BitSet.new()),
    just_ended: if @is_waiting() { @failure?.action } else { none },
  }
}

// A success may have made an earlier branch pass, in a fallback that it completed. What ended after
// that branch lapses, so a bucket that she fetched is replaced like one that she began with.
fn Decision.follow_success(edit self, tree: Tree, action: Size) {
  proved require action < @nodes.size
  claim @only_asks(old self)

  var done = action
  while @nodes[done].parent is some(group) and @now.marks[group] == :succeeded {
    decreases done

    if @nodes[group].kind is :group(:fallback) and @first_to_pass(group, done) is some(earlier) {
      @lapses.add_between(tree, @nodes[earlier].end, @nodes[done].end)
    }

    done = group
  }
}

// Returns the first of a fallback's branches before `done` that has no action and would pass.
fn Decision.first_to_pass(edit self, fallback: Size, done: Size) -> Size? {
  proved require fallback < @nodes.size
  claim if result is some(branch) { branch < @nodes.size }
  claim @only_asks(old self)

  for branch in @nodes[fallback].children {
    if branch == done { break }
    if @nodes[branch..@nodes[branch].end].any(node => node.kind is :action) { continue }
    if @look_afresh(branch) is :succeeded { return branch }
  }

  none
}

// A failure that's being followed up, and the parallel groups around it that are ruled out.
type Failure { action: Size, ruled_out: List<RuledOut> }

// A parallel group, and the branch in which a `while` would end it.
type RuledOut { group: Size, branch: Size }

// What `ending_by_while` says of a node. It's there for speed. Each group around a failure holds
// the one that was looked at before, and going through that again would take time in proportion to
// the tree's depth times its size.
type KnownEnding { id: Size, ending: Status? }

// Finds the parallel groups around a failure that a `while` would end, if they were begun afresh.
// The walk may stop before it gets to that line, and the cancels may mend it before a rehearsal.
fn Decision.follow_failure(edit self, failure: Size) {
  proved require failure < @nodes.size
  claim @only_asks(old self)

  var ruled_out = List<RuledOut>()
  var id = failure, inner = KnownEnding { id: failure, ending: none }
  while @nodes[id].parent is some(group) {
    decreases id

    id = group
    :group(kind) = @nodes[group].kind else continue
    if kind is not :parallel_all | :parallel_race { continue }

    var ending: Status? = none
    for branch in @nodes[group].children {
      if @ending_by_while(branch, inner) is some(status) and not goes_on(kind, status) {
        ruled_out.push(RuledOut { group, branch })
        ending = status
        break
      }
    }

    inner = KnownEnding { id: group, ending }
  }

  @failure = Failure { action: failure, ruled_out }
}

// Says how a `while` that had passed, and that this decision would find false, would end a branch
// that was begun afresh. An `if` that has passed never does so, since what makes it false may be a
// bucket that she's holding in that very group.
fn Decision.ending_by_while(edit self, id: Size, known: KnownEnding) -> Status? {
  proved require id < @nodes.size
  claim @only_asks(old self)
  decreases @nodes.size - id

  if id == known.id { return known.ending }

  node = @nodes[id]
  is_asked = @now.marks[id] == :running or (@now.marks[id] == :succeeded and node.is_watched)
  if not is_asked { return none }

  group = match node.kind {
    :action => return none
    :test(test) => return if @passes(test, node.name) { none } else { :failed }
    :group(group) => group
  }

  is_parallel = group is :parallel_all | :parallel_race
  var ending: Status? = none
  for child in node.children {
    invariant @only_asks(old self) and @was_answered(old self)

    if @ending_by_while(child, known) is some(status) and @now.marks[child] != status {
      if not goes_on(group, status) { return status }
      if not is_parallel { ending = status }
    } else if not is_parallel {
      // It has to get to the `while`, and on from there to its end, without starting an action.
      if @now.marks[child] == :running { return none }
      if @now.marks[child] == :succeeded and @nodes[child].is_watched { continue }

      status = @look_afresh(child)
      if status is :running { return none }
      if not goes_on(group, status) and @now.marks[child] != :succeeded {
        return if ending is none { none } else { status }
      }
    }
  }

  ending
}

// Lets the endings in a group that's ruled out lapse, as the walk leaves it. That matches what she
// would forget if the `while` came first: all in the other branches, but for what jobs have kept.
fn Decision.lapse_if_ruled_out(edit self, group: Size, status: Status) {
  failure = @failure else return
  found = failure.ruled_out.first_where(each => each.group == group) else return

  // A group that's undecided may yet carry on, so it forgets no more than the failure.
  if status is :running and not @is_waiting() { return }
  @lapses.add(failure.action)
  if status is not :running { @lapses.add_beside(@nodes, @now.jobs, group, found.branch) }
}
