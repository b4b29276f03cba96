// Decides whether a branch that has failed gets a new try.

part of progress

// A new try stands only if it wants all that's still running in the branch. Otherwise the branch is
// reconsidered once the rest is canceled.
inline fn Decision.revisit_failure(edit self, id: Size, walk: Walk) -> Status {
  proved require id < @nodes.size
    and @is_open(id)
    and are_sound(@nodes, @now.marks, id, @nodes[id].end)
  proved require @now.marks[id] == :failed
  proved require if walk is :onward and @interim.marks[id] == :running {
    is_ending(@nodes, @entry.marks, @now.marks, id)
  }

  claim @follows(old self, id, @nodes[id].end)
  claim @keeps_fresh(old self, id, id, false)
  claim @may_wait(old self, walk)
  claim @now.marks[id] == result and are_sound(@nodes, @now.marks, id, @nodes[id].end)
  claim if @has_not_waited(old self) {
    are_settled(@nodes, @now.marks, id, @nodes[id].end)
      and @is_fresh(old self, id, @nodes[id].end, false)
  }

  claim retries_start_over(@nodes, old @now.marks, @now.marks, id, @nodes[id].end)
  claim any Decision.reconsider(_, branch) returned _ { branch == id }
  decreases (@nodes.size - id, 4)

  if not @is_at_work(id, walk) { return @reconsider(id) }

  if @interim.marks[id] == :running { @keep_ending(id) }
  waits = @waits
  status = @reconsider(id)
  @collect_leftovers(id)
  if @waits > waits { @wait_at(id) } else { status }
}

// Tries a branch that has failed again from its first step, if it could go differently now.
fn Decision.reconsider(edit self, id: Size) -> Status {
  proved require id < @nodes.size
    and @is_open(id)
    and are_sound(@nodes, @now.marks, id, @nodes[id].end)
  proved require @now.marks[id] == :failed
  claim @follows(old self, id, @nodes[id].end)
  claim @keeps_fresh(old self, id, id, false)
  claim @has_same_interim(old self)
  claim @now.marks[id] == result and are_settled(@nodes, @now.marks, id, @nodes[id].end)
  claim @is_fresh(old self, id, @nodes[id].end, false)

  // None of the branch's earlier work counts, unless it's in a part that still fails.
  claim retries_start_over(@nodes, old @now.marks, @now.marks, id, @nodes[id].end)
  decreases (@nodes.size - id, 3)

  loop {
    decreases (@nodes.size - @reset_jobs.size, @endings_in(id))
    invariant @follows(old self, id, @nodes[id].end)
    invariant @was_answered(old self)
    invariant @keeps_fresh(old self, id, id, false)
    invariant @has_same_interim(old self)
    invariant are_sound(@nodes, @now.marks, id, @nodes[id].end) and @is_open(id)

    endings = @endings_in(id)
    resets = @reset_jobs.size
    if @evaluate(id, :rehearsal) is not :failed {
      @start_over(id)
      status = @evaluate(id, :new_try)
      if status is not :failed { return status }
    }

    // A look depends only on the answers, the jobs' places and how the actions ended. If this one
    // has forgotten a place or an ending, another could go differently, and that mustn't wait for
    // the next decision.
    if @reset_jobs.size > resets { continue }
    if endings == 0 or @endings_in(id) >= endings { return :failed }
  }
}

// Counts the actions in a branch that are remembered to have succeeded or failed. It leaves out
// those in a job's kept steps, which a look may bring back.
fn Decision.endings_in(self, branch: Size) -> Size {
  var count = 0, kept_end = 0
  for at, mark in @now.marks[branch..@nodes[branch].end] {
    id = branch + at
    if mark is not some(:succeeded | :failed) or id < kept_end { continue }

    if mark == :succeeded and @now.jobs.is_kept(id) {
      kept_end = @nodes[id].end
    } else if @nodes[id].kind is :action {
      count += 1
    }
  }

  count
}

// A parallel group that its conditions would end starts nothing, whichever line comes first.
fn Decision.rehearse_parallel(edit self, id: Size, group: Group) -> Status {
  proved require id < @nodes.size and @nodes[id].kind == :group(group)
  proved require are_sound(@nodes, @now.marks, id, @nodes[id].end)
  claim @follows(old self, id, @nodes[id].end)
  claim @keeps_fresh(old self, id, id, false)
  claim @has_same_interim(old self)
  claim are_settled(@nodes, @now.marks, id + 1, @nodes[id].end)
  claim @is_fresh(old self, id + 1, @nodes[id].end, false)
  claim stands_as(result, group, @nodes[id].children, @now.marks)
  decreases (@nodes.size - id, 1)

  var given_up = List<Size>()
  if @endings_in(id) > 0 and @first_look(id, none, edit given_up) is not :running {
    forget(edit @now.marks, @nodes, id)
  }

  status = @visit_children(id, group, :rehearsal)

  // These have kept their places until now, so that both looks would take them from there.
  for job in given_up { @reset_job(job) }

  status
}

// A first look that gives up no job.
fn Decision.look_afresh(edit self, branch: Size) -> Status {
  proved require branch < @nodes.size
  claim @only_asks(old self)

  var given_up = List<Size>()
  @first_look(branch, none, edit given_up)
}

// Says how a branch would stand if it were begun afresh, before any action had started. It takes
// each job from its place, and adds those whose guards fail to `given_up`. `kept_guard` is
// the guard that the branch is in, if a job has kept that and the branch's group had passed there.
fn Decision.first_look(
  edit self,
  id: Size,
  kept_guard: Size?,
  edit given_up: List<Size>,
) -> Status {
  proved require id < @nodes.size and every job in given_up { job < @nodes.size }
  claim every job in given_up { job < @nodes.size }
  claim @follows(old self, id, id)
  claim @now.marks == old @now.marks and @has_same_interim(old self)
  decreases @nodes.size - id

  node = @nodes[id]
  had_succeeded = if kept_guard is some(guard) {
    @now.jobs.has_success(guard, id)
  } else {
    @now.jobs.is_kept(id)
  }

  if had_succeeded and not node.is_watched { return :succeeded }

  group = match node.kind {
    :action => return :running
    :test(test) => return if @passes(test, node.name) { :succeeded } else { :failed }
    :group(group) => group
  }

  guard_of_children: Size? = if had_succeeded { kept_guard else id } else { none }
  var status: Status = if group is :fallback { :failed } else { :succeeded }
  for child in node.children {
    child_status = @first_look(child, guard_of_children, edit given_up)
    if group is :job and @nodes[child].is_watched and child_status is :failed { given_up.push(id) }
    if not goes_on(group, child_status) { return child_status }
    if child_status is :running { status = :running }
  }

  status
}

// Takes back a branch's successes, since the villager has been doing something else since then.
// The parts that would still fail stay as they are, and the new try recalls a job's kept steps.
fn Decision.start_over(edit self, id: Size) {
  proved require id < @nodes.size and are_sound(@nodes, @now.marks, id, @nodes[id].end)
  claim @follows(old self, id, @nodes[id].end)
  claim @has_same_interim(old self)
  claim are_sound(@nodes, @now.marks, id, @nodes[id].end) and @answers == old @answers
  claim if (old @now.marks)[id] is some(:running | :succeeded) {
    @now.marks[id] is none | some(:running)
  }

  claim has_no_credit(@nodes, @now.marks, id, @nodes[id].end)
  decreases @nodes.size - id

  prove every below in id..@nodes[id].end {
    if @now.marks[id] is none { @now.marks[below] is none }
  } by {
    nothing_below(@nodes, @now.marks, id, below)
  }

  if @now.marks[id] is none or @now.marks[id] == :failed { return }
  if @now.jobs.is_kept(id) { return forget(edit @now.marks, @nodes, id) }

  @now.marks[id] = :running
  for at, child in @nodes[id].children {
    invariant has_no_credit(@nodes, @now.marks, id, @nodes[id].children.get(at) else @nodes[id].end)
    invariant @follows(old self, id, @nodes[id].end)
    invariant @has_same_interim(old self)
    invariant @now.marks[id] == :running
      and are_sound(@nodes, @now.marks, id, @nodes[id].end)
      and @answers == old @answers

    spec before = @now.marks
    @start_over(child)
    proof others_are_unaffected(@nodes, before, @now.marks, child)
  }
}
