// Walks down the tree, and gives each node that it reaches a mark.

part of progress

// A rehearsal asks whether a branch that failed could go differently now. It checks each condition
// afresh, and supposes that each action would end as it did before, unless that ending has lapsed.
// Simply running the branch again would cancel the villager's other work on every tick. The other
// two walks are real: one goes onward from the villager's place, and one begins a new try.
table Walk  | is_real: Bool {
  onward    | true
  new_try   | true
  rehearsal | false
}

fn Decision.visit(edit self, id: Size, walk: Walk) -> Status {
  proved require id < @nodes.size and are_sound(@nodes, @now.marks, id, @nodes[id].end)
  proved require if walk is :onward { agree_in(@now.marks, @entry.marks, id, @nodes[id].end) }
  claim @follows(old self, id, @nodes[id].end)
  claim @keeps_fresh(old self, id, @nodes[id].end, walk.is_real)
  claim @was_answered(old self)
  claim @may_wait(old self, walk)
  claim @now.marks[id] == result and are_sound(@nodes, @now.marks, id, @nodes[id].end)
  claim if @has_not_waited(old self) {
    are_settled(@nodes, @now.marks, id, @nodes[id].end)
      and @is_fresh(old self, id, @nodes[id].end, walk.is_real)
  }

  claim if walk.is_real {
    stay_done(@nodes, old @now.marks, @now.marks, id, @nodes[id].end)
  }

  claim if walk.is_real {
    retries_start_over(@nodes, old @now.marks, @now.marks, id, @nodes[id].end)
  }

  claim if walk.is_real and @has_not_waited(old self) {
    obstacles_are_fresh(@nodes, old @now.marks, @now.marks, @answers, id, @nodes[id].end)
  }

  claim before World.check(villager, _) { villager == old @villager }
  decreases (@nodes.size - id, 5)

  prove every below in id..@nodes[id].end {
    (if @now.marks[below] == :running { @now.marks[id] == :running })
      and if @now.marks[id] is none { @now.marks[below] is none }
  } by {
    nothing_below(@nodes, @now.marks, id, below)
  }

  // A job that's under way has the marks of the steps before its place already. A guard that it has
  // kept after its place has to wait like any other step.
  mark = @now.marks[id]
  if @now.jobs.is_kept(id) and (walk is :rehearsal or mark is none | some(:failed)) {
    must_wait = mark is none and walk is :onward and @is_waiting() and @nodes[id].is_watched
    return if must_wait { @wait_at(id) } else { @recall(id) }
  }

  if walk is :rehearsal { return @evaluate(id, walk) }

  if mark == :succeeded and not @nodes[id].is_watched { return :succeeded }
  if mark == :failed {
    // An action's failure fails its group even if it has lapsed. Only a fallback tries again.
    if @nodes[id].kind is :action and not @is_fallback_branch(id) { return :failed }
    return @revisit_failure(id, walk)
  }

  if mark is none and walk is :onward and @is_waiting() { return @wait_at(id) }

  waits = @waits
  resets = @reset_jobs.size
  status = @evaluate(id, walk)
  if walk is :onward { @leave(id, status) }
  prove if walk is :onward {
    retries_start_over(@nodes, @entry.marks, @now.marks, id, @nodes[id].end)
  }

  prove if walk is :onward { agree_in(old @now.marks, @entry.marks, id, @nodes[id].end) }

  // A branch that was under way has failed with its done steps taken as read, and so has one whose
  // job has just forgotten its place. Before a fallback passes it over, it's looked at afresh.
  was_partway = mark is not none or @reset_jobs.size > resets
  if status is :failed and was_partway and @is_fallback_branch(id) {
    return @revisit_failure(id, walk)
  }

  // A step is done whatever its cancels change, and so is each group that it completes.
  has_just_succeeded = status is :succeeded and @interim.marks[id] == :running
  if has_just_succeeded and (is_step(@nodes, id) or @waits > waits) and @is_at_work(id, walk) {
    @keep_ending(id)
    @collect_leftovers(id)
  }

  status
}

fn Decision.evaluate(edit self, id: Size, walk: Walk) -> Status {
  proved require @is_open(id) and are_sound(@nodes, @now.marks, id, @nodes[id].end)
  proved require if walk is :onward { agree_in(@now.marks, @entry.marks, id, @nodes[id].end) }
  proved require if walk.is_real {
    @now.marks[id] != :failed and (@now.marks[id] != :succeeded or @nodes[id].is_watched)
  }

  claim @follows(old self, id, @nodes[id].end)
  claim @keeps_fresh(old self, id, @nodes[id].end, walk.is_real)
  claim @was_answered(old self)
  claim @may_wait(old self, walk)
  claim @now.marks[id] == result and are_sound(@nodes, @now.marks, id, @nodes[id].end)
  claim if @has_not_waited(old self) {
    are_settled(@nodes, @now.marks, id, @nodes[id].end)
      and @is_fresh(old self, id, @nodes[id].end, walk.is_real)
  }

  claim if walk.is_real {
    stay_done(@nodes, old @now.marks, @now.marks, id, @nodes[id].end)
  }

  claim if walk.is_real {
    retries_start_over(@nodes, old @now.marks, @now.marks, id, @nodes[id].end)
  }

  claim if walk.is_real and @has_not_waited(old self) {
    obstacles_are_fresh(@nodes, old @now.marks, @now.marks, @answers, id + 1, @nodes[id].end)
  }

  claim before World.check(villager, _) { villager == old @villager }
  decreases (@nodes.size - id, 2)

  node = @nodes[id]
  status = match node.kind {
    :action if walk is :rehearsal and @lapsed.has(id) => Status.running
    :action => @now.marks[id] else :running
    :test(test) => if @passes(test, node.name) { :succeeded } else { :failed }
    :group(group) if walk is :rehearsal and group is :parallel_all | :parallel_race => {
      @rehearse_parallel(id, group)
    }
    :group(group) => @visit_children(id, group, walk)
  }

  spec unmarked = @now.marks
  @now.marks[id] = status
  prove every child in node.children { mark_of(@now.marks, child) == mark_of(unmarked, child) }
  prove if @has_not_waited(old self) { is_settled(@nodes, @now.marks, id) }
  proof one_mark_changes(@nodes, unmarked, @now.marks, id)
  if node.kind is :group(:job) { @update_job(id, walk) }
  status
}

fn Decision.visit_children(edit self, id: Size, group: Group, walk: Walk) -> Status {
  proved require id < @nodes.size and @nodes[id].kind == :group(group)
  proved require are_sound(@nodes, @now.marks, id + 1, @nodes[id].end)
  proved require if walk is :onward { agree_in(@now.marks, @entry.marks, id + 1, @nodes[id].end) }
  claim @follows(old self, id + 1, @nodes[id].end)
  claim @keeps_fresh(old self, id + 1, @nodes[id].end, walk.is_real)
  claim @was_answered(old self)
  claim @may_wait(old self, walk)
  claim are_sound(@nodes, @now.marks, id + 1, @nodes[id].end)
  claim if @has_not_waited(old self) {
    are_settled(@nodes, @now.marks, id + 1, @nodes[id].end)
      and @is_fresh(old self, id + 1, @nodes[id].end, walk.is_real)
  }

  claim if walk.is_real {
    stay_done(@nodes, old @now.marks, @now.marks, id + 1, @nodes[id].end)
  }

  claim if walk.is_real {
    retries_start_over(@nodes, old @now.marks, @now.marks, id + 1, @nodes[id].end)
  }

  claim if walk.is_real and @has_not_waited(old self) {
    obstacles_are_fresh(@nodes, old @now.marks, @now.marks, @answers, id + 1, @nodes[id].end)
  }

  claim if @has_not_waited(old self) or result is not :running {
    stands_as(result, group, @nodes[id].children, @now.marks)
  }

  claim before World.check(villager, _) { villager == old @villager }
  decreases (@nodes.size - id, 0)

  children = @nodes[id].children
  waits = @waits
  var status: Status = if group is :fallback { :failed } else { :succeeded }

  for at, child in children {
    spec next = children.get(at) else @nodes[id].end

    invariant @follows(old self, id + 1, next)
    invariant @was_answered(old self)
    invariant @keeps_fresh(old self, id + 1, next, walk.is_real)
    invariant @may_wait(old self, walk)
    invariant if walk is :onward { agree_in(@now.marks, @entry.marks, next, @nodes[id].end) }
    invariant if @has_not_waited(old self) {
      are_settled(@nodes, @now.marks, id + 1, next)
        and @is_fresh(old self, id + 1, next, walk.is_real)
    }

    invariant if walk.is_real { stay_done(@nodes, old @now.marks, @now.marks, id + 1, next) }
    invariant if walk.is_real {
      retries_start_over(@nodes, old @now.marks, @now.marks, id + 1, next)
    }

    invariant if walk.is_real and @has_not_waited(old self) {
      obstacles_are_fresh(@nodes, old @now.marks, @now.marks, @answers, id + 1, next)
    }

    invariant are_sound(@nodes, @now.marks, id + 1, @nodes[id].end)
    invariant every i in 0..at {
      @now.marks[children[i]] is some(mark) and goes_on(group, mark)
    }

    invariant (status is :running) == any i in 0..at { @now.marks[children[i]] == :running }
    invariant status is :running or status == if group is :fallback { :failed } else { :succeeded }

    spec before = @now.marks
    proof siblings_are_beside(@nodes, old @now.marks, before, id, child)
    follows_a_wait = @waits > waits
    child_status = @visit(child, walk)
    prove differ_only_in(before, @now.marks, child, @nodes[child].end)
    proof others_are_unaffected(@nodes, before, @now.marks, child)
    proof siblings_are_beside(@nodes, @now.marks, @now.marks, id, child)
    prove @keeps_fresh(old self, id + 1, @nodes[child].end, walk.is_real)
    prove if @has_not_waited(old self) {
      @is_fresh(old self, id + 1, @nodes[child].end, walk.is_real)
    }

    if child_status is :running { status = :running }
    if goes_on(group, child_status) { continue }

    // A leftover in any branch of a parallel group may be why this one fails. And a race isn't won
    // while an earlier branch is undecided.
    is_in_doubt = walk is :onward
      and group is :parallel_all | :parallel_race
      and (child_status is :failed or follows_a_wait)

    // This child speaks for the group, so nothing else in it may run.
    spec visited = @now.marks
    for other_at, other in children {
      spec reached = max(@nodes[child].end, children.get(other_at) else @nodes[id].end)

      invariant @follows(old self, id + 1, @nodes[id].end)
      invariant @was_answered(old self)
      invariant @keeps_fresh(old self, id + 1, @nodes[id].end, walk.is_real)
      invariant are_sound(@nodes, @now.marks, id + 1, @nodes[id].end)
      invariant @may_wait(old self, walk)
      invariant agree_in(@now.marks, old @now.marks, reached, @nodes[id].end)
      invariant if @has_not_waited(old self) {
        are_settled(@nodes, @now.marks, id + 1, reached)
          and @is_fresh(old self, id + 1, reached, walk.is_real)
      }

      invariant if walk.is_real {
        stay_done(@nodes, old @now.marks, @now.marks, id + 1, reached)
      }

      invariant if walk.is_real {
        retries_start_over(@nodes, old @now.marks, @now.marks, id + 1, reached)
      }

      invariant if walk.is_real and @has_not_waited(old self) {
        obstacles_are_fresh(@nodes, old @now.marks, @now.marks, @answers, id + 1, reached)
      }

      invariant every i, each in children {
        @now.marks[each]
          == if i < other_at and (i > at or (i < at and visited[each] == :running)) {
            none
          } else {
            visited[each]
          }
      }

      if other_at > at or (other_at < at and @now.marks[other] == :running) {
        spec remembered = @now.marks
        prove if other_at > at {
          every below in other..@nodes[other].end {
            is_in_done_step(@nodes, old @now.marks, id + 1, below)
                == is_in_done_step(@nodes, remembered, other, below)
              and remembered[below] == (old @now.marks)[below]
          }
        } by {
          siblings_are_beside(@nodes, old @now.marks, remembered, id, other)
        }

        @drop_branch(other, is_in_doubt and other_at > at)
        proof others_are_unaffected(@nodes, remembered, @now.marks, other)
        proof other_failures_stay(@nodes, remembered, @now.marks, id + 1, other)
      }
    }

    if is_in_doubt and @waits > waits { return :running }

    proof child_speaks_for_group(group, children, at, child_status, visited, @now.marks)
    return child_status
  }

  status
}

// Forgets a branch that its group no longer wants. If that's in doubt, it first looks there for
// leftovers.
fn Decision.drop_branch(edit self, id: Size, is_in_doubt: Bool) {
  proved require id < @nodes.size and are_sound(@nodes, @now.marks, id, @nodes[id].end)
  proved require if is_in_doubt { agree_in(@now.marks, @entry.marks, id, @nodes[id].end) }
  claim @follows(old self, id, @nodes[id].end)
  claim @keeps_fresh(old self, id, @nodes[id].end, is_in_doubt)
  claim @was_answered(old self)
  claim @waits >= old @waits and (is_in_doubt or @has_same_interim(old self))
  claim every below in id..@nodes[id].end { @now.marks[below] is none }
  claim are_settled(@nodes, @now.marks, id, @nodes[id].end)
  claim before World.check(villager, _) { villager == old @villager }
  decreases (@nodes.size - id, 6)

  if is_in_doubt and @now.marks[id] == :running { _ = @visit(id, :onward) }
  forget(edit @now.marks, @nodes, id)
}

// Whether a group goes on to its next child. If it doesn't, it takes this child's status.
table goes_on(group: Group, child: Status) -> Bool {
  :sequence or :job | :succeeded             => true
  :fallback         | :failed                => true
  :parallel_all     | :succeeded or :running => true
  :parallel_race    | :running               => true
  _                 | _                      => false
}

fn Decision.is_fallback_branch(self, id: Size) -> Bool {
  @nodes[id].parent is some(parent) and @nodes[parent].kind is :group(:fallback)
}
