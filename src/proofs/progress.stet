// The terms and lemmas with which the claims of `Progress.decide` are proved.

part of progress

spec fn are_left_over(actions: [Size], running: BitSet, marks: [Status?]) -> Bool {
  opaque

  every id in actions { running.has(id) and mark_of(marks, id) != :running }
}

// Whether a walk may go through these nodes. One that goes onward finds them as they were on entry.
spec fn Decision.may_walk(self, top: Int, end: Int, walk: Walk) -> Bool {
  are_sound(@nodes, @now.marks, top, end)
    and if walk is :onward { agree_in(@now.marks, @entry.marks, top, end) }
}

// The same for one node, which a real walk doesn't evaluate if it has failed or is done.
spec fn Decision.may_evaluate(self, id: Size, walk: Walk) -> Bool {
  id < @nodes.size
    and @is_open(id)
    and @may_walk(id, @nodes[id].end, walk)
    and if walk.is_real {
      @now.marks[id] != :failed and (@now.marks[id] != :succeeded or @nodes[id].is_watched)
    }
}

// What every walk through the nodes from `top` up to `end` leaves true.
spec fn Decision.has_walked(self, before: Decision, top: Int, end: Int, walk: Walk) -> Bool {
  @follows(before, top, end)
    and @keeps_fresh(before, top, end, walk.is_real)
    and @may_wait(before, walk)
    and are_sound(@nodes, @now.marks, top, end)
    and (if @has_not_waited(before) {
      are_settled(@nodes, @now.marks, top, end) and @is_fresh(before, top, end, walk.is_real)
    })
    and if walk.is_real {
      retries_start_over(@nodes, before.now.marks, @now.marks, top, end)
    }
}

// This is apart from `has_walked` because it asks about calls. The prover doesn't use a claim that
// does to prove one that doesn't.
spec fn Decision.keeps_done_steps(self, before: Decision, top: Int, end: Int, walk: Walk) -> Bool {
  if walk.is_real { stay_done(@nodes, before.now.marks, @now.marks, top, end) }
}

// So is this, because it isn't true of a branch that has only just failed.
spec fn Decision.has_fresh_obstacles(
  self,
  before: Decision,
  top: Int,
  end: Int,
  walk: Walk,
) -> Bool {
  if walk.is_real and @has_not_waited(before) {
    obstacles_are_fresh(@nodes, before.now.marks, @now.marks, @answers, top, end)
  }
}

// Whether a group has gone on past its first `count` children, and would have this status if they
// were all of them.
spec fn has_gone_past(
  group: Group,
  children: [Size],
  count: Int,
  status: Status,
  marks: [Status?],
) -> Bool {
  0 <= count <= children.size
    and (every i in 0..count {
      mark_of(marks, children[i]) is some(mark) and goes_on(group, mark)
    })
    and (status is :running) == (any i in 0..count { mark_of(marks, children[i]) == :running })
    and (status is :running or status == if group is :fallback { :failed } else { :succeeded })
}

// Whether the marks have only lost the running ones among a group's first `count` children.
spec fn drops_earlier(
  nodes: [Node],
  before: [Status?],
  after: [Status?],
  id: Int,
  count: Int,
) -> Bool {
  group = nodes.get(id) else return false
  differ_only_in(before, after, id + 1, group.children.get(count) else group.end)
    and (every i, child in group.children {
      if i < count {
        mark_of(after, child)
          == if mark_of(before, child) == :running { none } else { mark_of(before, child) }
      }
    })
    and every each in id + 1..group.end {
      (if is_settled(nodes, before, each) { is_settled(nodes, after, each) })
        and (mark_of(after, each) == :running or is_settled(nodes, after, each))
        and (mark_of(after, each) is none
          or (mark_of(after, each) == mark_of(before, each)
            and if is_in_failure(nodes, before, id + 1, each) {
              is_in_failure(nodes, after, id + 1, each)
            }))
    }
}

// Whether it has forgotten these nodes, and has walked through them only if it was in doubt.
spec fn Decision.has_dropped(
  self,
  before: Decision,
  top: Int,
  end: Int,
  is_in_doubt: Bool,
) -> Bool {
  @follows(before, top, end)
    and @keeps_fresh(before, top, end, is_in_doubt)
    and @waits >= before.waits
    and (is_in_doubt or @has_same_interim(before))
    and (every id in top..end { mark_of(@now.marks, id) is none })
    and are_settled(@nodes, @now.marks, top, end)
}

// Whether it has only worked on these nodes, and has taken each new outcome from its answers
// or a job.
spec fn Decision.follows(self, before: Decision, start: Int, end: Int) -> Bool {
  @nodes == before.nodes
    and differ_only_in(before.now.marks, @now.marks, start, end)
    and @reset_jobs.size >= before.reset_jobs.size
    and @answers.size == before.answers.size
    and every at, answer in before.answers { answer is none or @answers[at] == answer }
    and every id, node in @nodes {
      if is_outcome(node, @now.marks[id]) {
        @now.marks[id] == before.now.marks[id]
          or is_as_answered(node, @now.marks[id], @answers)
          or is_in_job(@nodes, id)
      }
    }
    and every step: Size {
      if @now.jobs.is_kept(step) { before.now.jobs.is_kept(step) or start < step < end }
    }
}

spec fn Decision.is_fresh(self, before: Decision, top: Int, end: Int, is_real: Bool) -> Bool {
  are_fresh(@nodes, before.now.marks, before.now.jobs, @now.marks, @answers, top, end, is_real)
}

// Whether each condition that a job has newly kept is as it has just been answered. In a real walk,
// those that were in a done step needn't be.
spec fn Decision.keeps_fresh(self, before: Decision, top: Int, end: Int, is_real: Bool) -> Bool {
  every id, node in @nodes {
    every mark: Status? {
      if @has_not_waited(before) and node.kind is :test(_) and @now.jobs.remembers(id, mark) {
        before.now.jobs.remembers(id, mark)
          or is_as_answered(node, mark, @answers)
          or (is_real
            and id < end
            and mark == before.now.marks[id]
            and is_in_done_step(@nodes, before.now.marks, top, id))
      }
    }
  }
}

// Whether each new answer is the World's.
spec fn Decision.was_answered(self, before: Decision) -> Bool {
  @answers.size == before.answers.size and every node in @nodes {
    if node.kind is :test(test)
        and test.condition < @answers.size
        and @answers[test.condition] is some(answer) {
      before.answers[test.condition] == answer or was_told(node.name, answer)
    }
  }
}

// Whether it has found no more leftovers, and hasn't had to stop short.
spec fn Decision.has_not_waited(self, before: Decision) -> Bool { @waits == before.waits }

spec fn Decision.has_same_interim(self, before: Decision) -> Bool {
  @has_not_waited(before) and identical(@interim.marks, before.interim.marks)
}

// Whether only a walk onward has waited, or has kept an ending.
spec fn Decision.may_wait(self, before: Decision, walk: Walk) -> Bool {
  @waits >= before.waits and (walk is :onward or @has_same_interim(before))
}

// Whether it has left her marks and jobs alone, and has kept the answers that it had.
spec fn Decision.only_asks(self, before: Decision) -> Bool {
  @follows(before, root, root) and identical(@now, before.now) and @has_same_interim(before)
}

// Whether a node is in a fallback's branch that has been found to fail during the call.
pub spec fn was_in_failed_alternative(nodes: [Node], id: Int) -> Bool {
  any Decision.reconsider(_, branch) returned _ {
    is_alternative(nodes, branch) and is_in_branch(nodes, id, branch)
  }
}

// A walk through a group's first children, and then through the next, is a walk through them all.
proof fn one_more_child(
  first: Decision,
  before: Decision,
  after: Decision,
  id: Int,
  child: Int,
  walk: Walk,
) {
  spec nodes = after.nodes
  spec end = nodes[child].end

  require 0 <= id < nodes.size, nodes[id].children.has(child)
  require before.has_walked(first, id + 1, child, walk), after.has_walked(before, child, end, walk)
  require before.has_fresh_obstacles(first, id + 1, child, walk)
  require after.has_fresh_obstacles(before, child, end, walk)
  require before.may_walk(child, nodes[id].end, walk), identical(after.entry, before.entry)

  claim after.has_walked(first, id + 1, end, walk)
  claim after.has_fresh_obstacles(first, id + 1, end, walk)
  claim after.may_walk(end, nodes[id].end, walk)
  claim every below in child..end {
    is_done(nodes, first.now.marks, id + 1, below) == is_done(nodes, before.now.marks, child, below)
  }

  siblings_are_beside(nodes, first.now.marks, before.now.marks, id, child)
  prove differ_only_in(before.now.marks, after.now.marks, child, end)
  others_are_unaffected(nodes, before.now.marks, after.now.marks, child)
  siblings_are_beside(nodes, after.now.marks, after.now.marks, id, child)
  prove after.keeps_fresh(first, id + 1, end, walk.is_real)
  prove if after.has_not_waited(first) { after.is_fresh(first, id + 1, end, walk.is_real) }
}

// A group stands as the child that it stops at, once nothing else in it runs.
proof fn child_speaks_for_group(
  group: Group,
  children: [Size],
  at: Int,
  status: Status,
  visited: [Status?],
  marks: [Status?],
) {
  require 0 <= at < children.size,
    mark_of(visited, children[at]) == status,
    not goes_on(group, status)
  require every i, each in children {
    (i < at) == (each < children[at]) and (i > at) == (each > children[at])
  }

  require every i in 0..at {
    mark_of(visited, children[i]) is some(mark) and goes_on(group, mark)
  }

  require every i, each in children {
    is_dropped = i > at or (i < at and mark_of(visited, each) == :running)
    mark_of(marks, each) == if is_dropped { none } else { mark_of(visited, each) }
  }

  claim stands_as(status, group, children, marks)
}
