// The terms and lemmas with which the claims of `Progress.decide` are proved.

part of progress

// Whether it has a mark for each node and sound jobs, and takes each new outcome from the answers.
spec fn Position.follows_from(self, entry: Position, nodes: [Node], answers: [Bool?]) -> Bool {
  @marks.size == nodes.size
    and @jobs.is_sound(nodes)
    and @jobs.repeats_nothing(nodes, @marks)
    and takes_answers(nodes, entry.marks, entry.jobs, @marks, @jobs, answers)
}

spec fn are_left_over(actions: [Size], running: BitSet, marks: [Status?]) -> Bool {
  opaque

  every id in actions { running.has(id) and mark_of(marks, id) != :running }
}

// Whether it has only worked on these nodes, and has taken each new outcome from its answers
// or a job.
spec fn Decision.follows(self, before: Decision, start: Int, end: Int) -> Bool {
  @nodes == before.nodes
    and differ_only_in(before.now.marks, @now.marks, start, end)
    and @reset_jobs.size >= before.reset_jobs.size
    and @answers.size == before.answers.size
    and every at, answer in before.answers { answer is none or @answers[at] == answer }
    and every id, node in @nodes {
      if is_outcome(node, @now.marks[id]) {
        @now.marks[id] == before.now.marks[id]
          or is_as_answered(node, @now.marks[id], @answers)
          or is_in_job(@nodes, id)
      }
    }
    and every step: Size {
      if @now.jobs.is_kept(step) { before.now.jobs.is_kept(step) or start < step < end }
    }
}

spec fn Decision.is_fresh(self, before: Decision, top: Int, end: Int, is_real: Bool) -> Bool {
  are_fresh(@nodes, before.now.marks, before.now.jobs, @now.marks, @answers, top, end, is_real)
}

// Whether each condition that a job has newly kept is as it has just been answered. In a real walk,
// those that were in a done step needn't be.
spec fn Decision.keeps_fresh(self, before: Decision, top: Int, end: Int, is_real: Bool) -> Bool {
  every id, node in @nodes {
    every mark: Status? {
      if @has_not_waited(before) and node.kind is :test(_) and @now.jobs.remembers(id, mark) {
        before.now.jobs.remembers(id, mark)
          or is_as_answered(node, mark, @answers)
          or (is_real
            and id < end
            and mark == before.now.marks[id]
            and is_in_done_step(@nodes, before.now.marks, top, id))
      }
    }
  }
}

// Whether a node may run, which a step with an action may not while it's before its job's place.
spec fn Decision.is_open(self, id: Size) -> Bool {
  id < @nodes.size and (@nodes[id].is_watched or not @now.jobs.is_kept(id))
}

// Whether each new answer is the World's.
spec fn Decision.was_answered(self, before: Decision) -> Bool {
  @answers.size == before.answers.size and every node in @nodes {
    if node.kind is :test(test)
        and test.condition < @answers.size
        and @answers[test.condition] is some(answer) {
      before.answers[test.condition] == answer or was_told(node.name, answer)
    }
  }
}

// Whether it has found no more leftovers, and hasn't had to stop short.
spec fn Decision.has_not_waited(self, before: Decision) -> Bool { @waits == before.waits }

spec fn Decision.has_same_interim(self, before: Decision) -> Bool {
  @has_not_waited(before) and identical(@interim.marks, before.interim.marks)
}

// Whether only a walk onward has waited, or has kept an ending.
spec fn Decision.may_wait(self, before: Decision, walk: Walk) -> Bool {
  @waits >= before.waits and (walk is :onward or @has_same_interim(before))
}

// Whether it has left her marks and jobs alone, and has kept the answers that it had.
spec fn Decision.only_asks(self, before: Decision) -> Bool {
  @follows(before, root, root) and identical(@now, before.now) and @has_same_interim(before)
}

// Whether a node is in a fallback's branch that has been found to fail during the call.
pub spec fn was_in_failed_alternative(nodes: [Node], id: Int) -> Bool {
  any Decision.reconsider(_, branch) returned _ {
    is_alternative(nodes, branch) and is_in_branch(nodes, id, branch)
  }
}

// A group stands as the child that it stops at, once nothing else in it runs.
proof fn child_speaks_for_group(
  group: Group,
  children: [Size],
  at: Int,
  status: Status,
  visited: [Status?],
  marks: [Status?],
) {
  require 0 <= at < children.size,
    mark_of(visited, children[at]) == status,
    not goes_on(group, status)
  require every i, each in children {
    (i < at) == (each < children[at]) and (i > at) == (each > children[at])
  }

  require every i in 0..at {
    mark_of(visited, children[i]) is some(mark) and goes_on(group, mark)
  }

  require every i, each in children {
    is_dropped = i > at or (i < at and mark_of(visited, each) == :running)
    mark_of(marks, each) == if is_dropped { none } else { mark_of(visited, each) }
  }

  claim stands_as(status, group, children, marks)
}
