// Says how one decision may change a villager's marks, for claims. It follows NOTES.md, and calls
// none of the code that makes a decision.

part proofs/changes

import ./jobs { Jobs }
import ./marks { agree_in, are_sound, differ_only_in, mark_of, nothing_below }
import ./progress { was_in_failed_alternative }
import ./tree { Node, is_alternative, is_below, is_in_branch, is_in_job, is_nested, root }
import ./world { Status, World }

// Whether a node is in a branch that has failed. Only the branches from `top` on count.
pub spec fn is_in_failure(nodes: [Node], marks: [Status?], top: Int, id: Int) -> Bool {
  any branch in top..=id {
    is_in_branch(nodes, id, branch) and mark_of(marks, branch) == :failed
  }
}

// Whether it's a step that has succeeded, and that a decision shouldn't look at again.
pub spec fn is_done(nodes: [Node], marks: [Status?], top: Int, id: Int) -> Bool {
  nodes.get(id) is some(node)
    and not node.is_watched
    and mark_of(marks, id) == :succeeded
    and not is_in_failure(nodes, marks, top, id)
}

pub spec fn is_in_done_step(nodes: [Node], marks: [Status?], top: Int, id: Int) -> Bool {
  any step in top..=id {
    is_in_branch(nodes, id, step) and is_done(nodes, marks, top, step)
  }
}

// Whether the World has given this answer during the call.
pub spec fn was_told(condition: Text, answer: Bool) -> Bool {
  any World.check(_, asked) returned told { asked == condition and told == answer }
}

// Whether a condition's mark is what the World has said during the call.
pub spec fn is_as_told(node: Node, mark: Status?) -> Bool {
  node.kind is :test(test)
    and mark is some(:succeeded | :failed)
    and was_told(node.name, (mark == :succeeded) == test.expected)
}

// The same, going by the answers that a decision has collected.
pub spec fn is_as_answered(node: Node, mark: Status?, answers: [Bool?]) -> Bool {
  :test(test) = node.kind else return false
  test.condition < answers.size
    and answers[test.condition] is some(answer)
    and mark == if answer == test.expected { :succeeded } else { :failed }
}

// Whether it's an action or a condition that has succeeded or failed.
pub spec fn is_outcome(node: Node, mark: Status?) -> Bool {
  node.kind is not :group(_) and mark is some(:succeeded | :failed)
}

// Whether no action or condition has a new outcome, apart from this one.
pub spec fn adds_only_outcome(
  nodes: [Node],
  before: [Status?],
  after: [Status?],
  action: Int,
) -> Bool {
  every id, node in nodes {
    if id != action and is_outcome(node, mark_of(after, id)) {
      mark_of(after, id) == mark_of(before, id)
    }
  }
}

// Whether each condition that has an outcome in these nodes has just been answered that way, or
// else a job had kept it. In a real walk, those that were in a done step needn't be.
pub spec fn are_fresh(
  nodes: [Node],
  before: [Status?],
  jobs: Jobs,
  after: [Status?],
  answers: [Bool?],
  top: Int,
  end: Int,
  is_real: Bool,
) -> Bool {
  every id in top..end {
    if nodes.get(id) is some(node) and node.kind is :test(_) and mark_of(after, id) is not none {
      is_as_answered(node, mark_of(after, id), answers)
        or jobs.remembers(id, mark_of(after, id))
        or (is_real
          and mark_of(after, id) == mark_of(before, id)
          and is_in_done_step(nodes, before, top, id))
    }
  }
}

// Whether a fallback has tried this branch, and found that it fails.
pub spec fn is_passed_over(nodes: [Node], marks: [Status?], branch: Int) -> Bool {
  is_alternative(nodes, branch) and mark_of(marks, branch) == :failed
}

// Whether each condition in a branch that's passed over has just been answered as it's marked,
// unless that whole branch was in a done step. It leaves out those in jobs, which may be kept.
pub spec fn obstacles_are_fresh(
  nodes: [Node],
  before: [Status?],
  after: [Status?],
  answers: [Bool?],
  top: Int,
  end: Int,
) -> Bool {
  every branch in top..end {
    if is_passed_over(nodes, after, branch) and not is_in_done_step(nodes, before, top, branch) {
      every id in branch..nodes[branch].end {
        if nodes.get(id) is some(node)
            and node.kind is :test(_)
            and mark_of(after, id) is not none {
          is_as_answered(node, mark_of(after, id), answers) or is_in_job(nodes, id)
        }
      }
    }
  }
}

// Whether each done step among these nodes is still done, or else has been dropped, or is in a
// fallback's branch that has failed since.
pub spec fn stay_done(
  nodes: [Node],
  before: [Status?],
  after: [Status?],
  top: Int,
  end: Int,
) -> Bool {
  every id in top..end {
    if is_done(nodes, before, top, id) {
      mark_of(after, id) is none | some(:succeeded) or was_in_failed_alternative(nodes, id)
    }
  }
}

// Whether an action's success in a branch that had failed is kept only in one that still fails, or
// in a job.
pub spec fn retries_start_over(
  nodes: [Node],
  before: [Status?],
  after: [Status?],
  top: Int,
  end: Int,
) -> Bool {
  every id in top..end {
    if nodes.get(id) is some(node)
        and node.kind is :action
        and mark_of(after, id) == :succeeded
        and is_in_failure(nodes, before, top, id) {
      is_in_failure(nodes, after, top, id) or is_in_job(nodes, id)
    }
  }
}

// Whether every success among these nodes is in a branch that has failed.
pub spec fn has_no_credit(nodes: [Node], marks: [Status?], top: Int, end: Int) -> Bool {
  every id in top..end {
    if mark_of(marks, id) == :succeeded { is_in_failure(nodes, marks, top, id) }
  }
}

// Whether each outcome is one that she had on entry, or else as a condition has just been answered.
pub spec fn takes_answers(
  nodes: [Node],
  entry: [Status?],
  entry_jobs: Jobs,
  marks: [Status?],
  jobs: Jobs,
  answers: [Bool?],
) -> Bool {
  opaque

  (every id, node in nodes {
    is_known(node, id, mark_of(marks, id), entry, entry_jobs, answers)
  })
    and every id, node in nodes {
      every mark: Status? {
        if jobs.remembers(id, mark) { is_known(node, id, mark, entry, entry_jobs, answers) }
      }
    }
}

pub spec fn is_known(
  node: Node,
  id: Int,
  mark: Status?,
  entry: [Status?],
  jobs: Jobs,
  answers: [Bool?],
) -> Bool {
  if is_outcome(node, mark) {
    mark == mark_of(entry, id) or jobs.remembers(id, mark) or is_as_answered(node, mark, answers)
  }
}

// Whether a branch has succeeded, or else is a fallback's and has failed.
pub spec fn has_ended(nodes: [Node], marks: [Status?], branch: Int) -> Bool {
  mark_of(marks, branch) == :succeeded or is_passed_over(nodes, marks, branch)
}

// Whether it has done so without counting the work of a try that had failed.
pub spec fn is_ending(nodes: [Node], before: [Status?], after: [Status?], branch: Int) -> Bool {
  nodes.get(branch) is some(node)
    and has_ended(nodes, after, branch)
    and retries_start_over(nodes, before, after, branch, node.end)
}

// Whether it's in a branch that was running, and has ended since.
pub spec fn is_in_new_ending(nodes: [Node], before: [Status?], after: [Status?], id: Int) -> Bool {
  any branch in root..=id {
    is_in_branch(nodes, id, branch)
      and mark_of(before, branch) == :running
      and has_ended(nodes, after, branch)
  }
}

// Whether all that has changed is in branches that have ended, and nothing has begun.
pub spec fn adds_only_endings(nodes: [Node], before: [Status?], after: [Status?]) -> Bool {
  opaque

  are_sound(nodes, after, root, nodes.size)
    and retries_start_over(nodes, before, after, root, nodes.size)
    and every id in root..nodes.size {
      mark_of(after, id) == mark_of(before, id)
        or (mark_of(after, id) != :running and is_in_new_ending(nodes, before, after, id))
    }
}
