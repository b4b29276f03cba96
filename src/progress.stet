// Remembers how far a villager has got in a tree, and decides from it which actions should be
// running. Deciding only checks conditions, so the caller can cancel the old actions before it
// starts any. To follow a decision, begin at progress/decision.stet.

part progress/decision, progress/walk, progress/rehearsal, progress/leftovers, progress/places
part progress/lapses, proofs/progress

import bitset { BitSet }
import ./changes {
  adds_only_endings, adds_only_outcome, are_fresh, done_steps_are_the_same, has_no_credit,
  is_as_answered, is_as_told, is_done, is_ending, is_in_done_step, is_in_failure, is_outcome,
  is_passed_over, later_siblings_are_beside, no_change_adds_nothing, obstacles_are_fresh,
  one_more_ending, other_failures_stay, retries_start_over, siblings_are_beside, stay_done,
  takes_answers, was_told,
}
import ./jobs { Jobs }
import ./marks {
  agree_in, are_settled, are_sound, differ_only_in, ending_is_sound, has_more_to_do, is_settled,
  is_wanted, mark_of, nothing_below, nothing_in, one_mark_changes, others_are_unaffected,
  parent_runs, runs_if_it_wants, stands_as, wanted_may_run_together,
}
import ./tree {
  Group, Node, Nodes, Test, Tree, is_alternative, is_below, is_in_branch, is_in_job, is_nested,
  may_run_together, numbers_name_conditions, root,
}
import ./world { Status, World }

// Where a villager is in a tree.
pub type Position {
  // Says how each node stood at the last decision. A node that the decision didn't reach has none,
  // and nor has anything below it. That's how a branch is forgotten.
  pub readonly marks: List<Status?>,
  // The places of her jobs are kept apart from the marks, so that they outlast a forgotten branch.
  pub readonly jobs: Jobs,
}

// All that a villager carries from one decision to the next.
pub type Progress { pub readonly position: Position, lapses: Lapses = Lapses {} }

pub spec fn Progress.is_sound(self, tree: Tree) -> Bool {
  opaque

  @position.marks.size == tree.nodes.size
    and are_sound(tree.nodes, @position.marks, root, @position.marks.size)
    and @has_sound_jobs(tree)
}

spec fn Progress.has_sound_jobs(self, tree: Tree) -> Bool {
  @position.jobs.is_sound(tree.nodes)
    and @position.jobs.repeats_nothing(tree.nodes, @position.marks)
}

// Whether a node has this mark, or else has it in a step that a job has kept.
pub spec fn Progress.remembers(self, id: Int, mark: Status?) -> Bool {
  mark_of(@position.marks, id) == mark or @position.jobs.remembers(id, mark)
}

pub spec fn Progress.is_settled(self, tree: Tree) -> Bool {
  opaque

  claim if result { @is_sound(tree) and @position.marks.size == tree.nodes.size }

  @position.marks.size == tree.nodes.size
    and are_settled(tree.nodes, @position.marks, root, @position.marks.size)
    and @has_sound_jobs(tree)
}

// Whether an action isn't in any step that's before its job's place.
pub spec fn Progress.is_past_places(self, tree: Tree, action: Int) -> Bool {
  opaque

  every step: Size {
    if is_in_branch(tree.nodes, action, step) { not @position.jobs.is_kept(step) }
  }
}

pub fn Progress.new(tree: Tree) -> Progress {
  claim result.is_settled(tree) and every mark in result.position.marks { mark is none }
  claim every step: Size { not result.position.jobs.is_kept(step) }

  Progress { position: Position { marks: List.filled(tree.nodes.size, none), jobs: Jobs.new() } }
}

// Begins the tree again. Each job keeps its place.
pub fn Progress.begin_again(edit self, tree: Tree) {
  proved require @is_sound(tree)
  claim @is_settled(tree) and every mark in @position.marks { mark is none }
  claim identical(@position.jobs, old @position.jobs)

  @position.marks = List.filled(tree.nodes.size, none)
}

// Returns the ids of the actions that should be running, in the tree's order.
pub fn Progress.wanted_actions(self, tree: Tree) -> List<Size> {
  proved require @is_settled(tree)
  claim every id: Size { result.has(id) == is_wanted(tree.nodes, @position.marks, id) }
  claim result.is_sorted()

  // A running tree always wants something, and one that has ended wants nothing.
  claim result.is_empty() == (@position.marks[root] != :running) by {
    runs_if_it_wants(tree.nodes, @position.marks)
  }

  // It never wants two steps of a sequence, or two branches of a fallback.
  claim every a in result {
    every b in result { may_run_together(tree.nodes, a, b) }
  } by {
    wanted_may_run_together(tree.nodes, @position.marks, a, b)
  }

  // It never wants a step that a job has done already.
  claim every id in result { @is_past_places(tree, id) } by {
    prove every step in 0..tree.nodes.size {
      if is_in_branch(tree.nodes, id, step) {
        @position.marks[step] == :running and not tree.nodes[step].is_watched
      }
    } by {
      nothing_below(tree.nodes, @position.marks, step, id)
    }
  }

  var wanted = List<Size>()
  for id, mark in @position.marks {
    if mark == :running and tree.nodes[id].kind is :action { wanted.push(id) }
  }

  wanted
}

// Returns the ids of the jobs that have a place and aren't under way, in the tree's order.
pub fn Progress.jobs_set_aside(self, tree: Tree) -> List<Size> {
  proved require @is_settled(tree)
  claim result.is_sorted() and every id: Size {
    result.has(id)
      == (tree.nodes.get(id) is some(node)
        and node.kind is :group(:job)
        and @position.jobs.has_place(tree.nodes, node)
        and @position.marks[id] != :running)
  }

  // Nothing in them is wanted, so nothing in them is running.
  claim every job in result {
    every id in job..tree.nodes[job].end { not is_wanted(tree.nodes, @position.marks, id) }
  } by {
    nothing_below(tree.nodes, @position.marks, job, id)
  }

  var idle = List<Size>()
  for id, node in tree.nodes {
    if node.kind is not :group(:job) or @position.marks[id] == :running { continue }
    if @position.jobs.next_step(tree.nodes, node) is not none { idle.push(id) }
  }

  idle
}

// Notes how an action's turn went. A success also finishes the groups that it completes, before any
// condition is checked again. Otherwise a meal that ends the hunger would fail its `while hungry`.
// A `keep trying` line takes no note of a failure, so the tree goes on wanting its action.
pub fn Progress.record(edit self, tree: Tree, action: Size, status: Status) {
  proved require @is_settled(tree) and is_wanted(tree.nodes, @position.marks, action)

  spec mark = if status is :failed and tree.nodes[action].keeps_trying {
    Status.running
  } else {
    status
  }

  claim @is_sound(tree) and @position.marks[action] == mark
  claim adds_only_outcome(tree.nodes, old @position.marks, @position.marks, action)
  claim if mark is :running {
    @position.marks == old @position.marks and identical(@position.jobs, old @position.jobs)
  }

  claim @position.jobs.adds_only(old @position.jobs, @position.marks, root, @position.marks.size)

  // An ending leaves alone all that's outside the branch that it ends.
  claim any ended in root..=action {
    is_in_branch(tree.nodes, action, ended)
      and @position.marks[ended] == mark
      and differ_only_in(old @position.marks, @position.marks, ended, tree.nodes[ended].end)
  }

  // A success leaves no group running that it has completed, whatever the conditions say now.
  claim never uses World
  claim if status is :succeeded {
    every id in 0..@position.marks.size {
      is_settled(tree.nodes, @position.marks, id) or has_more_to_do(tree.nodes, @position.marks, id)
    }
  }

  if status is :failed and tree.nodes[action].keeps_trying { return }

  proof parent_runs(tree.nodes, @position.marks, action)
  @position.marks[action] = status
  proof one_mark_changes(tree.nodes, old @position.marks, @position.marks, action)
  if status is :running { return }

  @lapses.note_ending(action)
  if status is :failed { return }

  var done = action
  while tree.nodes[done].parent is some(parent) {
    decreases done
    invariant @position.marks.size == tree.nodes.size and done <= action < tree.nodes[done].end
    invariant adds_only_outcome(tree.nodes, old @position.marks, @position.marks, action)
    invariant differ_only_in(old @position.marks, @position.marks, done, tree.nodes[done].end)
    invariant @has_sound_jobs(tree) and @position.jobs.adds_only(old @position.jobs, [], root, root)
    invariant @position.marks[done] == :succeeded and @position.marks[action] == :succeeded
    invariant every id in 0..@position.marks.size {
      if tree.nodes[done].parent == id {
        @position.marks[id] == :running
      } else {
        is_settled(tree.nodes, @position.marks, id)
      }
    }

    proof parent_runs(tree.nodes, @position.marks, parent)
    prove is_below(tree.nodes, done, root)
    group = tree.nodes[parent]
    needs_all = group.kind is :group(:sequence | :job | :parallel_all)
    if needs_all and group.children.any(child => @position.marks[child] != :succeeded) {
      if group.kind is :group(:job) {
        @position.jobs.advance(tree.nodes.value, @position.marks, parent)
      }

      return
    }

    if group.kind is :group(:job) { _ = @position.jobs.forget(tree.nodes.value, parent) }

    spec unforgotten = @position.marks
    for at, child in group.children {
      invariant differ_only_in(unforgotten, @position.marks, parent + 1, group.end)
        and @position.marks[action] == :succeeded
      invariant @position.jobs.repeats_nothing(tree.nodes, @position.marks)
      invariant every id in 0..@position.marks.size {
        id == parent or is_settled(tree.nodes, @position.marks, id)
      }

      invariant every i, each in group.children {
        @position.marks[each]
          == if i < at and unforgotten[each] == :running { none } else { unforgotten[each] }
      }

      spec before = @position.marks
      if @position.marks[child] == :running {
        forget(edit @position.marks, tree.nodes.value, child)
      }

      proof others_are_unaffected(tree.nodes, before, @position.marks, child)
    }

    spec unfinished = @position.marks
    @position.marks[parent] = :succeeded
    proof one_mark_changes(tree.nodes, unfinished, @position.marks, parent)
    done = parent
  }
}

pub fn Progress.is_over(self) -> Bool { @position.marks[root] is some(:succeeded | :failed) }

fn forget(edit marks: [Status?], nodes: [Node], branch: Size) {
  proved require is_nested(nodes) and marks.size == nodes.size
  proved require branch < nodes.size and are_sound(nodes, marks, branch, nodes[branch].end)
  claim differ_only_in(old marks, marks, branch, nodes[branch].end)
  claim every id in branch..nodes[branch].end { marks[id] is none }
  claim are_settled(nodes, marks, branch, nodes[branch].end)

  prove every id in branch..nodes[branch].end {
    if marks[branch] is none { marks[id] is none }
  } by {
    nothing_below(nodes, marks, branch, id)
  }

  if marks[branch] is none { return }
  for id in branch..nodes[branch].end { marks[id] = none }
}
