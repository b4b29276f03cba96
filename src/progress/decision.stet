// Makes one decision. It follows up the action that has just ended, walks down the tree, and then
// either keeps what the walk found or asks for leftovers to be canceled first.

part of progress

// Either how the whole tree stands, or the leftovers that have to be canceled before that can be
// decided. A leftover is an action that still runs in a step that has succeeded, or in a fallback's
// branch that has failed. What it holds mustn't decide what the villager does next.
pub type Verdict = stands(Status) | cancel_first(List<Size>)

// Works out what the villager should be doing now, while the actions in `running` are under way. If
// it finds leftovers, it remembers only that their steps and branches have ended.
pub fn Progress.decide(edit self, tree: Tree, villager: Int, running: [Size]) -> Verdict {
  proved require @is_sound(tree)
  claim @is_sound(tree)
  claim if result is :stands(status) { @is_settled(tree) and @marks[root] == status }

  // Leftovers are running, and the tree no longer wants them. Finding them changes nothing,
  // except that branches which were under way have ended.
  claim if result is :cancel_first(leftovers) {
    not leftovers.is_empty()
      and (every id in leftovers { running.has(id) and not is_wanted(tree.nodes, @marks, id) })
      and adds_only_endings(tree.nodes, old @marks, @marks)
  }

  // It makes up no outcome. Each is one that it was given, or a condition's new answer.
  claim every id, node in tree.nodes {
    every mark: Status? {
      if is_outcome(node, mark) and @remembers(id, mark) {
        (old self).remembers(id, mark) or is_as_told(node, mark)
      }
    }
  }

  // Each condition that counts has been asked again, unless it's in a step that was already done,
  // or that a job had kept.
  claim every id, node in tree.nodes {
    if result is :stands(_) and node.kind is :test(_) and @marks[id] is not none {
      is_as_told(node, @marks[id])
        or is_in_done_step(tree.nodes, old @marks, root, id)
        or (old @jobs).remembers(id, @marks[id])
    }
  }

  // A branch is passed over only on what the conditions say now, including those that it had got
  // past before it failed. A job's are left to the claim above.
  claim every branch, top in tree.nodes {
    if result is :stands(_)
        and is_passed_over(tree.nodes, @marks, branch)
        and not is_in_done_step(tree.nodes, old @marks, root, branch) {
      every id in branch..top.end {
        if tree.nodes[id].kind is :test(_) and @marks[id] is not none {
          is_as_told(tree.nodes[id], @marks[id]) or is_in_job(tree.nodes, id)
        }
      }
    }
  }

  // A step that's done isn't begun again, unless it's in a branch that had failed, or in a
  // fallback's branch that fails now. If a failed branch is tried again, none of its earlier work
  // counts, except a job's.
  claim if result is :stands(_) { stay_done(tree.nodes, old @marks, @marks, root, @marks.size) }
  claim retries_start_over(tree.nodes, old @marks, @marks, root, @marks.size)

  proof no_change_adds_nothing(tree.nodes, @marks)

  // An action's success may have completed a step, which the walk wouldn't look inside.
  dropped = running.filter(id => @marks[id] != :running)
  if dropped.any(id => @is_in_succeeded_step(tree, id)) { return :cancel_first(dropped) }

  var decision = Decision {
    nodes: tree.nodes.value,
    villager,
    running: BitSet.of(running),
    entry: proof_only(@marks),
    entry_jobs: proof_only(@jobs),
    marks: copy @marks,
    place: replace(edit @marks, []),
    jobs: copy @jobs,
    place_jobs: replace(edit @jobs, Jobs.new()),
    lapsed: replace(edit @lapsed, BitSet.new()),
    answers: List.filled(tree.condition_count, none),
  }

  if @just_ended.take() is some(action) and decision.marks[root] == :running {
    if decision.marks[action] == :succeeded {
      decision.follow_success(action)
    } else if decision.marks[action] == :failed {
      // This is repeated until a decision stands, since one that waits may not get to the failure.
      decision.follow_failure(action)
      @just_ended = action
    }
  }

  status = decision.visit(root, :onward)
  @lapsed = replace(edit decision.lapsed, BitSet.new())
  if decision.is_waiting() {
    @marks = take decision.place
    @jobs = take decision.place_jobs
    return :cancel_first(take decision.leftovers)
  }

  @marks = take decision.marks
  @jobs = take decision.jobs
  @just_ended = none
  :stands(status)
}

// One walk down the tree, during which the world stands still.
type Decision {
  nodes: read Nodes,
  villager: Int,
  running: BitSet,
  marks: List<Status?>,
  jobs: Jobs,
  // The jobs that have forgotten a place during the walk, whether their own or an inner job's.
  reset_jobs: Set<Size> = Set(),
  lapsed: BitSet,
  ruled_out: List<RuledOut> = [],
  answers: List<Bool?>,
  // Canceling these may change any answer. So once there are some, the walk reaches nothing new,
  // and only looks for more in the parallel branches that are under way.
  leftovers: List<Size> = [],
  // How many times it has found leftovers, or has stopped short because of them.
  waits: Size = 0,
  // The marks that the villager is left with if there are leftovers. They're the ones that the walk
  // began with, apart from the steps and branches that ended while they were at work.
  place: List<Status?>,
  // The same for her jobs.
  place_jobs: Jobs,
  // The marks and jobs that it began with.
  entry: ProofOnly<List<Status?>>,
  entry_jobs: ProofOnly<Jobs>,
}
  claim is_nested(@nodes) and numbers_name_conditions(@nodes) and @marks.size == @nodes.size
  claim @place.size == @nodes.size and (@waits == 0) == @leftovers.is_empty()
  claim @entry.size == @nodes.size and adds_only_endings(@nodes, @entry, @place)
  claim takes_answers(@nodes, @entry, @entry_jobs, @marks, @jobs, @answers)
  claim takes_answers(@nodes, @entry, @entry_jobs, @place, @place_jobs, @answers)
  claim @jobs.is_sound(@nodes) and @jobs.repeats_nothing(@nodes, @marks)
  claim @place_jobs.is_sound(@nodes) and @place_jobs.repeats_nothing(@nodes, @place)
  claim @reset_jobs.size <= @nodes.size and every job in @reset_jobs { job < @nodes.size }
  claim are_left_over(@leftovers, @running, @place)

fn Decision.passes(edit self, test: Test, name: Str) -> Bool {
  answer = @answers[test.condition] else World.check(@villager, name)
  @answers[test.condition] = answer
  answer == test.expected
}
