// Makes one decision. It follows up the action that has just ended, walks down the tree, and then
// either keeps what the walk found or asks for leftovers to be canceled first.

part of progress

// Either how the whole tree stands, or the leftovers that have to be canceled before that can be
// decided. A leftover is an action that still runs in a step or a parallel branch that has
// succeeded, or in a fallback's branch that has failed. What it holds mustn't decide what the
// villager does next.
pub type Verdict = stands(Status) | cancel_first(List<Size>)

// Works out what the villager should be doing now, while the actions in `running` are under way. If
// it finds leftovers, it remembers only that their steps and branches have ended.
pub fn Progress.decide(edit self, tree: Tree, villager: Int, running: [Size]) -> Verdict {
  proved require @is_sound(tree)
  claim @is_sound(tree)
  claim if result is :stands(status) { @is_settled(tree) and @position.marks[root] == status }

  // Leftovers are running, and the tree no longer wants them. Finding them changes nothing,
  // except that branches which were under way have ended.
  claim if result is :cancel_first(leftovers) {
    not leftovers.is_empty()
      and (every id in leftovers {
        running.has(id) and not is_wanted(tree.nodes, @position.marks, id)
      })
      and adds_only_endings(tree.nodes, old @position.marks, @position.marks)
  }

  // It makes up no outcome. Each is one that it was given, or a condition's new answer.
  claim every id, node in tree.nodes {
    every mark: Status? {
      if is_outcome(node, mark) and @remembers(id, mark) {
        (old self).remembers(id, mark) or is_as_told(node, mark)
      }
    }
  }

  // Each condition that counts has been asked again, unless it's in a step that was already done,
  // or that a job had kept.
  claim every id, node in tree.nodes {
    if result is :stands(_) and node.kind is :test(_) and @position.marks[id] is not none {
      is_as_told(node, @position.marks[id])
        or is_in_done_step(tree.nodes, old @position.marks, root, id)
        or (old @position.jobs).remembers(id, @position.marks[id])
    }
  }

  // A branch is passed over only on what the conditions say now, including those that it had got
  // past before it failed. A job's are left to the claim above.
  claim every branch, top in tree.nodes {
    if result is :stands(_)
        and is_passed_over(tree.nodes, @position.marks, branch)
        and not is_in_done_step(tree.nodes, old @position.marks, root, branch) {
      every id in branch..top.end {
        if tree.nodes[id].kind is :test(_) and @position.marks[id] is not none {
          is_as_told(tree.nodes[id], @position.marks[id]) or is_in_job(tree.nodes, id)
        }
      }
    }
  }

  // A step that's done isn't begun again, unless it's in a branch that had failed, or in a
  // fallback's branch that fails now. If a failed branch is tried again, none of its earlier work
  // counts, except a job's.
  claim if result is :stands(_) {
    stay_done(tree.nodes, old @position.marks, @position.marks, root, @position.marks.size)
  }

  claim retries_start_over(
    tree.nodes,
    old @position.marks,
    @position.marks,
    root,
    @position.marks.size,
  )

  proof no_change_adds_nothing(tree.nodes, @position.marks)

  // An action's success may have completed a step or a parallel branch, which the walk wouldn't
  // look inside.
  dropped = running.filter(id => @position.marks[id] != :running)
  if dropped.any(id => @is_in_succeeded_work(tree, id)) { return :cancel_first(dropped) }

  var decision = Decision {
    nodes: tree.nodes.value,
    villager,
    running: BitSet.of(running),
    entry: proof_only(@position),
    now: copy @position,
    interim: replace(edit @position, Position { marks: [], jobs: Jobs.new() }),
    lapses: replace(edit @lapses, Lapses {}),
    answers: List.filled(tree.condition_count, none),
  }

  decision.follow_ending(tree)
  status = decision.visit(root, :onward)
  @lapses = decision.take_lapses()

  if decision.is_waiting() {
    @position = take decision.interim
    return :cancel_first(take decision.leftovers)
  }

  @position = take decision.now
  :stands(status)
}

// One walk down the tree, during which the world stands still.
type Decision {
  nodes: read Nodes,
  villager: Int,
  // The actions that are under way.
  running: BitSet,
  // What each condition has answered, if it has been asked.
  answers: List<Bool?>,
  // Where she was when the decision began.
  entry: ProofOnly<Position>,
  // Where the walk has put her so far. That's where she's left, if it finds no leftovers.
  now: Position,
  // Where she's left instead, while leftovers are canceled. It differs from `entry` only in the
  // steps and branches that ended while they were at work.
  interim: Position,
  // Canceling these may change any answer. So once there are some, the walk reaches nothing new,
  // and only looks for more in the parallel branches that are under way.
  leftovers: List<Size> = [],
  // How many times it has found leftovers, or has stopped short because of them.
  waits: Size = 0,
  // The jobs that have forgotten a place during the walk, whether their own or an inner job's.
  reset_jobs: Set<Size> = Set(),
  lapses: Lapses,
  // The failure that it's following up, if an action has just failed.
  failure: Failure? = none,
}
  claim is_nested(@nodes) and numbers_name_conditions(@nodes)
  claim @entry.marks.size == @now.marks.size == @interim.marks.size == @nodes.size
  claim @now.jobs.is_sound(@nodes) and @now.jobs.repeats_nothing(@nodes, @now.marks)
  claim @interim.jobs.is_sound(@nodes) and @interim.jobs.repeats_nothing(@nodes, @interim.marks)
  claim takes_answers(@nodes, @entry.marks, @entry.jobs, @now.marks, @now.jobs, @answers)
  claim takes_answers(@nodes, @entry.marks, @entry.jobs, @interim.marks, @interim.jobs, @answers)
  claim adds_only_endings(@nodes, @entry.marks, @interim.marks)
  claim are_left_over(@leftovers, @running, @interim.marks)
  claim (@waits == 0) == @leftovers.is_empty()
  claim @reset_jobs.size <= @nodes.size and every job in @reset_jobs { job < @nodes.size }

  // Each answer is the World's, and is about this villager.
  claim every method { @was_answered(old self) }
  claim every method {
    before World.check(villager, _) { villager == old @villager }
  }

// Whether a condition is as its line expects. The World is asked about each only once.
fn Decision.passes(edit self, test: Test, name: Str) -> Bool {
  proved require any node in @nodes { node.kind == :test(test) and node.name == name }

  answer = @answers[test.condition] else World.check(@villager, name)
  @answers[test.condition] = answer
  answer == test.expected
}
