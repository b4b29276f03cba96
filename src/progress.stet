// Remembers a villager's place in a tree, and decides from it which actions should be running.
// Deciding only checks conditions, so the caller can cancel the old actions before it starts any.

part lapses

import bitset { BitSet }
import ./changes {
  adds_only_endings, adds_only_outcome, are_fresh, has_no_credit, is_as_answered, is_as_told,
  is_ending, is_in_done_step, is_outcome, is_passed_over, no_change_adds_nothing,
  obstacles_are_fresh, one_more_ending, other_failures_stay, retries_start_over,
  siblings_are_beside, stay_done, takes_answers, was_told,
}
import ./jobs { Jobs }
import ./marks {
  agree_in, are_settled, are_sound, differ_only_in, ending_is_sound, has_more_to_do, is_settled,
  is_wanted, mark_of, nothing_below, one_mark_changes, others_are_unaffected, parent_runs,
  runs_if_it_wants, stands_as, wanted_may_run_together,
}
import ./tree {
  Group, Node, Nodes, Test, Tree, is_alternative, is_below, is_in_branch, is_in_job, is_nested,
  may_run_together, numbers_name_conditions, root,
}
import ./world { Status, World }

// Has a mark for each node, which says how it stood at the last decision. A node that the decision
// didn't reach has none, and nor has anything below it. That's how a branch is forgotten. The
// places of its jobs are kept apart, so that they outlast it.
pub type Progress {
  pub readonly marks: List<Status?>,
  pub readonly jobs: Jobs,
  // The actions whose latest ending still counts, but is no longer supposed to happen again. It may
  // have other ids too, which mean nothing.
  lapsed: BitSet = BitSet.new(),
  // An action whose ending a decision has yet to follow up.
  just_ended: Size? = none,
}

pub spec fn Progress.is_sound(self, tree: Tree) -> Bool {
  opaque

  @marks.size == tree.nodes.size
    and are_sound(tree.nodes, @marks, root, @marks.size)
    and @has_sound_jobs(tree)
}

spec fn Progress.has_sound_jobs(self, tree: Tree) -> Bool {
  @jobs.is_sound(tree.nodes) and @jobs.repeats_nothing(tree.nodes, @marks)
}

// Whether a node has this mark, or else has it in a step that a job has kept.
pub spec fn Progress.remembers(self, id: Int, mark: Status?) -> Bool {
  mark_of(@marks, id) == mark or @jobs.remembers(id, mark)
}

pub spec fn Progress.is_settled(self, tree: Tree) -> Bool {
  opaque

  claim if result { @is_sound(tree) and @marks.size == tree.nodes.size }

  @marks.size == tree.nodes.size
    and are_settled(tree.nodes, @marks, root, @marks.size)
    and @has_sound_jobs(tree)
}

// Whether an action isn't in any step that's before its job's place.
pub spec fn Progress.is_past_places(self, tree: Tree, action: Int) -> Bool {
  opaque

  every step: Size {
    if is_in_branch(tree.nodes, action, step) { not @jobs.is_kept(step) }
  }
}

pub fn Progress.new(tree: Tree) -> Progress {
  claim result.is_settled(tree) and every mark in result.marks { mark is none }
  claim every step: Size { not result.jobs.is_kept(step) }

  Progress { marks: List.filled(tree.nodes.size, none), jobs: Jobs.new() }
}

// Begins the tree again. Each job keeps its place.
pub fn Progress.begin_again(edit self, tree: Tree) {
  proved require @is_sound(tree)
  claim @is_settled(tree) and every mark in @marks { mark is none }
  claim identical(@jobs, old @jobs)

  @marks = List.filled(tree.nodes.size, none)
}

// Either how the whole tree stands, or the leftovers that have to be canceled before that can be
// decided. A leftover is an action that still runs in a step that has succeeded, or in a fallback's
// branch that has failed. What it holds mustn't decide what the villager does next.
pub type Verdict = stands(Status) | cancel_first(List<Size>)

// Works out what the villager should be doing now, while the actions in `running` are under way. If
// it finds leftovers, it remembers only that their steps and branches have ended.
pub fn Progress.decide(edit self, tree: Tree, villager: Int, running: [Size]) -> Verdict {
  proved require @is_sound(tree)
  claim @is_sound(tree)
  claim if result is :stands(status) { @is_settled(tree) and @marks[root] == status }

  // Leftovers are running, and the tree no longer wants them. Finding them changes nothing,
  // except that branches which were under way have ended.
  claim if result is :cancel_first(leftovers) {
    not leftovers.is_empty()
      and (every id in leftovers { running.has(id) and not is_wanted(tree.nodes, @marks, id) })
      and adds_only_endings(tree.nodes, old @marks, @marks)
  }

  // It makes up no outcome. Each is one that it was given, or a condition's new answer.
  claim every id, node in tree.nodes {
    every mark: Status? {
      if is_outcome(node, mark) and @remembers(id, mark) {
        (old self).remembers(id, mark) or is_as_told(node, mark)
      }
    }
  }

  // Each condition that counts has been asked again, unless it's in a step that was already done,
  // or that a job had kept.
  claim every id, node in tree.nodes {
    if result is :stands(_) and node.kind is :test(_) and @marks[id] is not none {
      is_as_told(node, @marks[id])
        or is_in_done_step(tree.nodes, old @marks, root, id)
        or (old @jobs).remembers(id, @marks[id])
    }
  }

  // A branch is passed over only on what the conditions say now, including those that it had got
  // past before it failed. A job's are left to the claim above.
  claim every branch, top in tree.nodes {
    if result is :stands(_)
        and is_passed_over(tree.nodes, @marks, branch)
        and not is_in_done_step(tree.nodes, old @marks, root, branch) {
      every id in branch..top.end {
        if tree.nodes[id].kind is :test(_) and @marks[id] is not none {
          is_as_told(tree.nodes[id], @marks[id]) or is_in_job(tree.nodes, id)
        }
      }
    }
  }

  // A step that's done isn't begun again, unless it's in a branch that had failed, or in a
  // fallback's branch that fails now. If a failed branch is tried again, none of its earlier work
  // counts, except a job's.
  claim if result is :stands(_) { stay_done(tree.nodes, old @marks, @marks, root, @marks.size) }
  claim retries_start_over(tree.nodes, old @marks, @marks, root, @marks.size)

  proof no_change_adds_nothing(tree.nodes, @marks)

  // An action's success may have completed a step, which the walk wouldn't look inside.
  dropped = running.filter(id => @marks[id] != :running)
  if dropped.any(id => @is_in_succeeded_step(tree, id)) { return :cancel_first(dropped) }

  var decision = Decision {
    nodes: tree.nodes.value,
    villager,
    running: BitSet.of(running),
    entry: proof_only(@marks),
    entry_jobs: proof_only(@jobs),
    marks: copy @marks,
    place: replace(edit @marks, []),
    jobs: copy @jobs,
    place_jobs: replace(edit @jobs, Jobs.new()),
    lapsed: replace(edit @lapsed, BitSet.new()),
    answers: List.filled(tree.condition_count, none),
  }

  if @just_ended.take() is some(action) and decision.marks[root] == :running {
    if decision.marks[action] == :succeeded {
      decision.follow_success(action)
    } else if decision.marks[action] == :failed {
      // This is repeated until a decision stands, since one that waits may not get to the failure.
      decision.follow_failure(action)
      @just_ended = action
    }
  }

  status = decision.visit(root, :onward)
  @lapsed = replace(edit decision.lapsed, BitSet.new())
  if decision.is_waiting() {
    @marks = take decision.place
    @jobs = take decision.place_jobs
    return :cancel_first(take decision.leftovers)
  }

  @marks = take decision.marks
  @jobs = take decision.jobs
  @just_ended = none
  :stands(status)
}

fn Progress.is_in_succeeded_step(self, tree: Tree, action: Size) -> Bool {
  var id = action
  while tree.nodes[id].parent is some(parent) {
    decreases id

    if @marks[id] == :succeeded and is_step(tree.nodes, id) { return true }
    id = parent
  }

  false
}

// Whether it's a step of a sequence or a job, or a parallel branch, which lets go in the same way.
fn is_step(nodes: [Node], id: Size) -> Bool {
  nodes[id].parent is some(parent) and nodes[parent].kind is not :group(:fallback)
}

// Returns the ids of the actions that should be running, in the tree's order.
pub fn Progress.wanted_actions(self, tree: Tree) -> List<Size> {
  proved require @is_settled(tree)
  claim every id: Size { result.has(id) == is_wanted(tree.nodes, @marks, id) }
  claim result.is_sorted()

  // A running tree always wants something, and one that has ended wants nothing.
  claim result.is_empty() == (@marks[root] != :running) by { runs_if_it_wants(tree.nodes, @marks) }

  // It never wants two steps of a sequence, or two branches of a fallback.
  claim every a in result {
    every b in result { may_run_together(tree.nodes, a, b) }
  } by {
    wanted_may_run_together(tree.nodes, @marks, a, b)
  }

  // It never wants a step that a job has done already.
  claim every id in result { @is_past_places(tree, id) } by {
    prove every step in 0..tree.nodes.size {
      if is_in_branch(tree.nodes, id, step) {
        @marks[step] == :running and not tree.nodes[step].is_watched
      }
    } by {
      nothing_below(tree.nodes, @marks, step, id)
    }
  }

  var wanted = List<Size>()
  for id, mark in @marks {
    if mark == :running and tree.nodes[id].kind is :action { wanted.push(id) }
  }

  wanted
}

// Returns the ids of the jobs that have a place and aren't under way, in the tree's order.
pub fn Progress.jobs_set_aside(self, tree: Tree) -> List<Size> {
  proved require @is_settled(tree)
  claim result.is_sorted() and every id: Size {
    result.has(id)
      == (tree.nodes.get(id) is some(node)
        and node.kind is :group(:job)
        and @jobs.has_place(tree.nodes, node)
        and @marks[id] != :running)
  }

  // Nothing in them is wanted, so nothing in them is running.
  claim every job in result {
    every id in job..tree.nodes[job].end { not is_wanted(tree.nodes, @marks, id) }
  } by {
    nothing_below(tree.nodes, @marks, job, id)
  }

  var idle = List<Size>()
  for id, node in tree.nodes {
    if node.kind is not :group(:job) or @marks[id] == :running { continue }
    if @jobs.next_step(tree.nodes, node) is not none { idle.push(id) }
  }

  idle
}

// Notes how an action's turn went. A success also finishes the groups that it completes, before any
// condition is checked again. Otherwise a meal that ends the hunger would fail its `while hungry`.
// A `keep trying` line takes no note of a failure, so the tree goes on wanting its action.
pub fn Progress.record(edit self, tree: Tree, action: Size, status: Status) {
  proved require @is_settled(tree) and is_wanted(tree.nodes, @marks, action)

  spec mark = if status is :failed and tree.nodes[action].keeps_trying {
    Status.running
  } else {
    status
  }

  claim @is_sound(tree) and @marks[action] == mark
  claim adds_only_outcome(tree.nodes, old @marks, @marks, action)
  claim if mark is :running { @marks == old @marks and identical(@jobs, old @jobs) }
  claim @jobs.adds_only(old @jobs, @marks, root, @marks.size)

  // An ending leaves alone all that's outside the branch that it ends.
  claim any ended in root..=action {
    is_in_branch(tree.nodes, action, ended)
      and @marks[ended] == mark
      and differ_only_in(old @marks, @marks, ended, tree.nodes[ended].end)
  }

  // A success leaves no group running that it has completed, whatever the conditions say now.
  claim never uses World
  claim if status is :succeeded {
    every id in 0..@marks.size {
      is_settled(tree.nodes, @marks, id) or has_more_to_do(tree.nodes, @marks, id)
    }
  }

  if status is :failed and tree.nodes[action].keeps_trying { return }

  proof parent_runs(tree.nodes, @marks, action)
  @marks[action] = status
  proof one_mark_changes(tree.nodes, old @marks, @marks, action)
  if status is :running { return }

  @lapsed.remove(action)
  @just_ended = action
  if status is :failed { return }

  var done = action
  while tree.nodes[done].parent is some(parent) {
    decreases done
    invariant @marks.size == tree.nodes.size and done <= action < tree.nodes[done].end
    invariant adds_only_outcome(tree.nodes, old @marks, @marks, action)
    invariant differ_only_in(old @marks, @marks, done, tree.nodes[done].end)
    invariant @has_sound_jobs(tree) and @jobs.adds_only(old @jobs, [], root, root)
    invariant @marks[done] == :succeeded and @marks[action] == :succeeded
    invariant every id in 0..@marks.size {
      if tree.nodes[done].parent == id {
        @marks[id] == :running
      } else {
        is_settled(tree.nodes, @marks, id)
      }
    }

    proof parent_runs(tree.nodes, @marks, parent)
    prove is_below(tree.nodes, done, root)
    group = tree.nodes[parent]
    needs_all = group.kind is :group(:sequence | :job | :parallel_all)
    if needs_all and group.children.any(child => @marks[child] != :succeeded) {
      if group.kind is :group(:job) { @jobs.advance(tree.nodes.value, @marks, parent) }
      return
    }

    if group.kind is :group(:job) { _ = @jobs.forget(tree.nodes.value, parent) }

    spec unforgotten = @marks
    for at, child in group.children {
      invariant differ_only_in(unforgotten, @marks, parent + 1, group.end)
        and @marks[action] == :succeeded
      invariant @jobs.repeats_nothing(tree.nodes, @marks)
      invariant every id in 0..@marks.size { id == parent or is_settled(tree.nodes, @marks, id) }
      invariant every i, each in group.children {
        @marks[each]
          == if i < at and unforgotten[each] == :running { none } else { unforgotten[each] }
      }

      spec before = @marks
      if @marks[child] == :running { forget(edit @marks, tree.nodes.value, child) }
      proof others_are_unaffected(tree.nodes, before, @marks, child)
    }

    spec unfinished = @marks
    @marks[parent] = :succeeded
    proof one_mark_changes(tree.nodes, unfinished, @marks, parent)
    done = parent
  }
}

pub fn Progress.is_over(self) -> Bool { @marks[root] is some(:succeeded | :failed) }

// One walk down the tree, during which the world stands still.
type Decision {
  nodes: read Nodes,
  villager: Int,
  running: BitSet,
  marks: List<Status?>,
  jobs: Jobs,
  // The jobs that have forgotten a place during the walk, whether their own or an inner job's.
  reset_jobs: Set<Size> = Set(),
  lapsed: BitSet,
  ruled_out: List<RuledOut> = [],
  answers: List<Bool?>,
  // Canceling these may change any answer. So once there are some, the walk reaches nothing new,
  // and only looks for more in the parallel branches that are under way.
  leftovers: List<Size> = [],
  // How many times it has found leftovers, or has stopped short because of them.
  waits: Size = 0,
  // The marks that the villager is left with if there are leftovers. They're the ones that the walk
  // began with, apart from the steps and branches that ended while they were at work.
  place: List<Status?>,
  // The same for her jobs.
  place_jobs: Jobs,
  // The marks and jobs that it began with.
  entry: ProofOnly<List<Status?>>,
  entry_jobs: ProofOnly<Jobs>,
}
  claim is_nested(@nodes) and numbers_name_conditions(@nodes) and @marks.size == @nodes.size
  claim @place.size == @nodes.size and (@waits == 0) == @leftovers.is_empty()
  claim @entry.size == @nodes.size and adds_only_endings(@nodes, @entry, @place)
  claim takes_answers(@nodes, @entry, @entry_jobs, @marks, @jobs, @answers)
  claim takes_answers(@nodes, @entry, @entry_jobs, @place, @place_jobs, @answers)
  claim @jobs.is_sound(@nodes) and @jobs.repeats_nothing(@nodes, @marks)
  claim @place_jobs.is_sound(@nodes) and @place_jobs.repeats_nothing(@nodes, @place)
  claim @reset_jobs.size <= @nodes.size and every job in @reset_jobs { job < @nodes.size }
  claim are_left_over(@leftovers, @running, @place)

spec fn are_left_over(actions: [Size], running: BitSet, marks: [Status?]) -> Bool {
  opaque

  every id in actions { running.has(id) and mark_of(marks, id) != :running }
}

fn Decision.is_waiting(self) -> Bool { not @leftovers.is_empty() }

// Whether it has only worked on these nodes, and has taken each new outcome from its answers
// or a job.
spec fn Decision.follows(self, before: Decision, start: Int, end: Int) -> Bool {
  @nodes == before.nodes
    and differ_only_in(before.marks, @marks, start, end)
    and @reset_jobs.size >= before.reset_jobs.size
    and @answers.size == before.answers.size
    and every at, answer in before.answers { answer is none or @answers[at] == answer }
    and every id, node in @nodes {
      if is_outcome(node, @marks[id]) {
        @marks[id] == before.marks[id]
          or is_as_answered(node, @marks[id], @answers)
          or is_in_job(@nodes, id)
      }
    }
    and every step: Size {
      if @jobs.is_kept(step) { before.jobs.is_kept(step) or start < step < end }
    }
}

spec fn Decision.is_fresh(self, before: Decision, top: Int, end: Int, is_real: Bool) -> Bool {
  are_fresh(@nodes, before.marks, before.jobs, @marks, @answers, top, end, is_real)
}

// Whether each condition that a job has newly kept is as it has just been answered. In a real walk,
// those that were in a done step needn't be.
spec fn Decision.keeps_fresh(self, before: Decision, top: Int, end: Int, is_real: Bool) -> Bool {
  every id, node in @nodes {
    every mark: Status? {
      if @has_not_waited(before) and node.kind is :test(_) and @jobs.remembers(id, mark) {
        before.jobs.remembers(id, mark)
          or is_as_answered(node, mark, @answers)
          or (is_real
            and id < end
            and mark == before.marks[id]
            and is_in_done_step(@nodes, before.marks, top, id))
      }
    }
  }
}

// Whether a node may run, which a step with an action may not while it's before its job's place.
spec fn Decision.is_open(self, id: Size) -> Bool {
  id < @nodes.size and (@nodes[id].is_watched or not @jobs.is_kept(id))
}

// Whether each new answer is the World's.
spec fn Decision.was_answered(self, before: Decision) -> Bool {
  @answers.size == before.answers.size and every node in @nodes {
    if node.kind is :test(test)
        and test.condition < @answers.size
        and @answers[test.condition] is some(answer) {
      before.answers[test.condition] == answer or was_told(node.name, answer)
    }
  }
}

// Whether it has found no more leftovers, and hasn't had to stop short.
spec fn Decision.has_not_waited(self, before: Decision) -> Bool { @waits == before.waits }

spec fn Decision.has_same_place(self, before: Decision) -> Bool {
  @has_not_waited(before) and identical(@place, before.place)
}

// Whether only a walk onward has waited, or has kept an ending.
spec fn Decision.may_wait(self, before: Decision, walk: Walk) -> Bool {
  @waits >= before.waits and (walk is :onward or @has_same_place(before))
}

// Whether a node is in a fallback's branch that has been found to fail during the call.
pub spec fn was_in_failed_alternative(nodes: [Node], id: Int) -> Bool {
  any Decision.reconsider(_, branch) returned _ {
    is_alternative(nodes, branch) and is_in_branch(nodes, id, branch)
  }
}

// A rehearsal asks whether a branch that failed could go differently now. It checks each condition
// afresh, and supposes that each action would end as it did before, unless that ending has lapsed.
// Simply running the branch again would cancel the villager's other work on every tick. The other
// two walks are real: one goes onward from the villager's place, and one begins a new try.
table Walk  | is_real: Bool {
  onward    | true
  new_try   | true
  rehearsal | false
}

fn Decision.visit(edit self, id: Size, walk: Walk) -> Status {
  proved require id < @nodes.size and are_sound(@nodes, @marks, id, @nodes[id].end)
  proved require if walk is :onward { agree_in(@marks, @entry, id, @nodes[id].end) }
  claim @follows(old self, id, @nodes[id].end)
  claim @keeps_fresh(old self, id, @nodes[id].end, walk.is_real)
  claim @was_answered(old self)
  claim @may_wait(old self, walk)
  claim @marks[id] == result and are_sound(@nodes, @marks, id, @nodes[id].end)
  claim if @has_not_waited(old self) {
    are_settled(@nodes, @marks, id, @nodes[id].end)
      and @is_fresh(old self, id, @nodes[id].end, walk.is_real)
  }

  claim if walk.is_real { stay_done(@nodes, old @marks, @marks, id, @nodes[id].end) }
  claim if walk.is_real {
    retries_start_over(@nodes, old @marks, @marks, id, @nodes[id].end)
  }

  claim if walk.is_real and @has_not_waited(old self) {
    obstacles_are_fresh(@nodes, old @marks, @marks, @answers, id, @nodes[id].end)
  }

  claim before World.check(villager, _) { villager == old @villager }
  decreases (@nodes.size - id, 5)

  prove every below in id..@nodes[id].end {
    (if @marks[below] == :running { @marks[id] == :running })
      and if @marks[id] is none { @marks[below] is none }
  } by {
    nothing_below(@nodes, @marks, id, below)
  }

  // A job that's under way has the marks of the steps before its place already. A guard that it has
  // kept after its place has to wait like any other step.
  mark = @marks[id]
  if @jobs.is_kept(id) and (walk is :rehearsal or mark is none | some(:failed)) {
    must_wait = mark is none and walk is :onward and @is_waiting() and @nodes[id].is_watched
    return if must_wait { @wait_at(id) } else { @recall(id) }
  }

  if walk is :rehearsal { return @evaluate(id, walk) }

  if mark == :succeeded and not @nodes[id].is_watched { return :succeeded }
  if mark == :failed {
    // An action's failure fails its group even if it has lapsed. Only a fallback tries again.
    if @nodes[id].kind is :action and not @is_fallback_branch(id) { return :failed }
    return @revisit_failure(id, walk)
  }

  if mark is none and walk is :onward and @is_waiting() { return @wait_at(id) }

  waits = @waits
  resets = @reset_jobs.size
  status = @evaluate(id, walk)
  if walk is :onward { @leave(id, status) }
  prove if walk is :onward {
    retries_start_over(@nodes, @entry, @marks, id, @nodes[id].end)
  }

  prove if walk is :onward { agree_in(old @marks, @entry, id, @nodes[id].end) }

  // A branch that was under way has failed with its done steps taken as read, and so has one whose
  // job has just forgotten its place. Before a fallback passes it over, it's looked at afresh.
  was_partway = mark is not none or @reset_jobs.size > resets
  if status is :failed and was_partway and @is_fallback_branch(id) {
    return @revisit_failure(id, walk)
  }

  // A step is done whatever its cancels change, and so is each group that it completes.
  has_just_succeeded = status is :succeeded and @place[id] == :running
  if has_just_succeeded and (is_step(@nodes, id) or @waits > waits) and @is_at_work(id, walk) {
    @keep_ending(id)
    @collect_leftovers(id)
  }

  status
}

// Takes a step that its job has kept as done, as if the villager had never left. So a guard is
// asked as it would be on any tick, even in a rehearsal, and an `if` in it stays passed.
fn Decision.recall(edit self, step: Size) -> Status {
  proved require step < @nodes.size and @jobs.is_kept(step)
  claim @follows(old self, step, @nodes[step].end)
  claim @keeps_fresh(old self, step, step, false)
  claim @was_answered(old self)
  claim @has_same_place(old self)
  claim @marks[step] == result and are_settled(@nodes, @marks, step, @nodes[step].end)
  claim @is_fresh(old self, step, @nodes[step].end, false)
  claim every id in step..@nodes[step].end { is_in_job(@nodes, id) }
  claim before World.check(villager, _) { villager == old @villager }
  decreases (@nodes.size - step, 4)

  @jobs.restore(@nodes, edit @marks, step)
  if not @nodes[step].is_watched { return :succeeded }

  status = @evaluate(step, :new_try)
  if status is :succeeded { @jobs.keep(@nodes, @marks, step) }
  status
}

// Brings a job's place up to date with its marks. A rehearsal's successes are only supposed.
fn Decision.update_job(edit self, job: Size, walk: Walk) {
  proved require job < @nodes.size and @nodes[job].kind is :group(:job)
  proved require are_sound(@nodes, @marks, job + 1, @nodes[job].end)
  claim @jobs.adds_only(old @jobs, @marks, job + 1, @nodes[job].end)
  claim @reset_jobs.size >= old @reset_jobs.size

  is_given_up =
    @nodes[job].children.any(step => @nodes[step].is_watched and @marks[step] == :failed)
  if is_given_up or (walk.is_real and @marks[job] == :succeeded) {
    @reset_job(job)
  } else if walk.is_real {
    @jobs.advance(@nodes, @marks, job)
  }
}

fn Decision.reset_job(edit self, job: Size) {
  proved require job < @nodes.size
  claim @jobs.adds_only(old @jobs, [], job, job) and @reset_jobs.size >= old @reset_jobs.size

  if @jobs.forget(@nodes, job) { _ = @reset_jobs.add(job) }
  proof pigeonhole_in_range(@reset_jobs.keys(), each => each, 0, @nodes.size)
}

fn Decision.is_fallback_branch(self, id: Size) -> Bool {
  @nodes[id].parent is some(parent) and @nodes[parent].kind is :group(:fallback)
}

// Whether an action is running in a branch. What a new try leaves over is judged when it's
// complete.
fn Decision.is_at_work(self, branch: Size, walk: Walk) -> Bool {
  walk is :onward and @running.count_in(branch, @nodes[branch].end) > 0
}

fn Decision.keep_ending(edit self, branch: Size) {
  proved require branch < @nodes.size and are_sound(@nodes, @marks, branch, @nodes[branch].end)
  proved require @place[branch] == :running and is_ending(@nodes, @entry, @marks, branch)
  claim @place[branch] != :running

  for id in branch..@nodes[branch].end {
    invariant differ_only_in(old @place, @place, branch, id)
      and agree_in(@marks, @place, branch, id)

    @place[id] = @marks[id]
  }

  proof ending_is_sound(@nodes, old @place, @place, @marks, branch)
  proof one_more_ending(@nodes, @entry, old @place, @place, @marks, branch)

  @place_jobs.update_branch(@nodes, branch, @jobs)
  if @nodes[branch].parent is some(group) and @nodes[group].kind is :group(:job) {
    @place_jobs.advance(@nodes, @place, group)
  }
}

// Adds the actions that are running in a branch that no longer wants them.
fn Decision.collect_leftovers(edit self, branch: Size) {
  proved require branch < @nodes.size and @place[branch] != :running
  claim @waits >= old @waits

  prove every id in branch..@nodes[branch].end { @place[id] != :running } by {
    nothing_below(@nodes, @place, branch, id)
  }

  for id in branch..@nodes[branch].end {
    invariant (@waits == 0) == @leftovers.is_empty() and @waits >= old @waits
    invariant are_left_over(@leftovers, @running, @place)

    if @running.has(id) and @marks[id] != :running {
      @leftovers.push(id)
      @waits += 1
    }
  }
}

// Leaves a branch undecided, so that its group neither goes on nor ends.
fn Decision.wait_at(edit self, branch: Size) -> Status {
  proved require @is_open(branch) and are_sound(@nodes, @marks, branch, @nodes[branch].end)
  proved require @is_waiting()
  claim @waits > old @waits
  claim differ_only_in(old @marks, @marks, branch, @nodes[branch].end)
  claim result is :running and @marks[branch] == result
  claim every id in branch + 1..@nodes[branch].end { @marks[id] is none }
  claim are_sound(@nodes, @marks, branch, @nodes[branch].end)

  forget(edit @marks, @nodes, branch)
  @marks[branch] = :running
  @waits += 1
  :running
}

// A new try stands only if it wants all that's still running in the branch. Otherwise the branch is
// reconsidered once the rest is canceled.
inline fn Decision.revisit_failure(edit self, id: Size, walk: Walk) -> Status {
  proved require @is_open(id) and are_sound(@nodes, @marks, id, @nodes[id].end)
  proved require @marks[id] == :failed
  proved require if walk is :onward and @place[id] == :running {
    is_ending(@nodes, @entry, @marks, id)
  }

  claim @follows(old self, id, @nodes[id].end)
  claim @keeps_fresh(old self, id, id, false)
  claim @was_answered(old self)
  claim @may_wait(old self, walk)
  claim @marks[id] == result and are_sound(@nodes, @marks, id, @nodes[id].end)
  claim if @has_not_waited(old self) {
    are_settled(@nodes, @marks, id, @nodes[id].end)
      and @is_fresh(old self, id, @nodes[id].end, false)
  }

  claim retries_start_over(@nodes, old @marks, @marks, id, @nodes[id].end)
  claim any Decision.reconsider(_, branch) returned _ { branch == id }
  claim before World.check(villager, _) { villager == old @villager }
  decreases (@nodes.size - id, 4)

  if not @is_at_work(id, walk) { return @reconsider(id) }

  if @place[id] == :running { @keep_ending(id) }
  waits = @waits
  status = @reconsider(id)
  @collect_leftovers(id)
  if @waits > waits { @wait_at(id) } else { status }
}

// Tries a branch that has failed again from its first step, if it could go differently now.
fn Decision.reconsider(edit self, id: Size) -> Status {
  proved require @is_open(id) and are_sound(@nodes, @marks, id, @nodes[id].end)
  proved require @marks[id] == :failed
  claim @follows(old self, id, @nodes[id].end)
  claim @keeps_fresh(old self, id, id, false)
  claim @was_answered(old self)
  claim @has_same_place(old self)
  claim @marks[id] == result and are_settled(@nodes, @marks, id, @nodes[id].end)
  claim @is_fresh(old self, id, @nodes[id].end, false)

  // None of the branch's earlier work counts, unless it's in a part that still fails.
  claim retries_start_over(@nodes, old @marks, @marks, id, @nodes[id].end)
  claim before World.check(villager, _) { villager == old @villager }
  decreases (@nodes.size - id, 3)

  loop {
    decreases (@nodes.size - @reset_jobs.size, @endings_in(id))
    invariant @follows(old self, id, @nodes[id].end)
    invariant @was_answered(old self)
    invariant @keeps_fresh(old self, id, id, false)
    invariant @has_same_place(old self)

    endings = @endings_in(id)
    resets = @reset_jobs.size
    if @evaluate(id, :rehearsal) is not :failed {
      @start_over(id)
      status = @evaluate(id, :new_try)
      if status is not :failed { return status }
    }

    // A look depends only on the answers, the jobs' places and how the actions ended. If this one
    // has forgotten a place or an ending, another could go differently, and that mustn't wait for
    // the next decision.
    if @reset_jobs.size > resets { continue }
    if endings == 0 or @endings_in(id) >= endings { return :failed }
  }
}

// Counts the actions in a branch that are remembered to have succeeded or failed. It leaves out
// those in a job's kept steps, which a look may bring back.
fn Decision.endings_in(self, branch: Size) -> Size {
  var count = 0, kept_end = 0
  for at, mark in @marks[branch..@nodes[branch].end] {
    id = branch + at
    if mark is not some(:succeeded | :failed) or id < kept_end { continue }

    if mark == :succeeded and @jobs.is_kept(id) {
      kept_end = @nodes[id].end
    } else if @nodes[id].kind is :action {
      count += 1
    }
  }

  count
}

fn Decision.evaluate(edit self, id: Size, walk: Walk) -> Status {
  proved require @is_open(id) and are_sound(@nodes, @marks, id, @nodes[id].end)
  proved require if walk is :onward { agree_in(@marks, @entry, id, @nodes[id].end) }
  proved require if walk.is_real {
    @marks[id] != :failed and (@marks[id] != :succeeded or @nodes[id].is_watched)
  }

  claim @follows(old self, id, @nodes[id].end)
  claim @keeps_fresh(old self, id, @nodes[id].end, walk.is_real)
  claim @was_answered(old self)
  claim @may_wait(old self, walk)
  claim @marks[id] == result and are_sound(@nodes, @marks, id, @nodes[id].end)
  claim if @has_not_waited(old self) {
    are_settled(@nodes, @marks, id, @nodes[id].end)
      and @is_fresh(old self, id, @nodes[id].end, walk.is_real)
  }

  claim if walk.is_real { stay_done(@nodes, old @marks, @marks, id, @nodes[id].end) }
  claim if walk.is_real {
    retries_start_over(@nodes, old @marks, @marks, id, @nodes[id].end)
  }

  claim if walk.is_real and @has_not_waited(old self) {
    obstacles_are_fresh(@nodes, old @marks, @marks, @answers, id + 1, @nodes[id].end)
  }

  claim before World.check(villager, _) { villager == old @villager }
  decreases (@nodes.size - id, 2)

  node = @nodes[id]
  status = match node.kind {
    :action if walk is :rehearsal and @lapsed.has(id) => Status.running
    :action => @marks[id] else :running
    :test(test) => if @passes(test, node.name) { :succeeded } else { :failed }
    :group(group) if walk is :rehearsal and group is :parallel_all | :parallel_race => {
      @rehearse_parallel(id, group)
    }
    :group(group) => @visit_children(id, group, walk)
  }

  spec unmarked = @marks
  @marks[id] = status
  prove every child in node.children { mark_of(@marks, child) == mark_of(unmarked, child) }
  prove if @has_not_waited(old self) { is_settled(@nodes, @marks, id) }
  proof one_mark_changes(@nodes, unmarked, @marks, id)
  if node.kind is :group(:job) { @update_job(id, walk) }
  status
}

// A parallel group that its conditions would end starts nothing, whichever line comes first.
fn Decision.rehearse_parallel(edit self, id: Size, group: Group) -> Status {
  proved require id < @nodes.size and @nodes[id].kind == :group(group)
  proved require are_sound(@nodes, @marks, id, @nodes[id].end)
  claim @follows(old self, id, @nodes[id].end)
  claim @keeps_fresh(old self, id, id, false)
  claim @was_answered(old self)
  claim @has_same_place(old self)
  claim are_settled(@nodes, @marks, id + 1, @nodes[id].end)
  claim @is_fresh(old self, id + 1, @nodes[id].end, false)
  claim stands_as(result, group, @nodes[id].children, @marks)
  claim before World.check(villager, _) { villager == old @villager }
  decreases (@nodes.size - id, 1)

  var given_up = List<Size>()
  if @endings_in(id) > 0 and @first_look(id, id, edit given_up) is not :running {
    forget(edit @marks, @nodes, id)
  }

  status = @visit_children(id, group, :rehearsal)

  // These have kept their places until now, so that both looks would take them from there.
  for job in given_up { @reset_job(job) }

  status
}

// Says how a branch would stand if it were begun afresh, before any action had started. It takes
// each job from its place, and adds those whose guards fail to `given_up`. In a guard that's kept,
// `step` is that guard, and elsewhere it's the branch itself.
fn Decision.first_look(edit self, id: Size, step: Size, edit given_up: List<Size>) -> Status {
  proved require id < @nodes.size and every job in given_up { job < @nodes.size }
  claim every job in given_up { job < @nodes.size }
  claim @follows(old self, id, id)
  claim @was_answered(old self)
  claim @marks == old @marks and @has_same_place(old self)
  claim before World.check(villager, _) { villager == old @villager }
  decreases @nodes.size - id

  node = @nodes[id]
  had_succeeded = @jobs.has_success(step, id)
  if had_succeeded and not node.is_watched { return :succeeded }

  group = match node.kind {
    :action => return :running
    :test(test) => return if @passes(test, node.name) { :succeeded } else { :failed }
    :group(group) => group
  }

  var status: Status = if group is :fallback { :failed } else { :succeeded }
  for child in node.children {
    child_status = @first_look(child, if had_succeeded { step } else { child }, edit given_up)
    if group is :job and @nodes[child].is_watched and child_status is :failed { given_up.push(id) }
    if not goes_on(group, child_status) { return child_status }
    if child_status is :running { status = :running }
  }

  status
}

// Takes back a branch's successes, since the villager has been doing something else since then.
// The parts that would still fail stay as they are, and the new try recalls a job's kept steps.
fn Decision.start_over(edit self, id: Size) {
  proved require id < @nodes.size and are_sound(@nodes, @marks, id, @nodes[id].end)
  claim @follows(old self, id, @nodes[id].end)
  claim @has_same_place(old self)
  claim are_sound(@nodes, @marks, id, @nodes[id].end) and @answers == old @answers
  claim if (old @marks)[id] is some(:running | :succeeded) { @marks[id] is none | some(:running) }
  claim has_no_credit(@nodes, @marks, id, @nodes[id].end)
  decreases @nodes.size - id

  prove every below in id..@nodes[id].end {
    if @marks[id] is none { @marks[below] is none }
  } by {
    nothing_below(@nodes, @marks, id, below)
  }

  if @marks[id] is none or @marks[id] == :failed { return }
  if @jobs.is_kept(id) { return forget(edit @marks, @nodes, id) }

  @marks[id] = :running
  for at, child in @nodes[id].children {
    invariant has_no_credit(@nodes, @marks, id, @nodes[id].children.get(at) else @nodes[id].end)
    invariant @follows(old self, id, @nodes[id].end)
    invariant @has_same_place(old self)
    invariant @marks[id] == :running
      and are_sound(@nodes, @marks, id, @nodes[id].end)
      and @answers == old @answers

    spec before = @marks
    @start_over(child)
    proof others_are_unaffected(@nodes, before, @marks, child)
  }
}

fn Decision.passes(edit self, test: Test, name: Str) -> Bool {
  answer = @answers[test.condition] else World.check(@villager, name)
  @answers[test.condition] = answer
  answer == test.expected
}

fn Decision.visit_children(edit self, id: Size, group: Group, walk: Walk) -> Status {
  proved require id < @nodes.size and @nodes[id].kind == :group(group)
  proved require are_sound(@nodes, @marks, id + 1, @nodes[id].end)
  proved require if walk is :onward { agree_in(@marks, @entry, id + 1, @nodes[id].end) }
  claim @follows(old self, id + 1, @nodes[id].end)
  claim @keeps_fresh(old self, id + 1, @nodes[id].end, walk.is_real)
  claim @was_answered(old self)
  claim @may_wait(old self, walk)
  claim are_sound(@nodes, @marks, id + 1, @nodes[id].end)
  claim if @has_not_waited(old self) {
    are_settled(@nodes, @marks, id + 1, @nodes[id].end)
      and @is_fresh(old self, id + 1, @nodes[id].end, walk.is_real)
  }

  claim if walk.is_real {
    stay_done(@nodes, old @marks, @marks, id + 1, @nodes[id].end)
  }

  claim if walk.is_real {
    retries_start_over(@nodes, old @marks, @marks, id + 1, @nodes[id].end)
  }

  claim if walk.is_real and @has_not_waited(old self) {
    obstacles_are_fresh(@nodes, old @marks, @marks, @answers, id + 1, @nodes[id].end)
  }

  claim if @has_not_waited(old self) or result is not :running {
    stands_as(result, group, @nodes[id].children, @marks)
  }

  claim before World.check(villager, _) { villager == old @villager }
  decreases (@nodes.size - id, 0)

  children = @nodes[id].children
  waits = @waits
  var status: Status = if group is :fallback { :failed } else { :succeeded }

  for at, child in children {
    spec next = children.get(at) else @nodes[id].end

    invariant @follows(old self, id + 1, next)
    invariant @was_answered(old self)
    invariant @keeps_fresh(old self, id + 1, next, walk.is_real)
    invariant @may_wait(old self, walk)
    invariant if walk is :onward { agree_in(@marks, @entry, next, @nodes[id].end) }
    invariant if @has_not_waited(old self) {
      are_settled(@nodes, @marks, id + 1, next) and @is_fresh(old self, id + 1, next, walk.is_real)
    }

    invariant if walk.is_real { stay_done(@nodes, old @marks, @marks, id + 1, next) }
    invariant if walk.is_real { retries_start_over(@nodes, old @marks, @marks, id + 1, next) }
    invariant if walk.is_real and @has_not_waited(old self) {
      obstacles_are_fresh(@nodes, old @marks, @marks, @answers, id + 1, next)
    }

    invariant are_sound(@nodes, @marks, id + 1, @nodes[id].end)
    invariant every i in 0..at { @marks[children[i]] is some(mark) and goes_on(group, mark) }
    invariant (status is :running) == any i in 0..at { @marks[children[i]] == :running }
    invariant status is :running or status == if group is :fallback { :failed } else { :succeeded }

    spec before = @marks
    proof siblings_are_beside(@nodes, old @marks, before, id, child)
    follows_a_wait = @waits > waits
    child_status = @visit(child, walk)
    prove differ_only_in(before, @marks, child, @nodes[child].end)
    proof others_are_unaffected(@nodes, before, @marks, child)
    proof siblings_are_beside(@nodes, @marks, @marks, id, child)
    prove @keeps_fresh(old self, id + 1, @nodes[child].end, walk.is_real)
    prove if @has_not_waited(old self) {
      @is_fresh(old self, id + 1, @nodes[child].end, walk.is_real)
    }

    if child_status is :running { status = :running }
    if goes_on(group, child_status) { continue }

    // A leftover in any branch of a parallel group may be why this one fails. And a race isn't won
    // while an earlier branch is undecided.
    is_in_doubt = walk is :onward
      and group is :parallel_all | :parallel_race
      and (child_status is :failed or follows_a_wait)

    // This child speaks for the group, so nothing else in it may run.
    spec visited = @marks
    for other_at, other in children {
      spec reached = max(@nodes[child].end, children.get(other_at) else @nodes[id].end)

      invariant @follows(old self, id + 1, @nodes[id].end)
      invariant @was_answered(old self)
      invariant @keeps_fresh(old self, id + 1, @nodes[id].end, walk.is_real)
      invariant are_sound(@nodes, @marks, id + 1, @nodes[id].end)
      invariant @may_wait(old self, walk)
      invariant agree_in(@marks, old @marks, reached, @nodes[id].end)
      invariant if @has_not_waited(old self) {
        are_settled(@nodes, @marks, id + 1, reached)
          and @is_fresh(old self, id + 1, reached, walk.is_real)
      }

      invariant if walk.is_real { stay_done(@nodes, old @marks, @marks, id + 1, reached) }
      invariant if walk.is_real {
        retries_start_over(@nodes, old @marks, @marks, id + 1, reached)
      }

      invariant if walk.is_real and @has_not_waited(old self) {
        obstacles_are_fresh(@nodes, old @marks, @marks, @answers, id + 1, reached)
      }

      invariant every i, each in children {
        @marks[each]
          == if i < other_at and (i > at or (i < at and visited[each] == :running)) {
            none
          } else {
            visited[each]
          }
      }

      if other_at > at or (other_at < at and @marks[other] == :running) {
        spec remembered = @marks
        prove if other_at > at {
          every below in other..@nodes[other].end {
            is_in_done_step(@nodes, old @marks, id + 1, below)
                == is_in_done_step(@nodes, remembered, other, below)
              and remembered[below] == (old @marks)[below]
          }
        } by {
          siblings_are_beside(@nodes, old @marks, remembered, id, other)
        }

        @drop_branch(other, is_in_doubt and other_at > at)
        proof others_are_unaffected(@nodes, remembered, @marks, other)
        proof other_failures_stay(@nodes, remembered, @marks, id + 1, other)
      }
    }

    if is_in_doubt and @waits > waits { return :running }

    proof child_speaks_for_group(group, children, at, child_status, visited, @marks)
    return child_status
  }

  status
}

// Forgets a branch that its group no longer wants. If that's in doubt, it first looks there for
// leftovers.
fn Decision.drop_branch(edit self, id: Size, is_in_doubt: Bool) {
  proved require id < @nodes.size and are_sound(@nodes, @marks, id, @nodes[id].end)
  proved require if is_in_doubt { agree_in(@marks, @entry, id, @nodes[id].end) }
  claim @follows(old self, id, @nodes[id].end)
  claim @keeps_fresh(old self, id, @nodes[id].end, is_in_doubt)
  claim @was_answered(old self)
  claim @waits >= old @waits and (is_in_doubt or @has_same_place(old self))
  claim every below in id..@nodes[id].end { @marks[below] is none }
  claim are_settled(@nodes, @marks, id, @nodes[id].end)
  claim before World.check(villager, _) { villager == old @villager }
  decreases (@nodes.size - id, 6)

  if is_in_doubt and @marks[id] == :running { _ = @visit(id, :onward) }
  forget(edit @marks, @nodes, id)
}

// Whether a group goes on to its next child. If it doesn't, it takes this child's status.
table goes_on(group: Group, child: Status) -> Bool {
  :sequence or :job | :succeeded             => true
  :fallback         | :failed                => true
  :parallel_all     | :succeeded or :running => true
  :parallel_race    | :running               => true
  _                 | _                      => false
}

// A group stands as the child that it stops at, once nothing else in it runs.
proof fn child_speaks_for_group(
  group: Group,
  children: [Size],
  at: Int,
  status: Status,
  visited: [Status?],
  marks: [Status?],
) {
  require 0 <= at < children.size,
    mark_of(visited, children[at]) == status,
    not goes_on(group, status)
  require every i, each in children {
    (i < at) == (each < children[at]) and (i > at) == (each > children[at])
  }

  require every i in 0..at {
    mark_of(visited, children[i]) is some(mark) and goes_on(group, mark)
  }

  require every i, each in children {
    is_dropped = i > at or (i < at and mark_of(visited, each) == :running)
    mark_of(marks, each) == if is_dropped { none } else { mark_of(visited, each) }
  }

  claim stands_as(status, group, children, marks)
}

fn forget(edit marks: [Status?], nodes: [Node], branch: Size) {
  proved require is_nested(nodes) and marks.size == nodes.size
  proved require branch < nodes.size and are_sound(nodes, marks, branch, nodes[branch].end)
  claim differ_only_in(old marks, marks, branch, nodes[branch].end)
  claim every id in branch..nodes[branch].end { marks[id] is none }
  claim are_settled(nodes, marks, branch, nodes[branch].end)

  prove every id in branch..nodes[branch].end {
    if marks[branch] is none { marks[id] is none }
  } by {
    nothing_below(nodes, marks, branch, id)
  }

  if marks[branch] is none { return }
  for id in branch..nodes[branch].end { marks[id] = none }
}
