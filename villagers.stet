// Runs villagers' behavior trees for a game whose world, movement and clock stay in Rust.

import ./src/explanation { Explanation, SetAsideJob }
import ./src/marks { is_wanted, mark_of }
import ./src/parser
import ./src/progress { Progress }
import ./src/tree { Tree, may_run_together, root }
import ./src/work { Work }
import ./src/world {
  Action, Status, World, cancels_only, net_starts, times_canceled, times_listed, turns_taken,
  was_reported,
}

// Only these can reach the World, so their claims cover every call that's made to it.
claim never uses World.check except [Villager.tick]
claim never uses World.start except [Villager.tick]
claim never uses World.step except [Villager.tick]
claim never uses World.cancel except [Villager.tick, Villager.stop]

// One villager's progress in a tree. Call `stop` before you drop it, since a drop can't call back
// to cancel what's running.
pub type Villager { id: Int, tree: Tree, progress: Progress, running: List<Action> = [] }
  // Between calls, each group stands as its children say, and only what the tree wants is running.
  claim @progress.is_settled(@tree)
  claim every action in @running { is_wanted(@tree.nodes, @progress.position.marks, action.id) }
  claim @running.is_empty() or @progress.position.marks[root] == :running

  // **Keep trying.** Such a line never counts as failed, so nothing fails or is passed over for it.
  claim has_no_failed_try(@tree, @progress)

spec fn has_no_failed_try(tree: Tree, progress: Progress) -> Bool {
  every id, node in tree.nodes {
    if node.kind is :action and node.keeps_trying { not progress.remembers(id, :failed) }
  }
}

// Which of an action's turns in a tick comes next. It gets one, and a second if it's a
// `keep trying` and the first one fails. So the tick ends even if actions keep undoing each other,
// or one fails every time that it starts.
type Turn = first | second | next_tick

// How many times an action is under way at this point in a call, going by what the World has seen.
spec fn under_way(on_entry: [Action], id: Size) -> Int {
  times_listed(on_entry, id) + net_starts(id)
}

// How many turns an action is due in this call, going by what the World has said of it so far.
spec fn turns_due(tree: Tree, id: Size) -> Int {
  if tree.nodes.get(id) is some(node) and node.keeps_trying and was_reported(id, :failed) {
    2
  } else {
    1
  }
}

// Whether each action's next turn is the one that the World's calls make it.
spec fn counts_turns(tree: Tree, turns: [Turn]) -> Bool {
  every id: Size {
    match turns.get(id) else :first {
      :first => turns_taken(id) == 0 and turns_due(tree, id) == 1
      :second => turns_taken(id) == 1 and turns_due(tree, id) == 2
      :next_tick => turns_taken(id) == turns_due(tree, id)
    }
  }
}

// The most turns that the tick could still give.
spec fn turns_left(turns: [Turn]) -> Int {
  turns.count(turn => turn is :first) + turns.count(turn => turn is not :next_tick)
}

// Whether every decision so far has wanted an action, or has at least let it carry on.
spec fn is_still_wanted(id: Size) -> Bool {
  (every Progress.wanted_actions returned wanted { wanted.has(id) })
    and every Progress.decide returned verdict {
      not (verdict is :cancel_first(leftovers) and leftovers.has(id))
    }
}

spec fn cancels_only_dropped() -> Bool {
  every id: Size {
    if is_still_wanted(id) { times_canceled(id) == 0 }
  }
}

// Whether the latest decision's leftovers have all been canceled, if it found any.
spec fn has_no_leftovers(on_entry: [Action]) -> Bool {
  every id: Size {
    if last Progress.decide returned :cancel_first(leftovers) and leftovers.has(id) {
      under_way(on_entry, id) == 0
    }
  }
}

spec fn has_decided_since_wanting() -> Bool {
  after Progress.wanted_actions(_, _) returned _ { Progress.decide called }
}

// Whether each action that has ended had done so on entry, or else the World has just said so.
spec fn endings_are_real(tree: Tree, on_entry: Progress, progress: Progress) -> Bool {
  every id, node in tree.nodes {
    every status: Status {
      if node.kind is :action and status is not :running and progress.remembers(id, status) {
        on_entry.remembers(id, status) or was_reported(id, status)
      }
    }
  }
}

// Whether the villager has decided since each cancel, which may have changed a condition.
spec fn has_decided_since_cancels() -> Bool {
  after World.cancel(_, _) returned _ { Progress.decide called }
}

// The same, for each start and step.
spec fn has_decided_since_turns() -> Bool {
  (after World.start(_, _) returned _ { Progress.decide called })
    and (after World.step(_, _) returned _ { Progress.decide called })
}

spec fn has_tree_kept_running() -> Bool {
  every Progress.decide returned verdict { verdict is not :stands(:succeeded | :failed) }
}

spec fn is_each_turn_recorded() -> Bool { Progress.record.calls.size == Work.advance.calls.size }

// Whether it's one of the tree's actions, under that line's name.
spec fn is_line_of(tree: Tree, action: Action) -> Bool {
  tree.nodes.get(action.id) is some(node) and node.kind is :action and node.name == action.name
}

// Makes a villager who hasn't begun anything. The callbacks get `id`, to say who they're about.
export fn Villager.new(id: Int, tree: Tree) -> Villager {
  claim result.id == id and result.running.is_empty()
  claim identical(result.tree, tree)
    and every mark in result.progress.position.marks { mark is none }
  claim every step: Size { not result.progress.position.jobs.is_kept(step) }

  Villager { id, tree, progress: Progress.new(tree) }
}

// Runs the villager for one tick, and returns how the tree stands. Once it has succeeded or failed,
// nothing is running, and the next tick begins it again.
//
// If a callback returns an error or panics, the running actions are canceled, and the villager's
// handle is closed.
export fn Villager.tick(edit self) -> Status {
  // **Exactly once.** The villager's list agrees with the World's. As a count can't be negative
  // here or at a start, nothing is canceled that wasn't running.
  claim every id: Size { times_listed(@running, id) == under_way(old @running, id) }
  claim before World.start(_, action) { under_way(old @running, action.id) == 0 }
  claim before World.step(_, action) { under_way(old @running, action.id) > 0 }

  // **Cancel first.** Nothing starts while an action that the latest decision dropped is under way.
  claim before World.start(_, action) {
    last Progress.wanted_actions returned wanted
      and wanted.has(action.id)
      and every id: Size { wanted.has(id) or under_way(old @running, id) == 0 }
  }

  // An action starts only beside those that are in other branches of a parallel group.
  claim before World.start(_, action) {
    every id: Size {
      if under_way(old @running, id) > 0 { may_run_together(old @tree.nodes, id, action.id) }
    }
  }

  // **Switch at once.** Each action that the tick's last decision wants has had its turns, and no
  // other is left running. None has had more than it's due.
  claim last Progress.wanted_actions returned wanted and every id: Size {
    if wanted.has(id) {
      turns_taken(id) == turns_due(old @tree, id)
    } else {
      times_listed(@running, id) == 0
    }
  }

  claim every id: Size { turns_taken(id) <= turns_due(old @tree, id) }

  // **Keep trying.** Only a failure earns a second turn, and no later line goes ahead of it.
  claim before Work.advance(_, action) { turns_taken(action.id) < turns_due(old @tree, action.id) }
  claim before Work.advance(_, action) {
    last Progress.wanted_actions returned wanted and every id in wanted {
      if id < action.id { turns_taken(id) == turns_due(old @tree, id) }
    }
  }

  // Each action that the tree has reached has had its turns, and the result is how its top line
  // stands.
  claim every id: Size {
    if is_wanted(@tree.nodes, @progress.position.marks, id) {
      turns_taken(id) == turns_due(old @tree, id)
    }
  }

  claim identical(@tree, old @tree) and @progress.position.marks[root] == result

  // The wanted actions always come from a new decision.
  claim before Progress.wanted_actions(_, _) {
    last Progress.decide returned :stands(_) and has_decided_since_wanting()
  }

  // **Ended work lets go.** Each decision is told what's running. The leftovers that it finds are
  // canceled before the next one, and no action has a turn until a decision has found none.
  claim before Progress.decide(_, _, _, running) {
    has_no_leftovers(old @running)
      and every id: Size { running.has(id) == (under_way(old @running, id) > 0) }
  }

  claim before Work.advance(_, _) { last Progress.decide returned :stands(_) }
  claim last Progress.decide returned :stands(status) and status == result

  // Nothing starts on a decision that the villager's own calls may have put out of date.
  claim before World.start(_, _) { has_decided_since_cancels() and has_decided_since_turns() }

  // What a cancel gives back is noticed in the same tick, unless the tree has ended.
  claim if result is :running { has_decided_since_cancels() }

  // A villager whose tree is running has done something, and one whose tree has ended holds
  // nothing.
  claim if result is :running {
    any id: Size { turns_taken(id) > 0 }
  } else {
    @running.is_empty()
  }

  // **Carry on.** An action that each of the tick's decisions wants isn't canceled.
  claim if succeeds { cancels_only_dropped() }

  // The tree begins again just when the last tick ended it.
  claim (Progress.begin_again called)
    == (old @progress.position.marks[root] is some(:succeeded | :failed))
  claim before Progress.decide(_, _, _, _) { has_tree_kept_running() }

  // **A job keeps its place** when the tree begins again, and nothing before that place has a turn.
  claim Progress.new never called
  claim before Progress.record(progress, _, id, _) { progress.is_past_places(old @tree, id) }

  // **True reasons.** An action counts as succeeded or failed only if the World said so.
  claim endings_are_real(@tree, old @progress, @progress)

  // Each turn's answer is recorded as it was given, before the next decision.
  claim before Progress.record(_, _, id, status) { was_reported(id, status) }
  claim before Progress.decide(_, _, _, _) { is_each_turn_recorded() }

  // The engine is told the name that's on the action's line.
  claim before World.start(_, action) { is_line_of(old @tree, action) }
  claim before World.step(_, action) { is_line_of(old @tree, action) }

  // **No sharing.** Every call is about this villager.
  claim before World.check(villager, _) { villager == old @id }
  claim @id == old @id
  claim before World.start(villager, _) { villager == old @id }
  claim before World.step(villager, _) { villager == old @id }
  claim if succeeds { cancels_only(@id) }

  // **No hanging.**
  claim terminates

  if @progress.is_over() { @progress.begin_again(@tree) }

  var work = Work.resume(@id, replace(edit @running, []))
  var turns = List.filled(@tree.nodes.size, Turn.first)

  loop {
    decreases (turns_left(turns), work.count())
    invariant every id: Size { work.times_held(id) == under_way(old @running, id) }
    invariant counts_turns(@tree, turns)
    invariant work.villager == @id and cancels_only(@id) and cancels_only_dropped()
    invariant @progress.is_sound(@tree) and endings_are_real(@tree, old @progress, @progress)
    invariant has_no_failed_try(@tree, @progress)
    invariant has_no_leftovers(old @running) and is_each_turn_recorded() and has_tree_kept_running()

    running = work.ids()
    status = match @progress.decide(@tree, @id, running) {
      :stands(standing) => standing
      :cancel_first(leftovers) => {
        prove endings_are_real(@tree, old @progress, @progress)
        others = running.filter(id => not leftovers.has(id))
        prove work.times_held(leftovers[0]) > 0 and not others.has(leftovers[0])
        spec count = work.count()
        work.keep_only(others)
        prove work.count() < count
        continue
      }
    }

    prove endings_are_real(@tree, old @progress, @progress)
    wanted = @progress.wanted_actions(@tree)
    prove cancels_only(@id)
    held = work.count()
    work.keep_only(wanted)
    prove cancels_only(@id)
    prove endings_are_real(@tree, old @progress, @progress)

    // What a canceled action gives back may make something more urgent possible. A tree that has
    // ended stays so until the next tick.
    if work.count() < held and status is :running { continue }

    var has_acted = false, must_decide = false
    spec decided = @progress.position.marks
    spec jobs = @progress.position.jobs
    spec left = turns_left(turns)
    for at, id in wanted {
      invariant counts_turns(@tree, turns) and work.villager == @id and cancels_only(@id)
      invariant every done in wanted[..at] { turns[done] is :next_tick }
      invariant not must_decide and turns_left(turns) <= left
      invariant every each: Size { work.times_held(each) == under_way(old @running, each) }
      invariant every each: Size { wanted.has(each) or work.times_held(each) == 0 }
      invariant @progress.position.marks == decided
        and cancels_only_dropped()
        and is_each_turn_recorded()
      invariant identical(@progress.position.jobs, jobs)
      invariant if status is :running { has_decided_since_cancels() }
      invariant if has_acted { turns_left(turns) < left } else { has_decided_since_turns() }

      if turns[id] is :next_tick { continue }

      // Any turn may change a condition, so only a decision's first turn can be a start.
      must_decide = has_acted and not work.is_running(id)
      if must_decide { break }

      prove wanted.has(id) and is_wanted(old @tree.nodes, decided, id)
      prove status is :running
      prove work.times_held(id) > 0 or has_decided_since_turns()
      outcome = work.advance(Action { id, name: @tree.nodes[id].name })
      @progress.record(@tree, id, outcome)
      tries_again = outcome is :failed and @tree.nodes[id].keeps_trying and turns[id] is :first
      turns[id] = if tries_again { :second } else { :next_tick }
      has_acted = true

      // An action that finishes changes what should run, so the others wait for a new decision.
      must_decide = outcome is not :running
      if must_decide { break }
    }

    if not must_decide {
      @running = work.pause()
      prove every action in @running { times_listed(@running, action.id) > 0 }
      prove every action in @running { wanted.has(action.id) }
      prove if wanted.first() is some(first) { turns_taken(first) > 0 }
      prove if @running.first() is some(first) { times_listed(@running, first.id) > 0 }
      return status
    }
  }
}

// Cancels whatever the villager is doing, and forgets each job's place. A later tick begins the
// tree again.
export fn Villager.stop(edit self) {
  // **Exactly once.** Each running action is canceled once, and nothing else is.
  claim @running.is_empty()
  claim every id: Size { under_way(old @running, id) == 0 }
  claim @id == old @id
  claim if succeeds { cancels_only(@id) }

  // The villager's position is forgotten, and so is each job's place.
  claim every mark in @progress.position.marks { mark is none }
  claim every step: Size { not @progress.position.jobs.is_kept(step) }

  var work = Work.resume(@id, replace(edit @running, []))
  work.keep_only([])
  @running = work.pause()
  @progress = Progress.new(@tree)
}

// Says what the villager is doing and why, as of the last tick. It makes no callbacks.
export fn Villager.explain(self) -> Explanation {
  claim if result is :busy(activities) { activities.map(activity => activity.action) == @running }
  claim (result is :busy(_)) == (@progress.position.marks[root] == :running)
  claim (result is :finished) == (@progress.position.marks[root] == :succeeded)
  claim (result is :stuck(_)) == (@progress.position.marks[root] == :failed)
  claim result is :busy(_) or @running.is_empty()

  explanation.explain(@tree, @progress, @running)
}

// Lists the villager's jobs that have a place and aren't under way, in the order they're written.
// It makes no callbacks.
export fn Villager.set_aside(self) -> List<SetAsideJob> { explanation.set_aside(@tree, @progress) }
