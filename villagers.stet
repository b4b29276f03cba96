// Runs villagers' behavior trees for a game whose world, movement and clock stay in Rust.

import ./src/explanation { Explanation }
import ./src/parser
import ./src/progress { Progress }
import ./src/tree { Tree }
import ./src/work { Work }
import ./src/world { Action, Status }

// One villager's place in a tree. Call `stop` before you drop it, since a drop can't call back to
// cancel what's running.
pub type Villager { id: Int, tree: Tree, progress: Progress, running: List<Action> = [] }

// Makes a villager who hasn't begun anything. The callbacks get `id`, to say who they're about.
export fn Villager.new(id: Int, tree: Tree) -> Villager {
  Villager { id, tree, progress: Progress.new(tree) }
}

// Runs the villager for one tick, and returns how the tree stands. Once it has succeeded or failed,
// nothing is running, and the next tick begins it again.
//
// If a callback returns an error or panics, the running actions are canceled, and the villager's
// handle is closed.
export fn Villager.tick(edit self) -> Status {
  if @progress.is_over() { @progress = Progress.new(@tree) }

  var work = Work.resume(@id, replace(edit @running, []))

  // An action gets one turn in a tick, so the tick ends even if actions keep undoing each other.
  var has_had_turn = List.filled(@tree.nodes.size, false)

  loop {
    status = @progress.decide(@tree, @id)
    wanted = @progress.wanted_actions(@tree)
    work.keep_only(wanted)

    // An action that finishes changes what should run, so the others wait for a new decision.
    var has_finished = false
    for id in wanted {
      if replace(edit has_had_turn[id], true) { continue }

      outcome = work.advance(Action { id, name: @tree.nodes[id].name })
      @progress.record(@tree, id, outcome)
      has_finished = outcome is not :running
      if has_finished { break }
    }

    if not has_finished {
      @running = work.pause()
      return status
    }
  }
}

// Cancels whatever the villager is doing. A later tick begins the tree again.
export fn Villager.stop(edit self) {
  var work = Work.resume(@id, replace(edit @running, []))
  work.keep_only([])
  @running = work.pause()
  @progress = Progress.new(@tree)
}

// Says what the villager is doing and why, as of the last tick. It makes no callbacks.
export fn Villager.explain(self) -> Explanation { explanation.explain(@tree, @progress, @running) }
