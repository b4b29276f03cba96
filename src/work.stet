// Keeps track of the actions that a villager has started and not yet ended. Nothing else starts,
// continues or cancels an action, so each one ends exactly once whatever the tree decides.

import ./world { Action, Status, World }

// The actions are in the order that they started.
pub type Work { pub readonly villager: Int, pub readonly actions: List<Action> = [] }

pub fn Work.new(villager: Int) -> Work { Work { villager } }

// Continues the action if it's running, and starts it if it isn't.
pub fn Work.advance(edit self, take action: Action) -> Status {
  if @actions.find_where(each => each.id == action.id) is some(at) {
    status = World.step(@villager, action)
    if status is not :running { _ = @actions.remove(at) }
    return status
  }

  status = World.start(@villager, action)
  if status is :running { @actions.push(action) }
  status
}

// Cancels every action whose id isn't wanted, newest first.
pub fn Work.keep_only(edit self, wanted: [Size]) {
  for at in reverse 0..@actions.size {
    if not wanted.has(@actions[at].id) { World.cancel(@villager, @actions.remove(at)) }
  }
}
