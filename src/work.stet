// Keeps track of the actions that a villager has started and not yet ended. Nothing else starts,
// continues or cancels an action, so each one ends exactly once whatever the tree decides.

import ./world { Action, Status, World }

// An action that's running. If a callback returns an error or panics, the call is aborted and the
// villager is lost, so this cleanup is the last chance to give back what the action holds.
unique type Lease { villager: Int, action: Action } cleanup World.cancel(villager, action)

// A villager's running actions, oldest first, for the length of one call from the engine. A handle
// can't keep them in this form, because there's no World to call when it's dropped.
pub type Work { villager: Int, leases: List<Lease> }

pub fn Work.resume(villager: Int, take actions: List<Action>) -> Work {
  var leases = List<Lease>()
  for action in take actions { leases.push(Lease { villager, action }) }
  Work { villager, leases }
}

// Returns the actions, which stay running until the next call.
pub fn Work.pause(take self) -> List<Action> {
  var actions = List<Action>()
  for lease in take @leases { actions.push(lease.release()) }
  actions
}

// Continues the action if it's running, and starts it if it isn't.
pub fn Work.advance(edit self, take action: Action) -> Status {
  if @leases.find_where(lease => lease.action.id == action.id) is some(at) {
    status = World.step(@villager, action)
    if status is not :running { _ = @leases.remove(at).release() }
    return status
  }

  status = World.start(@villager, action)
  if status is :running { @leases.push(Lease { villager: @villager, action }) }
  status
}

// Cancels every action whose id isn't wanted, newest first.
pub fn Work.keep_only(edit self, wanted: [Size]) {
  for at in reverse 0..@leases.size {
    if wanted.has(@leases[at].action.id) { continue }

    // This isn't left to the cleanup, which would run a second time if the callback failed.
    World.cancel(@villager, @leases.remove(at).release())
  }
}

// Ends the lease without canceling its action.
fn Lease.release(take self) -> Action {
  action = copy @action
  @cancel_cleanup()
  action
}
