// Keeps track of the actions that a villager has started and not yet ended. Nothing else starts,
// continues or cancels an action, so each one ends exactly once whatever the tree decides.

import bitset { BitSet }
import ./world {
  Action, Status, World, cancels_only, net_starts, times_canceled, times_listed, turns_taken,
  was_reported,
}

// An action that's running. If a callback returns an error or panics, the call is aborted and the
// villager is lost, so this cleanup is the last chance to give back what the action holds.
unique type Lease { villager: Int, action: Action } cleanup World.cancel(villager, action)

// A villager's running actions, oldest first, for the length of one call from the engine. A handle
// can't keep them in this form, because there's no World to call when it's dropped.
pub type Work { pub readonly villager: Int, leases: List<Lease> }

pub spec fn Work.times_held(self, id: Size) -> Int { @leases.count(lease => lease.action.id == id) }

pub fn Work.count(self) -> Size { @leases.size }

pub fn Work.ids(self) -> List<Size> {
  claim every id: Size { result.has(id) == (@times_held(id) > 0) }

  @leases.map(lease => lease.action.id)
}

pub fn Work.is_running(self, id: Size) -> Bool { @leases.any(lease => lease.action.id == id) }

spec fn is_first_call() -> Bool {
  World.start.calls.is_empty() and World.step.calls.is_empty() and World.cancel.calls.is_empty()
}

pub fn Work.resume(villager: Int, take actions: List<Action>) -> Work {
  claim every id: Size { result.times_held(id) == times_listed(actions, id) }
  claim result.villager == villager
  claim if succeeds { World.cancel never called }

  var leases = List<Lease>()
  for action in take actions { leases.push(Lease { villager, action }) }
  Work { villager, leases }
}

// Returns the actions, which stay running until the next call.
pub fn Work.pause(take self) -> List<Action> {
  claim every id: Size { times_listed(result, id) == @times_held(id) }
  claim if succeeds { World.cancel never called }

  var actions = List<Action>()
  for lease in take @leases { actions.push(lease.release()) }
  actions
}

// Continues the action if it's running, and starts it if it isn't.
pub fn Work.advance(edit self, take action: Action) -> Status {
  claim before World.start(villager, started) {
    is_first_call()
      and villager == old @villager
      and started == action
      and (old self).times_held(action.id) == 0
  }

  claim before World.step(villager, stepped) {
    is_first_call()
      and villager == old @villager
      and stepped == action
      and (old self).times_held(action.id) > 0
  }

  claim every id: Size {
    @times_held(id) == (old self).times_held(id) + net_starts(id)
  }

  claim every id: Size {
    turns_taken(id) == if id == action.id { 1 } else { 0 }
  }

  claim every id: Size {
    id == action.id or @times_held(id) == (old self).times_held(id)
  }

  claim every id: Size {
    every status: Status {
      was_reported(id, status) == (id == action.id and status == result)
    }
  }

  claim @villager == old @villager
  claim if succeeds { World.cancel never called }

  if @leases.find_where(lease => lease.action.id == action.id) is some(at) {
    status = World.step(@villager, action)
    if status is not :running { _ = @leases.remove(at).release() }
    return status
  }

  status = World.start(@villager, action)
  if status is :running { @leases.push(Lease { villager: @villager, action }) }
  status
}

// Cancels every action whose id isn't wanted, newest first.
pub fn Work.keep_only(edit self, wanted: [Size]) {
  claim every id: Size {
    @times_held(id) == (old self).times_held(id) + net_starts(id)
  }

  claim every id: Size { wanted.has(id) or @times_held(id) == 0 }
  claim if succeeds {
    every id in wanted { times_canceled(id) == 0 }
  }

  claim @villager == old @villager
  claim if succeeds { cancels_only(@villager) }
  claim if succeeds { @count() + World.cancel.calls.size == (old self).count() }
  claim if succeeds and (any id: Size { (old self).times_held(id) > 0 and not wanted.has(id) }) {
    @count() < (old self).count()
  }

  kept = BitSet.of(wanted)
  for at in reverse 0..@leases.size {
    invariant at <= @leases.size
      and every i in at..@leases.size { wanted.has(@leases[i].action.id) }

    // Nothing changes but by a cancel, which shortens the list.
    invariant @leases.size < (old @leases).size or identical(@leases, old @leases)

    if kept.has(@leases[at].action.id) { continue }

    // This isn't left to the cleanup, which would run a second time if the callback failed.
    World.cancel(@villager, @leases.remove(at).release())
  }
}

// Ends the lease without canceling its action.
fn Lease.release(take self) -> Action {
  action = copy @action
  @cancel_cleanup()
  action
}
