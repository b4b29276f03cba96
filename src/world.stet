// What the library asks of the engine.

// How an action, or a whole tree, is getting on.
pub type Status = running | succeeded | failed

// One `do` or `keep trying` line of a tree. The id tells apart two lines that name the same action.
pub data Action { id: Size, name: Text }

// The engine's callbacks. `villager` is the id that was given to `Villager.new`.
pub port World {
  // Says whether a condition holds for this villager.
  check(villager: Int, condition: Str) -> Bool

  // Begins an action. Any answer but `running` means that it has already finished.
  start(villager: Int, action: Action) -> Status

  // Continues a running action. Any answer but `running` finishes it.
  step(villager: Int, action: Action) -> Status

  // Stops a running action, which should give back whatever it holds.
  cancel(villager: Int, action: Action)
}

// How many times an action has been left running by `start` in this call, less the times that it
// has finished or been canceled.
pub spec fn net_starts(id: Size) -> Int {
  World.start.calls.count(call => call.args.action.id == id and call.result == :running)
    - World.step.calls.count(call => call.args.action.id == id and call.result != :running)
    - times_canceled(id)
}

pub spec fn times_canceled(id: Size) -> Int {
  World.cancel.calls.count(call => call.args.action.id == id)
}

// How many times an action has been started or continued in this call.
pub spec fn turns_taken(id: Size) -> Int {
  World.start.calls.count(call => call.args.action.id == id)
    + World.step.calls.count(call => call.args.action.id == id)
}

// Whether the World has given this answer to a `start` or a `step` of the action in this call.
pub spec fn was_reported(id: Size, status: Status) -> Bool {
  (any World.start(_, action) returned answer { action.id == id and answer == status })
    or (any World.step(_, action) returned answer { action.id == id and answer == status })
}

pub spec fn cancels_only(villager: Int) -> Bool {
  every World.cancel(whose, _) returned _ { whose == villager }
}

pub spec fn times_listed(actions: [Action], id: Size) -> Int {
  actions.count(action => action.id == id)
}
