// A very wide group, whose work test/growth.sh counts.

import /src/world { Action, Status, World }
import /villagers { Villager }
import ./stage { bracketed }

// A world in which each action succeeds at its second turn.
type Brisk {}

Brisk is World {
  fn check(self, _villager: Int, _condition: Str) -> Bool { false }

  fn start(self, _villager: Int, _action: Action) -> Status { :running }

  fn step(self, _villager: Int, _action: Action) -> Status { :succeeded }

  fn cancel(self, _villager: Int, _action: Action) {}
}

// Returns the results of two ticks. All the actions start in the first, and end in the second.
fn run_chorus(width: Size) -> List<Status> {
  shouts = List.filled(width, "do shout").join(", ")
  var ann = Villager.new(1, bracketed("parallel all [{shouts}]"))
  with World = Brisk {} { [ann.tick(), ann.tick()] }
}

expect run_chorus(100) == [:running, :succeeded]
