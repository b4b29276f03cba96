// A villager on the stage, for the example tests. Each tick checks how the tree stands, and returns
// the calls that it made about actions, as in "step mix (succeeded), start knead".

import /src/explanation { Explanation, SetAsideJob }
import /src/tree { Tree }
import /src/world { Status, World }
import /villagers { Villager }
import ./stage { Stage, bracketed }

with World = Stage.new()

pub type Actor { villager: Villager }

pub fn Actor.new(id: Int, tree: Tree) -> Actor { Actor { villager: Villager.new(id, tree) } }

pub fn villager_of(source: Str) -> Actor { Actor.new(1, bracketed(source)) }

// Ticks with the facts as they are.
pub fn Actor.calls(edit self, status: Status = :running) -> Text {
  expect @villager.tick() == status
  World.take_calls()
}

// Ticks with just these facts true.
pub fn Actor.calls_when(edit self, take facts: List<Text>, status: Status = :running) -> Text {
  World.set_facts(facts)
  @calls(status)
}

// Ticks, when an action succeeds at its turn and leaves just these facts true.
pub fn Actor.calls_finishing(
  edit self,
  action: Str,
  take facts: List<Text>,
  status: Status = :running,
) -> Text {
  World.finish(action)
  World.set_facts_after(action, facts)
  @calls(status)
}

// The same, when it fails.
pub fn Actor.calls_spoiling(
  edit self,
  action: Str,
  take facts: List<Text>,
  status: Status = :running,
) -> Text {
  World.spoil(action)
  World.set_facts_after(action, facts)
  @calls(status)
}

pub fn Actor.calls_of_stop(edit self) -> Text {
  @villager.stop()
  World.take_calls()
}

pub fn Actor.explain(self) -> Explanation { @villager.explain() }

pub fn Actor.set_aside(self) -> List<SetAsideJob> { @villager.set_aside() }

// Returns the text of each job that's set aside.
pub fn Actor.aside(self) -> Text { @set_aside().map(job => job.text()).join("; ") }
