// How a job keeps its place, and when it forgets it.

import /src/world { Status, World }
import /villagers { Villager }
import ./stage { Stage, bracketed }

with World = Stage.new()

fn villager_of(source: Str) -> Villager { Villager.new(1, bracketed(source)) }

// Ticks with just these facts true, and returns the calls that it made about actions, without their
// answers. `walk`, `buy` and `sift` succeed as they start.
fn Villager.calls_when(edit self, take facts: List<Text>, status: Status = :running) -> Text {
  World.set_facts(facts)
  for action in ["walk", "buy", "sift"] { World.finish(action) }
  expect @tick() == status
  World.take_calls().replace(" (succeeded)", "").replace(" (failed)", "")
}

test "a job runs its steps in order, and an ended one lets go first" {
  (step, first_calls, ending) = each(
    ("fallback [if wet, do water]", "start water", "cancel water"),
    ("parallel race [do wait, do water]", "start wait, start water", "step wait, cancel water"),
  )

  var ann = villager_of("job [do buy, {step}, if bucket is free, do carry]")
  expect ann.calls_when([]) == "start buy, {first_calls}"
  World.finish("wait")
  expect ann.calls_when(["wet"]) == "{ending}, start carry"
  World.finish("carry")
  expect ann.calls_when([], :succeeded) == "step carry"
}
