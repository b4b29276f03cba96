// What a villager does when a `keep trying` action fails.

import random
import /src/tree { Tree }
import /src/world { Status, World }
import ./actor { Actor, villager_of }
import ./stage { Stage, bracketed }

with World = Stage.new(quick_actions: ["walk", "buy"])

const firefighter = "fallback [sequence [while fire, keep trying carry], do rest]"

test "a spilled bucket doesn't send her to bed" {
  var ann = villager_of(firefighter)
  expect ann.calls_when(["fire"]) == "start carry"
  World.spoil("carry")
  expect ann.calls_when(["fire"]) == "step carry (failed), start carry"
  expect ann.explain().text() == """
    carry
      because "fire" was true
    """

  expect ann.calls_when(["fire"]) == "step carry"
  World.spoil("carry")
  expect ann.calls_when(["fire"]) == "step carry (failed), start carry"
  expect ann.calls_when([]) == "cancel carry, start rest"
}

test "steps that are done stay done, and the tries that failed aren't reasons" {
  var ann = villager_of("sequence [if order, do walk, keep trying light, do bake]")
  expect ann.calls_when(["order"]) == "start walk (succeeded), start light"
  World.spoil("light")
  expect ann.calls_when([]) == "step light (failed), start light"
  World.end_tries("light", [:failed, :succeeded])
  expect ann.calls_when([]) == "step light (failed), start light (succeeded), start bake"
  expect ann.explain().text() == """
    bake
      because "order" was true, "walk" succeeded, "light" succeeded
    """
}

test "a race carries on, and the new try comes before a later line's turn" {
  var ann = villager_of("parallel race [keep trying carry, do shout]")
  expect ann.calls_when([]) == "start carry, start shout"
  World.spoil("carry")
  expect ann.calls_when([]) == "step carry (failed), start carry, step shout"
  expect ann.explain().text() == "shout\ncarry"
  World.spoil("carry")
  World.finish("shout")
  expect ann.calls_when([], :succeeded)
    == "step carry (failed), start carry, step shout (succeeded), cancel carry"
}

test "a `while` that the failure makes false ends the trying" {
  var ann = villager_of("fallback [sequence [while has bucket, keep trying carry], do beat]")
  expect ann.calls_when(["has bucket"]) == "start carry"
  World.spoil("carry")
  World.set_facts_after("carry", [])
  expect ann.calls_when(["has bucket"]) == "step carry (failed), start beat"
  expect ann.explain().text() == """
    beat
      couldn't follow line 2: "has bucket" was false
    """
}

const hunter = "fallback [sequence [while wolf, do flee], keep trying hunt]"

test "something more urgent that the failure makes possible comes first" {
  var ann = villager_of(hunter)
  expect ann.calls_when([]) == "start hunt"
  World.spoil("hunt")
  World.set_facts_after("hunt", ["wolf"])
  expect ann.calls_when([]) == "step hunt (failed), start flee"
  expect ann.calls_when([]) == "cancel flee, start hunt"
}

const bread = """
  fallback [sequence [while fire, do carry], job [do buy, keep trying light, do bake], do rest]
  """

test "a job is set aside by an interruption, and not by a try that fails" {
  var ann = villager_of(bread)
  expect ann.calls_when([]) == "start buy (succeeded), start light"
  World.spoil("light")
  expect ann.calls_when([]) == "step light (failed), start light"
  expect ann.set_aside().is_empty()
  expect ann.calls_when(["fire"]) == "cancel light, start carry"
  expect ann.aside() == "the job on line 5, from line 7"
  expect ann.calls_when([]) == "cancel carry, start light"
}

test "`stop` cancels a new try once, and a `do` of the same action still fails" {
  var ann = villager_of("sequence [keep trying light, do light]")
  expect ann.calls_when([]) == "start light"
  World.spoil("light")
  expect ann.calls_when([]) == "step light (failed), start light"
  expect ann.calls_of_stop() == "cancel light"
  World.finish("light")
  expect ann.calls_when([]) == "start light (succeeded), start light"
  expect World.start.calls.map(call => call.args.action.id) == [1, 1, 1, 2]
  World.spoil("light")
  expect ann.calls_when([], :failed) == "step light (failed)"
  expect ann.explain().text() == `nothing is possible: "light" failed`
}

test "a first try that fails as it starts is followed by another on that tick" {
  var ann = villager_of(firefighter)
  World.spoil("carry")
  expect ann.calls_when(["fire"]) == "start carry (failed), start carry"
}

// Rules 7 and 12.
test "a tick ends though every try fails, and she takes up nothing less urgent" {
  var ann = villager_of(firefighter)
  expect ann.calls_when(["fire"]) == "start carry"
  World.end_tries("carry", List.filled(201, Status.failed))
  expect ann.calls_when(["fire"]) == "step carry (failed), start carry (failed)"
  for _ in 0..99 {
    expect ann.calls_when(["fire"]) == "start carry (failed), start carry (failed)"
    expect ann.explain() == :busy([])
  }

  expect ann.calls_when(["fire"]) == "start carry (failed), start carry"
}

test "a try that waits for the next tick holds up no parallel work, and has nothing to cancel" {
  var ann = villager_of("sequence [while fire, parallel all [keep trying carry, do shout]]")
  World.end_tries("carry", List.filled(4, Status.failed))
  expect ann.calls_when(["fire"]) == "start carry (failed), start carry (failed), start shout"
  expect ann.calls_when(["fire"]) == "start carry (failed), start carry (failed), step shout"
  expect ann.explain().text().starts_with("shout")
  calls = if each(false, true) { ann.calls_of_stop() } else { ann.calls_when([], :failed) }
  expect calls == "cancel shout"
}

test "a job isn't set aside while its try waits for the next tick" {
  var ann = villager_of(bread)
  World.end_tries("light", [:failed, :failed])
  expect ann.calls_when([]) == "start buy (succeeded), start light (failed), start light (failed)"
  expect ann.set_aside().is_empty()
  expect ann.calls_when([]) == "start light"
}

test "each line has its own new try, which is canceled before older work" {
  var ann = villager_of("parallel all [keep trying carry, keep trying light, do shout]")
  _ = ann.calls_when([])
  World.spoil("carry")
  World.spoil("light")
  expect ann.calls_when([])
    == "step carry (failed), start carry, step light (failed), start light, step shout"
  expect ann.calls_of_stop() == "cancel light, cancel carry, cancel shout"
}

test "she tries again on the same tick if something more urgent comes and goes" {
  var ann = villager_of(hunter)
  _ = ann.calls_when([])
  World.spoil("hunt")
  World.set_facts_after("hunt", ["wolf"])
  World.spoil("flee")
  expect ann.calls_when([]) == "step hunt (failed), start flee (failed), start hunt"
}

test "a try that succeeds earns no second turn" {
  var ann = villager_of("fallback [sequence [keep trying walk, if order], do rest]")
  World.set_facts_after("rest", ["order"])
  World.spoil("rest")
  expect ann.calls_when([]) == "start walk (succeeded), start rest (failed)"
  expect ann.calls_when(["order"], :succeeded) == "start walk (succeeded)"
}

// Whether she keeps carrying through a fire, given which of its bucketfuls spill.
fn sees_fire_out(tree: Tree, spills: [Bool]) -> Bool {
  var ann = Actor.new(1, tree)
  expect ann.calls_when(["fire"]) == "start carry"
  for is_spilled in spills {
    if is_spilled { World.spoil("carry") }
    if ann.calls_when(["fire"]).ends_with("start rest") { return false }
  }

  true
}

test "at 1,000 fires, any spill sends her to bed with `do`, and none does with `keep trying`" {
  (once, again) = (bracketed(firefighter.replace("keep trying", "do")), bracketed(firefighter))
  var rng = random.new(1)

  for _ in 0..1000 {
    var spills = List<Bool>()
    while spills.count(is_spilled => not is_spilled) < 6 { spills.push(rng.below(4) == 0) }
    expect sees_fire_out(once, spills) == not spills.has(true)
    expect sees_fire_out(again, spills)
  }
}
