// When a failed branch forgets how the actions in a parallel group ended.

import /src/world { World }
import /villagers { Villager }
import ./stage { Stage, bracketed }

with World = Stage.new()

// Returns a villager who kneads unless this branch is possible.
fn kneading_unless(branch: Str) -> Villager {
  Villager.new(1, bracketed("fallback [{branch}, do knead]"))
}

// Ticks with just these facts true, and returns the calls that it made about actions.
fn Villager.calls_when(edit self, take facts: List<Text>) -> Text {
  World.set_facts(facts)
  expect @tick() == :running
  World.take_calls()
}

test "after a spilled bucket she goes to the next fire, whichever line comes first" {
  lines = each("do carry, while fire", "while fire, do carry")
  var ann = kneading_unless("parallel all [{lines}]")
  expect ann.calls_when(["fire"]) == "start carry"
  World.spoil("carry")
  expect ann.calls_when(["fire"]) == "step carry (failed), start knead"
  expect ann.calls_when(["fire"]) == "step knead"
  expect ann.calls_when([]) == "step knead"
  expect ann.explain().text() == """
    knead
      couldn't follow line 2: "fire" was false
    """

  expect ann.calls_when(["fire"]) == "cancel knead, start carry"
}

test "a race that was lost is run again at the next fire" {
  var ann = kneading_unless("parallel race [do carry, sequence [while fire, do shout]]")
  expect ann.calls_when(["fire"]) == "start carry, start shout"
  World.spoil("carry")
  expect ann.calls_when(["fire"]) == "step carry (failed), cancel shout, start knead"
  expect ann.calls_when(["fire"]) == "step knead"
  expect ann.calls_when([]) == "step knead"
  expect ann.calls_when(["fire"]) == "cancel knead, start carry, start shout"
}

test "it forgets a failure that a stand-in made up for, and one after an earlier step" {
  var ann = kneading_unless("""
    sequence [do wait, parallel all [fallback [do carry, do shout], while fire], if daytime]
    """)

  World.finish("wait")
  World.spoil("carry")
  World.finish("shout")
  expect ann.calls_when(["fire"]).ends_with("start shout (succeeded), start knead")
  expect ann.calls_when([]) == "step knead"
  World.finish("wait")
  expect ann.calls_when(["fire", "daytime"]) == "cancel knead, start wait (succeeded), start carry"
}

test "a race that a condition would now win forgets that it was lost" {
  var ann =
    kneading_unless("sequence [parallel race [do carry, fallback [if wet, do wait]], do rest]")
  World.spoil("carry")
  expect ann.calls_when([]) == "start carry (failed), start knead"
  expect ann.calls_when(["wet"]) == "cancel knead, start rest"
}

test "a condition that only comes after an action doesn't make the group forget" {
  var ann = kneading_unless("parallel all [do carry, sequence [do walk, while fire]]")
  World.spoil("carry")
  expect ann.calls_when(["fire"]) == "start carry (failed), start knead"
  expect ann.calls_when([]) == "step knead"
  expect ann.calls_when(["fire"]) == "step knead"
}

test "a bucket that the failed group held itself doesn't make it forget" {
  var ann = kneading_unless("parallel all [do wait, do water, if bucket is free]")
  expect ann.calls_when([]) == "start wait, start water"
  World.spoil("wait")
  expect ann.calls_when([]) == "step wait (failed), cancel water, start knead"
  expect ann.calls_when([]) == "step knead"
}
