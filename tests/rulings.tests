// Cases that the spec leaves open, and that the owner has settled. NOTES.md has a rule for each.

import /src/world { World }
import ./actor { villager_of }
import ./stage { Stage }

with World = Stage.new()

test "a condition after a race is asked after the loser is canceled" {
  var ann = villager_of("sequence [parallel race [do shout, do mix], if bucket, do carry]")
  _ = ann.calls_when([])
  World.finish("shout")
  World.set_facts_after("mix", ["bucket"])
  expect ann.calls_when([]) == "step shout (succeeded), cancel mix, start carry"
}

test "an `if` stays passed when the cancel that it causes makes it false" {
  var ann = villager_of("fallback [sequence [if bucket, do carry], do mix]")
  _ = ann.calls_when([])
  World.set_facts_after("mix", [])
  expect ann.calls_when(["bucket"]) == "cancel mix, start carry"
}

test "an `if` stays passed when a parallel start makes it false" {
  var ann = villager_of("parallel all [do water, sequence [if bucket is free, do carry]]")
  expect ann.calls_when([]) == "start water, start carry"
}

test "a parallel group that fails forgets the failures in its other branches" {
  var ann = villager_of("""
    fallback [
      parallel all [
        fallback [do eat, do shout],
        sequence [fallback [if bucket, do walk], do carry]],
      do knead]
    """)

  World.spoil("eat")
  expect ann.calls_when(["bucket"]) == "start eat (failed), start shout, start carry"
  World.spoil("carry")
  expect ann.calls_when([])
    == "step shout, step carry (failed), cancel shout, start eat, start walk"
}

test "a failed branch is tried again after something more urgent has come and gone" {
  var ann = villager_of("fallback [sequence [while wolf, do flee], do eat, do knead]")
  World.spoil("eat")
  expect ann.calls_when([]) == "start eat (failed), start knead"
  expect ann.calls_when(["wolf"]) == "cancel knead, start flee"
  expect ann.calls_when([]) == "cancel flee, start eat"
}

test "a failed `parallel all` is tried at the next fire, wherever its condition is" {
  lines = each("while fire, do carry", "do carry, while fire")
  var ann = villager_of("fallback [parallel all [{lines}], do knead]")
  World.spoil("carry")
  expect ann.calls_when(["fire"]) == "start carry (failed), start knead"
  expect ann.calls_when([]) == "step knead"
  expect ann.calls_when(["fire"]) == "cancel knead, start carry"
}

test "a watched fallback forgets a passed `if` once an earlier line passes" {
  var ann = villager_of("sequence [fallback [while fire, if wolf], do flee]")
  expect ann.calls_when(["wolf"]) == "start flee"
  expect ann.calls_when([]) == "step flee"
  expect ann.calls_when(["fire"]) == "step flee"
  expect ann.calls_when([], :failed) == "cancel flee"
}

test "a villager who is dropped without `stop` cancels nothing" {
  var ann = villager_of("do carry")
  expect ann.calls_when([]) == "start carry"
  ann = villager_of("do rest")
  expect ann.calls_when([]) == "start rest"
  expect World.cancel never called
}
