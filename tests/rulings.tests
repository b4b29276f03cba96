// Cases that the spec leaves open, and that the owner has settled. NOTES.md has a rule for each.

import /src/world { World }
import /villagers { Villager }
import ./stage { Stage, tree_of }

with World = Stage.new()

fn villager_of(source: Str) -> Villager { Villager.new(1, tree_of(source)) }

// Ticks with just these facts true, and returns the calls that it made about actions.
fn Villager.calls_when(edit self, take facts: List<Text>) -> Text {
  World.set_facts(facts)
  _ = @tick()
  World.take_calls()
}

test "a condition after a race is asked after the loser is canceled" {
  var ann = villager_of("sequence\n parallel race\n  do shout\n  do mix\n if bucket\n do carry")
  _ = ann.calls_when([])
  World.finish("shout")
  World.set_facts_after("mix", ["bucket"])
  expect ann.calls_when([]) == "step shout (succeeded), cancel mix, start carry"
}

test "an `if` stays passed when the cancel that it causes makes it false" {
  var ann = villager_of("fallback\n sequence\n  if bucket\n  do carry\n do mix")
  _ = ann.calls_when([])
  World.set_facts_after("mix", [])
  expect ann.calls_when(["bucket"]) == "cancel mix, start carry"
}

test "an `if` stays passed when a parallel start makes it false" {
  var ann = villager_of("parallel all\n do water\n sequence\n  if bucket is free\n  do carry")
  expect ann.calls_when([]) == "start water, start carry"
}

test "a parallel group that fails forgets the failures in its other branches" {
  var ann = villager_of("""
    fallback
      parallel all
        fallback
          do eat
          do shout
        sequence
          fallback
            if bucket
            do walk
          do carry
      do knead
    """)

  World.spoil("eat")
  expect ann.calls_when(["bucket"]) == "start eat (failed), start shout, start carry"
  World.spoil("carry")
  expect ann.calls_when([])
    == "step shout, step carry (failed), cancel shout, start eat, start walk"
}

test "a failed branch is tried again after something more urgent has come and gone" {
  var ann = villager_of("fallback\n sequence\n  while wolf\n  do flee\n do eat\n do knead")
  World.spoil("eat")
  expect ann.calls_when([]) == "start eat (failed), start knead"
  expect ann.calls_when(["wolf"]) == "cancel knead, start flee"
  expect ann.calls_when([]) == "cancel flee, start eat"
}

test "a failed `parallel all` is tried at the next fire, wherever its condition is" {
  lines = each("while fire\n  do carry", "do carry\n  while fire")
  var ann = villager_of("fallback\n parallel all\n  {lines}\n do knead")
  World.spoil("carry")
  expect ann.calls_when(["fire"]) == "start carry (failed), start knead"
  expect ann.calls_when([]) == "step knead"
  expect ann.calls_when(["fire"]) == "cancel knead, start carry"
}

test "a watched fallback forgets a passed `if` once an earlier line passes" {
  var ann = villager_of("sequence\n fallback\n  while fire\n  if wolf\n do flee")
  expect ann.calls_when(["wolf"]) == "start flee"
  expect ann.calls_when([]) == "step flee"
  expect ann.calls_when(["fire"]) == "step flee"
  expect ann.calls_when([]) == "cancel flee"
}

test "a villager who is dropped without `stop` cancels nothing" {
  var ann = villager_of("do carry")
  expect ann.calls_when([]) == "start carry"
  ann = villager_of("do rest")
  expect ann.calls_when([]) == "start rest"
  expect World.cancel never called
}
