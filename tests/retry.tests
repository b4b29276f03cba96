// What a villager does on the tick in which a fallback's branch fails.

import /src/parser { Vocabulary, parse_tree }
import /src/world { World }
import ./actor { Actor, villager_of }
import ./stage { Stage }

with World = Stage.new()

const fight_fire =
  "sequence: fight the fire [while fire, fallback [if has bucket, do fetch], do carry]"

const sample_baker: Str = embed "../hosts/rust/trees/baker.tree"

const baker = "fallback [{fight_fire}, do knead]"

// Returns a villager who was carrying water, and will find on the next tick that the bucket is
// gone.
fn after_losing_bucket(source: Str, first_calls: Str = "start carry") -> Actor {
  var ann = villager_of(source)
  World.set_facts(["fire", "has bucket"])
  expect ann.calls() == first_calls
  World.set_facts(["fire"])
  World.spoil("carry")
  ann
}

test "she fetches a bucket on the tick in which she loses hers" {
  var ann = after_losing_bucket(baker)
  expect ann.calls() == "step carry (failed), start fetch"
  expect ann.explain().text() == """
    fetch, to fight the fire
      because "fire" was true
      couldn't follow line 5: "has bucket" was false
    """

  expect ann.calls() == "step fetch"
}

test "a branch that would still fail is passed over" {
  var ann = after_losing_bucket(baker)
  World.set_facts(["fire", "has bucket"])
  expect ann.calls() == "step carry (failed), start knead"
  expect ann.calls() == "step knead"
}

test "an urgent action that fails as it starts has already canceled the work below it" {
  var ann = villager_of("fallback [sequence [while wolf, do flee], do knead]")
  expect ann.calls() == "start knead"
  World.spoil("flee")
  expect ann.calls_when(["wolf"]) == "cancel knead, start flee (failed), start knead"
  expect ann.calls() == "step knead"
  expect ann.explain().text().ends_with(`couldn't follow line 2: "flee" failed`)
}

test "nothing less urgent starts while the new try waits for an action's turn" {
  var ann = after_losing_bucket(baker)
  World.finish("fetch")
  expect ann.calls() == "step carry (failed), start fetch (succeeded)"
  World.set_facts(each(["fire"], ["fire", "has bucket"]))
  expect ann.calls() == "start carry"
}

test "a new try that fails too is passed over on the same tick" {
  var ann = after_losing_bucket(baker)
  World.spoil("fetch")
  expect ann.calls() == "step carry (failed), start fetch (failed), start knead"
  expect ann.calls() == "step knead"
}

test "a lesser branch that would end at once doesn't get to finish the fallback" {
  lesser = each("do wait", "if fire")
  source = "sequence [fallback [{fight_fire}, {lesser}], do rest]"
  var ann = after_losing_bucket(source)
  World.finish("wait")
  expect ann.calls() == "step carry (failed), start fetch"
}

test "an action that the new try wants at once carries on" {
  source = "fallback [parallel all [{fight_fire}, do shout], do knead]"
  var ann = after_losing_bucket(source, "start carry, start shout")
  expect ann.calls() == "step carry (failed), start fetch, step shout"
}

test "an action that the new try only wants later is canceled first" {
  raise_alarm = "sequence [do walk, do shout]"
  source = "fallback [parallel all [{fight_fire}, {raise_alarm}], do knead]"
  World.finish("walk")
  var ann = after_losing_bucket(source, "start carry, start walk (succeeded), start shout")
  expect ann.calls() == "step carry (failed), cancel shout, start fetch, start walk"
}

test "a fallback's last branch is tried again too" {
  var ann = after_losing_bucket("fallback [{fight_fire}]")
  expect ann.calls() == "step carry (failed), start fetch"
}

test "a failure with no fallback above it ends the tree" {
  var ann = after_losing_bucket(each(fight_fire, "sequence [{fight_fire}]"))
  expect ann.calls(:failed) == "step carry (failed)"
  expect ann.calls() == "start fetch"
}

test "a branch that a `while` has just failed is tried again too" {
  var ann = villager_of("""
    fallback [
      sequence [fallback [if has bucket, do fetch], while has bucket, do carry],
      do knead]
    """)

  World.set_facts(["has bucket"])
  expect ann.calls() == "start carry"
  World.set_facts([])
  expect ann.calls() == "cancel carry, start fetch"
  expect ann.calls() == "step fetch"
}

test "a branch that's possible once it has dropped a race's old result is taken on that tick" {
  var ann = villager_of("""
    fallback [
      sequence [
        parallel race [
          fallback [
            parallel race [do fetch, fallback [while has bucket, do shout]],
            sequence [if fire, do walk]],
          sequence [while not wolf, do wait]],
        do carry],
      do knead]
    """)

  World.spoil("fetch")
  expect ann.calls() == "start fetch (failed), start knead"

  // The wolf ends the outer race, which drops the walk and the failed fetch before it. Without that
  // failure, the bucket wins both races.
  World.set_facts(["has bucket", "fire", "wolf"])
  expect [ann.calls(), ann.calls()] == ["cancel knead, start carry", "step carry"]
}

test "the sample baker kneads again when her dough spoils, and doesn't set off home" {
  var marta = Actor.new(1, parse_tree(sample_baker, Vocabulary {
    conditions: [
      "knows of the fire", "bucket is free", "hungry", "working hours", "dough is ready",
    ],
    actions: sample_baker.lines()
      .filter_map(line => line.cut('#').0.trim().strip_prefix("do "))
      .map(name => copy name),
  }))

  World.set_facts(["working hours", "dough is ready"])
  World.finish("walk to the bakery")
  World.finish("buy flour")
  expect marta.calls()
    == "start walk to the bakery (succeeded), start buy flour (succeeded), start bake"
  World.set_facts(["working hours"])
  World.spoil("bake")
  World.finish("walk to the bakery")
  expect marta.calls()
    == "step bake (failed), start walk to the bakery (succeeded), start knead dough"
}
