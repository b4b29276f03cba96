// What a villager does on the tick in which a fallback's branch fails.

import /src/parser { Vocabulary, parse_tree }
import /src/world { Status, World }
import /villagers { Villager }
import ./stage { Stage }

with World = Stage.new()

// Ticks, and returns the calls that it made about actions.
fn Villager.calls_of_tick(edit self, status: Status = :running) -> Text {
  expect @tick() == status
  World.take_calls()
}

// Returns the text of a group, which begins with this line.
fn group(line: Str, branches: [Str]) -> Text {
  line + branches.flat_map(branch => branch.lines().map(each => "\n  {each}")).join("")
}

fn villager_of(source: Str) -> Villager {
  Villager.new(1, parse_tree(source, Vocabulary {
    conditions: ["fire", "has bucket", "wolf", "daytime"],
    actions: ["fetch bucket", "carry water", "knead", "give up", "go home", "shout", "walk"],
  }))
}

const fight_fire = """
  sequence: fight the fire
    while fire
    fallback
      if has bucket
      do fetch bucket
    do carry water
  """

const sample_baker: Str = embed "../hosts/rust/trees/baker.tree"

const baker = group("fallback", [fight_fire, "do knead"])

// Returns a villager who was carrying water, and will find on the next tick that the bucket is
// gone.
fn after_losing_bucket(source: Str, first_calls: Str = "start carry water") -> Villager {
  var ann = villager_of(source)
  World.set_facts(["fire", "has bucket"])
  expect ann.calls_of_tick() == first_calls
  World.set_facts(["fire"])
  World.spoil("carry water")
  ann
}

test "she fetches a bucket on the tick in which she loses hers" {
  var ann = after_losing_bucket(baker)
  expect ann.calls_of_tick() == "step carry water (failed), start fetch bucket"
  expect ann.explain().text() == """
    fetch bucket, to fight the fire
      because "fire" was true
      couldn't follow line 5: "has bucket" was false
    """

  expect ann.calls_of_tick() == "step fetch bucket"
}

test "a branch that would still fail is passed over" {
  var ann = after_losing_bucket(baker)
  World.set_facts(["fire", "has bucket"])
  expect ann.calls_of_tick() == "step carry water (failed), start knead"
  expect ann.calls_of_tick() == "step knead"
}

test "nothing less urgent starts while the new try waits for an action's turn" {
  var ann = after_losing_bucket(baker)
  World.finish("fetch bucket")
  expect ann.calls_of_tick() == "step carry water (failed), start fetch bucket (succeeded)"
  World.set_facts(each(["fire"], ["fire", "has bucket"]))
  expect ann.calls_of_tick() == "start carry water"
}

test "a new try that fails too is passed over on the same tick" {
  var ann = after_losing_bucket(baker)
  World.spoil("fetch bucket")
  expect ann.calls_of_tick()
    == "step carry water (failed), start fetch bucket (failed), start knead"
  expect ann.calls_of_tick() == "step knead"
}

test "a lesser branch that would end at once doesn't get to finish the fallback" {
  lesser = each("do give up", "if fire")
  source = group("sequence", [group("fallback", [fight_fire, lesser]), "do go home"])
  var ann = after_losing_bucket(source)
  World.finish("give up")
  expect ann.calls_of_tick() == "step carry water (failed), start fetch bucket"
}

test "an action that the new try wants at once carries on" {
  source = group("fallback", [group("parallel all", [fight_fire, "do shout"]), "do knead"])
  var ann = after_losing_bucket(source, "start carry water, start shout")
  expect ann.calls_of_tick() == "step carry water (failed), start fetch bucket, step shout"
}

test "an action that the new try only wants later is canceled first" {
  raise_alarm = group("sequence", ["do walk", "do shout"])
  source = group("fallback", [group("parallel all", [fight_fire, raise_alarm]), "do knead"])
  World.finish("walk")
  var ann = after_losing_bucket(source, "start carry water, start walk (succeeded), start shout")
  expect ann.calls_of_tick()
    == "step carry water (failed), cancel shout, start fetch bucket, start walk"
}

test "a fallback's last branch is tried again too" {
  var ann = after_losing_bucket(group("fallback", [fight_fire]))
  expect ann.calls_of_tick() == "step carry water (failed), start fetch bucket"
}

test "a failure with no fallback above it ends the tree" {
  var ann = after_losing_bucket(each(fight_fire, group("sequence", [fight_fire])))
  expect ann.calls_of_tick(:failed) == "step carry water (failed)"
  expect ann.calls_of_tick() == "start fetch bucket"
}

test "a branch that a `while` has just failed is tried again too" {
  var ann = villager_of("""
    fallback
      sequence
        fallback
          if has bucket
          do fetch bucket
        while has bucket
        do carry water
      do knead
    """)

  World.set_facts(["has bucket"])
  expect ann.calls_of_tick() == "start carry water"
  World.set_facts([])
  expect ann.calls_of_tick() == "cancel carry water, start fetch bucket"
  expect ann.calls_of_tick() == "step fetch bucket"
}

test "a branch that's possible once it has dropped a race's old result is taken on that tick" {
  var ann = villager_of("""
    fallback
      sequence
        parallel race
          fallback
            parallel race
              do fetch bucket
              fallback
                while has bucket
                do shout
            sequence
              if fire
              do walk
          sequence
            while not wolf
            do give up
        do carry water
      do knead
    """)

  World.spoil("fetch bucket")
  expect ann.calls_of_tick() == "start fetch bucket (failed), start knead"

  // The wolf ends the outer race, which drops the walk and the failed fetch before it. Without that
  // failure, the bucket wins both races.
  World.set_facts(["has bucket", "fire", "wolf"])
  expect [ann.calls_of_tick(), ann.calls_of_tick()]
    == ["cancel knead, start carry water", "step carry water"]
}

test "the sample baker kneads again when her dough spoils, and doesn't set off home" {
  var marta = Villager.new(1, parse_tree(sample_baker, Vocabulary {
    conditions: [
      "knows of the fire", "bucket is free", "hungry", "working hours", "dough is ready",
    ],
    actions: sample_baker.lines()
      .filter_map(line => line.cut('#').0.trim().strip_prefix("do "))
      .map(name => copy name),
  }))

  World.set_facts(["working hours", "dough is ready"])
  World.finish("walk to the bakery")
  World.finish("buy flour")
  expect marta.calls_of_tick()
    == "start walk to the bakery (succeeded), start buy flour (succeeded), start bake"
  World.set_facts(["working hours"])
  World.spoil("bake")
  World.finish("walk to the bakery")
  expect marta.calls_of_tick()
    == "step bake (failed), start walk to the bakery (succeeded), start knead dough"
}
