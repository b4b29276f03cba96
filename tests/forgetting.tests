// When a failed branch forgets how its actions ended, above all in a parallel group.

import /src/world { Status, World }
import ./actor { Actor, villager_of }
import ./stage { Stage }

with World = Stage.new()

// Returns a villager who kneads unless this branch is possible.
fn kneading_unless(branch: Str) -> Actor { villager_of("fallback [{branch}, do knead]") }

test "a failed branch is tried again after something more urgent has come and gone" {
  var ann = villager_of("fallback [sequence [while wolf, do flee], do eat, do knead]")
  World.spoil("eat")
  expect ann.calls_when([]) == "start eat (failed), start knead"
  expect ann.calls_when(["wolf"]) == "cancel knead, start flee"
  expect ann.calls_when([]) == "cancel flee, start eat"
}

test "a parallel group that fails forgets the failures in its other branches" {
  var ann = villager_of("""
    fallback [
      parallel all [
        fallback [do eat, do shout],
        sequence [fallback [if bucket, do walk], do carry]],
      do knead]
    """)

  World.spoil("eat")
  expect ann.calls_when(["bucket"]) == "start eat (failed), start shout, start carry"
  World.spoil("carry")
  expect ann.calls_when([])
    == "step shout, step carry (failed), cancel shout, start eat, start walk"
}

test "after a spilled bucket she goes to the next fire, whichever line comes first" {
  lines = each("do carry, while fire", "while fire, do carry")
  var ann = kneading_unless("parallel all [{lines}]")
  spilling_turn = each("start", "step")
  if spilling_turn == "step" { expect ann.calls_when(["fire"]) == "start carry" }
  World.spoil("carry")
  expect ann.calls_when(["fire"]) == "{spilling_turn} carry (failed), start knead"
  for _ in 0..each(0, 1) { expect ann.calls_when(["fire"]) == "step knead" }
  expect ann.calls_when([]) == "step knead"
  expect ann.explain().text() == """
    knead
      couldn't follow line 2: "fire" was false
    """

  expect ann.calls_when(["fire"]) == "cancel knead, start carry"
}

test "a race that was lost is run again at the next fire" {
  var ann = kneading_unless("parallel race [do carry, sequence [while fire, do shout]]")
  expect ann.calls_when(["fire"]) == "start carry, start shout"
  World.spoil("carry")
  expect ann.calls_when(["fire"]) == "step carry (failed), cancel shout, start knead"
  expect ann.calls_when(["fire"]) == "step knead"
  expect ann.calls_when([]) == "step knead"
  expect ann.calls_when(["fire"]) == "cancel knead, start carry, start shout"
}

test "it forgets a failure that a stand-in made up for, and one after an earlier step" {
  var ann = kneading_unless("""
    sequence [do wait, parallel all [fallback [do carry, do shout], while fire], if daytime]
    """)

  World.finish("wait")
  World.spoil("carry")
  World.finish("shout")
  expect ann.calls_when(["fire"]).ends_with("start shout (succeeded), start knead")
  expect ann.calls_when([]) == "step knead"
  World.finish("wait")
  expect ann.calls_when(["fire", "daytime"]) == "cancel knead, start wait (succeeded), start carry"
}

test "a race that a condition would now win forgets that it was lost" {
  var ann =
    kneading_unless("sequence [parallel race [do carry, fallback [if wet, do wait]], do rest]")
  World.spoil("carry")
  expect ann.calls_when([]) == "start carry (failed), start knead"
  expect ann.calls_when(["wet"]) == "cancel knead, start rest"
}

test "a condition that only comes after an action doesn't make the group forget" {
  var ann = kneading_unless("parallel all [do carry, sequence [do walk, while fire]]")
  World.spoil("carry")
  expect ann.calls_when(["fire"]) == "start carry (failed), start knead"
  expect ann.calls_when([]) == "step knead"
  expect ann.calls_when(["fire"]) == "step knead"
}

test "a bucket that the failed group held itself doesn't make it forget" {
  var ann = kneading_unless("parallel all [do wait, do water, if bucket is free]")
  expect ann.calls_when([]) == "start wait, start water"
  World.spoil("wait")
  expect ann.calls_when([]) == "step wait (failed), cancel water, start knead"
  expect ann.calls_when([]) == "step knead"
}

// Returns a group of these branches, with one more in any position.
fn with_line_anywhere(group: Str, branches: [Str], line: Str) -> Text {
  var lines = branches.map(branch => copy branch)
  lines.insert(each(0..=branches.size), line)
  "{group} [{lines.join(", ")}]"
}

// Ticks, when `bake` fails and makes smoke, which clears if `stoke` is canceled.
fn Actor.calls_as_baking_fails(edit self, status: Status = :running) -> Text {
  World.set_facts_after("stoke", [])
  @calls_spoiling("bake", ["smoky"], status)
}

test "a failure that makes a `while` false is forgotten, whichever line that's on" {
  guard = each("while not smoky", "sequence [if bucket is free, while not smoky]")
  var ann = kneading_unless(with_line_anywhere("parallel all", ["do bake", "do stoke"], guard))
  expect ann.calls_when([]) == "start bake, start stoke"
  expect ann.calls_as_baking_fails() == "step bake (failed), cancel stoke, start stoke"
  expect ann.calls_when([]) == "start bake, step stoke"

  // The next failure makes no smoke.
  World.spoil("bake")
  expect ann.calls_when([]) == "step bake (failed), cancel stoke, start knead"
  expect ann.calls_when([]) == "step knead"
}

test "it's forgotten when the `while` is in a branch with work of its own, in either kind of group" {
  group = each("parallel all", "parallel race")
  branch = each(
    "sequence [while not smoky, do stoke]",
    "fallback [sequence [while not smoky, do stoke]]",
    "parallel all [do stoke, while not smoky]",
  )

  var ann = kneading_unless("{group} [do bake, {branch}]")
  expect ann.calls_when([]) == "start bake, start stoke"
  expect ann.calls_as_baking_fails() == "step bake (failed), cancel stoke, start stoke"
  expect ann.calls_when([]) == "start bake, step stoke"
}

test "it's forgotten when the cancel that mends the `while` comes before the group fails" {
  branches = ["do bake"[..], "fallback [if smoky, do stoke]"]
  var ann = kneading_unless(with_line_anywhere("parallel all", branches, "while not smoky"))
  _ = ann.calls_when([])
  expect ann.calls_as_baking_fails() == "step bake (failed), cancel stoke, start stoke"
}

test "it's forgotten when one cancel makes the `while` false, and the next mends it" {
  work = "do bake, do stoke, fallback [if wet, do water]"
  lines = each("{work}, while not smoky", "while not smoky, {work}")
  var ann = villager_of("fallback [parallel all [{lines}], do rest]")
  expect ann.calls() == "start bake, start stoke, start water"
  World.set_facts_after("water", ["wet", "smoky"])
  World.set_facts_after("stoke", ["wet"])
  expect ann.calls_spoiling("bake", ["wet"])
    == "step bake (failed), cancel water, cancel stoke, start stoke"
  expect ann.calls() == "start bake, step stoke"
}

test "it's forgotten when the `while` is a guard before a job's place" {
  var ann = kneading_unless("parallel all [do bake, job [do buy, while not smoky, do stoke]]")
  World.finish("buy")
  _ = ann.calls_when([])
  expect ann.calls_as_baking_fails() == "step bake (failed), cancel stoke, start buy"
  expect ann.calls_when([]) == "start bake, step buy"
}

test "it's forgotten when that guard gives the job up, and nothing is left to cancel" {
  source = "parallel all [do bake, job [do buy, while not smoky, do stoke]]"
  var ann = kneading_unless("sequence [while day, {source}]")
  World.finish("buy")
  _ = ann.calls_when(["day"])
  expect ann.calls_when([]) == "cancel stoke, cancel bake, start knead"
  World.set_facts(["day"])
  expect ann.calls_spoiling("bake", ["day", "smoky"])
    == "cancel knead, start bake (failed), start buy"
  expect ann.calls_when(["day", "smoky"]) == "start bake, step buy"
}

test "the group's earlier failures are forgotten with it" {
  branches = ["fallback [do mix, do bake]"[..], "do stoke"]
  var ann = kneading_unless(with_line_anywhere("parallel all", branches, "while not smoky"))
  World.spoil("mix")
  expect ann.calls_when([]) == "start mix (failed), start bake, start stoke"
  expect ann.calls_as_baking_fails() == "step bake (failed), cancel stoke, start mix, start stoke"
}

test "a `while` that the decision wouldn't ask, or that wouldn't end the group afresh, is no help" {
  branch = each(
    "sequence [do walk, while not smoky, do stoke]",
    "sequence [sequence [while not smoky, do walk], do stoke]",
    "sequence [do walk, fallback [while not smoky, while not wolf], do stoke]",
  )

  var ann = kneading_unless("parallel all [do bake, {branch}]")
  World.finish("walk")
  _ = ann.calls_when([])
  expect ann.calls_as_baking_fails() == "step bake (failed), cancel stoke, start knead"
  expect ann.calls_when([]) == "step knead"
}

test "an `if` that has passed is no help either, whichever line it's on" {
  line = each(
    "if bucket is free",
    "sequence [if bucket is free, while not wolf]",
    "sequence [fallback [while not smoky, while not wolf], if bucket is free]",
  )

  var ann = kneading_unless(with_line_anywhere("parallel all", ["do bake", "do water"], line))
  _ = ann.calls_when([])
  World.set_facts_after("water", [])
  expect ann.calls_as_baking_fails() == "step bake (failed), cancel water, start knead"
  expect ann.calls_when([]) == "step knead"
}

test "a failure that's forgotten still ends a tree with no fallback above it" {
  branch =
    each("sequence [while not smoky, do stoke]", "fallback [sequence [while not smoky, do stoke]]")
  var ann = villager_of("parallel all [do bake, {branch}]")
  _ = ann.calls_when([])
  expect ann.calls_as_baking_fails(:failed) == "step bake (failed), cancel stoke"
  expect ann.explain().text() == `nothing is possible: "bake" failed`
}

// This is the limit of rule 9.
test "a `while` that the cancels mend leaves an older failure alone, unless it comes first" {
  work = "fallback [do mix, if hot], do stoke"
  (lines, next_calls) = each(
    ("while not smoky, {work}", "start mix, start stoke"),
    ("{work}, while not smoky", "start knead"),
  )

  var ann = kneading_unless("parallel all [{lines}]")
  World.spoil("mix")
  expect ann.calls_when(["hot"]) == "start mix (failed), start stoke"
  World.set_facts_after("stoke", [])
  expect ann.calls_when(["smoky"]) == "cancel stoke, {next_calls}"
}
