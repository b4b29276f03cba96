import ./src/world { World }
import ./tests/actor { Actor, villager_of }
import ./tests/stage { Stage, bracketed }

with World = Stage.new()

const baker = "fallback [sequence [while fire, do carry], sequence [do mix, do knead, do bake]]"

test "a sequence carries on from its step, and begins again after it ends" {
  var ann = villager_of(baker)
  expect ann.calls() == "start mix"
  World.finish("mix")
  expect ann.calls() == "step mix (succeeded), start knead"
  expect ann.calls() == "step knead"
  World.finish("knead")
  World.finish("bake")
  expect ann.calls(:succeeded) == "step knead (succeeded), start bake (succeeded)"
  expect ann.calls() == "start mix"
}

test "the baker drops her kneading for the fire, and goes back to work afterward" {
  var ann = villager_of(baker)
  World.finish("mix")
  expect ann.calls() == "start mix (succeeded), start knead"
  World.set_facts(["fire"])
  expect ann.calls() == "cancel knead, start carry"
  expect ann.calls() == "step carry"
  World.set_facts([])
  expect ann.calls() == "cancel carry, start mix"
}

test "a fallback goes on to its next branch at once, and fails if all of them do" {
  var ann = villager_of("fallback [do eat, do walk]")
  World.spoil("eat")
  expect ann.calls() == "start eat (failed), start walk"
  expect ann.calls() == "step walk"
  World.spoil("walk")
  expect ann.calls(:failed) == "step walk (failed)"
  expect ann.calls() == "start eat"
}

test "an `if` is checked on the way in, and a `while` for as long as its group runs" {
  var ann = villager_of("sequence [while not wolf, if hungry, do eat]")
  expect ann.calls(:failed) == ""
  World.set_facts(["hungry"])
  expect ann.calls() == "start eat"
  World.set_facts([])
  expect ann.calls() == "step eat"
  World.set_facts(["wolf"])
  expect ann.calls(:failed) == "cancel eat"
}

test "an `if` stays passed when the cancel that it causes makes it false" {
  var ann = villager_of("fallback [sequence [if bucket, do carry], do mix]")
  _ = ann.calls_when([])
  World.set_facts_after("mix", [])
  expect ann.calls_when(["bucket"]) == "cancel mix, start carry"
}

test "an `if` stays passed when a parallel start makes it false" {
  var ann = villager_of("parallel all [do water, sequence [if bucket is free, do carry]]")
  expect ann.calls_when([]) == "start water, start carry"
}

test "a group of conditions is watched as a whole" {
  var ann = villager_of("sequence [fallback [while fire, while wolf], do flee]")
  World.set_facts(["fire"])
  expect ann.calls() == "start flee"
  World.set_facts(["wolf"])
  expect ann.calls() == "step flee"
  World.set_facts([])
  expect ann.calls(:failed) == "cancel flee"
}

test "a `while` is watched in any kind of group that has no action" {
  guard = each(
    "sequence [if bucket, while fire]",
    "sequence [while fire]",
    "fallback [if wolf, while fire]",
    "parallel all [while fire, if bucket]",
    "parallel race [while fire]",
    "sequence [if bucket, fallback [while wolf, while fire]]",
  )

  var ann = villager_of("sequence [{guard}, do carry]")
  World.set_facts(["bucket", "fire"])
  expect ann.calls() == "start carry"

  // An `if` that has passed isn't asked again, even beside a `while`.
  World.set_facts(["fire"])
  expect ann.calls() == "step carry"
  World.set_facts(["bucket"])
  expect ann.calls(:failed) == "cancel carry"
}

test "a watched fallback forgets a passed `if` once an earlier line passes" {
  var ann = villager_of("sequence [fallback [while fire, if wolf], do flee]")
  expect ann.calls_when(["wolf"]) == "start flee"
  expect ann.calls_when([]) == "step flee"
  expect ann.calls_when(["fire"]) == "step flee"
  expect ann.calls_when([], :failed) == "cancel flee"
}

test "a group of `if` lines alone is checked only on the way in" {
  var ann = villager_of("sequence [fallback [if fire, if wolf], do flee]")
  World.set_facts(["wolf"])
  expect ann.calls() == "start flee"
  World.set_facts(["fire"])
  expect ann.calls() == "step flee"
  expect World.check.calls.map(call => call.args.condition) == ["fire", "wolf"]
}

test "a step that's done isn't opened again" {
  var ann = villager_of("""
    sequence [
      fallback [sequence [if hungry, do eat], sequence [while daytime, do walk]],
      do knead]
    """)

  World.set_facts(["daytime"])
  World.finish("walk")
  expect ann.calls() == "start walk (succeeded), start knead"
  World.set_facts(["hungry"])
  expect ann.calls() == "step knead"
}

test "a decision asks about each condition once, and not about those that it doesn't reach" {
  var ann = villager_of("fallback [sequence [if fire, if bucket], if not fire]")
  expect ann.calls(:succeeded) == ""
  expect World.check.calls.map(call => call.args.condition) == ["fire"]
}

test "stopping cancels the work once, and forgets where she was" {
  var ann = villager_of(baker)
  World.finish("mix")
  _ = ann.calls()
  expect ann.calls_of_stop() == "cancel knead"
  expect ann.calls_of_stop() == ""
  expect ann.calls() == "start mix"
}

test "a villager who is dropped without `stop` cancels nothing" {
  var ann = villager_of("do carry")
  expect ann.calls_when([]) == "start carry"
  ann = villager_of("do rest")
  expect ann.calls_when([]) == "start rest"
  expect World.cancel never called
}

test "villagers who share a tree keep their own progress" {
  tree = bracketed(baker)
  var ann = Actor.new(1, tree), bo = Actor.new(2, tree)
  World.finish("mix")
  expect ann.calls() == "start mix (succeeded), start knead"
  expect bo.calls() == "start mix"
  expect ann.calls_of_stop() == "cancel knead" and bo.calls() == "step mix"
  expect World.cancel(villager: 1) called and World.step(villager: 2) called
}

test "`parallel all` waits for every branch, and doesn't repeat one that's done" {
  var ann = villager_of("parallel all [do carry, do shout]")
  expect ann.calls() == "start carry, start shout"
  World.finish("shout")
  expect ann.calls() == "step carry, step shout (succeeded)"
  expect ann.calls() == "step carry"
  World.finish("carry")
  expect ann.calls(:succeeded) == "step carry (succeeded)"
}

test "`parallel all` fails with its first failure, and cancels the rest" {
  var ann = villager_of("parallel all [do walk, do carry, do shout]")
  _ = ann.calls()
  World.spoil("carry")
  expect ann.calls(:failed) == "step walk, step carry (failed), cancel shout, cancel walk"
}

test "`parallel race` ends as its first branch to end does" {
  var ann = villager_of("parallel race [do carry, do shout]")
  _ = ann.calls()
  ending = each(Status.succeeded, Status.failed)
  if ending is :succeeded { World.finish("carry") } else { World.spoil("carry") }
  expect ann.calls(ending) == "step carry ({ending.name}), cancel shout"
}

test "a parallel group that can't succeed starts nothing" {
  var ann = villager_of("parallel all [do shout, sequence [if bucket, do carry]]")
  expect ann.calls(:failed) == ""
}

test "when parallel branches switch together, every cancel comes before any start" {
  var ann = villager_of("""
    parallel all [
      fallback [sequence [while fire, do carry], do knead],
      fallback [sequence [while fire, do shout], do eat]]
    """)

  _ = ann.calls()
  World.set_facts(["fire"])
  expect ann.calls() == "cancel eat, cancel knead, start carry, start shout"
}

test "two lines that name the same action are two actions" {
  var ann = villager_of("parallel all [do shout, do shout]")
  expect ann.calls() == "start shout, start shout"
  _ = ann.calls_of_stop()
  expect World.cancel.calls.map(call => call.args.action.id) == [2, 1]
}

test "a last step that succeeds finishes its group, even if it makes the group's `while` false" {
  var ann = villager_of("sequence [sequence [while hungry, do eat], do walk]")
  World.set_facts(["hungry"])
  _ = ann.calls()
  World.finish("eat")
  World.set_facts_after("eat", [])
  expect ann.calls() == "step eat (succeeded), start walk"
}

test "the winner of a race wins, even if it spoils an earlier branch" {
  var ann = villager_of("parallel race [sequence [while fire, do shout], do carry]")
  World.set_facts(["fire"])
  _ = ann.calls()
  World.finish("carry")
  World.set_facts_after("carry", [])
  expect ann.calls(:succeeded) == "step shout, step carry (succeeded), cancel shout"
}

test "a failure that lets an earlier branch succeed is a tie, which the earlier branch wins" {
  var ann = villager_of("parallel race [fallback [if not fire, do shout], do carry]")
  World.set_facts(["fire"])
  _ = ann.calls()
  World.spoil("carry")
  World.set_facts_after("carry", [])
  expect ann.calls(:succeeded) == "step shout, step carry (failed), cancel shout"
}

test "a success counts through a fallback or a `parallel all`, before the `while` around it" {
  meal = each(
    "fallback [if wolf, do eat, do flee]",
    "parallel all [do mix, do eat]",
    "parallel all [do mix, fallback [do eat, do flee]]",
  )

  var ann = villager_of("sequence [sequence [while hungry, {meal}], do walk]")
  World.set_facts(["hungry"])
  World.finish("mix")
  _ = ann.calls()
  World.finish("eat")
  World.set_facts_after("eat", [])
  expect ann.calls() == "step eat (succeeded), start walk"
}

test "a success completes its fallback, even if it makes an earlier branch possible" {
  var ann = villager_of("fallback [sequence [if fire, do carry], do bake]")
  World.finish("bake")
  World.set_facts_after("bake", ["fire"])
  expect ann.calls(:succeeded) == "start bake (succeeded)"
  expect ann.calls() == "start carry"
}

test "a success doesn't excuse the `while` of a group that has more to do" {
  var ann = villager_of("sequence [while hungry, parallel all [do walk, do eat]]")
  World.set_facts(["hungry"])
  World.finish("eat")
  World.set_facts_after("eat", [])
  expect ann.calls(:failed) == "start walk, start eat (succeeded), cancel walk"
}

test "the next step sees what the last one changed" {
  var ann = villager_of("sequence [if not bucket, do walk, if bucket, do carry]")
  World.finish("walk")
  World.set_facts_after("walk", ["bucket"])
  expect ann.calls() == "start walk (succeeded), start carry"
}

const firefighter = "fallback [sequence [if fire, do walk, if bucket, do carry], do knead]"

test "a branch that failed doesn't keep interrupting, but is tried again at the next fire" {
  var ann = villager_of(firefighter)
  World.set_facts(["fire", "bucket"])
  World.finish("walk")
  World.spoil("carry")
  expect ann.calls() == "start walk (succeeded), start carry (failed), start knead"
  expect ann.calls() == "step knead"
  World.set_facts(["bucket"])
  expect ann.calls() == "step knead"
  World.set_facts(["fire", "bucket"])
  expect ann.calls() == "cancel knead, start walk"
}

test "a branch that was stopped halfway begins again when its obstacle goes" {
  var ann = villager_of(firefighter)
  World.set_facts(["fire"])
  World.finish("walk")
  expect ann.calls() == "start walk (succeeded), start knead"
  expect ann.calls() == "step knead"
  World.set_facts(["fire", "bucket"])
  expect ann.calls() == "cancel knead, start walk"
}

test "a branch that failed at its last condition does its work again, and isn't just counted done" {
  var ann = villager_of("fallback [sequence [do walk, if bucket], do knead]")
  World.finish("walk")
  expect ann.calls() == "start walk (succeeded), start knead"
  World.set_facts(["bucket"])
  expect ann.calls() == "cancel knead, start walk"
  World.finish("walk")
  expect ann.calls(:succeeded) == "step walk (succeeded)"
}

test "a branch that's tried again repeats the finished work of each kind of group in it" {
  (group, starts) = each(
    ("sequence", "start walk"),
    ("fallback", "start walk"),
    ("parallel all", "start walk, start shout"),
    ("parallel race", "start walk, start shout"),
  )

  source = "fallback [sequence [{group} [do walk, do shout], if bucket, do carry], do knead]"
  var ann = villager_of(source)

  _ = ann.calls()
  World.finish("walk")
  if group is "sequence" | "parallel all" { World.finish("shout") }
  expect ann.calls().ends_with("start knead")
  expect ann.calls() == "step knead"
  World.set_facts(["bucket"])
  expect ann.calls() == "cancel knead, {starts}"
}

test "an `if` that passed in a failed branch doesn't count later" {
  var ann = villager_of("fallback [sequence [if fire, if bucket, do carry], do knead]")
  World.set_facts(["fire"])
  expect ann.calls() == "start knead"
  World.set_facts(["bucket"])
  expect ann.calls() == "step knead"
}

test "a branch is tried again in the decision in which it fails, if it could go differently" {
  var ann = villager_of("""
    fallback [
      sequence [fallback [sequence [if hungry, do eat], do walk], if bucket],
      do knead]
    """)

  World.set_facts(["hungry"])
  World.finish("eat")
  World.set_facts_after("eat", [])
  expect ann.calls() == "start eat (succeeded), start walk"
  World.finish("walk")
  expect ann.calls() == "step walk (succeeded), start knead"
  expect ann.calls() == "step knead"
}

test "one failed emergency doesn't hide another in the same group" {
  var ann = villager_of("""
    fallback [
      fallback [sequence [if fire, do walk, do carry], sequence [if wolf, do flee]],
      do knead]
    """)

  World.set_facts(["fire"])
  World.finish("walk")
  World.spoil("carry")
  _ = ann.calls()
  World.set_facts(["fire", "wolf"])
  expect ann.calls() == "cancel knead, start flee"
}

test "a tick ends even if two actions keep undoing each other" {
  var ann = villager_of("""
    fallback [
      sequence [while fire, do carry, do shout],
      sequence [while not fire, do bake, do eat]]
    """)

  World.finish("bake")
  World.set_facts_after("bake", ["fire"])
  World.finish("carry")
  World.set_facts_after("carry", [])
  expect ann.calls() == "start bake (succeeded), start carry (succeeded)"
  expect ann.calls() == "start bake"
}

// She uses the bucket for mixing. `bucket` says that it's free.
const bucket_user = """
  fallback [
    sequence [while fire, fallback [sequence [if bucket, do carry], do shout]],
    do mix]
  """

test "she takes the bucket that her own canceled work has just put down" {
  var ann = villager_of(bucket_user)
  expect ann.calls() == "start mix"
  World.set_facts(["fire"])
  World.set_facts_after("mix", ["fire", "bucket"])
  if each(false, true) { World.finish("shout") }
  expect ann.calls() == "cancel mix, start carry"
  expect ann.calls() == "step carry"
}

test "a cancel in one parallel branch interrupts another on that tick" {
  var ann = villager_of("""
    parallel all [
      fallback [if fire, do mix],
      fallback [sequence [if bucket, do carry], do shout]]
    """)

  expect ann.calls() == "start mix, start shout"
  World.set_facts(["fire"])
  World.set_facts_after("mix", ["fire", "bucket"])
  expect ann.calls() == "cancel mix, cancel shout, start carry"
}

const careless_baker = """
  parallel all [
    do bake,
    fallback [sequence [while fire, do carry], sequence [if hungry, do eat], do knead]]
  """

test "nothing less urgent starts after a start that makes something urgent possible" {
  var ann = villager_of(careless_baker)
  World.set_facts_after("bake", ["fire"])
  expect ann.calls() == "start bake, start carry"
}

test "nothing less urgent starts after a step that makes something urgent possible" {
  var ann = villager_of(careless_baker)
  expect ann.calls() == "start bake, start knead"
  World.set_facts(["hungry"])
  World.set_facts_after("bake", ["hungry", "fire"])
  expect ann.calls() == "cancel knead, step bake, start carry"
}

test "a tree that has failed stays ended, whatever its cancels change" {
  var ann = villager_of("sequence [while not bucket, do mix]")
  expect ann.calls() == "start mix"
  World.set_facts(["bucket"])
  World.set_facts_after("mix", [])
  expect ann.calls(:failed) == "cancel mix"
}

test "a tick that only continues actions decides once" {
  var ann = villager_of(careless_baker)
  _ = ann.calls()
  asked = World.check.calls.size
  World.set_facts_after("bake", ["fire"])
  expect ann.calls() == "step bake, step knead"
  expect World.check.calls[asked..].map(call => call.args.condition) == ["fire", "hungry"]
  expect ann.calls() == "cancel knead, step bake, start carry"
}
