// What a villager does when a step or a branch ends while an action in it is still running.

import /src/world { World }
import ./actor { Actor, villager_of }
import ./stage { Stage }

with World = Stage.new()

// Returns a villager who has had one tick, with just these facts true. A first `walk` succeeds.
fn at_work(source: Str, first_calls: Str, take facts: List<Text> = []) -> Actor {
  var ann = villager_of(source)
  World.finish("walk")
  expect ann.calls_when(facts) == first_calls
  ann
}

test "she puts down the bucket that lost the race, and carries it" {
  steps = "sequence [parallel race [do wait, do water], if bucket is free, do carry]"
  source: Text = if each(false, true) { "fallback [{steps}, do rest]" } else { steps }
  var ann = at_work(source, "start wait, start water")
  World.finish("wait")
  expect ann.calls_when([]) == "step wait (succeeded), cancel water, start carry"
  expect ann.explain().text() == """
    carry
      because "wait" succeeded, "bucket is free" was true
    """
}

test "a condition after a race is asked after the loser is canceled" {
  var ann = villager_of("sequence [parallel race [do shout, do mix], if bucket, do carry]")
  _ = ann.calls_when([])
  World.finish("shout")
  World.set_facts_after("mix", ["bucket"])
  expect ann.calls_when([]) == "step shout (succeeded), cancel mix, start carry"
}

test "a step that a condition ends gives up the bucket before the next one asks for it" {
  var ann = at_work(
    "sequence [do walk, fallback [if wet, do water], if bucket is free, do carry]",
    "start walk (succeeded), start water",
  )

  expect ann.calls_when(["wet"]) == "cancel water, start carry"
  expect ann.calls_when(["wet"]) == "step carry"
}

test "a failed branch gives up the bucket before a later or an earlier one is ruled out" {
  branches = each(
    "sequence [while dry, do water], sequence [if bucket is free, do carry]",
    "sequence [while fire, if bucket is free, do carry], sequence [while dry, do water]",
  )

  source = "sequence [do walk, fallback [{branches}]]"
  var ann = at_work(source, "start walk (succeeded), start water", ["dry"])
  expect ann.calls_when(["fire"]) == "cancel water, start carry"
}

test "she doesn't skip a step for a bucket that she's about to put down" {
  var ann = at_work(
    """
      sequence [
        parallel race [do wait, do water], fallback [if not bucket is free, do carry], do rest]
      """,
    "start wait, start water",
  )

  World.finish("wait")
  expect ann.calls_when([]) == "step wait (succeeded), cancel water, start carry"
}

test "work that hasn't ended isn't canceled to see what that would free" {
  source = "fallback [sequence [while fire, if bucket is free, do carry], do water]"
  var ann = at_work(source, "start water")
  expect ann.calls_when(["fire"]) == "step water"
}

test "a failed branch that's tried again at once keeps an action that it still wants" {
  var ann = at_work(
    """
      fallback [
        parallel all [do shout, sequence [fallback [if has bucket, do fetch], do carry]], do knead]
      """,
    "start shout, start carry",
    ["has bucket"],
  )

  World.spoil("carry")
  expect ann.calls_when([]) == "step shout, step carry (failed), start fetch"
}

const watering = "fallback [if wet, do water]"

test "all that runs in an ended step is canceled, newest first and however deep" {
  work = "parallel all [do shout, sequence [while dry, parallel race [do water, do wait]]]"
  var ann = at_work(
    "sequence [fallback [if wet, {work}], if bucket is free, do carry]",
    "start shout, start water, start wait",
    ["dry"],
  )

  expect ann.calls_when(["dry", "wet"]) == "cancel wait, cancel water, cancel shout, start carry"
}

test "the next step isn't asked about until the cancel has been made" {
  var ann = at_work("sequence [{watering}, if bucket is free, do carry]", "start water")
  asked = World.check.calls.size
  _ = ann.calls_when(["wet"])
  expect World.check.calls[asked..].map(call => (call.args.condition[..], call.result))
    == [("wet", true), ("bucket is free", true)]
}

test "a step stays done when its cancel takes away the reason" {
  var ann = at_work("sequence [{watering}, do rest]", "start water")
  World.set_facts_after("water", [])
  expect ann.calls_when(["wet"]) == "cancel water, start rest"
}

test "a last step completes its groups, even if its cancel makes their `while` false" {
  steps = "sequence [while has bucket, {watering}]"
  group = each("sequence", "fallback", "parallel all", "parallel race")
  source = "sequence [sequence [while has bucket, {group} [{steps}]], do rest]"
  var ann = at_work(source, "start water", ["has bucket"])
  World.set_facts_after("water", ["wet"])
  expect ann.calls_when(["has bucket", "wet"]) == "cancel water, start rest"
}

test "a race's loser is canceled before an earlier `while` is asked again" {
  guard = "fallback [while bucket is free, while dry]"
  source = "sequence [{guard}, parallel race [do wait, do water], do rest]"
  var ann = at_work(source, "start wait, start water", ["dry"])
  World.finish("wait")
  World.set_facts_after("wait", [])
  expect ann.calls_when(["dry"]) == "step wait (succeeded), cancel water, start rest"
}

test "a fallback doesn't fail until its last branch has been canceled" {
  var ann = at_work("fallback [sequence [while bucket is free, do carry]]", "start carry")
  expect ann.calls_when([]) == "cancel carry, start carry"
}

// Returns a `parallel all` of these branches, in both orders, and its calls on the first tick.
fn both_ways(one: Str, one_starts: Str, other: Str, other_starts: Str) -> (Text, Text) {
  each(
    ("parallel all [{one}, {other}]", "{one_starts}, {other_starts}"),
    ("parallel all [{other}, {one}]", "{other_starts}, {one_starts}"),
  )
}

test "steps that end together in parallel branches are canceled together" {
  (source, first_calls) = both_ways(
    "sequence [fallback [if wet, do wait], if bucket is free, do carry]",
    "start wait",
    "sequence [{watering}]",
    "start water",
  )

  var ann = at_work(source, first_calls)
  cancels = first_calls.replace("start", "cancel").split_text(", ").list().reversed().join(", ")
  expect ann.calls_when(["wet"]) == "{cancels}, start carry"
}

test "an ended step's bucket doesn't fail or divert a parallel branch, whichever comes first" {
  neighbor = each(
    "sequence [fallback [while bucket is free, while not wet], do shout]",
    "fallback [sequence [if wet, if not bucket is free, do fetch], do shout]",
  )

  (source, first_calls) = both_ways(neighbor, "start shout", "sequence [{watering}]", "start water")
  var ann = at_work(source, first_calls)
  expect ann.calls_when(["wet"]) == "cancel water, step shout"
}

test "a parallel branch that has succeeded lets go before another asks for the bucket" {
  errand = "sequence [fallback [if wet, do wait], if bucket is free, do carry]"
  var ann = at_work("parallel all [{watering}, {errand}]", "start water, start wait")
  expect ann.calls_when(["wet"]) == "cancel wait, cancel water, start carry"
}

const singing = "sequence [fallback [while not wet, while bucket is free], do sing]"

test "a parallel branch that has succeeded doesn't fail another, whichever comes first" {
  (source, first_calls) = both_ways(singing, "start sing", watering, "start water")
  var ann = at_work(source, first_calls)
  expect ann.calls_when(["wet"]) == "cancel water, step sing"
}

test "a race's winner lets go before the race is decided" {
  (branches, first_calls, cancels) = each(
    ("{singing}, {watering}", "start sing, start water", "cancel water, cancel sing"),
    ("{watering}, {singing}", "start water, start sing", "cancel sing, cancel water"),
  )

  var ann = at_work("parallel race [{branches}]", first_calls)
  expect ann.calls_when(["wet"], :succeeded) == cancels
}

test "a race that's won in a parallel branch lets go before another branch is asked" {
  source = "parallel all [{singing}, parallel race [do wait, do water]]"
  var ann = at_work(source, "start sing, start wait, start water")
  World.finish("wait")
  World.set_facts_after("wait", ["wet"])
  expect ann.calls_when([]) == "step sing, step wait (succeeded), cancel water"
}

// This test and the next are the limit of rule 8.
test "a step that ends together with the work that held the bucket still counts as done" {
  step = "fallback [sequence [if wet, if not bucket is free], do wait]"
  source = "parallel all [{watering}, sequence [{step}, do rest]]"
  var ann = at_work(source, "start water, start wait")
  expect ann.calls_when(["wet"]) == "cancel wait, cancel water, start rest"
}

test "a job that fails together with the work that held the bucket is still given up" {
  job = "job [fallback [while not wet, while bucket is free], do walk, do knead]"
  source = "parallel all [fallback [{job}, do rest], {watering}]"
  var ann = at_work(source, "start walk (succeeded), start knead, start water")
  expect ann.calls_when(["wet"]) == "cancel water, cancel knead, start walk"

  // With the branches swapped, she has found the leftover before the guard would ask for the
  // bucket.
  _ = ann.calls_of_stop()
  swapped = "parallel all [{watering}, fallback [{job}, do rest]]"
  var bo = at_work(swapped, "start water, start walk (succeeded), start knead")
  expect bo.calls_when(["wet"]) == "cancel water, step knead"
}

test "a parallel branch takes its next step only after the cancel, and keeps its other work" {
  errand = "parallel all [do shout, sequence [do wait, if bucket is free, do carry]]"
  var ann = at_work(
    "parallel all [sequence [{watering}], fallback [{errand}, do rest]]",
    "start water, start shout, start wait",
  )

  World.set_facts_after("water", ["wet"])
  World.finish("wait")
  expect ann.calls_when([])
    == "step water, step shout, step wait (succeeded), cancel water, start carry"
}

test "the first branch of a race still decides it, when it has to wait for a cancel" {
  source = "parallel race [sequence [{watering}, if fire], fallback [if wet, do wait]]"
  var ann = at_work(source, "start water, start wait")
  expect ann.calls_when(["wet"], :failed) == "cancel wait, cancel water"
}

test "a new try doesn't skip a step for a bucket that the failed one held" {
  var ann = at_work(
    """
      fallback [parallel all [do shout, sequence [
        fallback [if has bucket, sequence [fallback [if not bucket is free, do fetch], do rest]],
        parallel all [do water, do wait]]], do knead]
      """,
    "start shout, start water, start wait",
    ["has bucket"],
  )

  World.spoil("wait")
  expect ann.calls_when([])
    == "step shout, step water, step wait (failed), cancel water, start fetch"
}

test "a branch doesn't forget its failure because of a bucket that it held itself" {
  source = "fallback [sequence [if bucket is free, parallel all [do water, do wait]], do knead]"
  var ann = at_work(source, "start water, start wait")
  World.spoil("wait")
  expect ann.calls_when([]) == "step water, step wait (failed), cancel water, start knead"
}
