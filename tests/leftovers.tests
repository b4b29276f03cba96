// What a villager does when a step or a branch ends while an action in it is still running.

import /src/world { Status, World }
import /villagers { Villager }
import ./stage { Stage, bracketed }

with World = Stage.new()

// Returns a villager who has had one tick, with just these facts true. A first `walk` succeeds.
fn at_work(source: Str, first_calls: Str, take facts: List<Text> = []) -> Villager {
  var ann = Villager.new(1, bracketed(source))
  World.finish("walk")
  expect ann.calls_when(facts) == first_calls
  ann
}

// Ticks with just these facts true, and returns the calls that it made about actions.
fn Villager.calls_when(edit self, take facts: List<Text>, status: Status = :running) -> Text {
  World.set_facts(facts)
  expect @tick() == status
  World.take_calls()
}

test "she puts down the bucket that lost the race, and carries it" {
  steps = "sequence [parallel race [do wait, do water], if bucket is free, do carry]"
  source: Text = if each(false, true) { "fallback [{steps}, do rest]" } else { steps }
  var ann = at_work(source, "start wait, start water")
  World.finish("wait")
  expect ann.calls_when([]) == "step wait (succeeded), cancel water, start carry"
  expect ann.explain().text() == """
    carry
      because "wait" succeeded, "bucket is free" was true
    """
}

test "a step that a condition ends gives up the bucket before the next one asks for it" {
  var ann = at_work(
    "sequence [do walk, fallback [if wet, do water], if bucket is free, do carry]",
    "start walk (succeeded), start water",
  )

  expect ann.calls_when(["wet"]) == "cancel water, start carry"
  expect ann.calls_when(["wet"]) == "step carry"
}

test "a failed branch gives up the bucket before a later or an earlier one is ruled out" {
  branches = each(
    "sequence [while dry, do water], sequence [if bucket is free, do carry]",
    "sequence [while fire, if bucket is free, do carry], sequence [while dry, do water]",
  )

  source = "sequence [do walk, fallback [{branches}]]"
  var ann = at_work(source, "start walk (succeeded), start water", ["dry"])
  expect ann.calls_when(["fire"]) == "cancel water, start carry"
}

test "she doesn't skip a step for a bucket that she's about to put down" {
  var ann = at_work(
    """
      sequence [
        parallel race [do wait, do water], fallback [if not bucket is free, do carry], do rest]
      """,
    "start wait, start water",
  )

  World.finish("wait")
  expect ann.calls_when([]) == "step wait (succeeded), cancel water, start carry"
}

test "work that hasn't ended isn't canceled to see what that would free" {
  source = "fallback [sequence [while fire, if bucket is free, do carry], do water]"
  var ann = at_work(source, "start water")
  expect ann.calls_when(["fire"]) == "step water"
}

test "a failed branch that's tried again at once keeps an action that it still wants" {
  var ann = at_work(
    """
      fallback [
        parallel all [do shout, sequence [fallback [if has bucket, do fetch], do carry]], do knead]
      """,
    "start shout, start carry",
    ["has bucket"],
  )

  World.spoil("carry")
  expect ann.calls_when([]) == "step shout, step carry (failed), start fetch"
}
