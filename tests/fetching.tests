// What a villager does when she loses something that she fetched herself.

import /src/world { World }
import ./actor { Actor, villager_of }
import ./stage { Stage }

with World = Stage.new()

// Returns a villager who follows these steps while there's a fire, and otherwise rests.
fn firefighter(steps: Str) -> Actor {
  World.set_facts(["fire"])
  villager_of("fallback [sequence [while fire, {steps}], do rest]")
}

const get_bucket = "fallback [if has bucket, do fetch]"

test "she replaces each bucket that she fetched and lost" {
  carrying = each("do carry", "while has bucket, keep trying carry")
  var ann = firefighter("{get_bucket}, {carrying}")
  expect ann.calls() == "start fetch"

  for _ in 0..2 {
    expect ann.calls_finishing("fetch", ["fire", "has bucket"])
      == "step fetch (succeeded), start carry"
    expect ann.explain().text().contains(`because "fire" was true, "fetch" succeeded`)
    expect ann.calls_spoiling("carry", ["fire"]) == "step carry (failed), start fetch"
  }
}

test "she doesn't fetch again if she still has the bucket, or fetching didn't bring one" {
  facts: List<Text> = if each(false, true) { ["fire", "has bucket"] } else { ["fire"] }
  var ann = firefighter("{get_bucket}, do carry")
  _ = ann.calls()
  _ = ann.calls_finishing("fetch", facts)
  expect ann.calls_spoiling("carry", facts) == "step carry (failed), start rest"
  expect ann.explain().text().ends_with(`couldn't follow line 2: "carry" failed`)
  expect ann.calls() == "step rest"
}

test "only a bucket that she has just after the latest fetch counts" {
  var ann = firefighter("{get_bucket}, do carry")
  _ = ann.calls()
  _ = ann.calls_finishing("fetch", ["fire", "has bucket"])
  expect ann.calls_spoiling("carry", ["fire"]) == "step carry (failed), start fetch"
  _ = ann.calls_finishing("fetch", ["fire"])
  expect ann.calls_when(["fire", "has bucket"]) == "step carry"
  expect ann.calls_spoiling("carry", ["fire"]) == "step carry (failed), start rest"
}

test "a fetch that fails is passed over, though the one before it brought a bucket" {
  var ann = firefighter("{get_bucket}, do carry")
  _ = ann.calls()
  _ = ann.calls_finishing("fetch", ["fire", "has bucket"])
  _ = ann.calls_spoiling("carry", ["fire"])
  expect ann.calls_spoiling("fetch", ["fire"]) == "step fetch (failed), start rest"
  expect ann.calls() == "step rest"
}

test "she forgets how the branches after the one that would pass ended, and no others" {
  var ann = firefighter("fallback [do shout, if has bucket, do buy, do fetch], do carry")
  World.spoil("shout")
  World.spoil("buy")
  expect ann.calls() == "start shout (failed), start buy (failed), start fetch"
  _ = ann.calls_finishing("fetch", ["fire", "has bucket"])
  expect ann.calls_spoiling("carry", ["fire"]) == "step carry (failed), start buy"
}

test "the earlier branch may be any group with no action, and the success may be deep in its own" {
  has_one = each("while has bucket", "fallback [if wet, sequence [if fire, if has bucket]]")
  errand = "sequence [do walk, fallback [if hot, do fetch]]"
  var ann = firefighter("fallback [{has_one}, {errand}], do carry")
  World.finish("walk")
  expect ann.calls() == "start walk (succeeded), start fetch"
  _ = ann.calls_finishing("fetch", ["fire", "has bucket"])
  expect ann.calls_when(["fire"]) == "step carry"
  expect ann.calls_spoiling("carry", ["fire"]) == "step carry (failed), start walk"
}

test "a success that makes an earlier branch pass in two fallbacks counts for the outer one too" {
  errand = "sequence [do walk, fallback [if wet, do fetch]]"
  var ann = firefighter("fallback [if has bucket, {errand}], do carry")
  World.finish("walk")
  expect ann.calls() == "start walk (succeeded), start fetch"
  expect ann.calls_finishing("fetch", ["fire", "has bucket", "wet"])
    == "step fetch (succeeded), start carry"
  expect ann.calls_spoiling("carry", ["fire", "wet"]) == "step carry (failed), start walk"
}

test "an earlier branch that has an action doesn't count" {
  var ann = firefighter("fallback [fallback [if has bucket, do buy], do fetch], do carry")
  World.spoil("buy")
  _ = ann.calls()
  _ = ann.calls_finishing("fetch", ["fire", "has bucket"])
  expect ann.calls_spoiling("carry", ["fire"]) == "step carry (failed), start rest"
}

test "the earlier branch is asked once the race's loser has let go" {
  var ann = firefighter("fallback [if has bucket, parallel race [do fetch, do shout]], do carry")
  _ = ann.calls()
  World.set_facts_after("shout", ["fire", "has bucket"])
  expect ann.calls_finishing("fetch", ["fire"])
    == "step fetch (succeeded), cancel shout, start carry"
  expect ann.calls_spoiling("carry", ["fire"]) == "step carry (failed), start fetch, start shout"
}

const get_flour = "fallback [if has flour, do buy]"

// Returns a villager who has started to buy flour, in a job with these steps.
fn baker(steps: Str) -> Actor {
  source = "fallback [sequence [while fire, do carry], job [{steps}], do rest]"
  var ann = villager_of(source)
  expect ann.calls() == "start buy"
  ann
}

test "a job replaces stolen flour, unless buying is a bare step" {
  (step, next) = each((get_flour[..], "buy"), ("do buy", "rest"))
  var ann = baker("{step}, while has flour, do knead")
  expect ann.calls_finishing("buy", ["has flour"]) == "step buy (succeeded), start knead"
  expect ann.calls_when([]) == "cancel knead, start {next}"
}

test "it does so even if she's called away just as she has bought it" {
  (step, aside, next) = each((get_flour[..], 9, "buy"), ("do buy", 7, "rest"))
  var ann = baker("{step}, while has flour, do knead")
  expect ann.calls_finishing("buy", ["has flour", "fire"]) == "step buy (succeeded), start carry"
  expect ann.aside() == "the job on line 5, from line {aside}"
  expect ann.calls_when(["fire"]) == "step carry"
  expect ann.calls_when([]) == "cancel carry, start {next}"
}

test "a job with no guard keeps its place after the flour has gone" {
  var ann = baker("{get_flour}, do knead")
  _ = ann.calls_finishing("buy", ["has flour"])
  expect ann.calls_spoiling("knead", []) == "step knead (failed), start rest"
  expect ann.set_aside().map(job => job.next_line) == [9]
}
