// How a job keeps its place, and when it forgets it.

import /src/explanation { SetAsideJob }
import /src/world { World }
import ./actor { Actor, villager_of }
import ./stage { Stage, bracketed }

with World = Stage.new(quick_actions: ["walk", "buy", "sift"])

test "a job runs its steps in order, and an ended one lets go first" {
  (step, first_calls, ending) = each(
    ("fallback [if wet, do water]", "start water", "cancel water"),
    (
      "parallel race [do wait, do water]",
      "start wait, start water",
      "step wait (succeeded), cancel water",
    ),
  )

  var ann = villager_of("job [do buy, {step}, if bucket is free, do carry]")
  expect ann.calls_when([]) == "start buy (succeeded), {first_calls}"
  World.finish("wait")
  expect ann.calls_when(["wet"]) == "{ending}, start carry"
  World.finish("carry")
  expect ann.calls_when([], :succeeded) == "step carry (succeeded)"
}

// Returns a villager who carries water while there's a fire, and otherwise follows these branches.
fn unless_fire(branches: Str) -> Actor {
  villager_of("fallback [sequence [while fire, do carry], {branches}]")
}

const bread = "sequence [do walk, job: make bread [do buy, do knead, do bake]]"

test "she goes back to her kneading without buying more flour" {
  var ann = unless_fire(bread)
  expect ann.calls_when([]) == "start walk (succeeded), start buy (succeeded), start knead"
  expect ann.calls_when(["fire"]) == "cancel knead, start carry"
  expect ann.aside() == "make bread, from line 9"
  expect ann.set_aside() == [SetAsideJob { label: "make bread", line: 7, next_line: 9 }]
  expect ann.calls_when([]) == "cancel carry, start walk (succeeded), start knead"
  expect ann.aside() == ""
  expect ann.explain().text() == """
    knead, to make bread
      because "walk" succeeded, "buy" succeeded
      couldn't follow line 2: "fire" was false
    """

  World.finish("knead")
  expect ann.calls_when([]) == "step knead (succeeded), start bake"
  World.finish("bake")
  expect ann.calls_when([], :succeeded) == "step bake (succeeded)"
  expect ann.calls_when([]) == "start walk (succeeded), start buy (succeeded), start knead"
}

test "a place outlasts the tree, and is hers alone" {
  tree = bracketed("fallback [sequence [while fire, do carry], {bread}]")
  var ann = Actor.new(1, tree), bo = Actor.new(2, tree)
  _ = ann.calls_when([])
  _ = ann.calls_when(["fire"])
  World.finish("carry")
  expect ann.calls_when(["fire"], :succeeded) == "step carry (succeeded)"
  expect ann.aside() == "make bread, from line 9"
  expect bo.aside() == ""
  expect ann.calls_when([]) == "start walk (succeeded), start knead"
  expect bo.calls_when([]) == "start walk (succeeded), start buy (succeeded), start knead"
}

test "`stop` forgets a place" {
  var ann = unless_fire(bread)
  _ = ann.calls_when([])
  _ = ann.calls_when(["fire"])
  expect ann.calls_of_stop() == "cancel carry"
  expect ann.aside() == ""
  expect ann.calls_when([]) == "start walk (succeeded), start buy (succeeded), start knead"
}

test "an `if` before the place stays passed, and one after it is asked again" {
  var ann = unless_fire("job [if order, do buy, if bucket is free, do fetch], do rest")
  expect ann.calls_when(["order"]) == "start buy (succeeded), start fetch"
  expect ann.calls_when(["fire"]) == "cancel fetch, start carry"
  expect ann.calls_when(["lent"]) == "cancel carry, start rest"
  expect ann.explain().text().ends_with(`couldn't follow line 5: "bucket is free" was false`)
  expect ann.aside() == "the job on line 5, from line 8"
  expect ann.calls_when(["lent"]) == "step rest"
  expect ann.calls_when([]) == "cancel rest, start fetch"
}

const perishable = "job [while not spoiled, do buy, do knead]"

test "a `while` outside a job pauses it, and a guard gives it up" {
  var ann = villager_of("fallback [sequence [while day, {perishable}], do rest]")
  expect ann.calls_when(["day"]) == "start buy (succeeded), start knead"
  expect ann.calls_when([]) == "cancel knead, start rest"
  asked = World.check.calls.size
  expect ann.calls_when(["spoiled"]) == "step rest"
  expect World.check.calls[asked..].map(call => call.args.condition[..]) == ["day"]
  expect ann.calls_when(["day"]) == "cancel rest, start knead"
  expect ann.calls_when(["day", "spoiled"]) == "cancel knead, start rest"
  expect ann.aside() == ""
  expect ann.calls_when(["day"]) == "cancel rest, start buy (succeeded), start knead"
}

test "a step that fails holds a job there, until a guard gives it up" {
  var ann = unless_fire("{perishable}, do rest")
  expect ann.calls_when([]) == "start buy (succeeded), start knead"
  World.spoil("knead")
  expect ann.calls_when([]) == "step knead (failed), start rest"
  expect ann.aside() == "the job on line 5, from line 8"
  expect ann.calls_when([]) == "step rest"
  expect ann.calls_when(["fire"]) == "cancel rest, start carry"
  expect ann.calls_when([]) == "cancel carry, start knead"
  World.spoil("knead")
  expect ann.calls_when([]) == "step knead (failed), start rest"
  expect ann.calls_when(["spoiled"]) == "step rest"
  expect ann.aside() == ""
  expect ann.calls_when([]) == "cancel rest, start buy (succeeded), start knead"
}

test "a job inside another has its own place, and forgets it when the outer one does" {
  dough = "sequence [do walk, job: make dough [do sift, do knead]]"
  var ann = unless_fire("job: cook [while not spoiled, do buy, {dough}, do bake], do rest")
  expect ann.calls_when([])
    == "start buy (succeeded), start walk (succeeded), start sift (succeeded), start knead"
  expect ann.calls_when(["fire"]) == "cancel knead, start carry"
  expect ann.aside() == "cook, from line 8; make dough, from line 12"
  expect ann.calls_when([]) == "cancel carry, start walk (succeeded), start knead"
  expect ann.calls_when(["fire"]) == "cancel knead, start carry"
  expect ann.calls_when(["spoiled"]) == "cancel carry, start rest"
  expect ann.aside() == ""
  expect ann.calls_when([])
    == "cancel rest, start buy (succeeded), start walk (succeeded), start sift (succeeded), start knead"
}

test "a job that loses a race does all of its unfinished step again" {
  var ann = villager_of("parallel race [do wait, job [do buy, parallel all [do sift, do knead]]]")
  expect ann.calls_when([])
    == "start wait, start buy (succeeded), start sift (succeeded), start knead"
  World.finish("wait")
  expect ann.calls_when([], :succeeded) == "step wait (succeeded), cancel knead"
  expect ann.aside() == "the job on line 3, from line 5"
  expect ann.calls_when([]) == "start wait, start sift (succeeded), start knead"
}

test "a step that a condition alone completed doesn't move the place" {
  var ann = unless_fire("job [do buy, fallback [if hot, do light], do bake]")
  expect ann.calls_when(["hot"]) == "start buy (succeeded), start bake"
  expect ann.calls_when(["fire"]) == "cancel bake, start carry"
  expect ann.aside() == "the job on line 5, from line 7"
  expect ann.calls_when([]) == "cancel carry, start light"
}

test "a job that's given up as she comes back to it is tried from its first step on that tick" {
  var ann = unless_fire("job [fallback [if hot, do light], do buy, while hot, do bake], do rest")
  expect ann.calls_when(["hot"]) == "start buy (succeeded), start bake"
  expect ann.calls_when(["fire"]) == "cancel bake, start carry"
  World.spoil("carry")
  expect ann.calls_when(["fire"]) == "step carry (failed), start light"
  expect ann.calls_when(["fire", "hot"]) == "cancel light, start buy (succeeded), start bake"
}

test "so is one that's given up while its branch is passed over" {
  steps = "fallback [if hot, do light], do buy, while hot, if order, do bake"
  var ann = villager_of("fallback [job [{steps}], do rest]")
  expect ann.calls_when(["hot"]) == "start buy (succeeded), start rest"
  expect ann.calls_when([]) == "cancel rest, start light"
}

test "she doesn't buy again just to meet the guard that gave the job up" {
  var ann = unless_fire("job [do buy, while hot, do bake], do rest")
  expect ann.calls_when(["hot"]) == "start buy (succeeded), start bake"
  expect ann.calls_when(["fire"]) == "cancel bake, start carry"
  expect ann.calls_when([]) == "cancel carry, start rest"
  expect ann.aside() == ""
  expect ann.calls_when([]) == "step rest"
  expect ann.calls_when(["hot"]) == "cancel rest, start buy (succeeded), start bake"
}

test "an `if` in a guard stays passed, after an interruption or a failure" {
  job = "job [sequence [if order, while not spoiled], do buy, do knead]"
  var ann = unless_fire("{job}, do rest")
  _ = ann.calls_when(["order"])
  _ = ann.calls_when(["fire"])
  World.spoil("knead")
  expect ann.calls_when([]) == "cancel carry, start knead (failed), start rest"
  expect ann.aside() == "the job on line 5, from line 10"
  expect ann.calls_when(["spoiled"]) == "step rest"
  expect ann.aside() == ""
}

const fresh_order = "sequence [if order, while fresh]"

test "an `if` in a guard after the place stays passed, until the job is given up" {
  var ann = unless_fire("job [do buy, {fresh_order}, do knead], do rest")
  expect ann.calls_when(["order", "fresh"]) == "start buy (succeeded), start knead"
  expect ann.calls_when(["fresh"]) == "step knead"
  expect ann.calls_when(["fire", "fresh"]) == "cancel knead, start carry"
  expect ann.aside() == "the job on line 5, from line 7"
  expect ann.calls_when(["fresh"]) == "cancel carry, start knead"
  expect ann.explain()
    .text()
    .contains(`because "buy" succeeded, "order" was true, "fresh" was true`)
  expect ann.calls_when([]) == "cancel knead, start rest"
  expect ann.aside() == ""
  expect ann.calls_when(["fresh"]) == "step rest"
  expect ann.calls_when(["order", "fresh"]) == "cancel rest, start buy (succeeded), start knead"
}

test "it stays passed when a later step fails" {
  var ann = villager_of("fallback [job [do buy, {fresh_order}, do knead], do rest]")
  _ = ann.calls_when(["order", "fresh"])
  World.spoil("knead")
  expect ann.calls_when(["fresh"]) == "step knead (failed), start rest"
  expect ann.aside() == "the job on line 2, from line 4"
}

test "it stays passed while an earlier step after the place is done again" {
  var ann =
    unless_fire("job [do buy, fallback [if hot, do light], {fresh_order}, do bake], do rest")
  expect ann.calls_when(["hot", "order", "fresh"]) == "start buy (succeeded), start bake"
  _ = ann.calls_when(["fire"])
  expect ann.calls_when([]) == "cancel carry, start light"
  World.finish("light")
  expect ann.calls_when(["fresh"]) == "step light (succeeded), start bake"
}

test "a guard that she had passed isn't asked again until the step before it has let go" {
  guard = "sequence [if order, fallback [while not wet, while bucket is free]]"
  var ann = unless_fire("job [do buy, fallback [if hot, do water], {guard}, do bake], do rest")
  expect ann.calls_when(["hot", "order"]) == "start buy (succeeded), start bake"
  _ = ann.calls_when(["fire"])
  expect ann.calls_when([]) == "cancel carry, start water"
  expect ann.calls_when(["hot", "wet"]) == "cancel water, start bake"
}

test "an `or` after the place forgets a passed `if` once an earlier line takes over" {
  var ann = unless_fire("job [do buy, fallback [while hot, if order], do bake], do rest")
  _ = ann.calls_when(["order"])
  _ = ann.calls_when(["fire"])
  expect ann.calls_when([]) == "cancel carry, start bake"
  expect ann.calls_when(["hot"]) == "step bake"
  _ = ann.calls_when(["fire"])
  expect ann.calls_when([]) == "cancel carry, start rest"
  expect ann.aside() == ""
}

test "a job with no place asks a guard's `if` again" {
  var ann = unless_fire("job [{fresh_order}, do knead], do rest")
  _ = ann.calls_when(["order", "fresh"])
  _ = ann.calls_when(["fire", "fresh"])
  expect ann.calls_when(["fresh"]) == "cancel carry, start rest"
}

test "a job that has failed is tried at a new fire only if a guard gave it up in between" {
  (first, still_aside, last_calls) = each(
    ("if fire", 1, "step rest"),
    ("while fire", 0, "cancel rest, start walk (succeeded), start carry"),
  )

  var ann = villager_of("fallback [job [{first}, do walk, do carry], do rest]")
  expect ann.calls_when(["fire"]) == "start walk (succeeded), start carry"
  World.spoil("carry")
  expect ann.calls_when(["fire"]) == "step carry (failed), start rest"
  expect ann.calls_when([]) == "step rest"
  expect ann.set_aside().size == still_aside
  expect ann.calls_when(["fire"]) == last_calls
}

test "an `if` before a job's place doesn't make a failed parallel group forget" {
  first = each("if order", "sequence [if order, while not spoiled]")
  var ann = villager_of("fallback [parallel all [job [{first}, do buy, do knead]], do rest]")
  World.spoil("knead")
  expect ann.calls_when(["order"]) == "start buy (succeeded), start knead (failed), start rest"
  expect ann.calls_when([]) == "step rest"
  expect ann.calls_when(["order"]) == "step rest"
}

test "a guard in a failed parallel group gives its job up, even behind the action that failed" {
  (branch, next_calls) = each(
    (perishable[..], "cancel rest, start wait, start buy (succeeded), start knead"),
    ("fallback [job [while not spoiled, do buy, do knead], do eat]", "step rest"),
  )

  var ann = villager_of("fallback [parallel all [do wait, {branch}], do rest]")
  _ = ann.calls_when([])
  World.spoil("wait")
  expect ann.calls_when([]) == "step wait (failed), cancel knead, start rest"
  expect ann.set_aside().size == 1
  expect ann.calls_when(["spoiled"]) == "step rest"
  expect ann.aside() == ""
  expect ann.calls_when([]) == next_calls
}

test "a step that ends just as she's called away counts" {
  (step, fire_follows, calls) = each(
    ("do mix", "mix", "step mix (succeeded), start carry"),
    ("sequence [do sift, fallback [if wet, do water]]", "water", "cancel water, start carry"),
  )

  is_last = each(false, true)
  steps = if is_last { "do buy, {step}" } else { "{step}, do bake" }
  var ann = unless_fire("sequence [job [{steps}], do rest]")
  first_calls = ann.calls_when([])
  if fire_follows == "mix" { World.finish("mix") }
  World.set_facts_after(fire_follows, ["fire"])
  expect ann.calls_when(["wet"]) == calls
  expect ann.calls_when([]) == "cancel carry, " + if is_last { first_calls } else { "start bake" }
}

test "a step that a condition ends moves the place on, though its cancel calls her away" {
  var ann = unless_fire("job [do buy, sequence [do sift, fallback [if wet, do water]], do bake]")
  expect ann.calls() == "start buy (succeeded), start sift (succeeded), start water"
  World.set_facts_after("water", ["wet", "fire"])
  expect ann.calls_when(["wet"]) == "cancel water, start carry"
  expect ann.aside() == "the job on line 5, from line 12"
  expect ann.calls_when(["wet"]) == "cancel carry, start bake"
}

test "a step whose last condition hasn't been asked is done again" {
  var ann = unless_fire("job [sequence [do mix, if hot], do bake]")
  _ = ann.calls_when(["hot"])
  World.finish("mix")
  World.set_facts_after("mix", ["hot", "fire"])
  expect ann.calls_when(["hot"]) == "step mix (succeeded), start carry"
  expect ann.calls_when(["hot"]) == "cancel carry, start mix"
}

test "a success in a branch that went on to fail gives a job no place" {
  var ann = unless_fire("job [fallback [sequence [do buy, if order], if hot], do bake]")
  expect ann.calls_when(["hot"]) == "start buy (succeeded), start bake"
  _ = ann.calls_when(["fire"])
  expect ann.aside() == ""
}

test "a bucket that a failed branch is about to put down doesn't give a job up" {
  job = "job [fallback [while dry, while bucket is free], do buy, if order, do bake]"
  var ann = villager_of("fallback [{job}, sequence [while dry, do water]]")
  expect ann.calls_when(["dry"]) == "start buy (succeeded), start water"
  expect ann.calls_when(["order"]) == "cancel water, start bake"
}

test "a job stays given up when its cancel mends the guard" {
  var ann = villager_of("fallback [{perishable}, do rest]")
  _ = ann.calls_when([])
  World.set_facts_after("knead", [])
  expect ann.calls_when(["spoiled"]) == "cancel knead, start buy (succeeded), start knead"
}

test "a guard gives a job up as its parallel group fails, whichever line comes first" {
  lines = each("while day, {perishable}", "{perishable}, while day")
  var ann = villager_of("parallel all [{lines}]")
  _ = ann.calls_when(["day"])
  expect ann.calls_when(["spoiled"], :failed) == "cancel knead"
  expect ann.calls_when(["day"]) == "start buy (succeeded), start knead"
}

test "a guard gives up a job that a later line has paused, but not one that an earlier line has" {
  job = "job [while hot, do buy, do knead]"
  (lines, still_aside, starts) =
    each(("{job}, while day", 0, "buy (succeeded), start knead"), ("while day, {job}", 1, "knead"))

  var ann = villager_of("fallback [parallel all [{lines}], do rest]")
  expect ann.calls_when(["day", "hot"]) == "start buy (succeeded), start knead"
  expect ann.calls_when(["hot"]) == "cancel knead, start rest"
  expect ann.set_aside().size == 1
  expect ann.calls_when([]) == "step rest"
  expect ann.set_aside().size == still_aside
  expect ann.calls_when(["day", "hot"]) == "cancel rest, start {starts}"
}

test "a job that's only supposed to succeed keeps its place" {
  var ann = villager_of("fallback [sequence [job [do buy, if hot], if order, do bake], do rest]")
  expect ann.calls_when([]) == "start buy (succeeded), start rest"
  expect ann.calls_when(["hot"]) == "step rest"
  expect ann.aside() == "the job on line 3, from line 5"
  expect ann.calls_when(["hot", "order"]) == "cancel rest, start bake"
  expect ann.aside() == ""
}

test "a new try passes over a branch after the place that would still fail" {
  job = "job [do mix, sequence [fallback [do buy, do fetch], if hot, do bake]]"
  var ann = villager_of("fallback [{job}, do rest]")
  World.finish("mix")
  World.spoil("buy")
  World.finish("fetch")
  expect ann.calls()
    == "start mix (succeeded), start buy (failed), start fetch (succeeded), start rest"
  expect ann.calls() == "step rest"
  expect ann.calls_when(["hot"]) == "cancel rest, start fetch"
  expect ann.explain().text() == """
    fetch
      because "mix" succeeded
      couldn't follow line 6: "buy" failed
    """
}

test "an `if` in front of an inner job can keep her from it" {
  var ann = unless_fire("job [if order, job [do buy, do knead], do bake], do rest")
  expect ann.calls_when(["order"]) == "start buy (succeeded), start knead"
  expect ann.calls_when(["fire"]) == "cancel knead, start carry"
  expect ann.aside() == "the job on line 7, from line 9"
  expect ann.calls_when([]) == "cancel carry, start rest"
  expect ann.aside() == "the job on line 7, from line 9"
  expect ann.calls_when(["order"]) == "cancel rest, start knead"
}

test "an inner job that wasn't needed is set aside until the outer one succeeds" {
  var ann = villager_of("job [fallback [if hot, job [do buy, do light]], do mix, do bake]")
  _ = ann.calls_when([])
  World.finish("mix")
  expect ann.calls_when(["hot"]) == "cancel light, start mix (succeeded), start bake"
  expect ann.aside() == "the job on line 4, from line 6"
  World.finish("bake")
  expect ann.calls_when([], :succeeded) == "step bake (succeeded)"
  expect ann.calls_when([]) == "start buy (succeeded), start light"
}

// Returns how often she fetched flour and finished baking in 1,000 ticks, with a customer every 30.
// Each step takes eight ticks.
fn busy_day(group: Str) -> (Int, Int) {
  steps = "{group} [do fetch, do mix, do knead, do bake]"
  var ann = villager_of("fallback [sequence [while order, do wait], {steps}]")
  var diary = "", action = "", started_at = 0

  for tick in 1..=1000 {
    has_customer = tick % 30 == 0
    World.set_facts(if has_customer { ["order"] } else { [] })
    is_finishing = tick == started_at + 8 and not has_customer
    if is_finishing { World.finish(action) }

    // The tree ends with each batch.
    is_batch_done = is_finishing and action == "bake"
    calls = ann.calls(if is_batch_done { :succeeded } else { :running })
    diary.add(calls)
    action = calls.cut_text("start ").1 else continue
    started_at = tick
  }

  (diary.count("fetch (succeeded)"), diary.count("bake (succeeded)"))
}

test "a baker who's often interrupted bakes only if her bread is a job" {
  expect busy_day("sequence") == (34, 0)

  // She finishes three steps between customers, and one after the last.
  expect busy_day("job") == (25, 25)
}
