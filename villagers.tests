import ./src/world { World }
import ./tests/stage { Stage, tree_of }

with World = Stage.new()

fn villager_of(source: Str) -> Villager { Villager.new(1, tree_of(source)) }

// Ticks, and returns the calls that it made about actions.
fn Villager.calls_of_tick(edit self) -> Text {
  _ = @tick()
  World.take_calls()
}

const baker = """
  fallback
    sequence
      while fire
      do carry
    sequence
      do mix
      do knead
      do bake
  """

test "a sequence keeps its place, and begins again after it ends" {
  var ann = villager_of(baker)
  expect ann.calls_of_tick() == "start mix"
  World.finish("mix")
  expect ann.calls_of_tick() == "step mix (succeeded), start knead"
  expect ann.tick() == :running and World.take_calls() == "step knead"
  World.finish("knead")
  World.finish("bake")
  expect ann.tick() == :succeeded
  expect World.take_calls() == "step knead (succeeded), start bake (succeeded)"
  expect ann.calls_of_tick() == "start mix"
}

test "the baker drops her kneading for the fire, and goes back to work afterward" {
  var ann = villager_of(baker)
  World.finish("mix")
  expect ann.calls_of_tick() == "start mix (succeeded), start knead"
  World.set_facts(["fire"])
  expect ann.calls_of_tick() == "cancel knead, start carry"
  expect ann.calls_of_tick() == "step carry"
  World.set_facts([])
  expect ann.calls_of_tick() == "cancel carry, start mix"
}

test "a fallback goes on to its next branch at once, and fails if all of them do" {
  var ann = villager_of("fallback\n do eat\n do walk")
  World.spoil("eat")
  expect ann.calls_of_tick() == "start eat (failed), start walk"
  expect ann.calls_of_tick() == "step walk"
  World.spoil("walk")
  expect ann.tick() == :failed and World.take_calls() == "step walk (failed)"
  expect ann.calls_of_tick() == "start eat"
}

test "an `if` is checked on the way in, and a `while` for as long as its group runs" {
  var ann = villager_of("sequence\n while not wolf\n if hungry\n do eat")
  expect ann.tick() == :failed
  World.set_facts(["hungry"])
  expect ann.calls_of_tick() == "start eat"
  World.set_facts([])
  expect ann.calls_of_tick() == "step eat"
  World.set_facts(["wolf"])
  expect ann.tick() == :failed and World.take_calls() == "cancel eat"
}

test "a group of conditions is watched as a whole" {
  var ann = villager_of("sequence\n fallback\n  while fire\n  while wolf\n do flee")
  World.set_facts(["fire"])
  expect ann.calls_of_tick() == "start flee"
  World.set_facts(["wolf"])
  expect ann.calls_of_tick() == "step flee"
  World.set_facts([])
  expect ann.calls_of_tick() == "cancel flee"
}

test "a `while` is watched in any kind of group that has no action" {
  guard = each(
    " sequence\n  if bucket\n  while fire",
    " sequence\n  while fire",
    " fallback\n  if wolf\n  while fire",
    " parallel all\n  while fire\n  if bucket",
    " parallel race\n  while fire",
    " sequence\n  if bucket\n  fallback\n   while wolf\n   while fire",
  )

  var ann = villager_of("sequence\n{guard}\n do carry")
  World.set_facts(["bucket", "fire"])
  expect ann.calls_of_tick() == "start carry"

  // An `if` that has passed isn't asked again, even beside a `while`.
  World.set_facts(["fire"])
  expect ann.calls_of_tick() == "step carry"
  World.set_facts(["bucket"])
  expect ann.tick() == :failed and World.take_calls() == "cancel carry"
}

test "a group of `if` lines alone is checked only on the way in" {
  var ann = villager_of("sequence\n fallback\n  if fire\n  if wolf\n do flee")
  World.set_facts(["wolf"])
  expect ann.calls_of_tick() == "start flee"
  World.set_facts(["fire"])
  expect ann.calls_of_tick() == "step flee"
  expect World.check.calls.map(call => call.args.condition) == ["fire", "wolf"]
}

test "a step that's done isn't opened again" {
  var ann = villager_of("""
    sequence
      fallback
        sequence
          if hungry
          do eat
        sequence
          while daytime
          do walk
      do knead
    """)

  World.set_facts(["daytime"])
  World.finish("walk")
  expect ann.calls_of_tick() == "start walk (succeeded), start knead"
  World.set_facts(["hungry"])
  expect ann.calls_of_tick() == "step knead"
}

test "a decision asks about each condition once, and not about those that it doesn't reach" {
  var ann = villager_of("fallback\n sequence\n  if fire\n  if bucket\n if not fire")
  expect ann.tick() == :succeeded
  expect World.check.calls.map(call => call.args.condition) == ["fire"]
}

test "stopping cancels the work once, and forgets the place" {
  var ann = villager_of(baker)
  World.finish("mix")
  _ = ann.calls_of_tick()
  ann.stop()
  ann.stop()
  expect World.take_calls() == "cancel knead"
  expect ann.calls_of_tick() == "start mix"
}

test "villagers who share a tree keep their own places" {
  tree = tree_of(baker)
  var ann = Villager.new(1, tree), bo = Villager.new(2, tree)
  World.finish("mix")
  expect ann.calls_of_tick() == "start mix (succeeded), start knead"
  expect bo.calls_of_tick() == "start mix"
  ann.stop()
  expect World.take_calls() == "cancel knead" and bo.calls_of_tick() == "step mix"
  expect World.cancel(villager: 1) called and World.step(villager: 2) called
}

test "`parallel all` waits for every branch, and doesn't repeat one that's done" {
  var ann = villager_of("parallel all\n do carry\n do shout")
  expect ann.calls_of_tick() == "start carry, start shout"
  World.finish("shout")
  expect ann.calls_of_tick() == "step carry, step shout (succeeded)"
  expect ann.calls_of_tick() == "step carry"
  World.finish("carry")
  expect ann.tick() == :succeeded and World.take_calls() == "step carry (succeeded)"
}

test "`parallel all` fails with its first failure, and cancels the rest" {
  var ann = villager_of("parallel all\n do walk\n do carry\n do shout")
  _ = ann.calls_of_tick()
  World.spoil("carry")
  expect ann.tick() == :failed
  expect World.take_calls() == "step walk, step carry (failed), cancel shout, cancel walk"
}

test "`parallel race` ends as its first branch to end does" {
  var ann = villager_of("parallel race\n do carry\n do shout")
  _ = ann.calls_of_tick()
  ending = each(Status.succeeded, Status.failed)
  if ending is :succeeded { World.finish("carry") } else { World.spoil("carry") }
  expect ann.tick() == ending
  expect World.take_calls() == "step carry ({ending.name}), cancel shout"
}

test "a parallel group that can't succeed starts nothing" {
  var ann = villager_of("parallel all\n do shout\n sequence\n  if bucket\n  do carry")
  expect ann.tick() == :failed and World.take_calls() == ""
}

test "when parallel branches switch together, every cancel comes before any start" {
  var ann = villager_of("""
    parallel all
      fallback
        sequence
          while fire
          do carry
        do knead
      fallback
        sequence
          while fire
          do shout
        do eat
    """)

  _ = ann.calls_of_tick()
  World.set_facts(["fire"])
  expect ann.calls_of_tick() == "cancel eat, cancel knead, start carry, start shout"
}

test "two lines that name the same action are two actions" {
  var ann = villager_of("parallel all\n do shout\n do shout")
  expect ann.calls_of_tick() == "start shout, start shout"
  ann.stop()
  expect World.cancel.calls.map(call => call.args.action.id) == [2, 1]
}

test "a last step that succeeds finishes its group, even if it makes the group's `while` false" {
  var ann = villager_of("sequence\n sequence\n  while hungry\n  do eat\n do walk")
  World.set_facts(["hungry"])
  _ = ann.calls_of_tick()
  World.finish("eat")
  World.set_facts_after("eat", [])
  expect ann.calls_of_tick() == "step eat (succeeded), start walk"
}

test "the winner of a race wins, even if it spoils an earlier branch" {
  var ann = villager_of("parallel race\n sequence\n  while fire\n  do shout\n do carry")
  World.set_facts(["fire"])
  _ = ann.calls_of_tick()
  World.finish("carry")
  World.set_facts_after("carry", [])
  expect ann.tick() == :succeeded
  expect World.take_calls() == "step shout, step carry (succeeded), cancel shout"
}

test "a failure that lets an earlier branch succeed is a tie, which the earlier branch wins" {
  var ann = villager_of("parallel race\n fallback\n  if not fire\n  do shout\n do carry")
  World.set_facts(["fire"])
  _ = ann.calls_of_tick()
  World.spoil("carry")
  World.set_facts_after("carry", [])
  expect ann.tick() == :succeeded
  expect World.take_calls() == "step shout, step carry (failed), cancel shout"
}

test "a success counts through a fallback or a `parallel all`, before the `while` around it" {
  meal = each(
    "fallback\n   if wolf\n   do eat\n   do flee",
    "parallel all\n   do mix\n   do eat",
    "parallel all\n   do mix\n   fallback\n    do eat\n    do flee",
  )

  var ann = villager_of("sequence\n sequence\n  while hungry\n  {meal}\n do walk")
  World.set_facts(["hungry"])
  World.finish("mix")
  _ = ann.calls_of_tick()
  World.finish("eat")
  World.set_facts_after("eat", [])
  expect ann.calls_of_tick() == "step eat (succeeded), start walk"
}

test "a success completes its fallback, even if it makes an earlier branch possible" {
  var ann = villager_of("fallback\n sequence\n  if fire\n  do carry\n do bake")
  World.finish("bake")
  World.set_facts_after("bake", ["fire"])
  expect ann.tick() == :succeeded and World.take_calls() == "start bake (succeeded)"
  expect ann.calls_of_tick() == "start carry"
}

test "a success doesn't excuse the `while` of a group that has more to do" {
  var ann = villager_of("sequence\n while hungry\n parallel all\n  do walk\n  do eat")
  World.set_facts(["hungry"])
  World.finish("eat")
  World.set_facts_after("eat", [])
  expect ann.tick() == :failed
  expect World.take_calls() == "start walk, start eat (succeeded), cancel walk"
}

test "the next step sees what the last one changed" {
  var ann = villager_of("sequence\n if not bucket\n do walk\n if bucket\n do carry")
  World.finish("walk")
  World.set_facts_after("walk", ["bucket"])
  expect ann.calls_of_tick() == "start walk (succeeded), start carry"
}

const firefighter = """
  fallback
    sequence
      if fire
      do walk
      if bucket
      do carry
    do knead
  """

test "a branch that failed doesn't keep interrupting, but is tried again at the next fire" {
  var ann = villager_of(firefighter)
  World.set_facts(["fire", "bucket"])
  World.finish("walk")
  World.spoil("carry")
  expect ann.calls_of_tick() == "start walk (succeeded), start carry (failed), start knead"
  expect ann.calls_of_tick() == "step knead"
  World.set_facts(["bucket"])
  expect ann.calls_of_tick() == "step knead"
  World.set_facts(["fire", "bucket"])
  expect ann.calls_of_tick() == "cancel knead, start walk"
}

test "a branch that was stopped halfway begins again when its obstacle goes" {
  var ann = villager_of(firefighter)
  World.set_facts(["fire"])
  World.finish("walk")
  expect ann.calls_of_tick() == "start walk (succeeded), start knead"
  expect ann.calls_of_tick() == "step knead"
  World.set_facts(["fire", "bucket"])
  expect ann.calls_of_tick() == "cancel knead, start walk"
}

test "a branch that failed at its last condition does its work again, and isn't just counted done" {
  var ann = villager_of("fallback\n sequence\n  do walk\n  if bucket\n do knead")
  World.finish("walk")
  expect ann.calls_of_tick() == "start walk (succeeded), start knead"
  World.set_facts(["bucket"])
  expect ann.tick() == :running and World.take_calls() == "cancel knead, start walk"
  World.finish("walk")
  expect ann.tick() == :succeeded and World.take_calls() == "step walk (succeeded)"
}

test "a branch that's tried again repeats the finished work of each kind of group in it" {
  (group, starts) = each(
    ("sequence", "start walk"),
    ("fallback", "start walk"),
    ("parallel all", "start walk, start shout"),
    ("parallel race", "start walk, start shout"),
  )

  var ann = villager_of("""
    fallback
      sequence
        {group}
          do walk
          do shout
        if bucket
        do carry
      do knead
    """)

  _ = ann.calls_of_tick()
  World.finish("walk")
  if group is "sequence" | "parallel all" { World.finish("shout") }
  expect ann.calls_of_tick().ends_with("start knead")
  expect ann.calls_of_tick() == "step knead"
  World.set_facts(["bucket"])
  expect ann.calls_of_tick() == "cancel knead, {starts}"
}

test "an `if` that passed in a failed branch doesn't count later" {
  var ann = villager_of("fallback\n sequence\n  if fire\n  if bucket\n  do carry\n do knead")
  World.set_facts(["fire"])
  expect ann.calls_of_tick() == "start knead"
  World.set_facts(["bucket"])
  expect ann.calls_of_tick() == "step knead"
}

test "a branch is tried again in the decision in which it fails, if it could go differently" {
  var ann = villager_of("""
    fallback
      sequence
        fallback
          sequence
            if hungry
            do eat
          do walk
        if bucket
      do knead
    """)

  World.set_facts(["hungry"])
  World.finish("eat")
  World.set_facts_after("eat", [])
  expect ann.calls_of_tick() == "start eat (succeeded), start walk"
  World.finish("walk")
  expect ann.calls_of_tick() == "step walk (succeeded), start knead"
  expect ann.calls_of_tick() == "step knead"
}

test "one failed emergency doesn't hide another in the same group" {
  var ann = villager_of("""
    fallback
      fallback
        sequence
          if fire
          do walk
          do carry
        sequence
          if wolf
          do flee
      do knead
    """)

  World.set_facts(["fire"])
  World.finish("walk")
  World.spoil("carry")
  _ = ann.calls_of_tick()
  World.set_facts(["fire", "wolf"])
  expect ann.calls_of_tick() == "cancel knead, start flee"
}

test "a tick ends even if two actions keep undoing each other" {
  var ann = villager_of("""
    fallback
      sequence
        while fire
        do carry
        do shout
      sequence
        while not fire
        do bake
        do eat
    """)

  World.finish("bake")
  World.set_facts_after("bake", ["fire"])
  World.finish("carry")
  World.set_facts_after("carry", [])
  expect ann.tick() == :running
  expect World.take_calls() == "start bake (succeeded), start carry (succeeded)"
  expect ann.calls_of_tick() == "start bake"
}

// She uses the bucket for mixing. `bucket` says that it's free.
const bucket_user = """
  fallback
    sequence
      while fire
      fallback
        sequence
          if bucket
          do carry
        do shout
    do mix
  """

test "she takes the bucket that her own canceled work has just put down" {
  var ann = villager_of(bucket_user)
  expect ann.calls_of_tick() == "start mix"
  World.set_facts(["fire"])
  World.set_facts_after("mix", ["fire", "bucket"])
  if each(false, true) { World.finish("shout") }
  expect ann.calls_of_tick() == "cancel mix, start carry"
  expect ann.calls_of_tick() == "step carry"
}

test "a cancel in one parallel branch interrupts another on that tick" {
  var ann = villager_of("""
    parallel all
      fallback
        if fire
        do mix
      fallback
        sequence
          if bucket
          do carry
        do shout
    """)

  expect ann.calls_of_tick() == "start mix, start shout"
  World.set_facts(["fire"])
  World.set_facts_after("mix", ["fire", "bucket"])
  expect ann.calls_of_tick() == "cancel mix, cancel shout, start carry"
}

const careless_baker = """
  parallel all
    do bake
    fallback
      sequence
        while fire
        do carry
      sequence
        if hungry
        do eat
      do knead
  """

test "nothing less urgent starts after a start that makes something urgent possible" {
  var ann = villager_of(careless_baker)
  World.set_facts_after("bake", ["fire"])
  expect ann.calls_of_tick() == "start bake, start carry"
}

test "nothing less urgent starts after a step that makes something urgent possible" {
  var ann = villager_of(careless_baker)
  expect ann.calls_of_tick() == "start bake, start knead"
  World.set_facts(["hungry"])
  World.set_facts_after("bake", ["hungry", "fire"])
  expect ann.calls_of_tick() == "cancel knead, step bake, start carry"
}

test "a tree that has failed stays ended, whatever its cancels change" {
  var ann = villager_of("sequence\n while not bucket\n do mix")
  expect ann.calls_of_tick() == "start mix"
  World.set_facts(["bucket"])
  World.set_facts_after("mix", [])
  expect ann.tick() == :failed and World.take_calls() == "cancel mix"
}

test "a tick that only continues actions decides once" {
  var ann = villager_of(careless_baker)
  _ = ann.calls_of_tick()
  asked = World.check.calls.size
  World.set_facts_after("bake", ["fire"])
  expect ann.calls_of_tick() == "step bake, step knead"
  expect World.check.calls[asked..].map(call => call.args.condition) == ["fire", "hungry"]
  expect ann.calls_of_tick() == "cancel knead, step bake, start carry"
}
