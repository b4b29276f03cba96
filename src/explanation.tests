import /tests/actor { Actor, villager_of }
import /tests/stage { Stage, outlined }
import ./world { World }

with World = Stage.new()

const baker = """
  fallback [
    sequence: fight the fire [
      while fire,
      if bucket,
      parallel race: get water on it [do carry, do shout]],
    do eat,
    sequence: bake bread [while not wolf, fallback [if hungry, if daytime], do mix, do knead]]
  """

test "it names the goal, the way there, and what was more urgent" {
  var ann = villager_of(baker)
  World.set_facts(["fire", "daytime"])
  World.spoil("eat")
  World.finish("mix")
  _ = ann.calls()

  // Asking why doesn't look at the world again.
  World.set_facts(["wolf"])
  expect ann.explain().text() == """
    knead, to bake bread
      because "wolf" was false, "daytime" was true, "mix" succeeded
      couldn't fight the fire: "bucket" was false
      couldn't follow line 8: "eat" failed
    """
}

test "each parallel action is explained, and nothing of the work that they replaced" {
  var ann = villager_of(baker)
  _ = ann.calls()
  World.set_facts(["fire", "bucket"])
  _ = ann.calls()
  expect ann.explain().text() == """
    carry, to get water on it, to fight the fire
      because "fire" was true, "bucket" was true
    shout, to get water on it, to fight the fire
      because "fire" was true, "bucket" was true
    """
}

test "the reasons include all that passed or finished beside an action in a `parallel all`" {
  var ann = villager_of("parallel all [if daytime, do knead, do mix, do shout]")
  World.set_facts(["daytime"])
  World.finish("mix")
  _ = ann.calls()
  expect ann.explain().text() == """
    knead
      because "daytime" was true, "mix" succeeded
    shout
      because "daytime" was true, "mix" succeeded
    """
}

test "the reasons include every part of a finished group" {
  group = each("sequence", "parallel all")
  source = "sequence [{group} [if not wolf, do walk, do mix], do knead]"
  var ann = villager_of(source)
  World.finish("walk")
  World.finish("mix")
  _ = ann.calls()
  expect ann.explain().text() == """
    knead
      because "wolf" was false, "walk" succeeded, "mix" succeeded
    """
}

test "a branch that's passed over has its own label, and the line that it's written on" {
  var ann = Actor.new(1, outlined("""
    # Emergencies come first.
    fallback

      fallback: see to trouble
        if fire
        if wolf

      # These two have no label.
      parallel all
        if hungry
      if not bucket
      do knead
    """))

  World.set_facts(["bucket"])
  _ = ann.calls()
  expect ann.explain() is :busy([kneading])
    and kneading.passed_over == [
      Alternative {
        label: "see to trouble",
        line: 4,
        obstacles: [:was_false("fire"), :was_false("wolf")],
      },
      Alternative { label: "", line: 9, obstacles: [:was_false("hungry")] },
      Alternative { label: "", line: 11, obstacles: [:was_true("bucket")] },
    ]
}

test "a villager with nothing to do says why" {
  var ann = villager_of(baker)
  expect ann.explain() == :not_started

  World.spoil("eat")
  _ = ann.calls(:failed)
  expect ann.explain()
    == :stuck([:was_false("fire"), :failed("eat"), :was_false("hungry"), :was_false("daytime")])

  World.finish("eat")
  _ = ann.calls(:succeeded)
  expect ann.explain() == :finished

  _ = ann.calls_of_stop()
  expect ann.explain() == :not_started
}

fn wording(explanation: Explanation) -> Text { explanation.text() }

test wording {
  :not_started                => "nothing yet"
  :finished                   => "nothing: the tree has just finished"
  :stuck([:was_true("wolf")]) => `nothing is possible: "wolf" was true`
  :busy([])                   => "nothing until the next tick: the next action has had its turn in this one"
}
