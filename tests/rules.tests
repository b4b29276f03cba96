// Runs random trees in random worlds, and checks the rules in NOTES.md from what the world saw.
// The checks know a tree only by its sketch, and call none of the library's own code.

import random
import /src/explanation { Explanation }
import /src/parser { Vocabulary, parse_tree }
import /src/tree { Tree }
import /src/world { Action, Status, World }
import /villagers { Villager }

const conditions: List<Text> = ["0", "1", "2"]

type Part =
  | act
  | ask(condition: Size, expected: Bool, is_while: Bool)
  | sequence
  | fallback
  | all
  | race

// A tree's lines in order, so that an action's id is its position.
type Sketch { parts: List<Part> = [], parents: List<Size?> = [], source: Text = "" }

fn Sketch.grow(edit self, edit rng: random.Rng, parent: Size?, depth: Size) {
  id = @parts.size

  // The root is a group, and the fifth level has only leaves.
  (low, high) = if depth == 0 { (6, 13) } else if depth < 4 { (0, 13) } else { (0, 6) }
  part: Part = match low + rng.below(high - low) {
    0..=3 => :act
    4..=5 => :ask(rng.below(3), rng.below(3) > 0, rng.below(2) == 0)
    6..=8 => :fallback
    9..=10 => :sequence
    11 => :all
    else => :race
  }

  @parts.push(part)
  @parents.push(parent)
  @source.add(" ".repeat(depth) + line_of(part) + "\n")
  if part is :act | :ask(_, _, _) { return }
  for _ in 0..2 + rng.below(2) { @grow(edit rng, id, depth + 1) }
}

fn line_of(part: Part) -> Text {
  match part {
    :act => "do work"
    :ask(condition, expected, is_while) => {
      (if is_while { "while " } else { "if " })
        + (if expected { "" } else { "not " })
        + "{condition}"
    }
    :sequence => "sequence"
    :fallback => "fallback"
    :all => "parallel all"
    :race => "parallel race"
  }
}

fn Sketch.children(self, id: Size) -> List<Size> {
  var children = List<Size>()
  for child, parent in @parents {
    if parent == id { children.push(child) }
  }

  children
}

// Returns the node, and then each group around it.
fn Sketch.path(self, id: Size) -> List<Size> {
  var path: List<Size> = [id]
  if @parents[id] is some(parent) { path.append(@path(parent)) }
  path
}

fn Sketch.may_overlap(self, a: Size, b: Size) -> Bool {
  @path(a).first_where(id => @path(b).has(id)) is some(common) and @parts[common] is :all | :race
}

// Says how a branch would stand if a newcomer began it now.
fn Sketch.first_look(self, id: Size, facts: [Bool]) -> Status {
  looks = @children(id).map(child => @first_look(child, facts))
  match @parts[id] {
    :act => :running
    :ask(condition, expected, _) => if facts[condition] == expected { :succeeded } else { :failed }
    :sequence => looks.first_where(look => look != :succeeded) else :succeeded
    :fallback => looks.first_where(look => look != :failed) else :failed
    :race => looks.first_where(look => look != :running) else :running
    :all => if looks.has(:failed) {
      :failed
    } else if looks.has(:running) {
      :running
    } else {
      :succeeded
    }
  }
}

type Verb = start | step | cancel
data Call { verb: Verb, action: Size, status: Status }

// What one villager's world is like. When it's calm, no action ends.
type Surroundings {
  rng: random.Rng,
  facts: List<Bool> = [false, true, false],
  actions_change_facts: Bool,
  is_calm: Bool = false,
  calls: List<Call> = [],
}

fn Surroundings.flip_a_fact(edit self) {
  at = @rng.below(3)
  @facts[at] = not @facts[at]
}

fn Surroundings.answer(edit self, verb: Verb, action: Action) -> Status {
  status: Status = match if @is_calm { 9 } else { @rng.below(10) } {
    0..=1 => :succeeded
    2 => :failed
    else => :running
  }

  if status is not :running and @actions_change_facts and @rng.below(2) == 0 { @flip_a_fact() }
  @calls.push(Call { verb, action: action.id, status })
  status
}

shared type Worlds { of_villager: List<Surroundings> = [] }

Worlds is World {
  fn check(self, villager: Int, condition: Str) -> Bool {
    @of_villager[villager].facts[conditions.find(condition) else panic("an unknown condition")]
  }

  fn start(edit self, villager: Int, action: Action) -> Status {
    @of_villager[villager].answer(:start, action)
  }

  fn step(edit self, villager: Int, action: Action) -> Status {
    @of_villager[villager].answer(:step, action)
  }

  fn cancel(edit self, villager: Int, action: Action) {
    @of_villager[villager].calls.push(Call { verb: :cancel, action: action.id, status: :failed })
  }
}

fn Worlds.add(edit self, seed: Int, actions_change_facts: Bool) -> Int {
  @of_villager.push(Surroundings { rng: random.new(seed), actions_change_facts })
  @of_villager.size - 1
}

fn Worlds.flip_a_fact(edit self, villager: Int) { @of_villager[villager].flip_a_fact() }

fn Worlds.set_calm(edit self, villager: Int, is_calm: Bool) {
  @of_villager[villager].is_calm = is_calm
}

fn Worlds.take_calls(edit self, villager: Int) -> List<Call> {
  replace(edit @of_villager[villager].calls, [])
}

with World = Worlds {}

// Follows one villager's calls.
type Audit {
  sketch: Sketch,
  running: List<Size> = [],
  // How each action has stood since the tree last began. One that was canceled counts as failed.
  outcomes: Map<Size, Status> = Map(),
}

// Takes the calls of one tick, and checks rules 1 and 2.
fn Audit.follow(edit self, calls: [Call]) {
  for call in calls {
    expect @running.has(call.action) == (call.verb != :start)
    if call.verb is :start {
      expect @running.all(other => @sketch.may_overlap(other, call.action))
      @running.push(call.action)
    }

    if call.status is not :running { @running.retain(other => other != call.action) }
    @outcomes[call.action] = call.status
  }

  turns = calls.filter(call => call.verb != :cancel).map(call => call.action)
  expect Set.of(turns).size == turns.size
}

// Rule 3, and that a running action's turn has really come.
fn Audit.expect_nothing_outranks(self, action: Size, facts: [Bool]) {
  for id in @sketch.path(action) {
    group = @sketch.parents[id] else break
    is_fallback = @sketch.parts[group] is :fallback
    for earlier in @sketch.children(group).filter(child => child < id) {
      is_untried = @outcomes.all((tried, _) => not @sketch.path(tried).has(earlier))
      if is_fallback and is_untried { expect @sketch.first_look(earlier, facts) == :failed }

      match @sketch.parts[earlier] {
        :ask(condition, expected, true) if not is_fallback => expect facts[condition] == expected
        :act if is_fallback => expect @outcomes.get(earlier) == :failed
        :act if @sketch.parts[group] is :sequence => expect @outcomes.get(earlier) == :succeeded
        else => {}
      }
    }
  }
}

// Rule 6.
fn Audit.expect_true(self, explanation: Explanation, facts: [Bool]) {
  activities = if explanation is :busy(activities) { activities } else { [] }
  expect activities.map(activity => activity.action.id) == @running

  for activity in activities {
    var more_urgent = List<Int>()
    for id in @sketch.path(activity.action.id) {
      group = @sketch.parents[id] else break
      if @sketch.parts[group] is not :fallback { continue }
      more_urgent.append(
        @sketch.children(group).filter(child => child < id).map(child => child + 1)
      )
    }

    expect activity.passed_over.map(other => other.line) == more_urgent.sorted()
    for other in activity.passed_over {
      expect not other.obstacles.is_empty()
      for obstacle in other.obstacles {
        expect match obstacle {
          :was_true(name) => conditions.find(name) is some(at) and facts[at]
          :was_false(name) => conditions.find(name) is some(at) and not facts[at]
          :succeeded(_) => false
          :failed(_) => @outcomes.any(
            (id, status) => status == :failed and @sketch.path(id).has(other.line - 1)
          )
        }
      }
    }
  }
}

fn random_tree(edit rng: random.Rng) -> (Sketch, Tree) {
  var sketch = Sketch {}
  sketch.grow(edit rng, none, 0)
  tree = parse_tree(sketch.source, Vocabulary { conditions, actions: ["work"] })
  (sketch, tree)
}

test "in a changing world, actions end once and in order, and reasons are true" (seed: Int) {
  var rng = random.new(seed)
  (sketch, tree) = random_tree(edit rng)
  id = World.add(rng.below(1 << 30), actions_change_facts: true)
  var villager = Villager.new(id, tree), audit = Audit { sketch }

  for _ in 0..40 {
    if rng.below(2) == 0 { World.flip_a_fact(id) }
    status = villager.tick()
    audit.follow(World.take_calls(id))

    facts = copy World.of_villager[id].facts
    for action in audit.running { audit.expect_nothing_outranks(action, facts) }
    audit.expect_true(villager.explain(), facts)
    if status is not :running {
      expect audit.running.is_empty()
      audit.outcomes.clear()
    }
  }

  villager.stop()
  audit.follow(World.take_calls(id))
  expect audit.running.is_empty()
}

// Rule 4, for this test and the next.
test "whatever came before, a quiet tick just continues each action" (seed: Int) {
  var rng = random.new(seed)
  (sketch, tree) = random_tree(edit rng)
  id = World.add(rng.below(1 << 30), actions_change_facts: true)
  var villager = Villager.new(id, tree), audit = Audit { sketch }

  for _ in 0..20 {
    World.set_calm(id, false)
    World.flip_a_fact(id)
    _ = villager.tick()
    audit.follow(World.take_calls(id))

    // This tick starts any action that had already had its turn in the last one.
    World.set_calm(id, true)
    status = villager.tick()
    audit.follow(World.take_calls(id))
    expect (status is :running) == not audit.running.is_empty()
    if status is not :running { continue }

    _ = villager.tick()
    expect World.take_calls(id)
      == audit.running.sorted().map(action => Call { verb: :step, action, status: :running })
  }
}

test "while no condition changes, nothing starts twice before the tree ends" (seed: Int) {
  var rng = random.new(seed)
  (_, tree) = random_tree(edit rng)
  id = World.add(rng.below(1 << 30), actions_change_facts: false)
  var villager = Villager.new(id, tree), started = Set<Size>()

  for _ in 0..60 {
    status = villager.tick()
    for call in World.take_calls(id) {
      if call.verb is :start { expect started.add(call.action) }
    }

    if status is not :running {
      started.clear()
      World.flip_a_fact(id)
    }
  }
}

// Rule 5.
test "a villager does the same among others as alone" (seed: Int) {
  var rng = random.new(seed)
  (sketch, shared_tree) = random_tree(edit rng)
  own_tree = parse_tree(sketch.source, Vocabulary { conditions, actions: ["work"] })
  ids = [World.add(seed, true), World.add(seed, true), World.add(rng.below(1 << 30), true)]
  var hermit = Villager.new(ids[0], own_tree)
  var twin = Villager.new(ids[1], shared_tree), neighbor = Villager.new(ids[2], shared_tree)

  for _ in 0..30 {
    if rng.below(8) == 0 { neighbor.stop() } else { _ = neighbor.tick() }
    expect twin.tick() == hermit.tick()
    expect World.take_calls(ids[1]) == World.take_calls(ids[0])
  }
}
