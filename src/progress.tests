import random
import /tests/sketch { Sketch }
import /tests/worlds { Worlds }

with World = Worlds.new()

// Returns each way that a villager can stand once one of the wanted actions has had a turn.
fn Progress.after_any_turn(self, tree: Tree) -> List<Progress> {
  var outcomes = List<Progress>()
  for action in @wanted_actions(tree) {
    for status in Status.all {
      var next = copy self
      next.record(tree, action, status)
      if not next.is_over() { outcomes.push(next) }
    }
  }

  outcomes
}

// Rules 3 and 4. Whatever a second look would change, the first should have changed already. Few
// runs of a tree go wrong, so this tries each answer and ending from the first 100 positions it
// finds.
test "deciding again changes nothing, unless a condition has changed" (seed: Int) {
  var rng = random.new(seed)
  villager = World.add(seed, facts_changed_by: :nothing)

  for round in 0..30 {
    sketch = match round % 3 {
      0 => Sketch.random(edit rng)
      1 => Sketch.random_races(edit rng)
      else => Sketch.random_jobs(edit rng)
    }

    tree = sketch.tree()
    var to_try: List<Progress> = [Progress.new(tree)], seen = Set<(List<Status?>, List<Bool>)>()

    while to_try.pop() is some(progress) {
      for bits in 0..8 {
        World.set_facts(villager, [bits % 2 == 1, bits / 2 % 2 == 1, bits / 4 == 1])
        var once = copy progress
        if once.decide(tree, villager, running: []) is not :stands(:running) { continue }

        var twice = copy once
        _ = twice.decide(tree, villager, running: [])
        expect twice.position == once.position
        kept = List.filled_by(tree.nodes.size, id => once.position.jobs.is_kept(id))
        if seen.size < 100 and seen.add((once.position.marks, kept)) {
          to_try.append(once.after_any_turn(tree))
        }
      }
    }
  }
}
