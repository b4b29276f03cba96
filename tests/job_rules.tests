// Runs random trees with jobs, and checks rules 10 and 11 from what the world saw. It follows each
// job by the steps that are plain actions, and calls none of the library's own code.

import random
import /src/explanation { SetAsideJob }
import /src/world { World }
import /villagers { Villager }
import ./sketch { Sketch }
import ./twins { Twins }
import ./worlds { Call, Cause, Worlds }

with World = Worlds.new()

fn Sketch.may_be_failing_guard(self, step: Size, facts: [Bool]) -> Bool {
  @is_guard(step) and @parts_in(step).any(part => {
    part is :ask(condition, expected, _) and facts[condition] != expected
  })
}

// How many of a job's actions have succeeded in this run, and whether the run may have ended
// without a call to show it.
type Run { done: Size = 0, may_be_over: Bool = false }

type Ledger { sketch: Sketch, runs: Map<Size, Run> = Map(), running: List<Size> = [] }

fn Ledger.actions_of(self, job: Size) -> List<Size> {
  @sketch.entries[job].children.filter(step => @sketch.entries[step].part is :act)
}

// Whether these facts could give a job up, or complete it.
fn Ledger.may_end(self, job: Size, facts: [Bool]) -> Bool {
  entry = @sketch.entries[job]
  has_done_all = (@runs.get(job)?.done else 0) == @actions_of(job).size
  entry.is_job
    and (has_done_all or entry.children.any(step => @sketch.may_be_failing_guard(step, facts)))
}

fn Ledger.see(edit self, facts: [Bool]) {
  for job in @runs.keys() {
    if @sketch.path(job).any(around => @may_end(around, facts)) { @runs[job].may_be_over = true }
  }
}

fn Ledger.follow(edit self, call: Call) {
  @see(call.facts)
  @running.retain(other => other != call.action)
  if call.status is :running { @running.push(call.action) }

  job = @sketch.entries[call.action].parent else return
  if not @sketch.entries[job].is_job { return }

  at = @actions_of(job).find(call.action) else panic("it isn't a step")
  if call.verb is :start {
    run = @runs.get(job) else Run {}
    expect at == run.done or (at == 0 and run.may_be_over)
    @runs[job] = Run { done: at }
  }

  if call.status is not :succeeded { return }

  @runs[job].done = at + 1
  if @sketch.entries[job].children.last() == call.action {
    for id in @sketch.branch(job) { _ = @runs.swap_remove(id) }
  }
}

fn Ledger.expect_true(self, set_aside: [SetAsideJob]) {
  for job, entry in @sketch.entries {
    aside = set_aside.first_where(each => each.line == entry.line) else continue
    expect entry.is_job and not @sketch.branch(job).any(id => @running.has(id))

    run = @runs.get(job) else Run {}
    kept = @actions_of(job).count(step => @sketch.entries[step].line < aside.next_line)
    expect kept == run.done or (kept == 0 and run.may_be_over)
  }
}

test "a job does each step once and in order, until it ends or is given up" (seed: Int) {
  var rng = random.new(seed)
  cause = each(Cause.endings, Cause.any_call)
  has_tries = each(false, true)

  for _ in 0..8 {
    sketch = Sketch.random_with(edit rng, has_jobs: true, has_tries)
    id = World.add(rng.below(1 << 30), facts_changed_by: cause)
    var villager = Villager.new(id, sketch.tree()), ledger = Ledger { sketch }

    for _ in 0..40 {
      if rng.below(3) == 0 { World.flip_a_fact(id) }
      is_stopped = rng.below(30) == 0
      if is_stopped { villager.stop() } else { _ = villager.tick() }
      for call in World.take_calls(id) { ledger.follow(call) }
      if is_stopped { ledger.runs.clear() }

      ledger.see(World.facts(id))
      ledger.expect_true(villager.set_aside())
    }
  }
}

// One twin's guard comes just after the action that gives the job a place, and the other's just
// before. They're compared from a tick in which both pass it, until either begins the job again.
test "a guard that has passed is the same before the place as after it" (seed: Int) {
  var rng = random.new(seed)

  for _ in 0..20 {
    (sketch, job) = Sketch.random_guarded_job(edit rng)
    [first, _, work, ..] = sketch.entries[job].children else panic("it has three steps or more")
    guard_first = sketch.tree_moving(first, before: work)
    moved_first = guard_first.node_ids[first]
    var twins = Twins.new(rng.below(1 << 30), :nothing, sketch.tree(), guard_first)
    World.set_sure_action(twins.ids[0], first)
    World.set_sure_action(twins.ids[1], moved_first)

    for tick in 0..30 {
      twins.flip_a_fact()
      (one, other) = twins.tick()
      beginnings = (one.calls + other.calls).count(call => call.action == moved_first)
      if beginnings != if tick == 0 { 2 } else { 0 } { break }

      expect one == other
      expect twins.first.set_aside().size == twins.second.set_aside().size
    }
  }
}
