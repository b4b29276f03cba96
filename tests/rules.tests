// Runs random trees in random worlds, and checks the rules in NOTES.md from what the world saw.
// The checks know a tree only by its sketch, and call none of the library's own code.

import random
import /src/explanation { Explanation }
import /src/world { Status, World }
import /villagers { Villager }
import ./sketch { Rewrite, Sketch, clean_air, conditions }
import ./twins { Twins }
import ./worlds { Call, Cause, Worlds }

with World = Worlds.new()

fn Sketch.may_overlap(self, a: Size, b: Size) -> Bool {
  @path(a).first_where(id => @path(b).has(id)) is some(common)
    and @entries[common].part is :all | :race
}

fn Sketch.is_under_line(self, id: Size, line: Int) -> Bool {
  @path(id).any(above => @entries[above].line == line)
}

// Says how a branch would stand if a newcomer began it now.
fn Sketch.first_look(self, id: Size, facts: [Bool]) -> Status {
  looks = @entries[id].children.map(child => @first_look(child, facts))
  match @entries[id].part {
    :act => :running
    :ask(condition, expected, _) => if facts[condition] == expected { :succeeded } else { :failed }
    :sequence => looks.first_where(look => look != :succeeded) else :succeeded
    :fallback => looks.first_where(look => look != :failed) else :failed
    :race => looks.first_where(look => look != :running) else :running
    :all => if looks.has(:failed) {
      :failed
    } else if looks.has(:running) {
      :running
    } else {
      :succeeded
    }
  }
}

// Whether the conditions alone keep a newcomer to this branch from an action in it.
fn Sketch.rules_out(self, branch: Size, action: Size, facts: [Bool]) -> Bool {
  @path(action).filter(id => id > branch).any(id => {
    parent = @entries[id].parent else panic("it isn't in the branch")
    earlier = @entries[parent].children.filter(child => child < id)
    match @entries[parent].part {
      :sequence => earlier.any(child => @first_look(child, facts) == :failed)
      :fallback => earlier.any(child => @first_look(child, facts) == :succeeded)
      else => @first_look(parent, facts) != :running
    }
  })
}

// Returns the branches that are more urgent than an action.
fn Sketch.outranking(self, action: Size) -> List<Size> {
  var branches = List<Size>()
  for id in @path(action) {
    group = @entries[@entries[id].parent else break]
    if group.part is :fallback { branches.append(group.children.filter(child => child < id)) }
  }

  branches
}

// Follows one villager's calls.
type Audit {
  sketch: Sketch,
  running: List<Size> = [],
  // How each action has stood since the tree last began. One that was canceled counts as failed.
  outcomes: Map<Size, Status> = Map(),
  // How each action last ended by itself, since the tree last began.
  endings: Map<Size, Status> = Map(),
}

// Whether a branch could stand this way with these facts, if each action that has ended either did
// the same again or kept running. So it doesn't matter here which endings a villager remembers.
fn Audit.could_be(self, id: Size, status: Status, facts: [Bool]) -> Bool {
  entry = @sketch.entries[id]
  goes_past: List<Status> = match entry.part {
    :act => return status is :running or @endings.get(id) == status
    :ask(_, _, _) => return @sketch.first_look(id, facts) == status
    :sequence => [:succeeded]
    :fallback => [:failed]
    :all => [:succeeded, :running]
    :race => [:running]
  }

  // A job may go on from any of its steps.
  if entry.is_job {
    steps = if status is :succeeded { entry.children.last_items(1) } else { entry.children[..] }
    return steps.any(step => @could_be(step, status, facts))
  }

  // A group stands as the child that it stops at, or else as all of its children do.
  for child in entry.children {
    if not goes_past.has(status) and @could_be(child, status, facts) { return true }
    if not goes_past.any(other => @could_be(child, other, facts)) { return false }
  }

  if entry.part is :all and status is :running {
    return entry.children.any(child => @could_be(child, status, facts))
  }

  goes_past.has(status) and entry.children.all(child => @could_be(child, status, facts))
}

// Rule 3, at the moment of a start: each branch that's more urgent would fail from its first step.
fn Audit.expect_nothing_is_passed_over(self, start: Call) {
  expect @sketch.outranking(start.action).all(branch => @could_be(branch, :failed, start.facts))
}

// Rule 9. An ending that the conditions have stopped leading to is no excuse, now or later.
fn Audit.expect_no_stale_obstacle(edit self, facts: [Bool]) {
  for branch in @running.flat_map(action => @sketch.outranking(action)) {
    sketch = @sketch
    @endings.retain((action, _) => {
      not (sketch.path(action).has(branch) and sketch.rules_out(branch, action, facts))
    })

    expect @could_be(branch, :failed, facts)
  }
}

// Rule 13. Once a success has made an earlier branch pass, she's no worse off than if it had passed
// from the start. So nothing that ended after that branch is an excuse.
fn Audit.follow_success(edit self, action: Size, later_calls: [Call]) {
  next_turn = later_calls.find_where(call => call.verb != :cancel) else return
  sketch = @sketch
  for id in sketch.path(action) {
    group = sketch.entries[sketch.entries[id].parent else return]
    if group.part is :all or (group.part is :sequence and group.children.last() != id) { return }
    if group.part is not :fallback { continue }

    passing = group.children.first_where(child => {
      child < id
        and not sketch.has_action(child)
        and later_calls[..=next_turn].all(
          call => sketch.first_look(child, call.facts) == :succeeded
        )
    }) else continue

    needless = group.children.filter(child => passing < child <= id)
    @endings.retain((ended, _) => not sketch.path(ended).any(above => needless.has(above)))
  }
}

fn Sketch.is_failed_try(self, call: Call) -> Bool {
  @entries[call.action].keeps_trying and call.verb != :cancel and call.status == :failed
}

// Takes the calls of one tick, and checks rules 1 to 3. A failed try isn't noted as an ending, so
// it never excuses less urgent work. That checks rule 12.
fn Audit.follow(edit self, calls: [Call]) {
  for at, call in calls {
    expect @running.has(call.action) == (call.verb != :start)
    if call.verb is :start {
      expect @running.all(other => @sketch.may_overlap(other, call.action))
      @expect_nothing_is_passed_over(call)
      @running.push(call.action)
    }

    if call.status is not :running { @running.retain(other => other != call.action) }
    if @sketch.is_failed_try(call) {
      @outcomes[call.action] = :running
      continue
    }

    @outcomes[call.action] = call.status
    if call.verb != :cancel and call.status != :running { @endings[call.action] = call.status }
    if call.status is :succeeded { @follow_success(call.action, calls[at + 1..]) }
  }

  for _, turns in calls.filter(call => call.verb != :cancel).group_by(call => call.action) {
    expect turns.size == 1 or (turns.size == 2 and @sketch.is_failed_try(turns[0]))
  }
}

// Rule 3, and that a running action's turn has really come.
fn Audit.expect_nothing_outranks(self, action: Size, facts: [Bool]) {
  for id in @sketch.path(action) {
    group = @sketch.entries[id].parent else break
    is_fallback = @sketch.entries[group].part is :fallback
    for earlier in @sketch.entries[group].children.filter(child => child < id) {
      is_untried = @outcomes.all((tried, _) => not @sketch.path(tried).has(earlier))
      if is_fallback and is_untried { expect @sketch.first_look(earlier, facts) == :failed }

      match @sketch.entries[earlier].part {
        :ask(condition, expected, true) if not is_fallback => expect facts[condition] == expected
        :act if is_fallback => expect @outcomes.get(earlier) == :failed
        :act if @sketch.entries[group].part is :sequence =>
          expect @outcomes.get(earlier) == :succeeded
        else => {}
      }
    }
  }
}

// Rule 6.
fn Audit.expect_true(self, explanation: Explanation, facts: [Bool]) {
  activities = if explanation is :busy(activities) { activities } else { [] }
  expect activities.map(activity => activity.action.id) == @running

  for activity in activities {
    var more_urgent = List<Int>()
    for id in @sketch.path(activity.action.id) {
      group = @sketch.entries[id].parent else break
      if @sketch.entries[group].part is not :fallback { continue }
      earlier = @sketch.entries[group].children.filter(child => child < id)
      more_urgent.append(earlier.map(child => @sketch.entries[child].line))
    }

    expect activity.passed_over.map(other => other.line) == more_urgent.sorted()
    for other in activity.passed_over {
      expect not other.obstacles.is_empty()
      for obstacle in other.obstacles {
        expect match obstacle {
          :was_true(name) => conditions.find(name) is some(at) and facts[at]
          :was_false(name) => conditions.find(name) is some(at) and not facts[at]
          :succeeded(_) => false
          :failed(_) => @outcomes.any(
            (id, status) => status == :failed and @sketch.is_under_line(id, other.line)
          )
        }
      }
    }
  }
}

test "in a changing world, actions end once and in order, and reasons are true" (seed: Int) {
  var rng = random.new(seed)
  has_tries = each(false, true)

  for _ in 0..10 {
    sketch = Sketch.random_with(edit rng, has_jobs: false, has_tries)
    id = World.add(rng.below(1 << 30), facts_changed_by: :endings)
    var villager = Villager.new(id, sketch.tree()), audit = Audit { sketch }

    for _ in 0..40 {
      if rng.below(2) == 0 { World.flip_a_fact(id) }
      status = villager.tick()
      audit.follow(World.take_calls(id))

      facts = World.facts(id)
      for action in audit.running { audit.expect_nothing_outranks(action, facts) }
      audit.expect_no_stale_obstacle(facts)
      audit.expect_true(villager.explain(), facts)
      if status is not :running {
        expect audit.running.is_empty()
        if status is :failed and sketch.entries[0].part is :fallback {
          expect audit.could_be(0, :failed, facts)
        }

        audit.outcomes.clear()
        audit.endings.clear()
      }
    }

    villager.stop()
    audit.follow(World.take_calls(id))
    expect audit.running.is_empty()
  }
}

// Rule 13. The tree fetches something in front of random work that needs it.
test "what she has lost is fetched again, whatever needed it" (seed: Int) {
  var rng = random.new(seed)
  cause = each(Cause.endings, Cause.any_call)

  for _ in 0..10 {
    sketch = Sketch.random_errand(edit rng)
    id = World.add(rng.below(1 << 30), facts_changed_by: cause)
    var villager = Villager.new(id, sketch.tree()), audit = Audit { sketch }

    for _ in 0..40 {
      if rng.below(4) == 0 { World.flip_a_fact(id) }
      status = villager.tick()
      audit.follow(World.take_calls(id))
      if status is not :running { audit.endings.clear() }
    }
  }
}

// Rules 1 to 3.
test "whichever calls change the world, nothing starts in place of more urgent work" (seed: Int) {
  var rng = random.new(seed)
  has_jobs = each(false, true)
  has_tries = each(false, true)

  for _ in 0..10 {
    sketch = Sketch.random_with(edit rng, has_jobs, has_tries)
    id = World.add(rng.below(1 << 30), facts_changed_by: :any_call)
    var villager = Villager.new(id, sketch.tree()), audit = Audit { sketch }

    for _ in 0..40 {
      status = villager.tick()
      audit.follow(World.take_calls(id))
      if status is not :running { audit.endings.clear() }
    }
  }
}

// Rule 4, for this test and the next.
test "whatever came before, a quiet tick just continues each action" (seed: Int) {
  var rng = random.new(seed)
  has_jobs = each(false, true)
  has_tries = each(false, true)
  cause = each(Cause.endings, Cause.endings_and_cancels)

  for _ in 0..10 {
    sketch = Sketch.random_with(edit rng, has_jobs, has_tries)
    id = World.add(rng.below(1 << 30), facts_changed_by: cause)
    var villager = Villager.new(id, sketch.tree()), audit = Audit { sketch }

    for _ in 0..20 {
      World.set_calm(id, false)
      World.flip_a_fact(id)
      was_running = villager.tick() is :running
      busy_calls = World.take_calls(id)
      audit.follow(busy_calls)

      // This tick cancels nothing, and starts only what had already had its turn in the last one.
      World.set_calm(id, true)
      status = villager.tick()
      quiet_calls = World.take_calls(id)
      audit.follow(quiet_calls)
      if was_running {
        expect status is :running
        for call in quiet_calls {
          expect call.verb != :cancel
          expect busy_calls.any(turn => turn.verb != :cancel and turn.action == call.action)
        }
      }

      expect (status is :running) == not audit.running.is_empty()
      if status is not :running { continue }

      _ = villager.tick()
      facts = World.facts(id)
      expect World.take_calls(id) == audit.running.sorted()
        .map(action => Call { verb: :step, action, status: :running, facts })
    }
  }
}

test "while no condition changes, nothing starts twice before the tree ends" (seed: Int) {
  var rng = random.new(seed)
  tree = Sketch.random(edit rng).tree()
  id = World.add(rng.below(1 << 30), facts_changed_by: :nothing)
  var villager = Villager.new(id, tree), started = Set<Size>()

  for _ in 0..60 {
    status = villager.tick()
    for call in World.take_calls(id) {
      if call.verb is :start { expect started.add(call.action) }
    }

    if status is not :running {
      started.clear()
      World.flip_a_fact(id)
    }
  }
}

// Rule 12. Conditions change only between ticks here, so the failure is all that has happened.
test "a failed try is followed by a new one, and nothing is canceled or takes its place" (
  seed: Int,
) {
  var rng = random.new(seed)
  has_jobs = each(false, true)

  for _ in 0..10 {
    sketch = Sketch.random_with(edit rng, has_jobs, has_tries: true)
    id = World.add(rng.below(1 << 30), facts_changed_by: :nothing)
    var villager = Villager.new(id, sketch.tree())

    for _ in 0..40 {
      World.flip_a_fact(id)
      status = villager.tick()
      calls = World.take_calls(id)
      for at, call in calls {
        if not sketch.is_failed_try(call) { continue }

        is_first =
          not calls[..at].any(earlier => earlier.action == call.action and earlier.verb != :cancel)
        match calls.get(at + 1) {
          some(next) if is_first => expect next.verb is :start and next.action == call.action
          some(next) => expect next.verb != :cancel and sketch.may_overlap(call.action, next.action)
          none => expect status is :running and not is_first
        }
      }
    }
  }
}

// Rule 5.
test "a villager does the same among others as alone" (seed: Int) {
  var rng = random.new(seed)
  has_jobs = each(false, true)
  has_tries = each(false, true)
  sketch = Sketch.random_with(edit rng, has_jobs, has_tries)
  (shared_tree, own_tree) = (sketch.tree(), sketch.tree())
  var twins = Twins.new(seed, :endings, shared_tree, Rewrite.unchanged(own_tree))
  var neighbor = Villager.new(World.add(rng.below(1 << 30), :endings), shared_tree)

  for _ in 0..30 {
    if rng.below(8) == 0 { neighbor.stop() } else { _ = neighbor.tick() }
    twins.expect_same_tick()
    expect twins.first.set_aside() == twins.second.set_aside()
  }
}

// Returns each step or branch that has another after it, with that one. It leaves out those in a
// fallback's branch, where a new try may rightly keep their actions running.
fn Sketch.handovers(self) -> List<(Size, Size)> {
  var pairs = List<(Size, Size)>()
  for id, group in @entries {
    if group.part is not :sequence | :fallback { continue }
    if @path(id)[1..].any(above => @entries[above].part is :fallback) { continue }
    for at in 1..group.children.size { pairs.push((group.children[at - 1], group.children[at])) }
  }

  pairs
}

// Rule 8. One twin's step or branch holds the bucket while it works, and the other's doesn't.
test "a bucket that ended work was holding makes no difference to what follows" (seed: Int) {
  var rng = random.new(seed)
  has_jobs = each(false, true)
  has_tries = each(false, true)
  cause = each(Cause.endings, Cause.any_call)

  for _ in 0..10 {
    sketch = Sketch.random_with(edit rng, has_jobs, has_tries)
    (work, next) = rng.choice(sketch.handovers()) else continue
    tree = sketch.tree_asking_for_bucket(before: next)
    var twins = Twins.new(rng.below(1 << 30), cause, tree, Rewrite.unchanged(tree))
    World.set_bucket_users(twins.ids[0], List.filled_by(next - work, at => work + at))

    for _ in 0..30 {
      twins.flip_a_fact()
      twins.expect_same_tick()
    }
  }
}

// Rule 8. Cancels change conditions here, so one that comes late changes what she does.
test "a parallel branch lets go just as it would with a `sequence` around it" (seed: Int) {
  var rng = random.new(seed)
  has_jobs = each(false, true)
  has_tries = each(false, true)

  for _ in 0..10 {
    sketch = Sketch.random_with(edit rng, has_jobs, has_tries)
    wrapped = sketch.tree_with_branches_wrapped()
    var twins = Twins.new(rng.below(1 << 30), :any_call, sketch.tree(), wrapped)

    for _ in 0..30 {
      twins.flip_a_fact()
      twins.expect_same_tick()
    }
  }
}

// Rule 9. One twin's `while` is her group's first line, and the other's is any later one. Each
// failure makes it false, until a cancel or the next tick.
test "where a parallel group's `while` is written makes no difference after a failure" (seed: Int) {
  var rng = random.new(seed)
  has_jobs = each(false, true)

  for _ in 0..10 {
    (sketch, group) = Sketch.random_smoky_group(edit rng, has_jobs)

    // A guard is asked only when a look reaches it, so the order of lines may rightly lose a job.
    if sketch.branch(group).any(id => sketch.is_guard(id)) { continue }

    lines = sketch.entries[group].children
    before = lines.get(2 + rng.below(lines.size - 1)) else sketch.entries.size - 1
    moved = sketch.tree_moving(lines[0], before)
    var twins = Twins.new(rng.below(1 << 30), :nothing, sketch.tree(), moved)
    for id in twins.ids { World.set_smoky(id, true) }

    for _ in 0..30 {
      facts = List.filled_by(conditions.size, at => at == clean_air or rng.below(4) > 0)
      for id in twins.ids { World.set_facts(id, facts) }
      twins.expect_same_tick()
    }
  }
}
