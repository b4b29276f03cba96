// A slow, plain villager that follows README.md and NOTES.md, to compare the library with. It knows
// a tree only by its sketch, and calls none of the library's code. Don't merge the two.

import random
import /src/explanation { Activity, Alternative, Explanation, Reason }
import /src/world { Action, Status, World }
import /villagers { Villager }
import ./sketch { Part, Sketch }
import ./worlds { Cause, Worlds }

with World = Worlds.new()

// How a branch stands, and those of its children that still count.
type Standing { id: Size, status: Status, children: List<Standing> = [] }

fn Standing.child(self, id: Size) -> Standing? { @children.first_where(child => child.id == id) }

// Returns the standing with its successes taken back. A part that fails stays as it is.
fn Standing.undone(self) -> Standing {
  if @status is :failed { return self }
  Standing { id: @id, status: :running, children: @children.map(child => child.undone()) }
}

// Returns the standing with these in place of the branches that they're about.
fn Standing.updated(self, branches: Map<Size, Standing>) -> Standing {
  if branches.get(@id) is some(newer) { return newer }
  Standing { id: @id, status: @status, children: @children.map(child => child.updated(branches)) }
}

// Returns the child that a group stops at.
fn decider(part: Part, children: [Standing]) -> Standing? {
  children.first_where(child => match part {
    :sequence => child.status != :succeeded
    :fallback => child.status != :failed
    :all => child.status == :failed
    else => child.status != :running
  })
}

// Says how a group stands, if these children are all that have been looked at.
fn group_standing(id: Size, part: Part, children: [Standing]) -> Standing {
  if decider(part, children) is some(last) {
    earlier = children.filter(child => child.id < last.id and child.status != :running)
    return Standing { id, status: last.status, children: earlier + [last] }
  }

  is_running = children.any(child => child.status == :running)
  status: Status = if is_running {
    :running
  } else if part is :fallback {
    :failed
  } else {
    :succeeded
  }

  Standing { id, status, children }
}

type Model { sketch: Sketch, villager: Int, top: Standing? = none, running: List<Size> = [] }

fn Model.action(self, id: Size) -> Action { Action { id, name: @sketch.entries[id].name } }

fn Model.is_watched(self, id: Size) -> Bool {
  parts = @parts_in(id)
  parts.any(part => part is :ask(_, _, true)) and not parts.has(:act)
}

fn Model.parts_in(self, id: Size) -> List<Part> {
  entry = @sketch.entries[id]
  [entry.part] + entry.children.flat_map(child => @parts_in(child))
}

// Says how a branch stands now. What's done stays done, and what has failed is tried again only if
// it could go differently.
fn Model.decide(self, id: Size, before: Standing?) -> Standing {
  was = before else return @look(id, none, is_supposing: false)
  if was.status is :succeeded and not @is_watched(id) { return was }
  if was.status is not :failed { return @look(id, was, is_supposing: false) }

  supposed = @look(id, was, is_supposing: true)
  if supposed.status is :failed { supposed } else { @look(id, supposed.undone(), false) }
}

// A fallback's branch that has only just failed is treated like one that failed earlier. It's
// passed over only when another look would change nothing.
fn Model.decide_branch(self, id: Size, before: Standing?) -> Standing {
  now = @decide(id, before)
  if now.status is :failed and before != now { @decide_branch(id, now) } else { now }
}

// It looks at every child, and leaves it to `group_standing` to say which of them count.
fn Model.look(self, id: Size, before: Standing?, is_supposing: Bool) -> Standing {
  entry = @sketch.entries[id]
  if is_supposing and entry.part is :all | :race and before is not none {
    afresh = @look(id, none, is_supposing)
    if afresh.status is not :running { return afresh }
  }

  match entry.part {
    :act => before else Standing { id, status: :running }
    :ask(condition, expected, _) => {
      holds = World.facts(@villager)[condition] == expected
      Standing { id, status: if holds { :succeeded } else { :failed } }
    }
    else => group_standing(id, entry.part, entry.children.map(child => {
      was = if before is some(group) { group.child(child) } else { none }
      if is_supposing { return @look(child, was, true) }
      if entry.part is :fallback { @decide_branch(child, was) } else { @decide(child, was) }
    }))
  }
}

// Returns the standing once an action has ended. Only a success counts at once for its groups.
fn Model.after_ending(self, was: Standing, action: Size, ending: Status) -> Standing {
  if was.id == action { return Standing { id: action, status: ending } }
  if not @sketch.path(action).has(was.id) { return was }

  entry = @sketch.entries[was.id]
  children = was.children.map(child => @after_ending(child, action, ending))
  needed = if entry.part is :sequence | :all { entry.children.size } else { 1 }
  if children.count(child => child.status == :succeeded) < needed {
    return Standing { ..was, children }
  }

  Standing {
    ..was,
    status: :succeeded,
    children: children.filter(child => child.status != :running),
  }
}

fn Model.wanted(self, standing: Standing) -> List<Size> {
  if standing.status is not :running { return [] }
  if @sketch.entries[standing.id].part is :act { return [standing.id] }
  standing.children.flat_map(child => @wanted(child))
}

fn Model.keep_only(edit self, wanted: [Size]) {
  for id in reverse @running {
    if not wanted.has(id) { World.cancel(@villager, @action(id)) }
  }

  @running.retain(id => wanted.has(id))
}

// The steps and branches that have ended while at work, and what has to be canceled in them.
type Ended { branches: Map<Size, Standing> = Map(), leftovers: List<Size> = [] }

fn Model.running_in(self, branch: Size) -> List<Size> {
  @running.filter(action => @sketch.path(action).has(branch))
}

fn Model.is_child_of(self, id: Size, part: Part) -> Bool {
  @sketch.entries[id].parent is some(parent) and @sketch.entries[parent].part == part
}

// Whether it has a sequence's step that has succeeded, and in which something still runs.
fn Model.has_busy_done_step(self, standing: Standing) -> Bool {
  is_done_step = standing.status is :succeeded and @is_child_of(standing.id, :sequence)
  (is_done_step and not @running_in(standing.id).is_empty())
    or standing.children.any(child => @has_busy_done_step(child))
}

// Looks for ended work in a branch. It says how the branch stands, unless a cancel has to come
// first.
fn Model.find_ended(self, id: Size, before: Standing?, edit ended: Ended) -> Standing? {
  was = before else return if ended.leftovers.is_empty() { @decide(id, none) } else { none }
  found = ended.leftovers.size
  is_open = was.status is :running or (was.status is :succeeded and @is_watched(id))
  now = if not is_open {
    was
  } else if was.children.is_empty() {
    @decide(id, was)
  } else {
    try @find_ended_in_group(was, edit ended)
  }

  at_work = @running_in(id)
  if now.status is :failed and @is_child_of(id, :fallback) {
    new_try = @decide_branch(id, now)
    unwanted = at_work.filter(action => not @wanted(new_try).has(action))
    if not at_work.is_empty() { ended.branches[id] = now }
    ended.leftovers.extend(unwanted)
    return if unwanted.is_empty() { new_try } else { none }
  }

  is_step_done =
    now.status is :succeeded and (@is_child_of(id, :sequence) or ended.leftovers.size > found)
  if is_step_done and not at_work.is_empty() {
    ended.branches[id] = now
    ended.leftovers.extend(at_work)
  }

  now
}

fn Model.find_ended_in_group(self, was: Standing, edit ended: Ended) -> Standing? {
  entry = @sketch.entries[was.id]
  is_parallel = entry.part is :all | :race
  found = ended.leftovers.size
  var children = List<Standing>(), is_undecided = false

  for child in entry.children {
    // A parallel group looks at all that's under way in it, unless it has plainly been won.
    if decider(entry.part, children) is some(last) {
      if not is_parallel or (last.status is :succeeded and not is_undecided) { break }
      if was.child(child)?.status != :running { continue }
    }

    match @find_ended(child, was.child(child), edit ended) {
      some(now) => children.push(now)
      none if is_parallel => is_undecided = true
      none => return none
    }
  }

  now = group_standing(was.id, entry.part, children)
  has_leftovers = ended.leftovers.size > found
  if is_undecided or (has_leftovers and now.status is not :succeeded) { none } else { now }
}

// Cancels what ended steps and branches have left running, and only then says how the tree stands.
fn Model.clear_and_decide(edit self, before: Standing) -> Standing {
  var ended = Ended {}
  if @has_busy_done_step(before) {
    ended.leftovers = @running.filter(action => not @wanted(before).has(action))
  } else {
    _ = @find_ended(0, before, edit ended)
  }

  if ended.leftovers.is_empty() { return @decide(0, before) }
  @keep_only(@running.filter(action => not ended.leftovers.has(action)))
  @clear_and_decide(before.updated(ended.branches))
}

fn Model.tick(edit self) -> Status {
  var top = if @top is some(was) and was.status is :running {
    @clear_and_decide(was)
  } else {
    @decide(0, none)
  }

  var has_had_turn = Set<Size>(), has_just_decided = true

  loop {
    wanted = @wanted(top)
    has_dropped = @running.any(each => not wanted.has(each))
    @keep_only(wanted)
    if top.status is not :running { break }

    next = wanted.first_where(each => not has_had_turn.has(each))
    is_new = next is some(action) and not @running.has(action)
    if has_dropped or (is_new and not has_just_decided) {
      top = @clear_and_decide(top)
      has_just_decided = true
      continue
    }

    id = next else break
    has_had_turn.add(id)
    if is_new { @running.push(id) }
    status = if is_new {
      World.start(@villager, @action(id))
    } else {
      World.step(@villager, @action(id))
    }

    has_just_decided = status is not :running
    if status is :running { continue }

    @running.retain(other => other != id)
    top = @clear_and_decide(@after_ending(top, id, status))
  }

  @top = top
  top.status
}

fn Model.stop(edit self) {
  @keep_only([])
  @top = none
}

fn Model.explain(self) -> Explanation {
  top = @top else return :not_started
  match top.status {
    :running => :busy(@running.map(id => @describe(top, Activity { action: @action(id) })))
    :succeeded => :finished
    :failed => :stuck(@reasons(top))
  }
}

// Adds what each group has to say, from this one down to the action.
fn Model.describe(self, group: Standing, take so_far: Activity) -> Activity {
  if group.id == so_far.action.id { return so_far }

  var activity = so_far
  label = @sketch.entries[group.id].name
  if not label.is_empty() { activity.goals.push(label) }

  for child in group.children {
    entry = @sketch.entries[child.id]
    if child.status is :succeeded { activity.reasons.append(@reasons(child)) }
    if child.status is :failed {
      activity.passed_over.push(Alternative {
        label: if entry.children.is_empty() { "" } else { entry.name },
        line: entry.line,
        obstacles: @reasons(child),
      })
    }
  }

  path = @sketch.path(activity.action.id)
  next = group.children.first_where(child => path.has(child.id)) else panic("it isn't wanted")
  @describe(next, activity)
}

fn Model.reasons(self, ended: Standing) -> List<Reason> {
  entry = @sketch.entries[ended.id]
  match (entry.part, ended.status) {
    (:act, :succeeded) => [:succeeded(entry.name)]
    (:act, _) => [:failed(entry.name)]
    (:ask(_, true, _), :succeeded) | (:ask(_, false, _), :failed) => [:was_true(entry.name)]
    (:ask(_, _, _), _) => [:was_false(entry.name)]

    // These took all of their children. In any other case, the last one that counts decided.
    (:sequence | :all, :succeeded) | (:fallback, :failed) => {
      ended.children.flat_map(child => @reasons(child))
    }
    else => @reasons(ended.children[ended.children.size - 1])
  }
}

// Rules 3, 4 and 6, and the other rules in NOTES.md.
test "a villager makes the same calls as the model, and gives the same reasons" (seed: Int) {
  var rng = random.new(seed)
  cause = each(Cause.endings, Cause.any_call)

  for _ in 0..8 {
    sketch = Sketch.random(edit rng)
    world_seed = rng.below(1 << 30)
    (real, twin) = (World.add(world_seed, cause), World.add(world_seed, cause))
    var villager = Villager.new(real, sketch.tree()), model = Model { sketch, villager: twin }

    for _ in 0..30 {
      is_calm = rng.below(3) == 0
      flips = rng.below(3)
      for id in [real, twin] {
        World.set_calm(id, is_calm)
        for _ in 0..flips { World.flip_a_fact(id) }
      }

      if rng.below(30) == 0 {
        villager.stop()
        model.stop()
      } else {
        expect villager.tick() == model.tick()
      }

      expect World.take_calls(real) == World.take_calls(twin)
      expect villager.explain() == model.explain()
    }
  }
}
