// A slow, plain villager that follows README.md and NOTES.md, to compare the library with. It knows
// a tree only by its sketch, and calls none of the library's code. Don't merge the two.

import random
import /src/explanation { Activity, Alternative, Explanation, Reason, SetAsideJob }
import /src/world { Action, Status, World }
import /villagers { Villager }
import ./sketch { Part, Sketch }
import ./worlds { Cause, Worlds }

with World = Worlds.new()

// How a branch stands, and those of its children that still count.
type Standing { id: Size, status: Status, children: List<Standing> = [] }

fn Standing.child(self, id: Size) -> Standing? { @children.first_where(child => child.id == id) }

// Returns the standing with its successes taken back. A part that fails stays as it is.
fn Standing.undone(self) -> Standing {
  if @status is :failed { return self }
  Standing { id: @id, status: :running, children: @children.map(child => child.undone()) }
}

// Returns the standing with these in place of the branches that they're about.
fn Standing.updated(self, branches: Map<Size, Standing>) -> Standing {
  if branches.get(@id) is some(newer) { return newer }
  Standing { id: @id, status: @status, children: @children.map(child => child.updated(branches)) }
}

// Returns the child that a group stops at.
fn decider(part: Part, children: [Standing]) -> Standing? {
  children.first_where(child => match part {
    :sequence => child.status != :succeeded
    :fallback => child.status != :failed
    :all => child.status == :failed
    else => child.status != :running
  })
}

// Says how a group stands, if these children are all that have been looked at.
fn group_standing(id: Size, part: Part, children: [Standing]) -> Standing {
  if decider(part, children) is some(last) {
    earlier = children.filter(child => child.id < last.id and child.status != :running)
    return Standing { id, status: last.status, children: earlier + [last] }
  }

  is_running = children.any(child => child.status == :running)
  status: Status = if is_running {
    :running
  } else if part is :fallback {
    :failed
  } else {
    :succeeded
  }

  Standing { id, status, children }
}

// A job's place is how the steps before it stand, and how the guards after it stood when they last
// passed.
type Place { before: List<Standing>, later_guards: List<Standing> }

type Places {
  of_job: Map<Size, Place> = Map(),
  // The jobs whose guards have failed in a look that isn't over yet.
  given_up: List<Size> = [],
  // The actions whose last ending counts for everything but supposing.
  forgotten: Set<Size> = Set(),
}

fn Places.kept(self, job: Size, step: Size) -> Standing? {
  place = try @of_job.get(job)
  place.before.first_where(kept => kept.id == step)
    else place.later_guards.first_where(kept => kept.id == step)
}

type Model {
  sketch: Sketch,
  villager: Int,
  top: Standing? = none,
  running: List<Size> = [],
  places: Places = Places {},
  // The action that has just failed. Each parallel group around it that a `while` would end has the
  // branch that the `while` is in.
  failure: Size? = none,
  ruled_out: Map<Size, Size> = Map(),
}

fn Model.action(self, id: Size) -> Action { Action { id, name: @sketch.entries[id].name } }

fn Model.is_watched(self, id: Size) -> Bool {
  parts = @parts_in(id)
  parts.any(part => part is :ask(_, _, true)) and not parts.has(:act)
}

fn Model.parts_in(self, id: Size) -> List<Part> {
  entry = @sketch.entries[id]
  [entry.part] + entry.children.flat_map(child => @parts_in(child))
}

fn Model.actions_in(self, id: Size) -> List<Size> {
  entry = @sketch.entries[id]
  if entry.part is :act { [id] } else { entry.children.flat_map(child => @actions_in(child)) }
}

// Says how a branch would stand if it were begun afresh, with each job at its place.
fn Model.afresh(self, id: Size) -> Status {
  var trial = copy @places
  if @sketch.entries[id].parent is some(job) and @places.kept(job, id) is some(kept) {
    return @decide(id, kept, edit trial).status
  }

  @look(id, none, true, edit trial).status
}

// Returns the actions whose endings are forgotten for this one's success. They come after a branch
// with no action that would pass, in a fallback that the success has completed.
fn Model.made_needless(self, standing: Standing, action: Size) -> List<Size> {
  next = standing.children.first_where(child => @sketch.path(action).has(child.id)) else return []
  inside = @made_needless(next, action)
  if @sketch.entries[standing.id].part is not :fallback or standing.status is not :succeeded {
    return inside
  }

  branches = standing.children.map(child => child.id)
  at = branches.find_where(id => @actions_in(id).is_empty() and @afresh(id) is :succeeded)
    else return inside
  inside + branches[at + 1..].flat_map(id => @actions_in(id))
}

// Says how a branch would newly end if it were begun afresh, because a `while` in it that's still
// asked has stopped passing.
fn Model.ending_by_while(self, was: Standing) -> Status? {
  if was.status is :failed or (was.status is :succeeded and not @is_watched(was.id)) { return none }

  entry = @sketch.entries[was.id]
  ended = @endings_by_while(was)
  now = match entry.part {
    :act => return none
    :ask(_, _, _) => @afresh(was.id)
    :all | :race => (try decider(entry.part, ended)).status
    :sequence | :fallback => {
      cause = try ended.first()
      children = entry.children.filter_map(id => {
        if ended.first_where(child => child.id == id) is some(child) { return copy child }
        mark = was.child(id)?.status
        afresh = @afresh(id)

        // A step that had passed doesn't fail by anything but a `while`.
        if mark == :succeeded and afresh is not :running {
          if entry.part is :fallback { none } else { Standing { id, status: :succeeded } }
        } else {
          Standing { id, status: if mark == :running { :running } else { afresh } }
        }
      })

      if decider(entry.part, children) is some(last) and last.id < cause.id { return none }
      group_standing(was.id, entry.part, children).status
    }
  }

  if now is :running or now == was.status { none } else { now }
}

fn Model.endings_by_while(self, group: Standing) -> List<Standing> {
  group.children.filter_map(child => Standing { id: child.id, status: try @ending_by_while(child) })
}

// Returns the actions in a group that are neither in this branch nor in a step that a job has kept.
fn Model.actions_beside(self, group: Size, branch: Size, places: Places) -> List<Size> {
  @actions_in(group).filter(action => {
    not @sketch.path(action).any(id => {
      id == branch or (@sketch.entries[id].parent is some(job) and places.kept(job, id) is not none)
    })
  })
}

// Notes each parallel group around a failure that a `while` would end.
fn Model.note_ruled_out(edit self, standing: Standing, failure: Size) {
  part = @sketch.entries[standing.id].part
  is_open = part is :all | :race and standing.status is :running
  if is_open and decider(part, @endings_by_while(standing)) is some(branch) {
    @ruled_out[standing.id] = branch.id
  }

  for child in standing.children {
    if @sketch.path(failure).has(child.id) { @note_ruled_out(child, failure) }
  }
}

fn Standing.has_failed(self, id: Size) -> Bool {
  (@id == id and @status is :failed) or @children.any(child => child.has_failed(id))
}

fn Model.forget_job(self, job: Size, edit places: Places) {
  places.of_job.retain((other, _) => not @sketch.path(other).has(job))
}

// Notes what a job's standing means for its place. It leaves any other node alone.
fn Model.note_job(self, job: Standing, is_supposing: Bool, edit places: Places) {
  if not @sketch.entries[job.id].is_job { return }

  has_failed_guard = job.children.any(step => @is_watched(step.id) and step.status is :failed)
  if is_supposing and has_failed_guard { return places.given_up.push(job.id) }
  if has_failed_guard or (job.status is :succeeded and not is_supposing) {
    return @forget_job(job.id, edit places)
  }

  last = job.children.find_last_where(step => {
    step.status is :succeeded
      and @reasons(step).any(reason => reason is :succeeded(_))
      and (not is_supposing or places.kept(job.id, step.id) is not none)
  })

  at = last else return
  passed = job.children[at + 1..].filter(step => {
    @is_watched(step.id)
      and step.status is :succeeded
      and (not is_supposing or places.kept(job.id, step.id) is not none)
  })

  unreached = @sketch.entries[job.id].children
    .filter(step => job.child(step)?.status != :succeeded)
    .filter_map(step => copy places.kept(job.id, step))
  places.of_job[job.id] = Place { before: job.children[..at + 1], later_guards: passed + unreached }
}

// Notes each job that's under way.
fn Model.note_jobs(self, standing: Standing, edit places: Places) {
  if standing.status is not :running { return }

  @note_job(standing, false, edit places)
  for child in standing.children { @note_jobs(child, edit places) }
}

// Says how a branch stands now. What's done stays done, and what has failed is tried again only if
// it could go differently.
fn Model.decide(self, id: Size, before: Standing?, edit places: Places) -> Standing {
  was = before else return @look(id, none, false, edit places)
  if was.status is :succeeded and not @is_watched(id) { return was }
  if was.status is not :failed { return @look(id, was, false, edit places) }
  if @sketch.entries[id].part is :act and not @is_child_of(id, :fallback) { return was }

  earlier = places.given_up.size
  supposed = @look(id, was, true, edit places)
  for job in places.given_up.split_off(earlier) { @forget_job(job, edit places) }
  if supposed.status is :failed {
    supposed
  } else {
    @look(id, supposed.undone(), false, edit places)
  }
}

// A fallback's branch that has only just failed is treated like one that failed earlier. It's
// passed over only when another look would change nothing.
fn Model.decide_branch(self, id: Size, before: Standing?, edit places: Places) -> Standing {
  old_places = copy places
  now = @decide(id, before, edit places)
  has_changed = before != now or places != old_places
  if now.status is :failed and has_changed { @decide_branch(id, now, edit places) } else { now }
}

fn Model.look(
  self,
  id: Size,
  before: Standing?,
  is_supposing: Bool,
  edit places: Places,
) -> Standing {
  entry = @sketch.entries[id]
  if is_supposing and entry.part is :all | :race and before is not none {
    var trial = copy places
    afresh = @look(id, none, is_supposing, edit trial)
    if afresh.status is not :running {
      places = trial
      return afresh
    }

    places.given_up = trial.given_up
  }

  match entry.part {
    :act if is_supposing and places.forgotten.has(id) => Standing { id, status: :running }
    :act => before else Standing { id, status: :running }
    :ask(condition, expected, _) => {
      holds = World.facts(@villager)[condition] == expected
      Standing { id, status: if holds { :succeeded } else { :failed } }
    }
    else => @look_in_group(id, before, is_supposing, edit places)
  }
}

fn Model.look_in_group(
  self,
  id: Size,
  before: Standing?,
  is_supposing: Bool,
  edit places: Places,
) -> Standing {
  entry = @sketch.entries[id]
  var children = List<Standing>()

  for child in entry.children {
    if decider(entry.part, children) is not none { break }

    was = if before is some(group) { group.child(child) } else { none }
    children.push(
      if places.kept(id, child) is some(kept) {
        @decide(child, kept, edit places)
      } else if is_supposing {
        @look(child, was, true, edit places)
      } else if entry.part is :fallback {
        @decide_branch(child, was, edit places)
      } else {
        @decide(child, was, edit places)
      }
    )
  }

  now = group_standing(id, entry.part, children)
  @note_job(now, is_supposing, edit places)
  now
}

// Returns the standing once an action has ended. Only a success counts at once for its groups.
fn Model.after_ending(
  self,
  was: Standing,
  action: Size,
  ending: Status,
  edit places: Places,
) -> Standing {
  if was.id == action { return Standing { id: action, status: ending } }
  if not @sketch.path(action).has(was.id) { return was }

  entry = @sketch.entries[was.id]
  children = was.children.map(child => @after_ending(child, action, ending, edit places))
  needed = if entry.part is :sequence | :all { entry.children.size } else { 1 }
  if children.count(child => child.status == :succeeded) < needed {
    return Standing { ..was, children }
  }

  if entry.is_job { @forget_job(was.id, edit places) }
  Standing {
    ..was,
    status: :succeeded,
    children: children.filter(child => child.status != :running),
  }
}

fn Model.wanted(self, standing: Standing) -> List<Size> {
  if standing.status is not :running { return [] }
  if @sketch.entries[standing.id].part is :act { return [standing.id] }
  standing.children.flat_map(child => @wanted(child))
}

fn Model.keep_only(edit self, wanted: [Size]) {
  for id in reverse @running {
    if not wanted.has(id) { World.cancel(@villager, @action(id)) }
  }

  @running.retain(id => wanted.has(id))
}

// The steps and branches that have ended while at work, and what has to be canceled in them.
type Ended {
  branches: Map<Size, Standing> = Map(),
  leftovers: List<Size> = [],
  // The jobs' places as the search has left them, and as just those endings have.
  places: Places,
  sure_places: Places,
}

fn Model.note_ending(self, branch: Standing, edit ended: Ended) {
  ended.branches[branch.id] = branch
  @forget_job(branch.id, edit ended.sure_places)
  for job, place in ended.places.of_job {
    if @sketch.path(job).has(branch.id) { ended.sure_places.of_job[job] = place }
  }
}

fn Model.running_in(self, branch: Size) -> List<Size> {
  @running.filter(action => @sketch.path(action).has(branch))
}

fn Model.is_child_of(self, id: Size, part: Part) -> Bool {
  @sketch.entries[id].parent is some(parent) and @sketch.entries[parent].part == part
}

fn Model.lets_go_on_success(self, id: Size) -> Bool {
  @is_child_of(id, :sequence) or @is_child_of(id, :all) or @is_child_of(id, :race)
}

// Whether it has a step or a parallel branch that has succeeded, and in which something still runs.
fn Model.has_busy_done_step(self, standing: Standing) -> Bool {
  is_done_step = standing.status is :succeeded and @lets_go_on_success(standing.id)
  (is_done_step and not @running_in(standing.id).is_empty())
    or standing.children.any(child => @has_busy_done_step(child))
}

// Says how a branch stands that has only now been reached.
fn Model.decide_new(self, id: Size, edit places: Places) -> Standing {
  if @is_child_of(id, :fallback) { return @decide_branch(id, none, edit places) }
  @decide(id, none, edit places)
}

// Looks for ended work in a branch. It says how the branch stands, unless a cancel has to come
// first.
fn Model.find_ended(self, id: Size, before: Standing?, edit ended: Ended) -> Standing? {
  was = before
    else return if ended.leftovers.is_empty() { @decide_new(id, edit ended.places) } else { none }
  found = ended.leftovers.size
  is_open = was.status is :running or (was.status is :succeeded and @is_watched(id))
  now = if not is_open {
    was
  } else if was.children.is_empty() {
    @decide(id, was, edit ended.places)
  } else {
    try @find_ended_in_group(was, edit ended)
  }

  at_work = @running_in(id)
  if now.status is :failed and @is_child_of(id, :fallback) {
    if not at_work.is_empty() { @note_ending(now, edit ended) }
    new_try = @decide_branch(id, now, edit ended.places)
    unwanted = at_work.filter(action => not @wanted(new_try).has(action))
    ended.leftovers.extend(unwanted)
    return if unwanted.is_empty() { new_try } else { none }
  }

  is_step_done =
    now.status is :succeeded and (@lets_go_on_success(id) or ended.leftovers.size > found)
  if is_step_done and not at_work.is_empty() {
    @note_ending(now, edit ended)
    ended.leftovers.extend(at_work)
  }

  now
}

fn Model.find_ended_in_group(self, was: Standing, edit ended: Ended) -> Standing? {
  entry = @sketch.entries[was.id]
  is_parallel = entry.part is :all | :race
  found = ended.leftovers.size
  var children = List<Standing>(), is_undecided = false

  for child in entry.children {
    // A parallel group looks at all that's under way in it, unless it has plainly been won.
    if decider(entry.part, children) is some(last) {
      if not is_parallel or (last.status is :succeeded and not is_undecided) { break }
      if was.child(child)?.status != :running { continue }
    }

    // A guard that she has only now come back to stands as it last did.
    kept = if ended.leftovers.is_empty() { copy ended.places.kept(was.id, child) } else { none }
    match @find_ended(child, was.child(child) else kept, edit ended) {
      some(now) => children.push(now)
      none if is_parallel => is_undecided = true
      none => return none
    }
  }

  now = group_standing(was.id, entry.part, children)
  @note_job(now, false, edit ended.places)
  has_leftovers = ended.leftovers.size > found
  must_wait = is_undecided or (has_leftovers and now.status is not :succeeded)
  if @ruled_out.get(was.id) is some(branch) and @failure is some(failure) {
    has_ended = not must_wait and now.status is not :running
    if has_ended or not ended.leftovers.is_empty() { _ = ended.places.forgotten.add(failure) }
    if has_ended {
      ended.places.forgotten.extend(@actions_beside(was.id, branch, ended.places))
    }
  }

  if must_wait { none } else { now }
}

// Cancels what ended steps and branches have left running, and only then says how the tree stands.
fn Model.clear_and_decide(edit self, before: Standing) -> Standing {
  @ruled_out.clear()
  if @failure is some(failure) and before.has_failed(failure) { @note_ruled_out(before, failure) }

  var ended = Ended { places: @places, sure_places: @places }
  now = @find_ended(0, before, edit ended)
  if ended.leftovers.is_empty() {
    @places = ended.places
    @failure = none
    return now else panic("only a leftover keeps it from saying")
  }

  after = before.updated(ended.branches)
  @note_jobs(after, edit ended.sure_places)
  @places = Places { ..ended.sure_places, forgotten: ended.places.forgotten }
  @keep_only(@running.filter(action => not ended.leftovers.has(action)))
  @clear_and_decide(after)
}

fn Model.begin(edit self) -> Standing {
  var places = copy @places
  top = @decide(0, none, edit places)
  @places = places
  top
}

fn Model.end_action(edit self, before: Standing, action: Size, ending: Status) -> Standing {
  var places = copy @places
  after = @after_ending(before, action, ending, edit places)
  @note_jobs(after, edit places)
  @places = places
  if @has_busy_done_step(after) { @keep_only(@wanted(after)) }

  _ = @places.forgotten.swap_remove(action)
  if ending is :failed {
    @failure = action
  } else {
    @places.forgotten.extend(@made_needless(after, action))
  }

  @clear_and_decide(after)
}

fn Model.tick(edit self) -> Status {
  var top = if @top is some(was) and was.status is :running {
    @clear_and_decide(was)
  } else {
    @begin()
  }

  var has_had_turn = Set<Size>(), has_spilled = Set<Size>(), has_just_decided = true

  loop {
    wanted = @wanted(top)
    has_dropped = @running.any(each => not wanted.has(each))
    @keep_only(wanted)
    if top.status is not :running { break }

    next = wanted.first_where(each => not has_had_turn.has(each))
    is_new = next is some(action) and not @running.has(action)
    if has_dropped or (is_new and not has_just_decided) {
      top = @clear_and_decide(top)
      has_just_decided = true
      continue
    }

    id = next else break
    has_had_turn.add(id)
    if is_new { @running.push(id) }
    status = if is_new {
      World.start(@villager, @action(id))
    } else {
      World.step(@villager, @action(id))
    }

    has_just_decided = status is not :running
    if status is :running { continue }

    @running.retain(other => other != id)
    if status is :failed and @sketch.entries[id].keeps_trying {
      // The line doesn't fail, and its first failure in a tick doesn't use up its turn.
      if has_spilled.add(id) { _ = has_had_turn.swap_remove(id) }
      top = @clear_and_decide(top)
    } else {
      top = @end_action(top, id, status)
    }
  }

  @top = top
  top.status
}

fn Model.stop(edit self) {
  @keep_only([])
  @top = none
  @places = Places {}
}

fn Standing.is_under_way(self, id: Size) -> Bool {
  @status is :running and (@id == id or @children.any(child => child.is_under_way(id)))
}

fn Model.set_aside(self) -> List<SetAsideJob> {
  @places.of_job.keys()
    .sorted()
    .filter(job => not (@top is some(top) and top.is_under_way(job)))
    .map(job => {
      entry = @sketch.entries[job]
      next = entry.children[@places.of_job[job].before.size]
      SetAsideJob { label: entry.name, line: entry.line, next_line: @sketch.entries[next].line }
    })
}

fn Model.explain(self) -> Explanation {
  top = @top else return :not_started
  match top.status {
    :running => :busy(@running.map(id => @describe(top, Activity { action: @action(id) })))
    :succeeded => :finished
    :failed => :stuck(@reasons(top))
  }
}

// Adds what each group has to say, from this one down to the action.
fn Model.describe(self, group: Standing, take so_far: Activity) -> Activity {
  if group.id == so_far.action.id { return so_far }

  var activity = so_far
  label = @sketch.entries[group.id].name
  if not label.is_empty() { activity.goals.push(label) }

  for child in group.children {
    entry = @sketch.entries[child.id]
    if child.status is :succeeded { activity.reasons.append(@reasons(child)) }
    if child.status is :failed {
      activity.passed_over.push(Alternative {
        label: if entry.children.is_empty() { "" } else { entry.name },
        line: entry.line,
        obstacles: @reasons(child),
      })
    }
  }

  path = @sketch.path(activity.action.id)
  next = group.children.first_where(child => path.has(child.id)) else panic("it isn't wanted")
  @describe(next, activity)
}

fn Model.reasons(self, ended: Standing) -> List<Reason> {
  entry = @sketch.entries[ended.id]
  match (entry.part, ended.status) {
    (:act, :succeeded) => [:succeeded(entry.name)]
    (:act, _) => [:failed(entry.name)]
    (:ask(_, true, _), :succeeded) | (:ask(_, false, _), :failed) => [:was_true(entry.name)]
    (:ask(_, _, _), _) => [:was_false(entry.name)]

    // These took all of their children. In any other case, the last one that counts decided.
    (:sequence | :all, :succeeded) | (:fallback, :failed) => {
      ended.children.flat_map(child => @reasons(child))
    }
    else => @reasons(ended.children[ended.children.size - 1])
  }
}

// Rules 3, 4, 6, 10, 12 and 13, and the other rules in NOTES.md.
test "a villager makes the same calls as the model, and gives the same reasons" (seed: Int) {
  var rng = random.new(seed)
  (cause, is_smoky) = each((Cause.endings, false), (Cause.any_call, false), (Cause.nothing, true))
  has_jobs = each(false, true)
  has_tries = each(false, true)

  for round in 0..12 {
    sketch = match round {
      0..=7 => Sketch.random_with(edit rng, has_jobs, has_tries)
      8..=9 => Sketch.random_errand(edit rng, has_jobs)
      10 => Sketch.random_guarded_job(edit rng).0
      else => Sketch.random_smoky_group(edit rng, has_jobs).0
    }

    world_seed = rng.below(1 << 30)
    (real, twin) = (World.add(world_seed, cause), World.add(world_seed, cause))
    for id in [real, twin] { World.set_smoky(id, is_smoky) }
    var villager = Villager.new(real, sketch.tree()), model = Model { sketch, villager: twin }

    for _ in 0..30 {
      is_calm = rng.below(3) == 0
      flips = rng.below(3)
      for id in [real, twin] {
        World.set_calm(id, is_calm)
        for _ in 0..flips { World.flip_a_fact(id) }
      }

      if rng.below(30) == 0 {
        villager.stop()
        model.stop()
      } else {
        expect villager.tick() == model.tick()
      }

      expect World.take_calls(real) == World.take_calls(twin)
      expect villager.explain() == model.explain()
      expect villager.set_aside() == model.set_aside()
    }
  }
}
