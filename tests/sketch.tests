// Random trees for tests. A sketch says what a tree is without any of the library's own code.

import random
import /src/parser { Vocabulary, parse_tree }
import /src/tree { Tree }

pub const conditions: List<Text> = ["0", "1", "2"]

pub const bucket_is_free = "bucket is free"

// The condition that says there's no smoke, in a world that has any.
pub const clean_air = 1

const actions: List<Text> = ["dig", "sow", "reap"]

pub type Part =
  | act
  | ask(condition: Size, expected: Bool, is_while: Bool)
  | sequence
  | fallback
  | all
  | race

// `name` is the action, the condition, or the group's label, which may be empty. A job is a
// sequence, and a `keep trying` is an act.
pub data Entry {
  part: Part,
  is_job: Bool,
  keeps_trying: Bool = false,
  name: Text,
  line: Int,
  parent: Size?,
  children: List<Size> = [],
}

// A tree's lines in order, so that an action's id is its position.
pub data Sketch { entries: List<Entry> = [], lines: List<Text> = [], has_jobs: Bool = false }

pub fn Sketch.random(edit rng: random.Rng) -> Sketch {
  if rng.below(5) == 0 { return Sketch.random_races(edit rng) }

  var sketch = Sketch {}
  sketch.grow(edit rng, none, 0, false)
  sketch
}

// Returns a tree that's rich in jobs. Most have something to interrupt them, and to fall back on.
pub fn Sketch.random_jobs(edit rng: random.Rng) -> Sketch {
  var sketch = Sketch { has_jobs: true }
  if rng.below(4) == 0 {
    sketch.grow(edit rng, none, 0, false)
    return sketch
  }

  top = sketch.add(edit rng, :fallback, none, 0)
  sketch.grow_action(edit rng, top, 1)
  sketch.grow(edit rng, top, 1, false)
  sketch.grow_action(edit rng, top, 1)
  sketch
}

pub fn Sketch.random_with(edit rng: random.Rng, has_jobs: Bool, has_tries: Bool = false) -> Sketch {
  sketch = if has_jobs { Sketch.random_jobs(edit rng) } else { Sketch.random(edit rng) }
  if has_tries { sketch.with_tries(edit rng) } else { sketch }
}

// Returns a fallback whose urgent branch has races within races. Few trees would by chance.
pub fn Sketch.random_races(edit rng: random.Rng) -> Sketch {
  var sketch = Sketch {}
  top = sketch.add(edit rng, :fallback, none, 0)
  sketch.grow_races(edit rng, top, 1)
  _ = sketch.add(edit rng, :act, top, 1)
  sketch
}

// Returns a fallback whose urgent branch begins with a step that a guard or an `if` can stand in
// for.
pub fn Sketch.random_errand(edit rng: random.Rng, has_jobs: Bool = false) -> Sketch {
  var sketch = Sketch { has_jobs }
  top = sketch.add(edit rng, :fallback, none, 0)
  steps = sketch.add(edit rng, :sequence, top, 1)
  fetch = sketch.add(edit rng, :fallback, steps, 2)
  sketch.grow(edit rng, fetch, 3, true)
  for _ in 0..1 + rng.below(2) { sketch.grow(edit rng, fetch, 3, false) }
  for _ in 0..1 + rng.below(2) { sketch.grow(edit rng, steps, 2, false) }
  _ = sketch.add(edit rng, :act, top, 1)
  sketch
}

// Returns a tree with a job that can be interrupted, and the job. Its steps are an action, a guard
// and then any work.
pub fn Sketch.random_guarded_job(edit rng: random.Rng) -> (Sketch, Size) {
  loop {
    var sketch = Sketch { has_jobs: true }
    top = sketch.add(edit rng, :fallback, none, 0)
    sketch.grow_action(edit rng, top, 1)
    job = sketch.add(edit rng, :sequence, top, 1)
    _ = sketch.add(edit rng, :act, job, 2)
    sketch.grow(edit rng, job, 2, true)
    for _ in 0..1 + rng.below(2) { sketch.grow(edit rng, job, 2, false) }
    _ = sketch.add(edit rng, :act, top, 1)
    if sketch.is_guard(sketch.entries[job].children[1]) { return (sketch, job) }
  }
}

// Returns a fallback whose urgent branch is a `parallel all`, and that group. Its first line is a
// `while` on the `clean_air` condition.
pub fn Sketch.random_smoky_group(edit rng: random.Rng, has_jobs: Bool) -> (Sketch, Size) {
  var sketch = Sketch { has_jobs }
  top = sketch.add(edit rng, :fallback, none, 0)
  group = sketch.add(edit rng, :all, top, 1)
  _ = sketch.add(edit rng, :ask(clean_air, true, true), group, 2)
  for _ in 0..2 + rng.below(2) { sketch.grow(edit rng, group, 2, false) }
  _ = sketch.add(edit rng, :act, top, 1)
  (sketch, group)
}

// Returns the same tree, with about half of its `do` lines changed to `keep trying`.
fn Sketch.with_tries(self, edit rng: random.Rng) -> Sketch {
  var sketch = copy self
  for id, entry in @entries {
    if entry.part is not :act or rng.below(2) == 0 { continue }

    sketch.entries[id].keeps_trying = true
    sketch.lines[entry.line - 1] = @lines[entry.line - 1].replace("do ", "keep trying ")
  }

  sketch
}

pub fn Sketch.tree(self) -> Tree {
  parse_tree(@lines.join("\n"), Vocabulary { conditions, actions })
}

// Another way to write a tree, and the id that each of the first one's nodes has there.
pub data Rewrite { tree: Tree, node_ids: List<Size> }

pub fn Rewrite.unchanged(take tree: Tree) -> Rewrite {
  Rewrite { node_ids: List.filled_by(tree.nodes.size, id => id), tree }
}

// Returns the tree with one more line, which asks for the bucket just before this step or branch.
// If the bucket isn't free, a sequence fails there, and a fallback skips the rest of its branches.
pub fn Sketch.tree_asking_for_bucket(self, before: Size) -> Tree {
  path = @path(before)
  question = line_of(:ask(0, @entries[path[1]].part is :sequence, false), bucket_is_free)
  var lines = copy @lines
  lines.insert(@entries[before].line - 1, " ".repeat(path.size - 1) + question)
  parse_tree(lines.join("\n"), Vocabulary { conditions: conditions + [bucket_is_free], actions })
}

// Returns the tree with a `sequence` around each branch of a parallel group.
pub fn Sketch.tree_with_branches_wrapped(self) -> Rewrite {
  var lines = List<Text>(), ids = List<Size>()
  for id, entry in @entries {
    depth = @path(id)[1..].sum(group => if @entries[group].part is :all | :race { 2 } else { 1 })
    if entry.parent is some(group) and @entries[group].part is :all | :race {
      lines.push(" ".repeat(depth - 1) + "sequence")
    }

    ids.push(lines.size)
    lines.push(" ".repeat(depth) + @lines[entry.line - 1].trim())
  }

  Rewrite { tree: parse_tree(lines.join("\n"), Vocabulary { conditions, actions }), node_ids: ids }
}

// Returns the tree with an action or a condition moved down to just before another node.
pub fn Sketch.tree_moving(self, leaf: Size, before: Size) -> Rewrite {
  var lines = @entries.map(entry => @lines[entry.line - 1])
  line = lines.remove(leaf)
  lines.insert(before - 1, line)
  ids: List<Size> = List.filled_by(lines.size, id => {
    if id == leaf { before - 1 } else if leaf < id < before { id - 1 } else { id }
  })

  Rewrite { tree: parse_tree(lines.join("\n"), Vocabulary { conditions, actions }), node_ids: ids }
}

// `is_only_conditions` keeps actions out of the branch, as a guard needs. Few groups would have
// none by chance.
fn Sketch.grow(
  edit self,
  edit rng: random.Rng,
  parent: Size?,
  depth: Size,
  is_only_conditions: Bool,
) {
  if @has_jobs and not is_only_conditions and depth < 4 and rng.below(3) == 0 {
    return @grow_steps(edit rng, parent, depth)
  }

  part = random_part(edit rng, depth, is_only_conditions)

  if part is :act { return @grow_action(edit rng, parent, depth) }

  id = @add(edit rng, part, parent, depth)
  if part is :ask(_, _, _) { return }

  has_only_conditions = is_only_conditions or (depth > 0 and rng.below(6) == 0)
  child_count = if rng.below(8) == 0 { 1 } else { 2 + rng.below(2) }
  for _ in 0..child_count { @grow(edit rng, id, depth + 1, has_only_conditions) }
}

// Adds a sequence or a job, with a plain action near its start, so that it often gets somewhere.
fn Sketch.grow_steps(edit self, edit rng: random.Rng, parent: Size?, depth: Size) {
  id = @add(edit rng, :sequence, parent, depth)
  if rng.below(2) == 0 { @grow(edit rng, id, depth + 1, rng.below(2) == 0) }
  _ = @add(edit rng, :act, id, depth + 1)
  for _ in 0..1 + rng.below(3) { @grow(edit rng, id, depth + 1, false) }
}

fn Sketch.grow_races(edit self, edit rng: random.Rng, parent: Size, depth: Size) {
  if depth > 3 + rng.below(3) { return @grow_action(edit rng, parent, depth) }

  part: Part = if depth % 2 == 1 { :race } else if rng.below(3) > 0 { :fallback } else { :sequence }
  id = @add(edit rng, part, parent, depth)
  @grow_races(edit rng, id, depth + 1)
  @grow_action(edit rng, id, depth + 1)
}

// Designers often put a condition in front of an action, to skip it or to allow it.
fn Sketch.grow_action(edit self, edit rng: random.Rng, parent: Size?, depth: Size) {
  if rng.below(3) == 0 {
    _ = @add(edit rng, :act, parent, depth)
    return
  }

  pair = @add(edit rng, if rng.below(2) == 0 { :fallback } else { :sequence }, parent, depth)
  _ = @add(edit rng, random_condition(edit rng), pair, depth + 1)
  _ = @add(edit rng, :act, pair, depth + 1)
}

fn Sketch.add(edit self, edit rng: random.Rng, part: Part, parent: Size?, depth: Size) -> Size {
  id = @entries.size
  name: Text = match part {
    :act => actions[rng.below(actions.size)]
    :ask(condition, _, _) => conditions[condition]
    else => if rng.below(2) == 0 { "goal {id}" } else { "" }
  }

  if rng.below(4) == 0 {
    @lines.push(if rng.below(2) == 0 { "" } else { "# do nothing" })
  }

  is_job = @has_jobs and part is :sequence and rng.below(4) > 0
  line = line_of(part, name)
  @lines.push(" ".repeat(depth) + if is_job { line.replace("sequence", "job") } else { line })
  @entries.push(Entry { part, is_job, name, line: @lines.size, parent })
  if parent is some(group) { @entries[group].children.push(id) }
  id
}

fn random_part(edit rng: random.Rng, depth: Size, is_only_conditions: Bool) -> Part {
  // The root is a group, and the fifth level has only leaves.
  (low, high) = if depth == 0 { (6, 13) } else if depth < 4 { (0, 13) } else { (0, 6) }
  match low + rng.below(high - low) {
    0..=3 if not is_only_conditions => :act
    0..=5 => random_condition(edit rng)
    6..=8 => :fallback
    9..=10 => :sequence
    11 => :all
    else => :race
  }
}

fn random_condition(edit rng: random.Rng) -> Part {
  :ask(rng.below(3), rng.below(3) > 0, rng.below(2) == 0)
}

fn line_of(part: Part, name: Str) -> Text {
  label = if name.is_empty() { "" } else { ": {name}" }
  match part {
    :act => "do {name}"
    :ask(_, expected, is_while) => {
      (if is_while { "while " } else { "if " }) + (if expected { "" } else { "not " }) + name
    }
    :sequence => "sequence{label}"
    :fallback => "fallback{label}"
    :all => "parallel all{label}"
    :race => "parallel race{label}"
  }
}

// Returns the node, and then each group around it.
pub fn Sketch.path(self, id: Size) -> List<Size> {
  var path: List<Size> = [id]
  if @entries[id].parent is some(parent) { path.append(@path(parent)) }
  path
}

// Returns the node, and then everything below it.
pub fn Sketch.branch(self, id: Size) -> List<Size> {
  [id] + @entries[id].children.flat_map(child => @branch(child))
}

pub fn Sketch.parts_in(self, id: Size) -> List<Part> {
  @branch(id).map(each => @entries[each].part)
}

pub fn Sketch.has_action(self, id: Size) -> Bool { @parts_in(id).has(:act) }

// Whether it's a step of a job that has a `while` and no action.
pub fn Sketch.is_guard(self, id: Size) -> Bool {
  @entries[id].parent is some(job)
    and @entries[job].is_job
    and @parts_in(id).any(part => part is :ask(_, _, true))
    and not @has_action(id)
}
