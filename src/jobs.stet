// Remembers how far a villager has got with each job, while the rest of her progress comes and
// goes.

import ./tree { Node, Nodes }
import ./world { Status }

// Has each step that's before its job's place, with the marks of its branch. A step has its own
// copy of those, since a job inside it may have a place too.
pub type Jobs { kept: Map<Size, List<Status?>> = Map() }

pub fn Jobs.new() -> Jobs { Jobs {} }

// A decision asks this at most nodes, so a villager with no places is spared the lookup.
pub inline fn Jobs.is_kept(self, step: Size) -> Bool { not @kept.is_empty() and @kept.has(step) }

// Whether this step is kept, and a node in it had succeeded.
pub fn Jobs.has_success(self, step: Size, id: Size) -> Bool {
  @kept.get(step) is some(marks) and marks[id - step] == :succeeded
}

// Returns the first step after a job's place, if it has one.
pub fn Jobs.next_step(self, job: Node) -> Size? {
  if not @is_kept(try job.children.first()) { return none }
  job.children.first_where(step => not @is_kept(step))
}

// Puts a job's place just after its last step that an action's success helped to complete.
pub fn Jobs.advance(edit self, nodes: Nodes, marks: [Status?], job: Size) {
  steps = nodes[job].children
  done = steps.find_where(step => marks[step] != :succeeded) else steps.size
  last = steps[..done].find_last_where(step => took_action(nodes, marks, step)) else return

  for step in steps[..last + 1] {
    // Of the steps that are kept already, only a guard can have changed.
    if nodes[step].is_watched or not @is_kept(step) { @keep(nodes, marks, step) }
  }
}

// Whether a branch has succeeded, with an action's success among its reasons.
fn took_action(nodes: Nodes, marks: [Status?], id: Size) -> Bool {
  decreases nodes.size - id

  node = nodes[id]
  if marks[id] != :succeeded { return false }

  for child in node.children {
    if took_action(nodes, marks, child) { return true }
  }

  node.kind is :action
}

pub fn Jobs.keep(edit self, nodes: [Node], marks: [Status?], step: Size) {
  @kept[step] = copy marks[step..nodes[step].end]
}

// Gives a kept step the marks that it had.
pub fn Jobs.restore(self, edit marks: [Status?], step: Size) {
  for at, mark in @kept[step] { marks[step + at] = mark }
}

// Forgets the place of a job, and of every job inside it. Returns whether any of them had one.
pub fn Jobs.forget(edit self, nodes: [Node], job: Size) -> Bool {
  count = @kept.size
  for step in job + 1..nodes[job].end { _ = @kept.swap_remove(step) }
  @kept.size < count
}

// Gives the jobs in a branch the places that they have in `newer`.
pub fn Jobs.update_branch(edit self, nodes: [Node], branch: Size, newer: Jobs) {
  if @kept.is_empty() and newer.kept.is_empty() { return }

  for step in branch + 1..nodes[branch].end {
    if newer.kept.get(step) is some(kept) {
      @kept[step] = kept
    } else {
      _ = @kept.swap_remove(step)
    }
  }
}
