// Remembers how far a villager has got with each job, while the rest of her progress comes and
// goes.

import ./marks { are_settled, are_sound, copy_is_settled, copy_is_sound, differ_only_in, mark_of }
import ./tree { Node, Nodes, is_in_job, is_nested }
import ./world { Status }

// Has each step that's before its job's place, and each guard after it that has passed, with the
// marks of its branch. A step has its own copy of those, since a job inside it may have a place
// too.
pub type Jobs { kept: Map<Size, List<Status?>> = Map() }

// Whether each kept step is in a job, and has the marks of one that has succeeded.
pub spec fn Jobs.is_sound(self, nodes: [Node]) -> Bool {
  opaque

  claim every id: Int {
    every mark: Status? {
      if result and @remembers(id, mark) { is_in_job(nodes, id) }
    }
  }

  claim every step: Size {
    if result and @is_kept(step) {
      step < nodes.size and every id in step..nodes[step].end { is_in_job(nodes, id) }
    }
  }

  every step, marks in @kept { is_done_step(nodes, step, marks) }
}

spec fn is_done_step(nodes: [Node], step: Size, marks: [Status?]) -> Bool {
  opaque

  step < nodes.size
    and step + marks.size == nodes[step].end
    and mark_of(marks, 0) == :succeeded
    and are_sound(nodes, numbered_from(step, marks), step, nodes[step].end)
    and every id in step..nodes[step].end { is_in_job(nodes, id) }
}

// Returns a step's marks, with each at its node's id.
spec fn numbered_from(step: Size, marks: [Status?]) -> [Status?] {
  opaque

  claim every id: Int { mark_of(result, id) == mark_of(marks, id - step) }

  range_list(0, step + marks.size).map(id => mark_of(marks, id - step))
}

// Whether a node is in a kept step, and has this mark there.
pub spec fn Jobs.remembers(self, id: Int, mark: Status?) -> Bool {
  opaque

  mark is not none and any step, marks in @kept { mark_of(marks, id - step) == mark }
}

// Whether all that it has newly remembered is taken from these marks.
pub spec fn Jobs.adds_only(self, before: Jobs, marks: [Status?], start: Int, end: Int) -> Bool {
  (every id: Int {
    every mark: Status? {
      if @remembers(id, mark) {
        before.remembers(id, mark)
          or (start <= id < end and mark is not none and mark_of(marks, id) == mark)
      }
    }
  })
    and every step: Size {
      if @is_kept(step) {
        before.is_kept(step) or (start <= step < end and mark_of(marks, step) == :succeeded)
      }
    }
}

// Whether no kept step is running. It leaves out guards, which have no actions.
pub spec fn Jobs.repeats_nothing(self, nodes: [Node], marks: [Status?]) -> Bool {
  opaque

  every step: Size {
    if @is_kept(step) and step < nodes.size and not nodes[step].is_watched {
      mark_of(marks, step) != :running
    }
  }
}

pub fn Jobs.new() -> Jobs { Jobs {} }

// A decision asks this at most nodes, so a villager with no places is spared the lookup.
pub inline fn Jobs.is_kept(self, step: Size) -> Bool { not @kept.is_empty() and @kept.has(step) }

// Whether this step is kept, and a node in it had succeeded.
pub fn Jobs.has_success(self, step: Size, id: Size) -> Bool {
  @kept.get(step) is some(marks) and marks[id - step] == :succeeded
}

// Whether a job has kept every step up to this one, which isn't a guard.
pub spec fn Jobs.is_before_place(self, nodes: [Node], job: Node, at: Int) -> Bool {
  job.children.get(at) is some(step)
    and nodes.get(step) is some(node)
    and not node.is_watched
    and every earlier in 0..=at { @is_kept(job.children[earlier]) }
}

pub spec fn Jobs.has_place(self, nodes: [Node], job: Node) -> Bool {
  (any at in 0..job.children.size { @is_before_place(nodes, job, at) })
    and any step in job.children { not @is_kept(step) }
}

pub spec fn Jobs.resumes_at(self, nodes: [Node], job: Node, next: Size) -> Bool {
  any at, step in job.children {
    step == next
      and @is_before_place(nodes, job, at - 1)
      and every later in at..job.children.size { not @is_before_place(nodes, job, later) }
  }
}

// Returns the first step after a job's place, if it has one.
pub fn Jobs.next_step(self, nodes: [Node], job: Node) -> Size? {
  claim (result is not none) == @has_place(nodes, job)
  claim if result is some(next) { @resumes_at(nodes, job, next) }

  kept = try job.children.find_where(step => not @is_kept(step))
  last = try job.children[..kept].find_last_where(step => not nodes[step].is_watched)
  job.children[last + 1]
}

// Puts a job's place just after its last step that an action's success helped to complete. If it
// has one, it also keeps the guards that have passed after it.
pub fn Jobs.advance(edit self, nodes: Nodes, marks: [Status?], job: Size) {
  proved require is_nested(nodes) and marks.size == nodes.size and @is_sound(nodes)
  proved require job < nodes.size and nodes[job].kind is :group(:job)
  proved require are_sound(nodes, marks, job + 1, nodes[job].end)
  claim @is_sound(nodes) and @adds_only(old self, marks, job + 1, nodes[job].end)
  claim every step: Size {
    if (old self).is_kept(step) { @is_kept(step) }
  }

  steps = nodes[job].children
  done = steps.find_where(step => marks[step] != :succeeded) else steps.size
  last = steps[..done].find_last_where(step => took_action(nodes, marks, step)) else return

  for at, step in steps[..done] {
    invariant @is_sound(nodes) and @adds_only(old self, marks, job + 1, nodes[job].end)

    // Of the steps that are kept already, only a guard can have changed.
    if nodes[step].is_watched or (at <= last and not @is_kept(step)) { @keep(nodes, marks, step) }
  }
}

// Whether a branch has succeeded, with an action's success among its reasons.
fn took_action(nodes: Nodes, marks: [Status?], id: Size) -> Bool {
  decreases nodes.size - id

  node = nodes[id]
  if marks[id] != :succeeded { return false }

  for child in node.children {
    if took_action(nodes, marks, child) { return true }
  }

  node.kind is :action
}

pub fn Jobs.keep(edit self, nodes: [Node], marks: [Status?], step: Size) {
  proved require is_nested(nodes) and marks.size == nodes.size and @is_sound(nodes)
  proved require step < nodes.size and marks[step] == :succeeded
  proved require are_sound(nodes, marks, step, nodes[step].end)
  proved require every id in step..nodes[step].end { is_in_job(nodes, id) }
  claim @is_sound(nodes) and @adds_only(old self, marks, step, nodes[step].end)
  claim every each: Size { @is_kept(each) == (each == step or (old self).is_kept(each)) }

  @kept[step] = copy marks[step..nodes[step].end]
  proof copy_is_sound(nodes, marks, numbered_from(step, @kept[step]), step)
}

// Gives a kept step the marks that it had.
pub fn Jobs.restore(self, nodes: [Node], edit marks: [Status?], step: Size) {
  proved require is_nested(nodes) and marks.size == nodes.size and @is_sound(nodes)
  proved require step < nodes.size and @is_kept(step)
  claim differ_only_in(old marks, marks, step, nodes[step].end)
  claim marks[step] == :succeeded and are_settled(nodes, marks, step, nodes[step].end)
  claim every id in step..nodes[step].end {
    marks[id] != :running and (marks[id] is none or @remembers(id, marks[id]))
  }

  kept = @kept[step]
  prove is_done_step(nodes, step, kept)
  for id in step..nodes[step].end { marks[id] = kept[id - step] }
  proof copy_is_settled(nodes, numbered_from(step, kept), marks, step)
}

// Forgets the place of a job, and of every job inside it. Returns whether any of them had one.
pub fn Jobs.forget(edit self, nodes: [Node], job: Size) -> Bool {
  proved require job < nodes.size and @is_sound(nodes)
  claim @is_sound(nodes) and @adds_only(old self, [], job, job)
  claim every step: Size {
    @is_kept(step) == ((old self).is_kept(step) and not (job < step < nodes[job].end))
  }

  count = @kept.size
  for step in job + 1..nodes[job].end {
    invariant every each: Size {
      @kept.get(each) == if job < each < step { none } else { (old @kept).get(each) }
    }

    _ = @kept.swap_remove(step)
  }

  @kept.size < count
}

// Gives the jobs in a branch the places that they have in `newer`.
pub fn Jobs.update_branch(edit self, nodes: [Node], branch: Size, newer: Jobs) {
  proved require branch < nodes.size and @is_sound(nodes) and newer.is_sound(nodes)
  claim @is_sound(nodes)
  claim every id: Int {
    every mark: Status? {
      if @remembers(id, mark) { (old self).remembers(id, mark) or newer.remembers(id, mark) }
    }
  }

  claim every step: Size {
    @is_kept(step)
      == if branch < step < nodes[branch].end {
        newer.is_kept(step)
      } else {
        (old self).is_kept(step)
      }
  }

  if @kept.is_empty() and newer.kept.is_empty() { return }

  for step in branch + 1..nodes[branch].end {
    invariant every each: Size {
      @kept.get(each)
        == if branch < each < step { newer.kept.get(each) } else { (old @kept).get(each) }
    }

    if newer.kept.get(step) is some(kept) {
      @kept[step] = kept
    } else {
      _ = @kept.swap_remove(step)
    }
  }
}
