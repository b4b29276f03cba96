// Says why a villager is doing what they're doing. It reads the marks that the last decision left,
// and asks the world nothing, so it gives the reasons that really decided.

import ./progress { Progress }
import ./tree { Tree, root }
import ./world { Action }

// What a condition answered when it was last checked, or how an action ended.
pub type Reason = was_true(Text) | was_false(Text) | succeeded(Text) | failed(Text)

// A more urgent branch, and why it isn't running. Its label may be empty.
pub data Alternative { label: Text, line: Int, obstacles: List<Reason> }

// A running action, and how the villager came to it. Each list runs from the top of the tree down.
pub data Activity {
  action: Action,
  // The labels of the groups that it's in.
  goals: List<Text> = [],
  // The conditions and the finished steps that led to it.
  reasons: List<Reason> = [],
  passed_over: List<Alternative> = [],
}

// Where a villager stands after the last tick. `busy` has each running action, oldest first, and
// `stuck` has the reasons that the whole tree failed.
pub type Explanation = not_started | busy(List<Activity>) | finished | stuck(List<Reason>)

// A job that has a place and isn't under way. Its label may be empty. `next_line` is the line of
// the first step after its place.
pub data SetAsideJob { label: Text, line: Int, next_line: Int }

pub fn set_aside(tree: Tree, progress: Progress) -> List<SetAsideJob> {
  proved require progress.is_settled(tree)

  progress.jobs_set_aside(tree).map(id => {
    job = tree.nodes[id]
    next = progress.position.jobs.next_step(tree.nodes, job)
      else panic("a job that's set aside has a place")
    SetAsideJob { label: job.name, line: job.line, next_line: tree.nodes[next].line }
  })
}

pub fn explain(tree: Tree, progress: Progress, running: [Action]) -> Explanation {
  match progress.position.marks[root] else return :not_started {
    :running => :busy(running.map(action => describe(tree, progress, action)))
    :succeeded => :finished
    :failed => :stuck(reasons_for(tree, progress, root))
  }
}

fn describe(tree: Tree, progress: Progress, action: Action) -> Activity {
  var activity = Activity { action }
  for id in groups_around(tree, action.id) {
    group = tree.nodes[id]
    if not group.name.is_empty() { activity.goals.push(group.name) }

    for child in group.children {
      match progress.position.marks[child] else continue {
        :running => {}
        :succeeded => activity.reasons.append(reasons_for(tree, progress, child))
        :failed => activity.passed_over.push(alternative(tree, progress, child))
      }
    }
  }

  activity
}

// Returns the groups that a node is in, outermost first.
fn groups_around(tree: Tree, node: Size) -> List<Size> {
  var groups = List<Size>(), id = node
  while tree.nodes[id].parent is some(parent) {
    groups.push(parent)
    id = parent
  }

  groups.reversed()
}

fn alternative(tree: Tree, progress: Progress, id: Size) -> Alternative {
  node = tree.nodes[id]
  label = if node.kind is :group(_) { node.name[..] } else { "" }
  Alternative { label, line: node.line, obstacles: reasons_for(tree, progress, id) }
}

// Returns what made a node succeed or fail. For a group, that's the children that ended as it did.
fn reasons_for(tree: Tree, progress: Progress, id: Size) -> List<Reason> {
  node = tree.nodes[id]
  mark = progress.position.marks[id]
  has_succeeded = mark == :succeeded

  match node.kind {
    :action => [if has_succeeded { :succeeded(node.name) } else { :failed(node.name) }]
    :test(test) => {
      [if has_succeeded == test.expected { :was_true(node.name) } else { :was_false(node.name) }]
    }
    :group(_) => node.children
      .filter(child => progress.position.marks[child] == mark)
      .flat_map(child => reasons_for(tree, progress, child))
  }
}

Reason is Shown {
  fn text(self) -> Text {
    match self {
      :was_true(condition) => "\"{condition}\" was true"
      :was_false(condition) => "\"{condition}\" was false"
      :succeeded(action) => "\"{action}\" succeeded"
      :failed(action) => "\"{action}\" failed"
    }
  }
}

Activity is Shown {
  fn text(self) -> Text {
    var text = copy @action.name
    for goal in reverse @goals { text.add(", to {goal}") }
    if not @reasons.is_empty() { text.add("\n  because {listed(@reasons)}") }
    for other in @passed_over {
      branch = if other.label.is_empty() { "follow line {other.line}" } else { other.label }
      text.add("\n  couldn't {branch}: {listed(other.obstacles)}")
    }

    text
  }
}

Explanation is Shown {
  fn text(self) -> Text {
    match self {
      :not_started => "nothing yet"
      :busy([]) => "nothing until the next tick: the next action has had its turn in this one"
      :busy(activities) => activities.map(activity => activity.text()).join("\n")
      :finished => "nothing: the tree has just finished"
      :stuck(reasons) => "nothing is possible: {listed(reasons)}"
    }
  }
}

SetAsideJob is Shown {
  fn text(self) -> Text {
    job = if @label.is_empty() { "the job on line {@line}" } else { @label }
    "{job}, from line {@next_line}"
  }
}

fn listed(reasons: [Reason]) -> Text { reasons.map(reason => reason.text()).join(", ") }
