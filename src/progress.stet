// Remembers a villager's place in a tree, and decides from it which actions should be running.
// Deciding only checks conditions, so the caller can cancel the old actions before it starts any.

import ./tree { Group, Node, Nodes, Test, Tree, root }
import ./world { Status, World }

// Has a mark for each node, which says how it stood at the last decision. A node that the decision
// didn't reach has none, and nor has anything below it. That's how a branch is forgotten.
pub type Progress { pub readonly marks: List<Status?> }

pub fn Progress.new(tree: Tree) -> Progress {
  Progress { marks: List.filled(tree.nodes.size, none) }
}

// Works out what the villager should be doing now, and returns how the whole tree stands.
pub fn Progress.decide(edit self, tree: Tree, villager: Int) -> Status {
  var decision = Decision {
    nodes: tree.nodes.value,
    villager,
    marks: replace(edit @marks, []),
    answers: List.filled(tree.condition_count, none),
  }

  status = decision.visit(root, :real)
  @marks = take decision.marks
  status
}

// Returns the ids of the actions that should be running, in the tree's order.
pub fn Progress.wanted_actions(self, tree: Tree) -> List<Size> {
  var wanted = List<Size>()
  for id, mark in @marks {
    if mark == :running and tree.nodes[id].kind is :action { wanted.push(id) }
  }

  wanted
}

// Notes how an action's turn went. A success also finishes the groups that it completes, before any
// condition is checked again. Otherwise a meal that ends the hunger would fail its `while hungry`.
pub fn Progress.record(edit self, tree: Tree, action: Size, status: Status) {
  @marks[action] = status
  if status is not :succeeded { return }

  var done = action
  while tree.nodes[done].parent is some(parent) {
    decreases done

    group = tree.nodes[parent]
    needs_all = group.kind is :group(:sequence | :parallel_all)
    if needs_all and group.children.any(child => @marks[child] != :succeeded) { return }

    for child in group.children {
      if @marks[child] == :running { forget(edit @marks, tree.nodes.value, child) }
    }

    @marks[parent] = :succeeded
    done = parent
  }
}

pub fn Progress.is_over(self) -> Bool { @marks[root] is some(:succeeded | :failed) }

// One walk down the tree, during which the world stands still.
type Decision { nodes: read Nodes, villager: Int, marks: List<Status?>, answers: List<Bool?> }

// A rehearsal asks whether a branch that failed could go differently now. It checks each condition
// afresh, and supposes that each action would end as it did before. Simply running the branch again
// would cancel the villager's other work on every tick.
type Walk = real | rehearsal

fn Decision.visit(edit self, id: Size, walk: Walk) -> Status {
  decreases (@nodes.size - id, 2)

  if walk is :real {
    if @marks[id] == :succeeded and not @nodes[id].is_watched { return :succeeded }
    if @marks[id] == :failed {
      if @evaluate(id, :rehearsal) is :failed { return :failed }
      @start_over(id)
    }
  }

  @evaluate(id, walk)
}

fn Decision.evaluate(edit self, id: Size, walk: Walk) -> Status {
  decreases (@nodes.size - id, 1)

  node = @nodes[id]
  status = match node.kind {
    :action => @marks[id] else :running
    :test(test) => if @passes(test, node.name) { :succeeded } else { :failed }
    :group(group) => @visit_children(id, group, walk)
  }

  @marks[id] = status
  status
}

// Takes back a branch's successes, since the villager has been doing something else since then.
// The parts that would still fail stay as they are.
fn Decision.start_over(edit self, id: Size) {
  decreases @nodes.size - id

  if @marks[id] is none or @marks[id] == :failed { return }

  @marks[id] = :running
  for child in @nodes[id].children { @start_over(child) }
}

fn Decision.passes(edit self, test: Test, name: Str) -> Bool {
  answer = @answers[test.condition] else World.check(@villager, name)
  @answers[test.condition] = answer
  answer == test.expected
}

fn Decision.visit_children(edit self, id: Size, group: Group, walk: Walk) -> Status {
  decreases (@nodes.size - id, 0)

  children = @nodes[id].children
  var status: Status = if group is :fallback { :failed } else { :succeeded }

  for at, child in children {
    child_status = @visit(child, walk)
    if child_status is :running { status = :running }
    if goes_on(group, child_status) { continue }

    // This child speaks for the group, so nothing else in it may run.
    for other_at, other in children {
      if other_at > at or (other_at < at and @marks[other] == :running) {
        forget(edit @marks, @nodes, other)
      }
    }

    return child_status
  }

  status
}

// Whether a group goes on to its next child. If it doesn't, it takes this child's status.
table goes_on(group: Group, child: Status) -> Bool {
  :sequence      | :succeeded             => true
  :fallback      | :failed                => true
  :parallel_all  | :succeeded or :running => true
  :parallel_race | :running               => true
  _              | _                      => false
}

fn forget(edit marks: [Status?], nodes: [Node], branch: Size) {
  if marks[branch] is none { return }
  for id in branch..nodes[branch].end { marks[id] = none }
}
