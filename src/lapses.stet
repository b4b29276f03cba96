// A rehearsal supposes that each action would end as it did before, unless that ending has lapsed.
// This works out which have, in the decision that follows an action's ending.

part of progress

// A success may have made an earlier branch pass, in a fallback that it completed. What ended after
// that branch lapses, so a bucket that she fetched is replaced like one that she began with.
fn Decision.follow_success(edit self, action: Size) {
  proved require action < @nodes.size
  claim @only_asks(old self)
  claim @was_answered(old self)
  claim before World.check(villager, _) { villager == old @villager }

  var done = action
  while @nodes[done].parent is some(group) and @marks[group] == :succeeded {
    decreases done
    invariant done < @nodes.size and @only_asks(old self) and @was_answered(old self)

    if @nodes[group].kind is :group(:fallback) and @first_to_pass(group, done) is some(earlier) {
      _ = @lapsed.add_range(@nodes[earlier].end, @nodes[done].end)
    }

    done = group
  }
}

// Returns the first of a fallback's branches before `done` that has no action and would pass.
fn Decision.first_to_pass(edit self, fallback: Size, done: Size) -> Size? {
  proved require fallback < @nodes.size
  claim if result is some(branch) { branch < @nodes.size }
  claim @only_asks(old self)
  claim @was_answered(old self)
  claim before World.check(villager, _) { villager == old @villager }

  for branch in @nodes[fallback].children {
    invariant @only_asks(old self) and @was_answered(old self)

    if branch == done { break }
    if @nodes[branch..@nodes[branch].end].any(node => node.kind is :action) { continue }
    if @look_afresh(branch) is :succeeded { return branch }
  }

  none
}

// A first look that gives up no job.
fn Decision.look_afresh(edit self, branch: Size) -> Status {
  proved require branch < @nodes.size
  claim @only_asks(old self)
  claim @was_answered(old self)
  claim before World.check(villager, _) { villager == old @villager }

  var given_up = List<Size>()
  @first_look(branch, branch, edit given_up)
}

// Whether it has left her marks and jobs alone, and has kept the answers that it had.
spec fn Decision.only_asks(self, before: Decision) -> Bool {
  @follows(before, root, root)
    and @marks == before.marks
    and identical(@jobs, before.jobs)
    and @has_same_place(before)
}
