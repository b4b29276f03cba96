// Takes each job from its place during a walk, and moves that place on or forgets it.

part of progress

// Whether a node may run, which a step with an action may not while it's before its job's place.
inline fn Decision.is_open(self, id: Size) -> Bool {
  @nodes[id].is_watched or not @now.jobs.is_kept(id)
}

// Takes a step that its job has kept as done, as if the villager had never left. So a guard is
// asked as it would be on any tick, even in a rehearsal, and an `if` in it stays passed.
fn Decision.recall(edit self, step: Size) -> Status {
  proved require step < @nodes.size and @now.jobs.is_kept(step)
  claim @follows(old self, step, @nodes[step].end)
  claim @keeps_fresh(old self, step, step, false)
  claim @has_same_interim(old self)
  claim @now.marks[step] == result and are_settled(@nodes, @now.marks, step, @nodes[step].end)
  claim @is_fresh(old self, step, @nodes[step].end, false)
  claim every id in step..@nodes[step].end { is_in_job(@nodes, id) }
  decreases (@nodes.size - step, 4)

  @now.jobs.restore(@nodes, edit @now.marks, step)
  if not @nodes[step].is_watched { return :succeeded }

  status = @evaluate(step, :new_try)
  if status is :succeeded { @now.jobs.keep(@nodes, @now.marks, step) }
  status
}

// Brings a job's place up to date with its marks. A rehearsal's successes are only supposed.
fn Decision.update_job(edit self, job: Size, walk: Walk) {
  proved require job < @nodes.size and @nodes[job].kind is :group(:job)
  proved require are_sound(@nodes, @now.marks, job + 1, @nodes[job].end)
  claim @now.jobs.adds_only(old @now.jobs, @now.marks, job + 1, @nodes[job].end)
  claim @reset_jobs.size >= old @reset_jobs.size

  is_given_up =
    @nodes[job].children.any(step => @nodes[step].is_watched and @now.marks[step] == :failed)
  if is_given_up or (walk.is_real and @now.marks[job] == :succeeded) {
    @reset_job(job)
  } else if walk.is_real {
    @now.jobs.advance(@nodes, @now.marks, job)
  }
}

fn Decision.reset_job(edit self, job: Size) {
  proved require job < @nodes.size
  claim @now.jobs.adds_only(old @now.jobs, [], job, job)
    and @reset_jobs.size >= old @reset_jobs.size

  if @now.jobs.forget(@nodes, job) { _ = @reset_jobs.add(job) }
  proof pigeonhole_in_range(@reset_jobs.keys(), each => each, 0, @nodes.size)
}
