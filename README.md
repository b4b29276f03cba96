# Villager behavior trees

A library for a village game in Rust. It runs each villager's behavior tree, interrupts their work
when something more urgent comes up, and says why they're doing what they're doing. The world,
movement and clock stay in Rust.

    stet release villagers.stet --lib rust -o dist/rust   # writes the crate stet_villagers
    cargo run --manifest-path hosts/rust/Cargo.toml       # prints a small village's diary

In that [diary](hosts/rust/diary.txt), the baker drops her kneading for a fire, shouts until a farmer
gives up the only bucket, carries water and goes back to her dough without buying more flour.

## Calling it
Add `stet_villagers = { path = "dist/rust" }` to your dependencies.

```rust
use stet_villagers::{parse_tree, stet::BoxError, Action, Status, Villager, Vocabulary, World};

const BAKER: &str = "
fallback
  sequence: fight the fire
    while barn on fire
    parallel race
      do carry water
      do shout
  do knead
";

struct Game { fire: bool }

impl World for Game {
    fn check(&mut self, _villager: i64, condition: String) -> Result<bool, BoxError> {
        Ok(condition == "barn on fire" && self.fire)
    }
    fn start(&mut self, _villager: i64, action: Action) -> Result<Status, BoxError> {
        println!("start {}", action.name);
        Ok(Status::Running)
    }
    fn step(&mut self, _villager: i64, _action: Action) -> Result<Status, BoxError> {
        Ok(Status::Running) // Or Succeeded, or Failed.
    }
    fn cancel(&mut self, _villager: i64, action: Action) -> Result<(), BoxError> {
        println!("cancel {}", action.name);
        Ok(())
    }
}

fn main() -> Result<(), BoxError> {
    let vocabulary = Vocabulary {
        conditions: vec!["barn on fire".into()],
        actions: vec!["carry water".into(), "shout".into(), "knead".into()],
    };
    let tree = parse_tree(BAKER, &vocabulary)?; // A misspelled name is refused here, with its line.
    let mut baker = Villager::new(1, &tree)?; // Any number of villagers can share the tree.

    let mut game = Game { fire: false };
    baker.tick(&mut game)?; // start knead
    game.fire = true;
    baker.tick(&mut game)?; // cancel knead, start carry water, start shout
    println!("{}", baker.explain()?); // carry water, to fight the fire, because…
    baker.stop(&mut game)?; // cancel shout, cancel carry water
    Ok(())
}
```

- **Call `stop` before you drop a villager.** A drop can't call back, so it cancels nothing.
- An action ends when `start` or `step` answers `Succeeded` or `Failed`, or else when it's canceled.
  Give back what it holds in both cases. `action.id` tells apart two lines with the same name. Each
  try of a `keep trying` line is an action of its own, with that line's id.
- If a callback returns `Err` or panics, the villager's running actions are canceled and its handle
  is closed, so make a new one. A `start` that breaks hasn't begun, and isn't canceled.
- Leave a call 128 KiB of stack. A tick with too little to begin closes the handle and cancels nothing.
- `check` may be asked the same thing several times in a tick. The villager decides again after an
  action ends or is canceled, and between parallel starts. Each decision takes time in proportion to
  the tree, though a line in a failed branch may count again for each group around it.
- `explain` gives data as well as text: each running action, its goals, the conditions and steps that
  led to it, and what ruled out each more urgent branch.
- `set_aside` lists the jobs that have a place and aren't under way, in the order they're written. Each
  has its `label`, its `line`, and the `next_line` that it will go on from, and prints as
  `make bread, from line 9`. Like `explain`, it makes no callbacks.

## Writing a tree
Each line is a node, with a group's children indented below it. `#` begins a comment. A group can
have a label for explanations, which reads best as a verb, as in `sequence: bake bread`.

| Line | What it does |
|-|-|
| `do NAME` | Runs an action. |
| `keep trying NAME` | The same, but when the action fails she starts it again. See [Keep trying](#keep-trying). |
| `if NAME`, `if not NAME` | Succeeds or fails at once. Once it has passed, its branch runs on without asking again. |
| `while NAME`, `while not NAME` | The same, but it's checked on every tick. When it fails, so does its sequence, whose work is canceled. |
| `sequence` | Runs its children in order, and fails when one fails. Once she has left it, it begins again from its first step. |
| `job` | A sequence that keeps its place when she leaves it, and goes on from there. See [Jobs](#jobs). |
| `fallback` | Runs the first child that doesn't fail, so put the most urgent first. The earlier ones are looked at again on every tick. It succeeds when one succeeds. |
| `parallel all` | Runs its children together. It succeeds when all have, and fails as soon as one fails. |
| `parallel race` | Runs its children together, and ends as the first one to end does. A condition ends at once, so put it in a sequence around the race. |

When a group ends, whatever still runs in it is canceled. If it's a sequence's step that has
succeeded, or a fallback's branch that has failed, that comes first. So the next step or branch finds
the bucket already put down. When the whole tree ends, the next tick begins it again. Work that was
interrupted begins again from its first step, unless it's a job.

A branch that has failed isn't simply tried again, since that would interrupt the work below it on
every tick. It's tried again, from its first step, when it could go differently with the conditions
as they now stand, supposing that its actions end as they did. So put conditions in front of the
actions that need them. With `if bucket is free` before `do carry water`, the baker tries as soon as
the bucket is put down. It forgets how an action ended once the conditions stop leading to it, so a
bucket spilled at one fire doesn't keep her from the next. In a parallel group, that's so whichever
line the condition is on.

That goes for any branch of a fallback, even its last, from the very tick in which it fails. If this
one fails because she has lost the bucket, she fetches another at once:

    sequence
      fallback
        if has bucket
        do fetch bucket
      do carry water

A failure with no fallback above it ends the tree.

### Keep trying
Choose `keep trying` when a failure is bad luck and another go may work, as with a spilled bucket. Keep
`do` when a failure means that she should turn to something else.

    fallback
      sequence: fight the fire
        while barn on fire
        while has bucket
        keep trying carry water
      do rest

The failure ends that try, but the line doesn't fail, and nor does any group around it. Steps that are
done stay done, and parallel work carries on. She decides again, and if the line is still wanted, its
action starts again on that tick, before any later line has its turn. Success, interruption and `stop`
are as for `do`. So are explanations, which don't mention the tries that failed.

- **Put a `while` in front for whatever would make trying pointless.** There's no limit on the number of
  tries. Without `while has bucket`, she would go on trying to carry water with nothing to carry it in.
  An `if` won't do, since it isn't asked again.
- **A line gets one new try in a tick.** If that fails as it starts, the next one waits for the next
  tick, so that an action which always fails at once can't hang the game. She takes up nothing less
  urgent meanwhile, and `explain` doesn't list the action until it's running.

### Jobs
Choose a `job` when its steps leave something that lasts, such as flour that's been bought. Keep a
`sequence` when an interruption undoes them, as it does a walk.

    sequence
      while working hours
      do walk to the bakery
      job: make bread
        while not spoiled
        do buy flour
        do knead
        sequence
          do walk to the oven
          do bake

A job's *place* is just after its last step that an action's success helped to complete. It keeps that
when she's interrupted, when a group around it ends, when it fails and when the tree begins again. When
she comes back, the steps before the place stay done, passed `if` lines too, and explanations still give
them as reasons. Everything after it begins afresh, though a job in there has its own place. A failed
branch is judged and tried again with each job at its place.

A job forgets its place, and so does every job inside it, when it succeeds, when a guard is found to
fail, or when the game calls `stop`.

- **Put a walk in a sequence in front of the job,** or in one step with the work that needs it. A walk
  that's a step of its own stays done, and she would knead wherever the fire had left her.
- **A `while` outside a job pauses it, and a guard gives it up.** A *guard* is a step of the job itself
  that's a `while`, or a group with a `while` and no action. Above, the dough waits for the next working
  day, unless it has spoiled. Guards before the place are asked again first when she comes back. One is
  asked only when a decision reaches it, so it misses what comes and goes while the job is paused.
- **A step that always fails holds the job there, until a guard gives it up.** If the flour is stolen,
  she fails to knead at every try, and never buys more. So give a job a guard for whatever would undo
  its earlier steps.

NOTES.md has the finer rules.

## What's proved
All of this holds for any tree, and any answers from the callbacks, as long as they return without
an error.

A *leftover* is an action that still runs in a sequence's step that has succeeded, or in a fallback's
branch that has failed. A decision either finds some, or else stands. What's said of a sequence goes for
a job too.

**The calls in a tick**
- An action is never started while it's running, and never continued or canceled unless it's running.
  The library never loses track of one, and `stop` cancels each that's left, once.
- Nothing starts until every action that the latest decision dropped has been canceled. An action
  isn't canceled unless some decision in the tick drops it or finds it left over.
- Each decision is told just what's running. The leftovers that it finds are canceled before the next
  one. No action has a turn, and no tick returns, unless the latest decision stands.
- Every start comes straight after a decision, with no start, step or cancel in between. If the tree
  is still running when a tick returns, the villager has decided since its last cancel.
- An action starts only beside actions in other branches of a parallel group. So two steps of a
  sequence, or two branches of a fallback, never run together.
- An action has a turn only once each earlier line that the latest decision wants has had its own.
- When a tick returns, each action that its last decision wanted has been started or continued in that
  tick, and no other is running. None has had two turns, unless it's a `keep trying` whose first
  turn failed, and none has had three.
- A tick that returns `Running` has given some action a turn. Any other leaves nothing running.
- Every callback gets the villager's own id. `start` and `step` get the name on the action's line.
- A tick ends.

**A decision that finds leftovers**
- It names only running actions that the tree no longer wants.
- It changes nothing outside the branches that were under way, and that have now succeeded or been
  passed over by their fallback. It begins nothing, makes up no outcome, and counts none of the work
  of a try that had failed, outside jobs. That's about how the lines stand, and not jobs' places.

**What a decision that stands wants**
- It wants just the actions that it has reached and that haven't ended. A running sequence is at one
  step, with every earlier step succeeded. A running fallback is at one branch, with every earlier
  branch failed. A running parallel group runs every branch that isn't done.
- A sequence or a `parallel all` has succeeded only if all of its children have, and failed only if
  one has. A fallback has succeeded only if one has, and failed only if all have. A race has ended
  only as one of its branches did.
- An action counts as succeeded or failed only if the engine said so, and a condition only as the
  engine answered it. That includes those that a job has kept.
- Each condition that still counts is asked again in each decision, unless it's in a step that's
  already done or is before a job's place, or is an `if` that has passed. Otherwise that covers each
  passed `while` of a running group, and every condition that rules out a more urgent branch.
- A fallback passes over a branch only on what the conditions say in that decision, even if the branch
  has only just failed. Each condition that the branch got past is asked again too. This leaves out
  the conditions in jobs.
- A group is watched just if it has a `while` and no action.
- A decision doesn't begin a done step again, unless the step is in a branch that had failed, or in a
  fallback's branch that fails in that decision. When such a branch is tried again, none of its earlier
  actions counts toward its success, unless it's in a job.
- An action's success completes every group that it finishes, before any condition is asked again.
  Noting an action's ending changes nothing outside the branch that it ends.
- A tick begins the tree again only if the last one ended it, and doesn't decide again once a
  decision has ended it. `stop` forgets the villager's place.

**Jobs**
- No action is started or continued while it's in a step before its job's place.
- Beginning the tree again keeps every place. `stop` forgets them all, and a new villager has none.
- The jobs that are picked for `set_aside` are just those that have a place and aren't under way, in
  order, and nothing in them is running. It makes no callbacks.

**Keep trying**
- Such a line never counts as failed, so no group fails and no branch is passed over on its account.
  Noting its action's failure changes nothing about where she is, in the tree or in a job.
- When its first turn in a tick fails, no later line has a turn while it's wanted and hasn't had its
  second. The tick doesn't return while that's so either.

**Explanations** say `busy`, `finished` or `stuck` as the tree stands, and list just the running
actions.

Villagers can't share progress, because each owns its own and a tree can't be changed. The compiler
checks that.

The claims are at the top of each function in villagers.stet, src/progress.stet and src/jobs.stet. The
terms that they use are defined there, and in src/tree.stet, src/marks.stet, src/changes.stet and
src/world.stet.

## What's only tested
- **Where a job's place is, and when it's forgotten** other than by `stop`. So are that its guards
  before the place are asked again, that what's after the place begins afresh, even in a new try, and
  the labels, lines and text that `set_aside` gives.
- **Just when a failed branch is tried again.** The proofs show that a branch which is passed over
  has an obstacle, by the latest answers. They don't show that an action's ending is remembered for
  long enough, or forgotten soon enough. So it's only tested that nothing less urgent starts while a
  branch is possible, that an old failure is forgotten once the conditions stop leading to it, and
  that a tick in which nothing has changed interrupts nothing.
- **That every leftover is found,** and so that what ended work holds never makes a villager fail,
  skip a step or lose her place. The same goes for what a decision with leftovers leaves inside an
  ended branch, such as which of its steps are done.
- That if no condition has changed, a `keep trying` line is still wanted after its action fails, and
  nothing is canceled or takes its place.
- That a running action carries on when its branch is tried again and wants it at once, and that a
  failure with no fallback above it isn't tried again.
- Which child decides a parallel group when several end at once, the order of cancels, that a new
  try counts as the newest action, and that a decision asks about a condition only once.
- An explanation's goals, reasons, passed-over branches and wording, and the action's name in an
  explanation or a `cancel`.
- **That a tree is the one that its text describes,** including which lines are `while` or
  `keep trying`. It's only proved to be a well-formed tree.
- That a quiet tick decides once, and that a tick's work grows no faster than the square of a
  parallel group's width.
- Canceling after a callback breaks, using one tree from several threads, and the village.

Besides examples, random trees run in random worlds. tests/rules.tests and tests/job_rules.tests check
the rules from what the world saw, and tests/model.tests compares every start, step, cancel, explanation
and job set aside with those of a slow, plain model. The model is a second version of the same rules, so
it catches a slip in the code, but not a bad rule. src/progress.tests searches the places that a villager
can reach for one where deciding twice differs from deciding once.

Indexes into a tree are checked at run time, and the order of its nodes when it's loaded.
