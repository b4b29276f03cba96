# Villager behavior trees

A library for a village game in Rust. It runs each villager's behavior tree, interrupts their work
when something more urgent comes up, and says why they're doing what they're doing. The world,
movement and clock stay in Rust.

    stet release villagers.stet --lib rust -o dist/rust   # writes the crate stet_villagers
    cargo run --manifest-path hosts/rust/Cargo.toml       # prints a small village's diary

In that [diary](hosts/rust/diary.txt), the baker drops her kneading for a fire, shouts until a farmer
gives up the only bucket, carries water and goes back to her dough without buying more flour.

## Calling it
Add `stet_villagers = { path = "dist/rust" }` to your dependencies.

```rust
use stet_villagers::{parse_tree, stet::BoxError, Action, Status, Villager, Vocabulary, World};

const BAKER: &str = "
fallback
  sequence: fight the fire
    while barn on fire
    parallel race
      do carry water
      do shout
  do knead
";

struct Game { fire: bool }

impl World for Game {
    fn check(&mut self, _villager: i64, condition: String) -> Result<bool, BoxError> {
        Ok(condition == "barn on fire" && self.fire)
    }
    fn start(&mut self, _villager: i64, action: Action) -> Result<Status, BoxError> {
        println!("start {}", action.name);
        Ok(Status::Running)
    }
    fn step(&mut self, _villager: i64, _action: Action) -> Result<Status, BoxError> {
        Ok(Status::Running) // Or Succeeded, or Failed.
    }
    fn cancel(&mut self, _villager: i64, action: Action) -> Result<(), BoxError> {
        println!("cancel {}", action.name);
        Ok(())
    }
}

fn main() -> Result<(), BoxError> {
    let vocabulary = Vocabulary {
        conditions: vec!["barn on fire".into()],
        actions: vec!["carry water".into(), "shout".into(), "knead".into()],
    };
    let tree = parse_tree(BAKER, &vocabulary)?; // A misspelled name is refused here, with its line.
    let mut baker = Villager::new(1, &tree)?; // Any number of villagers can share the tree.

    let mut game = Game { fire: false };
    baker.tick(&mut game)?; // start knead
    game.fire = true;
    baker.tick(&mut game)?; // cancel knead, start carry water, start shout
    println!("{}", baker.explain()?); // carry water, to fight the fire, because…
    baker.stop(&mut game)?; // cancel shout, cancel carry water
    Ok(())
}
```

- **Call `stop` before you drop a villager.** A drop can't call back, so it cancels nothing.
- An action ends when `start` or `step` answers `Succeeded` or `Failed`, or else when it's canceled.
  Give back what it holds in both cases. `action.id` tells apart two lines with the same name. Each
  try of a `keep trying` line is an action of its own, with that line's id.
- If a callback returns `Err` or panics, the villager's running actions are canceled and its handle
  is closed, so make a new one. A `start` that breaks hasn't begun, and isn't canceled.
- Leave a call 128 KiB of stack. One with too little to begin returns `TooDeep` and makes no callback.
  The handle stays open and her actions stay running, so tick again or call `stop` with more stack. A tick
  that runs out partway cancels them and closes the handle. The error's `handles_closed` says which it was.
- `check` may be asked the same thing several times in a tick. The villager decides again after an
  action ends or is canceled, and between parallel starts. Each decision takes time in proportion to
  the tree, though a line in a failed branch may count again for each group around it.
- `explain` gives data as well as text: each running action, its goals, the conditions and steps that
  led to it, and what ruled out each more urgent branch.
- `set_aside` lists the jobs that have a place and aren't under way, in the order they're written. Each
  has its `label`, its `line`, and the `next_line` that it will go on from, and prints as
  `make bread, from line 9`. Like `explain`, it makes no callbacks.

## Writing a tree
Each line is a node, with a group's children indented below it. `#` begins a comment. A group can
have a label for explanations, which reads best as a verb, as in `sequence: bake bread`.

A name can't contain `#`, so `do ring bell #2` runs `ring bell`, and a condition's name can't begin with
the word `not`. A tree is at most 100 levels deep, so that a tick can't overflow the game's stack.

| Line | What it does |
|-|-|
| `do NAME` | Runs an action. |
| `keep trying NAME` | The same, but when the action fails she starts it again. See [Keep trying](#keep-trying). |
| `if NAME`, `if not NAME` | Succeeds or fails at once. Once it has passed, its branch runs on without asking again. |
| `while NAME`, `while not NAME` | The same, but it's checked on every tick, unless it's inside a step that's done. When it fails, so does its sequence, whose work is canceled. |
| `sequence` | Runs its children in order, and fails when one fails. Once she has left it, it begins again from its first step. |
| `job` | A sequence that keeps its place when she leaves it, and goes on from there. See [Jobs](#jobs). |
| `fallback` | Runs the first child that doesn't fail, so put the most urgent first. The earlier ones are looked at again on every tick. It succeeds when one succeeds. |
| `parallel all` | Runs its children together. It succeeds when all have, and fails as soon as one fails. |
| `parallel race` | Runs its children together, and ends as the first one to end does. A condition ends at once, so put it in a sequence around the race. |

When a group ends, whatever still runs in it is canceled. If it's a sequence's step or a parallel branch
that has succeeded, or a fallback's branch that has failed, that comes first. So the next step or branch
finds the bucket already put down. When the whole tree ends, the next tick begins it again. Work that was
interrupted begins again from its first step, unless it's a job.

That has a limit. Work in two parallel branches can end at the same look at the tree, where what one
held is why the other ended. Nothing shows which was the cause, so both count as ended, and she may skip
a step or give up a job for a bucket that she then puts down.

A branch that has failed isn't simply tried again, since that would interrupt the work below it on
every tick. It's tried again, from its first step, when it could go differently with the conditions
as they now stand, supposing that its actions end as they did. So put conditions in front of the
actions that need them. With `if bucket is free` before `do carry water`, the baker tries as soon as
the bucket is put down. It forgets how an action ended once the conditions stop leading to it, so a
bucket spilled at one fire doesn't keep her from the next.

That has a limit too, in a parallel group whose own cancels make a false `while` true again. A failure
that she finds together with the false `while` is forgotten, whichever line that's on. But an older one
on a line above the `while` may still count, so write the `while` first.

Any branch of a fallback may be tried again, even its last, from the very tick in which it fails. A failure
with no fallback above it ends the tree.

### Replacing what she has lost
Put the action that gets a thing in a fallback, below the condition that it makes true. If a branch with
these steps fails because she has lost the bucket, she fetches another at once, whether she began with
it or fetched it herself:

    sequence
      fallback
        if has bucket
        do fetch bucket
      while has bucket
      do carry water

When an action's success completes a fallback, she looks at whether an earlier branch of it, with no
action in it, would now pass. If so, she later judges a failed branch as if that one had passed all along,
and forgets how the branches after it ended. The step still stays done, and a job's place and the
explanations still count the success.

- **Otherwise she still supposes that actions end as they did.** With a bare `do fetch bucket`, she
  supposes that it would succeed and the rest fail as before, so she doesn't fetch again. It's the same if
  `has bucket` isn't true just after the fetch.
- **A `while` inside a done step isn't asked again.** So `while has bucket` in place of the `if` wouldn't
  notice the loss. It takes a `while` that's a step of its own, as above, or an action that fails.
- **In a job it takes that `while`,** as a guard, since a failure leaves the job at its place. Stolen flour
  is bought again with these steps:

      job: make bread
        fallback
          if has flour
          do buy flour
        while has flour
        do knead

### Keep trying
Choose `keep trying` when a failure is bad luck and another go may work, as with a spilled bucket. Keep
`do` when a failure means that she should turn to something else.

    fallback
      sequence: fight the fire
        while barn on fire
        while has bucket
        keep trying carry water
      do rest

The failure ends that try, but the line doesn't fail, and nor does any group around it. Steps that are
done stay done, and parallel work carries on. She decides again, and if the line is still wanted, its
action starts again on that tick, before any later line has its turn. Success, interruption and `stop`
are as for `do`. So are explanations, which don't mention the tries that failed.

- **Put a `while` in front for whatever would make trying pointless.** There's no limit on the number of
  tries. Without `while has bucket`, she would go on trying to carry water with nothing to carry it in.
  An `if` won't do, since it isn't asked again.
- **A line gets one new try in a tick.** If that fails as it starts, the next one waits for the next
  tick, so that an action which always fails at once can't hang the game. She takes up nothing less
  urgent meanwhile, and `explain` doesn't list the action until it's running.

### Jobs
Choose a `job` when its steps leave something that lasts, such as flour that's been bought. Keep a
`sequence` when an interruption undoes them, as it does a walk.

    sequence
      while working hours
      do walk to the bakery
      job: make bread
        while not spoiled
        do buy flour
        do knead
        sequence
          do walk to the oven
          do bake

A job's *place* is just after its last step that an action's success helped to complete. It keeps that
when she's interrupted, when a group around it ends, when it fails and when the tree begins again. When
she comes back, the steps before the place stay done, passed `if` lines too, and explanations still give
them as reasons. An `if` that has passed in one of its guards stays passed even after the place.
The other steps after it are done again, though a job in there has its own place. A failed branch is
judged and tried again with each job at its place, and the new try still passes over a fallback's branch
that would fail as it did before.

A job forgets its place, and so does every job inside it, when it succeeds, when a guard is found to
fail, or when the game calls `stop`.

- **Put a walk in a sequence in front of the job,** or in one step with the work that needs it. A walk
  that's a step of its own stays done, and she would knead wherever the fire had left her.
- **A `while` outside a job pauses it, and a guard gives it up.** A *guard* is a step of the job itself
  that's a `while`, or a group with a `while` and no action. Above, the dough waits for the next working
  day, unless it has spoiled. Guards before the place are asked again first when she comes back. One is
  asked only when a decision reaches it, so it misses what comes and goes while the job is paused.
- **A step that always fails holds the job there, until a guard gives it up.** If the flour is stolen,
  she fails to knead at every try, and never buys more. So give a job a guard for whatever would undo
  its earlier steps, and write those as in [Replacing what she has lost](#replacing-what-she-has-lost).

NOTES.md has the finer rules.

## What's proved
All of this holds for any tree and any answers from the callbacks, in each call that returns without an
error. It isn't proved that the library never panics, or that it has enough stack.

A *decision* is one look at the tree, which asks about conditions and picks the actions that she *wants*.
A tick may make several. An action has a *turn* when it's started or continued. A *leftover* is an action
that still runs in a sequence's step or a parallel branch that has succeeded, or in a fallback's branch
that has failed. What's said of a sequence goes for a job too.

**Starting and canceling**
- An action is never started while it's running, and never continued or canceled unless it's running.
  The library never loses track of one, and `stop` cancels each that's left, once.
- Nothing starts until every action that she no longer wants has been canceled. An action is canceled in
  a tick only if a decision there doesn't want it, or finds it left over.
- An action starts only beside actions in other branches of a parallel group. So two steps of a
  sequence, or two branches of a fallback, never run together.
- Every start comes straight after a decision, with no turn or cancel in between. She also decides again
  after a tick's last cancel, unless the tree has ended.
- Every callback gets the villager's own id. `start` and `step` get the name on the action's line.

**A tick**
- A tick ends. If it returns `Running`, some action has had a turn. Otherwise nothing is left running.
- An action has a turn only once each earlier line that she wants has had its own.
- When a tick returns, each action that she wants has had a turn in it, and no other is running. No
  action has more than one turn, or two if it's a `keep trying` and the first one fails.
- A tree that ends stays ended for that tick. A tick begins the tree again only if the last one ended
  it. `stop` forgets where she was.

**Leftovers**
- When a decision finds leftovers, she cancels them and decides again, before any action has a turn and
  before the tick returns. Finding them all is only tested.
- Such a decision begins nothing. It only notes which steps and branches have ended, and may change the
  places of jobs, or which endings she supposes would happen again.

**What she wants,** once no leftovers are found
- A running sequence is at one step, with every earlier step succeeded. A running fallback is at one
  branch, with every earlier branch failed. A running parallel group runs every branch that isn't done.
  She wants just the unfinished actions that this leads to.
- A sequence or a `parallel all` has succeeded only if all of its children have, and failed only if
  one has. A fallback has succeeded only if one has, and failed only if all have. A race has ended
  only as one of its branches did.
- An action counts as succeeded or failed only if the game said so, and a condition only as the game
  answered it. That includes those that a job has kept.
- An action's success completes every group that it finishes, before any condition is asked again.
- Each decision asks again about every `while` that her work depends on, unless it's in a step that's
  done or that a job has kept. A job keeps the steps before its place, and the passed guards after it. A
  group with a `while` and no action never counts as done.
- When a fallback passes over a branch, the conditions that led to its failure have just been asked
  again, unless they're in a job. Its actions aren't run again, so an old success or failure can still be
  what rules it out. That she tries the branch again when she should is only tested.
- A step that's done stays done, unless she leaves its sequence or a branch around it fails.
- When a branch that failed in an earlier decision is tried again, its old successes don't count,
  unless they're in a job. For a branch that's tried again as it fails, that's only tested.

**Jobs.** Where a job's place is, and how long it's kept, are only tested. So it isn't proved that she
goes on from where she left off, but only that:
- No action has a turn while it's in a step before its job's place.
- Beginning the tree again keeps every place. `stop` forgets them all, and a new villager has none.
- `set_aside` finds just the jobs that have a place and aren't under way, in order, and nothing in them
  is running. It makes no callbacks. Turning them into the list that the game gets is only tested.

**Keep trying**
- Such a line never counts as failed, so no group fails and no branch is passed over on its account.
  Its action's failure doesn't itself change where she is, in the tree or in a job.
- If its first turn in a tick fails and she still wants it, it has a second in that tick, before any
  later line has a turn. That she still wants it, when no condition has changed, is only tested.

**Explanations** say `busy`, `finished` or `stuck` as the tree stands, and list just the running
actions.

Villagers can't share progress, because each owns its own and a tree can't be changed. The compiler
checks that.

The claims are at the top of each function in villagers.stet, src/progress.stet and src/jobs.stet. The
terms that they use are defined there, and in src/tree.stet, src/marks.stet, src/changes.stet and
src/world.stet.

## What's only tested
- **Where a job's place is, and when it's forgotten** other than by `stop`. So are that the guards it
  has kept are asked again, that a passed `if` in them stays passed, that the other steps after the place
  are done again, and the list that `set_aside` gives, with its labels, lines and text.
- **Just when a failed branch is tried again.** The proofs show that a branch which is passed over
  has an obstacle, by the latest answers. They don't show that an action's ending is remembered for
  long enough, or forgotten soon enough. So it's only tested that nothing less urgent starts while a
  branch is possible, that an old failure is forgotten once the conditions stop leading to it, that a
  failure is forgotten for a parallel group's false `while` on any line, and that a tick in which nothing
  has changed interrupts nothing.
- **That what she fetched herself is replaced when it's lost.**
- **That every leftover is found,** and so that what ended work holds never makes a villager fail,
  skip a step or lose her place, within the limit above. The same goes for what a decision with leftovers
  leaves inside an ended branch, such as which of its steps are done.
- That if no condition has changed, a `keep trying` line is still wanted after its action fails, and
  nothing is canceled or takes its place.
- That a branch which is tried again as it fails goes back to its first step, that a running action
  carries on if the new try wants it at once, and that a failure with no fallback above it isn't tried
  again.
- Which child decides a parallel group when several end at once, the order of cancels, that a new
  try counts as the newest action, and that a decision asks about a condition only once.
- An explanation's goals, reasons, passed-over branches and wording, and the action's name in an
  explanation or a `cancel`.
- **That a tree is the one that its text describes,** including which lines are `while` or
  `keep trying`. It's only proved to be a well-formed tree.
- That a quiet tick decides once, and that a tick's work grows no faster than the square of a
  parallel group's width.
- Canceling after a callback breaks, calls with too little stack, using one tree from several threads,
  and the village.

Besides examples, random trees run in random worlds. tests/rules.tests and tests/job_rules.tests check
the rules from what the world saw, and tests/model.tests compares every start, step, cancel, explanation
and job set aside with those of a slow, plain model. The model is a second version of the same rules, so
it catches a slip in the code, but not a bad rule. src/progress.tests searches the places that a villager
can reach for one where deciding twice differs from deciding once.

Indexes into a tree are checked at run time, and the order of its nodes when it's loaded.
