# Villager behavior trees

This library runs the villagers of a game that's written in Rust. A designer writes what a villager
does as a *behavior tree*, which is an outline of actions and conditions with the most urgent first. On
each *tick* of the game, the library calls back to check conditions and to start, continue or cancel
actions. It interrupts a villager when something more urgent comes up, and can say why she's doing what
she's doing. The world, movement and clock stay in Rust.

## Running it
From this folder, build the library as the crate `stet_villagers`, and run the example:

    stet release villagers.stet --lib rust -o dist/rust
    cargo run --manifest-path hosts/rust/Cargo.toml --example baker

In the example, a baker drops her kneading when the barn catches fire:

```rust
use stet_villagers::{parse_tree, stet::BoxError, Action, Status, Villager, Vocabulary, World};

const BAKER: &str = "
fallback
  sequence: fight the fire
    while barn on fire
    parallel race
      do carry water
      do shout
  do knead
";

struct Game {
    fire: bool,
}

impl World for Game {
    fn check(&mut self, _villager: i64, condition: String) -> Result<bool, BoxError> {
        Ok(condition == "barn on fire" && self.fire)
    }
    fn start(&mut self, _villager: i64, action: Action) -> Result<Status, BoxError> {
        println!("start {}", action.name);
        Ok(Status::Running)
    }
    fn step(&mut self, _villager: i64, _action: Action) -> Result<Status, BoxError> {
        Ok(Status::Running) // Or Succeeded, or Failed.
    }
    fn cancel(&mut self, _villager: i64, action: Action) -> Result<(), BoxError> {
        println!("cancel {}", action.name);
        Ok(())
    }
}

fn main() -> Result<(), BoxError> {
    let vocabulary = Vocabulary {
        conditions: vec!["barn on fire".into()],
        actions: vec!["carry water".into(), "shout".into(), "knead".into()],
    };
    let tree = parse_tree(BAKER, &vocabulary)?; // A misspelled name is refused here, with its line.
    let mut baker = Villager::new(1, &tree)?; // Any number of villagers can share the tree.

    let mut game = Game { fire: false };
    baker.tick(&mut game)?;
    game.fire = true;
    baker.tick(&mut game)?;
    println!("{}", baker.explain()?);
    baker.stop(&mut game)?;
    Ok(())
}
```

It prints:

```text
start knead
cancel knead
start carry water
start shout
carry water, to fight the fire
  because "barn on fire" was true
shout, to fight the fire
  because "barn on fire" was true
cancel shout
cancel carry water
```

Without `--example baker`, the same command prints the [diary](hosts/rust/diary.txt) of a day in a small
village. To use the library in your own game, add `stet_villagers = { path = "dist/rust" }` to its
dependencies.

## Calling it from a game
- **Call `stop` before you drop a villager.** A drop can't call back, so it cancels nothing.
- An action ends when `start` or `step` answers `Succeeded` or `Failed`, or else when it's canceled.
  Give back what it holds in both cases. `action.id` tells apart two lines with the same name. Each
  try of a `keep trying` line is an action of its own, with that line's id.
- If a callback returns `Err` or panics, the villager's running actions are canceled and its handle
  is closed, so make a new one. A `start` that breaks hasn't begun, and isn't canceled.
- Leave a call 192 KiB of stack. That's enough for any call on any tree that loads, in a debug or a
  release build, with at least a tenth to spare. Callbacks run on the same stack, so add what yours use.
- A call with too little stack to begin returns `TooDeep` and makes no callback. The handle stays open
  and her actions stay running, so tick again or call `stop` with more stack. A tick that runs out
  partway cancels them and closes the handle. The error's `handles_closed` says which it was.
- `check` may be asked the same thing several times in a tick, since she looks at the tree again after
  an action ends or is canceled, and between parallel starts. Each look takes time in proportion to the
  tree, though a line in a failed branch may count again for each group around it. So a tick in which a
  whole parallel group starts can take time in proportion to the square of its width.
- `explain` gives data as well as text: each running action, its goals, the conditions and steps that
  led to it, and what ruled out each more urgent branch.
- `set_aside` lists the [jobs](#jobs) that she has left partway, in the order they're written. Each
  has its `label`, its `line`, and the `next_line` that it will go on from, and prints as
  `make bread, from line 9`. Like `explain`, it makes no callbacks.

## Writing a tree
Each line is an action, a condition or a group, with a group's children indented below it. The children
of a sequence or a job are its *steps*, and those of other groups are *branches*. `#` begins a comment.
A group can have a label for explanations, which reads best as a verb, as in `sequence: bake bread`.

A name can't contain `#`, so `do ring bell #2` runs `ring bell`, and a condition's name can't begin with
the word `not`. A tree is at most 100 levels deep, so that a tick can't overflow the game's stack.

| Line | What it does |
|-|-|
| `do NAME` | Runs an action. |
| `keep trying NAME` | The same, but when the action fails she starts it again. See [Keep trying](#keep-trying). |
| `if NAME`, `if not NAME` | Succeeds or fails at once. Once it has passed, its branch runs on without asking again. |
| `while NAME`, `while not NAME` | The same, but it's checked on every tick, unless it's inside a step that's done. When it fails, so does its sequence, whose work is canceled. |
| `sequence` | Runs its children in order, and fails when one fails. Once she has left it, it begins again from its first step. |
| `job` | A sequence that keeps its place when she leaves it, and goes on from there. See [Jobs](#jobs). |
| `fallback` | Runs the first child that doesn't fail, so put the most urgent first. The earlier ones are looked at again on every tick. It succeeds when one succeeds. |
| `parallel all` | Runs its children together. It succeeds when all have, and fails as soon as one fails. |
| `parallel race` | Runs its children together, and ends as the first one to end does. A condition ends at once, so put it in a sequence around the race. |

### When work ends
When a group ends, whatever still runs in it is canceled. If it's a sequence's step or a parallel branch
that has succeeded, or a fallback's branch that has failed, that comes first. So the next step or branch
finds the bucket already put down. When the whole tree ends, the next tick begins it again. Work that
was interrupted begins again from its first step, unless it's a job.

That has a limit. Work in two parallel branches can end at the same look at the tree, where what one
held is why the other ended. Nothing shows which was the cause, so both count as ended, and she may skip
a step or give up a job for a bucket that she then puts down.

### When a branch fails
A branch that has failed isn't simply tried again, since that would interrupt the work below it on
every tick. It's tried again, from its first step, when it could go differently with the conditions
as they now stand, supposing that its actions end as they did. So put conditions in front of the
actions that need them. With `if bucket is free` before `do carry water`, the baker tries as soon as
the bucket is put down. She forgets how an action ended once the conditions stop leading to it, so a
bucket spilled at one fire doesn't keep her from the next.

That has a limit, in a parallel group whose own cancels make a false `while` true again. A failure
that she finds together with the false `while` is forgotten, whichever line that's on. But an older one
on a line above the `while` may still count, so write the `while` first.

Any branch of a fallback may be tried again, even its last, from the very tick in which it fails. A
failure with no fallback above it ends the tree.

### Replacing what she has lost
Put the action that gets a thing in a fallback, below the condition that it makes true. If a branch with
these steps fails because she has lost the bucket, she fetches another at once, whether she began with
it or fetched it herself:

    sequence
      fallback
        if has bucket
        do fetch bucket
      while has bucket
      do carry water

When an action's success completes a fallback, she looks at whether an earlier branch of it, with no
action in it, would now pass. If so, she later judges a failed branch as if that one had passed all
along, and forgets how the branches after it ended. The step still stays done, and a job's place and the
explanations still count the success.

- **Otherwise she still supposes that actions end as they did.** With a bare `do fetch bucket`, she
  supposes that it would succeed and the rest fail as before, so she doesn't fetch again. It's the same
  if `has bucket` isn't true just after the fetch.
- **A `while` inside a done step isn't asked again.** So `while has bucket` in place of the `if`
  wouldn't notice the loss. It takes a `while` that's a step of its own, as above, or an action that
  fails.
- **In a job it takes that `while`,** as a guard, since a failure leaves the job at its place. Stolen
  flour is bought again with these steps:

      job: make bread
        fallback
          if has flour
          do buy flour
        while has flour
        do knead

### Keep trying
Choose `keep trying` when a failure is bad luck and another go may work, as with a spilled bucket. Keep
`do` when a failure means that she should turn to something else.

    fallback
      sequence: fight the fire
        while barn on fire
        while has bucket
        keep trying carry water
      do rest

The failure ends that try, but the line doesn't fail, and nor does any group around it. Steps that are
done stay done, and parallel work carries on. She looks at the tree again, and if the line is still
wanted, its action starts again on that tick, before any later line has its turn. Success, interruption
and `stop` are as for `do`. So are explanations, which don't mention the tries that failed.

- **Put a `while` in front for whatever would make trying pointless.** There's no limit on the number of
  tries. Without `while has bucket`, she would go on trying to carry water with nothing to carry it in.
  An `if` won't do, since it isn't asked again.
- **A line gets one new try in a tick.** If that fails as it starts, the next one waits for the next
  tick, so that an action which always fails at once can't hang the game. She takes up nothing less
  urgent meanwhile, and `explain` doesn't list the action until it's running.

### Jobs
Choose a `job` when its steps leave something that lasts, such as flour that's been bought. Keep a
`sequence` when an interruption undoes them, as it does a walk.

    sequence
      while working hours
      do walk to the bakery
      job: make bread
        while not spoiled
        do buy flour
        do knead
        sequence
          do walk to the oven
          do bake

A job's *place* is just after its last step that an action's success helped to complete. It keeps that
when she's interrupted, when a group around it ends, when it fails and when the tree begins again. When
she comes back, the steps before the place stay done, passed `if` lines too, and explanations still give
them as reasons. An `if` that has passed in one of its guards stays passed even after the place.
The other steps after it are done again, though a job in there has its own place. A failed branch is
judged and tried again with each job at its place, and the new try still passes over a fallback's branch
that would fail as it did before.

A job forgets its place, and so does every job inside it, when it succeeds, when a guard is found to
fail, or when the game calls `stop`.

- **Put a walk in a sequence in front of the job,** or in one step with the work that needs it. A walk
  that's a step of its own stays done, and she would knead wherever the fire had left her.
- **A `while` outside a job pauses it, and a guard gives it up.** A *guard* is a step of the job itself
  that's a `while`, or a group with a `while` and no action. Above, the dough waits for the next working
  day, unless it has spoiled. Guards before the place are asked again first when she comes back. One is
  asked only when a look at the tree reaches it, so it misses what comes and goes while the job is
  paused.
- **A step that always fails holds the job there, until a guard gives it up.** If the flour is stolen,
  she fails to knead at every try, and never buys more. So give a job a guard for whatever would undo
  its earlier steps, and write those as in [Replacing what she has lost](#replacing-what-she-has-lost).

[NOTES.md](NOTES.md) has the finer rules.

## What's proved, and what's only tested
The compiler proves these for any tree and any answers from the game, in each call that returns without
an error:
- An action is never started while it's running, and never continued or canceled unless it is. `stop`
  cancels each one that's left, once.
- An action is canceled before its replacement starts. Two steps of a sequence, or two branches of a
  fallback, never run together.
- A step runs only once the earlier steps have succeeded, and a fallback's branch only once the earlier
  ones have failed. An action or a condition counts as succeeded or failed only if the game said so.
- Each start comes straight after a new look at the tree. That look asks about every `while` that her
  work depends on, except in a step that's done or that a job has kept.
- A tick ends, as long as the callbacks do. If the tree has ended, nothing is left running.
- A `keep trying` line never counts as failed, and no step before a job's place is run.
- An explanation lists just the running actions.
- Each callback gets the villager's own id, and villagers can't share progress.

The rest of this page should be taken as only tested. Above all, that includes:
- when a failed branch is tried again, and so that nothing more urgent is ever passed over
- that a tick in which nothing has changed interrupts nothing
- where a job's place is, when it's forgotten, and what `set_aside` says of it
- that all ended work is canceled before she goes on, and that she replaces what she has lost
- the reasons in an explanation, the order of cancels, and that a tree is read as its text describes
- what happens when a callback breaks, when the stack is too small, and on several threads
- that the stack which this page asks for is enough. Trees of 100 levels are run with nine tenths of it,
  in both builds, on x86-64 Linux.

It isn't proved that the library never panics, or how long a tick takes.

Besides examples, the tests run random trees in random worlds. They check the rules in NOTES.md from
what the game saw, and compare every action and explanation with those of a slow, plain model. The model
follows the same rules, so it catches a slip in the code, but not a bad rule.

To check a change, run `stet prove --thorough` and then `stet test --thorough --scripts`. The proofs'
exact terms, and some finer points that they cover, are in the claims in villagers.stet,
src/progress.stet and src/progress/decision.stet.
