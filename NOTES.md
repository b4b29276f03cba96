# Notes

## Rules that must always hold
1. **Exactly once.** Every action that begins either finishes or is canceled, exactly once. Nobody
   holds the only bucket forever, provided that the game calls `stop` before it drops a villager.
2. **Cancel first.** An action is canceled before its replacement starts.
3. **Switch at once.** When something more urgent becomes possible, the villager switches on that
   tick. A villager never starts less urgent work while something more urgent is possible.
4. **Carry on.** Otherwise the villager carries on, and nothing starts over. If the tree is running
   and no condition has changed since the villager last looked, the next tick cancels nothing, and
   starts only what was waiting for its turn, until an action ends. That's so even straight after a
   failure.
5. **No sharing.** Villagers who share a tree never share progress.
6. **True reasons.** An explanation names just what the villager is doing, and the reasons that
   really decided it.
7. **No hanging.** A tick ends, whatever the tree and the world say.
8. **Ended work lets go.** What a villager's own ended step, succeeded parallel branch or failed branch
   still holds never makes her fail, skip a step or lose her place. The limit is work in parallel
   branches that ends in one decision. It all counts as ended, even if what one part held is why
   another ended, since nothing shows which was the cause.
9. **No grudges.** A branch is never kept from another try by an action's old failure, once the
   conditions have stopped leading to that action. The limit is a parallel group's `while` that's false
   only until the group's own cancels mend it. Unless an action in the group fails in the same
   decision, an older failure on a line above that `while` may still count. So in
   `fallback [parallel all [fallback [do mix, if hot], do stoke, while not smoky], do rest]`, a `mix`
   that failed while it was `hot` isn't tried again for smoke that clears when `stoke` is canceled.
   With the `while` first, it is.
10. **A job keeps its place.** It never repeats a step before its place, and never skips one after it,
    until it has succeeded, been given up or been stopped. Then its next run does every step again.
11. **Set aside means idle.** A job that's set aside has nothing running, and its place belongs to that
    villager alone. Rules 3 and 4 hold for jobs too.
12. **Keep trying.** She never turns to less urgent work just because a `keep trying` action failed.
13. **Fetched is as good as had.** What she fetched herself is replaced when it's lost, just as if she
    had begun with it. That takes a fallback with an earlier branch that has no action, and that would
    pass just after the success. Otherwise she supposes that actions end as they did.
14. **Enough stack.** If a call is left the stack that README.md asks for, no tree that loads runs out
    of it, in a debug or a release build. That's one figure, of 256 KiB at most, and it has at least a
    tenth to spare. It doesn't cover what the game's own callbacks use.

## Other rules
These add to README.md. A tree is written here on one line, with a group's children in brackets. A
*decision* is one look at the tree, and an action has a *turn* when it's started or continued. A branch
that's begun *afresh* starts from its first step, but with each job in it at its place.

### A tick
- **She decides again** in the same tick after an action ends, after a cancel unless the tree has ended,
  and before a start that follows another action's turn. So the next step starts without a pause, and
  can take the bucket that she has just put down. Any other change that a running action makes is
  noticed on the next tick. Each decision asks about a condition at most once.
- **An action gets one turn in a tick,** in the order that the lines are written. If it's wanted again,
  it starts on the next tick, and no less urgent work starts meanwhile. A `keep trying` line whose first
  turn fails has its second whenever it's wanted in that tick, even if something more urgent has come
  and gone.
- **Cancels go newest first,** but those in an ended step or branch may go before others in the tick. A
  new try of a `keep trying` line is the newest action, in explanations too. While it waits for the next
  tick, there's nothing to cancel, and its job isn't set aside.
- **A cancel isn't taken back.** If it removes its own reason, or the urgent action fails as it starts,
  the canceled work begins again.

### Steps and conditions
- **An action's success counts before any condition is checked again.** A meal that ends the hunger
  completes its sequence, if it's the last step, and doesn't fail that sequence's `while hungry`.
- **A group with a `while` and no action is never done.** It's checked on every tick, which is how to
  write "or". Any other step that's done stays done while its sequence runs.
- **An `if` that has passed stays passed,** even if the cancel that it causes, or a parallel start,
  makes it false. In an "or", it's forgotten once its branch fails or an earlier line takes over. With
  `fallback [while fire, if wolf]` in front of `do flee`, she flees on after the wolf has gone, but
  stops if a fire then comes and goes.
- **An urgent branch that succeeds completes its fallback.** So emergencies belong at the top of a tree,
  since inside a sequence they would stand in for the step that they interrupted.
- **If several branches of a race end in one decision,** the first one written decides it.

### Ended work
- **A step or branch ends when a decision reaches it and finds so.** One that's interrupted from above
  hasn't ended, and work that hasn't ended is never canceled just to see what that would free.
- **All that still runs in it is canceled first,** however deep, together with any that the decision
  found ended in parallel branches. She then goes on in that tick, by the conditions as the cancels left
  them. A step or parallel branch that had succeeded stays done, as does each group that it completed,
  and a job that was given up inside the ended work stays given up. Nothing else that the decision found
  counts, not even that a parallel group or another job's guard fails.
- **If a branch is tried again on the tick in which it fails,** an action that the new try wants at once
  carries on. The others are canceled first, and the new try is judged again after that.

### Failed branches
- **A failed branch gets another try** only when it could go differently, when a more urgent branch has
  interrupted, or when the tree starts over. In
  `fallback [sequence [while wolf, do flee], do eat, do knead]`, a failed `eat` is tried again after
  each wolf, and otherwise not until the kneading ends.
- **She forgets how an action ended** in these cases. If that makes a failed branch possible, it's tried
  on that tick, and the work that had taken its place is canceled.
  - The conditions no longer lead to the action. They lead to none in a parallel group of either kind
    that, begun afresh, would end before any action started, whichever line comes first. An `if` before
    a job's place isn't asked, so in `job [if fire, do walk, do carry]` a failed `carry` isn't tried
    again just for a new fire.
  - A parallel group ends while the action's branch of it is unfinished.
  - The decision that finds the action's failure would also find a `while` false, and that would end a
    parallel group around the action if it were begun afresh. That's so whichever line the `while` is
    on, even if the cancels then mend it. If the group ends, she also forgets its other endings outside
    that `while`'s branch, except those that a job has kept. An `if` that has passed, or a `while` in a
    step that's done, doesn't count. The failure still fails its groups, and ends the tree if there's no
    fallback above it.
  - A success has made an earlier branch pass, as in rule 13. That's asked once, in the next decision,
    even if she's called away in it, and after the losers of a race that the success won are canceled.
    If several branches would pass, the first one counts.

### Jobs
- **A success helps to complete a step** if it's among the reasons that an explanation gives for that
  step. One in a branch that went on to fail, or that lost a race, didn't help. A step that ends with a
  condition isn't complete until a decision has passed that condition, so if she's called away just as
  its action succeeds, the whole step is done again.
- **A guard gives its job up from either side of the place.** While there's a place, an `if` that she
  has passed inside a guard stays passed, unless an "or" forgets it. So once she has passed its guard,
  `job [do buy, sequence [if order, while fresh], do knead]` is given up only by `fresh`.
- **An inner job's place gives the outer job none.** So an `if` in front of the inner job is asked
  again, and can keep her from it. The inner job still forgets its place when the outer one succeeds or
  is given up. Until then `set_aside` lists it, even if its step was completed without it and she can't
  go back.
- **Looking at whether a failed branch could go differently can give a job up,** and so can looking at
  whether a parallel group's conditions alone end it. Such a look never completes a job, moves its place
  on or counts as passing a guard for the first time.
- **A failed branch whose job has just forgotten its place is looked at again** on that tick, from the
  job's first step. The actions that the job had kept are supposed to end as they did, apart from rule
  13.
- **The decision in which a parallel group fails reaches all its branches that are under way.** So a job
  in one can finish a step, succeed or be given up, whichever line comes first. Later looks stop at the
  first line that ends the group. So a job that's paused by a `while` on a later line can still be given
  up by its guard, and one paused by an earlier line can't.
