# Notes

## Rules that must always hold
1. **Exactly once.** Every action that begins either finishes or is canceled, exactly once. Nobody
   holds the only bucket forever, provided that the game calls `stop` before it drops a villager.
2. **Cancel first.** An action is canceled before its replacement starts.
3. **Switch at once.** When something more urgent becomes possible, the villager switches on that
   tick. A villager never starts less urgent work while something more urgent is possible.
4. **Carry on.** Otherwise the villager carries on, and nothing starts over. If the tree is running
   and no condition has changed since the villager last looked, the next tick cancels nothing, and
   starts only what was waiting for its turn, until an action ends. That's so even straight after a
   failure.
5. **No sharing.** Villagers who share a tree never share progress.
6. **True reasons.** An explanation names just what the villager is doing, and the reasons that
   really decided it.
7. **No hanging.** A tick ends, whatever the tree and the world say.
8. **Ended work lets go.** What a villager's own ended step, succeeded parallel branch or failed branch
   still holds never makes her fail, skip a step or lose her place. The limit is work in parallel
   branches that ends in one decision. It all counts as ended, even if what one part held is why
   another ended, since nothing shows which was the cause.
9. **No grudges.** A branch is never kept from another try by an action's old failure, once the
   conditions have stopped leading to that action. The limit is a parallel group's `while` that's false
   only until the group's own cancels mend it. Unless an action in the group fails in the same
   decision, she's sure to forget an older failure only if that `while` is the group's first line.
10. **A job keeps its place.** It never repeats a step before its place, and never skips one after it,
    until it has succeeded, been given up or been stopped. Then its next run does every step again.
11. **Set aside means idle.** A job that's set aside has nothing running, and its place belongs to that
    villager alone. Rules 3 and 4 hold for jobs too.
12. **Keep trying.** She never turns to less urgent work just because a `keep trying` action failed.
13. **Fetched is as good as had.** What she fetched herself is replaced when it's lost, just as if she
    had begun with it. That takes a fallback with an earlier branch that has no action, and that would
    pass just after the success. Otherwise she supposes that actions end as they did.

## Other rules
A tree is written here on one line, with a group's children in brackets.
- Interrupted work begins again from its first step, unless it's a job. Wherever a rule here begins a
  branch again or afresh, each job in it is taken from its place.
- A branch that has failed is possible again only when it could go differently, or when the tree
  starts over. So a branch with no conditions, above work that never ends, is tried only once,
  unless a more urgent branch interrupts.
- After an interruption, the failed branches below it get another try. In
  `fallback [sequence [while wolf, do flee], do eat, do knead]`, a failed `eat` is tried again after
  each wolf.
- A parallel group that fails forgets the failures in its unfinished branches. So a new try attempts
  them again, and cancels the action that had taken their place.
- A failed branch forgets how an action ended once the conditions no longer lead to that action, or a
  parallel group ends while the action's part of it is unfinished. If that makes the branch possible,
  it's tried on that tick.
- In `fallback [parallel all [fallback [do mix, if hot], do stoke, while not smoky], do rest]`, say that
  `mix` fails while it's `hot`. Later it's cold, and smoke comes that clears when `stoke` is canceled. She
  rests until it's `hot` again, but with the `while` first she mixes. That's the limit of rule 9.
- Whether a success has made an earlier branch pass is asked once, in the next decision, even if she's
  called away in it. The losers of a race that the success has won are canceled first. If several
  branches would pass, the first one counts.
- When a parallel group of either kind, begun afresh, would end on its conditions alone, before any
  action started, the conditions don't lead to its actions, whichever line comes first.
- If the decision that finds an action's failure would also find a `while` false, and that would end a
  parallel group around the action if it were begun afresh, the failure is forgotten. That's so
  whichever line the `while` is on, even if the cancels then mend it. If the group ends, so are the other
  endings outside that `while`'s branch, except those that a job has kept. An `if` that has passed, or a
  `while` in a step that's done, doesn't count. The failure still fails its groups, and ends the tree if
  there's no fallback above it.
- Whatever still runs in a sequence's step or a parallel branch that has succeeded, or in a fallback's
  branch that has failed, is canceled first, however deep in it. Only then does the group go on, or
  the fallback choose another branch or fail. It does so on that tick, by the conditions as those
  cancels left them. The step or parallel branch stays done, and so does each group that it completes.
- Work that hasn't ended is never canceled just to see what that would free. A step or branch ends
  when a decision reaches it and finds so. One that's interrupted from above hasn't ended. What one
  decision finds to have ended in parallel branches is canceled together, and nothing else that it
  found counts, not even that the parallel group fails.
- When a branch is tried again on the tick in which it fails, an action that's still running in it
  carries on if the new try wants it at once. The others are canceled first, and the new try is
  judged again by the conditions as that leaves them.
- Actions get their turns in the order they're written. Those that are canceled together go newest
  first, but the ones in an ended step or branch may go before others in the tick.
- When an action finishes, the villager decides again in the same tick, so the next step starts
  without a pause. Each decision asks about a condition at most once.
- The villager also decides again after canceling anything, unless the tree has ended, and before a
  start that follows another action's turn. So she can take the bucket that she has just put down.
  If the cancel removed its own reason, the canceled work begins again. Any other change that a
  running action makes is noticed on the next tick.
- An action gets one turn in a tick, and a second if it's a `keep trying` and the first one fails. If
  it's wanted again after that, it starts on the next tick, and no less urgent work starts meanwhile.
- A `keep trying` action takes its second turn whenever its line is wanted in that tick, before any later
  line has a turn. That's so even if something more urgent has come and gone since the failure.
- A new try counts as the newest running action, in explanations and in the order of cancels. While it
  waits for the next tick, it isn't listed or canceled, and its job isn't set aside.
- An action's success counts before any condition is checked again. A meal that ends the hunger
  completes its sequence, if it's the last step, and doesn't fail that sequence's `while hungry`.
- A step that's done stays done while its sequence runs, and a `while` inside it is no longer checked.
  But a group with a `while` and no action is checked on every tick, which is how to write "or".
- A passed `if` in an "or" is forgotten once its branch fails or an earlier line takes over. With
  `fallback [while fire, if wolf]` in front of `do flee`, she flees on after the wolf has gone, but
  stops if a fire then comes and goes.
- An `if` that has passed stays passed, even if the cancel that it causes, or a parallel start, makes
  it false.
- If several branches of a race end in one decision, the first one written decides it.
- An urgent branch that succeeds completes its fallback. So emergencies belong at the top of a tree,
  since inside a sequence they would stand in for the step that they interrupted.
- An urgent action that fails as it starts has already canceled the work below it, which begins again.
- An action's success helped to complete a step if it's among the reasons that an explanation gives for
  that step. One in a branch that went on to fail, or that lost a race, didn't help.
- A step that ends with a condition isn't complete until a decision has passed that condition. If she's
  called away just as its action succeeds, the whole step is done again.
- While a job has a place, a passed `if` inside a guard stays passed, on either side of the place,
  unless an "or" forgets it. So `job [do buy, sequence [if order, while fresh], do knead]` is given up
  only by `fresh`, once she has passed the guard. Looking at whether a failed branch could go
  differently doesn't count as passing it for the first time.
- `set_aside` lists an inner job whose outer step was completed without it, until the outer job forgets
  its place, though she can't go back to it.
- A guard gives a job up whether it's before or after the place. A job with no place of its own still
  makes the jobs inside it forget, when it succeeds or is given up.
- A failed branch whose job has just forgotten its place is looked at again on that tick, from the job's
  first step. The actions that the job had kept are supposed to end as they did, apart from rule 13.
- Looking at whether a failed branch could go differently can give a job up, but never completes a job
  or moves its place on. That includes looking at whether a parallel group's conditions alone end it.
- When a parallel group fails, that decision still reaches its other branches that are under way. So a
  job in one of them can finish a step, succeed or be given up, whichever line comes first.
- Once that group has failed, a look at it stops at the first line that ends it. So a job that's paused by
  a `while` on a later line can still be given up by its guard, and one paused by an earlier line can't.
- An `if` before a job's place is never asked again, so it can't make her forget a failure. In
  `job [if fire, do walk, do carry]`, a failed `carry` isn't tried again just for a new fire.
- An inner job's place gives the outer job none. So an `if` in front of the inner job is asked again,
  and can keep her from it.
- A new try passes over a fallback's branch that would still fail, even after a job's place.
- A decision that finds an ended step or branch still at work gives up only the jobs inside it.
  Those stay given up, even if the cancels mend their guards. Any other guard counts only if it still
  fails after the cancels.
- The game has to call `stop`, and there's no wrapper that does so. A villager who is dropped cancels
  nothing.
- A tree is at most 100 levels deep, so that a tick can't overflow the game's stack.
- A name can't contain `#`, so `do ring bell #2` runs `ring bell`. A condition's can't begin with the word
  `not`.
