# Notes

## Open questions
- **Does interrupted work resume in the middle?** Decided: no. The baker goes back to her work from
  its first step. Canceling gave back her tools and the fire took her elsewhere, so her old place
  can't be trusted. What she had achieved (flour fetched, dough half kneaded) is the world's to
  remember, and a tree skips a step with a condition.
- **When is an urgent branch that failed "possible" again?** Decided: when a condition changes so
  that it could go differently, or when the tree starts over. Trying it on every tick would cancel
  the other work on every tick. So a branch with no conditions, above work that never ends, is
  tried only once.
- **Should a branch be tried again in the same decision in which it fails?** Decided: no, it waits
  for the next decision. That shows when a condition behind one of its finished steps has changed
  meanwhile. The villager starts the work below it, and drops that work on the next tick although
  nothing more has changed. Trying at once would avoid the false start.

## Rules that must always hold
1. **Exactly once.** Every action that begins either finishes or is canceled, exactly once. Nobody
   holds the only bucket forever.
2. **Cancel first.** An action is canceled before its replacement starts.
3. **Switch at once.** When something more urgent becomes possible, the villager switches on that
   tick.
4. **Carry on.** Otherwise the villager carries on, and nothing starts over.
5. **No sharing.** Villagers who share a tree never share progress.
6. **True reasons.** An explanation names just what the villager is doing, and the reasons that
   really decided it.
7. **No hanging.** A tick ends, whatever the tree and the world say.

## Other rules
- Actions get their turns in the order they're written, and are canceled newest first.
- When an action finishes, the villager decides again in the same tick, so the next step starts
  without a pause. Each decision asks about a condition at most once.
- An action gets one turn in a tick. If it's wanted again after that, it starts on the next one.
- An action's success counts before any condition is checked again. A meal that ends the hunger
  completes its sequence, if it's the last step, and doesn't fail that sequence's `while hungry`.
- A step that's done stays done while its sequence runs, and a `while` inside it is no longer checked.
  But a group with a `while` and no action is checked on every tick, which is how to write "or".
  An `if` in such a group stays passed.
- An urgent branch that succeeds completes its fallback. So emergencies belong at the top of a tree,
  since inside a sequence they would stand in for the step that they interrupted.
- An urgent action that fails as it starts has already canceled the work below it, which begins again.
- A tree is at most 100 levels deep, so that a tick can't overflow the game's stack.
- A name can't contain `#`, and a condition's can't begin with the word `not`.
