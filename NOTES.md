# Notes

## Open questions
None.

## Rules that must always hold
1. **Exactly once.** Every action that begins either finishes or is canceled, exactly once. Nobody
   holds the only bucket forever.
2. **Cancel first.** An action is canceled before its replacement starts.
3. **Switch at once.** When something more urgent becomes possible, the villager switches on that
   tick. A villager never starts less urgent work while something more urgent is possible.
4. **Carry on.** Otherwise the villager carries on, and nothing starts over. If the tree is running
   and no condition has changed since the villager last looked, the next tick cancels nothing, and
   starts only what was waiting for its turn, until an action ends. That's so even straight after a
   failure.
5. **No sharing.** Villagers who share a tree never share progress.
6. **True reasons.** An explanation names just what the villager is doing, and the reasons that
   really decided it.
7. **No hanging.** A tick ends, whatever the tree and the world say.

## Other rules
- Interrupted work begins again from its first step. What it had achieved is the world's to remember,
  and a tree skips a step with a condition.
- A branch that has failed is possible again only when it could go differently, or when the tree
  starts over. So a branch with no conditions, above work that never ends, is tried only once.
- A failed branch forgets how an action ended once the conditions no longer lead to that action, or a
  parallel group ends while the action's part of it is unfinished. If that makes the branch possible,
  it's tried on that tick.
- When a branch is tried again on the tick in which it fails, an action that's still running in it
  carries on if the new try wants it at once. The others are canceled first.
- Actions get their turns in the order they're written, and are canceled newest first.
- When an action finishes, the villager decides again in the same tick, so the next step starts
  without a pause. Each decision asks about a condition at most once.
- An action gets one turn in a tick. If it's wanted again after that, it starts on the next one, and
  no less urgent work starts meanwhile.
- An action's success counts before any condition is checked again. A meal that ends the hunger
  completes its sequence, if it's the last step, and doesn't fail that sequence's `while hungry`.
- A step that's done stays done while its sequence runs, and a `while` inside it is no longer checked.
  But a group with a `while` and no action is checked on every tick, which is how to write "or".
  An `if` in such a group stays passed.
- An urgent branch that succeeds completes its fallback. So emergencies belong at the top of a tree,
  since inside a sequence they would stand in for the step that they interrupted.
- An urgent action that fails as it starts has already canceled the work below it, which begins again.
- A tree is at most 100 levels deep, so that a tick can't overflow the game's stack.
- A name can't contain `#`, and a condition's can't begin with the word `not`.
