# Notes

## Open questions
- **Does interrupted work resume in the middle?** Decided: no. The baker goes back to her work from
  its first step. Canceling gave back her tools and the fire took her elsewhere, so her old place
  can't be trusted. What she had achieved (flour fetched, dough half kneaded) is the world's to
  remember, and a tree skips a step with a condition.
- **When is an urgent branch that failed "possible" again?** Decided: when a condition changes so
  that it could go differently, or when the tree starts over. Trying it on every tick would cancel
  the other work on every tick. So a branch with no conditions, above work that never ends, is
  tried only once.

## Rules that must always hold
1. **Exactly once.** Every action that begins either finishes or is canceled, exactly once. Nobody
   holds the only bucket forever.
2. **Cancel first.** An action is canceled before its replacement starts.
3. **Switch at once.** When something more urgent becomes possible, the villager switches on that
   tick.
4. **Carry on.** Otherwise the villager carries on, and nothing starts over.
5. **No sharing.** Villagers who share a tree never share progress.
6. **True reasons.** An explanation names just what the villager is doing, and the reasons that
   really decided it.
7. **No hanging.** A tick ends, whatever the tree and the world say.
