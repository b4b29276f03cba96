# Reviews

## 2027-01-07, at c2cf10d
One bug, and six cases for the owner. A tree is written on one line, as in NOTES.md. Each case was run
from Rust. A condition is false, and an action keeps running, unless the case says otherwise.

### Bug: she doesn't replace a lost bucket if she fetched it herself
    fallback [sequence [while fire, fallback [if has bucket, do fetch bucket], do carry water], do rest]

**Input.** `fire` is true throughout. Tick 1 starts `fetch bucket`. On tick 2 it succeeds, which makes
`has bucket` true, and `carry water` starts. On tick 3 she loses the bucket: `carry water` fails, and
`has bucket` is false again.

**Right answer.** Tick 3 starts `fetch bucket`. README.md says of this branch: "If this one fails because
she has lost the bucket, she fetches another at once". The owner asked for that in the ticket "She goes
back to kneading for a tick while the barn burns".

**What it did.** Tick 3 starts `rest`, with `couldn't follow line 2: "carry water" failed`, and later
ticks only continue it while the barn burns. She fetches another only if she already had a bucket when
the branch began, and then only for the first one that she loses. She also rests if the last line is
`while has bucket, keep trying carry water`, as README.md advises.

README.md's general rule, "supposing that its actions end as they did", allows this answer. So that rule
and the promise below it can't both stand.

### For the owner to decide
The documents allow each of these, but each could hurt a game.

1. **A finished branch of a `parallel all` keeps the bucket from her.** In
   `parallel all [fallback [if wet, do water], sequence [fallback [if wet, do wait], if bucket is free, do carry]]`,
   `water` holds the bucket, and `wet` becomes true on tick 2. That tick cancels `wait` and `water`, and
   the tree fails with `"bucket is free" was false`. With a `sequence` around the first branch alone, she
   carries. A race that has ended there does the same. Only a sequence's step and a fallback's failed
   branch are promised to let go first, but this is the harm that rule 8 is meant to prevent.
2. **A guard doesn't get stolen flour replaced,** though that's README.md's reason for having one. In
   `fallback [job [do buy, while has flour, do knead], do rest]`, `buy` makes `has flour` true, and it's
   stolen while she kneads. The job is given up, and she rests and doesn't buy again. It takes something
   more urgent, or the end of the tree, to send her back.
3. **One spill keeps a job from every later fire.** In `fallback [job [if fire, do walk, do carry], do rest]`,
   `walk` succeeds and `carry` fails. The fire goes out and another starts, and she rests on. With
   `sequence` in place of `job` she goes, as rule 9 would lead a designer to expect.
4. **`keep trying` can stand about for a tick.** If `carry` fails when it's continued and again as it
   restarts, nothing runs until the next tick. The ticket asks for no limit. This is NOTES.md's open
   question.
5. **A name with `#` isn't refused.** If the game has the actions `ring bell` and `ring bell #2`, the line
   `do ring bell #2` loads, and runs `ring bell`.
6. **A job can pay twice.** In
   `fallback [sequence [while fire, do carry], job [do walk, sequence [do pay, if has flour], do knead]]`,
   `fire` becomes true as `pay` succeeds. After the fire she pays again, though she has the flour.

### What else was tried, with nothing found
- Over a million random trees with jobs and `keep trying`, for 25 ticks each, against checks written for
  this review: actions end once, quiet ticks change nothing, reasons are true, no possible branch is
  passed over, and a job doesn't lose its place or repeat a step. Each tree was also compared with one
  that has an extra group around a line, and one with its fallbacks flattened. The differences that were
  read came from documented retries, or from case 1.
- Callbacks that all return errors or all panic, and one that ticks, stops and explains another villager.
- Trees 100 levels deep, which needed at most 126 KiB of stack, against README.md's 128.
- 2,000 steps, branches or jobs that all start in one tick, which took under 3 s and grew with the square.
- 200,000 villagers on one tree. Memory stayed flat over 3 million ticks, and over a million villagers
  who were dropped or whose callback broke.
- Odd text: mixed indents, bare CRs, colons and keywords in names, and letters outside ASCII.
