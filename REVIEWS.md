# Reviews
Nothing below is still open. The ticket "She won't replace a bucket that she fetched herself" mended the
four bugs and the first review's case 1, gave case 2 a way to replace the flour, and settled the rest.

## 2027-01-07, at c2cf10d
One bug, and six cases for the owner. A tree is written on one line, as in NOTES.md. Each case was run
from Rust. A condition is false, and an action keeps running, unless the case says otherwise.

### Bug: she doesn't replace a lost bucket if she fetched it herself
    fallback [sequence [while fire, fallback [if has bucket, do fetch bucket], do carry water], do rest]

**Input.** `fire` is true throughout. Tick 1 starts `fetch bucket`. On tick 2 it succeeds, which makes
`has bucket` true, and `carry water` starts. On tick 3 she loses the bucket: `carry water` fails, and
`has bucket` is false again.

**Right answer.** Tick 3 starts `fetch bucket`. README.md says of this branch: "If this one fails because
she has lost the bucket, she fetches another at once". The owner asked for that in the ticket "She goes
back to kneading for a tick while the barn burns".

**What it did.** Tick 3 starts `rest`, with `couldn't follow line 2: "carry water" failed`, and later
ticks only continue it while the barn burns. She fetches another only if she already had a bucket when
the branch began, and then only for the first one that she loses. She also rests if the last line is
`while has bucket, keep trying carry water`, as README.md advises.

README.md's general rule, "supposing that its actions end as they did", allows this answer. So that rule
and the promise below it can't both stand.

### For the owner to decide
The documents allow each of these, but each could hurt a game.

1. **A finished branch of a `parallel all` keeps the bucket from her.** In
   `parallel all [fallback [if wet, do water], sequence [fallback [if wet, do wait], if bucket is free, do carry]]`,
   `water` holds the bucket, and `wet` becomes true on tick 2. That tick cancels `wait` and `water`, and
   the tree fails with `"bucket is free" was false`. With a `sequence` around the first branch alone, she
   carries. A race that has ended there does the same. Only a sequence's step and a fallback's failed
   branch are promised to let go first, but this is the harm that rule 8 is meant to prevent.
2. **A guard doesn't get stolen flour replaced,** though that's README.md's reason for having one. In
   `fallback [job [do buy, while has flour, do knead], do rest]`, `buy` makes `has flour` true, and it's
   stolen while she kneads. The job is given up, and she rests and doesn't buy again. It takes something
   more urgent, or the end of the tree, to send her back.
3. **One spill keeps a job from every later fire.** In `fallback [job [if fire, do walk, do carry], do rest]`,
   `walk` succeeds and `carry` fails. The fire goes out and another starts, and she rests on. With
   `sequence` in place of `job` she goes, as rule 9 would lead a designer to expect.
4. **`keep trying` can stand about for a tick.** If `carry` fails when it's continued and again as it
   restarts, nothing runs until the next tick. The ticket asks for no limit. This is NOTES.md's open
   question.
5. **A name with `#` isn't refused.** If the game has the actions `ring bell` and `ring bell #2`, the line
   `do ring bell #2` loads, and runs `ring bell`.
6. **A job can pay twice.** In
   `fallback [sequence [while fire, do carry], job [do walk, sequence [do pay, if has flour], do knead]]`,
   `fire` becomes true as `pay` succeeds. After the fire she pays again, though she has the flour.

### What else was tried, with nothing found
- Over a million random trees with jobs and `keep trying`, for 25 ticks each, against checks written for
  this review: actions end once, quiet ticks change nothing, reasons are true, no possible branch is
  passed over, and a job doesn't lose its place or repeat a step. Each tree was also compared with one
  that has an extra group around a line, and one with its fallbacks flattened. The differences that were
  read came from documented retries, or from case 1.
- Callbacks that all return errors or all panic, and one that ticks, stops and explains another villager.
- Trees 100 levels deep, which needed at most 126 KiB of stack, against README.md's 128.
- 2,000 steps, branches or jobs that all start in one tick, which took under 3 s and grew with the square.
- 200,000 villagers on one tree. Memory stayed flat over 3 million ticks, and over a million villagers
  who were dropped or whose callback broke.
- Odd text: mixed indents, bare CRs, colons and keywords in names, and letters outside ASCII.

## 2027-01-07, a second review, at 1b27666
Three small bugs, and five more cases for the owner. Each is written and was run as above.

### Bug 1: a job loses its place over an `if` that had passed in a guard
    fallback [sequence [while fire, do carry], job [do buy, sequence [if order, while fresh], do knead], do rest]

**Input.** `fresh` is true throughout, `order` on tick 1, and `fire` on tick 3. On tick 1 `buy` succeeds
and `knead` starts. She kneads on tick 2 and carries on tick 3, with the job set aside from line 7.

**Right answer.** Tick 4 starts `knead`. NOTES.md says "A passed `if` inside a guard stays passed when its
job resumes", and the owner settled it so in the ticket "Keep trying". She does knead if the guard comes
before `do buy`.

**What it did.** Tick 4 gives the job up and starts `rest`, with `couldn't follow line 5: "order" was false`.
`set_aside` is empty, and at the next order she buys the flour again. With the guard's two lines directly
in the job, she keeps her place.

This guard is just after the place, and README.md's "Everything after it begins afresh" allows the answer.
So that rule and NOTES.md's can't both stand as written.

### Bug 2: the order of a parallel group's lines decides whether she ever tries again
    fallback [parallel all [while not smoky, do bake, do stoke], do rest]
    fallback [parallel all [do bake, do stoke, while not smoky], do rest]

**Input.** Tick 1 starts both actions. On tick 2 `bake` fails, which makes `smoky` true. Canceling `stoke`
makes it false again.

**Right answer.** The same for both trees. README.md says that she forgets how an action ended once the
conditions stop leading to it, and "In a parallel group, that's so whichever line the condition is on".
The owner wrote of such a pair that "A designer can't be expected to see a difference between the two".

**What it did.** With the first tree she starts `stoke` again on tick 2, and `bake` on tick 3. With the
second she starts `rest`, with `couldn't follow line 2: "bake" failed`, and still rests on tick 1,000.

### Bug 3: too little stack doesn't close the handle, though README.md says so
**Input.** Tick `do carry` once, and then again with 100 KiB of stack left.

**Right answer.** By README.md, "A tick with too little to begin closes the handle and cancels nothing".

**What it did.** It returns `TooDeep` with `handles_closed` false, and a later `stop` cancels `carry`. That's
the better behavior, so it's the sentence that seems wrong. A game that believes it drops the villager
without `stop`, and never gets the bucket back.

### For the owner to decide
The documents allow each of these, or could be read to.

1. **A `while` beside a fetch is never asked again.** In
   `sequence [fallback [while has bucket, do fetch], do carry]`, she begins with a bucket and loses it. She
   carries on, `because "has bucket" was true`. README.md says that a `while` is checked on every tick, and
   only its section on proofs and NOTES.md leave out a step that's done.
2. **Whether a pause loses a job depends on the order of lines.** In
   `fallback [parallel all [job [while oven is hot, do buy, do knead], while day], do rest]`, `buy` succeeds
   and night falls. The oven cools and is hot again by morning, and she buys again. With `while day` first,
   she goes back to kneading.
3. **An inner job can be stranded.** In
   `fallback [sequence [while fire, do carry], job [if order, job [do buy, do knead], do bake], do rest]`,
   `buy` succeeds and makes `order` false. After a fire she rests until the next order, with the flour
   bought. Without the inner `job` line she goes back to kneading.
4. **A new try doesn't quite begin afresh.** In
   `fallback [job [do mix, sequence [fallback [do buy, do borrow], if oven is free, do bake]], do rest]`, `mix`
   succeeds, `buy` fails and `borrow` succeeds. When the oven is free, however much later, she borrows again
   without trying to buy. README.md says that what's after the place "begins afresh, even in a new try".
5. **An alarm that comes to nothing can drop an order.** In
   `fallback [sequence [while wolf, do flee], sequence [if order, do bake], do rest]`, she's baking and
   `order` has become false. `flee` fails as it starts, and on that tick she goes from baking to resting.

### What else was tried, with nothing found
- Over three million pairs of random trees that should act alike, for 16 ticks each. One of each pair had
  an unrelated branch beside it, a condition moved or doubled, an idle line added, a group flattened, or a
  `job` that can have no place for a `sequence`. The differences that were read came from documented rules,
  or from bug 2 and cases 2 and 3.
- 100,000 random shapes, each nested up to 96 levels, in search of a slow tick. None took 0.1 s. Another
  19,000 of them needed at most 126 KiB of stack, in a release and in a plain build.
- `stop` during a panic and from a thread-local's destructor, villagers moved between threads in the middle
  of a job, and 12,000 trees loaded and dropped, with flat memory.
- Three million random scraps of text, each loaded or refused with a line that exists.
- Large inputs. A tree of 30,000 lines loads in 0.2 s with 10,000 names of each kind, and in 6 s with
  100,000. `explain` takes 3 s and 1.3 GB for 1,000 running actions below 10,000 branches passed over.
- The sample village with the fire at each time of day. Marta never paid twice for one batch.
