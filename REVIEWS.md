# Reviews
The bugs below are fixed, and the owner has settled the questions. NOTES.md and README.md have today's rules.

## 2027-01-09, at 4d324c9
No wrong answer, lost second or unexpected panic was found. One of README.md's examples didn't compile for a user.

### What was tried
- A separate project added the package, and made about 3.6 million calls, each compared with a model in Python that uses exact whole numbers, and 70 digits for energies. All agreed, with AVX-512, with only AVX2 and in a development build. ARM wasn't tried.
- Those calls covered making, merging in stages, adding, regrouping and every query, and checked `==` with the histogram made from each result's start, width and counts. The inputs were at the edges of each counter size, of packing and of a parallel chunk, with levels and origins at ±10^18, totals and periods up to 2^64 − 1, ties, a total added to itself, a limit or origin that changes midway, and every refusal.
- A million reports took under 0.4 s to merge at limits from 2 up, with and without one far from the rest. A report of 200 million buckets took under 3 s to merge, regroup or average.
- Each statement in README.md's "What's proved" was read against its claims. `stet prove --list-claims` names only u8 and u16 for making a histogram, but `stet prove` caught a slip that was planted for u32, and one for u64.

### Bugs
1. **README.md's example of bands doesn't compile in a user's project.** Add the package with `stet add DIR festival/levels`, as README.md says, and run that example as it's written. It should print the two lines below it, and the other two examples do print theirs. It stopped with "unknown-module: `levels` isn't a standard library module or a package". This is only in README.md, and is corrected with this review's other changes to it.

### For the owner to decide
Each of these was seen, and none breaks a rule in NOTES.md.

1. **Should the allowance warn about monitors that ran at the same time?** It takes the reports' total as the time that has passed. With 10 units to a decibel, a limit of 1000 and a period of 900 s, (900, 5, [300]) gives a safe level of 1015. Two monitors that both report those same five minutes give 1044, and so would one report that's sent twice. The ten minutes that really remain, spent at 1044, give an Leq of 1027 to 1029, which breaks the licence. The ticket asked for this sum, but README.md's example passes reports "from two kinds of monitor", and nothing said that they mustn't overlap.
2. **Should ordinary 2 dB reports be refused in 5 dB bands?** (900, 20, [300, 900, 1500, 700, 200]) in bands of 50 fails with `:splits_a_bucket(950)`. The ticket would have each bucket go to the band in which it starts. This is the first open question in NOTES.md, and refusing keeps the bounds true.
3. **Should one stray report be able to stop the program?** Merging (900, 1, [60]) and (10^13, 1, [1]) at a limit of `Int.max_value()` ran out of memory. With the second at 10^18 − 1, it panicked. README.md warns of both, and rule 8 allows them.
4. **Should the size limit also bound a merge's working memory?** README.md calls it the memory budget, but a merge of long reports can need far more than its result. Five reports that cover the levels 0 to 16,000,000 with counts of 1, at widths of 1, 2, 4, 8 and 16, and a count of 2^40 at each of those widths, take 35 MB. Merging them at a limit of 1,000,000 gave an 8 MB result, and peaked at 330 MB.
5. **Should `add` be quick for reports of more than 254 seconds, such as five minutes?** At a limit of 1,000,000, one stray report at level 999,000 makes a total of 998,101 buckets. Adding 100,000 reports near level 900 then took 3 ms if each had 254 seconds, and 39 s if each had 255. One `merge` of them took 2 ms. README.md warns of this, and at a limit of 1,024 the adds took 34 ms.

## 2027-01-09, at 7dd0779
One bug was found: a user's program that calls `in_bands` can't be released. No wrong answer, lost second or unexpected panic was found.

### What was tried
This review kept to what the one above left out.

- **Shipping.** Fresh projects added the package and ran `stet release`. README.md's first two examples passed, and so did a program that makes every call but `in_bands`. The bands example failed (bug 1).
- **Other targets.** A program made about 130,000 calls in chains, so that merges, running totals and bands were each other's inputs. Its levels were around 0, ±2^23, 2^31, ±2^53 and 2^59. All agreed with a new model in Python, and the output was the same byte for byte natively, with `--min`, as JavaScript and as Wasm. A shorter run in a release build, without `in_bands`, agreed too. ARM is still untried, as the toolchain here has no runtime for it.
- **Several callers.** Eight merges of 50,000 reports ran at once in tasks, in a parallel loop and in isolated tasks, and eight tasks added to one shared total. A merge of a million reports ran in a canceled task, and again after ten others were stopped midway by a CPU limit. All gave the same buckets as a plain call.
- **Other ways to hold a histogram.** It worked as a constant, in a `Frozen` and as a Set's key, and with counts of a ranged type. Editing a copy left the original alone.
- **Time and memory.** 225 merges of 300,000 one-bucket reports, with different counts, spreads, widths and limits, each took under 20 ms. A million `add`s with a level that keeps rising took 0.3 s. Memory stayed under 17 MB through ten million adds and regroupings, of which six million were refused.

### Bugs
1. **A program that calls `in_bands` can't be released.** Make a project with `stet new DIR tool`, and remove its sample's rules and tests. Add the package with `stet add DIR festival/levels`, put README.md's bands example in src/main.stet, and run `stet check --fix` and then `stet release`.
   - **The right answer:** it should write out/main, as it does for README.md's other two examples. SPEC.md asks for a package that other programs import, `in_bands` is a documented call, and a release is how a Stet program ships.
   - **What it did:** it exited with 1, and built nothing. It said "release: FAILED: 2 claims aren't proved (deps/festival.levels/adding.stet:9, deps/festival.levels/grid.stet:78)". For the first it names proofs/regrouping.stet:56, where it "couldn't prove that `report.grid().cut_at(level)` fits its new type", with `level = -9223372036854775809`. For the second, "the search reached its limit". The user's `stet prove` fails on the same two.
   - **A smaller input:** a `main` that only prints `Histogram(900, 5, [u8(10), 20]).in_bands(50).counts()` fails too, naming bands.stet:51 and grid.stet:78.
   - **What didn't help:** `--fresh`, `--thorough`, `--no-tests`, running `stet prove deps` first, or copying this package's proofs/found/ into the project.
   - **Where it doesn't show:** the package's own `stet release` and `stet prove --thorough --fresh` pass. So do the user's `stet prove deps` and `stet build`, and the built program's answers are right. So try a fix from a separate project.

### For the owner to decide
This was seen, and breaks no rule in NOTES.md.

1. **Should the allowance know about a report that never arrived?** This is the other side of the first question above. With 10 units to a decibel, a limit of 1000 and a period of 900 s, say that ten minutes have passed, as (900, 5, [300]) and (1035, 5, [300]). Both reports give a safe level of 957. If the second is lost, the first alone gives 1015, and the last five minutes at that level make an Leq of 1009 to 1014, which breaks the licence. README.md says that the reports' total is taken as the time that has passed, but only warns of reports that overlap.
