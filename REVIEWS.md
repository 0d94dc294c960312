# Reviews

## 2027-01-06, at 9092794
**No bug found.** The gaps that README.md and NOTES.md name are real, and those that could hurt a user are
listed here.

### For the owner to decide
1. **While a move is owed, the gap can't be aged to the endurance.** Three lines, pace 1, endurance 100:
   plan a cut after 1, write line 0, and age place 3 by 100. The wear is 1, 0, 0, 99 and the place isn't worn
   out, where the ticket says 100. The restart makes it 100. It's the first question in NOTES.md.
2. **The default pace doesn't allow for ageing, and the report hides that.** 300 lines, endurance
   100,000,000: age every place by 99,990,000, and hammer line 0. It stops at 10,000 without ever being
   moved, and the report says "100.0% even". Given a pace of 3 it counts to 2,167,600, as a fresh memory that
   survives 10,000 writes does by default. Rule 5 in NOTES.md could be read as promising that here too.
3. **With the power off, ageing every place of a large taken `Memory` takes minutes.** Plan a cut after 0,
   take the leveller's memory, and age each place by a random number. 300 lines take 0.1 ms, 100,000 take
   10 s, and a million hadn't finished after 8 minutes, against 24 ms with the power on. The leveller's `age`,
   which README.md advises, stays quick. (One fixed number in a plain loop hides this on an optimized build.)
4. **A large number can take longer than a small one.** With ten million 64-byte lines that survive 1,000
   writes, ageing by 999 takes 1 µs, and the first ageing by 1,000 takes 0.33 s. It's the second question in
   NOTES.md.

An earlier ticket settled these three, which still hold:
- **One dead place stops every write.** 300 lines, endurance 100,000,000: age place 150 to its end, and
  hammer line 0. Writes are refused after 15,099, with the other places almost unworn.
- **Busy lines in step with the stays wear unevenly.** 15 lines, endurance 1,000,000: two lines that take
  turns every 1,500 writes end the memory's life at "52.0% even".
- **A bare memory trusts the registers that it's given.** Three lines, pace 1: write 10, 11 and 12, copy the
  contents to a new `Memory`, and resume it with the registers from before. The lines read 10, 10, 11.

### What was tried
The package was added to a separate project, and called from there, mostly on optimized builds.
- Some 78 million random writes, ageings, cuts, restarts, right and wrong resumes and direct writes, against
  a new model that keeps a table, with no difference. They had 1 to 7 lines, any starting registers, and paces
  and endurances from 1 to the largest Int. Most writes met a refusal, and 4 million were accepted.
- Fourteen kinds of line in those runs, most of which the proofs leave out, such as `u8`, `Bool??`, a variant,
  a tuple, an empty record and 4,096 bytes. Apart from them, NaN, -0.0, and values that lie in the memory itself.
- Total wear past the largest Int, an owed move that wraps around at the slowest pace, ten million lines, and
  arguments out of range, which fail or panic as README.md says.
- Whole lives of 300 lines, hammered, alternating and swept: 298 million updates in under 2 s each, all
  "100.0% even". README.md's first example and the demo print what it says.

A torn write can't be tried, since it isn't simulated.

## 2027-01-06, at 74b91fe
**One bug found,** by looking where the review above didn't. No call gave a wrong answer.

### Bug: a program that adds the package and writes a line can't be released
**Input.** Make a project with `stet new app tool`, and remove its sample tests and rules. Run
`stet add PATH/TO/THIS/FOLDER turnstile/startgap`, put README.md's first example in src/main.stet, and run
`stet release`.

**The right answer** is a release. SPEC.md asks for "a package that other programs import", and these are
README.md's own directions and example.

**What it did.** Nothing is released. It gives this error, and the same at 265:17, 279:15 and 294:3:

    deps/turnstile.startgap/memory.stet:249:19: error: unproved: This arithmetic may overflow, and
    `must not panic` covers it. This is in package `turnstile/startgap`. Its author needs to fix it.

- One `write(0, 1)` on a new three-line leveller is enough to fail. So is one `restart` (lines 151 and 294).
  A larger caller failed at startgap.stet:171 too. Small ones that only read, age or plan a cut are released.
- The caller's `stet prove` says "NOT READY". Its `stet build` works, and the example prints the right answers.
- It still fails with `--thorough` or `--fresh`, after `stet prove deps` passes, with proofs/ copied over, from
  the archive that `stet publish` writes, and with the package marked `trusted`. The trusted archive fails on
  the claim at memory.stet:157.
- In the package's own folder, it and its demo are both released, so the fault doesn't show there.
- The one-write program is released with the package at be1f124, before power cuts, and not at ceb218a.

### For the owner to decide
1. **A planned cut slows wide lines far more than README.md's "about three times".** 50 million busy updates
   over 300 lines take 3.7 times as long with 64-byte lines, 10 times with 512, and 40 times with 4,096 (0.2 s
   becomes 8 s). In shorter runs, a worn-out place cost about the same.
2. **In a short-lived memory, a slower pace can beat the default on both evenness and life.** 300 lines,
   endurance 900, line 0 hammered: the default of 1 counts to 90,600 at "66.9% even", and a pace of 2 to 180,600
   at "100.0% even". That's README.md's formula, but rule 5 in NOTES.md could be read as ruling it out.
3. **Busy lines in step with the stays can undo all the levelling,** which is worse than the 52% above. 24 lines,
   endurance 1,000,000: write each 2,500 times, from line 23 down to 0, and repeat. The memory's life ends after
   1,041,283 writes at "4.2% even". With no levelling, those turns would last for 24 million.
4. **A direct write replaces a line with no warning.** Three lines, pace 1: write 10, 11 and 12, copy the
   leveller's memory, write 99 to its place 2, and restart it. The lines read 10, 99, 12, as README.md warns.
5. **A caller can't export `PowerOff`, `WornOut`, `Registers`, `WearReport` or `Count` to Python.** With one in an
   `export fn`'s signature, `stet build --lib python` fails with `not-exportable`. A wrapper with its own types
   works, and README.md promises nothing about other languages.

### What was tried
All of it was called from separate projects that had added the package.
- 6.6 million random writes, cuts, ageings, restarts and resumes against a new table model, with up to 300 lines
  of eleven kinds, such as `i128`, `Char` and ranged numbers. The answers were right, and the same on plain,
  `--dev`, `--min`, `--no-avx512`, JavaScript and Wasm builds.
- Twenty ways for a caller to change a read-only field or reach an internal name. None compiles.
- A leveller in a record, a list, a map and a shared port, with 300 and 30,000 lines, and no slow hidden copy.
  Eight tasks that shared one, among cuts and restarts, lost no count.
- Wide lines swapped, reversed, and written again after a refusal, and lines of up to a megabyte.
- A refused resume and then a right one, registers saved as JSON, and a `Rotation` alone, on a device of its
  own and at its largest size.
- Whole lives under hourly, daily, random and skewed traffic, and the memory that ten million lines take.
