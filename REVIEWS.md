# Reviews

## 2027-01-06, at 9092794
**No bug found.** The gaps that README.md and NOTES.md name are real, and those that could hurt a user are
listed here.

### For the owner to decide
1. **While a move is owed, the gap can't be aged to the endurance.** Three lines, pace 1, endurance 100:
   plan a cut after 1, write line 0, and age place 3 by 100. The wear is 1, 0, 0, 99 and the place isn't worn
   out, where the ticket says 100. The restart makes it 100. It's the first question in NOTES.md.
2. **The default pace doesn't allow for ageing, and the report hides that.** 300 lines, endurance
   100,000,000: age every place by 99,990,000, and hammer line 0. It stops at 10,000 without ever being
   moved, and the report says "100.0% even". Given a pace of 3 it counts to 2,167,600, as a fresh memory that
   survives 10,000 writes does by default. Rule 5 in NOTES.md could be read as promising that here too.
3. **With the power off, ageing every place of a large taken `Memory` takes minutes.** Plan a cut after 0,
   take the leveller's memory, and age each place by a random number. 300 lines take 0.1 ms, 100,000 take
   10 s, and a million hadn't finished after 8 minutes, against 24 ms with the power on. The leveller's `age`,
   which README.md advises, stays quick. (One fixed number in a plain loop hides this on an optimized build.)
4. **A large number can take longer than a small one.** With ten million 64-byte lines that survive 1,000
   writes, ageing by 999 takes 1 µs, and the first ageing by 1,000 takes 0.33 s. It's the second question in
   NOTES.md.

An earlier ticket settled these three, which still hold:
- **One dead place stops every write.** 300 lines, endurance 100,000,000: age place 150 to its end, and
  hammer line 0. Writes are refused after 15,099, with the other places almost unworn.
- **Busy lines in step with the stays wear unevenly.** 15 lines, endurance 1,000,000: two lines that take
  turns every 1,500 writes end the memory's life at "52.0% even".
- **A bare memory trusts the registers that it's given.** Three lines, pace 1: write 10, 11 and 12, copy the
  contents to a new `Memory`, and resume it with the registers from before. The lines read 10, 10, 11.

### What was tried
The package was added to a separate project, and called from there, mostly on optimized builds.
- Some 78 million random writes, ageings, cuts, restarts, right and wrong resumes and direct writes, against
  a new model that keeps a table, with no difference. They had 1 to 7 lines, any starting registers, and paces
  and endurances from 1 to the largest Int. Most writes met a refusal, and 4 million were accepted.
- Fourteen kinds of line in those runs, most of which the proofs leave out, such as `u8`, `Bool??`, a variant,
  a tuple, an empty record and 4,096 bytes. Apart from them, NaN, -0.0, and values that lie in the memory itself.
- Total wear past the largest Int, an owed move that wraps around at the slowest pace, ten million lines, and
  arguments out of range, which fail or panic as README.md says.
- Whole lives of 300 lines, hammered, alternating and swept: 298 million updates in under 2 s each, all
  "100.0% even". README.md's first example and the demo print what it says.

A torn write can't be tried, since it isn't simulated.
