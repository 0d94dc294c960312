# Notes

## Open questions
- **Which comes first in a short-lived memory, even wear or few extra writes?** With an endurance
  below `1000 * lines`, Start-Gap can't promise both. The default pace puts even wear first, and so
  adds up to one write for each write. That shortens the life of a memory that has no busy line, by
  as much as half. The alternative is a fixed 1%, with which a busy tally can ruin its place unmoved.
- **Where do the counters live when the power is off?** The spec gives the memory one spare line and
  no room for them, and saving them in a line would wear that line out. They are kept outside the
  memory, as a controller's registers would be, and the firmware saves them and hands them back. A
  power cut in the middle of a write isn't simulated.
- **Should a restart notice stale registers?** It doesn't, so firmware that misses a save can silently
  get one line's tally for another's. The alternative is for the simulated memory to hold the
  registers too, in cells that never wear, which is more than the spec's one spare line.
- **Is a countdown to the next move a third counter?** "Two counters" is read as the two that locate
  a line. Moving the gap "every so many writes" takes a count of its own, which locates nothing.
- **What does a worn-out place do?** The spec doesn't say. It refuses writes and keeps what it holds,
  so that no tally is lost silently. Once the gap is due to fill it, every write is refused, however
  fresh the other places are. The alternative is to stop levelling then, and use up what's left.
- **Should several busy tallies wear evenly in any order?** The spec promises it for one hammered
  tally. Start-Gap's fixed rotation can't for several: of three lines, two that take turns every
  `lines * pace` writes can wear half of the places twice as fast as the rest. It's taken to be enough
  that a steady mix wears evenly. The alternative is to shuffle the lines by a key that changes.
- **Does every write have to take constant time?** The spec asks that of finding a line. The one write
  that wears out the first place copies every line, for the undo that makes wide lines fast.

## Rules that must always hold
1. Every line reads back what was last written to it, even as the gap wraps around.
2. No two lines share a place, and no line sits in the gap.
3. Each full lap of the gap shifts all the data by one place.
4. Levelling costs one extra write for every `pace` writes, and no more.
5. Over many laps, a hammered tally, or a steady mix of busy ones, adds nearly the same wear to every
   place, even in a memory that's already in use. The default pace is quick enough for that to happen
   within the memory's life, unless no pace is.
6. A write that is refused changes nothing, and no place is written more often than it can survive.
7. Finding a line takes constant time and no table, so tens of millions of updates take seconds at most.

## Other rules
- A write wears its place even if it stores the value that was already there.
- The gap moves after the write that makes it due, within the same call.
- If both a line's place and the gap that's due to move are worn out, the refusal names the gap.
- A refused write doesn't count toward the next move.
