# Notes

## Rules that must always hold
1. Every line reads back what was last written to it, even as the gap wraps around or the power is off.
2. No two lines share a place, no line sits in the gap, and each lap of the gap shifts all the data by
   one place.
3. Levelling costs one extra write for every `pace` writes, and no more.
4. Over many laps, a hammered tally, or a steady mix of busy ones, adds nearly the same wear to every
   place, even in a memory that's already in use. The default pace is README.md's formula, which goes by
   the lines and the endurance alone. With it and a fresh memory, a hammered line doesn't wear out any
   place until every place is within `max(endurance / 10, lines) + 1` writes of its end.
5. A call that fails changes nothing, and no place is written more often than it can survive.
6. Finding a line takes two counters, constant time and no table, so tens of millions of updates take
   seconds at most. The countdown isn't a third counter, and the first wear-out may be one slow write.
7. Once the power is off, nothing is written until a restart or a resume succeeds. Wherever and however
   often it's cut, that leaves the same lines, registers and wear as if the writes that succeeded, and
   any ageing, had been made with no cut. A memory that a leveller has taken is resumed only with the
   registers of its last successful write.
8. A restart learns the registers from the label and the marks alone, and they are all that's kept
   besides the contents. A mark is at most sixteen bytes, and is written only with its place's contents.
   The one label has a fixed size, and is never rewritten. A restart writes nothing but an owed move,
   works on a worn-out memory, and takes no longer as more writes are made.
9. Ageing changes nothing but one place's wear, and never fails. The place then takes just as many more
   writes as one that came by that wear through use. A gap that's owed a move ages to one short of the
   endurance, which leaves that write for the restart. Ageing takes no longer for a large number or in
   a large memory, in any state, but the call that wears out the first place may be slow.
10. A program that adds the package and uses it as README.md says can be released, whatever else it does
    and whatever its lines hold.

## Other rules
- A write wears its place even if it stores the value that was already there.
- A write whose move would fill a worn-out gap is refused even if the power would have gone first.
- A direct write doesn't count toward the next move.
- Resuming a bare memory brings the power back and drops a planned cut, as a restart does.
- Two memories are equal just when their endurance, contents, wear, marks, labels and planned cuts are.
