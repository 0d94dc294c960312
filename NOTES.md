# Notes

## Open questions
None.

## Rules that must always hold
1. Every line reads back what was last written to it, even as the gap wraps around or the power is off.
2. No two lines share a place, and no line sits in the gap.
3. Each full lap of the gap shifts all the data by one place.
4. Levelling costs one extra write for every `pace` writes, and no more.
5. Over many laps, a hammered tally, or a steady mix of busy ones, adds nearly the same wear to every
   place, even in a memory that's already in use. The default pace is README.md's formula, which goes by
   the lines and the endurance alone. With it and a fresh memory, a hammered line doesn't wear out any
   place until every place is within `max(endurance / 10, lines) + 1` writes of its end.
6. A write that fails changes nothing, and no place is written more often than it can survive.
7. Finding a line takes two counters, constant time and no table, so tens of millions of updates take
   seconds at most. The countdown isn't a third counter, and the first wear-out may be one slow write.
8. Wherever and however often the power is cut, a restart leaves the same lines, registers and wear as
   if the writes that succeeded, and any ageing, had been made with no cut.
9. Only the contents, a mark of at most sixteen bytes on each place, and one label of fixed size are
   kept. A mark is written only with its place's contents, and the label is never rewritten.
10. A restart learns the registers from those alone, and never from the wear. It writes nothing but an
    owed move, works on a worn-out memory, and takes no longer as more writes are made.
11. Once the power is off nothing is written, and only a restart or a resume brings it back.
12. A memory that a leveller has taken is resumed only with the registers of its last successful write.
13. Ageing a place changes nothing but that place's wear. It never fails. It takes no longer for a large
    number or in a large memory, with the power on or off and with or without an owed move, but the call
    that wears out the first place may be slow.
14. An aged place takes just as many more writes as one that came by the same wear through use.
    A gap that's owed a move ages to one short of the endurance, which leaves that write for the restart.
15. A program that adds the package and uses it as README.md says can be released, whatever its lines hold.

## Other rules
- A write wears its place even if it stores the value that was already there.
- The gap moves after the write that makes it due, within the same call, unless the power goes first.
- If both a line's place and the gap that's due to move are worn out, the refusal names the gap.
- A write whose move would fill a worn-out gap is refused even if the power would have gone first.
- A refused write doesn't count toward the next move, or toward a planned cut.
- A direct write to a place counts toward a planned cut, but not toward the next move.
- A cut that's planned while the power is off does nothing.
- Resuming a bare memory drops a planned cut, as every other restart does.
- A restart or a resume that's refused leaves the power as it was.
- Two memories are equal only if their marks, labels and planned cuts are too.
