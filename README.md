# startgap
This Stet package makes a simulated persistent memory last longer, by spreading its writes evenly. Such
a memory survives only so many writes to each part of it. A turnstile that keeps its tallies there would
ruin the part that holds its busiest tally while the rest was still fresh. The package's *leveller* sits
between your firmware and the memory, and keeps shifting the data along, by the method called Start-Gap.
You can also use it to rehearse power cuts and old age.

## How it works
- A *line* is one numbered piece of your data, such as a tally. You read and write lines.
- A *place* is a slot in the memory, and holds one line. Its *wear* is how often it has been written. It's
  *worn out* when that reaches the *endurance*, which is how many writes a place survives.
- The memory has one more place than there are lines. The spare one is the *gap*.
- A *move* copies the line beside the gap into it, so that the gap goes one place back. The *pace* is how
  many of your writes there are to each move.
- A *lap* takes the gap all the way around the memory, and shifts every line along by one place.
- A *stay* is the time that a line spends in one place, which is `lines * pace` writes. A line is
  *hammered* if it gets all of the writes.

Here are three lines, a, b and c, through the four moves of a lap. The dot is the gap.

    abc.  ->  ab.c  ->  a.bc  ->  .abc  ->  cab.

Two counters, for the laps and for the gap, locate any line with no table. Together with the pace and the
countdown to the next move, they are the leveller's *registers*.

A new `Memory` is *bare*. It's *taken* once a leveller has begun on it, and can then be restarted. A
*direct* write is one that you make to a place with `memory.write`, going around the leveller.

## Running the demo
From this folder, run:

    stet build demo/main.stet -o tmp/demo && tmp/demo

It runs a turnstile until its memory wears out, and draws the wear. The turnstile counts 1.1 million
visitors without levelling, and 15.8 million with it. Then another loses its power, restarts from its
memory, and still has its count.

## Using it
Make a project with `stet new app tool empty`. In its folder, add this package with
`stet add PATH/TO/THIS/FOLDER turnstile/startgap`, and put this program in src/main.stet. Then
`stet run src/main.stet` prints what the comments show.

```stet
import turnstile/startgap { Leveller }

fn main() {
  var tallies = Leveller<u64>.new(lines: 16, blank: 0, endurance: 100_000)
  for _ in 0..1_000_000 { tallies.write(3, tallies.read(3) + 1) }

  Console.print("{tallies.read(3)}")               // 1000000
  Console.print("{tallies.memory.wear_report()}")  // 58,188 to 59,789 writes a place, 99.4% even

  // Rehearse a power cut. The memory is all that a restart needs.
  tallies.plan_cut(0)
  tallies.write(3, 0) catch e { Console.print("{e}") }  // the power is off
  tallies = Leveller<u64>.restart(tallies.memory)
  Console.print("{tallies.read(3)}")  // 1000000
}
```

The type in angle brackets is what a line holds, so it sets the line size: a `u64`, a `[u8; 64]` or
any plain record.

| Call | What it does |
|-|-|
| `Leveller<Line>.new(lines, blank, endurance, pace)` | Makes a leveller over a fresh memory of `lines + 1` places, with `blank` in every line. If you leave out `pace`, it's `default_pace(lines, endurance)`. |
| `read(line)` | Returns the line's last value, or fails with `NoSuchLine`. |
| `write(line, value)` | Stores the value, and then moves the gap if that's due. It fails with `NoSuchLine`, `PowerOff` or `WornOut`, in that order, and then changes nothing. |
| `memory.wear_report()` | Gives the `least`, `most` and `total` wear, and `evenness()`, which is the mean divided by the worst. `memory.wear` has each place's count. |
| `rotation.place_of(line)` | Says where a line is now. A `Rotation` also works alone, to level a device of your own. |
| `plan_cut(after)` | Cuts the power after so many more writes to places, in place of any earlier plan. A `Memory` has it too, and `memory.has_power()` says whether the power is on. |
| `age(place, writes)` | Adds so many writes to a place's wear, stopping at the endurance, and changes nothing else. It never fails. A `Memory` has it too. |
| `Leveller<Line>.restart(memory)` | Brings the power back, drops any planned cut, makes a move that the cut put off, and carries on. It fails with `NotTaken` if no leveller has taken the memory. |
| `registers()`, `Leveller<Line>.resume(memory, saved)` | `resume` is a restart that fails with `BadRegisters` unless `saved` is what `registers()` gave after the last successful write. It also takes a bare memory, and then trusts any registers that are in range. |

`WornOut` marks the end of the memory's life. Every line can still be read, but once the gap is due
to move and its place is worn out, all writes are refused.

## Choosing a pace
A smaller pace spreads the wear sooner, and costs more extra writes. A hammered line takes `lines + 1`
stays to visit every place. If one stay is more than the endurance, the line can ruin its place before
it's ever moved.

The default is 100, which adds 1% more writes. If the endurance is below `1000 * lines`, it's the
slowest pace that keeps a stay within a tenth of the endurance, or 1 if none does. So 300 lines that
survive 10,000 writes get a pace of 3, which adds a third more writes, and a hammered tally counts
to 2.2 million where a pace of 100 would stop it at 10,000. A pace that you give is used as it is.

The default goes by the lines and the endurance alone, so it has limits:
- **It isn't always the best pace for a memory that lasts only a few stays.** With 300 lines that survive
  900 writes, a hammered tally ends at 90,600 and "66.9% even". A pace of 2 gives 180,600 and "100.0% even".
- **For a memory that will be aged, give the default pace for the life that's left.** With 300 lines aged
  to 10,000 writes from their end, a pace of 100 stops a hammered tally at 10,000. `default_pace(300, 10_000)`
  is 3, which gives 2,167,600. The report's evenness counts the ageing too, so it won't show a poor
  choice. With an endurance of 100 million, both of those end at "100.0% even".
- **Busy lines in step with the stays can end the memory's life sooner than no levelling would.** Take 24
  lines that survive a million writes, and write each 2,500 times, from the last down to the first, over
  and over. The memory lasts 1.04 million writes, and would have lasted about 24 million with no levelling.
  The rotation is predictable, so it's no defence against a writer who aims at one place on purpose either.

## Power cuts
The firmware has nothing to save. Besides the contents, the memory keeps just two things:

| What | Size | What it holds | When it's written |
|-|-|-|-|
| A *mark* on each place | 8 bytes | How many times a leveller has written that place | With the place's contents, as one write |
| One *label* | 32 bytes | The registers that the first leveller began with | Once, when the memory is taken, at no cost in wear |

A leveller always makes `pace` stores and then one copy, so the label and the sum of the marks settle
its registers. The marks aren't the wear: a direct `memory.write` wears a place and leaves its mark alone.

**The limit is that a place and its mark have to be written whole or not at all.** A write that's torn
partway isn't simulated, and a restart wouldn't notice one.

Toward a planned cut, storing a line counts one, and so does a move's copy or a direct write. When the
count reaches zero the power is off until a restart or a resume. Writes then fail, but reads and the
wear report still work. A write succeeds just when its line was stored. If the power goes before the
move that it made due, that move is *owed*, and the restart makes it. Until then `rotation` says where
the lines still are and `countdown` is 0, while `registers()` already counts the move as made.

## Ageing
To rehearse an old turnstile, or one with a weak place, age it instead of making billions of writes.
This program leaves each place 100,000 writes from its end, and then counts until a write is refused.

```stet
import turnstile/startgap { Leveller, default_pace }

fn main() {
  pace = default_pace(lines: 300, endurance: 100_000)  // This is the life that will be left.
  var tallies = Leveller<u64>.new(lines: 300, blank: 0, endurance: 100_000_000, pace)
  for place in 0..=300 { tallies.age(place, 99_900_000) }

  loop {
    tallies.write(0, tallies.read(0) + 1) catch e {
      Console.print("{e}")  // place 0 is worn out
      break
    }
  }

  report = tallies.memory.wear_report()
  Console.print("{tallies.read(0)}")  // 26827300
  Console.print("{report}")           // 99,991,800 to 100,000,000 writes a place, 100.0% even
}
```

`age` takes a place and not a line, so the gap can be aged too. It isn't a write: it works with the power
on or off, and counts toward neither a planned cut nor the next move. The wear shows in the report and
lasts through restarts, and a place that's aged to the endurance is worn out like any other.

**While a move is owed, the gap's wear stops one short of the endurance.** That write is the move's. The
restart makes it, and the gap is then worn out, just as if the power had stayed on.

A call takes a few nanoseconds, whatever the number or the memory's size, with the power on or off. The
one exception is the call that wears out the first place. It copies every line, as such a write does,
unless a cut is planned (0.3 s for ten million 64-byte lines).

## Speed and memory
An update reads a line, adds one to it and writes it back. To time a billion updates over 300 lines, run:

    stet build bench/main.stet -o tmp/bench && tmp/bench busy hammered wide planned

| Run | The best time on one busy server |
|-|-|
| `busy`: 64-bit tallies, with eight updates in ten on four lines | 1.8 s |
| `hammered`: 64-bit tallies, with one line alone | 1.3 s |
| `wide`: 64-byte lines, in the first run's order | 2.0 s |
| `planned`: as `busy`, with a cut planned | 2.8 s |

A cut and a restart take 0.4 µs with 300 tallies, and 0.25 s with ten million 64-byte lines.

The simulation keeps a private backup of the contents, from which it undoes a refused write. So a place
takes a little over twice its line's size, and 8 bytes each for its mark and its wear. The backup is used
only while a cut is planned or a place is worn out, and a restart doesn't learn from it. Planning the cut,
or the write or ageing that wears out the first place, copies every line into it.

**Each write then copies its whole line to the backup, so the cost grows with the line's size,** even if
only one byte changed. A planned cut and a worn-out place cost about the same. bench/backup.stet times
50 million such updates, scattered over 300 lines. These are its best times on the same server:

| A line's size | Usually | With a cut planned | With a place worn out |
|-|-|-|-|
| 8 bytes | 0.08 s | 0.13 s (1.5 times as long) | 0.10 s (1.2 times) |
| 64 bytes | 0.07 s | 0.27 s (4 times) | 0.28 s (4 times) |
| 512 bytes | 0.08 s | 0.77 s (10 times) | 0.82 s (11 times) |
| 4,096 bytes | 0.22 s | 4.1 s (19 times) | 4.0 s (18 times) |

The cost depends on the machine, and the widest lines have taken 11 s on a slower one. A restart drops a
planned cut and its cost, but a worn-out place's cost stays.

## What's proved
These are the promises to rely on:
1. **Moves lose nothing.** A line reads back what was last written to it, and a refused write changes nothing.
2. **A power cut leaves no trace.** After a restart, everything is as if the writes that succeeded had been
   made with no cut.
3. **Levelling is cheap.** It adds exactly one write for each `pace` of yours.
4. **A hammered line wears the places evenly.** The wear that it adds to any two places never differs by more
   than one stay and one write.

They hold for any number of lines, pace and endurance, and from any state that a leveller can be in,
including after a restart. They're about a leveller's writes. A direct write replaces whichever line is in
that place, and a restart doesn't notice. Here is the whole list.

**The data**
- A new leveller's lines are blank. Its memory is unworn, and has the endurance that was asked for.
- A line reads back what was last written to it, whatever is written elsewhere and wherever the gap goes.
- No two lines share a place, and none sits in the gap.
- A lap of the gap, from wherever it is, moves every line one place on around the ring, not counting the gap.

**Power cuts**
- After any writes, ageing, cuts, restarts and resumes, a restart leaves just the leveller that the
  successful writes and the ageing would have left with no cut: the same lines, registers, marks and wear.
- A restart's registers follow from the label and the marks alone, whatever direct writes were made.
  It restores the power, drops any plan, and writes nothing but an owed move. It fails just when the
  memory has no label, so never on one that a leveller has taken, however worn.
- A store, a copy and a direct write each use one of a planned cut's count, and a later plan doesn't
  bring the power back.
- A mark changes only when a leveller writes its place, and nothing rewrites the label.
- A leveller's memory can be resumed with that leveller's registers, and with no others. Unless a cut
  was planned, the leveller is then just as it was.

**Ageing**
- Ageing adds its number to one place's wear, up to the endurance, or one less if a move is owed to that
  place. The other places' wear, the contents, marks, label, registers and planned cut stay as they were.
- With no cut planned, it leaves just the memory that so many direct writes of the place's own value
  would. The place then takes exactly the rest of its endurance in direct writes. A leveller's refusals,
  below, go by the wear alone, however it came about.

**Refusals**
- A read or a write of a line that doesn't exist fails with `NoSuchLine`, which names that line. No
  other read fails.
- Any other write fails with `PowerOff` if the power is off. Otherwise it fails just when a place that it
  needs is worn out, with a `WornOut` that names that place, or the gap if there are two.
- A refused write changes nothing, and no place is written more often than its endurance.
- On a bare memory, `resume` accepts registers just when `0 <= start < lines`, `0 <= gap <= lines` and
  `1 <= countdown <= pace`, where `lines` is one less than the memory's places.
- A leveller's `read` and `write` never panic or allocate. Making or moving a `Rotation` allocates nothing
  either.

**Wear**
- A write never changes a place, even the gap, without adding to that place's wear.
- There is exactly one extra write for each `pace` writes that are accepted. The last may still be owed.
- However long one line alone is hammered, the wear that this adds to any two places differs by at most
  `lines * pace + 1` writes.
- With the default pace and a fresh memory, a hammered line doesn't wear out any place until every
  place is within `max(endurance / 10, lines) + 1` writes of its end. That promises nothing if a place
  survives fewer writes than there are lines.
- Several busy lines wear the places evenly in the long run if their mix is *steady*. That means that each
  line gets the same number of writes in every stretch as long as a stay, wherever the stretch begins.
- If the mix isn't steady, there's still a limit. With `k` busy lines, a place gets at most `k` times its
  share in the long run. `write_steadily` in laws/busy_lines.stet has the exact bounds for any mix.
- The report's least, most and total wear are right.

**Where the proofs stop.** They're for lines of `Int`, `u64`, `F64`, `[u8; 64]`, `Int?`, `Int??` and a
record with mixed fields. The code only copies a line, and never looks inside it. Nothing is promised
about a place that's only partly written.

The rules on even wear are about the wear that writes add, until one is refused. Uneven wear from earlier
use, ageing or direct writes isn't evened out. The default pace doesn't allow for such wear either, so in
an aged memory a hammered line may wear out its place before it's ever moved.

## What's only tested
- **An update takes constant time.** test/constant_time.sh checks that the average update takes at most two
  more instructions with 300,000 lines than with 30. So it wouldn't see one slow write in each lap, and it
  leaves out the write that wears out the first place. The script is skipped if there's no valgrind.
- **A restart takes no longer as more writes are made.** The same script checks that, after 1,000 writes and
  after 50,000. With 100 times the lines, it allows 100 times the instructions.
- **Ageing takes constant time.** The same script tries a leveller's `age` with the largest number and up to
  300,000 lines. On a development build, it tries a leveller's and a memory's with 3,000 lines, with the power
  on, a cut planned, the power off, a move owed or a place worn out. It leaves out the call that wears out
  the first place. test/ageing_time.sh allows half a second to age 100,000 lines with the power off.
- **Updates are fast.** test/full_size.sh allows 1.5 s for 50 million updates of tallies or 64-byte lines, over
  30 to 3,000 lines. Scattered over 30 or 300, wide lines may take three times as long as tallies.
- **A random mix of busy lines wears nearly evenly.** The proved bounds go by its least steady stretches, so
  they're much wider.
- **Cuts leave no trace when direct writes are mixed in with them.**
- **A program that adds the package can be released, whatever else it does.** In a separate project,
  test/release.sh releases both examples above, a program for each call, and programs that also read input or
  sort. One calls every function that the package names, since a release's proofs depend on which of those
  the program calls. slow/release.sh adds ten more kinds of line.
- **`evenness()` is right,** and so is the text of the report and of the five failures.

The tests also compare the package with a plain version that keeps a table, to the end of the memory's
life, on numbers, arrays, records and lines that can be `none`. On numbers, that includes any mix of
cuts, restarts, direct writes and ageing.

## What's checked at run time
A call panics if you break one of these rules, which are checked unless your own code proves them. `lines`,
`pace` and `endurance` have to be at least 1. A cut's count or an ageing's can't be negative, and an aged
place has to exist. A number that's passed straight to a `Rotation` or a `Memory` has to be in range.

## Working on the package
To check a change, run `stet prove --thorough`, `stet test --thorough --scripts` and slow/release.sh.
NOTES.md has the rules that must always hold.

| Where | What's there |
|-|-|
| startgap.stet | The leveller, and all that users import |
| rotation.stet, registers.stet | The arithmetic that locates a line, and that a restart uses to recover the registers |
| memory.stet, backup.stet | The simulated memory, and the backup that undoes a refused write |
| laws/, proved.stet | The laws about many calls, and the kinds of line that they're proved for |
| tests/ | Tests by subject, which add to each module's own |
| test/, slow/ | Scripts that test built programs. Those programs are in tests/programs/ |
| bench/ | Two benchmarks, and the states that they and the test programs put a leveller in |
