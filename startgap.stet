// A Start-Gap wear leveller for a simulated persistent memory.
//
// Firmware reads and writes numbered lines. The memory has one spare place, the gap, and every so
// many writes the line beside the gap is copied into it. The lines thus creep around the memory, so
// a busy one doesn't stay in any place for long.

pub module

must not panic

import ./memory { counted_down, is_aged_from, recorded }
import ./registers
import ./rotation

pub type Count = memory.Count

pub type Endurance = memory.Endurance
pub type Memory<Line: Plain> = memory.Memory<Line>
pub type PowerOff = memory.PowerOff
pub type WearReport = memory.WearReport
pub type WornOut = memory.WornOut
pub type Registers = registers.Registers
pub type LineCount = rotation.LineCount
pub type Rotation = rotation.Rotation

// How many writes there are to each move of the gap.
pub type Pace = Int where it >= 1

// A hammered line stays in each place for `lines * pace` writes. This is 100, which adds one write
// in a hundred, unless such a stay would use up more than a tenth of a place's life.
pub fn default_pace(lines: LineCount, endurance: Endurance) -> Pace {
  (endurance / 10 / lines).clamp(1, 100)
}

pub type Leveller<Line: Plain> {
  pub readonly memory: Memory<Line>,
  pub readonly rotation: Rotation,
  pub readonly pace: Pace,
  // The writes left to make, up to the one that moves the gap. It's 0 while that move is owed.
  pub readonly countdown: Int,
}
  // A development build tests these after every write, so they call no function.
  where memory.wear.size == rotation.lines + 1,
    0 <= countdown <= pace,
    countdown > 0 or memory.cut_after == 0  // As a claim, this would leave a guard in `write`.
  // The memory alone always says what the registers are.
  claim recorded(@memory.label, @memory.marks)
    == Registers { start: @rotation.start, gap: @rotation.gap, pace: @pace, countdown: @countdown }

pub data NoSuchLine { line: Int }

NoSuchLine is Shown {
  fn text(self) -> LogLine { "there is no line {@line}" }
}

// Makes a leveller over a fresh memory of `lines + 1` places. Every line starts as `blank`. If
// there's no `pace`, it takes `default_pace(lines, endurance)`.
pub fn Leveller.new(
  lines: LineCount,
  blank: Line,
  endurance: Endurance,
  pace: Pace? = none,
) -> Leveller<Line> {
  claim result.lines() == lines and result.countdown == result.pace
  claim result.pace == (pace else default_pace(lines, endurance))
  claim every line in 0..lines { identical(result.held(line), blank) }
  claim result.rotation == Rotation.new(lines) and result.memory.cut_after is none
  claim result.memory.endurance == endurance and every writes in result.memory.wear { writes == 0 }

  chosen = pace else default_pace(lines, endurance)
  var memory = Memory<Line>.new(lines + 1, blank, endurance)
  rotation = Rotation.new(lines)
  memory.set_label(Registers.of(rotation, pace: chosen, countdown: chosen))
  Leveller { memory, rotation, pace: chosen, countdown: chosen }
}

pub fn Leveller.lines(self) -> LineCount {
  claim result == @memory.contents.size - 1

  @rotation.lines
}

// Returns what was last written to the line. Reading causes no wear.
pub fn Leveller.read(self, line: Int) -> Line fails NoSuchLine {
  claim never allocates
  claim fails == not 0 <= line < @lines()
  claim if succeeds { identical(result, @held(line)) } else { fails NoSuchLine { line } }

  if not 0 <= line < @lines() { fail NoSuchLine { line } }
  @memory.contents[@rotation.place_of(line)]
}

// Writes a line, and on every `pace`th write moves the gap too. A write that fails changes nothing.
// If the power goes between the store and the move, the write succeeds and the move is owed.
pub inline fn Leveller.write(edit self, line: Int, value: Line)
    fails NoSuchLine | PowerOff | WornOut {
  spec before = old self
  spec is_due = before.countdown == 1
  spec moves = is_due and before.memory.cut_after != 1

  claim never allocates
  claim @lines() == before.lines() and @pace == before.pace
  claim @memory.endurance == before.memory.endurance and @memory.label == before.memory.label

  // The line holds the new value, and every other line holds what it did.
  claim if succeeds {
    every other in 0..@lines() {
      identical(@held(other), if other == line { value } else { before.held(other) })
    }
  }

  // A write is refused only if there's no such line or no power, or a place that it needs is worn
  // out.
  claim succeeds
    == (0 <= line < before.lines()
      and before.memory.cut_after != 0
      and before.has_life(before.rotation.place_of(line))
      and (not is_due or before.has_life(before.rotation.gap)))

  claim if fails { identical(self, before) }

  // A refusal names the missing line, or else the power, or else the worn-out place. If two are
  // worn out, it names the gap.
  claim if not 0 <= line < before.lines() {
    fails NoSuchLine { line }
  } else if before.memory.cut_after == 0 {
    fails PowerOff {}
  } else if fails {
    fails WornOut { place }
      and place
        == if is_due and not before.has_life(before.rotation.gap) {
          before.rotation.gap
        } else {
          before.rotation.place_of(line)
        }
  }

  // It wears the line's place once, and the gap once if the gap moves.
  claim if succeeds {
    every place in 0..=@lines() {
      @memory.wear[place]
        == before.memory.wear[place]
          + Int(place == before.rotation.place_of(line))
          + Int(moves and place == before.rotation.gap)
    }
  }

  // The value is in the line's old place, and a move's copy matches the place that it leaves empty.
  claim if succeeds {
    identical(@memory.contents[before.rotation.place_of(line)], value)
      and (not moves
        or identical(@memory.contents[before.rotation.gap], @memory.contents[@rotation.gap]))
  }

  // A mark changes only as its place is written.
  claim every place in 0..=@lines() {
    @memory.marks[place] - before.memory.marks[place]
      == @memory.wear[place] - before.memory.wear[place]
  }

  // No write goes uncounted. A place changes only if it gains wear, even the one that's left empty.
  claim every place in 0..=@lines() {
    @memory.wear[place] > before.memory.wear[place]
      or identical(@memory.contents[place], before.memory.contents[place])
  }

  claim if succeeds {
    @countdown == (if moves { @pace } else { before.countdown - 1 })
      and @rotation == (if moves { before.rotation.moved() } else { before.rotation })
      and @memory.cut_after == counted_down(before.memory.cut_after, 1 + Int(moves))
  }

  if not 0 <= line < @lines() { fail NoSuchLine { line } }
  place = @rotation.place_of(line)
  left = @countdown - 1
  if @memory.write_line(place, value, @rotation, is_due: left == 0) {
    @rotation = @rotation.moved()
    @countdown = @pace
  } else {
    @countdown = left
  }
}

// Cuts the power after so many more writes to places. A store counts one, and so does a move's
// copy. It replaces any earlier plan, but if the power is off already, it stays off.
pub fn Leveller.plan_cut(edit self, after: Count) {
  claim @memory.cut_after == if (old @memory).has_power() { after } else { 0 }
  claim identical(self, Leveller { ..old self, memory: @memory })
  claim identical(@memory.contents, old @memory.contents) and @memory.wear == old @memory.wear
  claim @memory.marks == old @memory.marks and @memory.label == old @memory.label
  claim @memory.endurance == old @memory.endurance

  @memory.plan_cut(after)
}

// Adds `writes` to the wear of any place, even the gap, stopping at the endurance. It isn't a
// write, so it needs no power. If a move is owed, the gap stops one short until the restart makes
// it.
pub fn Leveller.age(edit self, place: Int, writes: Count) {
  require 0 <= place <= @lines()

  claim never allocates
  claim identical(self, Leveller { ..old self, memory: @memory })
  claim is_aged_from(@memory, old @memory, place, writes)

  @memory.age(place, writes)
}

pub data NotTaken {}

NotTaken is Shown {
  fn text(self) -> LogLine { "no leveller has taken this memory" }
}

// Carries on from the memory's label and marks alone. It brings the power back, drops any planned
// cut, and makes a move that's owed.
pub fn Leveller.restart(take memory: Memory<Line>) -> Leveller<Line> fails NotTaken {
  spec before = old memory

  claim fails == (before.label is none)
  claim if succeeds {
    result.memory.cut_after is none and is_restart_of(result, before)
  }

  recalled = memory.recall() else fail NotTaken {}
  memory.power_on(recalled)

  lines = memory.places() - 1
  now = recalled.settled(lines)
  Leveller { memory, rotation: now.rotation(lines), pace: now.pace, countdown: now.countdown }
}

// The registers are out of range for the memory, or aren't those of its last successful write.
pub data BadRegisters {}

BadRegisters is Shown {
  fn text(self) -> LogLine { "the saved registers don't fit this memory" }
}

// An owed move counts as made, so these are the same before and after the restart that makes it.
pub fn Leveller.registers(self) -> Registers {
  spec settled = if @countdown == 0 { @rotation.moved() } else { @rotation }

  claim result.start == settled.start and result.gap == settled.gap
  claim result.pace == @pace
    and result.countdown == if @countdown == 0 { @pace } else { @countdown }

  Registers.of(@rotation, @pace, @countdown).settled(@rotation.lines)
}

// Restarts a memory that a leveller has taken, if the registers were saved after the last
// successful write. Any other memory is taken now, with any registers that are in range.
pub fn Leveller.resume(take memory: Memory<Line>, saved: Registers) -> Leveller<Line>
    fails BadRegisters {
  spec before = old memory
  spec places = before.contents.size

  // A bare memory accepts just the registers that a leveller over so many places can have.
  claim if before.label is none {
    succeeds
      == (0 <= saved.start < places - 1
        and 0 <= saved.gap < places
        and 1 <= saved.countdown <= saved.pace)
  }

  claim if succeeds {
    result.registers() == saved and result.memory.cut_after is none
  }

  claim if succeeds and before.label is not none { is_restart_of(result, before) }
  claim if succeeds and before.label is none {
    identical(result.memory.contents, before.contents)
      and result.memory.wear == before.wear
      and result.memory.endurance == before.endurance
  }

  if memory.label is none {
    if not saved.fits(memory.places() - 1) { fail BadRegisters {} }
    memory.set_label(saved)
  }

  leveller = Leveller<Line>.restart(memory) catch _ { never }
  if leveller.registers() != saved { fail BadRegisters {} }
  leveller
}

// The claims above are written in terms of these definitions, which are never compiled.

// What a line holds, which is what `read` returns.
pub spec fn Leveller.held(self, line: Int) -> Line {
  require 0 <= line < @lines()

  @memory.contents[@rotation.place_of(line)]
}

// The registers follow from the memory's label and marks, and only an owed move has been written.
pub spec fn is_restart_of<Line: Plain>(leveller: Leveller<Line>, before: Memory<Line>) -> Bool {
  Registers { start, gap, pace, countdown } = recorded(before.label, before.marks) else return false
  lines = before.contents.size - 1
  rotation = Rotation { lines, start, gap }
  is_owed = countdown == 0
  after = leveller.memory

  leveller.rotation == (if is_owed { rotation.moved() } else { rotation })
    and leveller.pace == pace
    and leveller.countdown == (if is_owed { pace } else { countdown })
    and after.label == before.label
    and after.endurance == before.endurance
    and every place in 0..=lines {
      is_filled = is_owed and place == gap
      identical(
        after.contents[place],
        before.contents[if is_filled { rotation.moved().gap } else { place }],
      )
        and after.marks[place] == before.marks[place] + Int(is_filled)
        and after.wear[place] == before.wear[place] + Int(is_filled)
    }
}

// Whether a place can take another write.
pub spec fn Leveller.has_life(self, place: Int) -> Bool {
  require 0 <= place <= @lines()

  @memory.wear[place] < @memory.endurance
}
