// Laws about many calls. Each is a function that makes the real calls, and is here only for its
// proof. This file has no "pub module" line, so the package's users can't import it.

must not panic

import ./startgap { Leveller, Rotation }

pub data Update { line: Int, value: Int }

// A line reads back its last write, whatever is then written to other lines or refused.
pub fn write_then_read(
  edit leveller: Leveller<Int>,
  line: Int,
  value: Int,
  later: [Update],
) -> Int? {
  claim result is none or result == value

  leveller.write(line, value) catch _ { return none }
  for update in later {
    invariant 0 <= line < leveller.lines() and leveller.held(line) == value

    if update.line != line {
      leveller.write(update.line, update.value) catch _ { continue }
    }
  }

  leveller.read(line) catch _ { never }
}

// Makes a lap, from a gap in the last place until it's there again. Every line ends up one place
// further on, and the last one comes around to the first place.
pub fn lap(before: Rotation) -> Rotation {
  require before.gap == before.lines

  claim result.lines == before.lines and result.gap == before.gap
  claim every line in 0..before.lines {
    result.place_of(line) == (before.place_of(line) + 1) % before.lines
  }

  var rotation = before
  for moves in 0..before.lines {
    invariant rotation == Rotation { ..before, gap: before.lines - moves }

    rotation = rotation.moved()
  }

  rotation.moved()
}

// Whatever is written, the memory takes exactly one extra write for each `pace` that are accepted.
pub fn count_accepted(edit leveller: Leveller<Int>, updates: [Update]) -> Size {
  require leveller.countdown == leveller.pace

  claim leveller.memory.wear.sum()
    == (old leveller).memory.wear.sum() + result + result / leveller.pace

  var accepted = 0
  spec var moves = 0
  for at, update in updates {
    invariant 0 <= accepted <= at and leveller.pace == (old leveller).pace
    invariant accepted == moves * leveller.pace + leveller.pace - leveller.countdown
    invariant leveller.memory.wear.sum() == (old leveller).memory.wear.sum() + accepted + moves

    spec is_due = leveller.countdown == 1
    leveller.write(update.line, update.value) catch _ { continue }
    accepted += 1
    spec moves += Int(is_due)
  }

  accepted
}

// A leveller can always be resumed from its own memory and registers, and is then just as it was.
pub fn power_cycle(leveller: Leveller<Int>) -> Leveller<Int> {
  claim succeeds and identical(result, leveller)

  Leveller<Int>.resume(leveller.memory, leveller.registers())
}
