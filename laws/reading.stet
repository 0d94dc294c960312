// Laws on reading lines back, and on where they go.

must not panic

import /startgap { Leveller, Rotation }
import ./terms { Update, distance, has_worn_place }

// A line reads back its last write, whatever is then written to other lines or refused.
pub fn write_then_read<Line: Plain>(
  edit leveller: Leveller<Line>,
  line: Int,
  value: Line,
  later: [Update<Line>],
) -> Line? {
  claim if result is some(read_back) {
    identical(read_back, value) and identical(leveller.held(line), value)
  } else {
    not 0 <= line < leveller.lines()
      or has_worn_place(old leveller)
      or old leveller.memory.cut_after == 0
  }

  leveller.write(line, value) catch _ { return none }
  for update in later {
    // The line may be moved, but it takes its value with it.
    invariant 0 <= line < leveller.lines() and identical(leveller.held(line), value)

    if update.line != line {
      leveller.write(update.line, update.value) catch _ { continue }
    }
  }

  some(leveller.read(line) catch _ { never })
}

// Makes a lap, from wherever the gap is until it's there again. Every line ends up one place
// further around the ring, not counting the gap.
pub fn lap(before: Rotation) -> Rotation {
  claim result.lines == before.lines and result.gap == before.gap
  claim every line in 0..before.lines {
    next = (before.place_of(line) + 1) % (before.lines + 1)
    result.place_of(line) == (next + Int(next == before.gap)) % (before.lines + 1)
  }

  // So with the gap in the last place, the last line comes around to the first.
  claim if before.gap == before.lines {
    every line in 0..before.lines {
      result.place_of(line) == (before.place_of(line) + 1) % before.lines
    }
  }

  var rotation = before
  for moves in 0..before.lines {
    invariant distance(before.lines, rotation.gap, before.gap) == moves
    invariant rotation.start == (before.start + Int(moves > before.gap)) % before.lines

    rotation = rotation.moved()
  }

  rotation.moved()
}
