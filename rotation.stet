// The arithmetic of Start-Gap. Firmware numbers its *lines* from 0, and the memory has one more
// *place* than there are lines. The places form a ring, and the lines lie around it in order,
// skipping one empty place, the *gap*.

must not panic

// The upper limit leaves room for the spare in the longest list that there can be.
pub type LineCount = Int where 1 <= it < 1 << 48

// `start` is how many laps the gap has finished, modulo `lines`, and `gap` is the empty place.
pub data Rotation { lines: LineCount, start: Size, gap: Size } where start < lines, gap <= lines

// Each line begins in the place that has its own number, and the gap begins after them all.
pub fn Rotation.new(lines: LineCount) -> Rotation {
  claim never allocates  // A mapping table would have to.
  claim result.lines == lines and result.gap == lines
  claim every line in 0..lines { result.place_of(line) == line }

  Rotation { lines, start: 0, gap: lines }
}

pub fn Rotation.place_of(self, line: Int) -> Size {
  require 0 <= line < @lines

  claim result <= @lines and result != @gap

  // The sum is less than twice `lines`, so a subtraction does the work of a division.
  sum = line + @start
  rank = if sum >= @lines { sum - @lines } else { sum }

  // An unsigned comparison leaves a carry, which is added in one instruction.
  rank + Int(u64(rank) >= u64(@gap))
}

// Returns the counters after one move. The new gap is the place just before the old one in the
// ring, so the caller has to copy that place into the old gap.
pub fn Rotation.moved(self) -> Rotation {
  claim never allocates
  claim result.lines == @lines and result.gap != @gap

  // The line that was copied is found in the old gap, and no other line has moved.
  claim every line in 0..@lines {
    result.place_of(line) == if @place_of(line) == result.gap { @gap } else { @place_of(line) }
  }

  if @gap > 0 { return Rotation { ..self, gap: @gap - 1 } }
  Rotation { lines: @lines, start: if @start + 1 == @lines { 0 } else { @start + 1 }, gap: @lines }
}

pub proof fn lines_never_share_a_place(rotation: Rotation, a: Int, b: Int) {
  require 0 <= a < b < rotation.lines

  claim rotation.place_of(a) != rotation.place_of(b)
}
