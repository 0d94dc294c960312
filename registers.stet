// How to work out a leveller's registers from those that it began with. It writes the places in a
// fixed rhythm, of `pace` stores and then one copy, so the number of those writes settles the rest.

must not panic

import ./rotation { LineCount, Rotation }

// All that a leveller knows apart from its lines, which can't be found without them.
pub data Registers { start: Int, gap: Int, pace: Int, countdown: Int }

internal inline fn Registers.of(rotation: Rotation, pace: Int, countdown: Int) -> Registers {
  Registers { start: rotation.start, gap: rotation.gap, pace, countdown }
}

internal inline fn Registers.rotation(self, lines: LineCount) -> Rotation {
  require 0 <= @start < lines, 0 <= @gap <= lines

  Rotation { lines, start: @start, gap: @gap }
}

// Counts an owed move as made. A countdown of 0 means that one is owed.
internal inline fn Registers.settled(self, lines: LineCount) -> Registers {
  require 0 <= @start < lines, 0 <= @gap <= lines

  if @countdown != 0 { return self }
  Registers.of(@rotation(lines).moved(), @pace, countdown: @pace)
}

// Whether a leveller of so many lines can have these registers.
internal fn Registers.fits(self, lines: Int) -> Bool {
  0 <= @start < lines and 0 <= @gap <= lines and 1 <= @countdown <= @pace
}

// `fits`, for proofs. Many of the package's guards are proved from its types' claims and its
// `proved require` lines. If those call ordinary code, even through a spec function, a caller's
// release won't take it to return, and rejects the guards. test/release.sh checks for that.
pub spec fn is_in_range(first: Registers, lines: Int) -> Bool {
  0 <= first.start < lines and 0 <= first.gap <= lines and 1 <= first.countdown <= first.pace
}

// Returns the registers after a leveller has made so many more stores and copies. A countdown of 0
// means that the last was the store that made a move due, so that its copy is still owed.
internal fn Registers.after(self, lines: LineCount, writes: i128) -> Registers {
  // No memory survives more writes than this.
  require @fits(lines), 0 <= writes < 1 << 111

  claim result == replayed(self, lines, writes)

  proof replay_in_one_go(self, lines, writes)
  since_move = writes + (@pace - @countdown)
  steps = since_move / (i128(@pace) + 1) + (lines - @gap)
  Registers {
    start: Int((steps / (lines + 1) + @start) % lines),
    gap: lines - Int(steps % (lines + 1)),
    pace: @pace,
    countdown: @pace - Int(since_move % (i128(@pace) + 1)),
  }
}

// What `after` works out, one write at a time.
pub spec fn replayed(first: Registers, lines: LineCount, writes: Int) -> Registers {
  require is_in_range(first, lines)

  claim 0 <= result.start < lines and 0 <= result.gap <= lines
  claim result.pace == first.pace and 0 <= result.countdown <= first.pace

  if writes <= 0 { return first }
  last = replayed(first, lines, writes - 1)
  if last.countdown > 0 { return Registers { ..last, countdown: last.countdown - 1 } }
  if last.gap > 0 {
    return Registers { ..last, gap: last.gap - 1, countdown: last.pace }
  }

  start = if last.start + 1 == lines { 0 } else { last.start + 1 }
  Registers { start, gap: lines, pace: last.pace, countdown: last.pace }
}

// The countdown, the gap and the start turn over like the wheels of an odometer.
proof fn replay_in_one_go(first: Registers, lines: LineCount, writes: Int) {
  require is_in_range(first, lines), writes >= 0

  spec now = replayed(first, lines, writes)
  spec since_move = writes + (first.pace - first.countdown)
  spec steps = since_move / (first.pace + 1) + (lines - first.gap)
  spec laps = steps / (lines + 1) + first.start

  claim now.countdown == first.pace - since_move % (first.pace + 1)
  claim now.gap == lines - steps % (lines + 1)
  claim now.start == laps % lines

  if writes > 0 {
    replay_in_one_go(first, lines, writes - 1)

    // Each wheel turns by one at most, and only when the one before it wraps around.
    count_on(since_move - 1, first.pace + 1)
    if steps > 0 { count_on(steps - 1, lines + 1) }  // The gap is the middle wheel.
    if laps > 0 { count_on(laps - 1, lines) }        // The start is the last wheel.
  }
}

proof fn count_on(n: Int, base: Int) {
  require n >= 0, base >= 1

  claim if n % base == base - 1 {
    (n + 1) % base == 0 and (n + 1) / base == n / base + 1
  } else {
    (n + 1) % base == n % base + 1 and (n + 1) / base == n / base
  }
}
