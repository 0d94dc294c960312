// Laws about many calls. Each is a function that makes the real calls, and is here only for its
// proof. This file has no "pub module" line, so the package's users can't import it.

must not panic

import ./startgap { Endurance, Leveller, LineCount, Memory, Pace, Rotation }

pub data Update<Line: Plain> { line: Int, value: Line }

// Whether some place is worn out. Until then, every write to a line that exists is accepted.
pub spec fn has_worn_place<Line: Plain>(leveller: Leveller<Line>) -> Bool {
  leveller.memory.wear.has(leveller.memory.endurance)
}

// A line reads back its last write, whatever is then written to other lines or refused.
pub fn write_then_read<Line: Plain>(
  edit leveller: Leveller<Line>,
  line: Int,
  value: Line,
  later: [Update<Line>],
) -> Line? {
  claim if result is some(read_back) {
    identical(read_back, value) and identical(leveller.held(line), value)
  } else {
    not 0 <= line < leveller.lines() or has_worn_place(old leveller)
  }

  leveller.write(line, value) catch _ { return none }
  for update in later {
    // The line may be moved, but it takes its value with it.
    invariant 0 <= line < leveller.lines() and identical(leveller.held(line), value)

    if update.line != line {
      leveller.write(update.line, update.value) catch _ { continue }
    }
  }

  some(leveller.read(line) catch _ { never })
}

// Makes a lap, from wherever the gap is until it's there again. Every line ends up one place
// further around the ring, not counting the gap.
pub fn lap(before: Rotation) -> Rotation {
  claim result.lines == before.lines and result.gap == before.gap
  claim every line in 0..before.lines {
    next = (before.place_of(line) + 1) % (before.lines + 1)
    result.place_of(line) == (next + Int(next == before.gap)) % (before.lines + 1)
  }

  // So with the gap in the last place, the last line comes around to the first.
  claim if before.gap == before.lines {
    every line in 0..before.lines {
      result.place_of(line) == (before.place_of(line) + 1) % before.lines
    }
  }

  var rotation = before
  for moves in 0..before.lines {
    invariant rotation.lines == before.lines
    invariant distance(before.lines, rotation.gap, before.gap) == moves
    invariant rotation.start == (before.start + Int(moves > before.gap)) % before.lines

    rotation = rotation.moved()
  }

  rotation.moved()
}

// Whatever is written, the memory takes exactly one extra write for each `pace` that are accepted.
// That includes those that had been counted toward the next move already.
pub fn count_accepted(edit leveller: Leveller<Int>, updates: [Update<Int>]) -> Size {
  spec before = old leveller
  spec counted = before.pace - before.countdown

  claim leveller.memory.wear.sum()
    == before.memory.wear.sum() + result + (counted + result) / before.pace

  claim has_worn_place(leveller)
    or result == updates.count(update => 0 <= update.line < before.lines())

  var accepted = 0
  spec var moves = 0
  for done, update in updates {
    invariant counted + accepted == moves * leveller.pace + leveller.pace - leveller.countdown
    invariant leveller.memory.wear.sum() == before.memory.wear.sum() + accepted + moves
    invariant has_worn_place(leveller)
      or accepted == updates[..done].count(earlier => 0 <= earlier.line < before.lines())

    spec is_due = leveller.countdown == 1
    leveller.write(update.line, update.value) catch _ { continue }
    accepted += 1
    spec moves += Int(is_due)
  }

  accepted
}

// A leveller can always be resumed from its own memory and registers, and is then just as it was.
pub fn power_cycle<Line: Plain>(leveller: Leveller<Line>) -> Leveller<Line> {
  claim succeeds and identical(result, leveller)

  Leveller<Line>.resume(leveller.memory, leveller.registers())
}

pub type Door = shut | open(u8)
pub data Gate { tally: u64, label: [u8; 4], door: Door, last_ticket: Int?, rate: F64 }

// A generic function is only proved for the types that it's called with. So this makes every call
// with each kind of line, including those that can be none, as an unused backup is.
pub fn use_each_kind_of_line(gate: Gate) {
  make_every_call<Int>(0)
  make_every_call<u64>(0)
  make_every_call<F64>(0.0)
  make_every_call<[u8; 64]>([0; 64])
  make_every_call<Gate>(gate)
  make_every_call<Int?>(none)
  make_every_call<Int??>(none)
}

fn make_every_call<Line: Plain>(value: Line) {
  var leveller = power_cycle(Leveller<Line>.new(lines: 1, blank: value, endurance: 1))
  _ = write_then_read(edit leveller, 0, value, [])

  var memory = Memory<Line>.new(places: 1, blank: value, endurance: 1)
  if not memory.is_worn_out(0) { memory.write(0, value) }
  _ = memory.wear_report()
}

// However long one line of a fresh memory is hammered, no place is ever more than
// `lines * pace + 1` writes ahead of another. That doesn't grow, so the wear tends to even.
pub fn hammer(
  lines: LineCount,
  endurance: Endurance,
  pace: Pace,
  line: Int,
  values: [Int],
) -> Leveller<Int> {
  require 0 <= line < lines

  claim result.lines() == lines
  claim every a in 0..=lines {
    every b in 0..=lines {
      result.memory.wear[a] - result.memory.wear[b] <= lines * pace + 1
    }
  }

  var leveller = Leveller<Int>.new(lines, 0, endurance, pace)
  spec var base = 0
  for value in values {
    // All places share `base`, and differ only by a part that's bounded.
    invariant every place in 0..=lines {
      leveller.memory.wear[place] == base + uneven_wear(leveller, line, place)
    }

    spec before = leveller
    leveller.write(line, value) catch _ { continue }

    // Every place has had one more copy when the gap finishes a lap, and one more stay when the
    // line is back where it began.
    spec base += Int(before.rotation.gap == 0 and leveller.rotation.gap != 0)
    spec is_home =
      before.rotation.place_of(line) != line and leveller.rotation.place_of(line) == line
    spec base += if is_home { lines * pace } else { 0 }
  }

  leveller
}

// A place's wear from the gap's unfinished lap, and from the hammered line's unfinished tour of the
// ring. The line stays in each place for `lines` moves of the gap, but its very first stay was
// `line` moves shorter.
spec fn uneven_wear(leveller: Leveller<Int>, line: Int, place: Int) -> Int {
  require 0 <= line < leveller.lines()

  Rotation { lines, gap, .. } = leveller.rotation
  here = leveller.rotation.place_of(line)
  stay = lines * leveller.pace
  writes_left = (distance(lines, here, gap) - 1) * leveller.pace + leveller.countdown
  from_tour = if place == here {
    stay - writes_left
  } else if distance(lines, line, place) < distance(lines, line, here) {
    stay
  } else {
    0
  }

  Int(place > gap) + from_tour - if place == line { line * leveller.pace } else { 0 }
}

// How many steps forward around the ring lead from one place to another.
spec fn distance(lines: Int, from: Int, to: Int) -> Int {
  if to >= from { to - from } else { to - from + lines + 1 }
}
