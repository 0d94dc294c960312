// Laws on what levelling costs, and on how evenly one hammered line wears the places.

must not panic

import /startgap { Endurance, Leveller, LineCount, Rotation }
import ./terms { Update, added_wear, distance, has_cut, has_worn_place, stay_so_far }

// Whatever is written, the memory takes exactly one extra write for each `pace` that are accepted.
// That includes those that had been counted toward the next move already. The last may be owed.
pub fn count_accepted<Line: Plain>(edit leveller: Leveller<Line>, updates: [Update<Line>]) -> Size {
  spec before = old leveller
  spec counted = before.pace - before.countdown

  claim leveller.memory.wear.sum() + Int(leveller.countdown == 0)
    == before.memory.wear.sum() + result + (counted + result) / before.pace

  claim has_worn_place(leveller)
    or has_cut(before)
    or result == updates.count(update => 0 <= update.line < before.lines())

  var accepted = 0
  spec var moves = 0
  for at, update in updates {
    invariant counted + accepted == moves * leveller.pace + leveller.pace - leveller.countdown
    invariant leveller.memory.wear.sum() == before.memory.wear.sum() + accepted + moves
    invariant has_cut(before) or not has_cut(leveller)
    invariant has_worn_place(leveller)
      or has_cut(before)
      or accepted == updates[..at].count(earlier => 0 <= earlier.line < before.lines())

    spec is_due = leveller.countdown == 1 and leveller.memory.cut_after != 1
    leveller.write(update.line, update.value) catch _ { continue }
    accepted += 1
    spec moves += Int(is_due)
  }

  accepted
}

// However long one line is hammered, and whatever came before, no place gains more than
// `lines * pace + 1` writes on another. That doesn't grow, so the wear tends to even.
pub fn hammer<Line: Plain>(edit leveller: Leveller<Line>, line: Int, values: [Line]) {
  require 0 <= line < leveller.lines()

  spec first = old leveller
  spec lines = first.lines()

  claim leveller.lines() == lines
  claim every a in 0..=lines {
    every b in 0..=lines {
      added_wear(first, leveller, a) - added_wear(first, leveller, b) <= lines * first.pace + 1
    }
  }

  claim if values.last() is some(last) {
    has_worn_place(leveller) or has_cut(first) or identical(leveller.held(line), last)
  }

  spec var base = 0
  for value in values {
    invariant has_cut(first) or not has_cut(leveller)

    // All places share `base`, and differ only by a part that's bounded.
    invariant every place in 0..=lines {
      added_wear(first, leveller, place) == base + uneven_wear(first, leveller, line, place)
    }

    spec before = leveller.rotation
    leveller.write(line, value) catch _ { continue }

    // Every place has had one more copy when the gap is back where it began, and one more stay
    // when the line is.
    spec base += Int(
      before.gap != first.rotation.gap and leveller.rotation.gap == first.rotation.gap
    )
    spec home = first.rotation.place_of(line)
    spec is_home = before.place_of(line) != home and leveller.rotation.place_of(line) == home
    spec base += if is_home { lines * first.pace } else { 0 }
  }
}

// A place's wear since `first` from the gap's unfinished lap, and from the hammered line's
// unfinished tour of the ring. Part of the line's first stay was over before the hammering began.
spec fn uneven_wear<Line: Plain>(
  first: Leveller<Line>,
  now: Leveller<Line>,
  line: Int,
  place: Int,
) -> Int {
  require first.lines() == now.lines(), 0 <= line < now.lines()

  Rotation { lines, gap, .. } = first.rotation
  home = first.rotation.place_of(line)
  here = now.rotation.place_of(line)
  from_lap = Int(distance(lines, place, gap) < distance(lines, now.rotation.gap, gap))
  from_tour = if place == here {
    stay_so_far(now, here)
  } else if distance(lines, home, place) < distance(lines, home, here) {
    lines * first.pace
  } else {
    0
  }

  from_lap + from_tour - if place == home { stay_so_far(first, home) } else { 0 }
}

// `hammer`'s bound says nothing if it's more than the endurance. So with the default pace, a
// hammered line can't wear out a place until every other has had about nine tenths of its writes.
// Even the fastest pace has stays of `lines` writes, so that much may be left over in any case.
pub fn hammer_by_default<Line: Plain>(
  lines: LineCount,
  blank: Line,
  endurance: Endurance,
  line: Int,
  values: [Line],
) -> Leveller<Line> {
  require 0 <= line < lines

  claim result.lines() == lines
  claim if has_worn_place(result) {
    every place in 0..=lines {
      endurance - result.memory.wear[place] <= max(endurance / 10, lines) + 1
    }
  }

  // It doesn't get there by moving the gap more often than it has to.
  claim result.pace == 100 or (result.pace < 100 and lines * (result.pace + 1) > endurance / 10)

  var leveller = Leveller<Line>.new(lines, blank, endurance)
  hammer(edit leveller, line, values)
  leveller
}
