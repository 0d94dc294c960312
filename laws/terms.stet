// The terms that several files of laws share.

must not panic

import /startgap { Leveller }

pub data Update<Line: Plain> { line: Int, value: Line }

// Whether some place is worn out. Until then, and while there's power, any line can be written.
pub spec fn has_worn_place<Line: Plain>(leveller: Leveller<Line>) -> Bool {
  leveller.memory.wear.has(leveller.memory.endurance)
}

// Whether the power is off, or is planned to go.
pub spec fn has_cut<Line: Plain>(leveller: Leveller<Line>) -> Bool {
  leveller.memory.cut_after is not none
}

// The wear that a place has gained since `first`.
pub spec fn added_wear<Line: Plain>(first: Leveller<Line>, now: Leveller<Line>, place: Int) -> Int {
  require first.lines() == now.lines(), 0 <= place <= now.lines()

  now.memory.wear[place] - first.memory.wear[place]
}

// A line stays in a place for `lines * pace` writes, and this is how many of those are over. For
// the gap it's negative, and counts up to the next stay.
pub spec fn stay_so_far<Line: Plain>(leveller: Leveller<Line>, place: Int) -> Int {
  distance(leveller.lines(), leveller.rotation.gap, place) * leveller.pace - leveller.countdown
}

// How many steps forward around the ring lead from one place to another.
pub spec fn distance(lines: Int, from: Int, to: Int) -> Int {
  if to >= from { to - from } else { to - from + lines + 1 }
}
