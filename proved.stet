// Laws about many calls. Each is a function that makes the real calls, and is here only for its
// proof. This file has no "pub module" line, so the package's users can't import it.

must not panic

import ./memory { is_aged_from }
import ./startgap {
  Count, Endurance, Leveller, LineCount, Memory, Pace, Registers, Rotation, is_restart_of,
}

pub data Update<Line: Plain> { line: Int, value: Line }

// Whether some place is worn out. Until then, and while there's power, any line can be written.
pub spec fn has_worn_place<Line: Plain>(leveller: Leveller<Line>) -> Bool {
  leveller.memory.wear.has(leveller.memory.endurance)
}

// Whether the power is off, or is planned to go.
pub spec fn has_cut<Line: Plain>(leveller: Leveller<Line>) -> Bool {
  leveller.memory.cut_after is not none
}

// A line reads back its last write, whatever is then written to other lines or refused.
pub fn write_then_read<Line: Plain>(
  edit leveller: Leveller<Line>,
  line: Int,
  value: Line,
  later: [Update<Line>],
) -> Line? {
  claim if result is some(read_back) {
    identical(read_back, value) and identical(leveller.held(line), value)
  } else {
    not 0 <= line < leveller.lines()
      or has_worn_place(old leveller)
      or old leveller.memory.cut_after == 0
  }

  leveller.write(line, value) catch _ { return none }
  for update in later {
    // The line may be moved, but it takes its value with it.
    invariant 0 <= line < leveller.lines() and identical(leveller.held(line), value)

    if update.line != line {
      leveller.write(update.line, update.value) catch _ { continue }
    }
  }

  some(leveller.read(line) catch _ { never })
}

// Makes a lap, from wherever the gap is until it's there again. Every line ends up one place
// further around the ring, not counting the gap.
pub fn lap(before: Rotation) -> Rotation {
  claim result.lines == before.lines and result.gap == before.gap
  claim every line in 0..before.lines {
    next = (before.place_of(line) + 1) % (before.lines + 1)
    result.place_of(line) == (next + Int(next == before.gap)) % (before.lines + 1)
  }

  // So with the gap in the last place, the last line comes around to the first.
  claim if before.gap == before.lines {
    every line in 0..before.lines {
      result.place_of(line) == (before.place_of(line) + 1) % before.lines
    }
  }

  var rotation = before
  for moves in 0..before.lines {
    invariant distance(before.lines, rotation.gap, before.gap) == moves
    invariant rotation.start == (before.start + Int(moves > before.gap)) % before.lines

    rotation = rotation.moved()
  }

  rotation.moved()
}

// Whatever is written, the memory takes exactly one extra write for each `pace` that are accepted.
// That includes those that had been counted toward the next move already. The last may be owed.
pub fn count_accepted<Line: Plain>(edit leveller: Leveller<Line>, updates: [Update<Line>]) -> Size {
  spec before = old leveller
  spec counted = before.pace - before.countdown

  claim leveller.memory.wear.sum() + Int(leveller.countdown == 0)
    == before.memory.wear.sum() + result + (counted + result) / before.pace

  claim has_worn_place(leveller)
    or has_cut(before)
    or result == updates.count(update => 0 <= update.line < before.lines())

  var accepted = 0
  spec var moves = 0
  for at, update in updates {
    invariant counted + accepted == moves * leveller.pace + leveller.pace - leveller.countdown
    invariant leveller.memory.wear.sum() == before.memory.wear.sum() + accepted + moves
    invariant has_cut(before) or not has_cut(leveller)
    invariant has_worn_place(leveller)
      or has_cut(before)
      or accepted == updates[..at].count(earlier => 0 <= earlier.line < before.lines())

    spec is_due = leveller.countdown == 1 and leveller.memory.cut_after != 1
    leveller.write(update.line, update.value) catch _ { continue }
    accepted += 1
    spec moves += Int(is_due)
  }

  accepted
}

// A leveller's memory can be resumed with that leveller's registers, and with no others. Its lines
// are kept, and unless there was a cut to drop, it's just as it was.
pub fn power_cycle<Line: Plain>(leveller: Leveller<Line>, saved: Registers) -> Leveller<Line> {
  claim succeeds == (saved == leveller.registers())
  claim if succeeds and not has_cut(leveller) { identical(result, leveller) }
  claim if succeeds {
    result.lines() == leveller.lines()
      and every line in 0..leveller.lines() { identical(result.held(line), leveller.held(line)) }
  }

  Leveller<Line>.resume(leveller.memory, saved)
}

// Ageing a place leaves just the memory that so many writes of its own value would, including those
// that are refused. It returns both, and no later call can tell them apart.
pub fn age_or_use<Line: Plain>(
  first: Memory<Line>,
  place: Size,
  writes: Count,
) -> (Memory<Line>, Memory<Line>) {
  proved require place < first.places() and first.cut_after is none

  claim identical(result.0, result.1)

  var aged = first, used = first
  aged.age(place, writes)
  for done in 0..writes {
    invariant is_aged_from(used, first, place, done)

    used.write(place, first.contents[place]) catch _ { continue }
  }

  (aged, used)
}

// An aged place takes the rest of its endurance in writes, no more and no fewer, and keeps the
// last.
pub fn age_then_use_up<Line: Plain>(
  edit memory: Memory<Line>,
  place: Size,
  writes: Count,
  value: Line,
) -> Count {
  proved require place < memory.places() and memory.cut_after is none

  spec first = old memory
  spec left = max(first.endurance - first.wear[place] - writes, 0)

  claim result == left
  claim identical(memory.contents[place], if left > 0 { value } else { first.contents[place] })

  memory.age(place, writes)
  var accepted = 0
  loop {
    invariant memory.cut_after is none and accepted + memory.endurance - memory.wear[place] == left
    invariant identical(
      memory.contents[place],
      if accepted > 0 { value } else { first.contents[place] },
    )

    memory.write(place, value) catch _ { return accepted }
    accepted += 1
  }
}

pub type Event<Line: Plain> =
  | write(Update<Line>)
  | age(Size, Count)
  | plan_cut(Count)
  | restart
  | resume

// Wherever and however often the power is cut, a restart leaves just what the writes that succeeded
// and any ageing would have left with no cut. It returns both, and their lines, registers, marks
// and wear agree.
pub fn rehearse_cuts<Line: Plain>(
  first: Leveller<Line>,
  events: [Event<Line>],
) -> (Leveller<Line>, Leveller<Line>) {
  proved require not has_cut(first)

  claim succeeds and identical(result.0, result.1)

  var cut = first, uncut = first
  for event in events {
    // The one with no cuts is always where a restart would take the other.
    invariant not has_cut(uncut) and is_restart_of(uncut, cut.memory)

    match event {
      :write(update) => {
        spec before = cut
        cut.write(update.line, update.value) catch _ { continue }

        // The power was on, so no move was owed, and the two began this write alike.
        prove before.countdown > 0
        prove uncut.rotation == before.rotation and uncut.countdown == before.countdown
        prove every place in 0..=before.lines() {
          identical(uncut.memory.contents[place], before.memory.contents[place])
            and uncut.memory.marks[place] == before.memory.marks[place]
            and uncut.memory.wear[place] == before.memory.wear[place]
        }

        uncut.write(update.line, update.value)

        // Now they differ only by a move that may be owed, which has yet to turn the rotation,
        prove uncut.rotation == if cut.countdown == 0 { cut.rotation.moved() } else { cut.rotation }

        // wear the gap,
        prove every place in 0..=before.lines() {
          uncut.memory.wear[place]
            == cut.memory.wear[place] + Int(cut.countdown == 0 and place == cut.rotation.gap)
        }

        // raise its mark,
        prove every place in 0..=before.lines() {
          uncut.memory.marks[place]
            == cut.memory.marks[place] + Int(cut.countdown == 0 and place == cut.rotation.gap)
        }

        // and fill it.
        prove every place in 0..=before.lines() {
          identical(
            uncut.memory.contents[place],
            cut.memory.contents[
              if cut.countdown == 0 and place == cut.rotation.gap {
                uncut.rotation.gap
              } else {
                place
              }
            ],
          )
        }

        prove is_restart_of(uncut, cut.memory)
      }
      :age(place, writes) => if place <= cut.lines() {
        cut.age(place, writes)
        uncut.age(place, writes)
      }
      :plan_cut(after) => cut.plan_cut(after)
      :restart => cut = Leveller<Line>.restart(cut.memory)
      :resume => cut = Leveller<Line>.resume(cut.memory, cut.registers())
    }
  }

  (Leveller<Line>.restart(cut.memory), uncut)
}

pub type Door = shut | open(u8)
pub data Gate { tally: u64, label: [u8; 4], door: Door, last_ticket: Int?, rate: F64 }

// A generic function is only proved for the types that it's called with. So this uses every call
// and law with each kind of line, including those that can be none, as an unused backup is.
pub fn use_each_kind_of_line(gate: Gate) {
  make_every_call<Int>(0)
  make_every_call<u64>(0)
  make_every_call<F64>(0.0)
  make_every_call<[u8; 64]>([0; 64])
  make_every_call<Gate>(gate)
  make_every_call<Int?>(none)
  make_every_call<Int??>(none)
}

fn make_every_call<Line: Plain>(value: Line) {
  var leveller = Leveller<Line>.new(lines: 1, blank: value, endurance: 1)
  _ = power_cycle(leveller, leveller.registers())
  _ = rehearse_cuts(leveller, [])
  _ = write_steadily(edit leveller, [], [], least: [0], most: [0], place: 0)
  _ = write_then_read(edit leveller, 0, value, [])
  _ = count_accepted(edit leveller, [])
  _ = hammer_fresh(lines: 1, blank: value, endurance: 1, pace: 1, line: 0, values: [])
  _ = hammer_by_default(lines: 1, blank: value, endurance: 1, line: 0, values: [])

  var memory = Memory<Line>.new(places: 1, blank: value, endurance: 1)
  if not memory.is_worn_out(0) { memory.write(0, value) }
  _ = age_or_use(memory, place: 0, writes: 0)
  _ = age_then_use_up(edit memory, place: 0, writes: 0, value: value)
  memory.plan_cut(0)
  _ = memory.wear_report()
}

// However long one line is hammered, and whatever came before, no place gains more than
// `lines * pace + 1` writes on another. That doesn't grow, so the wear tends to even.
pub fn hammer<Line: Plain>(edit leveller: Leveller<Line>, line: Int, values: [Line]) {
  require 0 <= line < leveller.lines()

  spec first = old leveller
  spec lines = first.lines()

  claim leveller.lines() == lines
  claim every a in 0..=lines {
    every b in 0..=lines {
      added_wear(first, leveller, a) - added_wear(first, leveller, b) <= lines * first.pace + 1
    }
  }

  claim if values.last() is some(last) {
    has_worn_place(leveller) or has_cut(first) or identical(leveller.held(line), last)
  }

  spec var base = 0
  for value in values {
    invariant has_cut(first) or not has_cut(leveller)

    // All places share `base`, and differ only by a part that's bounded.
    invariant every place in 0..=lines {
      added_wear(first, leveller, place) == base + uneven_wear(first, leveller, line, place)
    }

    spec before = leveller.rotation
    leveller.write(line, value) catch _ { continue }

    // Every place has had one more copy when the gap is back where it began, and one more stay
    // when the line is.
    spec base += Int(
      before.gap != first.rotation.gap and leveller.rotation.gap == first.rotation.gap
    )
    spec home = first.rotation.place_of(line)
    spec is_home = before.place_of(line) != home and leveller.rotation.place_of(line) == home
    spec base += if is_home { lines * first.pace } else { 0 }
  }
}

// So in a fresh memory, no place is ever more than that ahead of another.
pub fn hammer_fresh<Line: Plain>(
  lines: LineCount,
  blank: Line,
  endurance: Endurance,
  pace: Pace,
  line: Int,
  values: [Line],
) -> Leveller<Line> {
  require 0 <= line < lines

  claim result.lines() == lines
  claim every a in 0..=lines {
    every b in 0..=lines {
      result.memory.wear[a] - result.memory.wear[b] <= lines * pace + 1
    }
  }

  var leveller = Leveller<Line>.new(lines, blank, endurance, pace)
  hammer(edit leveller, line, values)
  leveller
}

// That bound says nothing if it's more than the endurance. So with the default pace, a hammered
// line can't wear out a place until every other has had about nine tenths of its writes. Even the
// fastest pace has stays of `lines` writes, so that much may be left over in any case.
pub fn hammer_by_default<Line: Plain>(
  lines: LineCount,
  blank: Line,
  endurance: Endurance,
  line: Int,
  values: [Line],
) -> Leveller<Line> {
  require 0 <= line < lines

  claim result.lines() == lines
  claim if has_worn_place(result) {
    every place in 0..=lines {
      endurance - result.memory.wear[place] <= max(endurance / 10, lines) + 1
    }
  }

  // It doesn't get there by moving the gap more often than it has to.
  claim result.pace == 100 or (result.pace < 100 and lines * (result.pace + 1) > endurance / 10)

  var leveller = Leveller<Line>.new(lines, blank, endurance)
  hammer(edit leveller, line, values)
  leveller
}

// Writes the lines in `order` until one is refused, and returns how many weren't. In a *tour* of
// `lines` laps, every line stays in every place once. So if the mix of lines is steady, a tour
// costs any place one stay of each line and `lines` copies, whichever lines are the busy ones.
pub fn write_steadily<Line: Plain>(
  edit leveller: Leveller<Line>,
  order: [Size],
  values: [Line],
  least: [Size],
  most: [Size],
  place: Size,
) -> Size {
  proved require values.size == order.size and not has_cut(leveller)
  proved require place <= leveller.lines() and every line in order { line < leveller.lines() }
  proved require is_steady(order, leveller.lines(), leveller.pace, least, most)

  spec first = old leveller
  spec lines = first.lines()
  spec lap = (lines + 1) * first.pace

  claim leveller.lines() == lines
  claim result == order.size or (result < order.size and has_worn_place(leveller))

  // The slack is for the unfinished tours at each end, and doesn't grow.
  claim added_wear(first, leveller, place) >= (result / (lines * lap) - 1) * (least.sum() + lines)
  claim added_wear(first, leveller, place) <= (result / (lines * lap) + 2) * (most.sum() + lines)

  // The lines come to a place in falling order, so count a tour each time that line 0 leaves.
  spec var tours = 0
  var done = 0
  while done < order.size {
    spec tenant = tenant_of(leveller.rotation, place)
    spec so_far = stay_so_far(leveller, place)
    spec from_stay = if so_far < 0 {
      0
    } else {
      1 + order[max(0, done - so_far)..done].count_of(tenant)
    }

    invariant 0 <= done <= order.size and not has_cut(leveller)
    invariant tour_so_far(first, place) + done
      == tours * (lines * lap) + tour_so_far(leveller, place)

    // The wear is from whole tours, this tour's finished stays, and this stay. The lower bound
    // gives up one tour, since the first may have begun before these writes did.
    invariant added_wear(first, leveller, place)
      <= tours * stays_from(most, 0) + stays_from(most, tenant + 1) + from_stay
    invariant added_wear(first, leveller, place)
      >= (tours - 1) * stays_from(least, 0)
        + if so_far > done {
          stays_from(least, tenant)
        } else {
          stays_from(least, tenant + 1) + from_stay
        }

    spec before = leveller
    leveller.write(order[done], values[done]) catch _ { break }

    // The place is worn by the copy that brings its tenant in, and then by that line's writes.
    spec leaves = so_far == lines * first.pace - 1
    prove stay_so_far(leveller, place) == if leaves { -first.pace } else { so_far + 1 }
    prove tenant_of(leveller.rotation, place)
      == if not leaves { tenant } else if tenant == 0 { lines - 1 } else { tenant - 1 }
    prove added_wear(before, leveller, place)
      == Int(so_far == -1) + Int(so_far >= 0 and order[done] == tenant)

    // When the tenant leaves, its stay joins the finished ones, and has to be within its bounds.
    prove stays_from(most, tenant) == stays_from(most, tenant + 1) + most[tenant] + 1
    prove stays_from(least, tenant) == stays_from(least, tenant + 1) + least[tenant] + 1
    prove stays_from(most, lines) == 0 and stays_from(least, lines) == 0
    prove if so_far >= 0 {
      order[max(0, done - so_far)..done + 1].count_of(tenant)
        == from_stay - 1 + Int(order[done] == tenant)
    }

    prove if leaves {
      order[max(0, done - so_far)..done + 1].count_of(tenant) <= most[tenant]
    }

    prove if leaves and so_far <= done {
      order[max(0, done - so_far)..done + 1].count_of(tenant) >= least[tenant]
    }

    done += 1
    spec tours += Int(tenant == 0 and leaves)
  }

  // An unfinished tour costs between nothing and a whole one.
  spec tenant = tenant_of(leveller.rotation, place)
  spec so_far = stay_so_far(leveller, place)
  spec whole = done / (lines * lap)
  prove whole <= tours <= whole + 1
  prove stays_from(most, 0) == most.sum() + lines and stays_from(least, 0) == least.sum() + lines
  prove stays_from(most, tenant) == stays_from(most, tenant + 1) + most[tenant] + 1
  prove if so_far >= 0 {
    order[max(0, done - so_far)..done].count_of(tenant)
      <= order[max(0, done - lines * first.pace)..done].count_of(tenant)
      <= most[tenant]
  }

  prove added_wear(first, leveller, place) <= (tours + 1) * stays_from(most, 0)
  prove added_wear(first, leveller, place) >= (tours - 1) * stays_from(least, 0)
  prove (tours + 1) * stays_from(most, 0) <= (whole + 2) * stays_from(most, 0)
  prove (tours - 1) * stays_from(least, 0) >= (whole - 1) * stays_from(least, 0)
  done
}

// In any `lines * pace` writes in a row, a line is written from `least[line]` to `most[line]`
// times.
pub spec fn is_steady(order: [Size], lines: Int, pace: Int, least: [Size], most: [Size]) -> Bool {
  least.size == lines and most.size == lines and every line in 0..lines {
    every to in 0..=order.size {
      from = to - lines * pace
      writes = order[min(to, max(0, from))..to].count_of(line)
      writes <= most[line] and (from < 0 or writes >= least[line])
    }
  }
}

// Even a writer who aims at one place can only give it a whole stay of each line that they use. So
// the law above covers any order, and with `k` busy lines a tour costs a place at most `k` stays.
pub proof fn any_order_has_bounds(
  order: [Size],
  lines: LineCount,
  pace: Pace,
  least: [Size],
  most: [Size],
) {
  require least.size == lines, most.size == lines
  require every line in 0..lines {
    least[line] == 0 and most[line] == if order.has(line) { lines * pace } else { 0 }
  }

  claim is_steady(order, lines, pace, least, most)
}

// The wear from one stay of each line from `line` on, with the copy that brings it in.
spec fn stays_from(writes: [Size], line: Int) -> Int {
  require 0 <= line <= writes.size

  claim 0 <= result <= writes.sum() + writes.size

  writes[line..].sum() + writes.size - line
}

// The line that's in a place, or for the gap, the one that comes next.
spec fn tenant_of(rotation: Rotation, place: Int) -> Int {
  require 0 <= place <= rotation.lines

  claim 0 <= result < rotation.lines
  claim place == rotation.gap or rotation.place_of(result) == place

  line = place - Int(place >= rotation.gap) - rotation.start
  if line < 0 { line + rotation.lines } else { line }
}

// How many writes there have been since line 0 last left a place.
spec fn tour_so_far<Line: Plain>(leveller: Leveller<Line>, place: Int) -> Int {
  require 0 <= place <= leveller.lines(), leveller.countdown > 0

  claim 0 <= result < leveller.lines() * ((leveller.lines() + 1) * leveller.pace)

  laps = leveller.lines() - 1 - tenant_of(leveller.rotation, place)
  laps * ((leveller.lines() + 1) * leveller.pace) + leveller.pace + stay_so_far(leveller, place)
}

pub spec fn added_wear<Line: Plain>(first: Leveller<Line>, now: Leveller<Line>, place: Int) -> Int {
  require first.lines() == now.lines(), 0 <= place <= now.lines()

  now.memory.wear[place] - first.memory.wear[place]
}

// A place's wear since `first` from the gap's unfinished lap, and from the hammered line's
// unfinished tour of the ring. Part of the line's first stay was over before the hammering began.
spec fn uneven_wear<Line: Plain>(
  first: Leveller<Line>,
  now: Leveller<Line>,
  line: Int,
  place: Int,
) -> Int {
  require first.lines() == now.lines(), 0 <= line < now.lines()

  Rotation { lines, gap, .. } = first.rotation
  home = first.rotation.place_of(line)
  here = now.rotation.place_of(line)
  from_lap = Int(distance(lines, place, gap) < distance(lines, now.rotation.gap, gap))
  from_tour = if place == here {
    stay_so_far(now, here)
  } else if distance(lines, home, place) < distance(lines, home, here) {
    lines * first.pace
  } else {
    0
  }

  from_lap + from_tour - if place == home { stay_so_far(first, home) } else { 0 }
}

// A line stays in a place for `lines * pace` writes, and this is how many of those are over. For
// the gap it's negative, and counts up to the next stay.
spec fn stay_so_far<Line: Plain>(leveller: Leveller<Line>, place: Int) -> Int {
  distance(leveller.lines(), leveller.rotation.gap, place) * leveller.pace - leveller.countdown
}

// How many steps forward around the ring lead from one place to another.
spec fn distance(lines: Int, from: Int, to: Int) -> Int {
  if to >= from { to - from } else { to - from + lines + 1 }
}
