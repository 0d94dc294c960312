// Laws on how evenly several busy lines wear the places.

must not panic

import /startgap { Leveller, LineCount, Pace, Rotation }
import ./terms { added_wear, has_cut, has_worn_place, stay_so_far }

// Writes the lines in `order` until one is refused, and returns how many weren't. In a *tour* of
// `lines` laps, every line stays in every place once. So if the mix of lines is steady, a tour
// costs any place one stay of each line and `lines` copies, whichever lines are the busy ones.
pub fn write_steadily<Line: Plain>(
  edit leveller: Leveller<Line>,
  order: [Size],
  values: [Line],
  least: [Size],
  most: [Size],
  place: Size,
) -> Size {
  proved require values.size == order.size and not has_cut(leveller)
  proved require place <= leveller.lines() and every line in order { line < leveller.lines() }
  proved require is_steady(order, leveller.lines(), leveller.pace, least, most)

  spec first = old leveller
  spec lines = first.lines()
  spec lap = (lines + 1) * first.pace

  claim leveller.lines() == lines
  claim result == order.size or (result < order.size and has_worn_place(leveller))

  // The slack is for the unfinished tours at each end, and doesn't grow.
  claim added_wear(first, leveller, place) >= (result / (lines * lap) - 1) * (least.sum() + lines)
  claim added_wear(first, leveller, place) <= (result / (lines * lap) + 2) * (most.sum() + lines)

  // The lines come to a place in falling order, so count a tour each time that line 0 leaves.
  spec var tours = 0
  var done = 0
  while done < order.size {
    spec tenant = tenant_of(leveller.rotation, place)
    spec so_far = stay_so_far(leveller, place)
    spec from_stay = if so_far < 0 {
      0
    } else {
      1 + order[max(0, done - so_far)..done].count_of(tenant)
    }

    invariant 0 <= done <= order.size and not has_cut(leveller)
    invariant tour_so_far(first, place) + done
      == tours * (lines * lap) + tour_so_far(leveller, place)

    // The wear is from whole tours, this tour's finished stays, and this stay. The lower bound
    // gives up one tour, since the first may have begun before these writes did.
    invariant added_wear(first, leveller, place)
      <= tours * stays_from(most, 0) + stays_from(most, tenant + 1) + from_stay
    invariant added_wear(first, leveller, place)
      >= (tours - 1) * stays_from(least, 0)
        + if so_far > done {
          stays_from(least, tenant)
        } else {
          stays_from(least, tenant + 1) + from_stay
        }

    spec before = leveller
    leveller.write(order[done], values[done]) catch _ { break }

    // The place is worn by the copy that brings its tenant in, and then by that line's writes.
    spec leaves = so_far == lines * first.pace - 1
    prove stay_so_far(leveller, place) == if leaves { -first.pace } else { so_far + 1 }
    prove tenant_of(leveller.rotation, place)
      == if not leaves { tenant } else if tenant == 0 { lines - 1 } else { tenant - 1 }
    prove added_wear(before, leveller, place)
      == Int(so_far == -1) + Int(so_far >= 0 and order[done] == tenant)

    // When the tenant leaves, its stay joins the finished ones, and has to be within its bounds.
    prove stays_from(most, tenant) == stays_from(most, tenant + 1) + most[tenant] + 1
    prove stays_from(least, tenant) == stays_from(least, tenant + 1) + least[tenant] + 1
    prove stays_from(most, lines) == 0 and stays_from(least, lines) == 0
    prove if so_far >= 0 {
      order[max(0, done - so_far)..done + 1].count_of(tenant)
        == from_stay - 1 + Int(order[done] == tenant)
    }

    prove if leaves {
      order[max(0, done - so_far)..done + 1].count_of(tenant) <= most[tenant]
    }

    prove if leaves and so_far <= done {
      order[max(0, done - so_far)..done + 1].count_of(tenant) >= least[tenant]
    }

    done += 1
    spec tours += Int(tenant == 0 and leaves)
  }

  // An unfinished tour costs between nothing and a whole one.
  spec tenant = tenant_of(leveller.rotation, place)
  spec so_far = stay_so_far(leveller, place)
  spec whole = done / (lines * lap)
  prove whole <= tours <= whole + 1
  prove stays_from(most, 0) == most.sum() + lines and stays_from(least, 0) == least.sum() + lines
  prove stays_from(most, tenant) == stays_from(most, tenant + 1) + most[tenant] + 1
  prove if so_far >= 0 {
    order[max(0, done - so_far)..done].count_of(tenant)
      <= order[max(0, done - lines * first.pace)..done].count_of(tenant)
      <= most[tenant]
  }

  prove added_wear(first, leveller, place) <= (tours + 1) * stays_from(most, 0)
  prove added_wear(first, leveller, place) >= (tours - 1) * stays_from(least, 0)
  prove (tours + 1) * stays_from(most, 0) <= (whole + 2) * stays_from(most, 0)
  prove (tours - 1) * stays_from(least, 0) >= (whole - 1) * stays_from(least, 0)
  done
}

// In any `lines * pace` writes in a row, a line is written from `least[line]` to `most[line]`
// times.
pub spec fn is_steady(order: [Size], lines: Int, pace: Int, least: [Size], most: [Size]) -> Bool {
  least.size == lines and most.size == lines and every line in 0..lines {
    every to in 0..=order.size {
      from = to - lines * pace
      writes = order[min(to, max(0, from))..to].count_of(line)
      writes <= most[line] and (from < 0 or writes >= least[line])
    }
  }
}

// Even a writer who aims at one place can only give it a whole stay of each line that they use. So
// the law above covers any order, and with `k` busy lines a tour costs a place at most `k` stays.
pub proof fn any_order_has_bounds(
  order: [Size],
  lines: LineCount,
  pace: Pace,
  least: [Size],
  most: [Size],
) {
  require least.size == lines, most.size == lines
  require every line in 0..lines {
    least[line] == 0 and most[line] == if order.has(line) { lines * pace } else { 0 }
  }

  claim is_steady(order, lines, pace, least, most)
}

// The wear from one stay of each line from `line` on, with the copy that brings it in.
spec fn stays_from(writes: [Size], line: Int) -> Int {
  require 0 <= line <= writes.size

  claim 0 <= result <= writes.sum() + writes.size

  writes[line..].sum() + writes.size - line
}

// The line that's in a place, or for the gap, the one that comes next.
spec fn tenant_of(rotation: Rotation, place: Int) -> Int {
  require 0 <= place <= rotation.lines

  claim 0 <= result < rotation.lines
  claim place == rotation.gap or rotation.place_of(result) == place

  line = place - Int(place >= rotation.gap) - rotation.start
  if line < 0 { line + rotation.lines } else { line }
}

// How many writes there have been since line 0 last left a place.
spec fn tour_so_far<Line: Plain>(leveller: Leveller<Line>, place: Int) -> Int {
  require 0 <= place <= leveller.lines(), leveller.countdown > 0

  claim 0 <= result < leveller.lines() * ((leveller.lines() + 1) * leveller.pace)

  laps = leveller.lines() - 1 - tenant_of(leveller.rotation, place)
  laps * ((leveller.lines() + 1) * leveller.pace) + leveller.pace + stay_so_far(leveller, place)
}
