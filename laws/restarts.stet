// Laws on power cuts, restarts and resuming.

must not panic

import /startgap { Count, Leveller, Registers, is_restart_of }
import ./terms { Update, has_cut }

// A leveller's memory can be resumed with that leveller's registers, and with no others. Its lines
// are kept, and unless there was a cut to drop, it's just as it was.
pub fn power_cycle<Line: Plain>(leveller: Leveller<Line>, saved: Registers) -> Leveller<Line> {
  claim succeeds == (saved == leveller.registers())
  claim if succeeds and not has_cut(leveller) { identical(result, leveller) }
  claim if succeeds {
    result.lines() == leveller.lines()
      and every line in 0..leveller.lines() { identical(result.held(line), leveller.held(line)) }
  }

  Leveller<Line>.resume(leveller.memory, saved)
}

pub type Event<Line: Plain> =
  | write(Update<Line>)
  | age(Size, Count)
  | plan_cut(Count)
  | restart
  | resume

// Wherever and however often the power is cut, a restart leaves just what the writes that succeeded
// and any ageing would have left with no cut. It returns both, and their lines, registers, marks
// and wear agree.
pub fn rehearse_cuts<Line: Plain>(
  first: Leveller<Line>,
  events: [Event<Line>],
) -> (Leveller<Line>, Leveller<Line>) {
  proved require not has_cut(first)

  claim succeeds and identical(result.0, result.1)

  var cut = first, uncut = first
  for event in events {
    // The one with no cuts is always where a restart would take the other.
    invariant not has_cut(uncut) and is_restart_of(uncut, cut.memory)

    match event {
      :write(update) => write_to_both(edit cut, edit uncut, update)
      :age(place, writes) => if place <= cut.lines() {
        cut.age(place, writes)
        uncut.age(place, writes)
      }
      :plan_cut(after) => cut.plan_cut(after)
      :restart => cut = Leveller<Line>.restart(cut.memory)
      :resume => cut = Leveller<Line>.resume(cut.memory, cut.registers())
    }
  }

  (Leveller<Line>.restart(cut.memory), uncut)
}

// A write that succeeds despite the cuts also succeeds without them, and keeps the two in step.
fn write_to_both<Line: Plain>(
  edit cut: Leveller<Line>,
  edit uncut: Leveller<Line>,
  update: Update<Line>,
) {
  proved require not has_cut(uncut) and is_restart_of(uncut, cut.memory)

  claim succeeds and not has_cut(uncut) and is_restart_of(uncut, cut.memory)

  spec before = cut
  cut.write(update.line, update.value) catch _ { return }

  // The power was on, so no move was owed, and the two began this write alike.
  prove before.countdown > 0
  prove uncut.rotation == before.rotation and uncut.countdown == before.countdown

  uncut.write(update.line, update.value)

  spec is_owed = cut.countdown == 0
  spec gap = cut.rotation.gap

  // Now they differ only by a move that may be owed, which has yet to turn the rotation,
  prove uncut.rotation == if is_owed { cut.rotation.moved() } else { cut.rotation }

  // wear the gap,
  prove every place in 0..=before.lines() {
    uncut.memory.wear[place] == cut.memory.wear[place] + Int(is_owed and place == gap)
  }

  // raise its mark,
  prove every place in 0..=before.lines() {
    uncut.memory.marks[place] == cut.memory.marks[place] + Int(is_owed and place == gap)
  }

  // and fill it.
  prove every place in 0..=before.lines() {
    from = if is_owed and place == gap { uncut.rotation.gap } else { place }
    identical(uncut.memory.contents[place], cut.memory.contents[from])
  }
}
