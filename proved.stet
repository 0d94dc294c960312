// Proves the package, and the laws about many calls that are in laws/. Each law is a function that
// makes the real calls, and is there only for its proof. None of these files has a "pub module"
// line, so the package's users can't import them.

must not panic

import ./laws/ageing { age_or_use, age_then_use_up }
import ./laws/busy_lines { write_steadily }
import ./laws/reading { write_then_read }
import ./laws/restarts { power_cycle, rehearse_cuts }
import ./laws/wear { count_accepted, hammer_by_default }
import ./startgap { Leveller, Memory }

pub type Door = shut | open(u8)
pub data Gate { tally: u64, label: [u8; 4], door: Door, last_ticket: Int?, rate: F64 }

// A generic function is only proved for the types that it's called with. So this uses every call
// and law with each kind of line, including those that can be none, as an unused backup is.
pub fn use_each_kind_of_line(gate: Gate) {
  make_every_call<Int>(0)
  make_every_call<u64>(0)
  make_every_call<F64>(0.0)
  make_every_call<[u8; 64]>([0; 64])
  make_every_call<Gate>(gate)
  make_every_call<Int?>(none)
  make_every_call<Int??>(none)
}

fn make_every_call<Line: Plain>(value: Line) {
  var leveller = Leveller<Line>.new(lines: 1, blank: value, endurance: 1)
  _ = power_cycle(leveller, leveller.registers())
  _ = rehearse_cuts(leveller, [])
  _ = write_steadily(edit leveller, [], [], least: [0], most: [0], place: 0)
  _ = write_then_read(edit leveller, 0, value, [])
  _ = count_accepted(edit leveller, [])
  _ = hammer_by_default(lines: 1, blank: value, endurance: 1, line: 0, values: [])

  var memory = Memory<Line>.new(places: 1, blank: value, endurance: 1)
  if not memory.is_worn_out(0) { memory.write(0, value) }
  _ = age_or_use(memory, place: 0, writes: 0)
  _ = age_then_use_up(edit memory, place: 0, writes: 0, value: value)
  memory.plan_cut(0)
  _ = memory.wear_report()
}
