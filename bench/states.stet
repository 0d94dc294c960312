// The states that the benchmarks, and the programs in tests/programs/, put a leveller in.
import startgap { Leveller }

pub type State =
  | usual
  | planned  // A cut is planned, but never comes.
  | off
  | owed      // The power went between a write and its move.
  | worn      // Place 0 is worn out, so writes to the line that's in it are refused.
  | worn_gap  // The gap is worn out, so no write is refused until a move is due.

pub fn leveller_in<Line: Plain>(
  state: State,
  lines: Int,
  blank: Line,
  endurance: Int,
  pace: Int?,
) -> Leveller<Line> {
  var leveller = Leveller<Line>.new(lines, blank, endurance, pace)
  match state {
    :usual => {}
    :planned => leveller.plan_cut(Int.max_value())
    :off => leveller.plan_cut(0)
    :owed => {
      leveller.plan_cut(leveller.pace)
      for _ in 0..leveller.pace { leveller.write(0, blank) }
    }
    :worn => leveller.age(0, endurance)
    :worn_gap => leveller.age(lines, endurance)
  }

  leveller
}
