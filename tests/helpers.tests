// What several files of tests share.
import startgap { Leveller }

pub const unlimited = Int.max_value()

// A new leveller whose lines are 0, and whose places survive 100 writes.
pub fn fresh(pace: Int, lines: Int = 3) -> Leveller<Int> { Leveller<Int>.new(lines, 0, 100, pace) }

pub fn restarted(tallies: Leveller<Int>) -> Leveller<Int> { Leveller<Int>.restart(tallies.memory) }

pub fn lines_of(tallies: Leveller<Int>) -> List<Int> {
  var values = List<Int>()
  for line in 0..tallies.lines() { values.push(tallies.read(line)) }
  values
}

// Its lines read 10, 0 and 12, and the power went before line 2 could be moved to place 3.
pub fn owing_a_move() -> Leveller<Int> {
  var tallies = fresh(pace: 2)
  tallies.write(2, 12)
  tallies.plan_cut(1)
  tallies.write(0, 10)
  tallies
}
