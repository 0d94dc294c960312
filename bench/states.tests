test "each state is as its name says" {
  (state, has_cut, has_power, countdown, wear) = each(
    (State.usual, false, true, 2, [0, 0, 0]),
    (State.planned, true, true, 2, [0, 0, 0]),
    (State.off, true, false, 2, [0, 0, 0]),
    (State.owed, true, false, 0, [2, 0, 0]),
    (State.worn, false, true, 2, [9, 0, 0]),
    (State.worn_gap, false, true, 2, [0, 0, 9]),
  )

  tallies = leveller_in<Int>(state, lines: 2, blank: 0, endurance: 9, pace: 2)
  expect (tallies.memory.cut_after is not none) == has_cut
  expect tallies.memory.has_power() == has_power
  expect tallies.countdown == countdown and tallies.memory.wear == wear
}
