test "the arithmetic agrees with making each store and copy, from any registers" {
  lines = each(1..=3)
  pace = each(1..=3)
  var rotation = Rotation { lines, start: each(0..lines), gap: each(0..=lines) }
  var countdown = each(1..=pace)
  first = Registers { start: rotation.start, gap: rotation.gap, pace, countdown }
  for writes in 0..100 {
    expect first.after(lines, writes)
      == Registers { start: rotation.start, gap: rotation.gap, pace, countdown }

    if countdown == 0 { rotation = rotation.moved() }
    countdown = if countdown == 0 { pace } else { countdown - 1 }
  }
}

test "the slowest pace owes a move, and then makes it" {
  pace = Int.max_value()
  first = Registers { start: 0, gap: 3, pace, countdown: 1 }
  expect first.after(3, 1) == Registers { ..first, countdown: 0 }
  expect first.after(3, 2) == Registers { ..first, gap: 2, countdown: pace }
}

test "settling counts an owed move as made, even one that wraps around, and changes nothing else" {
  owed = Registers { start: 2, gap: 1, pace: 4, countdown: 0 }
  expect owed.settled(3) == Registers { start: 2, gap: 0, pace: 4, countdown: 4 }
  expect Registers { ..owed, gap: 0 }.settled(3)
    == Registers { start: 0, gap: 3, pace: 4, countdown: 4 }

  counting = Registers { ..owed, countdown: each(1, 4) }
  expect counting.settled(3) == counting
}

test "the largest memory comes full circle, after more writes than an Int can count" {
  lines = (1 << 48) - 1
  pace = (1 << 15) - 1
  first = Registers { start: lines - 1, gap: 0, pace, countdown: 1 }
  circle = i128(lines) * (lines + 1) * (pace + 1)
  expect first.after(lines, circle) == first
  expect first.after(lines, circle + 2) == Registers { start: 0, gap: lines, pace, countdown: pace }
}
