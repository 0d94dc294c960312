// How evenly busy lines wear the places, as an importer sees it.
import random
import startgap { Leveller, LineCount, Pace, WearReport }
import ./helpers { unlimited }

fn hammered(lines: LineCount, pace: Pace, line: Int, writes: Int) -> WearReport {
  var tallies = Leveller<Int>.new(lines, blank: 0, endurance: unlimited, pace: pace)
  for _ in 0..writes { tallies.write(line, tallies.read(line) + 1) }
  expect tallies.read(line) == writes
  tallies.memory.wear_report()
}

test "a hammered tally's wear is exactly even each time that the lines are all home again" {
  lines = each(1..=6)
  pace = each(1, 3)
  cycles = each(1, 2)
  report = hammered(lines, pace, each(0..lines), writes: cycles * lines * (lines + 1) * pace)
  expect report.least == cycles * lines * (pace + 1) and report.most == report.least
}

test "over many laps, a hammered tally's wear is nearly even, for few extra writes" {
  report = hammered(lines: 16, pace: 10, line: each(0, 7, 15), writes: 100_003)
  expect report.most - report.least <= 161 and report.evenness() > 0.97
  expect report.total == 110_003
}

test "a tally that gets busy after a restart adds nearly even wear, and its bound is reached" {
  var used = Leveller<Int>.new(lines: 4, blank: 0, endurance: unlimited, pace: 3)
  earlier = each(0..60)
  for n in 0..earlier { used.write(n * n % 4, n) }

  var tallies = Leveller<Int>.resume(used.memory, used.registers()), widest = 0
  for n in 0..200 {
    tallies.write(2, n)
    added = List.filled_by(5, at => tallies.memory.wear[at] - used.memory.wear[at]).sorted()
    widest = max(widest, added[4] - added[0])
  }

  // If the gap starts just behind the line, the two visit the places in opposite orders, so a place
  // that's a stay ahead of another is never a copy ahead too.
  starts_behind = (used.rotation.gap + 1) % 5 == used.rotation.place_of(2)
  expect widest == 4 * 3 + Int(not starts_behind)
}

test "several busy lines in a steady mix wear exactly evenly in each tour" {
  // Each pattern's length divides a stay, which is 6 * 10 writes.
  patterns: List<List<Int>> = [[0, 5], [1, 1, 2], [4, 0, 4, 3, 4], [0, 1, 2, 3, 4, 5]]
  pattern = patterns[each(0..4)]
  var tallies = Leveller<Int>.new(lines: 6, blank: 0, endurance: unlimited, pace: 10)
  for tours in 1..=3 {
    for n in 0..6 * 7 * 10 { tallies.write(pattern[n % pattern.size], n) }
    expect tallies.memory.wear == List.filled(7, tours * (6 * 10 + 6))
  }
}

test "several busy lines in a random order wear nearly evenly" {
  var rng = random.new(each(1..=5))
  var tallies = Leveller<Int>.new(lines: 16, blank: 0, endurance: unlimited, pace: 10)
  for n in 0..100_003 { tallies.write([3, 3, 3, 4, 4, 15][rng.below(6)], n) }
  expect tallies.memory.wear_report().evenness() > 0.97
}

// This is Start-Gap's own limit, and the reason that the law on busy lines asks for a steady mix.
test "two busy lines that take turns in step with the gap wear unevenly" {
  var tallies = Leveller<Int>.new(lines: 3, blank: 0, endurance: unlimited, pace: 1)
  for n in 0..12_000 { tallies.write([0, 2][n / 3 % 2], n) }
  expect tallies.memory.wear == [8000, 4000, 8000, 4000]
}
