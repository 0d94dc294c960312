import random
import ./tests/helpers { fresh, unlimited }

test "lines start blank, and read back what was last written" {
  var tallies = Leveller<Int>.new(lines: 3, blank: -1, endurance: 100)
  tallies.write(1, 5)
  tallies.write(1, 6)
  expect tallies.read(0) == -1 and tallies.read(1) == 6 and tallies.read(2) == -1
}

test "every line survives as the gap wraps around, again and again" {
  lines = each(1, 2, 3, 7)
  var tallies = Leveller<Int>.new(lines, blank: 0, endurance: unlimited, pace: each(1, 2, 5))
  var expected = List.filled(lines, 0)
  for n in 1..=1000 {
    tallies.write(n * n % lines, n)
    expected[n * n % lines] = n
    for line, value in expected { expect tallies.read(line) == value }
  }
}

test "a line can be a block of bytes" {
  var blocks = Leveller<[u8; 64]>.new(lines: 2, blank: [0xff; 64], endurance: 100, pace: 1)
  for n in 0..20 { blocks.write(0, [u8(n); 64]) }
  expect blocks.read(0) == [u8(19); 64] and blocks.read(1) == [u8(0xff); 64]
}

test "by default the gap moves on the hundredth write" {
  var tallies = Leveller<Int>.new(lines: 4, blank: 0, endurance: unlimited)
  for n in 1..=99 { tallies.write(3, n) }
  expect tallies.rotation.gap == 4 and tallies.memory.wear == [0, 0, 0, 99, 0]

  // The line that's written is also the one that moves.
  tallies.write(3, 100)
  expect tallies.rotation.gap == 3 and tallies.memory.wear == [0, 0, 0, 100, 1]
  expect tallies.read(3) == 100
}

test "the default pace is quicker where a stay would take over a tenth of a place's life" {
  (lines, endurance, pace) = each(
    (300, unlimited, 100),
    (300, 300_000, 100),
    (300, 299_999, 99),
    (300, 10_000, 3),
    (300, 5999, 1),
    (300, 1, 1),
  )

  expect Leveller<Int>.new(lines, 0, endurance).pace == pace
  expect Leveller<Int>.new(lines, 0, endurance, pace: 250).pace == 250
}

test "a line that doesn't exist is refused, even the spare's number" {
  line = each(-1, 3, 4, Int.min_value(), Int.max_value())
  var tallies = fresh(pace: 1)
  expect tallies.read(line) fails NoSuchLine { line }
  expect tallies.write(line, 1) fails NoSuchLine { line }
  expect tallies == fresh(pace: 1)
}

test "a line in a worn-out place can still be read, and the others written" {
  var tallies = Leveller<Int>.new(lines: 2, blank: 0, endurance: 2, pace: 100)
  tallies.write(0, 1)
  tallies.write(0, 2)
  expect tallies.write(0, 3) fails WornOut { place: 0 }
  tallies.write(1, 9)
  expect tallies.read(0) == 2 and tallies.read(1) == 9
}

test "a write whose move would copy into a worn-out gap changes nothing" {
  var tallies = Leveller<Int>.new(lines: 2, blank: 0, endurance: 2, pace: 2)
  for n, line in [1, 1, 0] { tallies.write(line, n + 1) }

  before = tallies
  expect tallies.write(0, 9) fails WornOut { place: 1 }
  expect tallies == before and tallies.read(0) == 3 and tallies.read(1) == 2
}

test "once the gap is due to fill a worn-out place, every write is refused, however fresh the rest" {
  var tallies = Leveller<Int>.new(lines: 3, blank: 0, endurance: 10, pace: 10)
  for n in 1..=10 { tallies.write(2, n) }
  for n in 1..=9 { tallies.write(n % 2, n) }

  expect tallies.memory.wear == [4, 5, 10, 1]
  expect tallies.write(each(0..3), -1) fails WornOut { place: 2 }
  expect tallies.read(0) == 8 and tallies.read(1) == 9 and tallies.read(2) == 10
}

test "if a line's place and the gap are both worn out, the gap is named only when it's due to move" {
  var memory = Memory<Int>.new(places: 3, blank: 0, endurance: 1)
  for place in [0, 2] { memory.write(place, 7) }

  (countdown, named) = each((1, 2), (2, 0))
  var tallies = Leveller<Int>.resume(memory, Registers { start: 0, gap: 2, pace: 2, countdown })
  expect tallies.write(0, 9) fails WornOut { place: named }
  expect tallies.write(2, 9) fails NoSuchLine { line: 2 }
}

test "a leveller labels its memory once, and marks each place that it stores in or copies to" {
  var tallies = Leveller<Int>.new(lines: 3, blank: 0, endurance: 3, pace: 2)
  for line in [0, 0, 2, 0] { tallies.write(line, 7) }
  expect tallies.write(0, 8) fails WornOut { place: 0 }

  var memory = tallies.memory
  memory.write(1, 9)
  expect memory.marks == [3, 0, 1, 2] and memory.wear == [3, 1, 1, 2]
  expect memory.label == Registers { start: 0, gap: 3, pace: 2, countdown: 2 }
}

test "memories with the same contents and wear differ if their labels, cuts or marks do" {
  var tallies = fresh(pace: 2)
  var other = fresh(pace: 2).memory
  expect tallies.memory == other
  expect tallies.memory != fresh(pace: 3).memory

  var planned = copy other
  planned.plan_cut(5)
  expect planned != other

  tallies.write(0, 7)
  other.write(0, 7)
  expect tallies.memory.contents == other.contents and tallies.memory.wear == other.wear
  expect tallies.memory != other
}

expect "{NoSuchLine { line: -1 }}" == "there is no line -1"

fn hammered(lines: LineCount, pace: Pace, line: Int, writes: Int) -> WearReport {
  var tallies = Leveller<Int>.new(lines, blank: 0, endurance: unlimited, pace: pace)
  for _ in 0..writes { tallies.write(line, tallies.read(line) + 1) }
  expect tallies.read(line) == writes
  tallies.memory.wear_report()
}

test "a hammered tally's wear is exactly even each time that the lines are all home again" {
  lines = each(1..=6)
  pace = each(1, 3)
  cycles = each(1, 2)
  report = hammered(lines, pace, each(0..lines), writes: cycles * lines * (lines + 1) * pace)
  expect report.least == cycles * lines * (pace + 1) and report.most == report.least
}

test "over many laps, a hammered tally's wear is nearly even, for few extra writes" {
  report = hammered(lines: 16, pace: 10, line: each(0, 7, 15), writes: 100_003)
  expect report.most - report.least <= 161 and report.evenness() > 0.97
  expect report.total == 110_003
}

test "by default, a hammered tally doesn't ruin its place while the rest are fresh" {
  var tallies = Leveller<Int>.new(lines: 300, blank: 0, endurance: 10_000)
  loop {
    tallies.write(0, tallies.read(0) + 1) catch _ { break }
  }

  report = tallies.memory.wear_report()
  expect report.most == 10_000 and report.least >= 9000
  expect tallies.read(0) > 2_000_000
}

test "a tally that gets busy after a restart adds nearly even wear, and its bound is reached" {
  var used = Leveller<Int>.new(lines: 4, blank: 0, endurance: unlimited, pace: 3)
  earlier = each(0..60)
  for n in 0..earlier { used.write(n * n % 4, n) }

  var tallies = Leveller<Int>.resume(used.memory, used.registers()), widest = 0
  for n in 0..200 {
    tallies.write(2, n)
    added = List.filled_by(5, at => tallies.memory.wear[at] - used.memory.wear[at]).sorted()
    widest = max(widest, added[4] - added[0])
  }

  // If the gap starts just behind the line, the two visit the places in opposite orders, so a place
  // that's a stay ahead of another is never a copy ahead too.
  starts_behind = (used.rotation.gap + 1) % 5 == used.rotation.place_of(2)
  expect widest == 4 * 3 + Int(not starts_behind)
}

test "several busy lines in a steady mix wear exactly evenly in each tour" {
  // Each pattern's length divides a stay, which is 6 * 10 writes.
  patterns: List<List<Int>> = [[0, 5], [1, 1, 2], [4, 0, 4, 3, 4], [0, 1, 2, 3, 4, 5]]
  pattern = patterns[each(0..4)]
  var tallies = Leveller<Int>.new(lines: 6, blank: 0, endurance: unlimited, pace: 10)
  for tours in 1..=3 {
    for n in 0..6 * 7 * 10 { tallies.write(pattern[n % pattern.size], n) }
    expect tallies.memory.wear == List.filled(7, tours * (6 * 10 + 6))
  }
}

test "several busy lines in a random order wear nearly evenly" {
  var rng = random.new(each(1..=5))
  var tallies = Leveller<Int>.new(lines: 16, blank: 0, endurance: unlimited, pace: 10)
  for n in 0..100_003 { tallies.write([3, 3, 3, 4, 4, 15][rng.below(6)], n) }
  expect tallies.memory.wear_report().evenness() > 0.97
}

// This is Start-Gap's own limit, and the reason that the law on busy lines asks for a steady mix.
test "two busy lines that take turns in step with the gap wear unevenly" {
  var tallies = Leveller<Int>.new(lines: 3, blank: 0, endurance: unlimited, pace: 1)
  for n in 0..12_000 { tallies.write([0, 2][n / 3 % 2], n) }
  expect tallies.memory.wear == [8000, 4000, 8000, 4000]
}
