// Reading and writing lines, and the refusals. tests/ has a file for each other subject.
import ./tests/helpers { fresh, unlimited }

test "lines start blank, and read back what was last written" {
  var tallies = Leveller<Int>.new(lines: 3, blank: -1, endurance: 100)
  tallies.write(1, 5)
  tallies.write(1, 6)
  expect tallies.read(0) == -1 and tallies.read(1) == 6 and tallies.read(2) == -1
}

test "every line survives as the gap wraps around, again and again" {
  lines = each(1, 2, 3, 7)
  var tallies = Leveller<Int>.new(lines, blank: 0, endurance: unlimited, pace: each(1, 2, 5))
  var expected = List.filled(lines, 0)
  for n in 1..=1000 {
    tallies.write(n * n % lines, n)
    expected[n * n % lines] = n
    for line, value in expected { expect tallies.read(line) == value }
  }
}

test "a line can be a block of bytes" {
  var blocks = Leveller<[u8; 64]>.new(lines: 2, blank: [0xff; 64], endurance: 100, pace: 1)
  for n in 0..20 { blocks.write(0, [u8(n); 64]) }
  expect blocks.read(0) == [u8(19); 64] and blocks.read(1) == [u8(0xff); 64]
}

test "a line that doesn't exist is refused, even the spare's number" {
  line = each(-1, 3, 4, Int.min_value(), Int.max_value())
  var tallies = fresh(pace: 1)
  expect tallies.read(line) fails NoSuchLine { line }
  expect tallies.write(line, 1) fails NoSuchLine { line }
  expect tallies == fresh(pace: 1)
}

test "a line in a worn-out place can still be read, and the others written" {
  var tallies = Leveller<Int>.new(lines: 2, blank: 0, endurance: 2, pace: 100)
  tallies.write(0, 1)
  tallies.write(0, 2)
  expect tallies.write(0, 3) fails WornOut { place: 0 }
  tallies.write(1, 9)
  expect tallies.read(0) == 2 and tallies.read(1) == 9
}

test "a write whose move would copy into a worn-out gap changes nothing" {
  var tallies = Leveller<Int>.new(lines: 2, blank: 0, endurance: 2, pace: 2)
  for n, line in [1, 1, 0] { tallies.write(line, n + 1) }

  before = tallies
  expect tallies.write(0, 9) fails WornOut { place: 1 }
  expect tallies == before and tallies.read(0) == 3 and tallies.read(1) == 2
}

test "once the gap is due to fill a worn-out place, every write is refused, however fresh the rest" {
  var tallies = Leveller<Int>.new(lines: 3, blank: 0, endurance: 10, pace: 10)
  for n in 1..=10 { tallies.write(2, n) }
  for n in 1..=9 { tallies.write(n % 2, n) }

  expect tallies.memory.wear == [4, 5, 10, 1]
  expect tallies.write(each(0..3), -1) fails WornOut { place: 2 }
  expect tallies.read(0) == 8 and tallies.read(1) == 9 and tallies.read(2) == 10
}

test "if a line's place and the gap are both worn out, the gap is named only when it's due to move" {
  var memory = Memory<Int>.new(places: 3, blank: 0, endurance: 1)
  for place in [0, 2] { memory.write(place, 7) }

  (countdown, named) = each((1, 2), (2, 0))
  var tallies = Leveller<Int>.resume(memory, Registers { start: 0, gap: 2, pace: 2, countdown })
  expect tallies.write(0, 9) fails WornOut { place: named }
  expect tallies.write(2, 9) fails NoSuchLine { line: 2 }
}

test "a leveller labels its memory once, and marks each place that it stores in or copies to" {
  var tallies = Leveller<Int>.new(lines: 3, blank: 0, endurance: 3, pace: 2)
  for line in [0, 0, 2, 0] { tallies.write(line, 7) }
  expect tallies.write(0, 8) fails WornOut { place: 0 }

  var memory = tallies.memory
  memory.write(1, 9)
  expect memory.marks == [3, 0, 1, 2] and memory.wear == [3, 1, 1, 2]
  expect memory.label == Registers { start: 0, gap: 3, pace: 2, countdown: 2 }
}

test "memories with the same contents and wear differ if their labels, cuts or marks do" {
  var tallies = fresh(pace: 2)
  var other = fresh(pace: 2).memory
  expect tallies.memory == other
  expect tallies.memory != fresh(pace: 3).memory

  var planned = copy other
  planned.plan_cut(5)
  expect planned != other

  tallies.write(0, 7)
  other.write(0, 7)
  expect tallies.memory.contents == other.contents and tallies.memory.wear == other.wear
  expect tallies.memory != other
}

expect "{NoSuchLine { line: -1 }}" == "there is no line -1"
