// Power cuts and restarts, as an importer sees them.
import startgap { Leveller, Memory, NoSuchLine, NotTaken, PowerOff, Registers, WornOut }
import ./helpers { fresh, lines_of, owing_a_move, restarted }

test "a cut between a store and its move leaves the move owed, and every line readable" {
  var tallies = owing_a_move(), uncut = fresh(pace: 2)
  uncut.write(2, 12)
  uncut.write(0, 10)
  expect tallies.memory.wear == [1, 0, 1, 0] and tallies.rotation.place_of(2) == 2
  expect tallies.registers() == uncut.registers()

  before = tallies
  expect tallies.write(each(0..3), 99) fails PowerOff {}
  expect tallies.write(3, 99) fails NoSuchLine { line: 3 }
  expect tallies == before and tallies.memory.wear_report().total == 2
  expect lines_of(tallies) == [10, 0, 12]
}

test "a move's copy counts toward a cut" {
  var tallies = fresh(pace: 1)
  tallies.plan_cut(2)
  tallies.write(2, 12)
  expect tallies.write(2, 13) fails PowerOff {}
  expect tallies.memory.wear == [0, 0, 1, 1] and tallies.read(2) == 12
}

test "a write whose move would fill a worn-out gap is refused, even if the power would go first" {
  var tallies = Leveller<Int>.new(lines: 2, blank: 0, endurance: 2, pace: 2)
  for n, line in [1, 1, 0] { tallies.write(line, n + 1) }

  tallies.plan_cut(1)
  before = tallies
  expect tallies.write(0, 9) fails WornOut { place: 1 }
  expect tallies == before and tallies.memory.has_power()
}

test "a write with the power off is lost, and a restart finds the ones before it" {
  var tallies = fresh(pace: 2)
  for line in 0..3 { tallies.write(line, 10 + line) }
  tallies.plan_cut(0)
  expect tallies.write(0, 99) fails PowerOff {}

  tallies = restarted(tallies)
  expect lines_of(tallies) == [10, 11, 12] and tallies.memory.wear == [1, 1, 0, 2]
  expect tallies.registers() == Registers { start: 0, gap: 2, pace: 2, countdown: 1 }
}

test "a restart makes the move that's owed, and a second one changes nothing" {
  tallies = restarted(owing_a_move())
  expect lines_of(tallies) == [10, 0, 12] and tallies.memory.wear == [1, 0, 1, 1]
  expect tallies.registers() == Registers { start: 0, gap: 2, pace: 2, countdown: 2 }
  expect restarted(tallies) == tallies
}

test "the move that's owed may be the one that wraps around" {
  var tallies = fresh(pace: 1)
  tallies.plan_cut(7)
  for n, line in [0, 1, 2, 2] { tallies.write(line, 10 + n) }
  expect tallies.memory.wear == [1, 2, 1, 3]

  tallies = restarted(tallies)
  expect lines_of(tallies) == [10, 11, 13] and tallies.memory.wear == [2, 2, 1, 3]
  expect tallies.registers() == Registers { start: 1, gap: 3, pace: 1, countdown: 1 }
}

test "a single line survives a cut before every move" {
  var tallies = fresh(pace: 1, lines: 1)
  for value in 1..=5 {
    tallies.plan_cut(1)
    tallies.write(0, value)
    tallies = restarted(tallies)
  }

  expect lines_of(tallies) == [5] and tallies.memory.wear == [5, 5]
  expect tallies.registers() == Registers { start: 0, gap: 0, pace: 1, countdown: 1 }
}

test "a million cuts leave a tally and its wear as they'd be with none" {
  set_time_limit(120s)
  var tallies = Leveller<Int>.new(lines: 16, blank: 0, endurance: 100_000)
  for _ in 0..1_000_000 {
    tallies.plan_cut(1)
    tallies.write(3, tallies.read(3) + 1)
    tallies = restarted(tallies)
  }

  report = tallies.memory.wear_report()
  expect tallies.read(3) == 1_000_000 and report.total == 1_010_000
  expect tallies.registers() == Registers { start: 12, gap: 12, pace: 100, countdown: 100 }
  expect "{report}" == "58,188 to 59,789 writes a place, 99.4% even"
}

test "a worn-out memory restarts, and its worn place is refused whenever there's power" {
  var tallies = Leveller<Int>.new(lines: 2, blank: 0, endurance: 2, pace: 100)
  for value in 1..=2 { tallies.write(0, value) }
  tallies.plan_cut(1)
  expect tallies.write(0, 3) fails WornOut { place: 0 }
  tallies.write(1, 7)
  expect tallies.write(0, 3) fails PowerOff {}

  tallies = restarted(tallies)
  expect tallies.registers() == Registers { start: 0, gap: 2, pace: 100, countdown: 97 }
  expect tallies.write(0, 3) fails WornOut { place: 0 }
  expect lines_of(tallies) == [2, 7]
}

test "the move that a restart makes may be what wears out the first place" {
  var tallies = Leveller<Int>.new(lines: 1, blank: 0, endurance: 2, pace: 1)
  var memory = tallies.memory
  memory.write(1, -1)

  tallies = Leveller<Int>.restart(memory)
  tallies.plan_cut(1)
  tallies.write(0, 5)
  tallies = restarted(tallies)
  expect tallies.write(0, 6) fails WornOut { place: 1 }
  expect lines_of(tallies) == [5] and tallies.memory.wear == [1, 2]
}

test "one write may wear out both places at once, and a restart keeps the line and the refusal" {
  var tallies = Leveller<Int>.new(lines: 1, blank: 0, endurance: 1, pace: 1)
  tallies.write(0, 5)
  expect tallies.write(0, 6) fails WornOut { place: 0 }
  expect tallies.read(0) == 5 and tallies.memory.wear == [1, 1]

  tallies = restarted(tallies)
  expect tallies.write(0, 6) fails WornOut { place: 0 }
  expect tallies.read(0) == 5
}

test "a restart drops a cut that hasn't come yet" {
  var tallies = fresh(pace: 2)
  tallies.plan_cut(1)
  expect restarted(tallies) == fresh(pace: 2)
}

test "the wear from direct writes doesn't mislead a restart" {
  var tallies = fresh(pace: 2)
  for line in 0..3 { tallies.write(line, 10 + line) }

  var memory = tallies.memory
  for _ in 0..each(1..=5) { memory.write(tallies.rotation.gap, -1) }
  again = Leveller<Int>.restart(memory)
  expect again.registers() == tallies.registers() and lines_of(again) == [10, 11, 12]
}

test "a direct write replaces the line in its place, and a restart doesn't notice" {
  var tallies = fresh(pace: 1)
  for line in 0..3 { tallies.write(line, 10 + line) }

  var memory = tallies.memory
  memory.write(2, 99)
  tallies = Leveller<Int>.restart(memory)
  expect lines_of(tallies) == [10, 99, 12]
  expect tallies.memory.wear == [1, 2, 2, 2] and tallies.memory.marks == [1, 2, 1, 2]
  expect tallies.registers() == Registers { start: 0, gap: 0, pace: 1, countdown: 1 }
}

test "a memory that no leveller has taken can't be restarted" {
  var memory = Memory<Int>.new(places: each(1, 4), blank: 0, endurance: 100)
  memory.write(0, 5)
  expect Leveller<Int>.restart(memory) fails NotTaken {}
}

test "a restart that's refused leaves the power off" {
  var bare = Memory<Int>.new(places: 4, blank: 0, endurance: 100)
  bare.plan_cut(0)
  expect Leveller<Int>.restart(bare) fails NotTaken {}
  expect not bare.has_power()
}

expect "{NotTaken {}}" == "no leveller has taken this memory"

// Makes the same writes to a leveller that loses its power again and again, and to one that never
// does. It begins from any registers, and goes on past the end of the memory's life.
fn expect_cuts_unnoticed<Line: Plain + Equal>(line_of: fn(Int) -> Line) {
  lines = each(1..=3)
  pace = each(1..=3)
  first = Registers { start: each(0..lines), gap: each(0..=lines), pace, countdown: each(1..=pace) }
  var uncut = Leveller<Line>.resume(Memory<Line>.new(lines + 1, line_of(0), endurance: 12), first)
  var cut = copy uncut, n = 0
  for after in [1, 0, 2, 3, 1, 5, 4, 1, 7, 2, 1, 6, 3, 9, 1, 2] {
    cut.plan_cut(after)
    for _ in 0..=after {
      n += 1
      before = cut
      if cut.write(n * n % 7 % lines, line_of(n)) succeeds {
        uncut.write(n * n % 7 % lines, line_of(n))
      } else {
        expect cut == before
      }

      for line in 0..lines { expect cut.read(line) == uncut.read(line) }
    }

    cut = Leveller<Line>.restart(cut.memory)
    expect cut == uncut
  }

  expect cut.memory.wear.has(12)
}

test "cuts leave no trace after a restart, in lines of any kind" {
  match each(0..3) {
    0 => expect_cuts_unnoticed<Int>(n => n)
    1 => expect_cuts_unnoticed<[u8; 64]>(n => [u8(n); 64])
    else => expect_cuts_unnoticed<Int?>(n => if n % 2 == 0 { none } else { n })
  }
}
