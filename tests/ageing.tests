// Ageing a place, as an importer sees it.
import startgap { Leveller, Memory, NotTaken, PowerOff, Registers, WornOut, default_pace }
import ./helpers { fresh, lines_of, owing_a_move, restarted }

test "ageing shows in the wear and the report, and nowhere else" {
  var tallies = fresh(pace: 2)
  tallies.write(0, 10)
  tallies.age(2, 40)
  tallies.age(2, 0)

  report = tallies.memory.wear_report()
  expect lines_of(tallies) == [10, 0, 0] and tallies.memory.wear == [1, 0, 40, 0]
  expect tallies.registers() == Registers { start: 0, gap: 3, pace: 2, countdown: 1 }
  expect report.total == 41 and "{report}" == "0 to 40 writes a place, 25.6% even"
}

test "a place that's aged to one short of its endurance takes one more write" {
  var tallies = fresh(pace: 100)
  tallies.age(0, 99)
  tallies.write(0, 7)
  expect tallies.write(0, 8) fails WornOut { place: 0 }
  expect tallies.read(0) == 7
}

test "the largest number wears a place out, and it keeps its data" {
  var tallies = fresh(pace: 100)
  tallies.write(1, 5)
  tallies.age(1, 9_223_372_036_854_775_807)
  expect tallies.memory.wear == [0, 100, 0, 0]
  expect tallies.write(1, 6) fails WornOut { place: 1 }
  tallies.write(0, 4)
  expect lines_of(tallies) == [4, 5, 0]
}

test "a gap that's aged to its endurance refuses the write that would move it" {
  var tallies = fresh(pace: 2)
  tallies.age(3, 100)
  tallies.write(0, 10)
  expect tallies.write(1, 11) fails WornOut { place: 3 }
  expect lines_of(tallies) == [10, 0, 0] and tallies.memory.wear == [1, 0, 0, 100]
}

test "ageing uses none of a cut, works with the power off, and lasts through a restart" {
  var tallies = fresh(pace: 100)
  tallies.plan_cut(1)
  tallies.age(2, 30)
  tallies.write(0, 10)
  tallies.age(1, 20)
  expect tallies.write(0, 11) fails PowerOff {}

  tallies = restarted(tallies)
  expect lines_of(tallies) == [10, 0, 0] and tallies.memory.wear == [1, 20, 30, 0]
  expect tallies.registers() == Registers { start: 0, gap: 3, pace: 100, countdown: 99 }
}

test "a bare memory that's been aged is still bare, and a leveller inherits its wear" {
  var memory = Memory<Int>.new(places: 4, blank: 0, endurance: 100)
  memory.age(1, 100)
  expect Leveller<Int>.restart(memory) fails NotTaken {}
  expect memory.write(1, 5) fails WornOut { place: 1 }

  var tallies = Leveller<Int>.resume(memory, Registers { start: 0, gap: 3, pace: 5, countdown: 5 })
  expect tallies.write(1, 5) fails WornOut { place: 1 }
  tallies.write(2, 6)
  expect tallies.memory.wear == [0, 100, 1, 0]
}

test "ageing leaves the gap the one write that an owed move needs, and the restart wears it out" {
  var memory = owing_a_move().memory
  for _ in 0..each(1, 2) { memory.age(3, each(99, 100, Int.max_value())) }
  memory.age(1, 100)
  expect memory.wear == [1, 100, 1, 99]

  var tallies = Leveller<Int>.restart(memory)
  expect tallies.memory.wear == [1, 100, 1, 100]
  expect tallies.write(2, 13) fails WornOut { place: 3 }
  tallies.write(0, 11)
  expect lines_of(tallies) == [11, 0, 12]
}

test "ageing spares a write for the move that's owed now, and not for one that's been made" {
  var tallies = fresh(pace: 1)
  tallies.plan_cut(1)
  tallies.write(0, 10)
  tallies = restarted(tallies)
  tallies.plan_cut(1)
  tallies.write(1, 11)

  var memory = tallies.memory
  memory.age(3, 100)
  memory.age(2, 100)
  expect memory.wear == [1, 1, 99, 100]

  tallies = Leveller<Int>.restart(memory)
  expect tallies.memory.wear == [1, 1, 100, 100] and lines_of(tallies) == [10, 11, 0]
  expect tallies.registers() == Registers { start: 0, gap: 1, pace: 1, countdown: 1 }
}

test "ageing spares a write for an owed move that wraps around, in a memory that began bare" {
  var memory = Memory<Int>.new(places: 4, blank: 0, endurance: 100)
  for place in 0..4 { memory.write(place, 20 + place) }
  memory.plan_cut(0)

  var tallies = Leveller<Int>.resume(memory, Registers { start: 2, gap: 0, pace: 4, countdown: 1 })
  expect lines_of(tallies) == [23, 21, 22]
  tallies.plan_cut(1)
  tallies.write(0, 9)
  tallies.age(0, 100)

  settled = Registers { start: 0, gap: 3, pace: 4, countdown: 4 }
  expect tallies.memory.wear == [99, 1, 1, 2] and tallies.registers() == settled

  tallies = restarted(tallies)
  expect tallies.memory.wear == [100, 1, 1, 2] and tallies.memory.marks == [1, 0, 0, 1]
  expect tallies.registers() == settled
  expect tallies.write(0, 8) fails WornOut { place: 0 }
  expect lines_of(tallies) == [9, 21, 22]
}

test "ageing with the power off ends as it would with no cut, whether or not a move is owed" {
  var uncut = fresh(pace: each(1, 2)), cut = copy uncut
  for n in 0..each(0..9) {
    uncut.write(n % 3, n + 1)
    cut.write(n % 3, n + 1)
  }

  cut.plan_cut(1)
  cut.write(0, 10)
  uncut.write(0, 10)

  place = each(0..=3)
  writes = 100 - cut.memory.wear[place] + each(-2..=1)
  var alone = copy cut.memory
  alone.age(place, writes)
  cut.age(place, writes)
  uncut.age(place, writes)
  expect alone == cut.memory
  expect restarted(cut) == uncut
  expect Leveller<Int>.resume(cut.memory, cut.registers()) == uncut
}

test "every place of a large memory can be aged with the power off" {
  var tallies = Leveller<u64>.new(lines: 100_000, blank: 0, endurance: 100_000_000, pace: 1)
  tallies.plan_cut(0)

  var memory = tallies.memory
  for place in 0..=100_000 { memory.age(place, place % 1000) }

  report = memory.wear_report()
  expect report.total == 49_950_000 and "{report}" == "0 to 999 writes a place, 50.0% even"
}

test "a large memory that's aged to its end with a move owed is worn out by the restart" {
  (lines, endurance) = (100_000, 100_000_000)
  var tallies = Leveller<u64>.new(lines, blank: 0, endurance: endurance, pace: 1)
  tallies.plan_cut(1)
  tallies.write(0, 7)

  var memory = tallies.memory
  for place in 0..=lines { memory.age(place, endurance) }
  expect memory.wear == List.filled(lines, endurance) + [endurance - 1]

  tallies = Leveller<u64>.restart(memory)
  expect tallies.read(0) == 7 and tallies.memory.wear == List.filled(lines + 1, endurance)
}

test "an old turnstile counts on to the end of its life, evenly" {
  set_time_limit(120s)
  expect default_pace(lines: 300, endurance: 100_000) == 33
  cases: [(Int?, Int, Str); 2] = [(none, 27_099_100, "99,990,900"), (33, 26_827_300, "99,991,800")]
  (pace, count, least) = cases[each(0, 1)]

  var tallies = Leveller<Int>.new(lines: 300, blank: 0, endurance: 100_000_000, pace)
  for place in 0..=300 { tallies.age(place, 99_900_000) }
  while tallies.write(0, tallies.read(0) + 1) succeeds {}

  expect tallies.write(0, -1) fails WornOut { place: 0 }
  expect tallies.read(0) == count
  expect "{tallies.memory.wear_report()}" == "{least} to 100,000,000 writes a place, 100.0% even"
}
