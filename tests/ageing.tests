// Ageing a place, as an importer sees it.
import startgap { Leveller, Memory, NotTaken, Registers, WornOut }

fn fresh(pace: Int) -> Leveller<Int> { Leveller<Int>.new(lines: 3, blank: 0, endurance: 100, pace) }

fn lines_of(tallies: Leveller<Int>) -> List<Int> {
  var values = List<Int>()
  for line in 0..tallies.lines() { values.push(tallies.read(line)) }
  values
}

test "a bare memory that's been aged is still bare, and a leveller inherits its wear" {
  var memory = Memory<Int>.new(places: 4, blank: 0, endurance: 100)
  memory.age(1, 100)
  expect Leveller<Int>.restart(memory) fails NotTaken {}
  expect memory.write(1, 5) fails WornOut { place: 1 }

  var tallies = Leveller<Int>.resume(memory, Registers { start: 0, gap: 3, pace: 5, countdown: 5 })
  expect tallies.write(1, 5) fails WornOut { place: 1 }
  tallies.write(2, 6)
  expect tallies.memory.wear == [0, 100, 1, 0]
}

test "ageing leaves the gap the one write that an owed move needs, and the restart wears it out" {
  var tallies = fresh(pace: 2)
  tallies.write(2, 12)
  tallies.plan_cut(1)
  tallies.write(0, 10)

  var memory = tallies.memory
  for _ in 0..each(1, 2) { memory.age(3, each(99, 100, Int.max_value())) }
  memory.age(1, 100)
  expect memory.wear == [1, 100, 1, 99]

  tallies = Leveller<Int>.restart(memory)
  expect tallies.memory.wear == [1, 100, 1, 100]
  expect tallies.write(2, 13) fails WornOut { place: 3 }
  tallies.write(0, 11)
  expect lines_of(tallies) == [11, 0, 12]
}
