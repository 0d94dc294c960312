// Resuming a memory with saved registers, as an importer sees it.
import startgap { BadRegisters, Leveller, Memory, PowerOff, Registers }
import ./helpers { fresh, lines_of, restarted, unlimited }

test "a turnstile that restarts after every write levels as one that never does" {
  var steady = Leveller<Int>.new(lines: 3, blank: 0, endurance: unlimited, pace: 4)
  var resumed = copy steady
  for n in 0..200 {
    steady.write(n % 3, n)
    resumed.write(n % 3, n)
    resumed = Leveller<Int>.resume(resumed.memory, resumed.registers())
    expect resumed == steady
  }
}

test "registers that were saved a lap ago are refused, and so is another pace" {
  var tallies = fresh(pace: 1)
  stale = tallies.registers()
  for line in [0, 1, 2, 2] { tallies.write(line, 10 + line) }

  saved = Registers { start: 1, gap: 3, pace: 1, countdown: 1 }
  expect stale == Registers { ..saved, start: 0 }
  expect Leveller<Int>.resume(tallies.memory, stale) fails BadRegisters {}
  expect Leveller<Int>.resume(tallies.memory, Registers { ..saved, pace: 2 }) fails BadRegisters {}

  expect lines_of(Leveller<Int>.resume(tallies.memory, saved)) == [10, 11, 12]
}

test "resuming makes an owed move, given the registers from after the write and not before" {
  var tallies = fresh(pace: 1)
  stale = tallies.registers()
  tallies.plan_cut(1)
  tallies.write(2, 12)
  expect Leveller<Int>.resume(tallies.memory, stale) fails BadRegisters {}
  expect not tallies.memory.has_power() and tallies.memory.wear == [0, 0, 1, 0]
  expect tallies.write(0, 1) fails PowerOff {}

  saved = tallies.registers()
  resumed = Leveller<Int>.resume(tallies.memory, saved)
  expect resumed == restarted(tallies) and resumed.memory.wear == [0, 0, 1, 1]
  expect Leveller<Int>.resume(resumed.memory, saved) == resumed
}

test "a leveller that began on a bare memory survives a cut" {
  var memory = Memory<Int>.new(places: 4, blank: 0, endurance: 100)
  memory.write(0, 5)

  var tallies = Leveller<Int>.resume(memory, Registers { start: 2, gap: 1, pace: 5, countdown: 1 })
  expect lines_of(tallies) == [0, 5, 0]
  tallies.plan_cut(1)
  tallies.write(0, 9)

  tallies = restarted(tallies)
  expect lines_of(tallies) == [9, 5, 0] and tallies.memory.wear == [1, 1, 0, 1]
  expect tallies.registers() == Registers { start: 2, gap: 0, pace: 5, countdown: 5 }
}

test "resuming a bare memory brings the power back, and drops a planned cut" {
  var memory = Memory<Int>.new(places: 4, blank: 0, endurance: 100)
  memory.plan_cut(each(0, 1))

  new = fresh(pace: 2)
  expect Leveller<Int>.resume(memory, new.registers()) == new
}

test "registers that are out of range are refused" {
  memory = Memory<Int>.new(places: 4, blank: 0, endurance: 9)
  good = Registers { start: 2, gap: 3, pace: 5, countdown: 5 }
  expect Leveller<Int>.resume(memory, good).registers() == good

  bad = each(
    Registers { ..good, start: -1 },
    Registers { ..good, start: 3 },
    Registers { ..good, gap: -1 },
    Registers { ..good, gap: 4 },
    Registers { ..good, countdown: 0 },
    Registers { ..good, countdown: 6 },
    Registers { ..good, pace: 0, countdown: 0 },
  )
  expect Leveller<Int>.resume(memory, bad) fails BadRegisters {}
}

test "a bare memory accepts just the registers that writing can lead to, and a taken one its own" {
  lines = each(1..=3)
  pace = each(1..=3)
  var tallies = Leveller<Int>.new(lines, blank: 0, endurance: unlimited, pace: pace)
  var reached = List<Registers>()
  while not reached.has(tallies.registers()) {
    reached.push(tallies.registers())
    tallies.write(0, 1)
  }

  bare = Memory<Int>.new(places: lines + 1, blank: 0, endurance: unlimited)
  numbers = [Int.min_value(), -1, 0, 1, 2, 3, 4, Int.max_value()]
  for start in numbers {
    for gap in numbers {
      for countdown in numbers {
        saved = Registers { start, gap, pace, countdown }
        expect (Leveller<Int>.resume(bare, saved) succeeds) == reached.has(saved)
        expect (Leveller<Int>.resume(tallies.memory, saved) succeeds)
          == (saved == tallies.registers())
      }
    }
  }
}

test "a memory with no spare can't be levelled" {
  memory = Memory<Int>.new(places: 1, blank: 0, endurance: 9)
  saved = Registers { start: 0, gap: 0, pace: 1, countdown: 1 }
  expect Leveller<Int>.resume(memory, saved) fails BadRegisters {}
}

expect "{BadRegisters {}}" == "the saved registers don't fit this memory"
