// Ages every place of a large memory whose power is off, and fails if that's wrong or slow.
// test/ageing.sh runs it on a development build, since an optimized one can lift slow work out of
// these loops.
import startgap { Leveller, Memory }

const lines = 100_000
const endurance = 100_000_000

// A run takes a few milliseconds.
const time_limit = 500ms

data Mismatch { what: Text }

fn age_every_place(name: Str, edit memory: Memory<u64>, writes: fn(Int) -> Int) {
  start = Clock.monotonic()
  for place in 0..=lines { memory.age(place, writes(place)) }

  elapsed = Clock.monotonic() - start
  Console.print("{name}: {elapsed.ms()} ms")
  if elapsed > time_limit { fail Mismatch { what: "the time taken" } }
}

fn check_with_no_move_owed() {
  var tallies = Leveller<u64>.new(lines, 0, endurance, pace: 1)
  tallies.plan_cut(0)

  var memory = tallies.memory
  age_every_place("No move owed", edit memory, place => place % 1000)

  report = memory.wear_report()
  if report.total != 49_950_000 or "{report}" != "0 to 999 writes a place, 50.0% even" {
    fail Mismatch { what: "the report" }
  }
}

fn check_with_a_move_owed() {
  var tallies = Leveller<u64>.new(lines, 0, endurance, pace: 1)
  tallies.plan_cut(1)
  tallies.write(0, 7)

  var memory = tallies.memory
  age_every_place("A move owed", edit memory, _ => endurance)
  if memory.wear != List.filled(lines, endurance) + [endurance - 1] {
    fail Mismatch { what: "the wear before the restart" }
  }

  tallies = Leveller<u64>.restart(memory)
  if tallies.read(0) != 7 or tallies.memory.wear != List.filled(lines + 1, endurance) {
    fail Mismatch { what: "the restart" }
  }
}

fn main() {
  check_with_no_move_owed()
  check_with_a_move_owed()
}
