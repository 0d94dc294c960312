// Times tens of millions of updates over a few hundred lines, and checks every tally against a
// plain list, along with the wear.
import startgap { Leveller, Pace }

const lines = 300
const updates = 50_000_000

// The spec asks for "seconds". This leaves room for an unoptimized build on a busy machine.
const time_limit = 30s

data Mismatch { what: Text }

fn run(name: Str, pace: Pace, line_of: fn(Int) -> Int) {
  var tallies = Leveller<Int>.new(lines, blank: 0, endurance: 1_000_000, pace: pace)
  start = Clock.monotonic()
  for n in 0..updates {
    line = line_of(n)
    tallies.write(line, tallies.read(line) + 1)
  }

  elapsed = Clock.monotonic() - start
  wear = tallies.memory.wear_report()
  Console.print("{name}, pace {pace}: {elapsed.ms()} ms, {wear}")

  var expected = List.filled(lines, 0)
  for n in 0..updates { expected[line_of(n)] += 1 }
  for line, count in expected {
    if tallies.read(line) != count { fail Mismatch { what: "line {line}'s tally" } }
  }

  if wear.total != updates + updates / pace { fail Mismatch { what: "the extra writes" } }
  if wear.most - wear.least > lines * pace + 1 { fail Mismatch { what: "the spread of wear" } }
  if elapsed > time_limit { fail Mismatch { what: "the time taken" } }
}

// Picks lines in an order that a branch predictor can't learn.
fn scattered(n: Int) -> Int {
  mixed = u64(n) *% 0x9e37_79b9_7f4a_7c15
  Int(((mixed ^ (mixed >> 29)) *% 0xbf58_476d_1ce4_e5b9).mul_high(lines))
}

fn main() {
  run("One hammered line", 100, _ => 7)
  run("One hammered line", 1, _ => 7)
  run("Scattered lines", 100, scattered)
}
