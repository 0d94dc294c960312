// Times updates that each change one byte of a line, for lines of several sizes. It shows what the
// memory's backup costs while a cut is planned or a place is worn out.
import random
import ./states { State, leveller_in }

const lines = 300
const updates = 50_000_000
const endurance = 100_000_000
const tries = 3

fn time<size>(state: State, order: [u16]) -> Duration {
  // A worn-out gap refuses every write once a move is due, so there it never is.
  pace = if state == :worn_gap { updates + 1 } else { 100 }
  var blocks = leveller_in<[u8; size]>(state, lines, [0; size], endurance, pace)
  start = Clock.monotonic()
  for _ in 0..updates / order.size {
    for line in order {
      var block = blocks.read(line)
      block[0] = block[0] +% 1
      blocks.write(line, block)
    }
  }

  elapsed = Clock.monotonic() - start

  // Printing this keeps the compiler from dropping the work.
  Console.print("{blocks.read(order[0])[0]}, {blocks.memory.wear_report()}")
  elapsed
}

fn report<size>(order: [u16]) {
  for state in [State.usual, :planned, :worn_gap] {
    var best = time<size>(state, order)
    for _ in 1..tries { best = min(best, time<size>(state, order)) }
    Log.line("{size} bytes, {state}: {best.ms()} ms")
  }
}

fn main() {
  var rng = random.new(2027)
  order = List.filled_by(100_000, _ => u16(rng.below(lines)))
  report<8>(order)
  report<64>(order)
  report<512>(order)
  report<4096>(order)
}
