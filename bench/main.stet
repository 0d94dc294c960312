// Times a turnstile's updates, each of which reads a line, adds one to a tally in it and writes it
// back. Give it the names of the runs to make. With none it makes busy, hammered and wide.
import random
import startgap { Leveller, LineCount, Pace, WearReport }
import ./states { leveller_in }

const repeats = 20
const endurance = 1_000_000
const busy_lines = [7, 42, 150, 299]

type Load { lines: LineCount = 300, pace: Pace? = none, updates: Int = 50_000_000 }

// What a run leaves behind. Printing it keeps the compiler from dropping the work.
data Outcome { tally: u64, wear: WearReport }

data UnknownRun { name: Text }

// Eight visitors in ten go to a busy line, and the rest to any. The order is drawn beforehand, so
// that the generator isn't timed, and is far too long for a branch predictor to learn.
fn draw_order(lines: LineCount) -> List<u16> {
  var rng = random.new(2027)
  List.filled_by(100_000, _ => {
    u16(if rng.below(10) < 8 { busy_lines[rng.below(4)] % lines } else { rng.below(lines) })
  })
}

fn busy(load: Load, order: [u16]) -> Outcome {
  var tallies = Leveller<u64>.new(load.lines, 0, endurance, load.pace)
  for _ in 0..load.updates / order.size {
    for line in order { tallies.write(line, tallies.read(line) + 1) }
  }

  Outcome { tally: tallies.read(order[0]), wear: tallies.memory.wear_report() }
}

fn hammered(load: Load, order: [u16]) -> Outcome {
  var tallies = Leveller<u64>.new(load.lines, 0, endurance, load.pace)
  line = order[0]
  for _ in 0..load.updates { tallies.write(line, tallies.read(line) + 1) }
  Outcome { tally: tallies.read(line), wear: tallies.memory.wear_report() }
}

// Each line is 64 bytes, and begins with its tally.
fn wide(load: Load, order: [u16]) -> Outcome {
  var blocks = Leveller<[u8; 64]>.new(load.lines, [0; 64], endurance, load.pace)
  for _ in 0..load.updates / order.size {
    for line in order {
      var block = blocks.read(line)
      block.store_le64(0, block.load_le64(0) + 1)
      blocks.write(line, block)
    }
  }

  Outcome { tally: blocks.read(order[0]).load_le64(0), wear: blocks.memory.wear_report() }
}

// The remaining runs are less usual. They show whether a gain above is paid for elsewhere.

data Gate { tally: u64 = 0, label: [u8; 56] = [0; 56] }

// Builds a new 64-byte record from the old one, instead of editing it.
fn rebuilt(load: Load, order: [u16]) -> Outcome {
  var gates = Leveller<Gate>.new(load.lines, Gate {}, endurance, load.pace)
  for _ in 0..load.updates / order.size {
    for line in order {
      gate = gates.read(line)
      gates.write(line, Gate { ..gate, tally: gate.tally + 1 })
    }
  }

  Outcome { tally: gates.read(order[0]).tally, wear: gates.memory.wear_report() }
}

// Writes whole 64-byte lines without reading them.
fn unread(load: Load, order: [u16]) -> Outcome {
  var blocks = Leveller<[u64; 8]>.new(load.lines, [0; 8], endurance, load.pace)
  for _ in 0..load.updates / order.size {
    for line in order { blocks.write(line, [u64(line); 8]) }
  }

  Outcome { tally: blocks.read(order[0])[0], wear: blocks.memory.wear_report() }
}

// Carries on with a memory that has a worn-out place, so that some writes are refused.
fn worn(load: Load, order: [u16]) -> Outcome {
  var tallies = leveller_in<u64>(:worn, load.lines, 0, endurance, pace: load.updates)
  for _ in 0..load.updates / order.size {
    for line in order {
      tallies.write(line, tallies.read(line) + 1) catch _ { continue }
    }
  }

  Outcome { tally: tallies.read(order[0]), wear: tallies.memory.wear_report() }
}

// Has a cut planned that never comes.
fn planned(load: Load, order: [u16]) -> Outcome {
  var tallies = leveller_in<u64>(:planned, load.lines, 0, endurance, load.pace)
  for _ in 0..load.updates / order.size {
    for line in order { tallies.write(line, tallies.read(line) + 1) }
  }

  Outcome { tally: tallies.read(order[0]), wear: tallies.memory.wear_report() }
}

// Loses power after every update, and restarts.
fn restarts(load: Load, order: [u16]) -> Outcome {
  var tallies = Leveller<u64>.new(load.lines, 0, endurance, load.pace)
  for _ in 0..load.updates / order.size {
    for line in order {
      tallies.plan_cut(1)
      tallies.write(line, tallies.read(line) + 1)
      tallies = Leveller<u64>.restart(tallies.memory)
    }
  }

  Outcome { tally: tallies.read(order[0]), wear: tallies.memory.wear_report() }
}

// Makes a fresh leveller for every ten updates.
fn brief(load: Load, order: [u16]) -> Outcome {
  var outcome = busy(Load { ..load, updates: 10 }, order[..10])
  for _ in 1..load.updates / 10 { outcome = busy(Load { ..load, updates: 10 }, order[..10]) }
  outcome
}

fn time<E>(name: Str, load: Load, run: fn(Load, [u16]) -> Outcome fails E) {
  order = draw_order(load.lines)
  start = Clock.monotonic()
  for _ in 0..repeats {
    outcome = run(load, order)
    Console.print("{name}: tally {outcome.tally}, {outcome.wear}")
  }

  Log.line("{name}: {(Clock.monotonic() - start).ms()} ms")
}

fn main() {
  names = if Env.args().is_empty() { ["busy", "hammered", "wide"] } else { Env.args() }
  for name in names {
    match name {
      "busy" => time(name, Load {}, busy)
      "hammered" => time(name, Load {}, hammered)
      "wide" => time(name, Load {}, wide)
      "rebuilt" => time(name, Load {}, rebuilt)
      "unread" => time(name, Load {}, unread)
      "hasty" => time(name, Load { pace: 1 }, busy)
      "large" => time(name, Load { lines: 1 << 16, pace: 10 }, wide)
      "worn" => time(name, Load { updates: 4_000_000 }, worn)
      "planned" => time(name, Load {}, planned)
      "restarts" => time(name, Load { updates: 100_000 }, restarts)
      "tiny" => time(name, Load { lines: 1, updates: 4_000_000 }, brief)
      else => fail UnknownRun { name: "{name}" }
    }
  }
}
