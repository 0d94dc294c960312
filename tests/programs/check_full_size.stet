// Times tens of millions of updates, and checks every tally against a plain list, along with the
// wear. It fails if one is wrong or slow. test/full_size.sh runs it, on an optimized build.
import random
import startgap { Leveller, LineCount, Pace }

const updates = 50_000_000

// A run takes about a tenth of this. The machine may be busy, so the best of a few tries counts.
const time_limit = 1.5s
const tries = 5

// Edited in place, a 64-byte line takes as long as a tally. Copied, it takes six times as long.
const wide_limit = 3

type Load { name: Text, lines: LineCount = 300, pace: Pace = 100, order: List<u16> }

data Mismatch { what: Text }

fn time_tallies(load: Load) -> Duration {
  var tallies = Leveller<u64>.new(load.lines, blank: 0, endurance: updates, pace: load.pace)
  start = Clock.monotonic()
  for _ in 0..updates / load.order.size {
    for line in load.order { tallies.write(line, tallies.read(line) + 1) }
  }

  elapsed = Clock.monotonic() - start
  check_outcome(load, tallies, tally => tally)
  elapsed
}

fn time_blocks(load: Load) -> Duration {
  var blocks = Leveller<[u8; 64]>.new(load.lines, block_of(0), endurance: updates, pace: load.pace)
  start = Clock.monotonic()
  for _ in 0..updates / load.order.size {
    for line in load.order { add_one(edit blocks, line) }
  }

  elapsed = Clock.monotonic() - start
  check_outcome(load, blocks, block_of)
  elapsed
}

// A 64-byte line, which begins with its tally.
fn block_of(tally: u64) -> [u8; 64] {
  var block: [u8; 64] = [0xa5; 64]
  block.store_le64(0, tally)
  block
}

inline fn add_one(edit blocks: Leveller<[u8; 64]>, line: Int) {
  var block = blocks.read(line)
  block.store_le64(0, block.load_le64(0) + 1)
  blocks.write(line, block)
}

fn check_outcome<Line: Plain + Equal>(
  load: Load,
  leveller: Leveller<Line>,
  line_of: fn(u64) -> Line,
) {
  var expected = List.filled(load.lines, 0)
  for line in load.order { expected[line] += updates / load.order.size }
  for line, count in expected {
    if leveller.read(line) != line_of(u64(count)) { fail Mismatch { what: "line {line}'s tally" } }
  }

  wear = leveller.memory.wear_report()
  if wear.total != updates + updates / load.pace { fail Mismatch { what: "the extra writes" } }
  if wear.most - wear.least > load.lines * load.pace + 1 {
    fail Mismatch { what: "the spread of wear" }
  }
}

// Returns the best times for tallies and for 64-byte lines.
fn check_speed(load: Load) -> (Duration, Duration) {
  var narrow = time_tallies(load), wide = time_blocks(load)
  for _ in 1..tries {
    narrow = min(narrow, time_tallies(load))
    wide = min(wide, time_blocks(load))
  }

  Load { name, lines, pace, .. } = load
  Console.print("{name}, {lines} lines, pace {pace}: {narrow.ms()} ms, or {wide.ms()} ms if wide")
  if max(narrow, wide) > time_limit { fail Mismatch { what: "the time taken" } }
  (narrow, wide)
}

// Only an optimized build edits a wide line in place, so this is where undoing that edit is tried.
fn check_end_of_life() {
  var blocks = Leveller<[u8; 64]>.new(lines: 300, blank: block_of(0), endurance: 200, pace: 100)
  var expected = List.filled(300, u64(0)), refusals = 0
  for line in scattered(300) {
    add_one(edit blocks, line) catch _ {
      refusals += 1
      continue
    }

    expected[line] += 1
  }

  if refusals == 0 { fail Mismatch { what: "the refusals" } }
  for line, count in expected {
    if blocks.read(line) != block_of(count) { fail Mismatch { what: "worn line {line}'s tally" } }
  }
}

// The same undoing serves a write that finds the power off. An odd count cuts a write from its
// move.
fn check_power_cuts() {
  var cut = Leveller<[u8; 64]>.new(lines: 300, blank: block_of(0), endurance: updates, pace: 1)
  var uncut = copy cut, cuts = 0
  cut.plan_cut(0)
  for line in scattered(300) {
    add_one(edit cut, line) catch _ {
      cuts += 1
      cut = Leveller<[u8; 64]>.restart(cut.memory)
      if cut != uncut { fail Mismatch { what: "the restart after cut {cuts}" } }
      cut.plan_cut(cuts % 100)
      continue
    }

    add_one(edit uncut, line)
  }

  if cuts < 10_000 { fail Mismatch { what: "the cuts" } }
}

// It also serves a place that was worn out by ageing, and not by any write.
fn check_ageing() {
  var blocks = Leveller<[u8; 64]>.new(lines: 300, blank: block_of(0), endurance: updates, pace: 100)
  for line in scattered(300) { add_one(edit blocks, line) }
  for place in 0..=300 { blocks.age(place, Int.max_value()) }

  before = blocks
  var refusals = 0
  for line in 0..300 {
    add_one(edit blocks, line) catch _ { refusals += 1 }
  }

  if refusals != 300 or blocks != before { fail Mismatch { what: "the aged lines' refusals" } }
}

// Picks lines in an order that a branch predictor can't learn.
fn scattered(lines: LineCount) -> List<u16> {
  var rng = random.new(2027)
  List.filled_by(1_000_000, _ => u16(rng.below(lines)))
}

fn main() {
  check_end_of_life()
  check_power_cuts()
  check_ageing()
  for pace in [100, 1] {
    _ = check_speed(Load { name: "Hammered", pace, order: List.filled(1000, u16(7)) })
  }

  for lines in [30, 300, 3000] {
    (narrow, wide) = check_speed(Load { name: "Scattered", lines, order: scattered(lines) })

    // With more wide lines than this, their time depends on the processor's caches.
    if lines <= 300 and wide > narrow * wide_limit { fail Mismatch { what: "a wide line's time" } }
  }
}
