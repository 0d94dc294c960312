// Makes some updates, so that test/constant_time.sh can count their instructions.
import startgap { Leveller, Memory, Registers }

const endurance = 1_000_000

data BadArguments {}

BadArguments is Shown {
  fn text(self) -> LogLine {
    "expected tallies, wide, worn, planned, restarts or ageing, and then LINES PACE UPDATES"
  }
}

// Goes round all the lines in long strides, and returns how many writes were refused.
fn update<Line: Plain>(take leveller: Leveller<Line>, updates: Int, next: fn(Line) -> Line) -> Int {
  var refusals = 0
  for n in 0..updates {
    line = n * 7919 % leveller.lines()
    leveller.write(line, next(leveller.read(line))) catch _ { refusals += 1 }
  }

  refusals
}

// A leveller whose memory keeps its backup up to date, because its first place is worn out.
fn worn(lines: Int, pace: Int) -> Leveller<u64> {
  var memory = Memory<u64>.new(lines + 1, 0, endurance)
  for _ in 0..endurance { memory.write(0, 0) }
  Leveller<u64>.resume(memory, Registers { start: 0, gap: lines, pace, countdown: pace })
}

// A leveller whose memory keeps its backup up to date, because a cut is planned.
fn planned(lines: Int, pace: Int) -> Leveller<u64> {
  var tallies = Leveller<u64>.new(lines, 0, endurance, pace)
  tallies.plan_cut(Int.max_value())
  tallies
}

// Cuts the power after every update, and restarts.
fn restart_often(take tallies: Leveller<u64>, updates: Int) {
  for _ in 0..updates {
    tallies.plan_cut(1)
    tallies.write(0, tallies.read(0) + 1)
    tallies = Leveller<u64>.restart(tallies.memory)
  }
}

// Ages one place after another, each by so many writes.
fn age_often(lines: Int, writes: Int, calls: Int) {
  var tallies = Leveller<u64>.new(lines, 0, endurance)
  for n in 0..calls { tallies.age(n * 7919 % (lines + 1), writes) }
  Console.print("{tallies.memory.wear_report().total} in all")
}

fn main() {
  [kind, lines_text, pace_text, updates_text] = Env.args() else fail BadArguments {}
  lines = lines_text.to_int() else fail BadArguments {}
  pace = pace_text.to_int() else fail BadArguments {}
  updates = updates_text.to_int() else fail BadArguments {}
  refusals = match kind {
    "tallies" => update(Leveller<u64>.new(lines, 0, endurance, pace), updates, tally => tally + 1)
    "wide" => update(
      Leveller<[u64; 8]>.new(lines, [0; 8], endurance, pace),
      updates,
      block => [block[0] + 1; 8],
    )
    "worn" => update(worn(lines, pace), updates, tally => tally + 1)
    "planned" => update(planned(lines, pace), updates, tally => tally + 1)
    "restarts" => return restart_often(Leveller<u64>.new(lines, 0, endurance, pace), updates)
    // This has no use for a pace, so that argument says how many writes to age by.
    "ageing" => return age_often(lines, writes: pace, calls: updates)
    else => fail BadArguments {}
  }

  Console.print("{refusals} refused")
}
