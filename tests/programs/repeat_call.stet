// Makes one kind of call over and over, so that a script can count its instructions or time it.
import startgap { Leveller }
import /bench/states { State, leveller_in }

const endurance = 1_000_000

// The calls go round the lines or places in long strides, which visit them all since it's a prime.
const stride = 7919

data BadArguments {}

BadArguments is Shown {
  fn text(self) -> LogLine {
    "expected update tallies|wide STATE LINES PACE TIMES, restart LINES TIMES, or age leveller|memory STATE LINES WRITES TIMES"
  }
}

fn update<Line: Plain>(take leveller: Leveller<Line>, times: Int, next: fn(Line) -> Line) {
  var refusals = 0
  for n in 0..times {
    line = n * stride % leveller.lines()
    leveller.write(line, next(leveller.read(line))) catch _ { refusals += 1 }
  }

  Console.print("{refusals} refused")
}

// Cuts the power after every update, and restarts.
fn restart(lines: Int, times: Int) {
  var tallies = Leveller<u64>.new(lines, 0, endurance, pace: 100)
  for _ in 0..times {
    tallies.plan_cut(1)
    tallies.write(0, tallies.read(0) + 1)
    tallies = Leveller<u64>.restart(tallies.memory)
  }
}

fn age(owner: Str, state: State, lines: Int, writes: Int, times: Int) {
  var tallies = leveller_in<u64>(state, lines, 0, endurance, pace: 1), memory = copy tallies.memory
  match owner {
    "leveller" => for n in 0..times { tallies.age(n * stride % (lines + 1), writes) }
    "memory" => for n in 0..times { memory.age(n * stride % (lines + 1), writes) }
    else => fail BadArguments {}
  }

  // Printing this keeps the compiler from dropping the work.
  Console.print("{tallies.memory.wear_report().total + memory.wear_report().total} in all")
}

fn number(word: Str) -> Int { word.to_int() else fail BadArguments {} }

fn state_named(name: Str) -> State { State.from_name(name) else fail BadArguments {} }

fn main() {
  match Env.args().map(word => "{word}") {
    ["update", "tallies", state, lines, pace, times] => {
      tallies = leveller_in<u64>(state_named(state), number(lines), 0, endurance, number(pace))
      update(tallies, number(times), tally => tally + 1)
    }
    ["update", "wide", state, lines, pace, times] => {
      blank: [u64; 8] = [0; 8]
      blocks = leveller_in(state_named(state), number(lines), blank, endurance, number(pace))
      update(blocks, number(times), block => [block[0] + 1; 8])
    }
    ["restart", lines, times] => restart(number(lines), number(times))
    ["age", owner, state, lines, writes, times] => {
      age(owner, state_named(state), number(lines), number(writes), number(times))
    }
    else => fail BadArguments {}
  }
}
