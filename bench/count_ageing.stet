// Ages one place after another, so that test/constant_time.sh can count the instructions.
import startgap { Leveller }

const endurance = 1_000_000

type Owner = leveller | memory
type State = on | planned | off | owed | worn

data BadArguments {}

BadArguments is Shown {
  fn text(self) -> LogLine {
    "expected leveller or memory, then on, planned, off, owed or worn, and then LINES CALLS"
  }
}

fn leveller_in(state: State, lines: Int) -> Leveller<u64> {
  var tallies = Leveller<u64>.new(lines, 0, endurance, pace: 1)
  match state {
    :on => {}
    :planned => tallies.plan_cut(1)
    :off => tallies.plan_cut(0)
    :owed => {
      tallies.plan_cut(1)
      tallies.write(0, 7)
    }
    :worn => tallies.age(0, endurance)
  }

  tallies
}

fn main() {
  [owner_name, state_name, lines_text, calls_text] = Env.args() else fail BadArguments {}
  owner = Owner.from_name(owner_name) else fail BadArguments {}
  state = State.from_name(state_name) else fail BadArguments {}
  lines = lines_text.to_int() else fail BadArguments {}
  calls = calls_text.to_int() else fail BadArguments {}

  var tallies = leveller_in(state, lines), memory = copy tallies.memory
  for n in 0..calls {
    match owner {
      :leveller => tallies.age(n % (lines + 1), 1)
      :memory => memory.age(n % (lines + 1), 1)
    }
  }

  Console.print("{tallies.memory.wear_report().total + memory.wear_report().total} in all")
}
