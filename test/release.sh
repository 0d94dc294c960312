#!/bin/sh
# Releases programs that use the package, each as the whole of a separate project, and runs them.
# A caller's release proves the package's guards again, and takes less for granted than the proofs
# in this folder do, so those can't show that it will pass.
set -e

package=$PWD
work=$(mktemp -d)
trap 'rm -rf "$work"' EXIT

stet new "$work/app" tool empty >/dev/null
cd "$work/app"
stet add "$package" turnstile/startgap >"$work/log" 2>&1 || { cat "$work/log"; exit 1; }

failures=0

# Takes a name and what the program should print, and reads the program from standard input.
# The program is given five lines of input.
check() {
  name=$1 expected=$2
  rm -rf out proofs
  cat >src/main.stet
  if ! stet release >"$work/log" 2>&1; then
    echo "$name wasn't released:"
    cat "$work/log"
    failures=$((failures + 1))
  elif ! printed=$(seq 5 | out/main) || [ "$printed" != "$expected" ]; then
    printf '%s printed\n%s\nand should have printed\n%s\n' "$name" "$printed" "$expected"
    failures=$((failures + 1))
  fi
}

# Prints the README's example that has this number.
example() {
  awk -v wanted="$1" '/^```/ { fences++; next } fences == 2 * wanted - 1' "$package/README.md"
}

first_example="1000000
58,188 to 59,789 writes a place, 99.4% even
the power is off
1000000"

check "README.md's first example" "$first_example" <<END
$(example 1)
END

check "README.md's first example, and then a sort" "$first_example
58188 59789" <<END
$(example 1 | sed '$d')
  var wear = copy tallies.memory.wear
  wear.sort()
  Console.print("{wear[0]} {wear[16]}")
}
END

check "README.md's example on ageing" "place 0 is worn out
26827300
99,991,800 to 100,000,000 writes a place, 100.0% even" <<END
$(example 2)
END

check "One write" 1 <<'END'
import turnstile/startgap { Leveller }

fn main() {
  var tallies = Leveller<u64>.new(lines: 3, blank: 0, endurance: 100)
  tallies.write(0, 1)
  Console.print("{tallies.read(0)}")
}
END

check "One restart" "0 Registers { start: 0, gap: 3, pace: 3, countdown: 3 }" <<'END'
import turnstile/startgap { Leveller }

fn main() {
  first = Leveller<u64>.new(lines: 3, blank: 0, endurance: 100)
  tallies = Leveller<u64>.restart(first.memory)
  Console.print("{tallies.read(0)} {tallies.registers()}")
}
END

check "A turnstile that reads its visitors" 5 <<'END'
import io
import turnstile/startgap { Leveller }

fn main() {
  var tallies = Leveller<u64>.new(lines: 3, blank: 0, endurance: 100)
  io.stdin().each_line(80, _ => { tallies.write(0, tallies.read(0) + 1) })
  Console.print("{tallies.read(0)}")
}
END

check "A restart for each line of input" 0 <<'END'
import io
import turnstile/startgap { Leveller }

fn main() {
  var tallies = Leveller<u64>.new(lines: 3, blank: 0, endurance: 100)
  io.stdin().each_line(80, _ => { tallies = Leveller<u64>.restart(copy tallies.memory) })
  Console.print("{tallies.read(0)}")
}
END

check "A cut, a restart and a resume for each line of input" "5 [4, 3, 1, 2]
Registers { start: 1, gap: 2, pace: 1, countdown: 1 }" <<'END'
import io
import turnstile/startgap { Leveller }

fn main() {
  var tallies = Leveller<u64>.new(lines: 3, blank: 0, endurance: 100, pace: 1)
  io.stdin().each_line(80, _ => {
    tallies.plan_cut(1)
    tallies.write(0, tallies.read(0) + 1)
    tallies = Leveller<u64>.restart(copy tallies.memory)
    tallies = Leveller<u64>.resume(copy tallies.memory, tallies.registers())
  })

  Console.print("{tallies.read(0)} {tallies.memory.wear}")
  Console.print("{tallies.registers()}")
}
END

for header in "" "must not panic"; do
  check "A write and a sort${header:+ that $header}" "[0, 0, 7]" <<END
$header

import turnstile/startgap { Leveller }

fn main() {
  var tallies = Leveller<u64>.new(lines: 3, blank: 0, endurance: 100)
  tallies.write(0, 7)
  var counts = [tallies.read(0), tallies.read(1), tallies.read(2)]
  counts.sort()
  Console.print("{counts}")
}
END
done

check "Wide lines, ageing and a sort" "7 [0, 1, 1, 40]" <<'END'
import turnstile/startgap { Leveller }

fn main() {
  var blocks = Leveller<[u8; 64]>.new(lines: 3, blank: [0; 64], endurance: 100, pace: 1)
  blocks.write(0, [7; 64])
  blocks.age(1, 40)
  var wear = copy blocks.memory.wear
  wear.sort()
  Console.print("{blocks.read(0)[63]} {wear}")
}
END

rehearsal="[1, 0, 0, 99]
[1, 0, 0, 100] Registers { start: 0, gap: 2, pace: 1, countdown: 1 }
place 3 is worn out
true true true"

check "A rehearsal with three kinds of line" "$rehearsal
$rehearsal
$rehearsal" <<'END'
import turnstile/startgap { Leveller }

data Tally { count: Int, is_open: Bool }

fn rehearse<Line: Plain + Equal>(zero: Line, ten: Line) {
  var tallies = Leveller<Line>.new(lines: 3, blank: zero, endurance: 100, pace: 1)
  tallies.plan_cut(1)
  tallies.write(0, ten)
  tallies.age(3, 100)
  Console.print("{tallies.memory.wear}")

  tallies = Leveller<Line>.restart(tallies.memory)
  saved = tallies.registers()
  Console.print("{tallies.memory.wear} {saved}")

  var memory = tallies.memory
  memory.write(3, ten) catch e { Console.print("{e}") }
  tallies = Leveller<Line>.resume(memory, saved)
  Console.print("{tallies.read(0) == ten} {tallies.read(1) == zero} {tallies.read(2) == zero}")
}

fn main() {
  rehearse<u8>(0, 10)
  rehearse<[u8; 512]>([0; 512], [10; 512])
  rehearse(Tally { count: 0, is_open: false }, Tally { count: 10, is_open: true })
}
END

# A release covers only the code that its program reaches, for the lines that it has. So each of
# README.md's calls is made alone, and then they're all made with each kind of line.
calls='_ = fresh(value).read(0)
_ = fresh(value).lines(); _ = bare(value).places()
var tallies = fresh(value); for _ in 0..9 { tallies.write(0, value) }
_ = fresh(value).memory.wear_report().evenness()
_ = fresh(value).rotation.place_of(0); _ = Rotation.new(3).moved(); _ = default_pace(3, 100)
var tallies = fresh(value); tallies.plan_cut(1); _ = tallies.memory.has_power()
var tallies = fresh(value); tallies.age(3, 100)
_ = Leveller<Line>.restart(fresh(value).memory)
_ = Leveller<Line>.resume(fresh(value).memory, fresh(value).registers())
_ = Leveller<Line>.resume(bare(value), Registers { start: 1, gap: 2, pace: 3, countdown: 1 })
var memory = bare(value); memory.write(0, value)
var memory = bare(value); memory.plan_cut(1); _ = memory.has_power()
var memory = bare(value); memory.age(3, 100); _ = memory.is_worn_out(3)'

# Each kind takes a few seconds to prove, so slow/release.sh passes in a long list, and its types.
kinds=${1:-'<u64>(0)'} types=${2:-}

# Writes a program that makes all of the first argument's calls with each of the second's kinds.
program() {
  cat <<END
import io
import turnstile/startgap { Leveller, Memory, Registers, Rotation, default_pace }

$types

pub fn fresh<Line: Plain>(value: Line) -> Leveller<Line> { Leveller<Line>.new(3, value, 100) }
pub fn bare<Line: Plain>(value: Line) -> Memory<Line> { Memory<Line>.new(4, value, 100) }

$(echo "$1" | awk '{ print "fn call" NR "<Line: Plain>(value: Line) { _ = value; " $0 " }" }')

fn make_calls<Line: Plain>(value: Line) {
$(echo "$1" | awk '{ print "  call" NR "(value)" }')
}

fn main() {
$(echo "$2" | sed 's/^/  make_calls/')
  Console.print("done")
}
END
}

while read -r call; do
  check "$call" done <<END
$(program "$call" '<u64>(0)')
END
done <<END
$calls
END

check "Every call with every kind of line" done <<END
$(program "$calls" "$kinds")
END

# Once a program calls a function itself, its release may no longer take that function to return,
# and then rejects the guards whose proofs rest on it. So the hardest program to release is one that
# calls every function that the package names, even in a proof. This one does some everyday work too.
other_calls='wear = bare(value).wear; _ = wear.sum(); _ = wear.has(0); _ = List.filled(3, value)
n = bare(value).endurance; _ = min(n, 1); _ = max(n, 1); _ = n.clamp(1, 100); _ = Int.max_value()
n = bare(value).endurance; _ = i128(n); _ = u64(n); _ = n.with_commas(); _ = F64(n).to_fixed(1)
_ = bare(0) == bare(1); _ = fresh(value).registers() == fresh(0).registers()
var wear = bare(value).wear; io.stdin().each_line(80, line => wear.push(line.size)); wear.sort()'

hardest=$(program "$calls
$other_calls" "$kinds")

check "Every call, beside every other function that the package names" done <<END
$hardest
END

# Lists the functions that its input names, both as `max_value` and as `Int.max_value`.
functions() {
  grep -oE '\b(([A-Z]\w*|[iu][0-9]+)\.)?[a-z_]\w*[(<]' | sed -E 's/.$//; p; s/.*\.//' | sort -u
}

# That program has to keep up with the package, apart from the functions that no program can call.
code=$(cd "$package" && sed 's,//.*,,' $(ls *.stet | grep -vx proved.stet))
private=$(echo "$code" | grep -vE '^pub (inline )?fn ' | grep -oE '\bfn [A-Za-z0-9_.]+[(<]')
echo "$hardest $private identical() some()" | functions >"$work/covered"
missing=$(echo "$code" | sed -E 's/\bfn \w+\.//' | functions | comm -23 - "$work/covered")
if [ -n "$missing" ]; then
  echo "The package names these functions, so add them to calls or other_calls:" $missing
  failures=$((failures + 1))
fi

# This has the release show that nothing in the program can panic, in the package or out of it.
check "A program that must not panic" 1 <<'END'
must not panic

import turnstile/startgap { Leveller }

fn main() {
  var tallies = Leveller<u64>.new(lines: 3, blank: 0, endurance: 100, pace: 1)
  tallies.plan_cut(1)
  tallies.write(0, 1)
  tallies.age(3, 100)
  tallies = Leveller<u64>.restart(tallies.memory)
  tallies = Leveller<u64>.resume(tallies.memory, tallies.registers())
  Console.print("{tallies.read(0)}")
}
END

[ "$failures" -eq 0 ]
