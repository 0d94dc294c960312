// A turnstile counts visitors by their kind of ticket until its memory wears out. It's run twice:
// straight on the memory, and then through the leveller. A third turnstile loses its power.
import startgap { Leveller, Memory }

const ticket_kinds = 15
const endurance = 1_000_000

// Nine visitors in ten have a day ticket, which is kind 0.
fn ticket_of(visitor: Int) -> Int {
  if visitor % 10 == 0 { 1 + visitor / 10 % (ticket_kinds - 1) } else { 0 }
}

// Counts visitors until a tally can't be written, and returns how many were counted.
fn admit_until_refused<E>(count: fn(Int) fails E) -> Int {
  var visitors = 0
  loop {
    count(ticket_of(visitors)) catch _ { return visitors }
    visitors += 1
  }
}

fn print_wear(title: Str, visitors: Int, memory: Memory<Int>) {
  Console.print("{title}: worn out after {visitors.with_commas()} visitors")
  for place, writes in memory.wear {
    bar = "#".repeat((40 * writes).ceil_div(memory.endurance))
    Console.print("  place {place.zero_pad(2)} |{bar.pad_end(40)}|")
  }

  Console.print("  {memory.wear_report()}")
}

// The power goes just after the thousandth visitor is counted, before the move that this made due.
fn survive_a_power_cut() {
  var tallies = Leveller<Int>.new(lines: ticket_kinds, blank: 0, endurance: endurance)
  tallies.plan_cut(1009)  // A thousand stores, and the nine moves among them.

  visitors = admit_until_refused(kind => tallies.write(kind, tallies.read(kind) + 1))
  Console.print("With a power cut: off after {visitors.with_commas()} visitors")

  // Nothing was saved, so the memory is all that there is to go on.
  var restarted = Leveller<Int>.restart(tallies.memory)
  Console.print("  After a restart, the tallies add up to {total_of(restarted).with_commas()}.")

  restarted.write(0, restarted.read(0) + 1)
  Console.print("  The next visitor makes it {total_of(restarted).with_commas()}.")
}

fn total_of(tallies: Leveller<Int>) -> Int {
  var total = 0
  for kind in 0..ticket_kinds { total += tallies.read(kind) }
  total
}

fn main() {
  var bare = Memory<Int>.new(places: ticket_kinds + 1, blank: 0, endurance: endurance)
  short_life = admit_until_refused(kind => bare.write(kind, bare.contents[kind] + 1))
  print_wear("Without levelling", short_life, bare)

  var tallies = Leveller<Int>.new(lines: ticket_kinds, blank: 0, endurance: endurance)
  long_life = admit_until_refused(kind => tallies.write(kind, tallies.read(kind) + 1))
  print_wear("With levelling", long_life, tallies.memory)

  Console.print("The day tickets' tally still reads {tallies.read(0).with_commas()}.")
  survive_a_power_cut()
}
