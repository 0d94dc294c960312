// The default pace, as an importer sees it.
import startgap { Leveller, default_pace }
import ./helpers { unlimited }

test "by default the gap moves on the hundredth write" {
  var tallies = Leveller<Int>.new(lines: 4, blank: 0, endurance: unlimited)
  for n in 1..=99 { tallies.write(3, n) }
  expect tallies.rotation.gap == 4 and tallies.memory.wear == [0, 0, 0, 99, 0]

  // The line that's written is also the one that moves.
  tallies.write(3, 100)
  expect tallies.rotation.gap == 3 and tallies.memory.wear == [0, 0, 0, 100, 1]
  expect tallies.read(3) == 100
}

test "the default pace is quicker where a stay would take over a tenth of a place's life" {
  (lines, endurance, pace) = each(
    (300, unlimited, 100),
    (300, 300_000, 100),
    (300, 299_999, 99),
    (300, 10_000, 3),
    (300, 5999, 1),
    (300, 1, 1),
  )

  expect Leveller<Int>.new(lines, 0, endurance).pace == pace
  expect Leveller<Int>.new(lines, 0, endurance, pace: 250).pace == 250
}

test "by default, a hammered tally doesn't ruin its place while the rest are fresh" {
  var tallies = Leveller<Int>.new(lines: 300, blank: 0, endurance: 10_000)
  loop {
    tallies.write(0, tallies.read(0) + 1) catch _ { break }
  }

  report = tallies.memory.wear_report()
  expect report.most == 10_000 and report.least >= 9000
  expect tallies.read(0) > 2_000_000
}

// The rest are the limits that README.md gives on choosing a pace.

// Counts on line 0 until a write is refused, and returns the count and the evenness.
fn hammer_to_the_end(take tallies: Leveller<Int>) -> (Int, Text) {
  while tallies.write(0, tallies.read(0) + 1) succeeds {}
  (tallies.read(0), percent_even(tallies))
}

fn percent_even(tallies: Leveller<Int>) -> Text {
  (100.0 * tallies.memory.wear_report().evenness()).to_fixed(1)
}

test "a slower pace can beat the default in a memory that lasts only a few stays" {
  expect hammer_to_the_end(Leveller<Int>.new(300, 0, endurance: 900)) == (90_600, "66.9")
  expect hammer_to_the_end(Leveller<Int>.new(300, 0, endurance: 900, pace: 2)) == (180_600, "100.0")
}

fn aged_to_near_its_end(pace: Int?) -> Leveller<Int> {
  var tallies = Leveller<Int>.new(lines: 300, blank: 0, endurance: 100_000_000, pace)
  for place in 0..=300 { tallies.age(place, 99_990_000) }
  tallies
}

test "an aged memory needs the pace for the life that's left, and its evenness doesn't show that" {
  pace = default_pace(lines: 300, endurance: 10_000)
  expect pace == 3
  expect hammer_to_the_end(aged_to_near_its_end(none)) == (10_000, "100.0")
  expect hammer_to_the_end(aged_to_near_its_end(pace)) == (2_167_600, "100.0")
}

// With no levelling, each of the 24 lines would take its whole endurance.
test "busy lines in step with the stays can end a memory's life sooner than no levelling would" {
  var tallies = Leveller<Int>.new(lines: 24, blank: 0, endurance: 1_000_000), writes = 0
  while tallies.write(23 - writes / 2500 % 24, writes) succeeds { writes += 1 }
  expect writes == 1_041_283 and percent_even(tallies) == "4.2"
}
