test "a write changes and wears only its own place" {
  var memory = Memory<u8>.new(places: 3, blank: 255, endurance: 10)
  memory.write(1, 7)
  memory.write(1, 7)
  expect memory.contents == [255, 7, 255] and memory.wear == [0, 2, 0]
  expect memory.marks == [0, 0, 0] and memory.label is none
}

test "a place survives exactly its endurance, and then keeps its last value" {
  endurance = each(1, 2, 50)
  var memory = Memory<Int>.new(places: 2, blank: 0, endurance: endurance)
  for tally in 1..=endurance { memory.write(0, tally) }

  expect memory.write(0, -1) fails WornOut { place: 0 }
  expect memory.contents == [endurance, 0] and memory.wear == [endurance, 0]
  expect memory.is_worn_out(0) and not memory.is_worn_out(1)
}

test "a refused write puts back a value that was written after another place wore out" {
  var memory = Memory<Int>.new(places: 3, blank: 0, endurance: 2)
  for n, place in [1, 0, 0, 1] { memory.write(place, n + 1) }

  before = memory
  expect memory.write(each(0, 1), -1) fails WornOut { .. }
  expect memory == before and memory.contents == [3, 4, 0]
}

test "a refused write puts back none, and a refused none is undone" {
  values: [Int?; 2] = [none, 5]
  kept = each(0, 1)
  place = each(0, 1)
  var memory = Memory<Int?>.new(places: 2, blank: values[1 - kept], endurance: 1)
  memory.write(place, values[kept])
  expect memory.write(place, values[1 - kept]) fails WornOut { place }
  expect memory.contents[place] == values[kept] and memory.contents[1 - place] == values[1 - kept]
}

test "a refused write puts back a float bit for bit" {
  kept = each(-0.0, F64.from_bits(0x7ff8_0000_0000_0000))
  var memory = Memory<F64>.new(places: 1, blank: 0.0, endurance: 1)
  memory.write(0, kept)
  expect memory.write(0, 0.0) fails WornOut { place: 0 }
  expect memory.contents[0].bits() == kept.bits()
}

test "the same direct writes in another order leave an equal memory, whatever wore out first" {
  var a = Memory<Int>.new(places: 3, blank: 0, endurance: each(2, 3, 4)), b = copy a
  for place in [0, 0, 1, 1, 2] { a.write(place, place + 1) }
  for place in [2, 1, 1, 0, 0] { b.write(place, place + 1) }
  expect a == b
}

test "direct writes use up a planned cut, and then fail and change nothing" {
  after = each(0..3)
  var memory = Memory<Int>.new(places: 2, blank: 0, endurance: 9)
  memory.plan_cut(after)
  for n in 1..=after { memory.write(0, n) }

  before = memory
  expect memory.write(each(0, 1), -1) fails PowerOff {}
  expect memory == before and memory.contents == [after, 0] and memory.wear == [after, 0]
}

test "a later plan replaces an earlier one, but doesn't bring the power back" {
  var memory = Memory<Int>.new(places: 2, blank: 0, endurance: 9)
  memory.plan_cut(each(1, 5))
  memory.plan_cut(2)
  for place in 0..2 { memory.write(place, 7) }

  memory.plan_cut(5)
  expect not memory.has_power() and memory.write(0, 8) fails PowerOff {}
}

test "a worn-out place uses none of the count, and is only reported while the power is on" {
  var memory = Memory<Int>.new(places: 2, blank: 0, endurance: 1)
  memory.plan_cut(2)
  memory.write(0, 1)
  expect memory.write(0, 2) fails WornOut { place: 0 }
  memory.write(1, 3)
  expect memory.write(0, 4) fails PowerOff {}
  expect memory.contents == [1, 3]
}

test "ageing adds to one place's wear, and stops at the endurance however large either is" {
  most = Int.max_value()
  (endurance, writes, wear) = each(
    (10, 0, 1),
    (10, 8, 9),
    (10, 9, 10),
    (10, 10, 10),
    (10, most, 10),
    (1, most, 1),
    (most, most - 2, most - 1),
    (most, most, most),
  )

  var memory = Memory<Int>.new(places: 3, blank: 0, endurance: endurance)
  memory.write(1, 7)
  memory.age(1, writes)
  expect memory.contents == [0, 7, 0] and memory.wear == [0, wear, 0]
  expect memory.marks == [0, 0, 0] and memory.label is none
}

test "an aged place takes as many more writes as a used one, and then keeps its last value" {
  writes = each(0..=5)
  var aged = Memory<Int>.new(places: 2, blank: 0, endurance: 5), used = copy aged
  aged.age(1, writes)
  for _ in 0..writes { used.write(1, 0) }
  expect aged == used

  for n in 1..=5 - writes { aged.write(1, n) }
  expect aged.write(1, -1) fails WornOut { place: 1 }
  expect aged.contents == [0, 5 - writes] and aged.wear == [0, 5]
}

test "ageing needs no power, and uses none of a planned cut" {
  after = each(0, 1)
  var memory = Memory<Int>.new(places: 2, blank: 0, endurance: 9)
  memory.plan_cut(after)
  memory.age(0, 4)
  memory.age(1, 20)
  expect memory.cut_after == after and memory.wear == [4, 9]
}

expect "{PowerOff {}}" == "the power is off"
expect "{WornOut { place: 4 }}" == "place 4 is worn out"

test "a fresh memory is evenly worn" {
  report = Memory<Int>.new(places: 4, blank: 0, endurance: 1).wear_report()
  expect report == WearReport { places: 4, least: 0, most: 0, total: 0 }
  expect report.evenness() == 1.0
}

test "the report sums up uneven wear" {
  var memory = Memory<Int>.new(places: 4, blank: 0, endurance: 9000)
  for place, writes in [2000, 1000, 8000, 1000] { memory.age(place, writes) }
  expect memory.wear_report() == WearReport { places: 4, least: 1000, most: 8000, total: 12_000 }
  expect "{memory.wear_report()}" == "1,000 to 8,000 writes a place, 37.5% even"
}

test "the total has room for the most wear that there can be" {
  most = Int.max_value()
  var spent = Memory<Int>.new(places: 2, blank: 0, endurance: most)
  for place in 0..2 { spent.age(place, most) }

  report = spent.wear_report()
  expect report.total == 2 * i128(most) and report.evenness() == 1.0
}
