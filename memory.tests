test "a write changes and wears only its own place" {
  var memory = Memory<u8>.new(places: 3, blank: 255, endurance: 10)
  memory.write(1, 7)
  memory.write(1, 7)
  expect memory.contents == [255, 7, 255] and memory.wear == [0, 2, 0]
}

test "a place survives exactly its endurance, and then keeps its last value" {
  endurance = each(1, 2, 50)
  var memory = Memory<Int>.new(places: 2, blank: 0, endurance: endurance)
  for tally in 1..=endurance { memory.write(0, tally) }

  expect memory.write(0, -1) fails WornOut { place: 0 }
  expect memory.contents == [endurance, 0] and memory.wear == [endurance, 0]
  expect memory.is_worn_out(0) and not memory.is_worn_out(1)
}

expect "{WornOut { place: 4 }}" == "place 4 is worn out"
