// Draws the places in order, with each line as a letter and the gap as a dot.
fn picture(rotation: Rotation) -> Text {
  var places = List.filled(rotation.lines + 1, u8('.'))
  for line in 0..rotation.lines { places[rotation.place_of(line)] = u8(Int('a') + line) }
  places.utf8_lossy()
}

test "the gap walks down the places and wraps around" {
  var rotation = Rotation.new(3)
  for expected in ["abc.", "ab.c", "a.bc", ".abc", "cab.", "ca.b", "c.ab", ".cab", "bca."] {
    expect picture(rotation) == expected
    rotation = rotation.moved()
  }
}

test "a single line swaps places with the gap" {
  rotation = Rotation.new(1)
  expect picture(rotation) == "a." and picture(rotation.moved()) == ".a"
  expect rotation.moved().moved() == rotation
}

test "the counters agree with a mapping table until every line is home again" {
  lines = each(1..=12)
  var rotation = Rotation.new(lines), places = List.filled_by(lines, line => line), gap = lines
  for _ in 0..lines * (lines + 1) {
    neighbour = (gap + lines) % (lines + 1)
    places[places.find(neighbour) else panic("only the gap is empty")] = gap
    gap = neighbour

    rotation = rotation.moved()
    expect rotation.gap == gap
    for line, place in places { expect rotation.place_of(line) == place }
  }

  expect rotation == Rotation.new(lines)
}

test "the largest rotation wraps around" {
  lines = (1 << 48) - 1
  rotation = Rotation { lines, start: lines - 1, gap: 0 }
  expect rotation.place_of(0) == lines and rotation.place_of(lines - 1) == lines - 1
  expect rotation.moved() == Rotation.new(lines)
}
