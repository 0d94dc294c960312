// Compares the package with a plain version that is written from the spec's words. The plain one
// labels each place with the line that's in it, and searches the labels.
import startgap { Leveller, NoSuchLine, WornOut }

type Place { line: Int?, value: Int = 0, wear: Int = 0 }
type Model { places: List<Place>, endurance: Int, pace: Int, writes: Int = 0 }
type Outcome = written | no_such_line(Int) | worn_out(Int)

fn Model.new(lines: Int, endurance: Int, pace: Int) -> Model {
  var places = List.filled_by(lines, line => Place { line })
  places.push(Place { line: none })
  Model { places, endurance, pace }
}

fn Model.gap(self) -> Int {
  @places.find_where(place => place.line is none) else panic("one place is always spare")
}

fn Model.write(edit self, line: Int, value: Int) -> Outcome {
  at = @places.find_where(place => place.line == line) else return :no_such_line(line)
  gap = @gap()
  moves = (@writes + 1) % @pace == 0
  if moves and @places[gap].wear == @endurance { return :worn_out(gap) }
  if @places[at].wear == @endurance { return :worn_out(at) }

  @writes += 1
  @places[at] = Place { line, value, wear: @places[at].wear + 1 }
  if moves {
    neighbour = (gap - 1).floor_mod(@places.size)
    @places[gap] = Place { ..@places[neighbour], wear: @places[gap].wear + 1 }
    @places[neighbour].line = none
  }

  :written
}

fn attempt(edit leveller: Leveller<Int>, line: Int, value: Int) -> Outcome {
  leveller.write(line, value) catch e {
    return match e {
      NoSuchLine(refusal) => :no_such_line(refusal.line)
      WornOut(refusal) => :worn_out(refusal.place)
    }
  }

  :written
}

fn expect_same(leveller: Leveller<Int>, model: Model) {
  expect leveller.rotation.gap == model.gap()
  for at, place in model.places {
    expect leveller.memory.wear[at] == place.wear
    if place.line is some(line) {
      expect leveller.rotation.place_of(line) == at and leveller.read(line) == place.value
    }
  }
}

// These are small, so that a short run wraps around and wears places out.
type Few = Int where 1 <= it <= 6
type ShortLife = Int where 1 <= it <= 40
type AnyLine = Int where -1 <= it <= 6

test "any writes have the plain version's results, to the end of the memory's life and beyond" (
  lines: Few,
  pace: Few,
  endurance: ShortLife,
  bursts: List<(AnyLine, Few)>,
) {
  var leveller = Leveller<Int>.new(lines, 0, endurance, pace)
  var model = Model.new(lines, endurance, pace), value = 0
  for (line, length) in bursts {
    for _ in 0..length {
      value += 1
      expect attempt(edit leveller, line, value) == model.write(line, value)
      expect_same(leveller, model)
    }
  }
}

test "a long run over a few hundred lines ends as the plain version does" {
  var leveller = Leveller<Int>.new(lines: 200, blank: 0, endurance: 1_000_000, pace: 1)
  var model = Model.new(lines: 200, endurance: 1_000_000, pace: 1)

  // The start counter wraps around after 200 laps of 201 moves.
  for n in 0..41_000 {
    line = n * n % 211
    expect attempt(edit leveller, line % 200, n) == model.write(line % 200, n)
  }

  expect_same(leveller, model)
}
