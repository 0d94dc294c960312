// Compares the package with a plain version that is written from the spec's words. The plain one
// labels each place with the line that's in it, and searches the labels.
import startgap { Leveller, Memory, NoSuchLine, PowerOff, Registers, WornOut }

type Place { line: Int?, value: Int = 0, wear: Int = 0 }

type Model {
  places: List<Place>,
  endurance: Int,
  pace: Int,
  writes: Int = 0,
  until_cut: Int? = none,
  owes_move: Bool = false,
}

type Outcome = written | no_such_line(Int) | power_off | worn_out(Int)

fn Model.new(lines: Int, endurance: Int, pace: Int) -> Model {
  var places = List.filled_by(lines, line => Place { line })
  places.push(Place { line: none })
  Model { places, endurance, pace }
}

fn Model.gap(self) -> Int {
  @places.find_where(place => place.line is none) else panic("one place is always spare")
}

fn Model.write(edit self, line: Int, value: Int) -> Outcome {
  at = @places.find_where(place => place.line == line) else return :no_such_line(line)
  if @until_cut == 0 { return :power_off }

  gap = @gap()
  moves = (@writes + 1) % @pace == 0
  if moves and @places[gap].wear == @endurance { return :worn_out(gap) }
  if @places[at].wear == @endurance { return :worn_out(at) }

  @writes += 1
  @store(at, line, value)
  @owes_move = moves
  if moves and @until_cut != 0 { @move() }
  :written
}

fn Model.store(edit self, at: Int, line: Int?, value: Int) {
  @places[at] = Place { line, value, wear: @places[at].wear + 1 }
  @until_cut = @until_cut.map(left => left - 1)
}

fn Model.move(edit self) {
  neighbour = (@gap() - 1).floor_mod(@places.size)
  @store(@gap(), @places[neighbour].line, @places[neighbour].value)
  @places[neighbour].line = none
  @owes_move = false
}

fn Model.write_directly(edit self, at: Int, value: Int) -> Outcome {
  if @until_cut == 0 { return :power_off }
  if @places[at].wear == @endurance { return :worn_out(at) }
  @store(at, @places[at].line, value)
  :written
}

fn Model.plan_cut(edit self, after: Int) {
  if @until_cut != 0 { @until_cut = after }
}

// One write at a time, while the place has one to spare after any move that it's owed.
fn Model.age(edit self, at: Int, writes: Int) {
  owed = if @owes_move and at == @gap() { 1 } else { 0 }
  for _ in 0..writes {
    if @places[at].wear + owed < @endurance { @places[at].wear += 1 }
  }
}

fn Model.restart(edit self) {
  @until_cut = none
  if @owes_move { @move() }
}

fn Model.held(self, line: Int) -> Int {
  place = @places.first_where(place => place.line == line) else panic("every line has a place")
  place.value
}

fn attempt<Line: Plain>(edit leveller: Leveller<Line>, line: Int, value: Line) -> Outcome {
  leveller.write(line, value) catch e {
    return match e {
      NoSuchLine(refusal) => :no_such_line(refusal.line)
      PowerOff(_) => :power_off
      WornOut(refusal) => :worn_out(refusal.place)
    }
  }

  :written
}

fn attempt_directly(edit memory: Memory<Int>, place: Int, value: Int) -> Outcome {
  memory.write(place, value) catch e {
    return match e {
      PowerOff(_) => :power_off
      WornOut(refusal) => :worn_out(refusal.place)
    }
  }

  :written
}

fn expect_same(leveller: Leveller<Int>, model: Model) {
  expect leveller.rotation.gap == model.gap()
  for at, place in model.places {
    expect leveller.memory.wear[at] == place.wear and leveller.memory.contents[at] == place.value
    if place.line is some(line) {
      expect leveller.rotation.place_of(line) == at and leveller.read(line) == place.value
    }
  }
}

// These are small, so that a short run wraps around and wears places out.
type Few = Int where 1 <= it <= 6
type ShortLife = Int where 1 <= it <= 40
type AnyLine = Int where -1 <= it <= 6

test "any writes have the plain version's results, to the end of the memory's life and beyond" (
  lines: Few,
  pace: Few,
  endurance: ShortLife,
  bursts: List<(AnyLine, Few)>,
) {
  var leveller = Leveller<Int>.new(lines, 0, endurance, pace)
  var model = Model.new(lines, endurance, pace), value = 0
  for (line, length) in bursts {
    for _ in 0..length {
      value += 1
      expect attempt(edit leveller, line, value) == model.write(line, value)
      expect_same(leveller, model)
    }
  }
}

test "a memory that was worn before it was levelled has the plain version's results" (
  lines: Few,
  pace: Few,
  endurance: Few,
  earlier: List<AnyLine>,
  later: List<AnyLine>,
) {
  var memory = Memory<Int>.new(lines + 1, 0, endurance), model = Model.new(lines, endurance, pace)
  for n, pick in earlier {
    at = pick.floor_mod(lines + 1)
    expect attempt_directly(edit memory, at, n) == model.write_directly(at, n)
  }

  saved = Registers { start: 0, gap: lines, pace, countdown: pace }
  var leveller = Leveller<Int>.resume(memory, saved)
  for n, line in later {
    expect attempt(edit leveller, line, -n) == model.write(line, -n)
    expect_same(leveller, model)
  }
}

type Step =
  | write(AnyLine, Few)
  | plan_cut(Few)
  | restart
  | resume
  | tamper(List<AnyLine>)
  | age(AnyLine, ShortLife)

test "any cuts, restarts, direct writes and ageing have the plain version's results" (
  lines: Few,
  pace: Few,
  endurance: ShortLife,
  steps: List<Step>,
) {
  expect_same_after(steps, lines, pace, endurance)
}

// Generated steps seldom age the gap just as a move is owed, so this tries each place at each cut.
test "ageing after a cut has the plain version's results" {
  steps: List<Step> = [
    :plan_cut(each(1..=6)),
    :write(0, 6),
    :age(each(0..=2), each(1..=6)),
    :restart,
    :write(1, 6),
    :write(0, 6),
  ]

  expect_same_after(steps, lines: 2, pace: each(1, 2), endurance: 5)
}

fn expect_same_after(steps: [Step], lines: Few, pace: Few, endurance: ShortLife) {
  var leveller = Leveller<Int>.new(lines, 0, endurance, pace)
  var model = Model.new(lines, endurance, pace), value = 0
  for step in steps {
    match step {
      :write(line, times) => for _ in 0..times {
        value += 1
        expect attempt(edit leveller, line, value) == model.write(line, value)
      }
      :plan_cut(n) => {
        leveller.plan_cut(n - 1)
        model.plan_cut(n - 1)
      }
      :age(pick, n) => {
        at = pick.floor_mod(lines + 1)
        var alone = copy leveller.memory
        alone.age(at, n - 1)
        leveller.age(at, n - 1)
        model.age(at, n - 1)
        expect alone == leveller.memory
      }
      :restart => leveller = Leveller<Int>.restart(leveller.memory)
      :resume => leveller = Leveller<Int>.resume(leveller.memory, leveller.registers())
      :tamper(picks) => {
        var memory = leveller.memory
        for pick in picks {
          at = pick.floor_mod(lines + 1)
          value += 1
          expect attempt_directly(edit memory, at, value) == model.write_directly(at, value)
        }

        leveller = Leveller<Int>.restart(memory)
      }
    }

    if step is :restart | :resume | :tamper(_) { model.restart() }
    expect_same(leveller, model)
    expect leveller.registers().countdown == pace - model.writes % pace
  }
}

// Makes the same writes to both, where the leveller gets `line_of(n)` for the plain version's `n`.
// It goes on to write every line until all are refused, so that each run has writes to undo.
fn expect_same_with<Line: Plain + Equal>(life: Life, line_of: fn(Int) -> Line) {
  Life { lines, pace, endurance, writes } = life
  var leveller = Leveller<Line>.new(lines, line_of(0), endurance, pace)
  var model = Model.new(lines, endurance, pace)
  last_writes = List.filled_by(lines * (lines + 1) * endurance, n => (n % lines, n % 7))
  for (line, n) in writes.map(((line, n)) => (Int(line), n - 1)) + last_writes {
    before = leveller
    outcome = attempt(edit leveller, line, line_of(n))
    expect outcome == model.write(line, n)
    if outcome is not :written { expect leveller == before }

    expect leveller.memory.contents == model.places.map(place => line_of(place.value))
    expect leveller.memory.wear == model.places.map(place => place.wear)
    for other in 0..lines { expect leveller.read(other) == line_of(model.held(other)) }
  }

  for line in 0..lines { expect leveller.write(line, line_of(0)) fails WornOut { .. } }
}

type Life { lines: Few, pace: Few, endurance: Few, writes: List<(AnyLine, Few)> }
type Door = shut | open(u8)
data Gate { tally: u64, label: [u8; 3], door: Door, last_ticket: Int? }

fn gate_of(n: Int) -> Gate {
  Gate {
    tally: u64(n),
    label: [u8(n), 0xff, u8(n + 1)],
    door: if n % 2 == 0 { :shut } else { :open(u8(n)) },
    last_ticket: if n % 3 == 0 { none } else { n },
  }
}

test "lines that are records have the plain version's results" (life: Life) {
  expect_same_with(life, gate_of)
}

// None is also the mark of an unused backup, and mustn't be mistaken for it.
test "lines that can be none have the plain version's results" (life: Life, shift: Few) {
  expect_same_with<Int?>(life, n => if (n + shift) % 2 == 0 { none } else { n })
  expect_same_with<Gate?>(life, n => if (n + shift) % 2 == 0 { none } else { gate_of(n) })

  nested: [Bool??; 4] = [none, some(none), some(some(false)), some(some(true))]
  expect_same_with<Bool??>(life, n => nested[(n + shift) % 4])
}

// A 64-byte line that holds its tally at both ends.
fn block_of(tally: Int) -> [Int; 8] { [tally, 1, 2, 3, 4, 5, 6, tally] }

test "a turnstile's updates to 64-byte lines end as the plain version's do, once it's worn out" {
  lines = each(1, 5, 30)
  pace = each(1, 7, 100)
  var blocks = Leveller<[Int; 8]>.new(lines, block_of(0), endurance: 60, pace: pace)
  var model = Model.new(lines, endurance: 60, pace: pace), refusals = 0
  for n in 0..2000 {
    line = (if n % 5 == 0 { n * n % 211 } else { n % 3 }) % lines
    var block = blocks.read(line)
    block[0] += 1
    block[7] += 1

    before = blocks
    outcome = attempt(edit blocks, line, block)
    expect outcome == model.write(line, model.held(line) + 1)
    if outcome is not :written {
      expect blocks == before
      refusals += 1
    }
  }

  expect refusals > 0
  expect blocks.memory.contents == model.places.map(place => block_of(place.value))
  expect blocks.memory.wear == model.places.map(place => place.wear)
}

test "a long run over a few hundred lines ends as the plain version does" {
  var leveller = Leveller<Int>.new(lines: 200, blank: 0, endurance: 1_000_000, pace: 1)
  var model = Model.new(lines: 200, endurance: 1_000_000, pace: 1)

  // The start counter wraps around after 200 laps of 201 moves.
  for n in 0..41_000 {
    line = n * n % 211
    expect attempt(edit leveller, line % 200, n) == model.write(line % 200, n)
  }

  expect_same(leveller, model)
}
