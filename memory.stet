// A simulated persistent memory, whose places each survive only so many writes.

must not panic

import ./backup { Backup, in_use }
import ./registers { Registers, is_in_range, replayed }
import ./rotation { Rotation }

// How many writes a place survives.
pub type Endurance = Int where it >= 1
pub type Count = Int where it >= 0

const max_places = 1 << 48

// A `proved require` can't make this call itself. Any program that makes it too, as a sort does,
// would have its release refused (see `is_in_range`).
const max_count = Int.max_value()

// `Line` is what one place holds, so it sets the line size: `u64`, `[u8; 64]` or a plain record.
pub type Memory<Line: Plain> {
  pub readonly endurance: Endurance,
  pub readonly contents: List<Line>,
  // A place's mark is how many times a leveller has written it. It's stored with the contents, in
  // the same write. Unlike one running number for the whole memory, it can't outgrow eight bytes.
  pub readonly marks: List<Count>,
  pub readonly label: Registers?,  // What the first leveller to take this memory began with.
  // The rest belongs to the simulation, and not to the device.
  pub readonly wear: List<Count>,  // How often each place has been written, plus any ageing.
  pub readonly cut_after: Count?,  // The writes left before a planned cut. At 0 the power is off.
  owed_gap: Size?,  // The place that a move is owed to, so that ageing needn't add up the marks.
  backup: Backup<Line>,
}
  where contents.size == wear.size,
    marks.size == wear.size,
    backup.lines.size == wear.size,
    1 <= wear.size <= max_places,
    // As a claim, this would leave a guard in each write.
    cut_after is none or backup.safe_wear == in_use
  claim every writes in @wear { writes <= @endurance }
  claim every place in 0..@wear.size { @marks[place] <= @wear[place] }
  claim if @label is some(first) { is_in_range(first, @wear.size - 1) } else { @marks.sum() == 0 }

  // `owed_gap` agrees with the marks. A move is owed only while the power is off, and only to a
  // place that can take it.
  claim if recorded(@label, @marks) is some(now) and now.countdown == 0 {
    @owed_gap == now.gap and @cut_after == 0 and @wear[now.gap] < @endurance
  } else {
    @owed_gap is none
  }

  // The backup is in use just when a cut is planned or a place is worn out, and is then up to date.
  claim if @backup.safe_wear == in_use {
    (@cut_after is not none or @wear.has(@endurance))
      and every place in 0..@wear.size { identical(@backup.lines[place], some(@contents[place])) }
  } else {
    @backup.safe_wear == @endurance - 1 and @cut_after is none and every place in 0..@wear.size {
      @wear[place] < @endurance and @backup.lines[place] is none
    }
  }

// The private fields follow from the public ones, so any package may compare two memories.
Memory is Equal

pub data WornOut { place: Size }

WornOut is Shown {
  fn text(self) -> LogLine { "place {@place} is worn out" }
}

pub data PowerOff {}

PowerOff is Shown {
  fn text(self) -> LogLine { "the power is off" }
}

// A fresh memory holds `blank` in every place, at no cost in wear.
pub fn Memory.new(places: Size, blank: Line, endurance: Endurance) -> Memory<Line> {
  require 1 <= places <= max_places

  claim result.places() == places and result.endurance == endurance
  claim result.label is none and result.cut_after is none
  claim every place in 0..places {
    identical(result.contents[place], blank) and result.wear[place] == 0
  }

  Memory {
    endurance,
    contents: List.filled(places, blank),
    marks: List.filled(places, 0),
    label: none,
    wear: List.filled(places, 0),
    cut_after: none,
    owed_gap: none,
    backup: Backup<Line>.new(places, endurance),
  }
}

pub fn Memory.places(self) -> Size {
  claim result == @contents.size

  @wear.size
}

pub fn Memory.is_worn_out(self, place: Int) -> Bool {
  require 0 <= place < @places()

  claim result == (@wear[place] == @endurance)

  @wear[place] >= @endurance
}

pub fn Memory.has_power(self) -> Bool { @cut_after != 0 }

// Cuts the power once so many more places have been written, in place of any earlier plan. If the
// power is off already, it stays off.
pub fn Memory.plan_cut(edit self, after: Count) {
  claim @cut_after == if (old self).has_power() { after } else { 0 }
  claim identical(@contents, old @contents) and @marks == old @marks and @label == old @label
  claim @wear == old @wear and @endurance == old @endurance

  if not @has_power() { return }
  @cut_after = after
  @backup.start(@contents)
}

// Adds `writes` to a place's wear, stopping at the endurance. It isn't a write, so it needs no
// power. If a move is owed to the place, it stops one short, and leaves that write for the restart.
pub fn Memory.age(edit self, place: Int, writes: Count) {
  require 0 <= place < @places()

  claim never allocates
  claim is_aged_from(self, old self, place, writes)

  var room = @endurance - @wear[place]
  if @owed_gap is some(gap) and gap == place { room -= 1 }
  @wear[place] += min(writes, room)

  // Asking about the backup first keeps a worn-out place as quick to age as any other.
  if not @backup.is_in_use() and @wear[place] == @endurance { @backup.start(@contents) }
}

// Works out the registers from the label and every mark, if a leveller has taken this memory.
internal inline fn Memory.recall(self) -> Registers? {
  claim result == recorded(@label, @marks)

  first = try @label
  var writes: i128 = 0
  for mark in @marks { writes += mark }
  first.after(@places() - 1, writes)
}

// Brings the power back with no cut planned, and makes any move that the `recalled` registers owe.
// It doesn't go by `owed_gap`, which a real device wouldn't have.
internal fn Memory.power_on(edit self, recalled: Registers) {
  proved require recorded(@label, @marks) == recalled

  @cut_after = none
  @owed_gap = none
  if recalled.countdown == 0 {
    fill_gap(edit @contents, edit @marks, edit @wear, recalled.rotation(@wear.size - 1))
    @backup.record(@contents, recalled.gap)
  }

  if not @wear.has(@endurance) { @backup.stop(@endurance) }
}

// A leveller does this once, when it first takes the memory. It costs no wear.
internal fn Memory.set_label(edit self, first: Registers) {
  require @label is none, first.fits(@places() - 1)

  @label = first
}

// Every write wears the place, even one that stores what was there already. A worn-out place
// refuses the write, and keeps what it holds. The place's mark is left alone.
pub fn Memory.write(edit self, place: Int, value: Line) fails PowerOff | WornOut {
  require 0 <= place < @places()

  claim fails == (old @cut_after == 0 or old @wear[place] == @endurance)
  claim if old @cut_after == 0 { fails PowerOff {} } else if fails { fails WornOut { place } }
  claim if fails {
    identical(self, old self)
  } else {
    @cut_after == counted_down(old @cut_after, 1)
  }

  claim @places() == (old self).places() and @endurance == old @endurance
  claim @marks == old @marks and @label == old @label
  claim if succeeds {
    every other in 0..@places() {
      identical(@contents[other], if other == place { value } else { old @contents[other] })
        and @wear[other] == old @wear[other] + Int(other == place)
    }
  }

  @store(place, value, due_gap: none)
}

// A leveller's write, which marks the place and then, if a move `is_due`, fills the gap. If either
// place would refuse, neither is written. It returns whether it filled the gap, since the power may
// go between the two.
//
// `is_due` is passed beside the rotation because an optional rotation would have to be built for
// every write, which is slower.
internal inline fn Memory.write_line(
  edit self,
  place: Int,
  value: Line,
  rotation: Rotation,
  is_due: Bool,
) -> Bool fails PowerOff | WornOut {
  require rotation.lines == @wear.size - 1, 0 <= place <= rotation.lines, place != rotation.gap
  proved require recorded(@label, @marks) is some(now)
    and is_due == (now.countdown == 1)
    and rotation.gap == now.gap

  claim fails
    == (old @cut_after == 0
      or old @wear[place] == @endurance
      or (is_due and old @wear[rotation.gap] == @endurance))
  claim if succeeds {
    result == (is_due and old @cut_after != 1)
      and @marks.sum() == old @marks.sum() + 1 + Int(result)
  }

  // A store and a copy are two steps of the replay.
  prove if is_due and @label is some(first) {
    replayed(first, @wear.size - 1, @marks.sum() + 1).countdown == 0
      and replayed(first, @wear.size - 1, @marks.sum() + 2).countdown == first.pace
  }

  gap = rotation.gap
  @store(place, value, due_gap: if is_due { gap } else { none })
  @marks[a_cycle_later(place)] += 1
  if not is_due { return false }

  // Like a store, the usual move returns early, with no cut to count and no backup to keep.
  if @wear[gap] < @backup.safe_wear {
    fill_gap(edit @contents, edit @marks, edit @wear, rotation)
    return true
  }

  if @cut_after is some(left) {
    if left == 0 {
      @owed_gap = gap
      return false
    }

    @cut_after = left - 1
  }

  fill_gap(edit @contents, edit @marks, edit @wear, rotation)
  @backup.record(@contents, gap)
  true
}

// Writes a place and wears it, but doesn't mark it. If the write makes a move due, it's refused
// when that gap is worn out too. Time any edit here with bench/main.stet.
inline fn Memory.store(edit self, place: Int, value: Line, due_gap: Size?)
    fails PowerOff | WornOut {
  require 0 <= place < @wear.size, if due_gap is some(gap) { gap < @wear.size }

  // The value is stored first, and that's undone if it has to be. With no test between a caller's
  // read and this store, the compiler edits a wide line where it lies, instead of copying it out
  // and back, which takes five times as long.
  @contents[place] = value
  at = a_cycle_later(place)

  // The usual write returns here. If it shared its end with the others, it would take about a sixth
  // more instructions.
  if @wear[at] < @backup.safe_wear {
    @wear[at] += 1
    return
  }

  // A cut is planned, or some place is worn out or is about to be.
  if @cut_after == 0 {
    @backup.undo(edit @contents, at)
    fail PowerOff {}
  }

  weakest = if due_gap is some(gap) and @wear[gap] >= @endurance { gap } else { at }
  if @wear[weakest] >= @endurance {
    @backup.undo(edit @contents, at)
    fail WornOut { place: weakest }
  }

  @wear[at] += 1
  if @cut_after is some(left) { @cut_after = left - 1 }
  @backup.record(@contents, at)
}

// Returns `place` unchanged. A wide line's address takes a cycle to work out, and a load of the
// wear or the mark that gets ahead of the line's store doubles the time on some processors.
inline fn a_cycle_later(place: Int) -> Int {
  require 0 <= place < max_places

  place & (max_places - 1)
}

// Makes a move's copy. The place that it copies is the one that will be the gap next.
inline fn fill_gap<Line: Plain>(
  edit contents: [Line],
  edit marks: [Count],
  edit wear: [Count],
  rotation: Rotation,
) {
  require contents.size == wear.size, marks.size == wear.size, rotation.lines == wear.size - 1
  proved require marks[rotation.gap] <= wear[rotation.gap] < max_count

  wear[rotation.gap] += 1
  marks[rotation.gap] += 1
  contents[rotation.gap] = contents[rotation.moved().gap]
}

// The registers that a label and the marks record. Neither the wear nor the power comes into it.
pub spec fn recorded(label: Registers?, marks: [Count]) -> Registers? {
  first = label else return none
  if not (marks.size <= max_places and is_in_range(first, marks.size - 1)) { return none }
  replayed(first, marks.size - 1, marks.sum())
}

// Whether the power went before a move could fill this place.
pub spec fn Memory.owes_move_to(self, place: Int) -> Bool {
  recorded(@label, @marks) is some(now) and now.countdown == 0 and now.gap == place
}

// One place has gained so much wear, or all that it had room for, and nothing else has changed.
pub spec fn is_aged_from<Line: Plain>(
  after: Memory<Line>,
  before: Memory<Line>,
  place: Int,
  writes: Int,
) -> Bool {
  limit = before.endurance - Int(before.owes_move_to(place))

  identical(after.contents, before.contents)
    and after.marks == before.marks
    and after.label == before.label
    and after.cut_after == before.cut_after
    and after.endurance == before.endurance
    and every other in 0..before.wear.size {
      after.wear[other]
        == if other == place { min(before.wear[other] + writes, limit) } else { before.wear[other] }
    }
}

// What's left of a planned cut after some writes.
pub spec fn counted_down(cut_after: Count?, writes: Int) -> Int? {
  if cut_after is some(left) { left - writes } else { none }
}

// A summary of a memory's wear, in writes to a place. The total includes copies and ageing.
pub data WearReport { places: Size, least: Count, most: Count, total: i128 }

// This looks at every place, so call it now and then, and not on each write.
pub fn Memory.wear_report(self) -> WearReport {
  claim never allocates
  claim result.places == @places() and result.total == @wear.sum()
  claim @wear.has(result.least) and @wear.has(result.most)
  claim every writes in @wear { result.least <= writes <= result.most }

  var least = @wear[0], most = @wear[0], total: i128 = 0
  for writes in @wear {
    least = min(least, writes)
    most = max(most, writes)
    total += writes
  }

  WearReport { places: @places(), least, most, total }
}

// The mean wear divided by the worst, which is 1 if every place is equally worn. When the first
// place wears out, it's the share of the memory's life that was put to use.
pub fn WearReport.evenness(self) -> F64 {
  if @most == 0 { 1.0 } else { F64(@total) / (F64(@places) * F64(@most)) }
}

WearReport is Shown {
  fn text(self) -> Text {
    percent = (100.0 * @evenness()).to_fixed(1)
    "{@least.with_commas()} to {@most.with_commas()} writes a place, {percent}% even"
  }
}
