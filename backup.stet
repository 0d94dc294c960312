// A second copy of a memory's contents, from which a refused write is undone. Keeping it up to date
// makes every write slower, so it's in use only while a write could be refused.

must not panic

// The `safe_wear` of a backup that's in use. No place has less wear, so no write can skip it.
internal const in_use = -1

internal type Backup<Line: Plain> {
  // Out of use these are all none, so that old contents can't make two memories unequal. The list
  // keeps its size, so that no write has to allocate.
  internal readonly lines: List<Line?>,
  // A place with less wear than this can be written with no thought for the backup. So one
  // comparison tells a write that no cut is planned, that no place is worn out, and that its own
  // isn't about to be.
  internal readonly safe_wear: Int,
} where safe_wear >= in_use

Backup is Equal

internal fn Backup.new(places: Size, endurance: Int) -> Backup<Line> {
  require places <= 1 << 48, endurance >= 1

  Backup { lines: List.filled(places, none), safe_wear: endurance - 1 }
}

internal inline fn Backup.is_in_use(self) -> Bool { @safe_wear == in_use }

// Puts the backup in use, if it isn't already. That copies every line.
internal inline fn Backup.start(edit self, contents: [Line]) {
  require contents.size == @lines.size

  if @is_in_use() { return }
  for place, held in contents { @lines[place] = held }
  @safe_wear = in_use
}

// Takes the backup out of use, if it isn't already.
internal inline fn Backup.stop(edit self, endurance: Int) {
  require endurance >= 1

  if not @is_in_use() { return }
  for edit line in @lines { line = none }
  @safe_wear = endurance - 1
}

// Brings the backup up to date after a write to one place, and starts it if need be.
internal inline fn Backup.record(edit self, contents: [Line], place: Int) {
  require contents.size == @lines.size, 0 <= place < contents.size

  if @is_in_use() { @lines[place] = contents[place] } else { @start(contents) }
}

// Puts back what a place held when it was last recorded.
internal inline fn Backup.undo(self, edit contents: [Line], place: Int) {
  require contents.size == @lines.size, 0 <= place < contents.size

  if @lines[place] is some(before) { contents[place] = before }
}
