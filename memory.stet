// A simulated persistent memory, whose places each survive only so many writes.

must not panic

// How many writes a place survives.
pub type Endurance = Int where it >= 1
pub type Count = Int where it >= 0

// `Line` is what one place holds, so it sets the line size: `u64`, `[u8; 64]` or a plain record.
pub type Memory<Line: Plain> {
  pub readonly endurance: Endurance,
  pub readonly contents: List<Line>,
  pub readonly wear: List<Count>,  // How often each place has been written.
} where contents.size == wear.size, wear.size >= 1
  claim every writes in @wear { writes <= @endurance }

pub data WornOut { place: Size }

WornOut is Shown {
  fn text(self) -> LogLine { "place {@place} is worn out" }
}

// A fresh memory holds `blank` in every place, at no cost in wear.
pub fn Memory.new(places: Size, blank: Line, endurance: Endurance) -> Memory<Line> {
  require 1 <= places <= 1 << 48

  claim result.places() == places and result.endurance == endurance
  claim every place in 0..places {
    identical(result.contents[place], blank) and result.wear[place] == 0
  }

  Memory { endurance, contents: List.filled(places, blank), wear: List.filled(places, 0) }
}

pub fn Memory.places(self) -> Size { @wear.size }

pub fn Memory.is_worn_out(self, place: Int) -> Bool {
  require 0 <= place < @places()

  @wear[place] >= @endurance
}

// Every write wears the place, even one that stores what was there already. A worn-out place
// refuses the write, and keeps what it holds.
pub fn Memory.write(edit self, place: Int, value: Line) fails WornOut {
  require 0 <= place < @places()

  claim fails == (old @wear[place] == @endurance)
  claim if fails { identical(self, old self) }
  claim @places() == (old self).places() and @endurance == old @endurance
  claim if succeeds {
    every other in 0..@places() {
      identical(@contents[other], if other == place { value } else { old @contents[other] })
        and @wear[other] == old @wear[other] + Int(other == place)
    }
  }

  if @is_worn_out(place) { fail WornOut { place } }
  @wear[place] += 1
  @contents[place] = value
}

// A summary of a memory's wear, in writes to a place. The total includes a leveller's copies.
pub data WearReport { places: Size, least: Count, most: Count, total: i128 }

// This looks at every place, so call it now and then, and not on each write.
pub fn Memory.wear_report(self) -> WearReport {
  claim never allocates
  claim result.places == @places() and result.total == @wear.sum()
  claim @wear.has(result.least) and @wear.has(result.most)
  claim every writes in @wear { result.least <= writes <= result.most }

  var least = @wear[0], most = @wear[0], total: i128 = 0
  for writes in @wear {
    least = min(least, writes)
    most = max(most, writes)
    total += writes
  }

  WearReport { places: @places(), least, most, total }
}

// The mean wear divided by the worst, which is 1 if every place is equally worn. When the first
// place wears out, it's the share of the memory's life that was put to use.
pub fn WearReport.evenness(self) -> F64 {
  if @most == 0 { 1.0 } else { F64(@total) / (F64(@places) * F64(@most)) }
}

WearReport is Shown {
  fn text(self) -> Text {
    percent = (100.0 * @evenness()).to_fixed(1)
    "{@least.with_commas()} to {@most.with_commas()} writes a place, {percent}% even"
  }
}
