// Laws on how an aged place compares with a used one.

must not panic

import /memory { is_aged_from }
import /startgap { Count, Memory }

// Ageing a place leaves just the memory that so many writes of its own value would, including those
// that are refused. It returns both, and no later call can tell them apart.
pub fn age_or_use<Line: Plain>(
  first: Memory<Line>,
  place: Size,
  writes: Count,
) -> (Memory<Line>, Memory<Line>) {
  proved require place < first.places() and first.cut_after is none

  claim identical(result.0, result.1)

  var aged = first, used = first
  aged.age(place, writes)
  for done in 0..writes {
    invariant is_aged_from(used, first, place, done)

    used.write(place, first.contents[place]) catch _ { continue }
  }

  (aged, used)
}

// An aged place takes the rest of its endurance in writes, no more and no fewer, and keeps the
// last.
pub fn age_then_use_up<Line: Plain>(
  edit memory: Memory<Line>,
  place: Size,
  writes: Count,
  value: Line,
) -> Count {
  proved require place < memory.places() and memory.cut_after is none

  spec first = old memory
  spec left = max(first.endurance - first.wear[place] - writes, 0)

  claim result == left
  claim identical(memory.contents[place], if left > 0 { value } else { first.contents[place] })

  memory.age(place, writes)
  var accepted = 0
  loop {
    invariant memory.cut_after is none and accepted + memory.endurance - memory.wear[place] == left
    invariant identical(
      memory.contents[place],
      if accepted > 0 { value } else { first.contents[place] },
    )

    memory.write(place, value) catch _ { return accepted }
    accepted += 1
  }
}
