// Lists the places that deserve another drive.

part of signalmap

// A square that deserves another drive.
pub data Revisit { square: Square, reason: Doubt }

// A square is mixed if it has readings on both sides of the threshold, however many it has.
pub type Doubt = mixed | few_readings

// Visits the squares that are mixed or have fewer than min_readings, in no particular order.
pub fn SignalMap.each_revisit<E>(self, min_readings: Size, visit: fn(Revisit) fails E) fails E {
  for row in @store.in_use() {
    reason = doubt_about(row.tally, @weak_below, min_readings) else continue
    visit(Revisit { square: square_of(row), reason })
  }
}

// Lists the same squares, starting with the one that has the worst reading.
pub fn SignalMap.revisits(self, min_readings: Size) -> List<Revisit> {
  claim never panics
  claim terminates

  // It lists each doubtful square once, with the right reason, and nothing else.
  spec doubtful = @store.in_use().filter(row => is_doubtful(row.tally, @weak_below, min_readings))
  spec expected = doubtful.map(row => revisit_of(row, @weak_below))
  claim is_permutation(result, expected)

  var found = List<Revisit>()
  @each_revisit(min_readings, revisit => found.push(revisit))
  prove found == expected  // Sorting then only reorders them.
  found.sort_by(revisit => (revisit.square.readings.min, revisit.square.y, revisit.square.x))
  found
}

fn doubt_about(readings: Tally, weak_below: Signal, min_readings: Size) -> Doubt? {
  // A weak reading can't hide behind a good mean.
  claim if readings.min < weak_below { readings.is_weak(weak_below) or result == :mixed }
  claim (result is not none) == is_doubtful(readings, weak_below, min_readings)
  claim (result == :mixed) == is_mixed(readings, weak_below)

  if readings.min < weak_below <= readings.max { return :mixed }
  if readings.count < min_readings { return :few_readings }
  none
}
