// Helpers that make small maps, and describe them. In all of these, weak means below -100.

import signalmap { Capacity, Side, SignalMap, map_side }

// A reading's x, y and signal.
pub type Taken = (Int, Int, Int)

pub fn map_of(
  capacity: Capacity,
  readings: [Taken],
  smallest_side: Side = 1,
  side_limit: Side = map_side,
) -> SignalMap {
  var map = SignalMap(capacity, weak_below: -100, smallest_side, side_limit)
  for (x, y, signal) in readings { map.record(x, y, signal) }
  map
}

// Its smallest side is 8, as on a real survey in meters.
pub fn empty_map(capacity: Capacity, side_limit: Side = map_side) -> SignalMap {
  map_of(capacity, [], smallest_side: 8, side_limit)
}

// Its last reading overflows the table, and raises the limit from 2 to 4.
pub fn small_survey() -> SignalMap {
  map_of(3, [(0, 0, -80), (2, 0, -130), (16, 0, -80), (20, 0, -80)], side_limit: 2)
}

// Sets the starting side, and then records the readings.
pub fn drive(edit map: SignalMap, side: Int, readings: [Taken]) {
  map.set_starting_side(side)
  for (x, y, signal) in readings { map.record(x, y, signal) }
}

// Returns each square's x, y and side.
pub fn outlines(map: SignalMap) -> List<(Int, Int, Int)> {
  map.squares().map(square => (square.x, square.y, square.side))
}

// Returns each square's x, side, count and sum.
pub fn squares_of(map: SignalMap) -> List<(Int, Int, Int, Int)> {
  map.squares().map(each => (each.x, each.side, Int(each.readings.count), each.readings.sum))
}
