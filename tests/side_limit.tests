// How far a merge may reach, and when that limit rises.

import signalmap { Revisit, Side, SignalMap, map_side }
import sim
import tasks
import ./maps { map_of, outlines }

// The first two readings agree exactly but are far apart, and the last two are side by side.
fn record_far_and_near(edit map: SignalMap, last_signal: Int) {
  map.record(10, 10, -80)
  map.record(60_000, 60_000, -80)
  map.record(65_536, 0, -80)
  map.record(65_552, 0, last_signal)
}

test "squares beyond the limit aren't neighbors, however well they agree" {
  var map = SignalMap(3, weak_below: -100, smallest_side: 16, side_limit: 64)
  record_far_and_near(edit map, -85)
  expect outlines(map) == [(0, 0, 16), (65_536, 0, 32), (60_000, 60_000, 16)]
    and map.side_limit == 64
  readings = map.at(65_536, 0)?.readings else panic("no square")
  expect (readings.count, readings.sum) == (2, -165)
}

test "with the limit left out, squares are neighbors at any distance" {
  var map = SignalMap(3, weak_below: -100, smallest_side: 16)
  record_far_and_near(edit map, -85)
  expect outlines(map) == [(0, 0, 65_536), (65_536, 0, 16), (65_552, 0, 16)]
    and map.side_limit == 1 << 31
}

test "a merge across the threshold within the limit comes before one on one side beyond it" {
  var map = SignalMap(3, weak_below: -100, smallest_side: 16, side_limit: 32)
  record_far_and_near(edit map, -130)
  expect outlines(map) == [(0, 0, 16), (65_536, 0, 32), (60_000, 60_000, 16)]
    and map.side_limit == 32
  square = map.at(65_536, 0) else panic("no square")
  expect square.readings.is_weak(-100)
  expect "{square}"
    == "Square \{ x: 65536, y: 0, side: 32, "
      + "readings: Tally \{ count: 2, sum: -210, min: -130, max: -80 } }"
}

test "the limit doubles only until a merge is available, even one across the threshold" {
  var map = map_of(3, [(0, 0, -80), (2, 0, -130), (16, 0, -80)], side_limit: 2)
  expect map.side_limit == 2
  map.record(20, 0, -80)
  expect outlines(map) == [(0, 0, 4), (16, 0, 1), (20, 0, 1)] and map.side_limit == 4
}

test "the limit can rise partway through a round, and later rounds use the raised one" {
  var map = map_of(
    8,
    [(0, 0, -80), (1, 0, -80), (16, 0, -80), (20, 0, -82), (32, 0, -80), (36, 0, -90)],
    side_limit: 2,
  )
  for x in [64, 128, 256] { map.record(x, 0, -80) }
  expect outlines(map)
    == [(0, 0, 2), (16, 0, 8), (32, 0, 1), (36, 0, 1), (64, 0, 1), (128, 0, 1), (256, 0, 1)]
  expect map.side_limit == 8

  map.record(65, 0, -120)
  map.record(132, 0, -81)
  expect outlines(map)
    == [(0, 0, 2), (16, 0, 8), (32, 0, 8), (64, 0, 1), (65, 0, 1), (128, 0, 8), (256, 0, 1)]
  expect map.side_limit == 8
  expect map.at(32, 0)?.readings.sum == -170 and map.at(128, 0)?.readings.sum == -161
  expect map.weak_stretches().map(stretch => (stretch.x, stretch.area)) == [(65, 1)]
}

// The first two have to cross the threshold, but they make a good square that agrees with the
// third.
test "once the limit has risen, a merge isn't charged for those that were made inside it" {
  var map =
    map_of(8, [(0, 0, -101), (1, 0, -95), (2, 0, -95), (16, 0, -80), (18, 0, -90)], side_limit: 2)
  for x in [32, 64, 128, 256] { map.record(x, 0, -80) }
  expect outlines(map)[..3] == [(0, 0, 4), (16, 0, 1), (18, 0, 1)] and map.side_limit == 4
}

test "the limit stays if the last merge within it frees just enough" {
  map = map_of(2, [(0, 0, -32768), (1, 0, 32767), (2, 0, -80)], side_limit: 2)
  expect outlines(map) == [(0, 0, 2), (2, 0, 1)] and map.side_limit == 2
}

test "the lowest limit rises to the whole map before a reading is turned away" {
  var map = map_of(1, [(0, 0, -80)], side_limit: 1)
  map.record(map_side - 1, map_side - 1, -130)
  expect outlines(map) == [(0, 0, 1 << 31)] and map.side_limit == 1 << 31
  expect map.at(0, 0)?.readings.count == 2
}

// The spot lies between two good roads. Before it's driven, a third road fills the table.
fn finds_later_dead_spot(side_limit: Side) -> Bool {
  var map = SignalMap(100, weak_below: -100, side_limit: side_limit)
  for x in 0..64 by 4 {
    for y in [0, 15] { map.record(x, y, -80) }
  }

  for x in 0..128 { map.record(x, 100, -80 - x % 4) }
  for x in 20..23 { map.record(x, 7, -120) }
  map.weak_stretches().map(stretch => stretch.readings.count) == [3]
}

test "a limit keeps good land from swallowing a dead spot that's driven later" {
  expect finds_later_dead_spot(side_limit: 4)
  expect not finds_later_dead_spot(side_limit: map_side)
}

test "a limit keeps a weak road from swallowing good land that's driven later" {
  weak_road = [(0, 0, -120), (1000, 0, -120)]
  town = [(4992, 0, -70), (5000, 0, -70), (4992, 8, -70), (5000, 8, -72)]
  readings = weak_road[..] + town + [(500, 900, -70)]

  unlimited = map_of(5, readings, smallest_side: 8)
  wide = unlimited.at(500, 900) else panic("no square")
  expect (wide.x, wide.y, wide.side) == (0, 0, 1024) and wide.readings.is_weak(-100)
  expect (wide.readings.count, wide.readings.sum) == (3, -310)
  expect unlimited.weak_stretches().map(each => (each.x, each.y, each.area))
    == [(0, 0, 1024 * 1024)]
  expect unlimited.revisits(0) == [Revisit { square: wide, reason: :mixed }]

  limited = map_of(5, readings, smallest_side: 8, side_limit: 512)
  small = limited.at(500, 900) else panic("no square")
  expect (small.x, small.y, small.side) == (496, 896, 8) and not small.readings.is_weak(-100)
  expect limited.weak_stretches().map(each => each.area) == [64, 64] and limited.side_limit == 512
}

fn is_rejected(smallest_side: Int, side_limit: Int) -> Bool {
  _ = tasks.isolated(() => SignalMap(3, -100, smallest_side, side_limit).side_limit) catch stop {
    return stop.reason is :panic
  }

  false
}

test "a bad limit is rejected as a bad smallest side is" {
  sim.allow_panics(2)
  expect is_rejected(smallest_side: 48, side_limit: 64)
  expect is_rejected(smallest_side: 16, side_limit: each(-16, 0, 8, 48, 1 << 32))
  expect not is_rejected(smallest_side: 16, side_limit: each(16, 1 << 31))
}
