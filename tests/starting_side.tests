// How wide new squares start.

import codec
import signalmap { BadSide, Capacity, Side, SignalMap, map_side }
import ./saves { are_alike, restore, save_of }

fn empty_map(capacity: Capacity = 200, side_limit: Side = map_side) -> SignalMap {
  SignalMap(capacity, weak_below: -100, smallest_side: 8, side_limit: side_limit)
}

// Sets the starting side, and then records readings of (x, signal) along y = 0.
fn drive(edit map: SignalMap, side: Int, readings: [(Int, Int)]) {
  map.set_starting_side(side)
  for (x, signal) in readings { map.record(x, 0, signal) }
}

// Returns each square's x, side, count and sum.
fn squares_of(map: SignalMap) -> List<(Int, Int, Int, Int)> {
  map.squares().map(each => (each.x, each.side, Int(each.readings.count), each.readings.sum))
}

test "new squares have the starting side, and old ones go on taking readings" {
  var map = empty_map()
  expect map.starting_side == 8
  map.record(3, 0, -80)
  drive(edit map, 32, [(70, -110), (95, -120), (5, -90)])
  drive(edit map, 8, [(64, -100), (100, -105)])
  expect squares_of(map) == [(0, 8, 2, -170), (64, 32, 3, -330), (96, 8, 1, -105)]
  expect map.weak_stretches().map(each => (each.width, each.height, each.area)) == [(40, 32, 1088)]
}

test "a weak motorway is one stretch if its squares start wide enough" {
  readings = List.filled_by(97, at => (31 * at, -110))
  var narrow = empty_map(), wide = empty_map()
  for (x, signal) in readings { narrow.record(x, 0, signal) }
  expect narrow.weak_stretches().size == 97

  drive(edit wide, 32, readings)
  [stretch] = wide.weak_stretches() else panic("not one stretch")
  expect (stretch.square_count, stretch.width) == (94, 3008)
  expect (stretch.readings.count, stretch.readings.sum) == (97, -10_670)
}

test "a starting side that's refused says why, and changes nothing" {
  var map = empty_map(side_limit: 32)
  drive(edit map, 16, [(0, -80)])
  before = copy map
  for side in [0, -8, 3, 24, 48, Int.min_value(), Int.max_value()] {
    expect map.set_starting_side(side) fails :not_a_power_of_two
  }

  for side in [1, 4] {
    expect map.set_starting_side(side) fails :below_smallest_side
  }

  for side in [64, 1 << 32, 1 << 62] { expect map.set_starting_side(side) fails :above_side_limit }
  expect map.starting_side == 16 and are_alike(map, before)

  for side in [8, 16, 32] {
    map.set_starting_side(side)
    expect map.starting_side == side and map.squares() == before.squares()
  }
}

test "each bad side says what was wrong" {
  expect BadSide.all.map(reason => "{reason}") == [
    "the starting side isn't a power of two",
    "the starting side is less than the smallest side",
    "the starting side is more than the side limit",
  ]
}

test "with no limit, the first square can be the whole map" {
  var map = empty_map()
  drive(edit map, 1 << 31, [(70, -80)])
  expect squares_of(map) == [(0, 1 << 31, 1, -80)]
}

test "merging leaves the starting side, and a limit that has risen allows a wider one" {
  var map = empty_map(capacity: 2, side_limit: 32)
  expect map.set_starting_side(64) fails :above_side_limit
  drive(edit map, 32, [(0, -80), (40, -82), (200, -110)])
  expect squares_of(map) == [(0, 64, 2, -162), (192, 32, 1, -110)]
  expect map.side_limit == 64 and map.starting_side == 32
  map.set_starting_side(64)
  expect map.starting_side == 64
}

test "a new square is narrowed to miss a smaller one, and doesn't hide its weak reading" {
  var map = empty_map()
  map.record(3, 0, -105)
  drive(edit map, 32, [(20, -60), (10, -70), (40, -80)])
  expect squares_of(map) == [(0, 8, 1, -105), (8, 8, 1, -70), (16, 16, 1, -60), (32, 32, 1, -80)]
  expect map.weak_stretches().map(stretch => (stretch.x, stretch.width)) == [(0, 8)]
}

test "a square in the far corner narrows one that would be the whole map" {
  var map = empty_map()
  map.record(map_side - 1, map_side - 1, -110)
  drive(edit map, map_side, [(0, -80)])
  expect squares_of(map) == [(0, 1 << 30, 1, -80), (map_side - 8, 8, 1, -110)]
}

test "a save keeps the starting side, and the smallest side too" {
  var original = empty_map()
  drive(edit original, 32, [(70, -110), (95, -120)])
  var map = restore(save_of(original), 200)
  expect map.starting_side == 32
  map.record(130, 0, -80)
  expect squares_of(map) == [(64, 32, 2, -230), (128, 32, 1, -80)]
  map.set_starting_side(8)
  expect map.set_starting_side(4) fails :below_smallest_side
  expect map.starting_side == 8 and are_alike(restore(save_of(map), 200), map)
}

test "a save from before there was a starting side restores, and is written the same way" {
  hex = "534d41500100000004000000010000009cff03060000000000000000030001000000"
    + "b0ffffffffffb0ffb0ff2944d5d7"
  bytes = codec.from_hex(hex) else panic("not hexadecimal")
  map = restore(bytes, 4)
  expect (map.capacity, map.side_limit, map.starting_side) == (4, 64, 8)
  expect squares_of(map) == [(0, 8, 1, -80)] and save_of(map) == bytes
}

test "combined maps have the smaller starting side" {
  var a = empty_map(), b = empty_map()
  drive(edit a, 16, [(0, -80)])
  drive(edit b, 32, [(70, -110)])
  var map = if each(false, true) { a.combine(b, 8).map } else { b.combine(a, 8).map }
  expect squares_of(map) == [(0, 16, 1, -80), (64, 32, 1, -110)] and map.starting_side == 16
  map.record(130, 0, -90)
  expect squares_of(map)[2] == (128, 16, 1, -90)
}
