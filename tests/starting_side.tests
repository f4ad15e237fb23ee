// How wide new squares start.

import codec
import signalmap { BadSide, map_side }
import ./maps { drive, empty_map, squares_of }
import ./saves { are_alike, restore, save_of }

test "new squares have the starting side, and old ones go on taking readings" {
  var map = empty_map(200)
  expect map.starting_side == 8
  map.record(3, 0, -80)
  drive(edit map, 32, [(70, 0, -110), (95, 0, -120), (5, 0, -90)])
  drive(edit map, 8, [(64, 0, -100), (100, 0, -105)])
  expect squares_of(map) == [(0, 8, 2, -170), (64, 32, 3, -330), (96, 8, 1, -105)]
  expect map.weak_stretches().map(each => (each.width, each.height, each.area)) == [(40, 32, 1088)]
}

test "a weak motorway is one stretch if its squares start wide enough" {
  readings = List.filled_by(97, at => (31 * at, 0, -110))
  var narrow = empty_map(200), wide = empty_map(200)
  for (x, y, signal) in readings { narrow.record(x, y, signal) }
  expect narrow.weak_stretches().size == 97

  drive(edit wide, 32, readings)
  [stretch] = wide.weak_stretches() else panic("not one stretch")
  expect (stretch.square_count, stretch.width) == (94, 3008)
  expect (stretch.readings.count, stretch.readings.sum) == (97, -10_670)
}

test "a starting side that's refused says why, and changes nothing" {
  var map = empty_map(200, side_limit: 32)
  drive(edit map, 16, [(0, 0, -80)])
  before = copy map
  for side in [0, -8, 3, 24, 48, Int.min_value(), Int.max_value()] {
    expect map.set_starting_side(side) fails :not_a_power_of_two
  }

  for side in [1, 4] {
    expect map.set_starting_side(side) fails :below_smallest_side
  }

  for side in [64, 1 << 32, 1 << 62] { expect map.set_starting_side(side) fails :above_side_limit }
  expect map.starting_side == 16 and are_alike(map, before)

  for side in [8, 16, 32] {
    map.set_starting_side(side)
    expect map.starting_side == side and map.squares() == before.squares()
  }
}

test "each bad side says what was wrong" {
  expect BadSide.all.map(reason => "{reason}") == [
    "the starting side isn't a power of two",
    "the starting side is less than the smallest side",
    "the starting side is more than the side limit",
  ]
}

test "with no limit, the first square can be the whole map" {
  var map = empty_map(200)
  drive(edit map, 1 << 31, [(70, 0, -80)])
  expect squares_of(map) == [(0, 1 << 31, 1, -80)]
}

test "merging leaves the starting side, and a limit that has risen allows a wider one" {
  var map = empty_map(2, side_limit: 32)
  expect map.set_starting_side(64) fails :above_side_limit
  drive(edit map, 32, [(0, 0, -80), (40, 0, -82), (200, 0, -110)])
  expect squares_of(map) == [(0, 64, 2, -162), (192, 32, 1, -110)]
  expect map.side_limit == 64 and map.starting_side == 32
  map.set_starting_side(64)
  expect map.starting_side == 64
}

test "a new square is narrowed to miss a smaller one, and doesn't hide its weak reading" {
  var map = empty_map(200)
  map.record(3, 0, -105)
  drive(edit map, 32, [(20, 0, -60), (10, 0, -70), (40, 0, -80)])
  expect squares_of(map) == [(0, 8, 1, -105), (8, 8, 1, -70), (16, 16, 1, -60), (32, 32, 1, -80)]
  expect map.weak_stretches().map(stretch => (stretch.x, stretch.width)) == [(0, 8)]
}

test "a square in the far corner narrows one that would be the whole map" {
  var map = empty_map(200)
  map.record(map_side - 1, map_side - 1, -110)
  drive(edit map, map_side, [(0, 0, -80)])
  expect squares_of(map) == [(0, 1 << 30, 1, -80), (map_side - 8, 8, 1, -110)]
}

test "a save keeps the starting side, and the smallest side too" {
  var original = empty_map(200)
  drive(edit original, 32, [(70, 0, -110), (95, 0, -120)])
  var map = restore(save_of(original), 200)
  expect map.starting_side == 32
  map.record(130, 0, -80)
  expect squares_of(map) == [(64, 32, 2, -230), (128, 32, 1, -80)]
  map.set_starting_side(8)
  expect map.set_starting_side(4) fails :below_smallest_side
  expect map.starting_side == 8 and are_alike(restore(save_of(map), 200), map)
}

test "a save from before there was a starting side restores, and is written the same way" {
  hex = "534d41500100000004000000010000009cff03060000000000000000030001000000"
    + "b0ffffffffffb0ffb0ff2944d5d7"
  bytes = codec.from_hex(hex) else panic("not hexadecimal")
  map = restore(bytes, 4)
  expect (map.capacity, map.side_limit, map.starting_side) == (4, 64, 8)
  expect squares_of(map) == [(0, 8, 1, -80)] and save_of(map) == bytes
}

test "combined maps have the smaller starting side" {
  var a = empty_map(200), b = empty_map(200)
  drive(edit a, 16, [(0, 0, -80)])
  drive(edit b, 32, [(70, 0, -110)])
  var map = if each(false, true) { a.combine(b, 8).map } else { b.combine(a, 8).map }
  expect squares_of(map) == [(0, 16, 1, -80), (64, 32, 1, -110)] and map.starting_side == 16
  map.record(130, 0, -90)
  expect squares_of(map)[2] == (128, 16, 1, -90)
}
