test "readings in one square are counted together" {
  var map = SignalMap(8, weak_below: -100, smallest_side: 16)
  map.record(32, 16, -90)
  map.record(47, 31, -96)
  map.record(48, 31, -120)

  square = map.at(40, 20) else panic("no square")
  expect (square.x, square.y, square.side) == (32, 16, 16)
  expect square.readings.count == 2 and square.readings.sum == -186
  expect square.readings.min == -96 and square.readings.max == -90
  expect map.at(31, 16) is none and map.at(32, 32) is none
  expect map.square_count() == 2 and map.reading_count == 3
  expect map.squares().map(each => each.x) == [32, 48]
}

test "the map's far corner and the extreme signals are accepted" {
  var map = SignalMap(8, weak_below: -100, smallest_side: each(1, map_side))
  map.record(map_side - 1, map_side - 1, -32768)
  map.record(map_side - 1, map_side - 1, 32767)
  expect map.at(map_side - 1, map_side - 1)?.readings.sum == -1
}

test "a reading that's out of range is refused, and changes nothing" {
  var map = SignalMap(8, weak_below: -100)
  outside = each(-1, map_side, Int.min_value(), Int.max_value())
  expect map.record(outside, 0, -90) fails :off_map
  expect map.record(0, outside, -90) fails :off_map
  expect map.record(0, 0, each(-32769, 32768)) fails :signal_out_of_range
  expect map.reading_count == 0 and map.squares().is_empty()
  expect map.at(outside, 0) is none
}

// No test could record this many, so it starts just short of the limit.
test "a reading is refused before a count can overflow" {
  var map = SignalMap(8, weak_below: -100)
  map.reading_count = 0xffff_fffe
  map.record(0, 0, -90)
  expect map.record(0, 0, -90) fails :too_many_readings
  expect map.at(0, 0)?.readings.count == 1
}

test "each_square stops at its closure's first failure" {
  var map = SignalMap(8, weak_below: -100), visits = 0
  for x in 0..3 { map.record(x, 0, -90) }
  expect map.each_square(_ => {
    visits += 1
    if visits == 2 { fail Refusal.off_map }
  }) fails :off_map

  expect visits == 2
}
