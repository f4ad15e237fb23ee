import ./tests/maps { map_of, outlines }
import ./tests/saves { map_with_count }

test "readings in one square are counted together" {
  var map = SignalMap(8, weak_below: -100, smallest_side: 16)
  map.record(32, 16, -90)
  map.record(47, 31, -96)
  map.record(48, 31, -120)

  square = map.at(40, 20) else panic("no square")
  expect (square.x, square.y, square.side) == (32, 16, 16)
  expect square.readings.count == 2 and square.readings.sum == -186
  expect square.readings.min == -96 and square.readings.max == -90
  expect map.at(31, 16) is none and map.at(32, 32) is none
  expect map.square_count() == 2 and map.reading_count == 3
  expect map.squares().map(each => each.x) == [32, 48]
}

test "the map's far corner and the extreme signals are accepted" {
  var map = SignalMap(8, weak_below: -100, smallest_side: each(1, map_side))
  map.record(map_side - 1, map_side - 1, -32768)
  map.record(map_side - 1, map_side - 1, 32767)
  expect map.at(map_side - 1, map_side - 1)?.readings.sum == -1
}

test "a reading that's out of range is refused, and changes nothing" {
  var map = SignalMap(8, weak_below: -100)
  outside = each(-1, map_side, Int.min_value(), Int.max_value())
  expect map.record(outside, 0, -90) fails :off_map
  expect map.record(0, outside, -90) fails :off_map
  expect map.record(0, 0, each(-32769, 32768)) fails :signal_out_of_range
  expect map.reading_count == 0 and map.squares().is_empty()
  expect map.at(outside, 0) is none
}

test "a reading is refused before a count can overflow" {
  var map = map_with_count(0xffff_fffe)
  x = each(0, 1)  // The last reading joins the map's square, or starts another.
  map.record(x, 0, -90)
  expect map.record(x, 0, -90) fails :too_many_readings
  expect map.at(x, 0)?.readings.count == if x == 0 { 0xffff_ffff } else { 1 }
  expect map.reading_count == 0xffff_ffff
}

test "each refusal says what was wrong" {
  var map = SignalMap(8, weak_below: -100)
  expect refusal_text(edit map, -1, -80) == "a coordinate isn't between 0 and 2147483647"
  expect refusal_text(edit map, 0, 40_000) == "the signal isn't between -32768 and 32767"
  map = map_with_count(0xffff_ffff)
  expect refusal_text(edit map, 0, -80) == "the map already has 4294967295 readings"
}

fn refusal_text(edit map: SignalMap, x: Int, signal: Int) -> Text? {
  map.record(x, 0, signal) catch refusal { return "{refusal}" }
  none
}

test "each_square stops at its closure's first failure" {
  var map = SignalMap(8, weak_below: -100), visits = 0
  for x in 0..3 { map.record(x, 0, -90) }
  expect map.each_square(_ => {
    visits += 1
    if visits == 2 { fail Refusal.off_map }
  }) fails :off_map

  expect visits == 2
}

test "each_weak_stretch stops at its closure's first failure, and the map goes on working" {
  var map = map_of(3, [(0, 0, -110), (2, 0, -110), (4, 0, -110)]), visits = 0
  expect map.each_weak_stretch(_ => {
    visits += 1
    if visits == 2 { fail Refusal.off_map }
  }) fails :off_map

  expect visits == 2
  map.record(5, 0, -110)
  expect outlines(map) == [(0, 0, 1), (2, 0, 1), (4, 0, 2)]
}

test "each_revisit stops at its closure's first failure" {
  map = map_of(3, [(0, 0, -90), (1, 0, -90), (2, 0, -90)])
  var visits = 0
  expect map.each_revisit(2, _ => {
    visits += 1
    if visits == 2 { fail Refusal.off_map }
  }) fails :off_map

  expect visits == 2
}

test "nothing is merged while there's room" {
  map = map_of(2, [(0, 0, -80), (1, 0, -80), (1, 0, -80)])
  expect outlines(map) == [(0, 0, 1), (1, 0, 1)]
}

test "the neighbors that agree best are merged, and their totals are kept" {
  map = map_of(3, [(0, 0, -80), (1, 0, -70), (4, 0, -81), (7, 2, -83)])
  expect outlines(map) == [(0, 0, 1), (1, 0, 1), (4, 0, 4)]
  readings = map.at(5, 3)?.readings else panic("no square")
  expect (readings.count, readings.sum, readings.min, readings.max) == (2, -164, -83, -81)
}

test "of two merges that agree equally, the smaller is made" {
  map = map_of(3, [(0, 0, -80), (3, 0, -80), (4, 0, -70), (5, 0, -70)])
  expect outlines(map) == [(0, 0, 1), (3, 0, 1), (4, 0, 2)]
}

test "of two merges that tie on size too, the first in Z order is made" {
  map = map_of(3, [(0, 2, -80), (1, 2, -80), (2, 0, -80), (3, 0, -80)])
  expect outlines(map) == [(2, 0, 2), (0, 2, 1), (1, 2, 1)]
}

test "the worst merge on one side comes before the best across the threshold" {
  map = map_of(3, [(0, 0, -100), (1, 0, -101), (4, 0, -100), (5, 0, 32767)])
  expect outlines(map) == [(0, 0, 1), (1, 0, 1), (4, 0, 2)]
}

test "a weak reading that overflows the table isn't swallowed by its good neighbors" {
  map = map_of(4, [(0, 0, -80), (1, 0, -80), (4, 0, -60), (5, 0, -90), (0, 1, -120)])
  expect outlines(map) == [(0, 0, 1), (1, 0, 1), (4, 0, 2), (0, 1, 1)]
}

test "the threshold is crossed when there's no other way, by the pair that agrees best" {
  map = map_of(3, [(0, 0, -80), (1, 0, -120), (4, 0, -99), (5, 0, -102)])
  expect outlines(map) == [(0, 0, 1), (1, 0, 1), (4, 0, 2)]
}

test "a merged square takes later readings from either side, and is never split" {
  map = map_of(2, [(0, 1, -101), (1, 1, -101), (8, 0, -80), (0, 0, -60)])
  expect outlines(map) == [(0, 0, 2), (8, 0, 1)] and map.at(0, 0)?.readings.max == -60
}

test "a table of one square grows it to the whole map" {
  map = map_of(1, [(0, 0, -32768), (map_side - 1, map_side - 1, 32767), (9, 9, 0)])
  expect outlines(map) == [(0, 0, map_side)] and map.at(5, 5)?.readings.count == 3
}

test "when every merge is alike, no more are made than are needed" {
  var map = SignalMap(255, weak_below: -100), is_checkered = each(false, true)
  for y in 0..16 {
    for x in 0..16 {
      map.record(x, y, if is_checkered and (x + y) % 2 == 0 { -110 } else { -80 })
    }
  }

  expect map.square_count() == 256 - 33  // It wants 32 rows, and each merge frees 3.
}

test "mixed and thinly driven squares deserve another drive, worst reading first" {
  map = map_of(8, [
    (0, 0, -100),
    (0, 0, -80),
    (1, 0, -101),
    (1, 0, -100),
    (2, 0, -70),
    (3, 0, -120),
    (3, 0, -101),
    (4, 0, -115),
  ])

  expect doubts(map, 0) == [(1, :mixed)]
  expect doubts(map, 2) == [(4, :few_readings), (1, :mixed), (2, :few_readings)]
  expect doubts(map, 3).size == 5 and doubts(map, 3).has((1, :mixed))
}

test "a weak square that had to be merged with a good one deserves another drive" {
  map = map_of(1, [(0, 0, -101), (1, 0, -60)])
  expect doubts(map, 1) == [(0, :mixed)]
}

fn doubts(map: SignalMap, min_readings: Size) -> List<(Int, Doubt)> {
  map.revisits(min_readings).map(revisit => (revisit.square.x, revisit.reason))
}

test "weak squares that touch are one stretch, and a good square or a gap ends it" {
  map = map_of(8, [
    (0, 0, -110),
    (1, 1, -120),
    (2, 1, -101),
    (3, 1, -100),
    (4, 1, -105),
    (6, 1, -105),
  ])
  stretches = map.weak_stretches()
  expect stretches.map(each => (each.x, each.y, each.width, each.height, each.area))
    == [(0, 0, 3, 2, 3), (4, 1, 1, 1, 1), (6, 1, 1, 1, 1)]
  expect stretches[0].readings.sum == -331 and stretches[0].square_count == 3
}

test "a small square joins a large one partway along any edge, or at any corner" {
  (x, y) = each((3, 5), (8, 5), (5, 3), (5, 8), (3, 3), (8, 3), (3, 8), (8, 8))
  map = map_of(2, [(4, 4, -110), (7, 7, -110), (x, y, -120)])
  expect map.weak_stretches().map(each => (each.square_count, each.area)) == [(2, 17)]
}

test "a stretch doesn't wrap around the map, and can be all of it" {
  edges = [(0, 0, -110), (map_side - 1, 0, -110)]
  expect map_of(2, edges).weak_stretches().size == 2
  expect map_of(1, edges).weak_stretches().map(each => each.area) == [map_side * map_side]
}

test "an empty map has nothing to report" {
  map = map_of(1, [])
  expect map.weak_stretches().is_empty() and map.revisits(5).is_empty()
}
