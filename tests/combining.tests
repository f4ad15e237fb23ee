// Making one map of two.

import signalmap { Capacity, Combined, Mismatch, SignalMap }
import ./maps { drive, empty_map, map_of, outlines, squares_of }
import ./saves { are_alike, map_with_count, restore, save_of }

// A test that calls this runs twice, with each map first.
fn each_way(a: SignalMap, b: SignalMap, capacity: Capacity) -> Combined {
  if each(false, true) { a.combine(b, capacity) } else { b.combine(a, capacity) }
}

// Returns the count, sum, minimum and maximum.
fn totals_at(map: SignalMap, x: Int) -> (Int, Int, Int, Int) {
  readings = map.at(x, 0)?.readings else panic("no square")
  (readings.count, readings.sum, readings.min, readings.max)
}

test "equal squares are added, and weak ones from each map make one stretch" {
  a = map_of(4, [(0, 0, -80), (8, 0, -110)])
  b = map_of(2, [(0, 0, -90), (9, 0, -120)])
  Combined { map, hidden_weak_squares } = each_way(a, b, capacity: 3)
  expect map.reading_count == 4 and outlines(map) == [(0, 0, 1), (8, 0, 1), (9, 0, 1)]
  expect totals_at(map, 0) == (2, -170, -90, -80) and hidden_weak_squares == 0
  expect map.weak_stretches().map(stretch => (stretch.x, stretch.width)) == [(8, 2)]
}

test "a larger square takes in those inside it, across the threshold and with room to spare" {
  a = map_of(1, [(0, 0, -80), (3, 0, -80)], side_limit: 4)
  b = map_of(3, [(1, 0, -120), (2, 0, -110), (4, 0, -120)], side_limit: 2)
  Combined { map, hidden_weak_squares } = each_way(a, b, capacity: 8)
  expect map.side_limit == 4 and outlines(map) == [(0, 0, 4), (4, 0, 1)]
  expect totals_at(map, 0) == (4, -390, -120, -80) and hidden_weak_squares == 2
  expect map.revisits(0).map(revisit => (revisit.square.x, revisit.reason)) == [(0, :mixed)]
  expect map.weak_stretches().map(stretch => (stretch.x, stretch.width)) == [(4, 1)]
}

fn five_pairs(capacity: Capacity) -> Combined {
  a = map_of(
    8,
    [(0, 0, -80), (16, 0, -80), (32, 0, -80), (48, 0, -80), (64, 0, -99)],
    side_limit: 2,
  )
  b = map_of(
    8,
    [(1, 0, -81), (17, 0, -85), (33, 0, -90), (49, 0, -95), (65, 0, -101)],
    side_limit: 2,
  )
  each_way(a, b, capacity)
}

test "squares that just fit aren't merged" {
  Combined { map, hidden_weak_squares } = five_pairs(capacity: 10)
  expect map.square_count() == 10 and map.side_limit == 2 and hidden_weak_squares == 0
}

test "squares that don't fit are merged until an eighth is free" {
  Combined { map, hidden_weak_squares } = five_pairs(capacity: 8)
  expect outlines(map)
    == [(0, 0, 2), (16, 0, 2), (32, 0, 2), (48, 0, 1), (49, 0, 1), (64, 0, 1), (65, 0, 1)]
  expect map.side_limit == 2 and hidden_weak_squares == 0
}

test "that round leaves the squares that a round of recording would" {
  readings = List.filled_by(17, at => (4 * (at / 2) + at % 2, 0, -80))
  expected = [(0, 0, 2), (4, 0, 2), (8, 0, 2)][..] + readings[6..].map(((x, y, _)) => (x, y, 1))
  expect expected.size == 14 and outlines(map_of(16, readings)) == expected

  combined = each_way(map_of(17, readings), map_of(1, []), capacity: each(16, 15))
  expect combined.map.squares() == map_of(16, readings).squares()
}

test "that round crosses the threshold and raises the limit if it has to" {
  Combined { map, hidden_weak_squares } = five_pairs(capacity: 4)
  expect outlines(map) == [(0, 0, 32), (32, 0, 2), (48, 0, 2), (64, 0, 2)]
  expect totals_at(map, 0) == (4, -326, -85, -80)
  expect map.side_limit == 32 and hidden_weak_squares == 1
}

test "a weak square is hidden if it becomes good, and counts once for each map that had it" {
  weak = map_of(1, [(0, 0, -101)])
  expect each_way(weak, map_of(1, [(0, 0, -99)]), capacity: 1).hidden_weak_squares == 1
  expect each_way(weak, map_of(1, [(0, 0, -100)]), capacity: 1).hidden_weak_squares == 0
  expect each_way(weak, map_of(2, [(0, 0, -101), (1, 0, -60)]), capacity: 1).hidden_weak_squares
    == 2
}

test "a combined map can lose the dead spots that each car found, with room to spare" {
  var a = empty_map(4), b = empty_map(4)
  a.record(64, 0, -110)
  drive(edit a, 32, [(0, 0, -70)])
  b.record(0, 0, -110)
  drive(edit b, 32, [(64, 0, -70)])
  expect a.weak_stretches().size == 1 and b.weak_stretches().size == 1

  Combined { map, hidden_weak_squares } = each_way(a, b, capacity: 100)
  expect map.weak_stretches().is_empty() and hidden_weak_squares == 2
  expect squares_of(map) == [(0, 32, 2, -180), (64, 32, 2, -180)]
  expect map.revisits(0).map(revisit => revisit.reason) == [:mixed, :mixed]
}

// Returns the side limit, the starting side, and the version and size of a save.
fn settings_of(map: SignalMap) -> (Int, Int, Int, Int) {
  bytes = save_of(map)
  (map.side_limit, map.starting_side, bytes.load_le32(4), bytes.size)
}

test "a combined map has the larger limit and the smaller starting side, and is saved with them" {
  var a = empty_map(4, side_limit: 512), b = empty_map(4, side_limit: 64)
  drive(edit a, 32, [(0, 0, -80)])
  b.record(20, 0, -90)
  expect settings_of(a) == (512, 32, 2, 49)

  both = each_way(a, b, capacity: 4).map
  expect squares_of(both) == [(0, 32, 2, -170)] and settings_of(both) == (512, 8, 1, 48)
  expect settings_of(each_way(a, empty_map(4), capacity: 4).map) == (1 << 31, 8, 2, 49)
}

test "combining with an empty map moves a survey to another capacity" {
  survey = map_of(2, [(0, 0, -80), (1, 0, -90)])
  var larger = each_way(survey, map_of(1, []), capacity: 3).map
  larger.record(8, 0, -70)
  expect larger.capacity == 3 and outlines(larger) == [(0, 0, 1), (1, 0, 1), (8, 0, 1)]
  expect outlines(each_way(survey, map_of(1, []), capacity: 1).map) == [(0, 0, 2)]
  expect are_alike(map_of(1, []).combine(map_of(2, []), capacity: 5).map, map_of(5, []))
}

test "maps are refused for their thresholds, else their smallest sides, else their readings" {
  empty = SignalMap(1, weak_below: -100)
  expect each_way(empty, SignalMap(1, -105, smallest_side: 16), 1) fails :thresholds_differ
  expect each_way(empty, SignalMap(1, -100, smallest_side: 16), 1) fails :smallest_sides_differ

  nearly_full = map_with_count(0xffff_fffe)
  expect nearly_full.combine(map_with_count(2, weak_below: -105), 1) fails :thresholds_differ
  expect nearly_full.combine(map_with_count(2, level: 4), 1) fails :smallest_sides_differ
  expect nearly_full.combine(map_with_count(2), 1) fails :too_many_readings
  expect nearly_full.combine(map_with_count(1), 1).map.reading_count == 0xffff_ffff
}

test "a map can be combined with itself 31 times, and is then saved and restored" {
  var map = map_of(1, [(0, 0, -32768)])
  for _ in 0..31 { map = map.combine(map, capacity: 1).map }
  expect outlines(map) == [(0, 0, 1)] and totals_at(map, 0) == (1 << 31, -(1 << 46), -32768, -32768)
  expect are_alike(restore(save_of(map), 1), map)
  expect map.combine(map, capacity: 1) fails :too_many_readings
}

test "each mismatch says what was wrong" {
  expect Mismatch.all.map(reason => "{reason}") == [
    "the maps have different thresholds",
    "the maps have different smallest sides",
    "together the maps have more than 4294967295 readings",
  ]
}
