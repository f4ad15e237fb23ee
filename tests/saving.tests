// What a save holds, and how it's handed over.

import signalmap { SignalMap, map_side }
import ./maps { map_of, small_survey }
import ./saves { Save, SavedSquare, save_of }

data DiskFull {}

fn map_with_squares(count: Size) -> SignalMap {
  map_of(1000, List.filled_by(count, x => (x, 7, -90)))
}

test "a save has the README's layout, with the limit as it stands" {
  map = small_survey()
  single = SavedSquare { count: 1, sum: -80, min: -80 }
  squares: List<SavedSquare> = [
    SavedSquare { level: 2 },
    SavedSquare { ..single, x: 16 },
    SavedSquare { ..single, x: 20 },
  ]
  expect save_of(map) == Save { limit_level: 2, squares }.bytes()
  expect save_of(map).size <= 200
}

test "a save has the README's layout at the far corner, with other settings" {
  var map = SignalMap(70_000, weak_below: 300, smallest_side: 16)
  map.record(map_side - 1, map_side - 17, 32767)
  square = SavedSquare {
    x: map_side - 16,
    y: map_side - 32,
    level: 4,
    count: 1,
    sum: 32767,
    min: 32767,
    max: 32767,
  }

  expect save_of(map)
    == Save { capacity: 70_000, weak_below: 300, smallest_level: 4, squares: [square] }.bytes()
}

test "a save has version 2 while the starting side is wider, or a wider square has one reading" {
  var map = SignalMap(3, weak_below: -100)
  map.set_starting_side(4)
  expect save_of(map) == Save { version: 2, starting_level: 2 }.bytes()

  map.record(0, 0, -80)
  map.set_starting_side(1)
  single = SavedSquare { level: 2, count: 1, sum: -80, min: -80 }
  expect save_of(map) == Save { version: 2, squares: [single] }.bytes()
  expect save_of(map).size == 24 + 25

  map.record(0, 0, -130)
  expect save_of(map) == Save { version: 1, squares: [SavedSquare { level: 2 }] }.bytes()
}

test "a save comes in pieces of at most 4,096 bytes, and takes 24 a square plus 24" {
  count = each(0, 1, 169, 170, 171, 340, 1000)
  var bytes = List<u8>()
  map_with_squares(count).save(piece => {
    expect 1 <= piece.size <= 4096
    bytes.extend(piece)
  })

  squares =
    List.filled_by(count, x => SavedSquare { x, y: 7, count: 1, sum: -90, min: -90, max: -90 })
  expect bytes == Save { capacity: 1000, squares }.bytes()
  expect bytes.size == 24 * count + 24
}

test "saving stops with the first failure of its write" {
  map = map_with_squares(400)
  last = each(1..=5)
  var pieces = 0
  expect map.save(_ => {
    pieces += 1
    if pieces == last { fail DiskFull {} }
  }) fails DiskFull {}

  expect pieces == last
}
