// Which saves are restored, and which are refused.

import random
import signalmap { BadSave, Restorer, SignalMap, map_side }
import ./maps { map_of, small_survey }
import ./saves { Save, SavedSquare, are_alike, refusal_of, restore, save_of }

// A test that calls this runs twice, with a save of each version.
fn each_version_of_save() -> List<u8> {
  var map = small_survey()
  map.set_starting_side(each(1, 2))
  save_of(map)
}

test "a map is restored whole or in pieces, and goes on as the original does" {
  var original = small_survey()
  var map = restore(save_of(original), max_capacity: 3, piece_size: each(1, 7, 25, 200))
  expect map.reading_count == 4 and map.side_limit == 4 and are_alike(map, original)
  expect map.squares().map(square => (square.x, square.side)) == [(0, 4), (16, 1), (20, 1)]
  readings = map.squares()[0].readings
  expect (readings.count, readings.sum, readings.min, readings.max) == (2, -210, -130, -80)

  map.record(23, 0, -90)
  original.record(23, 0, -90)
  square = map.at(23, 0) else panic("no square")
  expect (square.x, square.side, square.readings.sum) == (20, 4, -170) and are_alike(map, original)
}

test "an empty map comes back with its settings, however much room there is" {
  empty = SignalMap(5, weak_below: -97, smallest_side: 16, side_limit: 64)
  var map = restore(save_of(empty), max_capacity: each(5, 1000))
  expect (map.capacity, map.weak_below, map.side_limit, map.reading_count) == (5, -97, 64, 0)
  expect map.squares().is_empty()
  map.record(20, 0, -80)
  expect map.at(16, 15)?.side == 16
}

test "stretches that tie on area and corner keep their order" {
  corner = [(0, 0), (1, 0), (2, 0), (0, 1), (1, 1), (0, 2)]
  diagonal = [(0, 5), (1, 4), (2, 3), (3, 2), (4, 1), (5, 0)]
  var map = SignalMap(20, weak_below: -100)
  for places in each([corner, diagonal], [diagonal, corner]) {
    for (x, y) in places { map.record(x, y, -110) }
  }

  expect map.weak_stretches().map(each => (each.area, each.x, each.y)) == [(6, 0, 0), (6, 0, 0)]
  expect are_alike(restore(save_of(map), 20), map)
}

test "a save that's too large is refused as soon as its header has come" {
  expect restore(save_of(small_survey()), max_capacity: each(2, 0, -1)) fails :too_large

  var restorer = Restorer(max_capacity: 3)
  expect restorer.add(Save { capacity: 0xffff_fffe }.bytes()[..20]) fails :too_large
}

test "a save that's both too large and damaged is refused for whichever shows first" {
  bytes = save_of(map_of(50_000, [(0, 0, -80)]))
  var bad_start = copy bytes, bad_end = copy bytes
  bad_start[0] ^= 1
  bad_end[bytes.size - 1] ^= 1
  expect refusal_of(bytes[..19], 10_000) == :damaged and refusal_of(bad_start, 10_000) == :damaged
  expect refusal_of(bytes[..20], 10_000) == :too_large and refusal_of(bad_end, 10_000) == :too_large
}

test "a save that's cut short or runs on is damaged" {
  bytes = each_version_of_save()
  piece_size = each(1, 200)
  for size in 0..bytes.size { expect restore(bytes[..size], 3, piece_size) fails :damaged }
  expect restore(bytes + [0], 3, piece_size) fails :damaged
  expect restore(bytes + bytes, 3, piece_size) fails :damaged
}

test "a save with any one byte changed is refused" {
  sound = each_version_of_save()
  for at in 0..sound.size {
    for change in 1..=255 {
      var bytes = copy sound
      bytes[at] ^= u8(change)
      expected: BadSave = if not (1 <= bytes.load_le32(4) <= 2) {
        :unknown_version
      } else if bytes.load_le32(8) > 3 {
        :too_large
      } else {
        :damaged
      }

      expect refusal_of(bytes, max_capacity: 3) == expected
    }
  }
}

test "a refusal stands, even if the caller carries on" {
  bytes = save_of(small_survey())
  var restorer = Restorer(max_capacity: 3)
  expect restorer.add(bytes + [0]) fails :damaged
  expect restorer.add([]) fails :damaged
  expect restorer.finish() fails :damaged

  var small = Restorer(max_capacity: 2)
  expect small.add(bytes[..20]) fails :too_large
  expect small.add(bytes[20..]) fails :too_large
  expect small.finish() fails :too_large
}

test "another version is unknown, whatever follows it" {
  later = Save { version: each(0, 3, 0xffff_ffff) }
  expect refusal_of(later.bytes()) == :unknown_version
  expect restore(later.bytes()[..8], 3) fails :unknown_version
}

test "settings that no map could have are damaged" {
  expect refusal_of(Save {}.bytes()) is none
  expect refusal_of(Save { magic: "SMAQ" }.bytes()) == :damaged
  expect refusal_of(Save { capacity: each(0, 0xffff_ffff) }.bytes()) == :damaged
  expect refusal_of(Save { limit_level: 32 }.bytes()) == :damaged
  expect refusal_of(Save { smallest_level: 3, limit_level: 2 }.bytes()) == :damaged
}

test "a starting side has to be from the smallest side to the limit" {
  starting_level = each(0, 1, 2, 3, 32, 255)
  save = Save { version: 2, smallest_level: 1, limit_level: 2, starting_level }
  expect refusal_of(save.bytes())
    == if 1 <= starting_level <= 2 { none } else { some(BadSave.damaged) }
}

test "squares that overlap are damaged, in either order" {
  large = SavedSquare { level: each(2, 31) }
  small = SavedSquare { x: each(0, 3), y: each(0, 3) }
  expect refusal_of(Save { squares: [large] }.bytes()) is none
  expect refusal_of(Save { squares: [large, small] }.bytes()) == :damaged
  expect refusal_of(Save { squares: [small, large] }.bytes()) == :damaged
  expect refusal_of(Save { squares: [small, SavedSquare { x: 8 }, small] }.bytes()) == :damaged
  expect refusal_of(Save { squares: [large, large] }.bytes()) == :damaged
}

test "a square has to be from the smallest side to the limit" {
  level = each(0, 1, 2, 3, 32, 0x101)
  save = Save { smallest_level: 1, limit_level: 2, squares: [SavedSquare { level }] }
  expect refusal_of(save.bytes()) == if 1 <= level <= 2 { none } else { some(BadSave.damaged) }
}

test "a square has to be on the grid" {
  (x, y, level) = each((2, 0, 2), (0, 1, 1), (map_side, 0, 0), (0, map_side, 0))
  expect refusal_of(Save { squares: [SavedSquare { x, y, level }] }.bytes()) == :damaged
}

test "the squares can be in any order, but have to fit the capacity" {
  squares = [9, 0, 4, 2].map(x => SavedSquare { x })
  expect refusal_of(Save { capacity: 3, squares }.bytes()) == :damaged
  expect refusal_of(Save { capacity: 4, squares }.bytes()) is none
}

test "totals that no readings could give are damaged" {
  expect refusal_of(
    Save { squares: [SavedSquare { count: 2, min: -130, max: -80, sum: -210 }] }.bytes()
  ) is none
  square = each(
    SavedSquare { sum: -200 },
    SavedSquare { count: 1, sum: -100 },
    SavedSquare { count: 0, sum: 0, min: 0, max: 0 },
    SavedSquare { min: -80, max: -130 },
    SavedSquare { level: 1, count: 1, sum: -80, min: -80 },
  )
  expect refusal_of(Save { squares: [square] }.bytes()) == :damaged
}

test "a save can have as many readings as a map, and no more" {
  signal = each(-32768, 32767)
  most = SavedSquare { count: 0xffff_ffff, sum: 0xffff_ffff * signal, min: signal, max: signal }
  bytes = Save { squares: [most] }.bytes()
  var map = restore(bytes, 3)
  expect map.at(0, 0)?.readings.sum == most.sum and save_of(map) == bytes
  expect map.record(0, 0, -80) fails :too_many_readings

  one_more = SavedSquare { x: 1, count: 1, sum: -80, min: -80 }
  expect refusal_of(Save { squares: [most, one_more] }.bytes()) == :damaged
}

// The check values are right, so these get past it to the rules about squares.
test "a random save is refused just if it breaks the README's rules" (seed: u64) {
  var rng = random.new(seed)
  version = each(1, 2)
  for _ in 0..20 {
    save = Save {
      version,
      capacity: rng.between(1, 5),
      smallest_level: rng.below(2),
      limit_level: rng.below(4),
      starting_level: rng.below(3),
      squares: List.filled_by(rng.below(4), _ => random_square(edit rng)),
    }

    if save.is_sound() {
      // It's written back as it was, but in version 1 if that will do.
      older = Save { ..save, version: 1 }
      fits_older = save.starting_level == save.smallest_level and older.is_sound()
      expected = if fits_older { older.bytes() } else { save.bytes() }
      expect save_of(restore(save.bytes(), 5, rng.between(1, 50))) == expected
    } else {
      expect refusal_of(save.bytes()) == :damaged
    }
  }
}

// Most are sound on their own, and the others only just aren't.
fn random_square(edit rng: random.Rng) -> SavedSquare {
  level = rng.below(3)
  count = rng.between(1, 4)
  signals = List.filled_by(count, _ => rng.between(-2, 2))
  (low, high) = (signals.min() else panic("no signals"), signals.max() else panic("no signals"))
  var fields = [rng.below(3) << level, rng.below(3) << level, count, signals.sum(), low, high]
  if rng.chance(0.2) { fields[rng.below(6)] += [-1, 1][rng.below(2)] }
  SavedSquare {
    x: fields[0],
    y: fields[1],
    level,
    count: fields[2],
    sum: fields[3],
    min: fields[4],
    max: fields[5],
  }
}

test "each bad save says what was wrong" {
  expect BadSave.all.map(reason => "{reason}") == [
    "the save is damaged",
    "the save has an unknown version",
    "the saved map is too large for the room that was given",
  ]
}
