// Random drives, on which the package has to keep the spec's rules and agree with the model.

import random
import signalmap { Side, SignalMap, Square, map_side }
import ./model { Patch, Reading }
import ./saves { are_alike, restore, save_of }
import ./trial { Trial, is_same }

fn random_threshold(edit rng: random.Rng) -> i16 {
  i16([-100, 0, 1, -32768, -32767, 32767, rng.between(-32768, 32767)][rng.below(7)])
}

fn random_drive(edit rng: random.Rng, length: Size, weak_below: Int) -> List<Reading> {
  extent = [8, 32, 256, map_side][rng.below(4)]
  trial.drive(edit rng, length, extent, trial.signal_ranges(weak_below)[rng.below(5)])
}

// A test that calls this runs twice, without a limit and with one.
fn each_side_limit(edit rng: random.Rng, smallest_side: Side) -> Side {
  each(map_side, smallest_side << [0, 1, 2, 3, 5, 28][rng.below(6)])
}

fn random_trial(edit rng: random.Rng, weak_below: i16) -> Trial {
  smallest_side = [1, 1, 4][rng.below(3)]
  Trial(rng.between(1, 33), weak_below, smallest_side, each_side_limit(edit rng, smallest_side))
}

fn holds(square: Square, x: Int, y: Int) -> Bool {
  square.x <= x < square.x + square.side and square.y <= y < square.y + square.side
}

test "after every reading, the map has the model's squares and places to drive again" (seed: u64) {
  var rng = random.new(seed)
  weak_below = random_threshold(edit rng)
  var both = random_trial(edit rng, weak_below)
  for reading in random_drive(edit rng, 80, weak_below) {
    both.record(reading)
    expect both.has_same_squares()
    expect both.has_same_revisits(min_readings: [0, 1, 2, 3, 10, 1 << 32][rng.below(6)])
  }
}

test "the weak stretches are the model's, and asking doesn't disturb the drive" (seed: u64) {
  var rng = random.new(seed)
  weak_below = random_threshold(edit rng)
  var both = random_trial(edit rng, weak_below)
  for at, reading in random_drive(edit rng, 80, weak_below) {
    both.record(reading)
    if at % 8 == 7 { expect both.has_same_stretches() }
  }
}

// A long drive has room for its table to be sorted between rounds. To save time, its maps are
// compared only when one has just been restored.
table Outing | max_capacity: Int | length: Size | side_chance: F64 | save_chance: F64 {
  short      | 33                | 80           | 0.0              | 0.2
  long       | 200               | 400          | 0.2              | 0.02
}

test "a map that's saved and restored along the way is like one that never was" (seed: u64) {
  var rng = random.new(seed)
  outing = each(Outing.all)
  smallest_side = [1, 1, 4][rng.below(3)]
  side_limit = each_side_limit(edit rng, smallest_side)
  capacity = rng.between(1, outing.max_capacity)
  var kept = SignalMap(capacity, random_threshold(edit rng), smallest_side, side_limit)
  var map = restore(save_of(kept), capacity)
  for reading in random_drive(edit rng, outing.length, kept.weak_below) {
    if rng.chance(outing.side_chance) {
      side = min(smallest_side << rng.below(3), kept.side_limit)
      kept.set_starting_side(side)
      map.set_starting_side(side)
    }

    kept.record(reading.x, reading.y, reading.signal)
    map.record(reading.x, reading.y, reading.signal)
    is_restored = rng.chance(outing.save_chance)
    if is_restored { map = restore(save_of(map), capacity, rng.between(1, 100)) }
    if is_restored or outing == :short { expect are_alike(map, kept) }
  }
}

test "a combined map is the model's, and can be saved and go on recording" (seed: u64) {
  var rng = random.new(seed)
  weak_below = random_threshold(edit rng)
  smallest_side = [1, 1, 4][rng.below(3)]
  var cars = List.filled_by(2, _ => {
    Trial(rng.between(1, 25), weak_below, smallest_side, each_side_limit(edit rng, smallest_side))
  })

  readings = random_drive(edit rng, 90, weak_below)
  for reading in readings[..rng.below(80)] { cars[rng.below(2)].record(reading) }

  var both = cars[0].combine(cars[1], rng.between(1, 33)) else panic("they combined differently")
  expect both.has_same_squares() and both.has_same_revisits(2) and both.has_same_stretches()
  if rng.chance(0.5) { both.save_and_restore() }
  for reading in readings[80..] {
    both.record(reading)
    expect both.has_same_squares()
  }
}

test "maps whose starting sides change are the model's, alone and combined" (seed: u64) {
  var rng = random.new(seed)
  weak_below = random_threshold(edit rng)
  smallest_side = [1, 1, 4][rng.below(3)]
  side_limit = each_side_limit(edit rng, smallest_side)
  var cars =
    List.filled_by(2, _ => Trial(rng.between(1, 25), weak_below, smallest_side, side_limit))
  for at, reading in random_drive(edit rng, 90, weak_below) {
    if at == 60 {
      cars[0] = cars[0].combine(cars[1], rng.between(1, 33)) else panic("they combined differently")
    }

    edit car = cars[rng.below(2)]
    if rng.chance(0.2) { car.change_starting_side(edit rng) }
    car.record(reading)
    expect car.has_same_squares()
    if at % 8 == 7 { expect car.has_same_stretches() and car.has_same_revisits(2) }
  }
}

// This needs no model, so it would catch a mistake that the model shared.
test "each reading is counted in one square, and no squares overlap" (seed: u64) {
  var rng = random.new(seed)
  side_limit = each_side_limit(edit rng, smallest_side: 1)
  var map = SignalMap(rng.between(1, 100), random_threshold(edit rng), side_limit: side_limit)
  readings = random_drive(edit rng, 400, map.weak_below)
  for reading in readings {
    map.record(reading.x, reading.y, reading.signal)
    expect map.square_count() <= map.capacity
  }

  squares = map.squares()
  expect squares.sum(square => Int(square.readings.count)) == readings.size
  for square in squares {
    expect square.x % square.side == 0 and square.y % square.side == 0
    expect squares.count(other => holds(square, other.x, other.y)) == 1

    inside = readings.filter(reading => holds(square, reading.x, reading.y))
    signals = inside.map(reading => reading.signal)
    expect is_same(square, Patch { x: square.x, y: square.y, side: square.side, signals })
    expect inside.all(reading => map.at(reading.x, reading.y) == square)
  }
}

// This needs no model either. A limit can only be too low if the roads can't be covered with
// squares of that side, in the room that a round has to leave.
test "no square is wider than the limit, which rises only as far as the roads need" (seed: u64) {
  var rng = random.new(seed)
  var map = SignalMap(rng.between(1, 40), random_threshold(edit rng), side_limit: 1 << rng.below(4))
  readings = random_drive(edit rng, 150, map.weak_below)
  for at, reading in readings {
    limit_before = map.side_limit
    was_full = map.square_count() == map.capacity
    map.record(reading.x, reading.y, reading.signal)
    expect map.squares().all(square => square.side <= map.side_limit)
    if map.side_limit == limit_before { continue }

    half = map.side_limit / 2
    places = Set.of(readings[..at + 1].map(taken => (taken.x / half, taken.y / half)))
    expect was_full and map.side_limit > limit_before
    expect places.size > map.capacity - map.capacity / 8
  }
}

test "a dead spot keeps its outline while the land around it is merged" (seed: u64) {
  var rng = random.new(seed)
  var map = SignalMap(64, weak_below: -100)
  (left, top) = (rng.below(30), rng.below(30))
  var places = List.filled_by(32 * 32, at => (at % 32, at / 32))

  // The spot and its rim are driven first, since a merged square can't be split for them later.
  rng.shuffle(edit places)
  places.sort_by(((x, y)) => not (left - 1 <= x <= left + 2 and top - 1 <= y <= top + 2))
  spot = Patch { x: left, y: top, side: 2, signals: [] }
  for (x, y) in places {
    map.record(x, y, if spot.holds(x, y) { -101 } else { rng.between(-100, -50) })
  }

  for (x, y) in places {
    readings = map.at(x, y)?.readings else panic("no square")
    expect if spot.holds(x, y) { readings.max == -101 } else { readings.min >= -100 }
  }
}
