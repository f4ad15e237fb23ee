// Random drives, on which the package has to keep the spec's rules and agree with the model.

import random
import signalmap { SignalMap, Square, Stretch, map_side }
import ./model { Model, Patch, Reading }

const weak_below = -100

// The car mostly creeps and sometimes jumps. Narrow ranges give ties, and wide ones give extremes.
fn random_drive(edit rng: random.Rng, length: Size) -> List<Reading> {
  extent = [8, 32, 256, map_side][rng.below(4)]
  origin = [0, (map_side - extent) / 2, map_side - extent][rng.below(3)]
  (low, high) = [(-101, -99), (-115, -70), (-90, -85), (-32768, 32767)][rng.below(4)]
  var x = 0, y = 0, readings = List<Reading>()
  for _ in 0..length {
    if rng.chance(0.2) { (x, y) = (rng.below(extent), rng.below(extent)) }
    x = (x + rng.between(-1, 2)).floor_mod(extent)
    y = (y + rng.between(-1, 1)).floor_mod(extent)
    readings.push(Reading { x: origin + x, y: origin + y, signal: rng.between(low, high) })
  }

  readings
}

fn random_model(edit rng: random.Rng) -> Model {
  Model { capacity: rng.between(1, 33), weak_below, smallest_side: [1, 1, 4][rng.below(3)] }
}

fn map_like(model: Model) -> SignalMap {
  SignalMap(model.capacity, weak_below, model.smallest_side)
}

fn is_same(square: Square, patch: Patch) -> Bool {
  readings = square.readings
  (square.x, square.y, square.side) == (patch.x, patch.y, patch.side)
    and readings.count == patch.signals.size
    and readings.sum == patch.signals.sum()
    and readings.min == patch.lowest()
    and readings.max == patch.highest()
}

fn holds(square: Square, x: Int, y: Int) -> Bool {
  square.x <= x < square.x + square.side and square.y <= y < square.y + square.side
}

test "after every reading, the map has the model's squares" (seed: u64) {
  var rng = random.new(seed)
  var model = random_model(edit rng)
  var map = map_like(model)
  for reading in random_drive(edit rng, 80) {
    map.record(reading.x, reading.y, reading.signal)
    model.record(reading)

    expect map.square_count() == model.patches.size
    for patch in model.patches {
      expect map.at(patch.x + patch.side - 1, patch.y) is some(square) and is_same(square, patch)
    }
  }
}

fn describes(stretch: Stretch, group: [Patch]) -> Bool {
  signals = group.flat_map(patch => patch.signals)
  stretch.square_count == group.size
    and stretch.area == group.sum(patch => patch.side * patch.side)
    and stretch.x == group.map(patch => patch.x).min()
    and stretch.y == group.map(patch => patch.y).min()
    and stretch.x + stretch.width == group.map(patch => patch.x + patch.side).max()
    and stretch.y + stretch.height == group.map(patch => patch.y + patch.side).max()
    and stretch.readings.count == signals.size
    and stretch.readings.sum == signals.sum()
    and stretch.readings.min == signals.min()
    and stretch.readings.max == signals.max()
}

test "the weak stretches are the model's, and asking doesn't disturb the drive" (seed: u64) {
  var rng = random.new(seed)
  var model = random_model(edit rng)
  var map = map_like(model)
  for at, reading in random_drive(edit rng, 80) {
    map.record(reading.x, reading.y, reading.signal)
    model.record(reading)
    if at % 8 != 7 { continue }

    stretches = map.weak_stretches()
    groups = model.weak_groups()
    expect stretches.size == groups.size
    expect groups.all(group => stretches.any(stretch => describes(stretch, group)))
    expect stretches.map(stretch => -stretch.area).is_sorted()

    var visited = List<Stretch>()
    map.each_weak_stretch(stretch => visited.push(stretch))
    expect visited.size == stretches.size and stretches.all(stretch => visited.has(stretch))
  }
}

// This needs no model, so it would catch a mistake that the model shared.
test "each reading is counted in one square, and no squares overlap" (seed: u64) {
  var rng = random.new(seed)
  var map = SignalMap(rng.between(1, 100), weak_below)
  readings = random_drive(edit rng, 400)
  for reading in readings {
    map.record(reading.x, reading.y, reading.signal)
    expect map.square_count() <= map.capacity
  }

  squares = map.squares()
  expect squares.sum(square => Int(square.readings.count)) == readings.size
  for square in squares {
    expect square.x % square.side == 0 and square.y % square.side == 0
    expect squares.count(other => holds(square, other.x, other.y)) == 1

    inside = readings.filter(reading => holds(square, reading.x, reading.y))
    signals = inside.map(reading => reading.signal)
    expect is_same(square, Patch { x: square.x, y: square.y, side: square.side, signals })
    expect inside.all(reading => map.at(reading.x, reading.y) == square)
  }
}

test "a dead spot keeps its outline while the land around it is merged" (seed: u64) {
  var rng = random.new(seed)
  var map = SignalMap(64, weak_below)
  (left, top) = (rng.below(30), rng.below(30))
  var places = List.filled_by(32 * 32, at => (at % 32, at / 32))

  // The spot and its rim are driven first, since a merged square can't be split for them later.
  rng.shuffle(edit places)
  places.sort_by(((x, y)) => not (left - 1 <= x <= left + 2 and top - 1 <= y <= top + 2))
  spot = Patch { x: left, y: top, side: 2, signals: [] }
  for (x, y) in places {
    map.record(x, y, if spot.holds(x, y) { -101 } else { rng.between(-100, -50) })
  }

  for (x, y) in places {
    readings = map.at(x, y)?.readings else panic("no square")
    expect if spot.holds(x, y) { readings.max == -101 } else { readings.min >= -100 }
  }
}
