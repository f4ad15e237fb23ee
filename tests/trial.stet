// Drives a map and the model side by side, and compares their answers.

import random
import signalmap { Capacity, Revisit, Side, Signal, SignalMap, Square, Stretch, map_side }
import ./model { Model, Patch, Reading }
import ./saves

// Narrow ranges give ties, and wide ones give extremes. Two stay on one side of the threshold,
// unless that's at the end of the scale.
pub fn signal_ranges(weak_below: Int) -> List<(Int, Int)> {
  [(-1, 1), (-15, 30), (10, 15), (-15, -10), (-65535, 65535)].map(((low, high)) => {
    ((weak_below + low).clamp(-32768, 32767), (weak_below + high).clamp(-32768, 32767))
  })
}

// The car mostly creeps and sometimes jumps, within a square whose side is `extent`.
pub fn drive(
  edit rng: random.Rng,
  length: Size,
  extent: Int,
  signals: (Int, Int),
) -> List<Reading> {
  origin = [0, (map_side - extent) / 2, map_side - extent][rng.below(3)]
  (low, high) = signals
  var x = 0, y = 0, readings = List<Reading>()
  for _ in 0..length {
    if rng.chance(0.2) { (x, y) = (rng.below(extent), rng.below(extent)) }
    x = (x + rng.between(-1, 2)).floor_mod(extent)
    y = (y + rng.between(-1, 1)).floor_mod(extent)
    readings.push(Reading { x: origin + x, y: origin + y, signal: rng.between(low, high) })
  }

  readings
}

pub type Trial { map: SignalMap, model: Model }

pub fn Trial.new(
  capacity: Capacity,
  weak_below: Signal,
  smallest_side: Side,
  side_limit: Side,
) -> Trial {
  Trial {
    map: SignalMap(capacity, weak_below, smallest_side, side_limit),
    model: Model { capacity, weak_below, smallest_side, side_limit, starting_side: smallest_side },
  }
}

pub fn Trial.record(edit self, reading: Reading) {
  @map.record(reading.x, reading.y, reading.signal)
  @model.record(reading)
}

pub fn Trial.set_starting_side(edit self, side: Int) {
  @map.set_starting_side(side)
  @model.starting_side = side
}

// Picks a starting side that's allowed, and usually near the smallest.
pub fn Trial.change_starting_side(edit self, edit rng: random.Rng) {
  side = min(@model.smallest_side << [0, 1, 1, 2, 2, 3, 5, 27][rng.below(8)], @model.side_limit)
  @set_starting_side(side)
}

// Returns none if the count of hidden squares isn't the model's, or the maps' order matters.
pub fn Trial.combine(self, other: Trial, capacity: Capacity) -> Trial? {
  model = @model.combine(other.model, capacity)
  hidden = model.count_hidden(@model) + model.count_hidden(other.model)
  combined = @map.combine(other.map, capacity)
  reversed = other.map.combine(@map, capacity)
  if not (combined.hidden_weak_squares == reversed.hidden_weak_squares == hidden) { return none }
  if not saves.are_alike(combined.map, reversed.map) { return none }
  Trial { map: combined.map, model }
}

pub fn Trial.save_and_restore(edit self) {
  @map = saves.restore(saves.save_of(@map), @map.capacity)
}

pub fn Trial.square_count(self) -> Size { @model.patches.size }

pub fn Trial.has_same_squares(self) -> Bool {
  squares = @map.squares()
  patches = @model.patches.sorted_by(patch => (patch.y, patch.x))
  var visited = List<Square>()
  @map.each_square(square => visited.push(square))

  @map.square_count() == patches.size
    and @map.side_limit == @model.side_limit
    and @map.starting_side == @model.starting_side
    and squares.size == patches.size
    and (every at, patch in patches { is_same(squares[at], patch) })
    and squares.all(square => @map.at(square.x + square.side - 1, square.y) == square)
    and has_same_items(visited, squares)
}

pub fn Trial.has_same_revisits(self, min_readings: Size) -> Bool {
  revisits = @map.revisits(min_readings)
  patches = @model.doubtful(min_readings)
  var visited = List<Revisit>()
  @map.each_revisit(min_readings, revisit => visited.push(revisit))

  revisits.size == patches.size
    and (every at, patch in patches { is_same(revisits[at].square, patch) })
    and (every at, patch in patches { (revisits[at].reason is :mixed) == @model.is_mixed(patch) })
    and has_same_items(visited, revisits)
}

pub fn Trial.has_same_stretches(edit self) -> Bool {
  stretches = @map.weak_stretches()
  groups = @model.weak_groups()
  var visited = List<Stretch>()
  @map.each_weak_stretch(stretch => visited.push(stretch))

  stretches.size == groups.size
    and groups.all(group => stretches.any(stretch => describes(stretch, group)))
    and stretches.map(stretch => (-stretch.area, stretch.y, stretch.x)).is_sorted()
    and has_same_items(visited, stretches)
}

fn has_same_items<T: Equal>(visited: [T], listed: [T]) -> Bool {
  visited.size == listed.size and listed.all(item => visited.has(item))
}

pub fn is_same(square: Square, patch: Patch) -> Bool {
  readings = square.readings
  (square.x, square.y, square.side) == (patch.x, patch.y, patch.side)
    and readings.count == patch.signals.size
    and readings.sum == patch.signals.sum()
    and readings.min == patch.lowest()
    and readings.max == patch.highest()
}

fn describes(stretch: Stretch, group: [Patch]) -> Bool {
  signals = group.flat_map(patch => patch.signals)
  stretch.square_count == group.size
    and stretch.area == group.sum(patch => patch.side * patch.side)
    and stretch.x == group.map(patch => patch.x).min()
    and stretch.y == group.map(patch => patch.y).min()
    and stretch.x + stretch.width == group.map(patch => patch.x + patch.side).max()
    and stretch.y + stretch.height == group.map(patch => patch.y + patch.side).max()
    and stretch.readings.count == signals.size
    and stretch.readings.sum == signals.sum()
    and stretch.readings.min == signals.min()
    and stretch.readings.max == signals.max()
}
