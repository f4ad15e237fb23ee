// Compares larger maps with the model, after every round of merging and after combining. It's a
// script because the model is too slow for that unless it's optimized.

import random
import ../tests/trial { Trial }

const rounds = 6

data Difference { capacity: Int, side_limit: Int, signals: (Int, Int), round: Int }
data CombinedDifferently { capacity: Int, side_limit: Int, signals: (Int, Int) }
data TooFewRounds { capacity: Int }

fn compare(
  capacity: Int,
  side_limit: Int,
  weak_below: i16,
  extent: Int,
  signals: (Int, Int),
  changes_side: Bool,
) {
  var rng = random.new(capacity + signals.1), round = 0
  var both = Trial(capacity, weak_below, smallest_side: 1, side_limit: side_limit)
  for reading in trial.drive(edit rng, 100 * capacity, extent, signals) {
    if changes_side and rng.chance(0.1) { both.set_starting_side(1 << rng.below(2)) }
    count_before = both.square_count()
    both.record(reading)
    if both.square_count() >= count_before { continue }

    round += 1
    if not (both.has_same_squares() and both.has_same_revisits(2) and both.has_same_stretches()) {
      fail Difference { capacity, side_limit, signals, round }
    }

    if round == rounds { return }
  }

  fail TooFewRounds { capacity }
}

// These rounds free far more than an eighth.
fn compare_combined(side_limit: Int, signals: (Int, Int)) {
  var rng = random.new(side_limit)
  var cars =
    [200, 120].map(capacity => Trial(capacity, -100, smallest_side: 1, side_limit: side_limit))
  for at, reading in trial.drive(edit rng, 500, 128, signals) { cars[at / 25 % 2].record(reading) }

  for capacity in [400, 150, 60, 9] {
    difference = CombinedDifferently { capacity, side_limit, signals }
    var both = cars[0].combine(cars[1], capacity) else fail difference
    if not (both.has_same_squares() and both.has_same_stretches()) { fail difference }
  }
}

fn main() {
  for signals in trial.signal_ranges(-100) {
    for side_limit in [1 << 31, 2] { compare_combined(side_limit, signals) }
  }

  for (capacity, weak_below, extent) in [
    (64, 0, 1 << 31),
    (129, 7, 1 << 20),
    (255, -32_000, 32),
    (400, 31_000, 64),
    (700, -100, 128),
  ] {
    for signals in trial.signal_ranges(weak_below) {
      for side_limit in [1 << 31, 2] {
        compare(capacity, side_limit, i16(weak_below), extent, signals, changes_side: false)

        // Wider squares need more land, or the table would stop overflowing.
        wider = min(2 * extent, 1 << 31)
        compare(capacity, side_limit, i16(weak_below), wider, signals, changes_side: true)
      }
    }
  }
}
