// Saves, restores and combines maps of a million squares. It checks the results, and prints the
// times.

import random
import signalmap { SignalMap, map_side }
import ../tests/saves { Save, SavedSquare, are_alike, restore, save_of }

const million = 1_000_000

// Each job takes about a second or less, so this leaves room for a slow or busy machine.
const time_limit = 20s

data Wrong { what: Text }
data TooSlow { what: Text, took: Duration }

fn timed<T: Owned, E>(what: Str, job: fn() -> T fails E) -> T fails E | TooSlow {
  start = Clock.monotonic()
  answer = job()
  took = Clock.monotonic() - start
  Console.print("{what}: {took.ms()} ms")
  if took > time_limit { fail TooSlow { what, took } }
  answer
}

fn scattered_map(seed: Int, side_limit: Int) -> SignalMap {
  var rng = random.new(seed), map = SignalMap(million, weak_below: -100, side_limit: side_limit)
  for _ in 0..million {
    map.record(rng.below(map_side), rng.below(map_side), rng.between(-120, -60))
  }

  map
}

// Returns the count and the sum of all of a map's squares.
fn totals_of(map: SignalMap) -> (Int, Int) {
  var count = 0, sum = 0
  map.each_square(square => {
    count += square.readings.count
    sum += square.readings.sum
  })

  (count, sum)
}

fn run(side_limit: Int) {
  Console.print("side limit {side_limit}")
  (a, b) = (scattered_map(1, side_limit), scattered_map(2, side_limit))
  bytes = timed("save", () => save_of(a))
  restored = timed("restore", () => restore(bytes, million, piece_size: 4096))
  if not are_alike(restored, a) { fail Wrong { what: "restored map" } }

  for (capacity, fewest, most) in [(2 * million, 2 * million, 2 * million), (1000, 873, 875)] {
    map = timed("combine at {capacity}", () => a.combine(b, capacity).map)
    if not (fewest <= map.square_count() <= most) { fail Wrong { what: "count of squares" } }
    if map.reading_count != 2 * million { fail Wrong { what: "count of readings" } }
    if totals_of(map) != (2 * million, totals_of(a).1 + totals_of(b).1) {
      fail Wrong { what: "totals" }
    }
  }
}

fn is_damaged(bytes: [u8]) -> Bool {
  _ = restore(bytes, million) catch reason { return reason is :damaged }
  false
}

fn refuse_repeats() {
  bytes = Save { capacity: million, squares: List.filled(million, SavedSquare {}) }.bytes()
  if not timed("refuse one square a million times", () => is_damaged(bytes)) {
    fail Wrong { what: "repeated square" }
  }
}

fn main() {
  for side_limit in [map_side, 1] { run(side_limit) }
  refuse_repeats()
}
