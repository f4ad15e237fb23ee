// Saves, restores and combines maps of a million squares. It checks the results, and prints the
// times.

import random
import signalmap { SignalMap, map_side }
import ../tests/saves { Save, SavedSquare, are_alike, refusal_of, restore, save_of }

const million = 1_000_000

// Each job takes about a second or less, so this leaves room for a slow or busy machine.
const time_limit = 20s

data Wrong { what: Text }
data TooSlow { what: Text, took: Duration }

fn timed<T: Owned, E>(what: Str, job: fn() -> T fails E) -> T fails E | TooSlow {
  start = Clock.monotonic()
  answer = job()
  took = Clock.monotonic() - start
  Console.print("{what}: {took.ms()} ms")
  if took > time_limit { fail TooSlow { what, took } }
  answer
}

fn scattered_map(seed: Int, side_limit: Int) -> SignalMap {
  var rng = random.new(seed), map = SignalMap(million, weak_below: -100, side_limit: side_limit)
  for _ in 0..million {
    map.record(rng.below(map_side), rng.below(map_side), rng.between(-120, -60))
  }

  map
}

// Returns the count and the sum of all of a map's squares.
fn totals_of(map: SignalMap) -> (Int, Int) {
  var count = 0, sum = 0
  map.each_square(square => {
    count += square.readings.count
    sum += square.readings.sum
  })

  (count, sum)
}

fn run(side_limit: Int) {
  Console.print("side limit {side_limit}")
  (a, b) = (scattered_map(1, side_limit), scattered_map(2, side_limit))
  bytes = timed("save", () => save_of(a))
  restored = timed("restore", () => restore(bytes, million, piece_size: 4096))
  if not are_alike(restored, a) { fail Wrong { what: "restored map" } }

  for (capacity, fewest, most) in [(2 * million, 2 * million, 2 * million), (1000, 873, 875)] {
    map = timed("combine at {capacity}", () => a.combine(b, capacity).map)
    if not (fewest <= map.square_count() <= most) { fail Wrong { what: "count of squares" } }
    if map.reading_count != 2 * million { fail Wrong { what: "count of readings" } }
    if totals_of(map) != (2 * million, totals_of(a).1 + totals_of(b).1) {
      fail Wrong { what: "totals" }
    }
  }
}

fn refuse_repeats() {
  bytes = Save { capacity: million, squares: List.filled(million, SavedSquare {}) }.bytes()
  if timed("refuse one square a million times", () => refusal_of(bytes, million)) != :damaged {
    fail Wrong { what: "repeated square" }
  }
}

// Returns the 1 by 1 square that has this hash in a new map's index, if there is one. It runs
// index.stet's hash backward, with the inverses of its two multipliers.
fn square_with_hash(hash: u64) -> SavedSquare? {
  mixed = hash *% 0xcfee_444d_8b59_a89b
  key = (mixed ^ (mixed >> 32)) *% 0xf1de_83e1_9937_733d
  if key & 1 == 0 or key >> 63 == 1 { return none }

  var x = 0, y = 0
  for bit in 0..31 {
    x += Int((key >> (2 * bit + 1)) & 1) << bit
    y += Int((key >> (2 * bit + 2)) & 1) << bit
  }

  SavedSquare { x, y }
}

fn accept_collisions() {
  var squares = List<SavedSquare>(), hash: u64 = 0
  while squares.size < million {
    if square_with_hash(hash) is some(square) { squares.push(square) }
    hash += 1
  }

  bytes = Save { capacity: million, squares }.bytes()
  map = timed("restore squares that were chosen to collide", () => restore(bytes, million))
  combined = timed("combine them", () => map.combine(map, million).map)
  if combined.square_count() != million { fail Wrong { what: "colliding squares" } }
}

fn main() {
  for side_limit in [map_side, 1] { run(side_limit) }
  refuse_repeats()
  accept_collisions()
}
