// Fills a large map while the starting side keeps changing, so that wide squares have to be fitted
// among small ones. It checks the map, and prints the times.

import random
import signalmap { SignalMap }
import ../tests/saves { are_alike, restore, save_of }

const capacity = 500_000
const reading_count = 600_000

// A run takes a few seconds. It would take minutes if each new square were compared with every row.
const time_limit = 30s

data Wrong { wide_side: Int }
data TooSlow { wide_side: Int, took: Duration }

fn run(wide_side: Int, extent: Int) {
  var map = SignalMap(capacity, weak_below: -100), rng = random.new(1)
  start = Clock.monotonic()
  for at in 0..reading_count {
    map.set_starting_side(if at % 4 == 0 { 1 } else { wide_side })
    map.record(rng.below(extent), rng.below(extent), rng.between(-120, -60))
  }

  took = Clock.monotonic() - start
  Console.print("starting side {wide_side}: record {took.micros() * 1000 / reading_count} ns")
  if took > time_limit { fail TooSlow { wide_side, took } }

  // Restoring would refuse squares that overlap, and counts the readings again.
  if not are_alike(restore(save_of(map), capacity), map) { fail Wrong { wide_side } }
}

fn main() {
  run(wide_side: 4, extent: 1 << 13)
  run(wide_side: 1 << 20, extent: 1 << 31)
}
