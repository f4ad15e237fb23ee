// Checks that the memory which a map really holds doesn't grow once it's made. The figures depend
// on the machine, so the gate leaves this out. On Linux, run it by hand:
//
//     stet build slow/resident_memory.stet -o tmp/memory && tmp/memory

import io
import random
import signalmap { SignalMap }

const capacity = 2_000_000

// The code and the stack are paged in as they're used. The map's smallest list is 3,125 KB.
const slack_kb = 512

data Grew { kb: Int }

fn resident_kb() -> Int {
  status = io.read("/proc/self/status").utf8_lossy()
  (_, rest) = status.cut_text("VmRSS:")
  rest?.words().first()?.to_int() else panic("Linux reports VmRSS")
}

fn main() {
  at_start = resident_kb()
  var map = SignalMap(capacity, weak_below: -100, side_limit: 1), rng = random.new(1)
  when_made = resident_kb()
  for _ in 0..2 * capacity {
    map.record(rng.below(1 << 20), rng.below(1 << 20), rng.between(-110, -60))
  }

  map.each_weak_stretch(_ => {})
  growth = resident_kb() - when_made

  // Using the map here keeps it from being freed before it's measured.
  Console.print("{map.square_count()} squares: {when_made - at_start} KB, and {growth} KB later")
  if growth > slack_kb { fail Grew { kb: growth } }
}
