// Checks that the memory which a map really holds doesn't grow once it's made, and that saving and
// restoring it take no more. The figures depend on the machine, so the gate leaves this out. On
// Linux, run it by hand:
//
//     stet build slow/resident_memory.stet -o tmp/memory
//     tmp/memory save && tmp/memory restore
//
// Restoring gets its own run, since it could otherwise reuse memory that the first map had freed.

import io
import random
import signalmap { Restorer, SignalMap }

const capacity = 2_000_000
const save_path: Path = "tmp/survey"
const map_kb_path: Path = "tmp/survey_kb"

// The code and the stack are paged in as they're used. The map's smallest list is 3,125 KB.
const slack_kb = 512

data Grew { kb: Int }

fn resident_kb() -> Int { status_kb("VmRSS:") }
fn peak_kb() -> Int { status_kb("VmHWM:") }

fn status_kb(label: Str) -> Int {
  status = io.read("/proc/self/status").utf8_lossy()
  (_, rest) = status.cut_text(label)
  rest?.words().first()?.to_int() else panic("Linux reports this figure")
}

fn record_and_save() {
  at_start = resident_kb()
  var map = SignalMap(capacity, weak_below: -100, side_limit: 1), rng = random.new(1)
  when_made = resident_kb()
  for _ in 0..2 * capacity {
    map.record(rng.below(1 << 20), rng.below(1 << 20), rng.between(-110, -60))
  }

  map.each_weak_stretch(_ => {})
  io.save_with(save_path, fill: write => map.save(write))
  growth = resident_kb() - when_made

  // Using the map here keeps it from being freed before it's measured.
  Console.print("{map.square_count()} squares: {when_made - at_start} KB, and {growth} KB later")
  if growth > slack_kb { fail Grew { kb: growth } }
  io.save(map_kb_path, "{when_made - at_start}")
}

fn restore() {
  map_kb = io.read(map_kb_path).to_int() else panic("the first run wrote a number")
  at_start = resident_kb()

  // This avoids `read_with`, whose own buffer would be measured too.
  file = io.open(save_path)
  var restorer = Restorer(capacity), piece = [u8(0); 4096]
  for at in 0..file.size() by 4096 {
    size = file.read_at(at, edit piece)
    restorer.add(piece[..size])
  }

  map = restorer.finish()
  growth = peak_kb() - at_start - map_kb

  Console.print("{map.square_count()} squares restored: {growth} KB more at the peak")
  if growth > slack_kb { fail Grew { kb: growth } }
}

fn main() {
  match Env.args() {
    ["save"] => record_and_save()
    ["restore"] => restore()
    else => panic("pass save or restore")
  }
}
