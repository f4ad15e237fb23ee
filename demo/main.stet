// A tester sweeps a county with three masts, in a logger that has room for 3,000 squares.

import random
import signalmap { SignalMap }

const county_side = 16_384  // In meters.
const masts = [(3000, 4000), (12_500, 3500), (8500, 12_500)]

// The signal in dBm fades with distance from the nearest mast, and in one valley.
fn signal_at(x: Int, y: Int) -> Int {
  nearest = masts.map(mast => distance(mast, x, y)).min() else panic("no masts")
  valley_loss = max(0, 1500 - distance((10_000, 11_000), x, y)) / 25
  -62 - nearest / 140 - valley_loss
}

fn distance(place: (Int, Int), x: Int, y: Int) -> Int {
  ((place.0 - x).pow(2) + (place.1 - y).pow(2)).isqrt()
}

// Drives every street of a grid, taking a reading every 20 m.
fn drive(edit map: SignalMap) {
  var rng = random.new(7)
  for street in 64..county_side by 128 {
    for along in 0..county_side by 20 {
      for (x, y) in [(along, street), (street, along)] {
        map.record(x, y, signal_at(x, y) + rng.between(-2, 2))
      }
    }
  }
}

// Each character is a point on a street.
fn print_picture(map: SignalMap) {
  for y in 256..county_side by 512 {
    var line = ""
    for x in 192..county_side by 256 { line.add(symbol_at(map, x, y)) }
    Console.print(line)
  }

  Console.print("# is weak. Good squares are + up to 256 m, : up to 1 km, and . beyond.")
}

fn symbol_at(map: SignalMap, x: Int, y: Int) -> Str {
  square = map.at(x, y) else return " "
  if square.readings.is_weak(map.weak_below) { return "#" }
  if square.side <= 256 { "+" } else if square.side <= 1024 { ":" } else { "." }
}

fn main() {
  var map = SignalMap(capacity: 3000, weak_below: -100, smallest_side: 64)
  drive(edit map)
  Console.print(
    "{map.reading_count.with_commas()} readings in {map.square_count().with_commas()} squares"
  )
  print_picture(map)

  Console.print("\nThe largest weak stretches:")
  for stretch in map.weak_stretches().first_items(4) {
    Console.print(
      "  {stretch.width} by {stretch.height} m from ({stretch.x}, {stretch.y}), mean {stretch.readings.mean().to_fixed(1)} dBm"
    )
  }

  Console.print("\nThe first places to drive again:")
  for revisit in map.revisits(min_readings: 3).first_items(4) {
    square = revisit.square
    Console.print(
      "  the {square.side} m square at ({square.x}, {square.y}): {revisit.reason.name}, {square.readings.min} to {square.readings.max} dBm"
    )
  }
}
