// Runs six weeks of driving through small and large maps, with a side limit and without. It checks
// their totals and sides, and prints the times.

import random
import signalmap { Capacity, Side, SignalMap, map_side }

const reading_count = 6 * 7 * 8 * 3600 * 10  // Eight hours a day, at ten readings a second.
const weak_below = -100

data Reading { x: u32, y: u32, signal: i16 }
data Totals { count: Int = 0, sum: Int = 0, min: Int = 32767, max: Int = -32768 }
data WrongTotals { what: Text }
data TooWide { side: Int, side_limit: Int }

fn Totals.add(edit self, other: Totals) {
  self = Totals {
    count: @count + other.count,
    sum: @sum + other.sum,
    min: min(@min, other.min),
    max: max(@max, other.max),
  }
}

fn totals_of(readings: signalmap.Tally) -> Totals {
  Totals { count: readings.count, sum: readings.sum, min: readings.min, max: readings.max }
}

fn reading_at(edit rng: random.Rng, x: Int, y: Int) -> Reading {
  hills = 14.0 * ((F64(x) / 1700.0).sin() + (F64(y) / 2300.0).sin())
  Reading {
    x: u32(x),
    y: u32(y),
    signal: i16(-85 + hills.to_int_clamped(-28, 28) + rng.between(-3, 3)),
  }
}

// A car goes 2 m between readings, and turns at random on a grid of roads that are 1 km apart.
fn drive() -> List<Reading> {
  var rng = random.new(1), x = 100_000, y = 100_000, east = 2, north = 0
  List.filled_by(reading_count, at => {
    if at % 500 == 0 {
      (east, north) = [(2, 0), (-2, 0), (0, 2), (0, -2)][rng.below(4)]
    }

    (x, y) = ((x + east).floor_mod(200_000), (y + north).floor_mod(200_000))
    reading_at(edit rng, x, y)
  })
}

// This is the hard case, in which no reading is near the one before.
fn scatter() -> List<Reading> {
  var rng = random.new(2)
  List.filled_by(
    reading_count / 4,
    _ => reading_at(edit rng, rng.below(200_000), rng.below(200_000)),
  )
}

// Returns the totals of all squares, of the weak ones, and of the weak stretches.
fn survey(edit map: SignalMap) -> (Totals, Totals, Totals) {
  claim never allocates

  var all = Totals {}, weak = Totals {}, stretches = Totals {}
  map.each_square(square => {
    all.add(totals_of(square.readings))
    if square.readings.is_weak(weak_below) { weak.add(totals_of(square.readings)) }
  })

  map.each_weak_stretch(stretch => stretches.add(totals_of(stretch.readings)))
  (all, weak, stretches)
}

fn count_mixed(map: SignalMap) -> Int {
  claim never allocates

  var count = 0
  map.each_revisit(0, _ => { count += 1 })
  count
}

fn run(name: Str, readings: [Reading], capacity: Capacity, side_limit: Side) {
  var map = SignalMap(capacity, weak_below, smallest_side: 4, side_limit: side_limit)
  start = Clock.monotonic()
  for reading in readings { map.record(reading.x, reading.y, reading.signal) }
  recorded = Clock.monotonic()
  is_covered = readings.all(reading => {
    map.at(reading.x, reading.y) is some(square)
      and square.readings.min <= reading.signal <= square.readings.max
  })

  queried = Clock.monotonic()
  (all, weak, stretches) = survey(edit map)
  surveyed = Clock.monotonic()

  var expected = Totals {}
  for Reading { signal, .. } in readings {
    expected.add(Totals { count: 1, sum: signal, min: signal, max: signal })
  }

  if not is_covered or all != expected { fail WrongTotals { what: "squares" } }
  if stretches != weak { fail WrongTotals { what: "weak stretches" } }
  map.each_square(square => {
    if square.side > map.side_limit {
      fail TooWide { side: square.side, side_limit: map.side_limit }
    }
  })

  limits = if side_limit == map_side {
    "no limit"
  } else {
    "limit {side_limit} to {map.side_limit}"
  }

  Console.print(
    "{name}, capacity {capacity}, {limits}: "
      + "record {(recorded - start).micros() * 1000 / readings.size} ns, "
      + "at {(queried - recorded).micros() * 1000 / readings.size} ns, "
      + "stretches {(surveyed - queried).ms()} ms, {count_mixed(map)} of {map.square_count()} mixed"
  )
}

fn main() {
  driven = drive()
  scattered = scatter()
  for side_limit in [map_side, 4] {
    for capacity in [1000, 30_000, 1_000_000] {
      run("drive", driven, capacity, side_limit)
      run("scatter", scattered, capacity, side_limit)
    }
  }
}
