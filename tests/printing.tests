// What a caller sees when it prints the package's answers.

import signalmap { SignalMap }

test "a tally, a square, a stretch and a revisit each print all of their fields" {
  var map = SignalMap(1, weak_below: -100, smallest_side: 16)
  map.record(65_536, 0, -80)
  map.record(65_552, 0, -130)

  readings = "Tally \{ count: 2, sum: -210, min: -130, max: -80 }"
  square = "Square \{ x: 65536, y: 0, side: 32, readings: {readings} }"
  expect "{map.squares()[0].readings}" == readings
  expect "{map.squares()[0]}" == square
  expect "{map.revisits(0)[0]}" == "Revisit \{ square: {square}, reason: mixed }"
  expect "{map.weak_stretches()[0]}"
    == "Stretch \{ x: 65536, y: 0, width: 32, height: 32, area: 1024, square_count: 1, "
      + "readings: {readings} }"
}
