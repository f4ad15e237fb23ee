// Readings that would give a restored map's squares, to serve as its history. That there always are
// some shows that a save can't smuggle in impossible totals. None of it is compiled.

import ../key { Key }
import ../row { Row }
import ../tally { Signal }

pub spec fn readings_for(rows: [Row]) -> [Row] {
  last = rows.last() else return []
  readings_for(rows[..rows.size - 1]) + readings_in(last)
}

// They're all at the square's corner.
spec fn readings_in(row: Row) -> [Row] {
  (x, y) = key.corner(row.key)
  point = key.of_point(x, y)
  totals = row.tally
  if totals.count == 1 { return [reading(point, totals.min)] }

  sum_of_others = totals.sum - totals.min - totals.max
  adding_up_to(sum_of_others, totals.count - 2, totals.min, totals.max, point)
    + [reading(point, totals.min), reading(point, totals.max)]
}

spec fn adding_up_to(sum: Int, count: Int, low: Signal, high: Signal, point: Key) -> [Row] {
  require count >= 0, low <= high, count * low <= sum <= count * high
  decreases count

  if count == 0 { return [] }
  signal = min(Int(high), sum - (count - 1) * low)
  adding_up_to(sum - signal, count - 1, low, high, point) + [reading(point, i16(signal))]
}

spec fn reading(point: Key, signal: Signal) -> Row {
  Row { key: point, tally: tally.single(signal) }
}
