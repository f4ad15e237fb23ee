// Readings that would give a restored map's squares, to serve as its history. That there always are
// some shows that a save can't smuggle in impossible totals. None of it is compiled.

import ../key { Key }
import ../row { Row, are_apart, count_in, is_total_of, sum_in, summarizes }
import ../tally { Signal }
import ./summaries

pub spec fn readings_for(rows: [Row]) -> [Row] {
  opaque

  claim result.size == count_in(rows)
  claim every each in result { key.level(each.key) == 0 }

  last = rows.last() else return []
  readings_for(rows[..rows.size - 1]) + readings_in(last)
}

// They're all at the square's corner.
spec fn readings_in(row: Row) -> [Row] {
  opaque

  claim result.size == row.tally.count and is_total_of(row.tally, result)
  claim every each in result { each.key == first_point(row.key) }

  point = first_point(row.key)
  totals = row.tally
  if totals.count == 1 { return [reading(point, totals.min)] }

  sum_of_others = totals.sum - totals.min - totals.max
  adding_up_to(sum_of_others, totals.count - 2, totals.min, totals.max, point)
    + [reading(point, totals.min), reading(point, totals.max)]
}

spec fn first_point(square: Key) -> Key {
  opaque

  claim key.level(result) == 0
  claim key.holds(square, result) by { key.holds_its_points(square, result) }

  key.of_point(key.corner(square).0, key.corner(square).1)
}

spec fn adding_up_to(sum: Int, count: Int, low: Signal, high: Signal, point: Key) -> [Row] {
  require count >= 0, low <= high, count * low <= sum <= count * high
  decreases count
  claim result.size == count_in(result) == count and sum_in(result) == sum
  claim every each in result {
    each.key == point and low <= each.tally.min and each.tally.max <= high
  }

  if count == 0 { return [] }
  signal = min(Int(high), sum - (count - 1) * low)
  adding_up_to(sum - signal, count - 1, low, high, point) + [reading(point, i16(signal))]
}

spec fn reading(point: Key, signal: Signal) -> Row {
  Row { key: point, tally: tally.single(signal) }
}

pub proof fn give_the_rows(rows: [Row]) {
  require are_apart(rows)
  decreases rows.size
  claim summarizes(rows, readings_for(rows))

  if rows.is_empty() { return }
  (others, last) = (rows[..rows.size - 1], rows[rows.size - 1])
  give_the_rows(others)
  summaries.readings_start_row(others, last, readings_for(others), readings_in(last))
}
