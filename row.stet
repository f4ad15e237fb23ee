// A row of the table, and the words that claims use for lists of rows.

import ./key { Key }
import ./tally { Signal, Tally }

pub data Row { key: Key, tally: Tally }

// No two overlap.
pub spec fn are_apart(rows: [Row]) -> Bool {
  every j in 0..rows.size {
    every i in 0..j { key.are_apart(rows[i].key, rows[j].key) }
  }
}

// In Z order, with no overlap.
pub spec fn are_in_order(rows: [Row]) -> Bool {
  every j in 0..rows.size {
    every i in 0..j { key.is_before(rows[i].key, rows[j].key) }
  }
}

pub spec fn have_level_at_least(rows: [Row], level: Int) -> Bool {
  every row in rows { key.level(row.key) >= level }
}

pub spec fn have_level_at_most(rows: [Row], level: Int) -> Bool {
  every row in rows { key.level(row.key) <= level }
}

pub spec fn inside(rows: [Row], square: Key) -> [Row] {
  rows.filter(row => key.holds(square, row.key))
}

pub spec fn area_in(rows: [Row]) -> Int { rows.sum(row => key.area(row.key)) }
pub spec fn count_in(rows: [Row]) -> Int { rows.sum(row => row.tally.count) }
pub spec fn sum_in(rows: [Row]) -> Int { rows.sum(row => row.tally.sum) }

pub spec fn has_extremes_of(total: Tally, rows: [Row]) -> Bool {
  (every row in rows { total.min <= row.tally.min and row.tally.max <= total.max })
    and (any row in rows { row.tally.min == total.min })
    and (any row in rows { row.tally.max == total.max })
}

pub spec fn is_total_of(total: Tally, rows: [Row]) -> Bool {
  opaque

  claim if result { total.count == count_in(rows) and total.sum == sum_in(rows) }

  total.count == count_in(rows) and total.sum == sum_in(rows) and has_extremes_of(total, rows)
}

pub spec fn same_totals(a: [Row], b: [Row]) -> Bool {
  count_in(a) == count_in(b)
    and sum_in(a) == sum_in(b)
    and lowest_in(a) == lowest_in(b)
    and highest_in(a) == highest_in(b)
}

// Whether all of a square lies within one of the rows.
pub spec fn is_covered(square: Key, rows: [Row]) -> Bool {
  any row in rows { key.holds(row.key, square) }
}

// Whether a square overlaps none of the rows.
pub spec fn is_clear(square: Key, rows: [Row]) -> Bool {
  every row in rows { key.are_apart(row.key, square) }
}

// The widest square, up to a level, that holds a point and is clear.
pub spec fn widest_clear(point: Key, highest: key.Level, rows: [Row]) -> Key {
  opaque

  decreases highest

  square = key.ancestor(point, highest)
  if highest == 0 or is_clear(square, rows) { return square }
  widest_clear(point, highest - 1, rows)
}

// Each of the parts lies within a row, and each row has the totals of just the parts within it.
pub spec fn summarizes(rows: [Row], parts: [Row]) -> Bool {
  opaque

  (every part in parts { is_covered(part.key, rows) })
    and every row in rows { is_total_of(row.tally, inside(parts, row.key)) }
}

pub spec fn weak_rows_in(rows: [Row], weak_below: Signal) -> Int {
  claim 0 <= result <= rows.size

  rows.count(row => row.tally.is_weak(weak_below))
}

// It's more than any two signals can differ by.
pub const across_threshold = 1 << 16

// How bad it would be to merge these rows.
pub spec fn disagreement(rows: [Row], weak_below: Signal) -> Int {
  opaque

  if 0 < weak_rows_in(rows, weak_below) < rows.size { return across_threshold }
  highest_in(rows) - lowest_in(rows)
}

spec fn highest_in(rows: [Row]) -> Int {
  claim every row in rows { row.tally.max <= result }
  claim rows.is_empty() or any row in rows { row.tally.max == result }

  last = rows.last() else return -32768
  max(highest_in(rows[..rows.size - 1]), Int(last.tally.max))
}

spec fn lowest_in(rows: [Row]) -> Int {
  claim every row in rows { row.tally.min >= result }
  claim rows.is_empty() or any row in rows { row.tally.min == result }

  last = rows.last() else return 32767
  min(lowest_in(rows[..rows.size - 1]), Int(last.tally.min))
}

pub proof fn total_of_one(rows: [Row], at: Int) {
  require 0 <= at < rows.size
  claim is_total_of(rows[at].tally, rows[at..at + 1])
}

pub proof fn totals_join(rows: [Row], from: Int, middle: Int, to: Int, left: Tally, right: Tally) {
  require 0 <= from <= middle <= to <= rows.size, count_in(rows) <= tally.max_readings
  require is_total_of(left, rows[from..middle]), is_total_of(right, rows[middle..to])
  claim left.count + right.count <= tally.max_readings
  claim is_total_of(left.plus(right), rows[from..to])

  prove rows[from..to] == rows[from..middle] + rows[middle..to]
}

pub proof fn total_is_shared(total: Tally, a: [Row], b: [Row]) {
  require is_total_of(total, a), not b.is_empty()
  claim is_total_of(total, b) == same_totals(a, b)
}

pub proof fn same_totals_join(a: [Row], b: [Row], more_a: [Row], more_b: [Row]) {
  require same_totals(a, b), same_totals(more_a, more_b)
  claim same_totals(a + more_a, b + more_b)

  extremes_join(a, more_a)
  extremes_join(b, more_b)
}

proof fn extremes_join(a: [Row], b: [Row]) {
  claim highest_in(a + b) == max(highest_in(a), highest_in(b))
  claim lowest_in(a + b) == min(lowest_in(a), lowest_in(b))
}

pub proof fn order_from_neighbors(rows: [Row]) {
  require every at in 1..rows.size { key.is_before(rows[at - 1].key, rows[at].key) }
  claim are_in_order(rows)

  if rows.size > 1 { order_from_neighbors(rows[..rows.size - 1]) }
}

pub proof fn totals_ignore_order(a: [Row], b: [Row]) {
  require is_permutation(a, b)
  claim same_totals(a, b)

  permutation_has_same_items(a, b)
}
