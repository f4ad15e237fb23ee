// Why a square with one reading never grows, so that restoring can refuse a wide one.

import ../key { Key }
import ../row { Row, adds_no_singles, count_in, have_two_above, inside, is_single_in, summarizes }

pub proof fn chain(after: [Row], between: [Row], before: [Row]) {
  require adds_no_singles(after, between), adds_no_singles(between, before)
  claim adds_no_singles(after, before)
}

pub proof fn stay_small(after: [Row], before: [Row], level: Int) {
  require adds_no_singles(after, before)
  claim if have_two_above(before, level) { have_two_above(after, level) }
}

pub proof fn order_is_ignored(after: [Row], sorted: [Row], before: [Row]) {
  require adds_no_singles(after, sorted), is_permutation(sorted, before)
  claim adds_no_singles(after, before)

  permutation_has_same_items(sorted, before)
}

// A square has at least the readings of any one or two rows that it holds.
pub proof fn has_readings_of(square: Key, rows: [Row], first: Int, last: Int) {
  require 0 <= first <= last < rows.size
  require key.holds(square, rows[first].key), key.holds(square, rows[last].key)
  claim count_in(inside(rows, square)) >= rows[last].tally.count + Int(first < last)

  prove count_in(inside(rows[..last], square)) >= Int(first < last)
}

pub proof fn same_key_has_no_fewer(outer: Row, rows: [Row]) {
  require outer.tally.count == count_in(inside(rows, outer.key))
  require any row in rows { row.key == outer.key }
  claim outer.tally.count >= 2 or is_single_in(outer.key, rows)

  if rows.find_where(row => row.key == outer.key) is some(at) {
    has_readings_of(outer.key, rows, at, at)
  }
}
