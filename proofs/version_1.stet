// Why a map that fits version 1 goes on fitting it: a square with one reading never grows.

part of version_1

pub proof fn passes_chain(after: [Row], between: [Row], before: [Row]) {
  require still_fits(after, between), still_fits(between, before)
  claim still_fits(after, before)
}

pub proof fn squares_still_fit(after: [Row], before: [Row], level: Int) {
  require still_fits(after, before)
  claim if squares_fit(before, level) { squares_fit(after, level) }
}

pub proof fn order_is_ignored(after: [Row], sorted: [Row], before: [Row]) {
  require still_fits(after, sorted), is_permutation(sorted, before)
  claim still_fits(after, before)

  permutation_has_same_items(sorted, before)
}

// A square has at least the readings of any one or two rows that it holds.
pub proof fn has_readings_of(square: Key, rows: [Row], first: Int, last: Int) {
  require 0 <= first <= last < rows.size
  require key.holds(square, rows[first].key), key.holds(square, rows[last].key)
  claim count_in(inside(rows, square)) >= rows[last].tally.count + Int(first < last)

  prove count_in(inside(rows[..last], square)) >= Int(first < last)
}

pub proof fn same_key_has_no_fewer(outer: Row, rows: [Row]) {
  require outer.tally.count == count_in(inside(rows, outer.key))
  require any row in rows { row.key == outer.key }
  claim outer.tally.count >= 2 or is_single_in(outer.key, rows)

  if rows.find_where(row => row.key == outer.key) is some(at) {
    has_readings_of(outer.key, rows, at, at)
  }
}
