// Squares that don't overlap are together no larger than the map, so their area fits in an Int.

import ../key
import ../row { Row, are_apart, area_in }

pub proof fn fit_in_the_map(rows: [Row]) {
  require are_apart(rows)
  claim area_in(rows) <= key.map_side * key.map_side

  fit_in_a_run(rows, 0, 1 << 63)
}

spec fn area_within(rows: [Row], from: Int, to: Int) -> Int {
  rows.sum(row => if from <= key.start(row.key) and key.end(row.key) <= to {
    key.area(row.key)
  } else {
    0
  })
}

proof fn fit_in_a_run(rows: [Row], from: Int, to: Int) {
  require are_apart(rows), from <= to
  decreases rows.size
  claim 2 * area_within(rows, from, to) <= to - from

  if rows.is_empty() { return }
  (others, last) = (rows[..rows.size - 1], rows[rows.size - 1].key)
  if from <= key.start(last) and key.end(last) <= to {
    fit_in_a_run(others, from, key.start(last))
    fit_in_a_run(others, key.end(last), to)
    prove every row in others { key.are_apart(row.key, last) }
    prove area_within(others, from, to)
      == area_within(others, from, key.start(last)) + area_within(others, key.end(last), to)
  } else {
    fit_in_a_run(others, from, to)
  }
}
