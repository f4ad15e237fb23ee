// Why the table goes on summarizing its readings as it's added to, sorted and merged.

import ../key { Key }
import ../row {
  Row, are_apart, are_in_order, count_in, inside, is_covered, is_total_of, summarizes,
}
import ../sorting { are_sorted }
import ../tally { Tally, max_readings }

proof fn total_grows(total: Tally, parts: [Row], part: Row) {
  require is_total_of(total, parts), total.count + part.tally.count <= max_readings
  claim is_total_of(total.plus(part.tally), parts + [part])
}

pub proof fn reading_joins_row(
  before: [Row],
  after: [Row],
  at: Int,
  readings: [Row],
  reading: Row,
) {
  require summarizes(before, readings), are_apart(before)
  require 0 <= at < before.size, key.holds(before[at].key, reading.key)
  require count_in(before) + reading.tally.count <= max_readings
  require after
    == before.with_item_at(at, Row { ..before[at], tally: before[at].tally.plus(reading.tally) })
  claim summarizes(after, readings + [reading])

  total_grows(before[at].tally, inside(readings, before[at].key), reading)
  prove every other, row in after {
    is_total_of(row.tally, inside(readings + [reading], row.key))
  } by {
    prove key.holds(row.key, reading.key) == (other == at)
  }
}

// If no row is smaller than a square, then any that overlapped it would cover all of its points.
pub proof fn new_square_is_apart(rows: [Row], square: Key, point: Key) {
  require row.have_level_at_least(rows, key.level(square))
  require key.holds(square, point), not is_covered(point, rows)
  claim every row in rows { key.are_apart(row.key, square) } by {
    key.nested_or_apart(row.key, square)
  }
}

pub proof fn squares_only_grow(merged: [Row], rows: [Row], level: Int) {
  require summarizes(merged, rows), row.have_level_at_least(rows, level)
  claim row.have_level_at_least(merged, level)

  prove every outer in merged { key.level(outer.key) >= level } by {
    key.nested_or_apart(outer.key, inside(rows, outer.key)[0].key)
  }
}

pub proof fn readings_start_row(rows: [Row], added: Row, readings: [Row], more: [Row]) {
  require summarizes(rows, readings), every row in rows { key.are_apart(row.key, added.key) }
  require is_total_of(added.tally, more), every each in more { key.holds(added.key, each.key) }
  claim summarizes(rows + [added], readings + more)

  unfold summarizes(rows, readings)
  prove inside(readings + more, added.key) == more
  prove every row in rows {
    inside(readings + more, row.key) == inside(readings, row.key)
  } by {
    prove every each in more { not key.holds(row.key, each.key) }
    prove inside(more, row.key).is_empty()
  }
}

pub proof fn sorted_rows_are_in_order(sorted: [Row], rows: [Row]) {
  require is_permutation(sorted, rows), are_apart(rows), are_sorted(sorted, 0, sorted.size)
  claim are_in_order(sorted) and count_in(sorted) == count_in(rows)
}

pub proof fn order_is_ignored(rows: [Row], sorted: [Row], parts: [Row]) {
  require is_permutation(sorted, parts), summarizes(rows, sorted)
  claim summarizes(rows, parts)

  prove every row in rows { is_total_of(row.tally, inside(parts, row.key)) } by {
    total_ignores_order(row.tally, inside(sorted, row.key), inside(parts, row.key))
  }
}

proof fn total_ignores_order(total: Tally, a: [Row], b: [Row]) {
  require is_permutation(a, b), is_total_of(total, a)
  claim is_total_of(total, b)

  permutation_has_same_items(a, b)
}

pub proof fn rows_summarize_themselves(rows: [Row]) {
  require are_apart(rows)
  claim summarizes(rows, rows)

  if rows.is_empty() { return }
  (others, last) = (rows[..rows.size - 1], rows[rows.size - 1])
  rows_summarize_themselves(others)
  readings_start_row(others, last, others, [last])
}

// A summary of a summary is a summary of the readings themselves.
pub proof fn summaries_chain(merged: [Row], rows: [Row], readings: [Row]) {
  require are_apart(merged), are_apart(rows), summarizes(merged, rows), summarizes(rows, readings)
  claim summarizes(merged, readings)

  prove every outer in merged { is_total_of(outer.tally, inside(readings, outer.key)) } by {
    prove cuts_none(outer.key, rows)
    totals_chain(outer, rows, readings)
  }
}

// The same goes for a summary of two, even if they overlap each other.
pub proof fn summaries_join(
  merged: [Row],
  a: [Row],
  b: [Row],
  a_readings: [Row],
  b_readings: [Row],
) {
  require are_apart(merged), summarizes(merged, a + b)
  require are_apart(a), summarizes(a, a_readings), are_apart(b), summarizes(b, b_readings)
  claim summarizes(merged, a_readings + b_readings)

  totals_pass_through(merged, a, a_readings)
  totals_pass_through(merged, b, b_readings)
  prove every outer in merged {
    is_total_of(outer.tally, inside(a_readings + b_readings, outer.key))
  } by {
    square = outer.key
    row.same_totals_join(
      inside(a, square),
      inside(a_readings, square),
      inside(b, square),
      inside(b_readings, square),
    )
    row.total_is_shared(outer.tally, inside(a + b, square), inside(a_readings + b_readings, square))
  }
}

proof fn totals_pass_through(merged: [Row], rows: [Row], readings: [Row]) {
  require are_apart(merged), every row in rows { is_covered(row.key, merged) }
  require are_apart(rows), summarizes(rows, readings)
  claim every reading in readings { is_covered(reading.key, merged) }
  claim every outer in merged {
    row.same_totals(inside(rows, outer.key), inside(readings, outer.key))
  } by {
    totals_are_the_readings(outer.key, rows, readings)
  }
}

spec fn cuts_none(square: Key, rows: [Row]) -> Bool {
  every row in rows { key.holds(square, row.key) or key.are_apart(square, row.key) }
}

proof fn totals_chain(outer: Row, rows: [Row], readings: [Row]) {
  require are_apart(rows), summarizes(rows, readings), cuts_none(outer.key, rows)
  require is_total_of(outer.tally, inside(rows, outer.key))
  claim is_total_of(outer.tally, inside(readings, outer.key))

  totals_are_the_readings(outer.key, rows, readings)
}

proof fn totals_are_the_readings(square: Key, rows: [Row], readings: [Row]) {
  require are_apart(rows), summarizes(rows, readings), cuts_none(square, rows)
  claim row.same_totals(inside(rows, square), inside(readings, square))

  rows_add_up(square, rows, readings)
  prove every reading in readings {
    is_reached(reading, square, rows) == key.holds(square, reading.key)
  }
}

// Whether a reading is in one of the rows that a square holds.
spec fn is_reached(reading: Row, square: Key, rows: [Row]) -> Bool {
  opaque

  any row in rows {
    key.holds(square, row.key) and key.holds(row.key, reading.key)
  }
}

spec fn reached(readings: [Row], square: Key, rows: [Row]) -> [Row] {
  readings.filter(reading => is_reached(reading, square, rows))
}

proof fn rows_add_up(square: Key, rows: [Row], readings: [Row]) {
  require are_apart(rows), every row in rows { is_total_of(row.tally, inside(readings, row.key)) }
  claim row.same_totals(inside(rows, square), reached(readings, square, rows))

  if rows.is_empty() {
    prove reached(readings, square, rows).is_empty()
    return
  }

  (earlier, last) = (rows[..rows.size - 1], rows[rows.size - 1])
  rows_add_up(square, earlier, readings)
  prove every reading in readings {
    Int(is_reached(reading, square, rows))
      == Int(is_reached(reading, square, earlier))
        + Int(key.holds(square, last.key) and key.holds(last.key, reading.key))
  }

  if key.holds(square, last.key) {
    row.total_is_shared(last.tally, inside(readings, last.key), [last])
    row.same_totals_join(
      inside(earlier, square),
      reached(readings, square, earlier),
      [last],
      inside(readings, last.key),
    )
    filter_splits(
      readings,
      reading => is_reached(reading, square, rows),
      reading => is_reached(reading, square, earlier),
      reading => key.holds(last.key, reading.key),
    )
    row.totals_ignore_order(
      reached(readings, square, rows),
      reached(readings, square, earlier) + inside(readings, last.key),
    )
  } else {
    prove reached(readings, square, rows) == reached(readings, square, earlier)
  }
}

proof fn filter_splits(
  rows: [Row],
  both: fn(Row) -> Bool,
  left: fn(Row) -> Bool,
  right: fn(Row) -> Bool,
) {
  require every row in rows { Int(both(row)) == Int(left(row)) + Int(right(row)) }
  claim is_permutation(rows.filter(both), rows.filter(left) + rows.filter(right))

  prove every row: Row {
    rows.filter(both).count_of(row)
      == rows.filter(left).count_of(row) + rows.filter(right).count_of(row)
  }
}
