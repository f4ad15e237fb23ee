// Why `settle_overlaps` is right, with a lemma for each move.

part of signalmap

spec fn are_largest_first(parts: [Row]) -> Bool {
  opaque

  every j in 0..parts.size {
    every i in 0..j { key.level(parts[i].key) >= key.level(parts[j].key) }
  }
}

proof fn part_is_taken_in(before: [Row], after: [Row], row: Int, parts: [Row], at: Int) {
  require 0 <= at < parts.size, is_settled(before, parts[..at])
  require 0 <= row < before.size, key.holds(before[row].key, parts[at].key)
  require count_in(before) + parts[at].tally.count <= tally.max_readings
  require after == before.with_item_at(row, Row {
    ..before[row],
    tally: before[row].tally.plus(parts[at].tally),
  })

  claim is_settled(after, parts[..at + 1])

  summaries.reading_joins_row(before, after, row, parts[..at], parts[at])
}

proof fn part_stands_alone(rows: [Row], parts: [Row], at: Int) {
  require 0 <= at < parts.size, are_largest_first(parts), is_settled(rows, parts[..at])
  require not row.is_covered(parts[at].key, rows)
  claim every other in rows { key.are_apart(other.key, parts[at].key) }
  claim is_settled(rows + [parts[at]], parts[..at + 1])

  summaries.new_square_is_apart(rows, parts[at].key, parts[at].key)
  summaries.readings_start_row(rows, parts[at], parts[..at], [parts[at]])
}

proof fn settling_ignores_order(rows: [Row], sorted: [Row], parts: [Row]) {
  require is_permutation(sorted, parts), is_settled(rows, sorted)
  claim is_settled(rows, parts)

  summaries.order_is_ignored(rows, sorted, parts)
  permutation_has_same_items(sorted, parts)
}

proof fn settling_keeps_levels(rows: [Row], parts: [Row], lowest: Int, highest: Int) {
  require is_settled(rows, parts)
  require row.have_level_at_least(parts, lowest), row.have_level_at_most(parts, highest)
  claim row.have_level_at_least(rows, lowest) and row.have_level_at_most(rows, highest)
  claim if version_1.squares_fit(parts, lowest) { version_1.squares_fit(rows, lowest) } by {
    prove every outer in rows {
      outer.tally.count >= 2 or version_1.is_single_in(outer.key, parts)
    } by {
      // A settled square was one of the parts, and has at least that part's readings.
      version_1.same_key_has_no_fewer(outer, parts)
    }
  }
}
