// Why the search for a new square finds the widest one that's clear.

import ../key { Key, Level }
import ../row { Row, are_apart, is_clear, is_covered, widest_clear }
import ../sorting { are_sorted }
import ./summaries

pub proof fn is_apart_below_parent(point: Key, other: Key, level: Level) {
  require key.level(point) == 0, not key.holds(other, point)
  claim key.common_level(point, other) >= 1
  claim key.are_apart(other, key.ancestor(point, level)) == (level < key.common_level(point, other))
  claim key.holds(key.ancestor(point, level), other) == (level >= key.common_level(point, other))

  square = key.ancestor(point, level)
  key.nested_or_apart(other, point)
  key.nested_or_apart(other, square)
  key.nested_or_apart(square, key.parent(point, other))
  key.parent_is_smallest(point, other, square)
}

// Whether the point's parent with each of the rows is above this level.
pub spec fn are_beyond(rows: [Row], point: Key, level: Int) -> Bool {
  every row in rows { level < key.common_level(point, row.key) }
}

pub proof fn clear_if_beyond(rows: [Row], point: Key, level: Level) {
  require key.level(point) == 0, not is_covered(point, rows)
  claim is_clear(key.ancestor(point, level), rows) == are_beyond(rows, point, level)

  prove every row in rows {
    key.are_apart(row.key, key.ancestor(point, level)) == (level < key.common_level(point, row.key))
  } by {
    is_apart_below_parent(point, row.key, level)
  }
}

pub proof fn is_widest(rows: [Row], point: Key, level: Level, highest: Level) {
  require key.level(point) == 0, not is_covered(point, rows)
  require level <= highest, is_clear(key.ancestor(point, level), rows)
  require level == highest or not are_beyond(rows, point, level + 1)
  decreases highest
  claim widest_clear(point, highest, rows) == key.ancestor(point, level)

  if level < highest {
    clear_if_beyond(rows, point, highest)
    is_widest(rows, point, level, highest - 1)
  }
}

pub proof fn neighbors_decide(rows: [Row], next: Int, point: Key, square: Key) {
  require are_apart(rows), are_sorted(rows, 0, rows.size), key.holds(square, point)
  require 0 <= next <= rows.size
  require next == 0 or rows[next - 1].key < point, next == rows.size or rows[next].key >= point
  require is_clear(square, rows[max(next - 1, 0)..min(next + 1, rows.size)])
  claim is_clear(square, rows)

  // The square lies after the first of those two rows, and so after any earlier one.
  prove next == 0 or key.is_before(rows[next - 1].key, square)

  // Likewise, it lies before the second.
  prove next == rows.size or key.is_before(square, rows[next].key)
}

// No square is narrower than the smallest side, so a new one never has to be.
pub proof fn widest_fits(rows: [Row], point: Key, lowest: Level, highest: Level) {
  spec square = widest_clear(point, highest, rows)

  require key.level(point) == 0, not is_covered(point, rows)
  require lowest <= highest, row.have_level_at_least(rows, lowest)
  decreases highest

  claim is_clear(square, rows) and square == key.ancestor(point, key.level(square))
  claim lowest <= key.level(square) <= highest

  summaries.new_square_is_apart(rows, key.ancestor(point, lowest), point)
  if lowest < highest { widest_fits(rows, point, lowest, highest - 1) }
}
