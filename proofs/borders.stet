// What the proofs know about rows that are in Z order. None of it is compiled.
//
// Border n lies between rows n - 1 and n, and belongs to the smallest square that holds both.

import ../key { Key }
import ../row { Row, are_in_order, disagreement, inside }
import ../tally { Signal }

pub spec fn parent_at(rows: [Row], border: Int) -> Key {
  opaque

  require 0 < border < rows.size

  key.parent(rows[border - 1].key, rows[border].key)
}

// The two ends of the list have a level that's above every square's.
pub spec fn level_at(rows: [Row], border: Int) -> Int {
  opaque

  claim 0 <= result <= key.top_level + 1
  claim (result <= key.top_level) == (0 < border < rows.size)

  if not (0 < border < rows.size) { return key.top_level + 1 }
  key.common_level(rows[border - 1].key, rows[border].key)
}

// Which of its parent's quarters begins at a border.
pub spec fn quarter_at(rows: [Row], border: Int) -> Int {
  opaque

  require 0 < border < rows.size
  claim result < 4

  key.quarter(rows[border].key, level_at(rows, border))
}

pub spec fn disagreement_at(rows: [Row], border: Int, weak_below: Signal) -> Int {
  opaque

  require 0 < border < rows.size

  disagreement(inside(rows, parent_at(rows, border)), weak_below)
}

// Whether every border's parent is above a level.
pub spec fn are_above(rows: [Row], level: Int) -> Bool {
  every border in 1..rows.size { key.level(parent_at(rows, border)) > level }
}

// Whether a square holds rows[from..to], and is clear of the others.
pub spec fn spans(square: Key, rows: [Row], from: Int, to: Int) -> Bool {
  0 <= from < to <= rows.size
    and (every at in 0..from { key.is_before(rows[at].key, square) })
    and (every at in from..to { key.holds(square, rows[at].key) })
    and (every at in to..rows.size { key.is_before(square, rows[at].key) })
}

pub proof fn border_facts(rows: [Row], border: Int) {
  require are_in_order(rows), 0 < border < rows.size
  claim key.holds(parent_at(rows, border), rows[border - 1].key)
  claim key.holds(parent_at(rows, border), rows[border].key)
  claim key.level(parent_at(rows, border)) == level_at(rows, border)
  claim level_at(rows, border) >= 1 and quarter_at(rows, border) >= 1

  key.quarters_are_in_order(rows[border - 1].key, rows[border].key, level_at(rows, border))
}

// A square that holds the row on one side of a border either holds the border's parent, or is
// smaller than that and stops at the border.
pub proof fn crosses_or_stops(rows: [Row], border: Int, square: Key) {
  require are_in_order(rows), 0 < border < rows.size
  require key.holds(square, rows[border - 1].key) or key.holds(square, rows[border].key)
  claim if level_at(rows, border) <= key.level(square) {
    key.holds(square, parent_at(rows, border))
      and key.holds(square, rows[border - 1].key)
      and key.holds(square, rows[border].key)
  } else {
    key.is_before(square, rows[border].key) or key.is_before(rows[border - 1].key, square)
  }

  key.nested_or_apart(square, parent_at(rows, border))
  key.nested_or_apart(square, rows[border - 1].key)
  key.nested_or_apart(square, rows[border].key)
  key.parent_is_smallest(rows[border - 1].key, rows[border].key, square)
}

pub proof fn holds_inner_borders(square: Key, rows: [Row], from: Int, to: Int) {
  require are_in_order(rows), spans(square, rows, from, to)
  claim every border in 1..rows.size {
    key.holds(square, parent_at(rows, border)) == (from < border < to)
  } by {
    if from < border < to { crosses_or_stops(rows, border, square) }
  }
}

pub proof fn inside_a_span(square: Key, rows: [Row], from: Int, to: Int) {
  require spans(square, rows, from, to)
  claim inside(rows, square) == rows[from..to]

  prove inside(rows[..from], square).is_empty() and inside(rows[to..], square).is_empty()
}

// A parent reaches to the nearest higher border on each side.
pub proof fn parent_spans(rows: [Row], from: Int, border: Int, to: Int) {
  require are_in_order(rows), 0 <= from < border < to <= rows.size
  require level_at(rows, from) > level_at(rows, border), level_at(rows, to) > level_at(rows, border)
  require every inner in from + 1..to { level_at(rows, inner) <= level_at(rows, border) }
  claim spans(parent_at(rows, border), rows, from, to)

  parent = parent_at(rows, border)
  border_facts(rows, border)
  holds_all_or_none(parent, rows, from, to)
  if from > 0 { crosses_or_stops(rows, from, parent) }
  if to < rows.size { crosses_or_stops(rows, to, parent) }
}

proof fn holds_all_or_none(square: Key, rows: [Row], from: Int, to: Int) {
  require are_in_order(rows), 0 <= from < to <= rows.size
  require every border in from + 1..to { level_at(rows, border) <= key.level(square) }
  decreases to
  claim every at in from..to {
    key.holds(square, rows[at].key) == key.holds(square, rows[from].key)
  }

  if from + 1 == to { return }
  holds_all_or_none(square, rows, from, to - 1)
  if key.holds(square, rows[to - 2].key) or key.holds(square, rows[to - 1].key) {
    crosses_or_stops(rows, to - 1, square)
  }
}

// This is why a parent has at most three borders.
pub proof fn quarters_rise(rows: [Row], border: Int, next: Int) {
  require are_in_order(rows), 0 < border < next < rows.size
  require level_at(rows, border) == level_at(rows, next)
  require every inner in border + 1..next { level_at(rows, inner) < level_at(rows, border) }
  claim quarter_at(rows, border) < quarter_at(rows, next)

  stays_in_quarter(rows, border, next - 1, level_at(rows, border))
  key.quarters_are_in_order(rows[next - 1].key, rows[next].key, level_at(rows, border))
}

proof fn stays_in_quarter(rows: [Row], first: Int, last: Int, level: key.Level) {
  require are_in_order(rows), 0 <= first <= last < rows.size
  require every border in first + 1..last + 1 { level_at(rows, border) < level }
  decreases last
  claim key.quarter(rows[first].key, level) == key.quarter(rows[last].key, level)

  if first == last { return }
  stays_in_quarter(rows, first, last - 1, level)
  unfold level_at(rows, last)
  key.quarters_are_in_order(rows[last - 1].key, rows[last].key, level)
}

pub proof fn at_most_four_quarters(rows: [Row], first: Int, level: Int) {
  require are_in_order(rows), 0 <= first
  require every border in first + 1..rows.size { level_at(rows, border) == level }
  claim rows.size - first <= 4

  if rows.size - first <= 4 { return }
  border_facts(rows, first + 1)
  quarters_rise(rows, first + 1, first + 2)
  quarters_rise(rows, first + 2, first + 3)
  quarters_rise(rows, first + 3, first + 4)
}

// Two squares that each stop at a border have the border's parent.
pub proof fn spans_meet(left: Key, right: Key, rows: [Row], border: Int) {
  require 0 < border < rows.size
  require key.holds(left, rows[border - 1].key), key.is_before(left, rows[border].key)
  require key.holds(right, rows[border].key), key.is_before(rows[border - 1].key, right)
  claim key.is_before(left, right) and key.parent(left, right) == parent_at(rows, border)

  parent = parent_at(rows, border)
  unfold parent_at(rows, border)
  prove key.is_before(left, right) by { key.nested_or_apart(left, right) }
  prove key.holds(parent, left) by { key.nested_or_apart(parent, left) }
  prove key.holds(parent, right) by { key.nested_or_apart(parent, right) }
  key.parent_is_smallest(left, right, parent)
  key.parent_is_smallest(rows[border - 1].key, rows[border].key, key.parent(left, right))
}

pub proof fn holds_later_border(rows: [Row], border: Int, later: Int, last: Int) {
  require are_in_order(rows), 0 < border <= later <= last < rows.size
  require key.holds(parent_at(rows, border), rows[last].key)
  claim key.holds(parent_at(rows, border), parent_at(rows, later))

  key.parent_is_smallest(rows[later - 1].key, rows[later].key, parent_at(rows, border))
}

pub proof fn pair_has_border(rows: [Row], first: Int, last: Int) {
  require are_in_order(rows), 0 <= first < last < rows.size
  decreases last
  claim any border in 1..rows.size {
    parent_at(rows, border) == key.parent(rows[first].key, rows[last].key)
  }

  unfold parent_at(rows, last)
  if first + 1 == last { return }
  pair_has_border(rows, first, last - 1)
  parent_of_three(rows[first].key, rows[last - 1].key, rows[last].key)
}

proof fn parent_of_three(a: Key, b: Key, c: Key) {
  require key.is_before(a, b), key.is_before(b, c)
  claim key.parent(a, c) == key.parent(a, b) or key.parent(a, c) == key.parent(b, c)

  key.nested_or_apart(key.parent(a, b), key.parent(b, c))
  key.parent_is_smallest(a, b, key.parent(a, c))
  key.parent_is_smallest(b, c, key.parent(a, c))
  key.parent_is_smallest(a, c, key.parent(a, b))
  key.parent_is_smallest(a, c, key.parent(b, c))
}
