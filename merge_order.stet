// The rules for which squares a round may merge, as claims state them. None of it is compiled.

part proofs/merge_order

import ./key { Key }
import ./proofs/borders { parent_at }
import ./row { Row, are_apart, are_in_order, disagreement, inside, is_covered }
import ./tally { Signal }

// If a weak row was merged with a good one, then so were all the neighbors that could be merged
// without that.
pub spec fn crosses_last(after: [Row], before: [Row], weak_below: Signal) -> Bool {
  opaque

  if any row in after { has_both_sides(inside(before, row.key), weak_below) } {
    every square: Key {
      if is_parent(square, before) and not has_both_sides(inside(before, square), weak_below) {
        is_covered(square, after)
      }
    }
  } else {
    true
  }
}

// If a parent was merged, then so was every parent whose rows agree better.
pub spec fn merges_best_first(after: [Row], before: [Row], weak_below: Signal) -> Bool {
  opaque

  every merged: Key {
    every better: Key {
      if is_parent(merged, before)
          and is_parent(better, before)
          and is_covered(merged, after)
          and disagreement(inside(before, better), weak_below)
            < disagreement(inside(before, merged), weak_below) {
        is_covered(better, after)
      }
    }
  }
}

// Whether it's the smallest square that holds some two of the rows.
pub spec fn is_parent(square: Key, rows: [Row]) -> Bool {
  opaque

  any a in rows {
    any b in rows {
      key.is_before(a.key, b.key) and key.parent(a.key, b.key) == square
    }
  }
}

// A row's side goes by its mean. This doesn't call `is_weak`, so it can't share a mistake there.
spec fn has_both_sides(rows: [Row], weak_below: Signal) -> Bool {
  opaque

  (any row in rows { row.tally.sum < weak_below * row.tally.count })
    and any row in rows { row.tally.sum >= weak_below * row.tally.count }
}
