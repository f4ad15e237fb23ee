// The rules for which squares a round may merge, as claims state them. None of it is compiled.
//
// A limit is a level, and a merge is available only if its parent is no higher.

part proofs/merge_order

import ./key { Key }
import ./proofs/borders { parent_at }
import ./proofs/summaries
import ./row {
  Row, are_apart, are_in_order, disagreement, have_level_at_most, inside, is_covered, summarizes,
}
import ./tally { Signal }

// What a round starts with. It has to leave at most `target` rows.
pub spec data Round { rows: List<Row>, limit: Int, target: Int, weak_below: Signal }

// The rows partway through a round. An `any` over a bare list would only cover sizes that code can
// hold.
pub spec data Partway { rows: List<Row> }

// A round merges in order. It raises the limit only if it would be stuck at any lower one, and it
// goes on in order from there.
pub spec fn Round.may_end_with(self, after: [Row], limit: Int) -> Bool {
  opaque

  claim if result { limit >= @limit }

  if limit == @limit { return merges_in_order(after, @rows, limit, @weak_below) }
  limit > @limit and any stuck: Partway {
    @is_stuck_at(stuck.rows, limit - 1) and merges_in_order(after, stuck.rows, limit, @weak_below)
  }
}

// Whether these are the round's rows after every merge within a limit, and are still too many.
pub spec fn Round.is_stuck_at(self, stuck: [Row], limit: Int) -> Bool {
  opaque

  are_apart(stuck)
    and summarizes(stuck, @rows)
    and have_level_at_most(stuck, limit)
    and has_no_merge(stuck, limit)
    and stuck.size > @target
}

pub spec fn has_no_merge(rows: [Row], limit: Int) -> Bool {
  opaque

  every square: Key {
    if is_parent(square, rows) { key.level(square) > limit }
  }
}

pub spec fn merges_in_order(after: [Row], before: [Row], limit: Int, weak_below: Signal) -> Bool {
  opaque

  summarizes(after, before)
    and merges_best_first(after, before, limit, weak_below)
    and crosses_last(after, before, limit, weak_below)
}

// If a weak row was merged with a good one, then so were all the neighbors that could be merged
// without that.
spec fn crosses_last(after: [Row], before: [Row], limit: Int, weak_below: Signal) -> Bool {
  opaque

  if any row in after { has_both_sides(inside(before, row.key), weak_below) } {
    every square: Key {
      if is_parent(square, before)
          and key.level(square) <= limit
          and not has_both_sides(inside(before, square), weak_below) {
        is_covered(square, after)
      }
    }
  } else {
    true
  }
}

// If a parent was merged, then so was every parent within the limit whose rows agree better.
spec fn merges_best_first(after: [Row], before: [Row], limit: Int, weak_below: Signal) -> Bool {
  opaque

  every merged: Key {
    every better: Key {
      if is_parent(merged, before)
          and is_parent(better, before)
          and key.level(better) <= limit
          and is_covered(merged, after)
          and disagreement(inside(before, better), weak_below)
            < disagreement(inside(before, merged), weak_below) {
        is_covered(better, after)
      }
    }
  }
}

// Whether it's the smallest square that holds some two of the rows.
pub spec fn is_parent(square: Key, rows: [Row]) -> Bool {
  opaque

  any a in rows {
    any b in rows {
      key.is_before(a.key, b.key) and key.parent(a.key, b.key) == square
    }
  }
}

// A row's side goes by its mean. This doesn't call `is_weak`, so it can't share a mistake there.
spec fn has_both_sides(rows: [Row], weak_below: Signal) -> Bool {
  opaque

  (any row in rows { row.tally.sum < weak_below * row.tally.count })
    and any row in rows { row.tally.sum >= weak_below * row.tally.count }
}
