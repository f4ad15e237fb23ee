// Merges squares, with the same result as making the best available merge again and again.
//
// A parent is any square that has rows in two or more of its quarters. It can be merged once each
// quarter has at most one row, and then it frees all but one of them. There's no tree or priority
// queue to keep up between readings. With the rows in Z order, it takes three sweeps:
//
// 1. Rank every parent by the costliest merge that it needs: its own, or one inside it. A parent's
//    own cost doesn't depend on the order of the merges inside it, as tallies merge exactly.
// 2. Find the lowest rank that frees enough rows.
// 3. Merge every parent below that rank, and as many at that rank as it takes.

import ./key
import ./ranking { Cost, max_cost }
import ./row { Row, count_in, has_extremes_of, sum_in }
import ./tally { Signal, Tally }

// Merges until at least `wanted` rows have been freed, and returns how many are left. Those are at
// the front, and still in Z order. The rows have to be in Z order, and mustn't overlap.
pub fn free_rows(edit rows: [Row], wanted: Size, weak_below: Signal, edit scratch: [u32]) -> Size {
  require 1 <= wanted < rows.size <= scratch.size
  proved require row.are_in_order(rows) and count_in(rows) <= tally.max_readings
  claim result <= rows.size and same_totals(rows[..result], old rows)

  edit plan = scratch[..rows.size]
  ranking.rank_parents(rows, weak_below, edit plan)
  last_rank = lowest_rank_that_frees(plan[1..], wanted)
  merge_up_to(edit rows, edit plan, last_rank, wanted - freed_below(plan[1..], last_rank))
}

fn lowest_rank_that_frees(plan: [Cost], wanted: Size) -> Cost {
  var low: Cost = 0, high = max_cost
  while low < high {
    middle = (low + high) / 2
    if freed_below(plan, middle + 1) >= wanted { high = middle } else { low = middle + 1 }
  }

  low
}

// Returns how many rows would be freed by merging every parent that's ranked below this.
simd fn freed_below(plan: [Cost], rank: Cost) -> Size {
  // It can't wrap, since there are fewer than 2^32 rows.
  var freed: u32 = 0
  for entry in plan { freed = freed +% u32(entry < rank) }

  freed
}

// Parents at last_rank are merged only until they've freed `still_wanted` rows.
fn merge_up_to(edit rows: [Row], edit plan: [Cost], last_rank: Cost, still_wanted: Int) -> Size {
  claim result <= rows.size and same_totals(rows[..result], old rows)

  var kept = 0, short_by = still_wanted
  for at in 0..rows.size {
    invariant kept <= at and rows[at..] == (old rows)[at..]
    invariant same_totals(rows[..kept], (old rows)[..at])

    rows[kept] = rows[at]
    plan[kept] = plan[at]
    kept += 1

    // The newest row may complete a parent, which may then complete its own.
    while kept > 1 {
      invariant 1 <= kept <= at + 1 and rows[at + 1..] == (old rows)[at + 1..]
      invariant same_totals(rows[..kept], (old rows)[..at + 1])

      rank = plan[kept - 1]
      if rank > last_rank or (rank == last_rank and short_by <= 0) { break }

      newest = rows[kept - 1].key
      parent = key.ancestor(newest, key.common_level(rows[kept - 2].key, newest))
      if at + 1 < rows.size and key.covers(parent, rows[at + 1].key) { break }

      var freed = 1
      while freed + 1 < kept and key.covers(parent, rows[kept - freed - 2].key) { freed += 1 }
      kept -= freed
      rows[kept - 1] = Row { key: parent, tally: total_of(rows[kept - 1..kept + freed]) }
      if rank == last_rank { short_by -= freed }
    }
  }

  kept
}

fn total_of(rows: [Row]) -> Tally {
  claim result.count == count_in(rows) and result.sum == sum_in(rows)
  claim has_extremes_of(result, rows)

  var total = rows[0].tally
  for at in 1..rows.size { total = total.plus(rows[at].tally) }

  total
}

spec fn same_totals(a: [Row], b: [Row]) -> Bool {
  count_in(a) == count_in(b) and sum_in(a) == sum_in(b)
}
