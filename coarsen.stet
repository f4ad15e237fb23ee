// Merges squares, with the same result as making the best available merge again and again.
//
// A parent is any square that has rows in two or more of its quarters. It can be merged once each
// quarter has at most one row, and then it frees all but one of them. There's no tree or priority
// queue to keep up between readings. With the rows in Z order, it takes three sweeps:
//
// 1. Rank every parent by the costliest merge that it needs: its own, or one inside it. A parent's
//    own cost doesn't depend on the order of the merges inside it, as tallies merge exactly.
// 2. Find the lowest rank that frees enough rows.
// 3. Merge every parent below that rank, and as many at that rank as it takes.

import ./key { Level }
import ./row { Row }
import ./tally { Signal, Tally }

// Lower is better. From the top bit down, it has whether the merge crosses the threshold (1 bit),
// the spread of its readings (16 bits) and its level (5 bits).
type Cost = u32

const max_cost: Cost = (1 << 22) - 1

// A plan has an entry for each row. If the row begins the last of a parent's quarters, the entry is
// that parent's rank, and then two bits for the number of rows that it frees. Otherwise it's 0.
type PlanEntry = u32

// A row, or a parent whose rows have all been seen.
data Branch { first_row: Size, tally: Tally, rank: Cost }

// A parent whose rows haven't all been seen. The branch is what it has so far.
data Parent { branch: Branch, quarters: u32, weak_quarters: u32 }

// Merges until at least `wanted` rows have been freed, and returns how many are left. Those are at
// the front, and still in Z order. The rows have to be in Z order, and mustn't overlap.
pub fn free_rows(edit rows: [Row], wanted: Size, weak_below: Signal, edit scratch: [u32]) -> Size {
  require 1 <= wanted < rows.size <= scratch.size
  claim result <= rows.size and same_totals(rows[..result], old rows)

  edit plan = scratch[..rows.size]
  rank_parents(rows, weak_below, edit plan)
  last_rank = lowest_rank_that_frees(plan, wanted)
  merge_up_to(edit rows, edit plan, last_rank, wanted - freed_below(plan, last_rank))
}

fn rank_parents(rows: [Row], weak_below: Signal, edit plan: [PlanEntry]) {
  plan.fill(0)

  // At most one parent of each level is unfinished, and `open` has a bit for each that is.
  var parents = [start_parent(leaf(rows, 0), weak_below); key.top_level + 1], open: u64 = 0
  for at in 0..rows.size {
    var branch = leaf(rows, at)
    shared = level_shared_with_next(rows, at)

    // The parents that are too small to hold the next row end here.
    while open.trailing_zeros() < shared {
      level = open.trailing_zeros()
      open &= open - 1
      parent = parents[level].with_quarter(branch, weak_below)
      rank = max(parent.branch.rank, parent.cost(level))
      plan[branch.first_row] = (rank << 2) | (parent.quarters - 1)
      branch = Branch { ..parent.branch, rank }
    }

    if shared > key.top_level { break }
    parents[shared] = if open.trailing_zeros() == shared {
      parents[shared].with_quarter(branch, weak_below)
    } else {
      start_parent(branch, weak_below)
    }

    open |= u64(1) << shared
  }
}

fn leaf(rows: [Row], at: Size) -> Branch {
  Branch { first_row: at, tally: rows[at].tally, rank: 0 }
}

// The last row shares no parent with another, so it gets a level that's above them all.
fn level_shared_with_next(rows: [Row], at: Size) -> Int {
  if at + 1 < rows.size {
    key.common_level(rows[at].key, rows[at + 1].key)
  } else {
    key.top_level + 1
  }
}

fn start_parent(quarter: Branch, weak_below: Signal) -> Parent {
  Parent { branch: quarter, quarters: 1, weak_quarters: u32(quarter.tally.is_weak(weak_below)) }
}

fn Parent.with_quarter(self, quarter: Branch, weak_below: Signal) -> Parent {
  Parent {
    branch: Branch {
      first_row: @branch.first_row,
      tally: @branch.tally.plus(quarter.tally),
      rank: max(@branch.rank, quarter.rank),
    },
    quarters: @quarters + 1,
    weak_quarters: @weak_quarters + u32(quarter.tally.is_weak(weak_below)),
  }
}

fn Parent.cost(self, level: Level) -> Cost {
  crosses_threshold = (@weak_quarters != 0) & (@weak_quarters != @quarters)
  (u32(crosses_threshold) << 21) | (u32(@branch.tally.spread()) << 5) | u32(level)
}

// However badly the squares on one side agree, merging them costs less than crossing the threshold.
// Otherwise the squares that agree better cost less, whatever their size.
pub proof fn costs_are_in_order(a: Parent, a_level: Level, b: Parent, b_level: Level) {
  claim if not a.has_both_sides() and b.has_both_sides() { a.cost(a_level) < b.cost(b_level) }
  claim if a.has_both_sides() == b.has_both_sides() and a.agrees_better_than(b) {
    a.cost(a_level) < b.cost(b_level)
  }
}

spec fn Parent.has_both_sides(self) -> Bool { @weak_quarters != 0 and @weak_quarters != @quarters }

spec fn Parent.agrees_better_than(self, other: Parent) -> Bool {
  @branch.tally.max - @branch.tally.min < other.branch.tally.max - other.branch.tally.min
}

fn lowest_rank_that_frees(plan: [PlanEntry], wanted: Size) -> Cost {
  var low: Cost = 0, high = max_cost
  while low < high {
    middle = (low + high) / 2
    if freed_below(plan, middle + 1) >= wanted { high = middle } else { low = middle + 1 }
  }

  low
}

// Returns how many rows would be freed by merging every parent that's ranked below this.
simd fn freed_below(plan: [PlanEntry], rank: Cost) -> Size {
  // It can't wrap, since there are fewer than 2^32 rows.
  var freed: u32 = 0
  for entry in plan {
    freed = freed +% if entry >> 2 < rank { entry & 3 } else { 0 }
  }

  freed
}

// Parents at last_rank are merged only until they've freed `still_wanted` rows.
fn merge_up_to(
  edit rows: [Row],
  edit plan: [PlanEntry],
  last_rank: Cost,
  still_wanted: Int,
) -> Size {
  claim result <= rows.size and same_totals(rows[..result], old rows)

  var kept = 0, short_by = still_wanted
  for at in 0..rows.size {
    invariant kept <= at and rows[at..] == (old rows)[at..]
    invariant same_totals(rows[..kept], (old rows)[..at])

    rows[kept] = rows[at]
    plan[kept] = plan[at]
    kept += 1

    // The newest row may complete a parent, which may then complete its own.
    while plan[kept - 1] != 0 {
      invariant 1 <= kept <= at + 1 and rows[at + 1..] == (old rows)[at + 1..]
      invariant same_totals(rows[..kept], (old rows)[..at + 1])

      rank = plan[kept - 1] >> 2
      if rank > last_rank or (rank == last_rank and short_by <= 0) { break }

      newest = rows[kept - 1].key
      parent = key.ancestor(newest, key.common_level(rows[kept - 2].key, newest))
      if at + 1 < rows.size and key.covers(parent, rows[at + 1].key) { break }

      freed = Int(plan[kept - 1] & 3)
      kept -= freed
      rows[kept - 1] = Row { key: parent, tally: total_of(rows[kept - 1..kept + freed]) }
      if rank == last_rank { short_by -= freed }
    }
  }

  kept
}

fn total_of(rows: [Row]) -> Tally {
  claim result.count == count_in(rows) and result.sum == sum_in(rows)
  claim has_extremes_of(result, rows)

  var total = rows[0].tally
  for at in 1..rows.size { total = total.plus(rows[at].tally) }

  total
}

spec fn count_in(rows: [Row]) -> Int { rows.sum(row => row.tally.count) }
spec fn sum_in(rows: [Row]) -> Int { rows.sum(row => row.tally.sum) }

spec fn has_extremes_of(total: Tally, rows: [Row]) -> Bool {
  (every row in rows { total.min <= row.tally.min and row.tally.max <= total.max })
    and (any row in rows { row.tally.min == total.min })
    and (any row in rows { row.tally.max == total.max })
}

spec fn same_totals(a: [Row], b: [Row]) -> Bool {
  count_in(a) == count_in(b) and sum_in(a) == sum_in(b)
}
