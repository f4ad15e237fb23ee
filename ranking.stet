// Ranks every parent by the costliest merge that it needs: its own, or one inside it. A parent's
// own cost doesn't depend on the order of the merges inside it, as tallies merge exactly.
//
// The ranks go in a plan, whose entry n is for the parent of rows n - 1 and n. So a parent has one
// entry for each row that merging it would free. Entry 0 isn't used.

part proofs/ranking

import ./proofs/borders { disagreement_at, level_at, parent_at, quarter_at }
import ./key { Level }
import ./level_set {
  Levels, added_level, has_level, lowest, lowest_level, with_level, without_lowest,
}
import ./row {
  Row, across_threshold, are_in_order, count_in, disagreement, is_total_of, weak_rows_in,
}
import ./tally { Signal, Tally }

// Lower is better. From the top bit down, it has whether the merge crosses the threshold (1 bit),
// the spread of its readings (16 bits) and its level (5 bits).
pub type Cost = u32

pub const max_cost: Cost = (1 << 22) - 1

// A row, or a parent whose rows have all been seen.
data Branch { first_row: Size, tally: Tally, rank: Cost }

// A parent whose rows haven't all been seen. The branch is what it has so far. Its borders are the
// rows that begin its later quarters, latest first, and the earliest is repeated to fill the array.
data Parent { branch: Branch, quarters: u32, weak_quarters: u32, borders: [Size; 3] }

// No parent is ranked below one that's inside it.
pub spec fn ranks_rise_outward(rows: [Row], plan: [Cost]) -> Bool {
  plan.size == rows.size and every outer in 1..rows.size {
    every inner in 1..rows.size {
      if key.holds(parent_at(rows, outer), parent_at(rows, inner)) { plan[inner] <= plan[outer] }
    }
  }
}

pub spec fn is_rank_for(rank: Cost, disagreement: Int) -> Bool {
  rank <= max_cost and min(rank / 32, across_threshold) == disagreement
}

pub fn rank_parents(rows: [Row], weak_below: Signal, edit plan: [Cost]) {
  proved require plan.size == rows.size > 0
  proved require are_in_order(rows) and count_in(rows) <= tally.max_readings
  claim never panics
  claim terminates
  claim ranks_rise_outward(rows, plan)

  // Each rank tells the truth about the sides and the readings of the rows in its parent.
  claim every border in 1..rows.size {
    is_rank_for(plan[border], disagreement_at(rows, border, weak_below))
  }

  plan.fill(0)

  // At most one parent of each level is unfinished, and `open` has a bit for each that is.
  var parents = [start_parent(leaf(rows, 0), 1, weak_below); key.top_level + 1], open: Levels = 0
  for at in 0..rows.size {
    invariant at < rows.size and is_right_so_far(rows, plan, weak_below)
    invariant is_sweep(rows, plan, parents, open, at, at + 1, weak_below)

    var branch = leaf(rows, at)
    shared = level_shared_with_next(rows, at)

    // The parents that are too small to hold the next row end here.
    while lowest(open) < shared {
      // The branch has the latest rows, and the unfinished parents have all those before it.
      invariant is_branch(branch, rows, at + 1, weak_below)
        and is_sweep(rows, plan, parents, open, branch.first_row, at + 1, weak_below)
      decreases open

      level = lowest(open)
      spec before = plan
      proof lowest_is_next(rows, plan, parents, open, branch, at + 1, weak_below)
      whole = parents[level].finish(branch, level, weak_below)
      set_rank(edit plan, parents[level].borders, whole.rank)
      proof parent_ends(rows, before, plan, parents, open, branch, whole, at + 1, weak_below)
      open = without_lowest(open)
      branch = whole
    }

    if shared > key.top_level {
      proof sweep_ends(rows, plan, parents, open, branch.first_row, weak_below)
      break
    }

    spec earlier = parents
    if lowest(open) == shared {
      proof lowest_is_next(rows, plan, parents, open, branch, at + 1, weak_below)
      parents[shared] = parents[shared].with_quarter(branch, weak_below).with_border(at + 1)
      proof parent_grows(rows, plan, earlier, parents, open, branch, at + 1, weak_below)
    } else {
      parents[shared] = start_parent(branch, at + 1, weak_below)
      proof parent_starts(rows, plan, earlier, parents, open, branch, at + 1, weak_below)
      open = with_level(open, shared)
    }
  }
}

fn leaf(rows: [Row], at: Size) -> Branch {
  Branch { first_row: at, tally: rows[at].tally, rank: 0 }
}

// The last row shares no parent with another, so it gets a level that's above them all.
fn level_shared_with_next(rows: [Row], at: Size) -> Int {
  claim result == level_at(rows, at + 1)

  if at + 1 < rows.size {
    key.common_level(rows[at].key, rows[at + 1].key)
  } else {
    key.top_level + 1
  }
}

fn set_rank(edit plan: [Cost], borders: [Size; 3], rank: Cost) {
  proved require borders[0] < plan.size and borders[1] < plan.size and borders[2] < plan.size
  claim has_new_rank(old plan, plan, borders, rank)

  plan[borders[0]] = rank
  plan[borders[1]] = rank
  plan[borders[2]] = rank
}

fn start_parent(quarter: Branch, border: Size, weak_below: Signal) -> Parent {
  Parent {
    branch: quarter,
    quarters: 1,
    weak_quarters: u32(quarter.tally.is_weak(weak_below)),
    borders: [border; 3],
  }
}

fn Parent.with_quarter(self, quarter: Branch, weak_below: Signal) -> Parent {
  proved require @can_take(quarter)
  claim never panics

  Parent {
    branch: Branch {
      first_row: @branch.first_row,
      tally: @branch.tally.plus(quarter.tally),
      rank: max(@branch.rank, quarter.rank),
    },
    quarters: @quarters + 1,
    weak_quarters: @weak_quarters + u32(quarter.tally.is_weak(weak_below)),
    borders: @borders,
  }
}

fn Parent.with_border(self, border: Size) -> Parent {
  Parent { ..self, borders: [border, @borders[0], @borders[1]] }
}

fn Parent.finish(self, last_quarter: Branch, level: Level, weak_below: Signal) -> Branch {
  proved require @can_take(last_quarter)
  claim never panics

  whole = @with_quarter(last_quarter, weak_below)
  Branch { ..whole.branch, rank: max(whole.branch.rank, whole.cost(level)) }
}

fn Parent.cost(self, level: Level) -> Cost {
  claim result == (Int(@has_both_sides()) * across_threshold + @branch.tally.spread()) * 32 + level

  crosses_threshold = (@weak_quarters != 0) & (@weak_quarters != @quarters)
  (u32(crosses_threshold) << 21) | (u32(@branch.tally.spread()) << 5) | u32(level)
}

// Of two merges across the threshold, the one that agrees better costs less, whatever their sizes.
// No proof uses this, but the claims about a round can't say it, since they count all such merges
// as equally bad.
pub proof fn crossings_are_in_order(a: Parent, a_level: Level, b: Parent, b_level: Level) {
  claim if a.has_both_sides() and b.has_both_sides() and a.agrees_better_than(b) {
    a.cost(a_level) < b.cost(b_level)
  }
}

spec fn Parent.has_both_sides(self) -> Bool { @weak_quarters != 0 and @weak_quarters != @quarters }

spec fn Parent.agrees_better_than(self, other: Parent) -> Bool {
  @branch.tally.max - @branch.tally.min < other.branch.tally.max - other.branch.tally.min
}
