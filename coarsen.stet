// Merges squares, with the same result as making the best available merge again and again.
//
// A parent is any square that has rows in two or more of its quarters. It can be merged once each
// quarter has at most one row, and then it frees all but one of them. There's no tree or priority
// queue to keep up between readings. With the rows in Z order, it takes three sweeps:
//
// 1. Rank every parent by the costliest merge that it needs, and rule out those above the limit.
// 2. Find the lowest rank that frees enough rows.
// 3. Merge every parent below that rank, and as many at that rank as it takes.
//
// The limit is the highest level that a merge may reach. If merging everything within it frees too
// few rows, it rises and the sweeps start again. The old ranks won't do then, since they include
// the costs of merges that have now been made.

part proofs/coarsen

import ./key { Key, Level }
import ./merge_order { merges_best_first }
import ./proofs/borders { parent_at, spans }
import ./ranking { Cost, max_cost, ranks_rise_outward }
import ./row {
  Row, are_in_order, count_in, inside, is_covered, is_total_of, same_totals, summarizes,
}
import ./tally { Signal, Tally, max_readings }

// The rank of a parent that's above the limit.
const unavailable: Cost = max_cost + 1

// Merges until at least `wanted` rows have been freed, and returns how many are left. Those are at
// the front. It raises the limit whenever no merge is left within it.
pub fn free_rows(
  edit rows: [Row],
  wanted: Size,
  edit limit: Level,
  weak_below: Signal,
  edit scratch: [u32],
) -> Size {
  require 1 <= wanted < rows.size <= scratch.size
  proved require are_in_order(rows) and count_in(rows) <= max_readings
  claim never panics
  claim terminates

  // The last merge can free up to three rows.
  claim 1 <= result and wanted <= rows.size - result <= wanted + 2
  claim are_in_order(rows[..result])
  claim same_totals(rows[..result], old rows) and summarizes(rows[..result], old rows)
  claim merges_best_first(rows[..result], old rows, weak_below)

  target = rows.size - wanted
  var kept: Size = rows.size
  while kept > target {
    limit = limit_with_a_merge(rows[..kept], limit)
    kept = merge_within(edit rows[..kept], kept - target, limit, weak_below, edit scratch)
  }

  kept
}

// Returns the lowest limit, from this one up, that has a parent within it.
fn limit_with_a_merge(rows: [Row], limit: Level) -> Level {
  var lowest: Level = key.top_level
  for border in 1..rows.size {
    level = key.common_level(rows[border - 1].key, rows[border].key)
    if level <= limit { return limit }
    lowest = min(lowest, level)
  }

  lowest
}

// Merges until `wanted` rows have been freed or no merge is available, and returns how many are
// left.
fn merge_within(
  edit rows: [Row],
  wanted: Size,
  limit: Level,
  weak_below: Signal,
  edit scratch: [u32],
) -> Size {
  edit plan = scratch[..rows.size]
  ranking.rank_parents(rows, weak_below, edit plan)

  // No parent is above the top level, so a map with no limit skips this sweep.
  available = if limit == key.top_level {
    rows.size - 1
  } else {
    rule_out_above(rows, limit, edit plan)
  }

  to_free = min(wanted, available)
  last_rank = lowest_rank_that_frees(plan[1..], to_free)
  merge_up_to(edit rows, edit plan, last_rank, to_free - freed_below(plan[1..], last_rank))
}

// Marks the parents that are above the limit, and returns how many rows the others would free.
fn rule_out_above(rows: [Row], limit: Level, edit plan: [Cost]) -> Size {
  for border in 1..rows.size {
    level = key.common_level(rows[border - 1].key, rows[border].key)
    plan[border] = if level > limit { unavailable } else { plan[border] }
  }

  freed_below(plan[1..], unavailable)
}

fn lowest_rank_that_frees(ranks: [Cost], wanted: Size) -> Cost {
  proved require 1 <= wanted <= ranks.size <= max_readings
  proved require every rank in ranks { rank <= max_cost }
  claim never panics
  claim terminates
  claim count_below(ranks, result) < wanted <= count_below(ranks, result + 1)

  var low: Cost = 0, high = max_cost
  while low < high {
    middle = (low + high) / 2
    if freed_below(ranks, middle + 1) >= wanted { high = middle } else { low = middle + 1 }
  }

  low
}

// Returns how many rows would be freed by merging every parent that's ranked below the limit.
simd fn freed_below(ranks: [Cost], limit: Cost) -> Size {
  claim if ranks.size <= max_readings { result == count_below(ranks, limit) }

  var freed: u32 = 0
  for rank in ranks { freed = freed +% u32(rank < limit) }

  freed
}

spec fn count_below(ranks: [Cost], limit: Int) -> Int { ranks.count(rank => rank < limit) }

// Parents at last_rank are merged only until they've freed `still_wanted` rows.
fn merge_up_to(edit rows: [Row], edit plan: [Cost], last_rank: Cost, still_wanted: Size) -> Size {
  spec wanted = count_below((old plan)[1..], last_rank) + still_wanted
  proved require 0 < rows.size == plan.size and can_merge(rows, plan)
  proved require wanted <= count_below(plan[1..], last_rank + 1)
  claim never panics
  claim terminates
  claim 1 <= result <= rows.size and wanted <= rows.size - result <= wanted + 2
  claim are_in_order(rows[..result])
  claim same_totals(rows[..result], old rows) and summarizes(rows[..result], old rows)
  claim is_merged_up_to(rows[..result], old rows, old plan, last_rank)

  var kept = 0, short_by: Int = still_wanted
  spec var pass = Pass { rows, plan, last_rank, still_wanted, short_by }
  for at in 0..rows.size {
    // The kept rows stand for those taken so far, with every complete parent that's due merged.
    invariant pass.is_of(old rows, old plan, last_rank, still_wanted) and pass.is_valid()
    invariant pass.is_held_in(rows, plan, kept, at, short_by) and pass.all_due_reach(at)

    rows[kept] = rows[at]
    plan[kept] = plan[at]
    kept += 1
    proof row_is_taken(pass)
    spec pass = pass.with_next_row()

    // The newest row may complete a parent, which may then complete its own.
    while kept > 1 {
      invariant pass.is_of(old rows, old plan, last_rank, still_wanted) and pass.is_valid()
      invariant pass.is_held_in(rows, plan, kept, at + 1, short_by) and pass.all_due_reach(at)
      invariant kept >= 1
      decreases kept

      rank = plan[kept - 1]
      if not is_due(rank, last_rank, short_by) { break }

      parent = key.parent(rows[kept - 2].key, rows[kept - 1].key)
      if at + 1 < rows.size and key.covers(parent, rows[at + 1].key) { break }

      first = first_inside(rows[..kept], parent)
      prove pass.can_merge_from(first)
      proof merge_fits(pass, first)
      prove rows[first..kept] == pass.kept[first..]
      merged = Row { key: parent, tally: total_of(rows[first..kept]) }
      proof parent_is_merged(pass, first, merged)
      spec pass = pass.with_merge(first, merged)
      rows[first] = merged
      if rank == last_rank { short_by -= kept - 1 - first }
      kept = first + 1
    }

    proof nothing_more_is_ready(pass)
  }

  proof pass_ends(pass)
  proof pass_follows_plan(pass)
  kept
}

spec fn is_merged_up_to(after: [Row], before: [Row], plan: [Cost], last_rank: Cost) -> Bool {
  plan.size == before.size and every border in 1..before.size {
    if is_covered(parent_at(before, border), after) {
      plan[border] <= last_rank
    } else {
      plan[border] >= last_rank
    }
  }
}

fn is_due(rank: Cost, last_rank: Cost, short_by: Int) -> Bool {
  rank < last_rank or (rank == last_rank and short_by > 0)
}

// Returns where a parent's rows begin, if they run to the end of the list.
fn first_inside(rows: [Row], parent: Key) -> Size {
  claim never panics
  claim terminates
  claim is_first_inside(result, rows, parent)

  var first = rows.size
  while first > 0 and key.covers(parent, rows[first - 1].key) { first -= 1 }

  first
}

fn total_of(rows: [Row]) -> Tally {
  proved require not rows.is_empty() and count_in(rows) <= max_readings
  claim never panics
  claim is_total_of(result, rows)

  var total = rows[0].tally
  for at in 1..rows.size {
    invariant is_total_of(total, rows[..at])

    total = total.plus(rows[at].tally)
  }

  total
}
