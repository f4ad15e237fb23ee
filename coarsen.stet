// Merges squares, with the same result as making the best available merge again and again.
//
// A parent is any square that has rows in two or more of its quarters. It can be merged once each
// quarter has at most one row, and then it frees all but one of them. There's no tree or priority
// queue to keep up between readings. With the rows in Z order, it takes three sweeps:
//
// 1. Rank every parent by the costliest merge that it needs, and rule out those above the limit.
// 2. Find the lowest rank that frees enough rows.
// 3. Merge every parent below that rank, and as many at that rank as it takes.
//
// The limit is the highest level that a merge may reach. If merging everything within it frees too
// few rows, it rises and the sweeps start again. The old ranks won't do then, since they include
// the costs of merges that have now been made.

part proofs/coarsen, proofs/limit

import ./key { Key, Level }
import ./merge_order { Round, merges_in_order }
import ./proofs/borders { parent_at, spans }
import ./proofs/summaries
import ./ranking { Cost, is_rank_for, max_cost, ranks_rise_outward }
import ./row {
  Row, are_in_order, count_in, have_level_at_most, inside, is_covered, is_total_of, same_totals,
  summarizes,
}
import ./tally { Signal, Tally, max_readings }
import ./version_1

// The rank of a parent that's above the limit.
const unavailable: Cost = u32.max_value()

// Merges until at least `wanted` rows have been freed, and returns how many are left. Those are at
// the front. It raises the limit whenever no merge is left within it.
pub fn free_rows(
  edit rows: [Row],
  wanted: Size,
  edit limit: Level,
  weak_below: Signal,
  edit scratch: [u32],
) -> Size {
  spec round = Round { rows: old rows, limit: old limit, target: rows.size - wanted, weak_below }
  require 1 <= wanted < rows.size <= scratch.size
  proved require are_in_order(rows) and count_in(rows) <= max_readings
  proved require have_level_at_most(rows, limit)
  claim never panics
  claim terminates

  // The last merge can free up to three rows.
  claim 1 <= result and wanted <= rows.size - result <= wanted + 2
  claim are_in_order(rows[..result]) and have_level_at_most(rows[..result], limit)
  claim same_totals(rows[..result], old rows) and summarizes(rows[..result], old rows)
  claim round.may_end_with(rows[..result], limit)
  claim version_1.still_fits(rows[..result], old rows)

  target = rows.size - wanted
  var kept: Size = rows.size
  while kept > target {
    // A pass that falls short leaves no merge within the limit, so each later one raises it.
    invariant has_got_to(round, rows[..kept], limit)
    decreases kept

    spec before = rows[..kept]
    spec earlier_limit = limit
    limit = limit_with_a_merge(rows[..kept], limit)
    kept = merge_within(edit rows[..kept], kept - target, limit, weak_below, edit scratch)
    proof round_goes_on(round, before, earlier_limit, rows[..kept], limit)
    proof version_1.passes_chain(rows[..kept], before, old rows)
  }

  kept
}

// Returns the lowest limit, from this one up, that has a parent within it.
fn limit_with_a_merge(rows: [Row], limit: Level) -> Level {
  proved require rows.size > 1
  claim never panics
  claim not borders.are_above(rows, result)
  claim result == limit or (result > limit and borders.are_above(rows, result - 1))

  var lowest = parent_level(rows, 1)
  for border in 2..rows.size {
    if lowest <= limit { break }
    lowest = min(lowest, parent_level(rows, border))
  }

  max(lowest, limit)
}

// Returns the level of the parent of a row and the one before it.
fn parent_level(rows: [Row], border: Size) -> Level {
  proved require 0 < border < rows.size
  claim result == key.level(parent_at(rows, border))

  key.common_level(rows[border - 1].key, rows[border].key)
}

// Merges until `wanted` rows have been freed or no merge is available, and returns how many are
// left.
fn merge_within(
  edit rows: [Row],
  wanted: Size,
  limit: Level,
  weak_below: Signal,
  edit scratch: [u32],
) -> Size {
  proved require 1 <= wanted < rows.size <= scratch.size
  proved require are_in_order(rows) and count_in(rows) <= max_readings
  proved require have_level_at_most(rows, limit) and not borders.are_above(rows, limit)
  claim never panics
  claim terminates
  claim 1 <= result < rows.size and rows.size - result <= wanted + 2
  claim rows.size - result >= wanted or borders.are_above(rows[..result], limit)
  claim are_in_order(rows[..result]) and have_level_at_most(rows[..result], limit)
  claim same_totals(rows[..result], old rows)
  claim merges_in_order(rows[..result], old rows, limit, weak_below)
  claim version_1.still_fits(rows[..result], old rows)

  edit plan = scratch[..rows.size]
  rank_within(rows, limit, weak_below, edit plan)
  spec ranks = plan
  (last_rank, still_wanted) = where_to_stop(plan[1..], wanted)
  kept = merge_up_to(edit rows, edit plan, last_rank, still_wanted)
  proof plan_is_followed(rows[..kept], old rows, ranks, last_rank, limit, weak_below)
  proof merges_keep_version_1(rows[..kept], old rows)
  kept
}

fn rank_within(rows: [Row], limit: Level, weak_below: Signal, edit plan: [Cost]) {
  proved require plan.size == rows.size > 0
  proved require are_in_order(rows) and count_in(rows) <= max_readings
  claim never panics
  claim terminates
  claim ranks_rise_outward(rows, plan) and is_ranked_within(rows, plan, limit, weak_below)

  ranking.rank_parents(rows, weak_below, edit plan)

  // No parent is above the top level, so a map with no limit is spared a sweep.
  if limit == key.top_level { return }

  spec ranked = plan
  for border in 1..rows.size {
    plan[border] = if parent_level(rows, border) > limit { unavailable } else { plan[border] }
  }

  proof ranks_still_rise(rows, ranked, plan, limit)
}

// Returns the last rank to merge, and how many rows the parents at that rank have to free. If the
// available merges free too few, it's a rank just above them all.
fn where_to_stop(ranks: [Cost], wanted: Size) -> (Cost, Size) {
  spec available = count_below(ranks, max_cost + 1)
  proved require 1 <= wanted <= ranks.size <= max_readings
  claim never panics
  claim terminates
  claim if available < wanted { result.0 == max_cost + 1 } else { result.0 <= max_cost }
  claim count_below(ranks, result.0) + result.1
    == min(wanted, available)
    <= count_below(ranks, result.0 + 1)

  if freed_below(ranks, max_cost + 1) < wanted { return (max_cost + 1, 0) }
  last_rank = lowest_rank_that_frees(ranks, wanted)
  (last_rank, wanted - freed_below(ranks, last_rank))
}

fn lowest_rank_that_frees(ranks: [Cost], wanted: Size) -> Cost {
  proved require 1 <= wanted <= ranks.size <= max_readings
  proved require wanted <= count_below(ranks, max_cost + 1)
  claim never panics
  claim terminates
  claim result <= max_cost
  claim count_below(ranks, result) < wanted <= count_below(ranks, result + 1)

  var low: Cost = 0, high = max_cost
  while low < high {
    middle = (low + high) / 2
    if freed_below(ranks, middle + 1) >= wanted { high = middle } else { low = middle + 1 }
  }

  low
}

// Returns how many rows would be freed by merging every parent that's ranked below the cutoff.
simd fn freed_below(ranks: [Cost], cutoff: Cost) -> Size {
  claim if ranks.size <= max_readings { result == count_below(ranks, cutoff) }

  var freed: u32 = 0
  for rank in ranks { freed = freed +% u32(rank < cutoff) }

  freed
}

spec fn count_below(ranks: [Cost], cutoff: Int) -> Int { ranks.count(rank => rank < cutoff) }

// Parents at last_rank are merged only until they've freed `still_wanted` rows.
fn merge_up_to(edit rows: [Row], edit plan: [Cost], last_rank: Cost, still_wanted: Size) -> Size {
  spec wanted = count_below((old plan)[1..], last_rank) + still_wanted
  proved require 0 < rows.size == plan.size and can_merge(rows, plan)
  proved require wanted <= count_below(plan[1..], last_rank + 1)
  claim never panics
  claim terminates
  claim 1 <= result <= rows.size and wanted <= rows.size - result <= wanted + 2
  claim are_in_order(rows[..result])
  claim same_totals(rows[..result], old rows) and summarizes(rows[..result], old rows)
  claim is_merged_up_to(rows[..result], old rows, old plan, last_rank)
  claim has_no_new_parents(rows[..result], old rows)

  var kept = 0, short_by: Int = still_wanted
  spec var pass = Pass { rows, plan, last_rank, still_wanted, short_by }
  for at in 0..rows.size {
    // The kept rows stand for those taken so far, with every complete parent that's due merged.
    invariant pass.is_of(old rows, old plan, last_rank, still_wanted) and pass.is_valid()
    invariant pass.is_held_in(rows, plan, kept, at, short_by) and pass.all_due_reach(at)

    rows[kept] = rows[at]
    plan[kept] = plan[at]
    kept += 1
    proof row_is_taken(pass)
    spec pass = pass.with_next_row()

    // The newest row may complete a parent, which may then complete its own.
    while kept > 1 {
      invariant pass.is_of(old rows, old plan, last_rank, still_wanted) and pass.is_valid()
      invariant pass.is_held_in(rows, plan, kept, at + 1, short_by) and pass.all_due_reach(at)
      invariant kept >= 1
      decreases kept

      rank = plan[kept - 1]
      if not is_due(rank, last_rank, short_by) { break }

      parent = key.parent(rows[kept - 2].key, rows[kept - 1].key)
      if at + 1 < rows.size and key.covers(parent, rows[at + 1].key) { break }

      first = first_inside(rows[..kept], parent)
      prove pass.can_merge_from(first)
      proof merge_fits(pass, first)
      prove rows[first..kept] == pass.kept[first..]
      merged = Row { key: parent, tally: total_of(rows[first..kept]) }
      proof parent_is_merged(pass, first, merged)
      spec pass = pass.with_merge(first, merged)
      rows[first] = merged
      if rank == last_rank { short_by -= kept - 1 - first }
      kept = first + 1
    }

    proof nothing_more_is_ready(pass)
  }

  proof pass_ends(pass)
  proof pass_follows_plan(pass)
  proof pass_adds_no_parents(pass)
  kept
}

spec fn is_merged_up_to(after: [Row], before: [Row], plan: [Cost], last_rank: Cost) -> Bool {
  plan.size == before.size and every border in 1..before.size {
    if is_covered(parent_at(before, border), after) {
      plan[border] <= last_rank
    } else {
      plan[border] >= last_rank
    }
  }
}

// Each row was a row or a parent before, and each parent was a parent before.
spec fn has_no_new_parents(after: [Row], before: [Row]) -> Bool {
  opaque

  (every row in after { is_row_or_parent(row.key, before) })
    and every border in 1..after.size { has_border(parent_at(after, border), before) }
}

spec fn is_ranked_within(rows: [Row], plan: [Cost], limit: Int, weak_below: Signal) -> Bool {
  plan.size == rows.size and every border in 1..rows.size {
    if key.level(parent_at(rows, border)) > limit {
      plan[border] == unavailable
    } else {
      is_rank_for(plan[border], borders.disagreement_at(rows, border, weak_below))
    }
  }
}

fn is_due(rank: Cost, last_rank: Cost, short_by: Int) -> Bool {
  rank < last_rank or (rank == last_rank and short_by > 0)
}

// Returns where a parent's rows begin, if they run to the end of the list.
fn first_inside(rows: [Row], parent: Key) -> Size {
  claim never panics
  claim terminates
  claim is_first_inside(result, rows, parent)

  var first = rows.size
  while first > 0 and key.covers(parent, rows[first - 1].key) { first -= 1 }

  first
}

fn total_of(rows: [Row]) -> Tally {
  proved require not rows.is_empty() and count_in(rows) <= max_readings
  claim never panics
  claim is_total_of(result, rows)

  var total = rows[0].tally
  for at in 1..rows.size {
    invariant is_total_of(total, rows[..at])

    total = total.plus(rows[at].tally)
  }

  total
}
