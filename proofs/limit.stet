// Why `free_rows` keeps within the limit, and raises it only when it has to.

part of coarsen

// Whether the parents above the limit have been ruled out, at the borders before `to`.
spec fn is_ruled_out(rows: [Row], before: [Cost], after: [Cost], limit: Int, to: Int) -> Bool {
  rows.size == before.size == after.size and every border in 1..rows.size {
    is_above = border < to and key.level(parent_at(rows, border)) > limit
    after[border] == if is_above { unavailable } else { before[border] }
  }
}

// A parent that holds one above the limit is above it too.
proof fn ranks_still_rise(rows: [Row], before: [Cost], after: [Cost], limit: Int) {
  require ranks_rise_outward(rows, before), is_ruled_out(rows, before, after, limit, rows.size)
  claim ranks_rise_outward(rows, after)

  prove every outer in 1..rows.size {
    every inner in 1..rows.size {
      if key.holds(parent_at(rows, outer), parent_at(rows, inner)) { after[inner] <= after[outer] }
    }
  } by {
    key.nested_or_apart(parent_at(rows, outer), parent_at(rows, inner))
  }
}

proof fn plan_is_followed(
  after: [Row],
  before: [Row],
  plan: [Cost],
  last_rank: Cost,
  limit: Int,
  weak_below: Signal,
) {
  require are_in_order(before), are_in_order(after)
  require have_level_at_most(before, limit), summarizes(after, before)
  require is_ranked_within(before, plan, limit, weak_below), last_rank < unavailable
  require is_merged_up_to(after, before, plan, last_rank), has_no_new_parents(after, before)

  claim have_level_at_most(after, limit) by {
    // A new row is a parent that was merged, so it hadn't been ruled out.
    prove every row in after { key.level(row.key) <= limit } by {
      unfold is_row_or_parent(row.key, before)
    }
  }

  claim if last_rank > max_cost { borders.are_above(after, limit) } by {
    // A parent that's left wasn't merged, so it must have been ruled out.
    prove every border in 1..after.size { key.level(parent_at(after, border)) > limit } by {
      parent_is_uncovered(after, border)
    }
  }

  claim merges_in_order(after, before, limit, weak_below) by {
    merge_order.best_first_from_borders(after, before, limit, weak_below)
    merge_order.best_first_crosses_last(after, before, limit, weak_below)
  }
}

proof fn parent_is_uncovered(rows: [Row], border: Int) {
  require are_in_order(rows), 0 < border < rows.size
  claim not is_covered(parent_at(rows, border), rows)

  borders.border_facts(rows, border)
}

// Between passes, a round either hasn't started, or has finished, or has no merge left.
spec fn has_got_to(round: Round, rows: [Row], limit: Int) -> Bool {
  opaque

  claim if result and rows.size < round.rows.size {
    summarizes(rows, round.rows) and round.may_end_with(rows, limit)
  }

  if rows.size >= round.rows.size { return rows == round.rows and limit == round.limit }
  summarizes(rows, round.rows)
    and round.may_end_with(rows, limit)
    and (rows.size <= round.target or borders.are_above(rows, limit))
}

proof fn round_goes_on(round: Round, before: [Row], earlier_limit: Int, after: [Row], limit: Int) {
  require are_in_order(round.rows), are_in_order(before), are_in_order(after)
  require has_got_to(round, before, earlier_limit), have_level_at_most(before, earlier_limit)
  require before.size > max(round.target, after.size), not borders.are_above(before, limit)
  require limit == earlier_limit or (limit > earlier_limit and borders.are_above(before, limit - 1))
  require merges_in_order(after, before, limit, round.weak_below)
  require after.size <= round.target or borders.are_above(after, limit)
  claim has_got_to(round, after, limit)

  if before.size >= round.rows.size { summaries.rows_summarize_themselves(before) }
  summaries.summaries_chain(after, before, round.rows)

  // The rows before this pass are where the round was stuck. A user's release runs out of search
  // unless that's spelled out.
  if limit > earlier_limit {
    unfold has_got_to(round, before, earlier_limit)
    merge_order.no_merge_from_borders(before, limit - 1)
    prove round.is_stuck_at(before, limit - 1)
    merge_order.rise_is_allowed(round, before, after, limit)
  }
}
