// From the order of the borders that a round merges, to the rules about any two squares.

part of merge_order

pub proof fn best_first_from_borders(after: [Row], before: [Row], limit: Int, weak_below: Signal) {
  require are_in_order(before)
  require every merged in 1..before.size {
    every better in 1..before.size {
      if is_covered(parent_at(before, merged), after)
          and key.level(parent_at(before, better)) <= limit
          and borders.disagreement_at(before, better, weak_below)
            < borders.disagreement_at(before, merged, weak_below) {
        is_covered(parent_at(before, better), after)
      }
    }
  }

  claim merges_best_first(after, before, limit, weak_below)

  prove every square: Key {
    if is_parent(square, before) {
      any border in 1..before.size { parent_at(before, border) == square }
    }
  } by {
    parent_has_border(square, before)
  }

  prove every border in 1..before.size {
    borders.disagreement_at(before, border, weak_below)
      == disagreement(inside(before, parent_at(before, border)), weak_below)
  }
}

proof fn parent_has_border(square: Key, rows: [Row]) {
  require are_in_order(rows), is_parent(square, rows)
  claim any border in 1..rows.size { parent_at(rows, border) == square }

  prove every j in 0..rows.size {
    every i in 0..j {
      any border in 1..rows.size {
        parent_at(rows, border) == key.parent(rows[i].key, rows[j].key)
      }
    }
  } by {
    borders.pair_has_border(rows, i, j)
  }
}

pub proof fn no_merge_from_borders(rows: [Row], limit: Int) {
  require are_in_order(rows), borders.are_above(rows, limit)
  claim has_no_merge(rows, limit)

  prove every square: Key {
    if is_parent(square, rows) { key.level(square) > limit }
  } by {
    parent_has_border(square, rows)
  }
}

pub proof fn rise_is_allowed(round: Round, stuck: [Row], after: [Row], limit: Int) {
  require limit > round.limit, round.is_stuck_at(stuck, limit - 1)
  require merges_in_order(after, stuck, limit, round.weak_below)
  claim round.may_end_with(after, limit)

  partway = Partway { rows: stuck }
  prove round.is_stuck_at(partway.rows, limit - 1)  // This is the value that the `any` asks for.
}

pub proof fn round_ignores_order(sorted: Round, rows: [Row], after: [Row], limit: Int) {
  spec round = Round { ..sorted, rows }

  require is_permutation(sorted.rows, rows), are_apart(rows), sorted.may_end_with(after, limit)

  claim round.may_end_with(after, limit)

  if limit == round.limit {
    summaries.order_is_ignored(after, sorted.rows, rows)
    order_is_ignored(after, sorted.rows, rows, limit, round.weak_below)
    best_first_crosses_last(after, rows, limit, round.weak_below)
  } else {
    // The round gets stuck with the same squares, whatever order it started in.
    prove every stuck: Partway {
      if sorted.is_stuck_at(stuck.rows, limit - 1) { round.is_stuck_at(stuck.rows, limit - 1) }
    } by {
      // Only the totals depend on the rows that it started with.
      summaries.order_is_ignored(stuck.rows, sorted.rows, rows)
    }
  }
}

proof fn order_is_ignored(
  after: [Row],
  sorted: [Row],
  before: [Row],
  limit: Int,
  weak_below: Signal,
) {
  require is_permutation(sorted, before), merges_best_first(after, sorted, limit, weak_below)
  claim merges_best_first(after, before, limit, weak_below)

  prove every square: Key {
    if is_parent(square, before) { is_parent(square, sorted) }
  }

  prove every square: Key {
    disagreement(inside(sorted, square), weak_below)
      == disagreement(inside(before, square), weak_below)
  } by {
    row.totals_ignore_order(inside(sorted, square), inside(before, square))
  }
}

pub proof fn best_first_crosses_last(after: [Row], before: [Row], limit: Int, weak_below: Signal) {
  require are_apart(before), merges_best_first(after, before, limit, weak_below)
  claim crosses_last(after, before, limit, weak_below)

  if after.first_where(row => has_both_sides(inside(before, row.key), weak_below)) is some(mixed) {
    mixed_parent_exists(mixed.key, before, weak_below)
    prove every square: Key {
      if key.holds(mixed.key, square) { is_covered(square, after) }
    }

    prove every square: Key {
      has_both_sides(inside(before, square), weak_below)
        == (disagreement(inside(before, square), weak_below) >= row.across_threshold)
    } by {
      both_sides_disagree_most(inside(before, square), weak_below)
    }
  }
}

proof fn both_sides_disagree_most(rows: [Row], weak_below: Signal) {
  claim has_both_sides(rows, weak_below) == (disagreement(rows, weak_below) >= row.across_threshold)
}

proof fn mixed_parent_exists(outer: Key, rows: [Row], weak_below: Signal) {
  require are_apart(rows), has_both_sides(inside(rows, outer), weak_below)
  claim any square: Key {
    key.holds(outer, square)
      and is_parent(square, rows)
      and has_both_sides(inside(rows, square), weak_below)
  }

  unfold has_both_sides(inside(rows, outer), weak_below)
  if rows.first_where(row => key.holds(outer, row.key) and row.tally.is_weak(weak_below))
      is some(weak) {
    if rows.first_where(row => key.holds(outer, row.key) and not row.tally.is_weak(weak_below))
        is some(good) {
      prove key.are_apart(weak.key, good.key)
      (a, b) = if key.is_before(weak.key, good.key) {
        (weak.key, good.key)
      } else {
        (good.key, weak.key)
      }

      key.parent_is_smallest(a, b, outer)
      prove is_parent(key.parent(a, b), rows)
      prove has_both_sides(inside(rows, key.parent(a, b)), weak_below)
    }
  }
}
