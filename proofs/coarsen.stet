// Why `merge_up_to` is right: what's true partway through its pass, and a lemma for each move.

part of coarsen

spec fn can_merge(rows: [Row], plan: [Cost]) -> Bool {
  opaque

  claim if result { plan.size == rows.size }

  are_in_order(rows) and count_in(rows) <= max_readings and ranks_rise_outward(rows, plan)
}

spec fn is_first_inside(first: Int, rows: [Row], parent: Key) -> Bool {
  0 <= first <= rows.size
    and (every at in first..rows.size { key.holds(parent, rows[at].key) })
    and (first == 0 or not key.holds(parent, rows[first - 1].key))
}

spec fn has_border(square: Key, rows: [Row]) -> Bool {
  opaque

  any border in 1..rows.size { parent_at(rows, border) == square }
}

spec fn is_row_or_parent(square: Key, rows: [Row]) -> Bool {
  opaque

  has_border(square, rows) or any row in rows { row.key == square }
}

// Whether a row is what merging rows[from..to] should give.
spec fn stands_for(merged: Row, rows: [Row], from: Int, to: Int) -> Bool {
  opaque

  claim if result { 0 <= from < to <= rows.size }

  spans(merged.key, rows, from, to) and is_total_of(merged.tally, rows[from..to])
}

// The first four fields are what the pass was given. Kept row n stands for the given rows from
// starts[n] to starts[n + 1], and has the rank of the border at which it begins.
spec data Pass {
  rows: List<Row>,
  plan: List<Cost>,
  last_rank: Cost,
  still_wanted: Int,
  short_by: Int,
  kept: List<Row> = [],
  ranks: List<Cost> = [],
  starts: List<Int> = [0],
  taken: Int = 0,
}

spec fn Pass.is_of(self, rows: [Row], plan: [Cost], last_rank: Cost, still_wanted: Int) -> Bool {
  @rows == rows and @plan == plan and @last_rank == last_rank and @still_wanted == still_wanted
}

// The code works in place, with the kept rows in front of those that it hasn't yet taken.
spec fn Pass.is_held_in(
  self,
  rows: [Row],
  plan: [Cost],
  kept: Int,
  taken: Int,
  short_by: Int,
) -> Bool {
  0 <= kept <= taken <= rows.size
    and rows.size == plan.size == @rows.size == @plan.size
    and @taken == taken
    and @short_by == short_by
    and @kept == rows[..kept]
    and @ranks == plan[..kept]
    and every at in taken..rows.size { rows[at] == @rows[at] and plan[at] == @plan[at] }
}

spec fn Pass.has_sizes(self) -> Bool {
  @kept.size == @ranks.size == @starts.size - 1
    and @kept.size <= @taken <= @rows.size == @plan.size
    and @starts[0] == 0
    and @starts[@kept.size] == @taken
}

spec fn Pass.has_right_rows(self) -> Bool {
  opaque

  claim if result { @has_sizes() }

  @has_sizes()
    and are_in_order(@rows)
    and (every j in 0..@starts.size {
      every i in 0..j { @starts[i] < @starts[j] }
    })
    and every at, row in @kept { stands_for(row, @rows, @starts[at], @starts[at + 1]) }
}

spec fn Pass.has_right_ranks(self) -> Bool {
  opaque

  @has_sizes() and every at, rank in @ranks {
    0 <= @starts[at] < @starts[at + 1] <= @plan.size
      and rank == @plan[@starts[at]]
      and every border in @starts[at] + 1..@starts[at + 1] { @plan[border] <= @last_rank }
  }
}

// How many of the borders that are ranked below a cutoff have been merged away.
spec fn Pass.freed(self, cutoff: Int) -> Int {
  require 0 <= @taken <= @plan.size

  count_below(@plan[..@taken], cutoff) - count_below(@ranks, cutoff)
}

spec fn Pass.has_right_counts(self) -> Bool {
  opaque

  @has_sizes()
    and @freed(@last_rank + 1) == @taken - @kept.size
    and @freed(@last_rank + 1) - @freed(@last_rank) == @still_wanted - @short_by
}

spec fn Pass.has_right_keys(self) -> Bool {
  opaque

  every row in @kept { is_row_or_parent(row.key, @rows) }
}

spec fn Pass.is_valid(self) -> Bool {
  can_merge(@rows, @plan)
    and @has_right_rows()
    and @has_right_keys()
    and @has_right_ranks()
    and @has_right_counts()
    and @short_by >= -2
}

spec fn Pass.is_due(self, rank: Cost) -> Bool {
  rank < @last_rank or (rank == @last_rank and @short_by > 0)
}

spec fn Pass.reaches(self, border: Int, at: Int) -> Bool {
  0 < border < @rows.size
    and 0 <= at < @rows.size
    and key.holds(parent_at(@rows, border), @rows[at].key)
}

// A parent that's due is only left unmerged while it has more rows to come.
spec fn Pass.all_due_reach(self, row: Int) -> Bool {
  opaque

  @has_sizes() and every at in 1..@kept.size {
    if @is_due(@ranks[at]) { @reaches(@starts[at], row) }
  }
}

spec fn Pass.last_parent(self) -> Key {
  require @kept.size > 1

  key.parent(@kept[@kept.size - 2].key, @kept[@kept.size - 1].key)
}

spec fn Pass.is_ready(self) -> Bool {
  @has_sizes()
    and @kept.size > 1
    and @is_due(@ranks[@kept.size - 1])
    and (@taken == @rows.size or not key.holds(@last_parent(), @rows[@taken].key))
}

spec fn Pass.can_merge_from(self, first: Int) -> Bool {
  @is_valid()
    and @all_due_reach(@taken - 1)
    and @is_ready()
    and is_first_inside(first, @kept, @last_parent())
}

spec fn Pass.with_next_row(self) -> Pass {
  require 0 <= @taken < @rows.size == @plan.size

  Pass {
    ..self,
    kept: @kept + [@rows[@taken]],
    ranks: @ranks + [@plan[@taken]],
    starts: @starts + [@taken + 1],
    taken: @taken + 1,
  }
}

spec fn Pass.with_merge(self, first: Int, merged: Row) -> Pass {
  require @has_sizes(), 0 <= first < @kept.size

  last = @kept.size - 1
  Pass {
    ..self,
    short_by: if @ranks[last] == @last_rank { @short_by - (last - first) } else { @short_by },
    kept: @kept[..first] + [merged],
    ranks: @ranks[..first + 1],
    starts: @starts[..first + 1] + [@taken],
  }
}

proof fn row_is_taken(pass: Pass) {
  spec next = pass.with_next_row()

  require pass.is_valid(), pass.taken < pass.rows.size, pass.all_due_reach(pass.taken)

  claim next.is_valid() and next.all_due_reach(pass.taken)

  prove is_row_or_parent(pass.rows[pass.taken].key, pass.rows)
}

// Merging doesn't change which parent a remaining border belongs to.
proof fn border_is_kept(pass: Pass, at: Int) {
  spec left = pass.kept[at - 1].key
  spec right = pass.kept[at].key
  spec border = pass.starts[at]

  require pass.has_right_rows(), 0 < at < pass.kept.size

  claim 0 < border < pass.taken and key.is_before(left, right)
  claim key.parent(left, right) == parent_at(pass.rows, border)
  claim key.holds(left, pass.rows[border - 1].key) and key.holds(right, pass.rows[border].key)

  rows = pass.rows
  borders.spans_meet(left, right, rows, border)
}

proof fn kept_totals(pass: Pass, from: Int, to: Int) {
  require pass.has_right_rows(), 0 <= from <= to <= pass.kept.size
  decreases to
  claim 0 <= pass.starts[from] <= pass.starts[to] <= pass.taken
  claim same_totals(pass.kept[from..to], pass.rows[pass.starts[from]..pass.starts[to]])

  unfold pass.has_right_rows()
  if from == to { return }
  kept_totals(pass, from, to - 1)
  (start, middle, end) = (pass.starts[from], pass.starts[to - 1], pass.starts[to])
  unfold stands_for(pass.kept[to - 1], pass.rows, middle, end)
  row.total_of_one(pass.kept, to - 1)
  row.same_totals_join(
    pass.kept[from..to - 1],
    pass.rows[start..middle],
    pass.kept[to - 1..to],
    pass.rows[middle..end],
  )
}

// Which kept row stands for a given row.
spec fn owner(starts: [Int], row: Int) -> Int {
  opaque

  require starts.size > 0, starts[0] <= row < starts[starts.size - 1]
  claim 0 <= result < starts.size - 1 and starts[result] <= row < starts[result + 1]

  if starts[starts.size - 2] <= row {
    starts.size - 2
  } else {
    owner(starts[..starts.size - 1], row)
  }
}

proof fn owner_holds(pass: Pass, row: Int) {
  spec at = owner(pass.starts, row)

  require pass.has_right_rows(), 0 <= row < pass.taken

  claim key.holds(pass.kept[at].key, pass.rows[row].key)
}

proof fn kept_are_in_order(pass: Pass) {
  require pass.has_right_rows()
  claim are_in_order(pass.kept)

  prove every at in 1..pass.kept.size {
    key.is_before(pass.kept[at - 1].key, pass.kept[at].key)
  } by {
    border_is_kept(pass, at)
  }

  row.order_from_neighbors(pass.kept)
}

// Any parent that's due holds the last two rows, so it's ranked no lower than their parent.
proof fn due_holds_last_parent(pass: Pass, at: Int) {
  spec last = pass.kept.size - 1

  require pass.is_valid(),
    pass.all_due_reach(pass.taken - 1),
    0 < at <= last,
    pass.is_due(pass.ranks[at])

  claim 0 < pass.starts[at] < pass.taken
  claim key.holds(parent_at(pass.rows, pass.starts[at]), pass.last_parent())
  claim pass.ranks[last] <= pass.ranks[at]

  border_is_kept(pass, last)
  outer = parent_at(pass.rows, pass.starts[at])

  prove key.holds(outer, pass.last_parent()) by {
    borders.holds_later_border(pass.rows, pass.starts[at], pass.starts[last], pass.taken - 1)
  }

  kept_ranks_rise(pass, last, at)
}

proof fn kept_ranks_rise(pass: Pass, inner: Int, outer: Int) {
  require pass.is_valid(), 0 < inner < pass.kept.size, 0 < outer < pass.kept.size
  require 0 < pass.starts[inner] < pass.taken, 0 < pass.starts[outer] < pass.taken
  require key.holds(
    parent_at(pass.rows, pass.starts[outer]),
    parent_at(pass.rows, pass.starts[inner]),
  )
  claim pass.ranks[inner] <= pass.ranks[outer]
}

proof fn nothing_more_is_ready(pass: Pass) {
  require pass.is_valid(), pass.all_due_reach(pass.taken - 1), not pass.is_ready()
  claim pass.all_due_reach(pass.taken)

  prove every at in 1..pass.kept.size {
    if pass.is_due(pass.ranks[at]) { pass.reaches(pass.starts[at], pass.taken) }
  } by {
    due_holds_last_parent(pass, at)
  }
}

// All the merges inside a parent are made before its own.
proof fn border_is_the_parents(pass: Pass, first: Int, at: Int) {
  require pass.can_merge_from(first), first < at < pass.kept.size
  claim pass.ranks[at] == pass.ranks[pass.kept.size - 1]
  claim borders.level_at(pass.kept, at) == key.level(pass.last_parent())

  border_is_kept(pass, at)
  border_is_kept(pass, pass.kept.size - 1)
  key.parent_is_smallest(pass.kept[at - 1].key, pass.kept[at].key, pass.last_parent())
  kept_ranks_rise(pass, at, pass.kept.size - 1)
  due_holds_last_parent(pass, at)
}

proof fn merge_fits(pass: Pass, first: Int) {
  require pass.can_merge_from(first)
  claim 2 <= pass.kept.size - first <= 4
  claim count_in(pass.kept[first..]) <= max_readings

  border_is_kept(pass, pass.kept.size - 1)
  prove pass.kept.size - first <= 4 by {
    prove every at in first + 1..pass.kept.size {
      borders.level_at(pass.kept, at) == key.level(pass.last_parent())
    } by {
      border_is_the_parents(pass, first, at)
    }

    kept_are_in_order(pass)
    borders.at_most_four_quarters(pass.kept, first, key.level(pass.last_parent()))
  }

  kept_totals(pass, first, pass.kept.size)
  prove count_in(pass.rows[pass.starts[first]..pass.taken]) <= count_in(pass.rows)
  unfold can_merge(pass.rows, pass.plan)
}

proof fn parent_spans_its_rows(pass: Pass, first: Int) {
  require pass.has_right_rows(),
    pass.is_ready(),
    is_first_inside(first, pass.kept, pass.last_parent()),
    first < pass.kept.size
  claim spans(pass.last_parent(), pass.rows, pass.starts[first], pass.taken)

  parent = pass.last_parent()
  from = pass.starts[first]
  if first > 0 {
    prove from > 0 and from < pass.taken and key.is_before(pass.rows[from - 1].key, parent) by {
      border_is_kept(pass, first)
      key.nested_or_apart(parent, pass.kept[first - 1].key)
    }
  }

  prove 0 <= from < pass.taken
  prove every at in from..pass.taken { key.holds(parent, pass.rows[at].key) } by {
    owner_holds(pass, at)
  }

  if pass.taken < pass.rows.size {
    prove key.is_before(parent, pass.rows[pass.taken].key) by {
      prove key.holds(parent, pass.rows[pass.taken - 1].key)
      key.nested_or_apart(parent, pass.rows[pass.taken].key)
    }
  }
}

proof fn parent_is_merged(pass: Pass, first: Int, merged: Row) {
  spec next = pass.with_merge(first, merged)

  require pass.can_merge_from(first), first < pass.kept.size
  require merged.key == pass.last_parent(), is_total_of(merged.tally, pass.kept[first..])

  claim next.is_valid() and next.all_due_reach(pass.taken - 1)

  merge_fits(pass, first)
  merge_keeps_rows(pass, first, merged)
  merge_keeps_keys(pass, first, merged)
  prove every at in first + 1..pass.kept.size {
    pass.ranks[at] == pass.ranks[pass.kept.size - 1]
  } by {
    border_is_the_parents(pass, first, at)
  }

  merge_keeps_ranks(pass, first, merged, pass.ranks[pass.kept.size - 1])
}

proof fn merge_keeps_rows(pass: Pass, first: Int, merged: Row) {
  require pass.can_merge_from(first), first < pass.kept.size
  require merged.key == pass.last_parent(), is_total_of(merged.tally, pass.kept[first..])
  claim pass.with_merge(first, merged).has_right_rows()

  from = pass.starts[first]
  prove stands_for(merged, pass.rows, from, pass.taken) by {
    parent_spans_its_rows(pass, first)
    kept_totals(pass, first, pass.kept.size)
    row.total_is_shared(merged.tally, pass.kept[first..], pass.rows[from..pass.taken])
  }
}

proof fn merge_keeps_keys(pass: Pass, first: Int, merged: Row) {
  require pass.has_right_rows(), pass.has_right_keys(), 0 <= first < pass.kept.size - 1
  require merged.key == pass.last_parent()
  claim pass.with_merge(first, merged).has_right_keys()

  border_is_kept(pass, pass.kept.size - 1)
}

proof fn merge_keeps_ranks(pass: Pass, first: Int, merged: Row, rank: Cost) {
  spec next = pass.with_merge(first, merged)

  require pass.is_valid(), 0 <= first < pass.kept.size - 1, rank <= pass.last_rank
  require every at in first + 1..pass.kept.size { pass.ranks[at] == rank }

  claim next.has_right_ranks() and next.has_right_counts()

  prove next.has_right_counts() by {
    count_without_run(pass.ranks, first + 1, rank, pass.last_rank)
    count_without_run(pass.ranks, first + 1, rank, pass.last_rank + 1)
    unfold pass.has_right_counts()
    unfold next.has_right_counts()
  }

  unfold pass.has_right_ranks()
  prove every border in pass.starts[first] + 1..pass.taken {
    pass.plan[border] <= pass.last_rank
  } by {
    at = owner(pass.starts, border)
    prove at >= first by { unfold pass.has_right_rows() }
    prove pass.ranks[at] == pass.plan[pass.starts[at]]
  }

  unfold next.has_right_ranks()
}

proof fn count_without_run(ranks: [Cost], from: Int, rank: Cost, cutoff: Int) {
  require 0 <= from <= ranks.size, every at in from..ranks.size { ranks[at] == rank }
  claim count_below(ranks, cutoff) - count_below(ranks[..from], cutoff)
    == if rank < cutoff { ranks.size - from } else { 0 }
}

proof fn pass_ends(pass: Pass) {
  spec wanted = count_below(pass.plan[1..], pass.last_rank) + pass.still_wanted

  require pass.is_valid(), 0 < pass.taken == pass.rows.size, pass.all_due_reach(pass.taken)
  require wanted <= count_below(pass.plan[1..], pass.last_rank + 1)

  claim 1 <= pass.kept.size and wanted <= pass.rows.size - pass.kept.size <= wanted + 2 by {
    prove pass.ranks[0] == pass.plan[0]
    prove count_below(pass.ranks[1..], pass.last_rank) == 0
    prove pass.short_by <= 0 or count_below(pass.ranks[1..], pass.last_rank + 1) == 0
    unfold pass.has_right_counts()
  }

  claim are_in_order(pass.kept) by { kept_are_in_order(pass) }
  claim same_totals(pass.kept, pass.rows) by { kept_totals(pass, 0, pass.kept.size) }
  claim summarizes(pass.kept, pass.rows) by { kept_summarize(pass) }
}

proof fn kept_summarize(pass: Pass) {
  require pass.has_right_rows(), pass.taken == pass.rows.size
  claim summarizes(pass.kept, pass.rows)

  prove every at, part in pass.rows { is_covered(part.key, pass.kept) } by { owner_holds(pass, at) }
  prove every at, kept in pass.kept { is_total_of(kept.tally, inside(pass.rows, kept.key)) } by {
    borders.inside_a_span(kept.key, pass.rows, pass.starts[at], pass.starts[at + 1])
  }
}

proof fn pass_follows_plan(pass: Pass) {
  require pass.is_valid(), pass.taken == pass.rows.size, pass.all_due_reach(pass.taken)
  claim is_merged_up_to(pass.kept, pass.rows, pass.plan, pass.last_rank)

  prove every border in 1..pass.rows.size {
    if is_covered(parent_at(pass.rows, border), pass.kept) {
      pass.plan[border] <= pass.last_rank
    } else {
      pass.plan[border] >= pass.last_rank
    }
  } by {
    border_is_merged_or_kept(pass, border)
  }
}

proof fn border_is_merged_or_kept(pass: Pass, border: Int) {
  spec at = owner(pass.starts, border)

  require pass.has_right_rows(), 0 < border < pass.taken

  claim is_covered(parent_at(pass.rows, border), pass.kept) == (border != pass.starts[at])

  if border == pass.starts[at] {
    border_is_kept(pass, at)
    kept_are_in_order(pass)
  } else {
    borders.holds_inner_borders(pass.kept[at].key, pass.rows, pass.starts[at], pass.starts[at + 1])
  }
}

proof fn pass_adds_no_parents(pass: Pass) {
  require pass.has_right_rows(), pass.has_right_keys()
  claim has_no_new_parents(pass.kept, pass.rows)

  prove every at in 1..pass.kept.size { has_border(parent_at(pass.kept, at), pass.rows) } by {
    border_is_kept(pass, at)
  }
}

proof fn merges_keep_version_1(after: [Row], before: [Row]) {
  require are_in_order(before), summarizes(after, before), has_no_new_parents(after, before)
  claim version_1.still_fits(after, before)

  prove every merged in after {
    merged.tally.count >= 2 or version_1.is_single_in(merged.key, before)
  } by {
    merge_keeps_version_1(merged, before)
  }
}

proof fn merge_keeps_version_1(merged: Row, rows: [Row]) {
  require are_in_order(rows), is_row_or_parent(merged.key, rows)
  require is_total_of(merged.tally, inside(rows, merged.key))
  claim merged.tally.count >= 2 or version_1.is_single_in(merged.key, rows)

  if has_border(merged.key, rows) {
    prove every border in 1..rows.size {
      if parent_at(rows, border) == merged.key { merged.tally.count >= 2 }
    } by {
      version_1.has_readings_of(merged.key, rows, border - 1, border)
    }
  } else {
    version_1.same_key_has_no_fewer(merged, rows)
  }
}
