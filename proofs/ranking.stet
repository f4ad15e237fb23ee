// Why `rank_parents` is right: what's true partway through its sweep, and a lemma for each move.

part of ranking

spec fn can_rank(rows: [Row]) -> Bool {
  are_in_order(rows) and count_in(rows) <= tally.max_readings
}

spec fn Parent.can_take(self, quarter: Branch) -> Bool {
  @weak_quarters <= @quarters < 4
    and @branch.tally.count + quarter.tally.count <= tally.max_readings
}

spec fn is_one_of(border: Int, borders: [Size; 3]) -> Bool {
  border == borders[0] or border == borders[1] or border == borders[2]
}

spec fn has_new_rank(before: [Cost], after: [Cost], borders: [Size; 3], rank: Cost) -> Bool {
  after.size == before.size and every at in 0..after.size {
    after[at] == if is_one_of(at, borders) { rank } else { before[at] }
  }
}

// Whether a branch sums up its rows, which end before row `to`, and of which all or none may be
// weak.
spec fn sums_up(
  branch: Branch,
  rows: [Row],
  to: Int,
  seems_weak: Bool,
  seems_good: Bool,
  weak_below: Signal,
) -> Bool {
  if not (branch.first_row < to <= rows.size) { return false }
  weak_rows = weak_rows_in(rows[branch.first_row..to], weak_below)
  is_one_sided = branch.rank / 32 < across_threshold
  is_total_of(branch.tally, rows[branch.first_row..to])
    and branch.rank <= max_cost
    and (not is_one_sided or branch.rank / 32 <= branch.tally.spread())
    and (weak_rows == to - branch.first_row) == (is_one_sided and seems_weak)
    and (weak_rows == 0) == (is_one_sided and seems_good)
    and if branch.tally.is_weak(weak_below) { not seems_good } else { not seems_weak }
}

spec fn is_branch(branch: Branch, rows: [Row], to: Int, weak_below: Signal) -> Bool {
  opaque

  is_weak = branch.tally.is_weak(weak_below)
  sums_up(branch, rows, to, is_weak, not is_weak, weak_below)
}

spec fn has_quarters(parent: Parent, rows: [Row], to: Int, weak_below: Signal) -> Bool {
  opaque

  Parent { branch, quarters, weak_quarters, .. } = parent
  weak_quarters <= quarters
    and sums_up(branch, rows, to, weak_quarters == quarters, weak_quarters == 0, weak_below)
}

spec fn is_highest(branch: Branch, plan: [Cost], to: Int) -> Bool {
  to <= plan.size and every border in branch.first_row + 1..to { plan[border] <= branch.rank }
}

// An entry is 0 until its parent ends.
spec fn is_right_so_far(rows: [Row], plan: [Cost], weak_below: Signal) -> Bool {
  opaque

  plan.size == rows.size and every outer in 1..rows.size {
    if plan[outer] != 0 {
      is_rank_for(plan[outer], disagreement_at(rows, outer, weak_below))
        and every inner in 1..rows.size {
          if key.holds(parent_at(rows, outer), parent_at(rows, inner)) {
            0 < plan[inner] <= plan[outer]
          }
        }
    }
  }
}

// Whether an unfinished parent has the right rows and borders, up to its latest border.
spec fn is_parent(parent: Parent, level: Int, rows: [Row], weak_below: Signal) -> Bool {
  opaque

  claim if result {
    parent.branch.first_row
        < parent.borders[2]
        <= parent.borders[1]
        <= parent.borders[0]
        < rows.size
      and level_at(rows, parent.borders[0]) == level < level_at(rows, parent.branch.first_row)
  }

  from = parent.branch.first_row
  to = parent.borders[0]
  from < parent.borders[2] <= parent.borders[1] <= to < rows.size
    and has_quarters(parent, rows, to, weak_below)
    and level_at(rows, to) == level < level_at(rows, from)
    and (every border in from + 1..to + 1 {
      if is_one_of(border, parent.borders) {
        level_at(rows, border) == level
      } else {
        level_at(rows, border) < level
      }
    })
    and 1 <= parent.quarters <= quarter_at(rows, to)
    and (parent.quarters > 1 or parent.borders[1] == to)
    and (parent.quarters > 2 or parent.borders[2] == parent.borders[1])
}

// Whether some unfinished parent is waiting for the quarter that begins at a row.
spec fn is_awaited(at: Int, rows: [Row], parents: [Parent; 32], open: Levels) -> Bool {
  at == 0 or (has_level(open, level_at(rows, at)) and parents[level_at(rows, at)].borders[0] == at)
}

// The unfinished parents hold the rows before `from`, and the current branch holds from..to.
spec fn is_sweep(
  rows: [Row],
  plan: [Cost],
  parents: [Parent; 32],
  open: Levels,
  from: Int,
  to: Int,
  weak_below: Signal,
) -> Bool {
  opaque

  claim if result { 0 <= from < to <= rows.size == plan.size }

  0 <= from < to <= rows.size == plan.size
    and is_awaited(from, rows, parents, open)
    and (every border in from + 1..to { level_at(rows, border) < level_at(rows, to) })
    and (every level in 0..parents.size {
      if has_level(open, level) {
        is_parent(parents[level], level, rows, weak_below)
          and parents[level].borders[0] <= from
          and is_awaited(parents[level].branch.first_row, rows, parents, open)
          and is_highest(parents[level].branch, plan, parents[level].borders[0])
          and every border in parents[level].borders[0] + 1..to { level_at(rows, border) < level }
      }
    })
    and every border in 1..rows.size {
      (plan[border] == 0)
        == (border >= to
          or (has_level(open, level_at(rows, border))
            and parents[level_at(rows, border)].branch.first_row < border))
    }
}

proof fn quarter_is_added(
  parent: Parent,
  quarter: Branch,
  rows: [Row],
  to: Int,
  weak_below: Signal,
) {
  require count_in(rows) <= tally.max_readings, parent.quarters < 4
  require has_quarters(parent, rows, quarter.first_row, weak_below),
    is_branch(quarter, rows, to, weak_below)
  claim parent.can_take(quarter)
  claim has_quarters(parent.with_quarter(quarter, weak_below), rows, to, weak_below)

  from = parent.branch.first_row
  middle = quarter.first_row
  row.totals_join(rows, from, middle, to, parent.branch.tally, quarter.tally)
}

proof fn rank_is_true(
  parent: Parent,
  level: Level,
  whole: Branch,
  rows: [Row],
  to: Int,
  weak_below: Signal,
) {
  require has_quarters(parent, rows, to, weak_below), parent.branch.first_row < to <= rows.size
  require whole == Branch { ..parent.branch, rank: max(parent.branch.rank, parent.cost(level)) }
  claim is_branch(whole, rows, to, weak_below)
  claim is_rank_for(whole.rank, disagreement(rows[whole.first_row..to], weak_below))

  unfold has_quarters(parent, rows, to, weak_below)
}

// The smallest unfinished parent is the one that the current branch belongs to.
proof fn lowest_is_next(
  rows: [Row],
  plan: [Cost],
  parents: [Parent; 32],
  open: Levels,
  branch: Branch,
  to: Int,
  weak_below: Signal,
) {
  spec parent = parents[lowest(open)]

  require can_rank(rows), lowest(open) < 32, is_branch(branch, rows, to, weak_below)
  require is_sweep(rows, plan, parents, open, branch.first_row, to, weak_below)

  claim is_parent(parent, lowest(open), rows, weak_below) and parent.borders[0] == branch.first_row
  claim parent.can_take(branch)
  claim has_quarters(parent.with_quarter(branch, weak_below), rows, to, weak_below)

  lowest_level(open)
  quarter_is_added(parent, branch, rows, to, weak_below)
}

proof fn parent_is_ranked(
  rows: [Row],
  before: [Cost],
  after: [Cost],
  own: [Size; 3],
  level: Int,
  whole: Branch,
  to: Int,
  weak_below: Signal,
) {
  spec from = whole.first_row

  require are_in_order(rows), from < own[2] <= own[1] <= own[0] < to <= rows.size == before.size
  require is_right_so_far(rows, before, weak_below), has_new_rank(before, after, own, whole.rank)
  require level_at(rows, from) > level, level_at(rows, to) > level
  require every border in from + 1..to {
    if is_one_of(border, own) {
      level_at(rows, border) == level and before[border] == 0
    } else {
      level_at(rows, border) < level and 0 < before[border] <= whole.rank
    }
  }

  require whole.rank > 0, is_rank_for(whole.rank, disagreement(rows[from..to], weak_below))

  claim is_right_so_far(rows, after, weak_below)

  prove every outer in from + 1..to {
    if is_one_of(outer, own) {
      is_rank_for(whole.rank, disagreement_at(rows, outer, weak_below))
        and every inner in 1..rows.size {
          key.holds(parent_at(rows, outer), parent_at(rows, inner)) == (from < inner < to)
        }
    }
  } by {
    borders.parent_spans(rows, from, outer, to)
    borders.holds_inner_borders(parent_at(rows, outer), rows, from, to)
    borders.inside_a_span(parent_at(rows, outer), rows, from, to)
  }
}

proof fn parent_ends(
  rows: [Row],
  before: [Cost],
  after: [Cost],
  parents: [Parent; 32],
  open: Levels,
  branch: Branch,
  whole: Branch,
  to: Int,
  weak_below: Signal,
) {
  spec level = lowest(open)
  spec parent = parents[level]

  require can_rank(rows), level < level_at(rows, to), is_right_so_far(rows, before, weak_below)
  require is_sweep(rows, before, parents, open, branch.first_row, to, weak_below)
  require is_branch(branch, rows, to, weak_below), is_highest(branch, before, to)
  require parent.can_take(branch), whole == parent.finish(branch, level, weak_below)
  require has_new_rank(before, after, parent.borders, whole.rank)

  claim is_right_so_far(rows, after, weak_below)
  claim is_branch(whole, rows, to, weak_below) and is_highest(whole, after, to)
  claim is_sweep(rows, after, parents, without_lowest(open), whole.first_row, to, weak_below)

  lowest_is_next(rows, before, parents, open, branch, to, weak_below)
  rank_is_true(parent.with_quarter(branch, weak_below), level, whole, rows, to, weak_below)
  borders.border_facts(rows, branch.first_row)
  prove whole.first_row == parent.branch.first_row
  prove whole.rank >= max(max(parent.branch.rank, branch.rank), 1)
  lowest_level(open)
  unfold is_sweep(rows, before, parents, open, branch.first_row, to, weak_below)
  parent_is_ranked(rows, before, after, parent.borders, level, whole, to, weak_below)
}

proof fn parent_grows(
  rows: [Row],
  plan: [Cost],
  before: [Parent; 32],
  after: [Parent; 32],
  open: Levels,
  branch: Branch,
  to: Size,
  weak_below: Signal,
) {
  spec level = level_at(rows, to)

  require can_rank(rows), lowest(open) == level < 32
  require is_sweep(rows, plan, before, open, branch.first_row, to, weak_below)
  require is_branch(branch, rows, to, weak_below), is_highest(branch, plan, to)
  require before[level].can_take(branch)
  require after[level] == before[level].with_quarter(branch, weak_below).with_border(to)
  require every other in 0..after.size { other == level or after[other] == before[other] }

  claim is_sweep(rows, plan, after, open, to, to + 1, weak_below)

  lowest_is_next(rows, plan, before, open, branch, to, weak_below)
  lowest_level(open)
  prove is_parent(after[level], level, rows, weak_below) by {
    borders.quarters_rise(rows, branch.first_row, to)
  }
}

proof fn parent_starts(
  rows: [Row],
  plan: [Cost],
  before: [Parent; 32],
  after: [Parent; 32],
  open: Levels,
  branch: Branch,
  to: Size,
  weak_below: Signal,
) {
  spec level = level_at(rows, to)

  require can_rank(rows), level < min(lowest(open), 32)
  require is_sweep(rows, plan, before, open, branch.first_row, to, weak_below)
  require is_branch(branch, rows, to, weak_below), is_highest(branch, plan, to)
  require after[level] == start_parent(branch, to, weak_below)
  require every other in 0..after.size { other == level or after[other] == before[other] }

  claim is_sweep(rows, plan, after, with_level(open, level), to, to + 1, weak_below)

  borders.border_facts(rows, to)
  lowest_level(open)
  added_level(open, level)
}

proof fn sweep_ends(
  rows: [Row],
  plan: [Cost],
  parents: [Parent; 32],
  open: Levels,
  from: Int,
  weak_below: Signal,
) {
  require lowest(open) >= 32, is_right_so_far(rows, plan, weak_below)
  require is_sweep(rows, plan, parents, open, from, rows.size, weak_below)
  claim ranks_rise_outward(rows, plan)
  claim every border in 1..rows.size {
    is_rank_for(plan[border], disagreement_at(rows, border, weak_below))
  }

  lowest_level(open)
}
