// The hash table of squares. All of its memory is allocated when it's made.
//
// The squares are packed in one flat array of rows, and an index finds a row by its key.

import ./coarsen
import ./index { Index, seed_for }
import ./key { Key, Level }
import ./level_set {
  Levels, from_level, has_level, lowest, lowest_level, with_level, without_lowest,
}
import ./merge_order { Round }
import ./proofs/new_squares { are_beyond }
import ./proofs/overlaps { is_inside_another }
import ./proofs/summaries
import ./row { Row, are_apart, count_in, have_level_at_most, is_covered, summarizes, widest_clear }
import ./settings { Capacity }
import ./sorting { are_sorted, sort_rows }
import ./tally { Signal, Tally, max_readings }
import ./version_1

pub type Store {
  // The first `size` are in use. The last takes the square that makes the table overflow, so that
  // it has a say in which merges are best.
  rows: List<Row>,
  pub readonly size: Size,
  // How many rows are known to be in Z order, and room to sort the newer ones into them.
  sorted_size: Size,
  spare_rows: List<Row>,
  index: Index,
  // Every level that some square has.
  levels: Levels,
  // The row that last took a reading. It's only a guess, so it may be stale.
  latest: Size,
}
  claim @sorted_size <= @size <= @rows.size == @index.room
  claim are_apart(@rows[..@size]) and are_sorted(@rows, 0, @sorted_size)
  claim count_in(@rows[..@size]) <= max_readings
  claim @index.is_for(@rows[..@size])
  claim every at in 0..@size { has_level(@levels, key.level(@rows[at].key)) }

const unused = Row { key: key.of_point(0, 0), tally: tally.single(0) }

// A rewrite is fastest if at most `usual_batch` rows have been added since the one before.
pub fn Store.new(capacity: Capacity, usual_batch: Size, seed: u64 = 0) -> Store {
  claim result.size == 0 and result.room() == capacity + 1

  Store {
    rows: List.filled(capacity + 1, unused),
    size: 0,
    sorted_size: 0,
    spare_rows: List.filled(usual_batch, unused),
    index: Index(capacity + 1, seed),
    levels: 0,
    latest: 0,
  }
}

// Makes a table of these rows, in the same order, unless some overlap. The list becomes the table's
// own, so it isn't copied if it has room for one more than the capacity.
pub fn Store.of_rows(take rows: List<Row>, capacity: Capacity, usual_batch: Size) -> Store? {
  proved require rows.size <= capacity and count_in(rows) <= max_readings
  claim never panics
  claim terminates
  claim (result is not none) == are_apart(old rows)
  claim if result is some(store) { store.in_use() == old rows and store.room() == capacity + 1 }

  // Repeats are caught as they're added, since a run of them would make the index crawl.
  var index = Index(capacity + 1, seed_for(rows)), levels: Levels = 0
  for at, row in rows {
    invariant index.is_for(rows[..at]) and index.room == capacity + 1
    invariant every done in 0..at { has_level(levels, key.level(rows[done].key)) }

    if index.find(rows[..at], row.key) is not none { return none }
    index.add(at, row.key)
    levels = with_level(levels, key.level(row.key))
  }

  proof overlaps.apart_unless_nested(rows)
  if rows.any(row => is_nested(row.key, rows, index, levels)) { return none }

  size = rows.size
  sorted_size = sorting.sorted_run(rows, 0)
  rows.grow_to(capacity + 1, unused)
  spare_rows = List.filled(usual_batch, unused)
  Store { rows, size, sorted_size, spare_rows, index, levels, latest: 0 }
}

// Whether a square lies inside a larger one of the rows.
fn is_nested(square: Key, rows: [Row], index: Index, levels: Levels) -> Bool {
  proved require index.is_for(rows)
  proved require every row in rows { has_level(levels, key.level(row.key)) }
  claim never panics
  claim terminates
  claim result == is_inside_another(square, rows)

  proof overlaps.larger_holds_next_level(square, rows)
  level_above = Level.of(key.level(square) + 1) else return false
  find_cover_in(rows, index, levels, key.ancestor(square, level_above)) is not none
}

// Returns a table with the same rows, and another capacity.
pub fn Store.with_capacity(self, capacity: Capacity, usual_batch: Size) -> Store {
  proved require @size <= capacity
  claim never panics
  claim terminates
  claim result.in_use() == @in_use() and result.room() == capacity + 1

  var resized = Store(capacity, usual_batch, @index.seed)
  for at, row in @in_use() {
    invariant resized.in_use() == @in_use()[..at] and resized.room() == capacity + 1

    prove count_in(@in_use()[..at + 1]) <= count_in(@in_use())
    resized.insert(row)
  }

  resized
}

pub fn Store.in_use(self) -> [Row] { @rows[..@size] }

pub spec fn Store.room(self) -> Int { @rows.size }

pub spec fn is_cover_of(square: Key, rows: [Row], found: Size?) -> Bool {
  at = found else return not is_covered(square, rows)
  at < rows.size and key.holds(rows[at].key, square)
}

// Returns the row of the square that covers another, or is the same one.
pub fn Store.find_cover(self, square: Key) -> Size? {
  claim never panics
  claim terminates
  claim is_cover_of(square, @in_use(), result)

  find_cover_in(@in_use(), @index, @levels, square)
}

inline fn find_cover_in(rows: [Row], index: Index, all_levels: Levels, square: Key) -> Size? {
  proved require index.is_for(rows)
  proved require every row in rows { has_level(all_levels, key.level(row.key)) }
  claim never panics
  claim terminates
  claim is_cover_of(square, rows, result)

  var levels = from_level(all_levels, key.level(square))
  prove every row in rows {
    if key.holds(row.key, square) { key.level(row.key) >= key.level(square) }
  } by {
    key.nested_or_apart(row.key, square)
  }

  while levels != 0 {
    invariant every level in 0..key.level(square) { not has_level(levels, level) }
    invariant every row in rows {
      if key.holds(row.key, square) { has_level(levels, key.level(row.key)) }
    }

    decreases levels

    proof lowest_level(levels)
    outer = key.ancestor(square, lowest(levels))
    if index.find(rows, outer) is some(row) { return row }
    prove every row in rows {
      if key.holds(row.key, square) { key.level(row.key) != lowest(levels) }
    } by {
      key.nested_or_apart(row.key, outer)
    }

    levels = without_lowest(levels)
  }

  none
}

// Returns the same row as find_cover. A car's next reading is usually in the square of its last.
pub fn Store.find_cover_nearby(self, square: Key) -> Size? {
  claim is_cover_of(square, @in_use(), result)

  if @latest < @size and key.covers(@rows[@latest].key, square) { return @latest }
  @find_cover(square)
}

// Returns the widest square, up to a level, that holds an uncovered point and overlaps no row.
pub fn Store.widest_clear_square(self, point: Key, highest: Level) -> Key {
  proved require key.level(point) == 0 and not is_covered(point, @in_use())
  claim never panics
  claim terminates
  claim result == widest_clear(point, highest, @in_use())

  // A square that misses the sorted rows on each side of the point misses all the sorted rows.
  sorted = @rows[..@sorted_size]
  next = sorted.partition_point(row => row.key < point)
  beside = sorted[max(next - 1, 0)..min(next + 1, sorted.size)]
  unsorted = @rows[@sorted_size..@size]
  level = clear_level(point, clear_level(point, highest, beside), unsorted)
  proof new_squares.clear_if_beyond(beside, point, level)
  proof new_squares.clear_if_beyond(unsorted, point, level)
  proof new_squares.neighbors_decide(sorted, next, point, key.ancestor(point, level))
  proof new_squares.is_widest(@in_use(), point, level, highest)
  key.ancestor(point, level)
}

fn clear_level(point: Key, highest: Level, rows: [Row]) -> Level {
  proved require key.level(point) == 0 and not is_covered(point, rows)
  claim never panics
  claim result <= highest and are_beyond(rows, point, result)
  claim result == highest or not are_beyond(rows, point, result + 1)

  var level = highest
  for row in rows {
    proof new_squares.is_apart_below_parent(point, row.key, level)
    if key.covers(key.ancestor(point, level), row.key) {
      level = key.common_level(point, row.key) - 1
    }
  }

  level
}

// Keeps widest_clear_square fast. Each search goes through the unsorted rows, and a sort goes
// through them all, so it's due when the unsorted ones are about eight times the square root of the
// size.
pub fn Store.sort_if_due(edit self) {
  claim never panics
  claim terminates
  claim @room() == (old self).room() and is_permutation(@in_use(), (old self).in_use())

  // Only the rows decide when, so a restored table is sorted just when the saved one would be.
  @sorted_size = sorting.sorted_run(@rows[..@size], @sorted_size)
  eighth = (@size - @sorted_size) / 8
  if eighth * eighth <= @size { return }

  spec before = @rows[..@size]
  sort_rows(edit @rows[..@size], @sorted_size, edit @spare_rows)
  proof summaries.sorted_rows_are_in_order(@rows[..@size], before)
  @sorted_size = @size
  @levels = reindex(@rows[..@size], edit @index)
}

// Adds readings to a square that's already in the table.
pub fn Store.add_to(edit self, row: Size, readings: Tally) {
  spec before = (old self).in_use()
  proved require row < @size and count_in(@in_use()) + readings.count <= max_readings
  claim never panics
  claim @room() == (old self).room() and count_in(@in_use()) == count_in(before) + readings.count
  claim @in_use()
    == before.with_item_at(row, Row { ..before[row], tally: before[row].tally.plus(readings) })

  @rows[row].tally = @rows[row].tally.plus(readings)
  @latest = row
}

// Adds a square, which mustn't overlap any that's in the table.
pub fn Store.insert(edit self, row: Row) {
  proved require @size < @room() and count_in(@in_use()) + row.tally.count <= max_readings
  proved require every other in @in_use() { key.are_apart(other.key, row.key) }
  claim never panics
  claim terminates
  claim @room() == (old self).room() and @in_use() == (old self).in_use() + [row]

  @rows[@size] = row
  @index.add(@size, row.key)
  @levels = with_level(@levels, key.level(row.key))
  @latest = @size
  @size += 1
}

// Merges squares until at least `wanted` rows have been freed. No merge goes above the level
// `limit`, which is raised if it has to be.
pub fn Store.free_rows(
  edit self,
  wanted: Size,
  edit limit: Level,
  weak_below: Signal,
  edit scratch: [u32],
) {
  spec before = (old self).in_use()
  spec round = Round { rows: before, limit: old limit, target: before.size - wanted, weak_below }
  proved require 1 <= wanted < @size <= scratch.size and have_level_at_most(@in_use(), limit)
  claim never panics
  claim terminates
  claim @room() == (old self).room() and wanted <= before.size - @size <= wanted + 2
  claim summarizes(@in_use(), before) and count_in(@in_use()) == count_in(before)
  claim round.may_end_with(@in_use(), limit) and have_level_at_most(@in_use(), limit)
  claim version_1.still_fits(@in_use(), before)

  @size = sort_and_merge(
    edit @rows[..@size],
    @sorted_size,
    edit @spare_rows,
    wanted,
    edit limit,
    weak_below,
    edit scratch,
  )
  @sorted_size = @size
  @levels = reindex(@rows[..@size], edit @index)
}

fn sort_and_merge(
  edit rows: [Row],
  sorted_size: Size,
  edit spare: [Row],
  wanted: Size,
  edit limit: Level,
  weak_below: Signal,
  edit scratch: [u32],
) -> Size {
  spec round = Round { rows: old rows, limit: old limit, target: rows.size - wanted, weak_below }
  proved require 1 <= wanted < rows.size <= scratch.size and have_level_at_most(rows, limit)
  proved require are_apart(rows)
    and are_sorted(rows, 0, sorted_size)
    and count_in(rows) <= max_readings
  claim never panics
  claim terminates
  claim wanted <= rows.size - result <= wanted + 2
  claim are_apart(rows[..result]) and are_sorted(rows, 0, result)
  claim summarizes(rows[..result], old rows) and count_in(rows[..result]) == count_in(old rows)
  claim round.may_end_with(rows[..result], limit) and have_level_at_most(rows[..result], limit)
  claim version_1.still_fits(rows[..result], old rows)

  sort_rows(edit rows, sorted_size, edit spare)
  spec sorted = rows

  // Squares that don't overlap are in Z order once their keys are sorted.
  proof summaries.sorted_rows_are_in_order(sorted, old rows)
  kept = coarsen.free_rows(edit rows, wanted, edit limit, weak_below, edit scratch)
  proof summaries.order_is_ignored(rows[..kept], sorted, old rows)
  proof version_1.order_is_ignored(rows[..kept], sorted, old rows)
  proof merge_order.round_ignores_order(
    Round { ..round, rows: sorted },
    old rows,
    rows[..kept],
    limit,
  )
  kept
}

// Returns the set of the rows' levels.
fn reindex(rows: [Row], edit index: Index) -> Levels {
  proved require rows.size <= index.room
  claim never panics
  claim terminates
  claim index.is_for(rows) and index.room == (old index).room
  claim every row in rows { has_level(result, key.level(row.key)) }

  index.clear()
  var levels: Levels = 0
  for at, row in rows {
    index.add(at, row.key)
    levels = with_level(levels, key.level(row.key))
  }

  levels
}
