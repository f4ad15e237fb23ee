// The hash table of squares. All of its memory is allocated when it's made.
//
// The squares are packed in one flat array of rows, and an index finds a row by its key.

import ./index { Index }
import ./key { Key, Level }
import ./row { Row }
import ./sorting { sort_rows }
import ./tally { Tally }

// Rows are numbered by u32s, and there's one more of them than the capacity.
pub type Capacity = Int where 1 <= it < 0xffff_ffff

pub type Store {
  // The first `size` are in use. The last takes the square that makes the table overflow, so that
  // it has a say in which merges are best.
  rows: List<Row>,
  pub readonly size: Size,
  // How many rows the last rewrite left in Z order, and room to sort the newer ones into them.
  sorted_size: Size,
  spare_rows: List<Row>,
  index: Index,
  // Bit n is set if any square has level n.
  levels: u32,
  // The row that last took a reading. It's only a guess, so it may be stale.
  latest: Size,
}

// A rewrite is fastest if at most `usual_batch` rows have been added since the one before.
pub fn Store.new(capacity: Capacity, usual_batch: Size) -> Store {
  unused = Row { key: key.of_point(0, 0), tally: tally.single(0) }
  Store {
    rows: List.filled(capacity + 1, unused),
    size: 0,
    sorted_size: 0,
    spare_rows: List.filled(usual_batch, unused),
    index: Index(capacity + 1),
    levels: 0,
    latest: 0,
  }
}

pub fn Store.in_use(self) -> [Row] { @rows[..@size] }

// Returns the row of the square that covers another, or is the same one.
pub fn Store.find_cover(self, square: Key) -> Size? {
  var levels = @levels & (u32.max_value() <<% key.level(square))
  while levels != 0 {
    if @index.find(@in_use(), key.ancestor(square, levels.trailing_zeros())) is some(row) {
      return row
    }

    levels &= levels - 1
  }

  none
}

// Returns the same row as find_cover. A car's next reading is usually in the square of its last.
pub fn Store.find_cover_nearby(self, square: Key) -> Size? {
  if @latest < @size and key.covers(@rows[@latest].key, square) { return @latest }
  @find_cover(square)
}

// Adds readings to a square that's already in the table.
pub fn Store.add_to(edit self, row: Size, readings: Tally) {
  @rows[row].tally = @rows[row].tally.plus(readings)
  @latest = row
}

// Adds a square, which mustn't overlap any that's in the table.
pub fn Store.insert(edit self, row: Row) {
  @rows[@size] = row
  @index.add(@size, row.key)
  @levels = with_level(@levels, key.level(row.key))
  @latest = @size
  @size += 1
}

// Lends out the rows in Z order. `merge` returns how many to keep, and leaves those at the front,
// still in order.
pub fn Store.rewrite(edit self, merge: fn(edit [Row]) -> Size) {
  sort_rows(edit @rows[..@size], @sorted_size, edit @spare_rows)
  @size = merge(edit @rows[..@size])
  @sorted_size = @size

  @index.clear()
  @levels = 0
  for at, row in @rows[..@size] {
    @index.add(at, row.key)
    @levels = with_level(@levels, key.level(row.key))
  }
}

fn with_level(levels: u32, level: Level) -> u32 { levels | (u32(1) << level) }
