// The hash table of squares. All of its memory is allocated when it's made.
//
// The squares are packed in one flat array of rows. An index finds a row by its key, in groups of
// eight slots. Each slot has a row's number and a one-byte tag from its hash, so one word of tags
// usually shows that a key is absent. That's the common case, since finding a point means trying
// each size of square.

import sorted
import ./key { Key, Level }
import ./tally { Tally }

// Rows are numbered by u32s, and there's one more of them than the capacity.
pub type Capacity = Int where 1 <= it < 0xffff_ffff

pub data Row { key: Key, tally: Tally }

const slots_per_group = 8
const rows_per_group = 5  // On average, in a full table. So there's always an empty slot.
const low_bits: u64 = 0x0101_0101_0101_0101
const high_bits: u64 = 0x8080_8080_8080_8080

pub type Store {
  // The first `size` are in use. The last takes the square that makes the table overflow, so that
  // it has a say in which merges are best.
  rows: List<Row>,
  pub readonly size: Size,
  // How many rows the last rewrite left in Z order, and room to sort the newer ones into them.
  sorted_size: Size,
  spare_rows: List<Row>,
  // A byte for each slot, filled from the lowest. It's 0 if the slot is empty, or has its top bit
  // set.
  tags: List<u64>,
  row_numbers: List<u32>,
  // Bit n is set if any square has level n.
  levels: u32,
  // The row that last took a reading. It's only a guess, so it may be stale.
  latest: Size,
}

// A rewrite is fastest if at most `usual_batch` rows have been added since the one before.
pub fn Store.new(capacity: Capacity, usual_batch: Size) -> Store {
  unused = Row { key: key.of_point(0, 0), tally: tally.single(0) }
  groups = (capacity + 1).ceil_div(rows_per_group)
  Store {
    rows: List.filled(capacity + 1, unused),
    size: 0,
    sorted_size: 0,
    spare_rows: List.filled(usual_batch, unused),
    tags: List.filled(groups, u64(0)),
    row_numbers: List.filled(groups * slots_per_group, u32(0)),
    levels: 0,
    latest: 0,
  }
}

pub fn Store.in_use(self) -> [Row] { @rows[..@size] }

// Returns the row of the square that covers another, or is the same one.
pub fn Store.find_cover(self, square: Key) -> Size? {
  var levels = @levels & (u32.max_value() <<% key.level(square))
  while levels != 0 {
    if @find(key.ancestor(square, levels.trailing_zeros())) is some(row) { return row }
    levels &= levels - 1
  }

  none
}

// Returns the same row as find_cover. A car's next reading is usually in the square of its last.
pub fn Store.find_cover_nearby(self, square: Key) -> Size? {
  if @latest < @size and key.covers(@rows[@latest].key, square) { return @latest }
  @find_cover(square)
}

// Adds readings to a square that's already in the table.
pub fn Store.add_to(edit self, row: Size, readings: Tally) {
  @rows[row].tally = @rows[row].tally.plus(readings)
  @latest = row
}

// Adds a square, which mustn't overlap any that's in the table.
pub fn Store.insert(edit self, row: Row) {
  @rows[@size] = row
  @index(@size)
  @latest = @size
  @size += 1
}

// Lends out the rows in Z order. `merge` returns how many to keep, and leaves those at the front,
// still in order.
pub fn Store.rewrite(edit self, merge: fn(edit [Row]) -> Size) {
  sort_rows(edit @rows[..@size], @sorted_size, edit @spare_rows)
  @size = merge(edit @rows[..@size])
  @sorted_size = @size

  @tags.fill(0)
  @levels = 0
  for row in 0..@size { @index(row) }
}

fn sort_rows(edit rows: [Row], sorted_size: Size, edit spare: [Row]) {
  if rows.size - sorted_size > spare.size {
    sorted.sort_unstable(edit rows, (a, b) => a.key < b.key)
    return
  }

  edit added = spare[..rows.size - sorted_size]
  added.copy_from(rows[sorted_size..])
  sorted.sort_unstable(edit added, (a, b) => a.key < b.key)

  // Working from the end, the older rows move up to let each new one in.
  var older = sorted_size
  for at, row in reverse added {
    while older > 0 and rows[older - 1].key > row.key {
      rows[older + at] = rows[older - 1]
      older -= 1
    }

    rows[older + at] = row
  }
}

inline fn Store.find(self, square: Key) -> Size? {
  var (group, tag) = @home(square)
  loop {
    word = @tags[group]

    // This marks every byte that equals the tag, and rarely a neighbor of one.
    difference = word ^ (tag *% low_bits)
    var matches = (difference -% low_bits) & ~difference & high_bits
    while matches != 0 {
      row = @row_numbers[group * slots_per_group + matches.trailing_zeros() / 8]
      if @rows[row].key == square { return row }
      matches &= matches - 1
    }

    if not is_full(word) { return none }
    group = @group_after(group)
  }
}

inline fn Store.index(edit self, row: Size) {
  square = @rows[row].key
  var (group, tag) = @home(square)
  while is_full(@tags[group]) { group = @group_after(group) }

  slot = @tags[group].bit_width() / 8
  @tags[group] |= tag <<% (8 * slot)
  @row_numbers[group * slots_per_group + slot] = u32(row)
  @levels |= u32(1) << key.level(square)
}

// Returns the first group in which to look for a square, and its tag.
inline fn Store.home(self, square: Key) -> (Int, u64) {
  product = square *% 0x9e37_79b9_7f4a_7c15
  hash = (product ^ (product >> 32)) *% 0xd6e8_feb8_6659_fd93
  (Int(hash.mul_high(u64(@tags.size))), ((hash >> 24) & 0x7f) | 0x80)
}

fn Store.group_after(self, group: Int) -> Int {
  if group + 1 == @tags.size { 0 } else { group + 1 }
}

fn is_full(tags: u64) -> Bool { tags >> 63 != 0 }
