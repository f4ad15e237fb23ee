// The hash index that finds a row by its key. All of its memory is allocated when it's made.
//
// Its slots are in groups of eight. Each slot has a row's number and a one-byte tag from its hash,
// so one word of tags usually shows that a key is absent. That's the common case, since finding a
// point means trying each size of square.

import siphash
import ./key { Key }
import ./row { Row }

const slots_per_group = 8
const rows_per_group = 5  // On average, in a full table. So there's always an empty slot.
const low_bits: u64 = 0x0101_0101_0101_0101
const high_bits: u64 = 0x8080_8080_8080_8080

// Rows are numbered by u32s.
pub type Room = Int where 1 <= it <= 0xffff_ffff

type Tag = u64 where 0x80 <= it <= 0xff
type Slot = Int where 0 <= it < slots_per_group
data Place { group: Size, slot: Slot }

pub type Index {
  // A byte for each slot, filled from the lowest. It's 0 if the slot is empty, or else a Tag.
  tags: List<u64>,
  row_numbers: List<[u32; slots_per_group]>,
  // It's mixed into every hash, and changes nothing but where the rows' numbers go.
  pub readonly seed: u64,
  pub readonly room: ProofOnly<Room>,
  // The key of each row that has been added, and where it went.
  pub readonly keys: ProofOnly<List<Key>>,
  places: ProofOnly<List<Place>>,
}
  claim @row_numbers.size == @tags.size and @places.size == @keys.size
  claim @keys.size <= @room <= @tags.size * rows_per_group
  claim every word in @tags { is_packed(word) }
  claim @tags.sum(word => used(word)) == @keys.size
  claim every group, word in @tags {
    every slot in 0..used(word) { @row_numbers[group][slot] < @keys.size }
  }
  claim every row, place in @places {
    place.group < @tags.size
      and @row_numbers[place.group][place.slot] == row
      and tag_at(@tags[place.group], place.slot) == tag_of(@keys[row], @seed)
  }
  // A search can stop at a group that has an empty slot.
  claim every row, place in @places {
    is_full_between(@tags, home(@keys[row], @seed, @tags.size), place.group)
  }

// Returns a seed for rows that may have been forged to collide, which would take quadratic time.
// The package can't ask for a random one, so it uses a digest that any change of a key upsets.
pub fn seed_for(rows: [Row]) -> u64 {
  var seed: u64 = 0
  for row in rows { seed = siphash.siphash13([0; 16], seed, row.key.le_bytes()) }

  seed
}

pub fn Index.new(room: Room, seed: u64) -> Index {
  claim result.room == room and result.keys.is_empty()

  // A list that starts as zeros would only get its memory later, a page at a time.
  groups = room.ceil_div(rows_per_group)
  var tags = List.filled(groups, u64(1))
  tags.fill(0)
  Index {
    tags,
    row_numbers: List.filled(groups, [u32(1); slots_per_group]),
    seed,
    room: proof_only(room),
    keys: proof_only([]),
    places: proof_only([]),
  }
}

// Whether it has just these rows' keys, in this order.
pub spec fn Index.is_for(self, rows: [Row]) -> Bool {
  @keys.size == rows.size and every at, row in rows { @keys[at] == row.key }
}

pub fn Index.clear(edit self) {
  claim @room == old @room and @keys.is_empty()

  @tags.fill(0)
  (@keys, @places) = (proof_only([]), proof_only([]))
}

pub inline fn Index.find(self, rows: [Row], square: Key) -> Size? {
  proved require @is_for(rows)
  claim never panics
  claim terminates
  claim if result is some(at) { at < rows.size and rows[at].key == square }
  claim if result is none {
    every row in rows { row.key != square }
  }

  spec open_group = group_with_room(@tags)
  var group = home(square, @seed, @tags.size)
  loop {
    invariant every row, place in @places {
      if @keys[row] == square { is_full_between(@tags, group, place.group) }
    }

    decreases distance(group, open_group, @tags.size)

    word = @tags[group]
    var marks = mark_matches(word, tag_of(square, @seed))
    while marks != 0 {
      invariant every row, place in @places {
        if @keys[row] == square and place.group == group { is_marked(marks, place.slot) }
      }

      decreases marks

      proof first_mark_is_used(marks, word)
      row = @row_numbers[group][first_mark(marks)]
      if rows[row].key == square { return row }
      marks &= marks - 1
    }

    if not is_full(word) { return none }
    group = group_after(group, @tags.size)
  }
}

// Adds the next row.
pub inline fn Index.add(edit self, row: Size, square: Key) {
  proved require row == @keys.size < @room
  claim never panics
  claim terminates
  claim @room == old @room and @keys == old @keys + [square]

  spec open_group = group_with_room(@tags)
  var group = home(square, @seed, @tags.size)
  while is_full(@tags[group]) {
    invariant 0 <= group < @tags.size
      and is_full_between(@tags, home(square, @seed, @tags.size), group)
    decreases distance(group, open_group, @tags.size)

    group = group_after(group, @tags.size)
  }

  slot = used(@tags[group])

  // The slot is empty, so no earlier row is overwritten.
  prove every place in @places { place.group != group or place.slot != slot } by {
    next_slot_is_empty(@tags[group])
  }

  @tags[group] = with_tag(@tags[group], tag_of(square, @seed))
  @row_numbers[group][slot] = u32(row)
  @keys = proof_only(@keys + [square])
  @places = proof_only(@places + [Place { group, slot }])
}

inline fn hash(square: Key, seed: u64) -> u64 {
  product = (square ^ seed) *% 0x9e37_79b9_7f4a_7c15
  (product ^ (product >> 32)) *% 0xd6e8_feb8_6659_fd93
}

// Returns the first group in which to look for a square.
inline fn home(square: Key, seed: u64, groups: Size) -> Size {
  claim if groups > 0 { result < groups }

  Int(hash(square, seed).mul_high(u64(groups)))
}

inline fn tag_of(square: Key, seed: u64) -> Tag { ((hash(square, seed) >> 24) & 0x7f) | 0x80 }

fn group_after(group: Size, groups: Size) -> Size {
  if group + 1 >= groups { 0 } else { group + 1 }
}

// How many steps a search takes from one group to another.
spec fn distance(from: Int, to: Int, groups: Int) -> Int {
  if from <= to { to - from } else { to - from + groups }
}

spec fn is_full_between(tags: [u64], from: Int, to: Int) -> Bool {
  every group, word in tags {
    if distance(from, group, tags.size) < distance(from, to, tags.size) {
      used(word) == slots_per_group
    }
  }
}

spec fn group_with_room(tags: [u64]) -> Int {
  require tags.sum(word => used(word)) < tags.size * slots_per_group
  claim 0 <= result < tags.size and used(tags[result]) < slots_per_group

  tags.find_where(word => used(word) < slots_per_group) else 0
}

// The rest is about one group's word of tags.

fn used(word: u64) -> Int {
  claim 0 <= result <= slots_per_group

  word.bit_width() / 8
}

fn is_full(word: u64) -> Bool {
  claim result == (used(word) == slots_per_group)

  word >> 63 != 0
}

fn with_tag(word: u64, tag: Tag) -> u64 {
  proved require is_packed(word) and used(word) < slots_per_group
  claim is_packed(result) and used(result) == used(word) + 1
  claim every slot in 0..8 {
    tag_at(result, slot) == if slot == used(word) { tag } else { tag_at(word, slot) }
  }

  word | (tag <<% (8 * used(word)))
}

// Sets the top bit of every byte that equals the tag, and rarely of a neighbor of one.
fn mark_matches(word: u64, tag: Tag) -> u64 {
  claim are_marks_of(result, word)
  claim every slot in 0..8 {
    if tag_at(word, slot) == tag { is_marked(result, slot) }
  }

  difference = word ^ (tag *% low_bits)
  (difference -% low_bits) & ~difference & high_bits
}

fn first_mark(marks: u64) -> Int { marks.trailing_zeros() / 8 }

spec fn tag_at(word: u64, slot: Slot) -> u64 {
  opaque

  (word >> (8 * slot)) & 0xff
}

// The last tag has its top bit set, so `used` counts it.
spec fn is_packed(word: u64) -> Bool {
  opaque

  word.bit_width() % 8 == 0
}

spec fn is_marked(marks: u64, slot: Slot) -> Bool {
  opaque

  (marks >> (8 * slot)) & 0x80 != 0
}

spec fn are_marks_of(marks: u64, word: u64) -> Bool {
  opaque

  marks & word & high_bits == marks
}

proof fn next_slot_is_empty(word: u64) {
  require is_packed(word), used(word) < slots_per_group
  claim tag_at(word, used(word)) == 0
}

proof fn first_mark_is_used(marks: u64, word: u64) {
  require marks != 0, are_marks_of(marks, word)
  claim 0 <= first_mark(marks) < used(word)
  claim are_marks_of(marks & (marks - 1), word)
  claim every slot in 0..8 {
    if is_marked(marks, slot) and slot != first_mark(marks) { is_marked(marks & (marks - 1), slot) }
  }
}
