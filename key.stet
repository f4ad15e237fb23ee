// Names each square of the grid by one number, which holds its size and its position.
//
// A square of level n has sides of 2^n, and its corner is at a multiple of that. Its key is the
// corner's x and y with their bits interleaved, which puts squares in Z order. The 2n low bits of
// that number are always 0, so they're replaced by a 1 and 2n zeros, which mark the level. The
// squares inside any parent are then next to each other when keys are sorted.

pub const top_level = 31
pub const map_side = 1 << top_level

pub type Coordinate = Int where 0 <= it < map_side
pub type Level = Int where 0 <= it <= top_level
pub type Key = u64 where 0 < it < 1 << 63 and it.trailing_zeros() % 2 == 0

// Returns the key of the 1 by 1 square at a point.
pub fn of_point(x: Coordinate, y: Coordinate) -> Key {
  claim level(result) == 0 and corner(result) == (x, y)

  (spread_bits(u64(y)) <<% 2) | (spread_bits(u64(x)) <<% 1) | 1
}

pub fn level(key: Key) -> Level { key.trailing_zeros() / 2 }

// Returns the lowest x and the lowest y that are in a square.
pub fn corner(key: Key) -> (Int, Int) {
  claim 0 <= result.0 <= map_side - side(key) and 0 <= result.1 <= map_side - side(key)

  position = key & (key -% 1)
  (Int(gather_bits(position >> 1)), Int(gather_bits(position >> 2)))
}

pub fn side(key: Key) -> Int {
  claim 1 <= result <= map_side

  1 << level(key)
}

// Returns the square of a given level that holds this one, which mustn't be larger.
pub fn ancestor(key: Key, at_level: Level) -> Key {
  claim level(result) == at_level
  claim if level(key) <= at_level { holds(result, key) }

  mark = u64(1) << (2 * at_level)
  (key & ~(mark - 1)) | mark
}

// Whether a square holds another, or is the same one.
pub fn covers(outer: Key, inner: Key) -> Bool {
  claim result == holds(outer, inner)

  mark = outer & (0 -% outer)
  inner > outer -% mark and inner < outer +% mark
}

// Returns the level of the smallest square that holds two others, which mustn't overlap.
pub fn common_level(a: Key, b: Key) -> Level {
  claim if are_apart(a, b) { result > level(a) }
  claim if are_apart(a, b) { result > level(b) }

  (a ^ b).bit_width() / 2
}

// Returns that square.
pub fn parent(a: Key, b: Key) -> Key {
  claim level(result) == common_level(a, b)
  claim if are_apart(a, b) { holds(result, a) and holds(result, b) }

  ancestor(b, common_level(a, b))
}

// In Z order, a square is one unbroken run of the map, from `start` to `end`. That lets the proofs
// in other modules compare numbers, and never look at a key's bits.
pub spec fn start(key: Key) -> Int {
  opaque

  claim 0 <= result < key

  key - (key & (0 -% key))
}

pub spec fn end(key: Key) -> Int {
  opaque

  claim key < result <= 1 << 63 and result - key == key - start(key)

  key + (key & (0 -% key))
}

pub spec fn holds(outer: Key, inner: Key) -> Bool {
  start(outer) <= start(inner) and end(inner) <= end(outer)
}

pub spec fn is_before(a: Key, b: Key) -> Bool { end(a) <= start(b) }
pub spec fn are_apart(a: Key, b: Key) -> Bool { is_before(a, b) or is_before(b, a) }

// If two squares overlap at all, the larger holds the smaller.
pub proof fn nested_or_apart(a: Key, b: Key) {
  claim are_apart(a, b) or holds(a, b) == (level(a) >= level(b))
  claim are_apart(a, b) or holds(b, a) == (level(b) >= level(a))
}

pub proof fn parent_is_smallest(a: Key, b: Key, outer: Key) {
  claim if are_apart(a, b) and holds(outer, a) and holds(outer, b) { holds(outer, parent(a, b)) }

  prove if holds(outer, a) and holds(outer, b) { common_level(a, b) <= level(outer) } by {
    cases level(outer)
  }

  nested_or_apart(outer, parent(a, b))
}

pub spec fn area(key: Key) -> Int { key - start(key) }

pub proof fn area_is_side_squared(key: Key) { claim area(key) == side(key) * side(key) }

// Which quarter of its ancestor at this level a square is in.
pub spec fn quarter(key: Key, at_level: Level) -> Int {
  opaque

  claim 0 <= result < 4

  ((key <<% 1) >> (2 * at_level)) & 3
}

pub proof fn quarters_are_in_order(a: Key, b: Key, at_level: Level) {
  require is_before(a, b)
  claim if common_level(a, b) < at_level { quarter(a, at_level) == quarter(b, at_level) }

  claim if common_level(a, b) == at_level { quarter(a, at_level) < quarter(b, at_level) }

  prove if a < b and common_level(a, b) == at_level > 0 {
    quarter(a, at_level) < quarter(b, at_level)
  } by bits
}

// A square covers exactly the points that lie within its sides.
pub proof fn holds_its_points(square: Key, point: Key) {
  require level(point) == 0
  claim holds(square, point) == has_point(square, corner(point).0, corner(point).1)

  prove covers(square, point) == has_point(square, corner(point).0, corner(point).1) by bits
}

pub spec fn has_point(square: Key, x: Int, y: Int) -> Bool {
  (left, top) = corner(square)
  left <= x < left + side(square) and top <= y < top + side(square)
}

// No proof uses this, but it's the only claim that a square's x and y are multiples of its side.
pub proof fn corner_is_aligned(square: Key) {
  claim corner(square).0 & (side(square) - 1) == 0 by bits
  claim corner(square).1 & (side(square) - 1) == 0 by bits
}

pub proof fn is_named_by_corner(square: Key) {
  claim ancestor(of_point(corner(square).0, corner(square).1), level(square)) == square by bits
}

// Moves bit n of a 32-bit number to bit 2n.
fn spread_bits(number: u64) -> u64 {
  var bits = number
  bits = (bits | (bits <<% 16)) & 0x0000_ffff_0000_ffff
  bits = (bits | (bits <<% 8)) & 0x00ff_00ff_00ff_00ff
  bits = (bits | (bits <<% 4)) & 0x0f0f_0f0f_0f0f_0f0f
  bits = (bits | (bits <<% 2)) & 0x3333_3333_3333_3333
  (bits | (bits <<% 1)) & 0x5555_5555_5555_5555
}

// Moves bit 2n to bit n, and drops the odd bits.
fn gather_bits(number: u64) -> u64 {
  var bits = number & 0x5555_5555_5555_5555
  bits = (bits | (bits >> 1)) & 0x3333_3333_3333_3333
  bits = (bits | (bits >> 2)) & 0x0f0f_0f0f_0f0f_0f0f
  bits = (bits | (bits >> 4)) & 0x00ff_00ff_00ff_00ff
  bits = (bits | (bits >> 8)) & 0x0000_ffff_0000_ffff
  (bits | (bits >> 16)) & 0x0000_0000_ffff_ffff
}
