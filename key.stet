// Names each square of the grid by one number, which holds its size and its position.
//
// A square of level n has sides of 2^n, and its corner is at a multiple of that. Its key is the
// corner's x and y with their bits interleaved, which puts squares in Z order. The 2n low bits of
// that number are always 0, so they're replaced by a 1 and 2n zeros, which mark the level. The
// squares inside any parent are then next to each other when keys are sorted.

pub const top_level = 31
pub const map_side = 1 << top_level

pub type Coordinate = Int where 0 <= it < map_side
pub type Level = Int where 0 <= it <= top_level
pub type Key = u64

// Returns the key of the 1 by 1 square at a point.
pub fn of_point(x: Coordinate, y: Coordinate) -> Key {
  claim level(result) == 0 and corner(result) == (x, y)

  (spread_bits(u64(y)) <<% 2) | (spread_bits(u64(x)) <<% 1) | 1
}

pub fn level(key: Key) -> Level { key.trailing_zeros() / 2 }

// Returns the lowest x and the lowest y that are in a square.
pub fn corner(key: Key) -> (Int, Int) {
  position = key & (key -% 1)
  (Int(gather_bits(position >> 1)), Int(gather_bits(position >> 2)))
}

// Returns the square of a given level that holds this one, which mustn't be larger.
pub fn ancestor(key: Key, at_level: Level) -> Key {
  mark = u64(1) << (2 * at_level)
  (key & ~(mark - 1)) | mark
}

// Whether a square holds another, or is the same one.
pub fn covers(outer: Key, inner: Key) -> Bool {
  mark = outer & (0 -% outer)
  inner > outer -% mark and inner < outer +% mark
}

// Returns the level of the smallest square that holds two others, which mustn't overlap.
pub fn common_level(a: Key, b: Key) -> Level { (a ^ b).bit_width() / 2 }

// A square covers exactly the points that lie within its sides.
pub proof fn covers_its_points(
  x: Coordinate,
  y: Coordinate,
  n: Level,
  point_x: Coordinate,
  point_y: Coordinate,
) {
  claim covers(ancestor(of_point(x, y), n), of_point(point_x, point_y))
      == (x >> n == point_x >> n and y >> n == point_y >> n) by {
    cases n
  }
}

// Moves bit n of a 32-bit number to bit 2n.
fn spread_bits(number: u64) -> u64 {
  var bits = number
  bits = (bits | (bits <<% 16)) & 0x0000_ffff_0000_ffff
  bits = (bits | (bits <<% 8)) & 0x00ff_00ff_00ff_00ff
  bits = (bits | (bits <<% 4)) & 0x0f0f_0f0f_0f0f_0f0f
  bits = (bits | (bits <<% 2)) & 0x3333_3333_3333_3333
  (bits | (bits <<% 1)) & 0x5555_5555_5555_5555
}

// Moves bit 2n to bit n, and drops the odd bits.
fn gather_bits(number: u64) -> u64 {
  var bits = number & 0x5555_5555_5555_5555
  bits = (bits | (bits >> 1)) & 0x3333_3333_3333_3333
  bits = (bits | (bits >> 2)) & 0x0f0f_0f0f_0f0f_0f0f
  bits = (bits | (bits >> 4)) & 0x00ff_00ff_00ff_00ff
  bits = (bits | (bits >> 8)) & 0x0000_ffff_0000_ffff
  (bits | (bits >> 16)) & 0x0000_0000_ffff_ffff
}
