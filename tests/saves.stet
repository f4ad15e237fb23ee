// Helpers for saves. `Save` writes one from README.md's layout, with none of the package's code.

import signalmap { BadSave, Restorer, SignalMap }

pub data SavedSquare {
  x: Int = 0,
  y: Int = 0,
  level: Int = 0,
  count: Int = 2,
  sum: Int = -210,
  min: Int = -130,
  max: Int = -80,
}

pub data Save {
  magic: Text = "SMAP",
  version: Int = 1,
  capacity: Int = 3,
  weak_below: Int = -100,
  smallest_level: Int = 0,
  limit_level: Int = 31,
  starting_level: Int = 0,
  squares: List<SavedSquare> = [],
}

pub fn Save.bytes(self) -> List<u8> {
  var fields: List<(Int, Int)> = [(@version, 4), (@capacity, 4), (@squares.size, 4)]
  fields.extend([(@weak_below, 2), (@smallest_level, 1), (@limit_level, 1)])
  if @version == 2 { fields.push((@starting_level, 1)) }
  for square in @squares {
    fields.extend([(square.x, 4), (square.y, 4), (square.level, 2), (square.count, 4)])
    fields.extend([(square.sum, 6), (square.min, 2), (square.max, 2)])
  }

  var bytes = copy @magic.bytes
  for (number, size) in fields { put(edit bytes, number, size) }
  put(edit bytes, plain_crc32(bytes), 4)
  bytes
}

// Whether it keeps the README's rules, apart from those that only large numbers can break.
pub fn Save.is_sound(self) -> Bool {
  if @version == 2 and not (@smallest_level <= @starting_level <= @limit_level) { return false }
  @squares.size <= @capacity and @smallest_level <= @limit_level and @squares.all(square => {
    SavedSquare { x, y, level, count, sum, min: low, max: high } = square
    x >= 0
      and y >= 0
      and x % (1 << level) == 0
      and y % (1 << level) == 0
      and @smallest_level <= level <= @limit_level
      and count >= (if @version == 1 and level > @smallest_level { 2 } else { 1 })
      and low <= high
      and (count - 1) * low + high <= sum <= (count - 1) * high + low
      and @squares.count(other => (other.x >> level, other.y >> level) == (x >> level, y >> level))
        == 1
  })
}

fn put(edit bytes: List<u8>, number: Int, size: Int) {
  for at in 0..size { bytes.push(u8.wrap(number >> (8 * at))) }
}

fn plain_crc32(bytes: [u8]) -> u32 {
  var register: u32 = 0xffff_ffff
  for byte in bytes {
    register ^= u32(byte)
    for _ in 0..8 { register = (register >> 1) ^ ((register & 1) * 0xedb8_8320) }
  }

  ~register
}

// Returns what the package itself writes.
pub fn save_of(map: SignalMap) -> List<u8> {
  var bytes = List<u8>()
  map.save(piece => bytes.extend(piece))
  bytes
}

pub fn restore(bytes: [u8], max_capacity: Int, piece_size: Size = 1 << 40) -> SignalMap {
  var restorer = Restorer(max_capacity)
  for piece in bytes.chunks(piece_size) { restorer.add(piece) }
  restorer.finish()
}

// Returns none if the save restores. The default has room for any of the tests' small saves.
pub fn refusal_of(bytes: [u8], max_capacity: Int = 8) -> BadSave? {
  _ = restore(bytes, max_capacity) catch reason { return reason }
  none
}

// No test could record billions of readings, so this restores a square at (0, 0) that has them.
pub fn map_with_count(count: Int, weak_below: Int = -100, level: Int = 0) -> SignalMap {
  square = SavedSquare { level, count, sum: 0, min: 0, max: 0 }
  restore(Save { weak_below, smallest_level: level, squares: [square] }.bytes(), 3)
}

// Whether two maps give the same answers, and the same save.
pub fn are_alike(a: SignalMap, b: SignalMap) -> Bool {
  (a.capacity, a.weak_below, a.side_limit) == (b.capacity, b.weak_below, b.side_limit)
    and a.starting_side == b.starting_side
    and (a.reading_count, a.square_count()) == (b.reading_count, b.square_count())
    and a.squares() == b.squares()
    and a.squares().all(square => b.at(square.x + square.side - 1, square.y) == square)
    and a.weak_stretches() == b.weak_stretches()
    and a.revisits(2) == b.revisits(2)
    and save_of(a) == save_of(b)
}
