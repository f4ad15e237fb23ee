// The bytes of a save, which README.md describes for other tools.
//
// A save is a preamble, a header, a record for each square and a CRC-32 of all of those. The
// squares stay in the table's order, since that breaks the last ties among the weak stretches.

import crc
import ./key { Coordinate, Level }
import ./row { Row }
import ./settings { Capacity, Settings }
import ./tally
import ./version_1

const magic = "SMAP"

// Version 2 can hold any map. version_1.stet says which maps the older one can.
pub type Version = Int where 1 <= it <= 2

pub const preamble_size = 8
pub const row_size = 24
pub const check_size = 4

const max_header_size = 13
const max_piece_size = 4096
const rows_per_piece = max_piece_size / row_size

// Why a save wasn't restored.
pub type BadSave = damaged | unknown_version | too_large

pub BadSave is Shown {
  fn text(self) -> Text {
    match self {
      :damaged => "the save is damaged"
      :unknown_version => "the save has an unknown version"
      :too_large => "the saved map is too large for the room that was given"
    }
  }
}

pub data Header { version: Version, square_count: u32, settings: Settings }

// Version 1 leaves off the last byte, which is the starting side's level.
pub fn header_size(version: Version) -> Size {
  if version == 1 { max_header_size - 1 } else { max_header_size }
}

fn Header.is_possible(self) -> Bool {
  @square_count <= @settings.capacity
    and @settings.smallest_level <= @settings.starting_level <= @settings.limit_level
    and (@version > 1 or version_1.allows_sides(@settings))
}

// Whether a map with these settings could have this square.
pub fn Header.allows(self, row: Row) -> Bool {
  @settings.smallest_level <= key.level(row.key) <= @settings.limit_level
    and (@version > 1 or version_1.allows_square(@settings, row))
}

pub spec fn Header.allows_all(self, rows: [Row]) -> Bool {
  @is_possible() and every row in rows { @allows(row) }
}

pub fn write_save<E>(header: Header, rows: [Row], write: fn([u8]) fails E) fails E {
  var piece = [u8(0); max_piece_size]
  piece[..4].copy_from(magic)
  piece.store_le32(4, u32(header.version))
  piece[preamble_size..preamble_size + max_header_size].copy_from(header_bytes(header))
  header_end = preamble_size + header_size(header.version)
  var check = crc.crc32(0, piece[..header_end])
  write(piece[..header_end])

  for batch in rows.chunks(rows_per_piece) {
    for at, row in batch {
      piece[at * row_size..(at + 1) * row_size].copy_from(row_bytes(row))
    }

    check = crc.crc32(check, piece[..batch.size * row_size])
    write(piece[..batch.size * row_size])
  }

  write(check.le_bytes())
}

pub fn read_preamble(bytes: [u8]) -> Version fails BadSave {
  require bytes.size == preamble_size

  if not bytes.starts_with(magic) { fail :damaged }
  Version.of(bytes.load_le32(4)) else fail :unknown_version
}

fn header_bytes(header: Header) -> [u8; max_header_size] {
  var bytes = [u8(0); max_header_size]
  bytes.store_le32(0, u32(header.settings.capacity))
  bytes.store_le32(4, header.square_count)
  bytes.store_le16(8, u16.wrap(header.settings.weak_below))
  bytes[10] = u8(header.settings.smallest_level)
  bytes[11] = u8(header.settings.limit_level)
  bytes[12] = u8(header.settings.starting_level)
  bytes
}

// Returns none if no map could have these settings.
pub fn read_header(bytes: [u8], version: Version) -> Header? {
  require bytes.size == header_size(version)

  // A header that stops short of the starting side starts squares at the smallest.
  settings = Settings {
    capacity: try Capacity.of(bytes.load_le32(0)),
    weak_below: i16.wrap(bytes.load_le16(8)),
    smallest_level: try Level.of(bytes[10]),
    starting_level: try Level.of(bytes.get(12) else bytes[10]),
    limit_level: try Level.of(bytes[11]),
  }

  header = Header { version, square_count: bytes.load_le32(4), settings }
  if not header.is_possible() { return none }
  header
}

fn row_bytes(row: Row) -> [u8; row_size] {
  (x, y) = key.corner(row.key)
  var bytes = [u8(0); row_size]
  bytes.store_le32(0, u32(x))
  bytes.store_le32(4, u32(y))
  bytes.store_le16(8, u16(key.level(row.key)))
  bytes.store_le32(10, row.tally.count)

  // Any sum fits in 48 bits.
  bytes.store_le32(14, u32.wrap(row.tally.sum))
  bytes.store_le16(18, u16.wrap(row.tally.sum >> 32))
  bytes.store_le16(20, u16.wrap(row.tally.min))
  bytes.store_le16(22, u16.wrap(row.tally.max))
  bytes
}

// Returns none if it isn't a square of the grid, or no readings could give its totals.
pub fn read_row(bytes: [u8]) -> Row? {
  require bytes.size == row_size

  x = try Coordinate.of(bytes.load_le32(0))
  y = try Coordinate.of(bytes.load_le32(4))
  square = key.ancestor(key.of_point(x, y), try Level.of(bytes.load_le16(8)))
  if key.corner(square) != (x, y) { return none }

  totals = try tally.of_totals(
    count: bytes.load_le32(10),
    sum: Int(i16.wrap(bytes.load_le16(18))) * (1 << 32) + bytes.load_le32(14),
    min: i16.wrap(bytes.load_le16(20)),
    max: i16.wrap(bytes.load_le16(22)),
  )
  Row { key: square, tally: totals }
}

// Nothing is lost in a record, and none that a map writes is refused. No proof uses this, but it's
// the only claim that ties reading to writing.
pub proof fn records_read_back(header: Header, row: Row) {
  claim if header.is_possible() {
    read_header(header_bytes(header)[..header_size(header.version)], header.version) == header
  }

  claim read_row(row_bytes(row)) == row

  key.is_named_by_corner(row.key)
}
