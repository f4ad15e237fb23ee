// The bytes of a save, which README.md describes for other tools.
//
// A save is a preamble, a header, a record for each square and a CRC-32 of all of those. The
// squares stay in the table's order, since that breaks the last ties among the weak stretches.

import crc
import ./key { Level }
import ./row { Row }
import ./store { Capacity }
import ./tally { Signal }

const magic = "SMAP"
const version = 1

pub const preamble_size = 8
pub const header_size = 12
pub const row_size = 24
pub const check_size = 4

const max_piece_size = 4096
const rows_per_piece = max_piece_size / row_size

pub data Header {
  capacity: Capacity,
  square_count: u32,
  weak_below: Signal,
  smallest_level: Level,
  limit: Level,
}

pub fn write_save<E>(header: Header, rows: [Row], write: fn([u8]) fails E) fails E {
  var piece = [u8(0); max_piece_size]
  piece[..4].copy_from(magic)
  piece.store_le32(4, version)
  piece[preamble_size..preamble_size + header_size].copy_from(header_bytes(header))
  var check = crc.crc32(0, piece[..preamble_size + header_size])
  write(piece[..preamble_size + header_size])

  for batch in rows.chunks(rows_per_piece) {
    for at, row in batch {
      piece[at * row_size..(at + 1) * row_size].copy_from(row_bytes(row))
    }

    check = crc.crc32(check, piece[..batch.size * row_size])
    write(piece[..batch.size * row_size])
  }

  write(check.le_bytes())
}

fn header_bytes(header: Header) -> [u8; header_size] {
  var bytes = [u8(0); header_size]
  bytes.store_le32(0, u32(header.capacity))
  bytes.store_le32(4, header.square_count)
  bytes.store_le16(8, u16.wrap(header.weak_below))
  bytes[10] = u8(header.smallest_level)
  bytes[11] = u8(header.limit)
  bytes
}

fn row_bytes(row: Row) -> [u8; row_size] {
  (x, y) = key.corner(row.key)
  var bytes = [u8(0); row_size]
  bytes.store_le32(0, u32(x))
  bytes.store_le32(4, u32(y))
  bytes.store_le16(8, u16(key.level(row.key)))
  bytes.store_le32(10, row.tally.count)

  // Any sum fits in 48 bits.
  bytes.store_le32(14, u32.wrap(row.tally.sum))
  bytes.store_le16(18, u16.wrap(row.tally.sum >> 32))
  bytes.store_le16(20, u16.wrap(row.tally.min))
  bytes.store_le16(22, u16.wrap(row.tally.max))
  bytes
}
