// Which maps a save of version 1 can hold.
//
// Version 1 is from before there was a starting side. It has no byte for that side, and it refuses
// a wide square with just one reading, since only a merge could make a wide square then.
//
// Other tools may read no other version, so a map is saved in version 1 whenever it fits. A survey
// whose starting side is never set always does. That's why the functions that merge squares each
// claim `still_fits`.

part proofs/version_1

import ./key { Key }
import ./row { Row, count_in, inside }
import ./settings { Settings }

pub fn allows_map(settings: Settings, rows: [Row]) -> Bool {
  claim result == fits(settings, rows)

  allows_sides(settings) and rows.all(row => allows_square(settings, row))
}

pub fn allows_sides(settings: Settings) -> Bool {
  settings.starting_level == settings.smallest_level
}

pub fn allows_square(settings: Settings, row: Row) -> Bool {
  row.tally.count >= 2 or key.level(row.key) <= settings.smallest_level
}

// The same rule, in the words that claims use.
pub spec fn fits(settings: Settings, rows: [Row]) -> Bool {
  settings.starting_level == settings.smallest_level and squares_fit(rows, settings.smallest_level)
}

pub spec fn squares_fit(rows: [Row], smallest_level: Int) -> Bool {
  every row in rows { key.level(row.key) <= smallest_level or row.tally.count >= 2 }
}

// Whether each square with just one reading was there before. If so, and the squares fitted before,
// they still do, whatever the smallest side.
pub spec fn still_fits(after: [Row], before: [Row]) -> Bool {
  opaque

  every row in after { row.tally.count >= 2 or is_single_in(row.key, before) }
}

pub spec fn is_single_in(square: Key, rows: [Row]) -> Bool {
  opaque

  any row in rows { row.key == square and row.tally.count == 1 }
}
