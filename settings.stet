// A map's settings, in the form that the code inside the package uses.
//
// Callers deal in sides, so a map keeps its three that way. The table, the merging and a save all
// deal in levels. `SignalMap.settings` and `assemble` convert between the two.

import ./key { Level }
import ./row { Row, have_level_at_least, have_level_at_most }
import ./tally { Signal }

// Rows are numbered by u32s, and there's one more of them than the capacity.
pub type Capacity = Int where 1 <= it < 0xffff_ffff

pub data Settings {
  capacity: Capacity,
  weak_below: Signal,
  smallest_level: Level,
  starting_level: Level,
  limit_level: Level,
}

pub fn Settings.starts_wide(self) -> Bool { @starting_level > @smallest_level }

// Whether the three levels are in order, and each of the rows is from the smallest to the limit.
pub spec fn Settings.are_kept_by(self, rows: [Row]) -> Bool {
  @smallest_level <= @starting_level <= @limit_level
    and have_level_at_least(rows, @smallest_level)
    and have_level_at_most(rows, @limit_level)
}
