// A set of levels, with a bit for each.

import ./key { Level }

pub type Levels = u32

// It's above the top level if the set is empty.
pub fn lowest(levels: Levels) -> Int { levels.trailing_zeros() }

pub fn without_lowest(levels: Levels) -> Levels { levels & (levels -% 1) }
pub fn with_level(levels: Levels, level: Level) -> Levels { levels | (u32(1) << level) }

// Drops the levels that are below this one.
pub fn from_level(levels: Levels, first: Level) -> Levels {
  claim every level in 0..32 {
    has_level(result, level) == (has_level(levels, level) and level >= first)
  }

  levels & (u32.max_value() <<% first)
}

pub spec fn has_level(levels: Levels, level: Int) -> Bool {
  opaque

  claim if result { 0 <= level <= key.top_level }

  0 <= level <= key.top_level and (levels >> level) & 1 == 1
}

pub proof fn lowest_level(levels: Levels) {
  claim every level in 0..32 {
    if has_level(levels, level) { lowest(levels) <= level }
  }

  claim if lowest(levels) < 32 { has_level(levels, lowest(levels)) }
  claim every level in 0..32 {
    has_level(without_lowest(levels), level)
      == (has_level(levels, level) and level != lowest(levels))
  }
}

pub proof fn added_level(levels: Levels, added: Level) {
  claim every level in 0..32 {
    has_level(with_level(levels, added), level) == (has_level(levels, level) or level == added)
  }
}
