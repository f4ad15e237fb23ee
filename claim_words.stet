// The words that the map's claims use. None of it is compiled.
//
// They're kept apart from the code that they check, however alike the two look, so that one slip
// can't change both. row.stet has the words for lists of rows, and merge_order.stet for a round.

part of signalmap

// Squares

spec fn outline(row: Row) -> Square {
  (x, y) = key.corner(row.key)
  Square { x, y, side: key.side(row.key), readings: row.tally }
}

spec fn Square.has_point(self, point: (Int, Int)) -> Bool {
  @x <= point.0 < @x + @side and @y <= point.1 < @y + @side
}

// Whether it has the count, sum and extremes of just the readings that were taken within its sides.
spec fn Square.is_true_to(self, history: [Row]) -> Bool {
  row.is_total_of(@readings, history.filter(reading => @has_point(key.corner(reading.key))))
}

spec fn squares_at(squares: [Square], point: (Int, Int)) -> Int {
  squares.count(square => square.has_point(point))
}

spec fn Square.is_on_map(self) -> Bool {
  @side >= 1 and 0 <= @x <= map_side - @side and 0 <= @y <= map_side - @side
}

spec fn Stretch.is_on_map(self) -> Bool {
  0 <= @x < @x + @width <= map_side
    and 0 <= @y < @y + @height <= map_side
    and @area >= 1
    and @square_count <= @readings.count
}

// Places to drive again

spec fn is_mixed(readings: Tally, weak_below: Signal) -> Bool {
  (readings.min < weak_below) != (readings.max < weak_below)
}

spec fn is_doubtful(readings: Tally, weak_below: Signal, min_readings: Int) -> Bool {
  opaque

  is_mixed(readings, weak_below) or readings.count < min_readings
}

spec fn revisit_of(row: Row, weak_below: Signal) -> Revisit {
  Revisit {
    square: outline(row),
    reason: if is_mixed(row.tally, weak_below) { :mixed } else { :few_readings },
  }
}

// Recording and combining

spec fn SignalMap.fits_version_1(self) -> Bool { version_1.fits(@settings(), @store.in_use()) }

// A round frees an eighth of the table and at most two squares more, starting with those that agree
// best. The limit is the level that it ends with.
spec fn is_one_round(before: [Row], settings: Settings, after: [Row], limit: Int) -> Bool {
  target = settings.capacity - settings.capacity / 8
  round = Round {
    rows: before,
    limit: settings.limit_level,
    target,
    weak_below: settings.weak_below,
  }

  target - 2 <= after.size <= target and round.may_end_with(after, limit)
}

// Whether it's a single reading at a point, which the map has room to count.
spec fn SignalMap.can_take(self, reading: Row) -> Bool {
  key.level(reading.key) == 0 and reading.tally.count == 1 and @reading_count < tally.max_readings
}

// Whether this is what recording a reading may make of the map before.
spec fn SignalMap.has_recorded(self, before: SignalMap, reading: Row) -> Bool {
  @reading_count == before.reading_count + 1
    and @history == before.history + [reading]
    and merges_by_the_rules(before, reading, @store.in_use(), @side_limit)
    and @side_limit >= before.side_limit
    and (@capacity, @weak_below) == (before.capacity, before.weak_below)
    and (@smallest_side, @starting_side) == (before.smallest_side, before.starting_side)
    and if before.fits_version_1() { @fits_version_1() } else { true }
}

// There's a round only when a reading needs one square more than the capacity. Nothing else changes
// the side limit.
spec fn merges_by_the_rules(map: SignalMap, reading: Row, after: [Row], side_limit: Side) -> Bool {
  before = map.store.in_use()
  if row.is_covered(reading.key, before) {
    return side_limit == map.side_limit
      and after.size == before.size
      and every at, row in before { after[at].key == row.key }
  }

  started = row.widest_clear(reading.key, level_of(map.starting_side), before)
  grown = before + [Row { ..reading, key: started }]
  if grown.size <= map.capacity {
    return side_limit == map.side_limit
      and if map.starting_side > map.smallest_side {
        is_permutation(after, grown)
      } else {
        after == grown
      }
  }

  is_one_round(grown, map.settings(), after, level_of(side_limit))
}

// Overlaps are settled, and then there's a round only if the squares don't fit. The limit is the
// level that it would start with.
spec fn combines_by_the_rules(parts: [Row], limit: key.Level, map: SignalMap) -> Bool {
  after = map.store.in_use()
  settings = Settings { ..map.settings(), limit_level: limit }
  any settled: Partway {
    is_settled(settled.rows, parts)
      and if settled.rows.size <= map.capacity {
        after == settled.rows and level_of(map.side_limit) == limit
      } else {
        is_one_round(settled.rows, settings, after, level_of(map.side_limit))
      }
  }
}

// Whether the rows are just the outermost of the parts, with the totals of all that are inside
// them.
spec fn is_settled(rows: [Row], parts: [Row]) -> Bool {
  opaque

  claim if result { summarizes(rows, parts) }

  are_apart(rows) and summarizes(rows, parts) and have_keys_of(rows, parts)
}

spec fn have_keys_of(rows: [Row], parts: [Row]) -> Bool {
  every row in rows {
    any part in parts { part.key == row.key }
  }
}

// This doesn't call `is_weak`, so it can't share a mistake there.
spec fn is_hidden(part: Row, rows: [Row], weak_below: Signal) -> Bool {
  opaque

  part.tally.sum < weak_below * part.tally.count and any row in rows {
    key.holds(row.key, part.key) and row.tally.sum >= weak_below * row.tally.count
  }
}
