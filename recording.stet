// Takes readings, and sets how wide the squares that they start are.

part of signalmap

// Why a reading wasn't accepted.
pub type Refusal = off_map | signal_out_of_range | too_many_readings

pub Refusal is Shown {
  fn text(self) -> Text {
    match self {
      :off_map => "a coordinate isn't between 0 and {map_side - 1}"
      :signal_out_of_range => "the signal isn't between -32768 and 32767"
      :too_many_readings => "the map already has {tally.max_readings} readings"
    }
  }
}

// Why a starting side wasn't accepted.
pub type BadSide = not_a_power_of_two | below_smallest_side | above_side_limit

pub BadSide is Shown {
  fn text(self) -> Text {
    match self {
      :not_a_power_of_two => "the starting side isn't a power of two"
      :below_smallest_side => "the starting side is less than the smallest side"
      :above_side_limit => "the starting side is more than the side limit"
    }
  }
}

// Sets how wide new squares start, which has to be from the smallest side up to the side limit.
pub fn SignalMap.set_starting_side(edit self, side: Int) fails BadSide {
  claim never allocates
  claim never panics
  claim terminates
  claim succeeds == (side.is_power_of_two() and @smallest_side <= side <= @side_limit)
  claim @starting_side == if succeeds { side } else { old @starting_side }
  claim identical(self, SignalMap { ..old self, starting_side: @starting_side })

  if not side.is_power_of_two() { fail :not_a_power_of_two }
  if side < @smallest_side { fail :below_smallest_side }
  if side > @side_limit { fail :above_side_limit }
  @starting_side = side
}

// Counts a reading in the square that covers (x, y), and adds that square if there's none. If that
// makes too many squares, it merges some.
pub fn SignalMap.record(edit self, x: Int, y: Int, signal: Int) fails Refusal {
  claim never allocates
  claim never panics
  claim terminates
  claim fails
    == not (0 <= x < map_side
      and 0 <= y < map_side
      and -32768 <= signal <= 32767
      and old @reading_count < 0xffff_ffff)
  claim if succeeds {
    @has_recorded(old self, Row { key: key.of_point(x, y), tally: tally.single(i16(signal)) })
  } else {
    identical(self, old self)
  }

  point = point_key(x, y) else fail :off_map
  strength = i16.of(signal) else fail :signal_out_of_range
  if @reading_count >= tally.max_readings { fail :too_many_readings }

  reading = Row { key: point, tally: tally.single(strength) }
  if @store.find_cover_nearby(point) is some(row) {
    @add_to_square(row, reading)
  } else {
    @start_square(reading)
  }
}

fn SignalMap.add_to_square(edit self, row: Size, reading: Row) {
  spec before = (old self).store.in_use()
  proved require @can_take(reading)
  proved require row < @store.size and key.holds(@store.in_use()[row].key, reading.key)
  claim never panics
  claim @has_recorded(old self, reading)

  @store.add_to(row, reading.tally)
  @reading_count += 1
  @history = proof_only(@history + [reading])

  proof summaries.reading_joins_row(before, @store.in_use(), row, old @history, reading)
}

fn SignalMap.start_square(edit self, reading: Row) {
  spec before = (old self).store.in_use()
  proved require @can_take(reading) and not row.is_covered(reading.key, @store.in_use())
  claim never panics
  claim terminates
  claim @has_recorded(old self, reading)

  settings = @settings()
  added = Row { ..reading, key: new_square(@store, settings, reading.key) }
  @store.insert(added)
  @reading_count += 1
  @history = proof_only(@history + [reading])

  if @store.size > @capacity {
    @side_limit = side_of(make_room(edit @store, settings, edit @scratch))
  } else if settings.starts_wide() {
    @store.sort_if_due()
  }

  proof square_is_started(before, added, @store.in_use(), old @history, reading)
}

// Returns the square that a reading starts, at a point that no square covers. It's narrowed to miss
// any smaller squares, since taking them in would be a merge with room to spare.
fn new_square(store: Store, settings: Settings, point: key.Key) -> key.Key {
  spec rows = store.in_use()
  proved require settings.are_kept_by(rows)
  proved require key.level(point) == 0 and not row.is_covered(point, rows)
  claim never panics
  claim terminates
  claim result == row.widest_clear(point, settings.starting_level, rows)
  claim key.holds(result, point) and row.is_clear(result, rows)
  claim settings.smallest_level <= key.level(result) <= settings.starting_level

  proof new_squares.widest_fits(rows, point, settings.smallest_level, settings.starting_level)
  if settings.starts_wide() {
    return store.widest_clear_square(point, settings.starting_level)
  }

  key.ancestor(point, settings.smallest_level)
}
