// Makes one map of two cars' work.

part of signalmap

// A weak square of either map is hidden if it's now part or all of a good one.
pub data Combined { map: SignalMap, hidden_weak_squares: Size }

// Why two maps weren't combined.
pub type Mismatch = thresholds_differ | smallest_sides_differ | too_many_readings

pub Mismatch is Shown {
  fn text(self) -> Text {
    match self {
      :thresholds_differ => "the maps have different thresholds"
      :smallest_sides_differ => "the maps have different smallest sides"
      :too_many_readings => "together the maps have more than {tally.max_readings} readings"
    }
  }
}

// Makes a new map with the readings of both. Any that they share are counted twice.
pub fn SignalMap.combine(self, other: SignalMap, capacity: Capacity) -> Combined fails Mismatch {
  if @weak_below != other.weak_below { fail :thresholds_differ }
  if @smallest_level != other.smallest_level { fail :smallest_sides_differ }
  reading_count = @reading_count + other.reading_count
  if reading_count > tally.max_readings { fail :too_many_readings }

  parts = @store.in_use() + other.store.in_use()
  var all = settle_overlaps(parts)
  var limit: key.Level = max(level_of(@side_limit), level_of(other.side_limit))
  if all.size > capacity {
    var scratch = List.filled(all.size, u32(0))
    all.free_rows(all.size - capacity + capacity / 8, edit limit, @weak_below, edit scratch)
  }

  map = SignalMap {
    capacity,
    weak_below: @weak_below,
    side_limit: side_of(limit),
    reading_count,
    smallest_level: @smallest_level,
    store: all.with_capacity(capacity, usual_batch(capacity)),
    scratch: new_scratch(capacity),
    history: proof_only(@history + other.history),
  }

  hidden_weak_squares = parts.count(part => map.hides(part))
  Combined { map, hidden_weak_squares }
}

// Returns a table in which each square has taken in those that it covers.
fn settle_overlaps(parts: [Row]) -> Store {
  // The largest go in first, so a square is either inside an earlier one or clear of them all. The
  // keys make the order the same, whichever map came first.
  largest_first = parts.sorted_by(part => (-key.level(part.key), part.key))

  // A table has room for one row more than its capacity.
  var settled = Store(capacity: max(parts.size - 1, 1), usual_batch: 0, seed: index.seed_for(parts))
  for part in largest_first {
    if settled.find_cover(part.key) is some(row) {
      settled.add_to(row, part.tally)
    } else {
      settled.insert(part)
    }
  }

  settled
}

// Whether a square that went into this map was weak, and is now in a good one.
fn SignalMap.hides(self, part: Row) -> Bool {
  part.tally.is_weak(@weak_below)
    and @store.find_cover(part.key) is some(row)
    and not @store.in_use()[row].tally.is_weak(@weak_below)
}
