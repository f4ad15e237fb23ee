// Makes one map of two cars' work.

part of signalmap

// A weak square of either map is hidden if it's now part or all of a good one.
pub data Combined { map: SignalMap, hidden_weak_squares: Size }

// Why two maps weren't combined.
pub type Mismatch = thresholds_differ | smallest_sides_differ | too_many_readings

pub Mismatch is Shown {
  fn text(self) -> Text {
    match self {
      :thresholds_differ => "the maps have different thresholds"
      :smallest_sides_differ => "the maps have different smallest sides"
      :too_many_readings => "together the maps have more than {tally.max_readings} readings"
    }
  }
}

// Makes a new map with the readings of both. Any that they share are counted twice.
pub fn SignalMap.combine(self, other: SignalMap, capacity: Capacity) -> Combined fails Mismatch {
  spec both = @store.in_use() + other.store.in_use()
  claim never panics
  claim terminates
  claim fails
    == (@weak_below != other.weak_below
      or @smallest_side != other.smallest_side
      or @reading_count + other.reading_count > 0xffff_ffff)

  // With the type's own claims, this puts every reading of both in exactly one square.
  claim if succeeds { result.map.history == @history + other.history }
  claim if succeeds {
    result.map.capacity == capacity
      and result.map.weak_below == @weak_below
      and result.map.smallest_side == @smallest_side
      and result.map.starting_side == min(@starting_side, other.starting_side)
  }

  claim if succeeds and @fits_version_1() and other.fits_version_1() { result.map.fits_version_1() }
  claim if succeeds {
    combines_by_the_rules(both, level_of(max(@side_limit, other.side_limit)), result.map)
  }

  claim if succeeds {
    result.hidden_weak_squares
      == both.count(part => is_hidden(part, result.map.store.in_use(), @weak_below))
  }

  if @weak_below != other.weak_below { fail :thresholds_differ }
  if @smallest_side != other.smallest_side { fail :smallest_sides_differ }
  reading_count = @reading_count + other.reading_count
  if reading_count > tally.max_readings { fail :too_many_readings }

  (ours, theirs) = (@settings(), other.settings())
  var settings = Settings {
    ..ours,
    capacity,
    starting_level: min(ours.starting_level, theirs.starting_level),
    limit_level: max(ours.limit_level, theirs.limit_level),
  }

  parts = @store.in_use() + other.store.in_use()
  var all = settle_overlaps(parts)
  spec settled = Partway { rows: all.in_use() }
  proof settling_keeps_levels(settled.rows, parts, settings.smallest_level, settings.limit_level)
  if all.size > capacity {
    var scratch = List.filled(all.size, u32(0))
    settings.limit_level = make_room(edit all, settings, edit scratch)
    proof summaries.summaries_chain(all.in_use(), settled.rows, parts)
  }

  proof summaries.summaries_join(
    all.in_use(),
    @store.in_use(),
    other.store.in_use(),
    @history,
    other.history,
  )
  resized = all.with_capacity(capacity, usual_batch(capacity))
  map = assemble(settings, resized, reading_count, proof_only(@history + other.history))
  Combined { map, hidden_weak_squares: count_hidden(parts, all, @weak_below) }
}

// Returns a table in which each square has taken in those that it covers.
fn settle_overlaps(parts: [Row]) -> Store {
  proved require count_in(parts) <= tally.max_readings
  claim never panics
  claim terminates
  claim is_settled(result.in_use(), parts) and count_in(result.in_use()) == count_in(parts)

  // The largest go in first, so a square is either inside an earlier one or clear of them all. The
  // keys make the order the same, whichever map came first.
  largest_first = parts.sorted_by(part => (-key.level(part.key), part.key))
  prove are_largest_first(largest_first) and count_in(largest_first) == count_in(parts)

  // A table has room for one row more than its capacity.
  prove parts.size <= count_in(parts)
  var settled = Store(capacity: max(parts.size - 1, 1), usual_batch: 0, seed: index.seed_for(parts))
  for at, part in largest_first {
    invariant settled.size <= at and settled.room() >= parts.size
    invariant is_settled(settled.in_use(), largest_first[..at])
    invariant count_in(settled.in_use()) == count_in(largest_first[..at])

    spec before = settled.in_use()
    prove count_in(largest_first[..at + 1]) <= count_in(largest_first)
    if settled.find_cover(part.key) is some(row) {
      settled.add_to(row, part.tally)
      proof part_is_taken_in(before, settled.in_use(), row, largest_first, at)
    } else {
      proof part_stands_alone(before, largest_first, at)
      settled.insert(part)
    }
  }

  proof settling_ignores_order(settled.in_use(), largest_first, parts)
  settled
}

fn count_hidden(parts: [Row], store: Store, weak_below: Signal) -> Size {
  claim never panics
  claim terminates
  claim result == parts.count(part => is_hidden(part, store.in_use(), weak_below))

  parts.count(part => hides(store, part, weak_below))
}

// Whether a square that went into a table was weak, and is now in a good one.
fn hides(store: Store, part: Row, weak_below: Signal) -> Bool {
  claim never panics
  claim terminates
  claim result == is_hidden(part, store.in_use(), weak_below)

  part.tally.is_weak(weak_below)
    and store.find_cover(part.key) is some(row)
    and not store.in_use()[row].tally.is_weak(weak_below)
}
