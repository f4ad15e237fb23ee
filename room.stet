// Makes room in a table that has overflowed, for both recording and combining.

part of signalmap

// A round visits every square, so it frees an eighth of the capacity as well as the overflow.
fn eighth_of(capacity: Capacity) -> Size { capacity / 8 }

// The most squares that a drive adds between rounds: that eighth, the one that overflows, and two
// more that a round's last merge can free.
fn usual_batch(capacity: Capacity) -> Size { eighth_of(capacity) + 3 }

// Runs one round of merging, and returns the limit's level after it.
fn make_room(edit store: Store, settings: Settings, edit scratch: [u32]) -> key.Level {
  spec before = (old store).in_use()
  proved require settings.capacity < store.size <= scratch.size
  proved require settings.are_kept_by(store.in_use())
  claim never panics
  claim terminates
  claim store.room() == (old store).room() and store.size <= settings.capacity
  claim summarizes(store.in_use(), before) and count_in(store.in_use()) == count_in(before)
  claim is_one_round(before, settings, store.in_use(), result)
  claim Settings { ..settings, limit_level: result }.are_kept_by(store.in_use())
  claim if version_1.fits(settings, before) { version_1.fits(settings, store.in_use()) }

  wanted = store.size - settings.capacity + eighth_of(settings.capacity)
  var limit: key.Level = settings.limit_level
  store.free_rows(wanted, edit limit, settings.weak_below, edit scratch)
  proof summaries.squares_only_grow(store.in_use(), before, settings.smallest_level)
  proof version_1.squares_still_fit(store.in_use(), before, settings.smallest_level)
  limit
}
