// Saves a map as bytes, and restores it from them.

part of signalmap

// Passes a save of the map to `write`, in pieces of at most 4,096 bytes, and stops if that fails.
// It allocates nothing.
pub fn SignalMap.save<E>(self, write: fn([u8]) fails E) fails E {
  layout.write_save(@header(), @store.in_use(), write)
}

fn SignalMap.header(self) -> Header {
  Header {
    capacity: @capacity,
    square_count: u32(@store.size),
    weak_below: @weak_below,
    smallest_level: @smallest_level,
    limit: level_of(@side_limit),
  }
}
