// Saves a map as bytes, and restores it from them.

part of signalmap

// Passes a save of the map to `write`, in pieces of at most 4,096 bytes, and stops if that fails.
// It allocates nothing.
pub fn SignalMap.save<E>(self, write: fn([u8]) fails E) fails E {
  layout.write_save(@header(), @store.in_use(), write)
}

fn SignalMap.header(self) -> Header {
  // No map has settings or squares that restoring would refuse.
  claim result.allows_all(@store.in_use()) and result.square_count == @store.size
  claim (result.version == 1) == @fits_version_1()

  settings = @settings()
  version = if version_1.allows_map(settings, @store.in_use()) { 1 } else { 2 }
  Header { version, square_count: u32(@store.size), settings }
}

// Why a save wasn't restored: it's :damaged, has an :unknown_version or is :too_large.
pub type BadSave = layout.BadSave

// Makes a map from a save. Pass it the bytes in order with `add`, and then call `finish`.
//
// It's unique since it holds the map's table, which a logger has no room to copy.
pub unique type Restorer {
  max_capacity: Int,
  stage: Stage = :preamble,
  // The part of the next record that has arrived. A row's record is the longest.
  pending: [u8; layout.row_size] = [0; layout.row_size],
  pending_size: Size = 0,
  // The CRC-32 of the records before that one.
  check: u32 = 0,
  rows: List<Row> = [],
  reading_count: Size = 0,
}
  claim @pending_size < (@stage.record_size() else layout.row_size)
  claim @reading_count == count_in(@rows) <= tally.max_readings
  claim @stage.may_follow(@rows)

// Which record comes next, if any does.
type Stage =
  | preamble
  | header(layout.Version)
  | row(Header)
  | check(Header)
  | ended(Header)
  | refused(BadSave)

spec fn Stage.may_follow(self, rows: [Row]) -> Bool {
  match self {
    :preamble | :header(_) => rows.is_empty()
    :row(header) => rows.size < header.square_count and header.allows_all(rows)
    :check(header) | :ended(header) => rows.size == header.square_count and header.allows_all(rows)
    :refused(_) => true
  }
}

// A save whose capacity is above max_capacity will be refused before its memory is taken.
pub fn Restorer.new(max_capacity: Int) -> Restorer { Restorer { max_capacity } }

// Takes the next piece of the save, of any size. After a refusal, every call fails the same way.
pub fn Restorer.add(edit self, piece: [u8]) fails BadSave {
  claim never panics
  claim terminates
  claim fails == (@stage is :refused(_))

  if @stage is :refused(reason) { fail reason }

  var rest = piece
  while not rest.is_empty() {
    decreases rest.size

    taken = @add_to_record(rest) catch reason {
      @stage = :refused(reason)
      fail reason
    }

    rest = rest[taken..]
  }
}

// Returns the map, unless the save was refused or cut short, or has squares that overlap.
pub fn Restorer.finish(take self) -> SignalMap fails BadSave {
  claim never panics
  claim terminates
  claim succeeds == (old @stage is :ended(_) and are_apart(old @rows))
  claim if succeeds {
    old @stage is :ended(saved)
      and saved == Header { ..result.header(), version: saved.version }
      and result.store.in_use() == old @rows
  }

  Restorer { stage, rows, reading_count, .. } = take self
  if stage is :refused(reason) { fail reason }
  :ended(header) = stage else fail :damaged

  capacity = header.settings.capacity
  store = Store.of_rows(rows, capacity, usual_batch(capacity)) else fail :damaged
  spec history = stand_ins.readings_for(store.in_use())
  proof stand_ins.give_the_rows(store.in_use())
  assemble(header.settings, store, reading_count, proof_only(history))
}

// Takes as many bytes as belong to the next record, and returns how many that was.
fn Restorer.add_to_record(edit self, bytes: [u8]) -> Size fails BadSave {
  proved require not bytes.is_empty()
  claim never panics
  claim terminates
  claim if succeeds { 1 <= result <= bytes.size and @stage is not :refused(_) }

  size = @stage.record_size() else fail :damaged
  taken = min(bytes.size, size - @pending_size)
  @pending[@pending_size..@pending_size + taken].copy_from(bytes[..taken])
  if @pending_size + taken < size {
    @pending_size += taken
  } else {
    @pending_size = 0
    record = @pending
    @read_record(record[..size])
  }

  taken
}

fn Stage.record_size(self) -> Size? {
  match self {
    :preamble => layout.preamble_size
    :header(version) => layout.header_size(version)
    :row(_) => layout.row_size
    :check(_) => layout.check_size
    :ended(_) | :refused(_) => none
  }
}

fn Restorer.read_record(edit self, record: [u8]) fails BadSave {
  proved require @stage.record_size() == record.size and @pending_size == 0
  claim never panics
  claim terminates
  claim @stage is not :refused(_)

  match @stage {
    :preamble => @stage = :header(layout.read_preamble(record))
    :header(version) => {
      header = layout.read_header(record, version) else fail :damaged
      if header.settings.capacity > @max_capacity { fail :too_large }
      @rows.reserve(header.settings.capacity + 1)
      @stage = stage_after_rows(header, 0)
    }

    :row(header) => {
      row = layout.read_row(record) else fail :damaged
      if not header.allows(row) { fail :damaged }
      if @reading_count + row.tally.count > tally.max_readings { fail :damaged }
      @rows.push(row)
      @reading_count += row.tally.count
      @stage = stage_after_rows(header, @rows.size)
    }

    :check(header) => {
      if record.load_le32(0) != @check { fail :damaged }
      @stage = :ended(header)
    }

    :ended(_) | :refused(_) => never
  }

  @check = crc.crc32(@check, record)
}

fn stage_after_rows(header: Header, row_count: Size) -> Stage {
  if row_count < header.square_count { :row(header) } else { :check(header) }
}
