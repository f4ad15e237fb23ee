import system { FakeDisk, FakeStdout }
import ../tests/saves { refusal_of, save_of }

with Fs, Disk, FileInfo, FileControl = FakeDisk.new(), Stdout, Console = FakeStdout {}

// A save of a weak road, with a square for each reading.
fn road_save(readings: Int, room: Int = 10_000, weak_below: i16 = -100) -> List<u8> {
  var map = SignalMap(room, weak_below)
  for at in 0..readings { map.record(10 * at, 0, -110) }
  save_of(map)
}

fn cut_short(bytes: [u8]) -> List<u8> { copy bytes[..30] }

fn with_version(take bytes: List<u8>, version: u32) -> List<u8> {
  bytes.store_le32(4, version)
  bytes
}

fn put(slot: Int, bytes: [u8]) { io.save(path_of(slot), bytes) }

fn contents(slot: Int) -> List<u8>? {
  if io.exists(path_of(slot)) { io.read(path_of(slot)) } else { none }
}

// Returns the lines that have been printed since the last call.
fn printed() -> Text { replace(edit Stdout.out, []).utf8_lossy() }

// Expects the day to end with a failure before any driving, and with the disk untouched.
fn expect_stop() {
  changes = Disk.changes_tried
  expect run_day(_ => panic("the day's driving began")) fails _
  expect Disk.changes_tried == changes
}

test "a save that's cut short is reported and written over, and the other is kept" {
  put(0, cut_short(road_save(1000)))
  put(1, road_save(10))
  expect main() == 0
  expect printed() == "slot 0: the save is damaged\nreadings this morning: 10\n"
  expect restore(0).reading_count == 11 and contents(1) == road_save(10)
}

test "a new survey starts if the only save is cut short" {
  put(0, cut_short(road_save(1000)))
  expect main() == 0
  expect printed() == "slot 0: the save is damaged\nreadings this morning: 0\n"
  expect restore(0).reading_count == 1 and contents(1) is none
}

test "the day stops if both saves are cut short" {
  for slot in 0..2 { put(slot, cut_short(road_save(1000))) }
  expect_stop()
  expect printed() == "slot 0: the save is damaged\nslot 1: the save is damaged\n"
}

test "the day stops at a save that's too large, alone or beside an older one" {
  slot = each(0, 1)
  if slot == 1 { put(0, road_save(10)) }
  put(slot, road_save(1000, room: 50_000))
  expect_stop()
  expect printed() == "slot {slot}: the saved map is too large for the room that was given\n"
}

test "the day stops at a save of an unknown version, alone or beside an older one" {
  slot = each(0, 1)
  if slot == 1 { put(0, road_save(10)) }
  put(slot, with_version(road_save(1000), 3))
  expect_stop()
  expect printed() == "slot {slot}: the save has an unknown version\n"
}

test "if both saves are too large, the day stops at the first" {
  for slot in 0..2 { put(slot, road_save(10, room: 50_000)) }
  expect_stop()
  expect printed() == "slot 0: the saved map is too large for the room that was given\n"
}

test "the day stops if either slot can't be read, though the other is sound" {
  for slot in 0..2 { put(slot, road_save(10 + slot)) }
  Fs.denied = ["survey-{each(0, 1)}.map"]
  expect_stop()
}

// A place in a save of two readings.
type Offset = Int where 0 <= it < 72

type Held = nothing | sound | larger(u16) | of_version(u32) | changed(Offset, u8) | cut(Offset)

fn Held.bytes(self) -> List<u8>? {
  var bytes = road_save(2)
  match self {
    :nothing => return none
    :sound => {}
    :larger(extra) => bytes = road_save(2, room: 10_001 + Int(extra))
    :of_version(version) => bytes = with_version(bytes, version)
    :changed(at, bits) => bytes[at] ^= bits
    :cut(at) => bytes.truncate(at)
  }

  bytes
}

test "the day goes on only if a power cut could explain every refusal" (held: [Held; 2]) {
  var refusals = List<(Int, BadSave)>()
  for slot, each_held in held {
    bytes = each_held.bytes() else continue
    put(slot, bytes)
    if refusal_of(bytes, capacity) is some(reason) { refusals.push((slot, reason)) }
  }

  if refusals.first_where(((_, reason)) => reason != :damaged) is some((slot, reason)) {
    expect_stop()
    expect printed().contains("slot {slot}: {reason}\n")
  } else if refusals.size == 2 {
    expect_stop()
  } else {
    expect main() == 0
  }
}

test "the day stops if the slots have different thresholds or capacities" {
  put(0, road_save(1000))
  put(1, each(road_save(2000, weak_below: -95), road_save(2000, room: 5000)))
  expect_stop()
}

test "slots with the same threshold and capacity are taken as one survey" {
  put(0, road_save(1000))
  put(1, road_save(2000))
  expect main() == 0
  expect printed() == "readings this morning: 2000\n"
  expect restore(0).reading_count == 2001 and contents(1) == road_save(2000)
}

test "if the slots tie but differ, slot 0 is taken" {
  put(0, road_save(10))
  var widened = restore(0)
  widened.set_starting_side(32)
  put(1, save_of(widened))

  expect main() == 0 and contents(0) == road_save(10)
  expect restore(1).reading_count == 11 and restore(1).starting_side == 1
}

// There are few choices of each setting, so that two surveys often agree.
data Survey { is_small: Bool, is_strict: Bool, is_coarse: Bool, has_limit: Bool, readings: u8 }

fn Survey.bytes(self) -> List<u8> {
  var map = SignalMap(
    capacity: if @is_small { 9999 } else { 10_000 },
    weak_below: if @is_strict { -99 } else { -100 },
    smallest_side: if @is_coarse { 8 } else { 1 },
    side_limit: if @has_limit { 512 } else { 1 << 31 },
  )
  for at in 0..Int(@readings) { map.record(10 * at, 0, -110) }
  save_of(map)
}

test "two saves are one survey just if their capacities and thresholds agree" (
  a: Survey,
  b: Survey,
) {
  put(0, a.bytes())
  put(1, b.bytes())
  if a.is_small != b.is_small or a.is_strict != b.is_strict {
    expect_stop()
    expect printed() == "the slots hold different surveys: their capacities or thresholds differ\n"
    return
  }

  expect main() == 0
  expect printed() == "readings this morning: {max(a.readings, b.readings)}\n"
  expect if a.readings >= b.readings { contents(0) == a.bytes() } else { contents(1) == b.bytes() }
}

// No night in these tests makes more changes to the disk, so a cut can come at any of them.
const most_changes = 16

// Returns the count of readings and the starting side that the next day would begin with.
fn next_morning() -> (Int, Int) {
  map = restore(newest_slot() else panic("no sound save"))
  (map.reading_count, map.starting_side)
}

test "a day with no readings keeps its starting side" {
  expect main() == 0
  for side in [32, 16] {
    run_day(map => map.set_starting_side(side))
    expect next_morning() == (1, side)
  }
}

test "a power cut on a night with no readings leaves that day's side or the one before" {
  expect main() == 0
  run_day(map => map.set_starting_side(32))
  changes_before_cut = each(0..=most_changes)
  Disk.power_loss_after = changes_before_cut
  run_day(map => map.set_starting_side(16)) catch io.Error(_) {
    expect changes_before_cut < most_changes
  }

  Disk.restart(each(0..8))
  expect next_morning() is (1, 32) | (1, 16)
}

// A long drive makes a save that can tear in several places.
table Driving | readings: Int {
  parked      | 0
  short       | 1
  long        | 30
}

type Level = Int where 0 <= it <= 3
type Changes = Int where 0 <= it <= most_changes

data PowerCut { after: Changes, seed: u8 }
data Day { driving: Driving, starting_level: Level, cut: PowerCut? }

type Days = List<Day> where it.size <= 6

test "each morning has last night's map, or after a power cut that of the morning before" (
  days: Days,
  garbles: Bool,
) {
  Disk.garbles_torn_writes = garbles
  var possible = [road_save(0), road_save(0)]
  for day in days + [Day { driving: :parked, starting_level: 0, cut: none }] {
    Disk.power_loss_after = day.cut?.after else -1
    var is_saved = true
    run_day(map => {
      morning = save_of(map)
      expect possible.has(morning)
      map.set_starting_side(1 << day.starting_level)
      for _ in 0..day.driving.readings { map.record(10 * map.reading_count, 0, -110) }
      possible = [morning, save_of(map)]
    }) catch io.Error(_) {
      expect day.cut is some(cut) and cut.after < most_changes
      is_saved = false
    }

    if is_saved { possible[0] = possible[1] }

    // The logger is switched off each night, which loses anything that wasn't synced.
    Disk.restart(day.cut?.seed else 0)
  }
}
