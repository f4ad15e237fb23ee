// README.md's saving example. test/readme_example.sh checks that the two are the same.

import io
import signalmap { BadSave, Restorer, SignalMap }

const capacity = 10_000

data BothSavesRefused {}
data DifferentSurveys {}

fn path_of(slot: Int) -> Path { "survey-{slot}.map" }

fn save(map: SignalMap, slot: Int) {
  file = io.open_to_write(path_of(slot))
  file.resize(0)  // A save can be shorter than the one before it.
  map.save(piece => file.add(piece))
  file.sync()
}

fn restore(slot: Int) -> SignalMap {
  var restorer = Restorer(max_capacity: capacity)
  io.open(path_of(slot)).read_with(f: piece => restorer.add(piece))
  restorer.finish()
}

// Each map is dropped before the next is restored, since there's only room for one.
fn newest_slot() -> Int? {
  slots = [0, 1].filter(slot => io.exists(path_of(slot)))
  var newest: Int? = none, most_readings = -1, first_settings: (Int, Int)? = none
  for slot in slots {
    map = restore(slot) catch BadSave(reason) {
      Console.print("slot {slot}: {reason}")

      // Only a damaged save may be written over. Any other could be the only copy of a survey.
      if reason is not :damaged { fail reason }
      continue
    }

    settings = (map.capacity, Int(map.weak_below))
    if first_settings is some(first) and first != settings {
      Console.print("the slots hold different surveys: their capacities or thresholds differ")
      fail DifferentSurveys {}
    }

    first_settings = settings
    if map.reading_count > most_readings { (newest, most_readings) = (slot, map.reading_count) }
  }

  // One power cut can't spoil both, so don't write a new survey over them.
  if newest is none and slots.size == 2 { fail BothSavesRefused {} }
  newest
}

fn run_day<E>(drive: fn(edit SignalMap) fails E) {
  newest = newest_slot()
  var map = if newest is some(slot) { restore(slot) } else { SignalMap(capacity, weak_below: -100) }
  morning_count = map.reading_count
  Console.print("readings this morning: {morning_count}")

  drive(edit map)

  save(map, slot: if newest == 0 { 1 } else { 0 })

  // With no new readings the slots tie, and the older could be taken tomorrow. It's replaced last,
  // so that a power cut always leaves one sound save.
  if newest is some(slot) and map.reading_count == morning_count { save(map, slot) }
}

fn main() {
  run_day(map => {
    map.record(x: 5, y: 5, signal: -80)  // The day's driving goes here.
  })
}
