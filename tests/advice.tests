// Follows README.md's advice on sides, taking the numbers from README.md itself.

import signalmap { SignalMap }

const readme: [u8] = embed "../README.md"

// Returns the cells of each row in the table that has this heading.
fn readme_table(heading: Str) -> List<List<Text>> {
  (_, rest) = readme.utf8_lossy().cut_text("\n| {heading} |")
  (table, _) = (rest else panic("README.md has no such table")).cut_text("\n\n")
  table.lines()[2..].map(line => line.trim_chars("|").split('|').map(cell => copy cell.trim()))
}

fn number_in(cell: Str) -> Int { cell.words().first()?.to_int() else panic("not a number") }

// A row of the table of speeds. The speed is in meters a second, with a reading every second.
data Advice { speed: Int, side: Int }

fn table_of_speeds() -> List<Advice> {
  readme_table("Speed up to")
    .map(row => { Advice { speed: number_in(row[0]), side: number_in(row[1]) } })
}

fn empty_map(capacity: Int, side: Int) -> SignalMap {
  var map = SignalMap(capacity, weak_below: -100, smallest_side: 8)
  map.set_starting_side(side)
  map
}

// Drives 3 km of weak road at 8 m/s, with positions that are 1 m short and 1 m long in turn.
fn uneven_road(side: Int) -> SignalMap {
  var map = empty_map(1000, side)
  for k in 1..=375 {
    map.record(if k % 2 == 1 { 8 * k - 1 } else { 8 * k + 1 }, 0, -110)
  }

  map
}

test "an error of 1 m cuts up a weak road at a side with no margin, but not at the advised side" {
  expect uneven_road(8).weak_stretches().size == 188

  side = table_of_speeds().first_where(row => row.speed >= 8)?.side else panic("no such row")
  stretches = uneven_road(side).weak_stretches()
  expect stretches.size == 1 and side == 16
  stretch = stretches[0]
  expect (stretch.square_count, stretch.width, stretch.height) == (188, 3008, 16)
  expect (stretch.readings.count, stretch.readings.sum) == (375, -41_250)
}
