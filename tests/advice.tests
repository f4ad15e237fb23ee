// Follows README.md's advice on sides, taking the numbers from README.md itself.

import random
import signalmap { SignalMap, map_side }
import ./maps { empty_map }

const readme: [u8] = embed "../README.md"

// Returns the cells of each row in the table that has this heading.
fn readme_table(heading: Str) -> List<List<Text>> {
  (_, rest) = readme.utf8_lossy().cut_text("\n| {heading} |")
  (table, _) = (rest else panic("README.md has no such table")).cut_text("\n\n")
  table.lines()[2..].map(line => line.trim_chars("|").split('|').map(cell => copy cell.trim()))
}

fn number_in(cell: Str) -> Int { cell.words().first()?.to_int() else panic("not a number") }

// A row of the table of speeds. The speed is in meters a second, with a reading every second.
data Advice { speed: Int, side: Int }

fn table_of_speeds() -> List<Advice> {
  readme_table("Speed up to")
    .map(row => { Advice { speed: number_in(row[0]), side: number_in(row[1]) } })
}

// Drives 3 km of weak road at 8 m/s, with positions that are 1 m short and 1 m long in turn.
fn uneven_road(side: Int) -> SignalMap {
  var map = empty_map(1000)
  map.set_starting_side(side)
  for k in 1..=375 {
    map.record(if k % 2 == 1 { 8 * k - 1 } else { 8 * k + 1 }, 0, -110)
  }

  map
}

test "an error of 1 m cuts up a weak road at a side with no margin, but not at the advised side" {
  expect uneven_road(8).weak_stretches().size == 188

  side = table_of_speeds().first_where(row => row.speed >= 8)?.side else panic("no such row")
  stretches = uneven_road(side).weak_stretches()
  expect stretches.size == 1 and side == 16
  stretch = stretches[0]
  expect (stretch.square_count, stretch.width, stretch.height) == (188, 3008, 16)
  expect (stretch.readings.count, stretch.readings.sum) == (375, -41_250)
}

// The greatest error in a coordinate that the table is for.
const max_error = 3

// A straight weak road. Its heading is in tenths of a degree, and its seed chooses the errors.
data Road { x: u8, y: u8, heading: u16, seed: u32 }

type Car { map: SignalMap, road: Road, along: Int = 0, errors: random.Rng }

fn Car.new(road: Road) -> Car {
  Car { map: empty_map(10_000), road, errors: random.new(road.seed) }
}

// Takes a reading every second, until it has gone at least this far.
fn Car.drive(edit self, speed: Int, distance: Int) {
  angle = (F64(@road.heading) / 10.0).to_radians()
  for _ in 0..distance.ceil_div(speed) {
    @along += speed
    x = @measure(F64(@road.x) + F64(@along) * angle.cos())
    y = @measure(F64(@road.y) + F64(@along) * angle.sin())
    @map.record(100_000 + x, 100_000 + y, -110)
  }
}

// Two errors in three are as large as they can be, since those open the widest gaps.
fn Car.measure(edit self, coordinate: F64) -> Int {
  share = [-1.0, 1.0, 2.0 * @errors.float() - 1.0][@errors.below(3)]
  (coordinate + share * F64(max_error)).floor().to_int() else panic("the road is short")
}

test "at each speed in the table, a weak road is one stretch on any heading" (road: Road) {
  for Advice { speed, side } in table_of_speeds() {
    var car = Car(road)
    car.map.set_starting_side(side)
    car.drive(speed, distance: 3000)
    expect car.map.weak_stretches().size == 1
  }
}

test "the table gives the highest speed that each side allows" {
  rows = table_of_speeds()
  expect rows.map(row => (row.speed, row.side)) == [(2, 8), (10, 16), (26, 32), (58, 64)]
  expect rows.all(row => row.speed + 2 * max_error == row.side)
}

test "a weak road is cut if its side is widened only as the car speeds up" {
  var map = empty_map(1000)
  map.set_starting_side(16)
  map.record(0, 0, -110)
  map.set_starting_side(64)
  map.record(58, 0, -110)
  expect map.weak_stretches().size == 2
}

type TableRow = Int where 0 <= it < 4

test "a weak road is one stretch if its side changes as advised" (
  road: Road,
  rows: List<TableRow>,
) {
  advice = table_of_speeds()
  var car = Car(road), current = advice[0]
  car.drive(current.speed, distance: 1)
  for next in rows.map(row => advice[row]) {
    car.map.set_starting_side(next.side)
    if next.side > current.side { car.drive(current.speed, distance: 2 * next.side) }
    car.drive(next.speed, distance: 1)
    current = next
  }

  expect car.map.weak_stretches().size == 1
}

// What was driven at side 8, before the motorway. A street has its y, and is good.
type Earlier = nothing | street(Int) | motorway

// Counts the weak stretches after 3 km of weak motorway at this side, starting from this x.
fn motorway_stretches(earlier: Earlier, side: Int, from: Int = 0) -> Int {
  var map = empty_map(1000)
  match earlier {
    :nothing => {}
    :street(y) => for x in 0..=3000 by 8 { map.record(x, y, -70) }
    :motorway => for x in 0..=2976 by 31 { map.record(x, 0, -110) }
  }

  map.set_starting_side(side)
  for x in 0..=2976 by 31 { map.record(from + x, 0, -110) }
  map.weak_stretches().size
}

test "the README says how badly smaller squares cut up a weak motorway" {
  side = each(32, 64)
  counts = [
    motorway_stretches(:nothing, side),
    motorway_stretches(:street(8), side),
    motorway_stretches(:street(24), side),
    motorway_stretches(:motorway, side),
    motorway_stretches(:motorway, side, from: 15),
  ]
  expect counts == [1, 97, 91, 97, 91]
  expect readme_table("Driven earlier, at side 8").map(row => number_in(row[1])) == counts
}

// Drives 16 km of weak road, then a distant town that overflows the table, and then a good road
// that's 10 km from the first.
fn weak_road_and_later_good_one(side_limit: Int) -> SignalMap {
  var map = empty_map(10_000, side_limit)
  for x in 0..16_384 by 8 { map.record(x, 50_000, -110) }
  for at in 0..10_000 {
    map.record(200_000 + 8 * (at % 100), 8 * (at / 100), -80 + at % 7)
  }

  for x in 0..4000 by 8 { map.record(x, 60_000, -70) }
  map
}

test "with no limit a weak road spreads over a later good one, and the advised limit stops that" {
  unlimited = weak_road_and_later_good_one(map_side)
  expect unlimited.weak_stretches().map(each => (each.square_count, each.area / 1_000_000))
    == [(1, 268)]
  expect unlimited.at(2000, 60_000)?.readings.is_weak(-100) == true

  limited = weak_road_and_later_good_one(512)
  expect limited.at(2000, 60_000)?.readings.is_weak(-100) == false and limited.side_limit == 512
}
