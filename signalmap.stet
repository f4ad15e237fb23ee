// A map of signal strength that fits in a fixed amount of memory.
//
// Each reading is counted in the square that covers the place where it was taken. When there
// are too many squares, the neighbors that agree best are merged into their parent.
//
// This file has the map, the rules that it always keeps, and the calls that look at its squares.
// Each other job has its own part, with its public calls.
//
// Each call has its own `claim never panics`. `must not panic` on the whole module would also bind
// the closures that callers pass in, and their releases could then be rejected.

pub module

part claim_words
part combining
part recording
part revisits
part room
part saving
part stretches
part proofs/combining
part proofs/recording
part proofs/signalmap

import crc
import ./index
import ./key { Coordinate }
import ./layout { Header }
import ./merge_order { Partway, Round }
import ./proofs/areas
import ./proofs/new_squares
import ./proofs/stand_ins
import ./proofs/summaries
import ./row { Row, are_apart, area_in, count_in, summarizes }
import ./settings { Settings }
import ./store { Store }
import ./tally
import ./version_1
import ./weak_groups { Members }

// A signal strength, in dBm or any other whole unit in which more is better.
pub type Signal = tally.Signal

// The count, sum, min and max of some readings. It also has mean(), spread() and
// is_weak(threshold).
pub type Tally = tally.Tally

// The most squares that a map keeps.
pub type Capacity = settings.Capacity

// Coordinates run from 0 to one less than this, in any unit, such as meters.
pub const map_side = key.map_side

// The length of a square's sides.
pub type Side = Int where 1 <= it <= map_side and it.is_power_of_two()

// A square covers x..x + side and y..y + side, and both x and y are multiples of its side.
pub data Square { x: Int, y: Int, side: Int, readings: Tally }

pub type SignalMap {
  pub readonly capacity: Capacity,
  // A square is weak if its mean is below this.
  pub readonly weak_below: Signal,
  // No square is wider than this. It doubles when room is needed and no merge within it is left.
  pub readonly side_limit: Side,
  // New squares are this wide, unless that would overlap another square.
  pub readonly starting_side: Side,
  smallest_side: Side,
  // How many readings have been accepted.
  pub readonly reading_count: Size,
  store: Store,
  // A number for each row, which means nothing between calls.
  scratch: List<u32>,
  // Every reading that was accepted, as a 1 by 1 square. It takes no memory. A save doesn't have
  // them, so a restored map starts with stand-ins that give the same totals.
  history: ProofOnly<List<Row>>,
}
  // Each reading is in a square, and each square has the count, sum and extremes of just the
  // readings that were taken within it. The store claims that no two squares overlap.
  claim summarizes(@store.in_use(), @history)
  claim @reading_count == @history.size == count_in(@store.in_use())
  claim every reading in @history { key.level(reading.key) == 0 }
  // The squares always fit, with a row to spare for the next reading.
  claim @store.size <= @capacity and @store.room() == @scratch.size == @capacity + 1
  // Every square is from the smallest side to the limit, and so is a new one.
  claim row.have_level_at_least(@store.in_use(), level_of(@smallest_side))
  claim row.have_level_at_most(@store.in_use(), level_of(@side_limit))
  claim @smallest_side <= @starting_side <= @side_limit

// Makes an empty map, and allocates all of its memory. The starting side begins as smallest_side,
// and squares are neighbors only if their parent's side is at most side_limit.
pub fn SignalMap.new(
  capacity: Capacity,
  weak_below: Signal,
  smallest_side: Side = 1,
  side_limit: Side = map_side,
) -> SignalMap {
  require smallest_side <= side_limit
  claim never panics
  claim result.history.is_empty()
    and result.capacity == capacity
    and result.weak_below == weak_below
    and result.side_limit == side_limit
  claim result.smallest_side == smallest_side == result.starting_side and result.fits_version_1()

  smallest_level = level_of(smallest_side)
  settings = Settings {
    capacity,
    weak_below,
    smallest_level,
    starting_level: smallest_level,
    limit_level: level_of(side_limit),
  }

  assemble(settings, Store(capacity, usual_batch(capacity)), reading_count: 0, proof_only([]))
}

// Every map is made here, whether it's new, restored or combined.
fn assemble(
  settings: Settings,
  take store: Store,
  reading_count: Size,
  history: ProofOnly<List<Row>>,
) -> SignalMap {
  proved require summarizes(store.in_use(), history)
  proved require reading_count == history.size == count_in(store.in_use())
  proved require every reading in history { key.level(reading.key) == 0 }
  proved require settings.are_kept_by(store.in_use())
  proved require store.size <= settings.capacity and store.room() == settings.capacity + 1
  claim result.settings() == settings and result.history == history
  claim result.store.in_use() == (old store).in_use()

  SignalMap {
    capacity: settings.capacity,
    weak_below: settings.weak_below,
    side_limit: side_of(settings.limit_level),
    starting_side: side_of(settings.starting_level),
    smallest_side: side_of(settings.smallest_level),
    reading_count,
    store,
    // A list that starts as zeros would only get its memory at the first overflow.
    scratch: List.filled(settings.capacity + 1, u32(1)),
    history,
  }
}

fn SignalMap.settings(self) -> Settings {
  claim result.capacity == @capacity and result.weak_below == @weak_below
  claim 1 << result.smallest_level == @smallest_side
    and 1 << result.starting_level == @starting_side
    and 1 << result.limit_level == @side_limit
  claim result.are_kept_by(@store.in_use())

  Settings {
    capacity: @capacity,
    weak_below: @weak_below,
    smallest_level: level_of(@smallest_side),
    starting_level: level_of(@starting_side),
    limit_level: level_of(@side_limit),
  }
}

// Returns the square that covers a point, if there is one.
pub fn SignalMap.at(self, x: Int, y: Int) -> Square? {
  claim never allocates
  claim never panics
  claim terminates
  claim if result is some(square) { square.has_point((x, y)) and square.is_true_to(@history) }
  claim if result is some(square) { square.side <= @side_limit }
  claim (result is none) == @store.in_use().all(row => not outline(row).has_point((x, y)))

  point = try point_key(x, y)
  prove every row in @store.in_use() {
    key.holds(row.key, point) == outline(row).has_point((x, y))
  } by {
    key.holds_its_points(row.key, point)
  }

  proof squares_are_true(@store.in_use(), @history)
  proof sides_are_within(@store.in_use(), @side_limit)
  row = try @store.find_cover(point)
  square_of(@store.in_use()[row])
}

pub fn SignalMap.square_count(self) -> Size { @store.size }

// Visits every square, in no particular order, and stops if `visit` fails.
pub fn SignalMap.each_square<E>(self, visit: fn(Square) fails E) fails E {
  for row in @store.in_use() { visit(square_of(row)) }
}

// Lists every square, in order of y and then x.
pub fn SignalMap.squares(self) -> List<Square> {
  claim never panics
  claim terminates
  claim result.size == @square_count() <= @capacity

  // Squares never overlap, and every accepted reading is counted in exactly one.
  claim every point: (Int, Int) { squares_at(result, point) <= 1 }
  claim every reading in @history { squares_at(result, key.corner(reading.key)) == 1 }
  claim every square in result { square.is_true_to(@history) }
  claim every square in result { square.side <= @side_limit }

  squares = @store.in_use().map(square_of)
  prove squares == @store.in_use().map(outline)
  proof squares_are_true(@store.in_use(), @history)
  proof points_are_in_one_square(@store.in_use(), @history)
  proof sides_are_within(@store.in_use(), @side_limit)
  squares.sorted_by(square => (square.y, square.x))
}

fn level_of(side: Side) -> key.Level {
  claim 1 << result == side

  side.trailing_zeros()
}

fn side_of(level: key.Level) -> Side {
  claim level_of(result) == level

  1 << level
}

fn point_key(x: Int, y: Int) -> key.Key? {
  key.of_point(try Coordinate.of(x), try Coordinate.of(y))
}

fn square_of(row: Row) -> Square {
  claim result == outline(row)
  claim result.is_on_map() and result.readings == row.tally
  claim result.side * result.side == key.area(row.key) by { key.area_is_side_squared(row.key) }

  (x, y) = key.corner(row.key)
  Square { x, y, side: key.side(row.key), readings: row.tally }
}
