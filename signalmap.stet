// A map of signal strength that fits in a fixed amount of memory.
//
// Each reading is counted in the square that covers the place where it was taken. When there
// are too many squares, the neighbors that agree best are merged into their parent.
//
// Each call has its own `claim never panics`. `must not panic` on the whole module would also bind
// the closures that callers pass in, and their releases could then be rejected.

pub module

part claim_words, combining, revisits, saving, stretches, proofs/combining, proofs/signalmap

import crc
import ./index
import ./key { Coordinate }
import ./layout { Header }
import ./merge_order { Partway, Round }
import ./proofs/areas
import ./proofs/new_squares
import ./proofs/singles
import ./proofs/stand_ins
import ./proofs/summaries
import ./row { Row, are_apart, area_in, count_in, summarizes }
import ./store { Store }
import ./tally
import ./weak_groups { Members }

// A signal strength, in dBm or any other whole unit in which more is better.
pub type Signal = tally.Signal

// The count, sum, min and max of some readings. It also has mean(), spread() and
// is_weak(threshold).
pub type Tally = tally.Tally

// The most squares that a map keeps.
pub type Capacity = store.Capacity

// Coordinates run from 0 to one less than this, in any unit, such as meters.
pub const map_side = key.map_side

// The length of a square's sides.
pub type Side = Int where 1 <= it <= map_side and it.is_power_of_two()

// A square covers x..x + side and y..y + side, and both x and y are multiples of its side.
pub data Square { x: Int, y: Int, side: Int, readings: Tally }

// Why a reading wasn't accepted.
pub type Refusal = off_map | signal_out_of_range | too_many_readings

pub Refusal is Shown {
  fn text(self) -> Text {
    match self {
      :off_map => "a coordinate isn't between 0 and {map_side - 1}"
      :signal_out_of_range => "the signal isn't between -32768 and 32767"
      :too_many_readings => "the map already has {tally.max_readings} readings"
    }
  }
}

// Why a starting side wasn't accepted.
pub type BadSide = not_a_power_of_two | below_smallest_side | above_side_limit

pub BadSide is Shown {
  fn text(self) -> Text {
    match self {
      :not_a_power_of_two => "the starting side isn't a power of two"
      :below_smallest_side => "the starting side is less than the smallest side"
      :above_side_limit => "the starting side is more than the side limit"
    }
  }
}

pub type SignalMap {
  pub readonly capacity: Capacity,
  // A square is weak if its mean is below this.
  pub readonly weak_below: Signal,
  // No square is wider than this. It doubles when room is needed and no merge within it is left.
  pub readonly side_limit: Side,
  // New squares are this wide, unless that would overlap another square.
  pub readonly starting_side: Side,
  // How many readings have been accepted.
  pub readonly reading_count: Size,
  smallest_level: key.Level,
  store: Store,
  // A number for each row, which means nothing between calls.
  scratch: List<u32>,
  // Every reading that was accepted, as a 1 by 1 square. It takes no memory. A save doesn't have
  // them, so a restored map starts with stand-ins that give the same totals.
  history: ProofOnly<List<Row>>,
}
  // Each reading is in a square, and each square has the count, sum and extremes of just the
  // readings that were taken within it. The store claims that no two squares overlap.
  claim summarizes(@store.in_use(), @history)
  claim @reading_count == @history.size == count_in(@store.in_use())
  claim every reading in @history { key.level(reading.key) == 0 }
  // The squares always fit, with a row to spare for the next reading.
  claim @store.size <= @capacity and @store.room() == @scratch.size == @capacity + 1
  claim row.have_level_at_least(@store.in_use(), @smallest_level)
  // No square is wider than the limit, and nor is a new one.
  claim row.have_level_at_most(@store.in_use(), level_of(@side_limit))
  claim @smallest_level <= level_of(@starting_side) <= level_of(@side_limit)

// Makes an empty map, and allocates all of its memory. The starting side begins as smallest_side,
// and squares are neighbors only if their parent's side is at most side_limit.
pub fn SignalMap.new(
  capacity: Capacity,
  weak_below: Signal,
  smallest_side: Side = 1,
  side_limit: Side = map_side,
) -> SignalMap {
  require smallest_side <= side_limit
  claim never panics
  claim result.history.is_empty()
    and result.capacity == capacity
    and result.weak_below == weak_below
    and result.side_limit == side_limit
  claim 1 << result.smallest_level == smallest_side == result.starting_side
    and result.is_unwidened()

  SignalMap {
    capacity,
    weak_below,
    side_limit,
    starting_side: smallest_side,
    reading_count: 0,
    smallest_level: level_of(smallest_side),
    store: Store(capacity, usual_batch(capacity)),
    scratch: new_scratch(capacity),
    history: proof_only([]),
  }
}

// A list that starts as zeros would only get its memory at the first overflow.
fn new_scratch(capacity: Capacity) -> List<u32> { List.filled(capacity + 1, u32(1)) }

// Sets how wide new squares start, which has to be from the smallest side up to the side limit.
pub fn SignalMap.set_starting_side(edit self, side: Int) fails BadSide {
  claim never allocates
  claim never panics
  claim terminates
  claim succeeds == (side.is_power_of_two() and 1 << @smallest_level <= side <= @side_limit)
  claim @starting_side == if succeeds { side } else { old @starting_side }
  claim identical(self, SignalMap { ..old self, starting_side: @starting_side })

  if not side.is_power_of_two() { fail :not_a_power_of_two }
  if side < side_of(@smallest_level) { fail :below_smallest_side }
  if side > @side_limit { fail :above_side_limit }
  @starting_side = side
}

// Counts a reading in the square that covers (x, y), and adds that square if there's none. If that
// makes too many squares, it merges some.
pub fn SignalMap.record(edit self, x: Int, y: Int, signal: Int) fails Refusal {
  claim never allocates
  claim never panics
  claim terminates
  claim fails
    == not (0 <= x < map_side
      and 0 <= y < map_side
      and -32768 <= signal <= 32767
      and old @reading_count < 0xffff_ffff)
  claim if succeeds { @reading_count == old @reading_count + 1 } else { identical(self, old self) }
  claim if succeeds {
    @history == old @history + [Row { key: key.of_point(x, y), tally: tally.single(i16(signal)) }]
  }

  claim if succeeds {
    merges_by_the_rules(old self, @history[old @history.size], @store.in_use(), @side_limit)
  }

  claim @side_limit >= old @side_limit
  claim @capacity == old @capacity and @weak_below == old @weak_below
  claim @smallest_level == old @smallest_level and @starting_side == old @starting_side
  claim if (old self).is_unwidened() { @is_unwidened() }

  point = point_key(x, y) else fail :off_map
  reading = tally.single(i16.of(signal) else fail :signal_out_of_range)
  if @reading_count >= tally.max_readings { fail :too_many_readings }

  spec taken = Row { key: point, tally: reading }
  spec before = @store.in_use()
  if @store.find_cover_nearby(point) is some(row) {
    @store.add_to(row, reading)
    proof summaries.reading_joins_row(before, @store.in_use(), row, @history, taken)
  } else {
    starts_wide = @starts_wide()
    added = Row { key: @new_square(point), tally: reading }
    proof summaries.reading_starts_row(before, added, @history, taken)
    @store.insert(added)
    spec full = @store.in_use()
    if @store.size > @capacity {
      var limit: key.Level = level_of(@side_limit)
      @store.free_rows(batch_size(@capacity), edit limit, @weak_below, edit @scratch)
      @side_limit = side_of(limit)
      proof summaries.summaries_chain(@store.in_use(), full, @history + [taken])
      proof summaries.squares_only_grow(@store.in_use(), full, @smallest_level)
      proof singles.stay_small(@store.in_use(), full, @smallest_level)
    } else if starts_wide {
      @store.sort_if_due()
      proof sorting_keeps_the_rules(
        @store.in_use(),
        full,
        @history + [taken],
        @smallest_level,
        level_of(@side_limit),
      )
    }
  }

  @reading_count += 1
  @history = proof_only(@history + [taken])
}

// Returns the square that a reading starts, at a point that no square covers. It's narrowed to miss
// any smaller squares, since taking them in would be a merge with room to spare.
fn SignalMap.new_square(self, point: key.Key) -> key.Key {
  spec rows = @store.in_use()
  proved require key.level(point) == 0 and not row.is_covered(point, rows)
  claim never panics
  claim terminates
  claim result == row.widest_clear(point, level_of(@starting_side), rows)
  claim key.holds(result, point) and row.is_clear(result, rows)
  claim @smallest_level <= key.level(result) <= level_of(@starting_side)

  proof new_squares.widest_fits(rows, point, @smallest_level, level_of(@starting_side))
  if @starts_wide() {
    return @store.widest_clear_square(point, level_of(@starting_side))
  }

  key.ancestor(point, @smallest_level)
}

fn SignalMap.starts_wide(self) -> Bool { level_of(@starting_side) > @smallest_level }

// Merging visits every square, so it frees an eighth of the table as well as the overflow.
fn batch_size(capacity: Capacity) -> Size { 1 + capacity / 8 }

// The last merge of a batch can free two rows more than were wanted.
fn usual_batch(capacity: Capacity) -> Size { batch_size(capacity) + 2 }

// Returns the square that covers a point, if there is one.
pub fn SignalMap.at(self, x: Int, y: Int) -> Square? {
  claim never allocates
  claim never panics
  claim terminates
  claim if result is some(square) { square.has_point((x, y)) and square.is_true_to(@history) }
  claim if result is some(square) { square.side <= @side_limit }
  claim (result is none) == @store.in_use().all(row => not outline(row).has_point((x, y)))

  point = try point_key(x, y)
  prove every row in @store.in_use() {
    key.holds(row.key, point) == outline(row).has_point((x, y))
  } by {
    key.holds_its_points(row.key, point)
  }

  proof squares_are_true(@store.in_use(), @history)
  proof sides_are_within(@store.in_use(), @side_limit)
  row = try @store.find_cover(point)
  square_of(@store.in_use()[row])
}

pub fn SignalMap.square_count(self) -> Size { @store.size }

// Visits every square, in no particular order, and stops if `visit` fails.
pub fn SignalMap.each_square<E>(self, visit: fn(Square) fails E) fails E {
  for row in @store.in_use() { visit(square_of(row)) }
}

// Lists every square, in order of y and then x.
pub fn SignalMap.squares(self) -> List<Square> {
  claim never panics
  claim terminates
  claim result.size == @square_count() <= @capacity

  // Squares never overlap, and every accepted reading is counted in exactly one.
  claim every point: (Int, Int) { squares_at(result, point) <= 1 }
  claim every reading in @history { squares_at(result, key.corner(reading.key)) == 1 }
  claim every square in result { square.is_true_to(@history) }
  claim every square in result { square.side <= @side_limit }

  squares = @store.in_use().map(square_of)
  prove squares == @store.in_use().map(outline)
  proof squares_are_true(@store.in_use(), @history)
  proof points_are_in_one_square(@store.in_use(), @history)
  proof sides_are_within(@store.in_use(), @side_limit)
  squares.sorted_by(square => (square.y, square.x))
}

fn level_of(side: Side) -> key.Level {
  claim 1 << result == side

  side.trailing_zeros()
}

fn side_of(level: key.Level) -> Side {
  claim level_of(result) == level

  1 << level
}

fn point_key(x: Int, y: Int) -> key.Key? {
  key.of_point(try Coordinate.of(x), try Coordinate.of(y))
}

fn square_of(row: Row) -> Square {
  claim result == outline(row)
  claim result.is_on_map() and result.readings == row.tally
  claim result.side * result.side == key.area(row.key) by { key.area_is_side_squared(row.key) }

  (x, y) = key.corner(row.key)
  Square { x, y, side: key.side(row.key), readings: row.tally }
}
