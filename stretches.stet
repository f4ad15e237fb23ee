// Lists the weak stretches. weak_groups.stet finds which squares belong together.

part of signalmap

// A run of weak squares that touch at edges or corners. It lies within x..x + width and
// y..y + height, of which its squares cover `area`.
pub data Stretch {
  x: Int,
  y: Int,
  width: Int,
  height: Int,
  area: Int,
  square_count: Size,
  readings: Tally,
}

// Visits every weak stretch, in no particular order. It edits only the map's scratch space, which
// saves it from allocating.
pub fn SignalMap.each_weak_stretch<E>(edit self, visit: fn(Stretch) fails E) fails E {
  claim identical(self, SignalMap { ..old self, scratch: @scratch })

  each_stretch(@store, @weak_below, edit @scratch, visit)
}

// Lists the weak stretches, starting with the largest area.
pub fn SignalMap.weak_stretches(self) -> List<Stretch> {
  claim never panics
  claim terminates

  var found = List<Stretch>(), scratch = List.filled(@store.size, u32(0))
  each_stretch(@store, @weak_below, edit scratch, stretch => found.push(stretch))

  // Flipping the bits reverses the order, and can't overflow as negating could.
  found.sort_by(stretch => (~stretch.area, stretch.y, stretch.x))
  found
}

fn each_stretch<E>(
  store: Store,
  weak_below: Signal,
  edit scratch: [u32],
  visit: fn(Stretch) fails E,
) fails E {
  rows = store.in_use()
  weak_groups.each_group(store, weak_below, edit scratch, (first, others) => {
    visit(stretch_of_group(rows, first, others))
  })
}

fn stretch_of_group(rows: [Row], first: Size, others: Members) -> Stretch {
  proved require are_apart(rows) and count_in(rows) <= tally.max_readings
  proved require first == others.root < rows.size and others.passed() == 0
  claim never panics
  claim terminates
  claim result.is_on_map()

  proof areas.fit_in_the_map(rows)
  var stretch = stretch_of(square_of(rows[first]))
  for row in others {
    invariant _rest.root == first and _rest.passed() <= first and stretch.is_on_map()
    invariant stretch.area <= key.area(rows[first].key) + area_in(rows[.._rest.passed()])
    invariant stretch.readings.count <= rows[first].tally.count + count_in(rows[.._rest.passed()])
    decreases first - _rest.passed()

    prove key.area(rows[first].key) + area_in(rows[..row + 1]) <= area_in(rows)
    prove rows[first].tally.count + count_in(rows[..row + 1]) <= count_in(rows)
    prove stretch.area + key.area(rows[row].key)
      <= key.area(rows[first].key) + area_in(rows[..row + 1])
    prove stretch.readings.count + rows[row].tally.count
      <= rows[first].tally.count + count_in(rows[..row + 1])
    stretch.extend(square_of(rows[row]))
  }

  stretch
}

fn stretch_of(square: Square) -> Stretch {
  Square { x, y, side, readings } = square
  Stretch { x, y, width: side, height: side, area: side * side, square_count: 1, readings }
}

fn Stretch.extend(edit self, square: Square) {
  proved require @is_on_map() and square.is_on_map()
  proved require @area + square.side * square.side <= map_side * map_side
  proved require @readings.count + square.readings.count <= tally.max_readings
  claim never panics
  claim @is_on_map() and @area == old @area + square.side * square.side
  claim @readings.count == old @readings.count + square.readings.count

  end_x = max(@x + @width, square.x + square.side)
  end_y = max(@y + @height, square.y + square.side)
  (@x, @y) = (min(@x, square.x), min(@y, square.y))
  (@width, @height) = (end_x - @x, end_y - @y)
  @area += square.side * square.side
  @square_count += 1
  @readings = @readings.plus(square.readings)
}
