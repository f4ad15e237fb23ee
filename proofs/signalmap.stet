// From facts about keys, to the corners and sides that callers see.

part of signalmap

proof fn squares_are_true(rows: [Row], history: [Row]) {
  require summarizes(rows, history), every reading in history { key.level(reading.key) == 0 }
  claim every each in rows { outline(each).is_true_to(history) } by {
    unfold summarizes(rows, history)
    prove every reading in history {
      key.holds(each.key, reading.key) == outline(each).has_point(key.corner(reading.key))
    } by {
      key.holds_its_points(each.key, reading.key)
    }
  }
}

proof fn points_are_in_one_square(rows: [Row], history: [Row]) {
  require are_apart(rows)
  require summarizes(rows, history), every reading in history { key.level(reading.key) == 0 }
  claim every point: (Int, Int) { squares_at(rows.map(outline), point) <= 1 }
  claim every reading in history { squares_at(rows.map(outline), key.corner(reading.key)) >= 1 }

  prove every point: (Int, Int) { squares_at(rows.map(outline), point) <= 1 } by {
    no_point_is_shared(rows, point)
  }

  prove every reading in history {
    squares_at(rows.map(outline), key.corner(reading.key)) >= 1
  } by {
    prove every row in rows {
      key.holds(row.key, reading.key) == outline(row).has_point(key.corner(reading.key))
    } by {
      key.holds_its_points(row.key, reading.key)
    }
  }
}

proof fn no_point_is_shared(rows: [Row], point: (Int, Int)) {
  require are_apart(rows)
  claim squares_at(rows.map(outline), point) <= 1

  if rows.is_empty() { return }
  (others, last) = (rows[..rows.size - 1], rows[rows.size - 1])
  no_point_is_shared(others, point)
  if outline(last).has_point(point) {
    prove every row in others { not outline(row).has_point(point) } by {
      key.holds_its_points(row.key, key.of_point(point.0, point.1))
      key.holds_its_points(last.key, key.of_point(point.0, point.1))
    }
  }
}

proof fn sides_are_within(rows: [Row], side_limit: Side) {
  require row.have_level_at_most(rows, level_of(side_limit))
  claim every each in rows { outline(each).side <= side_limit }
}
