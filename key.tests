fn square(x: Coordinate, y: Coordinate, at_level: Level) -> Key {
  ancestor(of_point(x, y), at_level)
}

fn share_square(x: Int, y: Int, other_x: Int, other_y: Int, at_level: Level) -> Bool {
  side = 1 << at_level
  x / side == other_x / side and y / side == other_y / side
}

test "a key holds a square's size and position" (x: Coordinate, y: Coordinate, n: Level) {
  side = 1 << n
  expect level(square(x, y, n)) == n
  expect corner(square(x, y, n)) == (x - x % side, y - y % side)
}

test "covers and common_level agree with plain arithmetic, in each corner of the map" {
  start = each(0, map_side - 8)
  for x in start..start + 8 {
    for y in start..start + 8 {
      for n in 0..=top_level {
        outer = square(start + 2, start + 5, n)
        is_inside = share_square(x, y, start + 2, start + 5, n)
        expect covers(outer, of_point(x, y)) == is_inside
        if not is_inside {
          common = common_level(outer, of_point(x, y))
          expect share_square(x, y, start + 2, start + 5, common)
          expect not share_square(x, y, start + 2, start + 5, common - 1)
        }
      }
    }
  }
}

expect common_level(of_point(0, 0), of_point(map_side - 1, 0)) == top_level
expect not covers(square(0, 0, 1), square(0, 0, 2))
