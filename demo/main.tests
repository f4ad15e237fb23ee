test "the valley is a weak stretch of its own, and the land by each mast is good" {
  var map = SignalMap(capacity: 3000, weak_below: -100, smallest_side: 64)
  drive(edit map)
  expect masts.all(((x, y)) => symbol_at(map, x, y) is "+" | ":" | ".")
  expect symbol_at(map, 10_000, 11_000) == "#"
  expect map.weak_stretches().any(stretch => {
    8500 < stretch.x < 10_000 < stretch.x + stretch.width < 11_500
      and 9500 < stretch.y < 11_000 < stretch.y + stretch.height < 12_500
  })
}
