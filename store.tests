import random

fn row_at(x: Int, y: Int, level: key.Level) -> Row {
  Row { key: key.ancestor(key.of_point(x, y), level), tally: tally.single(-90) }
}

test "a point is found in a square of any size, but a square isn't found in a smaller one" {
  var store = Store(3, usual_batch: 1)
  store.insert(row_at(0, 0, 3))
  store.insert(row_at(8, 0, 0))
  store.insert(row_at(1 << 30, 0, 30))
  expect store.find_cover(key.of_point(7, 7)) == 0
  expect store.find_cover(key.of_point(8, 0)) == 1
  expect store.find_cover(key.of_point(key.map_side - 1, 5)) == 2
  expect store.find_cover(key.of_point(9, 0)) is none
  expect store.find_cover(row_at(8, 0, 1).key) is none
}

// These sizes give full groups, searches that wrap around, and equal tags.
test "a full table finds each of its squares, and no other" (seed: u32) {
  var rng = random.new(seed)
  capacity = [1, 4, 9, 14, 300][rng.below(5)]
  ys = List.filled_by(capacity + 1, _ => rng.below(1 << 20))
  var store = Store(capacity, usual_batch: 1)
  for x, y in ys { store.insert(row_at(x, y, 0)) }

  for x, y in ys {
    expect store.find_cover(key.of_point(x, y)) == x
    expect store.find_cover(key.of_point(x, y + 1)) is none
  }
}

test "a list of rows makes a table just if none overlap, and it keeps their order" (seed: u32) {
  var rng = random.new(seed)
  rows = List.filled_by(rng.below(7), _ => {
    row_at(rng.below(8), rng.below(8), [0, 0, 0, 0, 1, 1, 2, key.top_level][rng.below(8)])
  })

  has_overlap = rows.any(outer => rows.count(row => key.covers(outer.key, row.key)) > 1)
  made = Store.of_rows(rows, capacity: 6, usual_batch: 1)
  expect (made is none) == has_overlap
  if made is some(store) {
    expect store.in_use() == rows
    for at, row in rows { expect store.find_cover(row.key) == at }
  }
}

test "the widest clear square is found whether or not the table has been sorted" (seed: u32) {
  var rng = random.new(seed), store = Store(200, usual_batch: each(1, 200))
  for _ in 0..200 {
    point = key.of_point(rng.below(128), rng.below(128))
    if store.find_cover(point) is not none { continue }

    highest = rng.below(4)
    squares = List.filled_by(highest + 1, level => key.ancestor(point, level))
    found = store.widest_clear_square(point, highest)
    expect found
      == squares.last_where(square => not store.in_use().any(row => key.covers(square, row.key)))
    store.insert(Row { key: found, tally: tally.single(-90) })
    store.sort_if_due()
  }
}

test "a table that's made from another's rows is sorted just when that one is" {
  var kept = Store(300, usual_batch: 1)
  for x in 1000..1050 { kept.insert(row_at(x, 0, 0)) }

  var made = Store.of_rows(copy kept.in_use(), 300, usual_batch: 1) else panic("they overlap")
  for x in reverse 0..200 {
    kept.insert(row_at(x, 0, 0))
    kept.sort_if_due()
    made.insert(row_at(x, 0, 0))
    made.sort_if_due()
    expect made.in_use() == kept.in_use()
  }

  expect kept.sorted_size > 100
}
