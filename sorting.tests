import random
import ./key
import ./tally

fn row_at(x: Int) -> Row { Row { key: key.of_point(x, 0), tally: tally.single(-90) } }

test "rows are sorted whether or not the new ones fit in the spare rows" (
  older: List<u8>,
  newer: List<u8>,
  spare_size: u8,
) {
  var rows = (older.sorted() + newer).map(x => row_at(x))
  var spare = List.filled(spare_size, row_at(0))
  sort_rows(edit rows, older.size, edit spare)
  expect rows == (older + newer).sorted().map(x => row_at(x))
}

// Generated lists are mostly too short to be split.
test "long lists are sorted, in place or in the spare rows" (seed: u64) {
  var rng = random.new(seed)
  expected = List.filled_by(rng.below(600), x => row_at(x))
  var rows = copy expected, spare = List.filled(rng.below(700), row_at(0))
  rng.shuffle(edit rows)
  sort_rows(edit rows, 0, edit spare)
  expect rows == expected
}
