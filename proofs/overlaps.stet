// Why looking for repeats and for larger squares finds every overlap.

import ../key { Key }
import ../row { Row, are_apart, is_covered }

pub spec fn have_different_keys(rows: [Row]) -> Bool {
  every j in 0..rows.size {
    every i in 0..j { rows[i].key != rows[j].key }
  }
}

pub spec fn is_inside_another(square: Key, rows: [Row]) -> Bool {
  opaque

  any row in rows { row.key != square and key.holds(row.key, square) }
}

pub proof fn larger_holds_next_level(square: Key, rows: [Row]) {
  spec above = key.level(square) + 1

  claim is_inside_another(square, rows)
    == (above <= key.top_level and is_covered(key.ancestor(square, above), rows))

  prove every row in rows {
    (row.key != square and key.holds(row.key, square))
      == (above <= key.top_level and key.holds(row.key, key.ancestor(square, above)))
  } by {
    key.nested_or_apart(row.key, square)
    if above <= key.top_level { key.nested_or_apart(row.key, key.ancestor(square, above)) }
  }
}

pub proof fn apart_unless_nested(rows: [Row]) {
  require have_different_keys(rows)
  claim are_apart(rows) == every row in rows { not is_inside_another(row.key, rows) }

  if every row in rows { not is_inside_another(row.key, rows) } {
    prove every j in 0..rows.size {
      every i in 0..j { key.are_apart(rows[i].key, rows[j].key) }
    } by {
      key.nested_or_apart(rows[i].key, rows[j].key)
    }
  }
}
