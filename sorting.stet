// Puts the table's rows in Z order, without allocating.

import sorted
import ./row { Row }

pub spec fn are_sorted(rows: [Row], from: Int, to: Int) -> Bool {
  0 <= from <= to <= rows.size and every j in from..to {
    every i in from..j { rows[i].key <= rows[j].key }
  }
}

// It's fastest if the rows after the first `sorted_size` fit in `spare`.
pub fn sort_rows(edit rows: [Row], sorted_size: Size, edit spare: [Row]) {
  proved require are_sorted(rows, 0, sorted_size)
  claim never panics
  claim terminates
  claim are_sorted(rows, 0, rows.size) and is_permutation(rows, old rows)

  if rows.size - sorted_size > spare.size {
    sort_all(edit rows)
    return
  }

  edit added = spare[..rows.size - sorted_size]
  added.copy_from(rows[sorted_size..])
  sort_all(edit added)
  prove is_permutation(rows[..sorted_size] + added, rows)
  merge_in(edit rows, added)
}

fn sort_all(edit rows: [Row]) {
  claim never panics
  claim terminates
  claim are_sorted(rows, 0, rows.size) and is_permutation(rows, old rows)

  sorted.sort_unstable(edit rows, (a, b) => a.key < b.key)
  spec between = rows
  insertion_sort(edit rows)
  proof permutation_transitive(rows, between, old rows)
}

// `sort_unstable` doesn't claim to leave its items in order, so the proof rests on this. It finds
// nothing to move, and takes one comparison for each row.
fn insertion_sort(edit rows: [Row]) {
  claim never panics
  claim terminates
  claim are_sorted(rows, 0, rows.size) and is_permutation(rows, old rows)

  for next in 0..rows.size {
    invariant are_sorted(rows, 0, next) and is_permutation(rows, old rows)

    var at = next
    while at > 0 and rows[at - 1].key > rows[at].key {
      invariant 0 <= at <= next and is_permutation(rows, old rows)
      invariant every j in 0..next + 1 {
        every i in 0..j { j == at or rows[i].key <= rows[j].key }
      }

      rows.swap(at - 1, at)
      at -= 1
    }
  }
}

// The rows end with room for the added ones. Working from there, the older rows move up to let each
// new one in.
fn merge_in(edit rows: [Row], added: [Row]) {
  spec all = (old rows)[..rows.size - added.size] + added
  proved require are_sorted(rows, 0, rows.size - added.size) and are_sorted(added, 0, added.size)
  claim never panics
  claim terminates
  claim are_sorted(rows, 0, rows.size) and is_permutation(rows, all)

  var older = rows.size - added.size
  for at, row in reverse added {
    invariant are_sorted(rows, 0, older) and are_sorted(rows, older + at, rows.size)
    invariant every j in older + at..rows.size {
      (older == 0 or rows[older - 1].key <= rows[j].key)
        and (at == 0 or added[at - 1].key <= rows[j].key)
    }

    invariant is_permutation(rows[..older] + rows[older + at..] + added[..at], all)

    spec placed = rows[..older] + rows[older + at + 1..]
    while older > 0 and rows[older - 1].key > row.key {
      invariant are_sorted(rows, 0, older) and are_sorted(rows, older + at + 1, rows.size)
      invariant every j in older + at + 1..rows.size {
        (older == 0 or rows[older - 1].key <= rows[j].key) and row.key <= rows[j].key
      }

      invariant rows[..older] + rows[older + at + 1..] == placed

      rows[older + at] = rows[older - 1]
      older -= 1
    }

    rows[older + at] = row
    prove rows[older + at..] == [row] + rows[older + at + 1..]
    prove added[..at + 1] == added[..at] + [row]
    prove rows[..older] + rows[older + at + 1..] == placed
    proof one_is_placed(rows[..older], row, rows[older + at + 1..], added[..at], all)
  }

  prove rows[..older] + rows[older..] + added[..0] == rows
}

proof fn one_is_placed(below: [Row], row: Row, above: [Row], waiting: [Row], all: [Row]) {
  require is_permutation(below + above + (waiting + [row]), all)
  claim is_permutation(below + ([row] + above) + waiting, all)
}
