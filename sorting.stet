// Puts the table's rows in Z order, without allocating.
//
// It has its own quicksort, since `sorted.sort_unstable` doesn't claim to leave its items in
// order, and the proofs about merging squares need that.

import ./row { Row }

pub spec fn are_sorted(rows: [Row], from: Int, to: Int) -> Bool {
  0 <= from <= to <= rows.size and every j in from..to {
    every i in from..j { rows[i].key <= rows[j].key }
  }
}

// Returns how many rows at the front are already sorted, given that the first `known` are.
pub fn sorted_run(rows: [Row], known: Size) -> Size {
  proved require are_sorted(rows, 0, known)
  claim are_sorted(rows, 0, result)

  for at in max(known, 1)..rows.size {
    if rows[at - 1].key > rows[at].key { return at }
  }

  rows.size
}

const short_run = 16

// It's fastest if the rows after the first `sorted_size` fit in `spare`.
pub fn sort_rows(edit rows: [Row], sorted_size: Size, edit spare: [Row]) {
  proved require are_sorted(rows, 0, sorted_size)
  claim never panics
  claim terminates
  claim are_sorted(rows, 0, rows.size) and is_permutation(rows, old rows)

  if rows.size - sorted_size > spare.size {
    sort_all(edit rows)
    return
  }

  edit added = spare[..rows.size - sorted_size]
  added.copy_from(rows[sorted_size..])
  sort_all(edit added)
  proof tail_is_reordered(rows, sorted_size, added)
  merge_in(edit rows, added)
}

// Splitting leaves each row close to its place. That only matters for speed, since the insertion
// sort is proved to finish the job from any order.
fn sort_all(edit rows: [Row]) {
  claim never panics
  claim terminates
  claim are_sorted(rows, 0, rows.size) and is_permutation(rows, old rows)

  // This stack has the end of each part that's left. A split halves the range of a part's 63-bit
  // keys, so it's always deep enough.
  var ends = [rows.size; 65], depth = 0, start = 0
  while start < rows.size {
    invariant -1 <= depth < ends.size and 0 <= start <= rows.size
    invariant every at in 0..depth + 1 { start <= ends[at] <= rows.size }
    invariant every j in 0..depth + 1 {
      every i in 0..j { ends[j] < ends[i] }
    }

    invariant ends[0] == rows.size and (start == rows.size or (depth >= 0 and start < ends[depth]))
    invariant is_permutation(rows, old rows)
    decreases (rows.size - start, ends.size - depth)

    end = ends[depth]
    spec before = rows
    middle = if end - start > short_run { start + split(edit rows[start..end]) } else { end }
    proof part_is_reordered(rows, before, start, end, old rows)
    if start < middle < end and depth + 1 < ends.size {
      depth += 1
      ends[depth] = middle
    } else {
      depth -= 1
      start = end
    }
  }

  insertion_sort(edit rows)
}

// Moves the rows in the lower half of the keys' range to the front, and returns how many they are.
fn split(edit rows: [Row]) -> Size {
  proved require not rows.is_empty()
  claim never panics
  claim result <= rows.size and is_permutation(rows, old rows)

  var low = rows[0].key, high = rows[0].key
  for row in rows { (low, high) = (min(low, row.key), max(high, row.key)) }

  // It swaps every time, since a branch on the comparison would be unpredictable.
  pivot = (u64(low) +% u64(high)) / 2
  var front = 0
  for at in 0..rows.size {
    is_low = rows[at].key <= pivot
    rows.swap(front, at)
    front += Int(is_low)
  }

  front
}

fn insertion_sort(edit rows: [Row]) {
  claim never panics
  claim terminates
  claim are_sorted(rows, 0, rows.size) and is_permutation(rows, old rows)

  for next in 0..rows.size {
    var at = next
    while at > 0 and rows[at - 1].key > rows[at].key {
      invariant every j in 0..next + 1 {
        every i in 0..j { j == at or rows[i].key <= rows[j].key }
      }

      rows.swap(at - 1, at)
      at -= 1
    }
  }
}

// The rows end with room for the added ones. Working from there, the older rows move up to let each
// new one in.
fn merge_in(edit rows: [Row], added: [Row]) {
  spec all = (old rows)[..rows.size - added.size] + added
  proved require are_sorted(rows, 0, rows.size - added.size) and are_sorted(added, 0, added.size)
  claim never panics
  claim terminates
  claim are_sorted(rows, 0, rows.size) and is_permutation(rows, all)

  var older = rows.size - added.size
  prove rows[..older] + rows[older + added.size..] + added[..added.size] == all
  for at, row in reverse added {
    invariant are_sorted(rows, 0, older) and are_sorted(rows, older + at, rows.size)
    invariant every j in older + at..rows.size {
      (older == 0 or rows[older - 1].key <= rows[j].key)
        and (at == 0 or added[at - 1].key <= rows[j].key)
    }

    invariant make_up(rows[..older] + rows[older + at..], added[..at], all)

    spec placed = rows[..older] + rows[older + at + 1..]
    while older > 0 and rows[older - 1].key > row.key {
      rows[older + at] = rows[older - 1]
      older -= 1
    }

    rows[older + at] = row
    prove rows[older + at..] == [row] + rows[older + at + 1..]
    prove rows[..older] + rows[older + at + 1..] == placed
    prove added[..at + 1] == added[..at] + [row]
    proof one_is_placed(rows[..older], row, rows[older + at + 1..], added[..at], all)
  }

  prove rows[..older] + rows[older..] + added[..0] == rows
}

// The prover can find this inside sort_rows, but only near its search limit, and a user's release
// has to repeat that search.
proof fn tail_is_reordered(rows: [Row], from: Int, tail: [Row]) {
  require 0 <= from <= rows.size, is_permutation(tail, rows[from..])
  claim is_permutation(rows[..from] + tail, rows)

  // Each row is in the tail as often as it was.
  prove every row: Row { (rows[..from] + tail).count_of(row) == rows.count_of(row) }
}

spec fn make_up(placed: [Row], waiting: [Row], all: [Row]) -> Bool {
  opaque

  is_permutation(placed + waiting, all)
}

proof fn one_is_placed(below: [Row], row: Row, above: [Row], waiting: [Row], all: [Row]) {
  require make_up(below + above, waiting + [row], all)
  claim make_up(below + ([row] + above), waiting, all)

  // Moving a row doesn't change how often any row appears.
  prove every each: Row {
    (below + ([row] + above) + waiting).count_of(each) == all.count_of(each)
  }
}

proof fn part_is_reordered(after: [Row], before: [Row], from: Int, to: Int, all: [Row]) {
  require 0 <= from <= to <= after.size == before.size, is_permutation(before, all)
  require after[..from] == before[..from], after[to..] == before[to..]
  require is_permutation(after[from..to], before[from..to])
  claim is_permutation(after, all)
}
