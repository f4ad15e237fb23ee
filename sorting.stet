// Puts the table's rows in Z order, without allocating.
//
// It's a merge sort of our own, since `sorted.sort_unstable` doesn't claim to leave its items in
// order, and the proofs about merging squares need that.

import ./row { Row }

pub spec fn are_sorted(rows: [Row], from: Int, to: Int) -> Bool {
  0 <= from <= to <= rows.size and every j in from..to {
    every i in from..j { rows[i].key <= rows[j].key }
  }
}

const short_run = 32

// Sorts the newer rows into the first `sorted_size`, in batches that fit in `spare`.
pub fn sort_rows(edit rows: [Row], sorted_size: Size, edit spare: [Row]) {
  proved require are_sorted(rows, 0, sorted_size)
  claim never panics
  claim terminates
  claim are_sorted(rows, 0, rows.size) and is_permutation(rows, old rows)

  if spare.is_empty() {
    insertion_sort(edit rows)
    return
  }

  var done = sorted_size
  while done < rows.size {
    invariant are_sorted(rows, 0, done) and is_permutation(rows, old rows)

    end = min(done + spare.size, rows.size)
    spec unsorted = rows
    sort_batch(edit rows[done..end], edit spare)
    proof part_is_reordered(rows, unsorted, done, end, old rows)
    merge_runs(edit rows[..end], done, edit spare)
    done = end
  }
}

// The sorted runs so far are on a stack, and the last two are merged whenever the last has caught
// up with the one before.
fn sort_batch(edit rows: [Row], edit spare: [Row]) {
  proved require rows.size <= spare.size
  claim never panics
  claim terminates
  claim are_sorted(rows, 0, rows.size) and is_permutation(rows, old rows)

  var bounds = [0; 64], runs = 0
  while runs > 1 or bounds[runs] < rows.size {
    invariant 0 <= runs < bounds.size and bounds[0] == 0 and bounds[runs] <= rows.size
    invariant every j in 0..runs + 1 {
      every i in 0..j { bounds[i] <= bounds[j] }
    }

    invariant every run in 0..runs { are_sorted(rows, bounds[run], bounds[run + 1]) }
    invariant is_permutation(rows, old rows)
    decreases (rows.size - bounds[runs], runs)

    spec before = rows
    end = bounds[runs]
    can_add = end < rows.size and runs + 1 < bounds.size
    if runs < 2 or (can_add and end - bounds[runs - 1] < bounds[runs - 1] - bounds[runs - 2]) {
      next_end = min(end + short_run, rows.size)
      insertion_sort(edit rows[end..next_end])
      runs += 1
      bounds[runs] = next_end
    } else {
      start = bounds[runs - 2]
      merge_runs(edit rows[start..end], bounds[runs - 1] - start, edit spare)
      proof part_is_reordered(rows, before, start, end, old rows)
      runs -= 1
      bounds[runs] = end
    }
  }
}

fn merge_runs(edit rows: [Row], middle: Size, edit spare: [Row]) {
  proved require are_sorted(rows, 0, middle) and are_sorted(rows, middle, rows.size)
  proved require rows.size - middle <= spare.size
  claim never panics
  claim terminates
  claim are_sorted(rows, 0, rows.size) and is_permutation(rows, old rows)

  edit added = spare[..rows.size - middle]
  added.copy_from(rows[middle..])
  merge_in(edit rows, added)
}

fn insertion_sort(edit rows: [Row]) {
  claim never panics
  claim terminates
  claim are_sorted(rows, 0, rows.size) and is_permutation(rows, old rows)

  for next in 0..rows.size {
    var at = next
    while at > 0 and rows[at - 1].key > rows[at].key {
      invariant 0 <= at <= next and is_permutation(rows, old rows)
      invariant every j in 0..next + 1 {
        every i in 0..j { j == at or rows[i].key <= rows[j].key }
      }

      rows.swap(at - 1, at)
      at -= 1
    }
  }
}

// The rows end with room for the added ones. Working from there, the older rows move up to let each
// new one in.
fn merge_in(edit rows: [Row], added: [Row]) {
  spec all = (old rows)[..rows.size - added.size] + added
  proved require are_sorted(rows, 0, rows.size - added.size) and are_sorted(added, 0, added.size)
  claim never panics
  claim terminates
  claim are_sorted(rows, 0, rows.size) and is_permutation(rows, all)

  var older = rows.size - added.size
  for at, row in reverse added {
    invariant are_sorted(rows, 0, older) and are_sorted(rows, older + at, rows.size)
    invariant every j in older + at..rows.size {
      (older == 0 or rows[older - 1].key <= rows[j].key)
        and (at == 0 or added[at - 1].key <= rows[j].key)
    }

    invariant is_permutation(rows[..older] + rows[older + at..] + added[..at], all)

    spec placed = rows[..older] + rows[older + at + 1..]
    while older > 0 and rows[older - 1].key > row.key {
      rows[older + at] = rows[older - 1]
      older -= 1
    }

    rows[older + at] = row
    prove rows[older + at..] == [row] + rows[older + at + 1..]
    prove rows[..older] + rows[older + at + 1..] == placed
    proof one_is_placed(rows[..older], row, rows[older + at + 1..], added[..at], all)
  }

  prove rows[..older] + rows[older..] + added[..0] == rows
}

proof fn one_is_placed(below: [Row], row: Row, above: [Row], waiting: [Row], all: [Row]) {
  require is_permutation(below + above + (waiting + [row]), all)
  claim is_permutation(below + ([row] + above) + waiting, all)
}

proof fn part_is_reordered(after: [Row], before: [Row], from: Int, to: Int, all: [Row]) {
  require 0 <= from <= to <= after.size == before.size, is_permutation(before, all)
  require after[..from] == before[..from], after[to..] == before[to..]
  require is_permutation(after[from..to], before[from..to])
  claim is_permutation(after, all)
}
