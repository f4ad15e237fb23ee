// Finds the groups of weak squares that touch at an edge or a corner, without allocating.
//
// It needs one link for each row. The links are first a union-find forest, in which a group's root
// is its last row. Then they're turned into a ring for each group, which rises from the first row
// to the root and goes back.

import ./key { Coordinate }
import ./store { Store }
import ./tally { Signal }

// The rows of a group, apart from its root.
pub type Members { links: [u32], root: Size, row: Size }

pub Members is Iterator {
  fn next(edit self) -> Size? {
    next_row = @links[@row]
    if next_row == @root { return none }
    @row = next_row
    @row
  }
}

// Calls `visit` with the root of each group, and its other rows.
pub fn each_group<E>(
  store: Store,
  weak_below: Signal,
  edit scratch: [u32],
  visit: fn(Size, Members) fails E,
) fails E {
  rows = store.in_use()
  edit links = scratch[..rows.size]
  join_neighbors(store, weak_below, edit links)
  make_rings(edit links)

  for root, row in rows {
    if links[root] <= root and row.tally.is_weak(weak_below) {
      visit(root, Members { links, root, row: root })
    }
  }
}

const directions = [(-1, -1), (0, -1), (1, -1), (-1, 0), (1, 0), (-1, 1), (0, 1), (1, 1)]

// A square looks only for neighbors that are at least its own size, as the smaller ones find it.
fn join_neighbors(store: Store, weak_below: Signal, edit links: [u32]) {
  rows = store.in_use()
  for at in 0..rows.size { links[at] = u32(at) }

  for at, row in rows {
    if not row.tally.is_weak(weak_below) { continue }
    for (across, down) in directions {
      beside = next_square(row.key, across, down) else continue
      neighbor = store.find_cover(beside) else continue
      if rows[neighbor].tally.is_weak(weak_below) { join(edit links, at, neighbor) }
    }
  }
}

// Returns the square of the same size that's one step away, unless that's off the map.
fn next_square(square: key.Key, across: Int, down: Int) -> key.Key? {
  (x, y) = key.corner(square)
  level = key.level(square)
  side = 1 << level
  point = key.of_point(try Coordinate.of(x + across * side), try Coordinate.of(y + down * side))
  key.ancestor(point, level)
}

fn join(edit links: [u32], a: Size, b: Size) {
  root_a = find_root(edit links, a)
  root_b = find_root(edit links, b)
  links[min(root_a, root_b)] = u32(max(root_a, root_b))
}

// It halves the path on the way, so that later searches are short.
fn find_root(edit links: [u32], start: Size) -> Size {
  var row = start
  while links[row] != row {
    links[row] = links[links[row]]
    row = links[row]
  }

  row
}

fn make_rings(edit links: [u32]) {
  // Links only lead to later rows, so this points each row straight at its root.
  for row in reverse 0..links.size { links[row] = links[links[row]] }

  // Each row then goes in just after its root. A root still links to itself when it's reached.
  for row in reverse 0..links.size {
    root = links[row]
    links[row] = links[root]
    links[root] = u32(row)
  }
}
