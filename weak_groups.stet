// Finds the groups of weak squares that touch at an edge or a corner, without allocating.
//
// It needs one link for each row. The links are first a union-find forest, in which a group's root
// is its last row. Then they're turned into a ring for each group, which rises from the first row
// to the root and goes back.

import ./key { Coordinate }
import ./store { Store }
import ./tally { Signal }

// The rows of a group, apart from its root.
pub type Members { links: [u32], pub readonly root: Size, row: Size, roots: ProofOnly<List<u32>> }
  claim are_rings(@links, @roots, 0) and @row < @links.size and @roots[@row] == @root

// The members come in rising order, and all those so far are below this. So none comes twice.
pub spec fn Members.passed(self) -> Int {
  if @row == @root { 0 } else { @row + 1 }
}

pub Members is Iterator {
  fn next(edit self) -> Size? {
    claim never panics
    claim @root == old @root
    claim if result is some(row) { (old self).passed() <= row < @root and @passed() == row + 1 }

    next_row = @links[@row]
    if next_row == @root { return none }
    @row = next_row
    @row
  }
}

// Calls `visit` with the root of each group, and its other rows.
pub fn each_group<E>(
  store: Store,
  weak_below: Signal,
  edit scratch: [u32],
  visit: fn(Size, Members) fails E,
) fails E {
  rows = store.in_use()
  edit links = scratch[..rows.size]
  join_neighbors(store, weak_below, edit links)
  roots = make_rings(edit links)

  for root, row in rows {
    if links[root] <= root and row.tally.is_weak(weak_below) {
      visit(root, Members { links, root, row: root, roots })
    }
  }
}

const directions = [(-1, -1), (0, -1), (1, -1), (-1, 0), (1, 0), (-1, 1), (0, 1), (1, 1)]

// A square looks only for neighbors that are at least its own size, as the smaller ones find it.
fn join_neighbors(store: Store, weak_below: Signal, edit links: [u32]) {
  proved require links.size == store.size and links.size < 1 << 32
  claim never panics
  claim terminates
  claim is_forest(links)

  rows = store.in_use()
  for at in 0..rows.size { links[at] = u32(at) }

  for at, row in rows {
    if not row.tally.is_weak(weak_below) { continue }
    for (across, down) in directions {
      beside = next_square(row.key, across, down) else continue
      neighbor = store.find_cover(beside) else continue
      if rows[neighbor].tally.is_weak(weak_below) { join(edit links, at, neighbor) }
    }
  }
}

// Returns the square of the same size that's one step away, unless that's off the map.
fn next_square(square: key.Key, across: Int, down: Int) -> key.Key? {
  require -1 <= across <= 1 and -1 <= down <= 1
  claim never panics

  (x, y) = key.corner(square)
  level = key.level(square)
  side = key.side(square)
  point = key.of_point(try Coordinate.of(x + across * side), try Coordinate.of(y + down * side))
  key.ancestor(point, level)
}

fn join(edit links: [u32], a: Size, b: Size) {
  proved require is_forest(links) and a < links.size and b < links.size
  claim never panics
  claim terminates
  claim is_forest(links)

  root_a = find_root(edit links, a)
  root_b = find_root(edit links, b)
  links[min(root_a, root_b)] = u32(max(root_a, root_b))
}

// It halves the path on the way, so that later searches are short.
fn find_root(edit links: [u32], start: Size) -> Size {
  proved require is_forest(links) and start < links.size
  claim never panics
  claim terminates
  claim is_forest(links) and result < links.size

  var row = start
  while links[row] != row {
    decreases links.size - row

    links[row] = links[links[row]]
    row = links[row]
  }

  row
}

// Returns each row's root.
fn make_rings(edit links: [u32]) -> ProofOnly<List<u32>> {
  proved require is_forest(links)
  claim never panics
  claim are_rings(links, result, 0)

  // Links only lead to later rows, so this points each row straight at its root.
  for row in reverse 0..links.size { links[row] = links[links[row]] }

  // Each row then goes in just after its root. A root still links to itself when it's reached.
  spec roots = links
  for row in reverse 0..links.size {
    // The later rows are already in their rings, and the others still point at their roots.
    invariant are_rings(links, roots, row) and every at in 0..row { links[at] == roots[at] }

    root = links[row]
    links[row] = links[root]
    links[root] = u32(row)
  }

  proof_only(roots)
}

spec fn is_forest(links: [u32]) -> Bool {
  links.size < 1 << 32 and every row, link in links { row <= link < links.size }
}

spec fn lead_to_roots(links: [u32], from: Size) -> Bool {
  every row in from..links.size { links[row] < links.size and links[links[row]] == links[row] }
}

spec fn are_rings(links: [u32], roots: [u32], from: Size) -> Bool {
  links.size == roots.size
    and is_forest(roots)
    and lead_to_roots(roots, 0)
    and every row in from..links.size {
      from <= links[row] < links.size
        and roots[links[row]] == roots[row]
        and (roots[row] == row or links[row] > row)
    }
}
