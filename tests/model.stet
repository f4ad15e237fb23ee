// A slow, plain map, written from the spec's words. It keeps every reading, makes one merge at a
// time, and shares no code with the package.

pub data Reading { x: Int, y: Int, signal: Int }
pub data Patch { x: Int, y: Int, side: Int, signals: List<Int> }

pub data Model {
  capacity: Int,
  weak_below: Int,
  smallest_side: Int,
  side_limit: Int,
  starting_side: Int,
  patches: List<Patch> = [],
}

pub fn Patch.holds(self, x: Int, y: Int) -> Bool { @x <= x < @x + @side and @y <= y < @y + @side }
pub fn Patch.lowest(self) -> Int { @signals.min() else panic("no readings") }
pub fn Patch.highest(self) -> Int { @signals.max() else panic("no readings") }

pub fn Model.is_weak(self, patch: Patch) -> Bool {
  F64(patch.signals.sum()) / F64(patch.signals.size) < F64(@weak_below)
}

pub fn Model.record(edit self, reading: Reading) {
  if edit @patches.first_where(patch => patch.holds(reading.x, reading.y)) is some(patch) {
    patch.signals.push(reading.signal)
    return
  }

  var started = empty_patch(reading.x, reading.y, @starting_side)
  while @patches.any(other => started.holds(other.x, other.y)) {
    started = empty_patch(reading.x, reading.y, started.side / 2)
  }

  @patches.push(Patch { ..started, signals: [reading.signal] })
  @make_room()
}

// A patch is kept unless it's inside a larger one, and takes the readings of all those inside it.
pub fn Model.combine(self, other: Model, capacity: Int) -> Model {
  all = @patches + other.patches
  var patches = List<Patch>()
  for patch in all {
    if all.any(outer => outer.side > patch.side and outer.holds(patch.x, patch.y)) { continue }
    if patches.any(same => same.holds(patch.x, patch.y)) { continue }

    inside = all.filter(inner => patch.holds(inner.x, inner.y))
    patches.push(Patch { ..patch, signals: inside.flat_map(inner => inner.signals) })
  }

  var combined = Model { ..self, capacity, side_limit: max(@side_limit, other.side_limit), patches }
  combined.starting_side = min(@starting_side, other.starting_side)
  combined.make_room()
  combined
}

// Counts another model's weak patches that lie in a good one of this.
pub fn Model.count_hidden(self, source: Model) -> Int {
  good = @patches.filter(patch => not @is_weak(patch))
  source.patches.count(
    patch => @is_weak(patch) and good.any(outer => outer.holds(patch.x, patch.y))
  )
}

fn Model.make_room(edit self) {
  if @patches.size <= @capacity { return }
  while @patches.size > @capacity - @capacity / 8 {
    if @best_merge() is some(best) {
      @patches.retain(patch => not best.parent.holds(patch.x, patch.y))
      @patches.push(best.parent)
    } else {
      @side_limit *= 2
    }
  }
}

// Returns the groups of weak patches, by flooding outward from each.
pub fn Model.weak_groups(self) -> List<List<Patch>> {
  var left = @patches.filter(patch => @is_weak(patch)), groups = List<List<Patch>>()
  while left.pop() is some(first) {
    var group: List<Patch> = [first]
    while left.find_where(patch => group.any(member => touch(patch, member))) is some(at) {
      group.push(left.remove(at))
    }

    groups.push(group)
  }

  groups
}

pub fn Model.is_mixed(self, patch: Patch) -> Bool {
  0 < patch.signals.count(signal => signal < @weak_below) < patch.signals.size
}

// Returns the patches that deserve another drive, starting with the worst reading.
pub fn Model.doubtful(self, min_readings: Int) -> List<Patch> {
  found = @patches.filter(patch => @is_mixed(patch) or patch.signals.size < min_readings)
  found.sorted_by(patch => (patch.lowest(), patch.y, patch.x))
}

fn touch(a: Patch, b: Patch) -> Bool {
  a.x <= b.x + b.side and b.x <= a.x + a.side and a.y <= b.y + b.side and b.y <= a.y + a.side
}

data Merge { parent: Patch, crosses_threshold: Bool }

// Returns none if no merge is available.
fn Model.best_merge(self) -> Merge? {
  merges = @patches.filter_map(patch => @merge_for(patch))
  merges.min_by(
    merge => (
      merge.crosses_threshold,
      merge.parent.highest() - merge.parent.lowest(),
      merge.parent.side,
      z_order(merge.parent),
    )
  )
}

// Returns the merge of a patch with its nearest neighbors, unless they're beyond the side limit or
// some of them have to be merged with each other first.
fn Model.merge_for(self, patch: Patch) -> Merge? {
  var parent = empty_patch(patch.x, patch.y, patch.side)
  while @patches.count(other => parent.holds(other.x, other.y)) == 1 {
    parent = empty_patch(patch.x, patch.y, parent.side * 2)
  }

  if parent.side > @side_limit { return none }

  inside = @patches.filter(other => parent.holds(other.x, other.y))
  half = parent.side / 2
  quarters = inside.map(other => (other.x / half, other.y / half))
  if quarters.any(quarter => quarters.count(other => other == quarter) > 1) { return none }

  Merge {
    parent: Patch { ..parent, signals: inside.flat_map(other => other.signals) },
    crosses_threshold: inside.any(other => @is_weak(other) != @is_weak(patch)),
  }
}

fn empty_patch(x: Int, y: Int, side: Int) -> Patch {
  Patch { x: x - x % side, y: y - y % side, side, signals: [] }
}

// The spec leaves the last ties open, and the package breaks them in this order.
fn z_order(patch: Patch) -> Int {
  var order = 0
  for bit in reverse 0..31 {
    order = order * 4 + ((patch.y >> bit) % 2) * 2 + (patch.x >> bit) % 2
  }

  order
}
