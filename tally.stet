// What a square remembers of its readings.

// A signal strength, in dBm or any other whole unit in which more is better.
pub type Signal = i16

pub const max_readings = 0xffff_ffff

// The count, sum and extremes of one or more readings, in 16 bytes.
pub type Tally {
  pub readonly sum: Int,
  pub readonly count: u32,
  pub readonly min: Signal,
  pub readonly max: Signal,
}
  claim @count >= 1 and @min <= @max
  // The mean lies between the extremes.
  claim @count * @min <= @sum <= @count * @max
  claim @count * -32768 <= @sum <= @count * 32767
  // Each extreme is one of the readings.
  claim (@count - 1) * @min + @max <= @sum <= (@count - 1) * @max + @min

pub Tally is Equal

// It prints as a `data` record would, to match the squares and stretches that hold it.
pub Tally is Shown {
  fn text(self) -> Text {
    "Tally \{ count: {@count}, sum: {@sum}, min: {@min}, max: {@max} }"
  }
}

// Returns the tally of a single reading.
pub fn single(signal: Signal) -> Tally {
  claim result.count == 1 and result.sum == signal
  claim result.min == signal and result.max == signal

  Tally { sum: signal, count: 1, min: signal, max: signal }
}

// Returns the tally with these totals, unless no readings could give them.
pub fn of_totals(count: u32, sum: Int, min: Signal, max: Signal) -> Tally? {
  claim never panics
  claim every tally: Tally {
    (result == tally) == ((tally.count, tally.sum, tally.min, tally.max) == (count, sum, min, max))
  }

  if count == 0 or min > max { return none }

  // The sum is lowest if all but one of the readings are at the minimum, and likewise highest.
  others = Int(count) - 1
  if not (others * min + max <= sum <= others * max + min) { return none }
  Tally { sum, count, min, max }
}

// Returns the tally of both sets of readings. Together they can't have more than max_readings,
// which always holds for different squares of one map.
pub fn Tally.plus(self, other: Tally) -> Tally {
  require @count <= max_readings - other.count
  claim never panics
  claim result.count == @count + other.count and result.sum == @sum + other.sum
  claim result.min == min(@min, other.min) and result.max == max(@max, other.max)

  // Merging squares from one side never hides weak signal, and never invents it.
  claim every threshold: Signal {
    if @is_weak(threshold) == other.is_weak(threshold) {
      result.is_weak(threshold) == @is_weak(threshold)
    }
  }

  Tally {
    sum: @sum + other.sum,
    count: @count + other.count,
    min: min(@min, other.min),
    max: max(@max, other.max),
  }
}

pub fn Tally.mean(self) -> F64 { F64(@sum) / F64(@count) }

// Returns the gap between the lowest reading and the highest.
pub fn Tally.spread(self) -> Int { Int(@max) - Int(@min) }

// Whether the mean is below the threshold. Nothing is rounded.
pub fn Tally.is_weak(self, threshold: Signal) -> Bool {
  claim if @max < threshold { result }
  claim if @min >= threshold { not result }

  @sum < Int(threshold) * Int(@count)
}
