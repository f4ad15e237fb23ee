test "a tally has the count, sum and extremes of its readings" (first: Signal, rest: List<Signal>) {
  var tally = single(first)
  for signal in rest { tally = tally.plus(single(signal)) }

  all = [first] + rest
  expect tally.count == all.size and tally.sum == all.sum(signal => Int(signal))
  expect tally.min == all.min() and tally.max == all.max()
  expect tally.mean() == F64(all.sum(signal => Int(signal))) / F64(all.size)
}

test "a mean is weak only if it's below the threshold, however slightly" {
  level = single(-101).plus(single(-99))
  expect level.mean() == -100.0 and not level.is_weak(-100)
  expect level.plus(single(-101)).is_weak(-100)
}

expect single(-101).plus(single(-100)).mean() == -100.5
expect single(-32768).plus(single(32767)).spread() == 65535

test "totals are accepted just if some readings give them" {
  signals: [Signal; 4] = [-2, -1, 0, 1]
  var possible = signals.map(single)
  for count in 1..=4 {
    for sum in -9..=5 {
      for low in signals {
        for high in signals {
          expect of_totals(u32(count), sum, low, high)
            == possible.first_where(tally => (tally.sum, tally.min, tally.max) == (sum, low, high))
        }
      }
    }

    possible = possible.flat_map(tally => signals.map(signal => tally.plus(single(signal))))
  }
}
