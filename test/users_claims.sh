#!/bin/sh
# Releases a program that makes every call, and relies on what the README says is proved of them.
# A user's release repeats those proofs without proofs/found, so one that only just passes here can
# stop it.
set -eu

package=$PWD
work=$(mktemp -d)
trap 'rm -rf "$work"' EXIT

stet new "$work/user" tool empty
cd "$work/user"
stet add "$package" local/signalmap
cat > src/main.stet <<'END'
import local/signalmap { Restorer, SignalMap }

fn log_reading(edit map: SignalMap, x: Int, y: Int, signal: Int, side: Int) -> Bool {
  claim never allocates
  claim never panics
  claim terminates

  var is_notable = map.at(x, y) is none
  map.set_starting_side(side)
  map.record(x, y, signal)
  map.each_square(square => { is_notable = is_notable or square.side > 1000 })
  map.each_weak_stretch(_ => { is_notable = true })
  map.each_revisit(2, _ => { is_notable = true })
  map.save(piece => { is_notable = is_notable or piece.size > 1000 })
  is_notable
}

fn count_all(map: SignalMap) -> [Size; 4] {
  claim never panics
  claim terminates

  [map.square_count(), map.squares().size, map.weak_stretches().size, map.revisits(2).size]
}

fn restore_and_combine(map: SignalMap, bytes: [u8]) -> SignalMap {
  claim never panics
  claim terminates

  var restorer = Restorer(max_capacity: 3)
  restorer.add(bytes)
  restorer.finish().combine(map, capacity: 8).map
}

fn main() {
  var map = SignalMap(capacity: 3, weak_below: -100, side_limit: 64)
  if log_reading(edit map, 5, 5, -110, 32) { Console.print("{count_all(map)}") }
  map.each_weak_stretch(stretch => Console.print("{stretch}"))
  Console.print("{map.side_limit} {map.squares()} {map.revisits(2)}")

  var bytes = List<u8>()
  map.save(piece => bytes.extend(piece))
  Console.print("{restore_and_combine(map, bytes).squares()}")
}
END
stet release
