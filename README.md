# signalmap

A Stet package that maps mobile signal strength in a fixed amount of memory, for a logger that's driven around for weeks.

Each reading is filed under a square of the map, which keeps a count, a sum, a minimum and a maximum. When the table overflows, neighboring squares are merged into their parent, starting with those that agree best. Weak squares are merged with good ones only when no other merge is available, so the detail stays where the signal changes. You can also limit how far a merge may reach, start wider squares on fast roads, save a map and restore it, and combine two cars' maps.

## Using it
Add it to your project with `stet add PATH_TO_THIS_FOLDER local/signalmap`. It needs no permissions.

```stet
import local/signalmap { SignalMap }

fn main() {
  // There's room for three squares, which start 16 m wide. Below -100 dBm is weak.
  var map = SignalMap(capacity: 3, weak_below: -100, smallest_side: 16)
  map.record(x: 5, y: 5, signal: -80)
  map.record(x: 20, y: 5, signal: -82)
  map.record(x: 40, y: 5, signal: -99)
  map.record(x: 55, y: 5, signal: -112)  // This is a fourth square, so the first two merge.

  if map.at(5, 5) is some(square) {
    Console.print("a {square.side} m square, with a mean of {square.readings.mean()} dBm")
  }

  for stretch in map.weak_stretches() {
    Console.print("weak for {stretch.width} m from x = {stretch.x}")
  }

  for revisit in map.revisits(min_readings: 2) {
    Console.print("drive x = {revisit.square.x} again: {revisit.reason.name}")
  }
}
```
```
a 32 m square, with a mean of -81 dBm
weak for 16 m from x = 48
drive x = 48 again: few_readings
drive x = 32 again: few_readings
```

This example and the demo assume exact positions. The demo surveys a county and draws its map. Build it with `stet build demo/main.stet -o tmp/demo`, and run `tmp/demo`.

| Call | What it does |
|-|-|
| `SignalMap(capacity, weak_below, smallest_side, side_limit)` | Allocates all of the map's memory, about 39 bytes a square. `smallest_side` has to be a power of two, and is 1 if it's left out. `side_limit` has to be a power of two from `smallest_side` to 2³¹, and is 2³¹ if it's left out |
| `record(x, y, signal)` | Counts a reading, or fails with a `Refusal` |
| `at(x, y)` | Returns the square that covers a point, or none |
| `side_limit` | Is the limit as it now stands, which says how coarse the survey has become. It's a field that you can read at any time |
| `starting_side` | Is how wide new squares start. It's a field that you can read at any time, and it begins as `smallest_side` |
| `set_starting_side(side)` | Sets it, without changing a square or allocating. Or it changes nothing and fails with a `BadSide`, which is `:not_a_power_of_two`, `:below_smallest_side` or `:above_side_limit` |
| `squares()` | Lists every square |
| `weak_stretches()` | Lists the runs of weak squares that touch at edges or corners, largest area first. A square is weak if its mean is below `weak_below` |
| `revisits(min_readings)` | Lists the squares that have readings on both sides of the threshold, or too few readings, worst reading first |
| `each_square`, `each_weak_stretch`, `each_revisit` | Pass the same items to a closure, in no particular order. Unlike the lists, they allocate nothing. `each_weak_stretch` edits the map's scratch space, so its closure can't use the map |
| `save(write)` | Passes a save to a closure, in pieces of at most 4,096 bytes, and stops with the closure's failure if it has one. It allocates nothing |
| `Restorer(max_capacity)`, `add(piece)`, `finish()` | Restore a map from the pieces of a save, which can be any size, in just that map's memory. `add` and `finish` fail with a `BadSave`, which is `:damaged`, `:unknown_version` or `:too_large`. Damage to the version or the capacity can look like one of the last two |
| `combine(other, capacity)` | Returns a new `map` with the readings of both, and a count of `hidden_weak_squares`. Or it fails with a `Mismatch` |

- Coordinates are whole numbers from 0 to 2³¹ − 1, in any unit, such as meters east and north of a corner of your area. Signals run from −32,768 to 32,767. A map takes up to 2³² − 1 readings.
- Keep the starting side at least the distance between two readings plus twice the greatest error in a coordinate, or the gaps will cut a weak road into many stretches. "From town to motorway, and back" has a table.
- A merged square is never split, and may cover land that nobody drove. If a dead spot turns up later inside a good square, `revisits` lists that square as mixed, but it isn't a weak stretch while the mean stays good. With no side limit, good land becomes a few huge squares, which can hide whole weak roads this way.
- With no side limit, weak land spreads too. A weak road of 16 km became one weak square of 268 km², and a good road that was driven there later was weak by `at`. A limit of 512 kept it good.
- Give `Restorer` the room that you really have. It sets aside the table as soon as it has read the capacity, before it can tell whether that number was damaged.
- A `Tally`, a `Square`, a `Stretch` and a `Revisit` can each be printed with all of their fields, as in `"{square}"`.

## Choosing a side limit
Squares are neighbors only if their parent's side is at most `side_limit`. So a merge across the threshold within the limit is made before a merge on one side beyond it. If room has to be freed and no merge at all is available, the limit doubles until one is. It never falls again.

**Choose a limit a little wider than the dead spots that matter, with enough capacity to cover the roads in squares of that side.** Merging frees an eighth of the table, so those squares have to fit in the other seven eighths, or the limit may rise. For dead spots of 400 m in an area of 40 km by 40 km, try `SignalMap(capacity: 10_000, weak_below: -100, side_limit: 512)`, since 6,400 such squares cover it all.

- The starting side can't be set above the limit, so keep the limit at least the side that your fastest road needs.
- A low limit blurs the edges of large weak areas. Uniform land takes more squares, so weak and good ones along an edge are merged sooner.
- A merged square can still hide a spot that's much smaller than itself.

## From town to motorway, and back
Set `smallest_side` to the side that the slowest streets need, by the rule below, and change the starting side as the road changes. It can be any power of two from `smallest_side` to `side_limit` as that now stands. Merging leaves it alone, and a save keeps it.

This example assumes exact positions. With an error of 3 m, it would need sides of 16 and 64 in place of 8 and 32.

```stet
import local/signalmap { SignalMap }

fn main() {
  // These sides assume exact positions. Real ones need a margin for error.
  var map = SignalMap(capacity: 200, weak_below: -100, smallest_side: 8)
  for x in 0..64 by 8 { map.record(x, y: 0, signal: -80) }  // In town, readings are 8 m apart.

  map.set_starting_side(32)  // On the motorway, they're 31 m apart.
  for x in 64..3064 by 31 { map.record(x, y: 0, signal: -110) }

  map.set_starting_side(8)  // This is the next town.
  for x in 3072..3136 by 8 { map.record(x, y: 0, signal: -80) }

  for x in [0, 1000, 3100] {
    if map.at(x, 0) is some(square) { Console.print("side {square.side} at x = {x}") }
  }

  for stretch in map.weak_stretches() {
    Console.print("weak for {stretch.width} m from x = {stretch.x}")
  }
}
```
```
side 8 at x = 0
side 32 at x = 1000
side 8 at x = 3100
weak for 3008 m from x = 64
```

**Take the distance between readings, add twice the greatest error in a coordinate, and round up to a power of two.** The distance is the car's speed times the time between readings. The error counts twice since one position can fall short and the next run long. On fresh land, with room to spare, a weak road that's driven at that side is one stretch, on any heading.

For coordinates in meters, a reading a second, and **an error of up to 3 m** in each coordinate:

| Speed up to | Starting side |
|-|-:|
| 2 m/s, or 7 km/h | 8 |
| 10 m/s, or 36 km/h | 16 |
| 26 m/s, or 93 km/h | 32 |
| 58 m/s, or 208 km/h | 64 |

- Widen it well before the car speeds up: keep to the old side's speed until you've taken a reading twice the new side further on. Until then, the road's own small squares can narrow the new ones, and cut it.
- Narrow it once the car has slowed down, and has taken a reading at the lower speed.
- A reading at a covered place is counted in that square, whatever the starting side. So a street that's driven later gets no detail inside a motorway's square.
- If a square of the starting side would overlap smaller ones, the reading starts the widest square that overlaps none. That keeps the town's detail, at the cost below.

**Beside or over smaller squares, a fast weak road can come out as a stretch for every reading,** for as long as it runs by them. It happens beside a street that was driven at a smaller side, and on a road that was itself first driven at one. These are for 3 km of weak motorway along y = 0, driven at side 32, with 97 readings at exact positions 31 m apart:

| Driven earlier, at side 8 | Weak stretches |
|-|-:|
| Nothing | 1 |
| A good street along y = 8 | 97 |
| A good street along y = 24 | 91 |
| The motorway itself, with readings at the same places | 97 |
| The motorway itself, with each reading 15 m further back | 91 |

A wider starting side doesn't mend it, and at 64 the counts are the same. The readings are all still counted, but the road is listed as many small stretches, which can rank below a shorter weak road that's in one piece.

## Saving at night, and restoring in the morning
Power can fail during a write, so keep two saves and write them in turn. Each morning, restore the sound one with more readings, or slot 0 if they tie, and that night write over the *other*. If the day took no readings, then write over the first as well, so that a new starting side isn't lost in the tie. A torn save is refused, and loses only a day. Each run of this program is one day:

```stet
import io
import local/signalmap { BadSave, Restorer, SignalMap }

const capacity = 10_000

data BothSavesRefused {}
data DifferentSurveys {}

fn path_of(slot: Int) -> Path { "survey-{slot}.map" }

fn save(map: SignalMap, slot: Int) {
  file = io.open_to_write(path_of(slot))
  file.resize(0)  // A save can be shorter than the one before it.
  map.save(piece => file.add(piece))
  file.sync()
}

fn restore(slot: Int) -> SignalMap {
  var restorer = Restorer(max_capacity: capacity)
  io.open(path_of(slot)).read_with(f: piece => restorer.add(piece))
  restorer.finish()
}

// Each map is dropped before the next is restored, since there's only room for one.
fn newest_slot() -> Int? {
  slots = [0, 1].filter(slot => io.exists(path_of(slot)))
  var newest: Int? = none, most_readings = -1, first_settings: (Int, Int)? = none
  for slot in slots {
    map = restore(slot) catch BadSave(reason) {
      Console.print("slot {slot}: {reason}")

      // Only a damaged save may be written over. Any other could be the only copy of a survey.
      if reason is not :damaged { fail reason }
      continue
    }

    settings = (map.capacity, Int(map.weak_below))
    if first_settings is some(first) and first != settings {
      Console.print("the slots hold different surveys: their capacities or thresholds differ")
      fail DifferentSurveys {}
    }

    first_settings = settings
    if map.reading_count > most_readings { (newest, most_readings) = (slot, map.reading_count) }
  }

  // One power cut can't spoil both, so don't write a new survey over them.
  if newest is none and slots.size == 2 { fail BothSavesRefused {} }
  newest
}

fn run_day<E>(drive: fn(edit SignalMap) fails E) {
  newest = newest_slot()
  var map = if newest is some(slot) { restore(slot) } else { SignalMap(capacity, weak_below: -100) }
  morning_count = map.reading_count
  Console.print("readings this morning: {morning_count}")

  drive(edit map)

  save(map, slot: if newest == 0 { 1 } else { 0 })

  // With no new readings the slots tie, and the older could be taken tomorrow. It's replaced last,
  // so that a power cut always leaves one sound save.
  if newest is some(slot) and map.reading_count == morning_count { save(map, slot) }
}

fn main() {
  run_day(map => {
    map.record(x: 5, y: 5, signal: -80)  // The day's driving goes here.
  })
}
```
Run `stet needs src/main.stet --fix` to let your program use those two files. Its new survey has a smallest side of 1, which is too small for a real road in meters, so choose your sides as under "From town to motorway, and back".

If the third night's save is torn, five days print:
```
readings this morning: 0
readings this morning: 1
readings this morning: 2
slot 0: the save is damaged
readings this morning: 2
readings this morning: 3
```

If either slot can't be read, the day ends with that error, even if the other is sound. The promise about power cuts doesn't cover an earlier sync that failed. That save can read back as sound though it isn't on the disk, so the next night can write over the only one that is.

**If a save is refused as too large or of an unknown version,** the program gives the slot and the reason, and fails before the day's driving, with both slots as they were. The save may be sound, but damage can look the same, so find out which it is:
1. Copy both slots off the logger, and keep the copies.
2. In the office, try to restore the refused save, with more room or a newer version of this package.
3. If it restores, it's sound. Carry on with a logger that has that room or that version. Or, if it's just too large, shrink it as under "Combining two maps", and put the result on the logger by the steps below.
4. If nothing restores it, take it as damaged, and remove just that slot from the logger. The next day carries on from the other slot, or starts a new survey if that has no sound save.

### Changing surveys
**A save doesn't say which survey it belongs to.** If both slots restore, and their capacities or thresholds differ, the program says so and stops in the same way. Otherwise it takes them as one survey, even if they aren't: it carries on with the one that has more readings, and writes over the other without a word. So after that stop, or to start a new survey or put another on a logger:
1. While the program isn't running, copy both slots off the logger, check that the copies restore, and keep them. If they're of one survey, its latest save is the sound one with more readings, or slot 0 if they tie.
2. Remove **both** slots' files from the logger.
3. For a new survey, that's all. Otherwise put the save that you want in slot 0, and nothing in slot 1. Its capacity has to be at most the program's `capacity`.

## Combining two maps
`north.combine(south, capacity: 50_000)` leaves both maps as they were. It's meant for the office, and takes temporary memory. It fails with `:thresholds_differ`, else `:smallest_sides_differ`, else `:too_many_readings` if together they have more than 2³² − 1.

1. Overlaps are settled. Equal squares are added, and a larger square takes in those inside it, even across the threshold and even with room to spare.
2. The side limit starts as the larger of the two, and the starting side is the smaller of the two.
3. If the squares don't fit the capacity, one round merges them by the usual rules, until an eighth of it is free.

`hidden_weak_squares` counts the weak squares of either map that are now part or all of a good square.

**A combined map can show fewer dead spots than either car's, even with room to spare.** One car's small weak square can be taken in by the other's wide good one. In one trial with 100 dead spots, two cars found 94 and 92, and their combined map showed 85. So keep each car's map, and look at `revisits`, which lists such a square as mixed.

To move a survey to a larger or smaller logger, combine it with an empty map. Give that map a low `side_limit`, since with none the result has none, and set the starting side again afterward. **Copy both of that logger's slots off it and remove them, before you put the result in slot 0,** as under "Changing surveys". The saving example tells surveys apart only by capacity and threshold. If a save that's left behind matches in both, the one with fewer readings is written over.

**Don't combine maps that share readings,** such as two saves of one survey, or a combined map and one that went into it. Those readings would be counted twice, and nothing can detect it.

## The layout of a save
A save of n squares takes 24 × n + 24 bytes in version 1, and one more in version 2. Every number is little-endian, and signed ones are in two's complement. A side is stored as its *level*: level k is a side of 2ᵏ.

Both versions are restored. Version 2 is written only if the starting side is wider than `smallest_side`, or a wider square has just one reading. So a tool that reads only version 1 still works for surveys whose starting side is never set.

| Offset | Bytes | What | Has to be |
|-:|-:|-|-|
| 0 | 4 | The ASCII letters `SMAP` | |
| 4 | 4 | The version | 1 or 2. Any version starts with these two fields |
| 8 | 4 | The capacity | From 1 to 2³² − 2 |
| 12 | 4 | n, the number of squares | At most the capacity |
| 16 | 2 | `weak_below`, signed | |
| 18 | 1 | The level of `smallest_side` | At most the limit's level |
| 19 | 1 | The level of `side_limit` | At most 31 |
| 20 | 1 | In version 2 only, the level of `starting_side`. In version 1, that side is `smallest_side` | From the level of `smallest_side` to that of `side_limit` |
| 20, or 21 in version 2 | 24 × n | The squares, in any order | Free of overlaps, with at most 2³² − 1 readings in all |
| After the squares | 4 | The CRC-32 of all the bytes before it | The end of the save |

The CRC-32 is the one in zlib, gzip and PNG, which gives 0xCBF43926 for the ASCII digits `123456789`. The map's count of readings is the total of its squares' counts. Each square is:

| Offset | Bytes | What | Has to be |
|-:|-:|-|-|
| 0 | 4 | x | A multiple of the side, below 2³¹ |
| 4 | 4 | y | A multiple of the side, below 2³¹ |
| 8 | 2 | The level of its side | From the level of `smallest_side` to that of `side_limit` |
| 10 | 4 | The count | At least 1. In version 1, at least 2 if it's wider than `smallest_side` |
| 14 | 6 | The sum, signed | From (count − 1) × minimum + maximum to (count − 1) × maximum + minimum |
| 20 | 2 | The minimum, signed | At most the maximum |
| 22 | 2 | The maximum, signed | |

## Speed
test/long_drive.stet records six weeks of driving, which is 12 million readings, and then 3 million readings at random places. These are its average times on one core, with no side limit:

| Capacity | `record`, driving | `record`, at random | `at`, driving | `at`, at random |
|-:|-:|-:|-:|-:|
| 1,000 | 11 ns | 51 ns | 33 ns | 63 ns |
| 30,000 | 33 ns | 81 ns | 47 ns | 76 ns |
| 1,000,000 | 71 ns | 359 ns | 43 ns | 339 ns |

The reading that overflows the table frees an eighth of it, so that one call takes much longer: about 1 ms at a capacity of 30,000, and 25 to 80 ms at 1,000,000.

With a side limit, `record` takes up to about 15 ns more on that drive. A call that raises the limit goes over the table again for each rise. One that was made to raise it 22 times took 230 ms at a capacity of 1,000,000.

While the starting side is wider than `smallest_side`, a reading that starts a square has to look for smaller ones in its way. That averages about 0.5 µs at a capacity of 1,000, 2 µs at 30,000 and 13 µs at 1,000,000. Now and then such a call sorts the table, which usually takes up to 25 ms at 1,000,000. But the first wide square after 990,000 small ones has to sort them all, and took 65 to 120 ms.

For maps of 1,000,000 squares, test/large_saves.stet takes about 20 ms to save one to memory, 60 ms to restore it, and 300 to 650 ms to combine two. Squares of many sizes take longer, since each is looked for inside every larger size. Heavily merged maps took 0.3 s to restore and 1 s to combine at that capacity, and 38 s and 90 s at 25,000,000.

## What's proved, and what's tested
These are proved, for every capacity, threshold, side limit and sequence of readings and starting sides. Their claims are in signalmap.stet, merge_order.stet, saving.stet, layout.stet and combining.stet, and most of the lemmas are in proofs/.
- **No reading is lost.** One is refused only if it's outside the limits above, and then it changes nothing. Every other is counted in exactly one square, which covers the place where it was taken.
- **Squares never overlap,** and each has exactly the count, sum, minimum and maximum of the readings taken within its sides, however often it has been merged. That's proved of what `squares` and `at` return, and `at` returns none only if no square covers the point.
- **The squares always fit.** Nothing is merged until a reading needs one square more than the capacity. Then a *round* of merging leaves an eighth of the capacity free, rounded down, and at most two squares more.
- **No square is wider than `side_limit`.**
- **The starting side stays between the smallest side and the limit.** `set_starting_side` accepts just the powers of two in that range, and changes nothing else. A refusal changes nothing at all. No other call changes a map's starting side, and a combined map has the smaller of the two.
- **A new square has the starting side,** unless it would overlap another. Then it's the widest that overlaps none, which is never less than the smallest side. If it overflows the table, it may be merged at once.
- **The limit rises only when it must,** and never falls. It rises only in a round, and only if no lower limit would let that round free its eighth.
- **The threshold is crossed last.** A round that merges a weak square with a good one also merges every group that's all weak or all good. A *group* is all the squares in one parent that's no wider than the limit.
- **The best agreement goes first.** A round that merges an all-weak or all-good group also merges every other such group whose readings have a narrower range. If a round raises the limit, this rule and the one before apply from its last rise.
- **No doubtful square is left out.** `revisits` lists each square that's mixed or has too few readings once, with the right reason, and lists no other.
- **The logger doesn't stop.** `record`, `set_starting_side`, `at`, `squares`, `weak_stretches` and `revisits` never panic or loop forever.
- **No bytes can restore a broken map.** `add` and `finish` never panic or loop forever, though a save can ask for as much memory as `max_capacity` allows. A map that they return has squares that don't overlap, fit its capacity, lie between its smallest side and its limit, and have totals that some readings would give. The rules above hold from then on, taking those totals as true.
- **Each part of a save reads back.** Any map's settings, and any one of its squares, are read back exactly from their bytes and pass restoring's checks. That a whole save restores at all, and to the same map, is only tested.
- **Combining loses no reading.** Every reading of both maps is counted in exactly one square of the result, with exact counts, sums and extremes. `combine` is refused in just the three cases above, and never panics or loops forever.
- **Combining merges only if the squares don't fit,** once their overlaps are settled. If they fit, those are the result, with the larger limit. Otherwise there's one round, under the rules above. The count of hidden weak squares is exact.

The compiler also checks that `record`, `set_starting_side` and `at` never allocate. What `save` and the three `each_` calls do depends on your closure. For simple ones, test/users_claims.sh shows that they never allocate, panic or loop forever, and you can claim the same for yours.

These are only tested:
- That a round stops as soon as it has freed its eighth. The proofs would let it free up to two squares more than it needed to, even across the threshold.
- Which merges go first once a round has to cross the threshold. For example, if one crossing leaves a group all good, that group is merged before the next crossing.
- How ties are broken, and that a round makes no square wider than it has to.
- What's in the weak stretches, including that every weak square is in one.
- The order of the three lists, that the `each_` calls visit the same items, and `mean()`.
- That a restored map can't be told from the one that was saved, and that a save has the layout above and comes in small pieces.
- That a save is refused if it's cut short, changed, followed by more bytes or too large for `max_capacity`, and which reason a bad save, a bad starting side or a mismatch is given.
- That it makes no difference which of two combined maps comes first.
- That restoring stays fast for a save whose squares were forged to collide in the hash table, and that recording does when wide squares start among small ones.
- The text of each refusal, and how the answers are printed.
- The saving example, which demo/logger.tests runs on a fake disk, with spoiled saves, different surveys and power cuts.
- That the advice on sides keeps a weak road in one stretch. tests/advice.tests drives straight roads at the table's speeds, on random headings and with random errors.

The tests compare random drives with a plain model that keeps every reading, at thresholds from −32,768 to 32,767, with a side limit and without, and with the starting side changing and left alone. They compare the squares, the limit and the places to drive again after every reading at capacities up to 33, and after each of six overflows at five capacities from 64 to 700. Combined maps are compared with it too, at capacities up to 400. The long drive checks totals and sides at capacities up to 1,000,000. Times and memory are only measured, and slow/resident_memory.stet checks that a map holds all of its memory from the start, and that restoring it takes no more.

Some things are checked at run time, and panic if they're wrong: the arguments of `SignalMap(…)`, the capacity for `combine`, that `min_readings` is a valid size, and that tallies which you add yourself with `plus` have at most 2³² − 1 readings. The proofs don't cover your closures, or running out of memory while making, restoring or combining a map, or making a list.

`stet add` still reports some unproved guards and loops. Those are checks that stay in the compiled code, and the proofs above show that they can't fail in the calls that they name. Even so, a module that says `must not panic` can't call `record`. Put `claim never panics` on your function instead. Your first release may spend about 30 seconds on this package's proofs.
