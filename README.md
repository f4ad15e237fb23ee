# signalmap

This Stet package maps mobile signal strength for a logger that's driven around for weeks, and whose memory can't grow. It tells you the signal at a point, where the weak stretches are, and which places deserve another drive.

Each reading is filed under a square of the map, which keeps a count, a sum, a minimum and a maximum. When the table overflows, a *round* of merging frees an eighth of it. Neighbors are merged into their *parent*, the smallest square that holds them, starting with those whose readings have the narrowest range. Weak squares are merged with good ones only when no other merge is available, so the detail stays where the signal changes.

## Running a survey
Add the package to your project with `stet add PATH_TO_THIS_FOLDER local/signalmap`. It needs no permissions.

```stet
import local/signalmap { SignalMap }

fn main() {
  // Sides are in meters, and below -100 dBm is weak. A real logger has a far larger capacity.
  var map = SignalMap(capacity: 100, weak_below: -100, smallest_side: 16, side_limit: 512)

  // The car drives 3 km east, with a reading every 10 m. There's a dead spot in the middle.
  for x in 0..3000 by 10 {
    map.record(x, y: 0, signal: if 1210 <= x < 1610 { -112 } else { -80 })
  }

  Console.print("{map.reading_count} readings in {map.square_count()} squares")
  if map.at(x: 500, y: 0) is some(square) {
    Console.print("a {square.side} m square, with a mean of {square.readings.mean()} dBm")
  }

  for stretch in map.weak_stretches() {
    Console.print("weak for {stretch.width} m from x = {stretch.x}")
  }

  for revisit in map.revisits(min_readings: 2).first_items(3) {
    Console.print("drive x = {revisit.square.x} again: {revisit.reason.name}")
  }
}
```
```
300 readings in 96 squares
a 32 m square, with a mean of -80 dBm
weak for 384 m from x = 1216
drive x = 1200 again: mixed
drive x = 1600 again: mixed
drive x = 1184 again: few_readings
```

In a real survey:
1. **Make the map,** with as much capacity as the logger can hold, at about 39 bytes a square. [Choose its sides](#choosing-the-sides) first, since the defaults don't suit a real road in meters.
2. **Record each reading,** and change the starting side as the car's speed changes.
3. **[Save the map](#saving-at-night-and-restoring-in-the-morning) each night,** and restore it each morning.
4. **Read the results** at any time. If there are several cars, [combine their maps](#combining-two-maps) in the office.

A square is *weak* if its mean is below `weak_below`, and *good* otherwise. **A merged square is never split, and may cover land that nobody drove.** So if a dead spot turns up later inside a good square, it isn't a weak stretch while the mean stays good. `revisits` lists that square as *mixed*, since it has readings on both sides of the threshold.

To see a county's map, build the demo with `stet build demo/main.stet -o tmp/demo`, and run it. It and the examples assume exact positions, and real ones need a margin for error.

## What's proved, and what's tested
These rules are proved, for every capacity, threshold, side limit and sequence of readings and starting sides:
- **No reading is lost.** One is refused only if it's outside [the limits](#the-calls), and then it changes nothing. Every other is counted in exactly one square, which covers the place where it was taken.
- **Squares never overlap,** and each has exactly the count, sum, minimum and maximum of the readings taken within its sides, however often it has been merged. That's true of what `squares` and `at` return, and `at` returns none only if no square covers the point.
- **The squares always fit.** Nothing is merged until a reading needs one square more than the capacity. Then a round leaves an eighth of the capacity free, rounded down, and at most two squares more.
- **The starting side stays between the smallest side and the limit.** `set_starting_side` accepts just the powers of two in that range, and changes nothing else. A refusal changes nothing at all. No other call changes the starting side, and a combined map has the smaller of the two.
- **A new square has the starting side,** unless it would overlap another. Then it's the widest that overlaps none, which is never less than the smallest side. If it overflows the table, it may be merged at once.
- **No square is wider than the side limit,** which never falls. It rises only in a round, and only if no lower limit would let that round free its eighth.
- **The threshold is crossed last.** A round that merges a weak square with a good one also merges every group that's all weak or all good. A *group* is all the squares in one parent that's no wider than the limit.
- **The best agreement goes first.** A round that merges an all-weak or all-good group also merges every other such group whose readings have a narrower range. If a round raises the limit, this rule and the one before apply from its last rise.
- **No doubtful square is left out.** `revisits` lists each square that's mixed or has too few readings once, with the right reason, and lists no other.
- **The logger doesn't stop.** `record`, `set_starting_side`, `at`, `squares`, `weak_stretches` and `revisits` never panic or loop forever.
- **No bytes can restore a broken map.** `add` and `finish` never panic or loop forever, though a save can ask for as much memory as `max_capacity` allows. A map that they return has squares that don't overlap, fit its capacity, lie between its smallest side and its limit, and have totals that some readings would give. The rules above hold from then on, taking those totals as true.
- **Each part of a save reads back.** Any map's settings, and any one of its squares, are read back exactly from their bytes and pass restoring's checks.
- **Combining loses no reading.** Every reading of both maps is counted in exactly one square of the result, with exact counts, sums and extremes. `combine` is refused in just [three cases](#combining-two-maps), and never panics or loops forever.
- **Combining merges only if the squares don't fit,** once their overlaps are settled. If they fit, those are the result, with the larger limit. Otherwise there's one round, under the rules above. The count of hidden weak squares is exact.

The compiler also checks that `record`, `set_starting_side` and `at` never allocate. What `save` and the three `each_` calls do depends on your closure. For simple ones, test/users_claims.sh shows that they never allocate, panic or loop forever, and you can claim the same for yours.

These are only tested:
- A round stops as soon as it has freed its eighth. The proofs would let it free up to two squares more than it needed to, even across the threshold.
- The best merges still go first once a round has to cross the threshold. For example, if one crossing leaves a group all good, that group is merged before the next crossing.
- Ties are broken in a fixed order, and a round makes no square wider than it has to.
- The weak stretches are right, and every weak square is in one.
- The three lists are in order, the `each_` calls visit the same items, and `mean()` is right.
- A whole save restores, to a map that can't be told from the one that was saved. It has [its layout](#the-layout-of-a-save) and comes in small pieces.
- A save is refused if it's cut short, changed, followed by more bytes or too large for `max_capacity`.
- Each refusal has the right reason and text, and the answers print as they should.
- It makes no difference which of two combined maps comes first.
- Restoring stays fast for a save whose squares were forged to collide in the hash table, and so does recording when wide squares start among small ones.
- The saving example copes with spoiled saves, different surveys and power cuts, on a fake disk.
- The advice on sides keeps a straight weak road in one stretch, on random headings and with random errors.

Times and memory are only measured.

Some things are checked at run time, and panic if they're wrong: the arguments of `SignalMap(…)`, the capacity for `combine`, that `min_readings` is a valid size, and that tallies which you add yourself with `plus` have at most 2³² − 1 readings. The proofs don't cover your closures, or running out of memory while making, restoring or combining a map, or making a list.

`stet add` still reports some unproved guards and loops. The proofs above show that they can't fail in the calls that they name. Even so, a module that says `must not panic` can't call `record`. Put `claim never panics` on your function instead. Your first release may spend about 30 seconds on this package's proofs.

# Reference

## The calls
| Call | What it does |
|-|-|
| `SignalMap(capacity, weak_below, smallest_side, side_limit)` | It makes a map, and allocates all of its memory. The sides have to be powers of two, with the limit no less than the smallest. They default to 1 and 2³¹, which is no limit. |
| `record(x, y, signal)` | It counts a reading, or fails with a `Refusal`. |
| `set_starting_side(side)` | It sets how wide new squares start, or fails with a `BadSide`, which is `:not_a_power_of_two`, `:below_smallest_side` or `:above_side_limit`. |
| `side_limit`, `starting_side` | You can read these fields at any time. The limit says how coarse the survey has become. |
| `at(x, y)` | It returns the square that covers a point, or none. |
| `squares()` | It lists every square. |
| `weak_stretches()` | It lists the runs of weak squares that touch at edges or corners, largest area first. |
| `revisits(min_readings)` | It lists the squares that are mixed or have too few readings, worst reading first. |
| `each_square`, `each_weak_stretch`, `each_revisit` | They pass the same items to a closure, in no particular order, and allocate nothing. `each_weak_stretch` edits the map's scratch space, so its closure can't use the map. |
| `save(write)` | It passes a save to a closure, in pieces of at most 4,096 bytes, and stops if that fails. It allocates nothing. |
| `Restorer(max_capacity)`, `add(piece)`, `finish()` | They restore a map from the pieces of a save, which can be any size, in just that map's memory. `add` and `finish` fail with a `BadSave`, which is `:damaged`, `:unknown_version` or `:too_large`. Damage to the version or the capacity can look like one of the last two. |
| `combine(other, capacity)` | It returns a new `map` with the readings of both, and a count of `hidden_weak_squares`. Or it fails with a `Mismatch`. |

- Coordinates are whole numbers from 0 to 2³¹ − 1, in any unit, such as meters east and north of a corner of your area. Signals run from −32,768 to 32,767. A map takes up to 2³² − 1 readings.
- Give `Restorer` the room that you really have. It sets aside the table as soon as it has read the capacity, before it can tell whether that number was damaged.
- Each answer can be printed with all of its fields, as in `"{square}"`.

## Choosing the sides
New squares have the *starting side*, which begins as the *smallest side*. You can change it to any power of two from there to the *side limit* as that now stands. Merging leaves it alone, and a save keeps it.

### The smallest side and the starting side
Squares that are too small leave gaps between readings, which cut a weak road into many stretches. So **take the distance between readings, add twice the greatest error in a coordinate, and round up to a power of two.** The error counts twice since one position can fall short and the next run long. On fresh land, with room to spare, a weak road that's driven at that side is one stretch, on any heading.

This table is for coordinates in meters, a reading a second, and **an error of up to 3 m** in each coordinate:

| Speed up to | Starting side |
|-|-:|
| 2 m/s, or 7 km/h | 8 |
| 10 m/s, or 36 km/h | 16 |
| 26 m/s, or 93 km/h | 32 |
| 58 m/s, or 208 km/h | 64 |

Set `smallest_side` to the side that the slowest streets need, and change the starting side as the road changes. With an error of 3 m, this example would need sides of 16 and 64 in place of 8 and 32.

```stet
import local/signalmap { SignalMap }

fn main() {
  // These sides assume exact positions. Real ones need a margin for error.
  var map = SignalMap(capacity: 200, weak_below: -100, smallest_side: 8)
  for x in 0..64 by 8 { map.record(x, y: 0, signal: -80) }  // In town, readings are 8 m apart.

  map.set_starting_side(32)  // On the motorway, they're 31 m apart.
  for x in 64..3064 by 31 { map.record(x, y: 0, signal: -110) }

  map.set_starting_side(8)  // This is the next town.
  for x in 3072..3136 by 8 { map.record(x, y: 0, signal: -80) }

  for x in [0, 1000, 3100] {
    if map.at(x, 0) is some(square) { Console.print("side {square.side} at x = {x}") }
  }

  for stretch in map.weak_stretches() {
    Console.print("weak for {stretch.width} m from x = {stretch.x}")
  }
}
```
```
side 8 at x = 0
side 32 at x = 1000
side 8 at x = 3100
weak for 3008 m from x = 64
```

- Widen the starting side well before the car speeds up: keep to the old side's speed until you've taken a reading twice the new side further on. Until then, the road's own small squares can narrow the new ones, and cut it.
- Narrow it once the car has slowed down, and has taken a reading at the lower speed.
- A reading at a covered place is counted in that square, whatever the starting side. So a street that's driven later gets no detail inside a motorway's square.

A new square is narrowed to miss smaller ones, which keeps a town's detail. But **beside or over smaller squares, a fast weak road can come out as a stretch for every reading.** These counts are for 3 km of weak motorway along y = 0, driven at side 32, with 97 readings at exact positions 31 m apart:

| Driven earlier, at side 8 | Weak stretches |
|-|-:|
| Nothing | 1 |
| A good street along y = 8 | 97 |
| A good street along y = 24 | 91 |
| The motorway itself, with readings at the same places | 97 |
| The motorway itself, with each reading 15 m further back | 91 |

A wider starting side doesn't mend it, and at 64 the counts are the same. The readings are all still counted, but the small stretches can rank below a shorter weak road that's in one piece.

### The side limit
Squares are neighbors only if their parent's side is at most the limit, so a round crosses the threshold before it goes beyond that. If no merge at all is available, the limit doubles until one is.

**With no side limit, both good and weak land spread.** Good land becomes a few huge squares, which can hide whole weak roads that are driven later. Likewise, a weak road of 16 km became one weak square of 268 km², and a good road that was driven there later was weak by `at`. A limit of 512 kept it good.

**Choose a limit a little wider than the dead spots that matter, with enough capacity to cover the roads in squares of that side.** Those squares have to fit in the seven eighths that a round leaves, or the limit may rise. For dead spots of 400 m in an area of 40 km by 40 km, try a capacity of 10,000 and a limit of 512, since 6,400 such squares cover it all.

- The starting side can't be set above the limit, so keep the limit at least the side that your fastest road needs.
- A low limit blurs the edges of large weak areas. Uniform land takes more squares, so weak and good ones along an edge are merged sooner.
- A merged square can still hide a spot that's much smaller than itself.

## Saving at night, and restoring in the morning
Power can fail during a write, so keep two saves and write them in turn. Each morning, restore the sound one with more readings, or slot 0 if they tie, and that night write over the *other*. If the day took no readings, then write over the first as well, so that a new starting side isn't lost in the tie. A torn save is refused, and loses only a day. Each run of this program is one day:

```stet
import io
import local/signalmap { BadSave, Restorer, SignalMap }

const capacity = 10_000

data BothSavesRefused {}
data DifferentSurveys {}

fn path_of(slot: Int) -> Path { "survey-{slot}.map" }

fn save(map: SignalMap, slot: Int) {
  file = io.open_to_write(path_of(slot))
  file.resize(0)  // A save can be shorter than the one before it.
  map.save(piece => file.add(piece))
  file.sync()
}

fn restore(slot: Int) -> SignalMap {
  var restorer = Restorer(max_capacity: capacity)
  io.open(path_of(slot)).read_with(f: piece => restorer.add(piece))
  restorer.finish()
}

// Each map is dropped before the next is restored, since there's only room for one.
fn newest_slot() -> Int? {
  slots = [0, 1].filter(slot => io.exists(path_of(slot)))
  var newest: Int? = none, most_readings = -1, first_settings: (Int, Int)? = none
  for slot in slots {
    map = restore(slot) catch BadSave(reason) {
      Console.print("slot {slot}: {reason}")

      // Only a damaged save may be written over. Any other could be the only copy of a survey.
      if reason is not :damaged { fail reason }
      continue
    }

    settings = (map.capacity, Int(map.weak_below))
    if first_settings is some(first) and first != settings {
      Console.print("the slots hold different surveys: their capacities or thresholds differ")
      fail DifferentSurveys {}
    }

    first_settings = settings
    if map.reading_count > most_readings { (newest, most_readings) = (slot, map.reading_count) }
  }

  // One power cut can't spoil both, so don't write a new survey over them.
  if newest is none and slots.size == 2 { fail BothSavesRefused {} }
  newest
}

fn run_day<E>(drive: fn(edit SignalMap) fails E) {
  newest = newest_slot()
  var map = if newest is some(slot) { restore(slot) } else { SignalMap(capacity, weak_below: -100) }
  morning_count = map.reading_count
  Console.print("readings this morning: {morning_count}")

  drive(edit map)

  save(map, slot: if newest == 0 { 1 } else { 0 })

  // With no new readings the slots tie, and the older could be taken tomorrow. It's replaced last,
  // so that a power cut always leaves one sound save.
  if newest is some(slot) and map.reading_count == morning_count { save(map, slot) }
}

fn main() {
  run_day(map => {
    map.record(x: 5, y: 5, signal: -80)  // The day's driving goes here.
  })
}
```
Run `stet needs src/main.stet --fix` to let your program use those two files. Its new survey has a smallest side of 1, which is too small for a real road in meters, so [choose your own sides](#choosing-the-sides).

If the third night's save is torn, five days print:
```
readings this morning: 0
readings this morning: 1
readings this morning: 2
slot 0: the save is damaged
readings this morning: 2
readings this morning: 3
```

If either slot can't be read, the day ends with that error, even if the other is sound. A power cut can lose more than a day if an earlier sync failed. That save can read back as sound though it isn't on the disk, so the next night can write over the only one that is.

**If a save is refused as too large or of an unknown version,** the program gives the slot and the reason, and fails before the day's driving, with both slots as they were. The save may be sound, but damage can look the same, so find out which it is:
1. Copy both slots off the logger, and keep the copies.
2. In the office, try to restore the refused save, with more room or a newer version of this package.
3. If it restores, it's sound. Carry on with a logger that has that room or that version. Or, if it's just too large, [move it to a smaller capacity](#moving-or-changing-a-survey).
4. If nothing restores it, take it as damaged, and remove just that slot from the logger. The next day carries on from the other slot, or starts a new survey if that has no sound save.

## Moving or changing a survey
**A save doesn't say which survey it belongs to.** If both slots restore, and their capacities or thresholds differ, the saving example says so and stops, with both slots as they were. Otherwise it takes them as one survey, even if they aren't. It carries on with the one that has more readings, and writes over the other without a word. So follow these steps after that stop, to start a new survey, or to move one to a logger:
1. While the program isn't running, copy both slots off that logger, check that the copies restore, and keep them. If they're of one survey, its latest save is the sound one with more readings, or slot 0 if they tie.
2. Remove **both** slots' files from the logger. For a new survey, that's all.
3. The survey's capacity has to be at most the program's `capacity`. To make it smaller or larger, combine the survey with an empty map of the same threshold and smallest side. Give that map a low `side_limit`, since with none the result has none, and set the starting side again afterward.
4. Put the save that you want in slot 0, and nothing in slot 1.

## Combining two maps
`north.combine(south, capacity: 50_000)` leaves both maps as they were. It's meant for the office, and takes temporary memory. It fails with `:thresholds_differ`, else `:smallest_sides_differ`, else `:too_many_readings` if together they have more than 2³² − 1.

1. Overlaps are settled. Equal squares are added, and a larger square takes in those inside it, even across the threshold and even with room to spare.
2. The side limit starts as the larger of the two, and the starting side is the smaller of the two.
3. If the squares don't fit the capacity, one round merges them by the usual rules, until an eighth of it is free.

`hidden_weak_squares` counts the weak squares of either map that are now part or all of a good square.

**A combined map can show fewer dead spots than either car's, even with room to spare.** One car's small weak square can be taken in by the other's wide good one. In one trial with 100 dead spots, two cars found 94 and 92, and their combined map showed 85. So keep each car's map, and look at `revisits`, which lists such a square as mixed.

**Don't combine maps that share readings,** such as two saves of one survey, or a combined map and one that went into it. Those readings would be counted twice, and nothing can detect it.

## The layout of a save
A save of n squares takes 24 × n + 24 bytes in version 1, and one more in version 2. Every number is little-endian, and signed ones are in two's complement. A side is stored as its *level*: level k is a side of 2ᵏ.

Both versions are restored. Version 2 is written only if the starting side is wider than `smallest_side`, or a wider square has just one reading. So a tool that reads only version 1 still works for surveys whose starting side is never set.

| Offset | Bytes | What | Has to be |
|-:|-:|-|-|
| 0 | 4 | The ASCII letters `SMAP` | |
| 4 | 4 | The version | 1 or 2. Any version starts with these two fields |
| 8 | 4 | The capacity | From 1 to 2³² − 2 |
| 12 | 4 | n, the number of squares | At most the capacity |
| 16 | 2 | `weak_below`, signed | |
| 18 | 1 | The level of `smallest_side` | At most the limit's level |
| 19 | 1 | The level of `side_limit` | At most 31 |
| 20 | 1 | In version 2 only, the level of `starting_side`. In version 1, that side is `smallest_side` | From the level of `smallest_side` to that of `side_limit` |
| 20, or 21 in version 2 | 24 × n | The squares, in any order | Free of overlaps, with at most 2³² − 1 readings in all |
| After the squares | 4 | The CRC-32 of all the bytes before it | The end of the save |

The CRC-32 is the one in zlib, gzip and PNG, which gives 0xCBF43926 for the ASCII digits `123456789`. The map's count of readings is the total of its squares' counts. Each square is:

| Offset | Bytes | What | Has to be |
|-:|-:|-|-|
| 0 | 4 | x | A multiple of the side, below 2³¹ |
| 4 | 4 | y | A multiple of the side, below 2³¹ |
| 8 | 2 | The level of its side | From the level of `smallest_side` to that of `side_limit` |
| 10 | 4 | The count | At least 1. In version 1, at least 2 if it's wider than `smallest_side` |
| 14 | 6 | The sum, signed | From (count − 1) × minimum + maximum to (count − 1) × maximum + minimum |
| 20 | 2 | The minimum, signed | At most the maximum |
| 22 | 2 | The maximum, signed | |

## Speed
test/long_drive.stet records six weeks of driving, which is 12 million readings, and then 3 million readings at random places. These are its average times on one core, with no side limit:

| Capacity | `record`, driving | `record`, at random | `at`, driving | `at`, at random |
|-:|-:|-:|-:|-:|
| 1,000 | 11 ns | 51 ns | 33 ns | 63 ns |
| 30,000 | 33 ns | 81 ns | 47 ns | 76 ns |
| 1,000,000 | 71 ns | 359 ns | 43 ns | 339 ns |

The reading that overflows the table frees an eighth of it, so that one call takes much longer: about 1 ms at a capacity of 30,000, and 25 to 80 ms at 1,000,000.

A side limit adds up to about 15 ns to `record`. Each rise of the limit goes over the table again, and a call that raised it 22 times took 230 ms at 1,000,000.

While the starting side is wider than `smallest_side`, a reading that starts a square has to look for smaller ones in its way. That averages about 0.5 µs at a capacity of 1,000, 2 µs at 30,000 and 13 µs at 1,000,000. Now and then such a call sorts the table, which usually takes up to 25 ms at 1,000,000. But the first wide square after 990,000 small ones sorted them all, and took 65 to 120 ms.

For maps of 1,000,000 squares, test/large_saves.stet takes about 20 ms to save one to memory, 60 ms to restore it, and 300 to 650 ms to combine two. Squares of many sizes take longer, since each is looked for inside every larger size. Heavily merged maps took 0.3 s to restore and 1 s to combine at that capacity, and 38 s and 90 s at 25,000,000.

## Where things are
- **The code** is in this folder. signalmap.stet has the map, and its parts have the other public calls: recording.stet, stretches.stet, revisits.stet, saving.stet and combining.stet. Each file begins by saying what it's for.
- **The claims** are beside the code, in words from claim_words.stet, row.stet and merge_order.stet. Most of the lemmas are in proofs/.
- **The tests** of one module are beside it, and those of the public calls are in signalmap.tests and tests/. There, drives.tests compares random drives with a plain model that keeps every reading, at capacities up to 33, and advice.tests checks this page's advice on sides. demo/ tests the saving example.
- **The scripts** in test/ compare with the model at capacities up to 700, check totals and times at up to 1,000,000, and release this page's examples from a new project. slow/resident_memory.stet is run by hand, and checks that a map's memory never grows.

NOTES.md lists the rules that must always hold.
