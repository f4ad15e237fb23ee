# Reviews

## 2027-01-08, of 524bc9a
One bug, in the README's saving example. None was found in the package's own calls.

### Bug: the saving example writes over a sound survey that it couldn't restore
- **Input.** Make `SignalMap(capacity: 50_000, weak_below: -100)`, which is the capacity in the README's combining example, and record −110 at x = 0, 10, … 9,990 with y = 0. Save it as survey-0.map (24,024 bytes), with no survey-1.map. Run the program under "Saving at night, and restoring in the morning", whose capacity is 10,000. That's a map from the office put on a logger that's too small for it.
- **The right answer.** The save is undamaged and is the logger's only copy, so it should still be there afterward. The README says that this scheme loses only a day, and callers will copy it as it stands.
- **What it did.** It printed `slot 0: the saved map is too large for the room that was given` and `readings this morning: 0`, replaced the file with a 48-byte save of one reading, and exited with 0. The 1,000 readings were gone.
- The same happens to a save with an unknown version, such as 3. It also happens when the other slot has an older save that restores: with 10 readings in slot 0 and those 1,000 in slot 1, slot 1 was overwritten.

### For the owner to decide
README.md or NOTES.md names each of these gaps. Weak is below −100 and the smallest side is 8. The motorway is the ticket's case 2: −110 at x = 0, 31, … 2,976 with y = 0.
1. **Small squares nearby undo the starting side.** This is the open question in NOTES.md. With a starting side of 32 the motorway is one stretch. If a good street at y = 8 was driven first at side 8, it's 97 stretches, and 91 if the street is at y = 16 or 24. If the motorway itself was first driven at side 8, as in an old save, driving it again at 32 leaves 97, or 91 with the readings 15 m further on. That's far more than the README's "several".
2. **One motorway reading can hide a weak street, with the table nearly empty.** Record (0, 0, −70) at side 32, go back to 8, and record −105 at x = 0, 8, 16 and 24 with y = 24. There's no weak stretch, and `revisits` lists the square as mixed. The ticket asks for this.
3. **With no side limit, which is the default, merged good land hides a later weak road.** At capacity 200, after a 4 km grid of −70, a 400 m road of −110 gave no weak stretch, and one mixed square of side 512.
4. **A wider starting side makes a large map much slower to fill.** 3.6 million motorway readings at capacity 1,000,000 took 16 s with a starting side of 32, and 0.6 s with a smallest side of 32, for the same squares. That matters for replaying a log, and not at a reading a second. Also, the first wide square after 990,000 small ones took about 80 ms, where the README says up to 25 ms.
5. **A header alone can end a program that gives `Restorer` too much room.** With `max_capacity: 1 << 40`, a header with a capacity of 2³² − 2 stopped the program, out of memory. The README warns of it, but rule 11 in NOTES.md has no such exception.

### What was tried, and held
- 8,386 random surveys against a separate model in Python, at capacities from 1 to 250. They had many ties, extreme thresholds, the map's edges, side limits, changing and refused starting sides, refused readings, combining, and saves of both versions that the model wrote in shuffled order. The squares, limits, stretches, revisits and hidden counts all matched.
- Each survey again without its saves and restores gave the same answers and the same final save. The quarter that never set the starting side also matched the code from before that ticket (956b02d), byte for byte.
- Every cut and every one-byte change of a save, and the same save twice over: all 80,129 were refused.
- A map with 2³² − 1 readings, recorded into, saved, restored and combined down to one square.
- 1.4 million readings at capacity 1,000,000, in six patterns and four ways of setting the sides, then listed, restored and combined. Only item 4 was slow.
- The saving example, released from a new project, with one torn save and with two.

## 2027-01-08, a second review, of 8c31cec
No new bug. The one above, in the README's saving example, still happens. This review looked where that one didn't.

### For the owner to decide
Each of these follows the rules as they're written, but could hurt a user. Weak is below −100, and in 3 to 7 the smallest side is 8.
1. **The saving example writes over a different survey, and says nothing.** With a survey of 1,000 readings in slot 0, and an unrelated one of 2,000 left in slot 1, it printed `readings this morning: 2000`, overwrote slot 0 and exited with 0. Both saves restored, so this isn't the bug above. The README tells how to move a survey to another logger, but not to clear both slots first.
2. **The saving example has two smaller gaps.** If the older slot can't be read, the day ends with that error, though the newer one is sound. And if a day changes the starting side but takes no reading, the slots tie and slot 0 wins, so a side of 32 that was saved in slot 1 came back as 1.
3. **With no side limit, a weak road claims the land around it.** At capacity 10,000, drive 16,384 m of about −110 along y = 50,000, and then a town far away that overflows the table. The road became one square, and headed the weak stretches with 268 km², above a weak district of 8 km². A later 4 km road of −70, at y = 60,000, was then weak by `at`, and the square was listed as mixed. With a limit of 512, the good road stayed good. The README warns of undriven land, but its advice on limits is only about hidden dead spots.
4. **The table of speeds leaves no margin for error in the position.** A straight weak road of 3 km, read every 8 m at side 8, is one stretch on each of 360 headings. With each coordinate off by up to 1 m, it's 14 stretches on average, and up to 89. At side 32 it's up to 28 when read every 32 m, and up to 3 when read every 31 m.
5. **A combined map can show fewer dead spots than either car did.** Two cars with capacity 10,000 and limit 512 drove roads 200 m apart over 40 km by 40 km, one east and one north. It was about −80, with 100 spots of about −110, each 400 m across. They found 97 and 94. Combined at capacity 50,000, the map found 89, and used only 8,334 squares. It reported 687 hidden weak squares, and the 11 lost spots were all in mixed squares.
6. **Moving a survey loses its settings, unless the caller repeats them.** A map with limit 512 and starting side 32, combined with a plain empty map, had no limit and a starting side of 8. The ticket's motorway was then 97 stretches. The README warns of it.
7. **Shared readings take thinly driven squares off the list.** That motorway, combined with itself, went from 97 places to drive again at `min_readings: 2` to none. The README warns of the double count.

### What was tried, and held
- 100,000 saves with a correct CRC, most with a byte or two altered first, against a Python reader written from the README's layout. They had sums and counts at their limits, and squares of mixed sizes up to the map's far corner. Every verdict and reason matched. So did the squares and weak stretches of the 42,042 sound ones, each of which then took more readings, and saved and restored again.
- The same saves through a development build and a JavaScript build, which gave the same output. The demo also prints the same in JavaScript.
- The saving example on a fake disk, with the power cut at each step on two nights running and torn writes garbled. None of the 11,616 runs lost more than the day of each cut. On a real disk, it kept its last sound save through three nights of failed writes.
- The example's peak memory at capacity 1,000,000, which was that of one map (41 MB) over its three restores. slow/resident_memory.stet passes too.
- 704 grids and lines of up to 131,072 readings, with strides from 1 to 2³⁰, to upset the hash and the sort. Each was recorded, listed, restored and combined at capacity 100,000 in under 0.4 s.
- 2,000 surveys in which `save`, `each_weak_stretch` and `each_revisit` were stopped by failing closures, and copies of the map took readings. Each ended the same as an undisturbed one.
- The lowest and highest Int as a coordinate and a starting side, which were refused.
- `stet prove deps` in a new user's project, which passes in about 90 s.
