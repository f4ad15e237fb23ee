# Reviews

## 2027-01-08, of 524bc9a
One bug, in the README's saving example. None was found in the package's own calls.

### Bug: the saving example writes over a sound survey that it couldn't restore
- **Input.** Make `SignalMap(capacity: 50_000, weak_below: -100)`, which is the capacity in the README's combining example, and record −110 at x = 0, 10, … 9,990 with y = 0. Save it as survey-0.map (24,024 bytes), with no survey-1.map. Run the program under "Saving at night, and restoring in the morning", whose capacity is 10,000. That's a map from the office put on a logger that's too small for it.
- **The right answer.** The save is undamaged and is the logger's only copy, so it should still be there afterward. The README says that this scheme loses only a day, and callers will copy it as it stands.
- **What it did.** It printed `slot 0: the saved map is too large for the room that was given` and `readings this morning: 0`, replaced the file with a 48-byte save of one reading, and exited with 0. The 1,000 readings were gone.
- The same happens to a save with an unknown version, such as 3. It also happens when the other slot has an older save that restores: with 10 readings in slot 0 and those 1,000 in slot 1, slot 1 was overwritten.

### For the owner to decide
README.md or NOTES.md names each of these gaps. Weak is below −100 and the smallest side is 8. The motorway is the ticket's case 2: −110 at x = 0, 31, … 2,976 with y = 0.
1. **Small squares nearby undo the starting side.** This is the open question in NOTES.md. With a starting side of 32 the motorway is one stretch. If a good street at y = 8 was driven first at side 8, it's 97 stretches, and 91 if the street is at y = 16 or 24. If the motorway itself was first driven at side 8, as in an old save, driving it again at 32 leaves 97, or 91 with the readings 15 m further on. That's far more than the README's "several".
2. **One motorway reading can hide a weak street, with the table nearly empty.** Record (0, 0, −70) at side 32, go back to 8, and record −105 at x = 0, 8, 16 and 24 with y = 24. There's no weak stretch, and `revisits` lists the square as mixed. The ticket asks for this.
3. **With no side limit, which is the default, merged good land hides a later weak road.** At capacity 200, after a 4 km grid of −70, a 400 m road of −110 gave no weak stretch, and one mixed square of side 512.
4. **A wider starting side makes a large map much slower to fill.** 3.6 million motorway readings at capacity 1,000,000 took 16 s with a starting side of 32, and 0.6 s with a smallest side of 32, for the same squares. That matters for replaying a log, and not at a reading a second. Also, the first wide square after 990,000 small ones took about 80 ms, where the README says up to 25 ms.
5. **A header alone can end a program that gives `Restorer` too much room.** With `max_capacity: 1 << 40`, a header with a capacity of 2³² − 2 stopped the program, out of memory. The README warns of it, but rule 11 in NOTES.md has no such exception.

### What was tried, and held
- 8,386 random surveys against a separate model in Python, at capacities from 1 to 250. They had many ties, extreme thresholds, the map's edges, side limits, changing and refused starting sides, refused readings, combining, and saves of both versions that the model wrote in shuffled order. The squares, limits, stretches, revisits and hidden counts all matched.
- Each survey again without its saves and restores gave the same answers and the same final save. The quarter that never set the starting side also matched the code from before that ticket (956b02d), byte for byte.
- Every cut and every one-byte change of a save, and the same save twice over: all 80,129 were refused.
- A map with 2³² − 1 readings, recorded into, saved, restored and combined down to one square.
- 1.4 million readings at capacity 1,000,000, in six patterns and four ways of setting the sides, then listed, restored and combined. Only item 4 was slow.
- The saving example, released from a new project, with one torn save and with two.
