# Notes

## Open questions about the spec
None.

## Rules that must always hold
1. Every reading that was accepted is counted in exactly one square, the one that covers the place where it was taken. That holds after two maps are combined too, whichever is given first. A refused reading changes nothing.
2. Squares never overlap.
3. Merging loses nothing from the count, the sum, the minimum or the maximum.
4. Merging starts only when the squares don't fit the capacity. The available merges that agree best go first, and a weak square is merged with a good one only when no other merge is available. A merge into a parent that's wider than the side limit isn't available. Settling the overlaps of two combined maps comes before any merge, and ignores the threshold.
5. Whatever the side limit, the logger's memory never grows, and no reading is turned away for lack of room.
6. Every weak square is listed in exactly one weak stretch.
7. Every square's side, and the starting side, is between the smallest side and the side limit that the map reports. Only the caller changes the starting side.
8. The side limit rises only when room has to be freed and no merge within it is left. It then doubles just until one is available, and it never falls.
9. A restored map can't be told from the one that was saved, then or after any further readings.
10. No bytes make restoring crash, hang, or give a map that breaks one of these rules. The exception is a `max_capacity` that's more than the memory can hold, since a save can then ask for a table that doesn't fit.
11. The README's saving example never writes over a save that was refused as too large or of an unknown version. When it stops at the start of a day, both slots are as they were.
12. In that example, a power cut at any moment loses at most that day, and a night's save that finished is what the next morning has. That doesn't cover a power cut after an earlier sync has failed.
13. On fresh land, with room to spare, a weak road that's driven at the side that README.md advises is one stretch, on any heading.

## Other rules
- A square's mean decides its side of the threshold in a merge too, so a good square with a dead spot in it merges like any other good one.
- Of two merges that agree equally, the one with the smaller parent is made first. If they tie on that too, they're made in Z order, starting at (0, 0).
- `squares` is in order of y and then x, which also breaks ties in the other two lists.
- Two weak stretches with the same area, x and y are listed in an order that depends on how the map was filled. A restored map keeps that order, and a combined one may not.
- A square that's both mixed and thinly driven is listed once, as mixed.
- A point query outside the map returns none, and doesn't fail.
- A starting side that's out of range and isn't a power of two is refused for not being a power of two.
- A save that's both too large and damaged is refused for whichever shows first in its bytes.
- A weak square that both combined maps have counts as two hidden squares, if it's hidden.
- The saving example stops at the first slot that's too large or of an unknown version, so if both are, it names only slot 0.
- If the saving example's slots tie but differ, as after a power cut between a night's two writes, slot 0 is taken even if slot 1 is newer. Nothing in a save says which is.
