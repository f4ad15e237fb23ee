# Notes

## Open questions about the spec
There are none.

## Rules that must always hold
1. Every reading that was accepted is counted in exactly one square, the one that covers the place where it was taken. A refused reading changes nothing.
2. Squares never overlap.
3. Merging loses nothing from the count, the sum, the minimum or the maximum.
4. A weak square is merged with a good one only when no other merge is available. A merge into a parent that's wider than the side limit isn't available.
5. Merging starts only when the table overflows, and then the available merges that agree best go first.
6. Whatever the side limit, the logger's memory never grows, and no reading is turned away for lack of room.
7. Every weak square is listed in exactly one weak stretch.
8. No square's side is ever more than the side limit that the map reports.
9. The side limit rises only when room has to be freed and no merge within it is left. It then doubles just until one is available, and it never falls.

## Other rules
- A square's mean decides its side of the threshold in a merge too, so a good square with a dead spot in it merges like any other good one.
- A parent is the smallest square that holds two or more, however far apart they are within the side limit.
- Agreement is the gap between the lowest and the highest reading that the parent would hold. A tie goes to the smaller parent.
- Merges that tie on both agreement and size are made in Z order, starting at (0, 0).
- A round of merging frees its whole eighth of the table, even if that takes crossing the threshold or raising the side limit.
- `squares` is in order of y and then x, which also breaks ties in the other two lists.
- A square that's both mixed and thinly driven is listed once, as mixed.
- A point query outside the map returns none, and doesn't fail.
- A map can't be saved and loaded, so a logger that loses power starts a new one.
