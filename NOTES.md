# Notes

## Open questions about the spec
- **Should there be a limit on a square's size?** There's none, as the spec puts every merge on one side before any across the threshold. In a full table, noise at the threshold then keeps its small squares, while good land becomes a few huge ones that take in weak roads driven later. The long drive at a capacity of 30,000 ends with squares of up to 32 km, though 77% are 16 m or less, and with 34% of its weak readings in good squares. The alternative is to cross the threshold before passing a size that the caller sets, which the spec forbids.
- **Which side of the threshold is a square on?** It can hold readings from both sides, so its mean decides. A mean that equals the threshold isn't weak. So a good square with a dead spot in it merges like any other good one. The alternative is to treat mixed squares as a third side.
- **What does "agree best" measure?** The gap between the lowest and the highest reading that the parent would hold. A tie goes to the smaller parent.
- **Which squares are neighbors?** Roads leave most of a map empty, so a square often has no sibling. The parent is therefore the smallest square that holds two or more, however far up that is. So two equal readings 85 km apart become one 65 km square before adjacent ones that differ by 1 are merged. The alternative is to merge the nearest first, and not the best agreement.
- **When does space run short?** When a reading needs one square more than the capacity. Merging then goes on until an eighth of the table is free, so it may cross the threshold when merges on one side have already made room. The alternative is to stop there, and merge more often.
- **What deserves another drive?** A square with readings on both sides of the threshold, or with fewer readings than the caller asks for.
- **Does a map have to survive a restart?** It can't be saved and loaded, so a logger that loses power starts a new one.
- **Are 2³² − 1 readings enough?** Later ones are refused. That's 13 years at ten a second, but 50 days at a thousand.

## Rules that must always hold
1. Every reading that was accepted is counted in exactly one square, the one that covers the place where it was taken. A refused reading changes nothing.
2. Squares never overlap.
3. Merging loses nothing from the count, the sum, the minimum or the maximum.
4. A weak square is merged with a good one only when no other merge is available.
5. Merging starts only when the table overflows, and then the squares that agree best go first.
6. The logger's memory never grows, and no reading is turned away for lack of room.
7. Every weak square is listed in exactly one weak stretch.

## Other rules
- Merges that tie on both agreement and size are made in Z order, starting at (0, 0).
- `squares` is in order of y and then x, which also breaks ties in the other two lists.
- A square that's both mixed and thinly driven is listed once, as mixed.
- A point query outside the map returns none, and doesn't fail.
