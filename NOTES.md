# Notes

## Rules that must always hold
1. I get back exactly the values that I stored, however often they've been repacked. After I set a
   selection to a value, each selected position holds it, and every other holds what it held before.
2. Every answer is what I'd get from a plain list: a comparison, sum or total by working on the
   values one at a time, and a least, greatest, rank, percentile or top or bottom N by sorting the
   selected ones.
3. One value never affects another: no carry or borrow leaks into a neighbor.
4. A lane that holds none of my values never shows in an answer. Nor does a position that's outside
   the selection that I gave.
5. Lanes widen only when a value to be stored doesn't fit, and only as far as it needs.
6. A valid call doesn't panic, and a call that's refused changes nothing.
7. A top or bottom N has exactly N positions, or all the selected ones if there are fewer, and the
   same ones on any number of cores.
8. In a breakdown, each selected position is counted once, under its own key, so the counts and
   totals add up to the selection's own.
9. A program that uses the package as README.md says it can is released, under either `must` line.
   With neither line, and no claims of its own, it doesn't prove the package's claims again.

## Other rules
- An empty array, and one of only zeros, are packed with a width of 1.
- An array of any size may hold more memory than `byte_size()` says: each segment ends with a whole
  block, and one that has been added to has room to grow.
- Setting a selection, and finding a least, a greatest, a rank, a percentile or a top or bottom N,
  never make a plain list of the values or of their positions.
- A breakdown never scans the array once for each key, and huge keys don't cost it huge memory.
- Where each value lies in memory is private, and isn't a format for saving.
