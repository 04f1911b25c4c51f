# Notes

## Open questions
None.

## Rules that must always hold
1. I get back exactly the values that I stored, however often they've been repacked.
2. Every comparison, sum and total is what I'd get by working on the values one at a time.
3. One value never affects another: no carry or borrow leaks into a neighbor.
4. A lane that holds none of my values never appears in a match, a count or a total.
5. Lanes widen only when a value to be stored doesn't fit, and only as far as it needs.
6. A call that's refused changes nothing.
7. Every least, greatest, rank, percentile and top or bottom N is what I'd get by sorting the
   selected values myself. An unselected position or an unused lane never plays a part.
8. A top or bottom N has exactly N positions, or all the selected ones if there are fewer, and the
   same ones on any number of cores.
9. In a breakdown, each selected position is counted once, under its own key, so the counts and
   totals add up to the selection's own.
10. After I set a selection to a value, each selected position holds that value, and every other
    holds just what it held before.
11. A program that uses the package as README.md says it can is released, under either `must` line.
12. A program with no claims of its own and neither `must` line is released without proving the
    package's claims again.

## Other rules
- Values are unsigned: any Int from 0 up can be stored, and a negative one is refused.
- The cap on a sum is optional. By default it's the largest value that the wider array's lanes hold.
- Comparing two whole arrays needn't stop at the first difference.
- `byte_size()` is the number that README.md describes. An array may hold more memory than that:
  each segment ends with a whole block, and one that has been added to has room to grow.
- A valid call doesn't panic. The owner accepts tests of that, so long as README.md says so.
- The least, the greatest, a rank, a percentile and a top or bottom N never make a plain list of the
  values or of their positions.
- Setting a selection never makes a plain list of the values or of their positions.
- A breakdown never scans the array once for each key, and huge keys don't cost it huge memory.
- Where each value lies in memory is private, and isn't a format for saving.
- An empty array, and one of only zeros, have a width of 1.
- If a list has several negative values, the failure names the first.
