# Notes

## Open questions
- **Can a value be negative?** The spec says "small integers" and "five-bit values". We took them
  to be unsigned, so any Int from 0 up can be stored, and a negative one is refused.
- **Where does addition saturate?** The spec doesn't say. We stop at the largest value that the
  wider array's lanes hold. That depends on what the arrays have held: `[3, 3]` added to itself
  gives `[3, 3]`, but `[6, 6]` if it once held 1000. So a caller may name a cap in its place, and
  perhaps should have to.
- **What should `byte_size()` count?** It's neither the bytes that the values need nor those that are
  held. One five-bit value needs 8 and holds 768, and the answer is 384. We kept the number that
  callers already get.

## Rules that must always hold
1. I get back exactly the values that I stored, however often they've been repacked.
2. Every comparison, sum and total is what I'd get by working on the values one at a time.
3. One value never affects another: no carry or borrow leaks into a neighbor.
4. A lane that holds none of my values never appears in a match, a count or a total.
5. Lanes widen only when a value to be stored doesn't fit, and only as far as it needs.
6. A call that's refused changes nothing.

## Other rules
- Where each value lies in memory is private, and isn't a format for saving.
- An array may hold more memory than `byte_size()` says: each segment ends with a whole block, and
  one that has been added to has room to grow.
- An empty array, and one of only zeros, have a width of 1.
- If a list has several negative values, the failure names the first.
