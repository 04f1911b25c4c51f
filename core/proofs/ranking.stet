// Why narrowing a selection by value finds what sorting would.
part of guardbits

// Whether `found` is the least or the greatest value at some positions, or none if there are none.
spec fn PackedInts.is_extreme(self, positions: [Int], end: End, found: Int?) -> Bool {
  value = found else return positions.size == 0
  (any at in positions { @value(at) == value })
    and every at in positions { not end.prefers(@value(at), value) }
}
