// The harms that must never happen, said from a user's side, with only the calls that a user makes.
// So they'd still catch a slip in the spec functions that the package's own claims are written in.
//
// This file is only here for its proofs, and the package's users can't import it.
import ./guardbits { Cap, NegativeValue, PackedInts, Selection }

// No value is lost or changed on its way in and out.
pub fn round_trip(values: [Int]) -> Bool fails NegativeValue {
  claim if values.all(value => value >= 0) { succeeds and result }

  PackedInts.of(values).to_list() == values
}

// Storing values never disturbs another, even if they make the lanes widen twice.
pub fn neighbor_is_kept(
  take packed: PackedInts,
  position: Int,
  value: Int,
  pushed: Int,
  neighbor: Int,
) -> Bool fails NegativeValue {
  require 0 <= position < packed.size, neighbor != position, neighbor != packed.size

  claim if value >= 0 and pushed >= 0 { succeeds and result }

  before = packed.get(neighbor)
  packed.set(position, value)
  packed.push(pushed)
  packed.get(neighbor) == before and packed.get(position) == value
}

// An unused lane holds 0, but no match is ever a position without a value, or one out of range.
pub fn no_false_match(packed: PackedInts, low: Int, high: Int) -> Bool {
  claim result

  found = packed.between(low, high)
  found.count() <= packed.size
    and found.positions()
      .all(position => packed.get(position) is some(value) and low <= value <= high)
}

// A count never disagrees with the list.
pub fn count_is_listed(selected: Selection) -> Bool {
  claim result

  selected.count() == selected.positions().size
}

// A sum never wraps around, passes its cap, or gains a neighbor's carry.
pub fn no_wrapped_sum(a: PackedInts, b: PackedInts, cap: Cap, position: Int) -> Bool {
  require a.size == b.size

  claim result

  sum = a.saturating_add(b, cap).get(position)
  (some(x), some(y)) = (a.get(position), b.get(position)) else return sum is none
  sum is some(found) and found == min(i128(x) + y, cap)
}

// A total never depends on how the values are packed.
pub fn no_lost_carry(packed: PackedInts) -> Bool {
  claim result

  packed.total() == packed.to_list().sum(value => i128(value))
}
