// The harms that must never happen, said from a user's side, with only the calls that a user makes.
// So they'd still catch a slip in the spec functions that the package's own claims are written in.
//
// This file is only here for its proofs, and the package's users can't import it.
// test/relying.sh proves it again as part of an importing program, so every call that has a claim
// should be used here.
import ./guardbits { Cap, NegativeValue, PackedInts, Selection }

// No value is lost or changed on its way in and out.
pub fn round_trip(values: [Int]) -> Bool fails NegativeValue {
  claim if values.all(value => value >= 0) { succeeds and result }

  PackedInts.of(values).to_list() == values
}

// Storing values never disturbs another, even if they make the lanes widen twice.
pub fn neighbor_is_kept(
  take packed: PackedInts,
  position: Int,
  value: Int,
  pushed: Int,
  neighbor: Int,
) -> Bool fails NegativeValue {
  require 0 <= position < packed.size, neighbor != position, neighbor != packed.size

  claim if value >= 0 and pushed >= 0 { succeeds and result }

  before = packed.get(neighbor)
  packed.set(position, value)
  packed.push(pushed)
  packed.get(neighbor) == before and packed.get(position) == value
}

// An unused lane holds 0, but no match is ever a position without a value, or one out of range.
pub fn no_false_match(packed: PackedInts, low: Int, high: Int) -> Bool {
  claim result

  found = packed.between(low, high)
  found.count() <= packed.size
    and found.positions()
      .all(position => packed.get(position) is some(value) and low <= value <= high)
}

// A count never disagrees with the list.
pub fn count_is_listed(selected: Selection) -> Bool {
  claim result

  selected.count() == selected.positions().size
}

// A sum never wraps around, passes its cap, or gains a neighbor's carry.
pub fn no_wrapped_sum(a: PackedInts, b: PackedInts, cap: Cap, position: Int) -> Bool {
  require a.size == b.size

  claim result

  sum = a.saturating_add(b, cap).get(position)
  (some(x), some(y)) = (a.get(position), b.get(position)) else return sum is none
  sum is some(found) and found == min(i128(x) + y, cap)
}

// A total never depends on how the values are packed.
pub fn no_lost_carry(packed: PackedInts) -> Bool {
  claim result

  packed.total() == packed.to_list().sum(value => i128(value))
}

// A batch is added whole or not at all, and a refusal names the first value at fault.
pub fn no_partial_batch(take packed: PackedInts, batch: [Int]) -> Bool {
  claim result

  (before, width) = (packed.to_list(), packed.width())
  packed.extend(batch) catch refusal {
    return batch.first_where(value => value < 0) == refusal.value
      and packed.to_list() == before
      and packed.width() == width
  }

  packed.to_list() == before + batch
}

// Lanes never grow more than the new value needs.
pub fn no_needless_widening(take packed: PackedInts, value: Int) -> Bool fails NegativeValue {
  claim if value >= 0 { succeeds and result }

  before = packed.width()
  packed.push(value)
  packed.width() == max(before, value.bit_width())
}

// Adding never widens the lanes unless some sum fills them.
pub fn no_needlessly_wide_sums(a: PackedInts, b: PackedInts, cap: Cap?) -> Bool {
  require a.size == b.size

  claim result

  sums = a.saturating_add(b, cap)
  sums.width() == max(a.width(), b.width())
    or sums.to_list().any(sum => sum.bit_width() == sums.width())
}

// No comparison misses a value, or is off by one at its bound.
pub fn no_missed_match(packed: PackedInts, bound: Int, position: Int) -> Bool {
  claim result

  value = packed.get(position) else return true
  packed.below(bound).has(position) == (value < bound)
    and packed.at_most(bound).has(position) == (value <= bound)
    and packed.equal_to(bound).has(position) == (value == bound)
    and packed.at_least(bound).has(position) == (value >= bound)
    and packed.above(bound).has(position) == (value > bound)
}

// Whether values are equal never depends on their arrays' widths.
pub fn no_false_difference(a: PackedInts, b: PackedInts, position: Int) -> Bool {
  require a.size == b.size, 0 <= position < a.size

  claim result

  (a == b) == (a.to_list() == b.to_list())
    and a.matching(b).has(position) == (a.get(position) == b.get(position))
}

// Combining selections never drops a position, or adds one.
pub fn no_stray_position(a: Selection, positions: [Int], position: Int) -> Bool {
  require 0 <= position < a.size, positions.all(each => 0 <= each < a.size)

  claim never panics
  claim result

  b = Selection.of(a.size, positions)
  (in_a, in_b) = (a.has(position), positions.has(position))
  a.union(b).has(position) == (in_a or in_b)
    and a.intersection(b).has(position) == (in_a and in_b)
    and a.complement().has(position) != in_a
}

// Whether selections are equal never depends on how they were made.
pub fn same_positions_are_equal(packed: PackedInts, low: Int, high: Int) -> Bool {
  claim result

  in_range = packed.between(low, high)
  in_both = packed.at_least(low).intersection(packed.at_most(high))
  proof in_range.equality(in_both)
  in_range == in_both
}

// A total never has a value that wasn't selected, or lacks one that was.
pub fn selected_total(packed: PackedInts, selected: Selection) -> i128 {
  require packed.size == selected.size

  claim result
    == range_list(0, packed.size)
      .map(at => if selected.has(at) { packed.get(at) else 0 } else { 0 })
      .sum()

  packed.total_at(selected)
}
