// The harms that must never happen, said from a user's side, with only the calls that a user makes.
// So they'd still catch a slip in the spec functions that the package's own claims are written in.
//
// This file is only here for its proofs, and the package's users can't import it.
// slow/every_claim.sh proves it again as part of an importing program, so every call that has a
// claim should be used here.
import ./guardbits { Cap, NegativeValue, PackedInts, Selection }

// No value is lost or changed on its way in and out.
pub fn round_trip(values: [Int]) -> Bool fails NegativeValue {
  claim if values.all(value => value >= 0) { succeeds and result }

  PackedInts.of(values).to_list() == values
}

// Storing values never disturbs another, even if they make the lanes widen twice.
pub fn neighbor_is_kept(
  take packed: PackedInts,
  position: Int,
  value: Int,
  pushed: Int,
  neighbor: Int,
) -> Bool fails NegativeValue {
  require 0 <= position < packed.size, neighbor != position, neighbor != packed.size

  claim if value >= 0 and pushed >= 0 { succeeds and result }

  before = packed.get(neighbor)
  packed.set(position, value)
  packed.push(pushed)
  packed.get(neighbor) == before and packed.get(position) == value
}

// Setting a selection never misses one of its positions, or disturbs any other.
pub fn no_stray_write(
  take packed: PackedInts,
  selected: Selection,
  value: Int,
  position: Int,
) -> Bool fails NegativeValue {
  require packed.size == selected.size

  claim if value >= 0 { succeeds and result }

  before = packed.get(position)
  packed.set_at(selected, value)
  if selected.has(position) {
    packed.get(position) == value
  } else {
    packed.get(position) == before
  }
}

// Setting a selection never narrows the lanes, or widens them for a value that isn't stored.
pub fn no_widening_for_nothing(take packed: PackedInts, selected: Selection, value: Int) -> Bool {
  require packed.size == selected.size

  claim result

  before = packed.width()
  packed.set_at(selected, value) catch _ { return value < 0 and packed.width() == before }
  packed.width() == if selected.count() == 0 { before } else { max(before, value.bit_width()) }
}

// An unused lane holds 0, but no match is ever a position without a value, or one out of range.
pub fn no_false_match(packed: PackedInts, low: Int, high: Int) -> Bool {
  claim result

  found = packed.between(low, high)
  found.count() <= packed.size
    and found.positions()
      .all(position => packed.get(position) is some(value) and low <= value <= high)
}

// A count never disagrees with the list.
pub fn count_is_listed(selected: Selection) -> Bool {
  claim result

  selected.count() == selected.positions().size
}

// A sum never wraps around, passes its cap, or gains a neighbor's carry.
pub fn no_wrapped_sum(a: PackedInts, b: PackedInts, cap: Cap, position: Int) -> Bool {
  require a.size == b.size

  claim result

  sum = a.saturating_add(b, cap).get(position)
  (some(x), some(y)) = (a.get(position), b.get(position)) else return sum is none
  sum is some(found) and found == min(i128(x) + y, cap)
}

// A total never depends on how the values are packed.
pub fn no_lost_carry(packed: PackedInts) -> Bool {
  claim result

  packed.total() == packed.to_list().sum(value => i128(value))
}

// A batch is added whole or not at all, and a refusal names the first value at fault.
pub fn no_partial_batch(take packed: PackedInts, batch: [Int]) -> Bool {
  claim result

  (before, width) = (packed.to_list(), packed.width())
  packed.extend(batch) catch refusal {
    return batch.first_where(value => value < 0) == refusal.value
      and packed.to_list() == before
      and packed.width() == width
  }

  packed.to_list() == before + batch
}

// Lanes never grow more than the new value needs.
pub fn no_needless_widening(take packed: PackedInts, value: Int) -> Bool fails NegativeValue {
  claim if value >= 0 { succeeds and result }

  before = packed.width()
  packed.push(value)
  packed.width() == max(before, value.bit_width())
}

// Adding never widens the lanes unless some sum fills them.
pub fn no_needlessly_wide_sums(a: PackedInts, b: PackedInts, cap: Cap?) -> Bool {
  require a.size == b.size

  claim result

  sums = a.saturating_add(b, cap)
  sums.width() == max(a.width(), b.width())
    or sums.to_list().any(sum => sum.bit_width() == sums.width())
}

// No comparison misses a value, or is off by one at its bound.
pub fn no_missed_match(packed: PackedInts, bound: Int, position: Int) -> Bool {
  claim result

  value = packed.get(position) else return true
  packed.below(bound).has(position) == (value < bound)
    and packed.at_most(bound).has(position) == (value <= bound)
    and packed.equal_to(bound).has(position) == (value == bound)
    and packed.at_least(bound).has(position) == (value >= bound)
    and packed.above(bound).has(position) == (value > bound)
}

// Whether values are equal never depends on their arrays' widths.
pub fn no_false_difference(a: PackedInts, b: PackedInts, position: Int) -> Bool {
  require a.size == b.size, 0 <= position < a.size

  claim result

  (a == b) == (a.to_list() == b.to_list())
    and a.matching(b).has(position) == (a.get(position) == b.get(position))
}

// Combining selections never drops a position, or adds one.
pub fn no_stray_position(a: Selection, positions: [Int], position: Int) -> Bool {
  require 0 <= position < a.size, positions.all(each => 0 <= each < a.size)

  claim never panics
  claim result

  b = Selection.of(a.size, positions)
  (in_a, in_b) = (a.has(position), positions.has(position))
  a.union(b).has(position) == (in_a or in_b)
    and a.intersection(b).has(position) == (in_a and in_b)
    and a.complement().has(position) != in_a
}

// Whether selections are equal never depends on how they were made.
pub fn same_positions_are_equal(packed: PackedInts, low: Int, high: Int) -> Bool {
  claim result

  in_range = packed.between(low, high)
  in_both = packed.at_least(low).intersection(packed.at_most(high))
  proof in_range.equality(in_both)
  in_range == in_both
}

// A total never has a value that wasn't selected, or lacks one that was.
pub fn selected_total(packed: PackedInts, selected: Selection) -> i128 {
  require packed.size == selected.size

  claim result
    == range_list(0, packed.size)
      .map(at => if selected.has(at) { packed.get(at) else 0 } else { 0 })
      .sum()

  packed.total_at(selected)
}

fn selected_values(packed: PackedInts, selected: Selection) -> List<Int> {
  require packed.size == selected.size

  claim result == packed.values_within(selected)

  values = packed.to_list()
  selected.positions().map(position => values[position])
}

// The least and the greatest never differ from a plain list's.
pub fn no_wrong_extreme(packed: PackedInts, selected: Selection) -> Bool {
  require packed.size == selected.size

  claim result

  values = selected_values(packed, selected)
  packed.least(selected) == values.min() and packed.greatest(selected) == values.max()
}

// The value at a rank is never other than what sorting gives.
pub fn no_wrong_rank(packed: PackedInts, selected: Selection, rank: Int) -> Bool {
  require packed.size == selected.size

  claim result

  values = selected_values(packed, selected)
  (sorted, found) = (values.sorted(), packed.value_at_rank(rank, selected))
  proof if found is some(value) { ranking(packed.values_within(selected), sorted, rank, value) }
  found == sorted.get(rank)
}

// Without a selection, no value is left out, and no unused lane is counted.
pub fn no_wrong_rank_of_all(packed: PackedInts, rank: Int) -> Bool {
  claim result

  values = packed.to_list()
  prove values == packed.values_within(none)
  (sorted, found) = (values.sorted(), packed.value_at_rank(rank))
  proof if found is some(value) { ranking(packed.values_within(none), sorted, rank, value) }
  found == sorted.get(rank)
}

proof fn ranking(values: [Int], sorted: [Int], rank: Int, found: Int) {
  require is_permutation(sorted, values),
    every j in 0..sorted.size {
      every i in 0..j { sorted[i] <= sorted[j] }
    }

  require values.count(value => value < found) <= rank < values.count(value => value <= found)

  claim sorted.get(rank) == found

  if sorted[rank] < found {
    prove sorted[..rank + 1].count(value => value < found) == rank + 1
  } else if sorted[rank] > found {
    prove sorted[rank..].count(value => value <= found) == 0
  }
}

// A percentile is never an average, and never covers less than its share.
pub fn no_short_percentile(packed: PackedInts, selected: Selection, part: Int, whole: Int) -> Bool {
  require packed.size == selected.size, whole >= 1, 0 <= part <= whole

  claim result

  values = selected_values(packed, selected)
  found = packed.percentile(part, whole, selected) else return values.is_empty()
  values.has(found)
    and i128(values.count(value => value <= found)) * whole >= i128(values.size) * part
}

// A top or bottom N never has too many positions or too few, or one that wasn't selected.
pub fn no_miscounted_top(
  packed: PackedInts,
  selected: Selection,
  count: Size,
  position: Int,
) -> Bool {
  require packed.size == selected.size

  claim result

  (top, bottom) = (packed.top(count, selected), packed.bottom(count, selected))
  top.count() == min(count, selected.count())
    and bottom.count() == top.count()
    and (selected.has(position) or not (top.has(position) or bottom.has(position)))
}

// A position never loses its place to a worse value, or to an equal one that comes later.
pub fn no_unfair_cut(
  packed: PackedInts,
  selected: Selection,
  count: Size,
  earlier: Int,
  later: Int,
) -> Bool {
  require packed.size == selected.size, selected.has(earlier), selected.has(later), earlier < later

  claim result

  values = packed.to_list()
  (top, bottom) = (packed.top(count, selected), packed.bottom(count, selected))
  (higher, not_higher) = if values[later] > values[earlier] {
    (later, earlier)
  } else {
    (earlier, later)
  }

  (lower, not_lower) = if values[later] < values[earlier] {
    (later, earlier)
  } else {
    (earlier, later)
  }

  prove selected.members().has(earlier) and selected.members().has(later)
  (top.has(higher) or not top.has(not_higher)) and (bottom.has(lower) or not bottom.has(not_lower))
}

// A breakdown never loses a position, or counts one twice.
pub fn breakdown_adds_up(packed: PackedInts, keys: PackedInts, selected: Selection) -> Bool {
  require packed.size == keys.size, packed.size == selected.size

  claim result

  entries = packed.breakdown(keys, selected)
  proof totaling(packed, selected, packed.size)
  entries.sum(entry => entry.count) == selected.count()
    and entries.sum(entry => entry.total) == packed.total_at(selected)
}

// Leaving a position out of a total is the same as adding 0 for it.
proof fn totaling(packed: PackedInts, selected: Selection, end: Int) {
  require 0 <= end <= packed.size
  decreases end

  spec positions = range_list(0, end)
  claim positions.filter(at => selected.contains(at)).map(at => packed.value(at)).sum()
    == positions.map(at => if selected.contains(at) { packed.values()[at] } else { 0 }).sum()

  if end > 0 { totaling(packed, selected, end - 1) }
}

// A selected value is never missing from its own key's entry.
pub fn no_misfiled_value(
  packed: PackedInts,
  keys: PackedInts,
  selected: Selection,
  position: Int,
) -> Bool {
  require packed.size == keys.size, packed.size == selected.size, selected.has(position)

  claim result

  (key, value) = (keys.to_list()[position], packed.to_list()[position])
  prove selected.members().has(position)
  spec pairs = packed.pairs_at(keys, packed.covered(selected))
  spec index = selected.members().find(position) else 0
  prove pairs[index].0 == key and pairs[index].1 == value

  entries = packed.breakdown(keys, selected)
  entry = entries.first_where(each => each.key == key) else return false
  entry.least <= value <= entry.greatest
}
