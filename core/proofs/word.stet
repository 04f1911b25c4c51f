// Laws of the arithmetic on one word, for every width, every lane and all values. Each gives what
// happens in a lane in terms of that lane alone, so no neighbor can affect it.
part of word

pub spec fn starts_lane(layout: Layout, shift: Shift) -> Bool {
  opaque
  shift % (layout.width + 1) == 0 and shift + layout.width < 64
}

pub spec fn value_mask(layout: Layout) -> u64 { (u64(1) << layout.width) - 1 }

pub spec fn lane(layout: Layout, packed: u64, shift: Shift) -> u64 {
  opaque

  claim result <= value_mask(layout)

  (packed >> shift) & value_mask(layout)
}

pub spec fn is_guard_set(layout: Layout, packed: u64, shift: Shift) -> Bool {
  ((packed >> shift) >> layout.width) & 1 == 1
}

// `storing` shows that this rules out no word that can be made by storing values in a word of 0.
//
// It mustn't call even `Layout.ones`. See "What importers' proofs need" in README.md.
pub spec fn is_clean(layout: Layout, packed: u64) -> Bool {
  opaque

  ones = ones_by_width[layout.width]
  packed & ~((ones <<% layout.width) -% ones) == 0
}

// The code and `is_clean` get these two masks from the same table, so this says what they are.
pub proof fn lane_masks(layout: Layout, shift: Shift) {
  claim ((layout.ones() >> shift) & 1 == 1) == starts_lane(layout, shift) by bits
  claim layout.guards() == layout.ones() <<% layout.width
}

// The width that's chosen for a value holds it, and no narrower one does.
pub proof fn fitting(value: Value, layout: Layout) {
  claim (Layout.fitting(value).width <= layout.width) == (value <= value_mask(layout))
}

// A stored value reads back, and no bit outside its lane changes.
pub proof fn storing(layout: Layout, packed: u64, value: Value, shift: Shift) {
  require starts_lane(layout, shift), is_clean(layout, packed), value <= value_mask(layout)

  spec stored = layout.with_lane(packed, shift, value)
  claim is_clean(layout, stored) by bits
  claim lane(layout, stored, shift) == value by bits
  claim layout.lane_at(stored, shift) == value by bits
  claim (stored ^ packed) & ~(value_mask(layout) <<% shift) == 0 by bits
}

// A range test marks a lane exactly when its value is in the range.
pub proof fn range_test(layout: Layout, packed: u64, low: Value, high: Value, shift: Shift) {
  require starts_lane(layout, shift), is_clean(layout, packed)
  require low <= value_mask(layout), high <= value_mask(layout)

  spec lows = layout.repeated(low)
  spec highs = layout.repeated(high)
  spec found = between(packed, lows, highs, layout.guards())
  claim is_guard_set(layout, found, shift) == (low <= lane(layout, packed, shift) <= high)

  repetition(layout, low, shift)
  repetition(layout, high, shift)

  // The lane is at least the low end.
  comparison(layout, packed, lows, shift)

  // The high end is at least the lane.
  comparison(layout, highs, packed, shift)
}

// An equality test marks a lane exactly when its two values are the same.
pub proof fn equality(layout: Layout, a: u64, b: u64, shift: Shift) {
  require starts_lane(layout, shift), is_clean(layout, a), is_clean(layout, b)

  spec is_marked = is_guard_set(layout, equal(a, b, layout.guards()), shift)
  claim is_marked == (lane(layout, a, shift) == lane(layout, b, shift)) by bits
}

// Addition gives a lane the lesser of its sum and its cap, and leaves no carry behind.
pub proof fn addition(layout: Layout, a: u64, b: u64, cap: Value, shift: Shift) {
  require starts_lane(layout, shift), is_clean(layout, a), is_clean(layout, b)
  require cap <= value_mask(layout)

  spec caps = layout.repeated(cap)
  spec sums = layout.capped_sums(a, b, caps)
  claim is_clean(layout, sums)
  claim lane(layout, sums, shift) == min(lane(layout, a, shift) + lane(layout, b, shift), u64(cap))

  spec guards = layout.guards()
  spec low_bits = (a +% b) & ~guards
  spec large = at_least(low_bits, caps, guards)
  spec reached = ((a +% b) & guards) | large
  repetition(layout, cap, shift)
  sums_are_clean(layout, a, b, caps)
  carry_ends_in_guard(layout, a, b, shift)
  without_guards(layout, a, b, shift)
  comparison(layout, low_bits, caps, shift)
  either_guard(layout, a +% b, large, shift)
  guard_to_mask(layout, reached, shift)
  blending(layout, layout.mask_of(reached >> layout.width), low_bits, caps, shift)
}

// A lane's lowest bit decides whether a mask has all of that lane, or none of it.
pub proof fn masking(layout: Layout, bits: u64, shift: Shift) {
  require starts_lane(layout, shift)

  spec mask = lane(layout, layout.mask_of(bits & layout.ones()), shift)
  claim is_clean(layout, layout.mask_of(bits & layout.ones())) by bits
  claim mask == (if (bits >> shift) & 1 == 1 { value_mask(layout) } else { 0 }) by bits
}

pub spec fn only_differ_at(layout: Layout, a: u64, b: u64, shift: Shift) -> Bool {
  every other in 0..64 {
    if starts_lane(layout, other) and other != shift {
      lane(layout, a, other) == lane(layout, b, other)
    }
  }
}

// Storing a value leaves the other lanes' values alone.
pub proof fn storing_spares_others(layout: Layout, packed: u64, value: Value, shift: Shift) {
  require starts_lane(layout, shift), is_clean(layout, packed), value <= value_mask(layout)

  spec stored = layout.with_lane(packed, shift, value)
  claim only_differ_at(layout, packed, stored, shift)

  storing(layout, packed, value, shift)
  prove every other in 0..64 {
    if starts_lane(layout, other) and other != shift {
      lane(layout, packed, other) == lane(layout, stored, other)
    }
  } by {
    lanes_are_apart(layout, packed, stored, shift, other)
  }
}

// A lane that holds 0 needn't be cleared first.
pub proof fn filling(layout: Layout, packed: u64, value: Value, shift: Shift) {
  require starts_lane(layout, shift), lane(layout, packed, shift) == 0, value <= value_mask(layout)

  claim packed | (u64.wrap(value) <<% shift) == layout.with_lane(packed, shift, value) by bits
}

pub proof fn lanes_of_either(layout: Layout, a: u64, b: u64) {
  claim if is_clean(layout, a) and is_clean(layout, b) { is_clean(layout, a | b) } by bits
  claim every shift in 0..64 {
    lane(layout, a | b, shift) == lane(layout, a, shift) | lane(layout, b, shift)
  } by bits
}

pub proof fn one_lane_mask(narrow: Layout, wide: Layout, shift: Shift) {
  require narrow.width <= wide.width, starts_lane(wide, shift)

  spec mask = value_mask(narrow) <<% shift
  claim is_clean(wide, mask) and mask == value_mask(narrow) << shift
  claim every other in 0..64 {
    if starts_lane(wide, other) {
      lane(wide, mask, other) == if other == shift { value_mask(narrow) } else { 0 }
    }
  }

  storing(wide, 0, narrow.largest(), shift)
  storing_spares_others(wide, 0, narrow.largest(), shift)
}

pub proof fn lane_of_both(layout: Layout, a: u64, b: u64, shift: Shift) {
  claim lane(layout, a & b, shift) == lane(layout, a, shift) & lane(layout, b, shift) by bits
  claim if is_clean(layout, b) { is_clean(layout, a & b) } by bits
}

// A rotation and a mask take a narrow lane's value to a wide lane, and nothing with it.
pub proof fn rotating(
  narrow: Layout,
  wide: Layout,
  packed: u64,
  from: Shift,
  to: Shift,
  rotation: u8,
) {
  require narrow.width <= wide.width, from + narrow.width < 64, to + wide.width < 64
  require rotation == (to - from).floor_mod(64)

  claim lane(wide, packed.rotate_left(rotation), to) & value_mask(narrow)
    == lane(narrow, packed, from) by bits
}

// The lowest lane whose guard bit is set.
pub spec fn marked_lane(layout: Layout, marks: u64) -> Int {
  opaque

  require marks & layout.guards() != 0
  claim 0 <= result < 64 and starts_lane(layout, result) and is_guard_set(layout, marks, result)

  bit = masks.first_set_bit(marks & layout.guards())
  guard_bit(layout, marks, bit)
  bit - layout.width
}

pub proof fn guard_shows(layout: Layout, marks: u64, shift: Shift) {
  require starts_lane(layout, shift), is_guard_set(layout, marks, shift)

  claim marks & layout.guards() != 0 by bits
}

// Each bit of `guards` is some lane's guard bit.
pub proof fn guard_bit(layout: Layout, marks: u64, bit: Shift) {
  spec shift = bit - layout.width
  claim has_bit(marks & layout.guards(), bit)
    == (shift >= 0 and starts_lane(layout, shift) and is_guard_set(layout, marks, shift)) by bits
}

// A mask keeps the value of a lane that it covers, and clears one that it doesn't.
pub proof fn selecting(layout: Layout, packed: u64, mask: u64, shift: Shift) {
  require starts_lane(layout, shift), is_clean(layout, packed)

  spec (choice, kept) = (lane(layout, mask, shift), lane(layout, packed & mask, shift))
  claim is_clean(layout, packed & mask) by bits
  claim if choice == value_mask(layout) { kept == lane(layout, packed, shift) } by bits
  claim if choice == 0 { kept == 0 } by bits
}

// Blending gives the new value to a lane that the mask covers, and leaves one that it doesn't.
pub proof fn overwriting(layout: Layout, packed: u64, value: Value, mask: u64, shift: Shift) {
  require starts_lane(layout, shift), is_clean(layout, packed), value <= value_mask(layout)

  spec values = layout.repeated(value)
  spec (choice, blended) = (lane(layout, mask, shift), blend(packed, values, mask))
  claim is_clean(layout, blended)
  claim if choice == value_mask(layout) { lane(layout, blended, shift) == value }
  claim if choice == 0 { lane(layout, blended, shift) == lane(layout, packed, shift) }

  repetition(layout, value, shift)
  blending(layout, mask, packed, values, shift)
  lane_of_both(layout, ~mask, packed, shift)
  lane_of_both(layout, mask, values, shift)
  lanes_of_either(layout, packed & ~mask, values & mask)
}

pub proof fn next_lane(layout: Layout, shift: Shift) {
  require starts_lane(layout, shift)

  spec next = shift + layout.width + 1
  claim if next + layout.width < 64 { starts_lane(layout, next) } by bits
  claim every other in 0..64 {
    if other > shift and starts_lane(layout, other) { next <= other and other + layout.width < 64 }
  } by bits
}

pub spec fn has_greater(layout: Layout, a: u64, b: u64, greater: u64) -> Bool {
  is_clean(layout, greater) and every shift in 0..64 {
    if starts_lane(layout, shift) {
      lane(layout, greater, shift) == max(lane(layout, a, shift), lane(layout, b, shift))
    }
  }
}

// Each lane gets the greater of its own two values.
pub proof fn taking_greater(layout: Layout, a: u64, b: u64) {
  require is_clean(layout, a), is_clean(layout, b)

  spec greater = layout.greater(a, b)
  claim has_greater(layout, a, b, greater)

  marks = at_least(b, a, layout.guards())
  prove is_clean(layout, greater) by bits
  prove every shift in 0..64 {
    if starts_lane(layout, shift) {
      lane(layout, greater, shift) == max(lane(layout, a, shift), lane(layout, b, shift))
    }
  } by {
    comparison(layout, b, a, shift)
    guard_to_mask(layout, marks, shift)
    blending(layout, layout.mask_of(marks >> layout.width), a, b, shift)
  }
}
