// The laws in word.stet are too large to prove by bits in one go. These are their pieces.
part of word

proof fn repetition(layout: Layout, value: Value, shift: Shift) {
  require starts_lane(layout, shift), value <= layout.largest()

  claim is_clean(layout, layout.repeated(value))
  claim lane(layout, layout.repeated(value), shift) == value

  prove layout.repeated(value) == layout.ones() *% u64(value)
  prove lane(layout, layout.ones() *% u64(value), shift) == value by bits
}

proof fn comparison(layout: Layout, a: u64, b: u64, shift: Shift) {
  require starts_lane(layout, shift), is_clean(layout, a), is_clean(layout, b)

  spec is_marked = is_guard_set(layout, at_least(a, b, layout.guards()), shift)
  claim is_marked == (lane(layout, a, shift) >= lane(layout, b, shift)) by bits
}

proof fn either_guard(layout: Layout, a: u64, b: u64, shift: Shift) {
  require starts_lane(layout, shift)

  spec is_in_either = is_guard_set(layout, a, shift) or is_guard_set(layout, b, shift)
  claim is_guard_set(layout, (a & layout.guards()) | b, shift) == is_in_either by bits
}

proof fn sums_are_clean(layout: Layout, a: u64, b: u64, caps: u64) {
  require is_clean(layout, a), is_clean(layout, b), is_clean(layout, caps)

  claim is_clean(layout, layout.capped_sums(a, b, caps)) by bits
}

pub proof fn carry_ends_in_guard(layout: Layout, a: u64, b: u64, shift: Shift) {
  require starts_lane(layout, shift), is_clean(layout, a), is_clean(layout, b)

  spec sum = lane(layout, a, shift) + lane(layout, b, shift)
  claim is_guard_set(layout, a +% b, shift) == (sum > layout.largest()) by bits
  claim is_guard_set(layout, a +% b, shift) or lane(layout, a +% b, shift) == sum by bits
}

proof fn without_guards(layout: Layout, a: u64, b: u64, shift: Shift) {
  require starts_lane(layout, shift), is_clean(layout, a), is_clean(layout, b)

  spec low_bits = (a +% b) & ~layout.guards()
  claim is_clean(layout, low_bits) by bits
  claim lane(layout, low_bits, shift) == lane(layout, a +% b, shift) by bits
}

proof fn guard_to_mask(layout: Layout, marks: u64, shift: Shift) {
  require starts_lane(layout, shift), marks & ~layout.guards() == 0

  spec mask = lane(layout, layout.mask_of(marks >> layout.width), shift)
  claim mask == (if is_guard_set(layout, marks, shift) { value_mask(layout) } else { 0 })

  spec flags = marks >> layout.width
  prove flags & layout.ones() == flags by bits
  masking(layout, flags, shift)
}

proof fn blending(layout: Layout, mask: u64, a: u64, b: u64, shift: Shift) {
  spec blended = lane(layout, (a & ~mask) | (b & mask), shift)
  spec choice = lane(layout, mask, shift)
  claim if choice == 0 { blended == lane(layout, a, shift) } by bits
  claim if choice == value_mask(layout) { blended == lane(layout, b, shift) } by bits
}

proof fn lanes_are_apart(layout: Layout, a: u64, b: u64, shift: Shift, other: Shift) {
  require starts_lane(layout, shift), starts_lane(layout, other), other != shift
  require (b ^ a) & ~(value_mask(layout) <<% shift) == 0

  claim lane(layout, a, other) == lane(layout, b, other)

  changed = value_mask(layout) <<% shift
  unchanged_bits(a, b, changed, value_mask(layout), other)
}

proof fn unchanged_bits(a: u64, b: u64, changed: u64, mask: u64, shift: Shift) {
  require (b ^ a) & ~changed == 0, (changed >> shift) & mask == 0

  claim (a >> shift) & mask == (b >> shift) & mask by bits
}
