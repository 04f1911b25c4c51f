// Why a run's wrapping sums lose nothing: each field has room, so no carry leaves it.
part of run

spec fn field(packed: u64, shift: Int, bits: Int) -> Int {
  opaque

  claim result >= 0

  if 0 <= shift < 64 and 0 < bits <= 64 {
    (packed >> shift) & (u64.max_value() >> (64 - bits))
  } else {
    0
  }
}

// The sum of the fields from `shift` up. Those of `even` start a lane higher than those of `odd`.
spec fn fields_from(layout: Layout, odd: u64, even: u64, shift: Int) -> Int {
  decreases 256 - shift
  claim result >= 0

  stride = layout.width + 1
  if shift + stride >= 64 { return 0 }
  field(odd, shift, 2 * stride)
    + field(even, shift + stride, 2 * stride)
    + fields_from(layout, odd, even, shift + 2 * stride)
}

// A field that the word's end cuts short belongs to no lane, and stays 0.
spec fn is_within(packed: u64, shift: Int, bits: Int, limit: Int) -> Bool {
  field(packed, shift, bits) <= if shift + bits <= 64 { limit } else { 0 }
}

spec fn are_within(layout: Layout, odd: u64, even: u64, shift: Int, limit: Int) -> Bool {
  decreases 256 - shift

  stride = layout.width + 1
  if shift + stride >= 64 { return true }
  is_within(odd, shift, 2 * stride, limit)
    and is_within(even, shift + stride, 2 * stride, limit)
    and are_within(layout, odd, even, shift + 2 * stride, limit)
}

spec fn is_run(layout: Layout, words: u64, upper: u64, odd: u64, count: Int, sum: Int) -> Bool {
  opaque

  low = lowest(words, upper, span_of(layout))
  if layout.width >= 32 {
    return low <= count << 32 and upper <= count << 32 and sum == low + upper * (1 << 32)
  }

  even = upper -% odd
  limit = count * value_mask(layout)
  low <= limit
    and field(even, 0, layout.width + 1) == 0
    and are_within(layout, odd, even, 0, limit)
    and sum == fields_from(layout, odd, even, 0) + low
}

pub spec fn Run.has_added(self, before: Run, span: Shift, even_lanes: u64, row: Row) -> Bool {
  every k in 0..columns {
    @words[k] == before.words[k] +% row[k]
      and @upper[k] == before.upper[k] +% (row[k] >> span)
      and @odd[k] == before.odd[k] +% ((row[k] >> span) & even_lanes)
  }
}

spec fn carries_into(a: u64, b: u64, bit: Int) -> Bool {
  opaque

  has_bit((a +% b) ^ a ^ b, bit)
}

proof fn adding_field(a: u64, b: u64, shift: Shift, bits: Int) {
  spec sum = field(a, shift, bits) + field(b, shift, bits)

  require 0 < bits <= 64, not carries_into(a, b, shift)
  require if shift + bits <= 64 { sum <= u64.max_value() >> (64 - bits) } else { sum == 0 }

  claim field(a +% b, shift, bits) == sum by bits
  claim not carries_into(a, b, shift + bits) by bits
}

spec fn starts_pair(layout: Layout, shift: Int) -> Bool {
  opaque

  claim if result { shift >= 0 }

  shift >= 0 and shift % (2 * layout.width + 2) == 0
}

spec fn lane_or_zero(layout: Layout, packed: u64, shift: Int) -> u64 {
  if 0 <= shift and shift + layout.width < 64 { lane(layout, packed, shift) } else { 0 }
}

spec fn odd_fields(layout: Layout, packed: u64) -> u64 {
  opaque

  (packed >> span_of(layout)) & layout.even_lanes()
}

spec fn even_fields(layout: Layout, packed: u64) -> u64 {
  opaque

  (packed >> span_of(layout)) -% odd_fields(layout, packed)
}

// Each lane but the lowest is alone in one of the odd or the even fields.
proof fn separating(layout: Layout, packed: u64, shift: Shift) {
  require layout.width < 32, is_clean(layout, packed), starts_pair(layout, shift)

  spec stride = layout.width + 1
  claim field(odd_fields(layout, packed), shift, 2 * stride)
    == lane_or_zero(layout, packed, shift + stride)
  claim field(even_fields(layout, packed), shift + stride, 2 * stride)
    == lane_or_zero(layout, packed, shift + 2 * stride)
  claim field(even_fields(layout, packed), 0, stride) == 0 by bits

  value_bits = (layout.guards() -% layout.ones()) >> stride
  (odd, even) = (value_bits & layout.even_lanes(), value_bits & ~layout.even_lanes())
  prove odd_fields(layout, packed) == (packed >> stride) & odd by bits
  prove even_fields(layout, packed) == (packed >> stride) & even by bits
  prove is_lane_mask(layout, odd, shift) by bits
  masked_field(layout, packed, odd, shift)
  masked_field(layout, packed, even, shift + stride)
}

// Whether a field of `mask` keeps just the lane that has moved down into it, if there is one.
spec fn is_lane_mask(layout: Layout, mask: u64, shift: Int) -> Bool {
  bits = 2 * layout.width + 2
  field(mask, shift, bits) == if shift + bits <= 64 { value_mask(layout) } else { 0 }
}

proof fn masked_field(layout: Layout, packed: u64, mask: u64, shift: Int) {
  require layout.width < 32, 0 <= shift < 128, is_lane_mask(layout, mask, shift)

  spec stride = layout.width + 1
  claim field((packed >> stride) & mask, shift, 2 * stride)
    == lane_or_zero(layout, packed, shift + stride) by bits
}

proof fn adding_fields(layout: Layout, odd: u64, even: u64, packed: u64, shift: Int, limit: Int) {
  spec stride = layout.width + 1
  spec to_odd = odd_fields(layout, packed)
  spec to_even = even_fields(layout, packed)

  require layout.width < 32, is_clean(layout, packed), starts_pair(layout, shift)
  require are_within(layout, odd, even, shift, limit),
    limit + value_mask(layout) <= u64.max_value() >> (64 - 2 * stride)
  require shift + stride >= 64
    or not (carries_into(odd, to_odd, shift) or carries_into(even, to_even, shift + stride))
  decreases 256 - shift

  claim are_within(layout, odd +% to_odd, even +% to_even, shift, limit + value_mask(layout))
  claim fields_from(layout, odd +% to_odd, even +% to_even, shift)
    == fields_from(layout, odd, even, shift) + lanes_from(layout, packed, shift + stride)

  if shift + stride >= 64 { return }
  separating(layout, packed, shift)
  adding_field(odd, to_odd, shift, 2 * stride)
  adding_field(even, to_even, shift + stride, 2 * stride)
  adding_fields(layout, odd, even, packed, shift + 2 * stride, limit)
}

proof fn adding_lowest(layout: Layout, words: u64, upper: u64, packed: u64) {
  require is_clean(layout, packed)

  spec span = span_of(layout)
  spec low = packed & ((u64(1) << span) - 1)
  claim lowest(words +% packed, upper +% (packed >> span), span)
    == lowest(words, upper, span) +% low

  claim if layout.width < 32 { low == lane(layout, packed, 0) } by bits
}

proof fn having_room(layout: Layout, count: Int) {
  require layout.width < 32, count < most_rows(layout)

  claim count * value_mask(layout) + value_mask(layout)
      <= u64.max_value() >> (62 - 2 * layout.width) by {
    cases layout.width
  }
}

proof fn no_first_carry(a: u64, b: u64) { claim not carries_into(a, b, 0) by bits }

// Adding a clean word to a run that has room adds exactly its lanes.
pub proof fn adding_word(
  layout: Layout,
  words: u64,
  upper: u64,
  odd: u64,
  count: Int,
  sum: Int,
  packed: u64,
) {
  require is_run(layout, words, upper, odd, count, sum), is_clean(layout, packed)
  require count < most_rows(layout), count < 1 << 31

  spec new_upper = upper +% (packed >> span_of(layout))
  spec new_odd = odd +% ((packed >> span_of(layout)) & layout.even_lanes())
  claim is_run(
    layout,
    words +% packed,
    new_upper,
    new_odd,
    count + 1,
    sum + lanes_from(layout, packed, 0),
  )

  adding_lowest(layout, words, upper, packed)
  if layout.width >= 32 {
    prove lane(layout, packed, 0) == packed by bits
  } else {
    even = upper -% odd
    having_room(layout, count)
    prove starts_pair(layout, 0) and new_odd == odd +% odd_fields(layout, packed)
    separating(layout, packed, 0)
    no_first_carry(odd, odd_fields(layout, packed))
    no_first_carry(even, even_fields(layout, packed))
    adding_field(even, even_fields(layout, packed), 0, layout.width + 1)
    adding_fields(layout, odd, even, packed, 0, count * value_mask(layout))
  }
}

proof fn taking_fields(layout: Layout, odd: u64, even: u64, shift: Shift, sum: u64) {
  spec stride = layout.width + 1

  require stride <= 32,
    shift + stride < 64,
    fields_from(layout, odd, even, shift) + sum <= u64.max_value()

  claim fields_from(layout, odd, even, shift + 2 * stride)
      + (sum +% two_fields(odd, even, stride, shift))
    == fields_from(layout, odd, even, shift) + sum

  mask = u64.max_value() >> (64 - 2 * stride)
  prove field(even, shift + stride, 2 * stride) == ((even >> stride) >> shift) & mask by bits
}

// What's read out of a run is the sum that it stands for.
pub proof fn reading_out(layout: Layout, run: Run, k: Size, count: Int, sum: Int) {
  require run.holds(layout, k, count, sum)

  claim if layout.width < 32 {
    run.field_sum(layout, k) == sum
  } else {
    run.sum_of_halves(k) == sum
  }
}
