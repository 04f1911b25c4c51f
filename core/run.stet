// Sums a *run* of words, without taking their lanes apart until it ends.
//
// A lane has no room for a long sum, so the odd and the even lanes are summed apart. That gives
// each a *field* of two lanes. A lane that has its word to itself is summed as two halves.
part proofs/run

import ./storage { Row, columns, zero_row }
import ./word { Layout, Shift, is_clean, lane, value_mask }

// A run for each column. The top lane may have no room above it, so in `upper` and `odd` all but
// the lowest lane have moved down one.
pub data Run { words: Row = zero_row, upper: Row = zero_row, odd: Row = zero_row }

// The bits that the lowest lane and its guard bit take, or the lower half if that's less.
pub inline fn span_of(layout: Layout) -> Int { min(layout.stride(), 32) }

// A value is below 2^(span - 1), so a field of 2 * span bits has room for this many.
pub inline fn most_rows(layout: Layout) -> Int { 2 << span_of(layout) }

// The sum of a word's lanes, from the one at `shift` up.
pub spec fn lanes_from(layout: Layout, packed: u64, shift: Int) -> Int {
  require shift >= 0
  decreases 128 - shift
  claim result >= 0, layout.width >= 32 or result <= max(64 - shift, 0) << 31

  if shift + layout.width >= 64 { return 0 }
  lanes_from(layout, packed, shift + layout.width + 1) + lane(layout, packed, shift)
}

// Whether a column stands for `count` words whose lanes add up to `sum`.
pub spec fn Run.holds(self, layout: Layout, k: Int, count: Int, sum: Int) -> Bool {
  0 <= k < columns and is_run(layout, @words[k], @upper[k], @odd[k], count, sum)
}

pub inline fn Run.add(edit self, span: Shift, even_lanes: u64, row: Row) {
  claim @has_added(old self, span, even_lanes, row)

  for k in 0..columns {
    @words[k] +%= row[k]
    @upper[k] +%= row[k] >> span
    @odd[k] +%= (row[k] >> span) & even_lanes
  }
}

// The sum of whole words may have wrapped, but what the lowest lanes gave it hasn't.
inline fn lowest(words: u64, upper: u64, span: Shift) -> u64 { words -% (upper <<% span) }

// Takes the fields apart, and returns each column's sum. It's for lanes of under 32 bits.
pub inline fn Run.field_sums(self, layout: Layout) -> Row {
  claim if layout.width < 32 {
    every k in 0..columns {
      @field_sum(layout, k) > u64.max_value() or result[k] == @field_sum(layout, k)
    }
  }

  span = span_of(layout)
  var sums = zero_row, shift = 0
  for k in 0..columns { sums[k] = lowest(@words[k], @upper[k], span) }
  while shift < 64 - span {
    invariant if layout.width < 32 {
      every k in 0..columns {
        @field_sum(layout, k) > u64.max_value()
          or fields_from(layout, @odd[k], @upper[k] -% @odd[k], shift) + sums[k]
            == @field_sum(layout, k)
      }
    }

    spec before = sums
    for k in 0..columns {
      sums[k] +%= two_fields(@odd[k], @upper[k] -% @odd[k], span, shift)
    }

    prove every k in 0..columns {
      if layout.width < 32 and @field_sum(layout, k) <= u64.max_value() {
        fields_from(layout, @odd[k], @upper[k] -% @odd[k], shift + 2 * span) + sums[k]
          == @field_sum(layout, k)
      }
    } by {
      taking_fields(layout, @odd[k], @upper[k] -% @odd[k], shift, before[k])
    }

    shift += 2 * span
  }

  sums
}

// An odd lane's field, plus that of the even lane above it.
inline fn two_fields(odd: u64, even: u64, span: Shift, shift: Shift) -> u64 {
  mask = u64.max_value() >> (64 - 2 * span)
  ((odd >> shift) & mask) +% (((even >> span) >> shift) & mask)
}

pub spec fn Run.field_sum(self, layout: Layout, k: Int) -> Int {
  require 0 <= k < columns

  fields_from(layout, @odd[k], @upper[k] -% @odd[k], 0)
    + lowest(@words[k], @upper[k], span_of(layout))
}

// A column's sum, for lanes of 32 bits or more.
pub inline fn Run.sum_of_halves(self, k: Size) -> i128 {
  require k < columns

  i128(lowest(@words[k], @upper[k], 32)) + i128(@upper[k]) * (1 << 32)
}
