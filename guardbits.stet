// Packs small integers many to a word, with a guard bit beside each, and compares, adds and totals
// them without unpacking them.

pub module

part reports, core/breakdown, core/pair, core/ranking, core/top
part core/proofs/breakdown, core/proofs/ranking

import parallel
import ./core/add
import ./core/extreme { End }
import ./core/grouping { SegmentView }
import ./core/overwrite
import ./core/proofs/sums as sum_laws
import ./core/scan
import ./core/segments { SegmentSize }
import ./core/selection
import ./core/split { Split }
import ./core/storage { Segment }
import ./core/summary
import ./core/total
import ./core/widen { Plan, Reader }
import ./core/word { Layout }

// An array of integers from 0 up. Each takes `width()` bits and a guard bit.
pub type PackedInts { layout: Layout, segments: List<Segment>, pub readonly size: Size }
  // Every guard bit and spare bit is clear, and every unused lane holds 0.
  claim storage.is_array(@layout, @segments, @size)

// The values that an array holds, in order. The claims below are all in terms of these.
pub spec fn PackedInts.values(self) -> [Int] {
  opaque

  claim result.size == @size
  claim every at in 0..@size { result[at] == storage.value_in(@layout, @segments, at) }

  range_list(0, @size).map(at => storage.value_in(@layout, @segments, at))
}

// Two arrays are equal if they have the same values, whatever their widths.
PackedInts is Equal {
  fn equals(self, other: PackedInts) -> Bool {
    claim result == (@values() == other.values())

    @size == other.size and @matching(other).count() == @size
  }
}

// A set of an array's positions, such as those that passed a test. It can be used with any array of
// the same size, whatever its width.
pub type Selection = selection.Selection

pub type Cap = Int where it >= 0

pub data NegativeValue { value: Int }

NegativeValue is Shown {
  fn text(self) -> Text { "{@value} can't be packed, because it's negative" }
}

pub fn PackedInts.new() -> PackedInts {
  claim result.size == 0 and result.width() == 1

  PackedInts { layout: Layout { width: 1 }, segments: [], size: 0 }
}

// Packs values into the narrowest lanes that hold them all.
pub fn PackedInts.of(values: [Int]) -> PackedInts fails NegativeValue {
  claim fails == values.any(value => value < 0)
  claim if fails refusal { values.first_where(value => value < 0) == refusal.value }
  claim if succeeds { result.values() == values }
  claim if succeeds { widens_as_needed(1, result.width(), values) }

  var packed = PackedInts.new()
  packed.extend(values)
  packed
}

// The bits in a lane, from 1 to 63, not counting its guard bit.
pub fn PackedInts.width(self) -> Int { @layout.width }

// The bytes of the fewest words that could hold the values, rounded up to a multiple of
// `64 * (width() + 1)`. A small array's words take up to twice that.
pub fn PackedInts.byte_size(self) -> Int { storage.bytes_needed(@layout, @size) }

pub fn PackedInts.get(self, position: Int) -> Int? {
  claim never panics
  claim result == @values().get(position)

  if position < 0 or position >= @size { return none }
  storage.value_at(@layout, @segments[segments.index_of(position)], segments.offset_of(position))
}

pub fn PackedInts.to_list(self) -> List<Int> {
  claim result == @values()

  var values = List<Int>()
  values.reserve(@size.round_up(storage.columns))
  for index, rows in @segments {
    invariant values.size == min(index * segments.full_size, @size)
    invariant every at, value in values { value == storage.value_in(@layout, @segments, at) }

    storage.unpack(@layout, rows, segments.size_of(index, @size), edit values)
  }

  values
}

// Replaces a value, and widens the lanes if the new one doesn't fit. They never narrow again.
pub fn PackedInts.set(edit self, position: Int, value: Int) fails NegativeValue {
  require 0 <= position < @size

  claim fails == (value < 0)
  claim if fails { identical(self, old self) }
  claim if succeeds {
    @values() == (old self).values().with_item_at(position, value)
  }

  claim if succeeds { widens_as_needed(old @width(), @width(), [value]) }

  if value < 0 { fail NegativeValue { value } }
  @widen_to(Layout.fitting(value))
  edit rows = @segments[segments.index_of(position)]
  storage.store(@layout, edit rows, segments.offset_of(position), value)
}

// Sets every selected position to one value, and widens the lanes if it doesn't fit. If nothing is
// selected, nothing is stored, so they don't widen.
pub fn PackedInts.set_at(edit self, selected: Selection, value: Int) fails NegativeValue {
  require selected.size == @size

  claim fails == (value < 0)
  claim if fails refusal { refusal.value == value and identical(self, old self) }
  claim @size == old @size
  claim if succeeds {
    every at in 0..@size {
      @values()[at] == if selected.contains(at) { value } else { (old self).values()[at] }
    }
  }

  claim if selected.members().size == 0 { identical(self, old self) }
  claim if succeeds and selected.members().size > 0 {
    widens_as_needed(old @width(), @width(), [value])
  }

  if value < 0 { fail NegativeValue { value } }
  if selected.count() == 0 { return }
  @widen_to(Layout.fitting(value))
  layout = @layout
  bitmaps = selection.bitmaps_of(selected)
  @segments.parallel_each((i, edit rows) => {
    overwrite.set_selected(layout, edit rows, bitmaps[i], value)
  })
}

// Adds a value at the end, and widens the lanes if it doesn't fit.
pub fn PackedInts.push(edit self, value: Int) fails NegativeValue {
  claim fails == (value < 0)
  claim if fails { identical(self, old self) }
  claim if succeeds { @values() == (old self).values() + [value] }
  claim if succeeds { widens_as_needed(old @width(), @width(), [value]) }

  if value < 0 { fail NegativeValue { value } }
  @widen_to(Layout.fitting(value))
  offset = segments.offset_of(@size)
  if offset == 0 { @segments.push(@new_segment()) }
  storage.append(@layout, edit @segments[segments.index_of(@size)], offset, value)
  @size += 1
}

// Adds values at the end, much faster than `push` does. If one is negative, none is added.
pub fn PackedInts.extend(edit self, values: [Int]) fails NegativeValue {
  claim fails == values.any(value => value < 0)
  claim if fails refusal { values.first_where(value => value < 0) == refusal.value }
  claim if fails { identical(self, old self) }
  claim if succeeds { @values() == (old self).values() + values }
  claim if succeeds { widens_as_needed(old @width(), @width(), values) }

  @widen_to(layout_for(values))

  var done = 0
  while done < values.size {
    // Each pass adds the values that belong in one segment.
    invariant @values() == (old self).values() + values[..done]

    piece = values[done..].first_items(segments.full_size - segments.offset_of(@size))
    @extend_segment(piece)
    done += piece.size
  }
}

// Selects the values from `low` to `high`, including both. Here and in the five calls below, a
// bound can be any Int, and needn't fit in a lane.
pub fn PackedInts.between(self, low: Int, high: Int) -> Selection {
  claim selects(result, @values(), value => low <= value <= high)

  // Only the part of the range that a lane can hold could match.
  lowest = max(low, 0)
  highest = min(high, @layout.largest())
  if lowest > highest { return Selection.of(@size, []) }
  bitmaps =
    segments.map(@size, (i, size) => scan.between(@layout, @segments[i], size, lowest, highest))
  selection.of_bitmaps(bitmaps, @size)
}

pub fn PackedInts.equal_to(self, value: Int) -> Selection {
  claim selects(result, @values(), each => each == value)

  @between(value, value)
}

pub fn PackedInts.at_least(self, low: Int) -> Selection {
  claim selects(result, @values(), value => value >= low)

  @between(low, Int.max_value())
}

pub fn PackedInts.at_most(self, high: Int) -> Selection {
  claim selects(result, @values(), value => value <= high)

  @between(0, high)
}

pub fn PackedInts.below(self, limit: Int) -> Selection {
  claim selects(result, @values(), value => value < limit)

  @at_least(limit).complement()
}

pub fn PackedInts.above(self, limit: Int) -> Selection {
  claim selects(result, @values(), value => value > limit)

  @at_most(limit).complement()
}

// Selects the positions at which two arrays have the same value.
pub fn PackedInts.matching(self, other: PackedInts) -> Selection {
  require other.size == @size

  claim result.size == @size
  claim every at in 0..@size { result.contains(at) == (@values()[at] == other.values()[at]) }

  pair = Pair.new(self, other, common_layout(self, other))
  bitmaps = segments.map(
    @size,
    (i, size) => scan.equal(pair.layout, pair.first(i, size), pair.second(i, size), size),
  )
  selection.of_bitmaps(bitmaps, @size)
}

// Adds two arrays position by position, and stops each sum at `cap`. By default, that's the largest
// value that the wider array's lanes hold. The result has that array's width, and one bit more only
// if a higher cap lets a sum outgrow it.
pub fn PackedInts.saturating_add(self, other: PackedInts, cap: Cap? = none) -> PackedInts {
  require other.size == @size

  spec wider = max(@width(), other.width())
  claim result.size == @size
  claim every at in 0..@size {
    result.values()[at] == min(@values()[at] + other.values()[at], cap else ((1 << wider) - 1))
  }

  claim widens_as_needed(wider, result.width(), result.values())

  var pair = Pair.new(self, other, common_layout(self, other))
  limit = cap else pair.layout.largest()
  if limit > pair.layout.largest() and pair.has_carry() {
    pair = Pair.new(self, other, Layout { width: pair.layout.width + 1 })
  }

  pair.capped_sums(limit)
}

// Adds up all the values. No total is too large for an i128.
pub fn PackedInts.total(self) -> i128 {
  claim result == @values().sum()

  totals = segments.map(@size, (i, size) => total.of_all(@layout, @segments[i], size))

  proof sum_laws.by_segment(@values(), totals, totals.size)
  totals.sum()
}

// Adds up the values at the selected positions.
pub fn PackedInts.total_at(self, selected: Selection) -> i128 {
  require selected.size == @size

  spec terms = range_list(0, @size).map(at => if selected.contains(at) { @values()[at] } else { 0 })
  claim result == terms.sum()

  bitmaps = selection.bitmaps_of(selected)
  totals =
    segments.map(@size, (i, size) => total.of_selected(@layout, @segments[i], size, bitmaps[i]))
  prove every i in 0..totals.size { totals[i] == sum_laws.piece(terms, i).sum() } by {
    prove sum_laws.piece(terms, i)
      == total.terms_of(@layout, @segments[i], segments.spec_size_of(i, @size), bitmaps[i])
  }

  proof sum_laws.by_segment(terms, totals, totals.size)
  totals.sum()
}

// Repacks the values, unless their lanes are wide enough already.
inline fn PackedInts.widen_to(edit self, needed: Layout) {
  claim @values() == (old self).values() and @width() == max(old @width(), needed.width)

  if needed.width <= @layout.width { return }
  widen.repack(edit @segments, @size, @layout, needed)
  @layout = needed
}

// Adds values that fit the lanes, and all belong in one segment.
inline fn PackedInts.extend_segment(edit self, values: [Int]) {
  // This calls only spec functions. See "What importers' proofs need" in README.md.
  spec do_fit = 0 < values.size <= segments.full_size - old @size % segments.full_size
    and (every value in values { 0 <= value <= word.value_mask(old @layout) })
  proved require do_fit

  claim @values() == (old self).values() + values

  offset = segments.offset_of(@size)
  if offset == 0 { @segments.push(@new_segment()) }
  storage.append_all(@layout, edit @segments[segments.index_of(@size)], offset, values)
  @size += values.size
}

// The first segment grows as it fills, so that a small array stays small. The others start with all
// the room that they'll need.
fn PackedInts.new_segment(self) -> Segment {
  claim storage.is_segment(@layout, result, 0)

  if @size == 0 { return [] }
  storage.with_room_for(storage.rows_needed(@layout, segments.full_size))
}

// Returns the narrowest layout that holds all the values, or fails with the first negative one.
simd fn layout_for(values: [Int]) -> Layout fails NegativeValue {
  claim fails == values.any(value => value < 0)
  claim if fails refusal { values.first_where(value => value < 0) == refusal.value }
  claim if succeeds { widens_as_needed(1, result.width, values) }

  var all_bits = 0
  for at, value in values {
    invariant if all_bits >= 0 {
      widens_as_needed(1, max(all_bits.bit_width(), 1), values[..at])
    }

    prove if all_bits >= 0 and value >= 0 {
      (all_bits | value).bit_width() == max(all_bits.bit_width(), value.bit_width())
    } by bits

    all_bits |= value
  }

  if all_bits < 0 {
    value = values.first_where(value => value < 0) else panic("a value has the sign bit")
    fail NegativeValue { value }
  }

  Layout.fitting(all_bits)
}

// Whether lanes that went from `before` bits to `after` hold the values, and grew no more than one
// of them needed.
pub spec fn widens_as_needed(before: Int, after: Int, values: [Int]) -> Bool {
  after >= before
    and (every value in values { value >= 0 and value.bit_width() <= after })
    and (after == before or any value in values { value >= 0 and value.bit_width() == after })
}

// Whether a selection has the positions of the values that pass a test, and no others.
pub spec fn selects(selected: Selection, values: [Int], passes: fn(Int) -> Bool) -> Bool {
  selected.size == values.size
    and every at, value in values { selected.contains(at) == passes(value) }
}
