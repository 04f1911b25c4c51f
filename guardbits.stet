// Packs small integers many to a word, with a guard bit beside each, and compares, adds and totals
// them without unpacking them.

pub module

import ./core/add
import ./core/scan
import ./core/segments { SegmentSize }
import ./core/selection
import ./core/storage { Segment }
import ./core/total
import ./core/widen { Plan, Reader }
import ./core/word { Layout }

// An array of integers from 0 up. Each takes `width()` bits and a guard bit.
pub type PackedInts { layout: Layout, segments: List<Segment>, pub readonly size: Size }

// Two arrays are equal if they have the same values, whatever their widths.
PackedInts is Equal {
  fn equals(self, other: PackedInts) -> Bool {
    @size == other.size and @matching(other).count() == @size
  }
}

// A set of an array's positions, such as those that passed a test. It can be used with any array of
// the same size, whatever its width.
pub type Selection = selection.Selection

pub type Cap = Int where it >= 0

pub data NegativeValue { value: Int }

NegativeValue is Shown {
  fn text(self) -> Text { "{@value} can't be packed, because it's negative" }
}

pub fn PackedInts.new() -> PackedInts {
  PackedInts { layout: Layout { width: 1 }, segments: [], size: 0 }
}

// Packs values into the narrowest lanes that hold them all.
pub fn PackedInts.of(values: [Int]) -> PackedInts fails NegativeValue {
  claim fails == values.any(value => value < 0)
  claim if succeeds { widens_as_needed(1, result.width(), values) }

  var packed = PackedInts.new()
  packed.extend(values)
  packed
}

// The bits in a lane, from 1 to 63, not counting its guard bit.
pub fn PackedInts.width(self) -> Int { @layout.width }

// The bytes that the packed words take up, not counting any room to spare.
pub fn PackedInts.byte_size(self) -> Int { storage.bytes_needed(@layout, @size) }

pub fn PackedInts.get(self, position: Int) -> Int? {
  if position < 0 or position >= @size { return none }
  storage.value_at(@layout, @segments[segments.index_of(position)], segments.offset_of(position))
}

pub fn PackedInts.to_list(self) -> List<Int> {
  var values = List<Int>()
  values.reserve(@size.round_up(storage.columns))
  for index, rows in @segments {
    storage.unpack(@layout, rows, segments.size_of(index, @size), edit values)
  }

  values
}

// Replaces a value, and widens the lanes if the new one doesn't fit. They never narrow again.
pub fn PackedInts.set(edit self, position: Int, value: Int) fails NegativeValue {
  require 0 <= position < @size

  claim fails == (value < 0)
  claim if fails { identical(self, old self) }
  claim if succeeds { widens_as_needed(old @width(), @width(), [value]) }

  if value < 0 { fail NegativeValue { value } }
  @widen_to(Layout.fitting(value))
  edit rows = @segments[segments.index_of(position)]
  storage.store(@layout, edit rows, segments.offset_of(position), value)
}

// Adds a value at the end, and widens the lanes if it doesn't fit.
pub fn PackedInts.push(edit self, value: Int) fails NegativeValue {
  claim fails == (value < 0)
  claim if fails { identical(self, old self) }
  claim if succeeds { widens_as_needed(old @width(), @width(), [value]) }

  if value < 0 { fail NegativeValue { value } }
  @widen_to(Layout.fitting(value))
  offset = segments.offset_of(@size)
  if offset == 0 { @start_segment() }
  storage.append(@layout, edit @segments[segments.index_of(@size)], offset, value)
  @size += 1
}

// Adds values at the end, much faster than `push` does. If one is negative, none is added.
pub fn PackedInts.extend(edit self, values: [Int]) fails NegativeValue {
  claim fails == values.any(value => value < 0)
  claim if fails { identical(self, old self) }
  claim if succeeds { widens_as_needed(old @width(), @width(), values) }

  @widen_to(layout_for(values))
  var done = 0
  while done < values.size {
    offset = segments.offset_of(@size)
    if offset == 0 { @start_segment() }
    piece = values[done..].first_items(segments.full_size - offset)
    storage.append_all(@layout, edit @segments[segments.index_of(@size)], offset, piece)
    @size += piece.size
    done += piece.size
  }
}

// Selects the values from `low` to `high`, including both. Here and in the five calls below, a
// bound can be any Int, and needn't fit in a lane.
pub fn PackedInts.between(self, low: Int, high: Int) -> Selection {
  // Only the part of the range that a lane can hold could match.
  lowest = max(low, 0)
  highest = min(high, @layout.largest())
  if lowest > highest { return Selection.of(@size, []) }
  selection.by_segment(
    @size,
    (i, size) => scan.between(@layout, @segments[i], size, lowest, highest),
  )
}

pub fn PackedInts.equal_to(self, value: Int) -> Selection { @between(value, value) }

pub fn PackedInts.at_least(self, low: Int) -> Selection { @between(low, Int.max_value()) }

pub fn PackedInts.at_most(self, high: Int) -> Selection { @between(0, high) }

pub fn PackedInts.below(self, limit: Int) -> Selection { @at_least(limit).complement() }

pub fn PackedInts.above(self, limit: Int) -> Selection { @at_most(limit).complement() }

// Selects the positions at which two arrays have the same value.
pub fn PackedInts.matching(self, other: PackedInts) -> Selection {
  require other.size == @size

  pair = Pair.new(self, other, common_layout(self, other))
  selection.by_segment(
    @size,
    (i, size) => scan.equal(pair.layout, pair.first(i, size), pair.second(i, size), size),
  )
}

// Adds two arrays position by position, and stops each sum at `cap`. By default, that's the largest
// value that the wider array's lanes hold. The result has that array's width, and one bit more only
// if a higher cap lets a sum outgrow it.
pub fn PackedInts.saturating_add(self, other: PackedInts, cap: Cap? = none) -> PackedInts {
  require other.size == @size

  var pair = Pair.new(self, other, common_layout(self, other))
  limit = cap else pair.layout.largest()
  if limit > pair.layout.largest() and pair.has_carry() {
    pair = Pair.new(self, other, Layout { width: pair.layout.width + 1 })
  }

  sums = segments.map(@size, (i, size) => {
    add.capped_sums(pair.layout, pair.first(i, size), pair.second(i, size), size, limit)
  })

  PackedInts { layout: pair.layout, segments: sums, size: @size }
}

// Adds up all the values. No total is too large for an i128.
pub fn PackedInts.total(self) -> i128 {
  segments.map(@size, (i, _) => total.of_all(@layout, @segments[i])).sum()
}

// Adds up the values at the selected positions.
pub fn PackedInts.total_at(self, selected: Selection) -> i128 {
  require selected.size == @size

  segments
    .map(
      @size,
      (i, _) => total.of_selected(@layout, @segments[i], selection.bitmaps_of(selected)[i]),
    )
    .sum()
}

fn common_layout(a: PackedInts, b: PackedInts) -> Layout {
  Layout { width: max(a.layout.width, b.layout.width) }
}

// Two arrays of the same size that are read in one layout, so that their lanes line up.
type Pair { layout: Layout, a: read PackedInts, b: read PackedInts, a_plan: Plan, b_plan: Plan }

fn Pair.new(a: PackedInts, b: PackedInts, layout: Layout) -> Pair {
  a_plan = Plan.new(a.layout, layout, a.size)
  b_plan = Plan.new(b.layout, layout, b.size)
  Pair { layout, a, b, a_plan, b_plan }
}

fn Pair.first(self, segment: Size, size: SegmentSize) -> Reader {
  @a_plan.reader(@a.segments[segment], size)
}

fn Pair.second(self, segment: Size, size: SegmentSize) -> Reader {
  @b_plan.reader(@b.segments[segment], size)
}

fn Pair.has_carry(self) -> Bool {
  segments.any(
    @a.size,
    (i, size) => add.has_carry(@layout, @first(i, size), @second(i, size), size),
  )
}

// Repacks the values, unless their lanes are wide enough already.
inline fn PackedInts.widen_to(edit self, needed: Layout) {
  if needed.width <= @layout.width { return }
  widen.repack(edit @segments, @size, @layout, needed)
  @layout = needed
}

// The first segment grows as it fills, so that a small array stays small. The others start with all
// the room that they'll need.
fn PackedInts.start_segment(edit self) {
  var rows: Segment = []
  if @size > 0 {
    rows.reserve_exact(storage.rows_needed(@layout, segments.full_size))
  }

  @segments.push(rows)
}

// Returns the narrowest layout that holds all the values, or fails with the first negative one.
simd fn layout_for(values: [Int]) -> Layout fails NegativeValue {
  claim fails == values.any(value => value < 0)
  claim if succeeds { widens_as_needed(1, result.width, values) }

  var all_bits = 0
  for at, value in values {
    invariant if all_bits >= 0 {
      widens_as_needed(1, max(all_bits.bit_width(), 1), values[..at])
    }

    prove if all_bits >= 0 and value >= 0 {
      (all_bits | value).bit_width() == max(all_bits.bit_width(), value.bit_width())
    } by bits

    all_bits |= value
  }

  if all_bits < 0 {
    value = values.first_where(value => value < 0) else panic("a value has the sign bit")
    fail NegativeValue { value }
  }

  Layout.fitting(all_bits)
}

// Whether lanes that went from `before` bits to `after` hold the values, and grew no more than one
// of them needed.
pub spec fn widens_as_needed(before: Int, after: Int, values: [Int]) -> Bool {
  after >= before
    and (every value in values { value >= 0 and value.bit_width() <= after })
    and (after == before or any value in values { value >= 0 and value.bit_width() == after })
}
