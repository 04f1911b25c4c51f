// Packs small integers many to a word, with a guard bit beside each, and compares, adds and totals
// them without unpacking them.

pub module

import ./core/storage { Row, zero_row }
import ./core/word { Layout }

// An array of integers from 0 up. Each takes `width()` bits and a guard bit.
pub type PackedInts { layout: Layout, rows: List<Row>, pub readonly size: Size }

pub data NegativeValue { value: Int }

NegativeValue is Shown {
  fn text(self) -> Text { "{@value} can't be packed, because it's negative" }
}

// Packs values into the narrowest lanes that hold them all.
pub fn PackedInts.of(values: [Int]) -> PackedInts fails NegativeValue {
  layout = layout_for(values)
  var rows = List.filled(storage.rows_needed(layout, values.size), zero_row)
  storage.pack(layout, edit rows, 0, values)
  PackedInts { layout, rows, size: values.size }
}

// The bits in a lane, from 1 to 63, not counting its guard bit.
pub fn PackedInts.width(self) -> Int { @layout.width }

// The bytes that the packed words take up.
pub fn PackedInts.byte_size(self) -> Int { @rows.size * storage.columns * 8 }

pub fn PackedInts.get(self, position: Int) -> Int? {
  if 0 <= position < @size { storage.value_at(@layout, @rows, position) } else { none }
}

pub fn PackedInts.to_list(self) -> List<Int> { storage.unpack(@layout, @rows, @size) }

// Returns the narrowest layout that holds all the values, or fails with the first negative one.
simd fn layout_for(values: [Int]) -> Layout fails NegativeValue {
  var all_bits = 0
  for value in values { all_bits |= value }
  if all_bits < 0 {
    value = values.first_where(value => value < 0) else panic("a value has the sign bit")
    fail NegativeValue { value }
  }

  Layout.fitting(all_bits)
}
