// Arithmetic on all the lanes of one 64-bit word at once.
//
// A lane is `width` bits of value with a guard bit above them. At width 5 a word has ten lanes:
//
//     ....  g vvvvv  …  g vvvvv  g vvvvv
//     spare  lane 9      lane 1   lane 0
//
// A word is *clean* if its guard bits and spare bits are zero, as those of every stored word are.
// A carry or a borrow then ends in its own lane's guard bit.
part proofs/word, proofs/word_steps

import masks

// With its guard bit, the widest lane fills a word, and holds any Int that isn't negative.
pub const max_width = 63

pub type Width = Int where 1 <= it <= max_width
pub type Value = Int where it >= 0

// The position in a word of a lane's lowest bit.
pub type Shift = Int where 0 <= it < 64

pub data Layout { width: Width }

// Returns the narrowest layout that holds a value.
pub fn Layout.fitting(value: Value) -> Layout { Layout { width: max(value.bit_width(), 1) } }

// The distance in bits from one lane to the next.
pub inline fn Layout.stride(self) -> Int { @width + 1 }

pub inline fn Layout.lane_count(self) -> Int {
  claim result == 64 / (@width + 1) by bits

  @ones().count_ones()
}

pub inline fn Layout.largest(self) -> Value {
  claim result == value_mask(self)

  Int.max_value() >> (max_width - @width)
}

const ones_by_width: List<u64> = List.filled_by(max_width + 1, width => ones_every(width + 1))

// The word with a 1 in every lane, or in every second one if `step` is 2.
fn ones_every(stride: Int, step: Int = 1) -> u64 {
  var ones = u64(0)
  for lane in 0..64 / stride by step { ones |= u64(1) << (lane * stride) }
  ones
}

// The word with a 1 in every lane.
pub inline fn Layout.ones(self) -> u64 { ones_by_width[@width] }

// The word with just its guard bits set.
pub inline fn Layout.guards(self) -> u64 { @ones() <<% @width }

// Returns the word with the same value in every lane.
pub inline fn Layout.repeated(self, value: Value) -> u64 {
  require value <= @largest()

  @ones() * u64(value)
}

pub inline fn Layout.lane_at(self, word: u64, shift: Shift) -> Value {
  claim result == lane(self, word, shift)

  Int((word >> shift) & u64(@largest()))
}

pub inline fn Layout.with_lane(self, word: u64, shift: Shift, value: Value) -> u64 {
  require value <= @largest(), shift + @stride() <= 64

  (word & ~(u64(@largest()) << shift)) | (u64(value) << shift)
}

// Sets the guard bit of each lane in which `a` is at least `b`. Both have to be clean.
//
// A lane's subtraction borrows its guard bit just when `b` is the larger.
pub inline fn at_least(a: u64, b: u64, guards: u64) -> u64 { ((a | guards) -% b) & guards }

// Sets the guard bit of each lane in which `word` is from `lows` to `highs`. All have to be clean.
pub inline fn between(word: u64, lows: u64, highs: u64, guards: u64) -> u64 {
  at_least(word, lows, guards) & at_least(highs, word, guards)
}

// Sets the guard bit of each lane in which two clean words are equal. Their bits differ nowhere in
// such a lane, and only a lane of 0 is at most 0.
pub inline fn equal(a: u64, b: u64, guards: u64) -> u64 { at_least(0, a ^ b, guards) }

const even_ones_by_width: List<u64> =
  List.filled_by(max_width + 1, width => ones_every(width + 1, step: 2))

// The value bits of lanes 0, 2, 4 and so on.
pub fn Layout.even_lanes(self) -> u64 { @mask_of(even_ones_by_width[@width]) }

// Turns each lane that holds 1 into a mask of its value bits. The other lanes have to hold 0.
pub inline fn Layout.mask_of(self, flags: u64) -> u64 { (flags <<% @width) -% flags }

// Takes the bits under the mask from `b`, and the rest from `a`.
pub inline fn blend(a: u64, b: u64, mask: u64) -> u64 { (a & ~mask) | (b & mask) }

// Adds two clean words, lane by lane, and stops each sum at that lane of `caps`.
pub inline fn Layout.capped_sums(self, a: u64, b: u64, caps: u64) -> u64 {
  guards = @guards()
  sums = a +% b
  low_bits = sums & ~guards

  // A sum has reached its cap if it carried into the guard bit, or if the rest of it is that large.
  reached = (sums & guards) | at_least(low_bits, caps, guards)
  blend(low_bits, caps, @mask_of(reached >> @width))
}

// Gives each lane the greater of its values in two clean words.
pub inline fn Layout.greater(self, a: u64, b: u64) -> u64 {
  from_b = @mask_of(at_least(b, a, @guards()) >> @width)
  blend(a, b, from_b)
}
