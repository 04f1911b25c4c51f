// Reads a bitmap by groups, for a loop over a segment's packed words.
part of bitmap

// Returns a word whose bit k stands for the value k of a group.
pub inline fn Bitmap.group_bits(self, group: Size) -> u64 {
  claim every k in 0..64 {
    has_bit(result, k) == (k < columns and @contains(group * columns + k))
  }

  row = @rows[group / 64]
  u64(masks.bitmask_x16(k => (row[k] >> (group % 64)) & 1 != 0))
}

// Returns the bits of 64 groups, starting with the given one.
pub inline fn Bitmap.bits_from(self, group: Size) -> Row {
  claim @has_bits(result, group, 64)

  @rows.prefetch(group / 64 + 4)
  first = @rows[group / 64]
  second = if group / 64 + 1 < @rows.size { @rows[group / 64 + 1] } else { zero_row }
  shift = group % 64
  var bits = zero_row

  // The second row takes two shifts, since one can't be by 64.
  for k in 0..columns {
    bits[k] = (first[k] >> shift) | ((second[k] <<% 1) <<% (63 - shift))
  }

  prove every k in 0..columns {
    every b in 0..64 { has_bit(bits[k], b) == @contains((group + b) * columns + k) }
  } by {
    straddling(first[k], second[k], shift, b)
  }

  bits
}
