const five_bits = Layout { width: 5 }

test "a word of five-bit lanes, worked by hand" {
  // Each lane and its guard bit are two octal digits.
  expect five_bits.lane_count() == 10 and five_bits.largest() == 31
  expect five_bits.guards() == 0o40_40_40_40_40_40_40_40_40_40
  expect five_bits.repeated(0o27) == 0o27_27_27_27_27_27_27_27_27_27
  expect five_bits.lane_at(0o37_12_37, 6) == 0o12
  expect five_bits.with_lane(0o37_12_37, 6, 0o05) == 0o37_05_37
}

test "the widest lane fills its word" {
  widest = Layout { width: max_width }
  expect widest.lane_count() == 1 and widest.largest() == Int.max_value()
  expect widest.guards() == u64(1) << 63
}

test "a value gets the narrowest lanes that hold it" {
  expect Layout.fitting(0).width == 1
  for width in 1..=max_width {
    smallest = 1 << (width - 1)
    expect Layout.fitting(smallest).width == width
    expect Layout.fitting(smallest + (smallest - 1)).width == width
  }
}

test "one subtraction compares every lane, and no borrow reaches a neighbor" {
  expect at_least(0o00_00_37_07, 0o00_37_00_07, 0o40_40_40_40) == 0o40_00_40_40
  expect between(0o02_03_11_12, 0o03_03_03_03, 0o11_11_11_11, 0o40_40_40_40) == 0o00_40_40_00
}

expect equal(0o00_37_20_01, 0o00_37_00_00, 0o40_40_40_40) == 0o40_40_00_00
expect five_bits.even_lanes() == 0o00_37_00_37_00_37_00_37_00_37
expect five_bits.mask_of(0o01_00_01_01) == 0o37_00_37_37

test "a sum stops at its cap, and no carry reaches a neighbor" {
  expect five_bits.capped_sums(0o00_37_00_12, 0o00_37_00_13, five_bits.repeated(31))
    == 0o00_37_00_25
  expect five_bits.capped_sums(0o01_20_00_12, 0o02_20_00_13, five_bits.repeated(0o24))
    == 0o03_24_00_24
}
