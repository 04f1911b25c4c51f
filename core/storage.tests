test "divide is exact, up to the largest size" {
  divisor = each(2..=64)
  for offset in 0..200 {
    for number in [offset, (1 << 32) - offset, (1 << 56) - offset] {
      expect divide(number, divisor) == (number / divisor, number % divisor)
    }
  }
}

test "stepping from group to group finds the places that dividing does" {
  layout = Layout { width: each(1..=63) }
  var place = Place {}
  for group in 0..200 {
    expect place == Place.of_group(layout, group)
    place.advance(layout)
  }
}
