import guardbits { NegativeValue, PackedInts }
import ./samples { fares, largest_of, sample }

test "lanes widen only when a value doesn't fit, and never narrow" {
  var packed = PackedInts.of([16, 2])
  packed.push(31)
  packed.set(1, 31)
  packed.extend([0, 31])
  expect packed.width() == 5

  packed.push(32)
  expect packed.width() == 6
  packed.set(0, 1000)
  expect packed.width() == 10
  packed.set(0, 1)
  packed.extend([])
  expect packed.width() == 10
  expect packed.to_list() == [1, 31, 31, 0, 31, 32]
}

test "repacking keeps every value, from any width to any wider one" {
  narrow = each(1..63)
  values = sample(narrow, 1061)
  original = PackedInts.of(values)
  for wide in narrow + 1..=63 {
    var packed = copy original
    packed.push(largest_of(wide))
    expect packed.width() == wide
    expect packed.to_list() == values + [largest_of(wide)]
  }
}

test "repacking keeps every value after its moves have begun to repeat" {
  set_time_limit(120s)

  // The longest period is that of blocks of 63 and 64 groups.
  narrow = each(1..63)
  values = sample(narrow, 16 * 63 * 64 + 531)
  original = PackedInts.of(values)
  for wide in [narrow + 1, min(narrow + 3, 63), min(2 * narrow + 1, 63)] {
    var packed = copy original
    packed.push(largest_of(wide))
    expect packed.to_list() == values + [largest_of(wide)]
  }
}

test "setting a value leaves its neighbors alone" {
  largest = largest_of(each(1..=63))
  var packed = PackedInts.of(List.filled(1200, largest))
  for position in 0..1200 by 7 { packed.set(position, 0) }
  expect packed.to_list() == List.filled_by(1200, i => if i % 7 == 0 { 0 } else { largest })
}

test "values can be added singly or in pieces, across blocks" {
  values = sample(each(1..=63), 1200)
  var pushed = PackedInts.new(), extended = PackedInts.new()
  for value in values { pushed.push(value) }
  for piece in values.chunks(29) { extended.extend(piece) }
  expect pushed.to_list() == values and extended.to_list() == values
}

test "a negative value is refused, and changes nothing" {
  original = PackedInts.of([1, 2, 3])
  var packed = copy original
  expect packed.push(-1) fails NegativeValue { value: -1 }
  expect packed.set(0, Int.min_value()) fails NegativeValue { .. }
  expect packed.extend([1000, -7, -8]) fails NegativeValue { value: -7 }
  expect packed.to_list() == [1, 2, 3] and packed.width() == original.width()
}

test "a refused set names its value" {
  var packed = fares()
  expect packed.set(2, -5) fails NegativeValue { value: -5 }
  expect packed.to_list() == [40, 7, 25, 7, 90, 25, 25, 3] and packed.width() == 7
}

expect "{NegativeValue { value: -7 }}" == "-7 can't be packed, because it's negative"
