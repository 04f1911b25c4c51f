import guardbits { NegativeValue, PackedInts }
import ./samples { edge_sizes, largest_of, sample, width_of }

test "the width comes from the largest value" {
  expect PackedInts.of([3, 31, 0]).width() == 5
  expect PackedInts.of([3, 32, 0]).width() == 6
  expect PackedInts.of([Int.max_value()]).width() == 63
  expect PackedInts.of([0, 0]).width() == 1
  expect PackedInts.of([]).width() == 1
}

test "five-bit values go ten to a word" {
  expect PackedInts.of(List.filled(4800, 31)).byte_size() == 480 * 8
}

test "byte_size() goes up by 384 bytes for every 480 five-bit values" {
  (size, bytes) = each((0, 0), (1, 384), (480, 384), (481, 768))
  expect PackedInts.of(List.filled(size, 31)).byte_size() == bytes
}

test "values come back as they went in, at every width" {
  width = each(1..=63)
  for size in edge_sizes(width) {
    values = sample(width, size)
    packed = PackedInts.of(values)
    expect packed.size == size and packed.width() == width_of(values)
    expect packed.to_list() == values
    for position in -1..=size { expect packed.get(position) == values.get(position) }
  }
}

test "any list is either packed, or refused for its first negative value" (values: List<Int>) {
  if values.first_where(value => value < 0) is some(negative) {
    expect PackedInts.of(values) fails NegativeValue { value } and value == negative
  } else {
    expect PackedInts.of(values).to_list() == values
  }
}

test "byte_size() depends only on the size and the width" {
  width = each(1..=63)
  for size in edge_sizes(width) {
    values = sample(width, size)
    packed = PackedInts.of(values)

    // This one is repacked each time that its values outgrow it.
    var pushed = PackedInts.new()
    for value in values.sorted() { pushed.push(value) }
    expect pushed.byte_size() == packed.byte_size()
    expect packed.saturating_add(pushed).byte_size() == packed.byte_size()
  }
}

test "byte_size() is the fewest words' bytes, rounded up as the README says" {
  width = each(1..=63)
  for size in edge_sizes(width) {
    packed = PackedInts.of(List.filled(size, largest_of(width)))
    words = size.ceil_div(64 / (width + 1))
    expect packed.byte_size() == (8 * words).round_up(64 * (width + 1))
  }
}
