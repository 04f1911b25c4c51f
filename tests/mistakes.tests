// A caller's mistake panics, and never gives an answer. Most of these sizes and positions are wrong
// by so little that they'd land in an unused lane, where no index is out of range.
import guardbits { PackedInts, Selection }
import sim
import tasks
import /core/segments { full_size }
import ./samples { fares }

fn panics(call: concurrent fn() fails guardbits.NegativeValue) -> Bool {
  sim.allow_panics(1000)
  tasks.isolated(call) catch tasks.StopReport(report) { return report.reason is :panic }
  false
}

fn zeros(size: Size, width: Int = 1) -> PackedInts {
  var packed = PackedInts.of(List.filled(size, 1 << (width - 1)))
  for position in 0..size { packed.set(position, 0) }
  packed
}

test "combining arrays or selections panics just when their sizes differ" {
  (size, other_size) = (each(0, 3, 4), each(0, 3, 4))
  (a, b) = (zeros(size), zeros(other_size, width: each(1, 5)))
  (in_a, in_b) = (a.equal_to(0), b.equal_to(0))
  is_mistake = size != other_size
  expect panics(() => { _ = a.matching(b) }) == is_mistake
  expect panics(() => { _ = a.saturating_add(b) }) == is_mistake
  expect panics(() => { _ = a.total_at(in_b) }) == is_mistake
  expect panics(() => { _ = in_a.intersection(in_b) }) == is_mistake
  expect panics(() => { _ = in_a.union(in_b) }) == is_mistake

  // Asking whether two are equal is never a mistake.
  expect (a != b) == is_mistake and (in_a != in_b) == is_mistake
}

test "setting or selecting a position panics just when it's outside the array" {
  size = each(0, 3)
  position = each(Int.min_value(), -1, 0, 2, 3, 4, full_size, Int.max_value())
  is_mistake = position < 0 or position >= size
  expect panics(() => { _ = Selection.of(size, [position]) }) == is_mistake
  expect is_mistake == panics(() => {
    var packed = zeros(size)
    packed.set(position, 1)
  })
}

test "setting a selection panics just when its size differs, whatever the value" {
  packed = each(PackedInts.new(), fares())
  selected = zeros(each(0, 7, 8, 9)).equal_to(each(0, 1))
  value = each(-1, 0, 1000)
  expect (selected.size != packed.size) == panics(() => {
    var changed = copy packed
    changed.set_at(selected, value) catch _ {}  // A refusal isn't a panic.
  })
}

test "one bad position panics, wherever it is in the list" {
  var positions = [0, 1, 2]
  positions[each(0..3)] = 3
  expect panics(() => { _ = Selection.of(3, positions) })
}

test "a cap panics just when it's negative, even if there's nothing to add" {
  packed = zeros(each(0, 3))
  cap = each(Int.min_value(), -1, 0, Int.max_value())
  expect panics(() => { _ = packed.saturating_add(packed, cap) }) == (cap < 0)
}

test "a report panics just when its selection's size differs, even if nothing is selected" {
  packed = each(PackedInts.new(), fares())
  selected = zeros(each(0, 7, 8, 9)).equal_to(each(0, 1))
  is_mistake = selected.size != packed.size
  expect panics(() => { _ = packed.least(selected) }) == is_mistake
  expect panics(() => { _ = packed.greatest(selected) }) == is_mistake
  expect panics(() => { _ = packed.value_at_rank(-1, selected) }) == is_mistake
  expect panics(() => { _ = packed.percentile(1, 2, selected) }) == is_mistake
  expect panics(() => { _ = packed.top(0, selected) }) == is_mistake
  expect panics(() => { _ = packed.bottom(100, selected) }) == is_mistake
  expect panics(() => { _ = packed.breakdown(packed, selected) }) == is_mistake
}

test "a share panics unless it's from none to all, even if nothing is selected" {
  packed = each(PackedInts.new(), fares())
  for (part, whole) in [(101, 100), (-1, 100), (0, 0), (-1, -1), (0, Int.min_value())] {
    expect panics(() => { _ = packed.percentile(part, whole) })
  }

  for (part, whole) in [(0, 1), (1, 1), (Int.max_value(), Int.max_value())] {
    expect not panics(() => { _ = packed.percentile(part, whole) })
  }
}

test "a top or bottom N panics just when N is negative, even if nothing is selected" {
  packed = each(PackedInts.new(), fares())
  count = each(Int.min_value(), -1, 0, Int.max_value())
  expect panics(() => { _ = packed.top(count) }) == (count < 0)
  expect panics(() => { _ = packed.bottom(count) }) == (count < 0)
}

test "a breakdown panics just when its keys' size differs, even if nothing is selected" {
  packed = each(PackedInts.new(), fares())
  keys = zeros(each(0, 7, 8, 9))
  is_mistake = keys.size != packed.size
  expect panics(() => { _ = packed.breakdown(keys) }) == is_mistake
  expect panics(() => { _ = packed.breakdown(keys, packed.below(0)) }) == is_mistake
}
