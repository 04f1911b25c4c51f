// Why counting a bitmap's positions a word at a time gives the same count as going in order.
part of split

// For each position, 1 if it's selected and its value is at most `bound`, and otherwise 0.
pub spec fn flags_at_most(layout: Layout, rows: [Row], selected: Bitmap, bound: Int) -> [Int] {
  opaque

  claim result.size == selected.size
  claim every at, flag in result {
    flag == Int(selected.contains(at) and stored(layout, rows, at) <= bound)
  }

  range_list(0, selected.size)
    .map(at => Int(selected.contains(at) and stored(layout, rows, at) <= bound))
}

spec fn count_at_most(layout: Layout, rows: [Row], offsets: [Int], bound: Int) -> Int {
  offsets.sum(at => Int(stored(layout, rows, at) <= bound))
}

proof fn counting(layout: Layout, rows: [Row], selected: Bitmap, bound: Int) {
  spec flags = flags_at_most(layout, rows, selected, bound)
  claim count_at_most(layout, rows, selected.unordered(), bound) == flags.sum()

  bitmap.summing(selected, flags)
  prove every at in selected.unordered() {
    term(flags, at) == Int(stored(layout, rows, at) <= bound)
  }
}
