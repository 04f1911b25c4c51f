// Why narrowing a selection by value finds what sorting would.
part of guardbits

// Whether `found` is the least or the greatest value at some positions, or none if there are none.
spec fn PackedInts.is_extreme(self, positions: [Int], end: End, found: Int?) -> Bool {
  value = found else return positions.size == 0
  (any at in positions { @value(at) == value })
    and every at in positions { not end.prefers(@value(at), value) }
}

// No selected value beats its own segment's answer, and each answer is a selected value.
proof fn covering_segments(packed: PackedInts, selected: Selection, end: End, answers: [Int?]) {
  spec bitmaps = selection.bitmaps_of(selected)

  require selected.size == packed.size, answers.size == packed.segments.size
  require every i, answer in answers {
    extreme.is_found(packed.layout, packed.segments[i], bitmaps[i], end, answer)
  }

  claim every at in selected.members() {
    answers[at / segments.full_size] is some(value) and not end.prefers(packed.value(at), value)
  }

  claim every i, answer in answers {
    if answer is some(value) {
      any at in selected.members() { packed.value(at) == value }
    }
  } by {
    start = i * segments.full_size
    prove every at in 0..bitmaps[i].size {
      if bitmaps[i].contains(at) {
        selected.members().has(start + at)
          and packed.value(start + at) == storage.stored(packed.layout, packed.segments[i], at)
      }
    }
  }

  selection.membership(selected)
}

spec fn PackedInts.count_below(self, positions: [Int], limit: Int) -> Int {
  positions.count(at => @value(at) < limit)
}

// Whether `kept` has just the selected positions whose values are from `low` to `high`.
spec fn PackedInts.is_narrowed(
  self,
  selected: Selection,
  kept: Selection,
  low: Int,
  high: Int,
) -> Bool {
  kept.size == selected.size and every at in 0..selected.size {
    kept.contains(at) == (selected.contains(at) and low <= @value(at) <= high)
  }
}

// Whether the selected value at a rank is from `low` to `high`.
spec fn PackedInts.has_rank(self, selected: Selection, rank: Int, low: Int, high: Int) -> Bool {
  @count_below(selected.members(), low) <= rank < @count_below(selected.members(), high + 1)
}

spec fn PackedInts.is_search(self, search: Search, selected: Selection, rank: Int) -> Bool {
  @is_narrowed(selected, search.candidates, search.low, search.high)
    and search.count_below == @count_below(selected.members(), search.low)
    and @has_rank(selected, rank, search.low, search.high)
}

proof fn all_fit(packed: PackedInts, selected: Selection) {
  spec largest = packed.layout.largest()
  claim packed.is_narrowed(selected, selected, 0, largest)
  claim packed.count_below(selected.members(), 0) == 0
  claim packed.count_below(selected.members(), largest + 1) == selected.members().size
}

proof fn counting_range(
  packed: PackedInts,
  selected: Selection,
  kept: Selection,
  low: Int,
  high: Int,
) {
  require low <= high + 1, packed.is_narrowed(selected, kept, low, high)

  spec positions = selected.members()
  claim packed.count_below(positions, low) + kept.members().size
    == packed.count_below(positions, high + 1)

  selection.narrowing(selected, kept, at => low <= packed.value(at) <= high)
}

// A value's rank among those in a range differs from its full rank by how many are below the range.
proof fn ranking_within(
  packed: PackedInts,
  selected: Selection,
  kept: Selection,
  low: Int,
  high: Int,
  found: Int,
) {
  require packed.is_narrowed(selected, kept, low, high)
  require packed.count_below(kept.members(), found) < packed.count_below(kept.members(), found + 1)

  spec positions = selected.members()
  claim packed.count_below(positions, found)
    == packed.count_below(positions, low) + packed.count_below(kept.members(), found)
  claim packed.count_below(positions, found + 1)
    == packed.count_below(positions, low) + packed.count_below(kept.members(), found + 1)

  prove low <= found <= high
}

// A range can shrink to the least and the greatest value in it, and no count changes.
proof fn tightening(
  packed: PackedInts,
  selected: Selection,
  kept: Selection,
  low: Int,
  high: Int,
  least: Int,
  greatest: Int,
) {
  require packed.is_narrowed(selected, kept, low, high)
  require packed.is_extreme(kept.members(), :least, least),
    packed.is_extreme(kept.members(), :greatest, greatest)

  spec positions = selected.members()
  claim low <= least <= greatest <= high and packed.is_narrowed(selected, kept, least, greatest)
  claim packed.count_below(positions, least) == packed.count_below(positions, low)
  claim packed.count_below(positions, greatest + 1) == packed.count_below(positions, high + 1)

  selection.membership(selected)
  selection.membership(kept)
  count_same(positions, at => packed.value(at) < least, at => packed.value(at) < low)
}

// How many of the selected positions below `end` have values of at most `bound`.
spec fn PackedInts.count_up_to(self, selected: Selection, end: Int, bound: Int) -> Int {
  decreases end

  if end <= 0 { return 0 }
  @count_up_to(selected, end - 1, bound)
    + Int(selected.contains(end - 1) and @value(end - 1) <= bound)
}

proof fn counting_segment(
  packed: PackedInts,
  selected: Selection,
  index: Int,
  bound: Int,
  count: Int,
) {
  require selected.size == packed.size, 0 <= index < packed.segments.size
  require 0 <= count <= segments.spec_size_of(index, packed.size)
  decreases count

  spec start = index * segments.full_size
  spec bitmap = selection.bitmaps_of(selected)[index]
  spec flags = split.flags_at_most(packed.layout, packed.segments[index], bitmap, bound)
  claim packed.count_up_to(selected, start + count, bound)
    == packed.count_up_to(selected, start, bound) + flags[..count].sum()

  if count == 0 { return }
  counting_segment(packed, selected, index, bound, count - 1)
}

// Whether each segment's split counts its selected values that are at most `bound`.
spec fn PackedInts.are_counts(self, selected: Selection, splits: [Split], bound: Int) -> Bool {
  bitmaps = selection.bitmaps_of(selected)
  selected.size == @size and splits.size == @segments.size and every i in 0..splits.size {
    splits[i].count == split.flags_at_most(@layout, @segments[i], bitmaps[i], bound).sum()
  }
}

proof fn counting_segments(
  packed: PackedInts,
  selected: Selection,
  splits: [Split],
  bound: Int,
  count: Int,
) {
  require packed.are_counts(selected, splits, bound), 0 <= count <= splits.size
  decreases count

  spec end = min(count * segments.full_size, packed.size)
  claim splits[..count].sum(one => one.count) == packed.count_up_to(selected, end, bound)

  if count == 0 { return }
  counting_segments(packed, selected, splits, bound, count - 1)
  counting_segment(
    packed,
    selected,
    count - 1,
    bound,
    segments.spec_size_of(count - 1, packed.size),
  )
}

// The segments' counts add up to the whole selection's.
proof fn joining_splits(packed: PackedInts, selected: Selection, splits: [Split], bound: Int) {
  require packed.are_counts(selected, splits, bound)

  claim splits.sum(one => one.count) == packed.count_below(selected.members(), bound + 1)

  counting_segments(packed, selected, splits, bound, splits.size)
  counting_members(packed, selected, packed.size, bound)
}

proof fn counting_members(packed: PackedInts, selected: Selection, end: Int, bound: Int) {
  require end >= 0
  decreases end

  spec positions = range_list(0, end).filter(at => selected.contains(at))
  claim packed.count_up_to(selected, end, bound) == packed.count_below(positions, bound + 1)

  if end > 0 { counting_members(packed, selected, end - 1, bound) }
}

// A value covers a share just if `needed` values are no greater, which is the share rounded up.
proof fn sharing(values: [Int], found: Int, part: Int, whole: Int, needed: Int) {
  require whole >= 1, (needed - 1) * whole < values.size * part <= needed * whole
  require values.count(value => value < found)
    < max(needed, 1)
    <= values.count(value => value <= found)

  claim values.has(found) and covers_share(values, found, part, whole)
  claim every limit in values {
    if limit < found { not covers_share(values, limit, part, whole) }
  }
}

spec fn PackedInts.are_nearest(self, end: End, kept: Selection, positions: [Int]) -> Bool {
  @are_best(kept, positions, (a, b) => end.prefers(a, b))
}

// Whether these have the selected positions whose values are beyond the cut, and those at it.
spec fn PackedInts.is_cut(
  self,
  end: End,
  selected: Selection,
  cut: Int,
  beyond: Selection,
  tied: Selection,
) -> Bool {
  selected.size == @size and beyond.size == @size and tied.size == @size and every at in 0..@size {
    beyond.contains(at) == (selected.contains(at) and end.prefers(@value(at), cut))
      and tied.contains(at) == (selected.contains(at) and @value(at) == cut)
  }
}

proof fn counting_cut(
  packed: PackedInts,
  end: End,
  selected: Selection,
  cut: Int,
  beyond: Selection,
  tied: Selection,
) {
  require packed.is_cut(end, selected, cut, beyond, tied)

  spec positions = selected.members()
  spec (below, at_most) =
    (packed.count_below(positions, cut), packed.count_below(positions, cut + 1))
  claim tied.members().size == at_most - below
  claim beyond.members().size == if end is :least { below } else { positions.size - at_most }

  if end is :least {
    selection.narrowing(selected, beyond, at => packed.value(at) < cut)
  } else {
    selection.narrowing(selected, beyond, at => packed.value(at) > cut)
  }
}

proof fn cutting(
  packed: PackedInts,
  end: End,
  selected: Selection,
  cut: Int,
  beyond: Selection,
  tied: Selection,
  winners: Selection,
  nearest: Selection,
) {
  require packed.is_cut(end, selected, cut, beyond, tied), selection.is_start_of(winners, tied)
  require nearest.size == packed.size
  require every at in 0..packed.size {
    nearest.contains(at) == (beyond.contains(at) or winners.contains(at))
  }

  claim nearest.members().size == beyond.members().size + winners.members().size
  claim packed.are_nearest(end, nearest, selected.members())

  selection.membership(selected)
  selection.narrowing(nearest, beyond, at => beyond.contains(at))
  selection.narrowing(nearest, winners, at => not beyond.contains(at))
}
