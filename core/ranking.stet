// Finds values by where they'd be in sorted order, without sorting or unpacking them.
part of guardbits

fn PackedInts.extreme_of(self, selected: Selection, end: End) -> Int? {
  require selected.size == @size

  claim @is_extreme(selected.members(), end, result)

  bitmaps = selection.bitmaps_of(selected)
  answers = segments.map(@size, (i, _) => extreme.find(@layout, @segments[i], bitmaps[i], end))
  proof covering_segments(self, selected, end, answers)
  extreme.among(answers, end)
}

// Halves the range that the answer is in, and keeps the positions whose values are in that half.
// If that leaves no more than `few`, `search_few` finishes the job.
fn PackedInts.search_rank(self, selected: Selection, rank: Int, few: Size = 0) -> Int {
  require selected.size == @size, 0 <= rank < selected.count()

  spec positions = selected.members()
  claim @count_below(positions, result) <= rank < @count_below(positions, result + 1)

  if selected.count() <= few { return @search_few(selected, rank) }

  proof all_fit(self, selected)
  var candidates = selected, low = 0, high = @layout.largest(), count_below = 0
  while low < high {
    invariant @is_narrowed(selected, candidates, low, high)
    invariant count_below == @count_below(positions, low)
    invariant count_below <= rank < @count_below(positions, high + 1)

    count_before = candidates.count()
    middle = low + (high - low) / 2
    lower = @between_within(candidates, low, middle)
    proof counting_range(self, selected, lower, low, middle)
    if rank < count_below + lower.count() {
      (candidates, high) = (lower, middle)
    } else {
      count_below += lower.count()
      (candidates, low) = (lower.complement().intersection(candidates), middle + 1)
    }

    if low < high and candidates.count() <= few {
      found = @search_few(candidates, rank - count_below)
      proof ranking_within(self, selected, candidates, low, high, found)
      return found
    }

    // Values that are close together in wide lanes would otherwise take a scan for every bit.
    if low < high and candidates.count() == count_before {
      spec (wide_low, wide_high) = (low, high)
      low = @extreme_of(candidates, :least) else panic("the answer is a candidate")
      high = @extreme_of(candidates, :greatest) else panic("the answer is a candidate")
      proof tightening(self, selected, candidates, wide_low, wide_high, low, high)
    }
  }

  low
}

// Like `search_rank`, but it makes no selections, and reads each selected value again for each
// half.
fn PackedInts.search_few(self, selected: Selection, rank: Int) -> Int {
  require selected.size == @size, 0 <= rank < selected.count()

  spec positions = selected.members()
  claim @count_below(positions, result) <= rank < @count_below(positions, result + 1)

  proof all_fit(self, selected)
  var low = 0, high = @layout.largest()
  while low < high {
    invariant @count_below(positions, low) <= rank < @count_below(positions, high + 1)

    halves = @split_at(selected, low + (high - low) / 2)
    if rank < halves.count { high = halves.lower } else { low = halves.upper }
  }

  low
}

fn PackedInts.split_at(self, selected: Selection, limit: Int) -> Split {
  require selected.size == @size, 0 <= limit < Int.max_value()

  spec positions = selected.members()
  claim @count_below(positions, result.lower + 1) == result.count
  claim @count_below(positions, result.upper) == result.count

  bitmaps = selection.bitmaps_of(selected)
  splits = segments.map(@size, (i, _) => split.of_segment(@layout, @segments[i], bitmaps[i], limit))
  joined = split.all_joined(splits)
  proof joining_splits(self, selected, splits, joined.lower)
  proof joining_splits(self, selected, splits, joined.upper - 1)
  joined
}

fn PackedInts.between_within(self, selected: Selection, low: Int, high: Int) -> Selection {
  require selected.size == @size

  claim result.size == @size
  claim every at in 0..@size {
    result.contains(at) == (selected.contains(at) and low <= @value(at) <= high)
  }

  bitmaps = selection.bitmaps_of(selected)
  kept =
    segments.map(@size, (i, _) => scan.between_within(@layout, @segments[i], bitmaps[i], low, high))
  selection.of_bitmaps(kept, @size)
}

// Up to one position in this many, `search_few` is the quicker search at any width.
const positions_per_few = 1000

// The positions of the `count` selected values that are nearest to one end of their sorted order.
fn PackedInts.nearest_to(self, end: End, count: Int, selected: Selection) -> Selection {
  require selected.size == @size, count >= 0

  claim result.size == @size and result.members().size == min(count, selected.members().size)
  claim @are_nearest(end, result, selected.members())

  proof selection.membership(selected)
  if count == 0 { return Selection.of(@size, []) }
  if count >= selected.count() { return selected }

  // Every value beyond the cut is taken, and the earliest of those at it make up the number.
  rank = if end is :least { count - 1 } else { selected.count() - count }
  cut = @search_rank(selected, rank, few: @size / positions_per_few)
  largest = @layout.largest()
  beyond = match end {
    :least if cut > 0 => @between_within(selected, 0, cut - 1)
    :greatest if cut < largest => @between_within(selected, cut + 1, largest)
    else => Selection.of(@size, [])
  }

  tied = @between_within(selected, cut, cut)
  proof counting_cut(self, end, selected, cut, beyond, tied)
  spec (all_beyond, all_tied) = (beyond, tied)
  winners = selection.earliest(tied, count - beyond.count())
  nearest = beyond.union(winners)
  proof cutting(self, end, selected, cut, all_beyond, all_tied, winners, nearest)
  nearest
}
