// Selects a top or a bottom N. Its *cut* is the value of the last position to get in.
part of guardbits

// The positions of the `count` selected values that are nearest to one end of their sorted order.
fn PackedInts.nearest_to(self, end: End, count: Int, selected: Selection) -> Selection {
  require selected.size == @size, count >= 0

  claim result.size == @size and result.members().size == min(count, selected.members().size)
  claim @are_nearest(end, result, selected.members())

  proof selection.membership(selected)
  if count == 0 { return Selection.of(@size, []) }
  if count >= selected.count() { return selected }

  // Every value beyond the cut is taken, and the earliest of those at it make up the number.
  rank = if end is :least { count - 1 } else { selected.count() - count }
  cut = @search_cut(selected, rank)
  largest = @layout.largest()
  beyond = match end {
    :least if cut > 0 => @between_within(selected, 0, cut - 1)
    :greatest if cut < largest => @between_within(selected, cut + 1, largest)
    else => Selection.of(@size, [])
  }

  tied = @between_within(selected, cut, cut)
  proof counting_cut(self, end, selected, cut, beyond, tied)
  spec (all_beyond, all_tied) = (beyond, tied)
  winners = selection.earliest(tied, count - beyond.count())
  nearest = beyond.union(winners)
  proof cutting(self, end, selected, cut, all_beyond, all_tied, winners, nearest)
  nearest
}

// Gives the same answer as `search_rank`, but only narrows until few candidates are left.
fn PackedInts.search_cut(self, selected: Selection, rank: Int) -> Int {
  require selected.size == @size, 0 <= rank < selected.count()

  claim @has_rank(selected, rank, result, result)

  // Starting a Search would copy the whole selection.
  if @are_few(selected) { return @search_few(selected, rank) }

  proof all_fit(self, selected)
  var search = Search { candidates: selected, high: @layout.largest() }
  while search.low < search.high and not @are_few(search.candidates) {
    invariant @is_search(search, selected, rank)

    @narrow(edit search, rank, proof_only(selected))
  }

  if search.low == search.high { return search.low }
  found = @search_few(search.candidates, rank - search.count_below)
  proof ranking_within(self, selected, search.candidates, search.low, search.high, found)
  found
}

// With up to one position in 1,000 selected, `search_few` is quicker than narrowing at any width.
fn PackedInts.are_few(self, selected: Selection) -> Bool { selected.count() <= @size / 1000 }

// Like `search_rank`, but it makes no selections, and reads each selected value again for each
// half.
fn PackedInts.search_few(self, selected: Selection, rank: Int) -> Int {
  require selected.size == @size, 0 <= rank < selected.count()

  claim @has_rank(selected, rank, result, result)

  proof all_fit(self, selected)
  var low = 0, high = @layout.largest()
  while low < high {
    invariant @has_rank(selected, rank, low, high)

    halves = @split_at(selected, low + (high - low) / 2)
    if rank < halves.count { high = halves.lower } else { low = halves.upper }
  }

  low
}

fn PackedInts.split_at(self, selected: Selection, limit: Int) -> Split {
  require selected.size == @size, 0 <= limit < Int.max_value()

  spec positions = selected.members()
  claim @count_below(positions, result.lower + 1) == result.count
  claim @count_below(positions, result.upper) == result.count

  bitmaps = selection.bitmaps_of(selected)
  splits = segments.map(@size, (i, _) => split.of_segment(@layout, @segments[i], bitmaps[i], limit))
  joined = split.all_joined(splits)
  proof joining_splits(self, selected, splits, joined.lower)
  proof joining_splits(self, selected, splits, joined.upper - 1)
  joined
}
