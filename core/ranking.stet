// Finds values by where they'd be in sorted order, without sorting or unpacking them.
part of guardbits

fn PackedInts.extreme_of(self, selected: Selection, end: End) -> Int? {
  require selected.size == @size

  claim @is_extreme(selected.members(), end, result)

  bitmaps = selection.bitmaps_of(selected)
  answers = segments.map(@size, (i, _) => extreme.find(@layout, @segments[i], bitmaps[i], end))
  proof covering_segments(self, selected, end, answers)
  extreme.among(answers, end)
}

// A search for the value at a rank, which is from `low` to `high`. The candidates are the selected
// positions whose values are in that range, and `count_below` of the others are under it.
type Search { candidates: Selection, low: Int = 0, high: Int, count_below: Int = 0 }

// The search for a rank or a percentile, which narrows all the way to one value.
//
// It goes without `search_few` on purpose, though that would be quicker here too. README.md
// promises that a small top N takes at most about twice what the median does. If they shared
// `search_cut`, the time that a top N spends on building its selection would break that promise.
fn PackedInts.search_rank(self, selected: Selection, rank: Int) -> Int {
  require selected.size == @size, 0 <= rank < selected.count()

  claim @has_rank(selected, rank, result, result)

  proof all_fit(self, selected)
  var search = Search { candidates: selected, high: @layout.largest() }
  while search.low < search.high {
    invariant @is_search(search, selected, rank)

    @narrow(edit search, rank, proof_only(selected))
  }

  search.low
}

// Keeps the half of the range that the answer is in, and the candidates whose values are there.
inline fn PackedInts.narrow(self, edit search: Search, rank: Int, selected: ProofOnly<Selection>) {
  spec is_sound = @is_search(old search, selected, rank) and old search.low < old search.high
  claim if is_sound { @is_search(search, selected, rank) }

  count_before = search.candidates.count()
  middle = search.low + (search.high - search.low) / 2
  lower = @between_within(search.candidates, search.low, middle)
  proof if is_sound { counting_range(self, selected, lower, search.low, middle) }
  if rank < search.count_below + lower.count() {
    search.candidates = lower
    search.high = middle
  } else {
    search.count_below += lower.count()
    search.candidates = lower.complement().intersection(search.candidates)
    search.low = middle + 1
  }

  // Values that are close together in wide lanes would otherwise take a scan for every bit.
  if search.low < search.high and search.candidates.count() == count_before {
    spec before = search
    @tighten(edit search)
    proof if is_sound {
      tightening(
        self, selected, search.candidates, before.low, before.high, search.low, search.high,
      )
    }
  }
}

// Shrinks the range to the least and the greatest candidate.
inline fn PackedInts.tighten(self, edit search: Search) {
  search.low = @extreme_of(search.candidates, :least) else panic("the answer is a candidate")
  search.high = @extreme_of(search.candidates, :greatest) else panic("the answer is a candidate")
}

fn PackedInts.between_within(self, selected: Selection, low: Int, high: Int) -> Selection {
  require selected.size == @size

  claim result.size == @size
  claim every at in 0..@size {
    result.contains(at) == (selected.contains(at) and low <= @value(at) <= high)
  }

  bitmaps = selection.bitmaps_of(selected)
  kept =
    segments.map(@size, (i, _) => scan.between_within(@layout, @segments[i], bitmaps[i], low, high))
  selection.of_bitmaps(kept, @size)
}
