// The calls that report on an array's values. Each covers the positions in `within`, or the whole
// array if that's left out.
part of guardbits

// The positions that a report covers, in rising order. The claims below are all in terms of these.
pub spec fn PackedInts.covered(self, within: Selection?) -> [Int] {
  if within is some(selected) { selected.members() } else { range_list(0, @size) }
}

// The value at a position, or 0 outside the array.
pub spec fn PackedInts.value(self, at: Int) -> Int { @values().get(at) else 0 }

// The values that a report covers, in the order of their positions.
pub spec fn PackedInts.values_within(self, within: Selection?) -> [Int] {
  @covered(within).map(at => @value(at))
}

// The least selected value, or none if nothing is selected.
pub fn PackedInts.least(self, within: read Selection? = none) -> Int? {
  require within is none or within?.size == @size

  spec chosen = @values_within(within)
  claim (result is none) == (chosen.size == 0)
  claim if result is some(found) {
    chosen.has(found) and every value in chosen { value >= found }
  }

  @report_on(within, selected => @extreme_of(selected, :least))
}

// The greatest selected value, or none if nothing is selected.
pub fn PackedInts.greatest(self, within: read Selection? = none) -> Int? {
  require within is none or within?.size == @size

  spec chosen = @values_within(within)
  claim (result is none) == (chosen.size == 0)
  claim if result is some(found) {
    chosen.has(found) and every value in chosen { value <= found }
  }

  @report_on(within, selected => @extreme_of(selected, :greatest))
}

// The value that would be at index `rank` if the selected ones were sorted, or none if no value
// would be.
pub fn PackedInts.value_at_rank(self, rank: Int, within: read Selection? = none) -> Int? {
  require within is none or within?.size == @size

  spec chosen = @values_within(within)
  claim (result is not none) == (0 <= rank < chosen.size)
  claim if result is some(found) {
    chosen.count(value => value < found) <= rank < chosen.count(value => value <= found)
  }

  if rank < 0 or rank >= @count_within(within) { return none }
  @report_on(within, selected => @search_rank(selected, rank))
}

// The least selected value for which at least `part` in `whole` of them are no greater, or none if
// nothing is selected. So `percentile(50, 100)` is the median, or the lower of the middle two.
pub fn PackedInts.percentile(self, part: Int, whole: Int, within: read Selection? = none) -> Int? {
  require whole >= 1, 0 <= part <= whole
  require within is none or within?.size == @size

  spec chosen = @values_within(within)
  claim (result is none) == (chosen.size == 0)
  claim if result is some(found) {
    chosen.has(found) and covers_share(chosen, found, part, whole)
  }

  claim if result is some(found) {
    every value in chosen {
      value >= found or not covers_share(chosen, value, part, whole)
    }
  }

  needed = @count_within(within).mul_div(part, whole, :ceiling) else never
  answer = @value_at_rank(max(needed, 1) - 1, within)
  proof if answer is some(found) { sharing(chosen, found, part, whole, needed) }
  answer
}

// Whether at least `part` in `whole` of the values are no greater than `limit`.
pub spec fn covers_share(values: [Int], limit: Int, part: Int, whole: Int) -> Bool {
  values.count(value => value <= limit) * whole >= values.size * part
}

// Selects the positions of the `count` greatest selected values, or of them all if there are fewer.
// Among equal values, earlier positions win.
pub fn PackedInts.top(self, count: Int, within: read Selection? = none) -> Selection {
  require count >= 0
  require within is none or within?.size == @size

  spec positions = @covered(within)
  claim result.size == @size and result.members().size == min(count, positions.size)
  claim @are_best(result, positions, (a, b) => a > b)

  @report_on(within, selected => @nearest_to(:greatest, count, selected))
}

// Like `top`, for the least values. Earlier positions win here too.
pub fn PackedInts.bottom(self, count: Int, within: read Selection? = none) -> Selection {
  require count >= 0
  require within is none or within?.size == @size

  spec positions = @covered(within)
  claim result.size == @size and result.members().size == min(count, positions.size)
  claim @are_best(result, positions, (a, b) => a < b)

  @report_on(within, selected => @nearest_to(:least, count, selected))
}

// Whether all that's kept is among the positions, and beats each one that isn't kept, either by its
// value or else by being earlier.
pub spec fn PackedInts.are_best(
  self,
  kept: Selection,
  positions: [Int],
  beats: fn(Int, Int) -> Bool,
) -> Bool {
  every at in 0..@size {
    if kept.contains(at) {
      positions.has(at) and every other in positions {
        kept.contains(other)
          or beats(@value(at), @value(other))
          or (@value(at) == @value(other) and at < other)
      }
    }
  }
}

// One entry of a breakdown: the selected values that have one key. There's at least one.
pub data KeySummary { key: Int, count: Int, total: i128, least: Int, greatest: Int }

// Summarizes the selected values for each key that's at a selected position, in rising order of
// key.
pub fn PackedInts.breakdown(
  self,
  keys: PackedInts,
  within: read Selection? = none,
) -> List<KeySummary> {
  require keys.size == @size
  require within is none or within?.size == @size

  spec pairs = @pairs_at(keys, @covered(within))
  claim summary.is_breakdown(result, pairs)
  claim result.sum(entry => entry.count) == @covered(within).size
  claim result.sum(entry => entry.total) == @values_within(within).sum()

  if @size == 0 { return [] }
  summaries = @report_on(within, selected => {
    proof all_segments(self, keys, selected)
    @summarize_segments(keys, selected, 0, @segments.size)
  })

  proof summary.adding_up(summaries, pairs)
  summaries
}

// The key and the value of each position.
pub spec fn PackedInts.pairs_at(self, keys: PackedInts, positions: [Int]) -> [(Int, Int)] {
  positions.map(at => (keys.value(at), @value(at)))
}

fn PackedInts.count_within(self, within: read Selection?) -> Size {
  claim result == @covered(within).size

  if within is some(selected) { selected.count() } else { @size }
}

inline fn PackedInts.report_on<Report: Owned>(
  self,
  within: read Selection?,
  report: fn(Selection) -> Report,
) -> Report {
  if within is some(selected) { report(selected) } else { report(selection.everything(@size)) }
}
