// Breaks each segment down by key, on all the cores, and merges the results.
part of guardbits

// Halves the segments from `start` up to `end`, so that only a few lists wait to be merged at once.
fn PackedInts.summarize_segments(
  self,
  keys: PackedInts,
  selected: Selection,
  start: Size,
  end: Size,
) -> List<KeySummary> {
  require start < end
  decreases end - start

  if end - start == 1 {
    return grouping.summarize(
      keys.lanes(start),
      @lanes(start),
      selection.bitmaps_of(selected)[start],
    )
  }

  middle = (start + end) / 2
  (earlier, later) = parallel.both_complete(
    () => @summarize_segments(keys, selected, start, middle),
    () => @summarize_segments(keys, selected, middle, end),
  )
  summary.merged(earlier, later)
}

fn PackedInts.lanes(self, segment: Size) -> Lanes {
  Lanes { layout: @layout, rows: @segments[segment] }
}
