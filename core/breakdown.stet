// Breaks each segment down by key, on all the cores, and merges the results.
part of guardbits

// Halves the segments from `start` up to `end`, so that only a few lists wait to be merged at once.
fn PackedInts.summarize_segments(
  self,
  keys: PackedInts,
  selected: Selection,
  start: Size,
  end: Size,
) -> List<KeySummary> {
  require keys.size == @size, selected.size == @size, start < end <= @segments.size
  decreases end - start

  claim summary.is_breakdown(result, @pairs_in(keys, selected, start, end))

  if end - start == 1 { return @summarize_segment(keys, selected, start) }

  middle = (start + end) / 2
  (earlier, later) = parallel.both_complete(
    () => @summarize_segments(keys, selected, start, middle),
    () => @summarize_segments(keys, selected, middle, end),
  )
  spec earlier_pairs = @pairs_in(keys, selected, start, middle)
  spec later_pairs = @pairs_in(keys, selected, middle, end)
  prove @pairs_in(keys, selected, start, end) == earlier_pairs + later_pairs by {
    range_list_join(
      start * segments.full_size,
      middle * segments.full_size,
      end * segments.full_size,
    )
  }

  summary.merged(earlier, later, proof_only(earlier_pairs), proof_only(later_pairs))
}

fn PackedInts.summarize_segment(
  self,
  keys: PackedInts,
  selected: Selection,
  index: Size,
) -> List<KeySummary> {
  require keys.size == @size, selected.size == @size, index < @segments.size

  spec pairs = @pairs_in(keys, selected, index, index + 1)
  claim summary.is_breakdown(result, pairs)

  bitmap = selection.bitmaps_of(selected)[index]
  (key_view, value_view) = (keys.view_of(index), @view_of(index))
  prove grouping.pairs_below(key_view, value_view, bitmap, bitmap.size) == pairs by {
    one_segment(self, keys, selected, index, segments.full_size)
    grouping.skipping(key_view, value_view, bitmap, bitmap.size, segments.full_size)
  }

  grouping.summarize(key_view, value_view, bitmap)
}

fn PackedInts.view_of(self, segment: Size) -> SegmentView {
  SegmentView { layout: @layout, rows: @segments[segment] }
}
