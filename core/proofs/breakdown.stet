// From each segment's keys and values to the whole array's.
part of guardbits

// The selected keys and values in the segments from `start` up to `end`.
spec fn PackedInts.pairs_in(
  self,
  keys: PackedInts,
  selected: Selection,
  start: Int,
  end: Int,
) -> List<(Int, Int)> {
  @pairs_at(
    keys,
    range_list(start * segments.full_size, end * segments.full_size)
      .filter(at => selected.contains(at)),
  )
}

proof fn one_segment(
  packed: PackedInts,
  keys: PackedInts,
  selected: Selection,
  index: Size,
  count: Int,
) {
  require keys.size == packed.size, selected.size == packed.size, index < packed.segments.size
  require 0 <= count <= segments.full_size
  decreases count

  spec start = index * segments.full_size
  spec bitmap = selection.bitmaps_of(selected)[index]
  claim grouping.pairs_below(keys.view_of(index), packed.view_of(index), bitmap, count)
    == packed.pairs_at(keys, range_list(start, start + count).filter(at => selected.contains(at)))

  if count == 0 { return }
  one_segment(packed, keys, selected, index, count - 1)
  prove selected.contains(start + count - 1) == bitmap.contains(count - 1)
}

proof fn all_segments(packed: PackedInts, keys: PackedInts, selected: Selection) {
  require selected.size == packed.size

  claim packed.pairs_in(keys, selected, 0, packed.segments.size)
    == packed.pairs_at(keys, selected.members())

  range_list_join(0, packed.size, packed.segments.size * segments.full_size)
}
