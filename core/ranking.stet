// Finds values by where they'd be in sorted order, without sorting or unpacking them.
part of guardbits

fn PackedInts.extreme_of(self, selected: Selection, end: End) -> Int? {
  bitmaps = selection.bitmaps_of(selected)
  found = segments
    .map(@size, (i, _) => extreme.find(@layout, @segments[i], bitmaps[i], end))
    .filter_map(value => value)
  match end {
    :least => found.min()
    :greatest => found.max()
  }
}
