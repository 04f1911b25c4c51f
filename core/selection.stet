// A set of an array's positions, as a bitmap for each of its segments.
import parallel
import ./bitmap { Bitmap }
import ./segments { SegmentSize }

// `size` is the size of the array.
pub type Selection { bitmaps: List<Bitmap>, pub readonly size: Size }

Selection is Equal

// Selects the given positions, in any order, of an array that has `size` values.
pub fn Selection.of(size: Size, positions: [Int]) -> Selection {
  require positions.all(position => 0 <= position < size)

  var selected = by_segment(size, (_, segment_size) => Bitmap.empty(segment_size))
  for position in positions {
    selected.bitmaps[segments.index_of(position)].add(segments.offset_of(position))
  }

  selected
}

// Makes a selection from `bitmap_of(index, segment_size)` for each segment. This and the next
// function aren't methods, since the package's users could call those.
pub inline fn by_segment(size: Size, bitmap_of: pure fn(Size, SegmentSize) -> Bitmap) -> Selection {
  Selection { bitmaps: segments.map(size, bitmap_of), size }
}

pub inline fn bitmaps_of(selected: Selection) -> [Bitmap] { selected.bitmaps }

pub fn Selection.has(self, position: Int) -> Bool {
  0 <= position < @size and @bitmaps[segments.index_of(position)].has(segments.offset_of(position))
}

// How many positions are selected.
pub fn Selection.count(self) -> Int { @bitmaps.sum(part => part.count) }

// The selected positions, in rising order.
pub fn Selection.positions(self) -> List<Int> {
  var bounds: List<Int> = [0]
  for index, part in @bitmaps { bounds.push(bounds[index] + part.count) }

  var positions = List.filled(@count(), 0)
  parallel.parts(edit positions, bounds, (index, edit part) => {
    @bitmaps[index].list(index * segments.full_size, edit part)
  })

  positions
}

// The positions that are in both selections.
pub fn Selection.intersection(take self, other: Selection) -> Selection {
  require other.size == @size

  @bitmaps.parallel_each((index, edit part) => part.intersect(other.bitmaps[index]))
  self
}

// The positions that are in either selection.
pub fn Selection.union(take self, other: Selection) -> Selection {
  require other.size == @size

  @bitmaps.parallel_each((index, edit part) => part.unite(other.bitmaps[index]))
  self
}

// The array's positions that aren't selected.
pub fn Selection.complement(take self) -> Selection {
  size = @size
  @bitmaps.parallel_each((index, edit part) => part.invert(segments.size_of(index, size)))
  self
}
