// A set of an array's positions, as a bitmap for each of its segments.
part proofs/selection

import parallel
import ./bitmap { Bitmap, listing_stretch }
import ./segments

// `size` is the size of the array.
pub type Selection { bitmaps: List<Bitmap>, pub readonly size: Size }
  claim is_selection(@bitmaps, @size)

Selection is Equal

// Whether there's a bitmap of the right size for each segment.
pub spec fn is_selection(bitmaps: [Bitmap], size: Int) -> Bool {
  bitmaps.size == segments.spec_count(size)
    and every i, bitmap in bitmaps { bitmap.size == segments.spec_size_of(i, size) }
}

// Whether a position is selected. The claims below are all in terms of this.
pub spec fn Selection.contains(self, position: Int) -> Bool {
  0 <= position < @size
    and @bitmaps[position / segments.full_size].contains(position % segments.full_size)
}

// The selected positions, found one at a time.
pub spec fn Selection.members(self) -> [Int] { range_list(0, @size).filter(at => @contains(at)) }

// Selects the given positions, in any order, of an array that has `size` values.
pub fn Selection.of(size: Size, positions: [Int]) -> Selection {
  require positions.all(position => 0 <= position < size)

  claim never panics
  claim result.size == size and every at in 0..size { result.contains(at) == positions.has(at) }

  var selected =
    of_bitmaps(segments.map(size, (_, segment_size) => Bitmap.empty(segment_size)), size)
  for _done, position in positions {
    invariant every at in 0..size { selected.contains(at) == positions[.._done].has(at) }

    selected.bitmaps[segments.index_of(position)].add(segments.offset_of(position))
  }

  selected
}

// Makes a selection from a bitmap for each segment. This and the other plain functions aren't
// methods, since the package's users could call those.
pub inline fn of_bitmaps(take bitmaps: List<Bitmap>, size: Size) -> Selection {
  // These mustn't be `proved require`. See "What importers' proofs need" in README.md.
  require bitmaps.size == size.ceil_div(segments.full_size)
  require every i, bitmap in bitmaps { bitmap.size == segments.size_of(i, size) }

  Selection { bitmaps, size }
}

pub fn everything(size: Size) -> Selection {
  claim result.size == size and result.members() == range_list(0, size)

  Selection.of(size, []).complement()
}

pub inline fn bitmaps_of(selected: Selection) -> [Bitmap] { selected.bitmaps }

pub fn Selection.has(self, position: Int) -> Bool {
  claim never panics
  claim result == @contains(position)

  0 <= position < @size and @bitmaps[segments.index_of(position)].has(segments.offset_of(position))
}

// How many positions are selected.
pub fn Selection.count(self) -> Int {
  claim never panics
  claim result == @members().size

  // Keep both steps. See "What importers' proofs need" in README.md.
  proof counting(self, @bitmaps.size)

  // The sum can't overflow.
  prove @bitmaps.sum(bitmap => bitmap.count) <= @size
  @bitmaps.sum(bitmap => bitmap.count)
}

// The selected positions, in rising order.
pub fn Selection.positions(self) -> List<Int> {
  claim result == @members()

  var bounds: List<Int> = [0]
  for index, bitmap in @bitmaps {
    invariant bounds.size == index + 1
      and every i, bound in bounds { bound == @members_before(i).size }

    proof next_segment(self, index)
    bounds.push(bounds[index] + bitmap.count)
  }

  var positions = List.filled(@count(), 0)
  parallel.parts(edit positions, bounds, (index, edit listed) => {
    invariant @members_before(index).is_prefix_of(positions)

    proof next_segment(self, index)
    @bitmaps[index].list(index * segments.full_size, edit listed)
  })

  positions
}

// The positions that are in both selections.
pub fn Selection.intersection(take self, other: Selection) -> Selection {
  require other.size == @size

  claim never panics
  claim result.size == @size
  claim every at in 0..@size {
    result.contains(at) == (@contains(at) and other.contains(at))
  }

  @bitmaps.parallel_each((index, edit bitmap) => bitmap.intersect(other.bitmaps[index]))
  self
}

// The positions that are in either selection.
pub fn Selection.union(take self, other: Selection) -> Selection {
  require other.size == @size

  claim never panics
  claim result.size == @size
  claim every at in 0..@size { result.contains(at) == (@contains(at) or other.contains(at)) }

  @bitmaps.parallel_each((index, edit bitmap) => bitmap.unite(other.bitmaps[index]))
  self
}

// The array's positions that aren't selected.
pub fn Selection.complement(take self) -> Selection {
  claim never panics
  claim result.size == @size and every at in 0..@size { result.contains(at) != @contains(at) }

  @bitmaps.parallel_each((_, edit bitmap) => bitmap.invert())
  self
}

// Keeps the first `count` selected positions, or all of them if there are fewer.
pub fn earliest(take selected: Selection, count: Size) -> Selection {
  claim result.members().size == min(count, (old selected).members().size)
  claim is_start_of(result, old selected)

  spec before = selected.bitmaps
  var wanted = count
  for _index, edit bitmap in selected.bitmaps {
    invariant wanted == max(count - count_before(before, _index), 0)

    // Each segment keeps as many as the earlier ones left wanting.
    invariant selected.bitmaps.size == before.size and every i in 0..before.size {
      if i < _index {
        has_its_share(selected.bitmaps[i], before, i, count)
      } else {
        identical(selected.bitmaps[i], before[i])
      }
    }

    if bitmap.count > wanted { bitmap = bitmap.earliest(wanted) }
    wanted -= bitmap.count
  }

  proof sharing_out(selected, old selected, count)
  selected
}

// Whether `kept` has the first few of another selection's positions, and no others.
pub spec fn is_start_of(kept: Selection, whole: Selection) -> Bool {
  kept.size == whole.size and every at in 0..kept.size {
    if kept.contains(at) {
      every earlier in 0..at + 1 { kept.contains(earlier) == whole.contains(earlier) }
    }
  }
}
