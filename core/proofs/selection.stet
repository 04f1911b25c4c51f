// From each segment's bitmap to the whole selection.
part of selection

// The selected positions of the first `count` segments.
spec fn Selection.members_before(self, count: Int) -> [Int] {
  opaque

  range_list(0, min(count * segments.full_size, @size)).filter(at => @contains(at))
}

proof fn next_segment(selected: Selection, index: Int) {
  require 0 <= index < selected.bitmaps.size

  spec start = index * segments.full_size
  spec bitmap = selected.bitmaps[index]
  claim selected.members_before(index + 1)
    == selected.members_before(index) + bitmap.positions(start)
  claim bitmap.positions(start).size == bitmap.count

  size = segments.spec_size_of(index, selected.size)
  listing_stretch(bitmap, start, size, at => selected.contains(at))
  range_list_join(0, start, start + size)
}

proof fn counting(selected: Selection, count: Int) {
  require 0 <= count <= selected.bitmaps.size
  decreases count

  claim selected.bitmaps[..count].sum(bitmap => bitmap.count) == selected.members_before(count).size

  if count > 0 {
    counting(selected, count - 1)
    next_segment(selected, count - 1)
  }
}

// `==` compares the bitmaps, which is right because a set of positions has only one form.
//
// It's a method so that an importer's proofs can call it. An `equals` with this claim would spare
// them that, but then a selection couldn't be a key.
pub proof fn Selection.equality(self, other: Selection) {
  spec have_same_positions = @size == other.size
    and every at in 0..@size { @contains(at) == other.contains(at) }
  claim (self == other) == have_same_positions

  if not have_same_positions { return }
  prove every i in 0..@bitmaps.size { @bitmaps[i] == other.bitmaps[i] } by {
    size = segments.spec_size_of(i, @size)
    prove every at in 0..size { @bitmaps[i].contains(at) == other.bitmaps[i].contains(at) } by {
      prove @contains(i * segments.full_size + at) == other.contains(i * segments.full_size + at)
    }

    bitmap.equality(@bitmaps[i], other.bitmaps[i], size)
  }
}

pub proof fn membership(selected: Selection) {
  claim every at in selected.members() { selected.contains(at) }
  claim every at in 0..selected.size {
    if selected.contains(at) { selected.members().has(at) }
  }
}

// A selection that keeps the positions of another which pass a test has as many as pass it.
pub proof fn narrowing(selected: Selection, kept: Selection, passes: fn(Int) -> Bool) {
  require kept.size == selected.size
  require every at in 0..selected.size {
    kept.contains(at) == (selected.contains(at) and passes(at))
  }

  claim kept.members().size == selected.members().count(passes)
}

// How many positions the first `count` bitmaps have.
spec fn count_before(bitmaps: [Bitmap], count: Int) -> Int {
  require count <= bitmaps.size
  decreases count
  claim result == bitmaps[..max(count, 0)].sum(bitmap => bitmap.count)

  if count <= 0 { 0 } else { count_before(bitmaps, count - 1) + bitmaps[count - 1].count }
}

// Whether `kept` has what one segment gives to the first `count` positions.
spec fn has_its_share(kept: Bitmap, bitmaps: [Bitmap], index: Int, count: Int) -> Bool {
  0 <= index < bitmaps.size
    and kept.is_start_of(bitmaps[index])
    and kept.count == min(bitmaps[index].count, max(count - count_before(bitmaps, index), 0))
}

proof fn sharing_out(kept: Selection, whole: Selection, count: Int) {
  require kept.size == whole.size, count >= 0
  require every i in 0..whole.bitmaps.size {
    has_its_share(kept.bitmaps[i], whole.bitmaps, i, count)
  }

  claim kept.members().size == min(count, whole.members().size)
  claim is_start_of(kept, whole)

  counting(kept, kept.bitmaps.size)
  counting(whole, whole.bitmaps.size)
  prove every n in 0..whole.bitmaps.size + 1 {
    count_before(kept.bitmaps, n) == min(count, count_before(whole.bitmaps, n))
  }

  prove count_before(kept.bitmaps, kept.bitmaps.size)
    == min(count, count_before(whole.bitmaps, whole.bitmaps.size))

  // If a segment keeps anything, those before it keep everything.
  prove every at in 0..kept.size {
    every earlier in 0..at + 1 {
      if kept.contains(at) { kept.contains(earlier) == whole.contains(earlier) }
    }
  } by {
    (i, j) = (earlier / segments.full_size, at / segments.full_size)
    if i < j {
      bitmap.emptiness(kept.bitmaps[j])
      bitmap.keeping_all(kept.bitmaps[i], whole.bitmaps[i])
    }
  }
}
