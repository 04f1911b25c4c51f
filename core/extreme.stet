// Finds the least or the greatest of a segment's selected values, a word at a time.
part proofs/extreme

import cpu/simd512
import ./bitmap { Bitmap }
import ./masking { Masker, are_masks }
import ./proofs/sums { term }
import ./storage {
  Block, Row, columns, is_block, is_clean_row, is_segment, position_of, stored, zero_row,
}
import ./word { Layout, Shift, Value, is_clean, lane, starts_lane, value_mask }

// An end of the values' sorted order.
pub type End = least | greatest

// Whether `a` is nearer to this end than `b` is.
pub spec fn End.prefers(self, a: Int, b: Int) -> Bool {
  if self is :least { a < b } else { a > b }
}

// Whether the answer is the selected value that's nearest to one end, or none if there's no value.
pub spec fn is_found(
  layout: Layout,
  rows: [Row],
  selected: Bitmap,
  end: End,
  answer: Int?,
) -> Bool {
  found = answer else return every at in 0..selected.size { not selected.contains(at) }
  (any at in 0..selected.size { selected.contains(at) and stored(layout, rows, at) == found })
    and every at in 0..selected.size {
      if selected.contains(at) { not end.prefers(stored(layout, rows, at), found) }
    }
}

// Returns none if nothing is selected.
pub fn find(layout: Layout, rows: [Row], selected: Bitmap, end: End) -> Int? {
  claim if is_segment(layout, rows, selected.size) { is_found(layout, rows, selected, end, result) }

  proof bitmap.emptiness(selected)
  if selected.count == 0 { return none }

  // Flipping every bit of the values reverses their order.
  match end {
    :least => layout.largest() - greatest_of(layout, rows, selected, is_flipped: true)
    :greatest => greatest_of(layout, rows, selected, is_flipped: false)
  }
}

// Picks the least or the greatest of the segments' answers.
pub fn among(answers: [Int?], end: End) -> Int? {
  claim result is none or answers.has(result)
  claim every answer in answers {
    if answer is some(value) { result is some(found) and not end.prefers(value, found) }
  }

  values = answers.filter_map(answer => answer)
  match end {
    :least => values.min()
    :greatest => values.max()
  }
}

// Each lane keeps the greatest value that has passed through it. An unselected one passes as 0.
simd fn greatest_of(layout: Layout, rows: [Row], selected: Bitmap, is_flipped: Bool) -> Value {
  spec scores = scores_of(layout, rows, selected, is_flipped)
  spec is_sound = is_segment(layout, rows, selected.size)
  claim if is_sound { result == 0 or scores.has(result) }
  claim if is_sound {
    every at in 0..selected.size { scores[at] <= result }
  }

  simd512.enable()
  flips = flips_for(layout, is_flipped)
  var greatest = zero_row, block = Block {}
  while block.start < rows.size {
    // The row and the group keep in step.
    invariant is_block(layout, block)
    invariant if is_sound {
      block.start <= rows.size and has_best(layout, scores, greatest, block.start)
    }

    // The segment has all of this block.
    proof storage.next_block(layout, selected.size, block.start)
    var masker = Masker.new(layout, selected, block)
    for index in block.start..block.end(layout) {
      invariant masker.is_at(layout, selected, block, index)
      invariant if is_sound { has_best(layout, scores, greatest, index) }

      spec before = greatest
      storage.read_ahead(rows, index)
      var row = copy rows[index]
      masks = masker.next()
      for k in 0..columns { row[k] = (row[k] ^ flips) & masks[k] }
      for k in 0..columns { greatest[k] = layout.greater(greatest[k], row[k]) }
      proof if is_sound {
        scoring(layout, rows, selected, is_flipped, index, masks, row)
        keeping_best(layout, scores, before, greatest, row, index)
      }
    }

    block.advance(layout)
  }

  found = greatest_in_row(layout, greatest)
  proof if is_sound { finishing(layout, scores, greatest, found) }
  found
}

inline fn flips_for(layout: Layout, is_flipped: Bool) -> u64 {
  if is_flipped { layout.mask_of(layout.ones()) } else { 0 }
}

fn greatest_in_row(layout: Layout, row: Row) -> Value {
  spec is_sound = is_clean_row(layout, row)
  claim if is_sound { is_greatest_in_row(layout, row, result) }

  var merged = u64(0)
  for k in 0..columns {
    invariant if is_sound {
      is_clean(layout, merged) and every shift in 0..64 {
        if starts_lane(layout, shift) {
          lane(layout, merged, shift) == best_of_words(layout, row, shift, k)
        }
      }
    }

    proof if is_sound { word.taking_greater(layout, merged, row[k]) }
    merged = layout.greater(merged, row[k])
  }

  greatest_lane(layout, merged)
}

fn greatest_lane(layout: Layout, packed: u64) -> Value {
  claim is_greatest_lane(layout, packed, result)

  var greatest = layout.lane_at(packed, 0), shift = 0
  while shift + 2 * layout.stride() <= 64 {
    invariant every done in 0..shift + 1 {
      if starts_lane(layout, done) { lane(layout, packed, done) <= greatest }
    }

    proof word.next_lane(layout, shift)
    shift += layout.stride()
    greatest = max(greatest, layout.lane_at(packed, shift))
  }

  proof word.next_lane(layout, shift)
  greatest
}
