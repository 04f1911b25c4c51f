// From the greatest value that each lane has seen to the greatest at any selected position.
part of extreme

// What each position puts in its lane: its value, flipped or not, or 0 if it isn't selected.
spec fn scores_of(layout: Layout, rows: [Row], selected: Bitmap, is_flipped: Bool) -> [Int] {
  opaque

  claim result.size == selected.size
  claim every at, found in result { found == score(layout, rows, selected, is_flipped, at) }

  range_list(0, selected.size).map(at => score(layout, rows, selected, is_flipped, at))
}

spec fn score(layout: Layout, rows: [Row], selected: Bitmap, is_flipped: Bool, at: Int) -> Int {
  if not selected.contains(at) { return 0 }
  if is_flipped { value_mask(layout) - stored(layout, rows, at) } else { stored(layout, rows, at) }
}

// The greatest score in one lane of the first `row_count` rows.
spec fn best_score(layout: Layout, scores: [Int], k: Int, shift: Int, row_count: Int) -> Int {
  decreases row_count
  claim result == 0 or scores.has(result)
  claim every row in 0..row_count { term(scores, position_of(layout, row, k, shift)) <= result }

  if row_count <= 0 { return 0 }
  latest = term(scores, position_of(layout, row_count - 1, k, shift))
  max(best_score(layout, scores, k, shift, row_count - 1), latest)
}

spec fn has_best(layout: Layout, scores: [Int], best: Row, row_count: Int) -> Bool {
  is_clean_row(layout, best) and every k in 0..columns {
    every shift in 0..64 {
      if starts_lane(layout, shift) {
        lane(layout, best[k], shift) == best_score(layout, scores, k, shift, row_count)
      }
    }
  }
}

spec fn has_scores(layout: Layout, scores: [Int], row: Row, index: Int) -> Bool {
  index >= 0 and is_clean_row(layout, row) and every k in 0..columns {
    every shift in 0..64 {
      if starts_lane(layout, shift) {
        lane(layout, row[k], shift) == term(scores, position_of(layout, index, k, shift))
      }
    }
  }
}

spec fn is_greatest_lane(layout: Layout, packed: u64, value: Int) -> Bool {
  (every shift in 0..64 {
    if starts_lane(layout, shift) { lane(layout, packed, shift) <= value }
  })
    and any shift in 0..64 {
      starts_lane(layout, shift) and lane(layout, packed, shift) == value
    }
}

spec fn is_greatest_in_row(layout: Layout, row: Row, value: Int) -> Bool {
  (every k in 0..columns {
    every shift in 0..64 {
      if starts_lane(layout, shift) { lane(layout, row[k], shift) <= value }
    }
  })
    and any k in 0..columns {
      any shift in 0..64 {
        starts_lane(layout, shift) and lane(layout, row[k], shift) == value
      }
    }
}

// The greatest value in one lane of a row's first `count` words.
spec fn best_of_words(layout: Layout, row: Row, shift: Shift, count: Int) -> Int {
  require count <= columns
  decreases count
  claim every k in 0..count { lane(layout, row[k], shift) <= result }
  claim count <= 0 or any k in 0..count { lane(layout, row[k], shift) == result }

  if count <= 0 { return 0 }
  max(best_of_words(layout, row, shift, count - 1), lane(layout, row[count - 1], shift))
}

// Flipping and masking a row leaves the scores of its positions.
proof fn scoring(
  layout: Layout,
  rows: [Row],
  selected: Bitmap,
  is_flipped: Bool,
  index: Int,
  masks: Row,
  row: Row,
) {
  require is_segment(layout, rows, selected.size), 0 <= index < rows.size
  require are_masks(layout, selected, masks, index)
  require every k in 0..columns {
    row[k] == (rows[index][k] ^ flips_for(layout, is_flipped)) & masks[k]
  }

  spec scores = scores_of(layout, rows, selected, is_flipped)
  claim has_scores(layout, scores, row, index)

  flips = flips_for(layout, is_flipped)
  prove every k in 0..columns { is_clean(layout, row[k]) } by {
    flipping(layout, rows[index][k], is_flipped, 0)
    word.selecting(layout, rows[index][k] ^ flips, masks[k], 0)
  }

  prove every k in 0..columns {
    every shift in 0..64 {
      if starts_lane(layout, shift) {
        lane(layout, row[k], shift) == term(scores, position_of(layout, index, k, shift))
      }
    }
  } by {
    storage.stored_in_lane(layout, rows, index, k, shift)
    flipping(layout, rows[index][k], is_flipped, shift)
    word.selecting(layout, rows[index][k] ^ flips, masks[k], shift)
  }
}

proof fn flipping(layout: Layout, packed: u64, is_flipped: Bool, shift: Shift) {
  require starts_lane(layout, shift), is_clean(layout, packed)

  spec flipped = packed ^ flips_for(layout, is_flipped)
  spec value = lane(layout, packed, shift)
  claim is_clean(layout, flipped) by bits
  claim lane(layout, flipped, shift)
    == (if is_flipped { value_mask(layout) - value } else { value }) by bits
}

proof fn keeping_best(
  layout: Layout,
  scores: [Int],
  before: Row,
  after: Row,
  row: Row,
  index: Int,
) {
  require has_best(layout, scores, before, index), has_scores(layout, scores, row, index)
  require every k in 0..columns { after[k] == layout.greater(before[k], row[k]) }

  claim has_best(layout, scores, after, index + 1)

  prove every k in 0..columns { word.has_greater(layout, before[k], row[k], after[k]) } by {
    word.taking_greater(layout, before[k], row[k])
  }
}

// Every position has a lane, so none has a better score than the best lane's.
proof fn finishing(layout: Layout, scores: [Int], best: Row, greatest: Int) {
  require has_best(layout, scores, best, storage.rows_for(layout, scores.size))
  require is_greatest_in_row(layout, best, greatest)

  claim greatest == 0 or scores.has(greatest)
  claim every at in 0..scores.size { scores[at] <= greatest } by {
    (row, shift) = (storage.row_of(layout, at / columns), storage.shift_of(layout, at / columns))
    storage.lane_of_group(layout, at / columns)
    storage.row_is_there(layout, scores.size, at / columns)
    prove position_of(layout, row, at % columns, shift) == at
    prove term(scores, at) <= lane(layout, best[at % columns], shift)
  }
}
