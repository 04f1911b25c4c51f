// Where each value lies in a segment's words, and how values get there and back.
//
// Sixteen words make a *row*, which the processor handles as a few vectors. Sixteen consecutive
// values make a *group*, which takes the same lane in each word of one row.
//
// `stride` rows make a *block*, whose groups fill lane 0 of every row, then lane 1, and so on. At
// width 5, these are the groups of the first block:
//
//             lane 9  …  lane 1  lane 0
//     row 0     54          6       0
//     row 1     55          7       1
//       …
//     row 5     59         11       5
//
// So a group's number in its block is its lane's shift plus its row's number. That lets a scan
// slide a block's guard bits together into a bitmap that's in order, with one shift for each row.
// The idea comes from Li and Patel's BitWeaving/H.
//
// A segment has a whole number of blocks, and its unused lanes hold 0.
part proofs/places, proofs/storage

import ./segments { Offset, SegmentSize }
import ./word { Layout, Shift, Value, is_clean, lane, starts_lane, value_mask }

pub const columns = 16

pub type Row = [u64; columns]

pub const zero_row: Row = [0; columns]

pub type Segment = List<Row>

// A scan waits for memory, and the processor's own prefetching stops at the end of each page.
const prefetch_rows = 24

// Call this for each row that a loop reads, so that the later ones are there in time.
pub inline fn read_ahead(rows: [Row], index: Int) { rows.prefetch(index + prefetch_rows) }

// Where a group lies.
pub data Place { block_start: Size = 0, row_in_block: Size = 0, shift: Shift = 0 }

const groups_per_segment = segments.full_size / columns

type SmallShift = u8 where it < 64
type Group = Int where 0 <= it < groups_per_segment

// Finds a group without dividing. Its number times `scale` is the number of blocks before it, with
// 32 bits of fraction. The top six of those differ for each group of a block, and index the tables.
type Locator { scale: u32, rows: [u8; 64], shifts: [SmallShift; 64] }

const locators: List<Locator> =
  List.filled_by(word.max_width, i => Locator.new(Layout { width: i + 1 }))

fn Locator.new(layout: Layout) -> Locator {
  groups = groups_per_block(layout)
  var locator = Locator { scale: u32((1 << 32).ceil_div(groups)), rows: [0; 64], shifts: [0; 64] }
  for group in 0..groups {
    locator.rows[64 * group / groups] = u8(group % layout.stride())
    locator.shifts[64 * group / groups] = u8(group.round_down(layout.stride()))
  }

  locator
}

pub inline fn Place.of_group(layout: Layout, group: Group) -> Place {
  claim is_place_of(layout, result, group)

  proof locating(layout, group)
  locator = locators[layout.width - 1]
  blocks = group * Int(locator.scale)
  fraction = (blocks >> 26) & 63
  Place {
    block_start: (blocks >> 32) * layout.stride(),
    row_in_block: locator.rows[fraction],
    shift: locator.shifts[fraction],
  }
}

pub inline fn Place.row(self) -> Int { @block_start + @row_in_block }

// Moves to the next group.
inline fn Place.advance(edit self, layout: Layout) {
  claim every group in 0..groups_per_segment {
    if is_place_of(layout, old self, group) { is_place_of(layout, self, group + 1) }
  }

  @row_in_block += 1
  if @row_in_block < layout.stride() { return }

  @row_in_block = 0
  if @shift + 2 * layout.stride() <= 64 {
    @shift += layout.stride()
  } else {
    @shift = 0
    @block_start += layout.stride()
  }
}

pub inline fn groups_per_block(layout: Layout) -> Int {
  claim result == block_groups(layout)

  layout.lane_count() * layout.stride()
}

// A block's first row and its first group, for a walk that reads a selection beside the rows. On
// narrow lanes, advancing from `Block {}` is a few percent quicker than numbering each block.
pub data Block { start: Int = 0, group: Int = 0 }

pub inline fn Block.numbered(layout: Layout, number: Size) -> Block {
  claim is_block(layout, result) and result.start == number * (layout.width + 1)

  Block { start: number * layout.stride(), group: number * groups_per_block(layout) }
}

// The row after its last.
pub inline fn Block.end(self, layout: Layout) -> Int { @start + layout.stride() }

pub inline fn Block.advance(edit self, layout: Layout) {
  claim if is_block(layout, old self) { is_block(layout, self) }

  @start += layout.stride()
  @group += groups_per_block(layout)
}

pub fn rows_needed(layout: Layout, size: Size) -> Size {
  claim result == rows_for(layout, size)

  size.ceil_div(columns * groups_per_block(layout)) * layout.stride()
}

const bytes_per_word = 8

// README.md defines `byte_size()` as if a row had this many words. It isn't `columns`, so that
// tuning the real rows doesn't change what users are told.
const reported_columns = 8

// The bytes that `size` values would take, in whole blocks of such rows.
pub fn bytes_needed(layout: Layout, size: Size) -> Int {
  blocks = size.ceil_div(reported_columns * groups_per_block(layout))
  blocks * layout.stride() * reported_columns * bytes_per_word
}

pub inline fn value_at(layout: Layout, rows: [Row], position: Offset) -> Value {
  require Place.of_group(layout, position / columns).row() < rows.size

  claim result == stored(layout, rows, position)

  place = Place.of_group(layout, position / columns)
  row = rows[place.row()]

  // Callers often read rising positions, which jump about in a block too much for the processor to
  // notice. Counting in words, past the row's end, asks for one cache line and not a whole row.
  row.prefetch(position % columns + prefetch_rows * columns)
  layout.lane_at(row[position % columns], place.shift)
}

pub inline fn group_at(layout: Layout, rows: [Row], group: Size) -> [Int; columns] {
  claim every k in 0..columns { result[k] == stored(layout, rows, group * columns + k) }

  place = Place.of_group(layout, group)
  read_ahead(rows, place.row())
  row = rows[place.row()]
  var values = [0; columns]
  for k in 0..columns { values[k] = layout.lane_at(row[k], place.shift) }
  values
}

pub inline fn store(layout: Layout, edit rows: [Row], position: Offset, value: Value) {
  spec was_clean = every row in old rows { is_clean_row(layout, row) }
  claim if was_clean {
    every row in rows { is_clean_row(layout, row) }
  }

  claim if was_clean {
    every at in 0..2 * segments.full_size {
      stored(layout, rows, at) == if at == position { value } else { stored(layout, old rows, at) }
    }
  }

  place = Place.of_group(layout, position / columns)
  edit target = rows[place.row()][position % columns]
  target = layout.with_lane(target, place.shift, value)
  proof if was_clean { writing_value(layout, old rows, rows, position, value) }
}

// Stores a value after the `size` that are there, in a new block if the last is full.
pub inline fn append(layout: Layout, edit rows: List<Row>, size: Offset, value: Value) {
  spec was_sound = is_segment(layout, old rows, size)
  claim if was_sound { rows.size == rows_for(layout, size + 1) }
  claim if was_sound { has_appended(layout, old rows, rows, size, [value], 1) }

  place = Place.of_group(layout, size / columns)
  if place.block_start == rows.size { rows.grow_by(layout.stride(), zero_row) }
  proof rows_for_one_more(layout, size)
  proof growing(layout, old rows, rows)

  spec grown = rows
  edit target = rows[place.row()][size % columns]
  target = layout.with_lane(target, place.shift, value)
  proof if was_sound { writing_value(layout, grown, rows, size, value) }
}

// Stores values after the `size` that are there, a group at a time. They all have to fit.
pub simd fn append_all(layout: Layout, edit rows: List<Row>, size: Offset, values: [Int]) {
  spec is_sound = is_segment(layout, old rows, size)
    and size + values.size <= segments.full_size
    and (every value in values { 0 <= value <= value_mask(layout) })
  claim if is_sound { rows.size == rows_for(layout, size + values.size) }
  claim if is_sound {
    has_appended(layout, old rows, rows, size, values, values.size)
  }

  rows.grow_to(rows_needed(layout, size + values.size), zero_row)
  proof rows_for_more(layout, size, size + values.size)
  proof growing(layout, old rows, rows)

  // Finish the last group first.
  var done = min(size.round_up(columns) - size, values.size)
  for i in 0..done {
    invariant if is_sound { has_appended(layout, old rows, rows, size, values, i) }

    store(layout, edit rows, size + i, values[i])
  }

  if done == values.size { return }

  var place = Place.of_group(layout, (size + done) / columns)
  while done + columns <= values.size {
    invariant (size + done) % columns == 0
    invariant if is_sound { is_place_of(layout, place, (size + done) / columns) }
    invariant if is_sound { has_appended(layout, old rows, rows, size, values, done) }

    var row = rows[place.row()]
    for k in 0..columns { row[k] |= u64.wrap(values[done + k]) <<% place.shift }
    proof if is_sound {
      filling_group(layout, rows, (size + done) / columns, row, values[done..done + columns])
    }

    rows[place.row()] = row
    place.advance(layout)
    done += columns
  }

  for i in done..values.size {
    invariant if is_sound { has_appended(layout, old rows, rows, size, values, i) }

    store(layout, edit rows, size + i, values[i])
  }
}

// Adds a segment's values to a list. That briefly takes room for all of the last group.
pub simd fn unpack(layout: Layout, rows: [Row], size: SegmentSize, edit values: List<Int>) {
  claim values.size == old values.size + size
  claim has_unpacked(layout, rows, old values, values)

  end = values.size + size
  var place = Place {}
  for _done in 0..size.ceil_div(columns) {
    invariant is_place_of(layout, place, _done) and has_unpacked(layout, rows, old values, values)

    row = rows[place.row()]
    var group = [0; columns]
    for k in 0..columns { group[k] = layout.lane_at(row[k], place.shift) }
    values.extend(group)
    place.advance(layout)
  }

  values.truncate(end)
}

pub inline fn with_room_for(row_count: Size) -> Segment {
  var rows: Segment = []
  rows.reserve_exact(row_count)
  rows
}

pub inline fn push_row(edit rows: Segment, row: Row) {
  read_ahead(rows, rows.size)  // A write has to fetch its cache line too.
  rows.push(row)
}
