// Where each value lies in an array's words, and how values get there and back.
//
// Eight words make a *row*, which the processor handles as a vector. Eight consecutive values make
// a *group*, which takes the same lane in each word of one row.
//
// `stride` rows make a *block*, whose groups fill lane 0 of every row, then lane 1, and so on. At
// width 5, these are the groups of the first block:
//
//             lane 9  …  lane 1  lane 0
//     row 0     54          6       0
//     row 1     55          7       1
//       …
//     row 5     59         11       5
//
// So a group's number in its block is its lane's shift plus its row's number. That lets a scan
// slide a block's guard bits together into a bitmap that's in order, with one shift for each row.
// The idea comes from Li and Patel's BitWeaving/H.
//
// An array has a whole number of blocks, and its unused lanes hold 0.
import ./word { Layout, Shift, Value }

pub const columns = 8

pub type Row = [u64; columns]

pub const zero_row: Row = [0; columns]

// Where a group lies.
type Place { block_start: Size = 0, row_in_block: Size = 0, shift: Shift = 0 }

inline fn Place.of_group(layout: Layout, group: Size) -> Place {
  lanes_before = group / layout.stride()
  Place {
    block_start: lanes_before / layout.lane_count() * layout.stride(),
    row_in_block: group % layout.stride(),
    shift: lanes_before % layout.lane_count() * layout.stride(),
  }
}

inline fn Place.row(self) -> Int { @block_start + @row_in_block }

// Moves to the next group, without the divisions that `of_group` takes.
inline fn Place.advance(edit self, layout: Layout) {
  @row_in_block += 1
  if @row_in_block < layout.stride() { return }

  @row_in_block = 0
  if @shift + 2 * layout.stride() <= 64 {
    @shift += layout.stride()
  } else {
    @shift = 0
    @block_start += layout.stride()
  }
}

pub inline fn groups_per_block(layout: Layout) -> Int { 64 - 64 % layout.stride() }

pub fn rows_needed(layout: Layout, size: Size) -> Size {
  size.ceil_div(columns * groups_per_block(layout)) * layout.stride()
}

pub fn value_at(layout: Layout, rows: [Row], position: Size) -> Value {
  place = Place.of_group(layout, position / columns)
  layout.lane_at(rows[place.row()][position % columns], place.shift)
}

pub fn store(layout: Layout, edit rows: [Row], position: Size, value: Value) {
  place = Place.of_group(layout, position / columns)
  edit target = rows[place.row()][position % columns]
  target = layout.with_lane(target, place.shift, value)
}

// Stores values from the position `start` on. They all have to fit, and their lanes to be unused.
pub simd fn pack(layout: Layout, edit rows: [Row], start: Size, values: [Int]) {
  var done = min(start.round_up(columns) - start, values.size)
  for i in 0..done { store(layout, edit rows, start + i, values[i]) }

  var place = Place.of_group(layout, (start + done) / columns)
  while done + columns <= values.size {
    var row = rows[place.row()]
    for k in 0..columns { row[k] |= u64.wrap(values[done + k]) <<% place.shift }
    rows[place.row()] = row
    place.advance(layout)
    done += columns
  }

  for i in done..values.size { store(layout, edit rows, start + i, values[i]) }
}

pub simd fn unpack(layout: Layout, rows: [Row], size: Size) -> List<Int> {
  var values = List<Int>(), place = Place {}
  values.reserve(size.round_up(columns))
  for _ in 0..size by columns {
    row = rows[place.row()]
    var group = [0; columns]
    for k in 0..columns { group[k] = layout.lane_at(row[k], place.shift) }
    values.extend(group)
    place.advance(layout)
  }

  values.truncate(size)
  values
}

// Returns the same values in wider lanes.
pub simd fn repacked(layout: Layout, rows: [Row], size: Size, wider: Layout) -> List<Row> {
  require wider.width >= layout.width

  var wider_rows = List.filled(rows_needed(wider, size), zero_row)
  var source = Place {}, target = Place {}
  for _ in 0..size by columns {
    source_row = rows[source.row()]
    var row = wider_rows[target.row()]
    for k in 0..columns {
      row[k] |= u64(layout.lane_at(source_row[k], source.shift)) <<% target.shift
    }

    wider_rows[target.row()] = row
    source.advance(layout)
    target.advance(wider)
  }

  wider_rows
}
