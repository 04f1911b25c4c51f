// Where each group lies, said with plain division, and why the code's shortcuts find that place.
part of storage

pub spec fn block_groups(layout: Layout) -> Int {
  opaque

  claim layout.width < result <= 64, result > 32

  64 - 64 % (layout.width + 1)
}

pub spec fn row_of(layout: Layout, group: Int) -> Int {
  opaque

  require group >= 0
  claim result >= 0

  group / block_groups(layout) * (layout.width + 1) + group % (layout.width + 1)
}

pub spec fn shift_of(layout: Layout, group: Int) -> Shift {
  opaque

  require group >= 0

  in_block = group % block_groups(layout)
  in_block - in_block % (layout.width + 1)
}

// The group that's in a row's lane 0.
pub spec fn first_group_of(layout: Layout, row: Int) -> Int {
  opaque

  require row >= 0
  claim result >= 0

  row / (layout.width + 1) * block_groups(layout) + row % (layout.width + 1)
}

pub spec fn blocks_for(layout: Layout, size: Int) -> Int {
  opaque

  require size >= 0
  claim result >= 0

  (size + columns * block_groups(layout) - 1) / (columns * block_groups(layout))
}

pub spec fn rows_for(layout: Layout, size: Int) -> Int {
  opaque

  require size >= 0
  claim result >= 0

  blocks_for(layout, size) * (layout.width + 1)
}

pub spec fn starts_block(layout: Layout, row: Int) -> Bool {
  opaque

  claim if result { row >= 0 }

  row >= 0 and row % (layout.width + 1) == 0
}

pub spec fn is_block(layout: Layout, block: Block) -> Bool {
  starts_block(layout, block.start) and block.group == first_group_of(layout, block.start)
}

pub spec fn is_place_of(layout: Layout, place: Place, group: Int) -> Bool {
  group >= 0
    and place.block_start + place.row_in_block == row_of(layout, group)
    and place.row_in_block == group % (layout.width + 1)
    and place.shift == shift_of(layout, group)
}

// Every group has a lane, and no two have the same one.
pub proof fn lane_of_group(layout: Layout, group: Int) {
  require group >= 0

  claim starts_lane(layout, shift_of(layout, group))
  claim first_group_of(layout, row_of(layout, group)) + shift_of(layout, group) == group
}

// Every lane belongs to a group.
pub proof fn group_of_lane(layout: Layout, row: Int, shift: Shift) {
  require row >= 0, starts_lane(layout, shift)

  spec group = first_group_of(layout, row) + shift
  claim row_of(layout, group) == row
  claim shift_of(layout, group) == shift
}

// A segment has a row for each of its values.
pub proof fn row_is_there(layout: Layout, size: Int, group: Int) {
  require 0 <= group * columns < size

  claim row_of(layout, group) < rows_for(layout, size)
}

// `scale` is rounded up, but too little to change a group's block or the top of its fraction.
proof fn scaling(groups: Int, group: Group) {
  require 32 < groups <= 64

  spec blocks = group * (((1 << 32) + groups - 1) / groups)
  claim blocks >> 32 == group / groups by { cases groups }
  claim (blocks >> 26) & 63 == 64 * (group % groups) / groups
}

proof fn locator_tables(layout: Layout, in_block: Int) {
  require 0 <= in_block < block_groups(layout)

  spec locator = locators[layout.width - 1]
  spec groups = block_groups(layout)
  spec row = in_block % (layout.width + 1)
  claim locator.scale == ((1 << 32) + groups - 1) / groups
  claim locator.rows[64 * in_block / groups] == row
  claim locator.shifts[64 * in_block / groups] == in_block - row
}

proof fn locating(layout: Layout, group: Group) {
  spec locator = locators[layout.width - 1]
  spec blocks = group * Int(locator.scale)
  spec row = group % (layout.width + 1)
  claim locator.rows[(blocks >> 26) & 63] == row
  claim locator.shifts[(blocks >> 26) & 63] == shift_of(layout, group)
  claim (blocks >> 32) * (layout.width + 1) + row == row_of(layout, group)

  scaling(block_groups(layout), group)
  locator_tables(layout, group % block_groups(layout))
}

pub proof fn rows_for_more(layout: Layout, size: Int, larger: Int) {
  require 0 <= size <= larger

  claim rows_for(layout, size) <= rows_for(layout, larger)
}

pub proof fn lane_is_in_block(layout: Layout, shift: Shift) {
  claim starts_lane(layout, shift)
    == (shift < block_groups(layout) and shift % (layout.width + 1) == 0)
}

// The row that a block starts at, given its first group.
pub proof fn block_at_group(layout: Layout, group: Int) {
  require group >= 0, group % block_groups(layout) == 0

  spec row = row_of(layout, group)
  claim starts_block(layout, row)
  claim every i in 0..=layout.width { first_group_of(layout, row + i) == group + i }

  claim row == group / (64 / (layout.width + 1))
  claim row == rows_for(layout, group * columns)
  claim row_of(layout, group + block_groups(layout)) == row + layout.width + 1
}

pub proof fn lane_ends_in_block(layout: Layout, shift: Shift) {
  claim if starts_lane(layout, shift) { shift + layout.width < block_groups(layout) }
}

// The layout starts over in each block.
pub proof fn rows_from_block(layout: Layout, start: Int, row: Int) {
  require starts_block(layout, start), row >= 0

  claim first_group_of(layout, start + row)
    == first_group_of(layout, start) + first_group_of(layout, row)

  claim starts_block(layout, start + row) == starts_block(layout, row)
}

pub proof fn groups_from_block(layout: Layout, start: Int, group: Int) {
  require starts_block(layout, start), group >= 0

  spec later = first_group_of(layout, start) + group
  claim row_of(layout, later) == start + row_of(layout, group)
  claim shift_of(layout, later) == shift_of(layout, group)
}

// A segment ends within a block of its last value.
pub proof fn row_is_needed(layout: Layout, size: Int, row: Int) {
  require size >= 0, 0 <= row < rows_for(layout, size)

  claim size > 0 and (first_group_of(layout, row) - 64) * columns < size
}

pub proof fn row_in_block(layout: Layout, start: Int, count: Int) {
  require starts_block(layout, start), 0 <= count <= layout.width

  claim first_group_of(layout, start + count) == first_group_of(layout, start) + count
}

// A segment has all of each block that it starts.
pub proof fn next_block(layout: Layout, size: Int, start: Int) {
  require starts_block(layout, start), size >= 0

  spec next = start + layout.width + 1
  claim starts_block(layout, next)
  claim if start < rows_for(layout, size) { next <= rows_for(layout, size) }
}
