// Arrays and selections are cut into *segments* at the same positions, whatever their widths. Each
// segment has a list of its own, so one core can work on it, and make its part of a result, without
// waiting for the others. Growing or repacking an array also never needs a second copy of it.
import parallel

// The positions in every segment but the last.
pub const full_size = 1 << 18

pub type SegmentSize = Int where 0 <= it <= full_size

// A position, counted from the start of its segment.
pub type Offset = Int where 0 <= it < full_size

pub inline fn index_of(position: Size) -> Size { position / full_size }

pub inline fn offset_of(position: Size) -> Offset { position % full_size }

// The number of segments in an array that has `size` values, for claims.
pub spec fn spec_count(size: Int) -> Int { (size + full_size - 1) / full_size }

// The spec of `size_of`, for claims. It takes any Int, and has no guard that could fail.
pub spec fn spec_size_of(index: Int, size: Int) -> Int { min(size - index * full_size, full_size) }

// The size of one segment of an array that has `size` values.
pub inline fn size_of(index: Size, size: Size) -> SegmentSize {
  claim result == spec_size_of(index, size)

  min(size - index * full_size, full_size)
}

// Calls `work(index, segment_size)` for each segment of an array, on all the cores.
pub inline fn map<Result: Owned>(
  size: Size,
  work: pure fn(Size, SegmentSize) -> Result,
) -> List<Result> {
  parallel.filled_by(size.ceil_div(full_size), index => work(index, size_of(index, size)))
}
