// Lines up two arrays, to compare or add them.
part of guardbits

fn common_layout(a: PackedInts, b: PackedInts) -> Layout {
  Layout { width: max(a.layout.width, b.layout.width) }
}

// Two arrays of the same size that are read in one layout, so that their lanes line up.
type Pair { layout: Layout, a: read PackedInts, b: read PackedInts, a_plan: Plan, b_plan: Plan }
  claim @a.size == @b.size
  claim @a_plan.is_for(@a.layout, @layout, @a.size) and @b_plan.is_for(@b.layout, @layout, @b.size)

fn Pair.new(a: PackedInts, b: PackedInts, layout: Layout) -> Pair {
  require a.size == b.size

  a_plan = Plan.new(a.layout, layout, a.size)
  b_plan = Plan.new(b.layout, layout, b.size)
  Pair { layout, a, b, a_plan, b_plan }
}

fn Pair.first(self, segment: Size, size: SegmentSize) -> Reader {
  @a_plan.reader(@a.segments[segment], size)
}

fn Pair.second(self, segment: Size, size: SegmentSize) -> Reader {
  @b_plan.reader(@b.segments[segment], size)
}

// Whether any sum is too large for its lane.
//
// The first segment is tried alone, since it often settles the matter. The rest go in stretches
// that double, and not by `parallel.find_where`, which doesn't tell a proof that its calls
// returned.
fn Pair.has_carry(self) -> Bool {
  claim result == any at in 0..@a.size { @carries_at(at) }

  count = @a.size.ceil_div(segments.full_size)
  if count > 0 and @has_carry_in(0) { return true }

  var start = 1, stretch = 4
  while start < count {
    invariant start > 0 and stretch > 0
    invariant every at in 0..start * segments.full_size { not @carries_at(at) }

    end = min(start + stretch, count)
    answers = parallel.filled_by(end - start, i => @has_carry_in(start + i))
    if answers.has(true) { return true }

    // Each position is covered by its segment's answer.
    // Keep this step. See "What importers' proofs need" in README.md.
    prove every at in start * segments.full_size..end * segments.full_size {
      not @carries_at(at)
    } by {
      prove not answers[at / segments.full_size - start]
    }

    (start, stretch) = (end, 2 * stretch)
  }

  false
}

fn Pair.has_carry_in(self, segment: Size) -> Bool {
  spec start = segment * segments.full_size
  claim result == any at in start..start + segments.full_size { @carries_at(at) }

  size = segments.size_of(segment, @a.size)
  (a, b) = (@first(segment, size), @second(segment, size))

  prove every at in 0..size {
    @carries_at(start + at) == (a.value(at) + b.value(at) > word.value_mask(@layout))
  }

  add.has_carry(@layout, a, b, size)
}

spec fn Pair.carries_at(self, at: Int) -> Bool {
  opaque

  0 <= at < @a.size and @a.values()[at] + @b.values()[at] > word.value_mask(@layout)
}

fn Pair.capped_sums(self, cap: Cap) -> PackedInts {
  claim result.size == @a.size and result.layout == @layout
  claim every at in 0..@a.size {
    result.values()[at] == min(@a.values()[at] + @b.values()[at], min(cap, @layout.largest()))
  }

  sums = segments.map(
    @a.size,
    (i, size) => add.capped_sums(@layout, @first(i, size), @second(i, size), size, cap),
  )
  PackedInts { layout: @layout, segments: sums, size: @a.size }
}
