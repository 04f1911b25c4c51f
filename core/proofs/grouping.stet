// Why a table of summaries, or a pass over sorted pairs, counts each pair once under its own key.
part of grouping

pub proof fn skipping(
  keys: SegmentView,
  values: SegmentView,
  selected: Bitmap,
  from: Int,
  to: Int,
) {
  require 0 <= from <= to
  decreases to

  claim if every at in from..to { not selected.contains(at) } {
    pairs_below(keys, values, selected, to) == pairs_below(keys, values, selected, from)
  }

  if from < to { skipping(keys, values, selected, from, to - 1) }
}

// Whether each key from `lowest` on has a true summary, and no pair's key is outside them.
spec fn is_table(slots: [KeySummary], lowest: Int, pairs: [KeyValue]) -> Bool {
  (every i, slot in slots { slot.key == lowest + i and is_summary(slot, pairs) })
    and every pair in pairs { 0 <= pair.0 - lowest < slots.size }
}

proof fn tabling(
  before: [KeySummary],
  after: [KeySummary],
  lowest: Int,
  pairs: [KeyValue],
  pair: KeyValue,
) {
  spec at = pair.0 - lowest

  require is_table(before, lowest, pairs), 0 <= pair.1 <= Int.max_value()
  require 0 <= at < before.size, after.size == before.size
  require after == before.with_item_at(at, after[at]),
    summary.has_added(before[at], after[at], pair.1)

  claim is_table(after, lowest, pairs + [pair])
}

proof fn dropping_unused(slots: [KeySummary], lowest: Int, pairs: [KeyValue]) {
  require is_table(slots, lowest, pairs)

  spec used = slots.filter(slot => slot.count > 0)
  claim is_breakdown(used, pairs)

  prove every pair in pairs { used.has(slots[pair.0 - lowest]) }
}

proof fn extending_run(
  before: [KeySummary],
  opened: [KeySummary],
  after: [KeySummary],
  pairs: [KeyValue],
  pair: KeyValue,
) {
  spec last = opened.size - 1

  require is_breakdown(before, pairs), 0 <= pair.1 <= Int.max_value()
  require every earlier in pairs { earlier.0 <= pair.0 }
  require opened
    == if before.last()?.key == pair.0 { before } else { before + [summary.empty(pair.0)] }
  require after.size == opened.size,
    after[..last] == opened[..last],
    summary.has_added(opened[last], after[last], pair.1)

  claim is_breakdown(after, pairs + [pair])

  if opened.size > before.size { summary.absent(opened[last], pairs) }
}
