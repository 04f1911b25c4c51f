// Why summaries stay true as their pairs are reordered or joined, and why they add up.
part of summary

pub proof fn absent(summary: KeySummary, pairs: [KeyValue]) {
  require summary == empty(summary.key), every pair in pairs { pair.0 != summary.key }

  claim is_summary(summary, pairs)
}

pub proof fn reordering(summaries: [KeySummary], pairs: [KeyValue], reordered: [KeyValue]) {
  require is_breakdown(summaries, reordered), is_permutation(reordered, pairs)

  claim is_breakdown(summaries, pairs)

  prove every summary in summaries { is_summary(summary, pairs) }
}

proof fn combining(
  a: KeySummary,
  b: KeySummary,
  both: KeySummary,
  earlier: [KeyValue],
  later: [KeyValue],
) {
  require is_summary(a, earlier), is_summary(b, later), a.count > 0, b.count > 0
  require a.key == b.key, has_combined(a, b, both)

  claim is_summary(both, earlier + later)
}

// A key's summary isn't changed by pairs that don't have it.
proof fn unshared(
  summary: KeySummary,
  pairs: [KeyValue],
  others: [KeySummary],
  other_pairs: [KeyValue],
) {
  require is_summary(summary, pairs), is_breakdown(others, other_pairs)
  require every other in others { other.key != summary.key }

  claim is_summary(summary, pairs + other_pairs) and is_summary(summary, other_pairs + pairs)

  prove every pair in other_pairs { pair.0 != summary.key }
}

spec fn has_combined(a: KeySummary, b: KeySummary, both: KeySummary) -> Bool {
  both.key == a.key
    and both.count == a.count + b.count
    and both.total == a.total + b.total
    and both.least == min(a.least, b.least)
    and both.greatest == max(a.greatest, b.greatest)
}

// Whether a merge has put the keys before `a[i]` in `both`, and has yet to reach the others.
spec fn has_merged(both: [KeySummary], a: [KeySummary], i: Int) -> Bool {
  0 <= i <= a.size
    and (every done in 0..i { has_key(both, a[done].key) })
    and (every left in i..a.size {
      every summary in both { summary.key < a[left].key }
    })
}

// The first `count` summaries account for the pairs that have their keys.
proof fn adding_up_first(summaries: [KeySummary], pairs: [KeyValue], count: Int) {
  require is_breakdown(summaries, pairs), 0 <= count <= summaries.size
  decreases count

  spec first = summaries[..count]
  claim first.sum(summary => summary.count) == pairs.count(pair => has_key(first, pair.0))
  claim first.sum(summary => summary.total)
    == pairs.sum(pair => value_if(has_key(first, pair.0), pair))

  if count == 0 { return }
  adding_up_first(summaries, pairs, count - 1)
  (earlier, last) = (summaries[..count - 1], summaries[count - 1])
  prove is_summary(last, pairs) and not has_key(earlier, last.key)
  prove every pair in pairs {
    has_key(first, pair.0) == (has_key(earlier, pair.0) or pair.0 == last.key)
  }
}

pub proof fn adding_up(summaries: [KeySummary], pairs: [KeyValue]) {
  require is_breakdown(summaries, pairs)

  claim summaries.sum(summary => summary.count) == pairs.size
  claim summaries.sum(summary => summary.total) == pairs.sum(pair => value_if(true, pair))

  adding_up_first(summaries, pairs, summaries.size)
}
