// What a breakdown says about each key, and how the breakdowns of two stretches are joined.
part proofs/summary

import ../guardbits { KeySummary }

// A position's key and its value.
pub type KeyValue = (Int, Int)

// Whether a summary is true of the pairs that have its key.
pub spec fn is_summary(summary: KeySummary, pairs: [KeyValue]) -> Bool {
  opaque

  key = summary.key
  summary.count == pairs.count(pair => pair.0 == key)
    and summary.total == pairs.sum(pair => value_if(pair.0 == key, pair))
    and (every pair in pairs { pair.0 != key or summary.least <= pair.1 <= summary.greatest })
    and if summary.count == 0 {
      summary == empty(key)
    } else {
      pairs.has((key, summary.least)) and pairs.has((key, summary.greatest))
    }
}

pub spec fn value_if(is_counted: Bool, pair: KeyValue) -> Int {
  if is_counted { pair.1 } else { 0 }
}

// Whether there's a true summary for each of the pairs' keys and no other, in rising order.
pub spec fn is_breakdown(summaries: [KeySummary], pairs: [KeyValue]) -> Bool {
  is_rising(summaries)
    and (every summary in summaries { summary.count > 0 and is_summary(summary, pairs) })
    and (every pair in pairs { has_key(summaries, pair.0) })
}

pub spec fn is_rising(summaries: [KeySummary]) -> Bool {
  every j in 0..summaries.size {
    every i in 0..j { summaries[i].key < summaries[j].key }
  }
}

pub spec fn has_key(summaries: [KeySummary], key: Int) -> Bool {
  any summary in summaries { summary.key == key }
}

pub spec fn has_added(before: KeySummary, after: KeySummary, value: Int) -> Bool {
  after.key == before.key
    and after.count == before.count + 1
    and after.total == before.total + value
    and after.least == min(before.least, value)
    and after.greatest == max(before.greatest, value)
}

// The summary of no values, which any others can be added to. These functions aren't methods, since
// the package's users could call those.
pub inline fn empty(key: Int) -> KeySummary {
  KeySummary { key, count: 0, total: 0, least: Int.max_value(), greatest: 0 }
}

pub inline fn add(edit summary: KeySummary, value: Int) {
  summary.count += 1
  summary.total += value
  summary.least = min(summary.least, value)
  summary.greatest = max(summary.greatest, value)
}

fn combined(a: KeySummary, b: KeySummary) -> KeySummary {
  KeySummary {
    key: a.key,
    count: a.count + b.count,
    total: a.total + b.total,
    least: min(a.least, b.least),
    greatest: max(a.greatest, b.greatest),
  }
}

// Merges two lists that are in rising order of key, and combines the summaries that share one.
pub fn merged(
  a: [KeySummary],
  b: [KeySummary],
  a_pairs: ProofOnly<List<KeyValue>>,
  b_pairs: ProofOnly<List<KeyValue>>,
) -> List<KeySummary> {
  spec are_sound = is_breakdown(a, a_pairs) and is_breakdown(b, b_pairs)
  claim if are_sound { is_breakdown(result, a_pairs + b_pairs) }

  var both = List<KeySummary>(), i = 0, j = 0
  both.reserve_exact(a.size + b.size)
  while i < a.size or j < b.size {
    invariant if are_sound {
      is_rising(both) and has_merged(both, a, i) and has_merged(both, b, j)
    }

    invariant if are_sound {
      every summary in both { summary.count > 0 and is_summary(summary, a_pairs + b_pairs) }
    }

    if j == b.size or (i < a.size and a[i].key < b[j].key) {
      // Only `a` has this key.
      proof if are_sound { unshared(a[i], a_pairs, b, b_pairs) }
      both.push(a[i])
      i += 1
    } else if i == a.size or b[j].key < a[i].key {
      // Only `b` has it.
      proof if are_sound { unshared(b[j], b_pairs, a, a_pairs) }
      both.push(b[j])
      j += 1
    } else {
      both.push(combined(a[i], b[j]))

      // Each has some of its values.
      proof if are_sound { combining(a[i], b[j], both[both.size - 1], a_pairs, b_pairs) }
      (i, j) = (i + 1, j + 1)
    }
  }

  both
}
