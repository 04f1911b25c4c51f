// What a breakdown says about each key, and how the breakdowns of two stretches are joined.

// The selected values that have one key. There's at least one.
pub data KeySummary { key: Int, count: Int, total: i128, least: Int, greatest: Int }

// The summary of no values, which any others can be added to. These functions aren't methods, since
// the package's users could call those.
pub inline fn empty(key: Int) -> KeySummary {
  KeySummary { key, count: 0, total: 0, least: Int.max_value(), greatest: 0 }
}

pub inline fn add(edit summary: KeySummary, value: Int) {
  summary.count += 1
  summary.total += value
  summary.least = min(summary.least, value)
  summary.greatest = max(summary.greatest, value)
}

fn combined(a: KeySummary, b: KeySummary) -> KeySummary {
  KeySummary {
    key: a.key,
    count: a.count + b.count,
    total: a.total + b.total,
    least: min(a.least, b.least),
    greatest: max(a.greatest, b.greatest),
  }
}

// Merges two lists that are in rising order of key, and combines the summaries that share one.
pub fn merged(a: [KeySummary], b: [KeySummary]) -> List<KeySummary> {
  var both = List<KeySummary>(), i = 0, j = 0
  both.reserve_exact(a.size + b.size)
  while i < a.size or j < b.size {
    if j == b.size or (i < a.size and a[i].key < b[j].key) {
      both.push(a[i])
      i += 1
    } else if i == a.size or b[j].key < a[i].key {
      both.push(b[j])
      j += 1
    } else {
      both.push(combined(a[i], b[j]))
      (i, j) = (i + 1, j + 1)
    }
  }

  both
}
