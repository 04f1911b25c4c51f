// Times a table of ten million rows in six packed columns: loading it, and then a few thousand
// mixed requests. Its arguments are the numbers of rows and of requests. A checksum of the answers
// goes to standard output, so that two builds can be compared, and the times go to standard error.
import guardbits { PackedInts, Selection }
import random { Rng }

const widths = [1, 3, 4, 5, 5, 14]

table Request | percent: Int {
  count       | 40
  total       | 36
  equality    | 9
  addition    | 9
  listing     | 3
  setting     | 3
}

// Two columns start narrow. One outgrows its lanes in a batch, and the other in a `push`.
fn width_at(column: Int, row: Size, size: Size) -> Int {
  if column == 4 and row < size / 5 { return 4 }
  if column == 5 and row < size - size / 20 { return 12 }
  widths[column]
}

// The values are cut from a pool of random bits, so that making them takes little of the time.
fn load(size: Size, edit rng: Rng) -> List<PackedInts> {
  pool = List.filled_by(1 << 16, _ => u16(rng.below(1 << 16)))
  var columns = List.filled(widths.size, PackedInts.new())
  var batch = List<Int>(), row = 0
  batched = size - size / 10
  while row < batched {
    count = min(900 + rng.below(200), batched - row)
    for index, edit column in columns {
      mask = (1 << width_at(index, row, size)) - 1
      start = rng.below(pool.size - count)
      batch.clear()
      for bits in pool[start..start + count] { batch.push(Int(bits) & mask) }
      column.extend(batch)
    }

    row += count
  }

  for last_row in batched..size {
    start = rng.below(pool.size - widths.size)
    for index, edit column in columns {
      column.push(Int(pool[start + index]) & ((1 << width_at(index, last_row, size)) - 1))
    }
  }

  columns
}

// A range test that keeps about `share` of the rows, or as few as the column's width allows.
fn range_test(columns: [PackedInts], index: Int, share: F64, edit rng: Rng) -> Selection {
  column = columns[index]
  distinct = 1 << width_at(index, column.size / 2, column.size)
  span = (share * F64(distinct)).round().to_int_clamped(1, distinct - 1)
  low = rng.below(distinct - span + 1)
  column.between(low, low + span - 1)
}

// Combines range tests on one to three columns, to keep from one row in a thousand to half of them.
fn select(columns: [PackedInts], edit rng: Rng) -> Selection {
  share = 0.001 * 500.0.pow(rng.float())
  tests = 1 + rng.below(3)
  is_union = share > 0.1 and rng.below(2) == 0
  each_share = if is_union { share / F64(tests) } else { share.pow(1.0 / F64(tests)) }

  var order = [0, 1, 2, 3, 4, 5]
  rng.shuffle(edit order)
  order.sort_by(index => each_share * F64(2 << widths[index]) < 1.0)  // The too narrow go last.

  var selected = range_test(columns, order[0], each_share, edit rng)
  for index in order[1..tests] {
    next = range_test(columns, index, each_share, edit rng)
    selected = if is_union { selected.union(next) } else { selected.intersection(next) }
  }

  selected
}

// Picks two columns, which have the same width a third of the time.
fn pair(edit rng: Rng) -> (Int, Int) {
  if rng.below(3) == 0 { return (3, 4) }
  first = rng.below(widths.size)
  (first, (first + 1 + rng.below(widths.size - 1)) % widths.size)
}

fn answer(request: Request, edit columns: [PackedInts], edit rng: Rng) -> i128 {
  target = rng.below(widths.size)
  match request {
    :count => select(columns, edit rng).count()
    :total => columns[target].total_at(select(columns, edit rng))
    :equality => {
      (a, b) = pair(edit rng)
      columns[a].matching(columns[b]).count()
    }
    :addition => {
      (a, b) = pair(edit rng)
      distinct = 1 << max(widths[a], widths[b])
      sums = match rng.below(3) {
        0 => columns[a].saturating_add(columns[b])
        1 => columns[a].saturating_add(columns[b], cap: distinct / 2)
        else => columns[a].saturating_add(columns[b], cap: distinct + distinct / 2)
      }

      sums.total() + sums.width()
    }
    :listing => {
      var total = 0
      for position in select(columns, edit rng).positions() {
        total += position ^ (columns[target].get(position) else panic("it's in the table"))
      }

      total
    }
    :setting => {
      edit column = columns[target]
      for _ in 0..min(2000 + rng.below(6000), column.size) {
        column.set(rng.below(column.size), rng.below(1 << widths[target]))
      }

      column.width()
    }
  }
}

fn run(size: Size, request_count: Size) {
  var rng = random.new(1)
  started = Clock.monotonic()
  var columns = load(size, edit rng)
  Log.line("load: {(Clock.monotonic() - started).ms()} ms")

  mix = Request.all.flat_map(request => List.filled(request.percent, request))
  var spent = List.filled(Request.all.size, 0s), checksum = i128(0)
  for _ in 0..request_count {
    request = mix[rng.below(mix.size)]
    start = Clock.monotonic()
    checksum = (checksum * 31 + answer(request, edit columns, edit rng)) % 1_000_000_000_000_037
    spent[Int(request)] += Clock.monotonic() - start
  }

  for request in Request.all { Log.line("{request}: {spent[Int(request)].ms()} ms") }
  Log.line("in all: {(Clock.monotonic() - started).ms()} ms")
  Console.print("{checksum}, from {columns.sum(column => column.byte_size())} bytes")
}

fn main() -> u8 {
  match Env.args().map(argument => argument.to_int()) {
    [] => run(10_000_000, 6000)
    [some(size), some(requests)] if size > 0 and requests >= 0 => run(size, requests)
    else => {
      Log.line("usage: table [ROWS REQUESTS]")
      return 2
    }
  }

  0
}
