# guardbits

guardbits is a Stet package for programs that keep millions of small integers, such as a table's
hours, zones or fares, and need to filter, total and report on them quickly in little memory.

It packs the values many to a word, and works on them without unpacking them. Each value has a *lane*
of bits, with a guard bit above it that catches carries and borrows, so one subtraction compares a
whole word. Five-bit values go ten to a word. The answers are [proved](#whats-proved) to be those
that a plain list would give.

An array holds any Int from 0 up. It picks its lane width from the data, and repacks when a new
value outgrows it.

The package has only been run on x86-64.

## Using it

Add it to your project, where DIR is this folder:

    stet add DIR local/guardbits

Then pack each column into a `PackedInts`. Testing one gives a selection of its positions, which you
can use on any other. To try that, save this as src/main.stet, and run `stet run`:

```stet
import local/guardbits { PackedInts }

fn main() {
  var hours = PackedInts.of([8, 23, 9, 17])
  cents = PackedInts.of([250, 9000, 1200, 75])

  daytime = hours.between(9, 17)
  Console.print("{daytime.positions()}")  // [2, 3]
  Console.print("{cents.total_at(daytime)}")  // 1275

  later = hours.saturating_add(PackedInts.of([2, 2, 0, 9]), cap: 23)
  Console.print("{later.to_list()}")  // [10, 23, 9, 23]
  Console.print("{later.matching(hours).count()}")  // 2

  hours.push(100)  // This needs more than the five bits that the lanes had.
  Console.print("{hours.width()}")  // 7
}
```

demo/main.stet is a longer example, on a million rows. Run it with `stet run demo/main.stet`.

| PackedInts | What it does |
|-|-|
| `new()`, `of(values)` | Makes an empty array, or packs a list. |
| `size`, `width()`, `byte_size()` | The number of values, the bits in a lane, and roughly the packed words' bytes. |
| `get(position)`, `to_list()` | Reads values back. `get` returns none outside the array. |
| `set(position, value)`, `push(value)`, `extend(values)` | Stores values, and widens the lanes if one doesn't fit. |
| `set_at(selection, value)` | Sets every selected position to one value, in place. |
| `between(low, high)` | Selects the values in a range, including both ends. A bound can be any Int. |
| `equal_to(n)`, `below(n)`, `at_most(n)`, `at_least(n)`, `above(n)` | Selects the values that compare so with `n`. |
| `matching(other)` | Selects the positions at which two arrays have the same value. |
| `a == b` | Says whether two arrays have the same values, whatever their widths. |
| `saturating_add(other, cap)` | Returns an array of the sums, each stopped at `cap`. |
| `total()`, `total_at(selection)` | Adds up all the values, or the selected ones, exactly, as an i128. |

A `Selection` is a set of positions, at one bit each, and works with any array of its `size`. It has
`count()`, `has(position)`, `positions()`, `intersection(other)`, `union(other)` and
`complement()`. `Selection.of(size, positions)` makes one by hand.

- **Give `cap` if your data has a real limit.** Without it, sums stop at the most that the wider
  array's lanes hold, such as 31 for five bits, so arrays that are `==` but differ in width can give
  different sums. The result has the wider array's width, and one bit more if a higher cap lets a
  sum outgrow that.
- **Lanes never narrow.** `PackedInts.of(packed.to_list())` makes the narrowest copy.
- **Two arrays may differ in width.** The narrower one is widened as it's read, without a copy. On
  millions of values that takes up to three times as long, or five without AVX-512. On ten thousand
  it adds a few microseconds, which can be over ten times as long.
- **`byte_size()` is only a guide for a small array.** It's the bytes of the fewest words that could
  hold the values, rounded up to a multiple of `64 * (width() + 1)`. A small array's words take up to
  twice that.
- **Storing a negative value fails** with `NegativeValue`.
- **A caller's mistake panics.** That's combining arrays or selections of different sizes, setting or
  selecting a position outside the array, giving a negative cap or N, or giving a share whose `whole`
  is below 1 or whose `part` isn't from 0 to `whole`. It panics even if nothing is selected.
- **Large arrays use all the cores.** Those are arrays of over 262,144 values. The answers are the
  same on any number of cores, which `STET_CORES` limits. Inside a server's request, Stet uses one.

## Setting a selection

`set_at` gives many rows the same value, and works on the packed words.

```stet
import local/guardbits { PackedInts }

fn main() {
  var fares = PackedInts.of([40, 7, 25, 7, 90, 25, 25, 3])
  zones = PackedInts.of([2, 9, 2, 0, 9, 9, 2, 5])

  fares.set_at(fares.above(30), 30)
  Console.print("{fares.to_list()}")  // [30, 7, 25, 7, 30, 25, 25, 3]

  fares.set_at(zones.equal_to(9), 0)
  Console.print("{fares.to_list()}")  // [30, 0, 25, 7, 0, 0, 25, 3]
}
```

The selection can come from any array of the same size, or be made by hand, and is left as it was.
The lanes widen if the value doesn't fit, as they do for `set`. If nothing is selected, nothing is
stored, so they don't. A negative value is refused whatever is selected, and a selection of another
size panics whatever the value.

## Reports

Each report takes a selection as its last argument, `within`. Without one, it covers the whole array.

```stet
import local/guardbits { PackedInts }

fn main() {
  fares = PackedInts.of([40, 7, 25, 7, 90, 25, 25, 3])
  zones = PackedInts.of([2, 9, 2, 0, 9, 9, 2, 5])
  usual = fares.between(5, 50)

  if fares.percentile(50, 100, within: usual) is some(median) {
    Console.print("{median}")  // 25
  }

  Console.print("{fares.top(3, within: usual).positions()}")  // [0, 2, 5]

  totals = fares.breakdown(zones, within: usual).map(zone => (zone.key, zone.total))
  Console.print("{totals}")  // [(0, 7), (2, 90), (9, 32)]
}
```

| PackedInts | What it gives |
|-|-|
| `least()`, `greatest()` | The least or the greatest selected value. |
| `value_at_rank(rank)` | The selected value at that index of their rising order, counting from 0, with repeats. |
| `percentile(part, whole)` | The least selected value for which at least that share of them are no greater. The share is exact, and nothing is averaged. |
| `top(n)`, `bottom(n)` | A selection of the N greatest or least selected values, or of them all if there are fewer. In both, earlier positions win a tie. |
| `breakdown(keys)` | A `KeySummary` for each key at a selected position, in rising order of key. It has the `key`, and its selected values' `count`, `total` (an i128), `least` and `greatest`. |

`least`, `greatest` and `percentile` return none if nothing is selected, and `value_at_rank` does for
a rank outside the selected values. `keys` is an array of the same size, and of any width.

Your own `export fn` can return a breakdown to another language, such as Python, just as it is. To
pass an array or a selection, keep it in a private field of your own type.

## What's proved

These are proved of the code that you run, for every size, every width or pair of widths, and all
values. They say what a call does if it returns, and not that it will.
- **You get back what you stored.** After `of`, `set`, `push` or `extend`, `get` and `to_list` give
  just what a plain list would, however often the array has been repacked.
- **Setting a selection changes just its positions.** After `set_at`, each of them holds the new
  value, every other holds what it held before, and the size is the same. An empty selection changes
  nothing, not even the width.
- **A comparison selects exactly the positions that pass it.** That covers `between`, the five
  comparisons with one number, and `matching`. Two arrays are `==` just when their values are.
- **A selection is a set of the array's positions.** `has`, `count()` and `positions()` agree, and
  the positions are in rising order. `Selection.of`, `intersection`, `union` and `complement` work
  as they do for sets. Two selections are `==` just when they have the same `size` and positions.
- **Each sum is the lesser of the true sum and the cap,** and **each total is exact.**
- **No carry or borrow reaches a neighbor.** Every array's guard bits are clear, however it was made.
- **Unused lanes never show.** They hold 0 in every array, and no selection has a bit for one.
- **Lanes widen only when a new value or a sum doesn't fit,** and only as far as it needs.
- **Storing fails exactly when a value is negative,** and then changes nothing. For a list, the
  failure names the first one.
- **The least, the greatest and the value at a rank are what sorting the selected values gives,**
  and are none just when there's no such value.
- **A percentile is the least selected value for which at least that share of them are no greater.**
  It's none just when nothing is selected.
- **A top or bottom N has exactly N of the selected positions,** or all of them if there are fewer.
  None that's left out has a greater value (or a lesser, for `bottom`) than one that's kept, and
  earlier positions win a tie.
- **A breakdown has each selected key once, in rising order, and no other.** Each entry's count,
  total, least and greatest are those of that key's selected values, and the counts and totals add
  up to the selection's own.

It's also proved that `get` never panics, and that only a caller's mistake can make `Selection.of`,
`has`, `count`, `intersection`, `union` or `complement` panic.

The claims are at the top of each call, in guardbits.stet, reports.stet and core/selection.stet. The
proofs assume the claims of Stet's standard library, that memory and time don't run out, and that a
parallel loop gives a plain loop's result.

## What's only tested, or checked at run time

- **That storing, comparing, adding, totaling, listing and reporting never panic or hang** is only
  tested. Some of their indexes and sums are checked at run time, so a slip could stop a call, though
  it couldn't give a wrong answer. They're tested against plain lists at every width, through
  generated series of changes, across the edges of segments, and on ten million values on several
  cores. Matching and adding two arrays are tested for every pair of widths.
- **A caller's mistakes** are checked on every call, and tests show that each one panics.
- **`byte_size()`** and the wording of a failure are only tested.
- **A small top N's time beside its median's,** and **a breakdown's limit on memory,** are only
  tested, on ten million rows.
- **That a program which imports the package can be released,** as the next section says, is only
  tested, on sample programs.
- **Other speeds and memory** are only measured, by bench/ and by hand.

## Using the proofs in your program

- **Under `must not panic`,** you can make the calls that are proved above not to panic. You can't
  store, compare, add, total, list or report on values there, but the rest of your program can.
- **Under `must only panic explicitly`,** you can make any call, and the examples above are released
  as they are. Your program has to prove that it makes no caller's mistake, which the claims do for
  sizes that it can see. A function that's given two arrays has to `require a.size == b.size`.
- **Your own claims** can rely on the package's. To prove two selections equal, write
  `proof a.equality(b)`.

Your program only proves the package's claims again if it relies on them, in its own claims or by
either `must` line. That takes one or two minutes on four cores, the first time.

## Speed and memory

Ten million five-bit values take 8 MB packed, and 80 MB as a `List<Int>`. On one core of an x86-64
server with AVX-512, comparing, adding and totaling them is over ten times as fast as a loop over the
list. [bench/README.md](bench/README.md) has all the measurements, and says how to repeat them.

Packing doesn't always win:
- **The gain shrinks as lanes widen.** From 32 bits on, a word holds only one value.
- **On wide lanes, a rank, a percentile or a top N can lose to a plain list.** Each scans the packed
  values several times, with a few bits of scratch memory for each position. On one core, the top 100
  of five million 40-bit values take 92 ms, and a heap over a list takes 12 ms.
- **Sorting a small selection by hand can beat `top`.** For 2,003 of ten million rows, it's about
  twice as fast.
- **A breakdown can lose to a plain table or Map.** With 5,000 keys that are far apart, it takes three
  times as long on one core.
- **On wide lanes, `set_at` can lose to calling `set` for each position.** It rewrites a block of up
  to 1,024 values at a time, and skips most of those that have nothing selected. So it's the slower
  for a selection with about one position in each block.

With up to one row in 1,000 selected, a top or bottom N takes no more than about twice what the
median does, however the values are spread. In a larger selection it can take several times as long,
if more rows than that are tied for the last place.

A breakdown's memory depends on how many keys it finds, how far apart they are and how many cores it
uses. On ten million rows, the limit is **25 MB for each core, plus 600 bytes for each key on each
core.** That second part is never more than 1 GB in all. On a hundred million rows, with up to
260,000 keys, allow half as much again.

## Changing the package

The rest of this page is for whoever works on the package itself. NOTES.md has the rules that a change
has to keep.

### The code

An array is cut into *segments* of 262,144 values, and a selection has a *bitmap* for each. In core/,
a *row* is sixteen words, and not a table's row, which is a *position*. Start with core/word.stet and
core/storage.stet, which also explains *groups* and *blocks*.

| Where | What it does |
|-|-|
| guardbits.stet, reports.stet, core/selection.stet | They declare the public calls, with their claims. |
| core/word, storage, segments | They do one word's arithmetic, place each value, and share work among the cores. |
| core/bitmap, core/bitmap/ | They hold one segment's selected positions, and go through them. |
| core/scan, gather | They test lanes, and gather the answers into a bitmap. |
| core/masking | It turns a bitmap back into masks for lanes. |
| core/total, run, extreme, overwrite | They total the selected lanes, find the least or greatest, or set them. |
| core/widen, reader, pair, add | They repack an array, or line two up to match or add them. |
| core/ranking, top, split | They search for a rank, and for a top or bottom N. |
| core/breakdown, grouping, summary | They summarize values by key. |
| core/proofs/ | It has the lemmas. proofs/found/ is Stet's own record of long searches, which you commit. |
| proved.stet | It states most of the claims again, with only a user's calls. |

### The checks

Every change has to pass the *gate*, which is `stet prove --thorough` and then
`stet test --thorough --scripts`. There's a test/ beside tests/ because Stet only runs scripts from a
folder of that name.

| Where | What it holds | When it runs |
|-|-|-|
| tests/ | Tests of the public calls, mostly against plain lists. Their inputs are in samples.tests. A few more tests lie beside their code, in core/ and demo/. | In `stet test`. |
| test/ | Scripts that need a built program, for ten million values, several cores, time and memory, or that make a program which imports the package. Their helpers are in test/support/. | In `stet test --scripts`. |
| slow/ | Scripts that try every call and claim from an importing program. Each can take over a minute with an empty cache. | By hand. |
| bench/ | Programs that measure speed, and check nothing. | By hand, before and after you change a hot loop. |

Run slow/ after you change a claim, a `require`, a proof step, a public call or one of this page's
examples, and after `stet prove --prune`:

    for script in slow/*.sh; do sh "$script" || break; done

### What importers' proofs need

An importer that relies on the claims proves them again, without the saved proofs and with less taken
for granted. So a change can pass `stet prove` here and still stop their release. Keep to these rules:

- **Put no `proved require` on a `pub fn`, even in core/.** Every importer's release would then prove
  the whole package again. That's why `selection.of_bitmaps` checks its sizes at run time.
  test/importing.sh catches this.
- **Let a `proved require` call only spec functions, however indirectly.** Its proof would otherwise
  assume that the ordinary code returns, and neither `must` line accepts such a proof. That's why
  `extend_segment` doesn't call `Layout.largest`, and `is_clean` doesn't call `Layout.ones`.
  test/must_lines.sh catches this.
- **Keep the proof steps that only an importer needs.** Those in `Selection.count` show
  `must not panic` that a sum can't overflow, and the one in `Pair.has_carry` serves claims about
  sums. Each has a comment, which stops `stet prove --prune` from removing it. test/must_lines.sh and
  test/relying.sh catch their loss.
- **Make a lemma a method of a public type if importers should call it,** as `Selection.equality` is.
  They can't import the modules in core/.
