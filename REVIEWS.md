# Reviews

## 2027-01-08
Everything was tried from a program that imports the package. No call gave a wrong answer or
panicked in about 400,000 random series of calls, checked against plain lists. They covered every
width, with and without AVX-512, and 2,000 were at the edges of segments. Tasks, nested parallel
loops, calls stopped by a CPU limit and loading 100 million values also worked. Only x86-64 was run.

Found and fixed:
- A true claim about `saturating_add`'s sums failed in an importer, at a loop inside the package.
- `must not panic` refused `get`, `count`, `has` and `Selection.of`, which are proved not to panic.
- An importer's proofs couldn't use the law of `==` on selections.
- README.md misdescribed `byte_size()`, and understated the cost of mixed widths.

For the owner to decide, beside the questions in NOTES.md:
- **Is it worth proving that the other calls never panic?** With `must not panic` on the package,
  42 guards stay unproved, though no input was found that fails one. Until they're proved, a program
  can't have that line on code that fills, scans, adds or totals an array.

## 2027-01-08, after the reports and `set_at`
No bug was found. Everything was tried from programs that import the package:
- 300,000 random series of changes, checked against plain lists after each step, and 500 more of up
  to 1.2 million values, mostly at the edges of segments. They covered `set_at` and every report, at
  every width, with and without AVX-512, and on one, three and four cores. The data had many ties,
  sorted runs and lone outliers, and ranks, shares and N went up to the largest Int.
- Reports on ten million skewed, sorted or equal values. No rank or top N took over 0.15 s, and no
  breakdown over 1.3 s.
- `set_at`, ranks, top N and a breakdown on 4.6 billion rows, with positions past 2^32.
- Tasks and parallel loops that share an array, and calls stopped by a limit on CPU or memory.
- The README's examples, an importer's own claim about `set_at`, and slow/relying.sh.

Only native x86-64 was run, and not JavaScript or WebAssembly.

For the owner to decide, beside the questions above and in NOTES.md:
- **Should `saturating_add` need a `cap`?** Without one, its sums depend on what an array once held.
  Adding [20, 30] to itself gives [31, 31]. Set the 30 to 1,000 and back, and the same call on the
  same values gives [40, 60]. README.md warns of this, but the call doesn't. It also means that the
  question in NOTES.md, on widening for an empty selection, can change later sums.
- **Is a breakdown's scratch memory acceptable when there are few keys?** README.md says that its
  memory depends on how many keys it finds, and not on how large they are, which isn't quite so. On
  ten million rows and four cores, the two keys 0 and 1 take under 1 MB, 0 and 262,000 take 53 MB,
  and 0 and 2^50 take 35 MB. That was at most 13 MB for each core, so it only matters under a tight
  limit on memory.

## 2027-01-08, on how programs build with the package
One bug was found, which stops a release. No call gave a wrong answer.

**Bug: `must not panic` refuses `get` in a program that stores a value anywhere.** Add the package
to a new `tool empty` project, with these two files, and run `stet release`:

```stet
// src/careful.stet
must not panic
import local/guardbits { PackedInts }
pub fn first(a: PackedInts) -> Int? { a.get(0) }
```
```stet
// src/main.stet
import local/guardbits { PackedInts }
import ./careful
fn main() { Console.print("{careful.first(PackedInts.of([8])) else -1}") }
```

- The right answer is a release that prints 8. README.md says that `get` is proved never to panic,
  "so you can call those under `must not panic`", and the array is filled outside that module.
- The release fails, with or without `--thorough`: "`get` may panic", at "an unproved guard" in
  guardbits.stet:89. `stet prove --thorough` says NOT READY, and `stet run` prints 8.
- It passes with `PackedInts.new()` in place of `of([8])`, and fails again after one `push`.
- The careful.stet of test/never_panics.sh fails at `get` too, once `main` fills an array, which
  that script's doesn't. Its other calls pass. But in that program, adding
  `Selection.of(a.size, []).complement().union(Selection.of(a.size, []))` is refused at `union`'s
  `require`, though it passes in one that stores nothing.

Also tried, with nothing wrong:
- 95,000 random trials of the calls against plain lists, and 100 at the edges of segments, shared
  among a release, `--dev`, `--min` and `--no-avx512` builds. Another 1,000 ran under valgrind.
- The same checks through a Python library, on eight threads with small stacks, and reports after a
  fork. In a server, with eight callers at once, a caller's mistake ended only its own request.
- Arrays in constants, records, lists, optionals and `Frozen`, `==` on those across widths, an array
  or a selection as its own argument, a package that imports this one, and attempts to forge either.
- Callers' mistakes in a release and a `--dev` build, and ten claims of an importer's own.
- Memory on 100 million values and on many small arrays, keys that are awkward to sort, and bench/'s
  main, reports and setting.

Only x86-64 was run. A RISC-V build compiles. JavaScript and WebAssembly are still untried.

For the owner to decide, beside the questions above and in NOTES.md:
- **Should the README's examples work under `must only panic explicitly`?** With that line on top,
  the first one can't be released, because the sizes aren't proved to match. Even
  `a.total_at(a.between(9, 17))` is refused once the program calls `of`, `push` or `saturating_add`,
  though it passes alone. Comparing the sizes by hand, with a `panic`, gets past it. README.md
  doesn't mention that line.
- **Should a top N of a few selected rows be quicker?** The top 3 of each of 5,000 zones, on ten
  million 40-bit values, take 57 s on four cores and 162 s on one. Listing each zone's positions and
  sorting them by `get` takes 5 s and 18 s. README.md warns that wide lanes can lose to a plain
  list, but not that a top N of just two rows still takes 7 ms.
- **Should `==` stop at the first difference?** Two arrays of ten million 40-bit values that differ
  at position 0 take 4.6 ms to compare.
- **Should an importer be able to export a breakdown?** An `export fn` that returns
  `List<KeySummary>` is refused for Python: the type "isn't pub, or is in a private module".
  Copying its fields into tuples works.
