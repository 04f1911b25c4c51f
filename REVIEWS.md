# Reviews

## 2027-01-08
Everything was tried from a program that imports the package. No call gave a wrong answer or
panicked in about 400,000 random series of calls, checked against plain lists. They covered every
width, with and without AVX-512, and 2,000 were at the edges of segments. Tasks, nested parallel
loops, calls stopped by a CPU limit and loading 100 million values also worked. Only x86-64 was run.

Found and fixed:
- A true claim about `saturating_add`'s sums failed in an importer, at a loop inside the package.
- `must not panic` refused `get`, `count`, `has` and `Selection.of`, which are proved not to panic.
- An importer's proofs couldn't use the law of `==` on selections.
- README.md misdescribed `byte_size()`, and understated the cost of mixed widths.

For the owner to decide, beside the questions in NOTES.md:
- **Is it worth proving that the other calls never panic?** With `must not panic` on the package,
  42 guards stay unproved, though no input was found that fails one. Until they're proved, a program
  can't have that line on code that fills, scans, adds or totals an array.

## 2027-01-08, after the reports and `set_at`
No bug was found. Everything was tried from programs that import the package:
- 300,000 random series of changes, checked against plain lists after each step, and 500 more of up
  to 1.2 million values, mostly at the edges of segments. They covered `set_at` and every report, at
  every width, with and without AVX-512, and on one, three and four cores. The data had many ties,
  sorted runs and lone outliers, and ranks, shares and N went up to the largest Int.
- Reports on ten million skewed, sorted or equal values. No rank or top N took over 0.15 s, and no
  breakdown over 1.3 s.
- `set_at`, ranks, top N and a breakdown on 4.6 billion rows, with positions past 2^32.
- Tasks and parallel loops that share an array, and calls stopped by a limit on CPU or memory.
- The README's examples, an importer's own claim about `set_at`, and slow/relying.sh.

Only native x86-64 was run, and not JavaScript or WebAssembly.

For the owner to decide, beside the questions above and in NOTES.md:
- **Should `saturating_add` need a `cap`?** Without one, its sums depend on what an array once held.
  Adding [20, 30] to itself gives [31, 31]. Set the 30 to 1,000 and back, and the same call on the
  same values gives [40, 60]. README.md warns of this, but the call doesn't. It also means that the
  question in NOTES.md, on widening for an empty selection, can change later sums.
- **Is a breakdown's scratch memory acceptable when there are few keys?** README.md says that its
  memory depends on how many keys it finds, and not on how large they are, which isn't quite so. On
  ten million rows and four cores, the two keys 0 and 1 take under 1 MB, 0 and 262,000 take 53 MB,
  and 0 and 2^50 take 35 MB. That was at most 13 MB for each core, so it only matters under a tight
  limit on memory.
