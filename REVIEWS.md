# Reviews

## 2027-01-08
Everything was tried from a program that imports the package. No call gave a wrong answer or
panicked in about 400,000 random series of calls, checked against plain lists. They covered every
width, with and without AVX-512, and 2,000 were at the edges of segments. Tasks, nested parallel
loops, calls stopped by a CPU limit and loading 100 million values also worked. Only x86-64 was run.

Found and fixed:
- A true claim about `saturating_add`'s sums failed in an importer, at a loop inside the package.
- `must not panic` refused `get`, `count`, `has` and `Selection.of`, which are proved not to panic.
- An importer's proofs couldn't use the law of `==` on selections.
- README.md misdescribed `byte_size()`, and understated the cost of mixed widths.

For the owner to decide, beside the questions in NOTES.md:
- **Is it worth proving that the other calls never panic?** With `must not panic` on the package,
  42 guards stay unproved, though no input was found that fails one. Until they're proved, a program
  can't have that line on code that fills, scans, adds or totals an array.
