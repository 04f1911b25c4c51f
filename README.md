# guardbits

A Stet package that packs small integers many to a word, and compares, adds and totals them
without unpacking them. SPEC.md says what it's to do.
