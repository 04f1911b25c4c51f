# Measurements

These were made on an x86-64 server with AVX-512. The limits that users can rely on are in the
package's [README.md](../README.md#speed-and-memory). To repeat a measurement, build its program from
the package's top, and set `STET_CORES=1` to use one core:

    stet build bench/main.stet -o tmp/bench && tmp/bench

## Comparing, adding and totaling

bench/main.stet times ten million five-bit values, which take 8 MB packed and 80 MB as a `List<Int>`.

| | A loop over a `List<Int>` | Packed, on one core | On four cores |
|-|-:|-:|-:|
| Count the values in a range | 6.2 ms | 0.36 ms | 0.12 ms |
| Count the equal pairs in two arrays | 9.4 ms | 0.65 ms | 0.22 ms |
| Select from one array, and total another | 10 ms | 0.74 ms | 0.27 ms |
| Add two arrays | 23 ms | 1.0 ms | 0.36 ms |

Packing them takes 15 ms, or 80 ms by `push`, and widening them takes 0.6 ms.

bench/table.stet loads ten million rows into six columns, which take 50 MB, and makes 6,000 mixed
requests. That takes about 3.8 s on four cores and 13 s on one, mostly in waiting for memory.

## Reports

bench/reports.stet times the reports on a random half of ten million rows. The plain loops are given
the selected positions as a list. These are medians of three runs, on a machine whose times vary by
about half.

| | Over a `List<Int>` | Packed, on one core | On four cores |
|-|-:|-:|-:|
| The least, of five-bit values | 14 ms | 0.37 ms | 0.13 ms |
| The median (plain: `select_nth`) | 56 ms | 2.5 ms | 1.0 ms |
| The top 100 (plain: a heap) | 13 ms | 4.4 ms | 1.7 ms |
| The least, of 40-bit values | 13 ms | 10 ms | 2.5 ms |
| Their median | 45 ms | 70 ms | 19 ms |
| Their top 100 | 12 ms | 92 ms | 23 ms |
| A breakdown by the keys 0 to 4,999 (plain: a table) | 23 ms | 27 ms | 12 ms |
| By 5,000 keys that are far apart (plain: a Map) | 41 ms | 120 ms | 47 ms |
| By keys that all differ (plain: a Map) | 1,200 ms | 520 ms | 400 ms |

bench/zones.stet times a small selection of ten million 40-bit values, as medians of three runs. A
bottom N takes about as long as a top N.

| | On one core | On four cores |
|-|-:|-:|
| The top 1 of two rows | 0.52 ms | 0.17 ms |
| Their median | 0.65 ms | 0.48 ms |
| The top 3 of 2,003 rows | 1.6 ms | 0.39 ms |
| Their median | 5.3 ms | 2.3 ms |
| Listing and sorting them by hand | 0.73 ms | 0.24 ms |
| The top 3 of 20,000 rows | 5.4 ms | 1.3 ms |
| Their median | 5.3 ms | 2.2 ms |

## A breakdown's memory

These are measured peaks for a breakdown of all of ten million rows.

| Keys | On one core | On four cores |
|-|-:|-:|
| 0 and 1 | 1.2 MB | 1.4 MB |
| 0 and 262,000 | 14 MB | 57 MB |
| 0 and 2^50 | 10 MB | 37 MB |
| 5,000 that are far apart | 13 MB | 43 MB |
| 0 to 262,143 | 130 MB | 250 MB |
| All different, where half the memory is the answer | 970 MB | 970 MB |

## Setting a selection

bench/setting.stet times `set_at` on ten million rows, beside listing the selected positions and
calling `set` for each. These are medians of three runs too.

| | Setting each, on four cores | `set_at`, on one core | On four cores |
|-|-:|-:|-:|
| A random half of five-bit values | 45 ms | 0.35 ms | 0.16 ms |
| The same, to a value that needs six bits | | 2.1 ms | 1.1 ms |
| One in 1,000 of them | 0.46 ms | 0.39 ms | 0.13 ms |
| A random half of 40-bit values | 64 ms | 9.0 ms | 4.4 ms |
| One in 1,000 of them | 0.76 ms | 6.1 ms | 4.2 ms |
| One in 100,000 of them | 0.24 ms | 0.21 ms | 0.09 ms |
