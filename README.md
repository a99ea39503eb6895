# levels
A Stet package that merges histograms of sound levels. Each noise monitor reports the seconds that it spent at each level, with its own range and bucket width. As long as the widths differ by powers of two, `merge` combines the reports exactly, at the finest resolution that fits your limit. You can then ask for percentiles and for the time above a threshold, and get honest bounds.

Add it to your project with `stet add DIR festival/levels`, where DIR is this folder.

```stet
import festival/levels { Histogram, merge }

fn main() {
  // Levels are whole numbers in a unit that you choose. These are decibels.
  stage = Histogram(start: 90, width: 2, counts: [u16(300), 900, 1500, 700, 200])
  gate = Histogram(start: 80, width: 4, counts: [u8(40), 250, 120, 10])

  site = merge([stage, gate], limit: 8)
  Console.print("from {site.start()} by {site.width()}: {site.counts()}")

  loud = site.seconds_at_or_above(98)
  Console.print("{loud.at_least} to {loud.at_most} s at 98 dB or more")

  if site.percentile(50) is some(median) {
    Console.print("the median is {median.at_least} to {median.below} dB")
  }
}
```
```text
from 80 by 4: [40, 250, 420, 2410, 900]
0 to 900 s at 98 dB or more
the median is 92 to 96 dB
```

demo/main.stet is a longer example, which draws a chart. Build it with `stet build demo/main.stet -o tmp/demo`.

## Calls
| Call | What it does |
|-|-|
| `Histogram(start, width, counts)` | Makes a report from u8, u16, u32 or u64 counts. Bucket `i` runs from `start + i * width` up to, but not including, the next. Empty buckets at either end are dropped. |
| `merge(reports, limit, origin = 0)` | Combines reports into at most `limit` buckets. The width is the widest report's, doubled as few times as it takes. The result can be merged again. |
| `total.add(report, limit, origin = 0)` | Merges a report into a running total, in place. It gives what `merge([total, report], …)` would, a little faster. If it fails, the total is unchanged. |
| `seconds_at_or_above(threshold)` | Returns `at_least` and `at_most`. They're equal if the threshold is on an edge, and otherwise differ by the seconds of the bucket that it's in. |
| `percentile(percent)` | Returns the edges of the bucket that holds the nearest-rank percentile, or none if there are no seconds. It takes up to six decimal places. The L10 of acoustics is `percentile(90)`. |
| `start()`, `width()`, `size()`, `counts()`, `total_seconds()` | Read the buckets. Save `start()`, `width()` and `counts()` to make the same histogram later. |
| `counter_bits()` | Returns the smallest of 8, 16, 32 and 64 bits that holds every count. Counts are stored in that many, or in fewer if they're packed. |
| `Histogram.empty()` | Has no seconds, and so no effect on a merge. A running total can start from it. |

- **Edges line up with `origin`.** Each report has to start a whole number of its own buckets away from it. If a monitor's 4 dB buckets start at 30 dB, pass `origin: 30`. Keep the same origin and limit when you merge in stages, and the result won't depend on the order or the grouping.
- **A merge fails and doesn't guess** if two widths don't differ by a power of two, a report doesn't line up, the total passes 64 bits, or no grid fits. The origin stays an edge, so a limit of 1 can't hold levels on both sides of it.
- **A report is refused** if its width is less than 1, its total passes 64 bits, or it has seconds in a bucket that reaches past ±10^18. A merged histogram has to stay in that range too.
- **The limit is your memory budget.** Empty buckets between reports are stored, so with a huge limit, one stray report far from the rest makes a huge result.

## Speed
Shuffles shift a report into line and split odd lanes from even ones for a fold, and counters are widened just before a sum would overflow. Reports of the same width are added up first, so that their sum is folded once.

- **A short report takes 72 bytes and no allocation.** That's one with up to 254 seconds, in up to 64 buckets, or 128 with counts up to 15, or 256 with counts up to 3. Its start has to be within ±8,388,607 and its width under 65,536. Any other report also has a list of counters.
- **A running total only takes a full merge when its grid changes,** as long as it's given reports of up to 254 seconds and 256 buckets, and its buckets are at most 64 times as wide as theirs.
- **A merge of more than 8,192 reports uses every core,** if its limit is at most 4,096. `STET_CORES=1` keeps it to one.

These times are from four cores of an AMD EPYC with AVX-512. bench/festival.stet runs a three-day festival of 864,000 reports, at limits from 32 to 1,024, and peaks at 75 MB.

| Part of the festival | Time |
|-|-:|
| Making each report, keeping it, and adding it to its monitor's total | 38 ms |
| Merging minutes, hours and days, and asking about each | 8 ms |
| Merging all the reports in one call | 6 ms |
| All of it | 53 ms |
| All of it, with `merge` in place of `add` | 61 ms |
| All of it, on one core | 59 ms |
| All of it, with only AVX2 | 73 ms |

bench/main.stet times other merges. The scalar loop adds each count to a 64-bit bucket on one core, and is told which buckets to use.

| Merge | Buckets in | Buckets out | Time | Against the scalar loop |
|-|-:|-:|-:|-:|
| 2 tiny reports | 6 | 6 | 49 ns | 0.26x |
| 2 long reports | 922 | 48 | 0.31 µs | 2.5x |
| 200 short reports | 20,000 | 63 | 1.5 µs | 10x |
| 1,000 reports | 280,000 | 40 | 25 µs | 10x |
| 1,000,000 reports | 280,000,000 | 41 | 17 ms | 18x |
| 8 very long reports | 14,000,000 | 730,000 | 2.3 ms | 3.9x |
| 100,000 reports that are far apart | 28,000,000 | 64 | 0.9 ms | 24x |

With 1,000 buckets, making a histogram takes about 110 ns, and either query about 45 ns.

## What's proved
- A merged histogram never has more buckets than the limit, and nor does a total that's been added to.
- If `add` fails, the total is unchanged.
- Given the reports' range of levels and their widest width, the chosen buckets cover that range and line up with the origin, and no finer doubling of that width would fit. If any would fit, one is found. Working out that range and width from the reports is only tested. So are two shortcuts: keeping a running total's grid when a report fits in it, and merging thousands of reports in chunks.
- For a threshold, the buckets picked for the lower count are exactly those wholly at or above it, and those for the upper count are exactly those that reach it. Adding up their seconds is only tested.
- A percentile's rank is the fewest seconds, and at least one, that make up that share of the total. Finding that second's bucket is only tested.

**Checked on every merge:** the result's buckets add up to the reports' total. When a short report goes straight into a running total, only the counts that are added are checked, against the report's total. Indexes that aren't proved safe are checked as the code runs too.

**Only tested:** all of the vector code and the packing, and so that each second lands in the right bucket, that order and grouping don't matter, that `add` agrees with `merge`, and that counters neither overflow nor grow without need. The tests compare generated merges with a plain version (tests/model.tests), try every shift, lane and counter size (counters.tests, packed.tests and batch.tests), and check both kinds of bounds against the raw readings. Which reports are refused is also only tested.
