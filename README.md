# levels
A Stet package that merges histograms of sound levels. Each noise monitor reports the seconds that it spent at each level, with its own range and bucket width. As long as the widths differ by powers of two, `merge` combines the reports exactly, at the finest resolution that fits your limit. You can then ask for percentiles, the time above a threshold and the average level (Leq), and get honest bounds. `allowance` says how loud the rest of a period may be, and `in_bands` regroups a histogram into bands of a width that you choose.

Add it to your project with `stet add DIR festival/levels`, where DIR is this folder. Your first `stet prove` or `stet release` proves the package's claims that your program needs, which can take a minute or two.

```stet
import festival/levels { Histogram, merge }

fn main() {
  // Levels are whole numbers in a unit that you choose. These are decibels.
  stage = Histogram(start: 90, width: 2, counts: [u16(300), 900, 1500, 700, 200])
  gate = Histogram(start: 80, width: 4, counts: [u8(40), 250, 120, 10])

  site = merge([stage, gate], limit: 8)
  Console.print("from {site.start()} by {site.width()}: {site.counts()}")

  loud = site.seconds_at_or_above(98)
  Console.print("{loud.at_least} to {loud.at_most} s at 98 dB or more")

  if site.percentile(50) is some(median) {
    Console.print("the median is {median.at_least} to {median.below} dB")
  }
}
```
```text
from 80 by 4: [40, 250, 420, 2410, 900]
0 to 900 s at 98 dB or more
the median is 92 to 96 dB
```

demo/main.stet is a longer example, which draws a chart. Build it with `stet build demo/main.stet -o tmp/demo`.

## The average level, and what's left of a limit
A licence usually limits the Leq, which is the level whose energy is the mean of the seconds' energies. You say how many units of level make a decibel, and with u of them, a second at level x has the energy 10^(x / 10u).

```stet
import festival/levels { Histogram, allowance, leq }

fn main() {
  // Levels are in tenths of a decibel. These are the first 10 minutes, from two kinds of monitor.
  reports = [
    Histogram(start: 1000, width: 5, counts: [u16(300)]),
    Histogram(start: 950, width: 40, counts: [u16(200), 100]),
  ]

  if leq(reports, units_per_decibel: 10) is some(average) {
    Console.print("the Leq so far is at least {average.at_least}, and below {average.below}")
  }

  // The licence allows 100 dB over 15 minutes.
  match allowance(reports, units_per_decibel: 10, limit: 1000, period: 900) {
    :safe(level) => Console.print("the rest can be at {level}")
    :broken => Console.print("the limit is already broken")
    :no_promise => Console.print("no level is sure to keep to the limit")
  }
}
```
```text
the Leq so far is at least 986, and below 1007
the rest can be at 983
```

- **Pass the reports as they are.** Each second stays in its own report's bucket, so one coarse monitor doesn't blur the others, as it does in a merge. Any widths and starts will do, and there's no size limit or origin. Reports with no seconds have no effect.
- **An allowance's reports must cover each second so far exactly once.** It takes their total as the time that has passed, and can't tell if one is missing or repeated. A gap or an overlap can each give a "safe" level that breaks the limit.
  - **With a gap,** such as a lost report, it leaves out those seconds' sound, and thinks that they're still to come. Under the licence above, five minutes at 900 to 905 and five at 1035 to 1040 allow 957, but the first five alone give 1015.
  - **With an overlap,** such as two monitors that report the same minutes, it counts those seconds twice, and thinks that less time remains. The first five minutes, sent twice, give 1044 in place of 1015.
  - **To fill a gap,** put the missing seconds in one bucket that spans every level that they could have had. For five minutes anywhere from 30 dB up to 104 dB, add `Histogram(start: 300, width: 740, counts: [u16(300)])` to the reports, and the answer is 957 again. If they could have been loud enough to break the limit, no level is safe. Compare the reports' total with your own clock to see how many are missing.
- **The bounds** are the Leq with every second at its bucket's lower edge, rounded down, and at its upper edge, rounded up. If such a figure is within a thousandth of a unit of a whole number, its bound may be one unit wider. Neither is outside the edges of the buckets that have seconds.
- **`:safe(level)`** is the highest whole level within ±10^18 at which all the remaining seconds can be spent, with those so far at their upper edges. With no seconds so far, it's the limit.
- **`:broken`** means that even at their lower edges, the seconds so far have the energy of a whole period at the limit, or more.
- **`:no_promise`** is neither. Rounding may give it, or a lower safe level, as far as an error of a thousandth of a unit in the period's Leq would.
- **A list whose total passes 64 bits is refused** with `:too_many_seconds`. Otherwise `allowance` fails with `:no_seconds_remain` if the reports fill the period or overrun it.

## Bands of a chosen width
A merge only doubles the width. For any other, such as the 5 dB bands of a noise report, regroup the histogram.

```stet
import festival/levels { Histogram, merge }

fn main() {
  // Levels are in tenths of a decibel, so these are 0.5 dB buckets and 5 dB bands.
  fine = Histogram(start: 935, width: 5, counts: [u8(80), 90, 100, 110, 120])
  bands = fine.in_bands(50)
  Console.print("from {bands.start()} by {bands.width()}: {bands.counts()}")

  // Now it can be merged with a monitor that reports in 5 dB buckets.
  coarse = Histogram(start: 850, width: 50, counts: [u8(20), 40])
  site = merge([bands, coarse], limit: 8)
  Console.print("from {site.start()} by {site.width()}: {site.counts()}")
}
```
```text
from 900 by 50: [270, 230]
from 850 by 50: [20, 310, 230]
```

- **The bands' edges** are the origin and every whole number of band widths above and below it. Each bucket's seconds go to the band in which it starts, and one that starts on an edge is in the band above. Empty bands between others are kept, and there's no size limit. To merge the result, use the same origin.
- **It fails and doesn't guess if an edge is inside a bucket that has seconds,** since they could be on either side. The reason is `:splits_a_bucket(edge)`. That can't happen if the band width is a multiple of the histogram's, and the histogram lines up with the origin. Any other width or origin works as long as its edges only cut empty buckets.
- **It also fails** with `:too_narrow` if the band width is less than the histogram's own, and with `:level_out_of_range` if a band with seconds would reach past ±10^18.

## Calls
| Call | What it does |
|-|-|
| `Histogram(start, width, counts)` | Makes a report from u8, u16, u32 or u64 counts. Bucket `i` runs from `start + i * width` up to, but not including, the next. Empty buckets at either end are dropped. |
| `merge(reports, limit, origin = 0)` | Combines reports into at most `limit` buckets. The width is the widest report's, doubled as few times as it takes. The result can be merged again. |
| `total.add(report, limit, origin = 0)` | Merges a report into a running total, in place. It gives what `merge([total, report], …)` would, a little faster. If it fails, the total is unchanged. |
| `histogram.in_bands(width, origin = 0)` | Returns a new histogram whose buckets are bands of this width, in the histogram's own units. With no seconds, it's the empty histogram. |
| `seconds_at_or_above(threshold)` | Returns `at_least` and `at_most`. They're equal if the threshold is on an edge, and otherwise differ by the seconds of the bucket that it's in. |
| `percentile(percent)` | Returns the edges of the bucket that holds the nearest-rank percentile, or none if there are no seconds. It takes up to six decimal places. The L10 of acoustics is `percentile(90)`. |
| `histogram.leq(units_per_decibel)` | Returns `at_least` and `below` for the Leq, or none if there are no seconds. |
| `leq(reports, units_per_decibel)` | The same for a list of reports, without merging them. |
| `allowance(reports, units_per_decibel, limit, period)` | Returns `:safe(level)`, `:broken` or `:no_promise`. Here `limit` is a level, and `period` is the whole period's length in seconds. The reports must cover each second so far exactly once. |
| `start()`, `width()`, `size()`, `counts()`, `total_seconds()` | Read the buckets. Save `start()`, `width()` and `counts()` to make the same histogram later. |
| `counter_bits()` | Returns the smallest of 8, 16, 32 and 64 bits that holds every count. Counts are stored in that many, or in fewer if they're packed. |
| `Histogram.empty()` | Has no seconds, and so no effect on a merge. A running total can start from it. |

- **Edges line up with `origin`.** Each report has to start a whole number of its own buckets away from it. If a monitor's 4 dB buckets start at 30 dB, pass `origin: 30`. Keep the same origin and limit when you merge in stages, and the result won't depend on the order or the grouping.
- **A merge fails and doesn't guess** if two widths don't differ by a power of two, a report doesn't line up, the total passes 64 bits, or no grid fits. The origin stays an edge, so a limit of 1 can't hold levels on both sides of it.
- **A report is refused** if its width is less than 1, its total passes 64 bits, or it has seconds in a bucket that reaches past ±10^18. A merged histogram has to stay in that range too.
- **The limit bounds the result,** which takes up to 8 bytes a bucket. A merge can need far more while it works, as "Memory" below says. Empty buckets between reports are stored, so with a huge limit, one stray report far from the rest makes a huge result. If that runs out of memory, or has more than 2^48 buckets, the program stops, and `catch` doesn't help. So don't pass `Int.max_value()` to mean no limit.
- **An argument that's out of range is a panic at your call.** That's a size limit under 1, an origin or an Leq limit past ±10^18, a percent outside 0 to 100, or units per decibel outside 1 to 1,000. Check one from outside with `Limit.of`, `Level.of`, `Percent.of` or `UnitsPerDecibel.of`.

## Memory
A merge adds up the reports of each width before it folds them, over the result's whole range. So its working memory goes by **how many buckets that range has at the narrowest report's width.** To estimate it beforehand:

1. Take the result's buckets. That's the limit, or the reports' whole range divided by their widest width if that's less.
2. Take the working buckets, which are the reports' whole range divided by their narrowest width. Count no more than 16 for each of the result's buckets, and no more than 4 for each bucket in the reports, but no fewer than the result has.
3. Beside the reports, allow **24 bytes for each working bucket, and 8 for each of the result's.** Add 8 bytes for each report, and 2 MB for each core.

From the limit alone, that's at most about 400 bytes for each bucket that it allows, or 32 if the reports have the result's width. These figures are for 64-bit counters, and smaller ones take less. When `add` takes a full merge, it also copies the total and the report.

For example, test/tallies.stet merges 31 MB of reports that cover 16,000,000 levels at widths from 1 to 16, at a limit of 1,000,000. That's 16,000,000 working buckets, so allow 400 MB on four cores, or 431 MB with the reports. The whole program peaks at about 350 MB, and the result takes 8 MB.

## Speed
Shuffles shift a report into line and split odd lanes from even ones for a fold, and counters are widened just before a sum would overflow. Reports of the same width are added up first, so that their sum is folded once.

- **A short report takes 72 bytes and no allocation.** That's one with up to 254 seconds, in up to 64 buckets, or 128 with counts up to 15, or 256 with counts up to 3. Its start has to be within ±8,388,607 and its width under 65,536. Any other report also has a list of counters.
- **A running total only takes a full merge when its grid changes,** once it has more than 254 seconds. That's as long as it's given reports of up to 254 seconds and 256 buckets, and its buckets are at most 64 times as wide as theirs. A report with no seconds counts as one of those. Any other report, or one that's refused, costs a copy of the total, so `merge` many of them in one call.
- **A merge of more than 8,192 reports uses every core,** if its limit is at most 4,096. `STET_CORES=1` keeps it to one.

These times are from four cores of an AMD EPYC with AVX-512. bench/festival.stet runs a three-day festival of 864,000 reports, at limits from 32 to 1,024, and peaks at 75 MB.

| Part of the festival | Time |
|-|-:|
| Making each report, keeping it, and adding it to its monitor's total | 38 ms |
| Merging minutes, hours and days, and asking about each | 8 ms |
| Merging all the reports in one call | 6 ms |
| All of it | 53 ms |
| All of it, with `merge` in place of `add` | 61 ms |
| All of it, on one core | 59 ms |
| All of it, with only AVX2 | 73 ms |

bench/main.stet times other merges. The scalar loop adds each count to a 64-bit bucket on one core, and is told which buckets to use.

| Merge | Buckets in | Buckets out | Time | Against the scalar loop |
|-|-:|-:|-:|-:|
| 2 tiny reports | 6 | 6 | 49 ns | 0.26x |
| 2 long reports | 922 | 48 | 0.31 µs | 2.5x |
| 200 short reports | 20,000 | 63 | 1.5 µs | 10x |
| 1,000 reports | 280,000 | 40 | 25 µs | 10x |
| 1,000,000 reports | 280,000,000 | 41 | 17 ms | 18x |
| 8 very long reports | 14,000,000 | 730,000 | 2.3 ms | 3.9x |
| 100,000 reports that are far apart | 28,000,000 | 64 | 0.9 ms | 24x |

With 1,000 buckets, making a histogram takes about 110 ns, and a percentile or a threshold about 45 ns.

The Leq and the allowance take a time that goes by the number of buckets given, however far apart the reports are. On one core of an Intel Xeon, that's about 20 ns a bucket for the Leq. An allowance takes 1 µs, and half as long a bucket if there's a safe level.

Regrouping takes a time that goes by the histogram's number of buckets, however wide the bands are. On one core of an AMD EPYC, 1,000 buckets take at most about 4 µs, which is when each is a band. It needs 8 bytes a band while it works, beside the result.

## What's proved
These hold for every input, through the packing, the vector code, the running total's shortcut and the parallel chunks. rules.stet defines the claims' terms, and `stet prove --list-claims` lists them.

**A histogram**
- Making one keeps each count at its level, and only drops empty buckets at the ends. It's only refused for one of the three reasons above, and the reason that's given is true.
- Every histogram's total is the sum of its stored counts, and its first and last buckets aren't empty. That includes a running total after each `add`. One with no seconds has no buckets, a start of 0 and a width of 1.
- Its counters are never wider than the smallest size that holds its largest count, and `counter_bits()` returns that size.

**`merge` and `add`**
- No second is lost, made up or moved. The total is the reports' total, and each bucket has exactly the reports' seconds at its levels, so no overflow can spoil a count. If each report is the histogram of some readings, a merge is the histogram of them all.
- The result is within the limit and lines up with the origin. Of all the grids that do both and can hold the reports, it has the narrowest buckets and the smallest range. Another origin may allow a finer one.
- The same reports in any order give the same buckets, and so does merging a group of them first with the same limit and origin. If all of them can be merged, so can any group. `add` gives the same buckets as `merge`.
- Reports are refused exactly when two widths don't differ by a power of two, one doesn't line up with the origin, their total passes 64 bits, or no grid within the limit and ±10^18 can hold them all. The reason that's given is true of the reports that it names. If `add` fails, the total is unchanged.
- `add` skips the full merge whenever "Speed" above says that it does. It's only tested that it then makes no copy of the total.

**`in_bands`**
- The bands have the width that was asked for, line up with the origin, and are no more in number than the buckets. Each has exactly the seconds of the buckets that start in it, and the total is the same.
- No second is moved. If the histogram is that of some readings, so are its bands. What's proved of merges and bounds therefore holds for the same readings after regrouping.
- It's only refused for one of the three reasons above, and the reason that's given is true. Bands that are too narrow, or that split a bucket with seconds, are always refused.

**Bounds**
- The lower count for a threshold is exactly the seconds in the buckets that are wholly at or above it, and the upper one is those in the buckets that reach it.
- A percentile's bounds are the edges of the bucket that holds its nearest rank. It's none only if there are no seconds.
- Whatever readings a histogram was made from, their true time above a threshold and their true percentile are within those bounds.

**The Leq and the allowance**
- The Leq of the buckets' lower edges is at least the lower bound, and that of their upper edges is at most the upper one. So the true Leq, which is between those two, is within the bounds. Neither bound is outside the edges of the buckets that have seconds, and there's no answer only if there are no seconds.
- Spending the rest of the period at a safe level keeps to the limit, even if the seconds so far were at their upper edges. The rest is the period less the reports' total, so it's up to you that they cover each second so far exactly once. With no seconds so far, the safe level is the limit.
- "Broken" is only said if the seconds so far, at their lower edges, already have the energy of a whole period at the limit.
- The same reports in any order give exactly the same bounds and allowance.
- Reports are refused exactly when their total passes 64 bits, or an allowance has no seconds left, and the reason tells the two apart.

These proofs say that an answer is never wrong, and not that it's the best one. They'd allow wider bounds, a lower safe level, or "no promise" for a limit that's plainly broken. Only tests rule those out.

The prover has no real numbers, so it proves two things about energies: each second's is rounded up or down as intended, and the answer holds even with every rounding against it. The step from those to the true Leq is reasoned by hand.

**Panics.** Given arguments that are in range, making a histogram, `counts()`, `seconds_at_or_above`, `percentile`, `in_bands`, `leq` and `allowance` never panic. `merge` and `add` always end, and only panic if the result would have more than 2^48 buckets.

**Where the proofs stop.** They don't cover running out of memory, which a huge limit can cause long before 2^48 buckets, and they put no limit on time. The estimate of working memory is reasoned from the code, and was measured by hand. They're about the source, so the compiler's vector instructions are only tested, by test/vectors.sh, which runs test/large.stet with and without AVX-512. Your own claims can rely on those of the calls, but a proof of yours that cites a law in laws.stet may not pass.

**Also checked on every merge,** though it's proved: the result's buckets add up to the reports' total. When a short report goes straight into a running total, that check is of the counts that are added, and the proof covers what's stored.

**Only tested:**
- That a separate project can be proved and released. test/readme.sh does that for each example on this page, and checks what it prints. test/release_calls.sh and the scripts in slow/ do it for the calls, alone and together.
- That histograms with the same buckets are `==`, which depends on packing each one that can be packed. That includes bands, and the histogram that's made from their start, width and counts.
- Which reason a merge or `in_bands` gives when several are true, that `add` gives the same reason as `merge`, and the reasons' wording.
- That the Leq's bounds are the closest ones, a safe level is the highest one, and a broken limit is called broken, each to within a thousandth of a unit in the Leq. tests/leq_model.tests compares them with the formulas in floating point, and test/leq.stet tries both sides of that thousandth in every unit.
- That an allowance with a gap filled in is true of the report that was lost.
- That the Leq of a list of one is that histogram's, and that reports with no seconds don't change an Leq or an allowance.

The tests also compare generated merges and refusals with a plain version (tests/merge_model.tests), do the same for bands (tests/bands_model.tests), try every shift, lane and counter size (counters.tests, packed.tests and batch.tests), and try both sides of the limits of a short report, a batch and a chunk (tests/merge.tests).
