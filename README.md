# levels
This Stet package merges histograms of sound levels. Each noise monitor reports how many seconds it spent at each level, with its own range and bucket width. As long as the widths differ by powers of two, `merge` combines the reports exactly, at the finest resolution that fits your size limit.

You can then ask for a percentile, the time above a threshold or the average level (Leq). A histogram doesn't say where in its bucket each second was, so each answer is a pair of bounds that the truth lies within.

## Getting started
Add the package to your project with `stet add DIR festival/levels`, where DIR is this folder. Your first `stet prove` or `stet release` proves the package's claims that your program needs, which can take a minute or two.

This program merges two monitors' reports, and asks two questions about the result.

```stet
import festival/levels { Histogram, merge }

fn main() {
  // Levels are whole numbers in a unit that you choose. These are decibels.
  stage = Histogram(start: 90, width: 2, counts: [u16(300), 900, 1500, 700, 200])
  gate = Histogram(start: 80, width: 4, counts: [u8(40), 250, 120, 10])

  site = merge([stage, gate], limit: 8)
  Console.print("from {site.start()} by {site.width()}: {site.counts()}")

  loud = site.seconds_at_or_above(98)
  Console.print("{loud.at_least} to {loud.at_most} s at 98 dB or more")

  if site.percentile(50) is some(median) {
    Console.print("the median is {median.at_least} to {median.below} dB")
  }
}
```
```text
from 80 by 4: [40, 250, 420, 2410, 900]
0 to 900 s at 98 dB or more
the median is 92 to 96 dB
```

demo/main.stet is a longer example, which draws a chart. Build it with `stet build demo/main.stet -o tmp/demo`.

## Calls
| Call | What it does |
|-|-|
| `Histogram(start, width, counts)` | Makes a report from u8, u16, u32 or u64 counts. Bucket `i` runs from `start + i * width` up to, but not including, the next. |
| `Histogram.empty()` | Makes the histogram with no seconds, from which a running total can start. |
| `merge(reports, limit, origin = 0)` | Combines reports into at most `limit` buckets. The result can be merged again. |
| `total.add(report, limit, origin = 0)` | Merges a report into a running total, in place. |
| `histogram.in_bands(width, origin = 0)` | Regroups the seconds into a new histogram, whose buckets are bands of this width. |
| `histogram.seconds_at_or_above(threshold)` | Bounds the time at or above a level, by `at_least` and `at_most`. |
| `histogram.percentile(percent)` | Bounds a percentile, by `at_least` and `below`. |
| `histogram.leq(units_per_decibel)` | Bounds the Leq, by `at_least` and `below`. |
| `leq(reports, units_per_decibel)` | Does the same for a list of reports, without merging them. |
| `allowance(reports, units_per_decibel, limit, period)` | Says how loud the rest of a period may be. Read [Gaps and overlaps](#gaps-and-overlaps) before you rely on it. |
| `start()`, `width()`, `size()`, `counts()`, `total_seconds()` | Read the buckets. Save the start, width and counts to make the same histogram later. |
| `counter_bits()` | Returns the smallest of 8, 16, 32 and 64 bits that holds every count. |

## What's proved, and what's only tested
These are proved for every input. `stet prove --list-claims` lists the claims, and rules.stet defines their terms.

- **A histogram keeps each count at its level.** Its total is the sum of its counts, and its counters are no wider than its largest count needs.
- **A merge loses, makes up and moves no second.** Each bucket has exactly the reports' seconds at its levels, so no overflow can spoil a count. The same is true of `add` and `in_bands`.
- **A merge is as fine as it can be.** It fits the limit and lines up with the origin, and no other grid that does both and holds the reports has narrower buckets or a smaller range.
- **Order and grouping don't matter.** With the same limit and origin, you get the same buckets whether you merge all at once, in stages or by `add`. Order doesn't change an Leq or an allowance either.
- **The true time above a threshold, and the true percentile, are within their bounds.** A threshold's bounds differ by at most one bucket's seconds, and a percentile's are one bucket's edges.
- **The Leq's bounds, a safe level and "broken" are true, even with every rounding against them.** It's up to you that an allowance's reports cover each second so far exactly once. The prover has no real numbers, so the last step from the rounded energies to the true Leq is reasoned by hand.
- **A call is only refused for a reason that's true.** Reports that can be merged always are, and a refused `add` leaves the total unchanged.
- **Making, merging, regrouping and asking for bounds or an allowance never panic,** given arguments that are in range. The one exception is a merge whose result would have more than 2^48 buckets.
- **`add` skips the full merge** whenever [Speed](#speed) says that it does.

These are only tested.

- The Leq's bounds are the closest ones, a safe level is the highest one, and a broken limit is called broken, each to within a thousandth of a unit in the Leq. The proofs would allow a more cautious answer.
- Filling a gap keeps an allowance true, reports with no seconds change no Leq or allowance, and a list of one report has that report's Leq.
- Histograms with the same buckets are `==`.
- Each refusal has the expected wording, and the expected reason is given when several are true. `add` gives the same reason as `merge`.
- `add` makes no copy of the total when it skips the full merge.
- The compiler's vector instructions give the right answers, with AVX-512 and without.
- A separate project that uses the calls can be proved and released, and each example on this page prints what's shown.

The proofs don't cover time, or running out of memory. Your own claims can rely on those of the calls, but a proof of yours that cites a law in laws.stet may not pass.

## Finer points
### Making a report
Levels are whole numbers from -10^18 to 10^18, in a unit that you choose. Empty buckets at either end of a report are dropped. A report with no seconds becomes the empty histogram, which has a start of 0 and a width of 1. It stays empty in bands, and has no effect on a merge, an Leq or an allowance.

A report is refused if its width is less than 1, its total passes 64 bits, or it has seconds in a bucket that reaches past the range of levels.

An argument that's out of range is a panic at your call. That's a size limit under 1, an origin or an Leq limit that isn't a level, a percent outside 0 to 100, or units per decibel outside 1 to 1,000. Check one from outside with `Limit.of`, `Level.of`, `Percent.of` or `UnitsPerDecibel.of`.

### Merging
The result's width is the widest report's, doubled as few times as it takes to fit the limit. Its edges line up with `origin`, and each report has to start a whole number of its own buckets away from that. If a monitor's 4 dB buckets start at 30 dB, pass `origin: 30`.

A merge is refused if two widths don't differ by a power of two, a report doesn't line up, the total passes 64 bits, or no grid fits both the limit and the range of levels. The origin stays an edge, so a limit of 1 can't hold levels on both sides of it.

### Thresholds and percentiles
The bounds for a threshold are equal if it's on an edge, and otherwise differ by the seconds of the bucket that it's in.

A percentile's bounds are the edges of the bucket that holds its nearest rank, or none if there are no seconds. The percent can have up to six decimal places. The L10 of acoustics is `percentile(90)`.

### Bands of a chosen width
A merge only doubles the width. For any other, such as the 5 dB bands of a noise report, regroup the histogram.

```stet
import festival/levels { Histogram, merge }

fn main() {
  // Levels are in tenths of a decibel, so these are 0.5 dB buckets and 5 dB bands.
  fine = Histogram(start: 935, width: 5, counts: [u8(80), 90, 100, 110, 120])
  bands = fine.in_bands(50)
  Console.print("from {bands.start()} by {bands.width()}: {bands.counts()}")

  // Now it can be merged with a monitor that reports in 5 dB buckets.
  coarse = Histogram(start: 850, width: 50, counts: [u8(20), 40])
  site = merge([bands, coarse], limit: 8)
  Console.print("from {site.start()} by {site.width()}: {site.counts()}")
}
```
```text
from 900 by 50: [270, 230]
from 850 by 50: [20, 310, 230]
```

The bands' edges are the origin and every whole number of band widths from it, so use the same origin when you merge them. Each bucket's seconds go to the band in which it starts. Empty bands between others are kept, and there's no size limit.

If an edge is inside a bucket that has seconds, they could be on either side of it, so the call is refused with `:splits_a_bucket(edge)`. Any width and origin will do if their edges only cut empty buckets. It's also refused with `:too_narrow` if the bands are narrower than the buckets, and with `:level_out_of_range` if a band with seconds would reach past the range of levels.

### The Leq and the allowance
A licence usually limits the Leq, which is the level whose energy is the mean of the seconds' energies. With u units to a decibel, a second at level x has the energy 10^(x / 10u).

```stet
import festival/levels { Histogram, allowance, leq }

fn main() {
  // Levels are in tenths of a decibel. These are the first 10 minutes, from two kinds of monitor.
  reports = [
    Histogram(start: 1000, width: 5, counts: [u16(300)]),
    Histogram(start: 950, width: 40, counts: [u16(200), 100]),
  ]

  if leq(reports, units_per_decibel: 10) is some(average) {
    Console.print("the Leq so far is at least {average.at_least}, and below {average.below}")
  }

  // The licence allows 100 dB over 15 minutes.
  match allowance(reports, units_per_decibel: 10, limit: 1000, period: 900) {
    :safe(level) => Console.print("the rest can be at {level}")
    :broken => Console.print("the limit is already broken")
    :no_promise => Console.print("no level is sure to keep to the limit")
  }
}
```
```text
the Leq so far is at least 986, and below 1007
the rest can be at 983
```

Pass the reports as they are, since a merge would let one coarse monitor blur the others. Any widths and starts will do.

The Leq's bounds are its value with every second at its bucket's lower edge, rounded down, and at its upper edge, rounded up. Neither is outside the edges of the buckets that have seconds, and with no seconds the answer is none.

An allowance's `limit` is a level, its `period` is in seconds, and it gives one of three answers.

- **`:safe(level)`** gives the highest level at which all the remaining seconds can be spent, with those so far at their upper edges. With no seconds so far, it's the limit.
- **`:broken`** means that even at their lower edges, the seconds so far have at least the energy of a whole period at the limit.
- **`:no_promise`** means that the reports show neither.

Rounding always errs on the safe side. It can make a bound one unit wider, lower a safe level or give `:no_promise`, but only as far as an error of a thousandth of a unit in the Leq would.

Both calls are refused with `:too_many_seconds` if the reports' total passes 64 bits. Otherwise an allowance is refused with `:no_seconds_remain` if the reports fill the period or overrun it.

### Gaps and overlaps
**An allowance's reports must cover each second so far exactly once.** It takes their total as the time that has passed, and can't tell if one is missing or repeated. Either mistake can give a "safe" level that breaks the limit.

- **With a gap,** such as a lost report, it leaves out those seconds' sound, and thinks that they're still to come. Under the licence above, five minutes at 900 to 905 and five at 1035 to 1040 allow 957, but the first five alone give 1015.
- **With an overlap,** such as two monitors that report the same minutes, it counts those seconds twice, and thinks that less time remains. The first five minutes, sent twice, give 1044 in place of 1015.

Compare the reports' total with your own clock to see how many seconds are missing, and put those in one bucket that spans every level that they could have had. For five minutes anywhere from 30 dB up to 104 dB, add `Histogram(start: 300, width: 740, counts: [u16(300)])` to the reports, and the answer is 957 again. If they could have been loud enough to break the limit, no level is safe.

### Memory
The limit bounds a merge's result, which takes up to 8 bytes a bucket. There's no largest limit, and empty buckets between reports are stored, so with a huge limit, one stray report makes a huge result. Running out of memory stops the program, and `catch` doesn't help, so don't pass `Int.max_value()` to mean no limit.

A merge can need far more while it works, because it adds up the reports of each width before it folds them. This estimate is reasoned from the code, and was measured by hand.

1. Take the result's buckets. That's the limit, or the reports' whole range divided by their widest width if that's less.
2. Take the working buckets, which are the reports' whole range divided by their narrowest width. Count no more than 16 for each of the result's buckets, and no more than 4 for each bucket in the reports, but no fewer than the result has.
3. Beside the reports, allow **24 bytes for each working bucket, and 8 for each of the result's.** Add 8 bytes for each report, and 2 MB for each core.

That's at most about 400 bytes for each bucket that the limit allows, or 32 if the reports have the result's width. Counters of fewer than 64 bits take less.

For example, test/tallies.stet merges 31 MB of reports that cover 16,000,000 levels at widths from 1 to 16, at a limit of 1,000,000. That's 16,000,000 working buckets, so allow 431 MB on four cores, including the reports. It peaks at about 350 MB.

Regrouping needs 8 bytes a band while it works, beside its result.

### Speed
- **A small report takes 72 bytes and no allocation.** That's one with up to 254 seconds, in up to 64 buckets, or 128 with counts up to 15, or 256 with counts up to 3. Its start has to be within ±8,388,607 and its width under 65,536.
- **`add` skips the full merge unless the grid changes,** once the total has more than 254 seconds. That's for a report with no seconds, or one of up to 254 seconds and 256 buckets, if the total's buckets are at most 64 times as wide as the report's. A full merge copies the total and the report, so `merge` many larger reports in one call.
- **A merge of more than 8,192 reports uses every core,** if its limit is at most 4,096. `STET_CORES=1` keeps it to one.
- **The Leq, the allowance and regrouping take a time that goes by the number of buckets given.** That's about 20 ns a bucket for the Leq on an Intel Xeon, and at most 4 ns for regrouping on an AMD EPYC.

On four cores of an AMD EPYC with AVX-512, bench/festival.stet makes, merges and asks about 864,000 reports in 53 ms, or 73 ms with only AVX2, and peaks at 75 MB. bench/main.stet compares merges with a scalar loop that's told which buckets to use, and runs on one core.

| Merge | Buckets in | Buckets out | Time | Against the scalar loop |
|-|-:|-:|-:|-:|
| 2 tiny reports | 6 | 6 | 49 ns | 0.26x |
| 2 long reports | 922 | 48 | 0.31 µs | 2.5x |
| 200 short reports | 20,000 | 63 | 1.5 µs | 10x |
| 1,000 reports | 280,000 | 40 | 25 µs | 10x |
| 1,000,000 reports | 280,000,000 | 41 | 17 ms | 18x |
| 8 very long reports | 14,000,000 | 730,000 | 2.3 ms | 3.9x |
| 100,000 reports that are far apart | 28,000,000 | 64 | 0.9 ms | 24x |
