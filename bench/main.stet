// Times the package beside a scalar loop, and checks that the two agree.

import levels { Histogram, UnitsPerDecibel, allowance, leq, merge }
import random
import extra/timing

// `counts` has the reports' counts again, as the scalar loop reads them.
data Load { name: Text, reports: List<Histogram>, counts: List<List<u16>>, limit: Int }

// Reports of 1 to 8 units a bucket, which each cover about `range` units somewhere in `0..spread`.
fn make_load(name: Str, reports: Int, range: Int, spread: Int, limit: Int) -> Load {
  var rng = random.new(1), load = Load { name, reports: [], counts: [], limit }
  for _ in 0..reports {
    width = 1 << rng.below(4)
    top = if rng.below(4) == 0 { 1000 } else { 30 }
    size = (range / 2 + rng.below(range)) / width
    counts = List.filled_by(size, _ => u16(1 + rng.below(top)))
    load.reports.push(Histogram(rng.below(spread / width) * width, width, counts))
    load.counts.push(counts)
  }

  load
}

// Like `make_load`, but each report has only 60 seconds.
fn make_short_load(name: Str, reports: Int, range: Int, spread: Int, limit: Int) -> Load {
  var rng = random.new(1), load = Load { name, reports: [], counts: [], limit }
  for _ in 0..reports {
    width = 1 << rng.below(4)
    var counts = List.filled(2 + range / width, u16(0))
    for _ in 2..60 { counts[rng.below(counts.size)] += 1 }
    counts[0] += 1
    counts[counts.size - 1] += 1
    load.reports.push(Histogram(rng.below(spread / width) * width, width, counts))
    load.counts.push(counts)
  }

  load
}

// This is told which buckets to use, so it has less to do than `merge`.
fn scalar_merge(load: Load, like: Histogram) -> List<u64> {
  var sums = List.filled(like.size(), u64(0))
  shift = like.width().trailing_zeros()
  for index, report in load.reports {
    var level = report.start() - like.start()
    for count in load.counts[index] {
      sums[level >> shift] += count
      level += report.width()
    }
  }

  sums
}

fn time(load: Load) {
  merged = merge(load.reports, load.limit)
  if merged.counts() != scalar_merge(load, merged) { panic("the two merges disagree") }

  limits = timing.inputs([load.limit])
  targets = timing.inputs([merged])
  report = timing.run(timing.Options { rounds: 20 }, (edit bench) => {
    bench.time("scalar", targets, target => scalar_merge(load, target))
    bench.time("merge", limits, limit => merge(load.reports, limit))
  })

  buckets = load.counts.sum(counts => counts.size)
  Console.print("{load.name}: {buckets.with_commas()} buckets into {merged.size().with_commas()}")
  Console.print(report.comparison_text("scalar"))
}

fn time_other_calls(name: Str, counts: [u16]) {
  histograms = timing.inputs([Histogram(300, 1, counts)])
  lists = timing.inputs([copy counts])
  report = timing.run(timing.Options { rounds: 20 }, (edit bench) => {
    bench.time("new", lists, list => Histogram(300, 1, list))
    bench.time("counts", histograms, histogram => histogram.counts())
    bench.time("percentile", histograms, histogram => histogram.percentile(90))
    bench.time("threshold", histograms, histogram => histogram.seconds_at_or_above(302))
    bench.time("leq", histograms, histogram => histogram.leq(10))
    bench.time("bands of 1", histograms, histogram => histogram.in_bands(1))
    bench.time("bands of 10", histograms, histogram => histogram.in_bands(10))
    bench.time("bands of 10^17", histograms, histogram => histogram.in_bands(10.pow(17)))
  })

  Console.print(name)
  Console.print(report.text())
}

fn time_energy(load: Load) {
  units = timing.inputs([UnitsPerDecibel(10)])
  report = timing.run(timing.Options { rounds: 20 }, (edit bench) => {
    bench.time("leq", units, each => leq(load.reports, each))
    bench.time("allowance", units, each => allowance(load.reports, each, 1200, 1 << 40))
  })

  Console.print("{load.name}: {load.counts.sum(counts => counts.size).with_commas()} buckets")
  Console.print(report.text())
}

fn main() {
  time(make_load("2 reports", 2, 600, 400, 64))
  time(make_load("1,000 reports", 1000, 600, 400, 64))
  time(make_load("1,000 reports, coarsely", 1000, 600, 400, 4))
  time(make_load("1,000,000 reports", 1_000_000, 600, 400, 64))
  time(make_load("8 long reports", 8, 4_000_000, 1_000_000, 1_000_000))
  time(make_load("8 long reports, coarsely", 8, 4_000_000, 1_000_000, 64))
  time(make_load("100,000 scattered reports", 100_000, 600, 1 << 40, 64))
  time(make_short_load("2 tiny reports", 2, 4, 16, 64))
  time(make_short_load("2 short reports", 2, 200, 800, 1024))
  time(make_short_load("200 short reports", 200, 200, 800, 64))
  time(make_short_load("200 short reports, in a wide range", 200, 200, 20_000, 1024))
  time(make_short_load("1,000 scattered short reports", 1000, 200, 1 << 22, 64))
  time_other_calls("One histogram of 1,000 buckets", List.filled_by(1000, i => u16(1 + i % 300)))
  time_other_calls("One of 200 small counts", List.filled_by(200, i => u16(1 - i % 2)))
  time_other_calls("One of 3 buckets", [20, 30, 10])
  time_energy(make_short_load("2 tiny reports", 2, 4, 16, 64))
  time_energy(make_short_load("10,000 short reports", 10_000, 200, 800, 64))
  time_energy(make_load("1,000 reports", 1000, 600, 400, 64))
  time_energy(make_load("1,000 scattered reports", 1000, 600, 1 << 40, 64))
}
