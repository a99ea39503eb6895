// Merges far more than the other tests do, and compares each result with a scalar loop's.

import levels { Histogram, merge }
import random

fn long_reports(reports: Int, buckets_each: Int, spread: Int) -> List<Histogram> {
  var rng = random.new(reports)
  List.filled_by(reports, _ => {
    width = 1 << rng.below(4)
    top = 1 << rng.below(17)
    counts = List.filled_by(buckets_each, _ => u16(rng.below(top)))
    Histogram((rng.below(spread) - spread / 2) * width, width, counts)
  })
}

// A minute each, as at a festival. Each is checked against the counts that it's made from.
fn short_reports(reports: Int) -> List<Histogram> {
  var rng = random.new(reports)
  List.filled_by(reports, _ => {
    width = 1 << rng.below(5)
    spread = 100 + rng.below(151)
    quietest = rng.below(1000 - spread)
    var counts = List.filled(1000.ceil_div(width), u16(0))
    for _ in 0..60 { counts[(quietest + rng.below(spread)) / width] += 1 }
    report = Histogram(0, width, counts)
    kept = counts[report.start() / width..][..report.size()].map(count => u64(count))
    if report.counts() != kept or kept.sum() != 60 { panic("a report lost its counts") }
    report
  })
}

fn check_running_totals(histograms: [Histogram], limits: [Int]) {
  for limit in limits {
    var added = Histogram.empty(), merged = Histogram.empty()
    for report in histograms {
      added.add(report, limit)
      merged = merge([copy merged, report], limit)
    }

    if added != merge(histograms, limit) or added != merged { panic("a running total differs") }
  }
}

fn check(histograms: [Histogram], limits: [Int]) {
  reports = histograms.size
  for limit in limits {
    merged = merge(histograms, limit)
    var expected = List.filled(merged.size(), u64(0))
    for report in histograms {
      for i, count in report.counts() {
        expected[(report.start() + i * report.width() - merged.start()) / merged.width()] += count
      }
    }

    if merged.counts() != expected { panic("{reports} reports differ at a limit of {limit}") }
  }
}

fn main() {
  check(long_reports(100_000, 60, 100), [2, 64, 10_000])
  check(long_reports(10_000, 60, 1 << 40), [64, 1_000_000])
  check(long_reports(6, 1_000_000, 1000), [64, 10_000, 2_000_000])

  festival = short_reports(864_000)
  check(festival, [32, 1024, 10_000])
  check_running_totals(festival[..100_000], [2, 32, 1024])
  check_running_totals(festival[..100_000].filter(report => report.width() <= 2), [100, 1024])
}
