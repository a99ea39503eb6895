// Merges far more than the other tests do, and compares each result with a scalar loop's.

import levels { Histogram, merge }
import random

fn check(reports: Int, buckets_each: Int, spread: Int, limits: [Int]) {
  var rng = random.new(reports)
  histograms = List.filled_by(reports, _ => {
    width = 1 << rng.below(4)
    top = 1 << rng.below(17)
    counts = List.filled_by(buckets_each, _ => u16(rng.below(top)))
    Histogram((rng.below(spread) - spread / 2) * width, width, counts)
  })

  for limit in limits {
    merged = merge(histograms, limit)
    var expected = List.filled(merged.size(), u64(0))
    for report in histograms {
      for i, count in report.counts() {
        expected[(report.start() + i * report.width() - merged.start()) / merged.width()] += count
      }
    }

    if merged.counts() != expected { panic("{reports} reports differ at a limit of {limit}") }
  }
}

fn main() {
  check(100_000, 60, 100, [2, 64, 10_000])
  check(10_000, 60, 1 << 40, [64, 1_000_000])
  check(6, 1_000_000, 1000, [64, 10_000, 2_000_000])
}
