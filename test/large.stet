// Merges far more than the other tests do, and compares each result with a scalar loop's.
// vectors.sh runs it optimized too, so it also has every size of counter, and both queries.

import levels { Histogram, Percent, merge }
import random

fn long_reports(reports: Int, buckets_each: Int, spread: Int) -> List<Histogram> {
  var rng = random.new(reports)
  List.filled_by(reports, _ => {
    width = 1 << rng.below(4)
    top = 1 << rng.below(17)
    counts = List.filled_by(buckets_each, _ => u16(rng.below(top)))
    Histogram((rng.below(spread) - spread / 2) * width, width, counts)
  })
}

// A minute each, as at a festival. Each is checked against the counts that it's made from.
fn short_reports(reports: Int) -> List<Histogram> {
  var rng = random.new(reports)
  List.filled_by(reports, _ => {
    width = 1 << rng.below(5)
    spread = 100 + rng.below(151)
    quietest = rng.below(1000 - spread)
    var counts = List.filled(1000.ceil_div(width), u16(0))
    for _ in 0..60 { counts[(quietest + rng.below(spread)) / width] += 1 }
    report = Histogram(0, width, counts)
    kept = counts[report.start() / width..][..report.size()].map(count => u64(count))
    if report.counts() != kept or kept.sum() != 60 { panic("a report lost its counts") }
    report
  })
}

// A few reports whose counts have up to `bits` bits, and are often the most that those hold. Some
// are mostly zeros, so that they're short. Each is made from every type that holds its counts.
fn mixed_reports(seed: Int, bits: Int) -> List<Histogram> {
  var rng = random.new(seed)
  List.filled_by(1 + rng.below(8), _ => {
    width = 1 << rng.below(8)
    start = (rng.below(100) - 50) * width
    top = 1 << [1, 2, bits / 2, bits][rng.below(4)]
    gap = 1 << rng.below(6)
    counts = List.filled_by(rng.below(300), _ => {
      u64(if rng.below(gap) > 0 { 0 } else { min(rng.below(2 * top), top - 1) })
    })

    report = Histogram(start, width, counts)
    var alike = List<Histogram>()
    if top <= 1 << 8 {
      alike.push(Histogram(start, width, counts.map(count => u8(count))))
    }

    if top <= 1 << 16 {
      alike.push(Histogram(start, width, counts.map(count => u16(count))))
    }

    if top <= 1 << 32 {
      alike.push(Histogram(start, width, counts.map(count => u32(count))))
    }

    if alike.any(other => other != report) { panic("a report depends on its counts' type") }

    first = counts.find_where(count => count > 0) else return report
    kept = counts[first..][..report.size()]
    if report.start() != start + first * width
        or report.counts() != kept
        or kept.sum() != counts.sum() {
      panic("a report lost its counts")
    }

    report
  })
}

fn check_bounds(histogram: Histogram) {
  total = histogram.total_seconds()
  var below: u64 = 0, percent = 1
  for i, count in histogram.counts() {
    edge = histogram.start() + i * histogram.width()
    time = histogram.seconds_at_or_above(edge + 1)
    at_most = if histogram.width() == 1 { total - below - count } else { total - below }
    below += count
    if time.at_least != total - below or time.at_most != at_most { panic("a time's bounds differ") }

    while percent <= 100 and i128(below) * 100 >= i128(total) * percent {
      if histogram.percentile(Percent(percent))?.at_least != edge { panic("a percentile differs") }
      percent += 11
    }
  }
}

fn check_running_totals(histograms: [Histogram], limits: [Int]) {
  for limit in limits {
    var added = Histogram.empty(), merged = Histogram.empty()
    for report in histograms {
      added.add(report, limit)
      merged = merge([copy merged, report], limit)
    }

    if added != merge(histograms, limit) or added != merged { panic("a running total differs") }
  }
}

fn check(histograms: [Histogram], limits: [Int]) {
  reports = histograms.size
  for limit in limits {
    merged = merge(histograms, limit)
    var expected = List.filled(merged.size(), u64(0))
    for report in histograms {
      for i, count in report.counts() {
        expected[(report.start() + i * report.width() - merged.start()) / merged.width()] += count
      }
    }

    if merged.counts() != expected { panic("{reports} reports differ at a limit of {limit}") }
    if merged.size() <= 1024 { check_bounds(merged) }
  }
}

fn main() {
  check(long_reports(100_000, 60, 100), [2, 64, 10_000])
  check(long_reports(10_000, 60, 1 << 40), [64, 1_000_000])
  check(long_reports(6, 1_000_000, 1000), [64, 10_000, 2_000_000])

  festival = short_reports(864_000)
  check(festival, [32, 1024, 10_000])
  check_running_totals(festival[..100_000], [2, 32, 1024])
  check_running_totals(festival[..100_000].filter(report => report.width() <= 2), [100, 1024])

  for seed in 0..1000 {
    for bits in [4, 8, 16, 32, 48] {
      reports = mixed_reports(seed, bits)
      for report in reports { check_bounds(report) }
      check(reports, [2, 40, 1000])
      check_running_totals(reports, [2, 40, 1000])
    }
  }
}
