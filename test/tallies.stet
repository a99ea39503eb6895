// README.md's example of a merge's working memory, with a 64-bit tally at each of five widths.
// This only checks the answer. To see the peak, `stet build` it and run it under `time -v`.

import levels { Histogram, merge }

fn main() {
  var reports = List<Histogram>()
  for width in [1, 2, 4, 8, 16] {
    reports.push(Histogram(0, width, List.filled(16_000_000 / width, u8(1))))
    reports.push(Histogram(0, width, [u64(1) << 40]))
  }

  merged = merge(reports, limit: 1_000_000)
  if merged.total_seconds() != 5_497_589_138_880 { panic("the total differs") }

  var expected = List.filled(1_000_000, u64(31))
  expected[0] += 5 << 40
  if merged != Histogram(0, 16, expected) { panic("the buckets differ") }
}
