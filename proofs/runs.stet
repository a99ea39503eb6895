part of levels

// Lemmas about folding a report all at once, by summing runs of its buckets.

proof fn runs_are_in_place(report: Histogram, runs: [u64], at: Int, folds: Int, size: Int) {
  require 0 <= at <= 2 * grid.max_level,
    0 <= folds <= max_folds,
    0 <= size,
    report.size() >= 1,
    at + report.size() <= size << folds
  require seconds.is_folded(runs, report.list(), at & ((1 << folds) - 1), folds)
  claim at >> folds <= (at + report.size() - 1) >> folds < size
  claim seconds.ends_by(runs, size - (at >> folds)) and total_of(runs) == report.total_seconds()
  claim every i in 0..size + 1 {
    sum_before(runs, i - (at >> folds)) == sum_before(report.list(), (i << folds) - at)
  }

  seconds.position_splits(at, folds)
  seconds.folded_in_place(runs, report.list(), at >> folds, at & ((1 << folds) - 1), folds, size)
}

proof fn runs_are_folded(report: Histogram, sums: [u64], padded: [u64], skipped: Int, folds: Int) {
  require 0 <= folds, 0 <= skipped, skipped + report.size() <= sums.size << folds
  require every i in 0..sums.size {
    sums[i]
      == sum_before(report.list(), min((i + 1) * (1 << folds) - skipped, report.size()))
        - sum_before(report.list(), max(i * (1 << folds) - skipped, 0))
  }

  require padded.size >= sums.size, every i in 0..padded.size { padded[i] == count_at(sums, i) }
  claim seconds.is_folded(padded, report.list(), skipped, folds)

  is_well_formed(report)
  prove every i in 0..padded.size + 1 {
    sum_before(padded, i) == sum_before(report.list(), (i << folds) - skipped)
  } by {
    runs_add_up(report, sums, padded, skipped, folds, i)
  }
}

proof fn runs_add_up(
  report: Histogram,
  sums: [u64],
  padded: [u64],
  skipped: Int,
  folds: Int,
  index: Int,
) {
  require 0 <= folds, 0 <= skipped, skipped + report.size() <= sums.size << folds
  require every i in 0..sums.size {
    sums[i]
      == sum_before(report.list(), min((i + 1) * (1 << folds) - skipped, report.size()))
        - sum_before(report.list(), max(i * (1 << folds) - skipped, 0))
  }

  require padded.size >= sums.size, every i in 0..padded.size { padded[i] == count_at(sums, i) }
  require 0 <= index <= padded.size
  claim sum_before(padded, index) == sum_before(report.list(), (index << folds) - skipped)
  decreases index

  is_well_formed(report)
  if index > 0 {
    runs_add_up(report, sums, padded, skipped, folds, index - 1)
    high = (index << folds) - skipped
    if high >= report.size() { seconds.sums_stop(report.list(), report.size(), high) }
    if index > sums.size { prove sums.size << folds <= (index - 1) << folds }
  }
}
