part of levels

// Lemmas about adding up reports. The short ones' share of the sum is added apart from the others'.

// The seconds that the short reports, or else the others, have before one of the target's buckets.
spec fn share(reports: [Histogram], is_short: Bool, target: Grid, bucket: Int) -> Int {
  opaque

  reports.sum(report => if report.is_short() == is_short {
    report.seconds_below(target.edge(bucket))
  } else {
    0
  })
}

spec fn share_total(reports: [Histogram], is_short: Bool) -> Int {
  reports.sum(report => if report.is_short() == is_short { report.total_seconds() } else { 0 })
}

spec fn is_share(sums: Counters, reports: [Histogram], is_short: Bool, target: Grid) -> Bool {
  sums.has_size(target.size) and every i in 0..target.size + 1 {
    sum_before(sums.list(), i) == share(reports, is_short, target, i)
  }
}

spec fn can_add_up(reports: [Histogram], target: Grid, total: Int) -> Bool {
  1 <= target.size <= max_buckets
    and all_seconds(reports) <= total
    and every report in reports { report.nests_in(target) }
}

// Whether no report that has seconds takes more folds than this to get to the target's width.
spec fn is_within_folds(reports: [Histogram], target: Grid, folds: Int) -> Bool {
  every report in reports {
    report.size() == 0
      or target.width.trailing_zeros() - report.grid().width.trailing_zeros() <= folds
  }
}

spec fn Histogram.can_join(self, pending: Batch, target: Grid) -> Bool {
  @size() == 0 or pending.reaches(target.width.trailing_zeros() - @grid().width.trailing_zeros())
}

proof fn no_share(reports: [Histogram], is_short: Bool, target: Grid) {
  claim every i in 0..target.size + 1 { share(reports[..0], is_short, target, i) == 0 }
}

proof fn share_grows(reports: [Histogram], done: Int, is_short: Bool, target: Grid) {
  require 0 <= done < reports.size

  spec report = reports[done]
  claim every i in 0..target.size + 1 {
    share(reports[..done + 1], is_short, target, i)
      == share(reports[..done], is_short, target, i)
        + if report.is_short() == is_short { report.seconds_below(target.edge(i)) } else { 0 }
  }
}

proof fn shares_join(reports: [Histogram], done: Int, more: Int, target: Grid) {
  require 0 <= done, 0 <= more, done + more <= reports.size
  claim every i in 0..target.size + 1 {
    share(reports[..done + more], true, target, i)
      == share(reports[..done], true, target, i) + share(reports[done..][..more], true, target, i)
  }
}

proof fn shares_make_the_whole(reports: [Histogram], target: Grid, bucket: Int) {
  spec short = share(reports, true, target, bucket)
  spec long = share(reports, false, target, bucket)
  claim short + long == all_seconds_below(reports, target.edge(bucket))
  claim 0 <= short <= share_total(reports, true) and 0 <= long <= share_total(reports, false)
  claim share_total(reports, true) + share_total(reports, false) == all_seconds(reports)

  prove every report in reports {
    0 <= report.seconds_below(target.edge(bucket)) <= report.total_seconds()
  } by {
    below_is_within_total(report, target.edge(bucket))
  }
}

proof fn share_is_within_total(reports: [Histogram], done: Int, is_short: Bool, target: Grid) {
  require 0 <= done <= reports.size
  claim share(reports[..done], is_short, target, target.size) <= all_seconds(reports)

  shares_make_the_whole(reports[..done], target, target.size)
}

proof fn share_ends_with_its_total(reports: [Histogram], is_short: Bool, target: Grid) {
  require every report in reports { report.nests_in(target) }
  claim share(reports, is_short, target, target.size) == share_total(reports, is_short)

  prove every report in reports {
    report.seconds_below(target.edge(target.size)) == report.total_seconds()
  } by {
    is_well_formed(report)
  }
}

// All that adding the next report to its share depends on.
proof fn is_next(reports: [Histogram], done: Int, target: Grid, at: Int, folds: Int) {
  require 0 <= done < reports.size

  spec report = reports[done]

  require report.size() > 0, report.nests_in(target)
  require folds == target.width.trailing_zeros() - report.grid().width.trailing_zeros()
  require at * report.width() == report.start() - target.start

  claim 0 <= folds <= 60
    and 0 <= at <= 2 * grid.max_level
    and at + report.size() <= target.size << folds
  claim target.size << folds <= 2 * grid.max_level
  claim seconds.ends_by(report.list(), (target.size << folds) - at)
  claim total_of(report.list()) == report.total_seconds()
  claim sum_before(report.list(), (target.size << folds) - at) == report.total_seconds()
  claim share(reports[..done], report.is_short(), target, target.size) + report.total_seconds()
    <= all_seconds(reports)
  claim every i in 0..target.size + 1 {
    share(reports[..done + 1], report.is_short(), target, i)
      == share(reports[..done], report.is_short(), target, i)
        + sum_before(report.list(), (i << folds) - at)
  }

  is_well_formed(report)
  is_placed(report, target, at, folds)
  share_is_within_total(reports, done + 1, report.is_short(), target)
}

proof fn total_is_at_the_end(sums: Counters, size: Int) {
  require sums.has_size(size)
  claim total_of(sums.list()) == sum_before(sums.list(), size)
}

proof fn runs_are_in_place(report: Histogram, runs: [u64], at: Int, folds: Int, size: Int) {
  require 0 <= at <= 2 * grid.max_level,
    0 <= folds <= 60,
    0 <= size,
    report.size() >= 1,
    at + report.size() <= size << folds
  require seconds.is_folded(runs, report.list(), at & ((1 << folds) - 1), folds)
  claim at >> folds <= (at + report.size() - 1) >> folds < size
  claim seconds.ends_by(runs, size - (at >> folds)) and total_of(runs) == report.total_seconds()
  claim every i in 0..size + 1 {
    sum_before(runs, i - (at >> folds)) == sum_before(report.list(), (i << folds) - at)
  }

  seconds.position_splits(at, folds)
  seconds.folded_in_place(runs, report.list(), at >> folds, at & ((1 << folds) - 1), folds, size)
}

spec fn tally_before(tally: Counters?, index: Int) -> Int {
  if tally is some(sums) { sum_before(sums.list(), index) } else { 0 }
}

spec fn is_tally(tally: Counters?, size: Int) -> Bool {
  if tally is some(sums) { sums.has_size(size) } else { true }
}

spec fn are_tallies(tallies: [Counters?], size: Int) -> Bool {
  every folds in 0..tallies.size { is_tally(tallies[folds], size << folds) }
}

// Whether there's a tally for the target's width, and the finest one isn't too large to allocate.
spec fn are_small_enough(count: Int, size: Int) -> Bool {
  size >= 1 and 0 <= count - 1 <= 60 and size << (count - 1) <= max_sparseness * max_buckets
}

// The seconds that the first `count` tallies have before one of the target's buckets.
spec fn tallied(tallies: [Counters?], count: Int, bucket: Int) -> Int {
  claim result >= 0
  decreases max(count, 0)

  if count <= 0 or count > tallies.size { return 0 }
  tallied(tallies, count - 1, bucket) + tally_before(tallies[count - 1], bucket << (count - 1))
}

proof fn nothing_tallied(tallies: [Counters?], count: Int, bucket: Int) {
  require every folds in 0..tallies.size { tallies[folds] is none }
  claim tallied(tallies, count, bucket) == 0
  decreases max(count, 0)

  if count > 0 { nothing_tallied(tallies, count - 1, bucket) }
}

proof fn tally_is_within(tallies: [Counters?], count: Int, folds: Int, bucket: Int) {
  require 0 <= folds < count <= tallies.size
  claim tally_before(tallies[folds], bucket << folds) <= tallied(tallies, count, bucket)
  decreases count

  if folds < count - 1 { tally_is_within(tallies, count - 1, folds, bucket) }
}

proof fn one_tally_changes(
  tallies: [Counters?],
  before: [Counters?],
  count: Int,
  folds: Int,
  bucket: Int,
) {
  require 0 <= count <= tallies.size, tallies.size == before.size, 0 <= folds < tallies.size
  require every other in 0..count { other == folds or tallies[other] == before[other] }
  claim tallied(tallies, count, bucket)
    == tallied(before, count, bucket)
      + if folds >= count {
        0
      } else {
        tally_before(tallies[folds], bucket << folds) - tally_before(before[folds], bucket << folds)
      }

  decreases count

  if count > 0 { one_tally_changes(tallies, before, count - 1, folds, bucket) }
}

proof fn tally_folds(coarse: Counters, finer: Counters, size: Int, folds: Int) {
  require 0 <= size, 0 <= folds, finer.has_size(size << (folds + 1)), coarse.is_tidy()
  require coarse.list().size == (finer.list().size / 2).round_up(rows.lanes),
    seconds.is_fold(coarse.list(), finer.list())
  claim coarse.has_size(size << folds)
  claim every i in 0..size + 1 {
    sum_before(coarse.list(), i << folds) == sum_before(finer.list(), i << (folds + 1))
  } by {
    seconds.sums_fold(coarse.list(), finer.list(), i << folds)
  }
}

proof fn runs_are_folded(report: Histogram, sums: [u64], padded: [u64], skipped: Int, folds: Int) {
  require 0 <= folds, 0 <= skipped, skipped + report.size() <= sums.size << folds
  require every i in 0..sums.size {
    sums[i]
      == sum_before(report.list(), min((i + 1) * (1 << folds) - skipped, report.size()))
        - sum_before(report.list(), max(i * (1 << folds) - skipped, 0))
  }

  require padded.size >= sums.size, every i in 0..padded.size { padded[i] == count_at(sums, i) }
  claim seconds.is_folded(padded, report.list(), skipped, folds)

  is_well_formed(report)
  prove every i in 0..padded.size + 1 {
    sum_before(padded, i) == sum_before(report.list(), (i << folds) - skipped)
  } by {
    runs_add_up(report, sums, padded, skipped, folds, i)
  }
}

proof fn runs_add_up(
  report: Histogram,
  sums: [u64],
  padded: [u64],
  skipped: Int,
  folds: Int,
  index: Int,
) {
  require 0 <= folds, 0 <= skipped, skipped + report.size() <= sums.size << folds
  require every i in 0..sums.size {
    sums[i]
      == sum_before(report.list(), min((i + 1) * (1 << folds) - skipped, report.size()))
        - sum_before(report.list(), max(i * (1 << folds) - skipped, 0))
  }

  require padded.size >= sums.size, every i in 0..padded.size { padded[i] == count_at(sums, i) }
  require 0 <= index <= padded.size
  claim sum_before(padded, index) == sum_before(report.list(), (index << folds) - skipped)
  decreases index

  is_well_formed(report)
  if index > 0 {
    runs_add_up(report, sums, padded, skipped, folds, index - 1)
    high = (index << folds) - skipped
    if high >= report.size() { seconds.sums_stop(report.list(), report.size(), high) }
    if index > sums.size { prove sums.size << folds <= (index - 1) << folds }
  }
}
