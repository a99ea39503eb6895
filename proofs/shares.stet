part of levels

// Lemmas about adding up reports. The short ones' share of the sum is added apart from the others'.

// The seconds that the short reports, or else the others, have before one of the target's buckets.
spec fn share(reports: [Histogram], is_short: Bool, target: Grid, bucket: Int) -> Int {
  opaque

  reports.sum(report => if report.is_short() == is_short {
    report.seconds_below(target.edge(bucket))
  } else {
    0
  })
}

spec fn share_total(reports: [Histogram], is_short: Bool) -> Int {
  reports.sum(report => if report.is_short() == is_short { report.total_seconds() } else { 0 })
}

spec fn is_share(sums: Counters, reports: [Histogram], is_short: Bool, target: Grid) -> Bool {
  sums.has_size(target.size) and every i in 0..target.size + 1 {
    sum_before(sums.list(), i) == share(reports, is_short, target, i)
  }
}

spec fn can_add_up(reports: [Histogram], target: Grid, total: Int) -> Bool {
  1 <= target.size <= max_buckets
    and all_seconds(reports) <= total
    and every report in reports { report.nests_in(target) }
}

// Whether no report that has seconds takes more folds than this to get to the target's width.
spec fn is_within_folds(reports: [Histogram], target: Grid, folds: Int) -> Bool {
  every report in reports {
    report.size() == 0
      or target.width.trailing_zeros() - report.grid().width.trailing_zeros() <= folds
  }
}

spec fn Histogram.can_join(self, pending: Batch, target: Grid) -> Bool {
  @size() == 0 or pending.reaches(target.width.trailing_zeros() - @grid().width.trailing_zeros())
}

proof fn no_share(reports: [Histogram], is_short: Bool, target: Grid) {
  claim every i in 0..target.size + 1 { share(reports[..0], is_short, target, i) == 0 }
}

proof fn share_grows(reports: [Histogram], done: Int, is_short: Bool, target: Grid) {
  require 0 <= done < reports.size

  spec report = reports[done]
  claim every i in 0..target.size + 1 {
    share(reports[..done + 1], is_short, target, i)
      == share(reports[..done], is_short, target, i)
        + if report.is_short() == is_short { report.seconds_below(target.edge(i)) } else { 0 }
  }
}

proof fn shares_join(reports: [Histogram], done: Int, more: Int, target: Grid) {
  require 0 <= done, 0 <= more, done + more <= reports.size
  claim every i in 0..target.size + 1 {
    share(reports[..done + more], true, target, i)
      == share(reports[..done], true, target, i) + share(reports[done..][..more], true, target, i)
  }
}

proof fn shares_make_the_whole(reports: [Histogram], target: Grid, bucket: Int) {
  spec short = share(reports, true, target, bucket)
  spec long = share(reports, false, target, bucket)
  claim short + long == all_seconds_below(reports, target.edge(bucket))
  claim 0 <= short <= share_total(reports, true) and 0 <= long <= share_total(reports, false)
  claim share_total(reports, true) + share_total(reports, false) == all_seconds(reports)

  prove every report in reports {
    0 <= report.seconds_below(target.edge(bucket)) <= report.total_seconds()
  } by {
    below_is_within_total(report, target.edge(bucket))
  }
}

proof fn share_is_within_total(reports: [Histogram], done: Int, is_short: Bool, target: Grid) {
  require 0 <= done <= reports.size
  claim share(reports[..done], is_short, target, target.size) <= all_seconds(reports)

  shares_make_the_whole(reports[..done], target, target.size)
}

proof fn share_ends_with_its_total(reports: [Histogram], is_short: Bool, target: Grid) {
  require every report in reports { report.nests_in(target) }
  claim share(reports, is_short, target, target.size) == share_total(reports, is_short)

  prove every report in reports {
    report.seconds_below(target.edge(target.size)) == report.total_seconds()
  } by {
    is_well_formed(report)
  }
}

// All that adding the next report to its share depends on.
proof fn is_next(reports: [Histogram], done: Int, target: Grid, at: Int, folds: Int) {
  require 0 <= done < reports.size

  spec report = reports[done]

  require report.size() > 0, report.nests_in(target)
  require folds == target.width.trailing_zeros() - report.grid().width.trailing_zeros()
  require at * report.width() == report.start() - target.start

  claim 0 <= folds <= max_folds
    and 0 <= at <= 2 * grid.max_level
    and at + report.size() <= target.size << folds
  claim target.size << folds <= 2 * grid.max_level
  claim seconds.ends_by(report.list(), (target.size << folds) - at)
  claim total_of(report.list()) == report.total_seconds()
  claim sum_before(report.list(), (target.size << folds) - at) == report.total_seconds()
  claim share(reports[..done], report.is_short(), target, target.size) + report.total_seconds()
    <= all_seconds(reports)
  claim every i in 0..target.size + 1 {
    share(reports[..done + 1], report.is_short(), target, i)
      == share(reports[..done], report.is_short(), target, i)
        + sum_before(report.list(), (i << folds) - at)
  }

  is_well_formed(report)
  is_placed(report, target, at, folds)
  share_is_within_total(reports, done + 1, report.is_short(), target)
}

proof fn total_is_at_the_end(sums: Counters, size: Int) {
  require sums.has_size(size)
  claim total_of(sums.list()) == sum_before(sums.list(), size)
}
