part of levels

// Lemmas about one merge: that its sums make a histogram, and that no other answer is right.

// All that adding up the reports needs. The quietest and the loudest reach the target's end
// buckets.
spec fn Plan.is_for(self, reports: [Histogram]) -> Bool {
  @target.size >= 1
    and 0 < @found.total
    and @found.total == all_seconds(reports)
    and @found.long_total == share_total(reports, false)
    and @found.suits(reports, @target)
    and (every report in reports { report.nests_in(@target) })
    and (any report in reports {
      report.size() > 0 and report.start() < @target.start + @target.width
    })
    and (any report in reports {
      report.size() > 0 and report.grid().end > @target.end - @target.width
    })
}

proof fn has_no_seconds(reports: [Histogram]) {
  claim (all_seconds(reports) == 0) == every report in reports { report.size() == 0 }
  claim all_seconds(reports) >= 0
}

proof fn all_nest(target: Grid, reports: [Histogram], limit: Int, origin: Int) {
  require has_room_for(target, reports, limit, origin), all_line_up(reports, origin)
  claim every report in reports { report.nests_in(target) }
}

proof fn below_the_ends(reports: [Histogram], span: Grid, level: Int) {
  require every report in reports { report.size() == 0 or span.holds(report.grid()) }
  claim if level <= span.start { all_seconds_below(reports, level) == 0 }
  claim if level >= span.end { all_seconds_below(reports, level) == all_seconds(reports) }

  prove every report in reports {
    (level > span.start or report.seconds_below(level) == 0)
      and (level < span.end or report.seconds_below(level) == report.total_seconds())
  } by {
    below_is_within_total(report, level)
  }
}

proof fn one_report_counts(reports: [Histogram], index: Int, level: Int) {
  require 0 <= index < reports.size

  spec report = reports[index]
  claim all_seconds_below(reports, level) >= report.seconds_below(level)
  claim all_seconds(reports) - all_seconds_below(reports, level)
    >= report.total_seconds() - report.seconds_below(level)

  prove every one in reports { 0 <= one.seconds_below(level) <= one.total_seconds() } by {
    below_is_within_total(one, level)
  }
}

// The quietest report has seconds in a tight grid's first bucket, and the loudest in its last.
proof fn sums_are_trimmed(sums: [u64], reports: [Histogram], target: Grid) {
  require target.size >= 1, target.size <= sums.size, seconds.ends_by(sums, target.size)
  require every report in reports { report.nests_in(target) }
  require every i in 0..target.size + 1 {
    sum_before(sums, i) == all_seconds_below(reports, target.edge(i))
  }

  require any report in reports {
    report.size() > 0 and report.start() < target.start + target.width
  }

  require any report in reports {
    report.size() > 0 and report.grid().end > target.end - target.width
  }

  claim seconds.is_trimmed(sums, target.size, all_seconds(reports))
  claim sum_before(sums, target.size) == all_seconds(reports)

  below_the_ends(reports, target, target.edge(target.size))
  seconds.sums_stop(sums, target.size, target.size)
  if reports.find_where(
    report => report.size() > 0 and report.start() < target.start + target.width
  ) is some(first) {
    one_report_counts(reports, first, target.edge(1))
    below_is_within_total(reports[first], target.edge(1))
    prove sum_before(sums, 1) > 0
  }

  if reports.find_where(
    report => report.size() > 0 and report.grid().end > target.end - target.width
  ) is some(last) {
    one_report_counts(reports, last, target.edge(target.size - 1))
    reaches_the_last_bucket(reports[last], target)
  }
}

proof fn reaches_the_last_bucket(report: Histogram, target: Grid) {
  require report.size() > 0,
    report.nests_in(target),
    target.size >= 1,
    report.grid().end > target.end - target.width
  claim report.seconds_below(target.edge(target.size - 1)) < report.total_seconds()

  folds = target.width.trailing_zeros() - report.grid().width.trailing_zeros()
  at = (report.start() - target.start) / report.width()
  is_well_formed(report)
  is_placed(report, target, at, folds)
  last = ((target.size - 1) << folds) - at
  seconds.sums_grow(report.list(), last, report.size() - 1)
}

proof fn has_the_sums(merged: Histogram, sums: [u64], reports: [Histogram]) {
  require every i in 0..merged.size() { merged.count(i) == count_at(sums, i) }
  require every i in 0..merged.size() + 1 {
    sum_before(sums, i) == all_seconds_below(reports, merged.grid().edge(i))
  }

  claim merged.has_the_seconds_of(reports)

  prove every i in 0..merged.size() + 1 {
    merged.seconds_below(merged.edge(i)) == all_seconds_below(reports, merged.edge(i))
  } by {
    below_an_edge(merged, i)
    seconds.sums_of_part(sums, merged.list(), 0, i)
  }
}

proof fn a_merge_was_possible(merged: Histogram, reports: [Histogram], limit: Int, origin: Int) {
  require merged.is_merge_of(reports, limit, origin)

  about merged.is_merge_of(reports, limit, origin), can_merge(reports, limit, origin)
  claim can_merge(reports, limit, origin)
}

proof fn a_refusal_was_needed(reason: MergeError, reports: [Histogram], limit: Int, origin: Int) {
  require reason.is_true_of(reports, limit, origin)

  about reason.is_true_of(reports, limit, origin), can_merge(reports, limit, origin)
  claim not can_merge(reports, limit, origin)

  has_no_seconds(reports)
  if reason is :incompatible_widths(first, second) {
    a = reports[first].grid()
    b = reports[second].grid()
    grid.doubling_by_parts(a.width, b.width)
    grid.doubling_by_parts(b.width, a.width)
    prove every span: Grid { not has_room_for(span, reports, limit, origin) } by {
      grid.doubling_by_parts(span.width, a.width)
      grid.doubling_by_parts(span.width, b.width)
    }
  }
}

proof fn merges_are_alike(
  a: Histogram,
  b: Histogram,
  reports: [Histogram],
  limit: Int,
  origin: Int,
) {
  require a.is_merge_of(reports, limit, origin), b.is_merge_of(reports, limit, origin)
  claim a.has_the_buckets_of(b)

  is_well_formed(a)
  is_well_formed(b)
  if a.size() > 0 {
    prove a.grid().holds(b.grid()) and b.grid().holds(a.grid())
    grid.doubling_by_parts(a.grid().width, b.grid().width)
    grid.doubling_by_parts(b.grid().width, a.grid().width)
    prove a.grid() == b.grid()
    prove every i in 0..a.size() + 1 { sum_before(a.list(), i) == sum_before(b.list(), i) } by {
      below_an_edge(a, i)
      below_an_edge(b, i)
    }

    prove every i in 0..a.size() { a.count(i) == b.count(i) } by {
      prove sum_before(a.list(), i + 1) == sum_before(b.list(), i + 1)
    }
  }
}
