part of levels

// Lemmas about adding a report to a running total without changing its grid.

proof fn has_a_place(report: Histogram, span: Grid) {
  spec width = report.grid().width
  spec folds = span.width.trailing_zeros() - width.trailing_zeros()
  spec distance = report.start() - span.start

  require report.size() >= 1

  claim if report.nests_in(span) and span.width <= 64 * width {
    0 <= folds <= max_block_folds
      and span.width >> folds == width
      and distance % width == 0
      and distance / width >= 0
      and (distance / width + report.size() - 1) >> folds < span.size
  }

  if report.nests_in(span) and span.width <= 64 * width {
    is_placed(report, span, distance / width, folds)
    prove folds <= max_block_folds
  }
}

proof fn fits_in_place(report: Histogram, span: Grid, at: Int, folds: Int) {
  require report.size() >= 1, 0 <= folds <= max_block_folds, span.width >> folds == report.width()
  require folds == span.width.trailing_zeros() - report.grid().width.trailing_zeros()
  require at >= 0,
    at * report.width() == report.start() - span.start,
    (at + report.size() - 1) >> folds < span.size
  claim report.nests_in(span)

  prove span.width == report.width() << folds

  mul_monotonic(at + report.size(), span.size << folds, report.width())
  grid.is_a_multiple(report.start() - span.start, at, report.width())
}

proof fn stays_trimmed(
  sums: [u64],
  before: [u64],
  size: Int,
  report: Histogram,
  at: Int,
  folds: Int,
) {
  require 0 <= at, 0 <= folds, report.size() >= 1, at + report.size() <= size << folds
  require seconds.is_trimmed(before, size, total_of(before)), sums.size == before.size
  require total_of(sums) == total_of(before) + report.total_seconds()
  require every i in 0..before.size + 1 {
    sum_before(sums, i) == sum_before(before, i) + sum_before(report.list(), (i << folds) - at)
  }

  claim seconds.is_trimmed(sums, size, total_of(sums))

  is_well_formed(report)
  prove size >= 1
  seconds.sums_stop(before, size, size)
  seconds.sums_stop(report.list(), report.size(), (size << folds) - at)
  seconds.ends_at_its_total(sums, size)
  prove sum_before(sums, 1) >= sum_before(before, 1)
}

// A total whose grid has room for a report is on the finest grid for the two.
proof fn stays_on_its_grid(
  sum: Histogram,
  total: Histogram,
  report: Histogram,
  pair: [Histogram],
  limit: Int,
  origin: Int,
) {
  spec span = total.grid()

  require pair.size == 2,
    (pair[0] == total and pair[1] == report) or (pair[0] == report and pair[1] == total)
  require report.size() > 0, report.nests_in(span), span.size <= limit, span.lines_up_with(origin)
  require sum.grid() == span, sum.total_seconds() == total.total_seconds() + report.total_seconds()
  require every i in 0..span.size + 1 {
    sum_before(sum.list(), i) == sum_before(total.list(), i) + report.seconds_below(span.edge(i))
  }

  claim sum.is_merge_of(pair, limit, origin)

  grid.edges_are_shared(span, report.grid(), origin)
  grid.doubling_by_parts(span.width, span.width)
  prove every i in 0..span.size + 1 {
    sum_before(sum.list(), i) == all_seconds_below(pair, span.edge(i))
  } by {
    below_an_edge(total, i)
    prove total.edge(i) == span.edge(i)
  }

  has_the_sums(sum, sum.list(), pair)
  prove is_finest_for(span, pair, limit, origin)
  prove all_line_up(pair, origin)
  prove all_seconds(pair) == sum.total_seconds()
  unfold sum.is_merge_of(pair, limit, origin)
}

// A total is its own merge with a report that has no seconds, if its grid is allowed.
proof fn nothing_is_added(total: Histogram, report: Histogram, limit: Int, origin: Int) {
  spec span = total.grid()

  require report.size() == 0, span.size <= limit, span.lines_up_with(origin)

  claim total.is_merge_of([total, report], limit, origin)
}

// A merge only leaves a total's grid as it was if that's allowed, and has room for the report.
proof fn grid_had_room(
  sum: Histogram,
  total: Histogram,
  report: Histogram,
  limit: Int,
  origin: Int,
) {
  spec span = total.grid()

  require sum.is_merge_of([total, report], limit, origin)

  claim if sum.grid() == span and total.total_seconds() > 0 {
    span.size <= limit
      and span.lines_up_with(origin)
      and report.nests_in(span)
      and total.total_seconds() + report.total_seconds() <= u64.max_value()
  }

  is_well_formed(sum)
  if sum.grid() == span and total.total_seconds() > 0 and report.size() > 0 {
    grid.edges_are_shared(span, report.grid(), origin)
  }
}
