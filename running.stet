part of levels

// A running total's grid soon stops changing. From then on, a short report can be added straight to
// its counters, with no survey and no tallies.

// Merges a report into a running total. It gives the same histogram and the same failures as
// `total = merge([total, report], limit, origin)`, and usually doesn't have to copy the total. If
// it fails, the total is left as it was.
pub simd fn Histogram.add(edit self, report: Histogram, limit: Limit, origin: Level = 0)
    fails MergeError {
  claim never panics except [too_large_for_memory]
  claim before too_large_for_memory(target) {
    is_too_large(target, [old self, report], limit, origin)
  }

  claim succeeds == can_merge([old self, report], limit, origin)
  claim terminates
  claim if succeeds { @size() <= limit }
  claim if succeeds { @is_merge_of([old self, report], limit, origin) }
  claim if fails reason { reason.is_true_of([old self, report], limit, origin) }
  claim if fails { self == old self }

  // A short report only costs a full merge if it changes the grid, or the total is still small.
  claim if succeeds and @grid() == (old self).grid() and report.is_small_beside(old self) {
    merge_any never called
  }

  if edit @form is :listed(total) and total.place(report, limit, origin) is some(placement) {
    total.add(report, placement)
    proof stays_on_its_grid(self, old self, report, [old self, report], limit, origin)
    return
  }

  if report.size() == 0 and is_allowed(@grid(), limit, origin) {
    proof nothing_is_added(self, report, limit, origin)
    return
  }

  proof is_well_formed(report)
  self = merge_any([copy self, report], limit, origin)
  proof grid_had_room(self, old self, report, limit, origin)
}

// Merges `pair`, which has `total` and `report` in either order.
simd fn merge_pair(
  pair: [Histogram],
  total: Histogram,
  report: Histogram,
  limit: Limit,
  origin: Level,
) -> Histogram fails MergeError {
  proved require pair == [total, report] or pair == [report, total]
  claim never panics except [too_large_for_memory]
  claim before too_large_for_memory(target) { is_too_large(target, pair, limit, origin) }
  claim if succeeds { result.size() <= limit }
  claim if succeeds { result.is_merge_of(pair, limit, origin) }
  claim if fails reason { reason.is_true_of(pair, limit, origin) }

  if total.form is :listed(listed) and listed.place(report, limit, origin) is some(placement) {
    var sum = Listed {
      start: listed.start,
      width: listed.width,
      size: listed.size,
      total: listed.total,
      counters: listed.counters.copied(),
    }

    sum.add(report, placement)
    merged = Histogram { form: :listed(sum) }
    proof stays_on_its_grid(merged, total, report, pair, limit, origin)
    return merged
  }

  merge_any(pair, limit, origin)
}

// Whether a total can keep its grid. It may have been made with another limit or origin, or none.
inline fn is_allowed(span: Grid, limit: Limit, origin: Level) -> Bool {
  claim result == (span.size <= limit and span.lines_up_with(origin))

  span.size <= limit and whole_buckets(span.start - origin, span.width) is not none
}

// Where a report goes on a grid: it starts `at` of its own buckets in, and takes `folds` to get to
// the grid's width.
data Placement { at: Size, folds: Size }

spec fn Placement.is_for(self, report: Histogram, span: Grid) -> Bool {
  report.is_short()
    and @folds <= max_block_folds
    and report.nests_in(span)
    and @at * report.width() == report.start() - span.start
    and @folds == span.width.trailing_zeros() - report.grid().width.trailing_zeros()
}

// Returns where `report` goes, if it's short and merging it would leave this grid as it is. Returns
// none for anything else, which includes all that a merge would refuse.
inline fn Listed.place(self, report: Histogram, limit: Limit, origin: Level) -> Placement? {
  claim never panics
  claim if result is some(placement) {
    placement.is_for(report, @grid())
      and @size <= limit
      and @grid().lines_up_with(origin)
      and @total + report.total_seconds() <= u64.max_value()
  }

  claim if report.is_short()
      and report.nests_in(@grid())
      and @width <= 64 * report.width()
      and is_allowed(@grid(), limit, origin)
      and @total + report.total_seconds() <= u64.max_value() {
    result is not none
  }

  if not report.is_short() or not is_allowed(@grid(), limit, origin) { return none }
  if @total.checked_add(report.total_seconds()) is none { return none }

  span = report.grid()
  proof has_a_place(report, @grid())
  folds = folds_between(span.width, @width)
  if not (0 <= folds <= max_block_folds and @width >> folds == span.width) { return none }

  at = try whole_buckets(span.start - @start, span.width)
  proof grid.is_a_multiple(span.start - @start, at, span.width)
  if at < 0 or (at + span.size - 1) >> folds >= @size { return none }
  proof fits_in_place(report, @grid(), at, folds)
  Placement { at, folds }
}

inline fn Listed.add(edit self, report: Histogram, placement: Placement) {
  spec before = (old @counters).list()
  spec span = (old self).grid()

  proved require placement.is_for(report, span), @total + report.total_seconds() <= u64.max_value()
  claim never panics
  claim @grid() == span and @total == old @total + report.total_seconds()
  claim every i in 0..span.size + 1 {
    sum_before(@counters.list(), i) == sum_before(before, i) + report.seconds_below(span.edge(i))
  }

  proof is_placed(report, span, placement.at, placement.folds)
  report.add_short_to(edit @counters, placement.at, placement.folds)
  @total += report.total_seconds()
  proof stays_trimmed(@counters.list(), before, span.size, report, placement.at, placement.folds)
}
