part of levels

// A running total's grid soon stops changing. From then on, a short report can be added straight to
// its counters, with no survey and no tallies.

// Merges a report into a running total. It gives the same histogram and the same failures as
// `total = merge([total, report], limit, origin)`, and usually doesn't have to copy the total. If
// it fails, the total is left as it was.
pub simd fn Histogram.add(edit self, report: Histogram, limit: Limit, origin: Level = 0)
    fails MergeError {
  claim never panics except [too_large_for_memory]
  claim before too_large_for_memory(target) {
    is_too_large(target, [old self, report], limit, origin)
  }

  claim succeeds == can_merge([old self, report], limit, origin)
  claim terminates
  claim if succeeds { @size() <= limit }
  claim if succeeds { @is_merge_of([old self, report], limit, origin) }
  claim if fails reason { reason.is_true_of([old self, report], limit, origin) }
  claim if fails { self == old self }

  // A short report only costs a full merge if it changes the grid, or the total is still small.
  claim if succeeds and @grid() == (old self).grid() and report.is_small_beside(old self) {
    merge_any never called
  }

  if @place(report, limit, origin) is some(placement) {
    @add_at(placement, report, proof_only(limit), proof_only(origin))
    return
  }

  if report.size() == 0 and is_allowed(@grid(), limit, origin) {
    proof nothing_is_added(self, report, limit, origin)
    return
  }

  proof is_well_formed(report)
  self = merge_any([copy self, report], limit, origin)
  proof grid_had_room(self, old self, report, limit, origin)
}

// The same shortcut for `merge`, on a copy of the total. Returns none if it doesn't apply.
simd fn Histogram.plus(self, report: Histogram, limit: Limit, origin: Level) -> Histogram? {
  claim never panics
  claim if result is some(sum) { sum.is_sum_of(self, report, limit, origin) }

  placement = try @place(report, limit, origin)
  var sum = @copied()
  sum.add_at(placement, report, proof_only(limit), proof_only(origin))
  sum
}

// Whether this is the merge of the two, in either order.
spec fn Histogram.is_sum_of(
  self,
  total: Histogram,
  report: Histogram,
  limit: Int,
  origin: Int,
) -> Bool {
  @size() <= limit
    and @is_merge_of([total, report], limit, origin)
    and @is_merge_of([report, total], limit, origin)
}

// Whether a total can keep its grid. It may have been made with another limit or origin, or none.
inline fn is_allowed(span: Grid, limit: Limit, origin: Level) -> Bool {
  claim result == (span.size <= limit and span.lines_up_with(origin))

  span.size <= limit and whole_buckets(span.start - origin, span.width) is not none
}

// Where a report goes on a grid: it starts `at` of its own buckets in, and takes `folds` to get to
// the grid's width.
data Placement { at: Size, folds: Size }

spec fn Placement.is_on(self, span: Grid, report: Histogram) -> Bool {
  report.is_short()
    and @folds <= max_block_folds
    and report.nests_in(span)
    and @at * report.width() == report.start() - span.start
    and @folds == span.width.trailing_zeros() - report.grid().width.trailing_zeros()
}

// Whether the report goes here on the total's grid, and merging the two would keep that grid.
spec fn Placement.is_for(
  self,
  total: Histogram,
  report: Histogram,
  limit: Int,
  origin: Int,
) -> Bool {
  span = total.grid()
  total.form is :listed(_)
    and span.size <= limit
    and span.lines_up_with(origin)
    and total.total_seconds() + report.total_seconds() <= u64.max_value()
    and @is_on(span, report)
}

// Returns where `report` goes, if it's short and merging it would leave this grid as it is. Returns
// none for anything else, which includes all that a merge would refuse. A packed total has no list
// of counters to add to, so it has no place for any report.
inline fn Histogram.place(self, report: Histogram, limit: Limit, origin: Level) -> Placement? {
  claim never panics
  claim if result is some(placement) { placement.is_for(self, report, limit, origin) }
  claim if @form is :listed(_)
      and report.is_short()
      and report.nests_in(@grid())
      and @width() <= 64 * report.width()
      and is_allowed(@grid(), limit, origin)
      and @total_seconds() + report.total_seconds() <= u64.max_value() {
    result is not none
  }

  :listed(listed) = @form else return none
  if not report.is_short() or not is_allowed(listed.grid(), limit, origin) { return none }
  if listed.total.checked_add(report.total_seconds()) is none { return none }

  span = report.grid()
  proof has_a_place(report, @grid())
  folds = folds_between(span.width, listed.width)
  if not (0 <= folds <= max_block_folds and listed.width >> folds == span.width) { return none }

  at = try whole_buckets(span.start - listed.start, span.width)
  proof grid.is_a_multiple(span.start - listed.start, at, span.width)
  if at < 0 or (at + span.size - 1) >> folds >= listed.size { return none }
  proof fits_in_place(report, @grid(), at, folds)
  Placement { at, folds }
}

// Adds a report at the place that was found for it.
inline fn Histogram.add_at(
  edit self,
  placement: Placement,
  report: Histogram,
  limit: ProofOnly<Limit>,
  origin: ProofOnly<Level>,
) {
  proved require placement.is_for(self, report, limit, origin)
  claim never panics
  claim @is_sum_of(old self, report, limit, origin)

  if edit @form is :listed(listed) {
    listed.add(report, placement)
  } else {
    panic("only a listed total has a place for a report")
  }

  proof stays_on_its_grid(self, old self, report, [old self, report], limit, origin)
  proof stays_on_its_grid(self, old self, report, [report, old self], limit, origin)
}

inline fn Listed.add(edit self, report: Histogram, placement: Placement) {
  spec before = (old @counters).list()
  spec span = (old self).grid()

  proved require placement.is_on(span, report), @total + report.total_seconds() <= u64.max_value()
  claim never panics
  claim @grid() == span and @total == old @total + report.total_seconds()
  claim every i in 0..span.size + 1 {
    sum_before(@counters.list(), i) == sum_before(before, i) + report.seconds_below(span.edge(i))
  }

  proof is_placed(report, span, placement.at, placement.folds)
  report.add_short_to(edit @counters, placement.at, placement.folds)
  @total += report.total_seconds()
  proof stays_trimmed(@counters.list(), before, span.size, report, placement.at, placement.folds)
}
