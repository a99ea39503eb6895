part of levels

// Lemmas about what a survey finds, and why that's enough to pick the finest grid.

// What a survey has found once it has seen the first `done` reports.
spec fn Survey.describes(self, reports: [Histogram], done: Int, origin: Int) -> Bool {
  0 <= done <= reports.size
    and @total == all_seconds(reports[..done])
    and @long_total == share_total(reports[..done], false)
    and @odd % 2 == 1
    and @powers >= 0
    and 0 <= @buckets <= max_buckets
    and (every i in 0..done {
      reports[i].size() == 0 or @includes(reports[i].grid(), origin)
    })
    and (any report in reports { report.size() > 0 and report.start() == @low })
    and (any report in reports { report.size() > 0 and report.grid().end == @high })
    and (@powers == 0
      or any report in reports { report.size() > 0 and @is_widest(report.grid().width) })
}

spec fn Survey.includes(self, span: Grid, origin: Int) -> Bool {
  span.lines_up_with(origin)
    and @low <= span.start
    and span.end <= @high
    and grid.odd_factor(span.width) == @odd
    and @powers > 0
    and @powers.trailing_zeros() <= span.width.trailing_zeros() < @powers.bit_width()
}

spec fn Survey.is_widest(self, width: Width) -> Bool {
  @powers > 0
    and grid.odd_factor(width) == @odd
    and width.trailing_zeros() == @powers.bit_width() - 1
}

spec fn Survey.has_widths(self) -> Bool {
  @odd % 2 == 1 and @powers > 0 and @odd << (@powers.bit_width() - 1) <= 2 * grid.max_level
}

// Whether no report is narrower than the survey says, and the target's range suits that width.
spec fn Survey.suits(self, reports: [Histogram], target: Grid) -> Bool {
  @has_widths()
    and 0 <= @buckets <= max_buckets
    and 0 <= target.width.trailing_zeros() - @powers.trailing_zeros() <= max_folds
    and target.size << (target.width.trailing_zeros() - @powers.trailing_zeros())
      <= 2 * grid.max_level
    and is_within_folds(reports, target, target.width.trailing_zeros() - @powers.trailing_zeros())
}

proof fn has_a_widest(found: Survey, reports: [Histogram], origin: Int) {
  require found.describes(reports, reports.size, origin)
  claim found.has_widths()

  if reports.first_where(report => report.size() > 0 and found.is_widest(report.grid().width))
      is some(widest) {
    grid.width_splits(widest.grid().width)
  }
}

proof fn one_more_power(powers: Int, twos: Int) {
  require 0 <= powers <= Int.max_value(), 0 <= twos <= max_folds

  spec more = powers | (1 << twos)
  claim more > 0
  claim more.bit_width() == max(powers.bit_width(), twos + 1)
  claim more.trailing_zeros() == if powers == 0 { twos } else { min(powers.trailing_zeros(), twos) }
}

proof fn totals_grow(reports: [Histogram], done: Int) {
  require 0 <= done < reports.size

  spec report = reports[done]
  claim all_seconds(reports[..done + 1]) == all_seconds(reports[..done]) + report.total_seconds()
  claim all_seconds(reports[..done + 1]) <= all_seconds(reports)
  claim share_total(reports[..done + 1], false)
    == share_total(reports[..done], false)
      + if report.is_short() { 0 } else { report.total_seconds() }
}

// A grid has room for the reports exactly when it covers their range at a doubling of the widest.
proof fn fits_by_survey(
  span: Grid,
  reports: [Histogram],
  found: Survey,
  widest: Width,
  needs: Needs,
) {
  require found.describes(reports, reports.size, needs.origin), found.is_widest(widest)
  require needs.low == found.low, needs.high == found.high
  claim has_room_for(span, reports, needs.limit, needs.origin)
    == (span.meets(needs) and grid.is_doubling(span.width, widest))

  grid.doubling_by_parts(span.width, widest)
  prove every report in reports {
    grid.is_doubling(span.width, report.grid().width)
      == (grid.odd_factor(span.width) == grid.odd_factor(report.grid().width)
        and span.width.trailing_zeros() >= report.grid().width.trailing_zeros())
  } by {
    grid.doubling_by_parts(span.width, report.grid().width)
  }
}

proof fn finest_by_survey(
  target: Grid?,
  reports: [Histogram],
  found: Survey,
  widest: Width,
  needs: Needs,
) {
  require found.describes(reports, reports.size, needs.origin), found.is_widest(widest)
  require needs.low == found.low, needs.high == found.high
  require grid.is_finest(target, needs, widest)
  claim if target is some(span) {
    is_finest_for(span, reports, needs.limit, needs.origin)
  } else {
    every other: Grid { not has_room_for(other, reports, needs.limit, needs.origin) }
  }

  if target is some(span) { fits_by_survey(span, reports, found, widest, needs) }
}

proof fn survey_suits(
  found: Survey,
  reports: [Histogram],
  target: Grid,
  widest: Width,
  origin: Int,
) {
  require found.describes(reports, reports.size, origin),
    found.has_widths(),
    found.is_widest(widest)
  require grid.is_doubling(target.width, widest)
  claim found.suits(reports, target)

  grid.doubling_by_parts(target.width, widest)
  grid.width_splits(target.width)
  twos = target.width.trailing_zeros()
  folds = twos - found.powers.trailing_zeros()
  seconds.shift_grows(target.size, folds, twos)
}
