part of levels

// The terms in which the package's claims are written. None of this is built.

// The stored counts, and then zeros.
spec fn Histogram.list(self) -> [u64] {
  match @form {
    :packed(short) => short.list()
    :listed(listed) => listed.counters.list()
  }
}

// The seconds in a bucket, as `counts()` gives them.
pub spec fn Histogram.count(self, bucket: Int) -> Int { count_at(@list(), bucket) }

// The lower edge of a bucket.
pub spec fn Histogram.edge(self, bucket: Int) -> Int { @start() + bucket * @width() }

// The seconds in the buckets that start below a level.
pub spec fn Histogram.seconds_below(self, level: Int) -> Int {
  opaque

  range_list(0, @size()).sum(i => if @edge(i) < level { @count(i) } else { 0 })
}

pub spec fn all_seconds(reports: [Histogram]) -> Int {
  reports.sum(report => report.total_seconds())
}

pub spec fn all_seconds_below(reports: [Histogram], level: Int) -> Int {
  reports.sum(report => report.seconds_below(level))
}

// Whether this is exactly what merging the reports should give: all of their seconds, each in its
// bucket, on the finest grid that has room for them.
pub spec fn Histogram.is_merge_of(self, reports: [Histogram], limit: Int, origin: Int) -> Bool {
  opaque

  all_line_up(reports, origin)
    and @total_seconds() == all_seconds(reports)
    and (@size() == 0
      or (is_finest_for(@grid(), reports, limit, origin) and @has_the_seconds_of(reports)))
}

// Whether the seconds below each of its edges are the ones that the reports have there.
pub spec fn Histogram.has_the_seconds_of(self, reports: [Histogram]) -> Bool {
  every i in 0..@size() + 1 {
    @seconds_below(@edge(i)) == all_seconds_below(reports, @edge(i))
  }
}

pub spec fn Histogram.has_the_buckets_of(self, other: Histogram) -> Bool {
  @size() == other.size()
    and (@size() == 0 or (@start() == other.start() and @width() == other.width()))
    and every i in 0..@size() { @count(i) == other.count(i) }
}

pub spec fn all_line_up(reports: [Histogram], origin: Int) -> Bool {
  every report in reports { report.size() == 0 or report.grid().lines_up_with(origin) }
}

// Whether a merge could use this grid.
spec fn has_room_for(span: Grid, reports: [Histogram], limit: Int, origin: Int) -> Bool {
  span.size <= limit
    and span.lines_up_with(origin)
    and every report in reports { report.size() == 0 or span.holds(report.grid()) }
}

// Whether a merge could use this grid, and none that's finer or has a smaller range.
spec fn is_finest_for(span: Grid, reports: [Histogram], limit: Int, origin: Int) -> Bool {
  has_room_for(span, reports, limit, origin) and every other: Grid {
    if has_room_for(other, reports, limit, origin) { other.holds(span) }
  }
}

// Whether this is the grid that the reports should be merged on, and no list could hold it.
spec fn is_too_large(span: Grid, reports: [Histogram], limit: Int, origin: Int) -> Bool {
  span.size > 1 << 48 and is_finest_for(span, reports, limit, origin)
}

// Whether the reports can be merged exactly.
pub spec fn can_merge(reports: [Histogram], limit: Int, origin: Int) -> Bool {
  opaque

  all_line_up(reports, origin)
    and all_seconds(reports) <= u64.max_value()
    and (all_seconds(reports) == 0 or any span: Grid { has_room_for(span, reports, limit, origin) })
}

// Whether what this refusal says about the reports is true.
pub spec fn MergeError.is_true_of(self, reports: [Histogram], limit: Int, origin: Int) -> Bool {
  opaque

  match self {
    :incompatible_widths(first, second) => reports.get(first) is some(a)
      and reports.get(second) is some(b)
      and a.size() > 0
      and b.size() > 0
      and not grid.is_doubling(a.width(), b.width())
      and not grid.is_doubling(b.width(), a.width())
    :off_grid(index) => reports.get(index) is some(report)
      and report.size() > 0
      and not report.grid().lines_up_with(origin)
    :too_many_seconds => all_seconds(reports) > u64.max_value()
    :no_grid_fits => all_seconds(reports) > 0
      and every span: Grid { not has_room_for(span, reports, limit, origin) }
  }
}

// Whether adding this report to the total shouldn't take longer for a total with more buckets.
pub spec fn Histogram.is_small_beside(self, total: Histogram) -> Bool {
  @total_seconds() <= 254
    and total.total_seconds() > 254
    and @size() <= 256
    and (@size() == 0 or total.width() <= 64 * @width())
}

// Whether this is the histogram of some readings, each of which is the level during one second.
pub spec fn Histogram.describes(self, readings: [Int]) -> Bool {
  (every level in readings { @edge(0) <= level < @edge(@size()) }) and every i in 0..@size() {
    @count(i) == readings.count(level => @edge(i) <= level < @edge(i + 1))
  }
}

// Whether the buckets have these counts from `first` on, and the other counts are zeros.
pub spec fn Histogram.is_part_of(self, counts: [u64], first: Int) -> Bool {
  first + @size() <= counts.size and every i in 0..counts.size { counts[i] == @count(i - first) }
}

// Whether a report has seconds in a bucket that reaches past ±10^18.
pub spec fn reaches_out_of_range(start: Int, width: Int, counts: [u64]) -> Bool {
  any i in 0..counts.size {
    counts[i] != 0
      and (start + i * width < -grid.max_level or start + (i + 1) * width > grid.max_level)
  }
}

// Whether these seconds make up this share of the total, and there's at least one.
pub spec fn is_enough(count: Int, percent: Percent, total: Int) -> Bool {
  count >= 1 and count * 100_000_000 >= total * percent.units
}

// How many readings are below a level.
pub spec fn quieter(readings: [Int], level: Int) -> Int {
  readings.count(reading => reading < level)
}
