part of levels

// The terms in which the package's claims are written. None of this is built.

// The stored counts, and then zeros.
spec fn Histogram.list(self) -> [u64] {
  match @form {
    :packed(packed) => packed.list()
    :listed(listed) => listed.counters.list()
  }
}

// The seconds in a bucket, as `counts()` gives them.
pub spec fn Histogram.count(self, bucket: Int) -> Int { count_at(@list(), bucket) }

// The lower edge of a bucket.
pub spec fn Histogram.edge(self, bucket: Int) -> Int { @start() + bucket * @width() }

// The seconds in the buckets that start below a level.
pub spec fn Histogram.seconds_below(self, level: Int) -> Int {
  opaque

  range_list(0, @size()).sum(i => if @edge(i) < level { @count(i) } else { 0 })
}

pub spec fn all_seconds(reports: [Histogram]) -> Int {
  reports.sum(report => report.total_seconds())
}

pub spec fn all_seconds_below(reports: [Histogram], level: Int) -> Int {
  reports.sum(report => report.seconds_below(level))
}

// Whether this is exactly what merging the reports should give: all of their seconds, each in its
// bucket, on the finest grid that has room for them.
pub spec fn Histogram.is_merge_of(self, reports: [Histogram], limit: Int, origin: Int) -> Bool {
  opaque

  all_line_up(reports, origin)
    and @total_seconds() == all_seconds(reports)
    and (@size() == 0
      or (is_finest_for(@grid(), reports, limit, origin) and @has_the_seconds_of(reports)))
}

// Whether the seconds below each of its edges are the ones that the reports have there.
pub spec fn Histogram.has_the_seconds_of(self, reports: [Histogram]) -> Bool {
  every i in 0..@size() + 1 {
    @seconds_below(@edge(i)) == all_seconds_below(reports, @edge(i))
  }
}

pub spec fn Histogram.has_the_buckets_of(self, other: Histogram) -> Bool {
  @size() == other.size()
    and (@size() == 0 or (@start() == other.start() and @width() == other.width()))
    and every i in 0..@size() { @count(i) == other.count(i) }
}

pub spec fn all_line_up(reports: [Histogram], origin: Int) -> Bool {
  every report in reports { report.size() == 0 or report.grid().lines_up_with(origin) }
}

// Whether a merge could use this grid.
spec fn has_room_for(span: Grid, reports: [Histogram], limit: Int, origin: Int) -> Bool {
  span.size <= limit
    and span.lines_up_with(origin)
    and every report in reports { report.size() == 0 or span.holds(report.grid()) }
}

// Whether a merge could use this grid, and none that's finer or has a smaller range.
spec fn is_finest_for(span: Grid, reports: [Histogram], limit: Int, origin: Int) -> Bool {
  has_room_for(span, reports, limit, origin) and every other: Grid {
    if has_room_for(other, reports, limit, origin) { other.holds(span) }
  }
}

// Whether this is the grid that the reports should be merged on, and no list could hold it.
spec fn is_too_large(span: Grid, reports: [Histogram], limit: Int, origin: Int) -> Bool {
  span.size > 1 << 48 and is_finest_for(span, reports, limit, origin)
}

// Whether the reports can be merged exactly.
pub spec fn can_merge(reports: [Histogram], limit: Int, origin: Int) -> Bool {
  opaque

  all_line_up(reports, origin)
    and all_seconds(reports) <= u64.max_value()
    and (all_seconds(reports) == 0 or any span: Grid { has_room_for(span, reports, limit, origin) })
}

// Whether what this refusal says about the reports is true.
pub spec fn MergeError.is_true_of(self, reports: [Histogram], limit: Int, origin: Int) -> Bool {
  opaque

  match self {
    :incompatible_widths(first, second) => reports.get(first) is some(a)
      and reports.get(second) is some(b)
      and a.size() > 0
      and b.size() > 0
      and not grid.is_doubling(a.width(), b.width())
      and not grid.is_doubling(b.width(), a.width())
    :off_grid(index) => reports.get(index) is some(report)
      and report.size() > 0
      and not report.grid().lines_up_with(origin)
    :too_many_seconds => all_seconds(reports) > u64.max_value()
    :no_grid_fits => all_seconds(reports) > 0
      and every span: Grid { not has_room_for(span, reports, limit, origin) }
  }
}

// Whether adding this report to the total shouldn't take longer for a total with more buckets.
pub spec fn Histogram.is_small_beside(self, total: Histogram) -> Bool {
  @total_seconds() <= 254
    and total.total_seconds() > 254
    and @size() <= 256
    and (@size() == 0 or total.width() <= 64 * @width())
}

// Whether this is the histogram of some readings, each of which is the level during one second.
pub spec fn Histogram.describes(self, readings: [Int]) -> Bool {
  (every level in readings { @edge(0) <= level < @edge(@size()) }) and every i in 0..@size() {
    @count(i) == readings.count(level => @edge(i) <= level < @edge(i + 1))
  }
}

// Whether the buckets have these counts from `first` on, and the other counts are zeros.
pub spec fn Histogram.is_part_of(self, counts: [u64], first: Int) -> Bool {
  first + @size() <= counts.size and every i in 0..counts.size { counts[i] == @count(i - first) }
}

// Whether a report has seconds in a bucket that reaches past ±10^18.
pub spec fn reaches_out_of_range(start: Int, width: Int, counts: [u64]) -> Bool {
  any i in 0..counts.size {
    counts[i] != 0
      and (start + i * width < -grid.max_level or start + (i + 1) * width > grid.max_level)
  }
}

// Whether a level is inside a bucket that has seconds, and not on its edge.
pub spec fn Histogram.is_split_at(self, level: Int) -> Bool {
  opaque

  any i in 0..@size() { @count(i) != 0 and @edge(i) < level < @edge(i + 1) }
}

// Whether this has all of a report's seconds, each in the band in which its bucket starts, and no
// edge of these bands splits a bucket that has seconds.
pub spec fn Histogram.is_bands_of(self, report: Histogram, width: Int, origin: Int) -> Bool {
  @total_seconds() == report.total_seconds()
    and (@size() == 0
      or (@width() == width and @grid().lines_up_with(origin) and every i in 0..@size() + 1 {
        @seconds_below(@edge(i)) == report.seconds_below(@edge(i))
          and not report.is_split_at(@edge(i))
      }))
}

// Whether what this refusal says about a report's bands is true.
pub spec fn BandError.is_true_of(self, report: Histogram, width: Int, origin: Int) -> Bool {
  match self {
    :too_narrow => width < report.width()
    :level_out_of_range => width >= 1 and any i in 0..report.size() {
      band = report.edge(i) - (report.edge(i) - origin).floor_mod(width)
      report.count(i) != 0 and (band < -grid.max_level or band + width > grid.max_level)
    }
    :splits_a_bucket(edge) =>
      width >= 1 and (edge - origin) % width == 0 and report.is_split_at(edge)
  }
}

// Whether these seconds make up this share of the total, and there's at least one.
pub spec fn is_enough(count: Int, percent: Percent, total: Int) -> Bool {
  count >= 1 and count * 100_000_000 >= total * percent.units
}

// How many readings are below a level.
pub spec fn quieter(readings: [Int], level: Int) -> Int {
  readings.count(reading => reading < level)
}

// A bucket's lower or upper edge.
spec fn Histogram.side_edge(self, side: Side, bucket: Int) -> Int {
  if side is :lower { @edge(bucket) } else { @edge(bucket + 1) }
}

// Whether no bucket has its edge on this side above a level.
spec fn are_up_to(reports: [Histogram], side: Side, level: Int) -> Bool {
  every report in reports {
    report.size() == 0 or report.side_edge(side, report.size() - 1) <= level
  }
}

// Whether no bucket starts below a level.
spec fn are_from(reports: [Histogram], level: Int) -> Bool {
  every report in reports { report.size() == 0 or report.start() >= level }
}

// The energy of the seconds at their edges on one side, beside a second's at `top`. Each energy is
// rounded to that side too, as `rounded_energy` claims, so no true energy is past this.
spec fn Histogram.energy(self, top: Int, units: UnitsPerDecibel, side: Side) -> Int {
  opaque

  range_list(0, @size())
    .sum(i => @count(i) * rounded_energy(top - @side_edge(side, i), units, side))
}

spec fn all_energy(reports: [Histogram], top: Int, units: UnitsPerDecibel, side: Side) -> Int {
  reports.sum(report => report.energy(top, units, side))
}

// Whether the reports have at least the energy of a period at a level, even with every second at
// its lower edge and every rounding against them. `top` only sets the scale.
pub spec fn surely_reach(
  reports: [Histogram],
  units: UnitsPerDecibel,
  period: Int,
  level: Int,
) -> Bool {
  any top: Reach {
    level <= top
      and are_up_to(reports, :lower, top)
      and all_energy(reports, top, units, :lower)
        >= period * rounded_energy(top - level, units, :upper)
  }
}

// Whether the reports, with the rest of a period spent at `rest`, have at most the energy of that
// period at a level, even with every second at its upper edge and every rounding against them.
pub spec fn surely_keep_to(
  reports: [Histogram],
  units: UnitsPerDecibel,
  period: Int,
  level: Int,
  rest: Int,
) -> Bool {
  any top: Reach {
    max(level, rest) <= top
      and are_up_to(reports, :upper, top)
      and all_energy(reports, top, units, :upper)
          + (period - all_seconds(reports)) * rounded_energy(top - rest, units, :upper)
        <= period * rounded_energy(top - level, units, :lower)
  }
}

// Whether the true Leq is within these bounds, wherever each second is in its bucket. A bound
// either has every bucket on its inner side, or is borne out by the energies.
pub spec fn LevelBounds.hold_the_leq_of(
  self,
  reports: [Histogram],
  units: UnitsPerDecibel,
) -> Bool {
  total = all_seconds(reports)
  (are_from(reports, @at_least) or surely_reach(reports, units, total, @at_least))
    and (are_up_to(reports, :upper, @below)
      or surely_keep_to(reports, units, total, @below, @below))
}

// Whether neither bound is outside the edges of the reports' buckets.
pub spec fn LevelBounds.are_within(self, reports: [Histogram]) -> Bool {
  not are_from(reports, min(@at_least, @below) + 1)
    and not are_up_to(reports, :upper, max(@at_least, @below) - 1)
}
