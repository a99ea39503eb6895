part of levels

// How many units of level make a decibel, from 1 to 1,000.
pub type UnitsPerDecibel = energy.UnitsPerDecibel

// Bounds the Leq, which is the level whose energy is the mean of the seconds' energies. The bounds
// are the Leq of the buckets' lower edges and that of their upper edges, rounded outward. One
// that's within a thousandth of a whole number may be a unit wider. Returns none if there are no
// seconds.
pub fn Histogram.leq(self, units_per_decibel: UnitsPerDecibel) -> LevelBounds? {
  claim never panics
  claim (result is none) == (@total_seconds() == 0)
  claim if result is some(bounds) {
    bounds.hold_the_leq_of([self], units_per_decibel) and bounds.are_within([self])
  }

  if @total_seconds() == 0 { return none }

  lower = @added_to(Exposure(@last_edge(:lower), units_per_decibel, :lower))
  upper = @added_to(Exposure(@last_edge(:upper), units_per_decibel, :upper))
  leq_between(@start(), lower, upper)
}

// Why a list of reports has no Leq.
pub type LeqError = too_many_seconds

LeqError is Shown {
  fn text(self) -> LogLine { "the reports' total doesn't fit in 64 bits" }
}

// Bounds the Leq of all the reports' seconds, as `Histogram.leq` does. Each second stays in its own
// report's bucket, so any widths and starts will do, and a coarse report doesn't blur the others.
pub fn leq(reports: [Histogram], units_per_decibel: UnitsPerDecibel) -> LevelBounds?
    fails LeqError {
  claim never panics
  claim fails == (all_seconds(reports) > u64.max_value())
  claim if succeeds { (result is none) == (all_seconds(reports) == 0) }
  claim if succeeds and result is some(bounds) {
    bounds.hold_the_leq_of(reports, units_per_decibel) and bounds.are_within(reports)
  }

  total = checked_seconds(reports) else fail LeqError.too_many_seconds
  if total == 0 { return none }

  lower = exposure_of(reports, loudest_edge(reports, :lower), units_per_decibel, :lower)
  upper = exposure_of(reports, loudest_edge(reports, :upper), units_per_decibel, :upper)
  leq_between(quietest_edge(reports), lower, upper)
}

// What's left of a limit on a period's Leq.
pub type Allowance =
  // All the remaining seconds can be spent at this level, or below it.
  | safe(Level)
  // The seconds so far already have the energy of a whole period at the limit, or more.
  | broken
  // The reports don't show that any level is safe, or that the limit is broken.
  | no_promise

// Why there's no allowance. A total that passes 64 bits is `too_many_seconds`, whatever the period.
pub type AllowanceError = no_seconds_remain | too_many_seconds

AllowanceError is Shown {
  fn text(self) -> LogLine {
    match self {
      :no_seconds_remain => "the reports leave no seconds of the period"
      :too_many_seconds => "the reports' total doesn't fit in 64 bits"
    }
  }
}

// Says how loud the rest of a period may be, given the reports so far, if its Leq mustn't pass
// `limit`. `period` is its whole length in seconds. A safe level is the highest that's safe with
// the seconds so far at their upper edges, and `broken` goes by their lower edges. Rounding may
// give a lower level or `no_promise`, as far as an error of a thousandth of a unit in the Leq
// would.
//
// The reports' total is the time that has passed, so they must cover each second so far exactly
// once. A gap or an overlap can give a level that breaks the limit. To fill a gap, put the missing
// seconds in one bucket that spans every level that they could have had.
pub fn allowance(
  reports: [Histogram],
  units_per_decibel: UnitsPerDecibel,
  limit: Level,
  period: u64,
) -> Allowance fails AllowanceError {
  spec total = all_seconds(reports)

  claim never panics
  claim (fails :too_many_seconds) == (total > u64.max_value())
  claim (fails :no_seconds_remain) == (period <= total <= u64.max_value())
  claim if succeeds and total == 0 { result == :safe(limit) }
  claim if succeeds and total > 0 {
    match result {
      :safe(level) => surely_keep_to(reports, units_per_decibel, period, limit, rest: level)
      :broken => surely_reach(reports, units_per_decibel, period, limit)
      :no_promise => true
    }
  }

  so_far = checked_seconds(reports) else fail AllowanceError.too_many_seconds
  if so_far >= period { fail AllowanceError.no_seconds_remain }
  if so_far == 0 { return :safe(limit) }

  // One second at this level would break the limit in any period.
  too_loud = limit + energy.decades_in_a_count * 10 * units_per_decibel

  upper_top = max(too_loud, loudest_edge(reports, :upper))
  upper = exposure_of(reports, upper_top, units_per_decibel, :upper)
  if highest_safe_level(upper, limit, period) is some(level) { return :safe(level) }

  lower_top = max(too_loud, loudest_edge(reports, :lower))
  lower = exposure_of(reports, lower_top, units_per_decibel, :lower)
  if lower.is_at_least(period, limit) { :broken } else { :no_promise }
}

// The highest level at which the rest of the period surely keeps an upper exposure to the limit.
fn highest_safe_level(upper: Exposure, limit: Level, period: u64) -> Level? {
  proved require limit <= upper.top, upper.seconds <= period
  claim never panics
  claim terminates
  claim if result is some(level) {
    level <= upper.top and upper.plus(period - upper.seconds, level).is_at_most(period, limit)
  }

  Level.of(last_where(-grid.max_level - 1, min(upper.top, grid.max_level) + 1, level => {
    upper.plus(period - upper.seconds, level).is_at_most(period, limit)
  }))
}

// Bounds the Leq of some seconds, from the lowest of their edges and their two exposures.
fn leq_between(quietest: Level, lower: Exposure, upper: Exposure) -> LevelBounds {
  proved require quietest <= lower.top < upper.top <= grid.max_level
  claim never panics
  claim terminates
  claim quietest <= result.at_least <= lower.top and quietest < result.below <= upper.top
  claim result.at_least == quietest or lower.is_at_least(lower.seconds, result.at_least)
  claim result.below == upper.top or upper.is_at_most(upper.seconds, result.below)

  at_least = last_where(quietest, lower.top + 1, level => lower.is_at_least(lower.seconds, level))
  too_low = last_where(quietest, upper.top, level => not upper.is_at_most(upper.seconds, level))
  LevelBounds { at_least, below: too_low + 1 }
}

// The last level in `from..to` that passes a test, if those that pass come first. `from` is taken
// to pass without being tested.
inline fn last_where(from: Int, to: Int, passes: pure fn(Int) -> Bool) -> Int {
  proved require from < to

  var passed = from, failed = to
  while failed - passed > 1 {
    invariant from <= passed < failed <= to
    invariant (passed == from or passes(passed)) and (failed == to or not passes(failed))
    decreases failed - passed

    middle = passed + (failed - passed) / 2
    if passes(middle) { passed = middle } else { failed = middle }
  }

  passed
}

// Returns none if the reports' total doesn't fit in 64 bits.
fn checked_seconds(reports: [Histogram]) -> u64? {
  claim if result is some(total) {
    total == all_seconds(reports)
  } else {
    all_seconds(reports) > u64.max_value()
  }

  var total: u64 = 0
  for report in reports { total = try total.checked_add(report.total_seconds()) }

  total
}

// The lowest edge of a bucket that has seconds, of which there has to be one.
fn quietest_edge(reports: [Histogram]) -> Level {
  claim are_from(reports, result)
  claim result == grid.max_level or not are_from(reports, result + 1)

  var quietest: Level = grid.max_level
  for report in reports {
    if report.size() > 0 { quietest = min(quietest, report.start()) }
  }

  quietest
}

// The highest edge on this side of a bucket that has seconds, of which there has to be one.
fn loudest_edge(reports: [Histogram], side: Side) -> Level {
  claim never panics
  claim are_up_to(reports, side, result)
  claim result == -grid.max_level or not are_up_to(reports, side, result - 1)

  var loudest: Level = -grid.max_level
  for report in reports {
    if report.size() > 0 { loudest = max(loudest, report.last_edge(side)) }
  }

  loudest
}

fn exposure_of(reports: [Histogram], top: Reach, units: UnitsPerDecibel, side: Side) -> Exposure {
  proved require are_up_to(reports, side, top), all_seconds(reports) <= u64.max_value()
  claim never panics
  claim result.top == top and result.units == units and result.side == side
  claim result.seconds == all_seconds(reports)
  claim result.energy() == all_energy(reports, top, units, side)

  var heard = Exposure(top, units, side)
  for index, report in reports {
    invariant heard.top == top and heard.units == units and heard.side == side

    // It has the reports so far.
    invariant heard.seconds == all_seconds(reports[..index])

    // Their energy is an exact sum, so their order can't matter.
    invariant heard.energy() == all_energy(reports[..index], top, units, side)

    heard = report.added_to(heard)
  }

  heard
}

// The lower or upper edge of a bucket.
fn Histogram.edge_on(self, side: Side, bucket: Int) -> Level {
  @start() + (if side is :lower { bucket } else { bucket + 1 }) * @width()
}

fn Histogram.last_edge(self, side: Side) -> Level { @edge_on(side, @size() - 1) }

// The exposure with each of these seconds, at its bucket's edge on the exposure's side.
fn Histogram.added_to(self, before: Exposure) -> Exposure {
  proved require @size() == 0 or @side_edge(before.side, @size() - 1) <= before.top
  proved require before.seconds + @total_seconds() <= u64.max_value()
  claim never panics
  claim result.has_the_scale_of(before) and result.seconds == before.seconds + @total_seconds()
  claim result.energy() == before.energy() + @energy(before.top, before.units, before.side)

  proof is_well_formed(self)
  var after = before
  for bucket in 0..@size() {
    invariant after.has_the_scale_of(before)
    invariant after.seconds == before.seconds + sum_before(@list(), bucket)
    invariant after.energy()
      == before.energy() + range_list(0, bucket).sum(i => {
        @count(i)
          * rounded_energy(before.top - @side_edge(before.side, i), before.units, before.side)
      })

    proof seconds.sums_grow(@list(), bucket, bucket + 1)
    count = @seconds_at(bucket)
    if count != 0 { after = after.plus(count, @edge_on(before.side, bucket)) }
  }

  after
}
