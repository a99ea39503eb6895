part of levels

// How many units of level make a decibel, from 1 to 1,000.
pub type UnitsPerDecibel = energy.UnitsPerDecibel

// Bounds the Leq, which is the level whose energy is the mean of the seconds' energies. The bounds
// are the Leq of the buckets' lower edges and that of their upper edges, rounded outward. One
// that's within a thousandth of a whole number may be a unit wider. Returns none if there are no
// seconds.
pub fn Histogram.leq(self, units_per_decibel: UnitsPerDecibel) -> LevelBounds? {
  if @total_seconds() == 0 { return none }

  lower = @added_to(Exposure(@last_edge(:lower), units_per_decibel, :lower))
  upper = @added_to(Exposure(@last_edge(:upper), units_per_decibel, :upper))
  leq_between(@start(), lower, upper)
}

// Why a list of reports has no Leq.
pub type LeqError = too_many_seconds

LeqError is Shown {
  fn text(self) -> LogLine { "the reports' total doesn't fit in 64 bits" }
}

// Bounds the Leq of all the reports' seconds, as `Histogram.leq` does. Each second stays in its own
// report's bucket, so any widths and starts will do, and the bounds are closer than a merge's.
pub fn leq(reports: [Histogram], units_per_decibel: UnitsPerDecibel) -> LevelBounds?
    fails LeqError {
  total = checked_seconds(reports) else fail LeqError.too_many_seconds
  if total == 0 { return none }

  lower = exposure_of(reports, loudest_edge(reports, :lower), units_per_decibel, :lower)
  upper = exposure_of(reports, loudest_edge(reports, :upper), units_per_decibel, :upper)
  leq_between(quietest_edge(reports), lower, upper)
}

// What's left of a limit on a period's Leq.
pub type Allowance =
  // All the remaining seconds can be spent at this level, or below it.
  | safe(Level)
  // The seconds so far already have the energy of a whole period at the limit, or more.
  | broken
  // The reports don't show that any level is safe, or that the limit is broken.
  | no_promise

// Why there's no allowance. A total that passes 64 bits is `too_many_seconds`, whatever the period.
pub type AllowanceError = no_seconds_remain | too_many_seconds

AllowanceError is Shown {
  fn text(self) -> LogLine {
    match self {
      :no_seconds_remain => "the reports leave no seconds of the period"
      :too_many_seconds => "the reports' total doesn't fit in 64 bits"
    }
  }
}

// Says how loud the rest of a period may be, given the reports so far, if its Leq mustn't pass
// `limit`. `period` is its whole length in seconds. A safe level is the highest that's safe with
// the seconds so far at their upper edges, and `broken` goes by their lower edges. Rounding may
// give a lower level or `no_promise`, as far as an error of a thousandth of a unit in the Leq
// would.
pub fn allowance(
  reports: [Histogram],
  units_per_decibel: UnitsPerDecibel,
  limit: Level,
  period: u64,
) -> Allowance fails AllowanceError {
  so_far = checked_seconds(reports) else fail AllowanceError.too_many_seconds
  if so_far >= period { fail AllowanceError.no_seconds_remain }
  if so_far == 0 { return :safe(limit) }

  // One second at this level would break the limit in any period.
  too_loud = limit + energy.decades_in_a_count * 10 * units_per_decibel

  upper_top = max(too_loud, loudest_edge(reports, :upper))
  upper = exposure_of(reports, upper_top, units_per_decibel, :upper)
  highest = last_where(-grid.max_level - 1, min(too_loud, grid.max_level + 1), level => {
    upper.plus(period - so_far, level).is_at_most(period, limit)
  })

  if highest >= -grid.max_level { return :safe(highest) }

  lower_top = max(too_loud, loudest_edge(reports, :lower))
  lower = exposure_of(reports, lower_top, units_per_decibel, :lower)
  if lower.is_at_least(period, limit) { :broken } else { :no_promise }
}

// Bounds the Leq of some seconds, from the lowest of their edges and their two exposures.
fn leq_between(quietest: Level, lower: Exposure, upper: Exposure) -> LevelBounds {
  at_least = last_where(quietest, lower.top + 1, level => lower.is_at_least(lower.seconds, level))
  too_low = last_where(quietest, upper.top, level => not upper.is_at_most(upper.seconds, level))
  LevelBounds { at_least, below: too_low + 1 }
}

// The last level in `from..to` that passes a test, if those that pass come first. `from` is taken
// to pass without being tested.
inline fn last_where(from: Int, to: Int, passes: pure fn(Int) -> Bool) -> Int {
  var passed = from, failed = to
  while failed - passed > 1 {
    middle = passed + (failed - passed) / 2
    if passes(middle) { passed = middle } else { failed = middle }
  }

  passed
}

// Returns none if the reports' total doesn't fit in 64 bits.
fn checked_seconds(reports: [Histogram]) -> u64? {
  var total: u64 = 0
  for report in reports { total = try total.checked_add(report.total_seconds()) }

  total
}

// The lowest edge of a bucket that has seconds, of which there has to be one.
fn quietest_edge(reports: [Histogram]) -> Level {
  var quietest: Level = grid.max_level
  for report in reports {
    if report.size() > 0 { quietest = min(quietest, report.start()) }
  }

  quietest
}

// The highest edge on this side of a bucket that has seconds, of which there has to be one.
fn loudest_edge(reports: [Histogram], side: Side) -> Level {
  var loudest: Level = -grid.max_level
  for report in reports {
    if report.size() > 0 { loudest = max(loudest, report.last_edge(side)) }
  }

  loudest
}

fn exposure_of(reports: [Histogram], top: Int, units: UnitsPerDecibel, side: Side) -> Exposure {
  var heard = Exposure(top, units, side)
  for report in reports { heard = report.added_to(heard) }

  heard
}

// The lower or upper edge of a bucket.
fn Histogram.edge_on(self, side: Side, bucket: Int) -> Level {
  @start() + (if side is :lower { bucket } else { bucket + 1 }) * @width()
}

fn Histogram.last_edge(self, side: Side) -> Level { @edge_on(side, @size() - 1) }

// The exposure with each of these seconds, at its bucket's edge on the exposure's side.
fn Histogram.added_to(self, before: Exposure) -> Exposure {
  var after = before
  for bucket in 0..@size() {
    count = match @form {
      :packed(short) => short.get(bucket)
      :listed(listed) => listed.counters.get(bucket)
    }

    if count != 0 { after = after.plus(count, @edge_on(before.side, bucket)) }
  }

  after
}
