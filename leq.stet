part of levels

// How many units of level make a decibel, from 1 to 1,000.
pub type UnitsPerDecibel = energy.UnitsPerDecibel

// Bounds the Leq, which is the level whose energy is the mean of the seconds' energies. The bounds
// are the Leq of the buckets' lower edges and that of their upper edges, rounded outward. One
// that's within a thousandth of a whole number may be a unit wider. Returns none if there are no
// seconds.
pub fn Histogram.leq(self, units_per_decibel: UnitsPerDecibel) -> LevelBounds? {
  if @total_seconds() == 0 { return none }

  lower = @added_to(Exposure(@last_edge(:lower), units_per_decibel, :lower))
  upper = @added_to(Exposure(@last_edge(:upper), units_per_decibel, :upper))
  leq_between(@start(), lower, upper)
}

// Why a list of reports has no Leq.
pub type LeqError = too_many_seconds

LeqError is Shown {
  fn text(self) -> LogLine { "the reports' total doesn't fit in 64 bits" }
}

// Bounds the Leq of all the reports' seconds, as `Histogram.leq` does. Each second stays in its own
// report's bucket, so any widths and starts will do, and the bounds are closer than a merge's.
pub fn leq(reports: [Histogram], units_per_decibel: UnitsPerDecibel) -> LevelBounds?
    fails LeqError {
  total = checked_seconds(reports) else fail LeqError.too_many_seconds
  if total == 0 { return none }

  lower = exposure_of(reports, loudest_edge(reports, :lower), units_per_decibel, :lower)
  upper = exposure_of(reports, loudest_edge(reports, :upper), units_per_decibel, :upper)
  leq_between(quietest_edge(reports), lower, upper)
}

// Bounds the Leq of some seconds, from the lowest of their edges and their two exposures.
fn leq_between(quietest: Level, lower: Exposure, upper: Exposure) -> LevelBounds {
  at_least = last_where(quietest, lower.top + 1, level => lower.is_at_least(lower.seconds, level))
  too_low = last_where(quietest, upper.top, level => not upper.is_at_most(upper.seconds, level))
  LevelBounds { at_least, below: too_low + 1 }
}

// The last level in `from..to` that passes a test, if those that pass come first. `from` is taken
// to pass without being tested.
inline fn last_where(from: Int, to: Int, passes: pure fn(Int) -> Bool) -> Int {
  var passed = from, failed = to
  while failed - passed > 1 {
    middle = passed + (failed - passed) / 2
    if passes(middle) { passed = middle } else { failed = middle }
  }

  passed
}

// Returns none if the reports' total doesn't fit in 64 bits.
fn checked_seconds(reports: [Histogram]) -> u64? {
  var total: u64 = 0
  for report in reports { total = try total.checked_add(report.total_seconds()) }

  total
}

// The lowest edge of a bucket that has seconds, of which there has to be one.
fn quietest_edge(reports: [Histogram]) -> Level {
  var quietest: Level = grid.max_level
  for report in reports {
    if report.size() > 0 { quietest = min(quietest, report.start()) }
  }

  quietest
}

// The highest edge on this side of a bucket that has seconds, of which there has to be one.
fn loudest_edge(reports: [Histogram], side: Side) -> Level {
  var loudest: Level = -grid.max_level
  for report in reports {
    if report.size() > 0 { loudest = max(loudest, report.last_edge(side)) }
  }

  loudest
}

fn exposure_of(reports: [Histogram], top: Int, units: UnitsPerDecibel, side: Side) -> Exposure {
  var heard = Exposure(top, units, side)
  for report in reports { heard = report.added_to(heard) }

  heard
}

// The lower or upper edge of a bucket.
fn Histogram.edge_on(self, side: Side, bucket: Int) -> Level {
  @start() + (if side is :lower { bucket } else { bucket + 1 }) * @width()
}

fn Histogram.last_edge(self, side: Side) -> Level { @edge_on(side, @size() - 1) }

// The exposure with each of these seconds, at its bucket's edge on the exposure's side.
fn Histogram.added_to(self, before: Exposure) -> Exposure {
  var after = before
  for bucket in 0..@size() {
    count = match @form {
      :packed(short) => short.get(bucket)
      :listed(listed) => listed.counters.get(bucket)
    }

    if count != 0 { after = after.plus(count, @edge_on(before.side, bucket)) }
  }

  after
}
