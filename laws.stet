part of levels

// What a user relies on, in terms of the levels that were really heard, or of several calls.

// However a histogram with no seconds was made, it reads as `Histogram.empty()` does.
pub proof fn empty_ones_are_alike(report: Histogram) {
  require report.total_seconds() == 0
  claim report.size() == 0 and report.start() == 0 and report.width() == 1
}

// No second is lost, made up or moved: a merge is the histogram of all that its reports heard.
pub proof fn each_second_is_in_its_bucket(
  reports: [Histogram],
  heard: [List<Int>],
  limit: Limit,
  origin: Level,
) {
  require heard.size == reports.size, every i, report in reports { report.describes(heard[i]) }
  claim if merge(reports, limit, origin) returns merged {
    merged.describes(heard.flat_map(readings => readings))
  }

  if merge(reports, limit, origin) returns merged {
    describes_all(merged, reports, heard, limit, origin)
  }
}

// Nor does regrouping move a second: bands are the histogram of the same readings. So the bounds
// that they give are true, and so are those of a merge that they go into.
pub proof fn each_second_is_in_its_band(
  report: Histogram,
  readings: [Int],
  width: Int,
  origin: Level,
) {
  require report.describes(readings)
  claim if report.in_bands(width, origin) returns bands { bands.describes(readings) }

  if report.in_bands(width, origin) returns bands {
    bands_describe(bands, report, readings, width, origin)
  }
}

// The same reports in another order give the same buckets, or are refused too.
pub proof fn order_doesnt_matter(
  reports: [Histogram],
  shuffled: [Histogram],
  limit: Limit,
  origin: Level,
) {
  require is_permutation(shuffled, reports)
  claim can_merge(shuffled, limit, origin) == can_merge(reports, limit, origin)
  claim if merge(reports, limit, origin) returns merged
      and merge(shuffled, limit, origin) returns other {
    other.has_the_buckets_of(merged)
  }

  stand_ins_give_the_same(shuffled, reports, limit, origin)
}

// So do the reports with the merge of a group in place of that group.
pub proof fn grouping_doesnt_matter(
  reports: [Histogram],
  from: Size,
  to: Size,
  group: Histogram,
  staged: [Histogram],
  limit: Limit,
  origin: Level,
) {
  require from <= to <= reports.size, group.is_merge_of(reports[from..to], limit, origin)
  require staged == reports[..from] + [group] + reports[to..]
  claim can_merge(staged, limit, origin) == can_merge(reports, limit, origin)
  claim if merge(reports, limit, origin) returns merged
      and merge(staged, limit, origin) returns other {
    other.has_the_buckets_of(merged)
  }

  a_group_stands_in(group, reports, from, to, limit, origin)
  stand_ins_give_the_same(staged, reports, limit, origin)
}

// A group is only refused if all the reports would be.
pub proof fn any_group_can_be_merged(
  reports: [Histogram],
  from: Size,
  to: Size,
  limit: Limit,
  origin: Level,
) {
  require from <= to <= reports.size, can_merge(reports, limit, origin)
  claim can_merge(reports[from..to], limit, origin)
}

// `merge` and `add` both claim `is_merge_of`, and it allows only one answer, so the two agree.
pub proof fn there_is_one_merge(
  a: Histogram,
  b: Histogram,
  reports: [Histogram],
  limit: Int,
  origin: Int,
) {
  require a.is_merge_of(reports, limit, origin), b.is_merge_of(reports, limit, origin)
  claim a.has_the_buckets_of(b)

  merges_are_alike(a, b, reports, limit, origin)
}

// The true time at or above a threshold is within the bounds.
pub proof fn time_is_within_its_bounds(report: Histogram, readings: [Int], threshold: Int) {
  require report.describes(readings)

  spec bounds = report.seconds_at_or_above(threshold)
  claim bounds.at_least <= readings.count(level => level >= threshold) <= bounds.at_most

  readings_are_the_total(report, readings)
  readings_below_a_level(report, readings, threshold)
}

// The true percentile is within the bounds. It's the lowest level that enough seconds didn't
// exceed.
pub proof fn percentile_is_within_its_bounds(
  report: Histogram,
  readings: [Int],
  percent: Percent,
  truth: Int,
) {
  require report.describes(readings)
  require is_enough(quieter(readings, truth + 1), percent, readings.size)
  require not is_enough(quieter(readings, truth), percent, readings.size)
  claim report.percentile(percent) is some(bounds) and bounds.at_least <= truth < bounds.below

  readings_are_the_total(report, readings)
  prove every i in 0..report.size() + 1 {
    quieter(readings, report.edge(i)) == report.seconds_below(report.edge(i))
  } by {
    readings_below_an_edge(report, readings, i)
    below_an_edge(report, i)
  }

  if report.percentile(percent) is some(bounds) {
    if truth < bounds.at_least { quieter_grows(readings, truth + 1, bounds.at_least) }
    if truth >= bounds.below { quieter_grows(readings, bounds.below, truth) }
  }
}

// The same reports in another order give exactly the same Leq bounds and allowance.
pub proof fn order_doesnt_change_the_energy(
  reports: [Histogram],
  shuffled: [Histogram],
  units: UnitsPerDecibel,
  limit: Level,
  period: u64,
) {
  require is_permutation(shuffled, reports)

  // These decide the refusals.
  claim all_seconds(shuffled) == all_seconds(reports)
  claim if leq(reports, units) returns bounds and leq(shuffled, units) returns other {
    other == bounds
  }

  claim if allowance(reports, units, limit, period) returns left
      and allowance(shuffled, units, limit, period) returns other {
    other == left
  }

  same_edges(reports, shuffled)

  // Each answer comes from two exposures, one for each side.
  if all_seconds(reports) <= u64.max_value() {
    too_loud = limit + energy.decades_in_a_count * 10 * units
    same_exposure(reports, shuffled, loudest_edge(reports, :lower), units, :lower)
    same_exposure(reports, shuffled, loudest_edge(reports, :upper), units, :upper)
    same_exposure(reports, shuffled, max(too_loud, loudest_edge(reports, :lower)), units, :lower)
    same_exposure(reports, shuffled, max(too_loud, loudest_edge(reports, :upper)), units, :upper)
  }
}
