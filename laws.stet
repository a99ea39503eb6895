part of levels

// What a user relies on, in terms of the levels that were really heard, or of several calls.

// The true time at or above a threshold is within the bounds.
pub proof fn time_is_within_its_bounds(report: Histogram, readings: [Int], threshold: Int) {
  require report.describes(readings)

  spec bounds = report.seconds_at_or_above(threshold)
  claim bounds.at_least <= readings.count(level => level >= threshold) <= bounds.at_most

  readings_are_the_total(report, readings)
  readings_below_a_level(report, readings, threshold)
  prove readings.count(level => level >= threshold) == readings.size - quieter(readings, threshold)
}

// The true percentile is within the bounds. It's the lowest level that enough seconds didn't
// exceed.
pub proof fn percentile_is_within_its_bounds(
  report: Histogram,
  readings: [Int],
  percent: Percent,
  truth: Int,
) {
  require report.describes(readings)
  require is_enough(quieter(readings, truth + 1), percent, readings.size)
  require not is_enough(quieter(readings, truth), percent, readings.size)
  claim report.percentile(percent) is some(bounds) and bounds.at_least <= truth < bounds.below

  readings_are_the_total(report, readings)
  prove every i in 0..report.size() + 1 {
    quieter(readings, report.edge(i)) == report.seconds_below(report.edge(i))
  } by {
    readings_below_an_edge(report, readings, i)
    below_an_edge(report, i)
  }

  if report.percentile(percent) is some(bounds) {
    prove quieter(readings, bounds.at_least) == report.seconds_below(bounds.at_least)
    prove quieter(readings, bounds.below) == report.seconds_below(bounds.below)
    if truth < bounds.at_least { quieter_grows(readings, truth + 1, bounds.at_least) }
    if truth >= bounds.below { quieter_grows(readings, bounds.below, truth) }
  }
}
