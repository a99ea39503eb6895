part of levels

// Lemmas that relate a histogram, a merge or bands to the levels that were really heard.

proof fn readings_below_an_edge(report: Histogram, readings: [Int], bucket: Int) {
  require report.describes(readings), 0 <= bucket <= report.size()
  claim quieter(readings, report.edge(bucket)) == sum_before(report.list(), bucket)
  decreases bucket

  if bucket > 0 { readings_below_an_edge(report, readings, bucket - 1) }
}

proof fn quieter_grows(readings: [Int], low: Int, high: Int) {
  require low <= high
  claim quieter(readings, high)
    == quieter(readings, low) + readings.count(level => low <= level < high)
}

proof fn readings_are_the_total(report: Histogram, readings: [Int]) {
  require report.describes(readings)
  claim readings.size == report.total_seconds()

  is_well_formed(report)
  readings_below_an_edge(report, readings, report.size())
}

// A bucket that starts below a level may have readings above it, but one that ends below it can't.
proof fn readings_below_a_level(report: Histogram, readings: [Int], level: Int) {
  require report.describes(readings)
  claim quieter(readings, level) <= report.seconds_below(level)
  claim quieter(readings, level) >= report.seconds_below(level - (report.width() - 1))

  is_well_formed(report)
  readings_are_the_total(report, readings)
  if level <= report.edge(0) {
    split_at(report, level, 0)
  } else {
    if level >= report.edge(report.size()) {
      split_at(report, level - (report.width() - 1), report.size())
    } else {
      low = (level - report.start()) / report.width()
      high = if report.edge(low) == level { low } else { low + 1 }
      prove report.edge(low) <= level < report.edge(low + 1)
      split_at(report, level, high)
      split_at(report, level - (report.width() - 1), low)
      readings_below_an_edge(report, readings, low)
    }
  }
}

proof fn describes_by_edges(report: Histogram, readings: [Int]) {
  require readings.size == report.total_seconds()
  require every i in 0..report.size() + 1 {
    quieter(readings, report.edge(i)) == sum_before(report.list(), i)
  }

  claim report.describes(readings)

  is_well_formed(report)
  prove quieter(readings, report.edge(0)) == 0
    and quieter(readings, report.edge(report.size())) == readings.size
  prove every i in 0..report.size() {
    report.count(i) == readings.count(level => report.edge(i) <= level < report.edge(i + 1))
  } by {
    quieter_grows(readings, report.edge(i), report.edge(i + 1))
  }
}

proof fn heard_below_an_edge(report: Histogram, readings: [Int], target: Grid, bucket: Int) {
  require report.describes(readings), report.nests_in(target), 0 <= bucket <= target.size
  claim quieter(readings, target.edge(bucket)) == report.seconds_below(target.edge(bucket))

  level = target.edge(bucket)
  readings_below_a_level(report, readings, level)
  if report.size() > 0 {
    folds = target.width.trailing_zeros() - report.grid().width.trailing_zeros()
    at = (report.start() - target.start) / report.width()
    is_placed(report, target, at, folds)
    prove level == report.edge((bucket << folds) - at)
    split_at(report, level - (report.width() - 1), (bucket << folds) - at)
  }
}

proof fn all_heard_below_an_edge(
  reports: [Histogram],
  heard: [List<Int>],
  target: Grid,
  bucket: Int,
) {
  require heard.size == reports.size, 0 <= bucket <= target.size
  require every i, report in reports { report.describes(heard[i]) and report.nests_in(target) }

  spec all = heard.flat_map(readings => readings)
  claim quieter(all, target.edge(bucket)) == all_seconds_below(reports, target.edge(bucket))
  claim all.size == all_seconds(reports)

  decreases reports.size

  if reports.size > 0 {
    last = reports.size - 1
    all_heard_below_an_edge(reports[..last], heard[..last], target, bucket)
    heard_below_an_edge(reports[last], heard[last], target, bucket)
    readings_are_the_total(reports[last], heard[last])
  }
}

proof fn describes_all(
  merged: Histogram,
  reports: [Histogram],
  heard: [List<Int>],
  limit: Int,
  origin: Int,
) {
  require merged.is_merge_of(reports, limit, origin)
  require heard.size == reports.size, every i, report in reports { report.describes(heard[i]) }

  spec all = heard.flat_map(readings => readings)
  claim merged.describes(all)

  span = merged.grid()
  unfold merged.is_merge_of(reports, limit, origin)
  has_no_seconds(reports)
  all_heard_below_an_edge(reports, heard, span, 0)
  prove every i in 0..merged.size() + 1 {
    quieter(all, merged.edge(i)) == sum_before(merged.list(), i)
  } by {
    all_heard_below_an_edge(reports, heard, span, i)
    below_an_edge(merged, i)
  }

  describes_by_edges(merged, all)
}

// The buckets say exactly how many readings are below a level that doesn't split one.
proof fn readings_below_a_clean_cut(report: Histogram, readings: [Int], level: Level) {
  require report.describes(readings), not report.is_split_at(level)
  claim quieter(readings, level) == report.seconds_below(level)

  cut = report.grid().cut_at(level)
  splits_by_cut(report, level, cut.possibly, cut.surely)
  split_at(report, level - (report.width() - 1), cut.possibly)
  readings_below_a_level(report, readings, level)
}

proof fn bands_describe(
  bands: Histogram,
  report: Histogram,
  readings: [Int],
  width: Int,
  origin: Int,
) {
  require report.describes(readings), bands.is_bands_of(report, width, origin)
  claim bands.describes(readings)

  readings_are_the_total(report, readings)
  if bands.size() > 0 {
    prove every i in 0..bands.size() + 1 {
      quieter(readings, bands.edge(i)) == sum_before(bands.list(), i)
    } by {
      readings_below_a_clean_cut(report, readings, bands.edge(i))
      below_an_edge(bands, i)
    }
  }

  describes_by_edges(bands, readings)
}
