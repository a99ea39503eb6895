part of levels

// Lemmas that relate a histogram's levels to its list of counts.

proof fn is_well_formed(report: Histogram) {
  claim seconds.is_trimmed(report.list(), report.size(), report.total_seconds())
  claim (report.total_seconds() == 0) == (report.size() == 0)
  claim sum_before(report.list(), report.size()) == report.total_seconds()
  claim report.grid().size == report.size()
}

proof fn counts_add_up(report: Histogram) {
  claim report.list()[..report.size()].sum() == report.total_seconds()

  is_well_formed(report)
}

proof fn split_at(report: Histogram, level: Int, split: Int) {
  require every i in 0..report.size() { (report.edge(i) < level) == (i < split) }
  claim report.seconds_below(level) == sum_before(report.list(), split)

  split_part_at(report, level, split, report.size())
}

proof fn split_part_at(report: Histogram, level: Int, split: Int, size: Int) {
  require 0 <= size, every i in 0..size { (report.edge(i) < level) == (i < split) }
  claim range_list(0, size).sum(i => if report.edge(i) < level { report.count(i) } else { 0 })
    == sum_before(report.list(), min(split, size))

  if size > 0 { split_part_at(report, level, split, size - 1) }
}

proof fn below_an_edge(report: Histogram, bucket: Int) {
  claim report.seconds_below(report.edge(bucket)) == sum_before(report.list(), bucket)

  split_at(report, report.edge(bucket), bucket)
}

// Whether each of its buckets is inside one of the target's.
spec fn Histogram.nests_in(self, target: Grid) -> Bool {
  @size() == 0 or (target.holds(@grid()) and @grid().lines_up_with(target.start))
}

// A report that starts `at` of its own buckets into a grid has `1 << folds` in each of the grid's.
proof fn is_placed(report: Histogram, target: Grid, at: Int, folds: Int) {
  require report.size() > 0, report.nests_in(target)
  require folds == target.width.trailing_zeros() - report.grid().width.trailing_zeros()
  require at * report.width() == report.start() - target.start
  claim 0 <= folds <= max_folds
    and 0 <= at <= 2 * grid.max_level
    and at + report.size() <= target.size << folds
  claim target.width == report.width() << folds and target.size << folds <= 2 * grid.max_level
  claim every i in 0..target.size + 1 {
    report.seconds_below(target.edge(i)) == sum_before(report.list(), (i << folds) - at)
  }

  grid.doubling_by_parts(target.width, report.grid().width)
  prove (target.size << folds) * report.width() == target.end - target.start
  prove (at + report.size()) * report.width() == report.grid().end - target.start
  prove every i in 0..target.size + 1 {
    report.seconds_below(target.edge(i)) == sum_before(report.list(), (i << folds) - at)
  } by {
    below_an_edge(report, (i << folds) - at)
  }
}

proof fn below_is_within_total(report: Histogram, level: Int) {
  claim 0 <= report.seconds_below(level) <= report.total_seconds()
  claim if level <= report.start() { report.seconds_below(level) == 0 }
  claim if level > report.start() and report.size() > 0 { report.seconds_below(level) > 0 }
  claim if level >= report.grid().end { report.seconds_below(level) == report.total_seconds() }

  is_well_formed(report)
  split = if level <= report.start() {
    0
  } else {
    (level - report.start() - 1) / report.width() + 1
  }

  split_at(report, level, split)
  if split >= 1 { seconds.sums_grow(report.list(), 1, split) }
}

proof fn below_the_edges(report: Histogram, target: Grid) {
  require report.nests_in(target)
  claim report.seconds_below(target.edge(target.size)) == report.total_seconds()
  claim every i in 0..target.size + 1 {
    0 <= report.seconds_below(target.edge(i)) <= report.total_seconds()
  } by {
    below_is_within_total(report, target.edge(i))
  }

  is_well_formed(report)
}
