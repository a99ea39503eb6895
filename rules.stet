part of levels

// The terms in which the package's claims are written. None of this is built.

// The stored counts, and then zeros.
spec fn Histogram.list(self) -> [u64] {
  match @form {
    :packed(short) => short.list()
    :listed(listed) => listed.counters.list()
  }
}

// The seconds in a bucket, as `counts()` gives them.
pub spec fn Histogram.count(self, bucket: Int) -> Int { count_at(@list(), bucket) }

// The lower edge of a bucket.
pub spec fn Histogram.edge(self, bucket: Int) -> Int { @start() + bucket * @width() }

// The seconds in the buckets that start below a level.
pub spec fn Histogram.seconds_below(self, level: Int) -> Int {
  opaque

  range_list(0, @size()).sum(i => if @edge(i) < level { @count(i) } else { 0 })
}

pub spec fn all_seconds(reports: [Histogram]) -> Int {
  reports.sum(report => report.total_seconds())
}

pub spec fn all_seconds_below(reports: [Histogram], level: Int) -> Int {
  reports.sum(report => report.seconds_below(level))
}

// Whether this is the histogram of some readings, each of which is the level during one second.
pub spec fn Histogram.describes(self, readings: [Int]) -> Bool {
  (every level in readings { @edge(0) <= level < @edge(@size()) }) and every i in 0..@size() {
    @count(i) == readings.count(level => @edge(i) <= level < @edge(i + 1))
  }
}

// Whether the buckets have these counts from `first` on, and the other counts are zeros.
pub spec fn Histogram.is_part_of(self, counts: [u64], first: Int) -> Bool {
  first + @size() <= counts.size and every i in 0..counts.size { counts[i] == @count(i - first) }
}

// Whether a report has seconds in a bucket that reaches past ±10^18.
pub spec fn reaches_out_of_range(start: Int, width: Int, counts: [u64]) -> Bool {
  any i in 0..counts.size {
    counts[i] != 0
      and (start + i * width < -grid.max_level or start + (i + 1) * width > grid.max_level)
  }
}

// Whether these seconds make up this share of the total, and there's at least one.
pub spec fn is_enough(count: Int, percent: Percent, total: Int) -> Bool {
  count >= 1 and count * 100_000_000 >= total * percent.units
}

// How many readings are below a level.
pub spec fn quieter(readings: [Int], level: Int) -> Int {
  readings.count(reading => reading < level)
}
