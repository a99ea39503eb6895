part of levels

// Lemmas about regrouping a histogram into bands.

// Whether the first `done` sums are the seconds that start in each band, and none of those bands'
// edges splits a bucket.
spec fn Histogram.has_band_sums(self, sums: [u64], bands: Grid, done: Int) -> Bool {
  every i in 0..done {
    count_at(sums, i) == @seconds_below(bands.edge(i + 1)) - @seconds_below(bands.edge(i))
      and not @is_split_at(bands.edge(i + 1))
  }
}

// The only bucket that a level can split is the one that's possibly above it, but not surely.
proof fn splits_by_cut(report: Histogram, level: Int, possibly: Int, surely: Int) {
  require 0 <= possibly <= surely <= report.size()
  require every i in 0..report.size() { (i >= surely) == (report.edge(i) >= level) }
  require every i in 0..report.size() { (i >= possibly) == (report.edge(i + 1) > level) }
  claim report.is_split_at(level)
    == (sum_before(report.list(), surely) != sum_before(report.list(), possibly))
}

proof fn band_sums_add_up(sums: [u64], report: Histogram, bands: Grid, band: Int) {
  require bands.start <= report.start(), report.has_band_sums(sums, bands, bands.size)
  require 0 <= band <= bands.size
  claim sum_before(sums, band) == report.seconds_below(bands.edge(band))
  decreases band

  if band > 0 { band_sums_add_up(sums, report, bands, band - 1) }
}

// The first and last buckets have seconds, and start in the first and last bands.
proof fn band_sums_are_trimmed(sums: [u64], report: Histogram, bands: Grid) {
  spec last = report.edge(report.size() - 1)

  require report.size() >= 1, 1 <= bands.size <= sums.size, seconds.ends_by(sums, bands.size)
  require bands.start <= report.start() < bands.start + bands.width
  require bands.end - bands.width <= last < bands.end
  require report.has_band_sums(sums, bands, bands.size)

  claim seconds.is_trimmed(sums, bands.size, report.total_seconds())

  is_well_formed(report)
  band_sums_add_up(sums, report, bands, bands.size)
  split_at(report, bands.end, report.size())
  below_is_within_total(report, bands.edge(0))
  below_is_within_total(report, bands.edge(1))
  misses_the_last_bucket(report, bands.edge(bands.size - 1))
}

proof fn misses_the_last_bucket(report: Histogram, level: Level) {
  require report.size() >= 1, level <= report.edge(report.size() - 1)
  claim report.seconds_below(level) < report.total_seconds()

  is_well_formed(report)
  split = report.grid().cut_at(level).surely
  split_at(report, level, split)
  seconds.sums_grow(report.list(), split, report.size() - 1)
}

proof fn has_the_band_sums(regrouped: Histogram, sums: [u64], report: Histogram) {
  spec bands = regrouped.grid()

  require bands.start <= report.start(), report.has_band_sums(sums, bands, bands.size)
  require every i in 0..regrouped.size() { regrouped.count(i) == count_at(sums, i) }

  claim every i in 0..regrouped.size() + 1 {
    regrouped.seconds_below(regrouped.edge(i)) == report.seconds_below(regrouped.edge(i))
      and not report.is_split_at(regrouped.edge(i))
  }

  is_well_formed(regrouped)
  prove every i in 0..regrouped.size() + 1 {
    regrouped.seconds_below(regrouped.edge(i)) == report.seconds_below(regrouped.edge(i))
  } by {
    below_an_edge(regrouped, i)
    band_sums_add_up(sums, report, bands, i)
  }
}
