part of levels

// Why a histogram can't be regrouped into bands.
pub type BandError =
  // The bands are narrower than the histogram's buckets.
  | too_narrow
  // A band with seconds would reach past ±10^18.
  | level_out_of_range
  // The bands' edge at this level is inside a bucket that has seconds, which could be on either
  // side of it.
  | splits_a_bucket(Level)

BandError is Shown {
  fn text(self) -> LogLine {
    match self {
      :too_narrow => "the band width is less than the histogram's bucket width"
      :level_out_of_range => "a band with seconds would reach past level ±10^18"
      :splits_a_bucket(edge) => "the band edge at level {edge} is inside a bucket that has seconds"
    }
  }
}

// Regroups the seconds into a new histogram, whose buckets are bands of this width. Their edges are
// a whole number of bands away from `origin`. The width can be any from the histogram's own up, as
// long as each bucket that has seconds is wholly in one band.
pub fn Histogram.in_bands(self, width: Int, origin: Level = 0) -> Histogram fails BandError {
  claim never panics
  claim terminates
  claim (fails :too_narrow) == (width < @width())
  claim if fails reason { reason.is_true_of(self, width, origin) }
  claim if succeeds {
    result.is_bands_of(self, width, origin) and result.size() <= @size()
  }

  proof is_well_formed(self)
  if width < @width() { fail BandError.too_narrow }
  if @size() == 0 { return Histogram.empty() }

  bands = @grid().bands(width, origin) else fail BandError.level_out_of_range
  sums = @seconds_in_each(bands)
  kept = counters.narrowest(sums)
  spec list = kept.list()
  proof band_sums_are_trimmed(list, self, bands)
  regrouped = Histogram.of_sums(bands, kept, @total_seconds())
  proof has_the_band_sums(regrouped, list, self)
  regrouped
}

// Adds up the buckets that start in each band.
fn Histogram.seconds_in_each(self, bands: Grid) -> List<u64> fails BandError {
  proved require bands.start <= @start(), bands.size <= @size()
  claim never panics
  claim if succeeds {
    result.size == bands.size and @has_band_sums(result, bands, bands.size)
  }

  claim if fails reason {
    reason is :splits_a_bucket(edge) and bands.lines_up_with(edge) and @is_split_at(edge)
  }

  span = @grid()
  var sums = List.filled(bands.size, u64(0)), from: Size = 0
  for band in 0..bands.size {
    // The bands so far are done, and `from` is the first bucket that starts in none of them.
    invariant sums.size == bands.size and @has_band_sums(sums, bands, band)
    invariant from <= @size() and sum_before(@list(), from) == @seconds_below(bands.edge(band))
    invariant from == 0 or @edge(from - 1) < bands.edge(band)

    top = bands.start + (band + 1) * bands.width
    cut = span.cut_at(top)
    proof split_at(self, top, cut.surely)
    proof splits_by_cut(self, top, cut.possibly, cut.surely)
    if @seconds_in(cut.possibly, cut.surely) != 0 { fail BandError.splits_a_bucket(top) }
    sums[band] = @seconds_in(from, cut.surely)
    from = cut.surely
  }

  sums
}
