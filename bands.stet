part of levels

// Why a histogram can't be regrouped into bands.
pub type BandError =
  // The bands are narrower than the histogram's buckets.
  | too_narrow
  // A band with seconds would reach past ±10^18.
  | level_out_of_range
  // The bands' edge at this level is inside a bucket that has seconds, which could be on either
  // side of it.
  | splits_a_bucket(Level)

BandError is Shown {
  fn text(self) -> LogLine {
    match self {
      :too_narrow => "the band width is less than the histogram's bucket width"
      :level_out_of_range => "a band with seconds would reach past level ±10^18"
      :splits_a_bucket(edge) => "the band edge at level {edge} is inside a bucket that has seconds"
    }
  }
}

// Regroups the seconds into a new histogram, whose buckets are bands of this width. Their edges are
// a whole number of bands away from `origin`. The width can be any from the histogram's own up, as
// long as each bucket that has seconds is wholly in one band.
pub fn Histogram.in_bands(self, width: Int, origin: Level = 0) -> Histogram fails BandError {
  if width < @width() { fail BandError.too_narrow }
  if @size() == 0 { return Histogram.empty() }

  bands = @grid().bands(width, origin) else fail BandError.level_out_of_range
  sums = @seconds_in_each(bands)
  Histogram.of_sums(bands, counters.narrowest(sums), @total_seconds())
}

// Adds up the buckets that start in each band.
fn Histogram.seconds_in_each(self, bands: Grid) -> List<u64> fails BandError {
  span = @grid()
  var sums = List.filled(bands.size, u64(0)), from: Size = 0
  for band in 0..bands.size {
    top = bands.start + (band + 1) * bands.width
    cut = span.cut_at(top)
    if @seconds_in(cut.possibly, cut.surely) != 0 { fail BandError.splits_a_bucket(top) }
    sums[band] = @seconds_in(from, cut.surely)
    from = cut.surely
  }

  sums
}
