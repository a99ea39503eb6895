// Histograms of the seconds spent at each sound level, which merge exactly even when their ranges
// and bucket widths differ.
//
// Levels are whole numbers in a unit that you choose, such as tenths of a decibel.

pub module

part merging

import ./counters { Counters }
import ./grid { Grid, Needs, Width }
import ./rows { Counter }

// A level from -10^18 to 10^18.
pub type Level = grid.Level

// The most buckets that a merged histogram may have, which is at least 1.
pub type Limit = grid.Limit

// Why counts can't be made into a histogram.
pub type ReportError = width_not_positive | level_out_of_range | too_many_seconds

ReportError is Shown {
  fn text(self) -> LogLine {
    match self {
      :width_not_positive => "the report's bucket width is less than 1"
      :level_out_of_range => "the report has seconds in a bucket that reaches past level ±10^18"
      :too_many_seconds => "the report's total doesn't fit in 64 bits"
    }
  }
}

// Buckets of equal width, each with a count of seconds. The first and last buckets are never empty,
// and the counters are as small as they can be, so histograms with the same buckets are equal.
pub type Histogram { grid: Grid, counters: Counters, total: u64 }

pub Histogram is Equal

// Makes a histogram in which `counts[i]` is the seconds spent from level `start + i * width` up to,
// but not including, the next bucket's. The counts can be u8s, u16s, u32s or u64s. Empty buckets at
// either end are dropped.
pub fn Histogram.new<C: Counter>(start: Int, width: Int, counts: [C]) -> Histogram
    fails ReportError {
  if width < 1 { fail ReportError.width_not_positive }

  (first, end) = counters.used_range(counts) else return Histogram.empty()
  used = counts[first..end]
  span = Grid.checked(i128(start) + i128(first) * width, width, used.size)
    else fail ReportError.level_out_of_range

  total = counters.checked_total(used) else fail ReportError.too_many_seconds
  Histogram { grid: span, counters: counters.narrowest(used), total }
}

// The histogram with no seconds. It has no buckets, a start of 0 and a width of 1.
pub fn Histogram.empty() -> Histogram {
  Histogram { grid: Grid { start: 0, width: 1, end: 0, size: 0 }, counters: :bits8([]), total: 0 }
}

// The lower edge of the first bucket.
pub fn Histogram.start(self) -> Level { @grid.start }

pub fn Histogram.width(self) -> Int { @grid.width }

// The number of buckets.
pub fn Histogram.size(self) -> Int { @grid.size }

pub fn Histogram.total_seconds(self) -> u64 { @total }

// The seconds in each bucket, from the quietest up.
pub fn Histogram.counts(self) -> List<u64> { List.filled_by(@grid.size, i => @counters.get(i)) }

// The size of each stored counter: 8, 16, 32 or 64.
pub fn Histogram.counter_bits(self) -> Int { @counters.bits() }

// The true number of seconds is from `at_least` to `at_most`, and could be either.
pub data TimeBounds { at_least: u64, at_most: u64 }

// Bounds the time spent at or above a level. The two bounds differ by the seconds of the bucket
// that the threshold falls inside, so they're equal if it's on an edge.
pub fn Histogram.seconds_at_or_above(self, threshold: Int) -> TimeBounds {
  cut = @grid.cut_at(threshold)
  at_least = @counters.sum(cut.surely, @grid.size)
  TimeBounds { at_least, at_most: at_least + @counters.sum(cut.possibly, cut.surely) }
}

// From 0 to 100, with up to six decimal places.
pub type Percent = Decimal(6) where 0 <= it <= 100

// The true level is at least `at_least`, and is less than `below`.
pub data LevelBounds { at_least: Level, below: Level }

// Bounds the lowest level that at least this share of the seconds didn't exceed. Percentile 0 is
// the quietest second, and 100 is the loudest. Returns none if there are no seconds.
pub fn Histogram.percentile(self, percent: Percent) -> LevelBounds? {
  if @total == 0 { return none }

  bucket = @counters.find_rank(nearest_rank(percent, @total))
    else panic("the counters add up to the total")

  at_least = @grid.start + bucket * @grid.width
  LevelBounds { at_least, below: at_least + @grid.width }
}

const units_in_100_percent = 100_000_000

// The fewest seconds, and at least one, that make up this share of the total.
fn nearest_rank(percent: Percent, total: u64) -> u64 {
  require total >= 1
  claim never panics
  claim 1 <= result <= total
  claim result * 100_000_000 >= total * percent.units
  claim result == 1 or (result - 1) * 100_000_000 < total * percent.units

  share = i128(total) * percent.units
  max(1, u64((share + units_in_100_percent - 1) / units_in_100_percent))
}
