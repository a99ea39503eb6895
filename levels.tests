import ./tests/helpers { record }
import ./tests/range { max_level }

test "empty buckets at the ends are dropped, and those between are kept" {
  report = Histogram(300, 10, [u8(0), 0, 7, 0, 5, 0])
  expect report.start() == 320 and report.width() == 10 and report.size() == 3
  expect report.counts() == [7, 0, 5]
  expect report.total_seconds() == 12
}

test "the first and last seconds are found wherever they are" {
  size = each(1, 31, 32, 33, 63, 64, 65, 128, 150)
  for first in 0..size {
    for last in first..size by 7 {
      var counts = List.filled(size, u16(0))
      (counts[first], counts[last]) = (256, 1)
      report = Histogram(0, 1, counts)
      expect report.start() == first and report.size() == last + 1 - first
    }
  }

  expect Histogram(0, 1, List.filled(size, u16(0))) == Histogram.empty()
}

test "every report with no seconds is the empty histogram" {
  expect Histogram(300, 10, [u16(0), 0]) == Histogram.empty()
  expect Histogram(-7, 3, List<u8>()) == Histogram.empty()
  expect Histogram.empty().counts().is_empty()
}

fn bits_for(count: u64) -> Int {
  Histogram(0, 1, [count]).counter_bits() catch _ { 0 }
}

test bits_for {
  255           => 8
  256           => 16
  65_535        => 16
  65_536        => 32
  4_294_967_295 => 32
  4_294_967_296 => 64
}

test "a histogram doesn't depend on the type that its counts came in" (counts: List<u8>) {
  report = Histogram(-40, 5, counts)
  expect report.total_seconds() == counts.sum(count => u64(count))
  expect Histogram(-40, 5, counts.map(count => u16(count))) == report
  expect Histogram(-40, 5, counts.map(count => u32(count))) == report
  expect Histogram(-40, 5, counts.map(count => u64(count))) == report
  expect Histogram(report.start(), report.width(), report.counts()) == report
}

test "a limit, a level and a percent from outside can be checked" {
  expect Limit.of(0) is none and Limit.of(1) == 1
  for sign in [-1, 1] {
    expect Level.of(sign * (max_level + 1)) is none
    expect Level.of(sign * max_level) == sign * max_level
  }

  expect Percent.of(-1) is none and Percent.of(101) is none
  expect Percent.of(0) == Percent(0) and Percent.of(100) == Percent(100)
}

test "a width has to be positive" {
  expect Histogram(0, each(0, -1, Int.min_value()), [u8(1)]) fails :width_not_positive
}

test "buckets can reach the ends of the range of levels, and no further" {
  expect Histogram(-max_level, max_level, [u8(1), 1]).size() == 2
  expect Histogram(-max_level - 1, 1, [u8(0), 1]).start() == -max_level
  expect Histogram(-max_level - 1, 1, [u8(1)]) fails :level_out_of_range
  expect Histogram(max_level - 1, 1, [u8(1), 1]) fails :level_out_of_range
  expect Histogram(Int.max_value(), Int.max_value(), [u8(0), 1]) fails :level_out_of_range
}

test "a total can fill 64 bits, and no more" {
  expect Histogram(0, 1, [u64.max_value() - 1, 1]).total_seconds() == u64.max_value()
  expect Histogram(0, 1, [u64.max_value(), 1]) fails :too_many_seconds
}

fn time_from(threshold: Int) -> (u64, u64) {
  bounds = Histogram(-10, 10, [u8(1), 20, 0, 200]).seconds_at_or_above(threshold)
  (bounds.at_least, bounds.at_most)
}

test time_from {
  Int.min_value() => (221, 221)
  -10             => (221, 221)
  -9              => (220, 221)
  0               => (220, 220)
  9               => (200, 220)
  15              => (200, 200)
  29              => (0, 200)
  30              => (0, 0)
  Int.max_value() => (0, 0)
}

test "the empty histogram has no time above any level" (threshold: Int) {
  expect Histogram.empty().seconds_at_or_above(threshold) == TimeBounds { at_least: 0, at_most: 0 }
}

type SmallWidth = Int where 1 <= it <= 40

test "the true time above a threshold is within its bounds" (
  readings: List<u8>,
  width: SmallWidth,
) {
  report = record(readings, width, origin: -3)
  for threshold in -5..260 {
    bounds = report.seconds_at_or_above(threshold)
    truth = u64(readings.count(level => level >= threshold))
    expect bounds.at_least <= truth <= bounds.at_most
    if (threshold + 3) % width == 0 { expect bounds.at_least == bounds.at_most }
  }
}

fn percentile_edge(percent: Percent) -> Int? {
  Histogram(-10, 10, [u16(1), 499, 0, 499, 1]).percentile(percent)?.at_least
}

test percentile_edge {
  0         => -10
  0.1       => -10
  0.100001  => 0
  50        => 0
  50.000001 => 20
  99.9      => 20
  99.900001 => 30
  100       => 30
}

test "the empty histogram has no percentiles" (percent: Percent) {
  expect Histogram.empty().percentile(percent) is none
}

test "a percentile is exact for the largest total" {
  report = Histogram(0, 1, [u64(1) << 63, (1 << 63) - 2, 1])
  expect report.percentile(50) == LevelBounds { at_least: 0, below: 1 }
  expect report.percentile(99.999999) == LevelBounds { at_least: 1, below: 2 }
  expect report.percentile(100) == LevelBounds { at_least: 2, below: 3 }
}

test "each second is found among many buckets, with counters of every size" {
  count = each(u64(1), 1 << 8, 1 << 16, 1 << 32)
  report = Histogram(0, 1, List.filled(200, count))
  for bucket in 0..200 {
    expect report.percentile(Percent.units((bucket + 1) * 500_000))?.at_least == bucket
    expect report.percentile(Percent.units(bucket * 500_000 + 1))?.at_least == bucket
    expect report.seconds_at_or_above(bucket).at_least == u64(200 - bucket) * count
  }
}

test "the true percentile is within its bounds" (readings: List<u8>, width: SmallWidth) {
  report = record(readings, width, origin: -3)
  for percent in 0..=100 {
    truth = readings.sorted().first_where(level => {
      readings.count(other => other <= level) * 100 >= percent * readings.size
    }) else return

    bounds = report.percentile(Percent(percent)) else panic("there are readings")
    expect bounds.at_least <= truth < bounds.below and bounds.below - bounds.at_least == width
  }
}
