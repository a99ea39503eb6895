// Compares regrouping with a slow version that's written from README.md, and with the readings
// that a histogram was made from. Neither shares any code with the package.

import levels { BandError, Histogram, Level }
import random
import ./helpers { Buckets, buckets, pick, record }
import ./range { max_level }

type Outcome = bands(Buckets) | refused(BandError)

// The lower edge of the band that holds a level.
fn band_of(level: Int, width: Int, origin: Int) -> i128 {
  i128((level - origin).floor_div(width)) * width + origin
}

// Drops each count into the band in which its bucket starts, unless the bucket ends in another.
fn plain_bands(report: Buckets, width: Int, origin: Int) -> Outcome {
  if width < report.width { return :refused(:too_narrow) }

  var seconds = Map<Int, u64>(), split_edges = List<Int>()
  for i, count in report.counts {
    if count == 0 { continue }

    level = report.start + i * report.width
    band = band_of(level, width, origin)
    if band < -max_level or band + width > max_level { return :refused(:level_out_of_range) }
    if band + width < level + report.width { split_edges.push(Int(band) + width) }
    seconds.get_or_insert(Int(band), 0) += count
  }

  if split_edges.min() is some(edge) { return :refused(:splits_a_bucket(edge)) }

  first = seconds.keys().min() else return :bands(Buckets { start: 0, width: 1, counts: [] })
  last = seconds.keys().max() else panic("there's a first")
  counts = List.filled_by((last - first) / width + 1, i => seconds.get(first + i * width) else 0)
  :bands(Buckets { start: first, width, counts })
}

fn expect_plain_outcome(histogram: Histogram, width: Int, origin: Level) {
  match plain_bands(buckets(histogram), width, origin) {
    :refused(expected) => expect histogram.in_bands(width, origin) fails why and why == expected
    :bands(expected) => {
      bands = histogram.in_bands(width, origin)
      expect buckets(bands) == expected
      expect bands == expected.histogram()
    }
  }
}

test "each small histogram is regrouped, or refused, as in the plain version" {
  own_width = each(1..=4)
  start = each(-7, 0, max_level - 24, -max_level)
  for used in 0..64 {
    histogram = Histogram(start, own_width, List.filled_by(6, i => u8(used & (1 << i))))
    for width in 0..=13 {
      for origin in -1..=width { expect_plain_outcome(histogram, width, origin) }
    }
  }
}

// The sizes and counts are on both sides of what can be packed, and of each size of counter. Most
// buckets that an edge cuts are left empty, or nearly every odd width would be refused.
test "longer histograms give the plain version's bands, however they're stored" (seed: Int) {
  var rng = random.new(seed)
  own_width = pick(edit rng, [1, 2, 5, 20, 65_535, 1 << 40])
  start = pick(edit rng, [0, -1000, 1 << 23]) + (rng.below(200) - 100) * own_width
  width = own_width * (1 + rng.below(pick(edit rng, [2, 12, 400])))
    + pick(edit rng, [0, rng.below(own_width)])
  origin = pick(edit rng, [0, start, rng.below(1000), max_level, -max_level])
  top = 1 << pick(edit rng, [1, 2, 4, 8, 16, 32, 54])
  one_in = pick(edit rng, [1, 3, 30])
  counts = List.filled_by(rng.below(pick(edit rng, [5, 70, 140, 600])), i => {
    level = start + i * own_width
    is_cut = band_of(level, width, origin) != band_of(level + own_width - 1, width, origin)
    if rng.below(if is_cut { 300 } else { one_in }) != 0 { return u64(0) }
    u64(pick(edit rng, [top - 1, rng.below(top)]))
  })

  expect_plain_outcome(Histogram(start, own_width, counts), width, origin)
}

test "extreme levels and widths give the plain version's outcome" (
  low: Level,
  high: Level,
  counts: [u8; 3],
  width: Int,
  origin: Level,
) {
  own_width = (high - low).abs() / 3
  if own_width == 0 { return }

  histogram = Histogram(min(low, high), own_width, counts)
  for band_width in [width, own_width, own_width + 1, 2 * own_width, 3 * own_width] {
    expect_plain_outcome(histogram, band_width, origin)
    expect_plain_outcome(histogram, band_width, histogram.start())
  }
}

test "bands are what a monitor with those buckets would have reported" (
  readings: List<u8>,
  origin: i8,
) {
  for own_width in 1..=12 {
    fine = record(readings, own_width, 0)
    for width in own_width..=60 {
      bands = fine.in_bands(width, origin) catch :splits_a_bucket(edge) {
        // The buckets really don't say how many seconds were above that edge.
        above = fine.seconds_at_or_above(edge)
        expect (edge - origin) % width == 0 and above.at_least < above.at_most
        continue
      }

      expect bands == record(readings, width, origin)
    }
  }
}
