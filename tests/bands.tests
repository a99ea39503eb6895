import levels { Histogram, LevelBounds, TimeBounds, merge }
import ./helpers { report }
import ./range { max_level }

fn fine_report() -> Histogram {
  report(900, 5, [10, 20, 30, 40, 50, 60, 70, 80, 90, 100, 110, 120])
}

test "half-decibel buckets make 5 dB bands, which answer as any histogram does" {
  fine = fine_report()
  bands = fine.in_bands(50)
  expect bands == report(900, 50, [550, 230]) and bands.counter_bits() == 16
  expect bands.seconds_at_or_above(950) == TimeBounds { at_least: 230, at_most: 230 }
  expect bands.percentile(50) == LevelBounds { at_least: 900, below: 950 }
  expect bands.leq(10) == LevelBounds { at_least: 921, below: 972 }
  expect fine == fine_report()
}

test "bands can be merged with a report that the buckets can't" {
  coarse = report(850, 50, [20, 40])
  expect merge([fine_report(), coarse], 8) fails :incompatible_widths(0, 1)

  var total = fine_report().in_bands(50)
  expect merge([total, coarse], 8) == report(850, 50, [20, 590, 230])
  total.add(coarse, 8)
  expect total == report(850, 50, [20, 590, 230])
}

test "bands can be regrouped again, unless a new edge is inside one" {
  fine = report(935, 5, [80, 90, 100, 110, 120])
  tens = fine.in_bands(10)
  expect tens == report(930, 10, [80, 190, 230])
  expect tens.in_bands(50) == report(900, 50, [270, 230])
  expect tens.in_bands(50) == fine.in_bands(50)

  twenties = fine.in_bands(20)
  expect twenties == report(920, 20, [80, 420])
  expect twenties.in_bands(50) fails :splits_a_bucket(950)
}

test "empty bands between others are kept, and the origin places the edges" {
  gappy = report(830, 10, [5, 6, 7, 0, 0, 0, 0, 0, 0, 0, 0, 0, 8])
  expect gappy.in_bands(50) == report(800, 50, [11, 7, 0, 8])
  expect gappy.in_bands(50, origin: each(30, 5030, 30 - max_level)) == report(830, 50, [18, 0, 8])
}

test "bands go on below the origin" {
  expect report(-4, 1, [1, 2, 3, 4, 5, 6]).in_bands(3) == report(-6, 3, [1, 9, 11])
}

test "bands can be as narrow as the buckets, and no narrower" {
  stage = report(900, 20, [300, 900, 1500, 700, 200])
  expect stage.in_bands(20) == stage
  expect stage.in_bands(each(19, 10, 0, -20, Int.min_value())) fails :too_narrow
}

test "the empty histogram stays empty, in bands of any positive width" {
  expect Histogram.empty().in_bands(each(1, 50, Int.max_value()), origin: 7) == Histogram.empty()
  expect Histogram.empty().in_bands(0) fails :too_narrow
}

test "bands can reach the ends of the range of levels, and no further" {
  top = report(max_level - 1, 1, [1])
  expect top.in_bands(10) == report(max_level - 10, 10, [1])
  expect top.in_bands(3) fails :level_out_of_range

  bottom = report(-max_level, 1, [1])
  expect bottom.in_bands(10) == report(-max_level, 10, [1])
  expect bottom.in_bands(3) fails :level_out_of_range

  both = report(-max_level, max_level, [1, 2])
  expect both.in_bands(2 * max_level, origin: max_level) == report(-max_level, 2 * max_level, [3])
  for width in [2 * max_level + 1, Int.max_value()] {
    for origin in [-max_level, 0, max_level] {
      expect both.in_bands(width, origin) fails :level_out_of_range
    }
  }
}

test "a band can hold the largest total" {
  expect report(0, 1, [u64.max_value() - 1, 1]).in_bands(2) == report(0, 2, [u64.max_value()])
}

test "an edge inside a bucket that has seconds is refused, since they could be on either side" {
  expect report(940, 20, [60]).in_bands(50) fails :splits_a_bucket(950)
  expect report(900, 20, [300, 900, 1500, 700, 200]).in_bands(50) fails :splits_a_bucket(950)
  expect fine_report().in_bands(50, origin: 2) fails :splits_a_bucket(902)
  expect fine_report().in_bands(5, origin: 4) fails :splits_a_bucket(904)
}

test "any width and origin will do if their edges only cut empty buckets" {
  expect report(900, 20, [300, 900, 0, 700, 200]).in_bands(50) == report(900, 50, [1200, 900])
  expect report(903, 5, [60]).in_bands(50) == report(900, 50, [60])
  expect report(901, 20, [1, 2, 0, 3]).in_bands(50) == report(900, 50, [3, 3])
}
