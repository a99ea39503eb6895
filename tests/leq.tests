import levels { Histogram, LevelBounds, UnitsPerDecibel, leq, merge }

const max_level = 1_000_000_000_000_000_000

fn report(start: Int, width: Int, counts: [u64]) -> Histogram {
  Histogram(start, width, counts) catch e { panic("{e}") }
}

fn leq_of(start: Int, width: Int, counts: [u64], units: UnitsPerDecibel) -> (Int, Int)? {
  report(start, width, counts).leq(units).map(bounds => (bounds.at_least, bounds.below))
}

test leq_of {
  900, 20, [300, 900, 1500, 700, 200], 10 => (942, 963)
  90, 2, [300, 900, 1500, 700, 200], 1    => (94, 97)
  900, 5, [60], 10                        => (900, 905)
  900, 5, [0], 10                         => none
}

test "one loud second lifts a quiet hour" {
  expect leq_of(600, 5, [u64(3599)] + List.filled(119, u64(0)) + [u64(1)], 10) == (844, 850)
}

test "one quiet second in the largest total takes the lower bound down" {
  counts = [u64(1)] + List.filled(89, u64(0)) + [u64.max_value() - 1]
  expect leq_of(0, 1, counts, 1) == (89, 91)
}

test "the largest count of quiet seconds still counts beside a loud one" {
  // They have 18% of its energy. Without them, both bounds would be 735 lower.
  expect leq_of(0, 200_000, [u64.max_value() - 1, 1], 1000) == (8076, 208_077)
}

test "an Leq that's exactly a whole number isn't widened" {
  // Ten seconds with an energy of 1, and one with 100, have a mean of 10.
  expect leq_of(0, 200, [10, 1], 10) == (100, 300)
}

test "one bucket's bounds are its edges" (units: UnitsPerDecibel) {
  count = each(u64(1), 255, u64.max_value())
  (start, width) = each((-max_level, 1), (max_level - 1, 1), (-max_level, 2 * max_level), (-3, 7))
  expect leq_of(start, width, [count], units) == (start, start + width)
}

test "the widest buckets have bounds of their own" {
  expect leq_of(-max_level, max_level, [1, 1], 1) == (-4, max_level - 3)
}

test "units are from 1 to 1,000 a decibel" {
  expect [0, 1, 1000, 1001].map(units => UnitsPerDecibel.of(units)) == [none, 1, 1000, none]
}

fn bounds(at_least: Int, below: Int) -> LevelBounds { LevelBounds { at_least, below } }

test "a list's bounds are closer than its merge's, in either order" {
  stage = report(900, 20, [300, 900, 1500, 700, 200])
  gate = report(800, 40, [40, 250, 120, 10])
  expect leq([stage, gate], 10) == bounds(938, 959)
  expect leq([gate, stage], 10) == bounds(938, 959)
  expect merge([stage, gate], 8).leq(10) == bounds(928, 969)
}

test "reports that can't be merged have an Leq" {
  reports = [
    report(900, 5, [30, 30]),
    report(830, 50, [20, 40]),
    report(895, 10, [60]),
    report(0, 7, [0]),
  ]
  expect merge(reports, 1000) fails _
  expect leq(reports, 10) == bounds(891, 911)
}

test "a list with no seconds has no Leq" {
  expect leq([], 10) is none
  expect leq([Histogram.empty(), report(900, 5, [0])], 10) is none
}

test "a report with no seconds doesn't move an edge to 0" {
  start = each(-900, 900)
  expect leq([Histogram.empty(), report(start, 5, [60])], 10) == bounds(start, start + 5)
}

test "reports can be at both ends of the range of levels" {
  reports = [report(-max_level, 1, [1]), report(max_level - 1, 1, [1])]
  expect leq(reports, 1) == bounds(max_level - 5, max_level - 3)
}

test "the highest lower edge and the highest upper edge can be in different reports" {
  expect leq([report(0, max_level, [1]), report(900, 5, [1])], 10) == bounds(869, max_level - 30)
}

test "a list's total can fill 64 bits, and no more" {
  full = report(0, 1, [u64(1)] + List.filled(89, u64(0)) + [u64.max_value() - 1])
  expect leq([full], 1) == bounds(89, 91)
  expect leq([full, report(0, 1, [1])], 1) fails :too_many_seconds
}
