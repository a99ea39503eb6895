import levels { Histogram, UnitsPerDecibel }

const max_level = 1_000_000_000_000_000_000

fn report(start: Int, width: Int, counts: [u64]) -> Histogram {
  Histogram(start, width, counts) catch e { panic("{e}") }
}

fn leq_of(start: Int, width: Int, counts: [u64], units: UnitsPerDecibel) -> (Int, Int)? {
  report(start, width, counts).leq(units).map(bounds => (bounds.at_least, bounds.below))
}

test leq_of {
  900, 20, [300, 900, 1500, 700, 200], 10 => (942, 963)
  90, 2, [300, 900, 1500, 700, 200], 1    => (94, 97)
  900, 5, [60], 10                        => (900, 905)
  900, 5, [0], 10                         => none
}

test "one loud second lifts a quiet hour" {
  expect leq_of(600, 5, [u64(3599)] + List.filled(119, u64(0)) + [u64(1)], 10) == (844, 850)
}

test "one quiet second in the largest total takes the lower bound down" {
  counts = [u64(1)] + List.filled(89, u64(0)) + [u64.max_value() - 1]
  expect leq_of(0, 1, counts, 1) == (89, 91)
}

test "the largest count of quiet seconds still counts beside a loud one" {
  // They have 18% of its energy. Without them, both bounds would be 735 lower.
  expect leq_of(0, 200_000, [u64.max_value() - 1, 1], 1000) == (8076, 208_077)
}

test "an Leq that's exactly a whole number isn't widened" {
  // Ten seconds with an energy of 1, and one with 100, have a mean of 10.
  expect leq_of(0, 200, [10, 1], 10) == (100, 300)
}

test "one bucket's bounds are its edges" (units: UnitsPerDecibel) {
  count = each(u64(1), 255, u64.max_value())
  (start, width) = each((-max_level, 1), (max_level - 1, 1), (-max_level, 2 * max_level), (-3, 7))
  expect leq_of(start, width, [count], units) == (start, start + width)
}

test "the widest buckets have bounds of their own" {
  expect leq_of(-max_level, max_level, [1, 1], 1) == (-4, max_level - 3)
}

test "units are from 1 to 1,000 a decibel" {
  expect [0, 1, 1000, 1001].map(units => UnitsPerDecibel.of(units)) == [none, 1, 1000, none]
}
