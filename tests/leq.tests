import levels { Allowance, Histogram, Level, LevelBounds, UnitsPerDecibel, allowance, leq, merge }
import ./helpers { report }
import ./range { max_level }

fn leq_of(start: Int, width: Int, counts: [u64], units: UnitsPerDecibel) -> (Int, Int)? {
  report(start, width, counts).leq(units).map(bounds => (bounds.at_least, bounds.below))
}

test leq_of {
  900, 20, [300, 900, 1500, 700, 200], 10 => (942, 963)
  90, 2, [300, 900, 1500, 700, 200], 1    => (94, 97)
  900, 5, [60], 10                        => (900, 905)
  900, 5, [0], 10                         => none
}

test "one loud second lifts a quiet hour" {
  expect leq_of(600, 5, [u64(3599)] + List.filled(119, u64(0)) + [u64(1)], 10) == (844, 850)
}

test "one quiet second in the largest total takes the lower bound down" {
  counts = [u64(1)] + List.filled(89, u64(0)) + [u64.max_value() - 1]
  expect leq_of(0, 1, counts, 1) == (89, 91)
}

test "the largest count of quiet seconds still counts beside a loud one" {
  // They have 18% of its energy. Without them, both bounds would be 735 lower.
  expect leq_of(0, 200_000, [u64.max_value() - 1, 1], 1000) == (8076, 208_077)
}

test "an Leq that's exactly a whole number isn't widened" {
  // Ten seconds with an energy of 1, and one with 100, have a mean of 10.
  expect leq_of(0, 200, [10, 1], 10) == (100, 300)
}

test "one bucket's bounds are its edges" (units: UnitsPerDecibel) {
  count = each(u64(1), 255, u64.max_value())
  (start, width) = each((-max_level, 1), (max_level - 1, 1), (-max_level, 2 * max_level), (-3, 7))
  expect leq_of(start, width, [count], units) == (start, start + width)
}

test "the widest buckets have bounds of their own" {
  expect leq_of(-max_level, max_level, [1, 1], 1) == (-4, max_level - 3)
}

test "units are from 1 to 1,000 a decibel" {
  expect [0, 1, 1000, 1001].map(units => UnitsPerDecibel.of(units)) == [none, 1, 1000, none]
}

fn bounds(at_least: Int, below: Int) -> LevelBounds { LevelBounds { at_least, below } }

test "a list's bounds are closer than its merge's, in either order" {
  stage = report(900, 20, [300, 900, 1500, 700, 200])
  gate = report(800, 40, [40, 250, 120, 10])
  expect leq([stage, gate], 10) == bounds(938, 959)
  expect leq([gate, stage], 10) == bounds(938, 959)
  expect merge([stage, gate], 8).leq(10) == bounds(928, 969)
}

test "reports that can't be merged have an Leq" {
  reports = [
    report(900, 5, [30, 30]),
    report(830, 50, [20, 40]),
    report(895, 10, [60]),
    report(0, 7, [0]),
  ]
  expect merge(reports, 1000) fails _
  expect leq(reports, 10) == bounds(891, 911)
}

test "a list with no seconds has no Leq" {
  expect leq([], 10) is none
  expect leq([Histogram.empty(), report(900, 5, [0])], 10) is none
}

test "a report with no seconds doesn't move an edge to 0" {
  start = each(-900, 900)
  expect leq([Histogram.empty(), report(start, 5, [60])], 10) == bounds(start, start + 5)
}

test "reports can be at both ends of the range of levels" {
  reports = [report(-max_level, 1, [1]), report(max_level - 1, 1, [1])]
  expect leq(reports, 1) == bounds(max_level - 5, max_level - 3)
}

test "the highest lower edge and the highest upper edge can be in different reports" {
  expect leq([report(0, max_level, [1]), report(900, 5, [1])], 10) == bounds(869, max_level - 30)
}

test "a list's total can fill 64 bits, and no more" {
  full = report(0, 1, [u64(1)] + List.filled(89, u64(0)) + [u64.max_value() - 1])
  expect leq([full], 1) == bounds(89, 91)
  expect leq([full, report(0, 1, [1])], 1) fails :too_many_seconds
}

// A limit of 100 dB over 15 minutes.
fn left_after(reports: [Histogram]) -> Allowance {
  allowance(reports, 10, limit: 1000, period: 900) catch e { panic("{e}") }
}

test left_after {
  []                       => :safe(1000)
  [report(900, 5, [600])]  => :safe(1044)
  [report(1000, 5, [600])] => :safe(987)
  [report(1000, 5, [300]), report(950, 40, [200, 100])] => :safe(983)
  [report(1015, 5, [600])] => :no_promise
  [report(1020, 5, [600])] => :broken
}

test "the reports' total is the time that has passed, so a gap or an overlap changes the level" {
  (quiet, loud) = (report(900, 5, [300]), report(1035, 5, [300]))
  expect left_after([quiet, loud]) == :safe(957)
  expect left_after([quiet]) == :safe(1015)
  expect left_after([quiet, quiet]) == :safe(1044)
}

test "a merge gives a lower safe level than its reports once it has to fold them" {
  reports = [report(900, 5, [300]), report(1035, 5, [300])]
  expect left_after(reports) == :safe(957)
  expect left_after([merge(reports, 32)]) == :safe(957)

  in_four = merge(reports, 4)
  expect in_four == report(880, 40, [300, 0, 0, 300]) and left_after([in_four]) == :safe(951)

  in_two = merge(reports, 2)
  expect in_two == report(880, 80, [300, 300]) and left_after([in_two]) == :safe(895)
}

test "a gap is filled by one bucket that spans the levels that it could have had" {
  quiet = report(900, 5, [300])
  expect left_after([quiet, report(300, 740, [300])]) == :safe(957)
  expect left_after([quiet, report(300, 900, [300])]) == :no_promise
}

test "a period can use exactly its limit" {
  expect left_after([report(995, 5, [600])]) == :safe(1000)

  // These have all of the period's energy, at their upper edge and then at their lower one.
  expect left_after([report(1095, 5, [90])]) == :no_promise
  expect left_after([report(1100, 5, [90])]) == :broken
  expect left_after([report(1100, 5, [89])]) == :no_promise
}

test "with no seconds so far, the safe level is the limit" (units: UnitsPerDecibel, limit: Level) {
  period = each(u64(1), 900, u64.max_value())
  expect allowance([Histogram.empty()], units, limit, period) == :safe(limit)
}

test "a period has to have seconds left" {
  reports = [report(each(1015, 1020), 5, [600])]
  expect allowance(reports, 10, 1000, each(u64(0), 599, 600)) fails :no_seconds_remain
  expect allowance([], 10, 1000, 0) fails :no_seconds_remain
}

test "a total past 64 bits has its own reason" {
  full = report(0, 1, [u64.max_value()])
  expect allowance([full], 1, 0, u64.max_value()) fails :no_seconds_remain
  period = each(u64(0), u64.max_value())
  expect allowance([full, report(0, 1, [1])], 1, 0, period) fails :too_many_seconds
}

test "the last second of the longest period can have all of its energy" {
  silence = report(-max_level, 1, [u64.max_value() - 1])
  expect allowance([silence], 1000, 0, u64.max_value()) == :safe(192_659)
}

test "one second can break the longest period" {
  expect allowance([report(191, 1, [1])], 1, 0, u64.max_value()) == :safe(-9)
  expect allowance([report(192, 1, [1])], 1, 0, u64.max_value()) == :no_promise
  expect allowance([report(193, 1, [1])], 1, 0, u64.max_value()) == :broken
}

test "a safe level stays within the range of levels" {
  quietest = report(-max_level, 1, [600])
  expect allowance([quietest], 10, max_level, 900) == :safe(max_level)
  expect allowance([quietest], 10, -max_level + 1, 900) == :safe(-max_level + 1)
  expect allowance([quietest], 10, -max_level, 900) == :no_promise
  expect allowance([report(max_level - 1, 1, [1])], 10, -max_level, 900) == :broken
}

test "a very wide bucket is broken by its lower edge alone" {
  expect left_after([report(1020, max_level - 1020, [600])]) == :broken
  expect left_after([report(1015, max_level - 1015, [600])]) == :no_promise
}
