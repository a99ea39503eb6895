// Tries the Leq and the allowance on more than the other tests can: every unit of level, and
// millions of buckets.

import levels { Histogram, LevelBounds, allowance, leq }
import /tests/range { max_level }

// Splits 2^62 seconds between the levels 0 and `-gap`, so that their Leq is `offset` away from
// `-depth`, or a little further. The buckets have a width of 1, so the upper edges' Leq is 1 more.
fn tuned(gap: Int, depth: Int, offset: F64, units: Int) -> List<Histogram> {
  decade = F64(10 * units)
  quiet = 10.0.pow(-F64(gap) / decade)
  exact = (10.0.pow((offset - F64(depth)) / decade) - quiet) / (1.0 - quiet) * F64(1 << 62)
  rounded = if offset > 0.0 { exact.ceil() } else { exact.floor() }
  loud = rounded.to_int() else panic("it's less than 2^62")
  [Histogram(0, 1, [u64(loud)]), Histogram(-gap, 1, [u64((1 << 62) - loud)])]
}

// Just over a thousandth from a whole number, there's only one right answer. Just beside it, the
// answer may be wider, but mustn't cross it.
fn check_near_whole_numbers(units: Int) {
  for depth in 1..150 * units by 3 * units - 1 {
    gap = depth + 1 + depth * depth % (150 * units)
    above = tuned(gap, depth, 0.001001, units)
    below = tuned(gap, depth, -0.001001, units)
    if leq(above, units) != LevelBounds { at_least: -depth, below: 2 - depth }
        or leq(below, units) != LevelBounds { at_least: -1 - depth, below: 1 - depth } {
      panic("bounds are too wide at {depth} down, with {units} units")
    }

    // One more second hardly changes the Leq.
    period = (u64(1) << 62) + 1
    if allowance(above, units, -depth, period) != :broken
        or allowance(below, units, 1 - depth, period) is not :safe(_) {
      panic("an allowance is too careful at {depth} down, with {units} units")
    }

    just_above = tuned(gap, depth, 1e-7, units)
    just_below = tuned(gap, depth, -1e-7, units)
    if leq(just_above, units)?.below != 2 - depth
        or leq(just_below, units)?.at_least != -1 - depth
        or allowance(just_above, units, 1 - depth, period) is :safe(_)
        or allowance(just_below, units, -depth, period) is :broken {
      panic("an answer is untrue at {depth} down, with {units} units")
    }
  }
}

// The energies of 4,000,000 levels in a row are a geometric series, whose Leq is 29,643.3 below 0.
fn check_a_long_report() {
  report = Histogram(-4_000_000, 1, List.filled(4_000_000, u64(1) << 42))
  if report.leq(1000) != LevelBounds { at_least: -29_644, below: -29_642 } {
    panic("a long report's bounds differ")
  }
}

// Beside one loud second, the others only add to the time: 10 * log10(1,000,001) is just over 60.
fn check_scattered_reports() {
  gap = 2 * max_level / 1_000_000
  var reports = List.filled_by(1_000_000, i => Histogram(i * gap - max_level, 1 + i, [u8(1)]))
  reports.push(Histogram(max_level - 1, 1, [u8(1)]))
  if leq(reports, 1000) != LevelBounds { at_least: max_level - 60_002, below: max_level - 60_000 }
      or allowance(reports, 1000, max_level - 60_000, 2_000_000) != :safe(max_level - 60_000) {
    panic("scattered reports' answers differ")
  }
}

fn main() {
  for units in 1..=1000 { check_near_whole_numbers(units) }
  check_a_long_report()
  check_scattered_reports()
}
