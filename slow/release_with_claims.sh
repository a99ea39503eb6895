#!/bin/sh
# Releases a program with claims of its own about every call. An importer only proves the claims
# that it needs, so this reaches more of the package's. Run it from the package's folder.
. test/user/project.sh

# A new user has no proofs left over from earlier versions of the package.
export STET_CACHE="$folder/cache"

released_prints with_claims '36 [900, 50, 2, 2, 8, 20, 1000, 985]
true' <<'END'
import festival/levels { Histogram, Level, Limit, Percent, UnitsPerDecibel, allowance, leq, merge }

fn make(start: Int, width: Int, a: [u8], b: [u16], c: [u32], d: [u64]) -> List<Histogram> {
  claim never panics

  [
    Histogram(start, width, a),
    Histogram(start, width, b),
    Histogram(start, width, c),
    Histogram(start, width, d),
  ]
}

fn merged(reports: [Histogram], limit: Limit, origin: Level) -> Histogram {
  claim terminates
  claim if succeeds { result.size() <= limit and result.is_merge_of(reports, limit, origin) }

  merge(reports, limit, origin)
}

fn add_to(edit total: Histogram, report: Histogram, limit: Limit, origin: Level) {
  claim terminates
  claim if succeeds { total.size() <= limit } else { total == old total }

  total.add(report, limit, origin)
}

fn regrouped(report: Histogram, width: Int, origin: Level) -> Histogram {
  claim never panics
  claim terminates
  claim if succeeds { result.is_bands_of(report, width, origin) }

  report.in_bands(width, origin)
}

fn ask(report: Histogram, threshold: Int, percent: Percent, units: UnitsPerDecibel) -> List<i128> {
  claim never panics

  [
    report.start(),
    report.width(),
    report.size(),
    report.counts().size,
    report.counter_bits(),
    i128(report.seconds_at_or_above(threshold).at_least),
    report.percentile(percent)?.below else 0,
    report.leq(units)?.below else 0,
  ]
}

fn is_broken(reports: [Histogram], units: UnitsPerDecibel, limit: Level, period: u64) -> Bool {
  claim never panics
  claim if succeeds and result { levels.surely_reach(reports, units, period, limit) }

  leq(reports, units) is not none and allowance(reports, units, limit, period) is :broken
}

fn main() {
  reports = make(945, 5, [1, 2], [3, 4], [5, 6], [7, 8])
  var total = Histogram.empty()
  add_to(edit total, merged(reports, 8, 0), 8, 0)
  bands = regrouped(total, 50, 0)
  Console.print("{bands.total_seconds()} {ask(bands, 950, 50, 10)}")
  Console.print("{is_broken(reports, 10, 800, 900)}")
}
END
