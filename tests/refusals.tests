// The wording of every reason for a refusal, as a caller would print it.

import levels { BandError, Histogram, allowance, leq, merge }
import ./helpers { report }
import ./range { max_level }

fn report_refusal(start: Int, width: Int, counts: [u64]) -> Text {
  _ = Histogram(start, width, counts) catch e { return "{e}" }
  "made"
}

test "a report's refusal says why" {
  expect report_refusal(900, 0, [0, 0]) == "the report's bucket width is less than 1"
  expect report_refusal(0, 1, [u64.max_value(), 1]) == "the report's total doesn't fit in 64 bits"
  expect report_refusal(max_level - 1, 1, [u64.max_value(), 1])
    == "the report has seconds in a bucket that reaches past level ±10^18"
}

fn merge_refusal(reports: [Histogram]) -> Text {
  _ = merge(reports, 1) catch e { return "{e}" }
  "merged"
}

test "a merge's refusal says which reports are at fault" {
  one = report(0, 2, [1])
  expect merge_refusal([one, report(0, 3, [1])])
    == "the bucket widths of reports 0 and 1 don't differ by a power of two"

  expect merge_refusal([one, one, report(1, 2, [1])])
    == "the bucket edges of report 2 don't line up with the origin"
}

test "a merge's refusal says when no grid fits" {
  expect merge_refusal([report(-1, 1, [1, 1])])
    == "no bucket width that lines up with the origin fits the limit"
}

test "a merge, an Leq and an allowance refuse too large a total in the same words" {
  reports = [report(0, 1, [u64.max_value()]), report(0, 1, [1])]
  words = "the reports' total doesn't fit in 64 bits"
  expect merge_refusal(reports) == words
  expect leq(reports, 10) fails no_leq and "{no_leq}" == words
  expect allowance(reports, 10, 1000, 900) fails no_allowance and "{no_allowance}" == words
}

test "an allowance's refusal says when the period is over" {
  expect allowance([report(900, 5, [900])], 10, limit: 1000, period: 900) fails reason
    and "{reason}" == "the reports leave no seconds of the period"
}

test "a regrouping's refusal says why" {
  expect "{BandError.too_narrow}" == "the band width is less than the histogram's bucket width"
  expect "{BandError.level_out_of_range}" == "a band with seconds would reach past level ±10^18"
  expect "{BandError.splits_a_bucket(950)}"
    == "the band edge at level 950 is inside a bucket that has seconds"
}
