// Merges an hour's reports from three noise monitors. Levels are in tenths of a decibel.

import levels { Histogram, Level, Percent }

fn hourly_reports() -> List<Histogram> {
  // From 88 dB, in buckets of 2 dB.
  stage = Histogram(880, 20, [u16(40), 130, 380, 720, 960, 790, 410, 140, 30])

  // From 72 dB, in buckets of 4 dB.
  food_court = Histogram(720, 40, [u16(310), 940, 1320, 780, 220, 30])

  // From 63 dB, in buckets of 1 dB.
  campsite = Histogram(630, 10, [u16(90), 210, 380, 560, 640, 610, 480, 330, 200, 100])

  [stage, food_court, campsite]
}

fn decibels(level: Level) -> Text { (F64(level) / 10.0).to_fixed(1) }

fn print_chart(histogram: Histogram) {
  for i, seconds in histogram.counts() {
    low = histogram.start() + i * histogram.width()
    bar = "#".repeat(Int(seconds).ceil_div(50))
    Console.print("{decibels(low).pad_start(5)} dB {"{seconds}".pad_start(5)} s  {bar}")
  }
}

fn main() {
  site = levels.merge(hourly_reports(), 16)
  Console.print("{site.total_seconds()} s in {site.size()} buckets of {decibels(site.width())} dB")
  print_chart(site)

  for percent in [Percent(50), Percent(90)] {
    if site.percentile(percent) is some(level) {
      range = "{decibels(level.at_least)} to {decibels(level.below)} dB"
      Console.print("Percentile {percent.text().without_trailing_zeros()}: {range}")
    }
  }

  // The first threshold is on an edge, and the second is inside a bucket.
  for threshold in [960, 990] {
    time = site.seconds_at_or_above(threshold)
    Console.print("At or above {decibels(threshold)} dB: {time.at_least} to {time.at_most} s")
  }
}
