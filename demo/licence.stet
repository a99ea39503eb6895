// README.md's example of the Leq and the allowance.

import levels { Histogram, allowance, leq }

fn main() {
  // Levels are in tenths of a decibel. These are the first 10 minutes, from two kinds of monitor.
  reports = [
    Histogram(start: 1000, width: 5, counts: [u16(300)]),
    Histogram(start: 950, width: 40, counts: [u16(200), 100]),
  ]

  if leq(reports, units_per_decibel: 10) is some(average) {
    Console.print("the Leq so far is at least {average.at_least}, and below {average.below}")
  }

  // The licence allows 100 dB over 15 minutes.
  match allowance(reports, units_per_decibel: 10, limit: 1000, period: 900) {
    :safe(level) => Console.print("the rest can be at {level}")
    :broken => Console.print("the limit is already broken")
    :no_promise => Console.print("no level is sure to keep to the limit")
  }
}
