// README.md's example of regrouping.

import levels { Histogram, merge }

fn main() {
  // Levels are in tenths of a decibel, so these are 0.5 dB buckets and 5 dB bands.
  fine = Histogram(start: 935, width: 5, counts: [u8(80), 90, 100, 110, 120])
  bands = fine.in_bands(50)
  Console.print("from {bands.start()} by {bands.width()}: {bands.counts()}")

  // Now it can be merged with a monitor that reports in 5 dB buckets.
  coarse = Histogram(start: 850, width: 50, counts: [u8(20), 40])
  site = merge([bands, coarse], limit: 8)
  Console.print("from {site.start()} by {site.width()}: {site.counts()}")
}
