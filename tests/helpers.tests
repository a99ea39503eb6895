// What the tests share for making histograms and reading them back.

import levels { Histogram }
import random

// A histogram as plain numbers, which is how the slow models take and give one.
pub data Buckets { start: Int, width: Int, counts: List<u64> }

pub fn Buckets.new(start: Int, width: Int, take counts: List<u64>) -> Buckets {
  Buckets { start, width, counts }
}

pub fn Buckets.histogram(self) -> Histogram { report(@start, @width, @counts) }

pub fn buckets(histogram: Histogram) -> Buckets {
  Buckets(histogram.start(), histogram.width(), histogram.counts())
}

// Makes a histogram that isn't expected to be refused, from counts that need no type written.
pub fn report(start: Int, width: Int, counts: [u64]) -> Histogram {
  Histogram(start, width, counts) catch e { panic("{e}") }
}

// Measures one level each second, as a monitor whose buckets line up with `origin` does.
pub fn record(readings: [u8], width: Int, origin: Int) -> Histogram {
  start = -(-origin).floor_mod(width)
  var counts = List.filled((255 - start) / width + 1, u32(0))
  for level in readings { counts[(level - start) / width] += 1 }
  Histogram(start, width, counts)
}

pub fn pick<n>(edit rng: random.Rng, choices: [Int; n]) -> Int { choices[rng.below(n)] }
