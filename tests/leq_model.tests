// Compares the Leq with the formula in floating point, which shares no code with the package.

import levels { Histogram, UnitsPerDecibel, leq }
import random

const max_level = 1_000_000_000_000_000_000

data Spell { seconds: u64, level: Int }

// The seconds of each bucket that has any, at its lower edge (0) or its upper one (1).
fn spells_at(reports: [Histogram], edge: Int) -> List<Spell> {
  var spells = List<Spell>()
  for report in reports {
    for i, seconds in report.counts() {
      level = report.start() + (i + edge) * report.width()
      if seconds > 0 { spells.push(Spell { seconds, level }) }
    }
  }

  spells
}

// How many units above a level the Leq would be, if these were all the sound in a period.
fn excess(spells: [Spell], period: u64, level: Int, units: Int) -> F64 {
  loudest = spells.map(spell => spell.level).max() else return -F64.infinity()
  decade = F64(10 * units)
  var sum = 0.0
  for spell in spells {
    sum += F64(spell.seconds) * 10.0.pow(F64(spell.level - loudest) / decade)
  }

  F64(loudest - level) + decade * (sum / F64(period)).log10()
}

// More than the error of `excess` when it's near 0.
const noise = 1e-9

// Up to six reports, with counts of every size, which may be close together or far apart, and at
// either end of the range of levels. Their total is under 2^64.
fn draw_reports(edit rng: random.Rng, units: Int) -> List<Histogram> {
  center = [0, 90 * units, -max_level, max_level][rng.below(4)]
  spread = [1, 10 * units, 400 * units, max_level][rng.below(4)]
  List.filled_by(rng.below(7), _ => {
    size = [1, 3, 60, 250][rng.below(4)]
    width = 1 + rng.below([2, 5 * units, max_level / size][rng.below(3)])
    start = (center - spread + rng.below(2 * spread)).clamp(-max_level, max_level - size * width)
    most = (1 << [1, 2, 8, 16, 32, 61][rng.below(6)]).ceil_div(size)
    Histogram(start, width, List.filled_by(size, _ => u64(rng.below(most + 1))))
  })
}

test "the bounds are the edges' Leqs, rounded outward" (seed: Int, units: UnitsPerDecibel) {
  var rng = random.new(seed)
  reports = draw_reports(edit rng, units)
  total = reports.sum(report => report.total_seconds())
  (lower, upper) = (spells_at(reports, 0), spells_at(reports, 1))
  found = leq(reports, units)
  expect (found is none) == (total == 0)
  bounds = found else return
  expect -noise <= excess(lower, total, bounds.at_least, units) <= 1.001
  expect -1.001 <= excess(upper, total, bounds.below, units) <= noise
  expect lower.any(spell => spell.level <= bounds.at_least)
  expect upper.any(spell => spell.level >= bounds.below)
}

test "order and silent reports don't change the bounds" (seed: Int, units: UnitsPerDecibel) {
  var rng = random.new(seed)
  reports = draw_reports(edit rng, units)
  var shuffled = reports + [Histogram.empty()]
  rng.shuffle(edit shuffled)
  expect leq(shuffled, units) == leq(reports, units)
}

test "a list of one answers as that histogram does" (seed: Int, units: UnitsPerDecibel) {
  var rng = random.new(seed)
  for report in draw_reports(edit rng, units) { expect leq([report], units) == report.leq(units) }
}

test "the Leq of readings anywhere in their buckets is within the bounds" (readings: List<u16>) {
  // The readings are in 256ths of a decibel, and each monitor has one of three widths.
  var reports = List<Histogram>(), sum = 0.0
  for i, reading in readings {
    width = [1, 3, 4][i % 3]
    reports.push(Histogram(Int(reading) / 256 / width * width, width, [u8(1)]))
    sum += 10.0.pow(F64(reading) / 2560.0)
  }

  bounds = leq(reports, 1) else return
  truth = 10.0 * (sum / F64(readings.size)).log10()
  expect F64(bounds.at_least) - noise <= truth < F64(bounds.below)
}
