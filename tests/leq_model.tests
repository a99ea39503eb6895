// Compares the Leq and the allowance with their formulas in floating point, which share no code
// with the package.

import levels { Histogram, UnitsPerDecibel, allowance, leq }
import random
import ./range { max_level }

data Spell { seconds: u64, level: Int }

// The seconds of each bucket that has any, at its lower edge (0) or its upper one (1).
fn spells_at(reports: [Histogram], edge: Int) -> List<Spell> {
  var spells = List<Spell>()
  for report in reports {
    for i, seconds in report.counts() {
      level = report.start() + (i + edge) * report.width()
      if seconds > 0 { spells.push(Spell { seconds, level }) }
    }
  }

  spells
}

// How many units above a level the Leq would be, if these were all the sound in a period.
fn excess(spells: [Spell], period: u64, level: Int, units: Int) -> F64 {
  loudest = spells.map(spell => spell.level).max() else return -F64.infinity()
  decade = F64(10 * units)
  var sum = 0.0
  for spell in spells {
    sum += F64(spell.seconds) * 10.0.pow(F64(spell.level - loudest) / decade)
  }

  F64(loudest - level) + decade * (sum / F64(period)).log10()
}

// More than the error of `excess` when it's near 0.
const noise = 1e-9

// Up to six reports, with counts of every size, which may be close together or far apart, and at
// either end of the range of levels. Their total is under 2^64.
fn draw_reports(edit rng: random.Rng, units: Int) -> List<Histogram> {
  center = [0, 90 * units, -max_level, max_level][rng.below(4)]
  spread = [1, 10 * units, 400 * units, max_level][rng.below(4)]
  List.filled_by(rng.below(7), _ => {
    size = [1, 3, 60, 250][rng.below(4)]
    width = 1 + rng.below([2, 5 * units, max_level / size][rng.below(3)])
    start = (center - spread + rng.below(2 * spread)).clamp(-max_level, max_level - size * width)
    most = (1 << [1, 2, 8, 16, 32, 61][rng.below(6)]).ceil_div(size)
    Histogram(start, width, List.filled_by(size, _ => u64(rng.below(most + 1))))
  })
}

test "the bounds are the edges' Leqs, rounded outward" (seed: Int, units: UnitsPerDecibel) {
  var rng = random.new(seed)
  reports = draw_reports(edit rng, units)
  total = reports.sum(report => report.total_seconds())
  (lower, upper) = (spells_at(reports, 0), spells_at(reports, 1))
  found = leq(reports, units)
  expect (found is none) == (total == 0)
  bounds = found else return
  expect -noise <= excess(lower, total, bounds.at_least, units) <= 1.001
  expect -1.001 <= excess(upper, total, bounds.below, units) <= noise
  expect lower.any(spell => spell.level <= bounds.at_least)
  expect upper.any(spell => spell.level >= bounds.below)
}

// A period with seconds left, and a limit that's usually close to what the reports have used of it.
fn draw_licence(edit rng: random.Rng, reports: [Histogram], units: Int) -> (Int, u64) {
  total = reports.sum(report => report.total_seconds())
  period = [total + 1, total + 1 + total / 2, total + 900, u64.max_value()][rng.below(4)]
  spells = spells_at(reports, rng.below(2))
  loudest = spells.map(spell => spell.level).max() else return (rng.below(1000), period)
  used = loudest + (excess(spells, period, loudest, units).to_int() else panic("it's small"))
  spread = [2, 10 * units, 400 * units, max_level][rng.below(4)]
  ((used - spread + rng.below(2 * spread + 1)).clamp(-max_level, max_level), period)
}

test "an allowance is true, and gives up at most a thousandth" (seed: Int, units: UnitsPerDecibel) {
  var rng = random.new(seed)
  reports = draw_reports(edit rng, units)
  (limit, period) = draw_licence(edit rng, reports, units)
  left = period - reports.sum(report => report.total_seconds())
  (lower, upper) = (spells_at(reports, 0), spells_at(reports, 1))
  match allowance(reports, units, limit, period) {
    :safe(level) => {
      expect excess(upper + [Spell { seconds: left, level }], period, limit, units) <= noise
      louder = Spell { seconds: left, level: level + 1 }
      expect level == max_level or excess(upper + [louder], period, limit, units) > -0.001
    }
    :broken => expect excess(lower, period, limit, units) >= -noise
    :no_promise => {
      quietest = Spell { seconds: left, level: -max_level }
      expect excess(upper + [quietest], period, limit, units) > -0.001
      expect excess(lower, period, limit, units) < 0.001
    }
  }
}

test "filling a gap keeps an allowance true" (seed: Int, units: UnitsPerDecibel) {
  var rng = random.new(seed)
  heard = draw_reports(edit rng, units)
  (limit, period) = draw_licence(edit rng, heard, units)
  left = period - heard.sum(report => report.total_seconds())
  for index, lost in heard {
    low = max(lost.start() - rng.below(30 * units), -max_level)
    high = min(lost.start() + lost.size() * lost.width() + rng.below(3), max_level)
    filler = Histogram(low, max(high - low, 1), [lost.total_seconds()])
    match allowance(heard[..index] + [filler] + heard[index + 1..], units, limit, period) {
      :safe(level) => {
        rest = Spell { seconds: left, level }
        expect excess(spells_at(heard, 1) + [rest], period, limit, units) <= noise
      }
      :broken => expect excess(spells_at(heard, 0), period, limit, units) >= -noise
      :no_promise => {}
    }
  }
}

test "order and silent reports change no answer" (seed: Int, units: UnitsPerDecibel) {
  var rng = random.new(seed)
  reports = draw_reports(edit rng, units)
  var shuffled = reports + [Histogram.empty()]
  rng.shuffle(edit shuffled)
  expect leq(shuffled, units) == leq(reports, units)

  (limit, period) = draw_licence(edit rng, reports, units)
  expect allowance(shuffled, units, limit, period) == allowance(reports, units, limit, period)
}

test "a list of one answers as that histogram does" (seed: Int, units: UnitsPerDecibel) {
  var rng = random.new(seed)
  for report in draw_reports(edit rng, units) { expect leq([report], units) == report.leq(units) }
}

test "the Leq of readings anywhere in their buckets is within the bounds" (readings: List<u16>) {
  // The readings are in 256ths of a decibel, and each monitor has one of three widths.
  var reports = List<Histogram>(), sum = 0.0
  for i, reading in readings {
    width = [1, 3, 4][i % 3]
    reports.push(Histogram(Int(reading) / 256 / width * width, width, [u8(1)]))
    sum += 10.0.pow(F64(reading) / 2560.0)
  }

  bounds = leq(reports, 1) else return
  truth = 10.0 * (sum / F64(readings.size)).log10()
  expect F64(bounds.at_least) - noise <= truth < F64(bounds.below)
}
