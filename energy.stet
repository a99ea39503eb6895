// The energy of a second, as a share of that at some louder level. It's a power of ten that's
// seldom a fraction, so it's worked out in whole numbers, and always rounded to a chosen side.

// How many units of level make a decibel.
pub type UnitsPerDecibel = Int where 1 <= it <= 1000

// Which side of the truth a number is kept on.
pub type Side = lower | upper

pub fn Side.opposite(self) -> Side {
  match self {
    :lower => :upper
    :upper => :lower
  }
}

inline fn Side.divide(self, dividend: Int, divisor: Int) -> Int {
  require dividend >= 0, divisor >= 1

  (dividend + if self is :upper { divisor - 1 } else { 0 }) / divisor
}

// A number from 0 to 1, in which `one` stands for 1.
type Fraction = Int where 0 <= it <= one

const one = 1 << 31

// A decade is 10 dB, and leaves a tenth of the energy. It's divided into steps, so that the same
// tables serve every unit of level. A number of steps has three digits in base 512.
const radix = 512
const steps_per_decade = radix * radix * radix

// What's left of the energy after some steps. Each pass adds a decade to the steps so far if its
// bit is set, and then halves them by a square root.
fn slow_fraction(steps: Int, side: Side) -> Fraction {
  var fraction: Fraction = one, place = 1
  while place < steps_per_decade {
    square = side.divide(fraction * one, if steps / place % 2 == 1 { 10 } else { 1 })
    root = square.isqrt()
    fraction = if side is :upper and root * root < square { root + 1 } else { root }
    place *= 2
  }

  fraction
}

// The fraction for each digit, in each of the three places.
type Table { side: Side, low: List<Fraction>, middle: List<Fraction>, high: List<Fraction> }
  where low.size == radix and middle.size == radix and high.size == radix

fn Table.new(side: Side) -> Table {
  Table {
    side,
    low: List.filled_by(radix, digit => slow_fraction(digit, side)),
    middle: List.filled_by(radix, digit => slow_fraction(digit * radix, side)),
    high: List.filled_by(radix, digit => slow_fraction(digit * radix * radix, side)),
  }
}

const lower_table = Table(:lower)
const upper_table = Table(:upper)

inline fn Table.fraction(self, steps: Size) -> Fraction {
  fine = @side.divide(@low[steps % radix] * @middle[steps / radix % radix], one)
  @side.divide(fine * @high[steps / (radix * radix)], one)
}

// One second outweighs any 64-bit count of seconds that are this many decades quieter.
pub const decades_in_a_count = 20

// Levels further down than this aren't told apart. That leaves 8 decades below any mean energy, so
// they change it by at most 1 part in 10^8. The smallest thousandth of a unit is 23 parts.
const max_decades = decades_in_a_count + 8

// The energy of a second at the top level.
const full_energy = one * 10_000_000_000_000_000_000_000_000_000

pub type Energy = i128 where 0 <= it <= full_energy

const powers_of_ten: List<i128> = List.filled_by(max_decades + 1, power_of_ten)

fn power_of_ten(exponent: Int) -> i128 {
  var power: i128 = 1
  for _ in 0..exponent { power *= 10 }
  power
}

// The energy of a second that's `depth` units below the top level.
pub inline fn energy_at(depth: Int, units: UnitsPerDecibel, side: Side) -> Energy {
  require depth >= 0

  decade = 10 * units
  if depth > max_decades * decade {
    return if side is :lower { 0 } else { one }
  }

  // More steps leave less energy.
  steps: Size = side.opposite().divide(depth * steps_per_decade, decade)
  table = if side is :lower { lower_table } else { upper_table }
  table.fraction(steps % steps_per_decade) * powers_of_ten[max_decades - steps / steps_per_decade]
}
