// The energy of a second, as a share of that at some louder level. It's a power of ten that's
// seldom a fraction, so it's worked out in whole numbers, and always rounded to a chosen side.

part proofs/powers

// How many units of level make a decibel.
pub type UnitsPerDecibel = Int where 1 <= it <= 1000

// Which side of the truth a number is kept on.
pub type Side = lower | upper

pub fn Side.opposite(self) -> Side {
  match self {
    :lower => :upper
    :upper => :lower
  }
}

pub spec fn Side.allows(self, rounded: Int, exact: Int) -> Bool {
  if self is :lower { rounded <= exact } else { rounded >= exact }
}

// Whether `value` is on this side of `whole * 10^(-down / per_decade)`. Raising both to the power
// `per_decade` leaves only whole numbers to compare.
pub spec fn Side.bounds(self, value: Int, whole: Int, down: Int, per_decade: Int) -> Bool {
  opaque

  value >= 0
    and whole >= 1
    and down >= 0
    and per_decade >= 1
    and @allows(value.power(per_decade) * Int(10).power(down), whole.power(per_decade))
}

inline fn Side.divide(self, dividend: Int, divisor: Int) -> Int {
  require dividend >= 0, divisor >= 1
  claim result >= 0 and @allows(result * divisor, dividend)

  (dividend + if self is :upper { divisor - 1 } else { 0 }) / divisor
}

// A number from 0 to 1, in which `one` stands for 1.
type Fraction = Int where 0 <= it <= one

const one = 1 << 31

// A decade is 10 dB, and leaves a tenth of the energy. It's divided into steps, so that the same
// tables serve every unit of level. A number of steps has three digits in base 512.
const step_bits = 27
const steps_per_decade = 1 << step_bits
const radix = 1 << (step_bits / 3)

// What's left of the energy after some steps. Each pass adds a decade to the steps so far if its
// bit is set, and then halves them by a square root.
fn slow_fraction(steps: Int, side: Side) -> Fraction {
  require 0 <= steps < steps_per_decade
  claim side.bounds(result, one, steps, steps_per_decade)

  var fraction: Fraction = one
  for bit in 0..step_bits {
    // It's the fraction for the low bits so far, rounded to this side.
    invariant side.bounds(fraction, one, steps % (1 << bit), 1 << bit)

    decades = steps / (1 << bit) % 2
    square = side.divide(fraction * one, if decades == 1 { 10 } else { 1 })
    root = square.isqrt()
    next = if side is :upper and root * root < square { root + 1 } else { root }
    proof halved(side, fraction, next, steps % (1 << bit), decades, 1 << bit)
    fraction = next
  }

  fraction
}

// The fraction for each digit, in each of the three places.
type Table { side: Side, low: List<Fraction>, middle: List<Fraction>, high: List<Fraction> }
  where low.size == radix and middle.size == radix and high.size == radix
  claim every digit in 0..radix {
    @side.bounds(@low[digit], one, digit, steps_per_decade)
      and @side.bounds(@middle[digit], one, digit * radix, steps_per_decade)
      and @side.bounds(@high[digit], one, digit * radix * radix, steps_per_decade)
  }

fn Table.new(side: Side) -> Table {
  Table {
    side,
    low: List.filled_by(radix, digit => slow_fraction(digit, side)),
    middle: List.filled_by(radix, digit => slow_fraction(digit * radix, side)),
    high: List.filled_by(radix, digit => slow_fraction(digit * radix * radix, side)),
  }
}

const lower_table = Table(:lower)
const upper_table = Table(:upper)

inline fn Table.fraction(self, steps: Size) -> Fraction {
  require steps < steps_per_decade
  claim @side.bounds(result, one, steps, steps_per_decade)

  (first, second, third) = (steps % radix, steps / radix % radix, steps / (radix * radix))
  fine = @side.divide(@low[first] * @middle[second], one)
  proof multiplied(@side, @low[first], @middle[second], fine, first, second * radix)
  all = @side.divide(fine * @high[third], one)
  proof multiplied(@side, fine, @high[third], all, first + second * radix, third * radix * radix)
  all
}

// One second outweighs any 64-bit count of seconds that are this many decades quieter.
pub const decades_in_a_count = 20

// Levels further down than this aren't told apart. That leaves 8 decades below any mean energy, so
// they change it by at most 1 part in 10^8. The smallest thousandth of a unit is 23 parts.
const max_decades = decades_in_a_count + 8

// The energy of a second at the top level.
pub const full_energy = one * 10_000_000_000_000_000_000_000_000_000

pub type Energy = i128 where 0 <= it <= full_energy

const powers_of_ten: List<i128> = List.filled_by(max_decades + 1, power_of_ten)

fn power_of_ten(exponent: Int) -> i128 {
  var power: i128 = 1
  for _ in 0..exponent { power *= 10 }
  power
}

// The energy of a second that's `depth` units below the top level.
pub inline fn energy_at(depth: Int, units: UnitsPerDecibel, side: Side) -> Energy {
  require depth >= 0
  claim never panics
  claim side.bounds(result, full_energy, depth, 10 * units)

  decade = 10 * units
  if depth > max_decades * decade {
    proof past_the_last_decade(depth, decade)
    return if side is :lower { 0 } else { one }
  }

  // More steps leave less energy.
  steps: Size = side.opposite().divide(depth * steps_per_decade, decade)
  table = if side is :lower { lower_table } else { upper_table }
  fraction = table.fraction(steps % steps_per_decade)
  shift = max_decades - steps / steps_per_decade
  proof in_its_decade(side, fraction, steps, depth, decade)
  fraction * powers_of_ten[shift]
}

// `energy_at` as claims use it, for any depth.
pub spec fn rounded_energy(depth: Int, units: UnitsPerDecibel, side: Side) -> Int {
  claim 0 <= result <= full_energy
  claim if depth >= 0 { side.bounds(result, full_energy, depth, 10 * units) } by {
    if depth > max_decades * 10 * units { past_the_last_decade(depth, 10 * units) }
  }

  energy_at(max(0, min(depth, Int.max_value())), units, side)
}
