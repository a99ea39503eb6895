part of energy

// Lemmas that carry a bound on a power of ten through each step of working one out.

proof fn exact_decades(side: Side, value: Int, decades: Int, per_decade: Int) {
  require value >= 1, decades >= 0, per_decade >= 1
  claim side.bounds(value, value * Int(10).power(decades), decades * per_decade, per_decade)

  power_of_product(value, Int(10).power(decades), per_decade)
  power_of_power(10, decades, per_decade)
}

proof fn powers_keep_their_side(side: Side, rounded: Int, exact: Int, n: Int) {
  require rounded >= 0, exact >= 0, n >= 1
  claim rounded.power(n) >= 0 and exact.power(n) >= 0
  claim side.allows(rounded.power(n), exact.power(n)) == side.allows(rounded, exact)

  if rounded < exact { powers_differ(rounded, exact, n) }
  if exact < rounded { powers_differ(exact, rounded, n) }
}

proof fn powers_differ(low: Int, high: Int, n: Int) {
  require 0 <= low < high, n >= 1
  claim 0 <= low.power(n) < high.power(n)
  decreases n

  if n > 1 { powers_differ(low, high, n - 1) }
}

// Multiplying adds the exponents.
proof fn product(
  side: Side,
  a: Int,
  whole_a: Int,
  down_a: Int,
  b: Int,
  whole_b: Int,
  down_b: Int,
  n: Int,
) {
  require side.bounds(a, whole_a, down_a, n), side.bounds(b, whole_b, down_b, n)
  claim side.bounds(a * b, whole_a * whole_b, down_a + down_b, n)

  power_of_product(a, b, n)
  power_of_product(whole_a, whole_b, n)
  power_of_sum(10, down_a, down_b)
  powers_keep_their_side(side, a, whole_a, n)
}

// A value and its whole can be divided by the same number, and rounded to the same side.
proof fn divided(
  side: Side,
  value: Int,
  rounded: Int,
  whole: Int,
  divisor: Int,
  down: Int,
  n: Int,
) {
  require divisor >= 1, rounded >= 0, whole >= 1
  require side.bounds(value, whole * divisor, down, n), side.allows(rounded * divisor, value)
  claim side.bounds(rounded, whole, down, n)

  powers_keep_their_side(side, rounded * divisor, value, n)
  power_of_product(rounded, divisor, n)
  power_of_product(whole, divisor, n)
}

// A bound holds for any exponent that's further to its own side.
proof fn other_exponent(
  side: Side,
  value: Int,
  whole: Int,
  down: Int,
  n: Int,
  new_down: Int,
  new_n: Int,
) {
  require side.bounds(value, whole, down, n), new_down >= 0, new_n >= 1
  require side.allows(new_down * n, down * new_n)
  claim side.bounds(value, whole, new_down, new_n)

  raised(side, value, whole, down, n, new_n)
  raised(side, value, whole, new_down, new_n, n)
  power_grows_with_exponent(10, new_down * n, down * new_n)
  power_grows_with_exponent(10, down * new_n, new_down * n)
}

proof fn raised(side: Side, value: Int, whole: Int, down: Int, n: Int, times: Int) {
  require value >= 0, whole >= 1, down >= 0, n >= 1, times >= 1
  claim side.bounds(value, whole, down, n)
    == side.allows(value.power(n * times) * Int(10).power(down * times), whole.power(n * times))

  powers_keep_their_side(side, value.power(n) * Int(10).power(down), whole.power(n), times)
  power_of_product(value.power(n), Int(10).power(down), times)
  power_of_power(value, n, times)
}

proof fn square_root(side: Side, root: Int, whole: Int, down: Int, n: Int) {
  require root >= 0, whole >= 1, side.bounds(root * root, whole * whole, down, n)
  claim side.bounds(root, whole, down, 2 * n)

  power_of_product(root, root, n)
  power_of_sum(root, n, n)
  power_of_sum(whole, n, n)
}

// One pass of `slow_fraction`.
proof fn halved(side: Side, fraction: Int, root: Int, steps: Int, decades: Int, n: Int) {
  require 0 <= decades <= 1, root >= 0, side.bounds(fraction, one, steps, n)
  require side.allows(root * root * Int(10).power(decades), fraction * one)
  claim side.bounds(root, one, steps + decades * n, 2 * n)

  spec ten = Int(10).power(decades)
  exact_decades(side, one, decades, n)
  product(side, fraction, one, steps, one, one * ten, decades * n, n)
  divided(side, fraction * one, root * root, one * one, ten, steps + decades * n, n)
  square_root(side, root, one, steps + decades * n, n)
}

proof fn multiplied(side: Side, a: Int, b: Int, rounded: Int, steps_a: Int, steps_b: Int) {
  require side.bounds(a, one, steps_a, steps_per_decade),
    side.bounds(b, one, steps_b, steps_per_decade)
  require rounded >= 0, side.allows(rounded * one, a * b)
  claim side.bounds(rounded, one, steps_a + steps_b, steps_per_decade)

  product(side, a, one, steps_a, b, one, steps_b, steps_per_decade)
  divided(side, a * b, rounded, one, one, steps_a + steps_b, steps_per_decade)
}

proof fn in_its_decade(side: Side, fraction: Int, steps: Int, depth: Int, decade: Int) {
  spec decades = steps / steps_per_decade
  spec shifted = Int(10).power(max_decades - decades)

  require 0 <= steps <= max_decades * steps_per_decade, depth >= 0, decade >= 1
  require side.bounds(fraction, one, steps % steps_per_decade, steps_per_decade)
  require side.allows(depth * steps_per_decade, steps * decade)

  claim side.bounds(fraction * shifted, full_energy, depth, decade)

  spec all = Int(10).power(max_decades)
  exact_decades(side, shifted, decades, steps_per_decade)
  product(
    side,
    fraction,
    one,
    steps % steps_per_decade,
    shifted,
    all,
    decades * steps_per_decade,
    steps_per_decade,
  )
  other_exponent(side, fraction * shifted, full_energy, steps, steps_per_decade, depth, decade)
}

proof fn past_the_last_decade(depth: Int, decade: Int) {
  require decade >= 1, depth > max_decades * decade
  claim Side.lower.bounds(0, full_energy, depth, decade)
  claim Side.upper.bounds(one, full_energy, depth, decade)

  exact_decades(:upper, one, max_decades, decade)
  other_exponent(:upper, one, full_energy, max_decades * decade, decade, depth, decade)
}
