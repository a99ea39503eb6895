part of grid

// Lemmas about widths that differ by powers of two, and about the grids that they make.

pub proof fn width_splits(width: Width) {
  spec twos = width.trailing_zeros()
  claim 0 <= twos <= max_folds and width == odd_factor(width) << twos
  claim odd_factor(width) % 2 == 1 and 1 <= odd_factor(width) <= width
  claim width & -width == 1 << twos
}

pub proof fn doubling_adds_zeros(wide: Width, narrow: Width, folds: Int) {
  require 0 <= folds <= max_folds, wide == narrow << folds
  claim wide.trailing_zeros() == narrow.trailing_zeros() + folds
  claim odd_factor(wide) == odd_factor(narrow)
  decreases folds

  if folds > 0 {
    doubling_adds_zeros(narrow << (folds - 1), narrow, folds - 1)
    doubling_adds_a_zero(wide, narrow << (folds - 1))
  }
}

proof fn doubling_adds_a_zero(wide: Width, narrow: Width) {
  require wide == 2 * narrow
  claim wide.trailing_zeros() == narrow.trailing_zeros() + 1
  claim odd_factor(wide) == odd_factor(narrow)
}

pub proof fn doubling_by_parts(wide: Width, narrow: Width) {
  spec folds = wide.trailing_zeros() - narrow.trailing_zeros()
  claim is_doubling(wide, narrow) == (odd_factor(wide) == odd_factor(narrow) and folds >= 0)
  claim if is_doubling(wide, narrow) {
    0 <= folds <= max_folds and wide == narrow << folds and narrow <= wide and wide % narrow == 0
  }

  width_splits(wide)
  width_splits(narrow)
  prove every k in 0..max_folds + 1 {
    if wide == narrow << k { k == folds and odd_factor(wide) == odd_factor(narrow) }
  } by {
    doubling_adds_zeros(wide, narrow, k)
  }

  if odd_factor(wide) == odd_factor(narrow) and folds >= 0 {
    shift_of_sum(narrow.trailing_zeros(), folds)
    prove wide == narrow << folds
  }
}

pub proof fn doublings_chain(wide: Width, middle: Width, narrow: Width) {
  require is_doubling(wide, middle), is_doubling(middle, narrow)
  claim is_doubling(wide, narrow)

  doubling_by_parts(wide, middle)
  doubling_by_parts(middle, narrow)
  doubling_by_parts(wide, narrow)
}

// A distance is a whole number of buckets exactly when both parts of their width divide it.
pub proof fn multiple_by_parts(distance: Int, width: Width) {
  require -2 * max_level <= distance <= 2 * max_level

  spec power = 1 << width.trailing_zeros()
  claim (distance % width == 0)
    == (distance & (power - 1) == 0 and distance % odd_factor(width) == 0)

  odd_and_even_factors(distance, odd_factor(width), width.trailing_zeros())
}

proof fn odd_and_even_factors(distance: Int, odd: Int, twos: Int) {
  require odd >= 1, odd % 2 == 1, twos >= 0
  claim (distance % (odd << twos) == 0) == (distance % (1 << twos) == 0 and distance % odd == 0)

  if distance % (1 << twos) == 0 and distance % odd == 0 {
    twos_come_from_the_other_factor(odd, distance / odd, distance / (1 << twos), twos)
  }
}

proof fn twos_come_from_the_other_factor(odd: Int, other: Int, times: Int, twos: Int) {
  require odd >= 1, odd % 2 == 1, twos >= 0, odd * other == times * (1 << twos)
  claim other % (1 << twos) == 0
  decreases twos

  if twos > 0 {
    half = times * (1 << (twos - 1)) - (odd / 2) * other
    twos_come_from_the_other_factor(odd, half, times, twos - 1)
  }
}

pub proof fn is_a_multiple(distance: Int, times: Int, width: Int) {
  require width >= 1, distance == times * width
  claim distance % width == 0 and distance / width == times
}

// A grid's edges are edges of any finer grid that lines up with the same origin.
pub proof fn edges_are_shared(wide: Grid, narrow: Grid, origin: Int) {
  require is_doubling(wide.width, narrow.width), wide.lines_up_with(origin)
  claim narrow.lines_up_with(origin) == narrow.lines_up_with(wide.start)
}

proof fn doubling_gives_a_multiple(width: Width, fewer: Int, more: Int) {
  require 0 <= fewer <= more <= max_folds
  claim (width << more) % (width << fewer) == 0

  prove width << more == (width << fewer) * (1 << (more - fewer))
}

proof fn is_at_least_as_coarse(wide: Width, width: Width, done: Int) {
  require 0 <= done <= max_folds + 1,
    is_doubling(wide, width),
    every folds in 0..done { wide != width << folds }
  claim is_doubling(wide, width << done) and wide % (width << done) == 0

  doubling_by_parts(wide, width)
  folds = wide.trailing_zeros() - width.trailing_zeros()
  doubling_gives_a_multiple(width, done, folds)
  shift_of_sum(done, folds - done)
  prove wide == (width << done) << (folds - done)
}
