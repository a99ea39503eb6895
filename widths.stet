part of grid

// Arithmetic on bucket widths that differ by powers of two.

// The most times that one Width can be doubled to make another, since 2^61 is wider than any.
pub const max_folds = 60

// Whether one width is the other doubled any number of times, which may be none.
pub spec fn is_doubling(wide: Int, narrow: Int) -> Bool {
  opaque

  any folds in 0..max_folds + 1 { wide == narrow << folds }
}

pub spec fn odd_factor(width: Width) -> Int { width >> width.trailing_zeros() }

// Two widths differ by a power of two exactly when these are equal. Claims use `odd_factor`, so
// that a slip here can't change them too.
pub fn odd_part(width: Width) -> Int { width >> width.trailing_zeros() }

// How many times buckets of one width have to be folded to reach a compatible, wider one.
pub fn folds_between(narrow: Width, wide: Width) -> Int {
  wide.trailing_zeros() - narrow.trailing_zeros()
}

// Divides a distance that's a whole number of buckets, by a shift if it can.
pub inline fn buckets_in(distance: Int, width: Width) -> Int {
  claim if distance % width == 0 { result * width == distance }

  if width.is_power_of_two() { distance >> width.trailing_zeros() } else { distance / width }
}

// Returns none if the distance isn't a whole number of buckets.
pub inline fn whole_buckets(distance: Int, width: Width) -> Int? {
  claim if result is some(count) { count * width == distance } else { distance % width != 0 }

  count = buckets_in(distance, width)
  if count * width == distance { count } else { none }
}
