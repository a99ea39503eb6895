// Has the prover cover what the package's own programs don't call. The laws are in laws.stet.

import ./levels { Histogram }

// A generic function is proved for the types that it's given, so this gives it all four.
pub fn make_each_kind(start: Int, width: Int, a: [u8], b: [u16], c: [u32], d: [u64]) {
  _ = Histogram(start, width, a)
  _ = Histogram(start, width, b)
  _ = Histogram(start, width, c)
  _ = Histogram(start, width, d)
}
