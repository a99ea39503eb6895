// Vector loops over lists of counters. Each is generic, and is inlined into a `simd` function of
// counters.stet once for each size of counter.

// A row is the counters that a loop handles at once. Lists are padded with zeros to whole rows, so
// that no loop needs a scalar tail.
pub const lanes = 16

// An unsigned integer that counts seconds.
pub trait Counter: Number {
  to_u64(self) -> u64
  from_low_bits(count: u64) -> Self
}

u8 is Counter {
  fn to_u64(self) -> u64 { self }
  fn from_low_bits(count: u64) -> u8 { u8.wrap(count) }
}

u16 is Counter {
  fn to_u64(self) -> u64 { self }
  fn from_low_bits(count: u64) -> u16 { u16.wrap(count) }
}

u32 is Counter {
  fn to_u64(self) -> u64 { self }
  fn from_low_bits(count: u64) -> u32 { u32.wrap(count) }
}

u64 is Counter {
  fn to_u64(self) -> u64 { self }
  fn from_low_bits(count: u64) -> u64 { count }
}

// Copies counts into whole rows of another type, which has to be able to hold each of them.
pub inline fn converted<From: Counter, To: Counter>(counts: [From]) -> List<To> {
  zero: To = 0
  var out = List.filled(counts.size.round_up(lanes), zero)
  for i, count in counts { out[i] = To.from_low_bits(count.to_u64()) }
  out
}

pub inline fn largest<C: Counter>(counts: [C]) -> u64 {
  var peak: C = 0
  for count in counts {
    peak = if count > peak { count } else { peak }
  }

  peak.to_u64()
}

// The caller has to know that the sum fits, since a guard here would slow down every lane.
pub inline fn sum<C: Counter>(counts: [C]) -> u64 {
  var total: u64 = 0
  for count in counts { total = total +% count.to_u64() }
  total
}

// Returns the index at which the running total first reaches `rank`, or none if it never does. The
// total of the counts has to fit in 64 bits.
pub inline fn find_rank<C: Counter>(counts: [C], rank: u64) -> Size? {
  block = 4 * lanes
  var left = rank, at: Size = 0
  while at + block <= counts.size {
    in_block = sum(counts[at..at + block])
    if in_block >= left { break }
    left -= in_block
    at += block
  }

  for i in at..counts.size {
    count = counts[i].to_u64()
    if count >= left { return i }
    left -= count
  }

  none
}
