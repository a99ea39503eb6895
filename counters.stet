// A list of counts, stored in counters of 8, 16, 32 or 64 bits.

import ./rows { Counter, lanes }

// The list is padded with zeros to whole rows.
pub type Counters = bits8(List<u8>) | bits16(List<u16>) | bits32(List<u32>) | bits64(List<u64>)

// Stores counts in the smallest counters that hold them all.
pub simd fn narrowest<C: Counter>(counts: [C]) -> Counters {
  match rows.largest(counts) {
    0..=0xff => :bits8(rows.converted<C, u8>(counts))
    0x100..=0xffff => :bits16(rows.converted<C, u16>(counts))
    0x1_0000..=0xffff_ffff => :bits32(rows.converted<C, u32>(counts))
    else => :bits64(rows.converted<C, u64>(counts))
  }
}

// Returns none if the total doesn't fit in 64 bits.
pub simd fn checked_total<C: Counter>(counts: [C]) -> u64? {
  if rows.largest(counts).checked_mul(u64(counts.size)) is not none { return rows.sum(counts) }

  var total: u64 = 0
  for count in counts { total = try total.checked_add(count.to_u64()) }
  total
}

pub fn Counters.bits(self) -> Int {
  match self {
    :bits8(_) => 8
    :bits16(_) => 16
    :bits32(_) => 32
    :bits64(_) => 64
  }
}

pub fn Counters.get(self, index: Size) -> u64 {
  match self {
    :bits8(counts) => counts[index]
    :bits16(counts) => counts[index]
    :bits32(counts) => counts[index]
    :bits64(counts) => counts[index]
  }
}

// Adds up the counters in `from..to`, whose total has to fit in 64 bits.
pub simd fn Counters.sum(self, from: Size, to: Size) -> u64 {
  match self {
    :bits8(counts) => rows.sum(counts[from..to])
    :bits16(counts) => rows.sum(counts[from..to])
    :bits32(counts) => rows.sum(counts[from..to])
    :bits64(counts) => rows.sum(counts[from..to])
  }
}

// Returns the index of the counter that holds the second with this rank, counting from 1.
pub simd fn Counters.find_rank(self, rank: u64) -> Size? {
  match self {
    :bits8(counts) => rows.find_rank(counts, rank)
    :bits16(counts) => rows.find_rank(counts, rank)
    :bits32(counts) => rows.find_rank(counts, rank)
    :bits64(counts) => rows.find_rank(counts, rank)
  }
}
